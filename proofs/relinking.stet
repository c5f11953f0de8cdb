// Why a record can be linked into the tree, or out of it.
part of tree

// A record joins at this rank, as a leaf. The spans that reach its place grow, and later ones move
// up.
spec fn Shape.inserted(self, slot: Int, at: Int) -> Shape {
  opaque

  require 0 <= at < @order.size, 0 <= slot < @ranks.size, @spans.size == @ranks.size
  claim result.order == @order[..at] + [slot] + @order[at..]
  claim result.ranks.size == @ranks.size and result.spans.size == @spans.size

  Shape {
    order: @order[..at] + [slot] + @order[at..],
    ranks: @ranks.map(rank => up_from(at, rank)).with_item_at(slot, at),
    spans: @spans
      .map(span => Span { from: up_from(at + 1, span.from), to: up_from(at, span.to) })
      .with_item_at(slot, Span { from: at, to: at + 1 }),
  }
}

spec fn up_from(first: Int, rank: Int) -> Int {
  if rank >= first { rank + 1 } else { rank }
}

spec fn down_after(last: Int, rank: Int) -> Int {
  if rank > last { rank - 1 } else { rank }
}

proof fn inserted_at(shape: Shape, slot: Int, at: Int, other: Int) {
  require 0 <= at < shape.order.size,
    0 <= slot < shape.ranks.size,
    shape.spans.size == shape.ranks.size

  spec after = shape.inserted(slot, at)
  claim after.rank(other) == if other == slot { at } else { up_from(at, shape.rank(other)) }
  claim after.span(slot) == Span { from: at, to: at + 1 }
  claim if other != slot and shape.has(other) {
    after.span(other) == Span {
      from: up_from(at + 1, shape.span(other).from),
      to: up_from(at, shape.span(other).to),
    }
  }
}

// The record just before a subtree is one of those above it.
proof fn previous_is_above(tree: View, shape: Shape, slot: Int) {
  require is_linked(tree, shape), shape.has(slot)

  spec span = shape.span(slot)

  decreases shape.order.size - shape.width(slot)

  claim span.from == 0 or shape.span(shape.slot(span.from - 1)).to >= span.to

  if slot != end { previous_is_above(tree, shape, tree.parent(slot)) }
}

// A record has no child on this side, and one that was put there would have this rank.
spec fn is_opening(shape: Shape, slot: Int, side: Side, at: Int) -> Bool {
  shape.has(slot) and shape.span_below(slot, side) == Span { from: at, to: at }
}

proof fn one_opening(tree: View, shape: Shape, slot: Int, side: Side, other: Int, at: Int) {
  require is_linked(tree, shape), is_opening(shape, slot, side, at)
  claim if is_opening(shape, other, side, at) { other == slot }
  claim not is_opening(shape, other, side.other(), at)

  previous_is_above(tree, shape, slot)
}

spec fn can_insert(tree: View, shape: Shape, slot: Int, parent: Int, side: Side, at: Int) -> Bool {
  is_linked(tree, shape)
    and is_opening(shape, parent, side, at)
    and 0 <= at < shape.order.size < 1 << 32
    and tree.has(slot)
    and not shape.has(slot)
    and tree.at(slot).left == no_branch()
    and tree.at(slot).right == no_branch()
}

proof fn insertion_links(
  tree: View,
  shape: Shape,
  slot: Int,
  parent: Int,
  side: Side,
  at: Int,
  other: Int,
) {
  require can_insert(tree, shape, slot, parent, side, at), other == slot or shape.has(other)
  claim is_linked_at(
    tree.attached(parent, side, tree.summary(slot)),
    shape.inserted(slot, at),
    other,
  )

  linked(tree, shape, parent)
  linked(tree, shape, other)
  one_opening(tree, shape, parent, side, other, at)
  inserted_at(shape, slot, at, parent)
  inserted_at(shape, slot, at, slot)
  inserted_at(shape, slot, at, other)
  inserted_at(shape, slot, at, tree.parent(other))
  inserted_at(shape, slot, at, tree.child(other, :left))
  inserted_at(shape, slot, at, tree.child(other, :right))
}

proof fn insertion(tree: View, shape: Shape, slot: Int, parent: Int, side: Side, at: Int) {
  require can_insert(tree, shape, slot, parent, side, at), is_settled(tree, shape, end)

  spec after = tree.attached(parent, side, tree.summary(slot))
  spec grown = shape.inserted(slot, at)
  claim is_linked(after, grown) and is_settled(after, grown, parent)
  claim every other in 0..shape.ranks.size {
    grown.has(other) == (other == slot or shape.has(other))
  }

  prove every other in 0..shape.ranks.size {
    grown.has(other) == (other == slot or shape.has(other))
  }

  prove every rank in 0..grown.order.size { grown.rank(grown.slot(rank)) == rank }

  prove every other in 0..shape.ranks.size {
    if grown.has(other) {
      grown.rank(other) < grown.order.size and grown.slot(grown.rank(other)) == other
    }
  }

  prove every other in 0..shape.ranks.size {
    if grown.has(other) { is_linked_at(after, grown, other) }
  } by {
    insertion_links(tree, shape, slot, parent, side, at, other)
  }

  prove every other in 0..shape.ranks.size {
    if grown.has_block(other) { is_settled_at(after, other, parent) }
  } by {
    linked(tree, shape, parent)
    linked(tree, shape, other)
    settled(tree, shape, end, other)
  }
}

// A record leaves. The spans that had it shrink, and later ones move down.
spec fn Shape.removed(self, slot: Int) -> Shape {
  opaque

  require @has(slot), @rank(slot) < @order.size
  claim result.order == @order.without(@rank(slot))
  claim result.ranks.size == @ranks.size and result.spans.size == @spans.size

  at = @rank(slot)
  Shape {
    order: @order.without(at),
    ranks: @ranks.map(rank => down_after(at, rank)).with_item_at(slot, -1),
    spans: @spans.map(span => Span {
      from: down_after(at, span.from),
      to: down_after(at, span.to),
    }),
  }
}

proof fn removed_at(shape: Shape, slot: Int, other: Int) {
  require shape.has(slot), shape.rank(slot) < shape.order.size

  spec at = shape.rank(slot)
  spec after = shape.removed(slot)
  claim after.rank(other) == if other == slot { -1 } else { down_after(at, shape.rank(other)) }
  claim after.span(other) == Span {
    from: down_after(at, shape.span(other).from),
    to: down_after(at, shape.span(other).to),
  }
}

spec fn can_bypass(tree: View, shape: Shape, slot: Int, side: Side) -> Bool {
  is_linked(tree, shape)
    and shape.has_block(slot)
    and shape.rank(slot) < shape.order.size
    and tree.child(slot, side.other()) == no_child
}

// The records once something else has taken this one's place below its parent.
spec fn View.replaced(self, slot: Int, replacement: Branch) -> View {
  @attached(@parent(slot), @side_of(slot), replacement)
}

proof fn bypass_links(tree: View, shape: Shape, slot: Int, side: Side, other: Int) {
  require can_bypass(tree, shape, slot, side), shape.has(other), other != slot
  claim is_linked_at(tree.replaced(slot, tree.below(slot, side)), shape.removed(slot), other)

  linked(tree, shape, slot)
  linked(tree, shape, tree.parent(slot))
  linked(tree, shape, other)
  ranked(shape, slot)
  ranked(shape, other)
  removed_at(shape, slot, other)
  removed_at(shape, slot, tree.parent(slot))
  removed_at(shape, slot, tree.child(slot, side))
  removed_at(shape, slot, tree.parent(other))
  removed_at(shape, slot, tree.child(other, :left))
  removed_at(shape, slot, tree.child(other, :right))
}

proof fn bypassing(tree: View, shape: Shape, slot: Int, side: Side) {
  require can_bypass(tree, shape, slot, side), is_settled(tree, shape, end)

  spec after = tree.replaced(slot, tree.below(slot, side))
  spec shrunk = shape.removed(slot)
  claim is_linked(after, shrunk) and is_settled(after, shrunk, tree.parent(slot))
  claim every other in 0..shape.ranks.size {
    shrunk.has(other) == (other != slot and shape.has(other))
  }

  ranked(shape, slot)
  prove every other in 0..shape.ranks.size {
    shrunk.has(other) == (other != slot and shape.has(other))
  }

  prove every rank in 0..shrunk.order.size { shrunk.rank(shrunk.slot(rank)) == rank }

  prove every other in 0..shape.ranks.size {
    if shrunk.has(other) { is_linked_at(after, shrunk, other) }
  } by {
    bypass_links(tree, shape, slot, side, other)
  }

  prove every other in 0..shape.ranks.size {
    if shrunk.has_block(other) { is_settled_at(after, other, tree.parent(slot)) }
  } by {
    linked(tree, shape, slot)
    linked(tree, shape, tree.parent(slot))
    linked(tree, shape, other)
    settled(tree, shape, end, other)
  }
}

// A record that's out of the tree takes another's rank and span.
spec fn Shape.inherited(self, slot: Int, heir: Int) -> Shape {
  require @has(slot), @rank(slot) < @order.size, 0 <= heir < @ranks.size

  Shape {
    order: @order.with_item_at(@rank(slot), heir),
    ranks: @ranks.with_item_at(slot, -1).with_item_at(heir, @rank(slot)),
    spans: @with_span(heir, @span(slot)).spans,
  }
}

spec fn View.adopted(self, slot: Int, heir: Int) -> View {
  @attached(heir, :left, @at(slot).left).attached(heir, :right, @at(slot).right)
}

spec fn can_inherit(tree: View, shape: Shape, slot: Int, heir: Int) -> Bool {
  is_linked(tree, shape)
    and shape.has_block(slot)
    and shape.rank(slot) < shape.order.size
    and tree.has(heir)
    and not shape.has(heir)
}

spec fn View.inherited(self, slot: Int, heir: Int) -> View {
  opaque

  claim result.entries == @entries and result.links.size == @links.size

  adopted = @adopted(slot, heir)
  adopted.attached(@parent(slot), @side_of(slot), adopted.summary(heir))
}

proof fn inherited_at(tree: View, shape: Shape, slot: Int, heir: Int, other: Int) {
  require can_inherit(tree, shape, slot, heir)

  spec after = tree.inherited(slot, heir)
  claim after.at(other)
    == if other == heir {
      tree.at(slot)
    } else if other == tree.parent(slot) {
      tree.at(other).replaced(tree.side_of(slot), after.summary(heir))
    } else if other != no_child
        and (other == tree.child(slot, :left) or other == tree.child(slot, :right)) {
          Links { ..tree.at(other), parent: heir }
        } else {
          tree.at(other)
        }

  linked(tree, shape, slot)
  linked(tree, shape, tree.parent(slot))
  unfold tree.inherited(slot, heir)
}

proof fn inheritance_keeps(tree: View, shape: Shape, slot: Int, heir: Int, other: Int) {
  require can_inherit(tree, shape, slot, heir), is_settled(tree, shape, end)
  require other != slot, other == heir or shape.has(other)

  spec after = tree.inherited(slot, heir)
  claim is_linked_at(after, shape.inherited(slot, heir), other)
  claim other == end or is_settled_at(after, other, tree.parent(slot))

  linked(tree, shape, slot)
  linked(tree, shape, tree.parent(slot))
  linked(tree, shape, other)
  settled(tree, shape, end, slot)
  settled(tree, shape, end, other)
  inherited_at(tree, shape, slot, heir, heir)
  inherited_at(tree, shape, slot, heir, other)
  inherited_at(tree, shape, slot, heir, tree.parent(slot))
  inherited_at(tree, shape, slot, heir, tree.parent(other))
  inherited_at(tree, shape, slot, heir, after.child(other, :left))
  inherited_at(tree, shape, slot, heir, after.child(other, :right))
  cases other == heir, other == tree.parent(slot), tree.parent(other) == slot
}

proof fn inheritance(tree: View, shape: Shape, slot: Int, heir: Int) {
  require can_inherit(tree, shape, slot, heir), is_settled(tree, shape, end)

  spec after = tree.inherited(slot, heir)
  spec passed = shape.inherited(slot, heir)
  claim is_linked(after, passed) and is_settled(after, passed, tree.parent(slot))

  ranked(shape, slot)
  prove every rank in 0..passed.order.size { passed.rank(passed.slot(rank)) == rank }

  prove every other in 0..shape.ranks.size {
    if passed.has(other) { is_linked_at(after, passed, other) }
  } by {
    inheritance_keeps(tree, shape, slot, heir, other)
  }

  prove every other in 0..shape.ranks.size {
    if passed.has_block(other) { is_settled_at(after, other, tree.parent(slot)) }
  } by {
    inheritance_keeps(tree, shape, slot, heir, other)
  }
}
