// Why rotations keep the order, and restore the balance.
part of tree

spec fn View.with_links(self, slot: Int, around: Links) -> View {
  claim result.entries == @entries and result.links.size == @links.size

  if @has(slot) { View { ..self, links: @links.with_item_at(slot, around) } } else { self }
}

spec fn View.attached(self, parent: Int, side: Side, below: Branch) -> View {
  opaque

  claim result.entries == @entries and result.links.size == @links.size

  noted = @with_links(parent, @at(parent).replaced(side, below))
  if below.top == no_child { return noted }
  noted.with_links(below.top, Links { ..noted.at(below.top), parent })
}

proof fn attached_at(tree: View, parent: Int, side: Side, below: Branch, slot: Int) {
  about tree.attached(parent, side, below).at(slot)

  require tree.has(parent), tree.has(below.top)

  claim tree.attached(parent, side, below).at(slot) == Links {
    parent: if slot == below.top and slot != no_child { parent } else { tree.parent(slot) },
    left: if slot == parent and side is :left { below } else { tree.at(slot).left },
    right: if slot == parent and side is :right { below } else { tree.at(slot).right },
  }
}

// The records as `rotate` leaves them, before its result is attached.
spec fn View.lifted(self, slot: Int, side: Side) -> View {
  child = @child(slot, side)
  lowered = @attached(slot, side, @below(child, side.other()))
  lowered.attached(child, side.other(), lowered.summary(slot))
}

spec fn View.rotated(self, slot: Int, side: Side) -> View {
  opaque

  claim result.entries == @entries and result.links.size == @links.size

  lifted = @lifted(slot, side)
  lifted.attached(@parent(slot), @side_of(slot), lifted.summary(@child(slot, side)))
}

spec fn Shape.with_span(self, slot: Int, span: Span) -> Shape {
  if 0 <= slot < @spans.size {
    Shape { ..self, spans: @spans.with_item_at(slot, span) }
  } else {
    self
  }
}

spec fn Shape.rotated(self, slot: Int, side: Side, child: Int) -> Shape {
  lowered = if side is :left {
    Span { from: @rank(child) + 1, to: @span(slot).to }
  } else {
    Span { from: @span(slot).from, to: @rank(child) }
  }

  @with_span(child, @span(slot)).with_span(slot, lowered)
}

spec fn can_rotate(tree: View, shape: Shape, slot: Int, side: Side) -> Bool {
  is_linked(tree, shape) and shape.has_block(slot) and tree.child(slot, side) != no_child
}

// The four records that a rotation changes are all different.
proof fn around_rotation(tree: View, shape: Shape, slot: Int, side: Side) {
  require can_rotate(tree, shape, slot, side)

  spec parent = tree.parent(slot)
  spec child = tree.child(slot, side)
  spec inner = tree.child(child, side.other())
  claim shape.has(parent) and shape.has_block(child) and shape.has(inner)
  claim parent != slot and parent != child and child != slot and inner != slot and inner != child
  claim inner == no_child or inner != parent
  claim tree.parent(child) == slot and tree.side_of(child) == side
}

proof fn rotated_at(tree: View, shape: Shape, slot: Int, side: Side, other: Int) {
  require can_rotate(tree, shape, slot, side)

  spec after = tree.rotated(slot, side)
  spec child = tree.child(slot, side)
  spec inner = tree.below(child, side.other())
  claim after.at(other)
    == if other == slot {
      Links { ..tree.at(slot).replaced(side, inner), parent: child }
    } else if other == child {
      Links {
        ..tree.at(child).replaced(side.other(), after.summary(slot)),
        parent: tree.parent(slot),
      }
    } else if other == tree.parent(slot) {
      tree.at(other).replaced(tree.side_of(slot), after.summary(child))
    } else if other == inner.top and other != no_child {
      Links { ..tree.at(other), parent: slot }
    } else {
      tree.at(other)
    }

  around_rotation(tree, shape, slot, side)
  unfold tree.rotated(slot, side)
}

proof fn same_order(before: Shape, after: Shape) {
  require before.is_indexed(), after.order == before.order, after.ranks == before.ranks
  claim after.is_indexed()
}

proof fn rotation_links(tree: View, shape: Shape, slot: Int, side: Side, other: Int) {
  require can_rotate(tree, shape, slot, side), shape.has(other)
  claim is_linked_at(
    tree.rotated(slot, side),
    shape.rotated(slot, side, tree.child(slot, side)),
    other,
  )

  child = tree.child(slot, side)
  around_rotation(tree, shape, slot, side)
  linked(tree, shape, slot)
  linked(tree, shape, tree.parent(slot))
  linked(tree, shape, child)
  linked(tree, shape, other)
  rotated_at(tree, shape, slot, side, slot)
  rotated_at(tree, shape, slot, side, child)
  rotated_at(tree, shape, slot, side, other)
  rotated_at(tree, shape, slot, side, tree.parent(slot))
  rotated_at(tree, shape, slot, side, tree.child(child, side.other()))
  rotated_at(tree, shape, slot, side, tree.parent(other))
  rotated_at(tree, shape, slot, side, tree.child(other, :left))
  rotated_at(tree, shape, slot, side, tree.child(other, :right))
}

proof fn rotation_keeps_order(tree: View, shape: Shape, slot: Int, side: Side) {
  require can_rotate(tree, shape, slot, side)

  spec after = tree.rotated(slot, side)
  spec reshaped = shape.rotated(slot, side, tree.child(slot, side))
  claim is_linked(after, reshaped) and keeps_spares(tree, after, shape)

  around_rotation(tree, shape, slot, side)
  same_order(shape, reshaped)
  prove every other in 0..shape.ranks.size {
    if shape.has(other) { is_linked_at(after, reshaped, other) }
  } by {
    rotation_links(tree, shape, slot, side, other)
  }

  prove every other in 0..shape.ranks.size {
    shape.has(other) or after.parent(other) == tree.parent(other)
  } by {
    rotated_at(tree, shape, slot, side, other)
  }

  unfold all_linked(after, reshaped)
}

// The two records that turn are summarized afresh, and the others keep their summaries.
proof fn rotation_notes(tree: View, shape: Shape, slot: Int, side: Side, other: Int) {
  require can_rotate(tree, shape, slot, side), shape.has_block(other)

  spec after = tree.rotated(slot, side)
  spec child = tree.child(slot, side)
  spec turns = other == slot or other == child
  claim after.noted(other) == if turns { after.summary(other) } else { tree.noted(other) }
  claim if not turns and other != tree.parent(slot) {
    after.at(other).left == tree.at(other).left and after.at(other).right == tree.at(other).right
  }

  around_rotation(tree, shape, slot, side)
  linked(tree, shape, slot)
  linked(tree, shape, tree.parent(slot))
  linked(tree, shape, child)
  linked(tree, shape, other)
  rotated_at(tree, shape, slot, side, slot)
  rotated_at(tree, shape, slot, side, child)
  rotated_at(tree, shape, slot, side, other)
  rotated_at(tree, shape, slot, side, tree.parent(slot))
  rotated_at(tree, shape, slot, side, tree.parent(other))
}

spec fn View.lean_to(self, slot: Int, side: Side) -> Int {
  @below(slot, side).height - @below(slot, side.other()).height
}

spec fn is_due(tree: View, shape: Shape, slot: Int) -> Bool {
  is_linked(tree, shape) and is_settled(tree, shape, slot) and shape.has_block(slot)
}

// The record is settled, and now its parent is the one that has changed.
spec fn is_passed_up(before: View, was: Shape, after: View, shape: Shape, slot: Int) -> Bool {
  is_linked(after, shape)
    and is_settled(after, shape, before.parent(slot))
    and keeps_spares(before, after, was)
    and shape.order == was.order
    and shape.ranks == was.ranks
    and shape.span(before.parent(slot)) == was.span(before.parent(slot))
}

proof fn summary_settles(tree: View, shape: Shape, slot: Int) {
  require is_due(tree, shape, slot), -1 <= tree.lean(slot) <= 1

  spec after = tree.attached(tree.parent(slot), tree.side_of(slot), tree.summary(slot))
  claim is_passed_up(tree, shape, after, shape, slot)
  claim if tree.noted(slot) == tree.summary(slot) { is_settled(tree, shape, end) }

  linked(tree, shape, slot)
  linked(tree, shape, tree.parent(slot))
  prove every other in 0..shape.ranks.size {
    if shape.has(other) { is_linked_at(after, shape, other) }
  } by {
    linked(tree, shape, other)
  }

  prove every other in 0..shape.ranks.size {
    if shape.has_block(other) { is_settled_at(after, other, tree.parent(slot)) }
  } by {
    linked(tree, shape, other)
    settled(tree, shape, slot, other)
  }
}

proof fn one_rotation_settles(tree: View, shape: Shape, slot: Int, tall: Side) {
  spec child = tree.child(slot, tall)

  require is_due(tree, shape, slot), tree.lean_to(slot, tall) > 1, tree.lean_to(child, tall) >= 0

  spec after = tree.rotated(slot, tall)
  spec reshaped = shape.rotated(slot, tall, child)
  claim is_passed_up(tree, shape, after, reshaped, slot)

  parent = tree.parent(slot)
  around_rotation(tree, shape, slot, tall)
  rotation_keeps_order(tree, shape, slot, tall)
  settled(tree, shape, slot, slot)
  settled(tree, shape, slot, child)
  rotated_at(tree, shape, slot, tall, slot)
  rotated_at(tree, shape, slot, tall, child)
  rotated_at(tree, shape, slot, tall, parent)
  prove every other in 0..shape.ranks.size {
    if shape.has_block(other) { is_settled_at(after, other, parent) }
  } by {
    rotation_notes(tree, shape, slot, tall, other)
    settled(tree, shape, slot, other)
  }
}

proof fn two_rotations_settle(tree: View, shape: Shape, slot: Int, tall: Side) {
  spec child = tree.child(slot, tall)
  spec inner = tree.child(child, tall.other())

  require is_due(tree, shape, slot), tree.lean_to(slot, tall) > 1, tree.lean_to(child, tall) < 0

  spec straight = tree.rotated(child, tall.other())
  spec halfway = shape.rotated(child, tall.other(), inner)
  spec after = straight.rotated(slot, tall)
  spec reshaped = halfway.rotated(slot, tall, inner)
  claim is_passed_up(tree, shape, after, reshaped, slot)

  parent = tree.parent(slot)
  straightens(tree, shape, slot, tall)
  around_rotation(tree, shape, slot, tall)
  around_rotation(straight, halfway, slot, tall)
  rotation_keeps_order(straight, halfway, slot, tall)
  settled(tree, shape, slot, slot)
  rotated_at(straight, halfway, slot, tall, slot)
  rotated_at(straight, halfway, slot, tall, inner)
  rotated_at(straight, halfway, slot, tall, parent)
  prove -1 <= after.lean(slot) <= 1 and -1 <= after.lean(inner) <= 1
  prove -1 <= after.summary(inner).height - tree.noted(slot).height <= 1
  prove every other in 0..shape.ranks.size {
    if shape.has_block(other) { is_settled_at(after, other, parent) }
  } by {
    rotation_notes(tree, shape, child, tall.other(), other)
    rotation_notes(straight, halfway, slot, tall, other)
    settled(tree, shape, slot, other)
  }
}

// The first of two rotations leaves the record leaning as before, but on its new child's outer
// side.
proof fn straightens(tree: View, shape: Shape, slot: Int, tall: Side) {
  spec child = tree.child(slot, tall)
  spec inner = tree.child(child, tall.other())
  spec short = tree.below(slot, tall.other()).height

  require is_due(tree, shape, slot), tree.lean_to(slot, tall) > 1, tree.lean_to(child, tall) < 0

  spec straight = tree.rotated(child, tall.other())
  claim can_rotate(tree, shape, slot, tall) and can_rotate(tree, shape, child, tall.other())
  claim can_rotate(straight, shape.rotated(child, tall.other(), inner), slot, tall)
  claim keeps_spares(tree, straight, shape)
  claim straight.parent(slot) == tree.parent(slot) and straight.child(slot, tall) == inner
  claim straight.at(tree.parent(slot)) == tree.at(tree.parent(slot))
  claim straight.below(slot, tall.other()).height == short
  claim straight.below(inner, tall).height == short + 1
  claim short - 1 <= straight.below(inner, tall.other()).height <= short
  claim -1 <= straight.lean(child) <= 1

  linked(tree, shape, slot)
  linked(tree, shape, child)
  linked(tree, shape, tree.parent(slot))
  linked(tree, shape, inner)
  around_rotation(tree, shape, slot, tall)
  around_rotation(tree, shape, child, tall.other())
  rotation_keeps_order(tree, shape, child, tall.other())
  settled(tree, shape, slot, slot)
  settled(tree, shape, slot, child)
  settled(tree, shape, slot, inner)
  rotated_at(tree, shape, child, tall.other(), slot)
  rotated_at(tree, shape, child, tall.other(), child)
  rotated_at(tree, shape, child, tall.other(), inner)
  rotated_at(tree, shape, child, tall.other(), tree.parent(slot))
}
