// What it means for the records to be a tree.
part of tree

// What the proofs know about the tree, and the records don't store.
pub spec data Shape {
  // The slots that are in the tree, with the end last. A slot's position here is its rank.
  order: [Int],
  // These two have an item for every slot. One that isn't in the tree has the rank -1.
  ranks: [Int],
  spans: [Span],
}

// The ranks in the subtree that a record heads, up to but not including `to`.
pub spec data Span { from: Int, to: Int }

pub spec fn Shape.rank(self, slot: Int) -> Int { @ranks.get(slot) else -1 }
pub spec fn Shape.has(self, slot: Int) -> Bool { @rank(slot) >= 0 }
pub spec fn Shape.has_block(self, slot: Int) -> Bool { @has(slot) and slot != end }
pub spec fn Shape.slot(self, rank: Int) -> Int { @order.get(rank) else end }
spec fn Shape.span(self, slot: Int) -> Span { @spans.get(slot) else Span { from: 0, to: 0 } }
spec fn Shape.width(self, slot: Int) -> Int { @span(slot).to - @span(slot).from }

// The ranks on one side of a record, in its subtree.
spec fn Shape.span_below(self, slot: Int, side: Side) -> Span {
  if side is :left {
    Span { from: @span(slot).from, to: @rank(slot) }
  } else {
    Span { from: @rank(slot) + 1, to: @span(slot).to }
  }
}

spec fn only_the_end(slots: Int) -> Shape {
  Shape {
    order: [end],
    ranks: range_list(0, slots).map(slot => if slot == end { 0 } else { -1 }),
    spans: range_list(0, slots).map(_ => Span { from: 0, to: 1 }),
  }
}

// The order and the ranks agree.
pub spec fn Shape.is_indexed(self) -> Bool {
  opaque
  (every rank in 0..@order.size { @rank(@slot(rank)) == rank }) and every slot in 0..@ranks.size {
    if @has(slot) { @rank(slot) < @order.size and @slot(@rank(slot)) == slot }
  }
}

// All that the records hold.
pub spec data View { entries: [Entry], links: [Links] }

pub spec fn view(records: [u8]) -> View {
  View { entries: record.entries(records), links: record.links(records) }
}

spec fn no_branch() -> Branch { Branch { top: no_child, height: 0, widest: 0 } }

pub spec fn View.has(self, slot: Int) -> Bool { 0 <= slot < @links.size }

pub spec fn View.entry(self, slot: Int) -> Entry { @entries.get(slot) else record.blank_entry() }

spec fn View.at(self, slot: Int) -> Links {
  @links.get(slot) else Links { parent: end, left: no_branch(), right: no_branch() }
}

pub spec fn View.parent(self, slot: Int) -> Int { @at(slot).parent }
spec fn View.below(self, slot: Int, side: Side) -> Branch { @at(slot).below(side) }
spec fn View.child(self, slot: Int, side: Side) -> Int { @below(slot, side).top }
spec fn View.lean(self, slot: Int) -> Int { @at(slot).left.height - @at(slot).right.height }

spec fn View.side_of(self, slot: Int) -> Side {
  if @at(@parent(slot)).left.top == slot { :left } else { :right }
}

// What a record's parent does know about it.
spec fn View.noted(self, slot: Int) -> Branch { @below(@parent(slot), @side_of(slot)) }

// What a record's parent should know about it.
spec fn View.summary(self, slot: Int) -> Branch {
  Branch {
    top: slot,
    height: max(@at(slot).left.height, @at(slot).right.height) + 1,
    widest: max(@entry(slot).hole, max(@at(slot).left.widest, @at(slot).right.widest)),
  }
}

pub spec fn View.widest(self) -> Int { @summary(end).widest }

// The block before this rank, if there is one, ends at this offset or earlier.
pub spec fn ends_by(tree: View, shape: Shape, rank: Int, offset: Int) -> Bool {
  rank == 0 or tree.entry(shape.slot(rank - 1)).end() <= offset
}

// The records are an AVL tree in this order, and all of its summaries are right.
pub spec fn is_tree(records: [u8], shape: Shape) -> Bool { is_tree_but_for(records, shape, end) }

spec fn is_tree_but_for(records: [u8], shape: Shape, changed: Int) -> Bool {
  record.is_readable(records)
    and is_linked(view(records), shape)
    and is_settled(view(records), shape, changed)
}

spec fn is_linked(tree: View, shape: Shape) -> Bool {
  tree.entries.size == tree.links.size
    and shape.ranks.size == tree.links.size
    and shape.spans.size == tree.links.size
    and 0 < shape.order.size <= 1 << 32
    and shape.rank(end) == shape.order.size - 1
    and shape.span(end) == Span { from: 0, to: shape.order.size }
    and shape.is_indexed()
    and all_linked(tree, shape)
}

spec fn all_linked(tree: View, shape: Shape) -> Bool {
  opaque
  every slot in 0..shape.ranks.size {
    if shape.has(slot) { is_linked_at(tree, shape, slot) }
  }
}

// A record's parent has it as a child, and its children divide the rest of its span.
spec fn is_linked_at(tree: View, shape: Shape, slot: Int) -> Bool {
  0 <= shape.span(slot).from <= shape.rank(slot) < shape.span(slot).to <= shape.order.size
    and (slot == end or (shape.has(tree.parent(slot)) and tree.noted(slot).top == slot))
    and is_linked_below(tree, shape, slot, :left)
    and is_linked_below(tree, shape, slot, :right)
}

spec fn is_linked_below(tree: View, shape: Shape, slot: Int, side: Side) -> Bool {
  child = tree.child(slot, side)
  span = shape.span_below(slot, side)
  if child == no_child {
    span.from == span.to and tree.below(slot, side) == no_branch()
  } else {
    shape.has(child)
      and tree.parent(child) == slot
      and shape.span(child) == span
      and span.from < span.to
      and tree.below(slot, side).height > 0
  }
}

// Every block's record is balanced and rightly summarized, apart from one that has just changed.
spec fn is_settled(tree: View, shape: Shape, changed: Int) -> Bool {
  opaque
  every slot in 0..shape.ranks.size {
    if shape.has_block(slot) { is_settled_at(tree, slot, changed) }
  }
}

// Once the changed record is rebalanced, it will be within one of the height that its parent noted.
spec fn is_settled_at(tree: View, slot: Int, changed: Int) -> Bool {
  is_balanced = -1 <= tree.lean(slot) <= 1
  growth = tree.summary(slot).height - tree.noted(slot).height
  if slot != changed {
    is_balanced and tree.noted(slot) == tree.summary(slot)
  } else if is_balanced {
    -1 <= growth <= 1
  } else {
    -2 <= tree.lean(slot) <= 2 and 0 <= growth <= 1
  }
}

// The ledger chains its spare records through their parents, so the tree has to leave those alone.
pub spec fn keeps_spares(before: View, after: View, shape: Shape) -> Bool {
  every slot in 0..shape.ranks.size { shape.has(slot) or after.parent(slot) == before.parent(slot) }
}

// The tree has lost this record and no other, and the rest of them say what they did.
pub spec fn is_removal(before: View, was: Shape, after: View, shape: Shape, slot: Int) -> Bool {
  0 <= was.rank(slot) < was.order.size
    and shape.order == was.order.without(was.rank(slot))
    and (every other in 0..was.ranks.size {
      shape.has(other) == (other != slot and was.has(other))
    })
    and after.entries == before.entries
    and keeps_spares(before, after, was)
}

// The definitions above are opaque, so that a proof sees only the records that it names in these.
pub proof fn ranked(shape: Shape, slot: Int) {
  require shape.is_indexed()
  claim if shape.has(slot) {
    shape.rank(slot) < shape.order.size and shape.slot(shape.rank(slot)) == slot
  }
}

pub proof fn ordered(shape: Shape, rank: Int) {
  require shape.is_indexed()
  claim if 0 <= rank < shape.order.size { shape.rank(shape.slot(rank)) == rank }
}

proof fn linked(tree: View, shape: Shape, slot: Int) {
  require all_linked(tree, shape)
  claim if shape.has(slot) { is_linked_at(tree, shape, slot) }
}

proof fn settled(tree: View, shape: Shape, changed: Int, slot: Int) {
  require is_settled(tree, shape, changed)
  claim if shape.has_block(slot) { is_settled_at(tree, slot, changed) }
}

// No hole in a subtree is wider than its summary says.
proof fn within_widest(tree: View, shape: Shape, slot: Int, side: Side, rank: Int) {
  require is_linked(tree, shape), is_settled(tree, shape, end), shape.has(slot)
  require shape.span_below(slot, side).from <= rank < shape.span_below(slot, side).to
  decreases shape.span_below(slot, side).to - shape.span_below(slot, side).from
  claim tree.entry(shape.slot(rank)).hole <= tree.below(slot, side).widest

  child = tree.child(slot, side)
  if rank < shape.rank(child) { within_widest(tree, shape, child, :left, rank) }
  if rank > shape.rank(child) { within_widest(tree, shape, child, :right, rank) }
}

pub proof fn no_hole_is_wider(records: [u8], shape: Shape, slot: Int) {
  require is_tree(records, shape), shape.has(slot)
  claim view(records).entry(slot).hole <= view(records).widest()

  if slot != end {
    within_widest(view(records), shape, end, :left, shape.rank(slot))
  }
}

// A subtree that's balanced throughout at least doubles in size with every two levels.
proof fn grows_with_height(tree: View, shape: Shape, changed: Int, slot: Int, side: Side) {
  require is_linked(tree, shape), is_settled(tree, shape, changed), shape.has(slot)

  spec span = shape.span_below(slot, side)

  require changed == end or not span.from <= shape.rank(changed) < span.to
  decreases span.to - span.from

  claim fewest_records(tree.below(slot, side).height) <= span.to - span.from

  child = tree.child(slot, side)
  if child != no_child {
    grows_with_height(tree, shape, changed, child, :left)
    grows_with_height(tree, shape, changed, child, :right)
    fewest_grows(tree.below(slot, side).height - 2, tree.at(child).left.height)
    fewest_grows(tree.below(slot, side).height - 2, tree.at(child).right.height)
  }
}

spec fn fewest_records(height: Int) -> Int {
  claim result >= 0

  if height <= 0 { 0 } else { 2 * fewest_records(height - 2) + 1 }
}

proof fn fewest_grows(low: Int, high: Int) {
  require low <= high
  claim fewest_records(low) <= fewest_records(high)

  if low > 0 { fewest_grows(low - 2, high - 2) }
}

spec fn View.is_at_most(self, slot: Int, height: Int) -> Bool {
  @at(slot).left.height <= height and @at(slot).right.height <= height
}

// So the heights that a changed record notes, or any record once they're settled, fit in a byte.
proof fn is_shallow(tree: View, shape: Shape, changed: Int, slot: Int) {
  require is_linked(tree, shape), is_settled(tree, shape, changed), shape.has(slot)
  require changed == slot or changed == end
  claim tree.is_at_most(slot, 64)

  grows_with_height(tree, shape, changed, slot, :left)

  // A taller subtree would need more records than there are slots.
  prove fewest_records(65) > 1 << 32
  if tree.at(slot).left.height > 64 { fewest_grows(65, tree.at(slot).left.height) }
}

// Only the holes of the records that are in the tree matter to it.
pub proof fn survives_edits(before: View, after: View, shape: Shape, changed: Int) {
  require is_linked(before, shape), is_settled(before, shape, end)
  require after.entries.size == before.entries.size, after.links.size == before.links.size
  require every slot in 0..shape.ranks.size {
    if shape.has(slot) {
      after.at(slot) == before.at(slot)
        and (slot == changed or after.entry(slot).hole == before.entry(slot).hole)
    }
  }

  claim is_linked(after, shape) and is_settled(after, shape, changed)
}

proof fn only_the_end_is_a_tree(tree: View) {
  require tree.has(end), tree.entries.size == tree.links.size
  require tree.at(end).left == no_branch(), tree.at(end).right == no_branch()

  spec shape = only_the_end(tree.links.size)
  claim is_linked(tree, shape) and is_settled(tree, shape, end)
}
