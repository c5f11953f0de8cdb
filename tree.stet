// An AVL tree of records, in the order of their offsets.
//
// Only blocks have records. A hole is a number in the record of the block that follows it, so
// freeing frames needs no record for them, and two holes can never lie side by side. Records are
// relinked but never moved, so a slot names the same block for as long as it lives.
//
// A `shape` says what order the records are in. It's only for proofs, and holds nothing at run
// time.
import ./record { Branch, Entry, Links, Side, Slot, Subtree }

part proofs/tree, proofs/balance, proofs/relinking

// The record of an empty block just past the last frame, which holds the last hole. The tree is its
// left subtree, so every block has a parent and a next block.
pub const end: Slot = 0

// The end is nobody's child, so its slot also stands for a missing one.
const no_child: Slot = end
const empty = Subtree { top: no_child, height: 0, widest: 0 }

// Makes a tree with no blocks, and one hole of all the frames. The records have to be zeroed.
pub fn reset(edit records: [u8], frames: Size) -> ProofOnly<Shape> {
  proved require record.is_blank(records), view(records).has(end)
  claim never panics
  claim is_tree(records, result) and result.order == [end]
  claim view(records).entries == view(old records).entries
    .with_item_at(end, Entry { ..record.blank_entry(), offset: frames, hole: frames })

  proof record.blank(records, end)
  record.set(edit records, end, :offset, frames)
  record.set(edit records, end, :hole, frames)
  proof only_the_end_is_a_tree(view(records))
  proof_only(only_the_end(view(records).links.size))
}

pub fn widest_hole(records: [u8], shape: ProofOnly<Shape>) -> Size {
  proved require is_tree(records, shape)
  claim never panics
  claim result == view(records).widest()

  proof is_shallow(view(records), shape, end, end)
  summary(records, end).widest
}

// Returns the record that follows the lowest hole of at least this many frames.
pub fn first_fit(records: [u8], shape: ProofOnly<Shape>, frames: Size) -> Slot? {
  require frames > 0
  proved require is_tree(records, shape)
  spec tree = view(records)
  claim never panics
  claim terminates
  claim (result is none) == (tree.widest() < frames)
  claim if result is some(found) {
    shape.has(found)
      and tree.entry(found).hole >= frames
      and every rank in 0..shape.rank(found) { tree.entry(shape.slot(rank)).hole < frames }
  }

  if widest_hole(records, shape) < frames { return none }
  var slot = end
  loop {
    invariant shape.has(slot) and tree.summary(slot).widest >= frames
    invariant every rank in 0..shape.span(slot).from { tree.entry(shape.slot(rank)).hole < frames }
    decreases max(shape.width(slot), 0)

    proof linked(tree, shape, slot)

    prove every rank in shape.span(slot).from..shape.rank(slot) {
      tree.entry(shape.slot(rank)).hole <= tree.below(slot, :left).widest
    } by {
      within_widest(tree, shape, slot, :left, rank)
    }

    left = record.subtree(records, slot, :left)
    if left.widest >= frames {
      slot = left.top
    } else if record.get(records, slot, :hole) >= frames {
      return slot
    } else {
      slot = record.child(records, slot, :right)
    }
  }
}

// Returns the first block that has a frame at this offset or after it, or else the end.
pub fn first_from(records: [u8], shape: ProofOnly<Shape>, offset: Int) -> Slot {
  proved require is_tree(records, shape)
  spec tree = view(records)
  claim never panics
  claim terminates
  claim shape.has(result) and (result == end or tree.entry(result).end() > offset)
  claim ends_by(tree, shape, shape.rank(result), offset)

  proof linked(tree, shape, end)
  var found = end, slot = record.child(records, end, :left)
  while slot != no_child {
    // `found` is the best answer so far, and any better one is in the subtree that's left.
    invariant shape.has(found) and (found == end or tree.entry(found).end() > offset)
    invariant if slot == no_child {
      ends_by(tree, shape, shape.rank(found), offset)
    } else {
      shape.has(slot)
        and shape.span(slot).to == shape.rank(found)
        and ends_by(tree, shape, shape.span(slot).from, offset)
    }

    decreases if slot == no_child { 0 } else { max(shape.width(slot), 0) }

    proof linked(tree, shape, slot)

    if record.get(records, slot, :offset) + record.get(records, slot, :frames) > offset {
      found = slot
      slot = record.child(records, slot, :left)
    } else {
      slot = record.child(records, slot, :right)
    }
  }

  found
}

// Returns the block after this one, or else the end.
pub fn next(records: [u8], shape: ProofOnly<Shape>, block: Slot) -> Slot {
  proved require is_tree(records, shape), shape.has_block(block)
  spec tree = view(records)
  claim never panics
  claim terminates
  claim shape.rank(result) == shape.rank(block) + 1

  right = record.child(records, block, :right)
  if right != no_child { return outermost(records, shape, right, :left) }

  var slot = block
  while side_of(records, slot) is :right {
    invariant shape.has_block(slot) and shape.span(slot).to == shape.rank(block) + 1
    invariant is_linked_at(tree, shape, slot) and is_linked_at(tree, shape, tree.parent(slot))
    decreases shape.span(slot).from

    slot = record.parent(records, slot)
  }

  record.parent(records, slot)
}

pub fn set_hole(edit records: [u8], edit shape: ProofOnly<Shape>, slot: Slot, frames: Size) {
  proved require is_tree(records, shape), shape.has(slot)
  spec was = view(old records)
  claim never panics
  claim terminates
  claim is_tree(records, shape)
    and shape.order == old shape.order
    and shape.ranks == old shape.ranks
  claim view(records).entries
    == was.entries.with_item_at(slot, was.entry(slot).replaced(:hole, frames))
  claim keeps_spares(was, view(records), old shape)

  record.set(edit records, slot, :hole, frames)
  proof survives_edits(was, view(records), shape, slot)
  retrace(edit records, edit shape, slot)
}

// Links a record, whose hole is already set, just before (left) or just after (right) another.
pub fn insert(
  edit records: [u8],
  edit shape: ProofOnly<Shape>,
  slot: Slot,
  side: Side,
  neighbor: Slot,
) {
  spec was = view(old records)
  spec at = (old shape).rank(neighbor) + if side is :left { 0 } else { 1 }
  proved require is_tree(records, shape), was.has(slot), not shape.has(slot)
  proved require shape.has(neighbor), at < shape.order.size < 1 << 32
  claim never panics
  claim terminates
  claim is_tree(records, shape) and view(records).entries == was.entries
  claim shape.order == old shape.order[..at] + [slot] + old shape.order[at..]
  claim every other in 0..was.links.size {
    shape.has(other) == (other == slot or (old shape).has(other))
  }

  claim keeps_spares(was, view(records), shape)

  record.set_subtree(edit records, slot, :left, empty)
  record.set_subtree(edit records, slot, :right, empty)
  proof {
    survives_edits(was, view(records), shape, end)
    linked(view(records), shape, neighbor)
  }

  below = record.child(records, neighbor, side)
  (parent, free_side) = if below == no_child {
    (neighbor, side)
  } else {
    (outermost(records, shape, below, side.other()), side.other())
  }

  proof insertion(view(records), shape, slot, parent, free_side, at)
  shape = proof_only(shape.inserted(slot, at))
  attach(edit records, parent, free_side, summary(records, slot))
  retrace(edit records, edit shape, parent)
}

// Unlinks a block's record. Its hole leaves the tree with it.
pub fn remove(edit records: [u8], edit shape: ProofOnly<Shape>, slot: Slot) {
  proved require is_tree(records, shape), shape.has_block(slot)
  claim never panics
  claim terminates
  claim is_tree(records, shape)
  claim is_removal(view(old records), old shape, view(records), shape, slot)

  right = record.child(records, slot, :right)
  if record.child(records, slot, :left) == no_child or right == no_child {
    return bypass(edit records, edit shape, slot)
  }

  // The next block takes its place. Bypassing that may rotate this record, so it's read afterward.
  heir = outermost(records, shape, right, :left)
  prove shape.rank(heir) == shape.rank(slot) + 1
  bypass(edit records, edit shape, heir)

  spec tree = view(records)
  proof {
    ordered(shape, (old shape).rank(slot))
    prove shape.rank(slot) == (old shape).rank(slot)
    linked(tree, shape, slot)
    linked(tree, shape, tree.parent(slot))
    is_shallow(tree, shape, end, slot)
    inheritance(tree, shape, slot, heir)
  }

  shape = proof_only(shape.inherited(slot, heir))
  prove shape.order == (old shape).order.without((old shape).rank(slot))
  attach(edit records, heir, :left, record.subtree(records, slot, :left))
  attach(edit records, heir, :right, record.subtree(records, slot, :right))
  prove view(records) == tree.adopted(slot, heir)
    and view(records).parent(slot) == tree.parent(slot)
  prove keeps_spares(view(old records), view(records), old shape)
  prove view(records).replaced(slot, view(records).summary(heir)) == tree.inherited(slot, heir)
  replace_child(edit records, edit shape, slot, summary(records, heir))
}

// Unlinks a record that has at most one child.
fn bypass(edit records: [u8], edit shape: ProofOnly<Shape>, slot: Slot) {
  spec was = view(old records)
  proved require is_tree(records, shape), shape.has_block(slot)
  proved require was.child(slot, :left) == no_child or was.child(slot, :right) == no_child
  claim never panics
  claim terminates
  claim is_tree(records, shape) and is_removal(was, old shape, view(records), shape, slot)

  side: Side = if record.child(records, slot, :left) == no_child { :right } else { :left }
  proof {
    linked(was, shape, slot)
    bypassing(was, shape, slot, side)
  }

  shape = proof_only(shape.removed(slot))
  replace_child(edit records, edit shape, slot, record.subtree(records, slot, side))
}

// The shape is the one that the tree will have afterward.
fn replace_child(
  edit records: [u8],
  edit shape: ProofOnly<Shape>,
  child: Slot,
  replacement: Subtree,
) {
  spec was = view(old records)
  spec replaced = was.replaced(child, replacement.branch())
  proved require record.is_readable(records), was.has(child)
  proved require shape.has(was.parent(child)), shape.has(replacement.top)
  proved require is_linked(replaced, shape), is_settled(replaced, shape, was.parent(child))
  claim never panics
  claim terminates
  claim is_tree(records, shape)
    and shape.order == old shape.order
    and shape.ranks == old shape.ranks
  claim view(records).entries == was.entries and keeps_spares(was, view(records), old shape)

  parent = record.parent(records, child)
  attach(edit records, parent, side_of(records, child), replacement)
  retrace(edit records, edit shape, parent)
}

fn outermost(records: [u8], shape: ProofOnly<Shape>, top: Slot, side: Side) -> Slot {
  proved require is_linked(view(records), shape), shape.has_block(top)
  spec tree = view(records)
  spec edge = if side is :left { shape.span(top).from } else { shape.span(top).to }
  claim never panics
  claim terminates
  claim shape.has_block(result) and tree.child(result, side) == no_child
  claim shape.span_below(result, side) == Span { from: edge, to: edge }

  var slot = top
  while record.child(records, slot, side) != no_child {
    invariant shape.has_block(slot) and is_linked_at(tree, shape, slot)
    invariant edge == if side is :left { shape.span(slot).from } else { shape.span(slot).to }
    decreases shape.width(slot)

    slot = record.child(records, slot, side)
  }

  slot
}

// Which of its parent's children a record is.
inline fn side_of(records: [u8], slot: Slot) -> Side {
  proved require view(records).has(slot), view(records).has(view(records).parent(slot))
  claim never panics
  claim result == view(records).side_of(slot)

  if record.child(records, record.parent(records, slot), :left) == slot { :left } else { :right }
}

// What a record's parent should know about it.
inline fn summary(records: [u8], slot: Slot) -> Subtree {
  proved require record.is_readable(records), view(records).has(slot)
  proved require view(records).is_at_most(slot, 254)
  claim never panics
  claim result.branch() == view(records).summary(slot)

  left = record.subtree(records, slot, :left)
  right = record.subtree(records, slot, :right)
  Subtree {
    top: slot,
    height: max(left.height, right.height) + 1,
    widest: max(record.get(records, slot, :hole), max(left.widest, right.widest)),
  }
}

inline fn attach(edit records: [u8], parent: Slot, side: Side, below: Subtree) {
  proved require record.is_readable(records),
    view(records).has(parent),
    view(records).has(below.top)
  claim never panics
  claim record.is_readable(records)
  claim view(records) == view(old records).attached(parent, side, below.branch())

  record.set_subtree(edit records, parent, side, below)
  if below.top != no_child { record.set_parent(edit records, below.top, parent) }
}

// After a change to a record, rebalances and updates those above it, as far up as it matters.
fn retrace(edit records: [u8], edit shape: ProofOnly<Shape>, changed: Slot) {
  proved require is_tree_but_for(records, shape, changed), shape.has(changed)
  claim never panics
  claim terminates
  claim is_tree(records, shape)
    and shape.order == old shape.order
    and shape.ranks == old shape.ranks
  claim view(records).entries == view(old records).entries
  claim keeps_spares(view(old records), view(records), old shape)

  var slot = changed
  while slot != end {
    invariant is_tree_but_for(records, shape, slot) and shape.has(slot)
    invariant shape.order == old shape.order and shape.ranks == old shape.ranks
    invariant keeps_spares(view(old records), view(records), old shape)
    decreases shape.order.size - shape.width(slot)

    proof {
      linked(view(records), shape, slot)
      linked(view(records), shape, view(records).parent(slot))
    }

    parent = record.parent(records, slot)
    side = side_of(records, slot)
    balanced = rebalance(edit records, edit shape, slot)
    if balanced == record.subtree(records, parent, side) { return }
    attach(edit records, parent, side, balanced)
    slot = parent
  }
}

// How much taller the subtree on this side is than the other.
inline fn lean(records: [u8], slot: Slot, side: Side) -> Int {
  proved require record.is_readable(records), view(records).has(slot)
  claim never panics
  claim result == view(records).lean_to(slot, side)

  Int(record.subtree(records, slot, side).height)
    - Int(record.subtree(records, slot, side.other()).height)
}

// Returns the balanced subtree, for the caller to attach.
inline fn rebalance(edit records: [u8], edit shape: ProofOnly<Shape>, slot: Slot) -> Subtree {
  proved require is_tree_but_for(records, shape, slot), shape.has_block(slot)
  spec was = view(old records)
  claim never panics
  claim record.is_readable(records) and view(records).entries == was.entries
  claim view(records).has(result.top)
  claim is_passed_up(
    was,
    old shape,
    view(records).attached(was.parent(slot), was.side_of(slot), result.branch()),
    shape,
    slot,
  )
  claim if result.branch() == view(records).below(was.parent(slot), was.side_of(slot)) {
    view(records) == was and is_tree(records, shape)
  }

  proof {
    is_shallow(was, shape, slot, slot)
    linked(was, shape, slot)
  }

  leftward = lean(records, slot, :left)
  if -1 <= leftward <= 1 {
    proof summary_settles(was, shape, slot)
    return summary(records, slot)
  }

  tall: Side = if leftward > 0 { :left } else { :right }
  child = record.child(records, slot, tall)
  proof {
    around_rotation(was, shape, slot, tall)
    settled(was, shape, slot, child)
  }

  if lean(records, child, tall) < 0 {
    proof {
      straightens(was, shape, slot, tall)
      two_rotations_settle(was, shape, slot, tall)
      around_rotation(was, shape, child, tall.other())
      settled(was, shape, slot, was.child(child, tall.other()))
    }

    straightened = rotate(edit records, edit shape, child, tall.other())
    attach(edit records, slot, tall, straightened)
  } else {
    proof one_rotation_settles(was, shape, slot, tall)
  }

  rotate(edit records, edit shape, slot, tall)
}

// Lifts the child on this side above the record, and returns the subtree that it now heads.
fn rotate(edit records: [u8], edit shape: ProofOnly<Shape>, slot: Slot, side: Side) -> Subtree {
  spec was = view(old records)
  proved require record.is_readable(records), can_rotate(was, shape, slot, side)
  proved require was.below(slot, side.other()).height <= 250,
    was.is_at_most(was.child(slot, side), 250)
  claim never panics
  claim record.is_readable(records) and view(records).entries == was.entries
  claim result.top == was.child(slot, side)
  claim view(records).at(was.parent(slot)) == was.at(was.parent(slot))
  claim view(records).attached(was.parent(slot), was.side_of(slot), result.branch())
    == was.rotated(slot, side)
  claim shape == (old shape).rotated(slot, side, result.top)

  proof around_rotation(was, shape, slot, side)

  child = record.child(records, slot, side)
  shape = proof_only(shape.rotated(slot, side, child))
  attach(edit records, slot, side, record.subtree(records, child, side.other()))
  attach(edit records, child, side.other(), summary(records, slot))
  summary(records, child)
}
