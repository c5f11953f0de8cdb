// An AVL tree of records, in the order of their offsets.
//
// Only blocks have records. A hole is a number in the record of the block that follows it, so
// freeing frames needs no record for them, and two holes can never lie side by side. Records are
// relinked but never moved, so a slot names the same block for as long as it lives.
import ./record { Side, Slot, Subtree }

// The record of an empty block just past the last frame, which holds the last hole. The tree is its
// left subtree, so every block has a parent and a next block.
pub const end: Slot = 0

// The end is nobody's child, so its slot also stands for a missing one.
const no_child: Slot = end
const empty = Subtree { top: no_child, height: 0, widest: 0 }

// Makes a tree with no blocks, and one hole of all the frames.
pub fn reset(edit records: [u8], frames: Size) {
  records[..record.size].fill(0)
  record.set(edit records, end, :offset, frames)
  record.set(edit records, end, :hole, frames)
}

pub fn widest_hole(records: [u8]) -> Size { summary(records, end).widest }

// Returns the record that follows the lowest hole of at least this many frames.
pub fn first_fit(records: [u8], frames: Size) -> Slot? {
  require frames > 0

  if widest_hole(records) < frames { return none }
  var slot = end
  loop {
    left = record.subtree(records, slot, :left)
    if left.widest >= frames {
      slot = left.top
    } else if record.get(records, slot, :hole) >= frames {
      return slot
    } else {
      slot = record.child(records, slot, :right)
    }
  }
}

// Returns the first block that has a frame at this offset or after it, or else the end.
pub fn first_from(records: [u8], offset: Int) -> Slot {
  var found = end, slot = record.child(records, end, :left)
  while slot != no_child {
    if record.get(records, slot, :offset) + record.get(records, slot, :frames) > offset {
      found = slot
      slot = record.child(records, slot, :left)
    } else {
      slot = record.child(records, slot, :right)
    }
  }

  found
}

// Returns the block after this one, or else the end.
pub fn next(records: [u8], block: Slot) -> Slot {
  right = record.child(records, block, :right)
  if right != no_child { return outermost(records, right, :left) }

  var slot = block
  while side_of(records, slot) is :right { slot = record.parent(records, slot) }
  record.parent(records, slot)
}

pub fn set_hole(edit records: [u8], slot: Slot, frames: Size) {
  record.set(edit records, slot, :hole, frames)
  retrace(edit records, slot)
}

// Links a record, whose hole is already set, just before (left) or just after (right) another.
pub fn insert(edit records: [u8], slot: Slot, side: Side, neighbor: Slot) {
  record.set_subtree(edit records, slot, :left, empty)
  record.set_subtree(edit records, slot, :right, empty)

  below = record.child(records, neighbor, side)
  (parent, free_side) = if below == no_child {
    (neighbor, side)
  } else {
    (outermost(records, below, side.other()), side.other())
  }

  attach(edit records, parent, free_side, summary(records, slot))
  retrace(edit records, parent)
}

// Unlinks a block's record. Its hole leaves the tree with it.
pub fn remove(edit records: [u8], slot: Slot) {
  right = record.child(records, slot, :right)
  if record.child(records, slot, :left) == no_child or right == no_child {
    return bypass(edit records, slot)
  }

  // The next block takes its place. Bypassing that may rotate this record, so it's read afterward.
  heir = outermost(records, right, :left)
  bypass(edit records, heir)
  for side in Side.all {
    attach(edit records, heir, side, record.subtree(records, slot, side))
  }

  replace_child(edit records, slot, summary(records, heir))
}

// Unlinks a record that has at most one child.
fn bypass(edit records: [u8], slot: Slot) {
  side: Side = if record.child(records, slot, :left) == no_child { :right } else { :left }
  replace_child(edit records, slot, record.subtree(records, slot, side))
}

fn replace_child(edit records: [u8], child: Slot, replacement: Subtree) {
  parent = record.parent(records, child)
  attach(edit records, parent, side_of(records, child), replacement)
  retrace(edit records, parent)
}

fn outermost(records: [u8], top: Slot, side: Side) -> Slot {
  var slot = top
  while record.child(records, slot, side) != no_child { slot = record.child(records, slot, side) }
  slot
}

// Which of its parent's children a record is.
inline fn side_of(records: [u8], slot: Slot) -> Side {
  if record.child(records, record.parent(records, slot), :left) == slot { :left } else { :right }
}

// What a record's parent should know about it.
inline fn summary(records: [u8], slot: Slot) -> Subtree {
  left = record.subtree(records, slot, :left)
  right = record.subtree(records, slot, :right)
  Subtree {
    top: slot,
    height: max(left.height, right.height) + 1,
    widest: max(record.get(records, slot, :hole), max(left.widest, right.widest)),
  }
}

inline fn attach(edit records: [u8], parent: Slot, side: Side, below: Subtree) {
  record.set_subtree(edit records, parent, side, below)
  if below.top != no_child { record.set_parent(edit records, below.top, parent) }
}

// After a change to a record, rebalances and updates those above it, as far up as it matters.
fn retrace(edit records: [u8], changed: Slot) {
  var slot = changed
  while slot != end {
    parent = record.parent(records, slot)
    side = side_of(records, slot)
    balanced = rebalance(edit records, slot)
    if balanced == record.subtree(records, parent, side) { return }
    attach(edit records, parent, side, balanced)
    slot = parent
  }
}

// How much taller the subtree on this side is than the other.
inline fn lean(records: [u8], slot: Slot, side: Side) -> Int {
  Int(record.subtree(records, slot, side).height)
    - Int(record.subtree(records, slot, side.other()).height)
}

// Returns the balanced subtree, for the caller to attach.
inline fn rebalance(edit records: [u8], slot: Slot) -> Subtree {
  leftward = lean(records, slot, :left)
  if -1 <= leftward <= 1 { return summary(records, slot) }

  tall: Side = if leftward > 0 { :left } else { :right }
  child = record.child(records, slot, tall)
  if lean(records, child, tall) < 0 {
    straightened = rotate(edit records, child, tall.other())
    attach(edit records, slot, tall, straightened)
  }

  rotate(edit records, slot, tall)
}

// Lifts the child on this side above the record, and returns the subtree that it now heads.
fn rotate(edit records: [u8], slot: Slot, side: Side) -> Subtree {
  child = record.child(records, slot, side)
  attach(edit records, slot, side, record.subtree(records, child, side.other()))
  attach(edit records, child, side.other(), summary(records, slot))
  summary(records, child)
}
