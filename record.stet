// How an ownership record is laid out in bytes. `records` is always the part of the region that
// holds the records, so nothing that goes through this module can reach the audio.
//
//   0 offset    8 frames    16 hole    24 serial    32 widest (left, right)
//   48 child (left, right)    56 parent    60 height (left, right)    62 mark    63 pin

part proofs/record

// The size of a cache line.
pub const size = 64

// A record's position among the records.
pub type Slot = u32

pub table Field | at: Int {
  offset        | 0  // The block's first frame.
  frames        | 8
  hole          | 16  // The free frames just before the block.
  serial        | 24  // Tells the block from all others that have used this slot.
}

// A record keeps the height and the widest hole of each of its subtrees, and not of itself, so that
// a walk up or down the tree reads only the records on its path.
pub table Side | widest_at: Int | child_at: Int | height_at: Int {
  left         | 32             | 48            | 60
  right        | 40             | 52            | 61
}

const parent_at = 56
const mark_at = 62
const pin_at = 63

pub fn Side.other(self) -> Side {
  if self is :left { :right } else { :left }
}

// What a record knows about one of its subtrees.
pub data Subtree { top: Slot, height: u8, widest: Size }

fn start(slot: Slot) -> Int { Int(slot) * size }

pub inline fn get(records: [u8], slot: Slot, field: Field) -> Size {
  proved require is_readable(records), slot < entries(records).size
  claim never panics
  claim result == entries(records)[slot].get(field)

  proof reads(records, slot)
  Size(records.load_le64(start(slot) + field.at))
}

pub inline fn set(edit records: [u8], slot: Slot, field: Field, value: Size) {
  proved require is_readable(records), slot < entries(records).size
  spec was = entries(old records)
  claim never panics
  claim is_readable(records) and links(records) == links(old records)
  claim entries(records) == was.with_item_at(slot, was[slot].replaced(field, value))

  records.store_le64(start(slot) + field.at, u64(value))
  proof one_changed(old records, records, slot)
}

pub inline fn is_pinned(records: [u8], slot: Slot) -> Bool {
  proved require slot < entries(records).size
  claim never panics
  claim result == entries(records)[slot].is_pinned

  records[start(slot) + pin_at] != 0
}

pub inline fn set_pinned(edit records: [u8], slot: Slot, pinned: Bool) {
  proved require is_readable(records), slot < entries(records).size
  spec was = entries(old records)
  claim never panics
  claim is_readable(records) and links(records) == links(old records)
  claim entries(records) == was.with_item_at(slot, Entry { ..was[slot], is_pinned: pinned })

  records[start(slot) + pin_at] = u8(pinned)
}

pub inline fn parent(records: [u8], slot: Slot) -> Slot {
  proved require slot < links(records).size
  claim never panics
  claim result == links(records)[slot].parent

  records.load_le32(start(slot) + parent_at)
}

pub inline fn set_parent(edit records: [u8], slot: Slot, above: Slot) {
  proved require is_readable(records), slot < links(records).size
  spec was = links(old records)
  claim never panics
  claim is_readable(records) and entries(records) == entries(old records)
  claim links(records) == was.with_item_at(slot, Links { ..was[slot], parent: above })

  records.store_le32(start(slot) + parent_at, above)
  proof one_changed(old records, records, slot)
}

// Sets or clears a scratch flag, and returns what it was. It's clear between calls of the heap.
pub inline fn replace_mark(edit records: [u8], slot: Slot, is_marked: Bool) -> Bool {
  proved require slot < entries(records).size
  claim never panics
  claim result == has_mark(old records, slot) and same_but_for_marks(old records, records)
  claim every other in 0..entries(records).size {
    has_mark(records, other) == if other == slot { is_marked } else { has_mark(old records, other) }
  }

  replace(edit records[start(slot) + mark_at], u8(is_marked)) != 0
}

pub inline fn child(records: [u8], slot: Slot, side: Side) -> Slot {
  proved require slot < links(records).size
  claim never panics
  claim result == links(records)[slot].below(side).top

  records.load_le32(start(slot) + side.child_at)
}

pub inline fn subtree(records: [u8], slot: Slot, side: Side) -> Subtree {
  proved require is_readable(records), slot < links(records).size
  claim never panics
  claim result.branch() == links(records)[slot].below(side)

  proof reads(records, slot)
  Subtree {
    top: child(records, slot, side),
    height: records[start(slot) + side.height_at],
    widest: Size(records.load_le64(start(slot) + side.widest_at)),
  }
}

pub inline fn set_subtree(edit records: [u8], slot: Slot, side: Side, below: Subtree) {
  proved require is_readable(records), slot < links(records).size
  spec was = links(old records)
  claim never panics
  claim is_readable(records) and entries(records) == entries(old records)
  claim links(records) == was.with_item_at(slot, was[slot].replaced(side, below.branch()))

  records.store_le32(start(slot) + side.child_at, below.top)
  records[start(slot) + side.height_at] = below.height
  records.store_le64(start(slot) + side.widest_at, u64(below.widest))
  proof one_changed(old records, records, slot)
}
