// What the bytes of the records mean. Other modules' proofs see them only as two lists, which have
// an item for each slot.
part of record

// What a record says about its block.
pub spec data Entry { offset: Int, frames: Int, hole: Int, serial: Int, is_pinned: Bool }

pub spec fn blank_entry() -> Entry {
  Entry { offset: 0, frames: 0, hole: 0, serial: 0, is_pinned: false }
}

// Where a record is in the tree.
pub spec data Links { parent: Int, left: Branch, right: Branch }

// A Subtree, with no limits on its numbers.
pub spec data Branch { top: Int, height: Int, widest: Int }

pub spec fn entries(records: [u8]) -> [Entry] {
  opaque

  claim result.size == records.size / size

  range_list(0, records.size / size).map(slot => entry_at(records, slot))
}

pub spec fn links(records: [u8]) -> [Links] {
  opaque

  claim result.size == records.size / size

  range_list(0, records.size / size).map(slot => links_at(records, slot))
}

// Every number of frames fits in a Size, and no record is marked.
pub spec fn is_readable(records: [u8]) -> Bool {
  opaque
  every slot in 0..records.size / size { is_readable_at(records, slot) }
}

pub spec fn is_blank(records: [u8]) -> Bool {
  every byte in records { byte == 0 }
}

pub spec fn has_mark(records: [u8], slot: Int) -> Bool {
  (records.get(slot * size + mark_at) else 0) != 0
}

pub spec fn has_no_marks(records: [u8]) -> Bool {
  every slot in 0..records.size / size { not has_mark(records, slot) }
}

pub spec fn same_but_for_marks(a: [u8], b: [u8]) -> Bool {
  a.size == b.size and every i in 0..a.size {
    a[i] == b[i] or (i % size == mark_at and i / size < a.size / size)
  }
}

pub spec fn Entry.end(self) -> Int { @offset + @frames }

pub spec fn Entry.get(self, field: Field) -> Int {
  match field {
    :offset => @offset
    :frames => @frames
    :hole => @hole
    :serial => @serial
  }
}

pub spec fn Entry.replaced(self, field: Field, value: Int) -> Entry {
  match field {
    :offset => Entry { ..self, offset: value }
    :frames => Entry { ..self, frames: value }
    :hole => Entry { ..self, hole: value }
    :serial => Entry { ..self, serial: value }
  }
}

pub spec fn Links.below(self, side: Side) -> Branch {
  if side is :left { @left } else { @right }
}

pub spec fn Links.replaced(self, side: Side, below: Branch) -> Links {
  if side is :left { Links { ..self, left: below } } else { Links { ..self, right: below } }
}

pub spec fn Subtree.branch(self) -> Branch {
  Branch { top: @top, height: @height, widest: @widest }
}

spec fn entry_at(records: [u8], slot: Int) -> Entry {
  require 0 <= slot < records.size / size

  Entry {
    offset: records.load_le64(slot * size + Field.offset.at),
    frames: records.load_le64(slot * size + Field.frames.at),
    hole: records.load_le64(slot * size + Field.hole.at),
    serial: records.load_le64(slot * size + Field.serial.at),
    is_pinned: records[slot * size + pin_at] != 0,
  }
}

spec fn links_at(records: [u8], slot: Int) -> Links {
  require 0 <= slot < records.size / size

  Links {
    parent: records.load_le32(slot * size + parent_at),
    left: branch_at(records, slot, :left),
    right: branch_at(records, slot, :right),
  }
}

spec fn branch_at(records: [u8], slot: Int, side: Side) -> Branch {
  require 0 <= slot < records.size / size

  Branch {
    top: records.load_le32(slot * size + side.child_at),
    height: records[slot * size + side.height_at],
    widest: records.load_le64(slot * size + side.widest_at),
  }
}

spec fn is_readable_at(records: [u8], slot: Int) -> Bool {
  require 0 <= slot < records.size / size

  entry = entry_at(records, slot)
  around = links_at(records, slot)
  most = Size.largest()
  entry.offset <= most
    and entry.frames <= most
    and entry.hole <= most
    and entry.serial <= most
    and around.left.widest <= most
    and around.right.widest <= most
    and records[slot * size + mark_at] == 0
}

proof fn reads(records: [u8], slot: Int) {
  require 0 <= slot < records.size / size
  claim entries(records)[slot] == entry_at(records, slot)
  claim links(records)[slot] == links_at(records, slot)
  claim if is_readable(records) { is_readable_at(records, slot) }
}

// A write inside one record leaves all the others as they were.
proof fn one_changed(before: [u8], after: [u8], slot: Int) {
  require 0 <= slot < before.size / size, after.size == before.size, is_readable(before)
  require every i in 0..before.size {
    slot * size <= i < (slot + 1) * size or after[i] == before[i]
  }

  claim entries(after) == entries(before).with_item_at(slot, entry_at(after, slot))
  claim links(after) == links(before).with_item_at(slot, links_at(after, slot))
  claim if is_readable_at(after, slot) { is_readable(after) }
  claim entries(before)[slot] == entry_at(before, slot)
  claim links(before)[slot] == links_at(before, slot) and is_readable_at(before, slot)

  prove every other in 0..before.size / size {
    if other != slot {
      entry_at(after, other) == entry_at(before, other)
        and links_at(after, other) == links_at(before, other)
        and is_readable_at(after, other)
    }
  }
}

pub proof fn blank(records: [u8], slot: Int) {
  require is_blank(records), 0 <= slot < records.size / size

  spec nothing = Branch { top: 0, height: 0, widest: 0 }
  claim is_readable(records)
  claim entries(records)[slot] == blank_entry()
  claim links(records)[slot] == Links { parent: 0, left: nothing, right: nothing }
}

pub proof fn is_restored(before: [u8], after: [u8]) {
  require same_but_for_marks(before, after), has_no_marks(before), has_no_marks(after)
  claim after == before
}
