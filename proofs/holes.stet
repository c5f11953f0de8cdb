// Why free frames in a row are just the holes that the records note.
part of ledger

proof fn hole_is_free(ledger: Ledger, records: [u8], slot: Int) {
  require ledger.is_valid(records), ledger.shape.has(slot)

  spec all = view(records)
  claim ledger.is_free(records, start(all.entry(slot)), all.entry(slot).offset)

  in_bounds(all, ledger.shape, slot)
  prove every block: Block {
    if ledger.holds(records, block) { block.avoids(start(all.entry(slot)), all.entry(slot).offset) }
  } by {
    in_order(all, ledger.shape, block.slot, slot)
  }
}

// Free frames in a row all lie in one hole.
proof fn is_in_a_hole(ledger: Ledger, records: [u8], from: Size, to: Int) {
  require ledger.is_valid(records),
    tree.is_tree(records, ledger.shape),
    ledger.is_free(records, from, to),
    from < to

  spec next = tree.first_from(records, ledger.shape, from)
  claim start(view(records).entry(next)) <= from and to <= view(records).entry(next).offset

  if next != tree.end { prove ledger.read_block(records, next).avoids(from, to) }
}

pub proof fn is_within_widest(ledger: Ledger, records: [u8], from: Size, to: Int) {
  require ledger.is_valid(records), ledger.is_free(records, from, to), from < to
  claim to - from <= widest(records)

  is_in_a_hole(ledger, records, from, to)
  tree.no_hole_is_wider(records, ledger.shape, tree.first_from(records, ledger.shape, from))
}

// The first hole that's wide enough starts the lowest run of that many free frames.
proof fn first_fit_is_lowest(ledger: Ledger, records: [u8], next: Int, frames: Int) {
  spec all = view(records)

  require ledger.is_valid(records), ledger.shape.has(next), 0 < frames <= all.entry(next).hole
  require every rank in 0..ledger.shape.rank(next) {
    all.entry(ledger.shape.slot(rank)).hole < frames
  }

  claim ledger.is_lowest_free(records, start(all.entry(next)), frames)

  hole_is_free(ledger, records, next)
  prove every from: Size {
    if ledger.is_free(records, from, from + frames) { start(all.entry(next)) <= from }
  } by {
    is_in_a_hole(ledger, records, from, from + frames)
    in_order(all, ledger.shape, next, tree.first_from(records, ledger.shape, from))
  }
}

// ## The holes on each side of a block

// The block could end at this offset without covering another.
pub spec fn Ledger.can_reach(self, records: [u8], block: Block, to: Int) -> Bool {
  to <= block.end() or @is_free(records, block.end(), to)
}

// A block that grows over free frames alone stays short of the next one.
proof fn stops_at_next(ledger: Ledger, records: [u8], block: Block, to: Int) {
  require ledger.is_valid(records),
    ledger.holds(records, block),
    ledger.can_reach(records, block, to)

  spec next = ledger.shape.slot(ledger.shape.rank(block.slot) + 1)
  claim ledger.shape.rank(next) == ledger.shape.rank(block.slot) + 1
  claim to <= view(records).entry(next).offset

  tiled(view(records), ledger.shape, ledger.shape.rank(block.slot) + 1)
  if next != tree.end and to > block.end() {
    prove ledger.read_block(records, Slot(next)).avoids(block.end(), to)
  }
}

// And one that passes over free frames alone stays clear of the one before it.
proof fn stops_at_previous(ledger: Ledger, records: [u8], block: Block, from: Int) {
  require ledger.is_valid(records), ledger.holds(records, block)
  require block.offset <= from or ledger.is_free(records, from, block.offset)
  claim start(view(records).entry(block.slot)) <= from

  rank = ledger.shape.rank(block.slot)
  laid_out(view(records), ledger.shape, block.slot)
  if rank > 0 and from < block.offset {
    prove ledger.read_block(records, Slot(ledger.shape.slot(rank - 1))).avoids(from, block.offset)
  }
}

// The frames on each side of the block are free as far as these offsets, and no further.
pub spec fn Ledger.is_room_around(self, records: [u8], block: Block, low: Int, high: Int) -> Bool {
  @is_free(records, low, block.offset)
    and @is_free(records, block.end(), high)
    and (every from: Int {
      if @is_free(records, from, block.offset) { low <= from }
    })
    and every to: Int {
      if @is_free(records, block.end(), to) { to <= high }
    }
}

proof fn holes_are_around(ledger: Ledger, records: [u8], block: Block, next: Int) {
  require ledger.is_valid(records), ledger.holds(records, block)
  require ledger.shape.rank(next) == ledger.shape.rank(block.slot) + 1

  spec low = start(view(records).entry(block.slot))
  spec high = view(records).entry(next).offset
  claim ledger.is_room_around(records, block, low, high)

  laid_out(view(records), ledger.shape, block.slot)
  hole_is_free(ledger, records, block.slot)
  prove every from: Int {
    if ledger.is_free(records, from, block.offset) { low <= from }
  } by {
    stops_at_previous(ledger, records, block, from)
  }

  prove every to: Int {
    if ledger.is_free(records, block.end(), to) { to <= high }
  } by {
    stops_at_next(ledger, records, block, to)
  }
}
