// What the ledger knows about a list of pieces.
part of ledger

pub spec fn are_distinct(blocks: [Block]) -> Bool {
  every j in 0..blocks.size {
    every i in 0..j { blocks[i] != blocks[j] }
  }
}

pub spec fn total_frames(blocks: [Block]) -> Int { blocks.sum(block => block.frames) }

pub spec fn Ledger.holds_all(self, records: [u8], pieces: [Block]) -> Bool {
  every piece in pieces { @holds(records, piece) }
}

pub spec fn Ledger.pins_any(self, records: [u8], pieces: [Block]) -> Bool {
  any piece in pieces { @pins(records, piece) }
}

// If the pieces are laid end to end from this offset, each pinned one is where it already was.
pub spec fn Ledger.keeps_pins_at(self, records: [u8], pieces: [Block], offset: Int) -> Bool {
  every i in 0..pieces.size {
    if @pins(records, pieces[i]) { pieces[i].offset == offset + total_frames(pieces[..i]) }
  }
}

// These frames are in the heap, and each is free or belongs to one of the pieces.
pub spec fn Ledger.is_free_but_for(
  self,
  records: [u8],
  pieces: [Block],
  from: Int,
  to: Int,
) -> Bool {
  0 <= from <= to <= capacity(records) and every block: Block {
    if @holds(records, block) { pieces.has(block) or block.avoids(from, to) }
  }
}

// If the pieces are laid end to end from this offset, one at a time, none is written over too soon.
pub spec fn can_gather(pieces: [Block], offset: Int) -> Bool {
  every i in 0..pieces.size { pieces[i].avoids(offset, offset + total_frames(pieces[..i])) }
}

// They can be gathered from where the first one is, and no other block is in their way.
pub spec fn Ledger.fits_in_place(self, records: [u8], pieces: [Block]) -> Bool {
  require pieces.size > 0

  from = pieces[0].offset
  can_gather(pieces, from) and @is_free_but_for(records, pieces, from, from + total_frames(pieces))
}

pub proof fn pieces_fit(ledger: Ledger, records: [u8], pieces: [Block]) {
  require ledger.is_valid(records),
    ledger.holds_all(records, pieces),
    are_distinct(pieces),
    pieces.size > 0
  claim 0 < total_frames(pieces) <= capacity(records)

  is_inside(ledger, records, pieces[0])

  prove every j in 0..pieces.size {
    every i in 0..j {
      overlap(
        pieces[i].offset,
        pieces[i].frames,
        pieces[j].offset,
        pieces[j].offset + pieces[j].frames,
      ) == 0
    }
  } by {
    are_apart(ledger, records, pieces[i], pieces[j])
  }

  share_a_stretch(pieces, piece => piece.offset, piece => piece.frames, 0, capacity(records))
}

spec fn starting_in(pieces: [Block], from: Int, to: Int) -> [Block] {
  pieces.filter(piece => from <= piece.offset < to)
}

// Each piece that starts from the first one up to `end` has a rank of its own. So if they all come
// before a record, there are no more of them than ranks, and if there are as many, they have all.
proof fn take_up_ranks(ledger: Ledger, records: [u8], pieces: [Block], end: Int, next: Int) {
  require ledger.is_valid(records), ledger.holds_all(records, pieces), are_distinct(pieces)
  require pieces.size > 0, pieces[0].offset < end, ledger.shape.has(next)
  require next == tree.end or end <= view(records).entry(next).offset

  spec inside = starting_in(pieces, pieces[0].offset, end)
  spec low = ledger.shape.rank(pieces[0].slot)
  spec high = ledger.shape.rank(next)
  claim inside.size <= high - low
  claim if inside.size == high - low {
    every rank in low..high {
      any piece in pieces { ledger.shape.rank(piece.slot) == rank }
    }
  }

  all = view(records)
  in_order(all, ledger.shape, pieces[0].slot, next)
  prove every piece in inside { low <= ledger.shape.rank(piece.slot) < high } by {
    in_order(all, ledger.shape, pieces[0].slot, piece.slot)
    in_order(all, ledger.shape, piece.slot, next)
  }

  prove pieces.all_distinct(piece => ledger.shape.rank(piece.slot))
  pigeonhole_in_range(inside, piece => ledger.shape.rank(piece.slot), low, high)
}

// Passing a record for each of those pieces gets to `end` just if no other block is in the way.
proof fn counting_finds_others(
  ledger: Ledger,
  records: [u8],
  pieces: [Block],
  end: Int,
  next: Int,
) {
  require ledger.is_valid(records), ledger.holds_all(records, pieces), are_distinct(pieces)
  require pieces.size > 0, pieces[0].offset < end

  spec from = pieces[0].offset
  spec inside = starting_in(pieces, from, end)
  spec low = ledger.shape.rank(pieces[0].slot)

  require ledger.shape.rank(next) == low + inside.size

  claim (end <= view(records).entry(next).offset)
    == ledger.is_free_but_for(records, pieces, from, end)

  all = view(records)
  in_bounds(all, ledger.shape, next)
  if end <= all.entry(next).offset {
    take_up_ranks(ledger, records, pieces, end, next)
    prove every block: Block {
      if ledger.holds(records, block) { pieces.has(block) or block.avoids(from, end) }
    } by {
      in_order(all, ledger.shape, block.slot, pieces[0].slot)
      in_order(all, ledger.shape, block.slot, next)
    }
  } else if ledger.is_free_but_for(records, pieces, from, end) {
    // Then every record up to `next` would be a piece's, which is one more than were counted.
    ranks = inside.map(piece => ledger.shape.rank(piece.slot))
    passed = range_list(low, ledger.shape.rank(next) + 1)
    prove every rank in low..ledger.shape.rank(next) + 1 { ranks.has(rank) } by {
      slot = ledger.shape.slot(rank)
      in_order(all, ledger.shape, pieces[0].slot, slot)
      in_order(all, ledger.shape, slot, next)
      prove pieces.has(ledger.read_block(records, Slot(slot)))
    }

    pigeonhole(passed, rank => rank, ranks)
  }
}
