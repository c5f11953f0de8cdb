// What the ledger knows about a list of pieces.
part of ledger

pub spec fn Ledger.holds_all(self, records: [u8], pieces: [Block]) -> Bool {
  every piece in pieces { @holds(records, piece) }
}

pub spec fn Ledger.pins_any(self, records: [u8], pieces: [Block]) -> Bool {
  any piece in pieces { @pins(records, piece) }
}

// If the pieces are laid end to end from this offset, each pinned one is where it already was.
pub spec fn Ledger.keeps_pins_at(self, records: [u8], pieces: [Block], offset: Int) -> Bool {
  every i in 0..pieces.size {
    if @pins(records, pieces[i]) { pieces[i].offset == offset + total_frames(pieces[..i]) }
  }
}

// These frames are in the heap, and each is free or belongs to one of the pieces.
pub spec fn Ledger.is_free_but_for(
  self,
  records: [u8],
  pieces: [Block],
  from: Int,
  to: Int,
) -> Bool {
  0 <= from <= to <= capacity(records) and every block: Block {
    if @holds(records, block) { pieces.has(block) or block.avoids(from, to) }
  }
}

// Only free frames lie between each piece and the next.
pub spec fn Ledger.are_neighbors(self, records: [u8], pieces: [Block]) -> Bool {
  every i in 1..pieces.size { @is_free(records, pieces[i - 1].end(), pieces[i].offset) }
}

// The leading pieces are neighbors, and any more frames that all the pieces need are free.
pub spec fn Ledger.has_room_behind(self, records: [u8], pieces: [Block], leading: Int) -> Bool {
  0 < leading <= pieces.size
    and @are_neighbors(records, pieces[..leading])
    and @can_reach(records, pieces[leading - 1], pieces[0].offset + total_frames(pieces))
}

// If the pieces are laid end to end from this offset, one at a time, none is written over too soon.
pub spec fn can_gather(pieces: [Block], offset: Int) -> Bool {
  every i in 0..pieces.size { pieces[i].avoids(offset, offset + total_frames(pieces[..i])) }
}

pub proof fn pieces_fit(ledger: Ledger, records: [u8], pieces: [Block]) {
  require ledger.is_valid(records),
    ledger.holds_all(records, pieces),
    are_distinct(pieces),
    pieces.size > 0
  claim 0 < total_frames(pieces) <= capacity(records)

  is_inside(ledger, records, pieces[0])

  prove every j in 0..pieces.size {
    every i in 0..j {
      overlap(
        pieces[i].offset,
        pieces[i].frames,
        pieces[j].offset,
        pieces[j].offset + pieces[j].frames,
      ) == 0
    }
  } by {
    are_apart(ledger, records, pieces[i], pieces[j])
  }

  share_a_stretch(pieces, piece => piece.offset, piece => piece.frames, 0, capacity(records))
}

// The first few pieces come one after another in the tree, and then this record does.
spec fn Ledger.is_run(self, records: [u8], pieces: [Block], count: Int, next: Int) -> Bool {
  0 < count <= pieces.size
    and @shape.rank(next) == @shape.rank(pieces[0].slot) + count
    and view(records).entry(next).offset >= pieces[0].offset + total_frames(pieces[..count])
    and every i in 0..count {
      @shape.rank(pieces[i].slot) == @shape.rank(pieces[0].slot) + i
        and pieces[i].offset >= pieces[0].offset + total_frames(pieces[..i])
    }
}

proof fn run_is_alone(
  ledger: Ledger,
  records: [u8],
  pieces: [Block],
  count: Int,
  next: Int,
  block: Block,
) {
  require ledger.is_valid(records),
    ledger.holds_all(records, pieces),
    ledger.is_run(records, pieces, count, next)
  require ledger.holds(records, block)

  spec at = ledger.shape.rank(block.slot) - ledger.shape.rank(pieces[0].slot)
  claim if 0 <= at < count {
    block == pieces[at]
  } else {
    block.avoids(pieces[0].offset, view(records).entry(next).offset)
  }

  all = view(records)
  in_order(all, ledger.shape, block.slot, pieces[0].slot)
  in_order(all, ledger.shape, block.slot, next)
}

proof fn run_is_room(ledger: Ledger, records: [u8], pieces: [Block], count: Int, next: Int) {
  require ledger.is_valid(records), ledger.holds_all(records, pieces), are_distinct(pieces)
  require ledger.is_run(records, pieces, count, next)

  spec from = pieces[0].offset
  spec to = view(records).entry(next).offset
  claim ledger.is_free_but_for(records, pieces, from, to)
  claim if from + total_frames(pieces) <= to { can_gather(pieces, from) }

  in_bounds(view(records), ledger.shape, next)
  prove every block: Block {
    if ledger.holds(records, block) { pieces.has(block) or block.avoids(from, to) }
  } by {
    run_is_alone(ledger, records, pieces, count, next, block)
  }

  prove every i in count..pieces.size { pieces[i].avoids(from, to) } by {
    run_is_alone(ledger, records, pieces, count, next, pieces[i])
  }
}

// A run that goes on as long as it can takes in the leading pieces, and the free frames after them.
proof fn run_reaches(
  ledger: Ledger,
  records: [u8],
  pieces: [Block],
  count: Int,
  next: Int,
  leading: Int,
) {
  require ledger.is_valid(records), ledger.holds_all(records, pieces)
  require ledger.is_run(records, pieces, count, next)
  require count == pieces.size or pieces[count].slot != next

  spec to = pieces[0].offset + total_frames(pieces)
  claim if ledger.has_room_behind(records, pieces, leading) {
    to <= view(records).entry(next).offset
  }

  if ledger.has_room_behind(records, pieces, leading) {
    all = view(records)
    last = pieces[leading - 1]
    if count < leading {
      neighbors_are_next(ledger, records, pieces[count - 1], pieces[count], next)
    }

    stops_at_next(ledger, records, last, to)
    in_order(all, ledger.shape, ledger.shape.slot(ledger.shape.rank(last.slot) + 1), next)
  }
}

proof fn neighbors_are_next(ledger: Ledger, records: [u8], a: Block, b: Block, next: Int) {
  require ledger.is_valid(records), ledger.holds(records, a), ledger.holds(records, b)
  require ledger.shape.rank(next) == ledger.shape.rank(a.slot) + 1
  claim if ledger.is_free(records, a.end(), b.offset) { b.slot == next }

  all = view(records)
  in_order(all, ledger.shape, a.slot, b.slot)
  in_order(all, ledger.shape, a.slot, next)
  in_order(all, ledger.shape, b.slot, next)
  if next != tree.end and ledger.is_free(records, a.end(), b.offset) {
    prove ledger.read_block(records, Slot(next)).avoids(a.end(), b.offset)
  }
}
