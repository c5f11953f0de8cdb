// Steps in the proofs of the heap's claims.
part of splice

internal proof fn is_alone(heap: AudioHeap, block: Block) {
  require heap.ledger.holds(heap.records(), block)
  claim block.end() <= heap.capacity and heap.ledger.is_past(block)
  claim every other: Block {
    if heap.ledger.holds(heap.records(), other) {
      other == block or other.avoids(block.offset, block.end())
    }
  } by {
    ledger.are_apart(heap.ledger, heap.records(), other, block)
  }

  ledger.is_inside(heap.ledger, heap.records(), block)
}

proof fn scales(frame_size: Int, from: Int, to: Int) {
  require frame_size > 0
  claim if from <= to { from * frame_size <= to * frame_size }
}

// Adjacent pieces are all different, and are already just as a consolidation would leave them.
proof fn lie_end_to_end(heap: AudioHeap, pieces: [Block]) {
  require heap.can_merge(pieces)

  spec from = pieces[0].offset
  spec to = from + ledger.total_frames(pieces)

  decreases pieces.size

  claim to == pieces[pieces.size - 1].end()
    and every piece in pieces { from <= piece.offset and piece.end() <= to }
  claim ledger.are_distinct(pieces)
  claim heap.ledger.is_free_but_for(heap.records(), pieces, from, to)
  claim bytes_of(heap.region[..heap.records_start], heap.frame_size, from, to)
    == pieces.flat_map(piece => heap.samples(piece))

  last = pieces[pieces.size - 1]
  rest = pieces[..pieces.size - 1]
  prove heap.is_live(last) and pieces == rest + [last]
  is_alone(heap, last)
  if pieces.size > 1 { lie_end_to_end(heap, rest) }
  scales(heap.frame_size, from, last.offset)
  scales(heap.frame_size, last.offset, last.end())
}

proof fn lie_in_place(pieces: [Block]) {
  require is_one_run(pieces)
  claim every i in 0..pieces.size {
    pieces[i].offset == pieces[0].offset + ledger.total_frames(pieces[..i])
  }
}

// The ledger's definition for all the pieces at once agrees with the rule for each.
proof fn ledger_agrees_on_fit(heap: AudioHeap, pieces: [Block]) {
  require heap.are_pieces(pieces)

  spec from = pieces[0].offset
  claim heap.fits_in_place(pieces) == heap.ledger.fits_in_place(heap.records(), pieces)

  if heap.fits_in_place(pieces) {
    prove every count in 1..=pieces.size {
      heap.is_free_but_for(pieces[..count], from, end_of_first(pieces, count))
    }

    prove ledger.can_gather(pieces, from)
    prove heap.is_free_but_for(pieces, from, end_of_first(pieces, pieces.size))
  } else if heap.ledger.fits_in_place(heap.records(), pieces) {
    prove every i in 0..pieces.size {
      heap.is_free_but_for(pieces[..i + 1], end_of_first(pieces, i), end_of_first(pieces, i + 1))
    }
  }
}

// Pieces that are in order, with only free frames between them, each slide down or stay.
proof fn first_few_close_up(heap: AudioHeap, pieces: [Block], count: Int) {
  require heap.are_pieces(pieces), 0 < count <= pieces.size, heap.can_close_up(pieces[..count])
  decreases count
  claim end_of_first(pieces, count) <= pieces[count - 1].end()
  claim heap.is_free_but_for(pieces[..count], pieces[0].offset, pieces[count - 1].end())

  is_alone(heap, pieces[count - 1])
  if count > 1 { first_few_close_up(heap, pieces, count - 1) }
}

internal proof fn close_up_in_place(heap: AudioHeap, pieces: [Block]) {
  require heap.are_pieces(pieces), heap.can_close_up(pieces)
  claim heap.fits_in_place(pieces)

  prove every i in 0..pieces.size {
    heap.is_free_but_for(pieces[..i + 1], end_of_first(pieces, i), end_of_first(pieces, i + 1))
  } by {
    first_few_close_up(heap, pieces, i + 1)
  }
}

// A longer block can only lie in a hole, or in the room around the old one.
proof fn has_room_around(heap: AudioHeap, block: Block, low: Size, high: Size, length: Int) {
  require heap.is_live(block), length > block.frames
  require heap.ledger.is_room_around(heap.records(), block, low, high)
  claim heap.starts_hole_before(low, block)
  claim heap.is_free(block.end(), block.offset + length) == (block.offset + length <= high)
  claim every from: Size {
    if heap.is_free_but_for([block], from, from + length) {
      length <= heap.largest_hole() or low + length <= high
    }
  } by {
    if block.avoids(from, from + length) {
      free_frames_make_a_hole(heap, from, from + length)
    } else {
      prove heap.ledger.can_reach(heap.records(), block, from + length)
    }
  }

  prove heap.is_free(block.end(), block.offset + length)
    == heap.ledger.is_free(heap.records(), block.end(), block.offset + length)
}

proof fn is_lowest_in_heap(heap: AudioHeap, offset: Int, frames: Int) {
  require heap.ledger.is_lowest_free(heap.records(), offset, frames)
  claim heap.is_lowest_free(offset, frames)
}

// A write inside one block's bytes changes nothing else that a caller can see.
internal proof fn is_written_alone(before: AudioHeap, after: AudioHeap, block: Block) {
  require before.is_live(block), identical(after.ledger, before.ledger)
  require after.frame_size == before.frame_size, after.records_start == before.records_start
  require is_same_outside(
    before.region,
    after.region,
    block.offset * before.frame_size,
    block.end() * before.frame_size,
  )
  claim after.records() == before.records()
  claim every other: Block {
    if other != block and before.is_live(other) { after.samples(other) == before.samples(other) }
  } by {
    is_alone(before, block)
  }
}
