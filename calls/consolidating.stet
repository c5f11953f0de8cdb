// Rejoins pieces into one block.
part of splice

// Replaces the pieces with one block that has their audio, in the order given. It never needs a
// spare record.
//
// The block starts where the first piece does if, laid end to end from there, each piece would
// cover only free frames, its own, or those of pieces listed before it. A piece that's already in
// its place isn't copied. Otherwise they're all copied to the lowest hole that holds them. It's
// refused if that would move a pinned piece, and the block is pinned if any piece was.
pub fn AudioHeap.consolidate(edit self, pieces: [Block]) -> Block fails Refusal {
  spec total = pieces.sum(piece => piece.frames)
  claim never allocates
  claim never panics except [ledger.out_of_serials]
  claim before ledger.out_of_serials() { not (old self).can_make(1) }
  claim terminates
  claim if fails { identical(self, old self) }
  claim if pieces.is_empty() {
    fails :bad_size
  } else if any piece in pieces { not (old self).is_live(piece) } {
    fails :stale_block
  } else if not ledger.are_distinct(pieces) {
    fails :repeated_block
  } else if (old self).fits_in_place(pieces) {
    if (old self).keeps_pins_at(pieces, pieces[0].offset) {
      succeeds and result.offset == pieces[0].offset
    } else {
      fails :pinned
    }
  } else if (old self).has_any_pin(pieces) {
    fails :pinned
  } else if total > (old self).largest_hole() {
    fails :no_hole
  } else {
    succeeds and (old self).is_lowest_free(result.offset, total)
  }

  // Pieces that are already adjacent and in order are rejoined without copying.
  claim if (old self).can_merge(pieces) {
    succeeds and result.offset == pieces[0].offset and @has_same_audio(old self)
  }

  claim if (old self).can_merge(pieces) { gather never called }
  claim if succeeds {
    result.frames == total
      and @samples(result) == pieces.flat_map(piece => (old self).samples(piece))
      and @has_replaced(old self, pieces, [result])
      and @free_frames() == (old self).free_frames()
  }

  // No other block is disturbed.
  claim every block: Block {
    if (old self).is_live(block) and not pieces.has(block) {
      @samples(block) == (old self).samples(block)
    }
  }

  if pieces.is_empty() { fail :bad_size }
  if not pieces.all(piece => @is_live(piece)) { fail :stale_block }
  prove every piece in pieces { @ledger.is_past(piece) } by { is_alone(self, piece) }

  if are_adjacent(pieces) {
    proof {
      lie_end_to_end(self, pieces)
      lie_in_place(pieces)
      ledger_agrees_on_fit(self, pieces)
      ledger.pieces_fit(@ledger, @records(), pieces)
    }

    frames = count_frames(pieces)
    return @ledger.join(edit @region[@records_start..], pieces, pieces[0].offset, frames)
  }

  if @ledger.has_repeat(edit @region[@records_start..], pieces) { fail :repeated_block }
  prove identical(self, old self)
  proof {
    ledger.pieces_fit(@ledger, @records(), pieces)
    ledger_agrees_on_fit(self, pieces)
  }

  frames = count_frames(pieces)
  offset = if @ledger.can_join_in_place(@records(), pieces, frames) {
    pieces[0].offset
  } else {
    @ledger.lowest_hole(@records(), frames) else {
      // No hole would help a piece that's pinned.
      fail if @ledger.is_any_pinned(@records(), pieces) { :pinned } else { :no_hole }
    }
  }

  if @ledger.would_move_a_pin(@records(), pieces, offset) { fail :pinned }

  proof if offset != pieces[0].offset { is_lowest_in_heap(self, offset, frames) }
  prove @ledger.is_free_but_for(@records(), pieces, offset, offset + frames)
  prove every i in 0..pieces.size { ledger.total_frames(pieces[..i]) <= frames }
  prove ledger.can_gather(pieces, offset)
  gather(edit @region[..@records_start], @frame_size, pieces, offset)
  prove @region[@records_start..] == old @region[@records_start..]
  @ledger.join(edit @region[@records_start..], pieces, offset, frames)
}

fn count_frames(pieces: [Block]) -> Size {
  proved require ledger.total_frames(pieces) <= Size.largest()
  claim never panics
  claim result == ledger.total_frames(pieces)

  pieces.sum(piece => piece.frames)
}

fn are_adjacent(pieces: [Block]) -> Bool {
  claim never panics
  claim result == is_one_run(pieces)

  for i in 1..pieces.size {
    if pieces[i].offset != pieces[i - 1].end() { return false }
  }

  true
}

// ## The words in these claims, besides those in terms.stet

// `fits_in_place` and `keeps_pins_at` restate the ledger's, for the reason that terms.stet gives.

// If the pieces are laid end to end from where the first one is, each covers only free frames, its
// own, and those of the pieces listed before it.
spec fn AudioHeap.fits_in_place(self, pieces: [Block]) -> Bool {
  every i in 0..pieces.size {
    @is_free_but_for(pieces[..i + 1], end_of_first(pieces, i), end_of_first(pieces, i + 1))
  }
}

// Where this many of the pieces end, if they're laid end to end from where the first one is.
spec fn end_of_first(pieces: [Block], count: Int) -> Int {
  require 0 <= count <= pieces.size, pieces.size > 0

  pieces[0].offset + ledger.total_frames(pieces[..count])
}

// If the pieces are laid end to end from this offset, each pinned one is where it already was.
internal spec fn AudioHeap.keeps_pins_at(self, pieces: [Block], offset: Int) -> Bool {
  every i in 0..pieces.size {
    if @has_pin(pieces[i]) {
      pieces[i].offset == offset + ledger.total_frames(pieces[..i])
    }
  }
}

// The pieces are live, and each starts where the one before it ends.
spec fn AudioHeap.can_merge(self, pieces: [Block]) -> Bool {
  pieces.size > 0 and (every piece in pieces { @is_live(piece) }) and is_one_run(pieces)
}

spec fn is_one_run(pieces: [Block]) -> Bool {
  every i in 1..pieces.size {
    pieces[i].offset == pieces[i - 1].offset + pieces[i - 1].frames
  }
}

// There's at least one piece, they're all live, and none is listed twice.
internal spec fn AudioHeap.are_pieces(self, pieces: [Block]) -> Bool {
  pieces.size > 0 and (every piece in pieces { @is_live(piece) }) and ledger.are_distinct(pieces)
}

// The pieces are in order, with no other block among them. proved.stet claims that they close up.
internal spec fn AudioHeap.can_close_up(self, pieces: [Block]) -> Bool {
  every i in 1..pieces.size { @is_free(pieces[i - 1].end(), pieces[i].offset) }
}
