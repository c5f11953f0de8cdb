// Gathers scattered free frames into one hole, around any blocks that are pinned.
part of splice

// Makes a hole of at least this many frames, if there isn't one, and returns the blocks that it
// moved in order of offset. It never needs a spare record.
//
// It picks a stretch from one hole to another that has enough free frames and no pinned block, and
// slides that stretch's blocks down to its start. It picks the one with the fewest frames to copy,
// and the lowest on a tie.
pub fn AudioHeap.make_room(edit self, frames: Int) -> List<Move> fails Refusal {
  claim never panics except [ledger.out_of_serials]
  claim before ledger.out_of_serials() { not (old self).can_make(AudioHeap.slide.calls.size + 1) }
  claim terminates
  claim if fails { identical(self, old self) }
  claim if fails refusal { (old self).is_true_of_room(refusal, frames) }
  claim if succeeds { 0 < frames <= @largest_hole() }
  claim if 0 < frames <= (old self).largest_hole() {
    succeeds and result.is_empty() and identical(self, old self)
  }

  claim if (old self).cost_of_room(frames) returns cost {
    succeeds and cost == result.sum(move => move.original.frames)
  } else {
    fails
  }

  claim if (old self).stretch_to_clear(frames) returns some(stretch) {
    succeeds
      and (old self).is_cheapest(stretch, frames)
      and (old self).lays_out(result, stretch.from, stretch.to)
  }

  claim if succeeds { @has_lost_nothing(old self, result) }

  // No pinned block is moved.
  claim every block: Block { @has_pin(block) == (old self).has_pin(block) }

  stretch = @stretch_to_clear(frames) else return []
  var moves = List<Move>(), to = stretch.from
  proof clearing_starts(self, stretch, frames)
  spec var reached = stretch.from + 1
  while @block_from(to) is some(original) and original.offset < stretch.to {
    // The blocks that it has passed lie end to end below `to`, and nothing has been lost.
    invariant @is_clearing(old self, stretch, moves, to, reached)
    invariant AudioHeap.slide.calls.size == moves.size
    decreases stretch.to - reached

    // The block is inside the stretch, so it isn't pinned, and only free frames lie below it.
    proof can_slide(old self, self, stretch, frames, moves, to, reached, original)
    spec (before, earlier_moves) = (self, moves)
    moves.push(Move { original, replacement: @slide(original, to, original.frames) })
    proof clearing_goes_on(
      old self,
      before,
      self,
      stretch,
      frames,
      earlier_moves,
      to,
      reached,
      moves[moves.size - 1],
    )
    to += original.frames
    spec reached = original.end()
  }

  proof clearing_ends(old self, self, stretch, frames, moves, to, reached)
  moves
}

// How many frames `make_room` would copy. It's refused just when that would be.
pub fn AudioHeap.cost_of_room(self, frames: Int) -> Size fails Refusal {
  claim never allocates
  claim never panics
  claim terminates
  claim if fails refusal { @is_true_of_room(refusal, frames) }

  @stretch_to_clear(frames)?.owned else 0
}

// The stretch whose blocks have to slide down to make room, or none if there's room already.
fn AudioHeap.stretch_to_clear(self, frames: Int) -> Stretch? fails Refusal {
  claim never panics
  claim terminates
  claim if fails refusal { @is_true_of_room(refusal, frames) }
  claim if succeeds {
    0 < frames <= @free_frames()
      and if result is some(stretch) {
        frames > @largest_hole() and @is_cheapest(stretch, frames)
      } else {
        frames <= @largest_hole()
      }
  }

  proof {
    ledger.widest_is_counted(@ledger, @records())
    ledger.all_are_counted(@ledger, @records())
  }

  if frames < 1 { fail :bad_size }
  if frames > @free_frames() { fail :no_hole }
  if frames <= @largest_hole() { return none }
  @ledger.cheapest_stretch(@records(), frames) else fail :pinned
}

// ## The words in these claims, besides those in terms.stet

// What a refusal says about making room is true. No two of these can be true at once.
spec fn AudioHeap.is_true_of_room(self, refusal: Refusal, frames: Int) -> Bool {
  match refusal {
    :bad_size => frames < 1
    :no_hole => frames > @free_frames() >= @largest_hole()
    :pinned => @largest_hole() < frames <= @free_frames()
      and @is_cheapest(none, frames)
      and any block: Block { @has_pin(block) }
    else => false
  }
}

// Of all the runs of frames that have this many free and none pinned, it has the fewest in blocks,
// and starts lowest on a tie. If it's none, there's no such run. This just calls the ledger's
// definition, since the frames that are in blocks can only be added up over its records.
spec fn AudioHeap.is_cheapest(self, stretch: Stretch?, frames: Int) -> Bool {
  @ledger.is_cheapest(@records(), stretch, frames)
}

// The moves take just the blocks between two offsets, in order, and lay them end to end from the
// first. Each goes somewhere lower.
spec fn AudioHeap.lays_out(self, moves: [Move], from: Int, to: Int) -> Bool {
  (every block: Block {
    if @is_live(block) and not block.avoids(from, to) {
      any move in moves { move.original == block }
    }
  })
    and (every move in moves {
      from <= move.replacement.offset < move.original.offset and move.original.end() <= to
    })
    and (if moves.size > 0 { moves[0].replacement.offset == from })
    and every i in 1..moves.size {
      moves[i - 1].original.end() <= moves[i].original.offset
        and moves[i - 1].replacement.end() == moves[i].replacement.offset
    }
}

// Each block that was live is reported with a new one that has its audio, or else is as it was.
spec fn AudioHeap.has_lost_nothing(self, earlier: AudioHeap, moves: [Move]) -> Bool {
  @block_count() == earlier.block_count()
    and @free_frames() == earlier.free_frames()
    and @blocks_made() == earlier.blocks_made() + moves.size
    and (every move in moves {
      earlier.is_live(move.original)
        and @refuses_for_good(move.original)
        and @is_live(move.replacement)
        and not earlier.ledger.is_past(move.replacement)
        and move.replacement.frames == move.original.frames
        and @samples(move.replacement) == earlier.samples(move.original)
    })
    and (every block: Block {
      if earlier.is_live(block) and not (any move in moves { move.original == block }) {
        @is_live(block) and @samples(block) == earlier.samples(block)
      }
    })
    and every block: Block {
      if @is_live(block) {
        earlier.is_live(block) or any move in moves { move.replacement == block }
      }
    }
}
