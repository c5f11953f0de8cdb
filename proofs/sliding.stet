// Why sliding a stretch's blocks down, one at a time, makes room and loses nothing.
part of splice

// The stretch's blocks that were below `reached` now lie below `to`, and the frames between are
// free.
spec fn AudioHeap.is_clearing(
  self,
  earlier: AudioHeap,
  stretch: Stretch,
  moves: [Move],
  to: Int,
  reached: Int,
) -> Bool {
  opaque
  @follows(earlier, moves.size)
    and @has_lost_nothing(earlier, moves)
    and earlier.lays_out(moves, stretch.from, reached)
    and (every block: Block { @has_pin(block) == earlier.has_pin(block) })
    and stretch.from <= to < reached <= stretch.to
    and @is_free(to, reached)
    and (every move in moves { move.replacement.end() <= to })
    and to == (if moves.size > 0 { moves[moves.size - 1].replacement.end() } else { stretch.from })
    and to - stretch.from == moves.sum(move => move.original.frames)
    and to - stretch.from == ledger.owned_between(earlier.records(), stretch.from, reached)
}

proof fn clearing_starts(heap: AudioHeap, stretch: Stretch, frames: Int) {
  require heap.is_cheapest(stretch, frames), frames > 0
  claim heap.is_clearing(heap, stretch, [], stretch.from, stretch.from + 1)

  ledger.ends_are_free(heap.ledger, heap.records(), stretch, frames)
}

// Frames that the slide hasn't reached, and that are free now, were free at the start.
proof fn was_free(
  start: AudioHeap,
  heap: AudioHeap,
  stretch: Stretch,
  moves: [Move],
  to: Int,
  reached: Int,
  limit: Int,
) {
  require heap.is_clearing(start, stretch, moves, to, reached),
    heap.is_free(to, limit),
    reached <= limit
  claim ledger.owned_between(start.records(), reached, limit) == 0
  claim every block: Block {
    if start.is_live(block) { block.avoids(reached, limit) }
  }

  ledger.free_is_not_owned(start.ledger, start.records(), reached, limit)
}

// It's the first live block that ends after this offset.
spec fn AudioHeap.is_first_from(self, block: Block, offset: Int) -> Bool {
  @is_live(block) and block.end() > offset and every other: Block {
    if @is_live(other) and other.end() > offset { block.offset <= other.offset }
  }
}

proof fn can_slide(
  start: AudioHeap,
  heap: AudioHeap,
  stretch: Stretch,
  frames: Int,
  moves: [Move],
  to: Int,
  reached: Int,
  block: Block,
) {
  require start.is_cheapest(stretch, frames), frames > 0
  require heap.is_clearing(start, stretch, moves, to, reached)
  require heap.is_first_from(block, to), block.offset < stretch.to
  claim to < reached <= block.offset < block.end() <= stretch.to and heap.is_free(to, block.offset)
  claim start.is_live(block) and not start.has_pin(block)

  ledger.ends_are_free(start.ledger, start.records(), stretch, frames)
}

proof fn clearing_goes_on(
  start: AudioHeap,
  before: AudioHeap,
  heap: AudioHeap,
  stretch: Stretch,
  frames: Int,
  moves: [Move],
  to: Int,
  reached: Int,
  move: Move,
) {
  spec block = move.original
  spec all = moves + [move]

  require start.is_cheapest(stretch, frames), frames > 0
  require before.is_clearing(start, stretch, moves, to, reached)
  require before.is_first_from(block, to), block.offset < stretch.to
  require heap.has_slid(before, block, move.replacement), move.replacement.offset == to
  require move.replacement.frames == block.frames

  claim heap.is_clearing(start, stretch, all, to + block.frames, block.end())

  can_slide(start, before, stretch, frames, moves, to, reached, block)
  was_free(start, before, stretch, moves, to, reached, block.offset)
  unfold before.is_clearing(start, stretch, moves, to, reached)
  ledger.block_is_owned(start.ledger, start.records(), block, block.offset, block.end())
  is_alone(start, block)
  is_alone(before, block)
  prove heap.has_lost_nothing(start, all)
  prove start.lays_out(all, stretch.from, block.end())
  prove heap.is_free(to + block.frames, block.end())
}

proof fn clearing_ends(
  start: AudioHeap,
  heap: AudioHeap,
  stretch: Stretch,
  frames: Int,
  moves: [Move],
  to: Size,
  reached: Int,
) {
  require start.is_cheapest(stretch, frames), frames > 0
  require heap.is_clearing(start, stretch, moves, to, reached)
  require every block: Block {
    if heap.is_live(block) { block.avoids(to, stretch.to) }
  }

  claim heap.follows(start, moves.size) and heap.largest_hole() >= frames
  claim heap.has_lost_nothing(start, moves) and start.lays_out(moves, stretch.from, stretch.to)
  claim stretch.owned == moves.sum(move => move.original.frames)
  claim every block: Block { heap.has_pin(block) == start.has_pin(block) }
  claim every block: Block {
    if start.refuses_for_good(block) { heap.refuses_for_good(block) }
  }

  was_free(start, heap, stretch, moves, to, reached, stretch.to)
  free_frames_make_a_hole(heap, to, stretch.to)
}
