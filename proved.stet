// Rules that follow from the calls' own claims, or are about `audio`, which can't have any.
// Nothing runs these. They make only the calls that any user could.
import ./ledger
import ./splice { AudioHeap, Block, Refusal }

// No frame belongs to two blocks, and every block lies inside the heap.
pub proof fn blocks_never_overlap(heap: AudioHeap, a: Block, b: Block) {
  require heap.is_live(a), heap.is_live(b)
  claim a == b or a.end() <= b.offset or b.end() <= a.offset
  claim a.offset < a.end() <= heap.capacity

  splice.is_alone(heap, a)
}

// A live block lends all of its frames. Any other block is refused.
pub proof fn only_live_blocks_lend(heap: AudioHeap, block: Block) {
  claim if heap.is_live(block) {
    heap.audio(block) == heap.samples(block)
      and heap.audio(block).size == block.frames * heap.frame_size
  } else {
    heap.audio(block) fails :stale_block
  }
}

// Two heaps with different ids never take each other's blocks.
pub proof fn heaps_keep_apart(heap: AudioHeap, other: AudioHeap, block: Block) {
  require heap.id() != other.id(), heap.is_live(block)
  claim other.refuses_for_good(block)
}

// Whatever is recorded into a block reads back, and reaches no other block and no record.
pub fn record(edit heap: AudioHeap, block: Block, audio: [u8]) fails Refusal {
  proved require audio.size == block.frames * heap.frame_size
  claim never panics
  claim succeeds == (old heap).is_live(block)
  claim if succeeds { heap.samples(block) == audio } else { identical(heap, old heap) }
  claim heap.blocks_made() == (old heap).blocks_made()
  claim every other: Block { heap.is_live(other) == (old heap).is_live(other) }
  claim every other: Block { heap.has_pin(other) == (old heap).has_pin(other) }
  claim every other: Block {
    heap.refuses_for_good(other) == (old heap).refuses_for_good(other)
  }

  claim every other: Block {
    if other != block and heap.is_live(other) { heap.samples(other) == (old heap).samples(other) }
  }

  heap.audio(block).copy_from(audio)
  proof splice.is_written_alone(old heap, heap, block)
}

// With a record to spare, the frames that a cut gives back can be allocated and recorded over, and
// the pieces on both sides still play as they did.
pub fn record_over(
  edit heap: AudioHeap,
  block: Block,
  from: Int,
  to: Int,
  audio: [u8],
) -> (Block, Block) fails Refusal {
  proved require heap.is_live(block),
    0 < from < to < block.frames,
    heap.block_count() + 2 <= heap.max_blocks
  proved require audio.size == (to - from) * heap.frame_size
  spec whole = (old heap).samples(block)
  claim never panics except [ledger.out_of_serials]
  claim succeeds and heap.is_live(result.0) and heap.is_live(result.1) and not heap.is_live(block)
  claim succeeds and heap.samples(result.0) == whole[..from * heap.frame_size]
  claim succeeds and heap.samples(result.1) == whole[to * heap.frame_size..]

  (before, after) = heap.hollow(block, from, to)
  proof splice.free_frames_make_a_hole(heap, block.offset + from, block.offset + to)
  filler = heap.allocate(to - from)
  record(edit heap, filler, audio)
  (before, after)
}

// Pieces that are in order, with only free frames between them, always close up where the first one
// is, unless that would move one that's pinned.
pub fn close_up(edit heap: AudioHeap, pieces: [Block]) -> Block fails Refusal {
  proved require heap.are_pieces(pieces), heap.can_close_up(pieces)
  proved require heap.keeps_pins_at(pieces, pieces[0].offset)
  claim succeeds and result.offset == pieces[0].offset

  proof splice.close_up_in_place(heap, pieces)
  heap.consolidate(pieces)
}
