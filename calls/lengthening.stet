// Lets a take run long.
part of splice

// Replaces a block with one that has this many more frames at its end, and the same pin. The added
// frames aren't cleared. It never needs a spare record.
//
// If that many frames are free straight after the block, it takes them, and no audio is copied.
// Otherwise it's refused if it's pinned, or else copied to the lowest hole that holds the whole new
// length, which is chosen before its own frames are freed. With no such hole, it slides down to the
// start of the free frames before it, if those and the ones after it are enough.
pub fn AudioHeap.lengthen(edit self, block: Block, frames: Int) -> Block fails Refusal {
  spec can_stay = (old self).is_free(block.end(), block.end() + frames)
  claim never allocates
  claim never panics except [ledger.out_of_serials]
  claim before ledger.out_of_serials() { not (old self).can_make(1) }
  claim terminates
  claim if fails { identical(self, old self) }
  claim if not (old self).is_live(block) {
    fails :stale_block
  } else if frames < 1 {
    fails :bad_size
  } else if can_stay {
    succeeds and result.offset == block.offset and @has_same_audio(old self)
  } else if (old self).has_pin(block) {
    fails :pinned
  } else if block.frames + frames > (old self).largest_hole() {
    fails :no_hole or (succeeds and (old self).starts_hole_before(result.offset, block))
  } else {
    succeeds and (old self).is_lowest_free(result.offset, block.frames + frames)
  }

  // A block that may move is never refused while there's anywhere that the longer one could lie.
  claim every from: Size {
    if frames > 0
        and (old self).is_live(block)
        and not (old self).has_pin(block)
        and (old self).is_free_but_for([block], from, from + block.frames + frames) {
      succeeds
    }
  }

  claim if can_stay { gather never called }
  claim if succeeds {
    result.frames == block.frames + frames
      and @samples(result)[..block.frames * @frame_size] == (old self).samples(block)
      and @has_replaced(old self, [block], [result])
      and @free_frames() == (old self).free_frames() - frames
  }

  // No other block is disturbed.
  claim every other: Block {
    if other != block and (old self).is_live(other) { @samples(other) == (old self).samples(other) }
  }

  if not @is_live(block) { fail :stale_block }
  if frames < 1 { fail :bad_size }

  proof {
    is_alone(self, block)
    ledger.widest_is_counted(@ledger, @records())
    ledger.all_are_counted(@ledger, @records())
  }

  (low, high) = @ledger.room_around(@records(), block)
  proof has_room_around(self, block, low, high, block.frames + frames)
  if frames <= high - block.end() {
    return @ledger.resize(edit @region[@records_start..], block, block.offset, block.end() + frames)
  }

  if @ledger.is_pinned(@records(), block) { fail :pinned }
  if frames > @capacity - block.frames { fail :no_hole }

  length = block.frames + frames
  if @ledger.lowest_hole(@records(), length) is some(offset) {
    proof is_lowest_in_heap(self, offset, length)
    gather(edit @region[..@records_start], @frame_size, [block], offset)
    return @ledger.relocate(edit @region[@records_start..], block, offset, length)
  }

  if low + length > high { fail :no_hole }
  @slide(block, low, length)
}

// ## The words in these claims, besides those in terms.stet

// The hole straight before the block starts at this offset. With no hole there, it's the block's.
spec fn AudioHeap.starts_hole_before(self, offset: Int, block: Block) -> Bool {
  @is_free(offset, block.offset) and every from: Size {
    if @is_free(from, block.offset) { offset <= from }
  }
}
