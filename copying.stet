// The code that copies audio, for consolidating, lengthening and making room.
part of splice

// Moves a block down over free frames, and gives it this length, which is at least its own.
fn AudioHeap.slide(edit self, block: Block, to: Size, length: Size) -> Block {
  proved require @is_live(block), to < block.offset, @is_free(to, block.offset)
  proved require length >= block.frames, @ledger.can_reach(@records(), block, to + length)
  claim never panics except [ledger.out_of_serials]
  claim before ledger.out_of_serials() { not (old self).can_make(1) }
  claim terminates
  claim @has_slid(old self, block, result) and result.offset == to and result.frames == length

  proof is_alone(self, block)
  gather(edit @region[..@records_start], @frame_size, [block], to)
  @ledger.resize(edit @region[@records_start..], block, to, to + length)
}

// Lays the pieces' audio end to end from this offset. It's the only code that writes any audio.
fn gather(edit audio: [u8], frame_size: Size, pieces: [Block], offset: Size) {
  spec end = offset + ledger.total_frames(pieces)
  proved require frame_size > 0, end * frame_size <= audio.size, ledger.can_gather(pieces, offset)
  proved require every piece in pieces { piece.end() * frame_size <= audio.size }
  claim never panics
  claim bytes_of(audio, frame_size, offset, end)
    == pieces.flat_map(piece => bytes_of(old audio, frame_size, piece.offset, piece.end()))
  claim every block: Block {
    if block.avoids(offset, end) {
      bytes_of(audio, frame_size, block.offset, block.end())
        == bytes_of(old audio, frame_size, block.offset, block.end())
    }
  }

  claim every i in 0..pieces.size {
    if pieces[i].offset == offset + ledger.total_frames(pieces[..i]) {
      bytes_of(audio, frame_size, pieces[i].offset, pieces[i].end())
        == bytes_of(old audio, frame_size, pieces[i].offset, pieces[i].end())
    }
  }

  var to = offset
  for done, piece in pieces {
    invariant every i in 0..done {
      if pieces[i].offset == offset + ledger.total_frames(pieces[..i]) {
        pieces[i].end() <= to
          and bytes_of(audio, frame_size, pieces[i].offset, pieces[i].end())
            == bytes_of(old audio, frame_size, pieces[i].offset, pieces[i].end())
      }
    }

    invariant to == offset + ledger.total_frames(pieces[..done]) and offset <= to <= end
    invariant bytes_of(audio, frame_size, offset, to)
      == pieces[..done].flat_map(each => bytes_of(old audio, frame_size, each.offset, each.end()))
    invariant is_same_outside(old audio, audio, offset * frame_size, to * frame_size)

    // The earlier pieces haven't been written over this one.
    prove bytes_of(audio, frame_size, piece.offset, piece.end())
      == bytes_of(old audio, frame_size, piece.offset, piece.end())
    if piece.offset != to {
      audio.copy_items(piece.offset * frame_size, to * frame_size, piece.frames * frame_size)
    }

    to += piece.frames
  }
}

// ## The words in these claims, besides those in terms.stet

// One block has been moved, with its pin, and begins with its audio. All others are as they were.
spec fn AudioHeap.has_slid(self, earlier: AudioHeap, block: Block, moved: Block) -> Bool {
  @follows(earlier, 1)
    and not earlier.ledger.is_past(moved)
    and @free_frames() == earlier.free_frames() + block.frames - moved.frames
    and @samples(moved).starts_with(earlier.samples(block))
    and @has_pin(moved) == earlier.has_pin(block)
    and (every other: Block {
      @is_live(other) == (other == moved or (other != block and earlier.is_live(other)))
    })
    and every other: Block {
      if other != block and earlier.is_live(other) {
        @samples(other) == earlier.samples(other) and @has_pin(other) == earlier.has_pin(other)
      }
    }
}

// It's the same heap, once it has moved this many blocks.
spec fn AudioHeap.follows(self, earlier: AudioHeap, moved: Int) -> Bool {
  @ledger.follows(@records(), earlier.ledger, earlier.records(), moved)
    and @capacity == earlier.capacity
    and @frame_size == earlier.frame_size
    and @max_blocks == earlier.max_blocks
    and @block_count() == earlier.block_count()
}

// The bytes are the same, except perhaps between these two positions.
spec fn is_same_outside(before: [u8], after: [u8], from: Int, to: Int) -> Bool {
  after.size == before.size
    and every i in 0..before.size { from <= i < to or after[i] == before[i] }
}
