// The words that the heap's claims share. One that serves a single subject is below its calls.
//
// Some of these, such as `is_free` and `can_make`, say again what the ledger has defined. That's on
// purpose, so don't merge them. The ledger's are about its records, while these are about what a
// caller can see, such as `is_live` and `capacity`. So a slip in one of the ledger's fails a proof,
// and can't quietly change what the heap promises.
//
// Others, such as `has_pin` and `id`, just call the ledger's. They name something that only its
// records and fields hold, so there's nothing else to state them in.
part of splice

// ## Audio

// The bytes that `audio` lends for a block, if it's live.
pub spec fn AudioHeap.samples(self, block: Block) -> [u8] {
  bytes_of(@region[..@records_start], @frame_size, block.offset, block.end())
}

// The bytes of the frames between two offsets.
spec fn bytes_of(audio: [u8], frame_size: Int, from: Int, to: Int) -> [u8] {
  if 0 <= from * frame_size <= to * frame_size <= audio.size {
    audio[from * frame_size..to * frame_size]
  } else {
    []
  }
}

// Every byte of every frame is the same, whether or not it's in a block.
spec fn AudioHeap.has_same_audio(self, other: AudioHeap) -> Bool {
  @frame_size == other.frame_size
    and @records_start == other.records_start
    and @region[..@records_start] == other.region[..other.records_start]
}

// ## Free frames

// The frames between these offsets are in the heap, and no live block has any of them.
pub spec fn AudioHeap.is_free(self, from: Int, to: Int) -> Bool {
  0 <= from <= to <= @capacity and every block: Block {
    if @is_live(block) { block.end() <= from or to <= block.offset }
  }
}

// The frames between these offsets are in the heap, and each is free or in one of these blocks.
spec fn AudioHeap.is_free_but_for(self, blocks: [Block], from: Int, to: Int) -> Bool {
  0 <= from <= to <= @capacity and every block: Block {
    if @is_live(block) {
      blocks.has(block) or block.end() <= from or to <= block.offset
    }
  }
}

// This many frames are free from this offset on, and from no lower one.
spec fn AudioHeap.is_lowest_free(self, offset: Int, frames: Int) -> Bool {
  @is_free(offset, offset + frames) and every from: Size {
    if @is_free(from, from + frames) { offset <= from }
  }
}

// No live block has any of these frames, and they're counted as free.
spec fn AudioHeap.has_freed(self, earlier: AudioHeap, from: Int, to: Int) -> Bool {
  @is_free(from, to) and @free_frames() == earlier.free_frames() + to - from
}

// ## Pins

// The block is live and pinned. The claim on `is_pinned` ties this to what a caller sees.
pub spec fn AudioHeap.has_pin(self, block: Block) -> Bool { @ledger.pins(@records(), block) }

spec fn AudioHeap.has_any_pin(self, blocks: [Block]) -> Bool {
  any block in blocks { @has_pin(block) }
}

// Every block is live just if it was, and no other's pin has changed.
spec fn AudioHeap.has_set_pin(self, earlier: AudioHeap, block: Block, is_pinned: Bool) -> Bool {
  @block_count() == earlier.block_count()
    and @free_frames() == earlier.free_frames()
    and @blocks_made() == earlier.blocks_made()
    and every other: Block {
      @is_live(other) == earlier.is_live(other)
        and @has_pin(other) == if other == block { is_pinned } else { earlier.has_pin(other) }
    }
}

// ## Blocks that are made and used up

// The old blocks are used up, the new ones have never been seen before, and all the others are live
// and pinned just if they were. The new ones are pinned if any of the old ones was.
spec fn AudioHeap.has_replaced(self, earlier: AudioHeap, gone: [Block], made: [Block]) -> Bool {
  (every block: Block {
    @is_live(block) == (made.has(block) or (earlier.is_live(block) and not gone.has(block)))
  })
    and (every block: Block {
      if @is_live(block) {
        @has_pin(block)
          == if made.has(block) { earlier.has_any_pin(gone) } else { earlier.has_pin(block) }
      }
    })
    and (every block in gone { @refuses_for_good(block) })
    and (every block in made { not earlier.ledger.is_past(block) })
    and @block_count() == earlier.block_count() - gone.size + made.size
    and @blocks_made() == earlier.blocks_made() + made.size
}

// The block isn't live, and the heap will never give it out.
pub spec fn AudioHeap.refuses_for_good(self, block: Block) -> Bool {
  not @is_live(block) and @ledger.is_past(block)
}

// The random number that its blocks carry.
pub spec fn AudioHeap.id(self) -> Int { @ledger.id() }

// How many new blocks its calls have returned, including those that have been used up since.
pub spec fn AudioHeap.blocks_made(self) -> Int { @ledger.blocks_made() }

// It can make this many more blocks without having made more than 2^56.
spec fn AudioHeap.can_make(self, blocks: Int) -> Bool { @blocks_made() + blocks <= 1 << 56 }
