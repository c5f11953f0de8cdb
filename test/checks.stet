// The checks that the scripts share. Each panics if it fails, and `name` says what it was checking.
import splice { AudioHeap, Block }

// The block is at this offset, and has this audio and no more.
pub fn check_block(heap: AudioHeap, block: Block, offset: Int, audio: [u8], name: Str) {
  check_place(block, offset, audio.size / heap.frame_size, name)
  check_audio(heap, block, 0, audio, name)
}

pub fn check_place(block: Block, offset: Int, frames: Int, name: Str) {
  if block.offset != offset or block.frames != frames {
    panic("{name}: it's {block.offset}+{block.frames}, and not {offset}+{frames}")
  }
}

// The block has this audio, from this one of its frames on.
pub fn check_audio(heap: AudioHeap, block: Block, frame: Int, audio: [u8], name: Str) {
  if not heap.audio(block)[frame * heap.frame_size..].starts_with(audio) {
    panic("{name}: its audio from frame {frame} on is wrong")
  }
}

// No more than the limit has passed since this time. Returns how much has.
pub fn check_time(started: MonotonicTime, limit: Duration, name: Str) -> Duration {
  elapsed = Clock.monotonic() - started
  if elapsed > limit { panic("{name}: it's taken {elapsed}, which is over {limit}") }
  elapsed
}
