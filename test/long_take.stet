// Records an hour of 48 kHz, 24-bit stereo that fills its heap, cuts it into 100,000 pieces and
// rejoins them. Every surviving frame is checked, and each stage is timed.
import splice { AudioHeap, Block }
import ./checks { check_audio, check_block }

const frames = 3600 * 48_000
const frame_size = 6
const piece_count = 100_000

// Of each stretch of this many frames, the first quarter is kept.
const stretch = frames / piece_count
const kept = stretch / 4

// Numbers the frames, from this one on.
fn record_numbers(edit audio: [u8], first: Int) {
  for frame in 0..audio.size / frame_size {
    audio.store_le32(frame * frame_size, u32(first + frame))
    audio.store_le16(frame * frame_size + 4, u16.wrap(~(first + frame)))
  }
}

// What was recorded in the frames that this piece keeps.
fn audio_of_piece(number: Int) -> List<u8> {
  var audio = List.filled(kept * frame_size, u8(0))
  record_numbers(edit audio, number * stretch)
  audio
}

fn main() {
  var heap = AudioHeap.new(frames, frame_size, piece_count)
  var rest = heap.allocate(frames)
  record_numbers(edit heap.audio(rest), 0)

  started_cuts = Clock.monotonic()
  var pieces = List<Block>()
  for _ in 1..piece_count {
    (piece, after) = heap.hollow(rest, kept, stretch)
    pieces.push(piece)
    rest = after
  }

  pieces.push(heap.trim_end(rest, stretch - kept))
  Console.print("cut into {piece_count} pieces in {Clock.monotonic() - started_cuts}")

  if heap.free_frames() != frames - kept * piece_count { panic("the cuts freed the wrong amount") }
  for i, piece in pieces {
    check_block(heap, piece, i * stretch, audio_of_piece(i), "piece {i}")
  }

  started_join = Clock.monotonic()
  joined = heap.consolidate(pieces)
  Console.print("rejoined {joined.frames} frames in {Clock.monotonic() - started_join}")

  if heap.largest_hole() != frames - kept * piece_count { panic("the holes didn't merge") }
  for i in 0..piece_count {
    check_audio(heap, joined, i * kept, audio_of_piece(i), "the take")
  }
}
