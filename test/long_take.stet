// Records an hour of 48 kHz, 24-bit stereo that fills its heap, cuts it into 100,000 pieces and
// rejoins them. Every surviving frame is checked, and each stage is timed.
import splice { AudioHeap, Block }

const frames = 3600 * 48_000
const frame_size = 6
const piece_count = 100_000

// Of each stretch of this many frames, the first quarter is kept.
const stretch = frames / piece_count
const kept = stretch / 4

// Each frame holds the number of the frame that it was recorded as.
fn record_numbers(edit audio: [u8]) {
  for frame in 0..audio.size / frame_size {
    audio.store_le32(frame * frame_size, u32(frame))
    audio.store_le16(frame * frame_size + 4, u16.wrap(~frame))
  }
}

fn has_numbers(audio: [u8], first: Int) -> Bool {
  for frame in 0..audio.size / frame_size {
    if audio.load_le32(frame * frame_size) != u32(first + frame) { return false }
    if audio.load_le16(frame * frame_size + 4) != u16.wrap(~(first + frame)) { return false }
  }

  true
}

fn main() {
  var heap = AudioHeap.new(frames, frame_size, piece_count)
  var rest = heap.allocate(frames)
  record_numbers(edit heap.audio(rest))

  started_cuts = Clock.monotonic()
  var pieces = List<Block>()
  for _ in 1..piece_count {
    (piece, after) = heap.hollow(rest, kept, stretch)
    pieces.push(piece)
    rest = after
  }

  pieces.push(heap.trim_end(rest, stretch - kept))
  Console.print("cut into {piece_count} pieces in {Clock.monotonic() - started_cuts}")

  if heap.free_frames() != frames - kept * piece_count { panic("the cuts freed the wrong amount") }
  for i, piece in pieces {
    if piece.offset != i * stretch or piece.frames != kept { panic("piece {i} has moved") }
    if not has_numbers(heap.audio(piece), i * stretch) { panic("piece {i} has changed") }
  }

  started_join = Clock.monotonic()
  joined = heap.consolidate(pieces)
  Console.print("rejoined {joined.frames} frames in {Clock.monotonic() - started_join}")

  if heap.largest_hole() != frames - kept * piece_count { panic("the holes didn't merge") }
  for i in 0..piece_count {
    audio = heap.audio(joined).chunk(i, kept * frame_size)
    if not has_numbers(audio, i * stretch) { panic("piece {i} was rejoined wrongly") }
  }
}
