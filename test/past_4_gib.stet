// Cuts, rejoins, lengthens and moves takes that lie on both sides of the 4 GiB mark, and of frame
// 2^32. Only the pages near those are touched, so this needs little memory.
import splice { AudioHeap, Block }
import ./checks { check_block }

// The frames in a take.
const length = 1000

// Makes a block, and records bytes that depend on their place in it and on the seed.
fn record_take(edit heap: AudioHeap, seed: Int) -> Block {
  block = heap.allocate(length)
  for i, edit byte in heap.audio(block) { byte = u8(1 + (i + seed) % 251) }
  block
}

// Consolidates the pieces, and checks that the result has their audio.
fn rejoin(edit heap: AudioHeap, pieces: [Block], offset: Int, step: Str) -> Block {
  var expected = List<u8>()
  for piece in pieces { expected.extend(heap.audio(piece)) }
  joined = heap.consolidate(pieces)
  check_block(heap, joined, offset, expected, step)
  joined
}

// The heap has a take at its start, a long block that's never touched, and a take from `far` on.
fn edit_takes(frame_size: Int, far: Int) {
  var heap = AudioHeap.new(far + 4 * length, frame_size, 8)
  low = record_take(edit heap, 0)
  low_audio = copy heap.audio(low)
  _ = heap.allocate(far - length)
  high = record_take(edit heap, 100)
  high_audio = copy heap.audio(high)
  check_block(heap, low, 0, low_audio, "the low take")

  (before, after) = heap.hollow(high, 100, 300)
  check_block(heap, before, far, high_audio[..100 * frame_size], "before the cut")
  check_block(heap, after, far + 300, high_audio[300 * frame_size..], "after the cut")
  closed = rejoin(edit heap, [before, after], far, "closed up")

  (first, second) = heap.split(closed, 250)
  swapped = rejoin(edit heap, [second, first], far + 250, "copied in behind")
  check_block(heap, low, 0, low_audio, "the low take, afterward")

  both = rejoin(edit heap, [low, swapped], swapped.end(), "moved to a high hole")
  (most, tail) = heap.split(both, both.frames - 400)
  (tag, rest) = heap.split(tail, 100)
  _ = rejoin(edit heap, [rest, tag], rest.offset, "the last hole")
  (head, body) = heap.split(most, 200)
  (_, middle) = heap.split(body, 200)
  (picked, _) = heap.split(middle, 200)
  _ = rejoin(edit heap, [picked, head], 0, "moved to a low hole")
}

// The heap has a long block that's never touched, and then a take with a short hole on each side.
fn slide_take(frame_size: Int, far: Int) {
  var heap = AudioHeap.new(far + length + 100, frame_size, 2)
  _ = heap.allocate(far)
  high = heap.trim_start(record_take(edit heap, 0), 100)
  audio = copy heap.audio(high)
  [move] = heap.make_room(200) else panic("just the take should have moved")
  check_block(heap, move.replacement, far, audio, "slid down")
  _ = lengthen(edit heap, heap.trim_start(move.replacement, 100), 250, far, "slid to lengthen it")
}

// Lengthens a block, and checks that the result has its audio and then the added frames.
fn lengthen(edit heap: AudioHeap, block: Block, frames: Int, offset: Int, step: Str) -> Block {
  audio = copy heap.audio(block)
  longer = heap.lengthen(block, frames)
  heap.audio(longer)[audio.size..].fill(0)
  check_block(heap, longer, offset, audio + List.filled(frames * heap.frame_size, u8(0)), step)
  longer
}

// The heap has a take at its start, and then a long block that's never touched.
fn lengthen_take(frame_size: Int, far: Int) {
  var heap = AudioHeap.new(far + 2 * length, frame_size, 2)
  low = record_take(edit heap, 0)
  untouched = heap.lengthen(heap.allocate(1), far - length - 1)
  high = lengthen(edit heap, low, 100, far, "lengthened into a high hole")
  last = lengthen(edit heap, high, length - 100, far, "lengthened where it is")
  heap.release(untouched)
  _ = lengthen(edit heap, last, 1, 0, "lengthened into a low hole")
}

fn main() {
  for frame_size in [6, 1] {
    mark = (1 << 32) / frame_size
    for far in [mark - length / 2, mark + 12_345] {
      edit_takes(frame_size, far)
      slide_take(frame_size, far)
      lengthen_take(frame_size, far)
    }
  }
}
