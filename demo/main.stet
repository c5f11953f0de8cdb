// Edits a one-minute interview in a heap that it fills, and draws the heap after each step.
import splice { AudioHeap }

const second = 48_000  // In frames.
const frame_size = 4   // 16-bit stereo.

// In place of sound, every byte of a second holds one letter of this.
const interview = "testing Good evening. um er Why did you resign? cough No. ok"

fn record(edit audio: [u8], script: Str) {
  for i, letter in script.bytes { audio.chunk(i, second * frame_size).fill(letter) }
}

// Prints a letter for each second that's in a block, and a _ for each that's free.
fn show(heap: AudioHeap, step: Str) {
  var line = List.filled(heap.capacity / second, u8('_')), offset = 0
  while heap.block_from(offset) is some(block) {
    audio = heap.audio(block)
    for i in 0..block.frames / second {
      line[block.offset / second + i] = audio[i * second * frame_size]
    }

    offset = block.end()
  }

  Console.print("{step.pad_end(8)} [{line.utf8_lossy()}] {heap.block_count().with_noun("block")}")
}

fn main() {
  var heap = AudioHeap.new(60 * second, frame_size, 3)
  whole = heap.allocate(60 * second)
  record(edit heap.audio(whole), interview)
  show(heap, "recorded")

  trimmed = heap.trim_end(heap.trim_start(whole, 8 * second), 3 * second)
  show(heap, "trimmed")

  // Positions count from the start of the block that's cut.
  (greeting, rest) = heap.hollow(trimmed, 14 * second, 20 * second)
  (question, answer) = heap.hollow(rest, 20 * second, 26 * second)
  show(heap, "hollowed")

  // A fourth block's record won't fit, so this changes nothing, and `question` is still good.
  _ = heap.split(question, 4 * second) catch refusal { Console.print("refused: {refusal}") }

  _ = heap.consolidate([greeting, question, answer])
  show(heap, "rejoined")
}
