// Lengthens an 800 MB take 100,000 times where it is. That's done in milliseconds, and would take
// hours if each call went through the audio.
import splice { AudioHeap }

const frame_size = 4
const rounds = 100_000
const time_limit = 5s

fn main() {
  started = Clock.monotonic()
  var heap = AudioHeap.new(300_000_000, frame_size, 1)
  var block = heap.allocate(200_000_000)
  last_at = (block.frames - 1) * frame_size
  for at in [0, last_at] { heap.audio(block).store_le32(at, u32(at + 1)) }

  for done in 1..=rounds {
    block = heap.lengthen(block, 480)
    if Clock.monotonic() - started > time_limit { panic("{done} rounds took over {time_limit}") }
  }

  if block.offset != 0 or block.frames != 248_000_000 {
    panic("it's {block.offset}+{block.frames}")
  }

  for at in [0, last_at] {
    if heap.audio(block).load_le32(at) != u32(at + 1) {
      panic("the frame at byte {at} has changed")
    }
  }

  Console.print("{rounds} rounds in {Clock.monotonic() - started}")
}
