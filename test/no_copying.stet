// Cuts and rejoins a 4 GiB take in every way that mustn't copy it, thousands of times. That's done
// in milliseconds, and would take hours if any of those calls went through the audio.
import splice { AudioHeap }

const frame_size = 4
const frames = 1 << 30
const quarter = frames / 4
const rounds = 10_000
const time_limit = 20s

// Leaves the heap empty, as it was.
fn edit_take(edit heap: AudioHeap) {
  (first, rest) = heap.split(heap.allocate(frames), quarter)
  (second, third) = heap.split(rest, quarter)
  whole = heap.consolidate([first, second, third])

  // Only the retake's one frame is copied, since the pieces on both sides are in their places.
  (kept, retake) = heap.split(whole, frames - 1)
  (head, tail) = heap.hollow(kept, quarter, quarter + 1)
  patched = heap.consolidate([head, retake, tail])

  (before, after) = heap.hollow(patched, quarter, 2 * quarter)
  opening = heap.consolidate([heap.trim_end(before, quarter / 2)])
  closing = heap.trim_start(after, quarter)
  _ = heap.cut(opening, 0, opening.frames)
  heap.release(closing)
}

fn main() {
  var heap = AudioHeap.new(frames, frame_size, 3)
  started = Clock.monotonic()
  for done in 1..=rounds {
    edit_take(edit heap)
    if Clock.monotonic() - started > time_limit { panic("{done} rounds took over {time_limit}") }
  }

  Console.print("{rounds} rounds in {Clock.monotonic() - started}")
}
