// Makes the calls that mustn't copy a long take, thousands of times. That's done in milliseconds,
// and would take hours if any of them went through the audio.
import splice { AudioHeap }
import ./checks { check_audio, check_place, check_time }

const frame_size = 4

// Checks the time after every round, so that a call that copies fails soon.
fn repeat(
  name: Str,
  rounds: Int,
  started: MonotonicTime,
  time_limit: Duration,
  round: fn() fails splice.Refusal,
) {
  for _ in 0..rounds {
    round()
    _ = check_time(started, time_limit, name)
  }

  Console.print("{name}: {rounds} rounds in {Clock.monotonic() - started}")
}

// Cuts and rejoins a take that fills the heap, in every way that mustn't copy it, and frees it
// again.
fn edit_take(edit heap: AudioHeap) {
  frames = heap.capacity
  quarter = frames / 4
  (first, rest) = heap.split(heap.allocate(frames), quarter)
  (second, third) = heap.split(rest, quarter)
  whole = heap.consolidate([first, second, third])

  // Only the retake's one frame is copied, since the pieces on both sides are in their places.
  (kept, retake) = heap.split(whole, frames - 1)
  (head, tail) = heap.hollow(kept, quarter, quarter + 1)
  patched = heap.consolidate([head, retake, tail])

  (before, after) = heap.hollow(patched, quarter, 2 * quarter)
  opening = heap.consolidate([heap.trim_end(before, quarter / 2)])
  closing = heap.trim_start(after, quarter)
  _ = heap.cut(opening, 0, opening.frames)
  heap.release(closing)
}

fn edit_4_gib() {
  var heap = AudioHeap.new(1 << 30, frame_size, 3)
  repeat("cutting and rejoining", 10_000, Clock.monotonic(), 20s, () => edit_take(edit heap))
}

// The take has free frames after it, so it's lengthened where it is.
fn lengthen_800_mb() {
  started = Clock.monotonic()
  var heap = AudioHeap.new(300_000_000, frame_size, 1)
  var block = heap.allocate(200_000_000)
  marked = [0, block.frames - 1]
  for frame in marked {
    heap.audio(block).store_le32(frame * frame_size, u32(frame + 1))
  }

  repeat("lengthening", 100_000, started, 5s, () => { block = heap.lengthen(block, 480) })
  check_place(block, 0, 248_000_000, "the take")
  for frame in marked {
    check_audio(heap, block, frame, u32(frame + 1).le_bytes(), "the take")
  }
}

fn main() {
  edit_4_gib()
  lengthen_800_mb()
}
