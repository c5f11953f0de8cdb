// Times the calls that only touch records, and making room, in heaps of few blocks and of many.
import random
import splice { AudioHeap, Block }

// The frames in each block before it's cut.
const block_frames = 64

// Runs a stage, and adds its time to the total under its name.
fn timed(edit totals: Map<Text, Duration>, name: Str, stage: fn() fails splice.Refusal) {
  started = Clock.monotonic()
  stage()
  totals.get_or_insert(name, 0s) += Clock.monotonic() - started
}

fn run_round(edit heap: AudioHeap, edit totals: Map<Text, Duration>, edit rng: random.Rng) {
  count = heap.capacity / block_frames
  var blocks = List<Block>(), halves = List<(Block, Block)>()
  blocks.reserve(count)
  halves.reserve(count)

  timed(edit totals, "allocate", () => {
    for _ in 0..count { blocks.push(heap.allocate(block_frames)) }
  })

  // The other stages visit the blocks in a random order, which is the worst for the cache.
  rng.shuffle(edit blocks)
  timed(edit totals, "split", () => {
    for block in blocks { halves.push(heap.split(block, 20)) }
  })

  timed(edit totals, "rejoin", () => {
    for i, (before, after) in halves { blocks[i] = heap.consolidate([before, after]) }
  })

  timed(edit totals, "trim", () => {
    for i in 0..count { blocks[i] = heap.trim_end(blocks[i], 1 + i % 8) }
  })

  timed(edit totals, "hollow", () => {
    for i, block in blocks { halves[i] = heap.hollow(block, 10, 20 + i % 30) }
  })

  timed(edit totals, "release", () => {
    for (before, _) in halves { heap.release(before) }
  })

  for (_, after) in halves { heap.release(after) }
}

// Gathers all the free frames, which is the most that making room can have to do. The records are
// used in a random order, so that neighbors in the heap aren't neighbors among the records.
fn time_making_room(count: Int, edit rng: random.Rng) {
  var heap = AudioHeap.new(count * block_frames, 4, count), totals = Map<Text, Duration>()
  var blocks = List.filled_by(count, _ => heap.allocate(block_frames))
  rng.shuffle(edit blocks)
  for block in blocks { heap.release(block) }
  for block in List.filled_by(count, _ => heap.allocate(block_frames)) {
    heap.audio(heap.trim_end(block, 8)).fill(1)
  }

  timed(edit totals, "cost of room", () => { _ = heap.cost_of_room(heap.free_frames() / 100) })
  timed(edit totals, "make room", () => { _ = heap.make_room(heap.free_frames()) })
  for name, total in totals { Console.print("  {name} {total}") }
}

fn main() {
  calls = 2_000_000
  var rng = random.new(1)
  for count in [1_000, 1_000_000] {
    var heap = AudioHeap.new(count * block_frames, 4, 2 * count), totals = Map<Text, Duration>()
    for _ in 0..calls / count { run_round(edit heap, edit totals, edit rng) }

    Console.print("{count.with_commas()} blocks")
    for name, total in totals {
      Console.print("  {name.pad_end(8)} {total.micros() * 1000 / calls} ns a call")
    }

    time_making_room(count, edit rng)
  }
}
