// Makes room among a million blocks of one frame, which lie at the even offsets, and checks every
// block afterward.
import splice { AudioHeap, Block }
import ./checks { check_block, check_place, check_time }

const count = 1_000_000
const frame_size = 4
const time_limit = 10s

// Each block holds its own position in the list. One record is spare.
fn scatter(edit heap: AudioHeap) -> List<Block> {
  blocks = List.filled_by(count, _ => heap.allocate(2)).map(block => heap.trim_end(block, 1))
  for i, block in blocks { heap.audio(block).store_le32(0, u32(i)) }
  blocks
}

fn main() {
  started = Clock.monotonic()
  var heap = AudioHeap.new(2 * count, frame_size, count + 1)
  blocks = scatter(edit heap)
  if heap.cost_of_room(1_000_000) != 999_999 { panic("the cost is wrong") }

  moves = heap.make_room(500_000)
  if moves.size != 499_999 { panic("{moves.size} blocks were moved") }
  for i, block in blocks {
    if moves.get(i - 1) is some(move) {
      if move.original != block or heap.is_live(block) { panic("move {i} is of the wrong block") }
      check_block(heap, move.replacement, i, u32(i).le_bytes(), "block {i}")
    } else {
      check_block(heap, block, 2 * i, u32(i).le_bytes(), "block {i}")
    }
  }

  check_place(heap.allocate(500_000), 500_000, 500_000, "the room")

  elapsed = check_time(started, time_limit, "making room")
  Console.print("made room in {elapsed}")
}
