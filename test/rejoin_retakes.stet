// Puts 500,000 retakes of one frame into the hollows between as many kept pieces, in one call, and
// checks every frame afterward.
import splice { AudioHeap, Block }
import ./checks { check_audio, check_place, check_time }

const count = 500_000
const frame_size = 4
const time_limit = 10s

// Returns each kept piece and then its retake. Each holds its own position in the list.
fn record_pieces(edit heap: AudioHeap, pins_kept: Bool) -> List<Block> {
  takes = List.filled_by(count, _ => heap.allocate(2))
  retakes = List.filled_by(count, _ => heap.allocate(1))
  var pieces = List<Block>()
  for i, whole in takes {
    if pins_kept { heap.pin(whole) }
    pieces.extend([heap.trim_end(whole, 1), retakes[i]])
  }

  for i, piece in pieces { heap.audio(piece).store_le32(0, u32(i)) }
  pieces
}

fn main() {
  for pins_kept in [false, true] {
    started = Clock.monotonic()
    var heap = AudioHeap.new(3 * count, frame_size, 2 * count)
    joined = heap.consolidate(record_pieces(edit heap, pins_kept))
    check_place(joined, 0, 2 * count, "the take")
    if heap.is_pinned(joined) != pins_kept { panic("its pin is wrong") }
    for i in 0..joined.frames { check_audio(heap, joined, i, u32(i).le_bytes(), "the take") }

    elapsed = check_time(started, time_limit, "rejoining")
    Console.print("made and rejoined a million pieces in {elapsed}")
  }
}
