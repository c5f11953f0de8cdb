// Puts 500,000 retakes of one frame into the hollows between as many kept pieces, in one call, and
// checks every frame afterward.
import splice { AudioHeap, Block }

const count = 500_000
const frame_size = 4
const time_limit = 10s

// Returns each kept piece and then its retake. Each holds its own position in the list.
fn record_pieces(edit heap: AudioHeap, pins_kept: Bool) -> List<Block> {
  takes = List.filled_by(count, _ => heap.allocate(2))
  retakes = List.filled_by(count, _ => heap.allocate(1))
  var pieces = List<Block>()
  for i, whole in takes {
    if pins_kept { heap.pin(whole) }
    pieces.extend([heap.trim_end(whole, 1), retakes[i]])
  }

  for i, piece in pieces { heap.audio(piece).store_le32(0, u32(i)) }
  pieces
}

fn main() {
  for pins_kept in [false, true] {
    started = Clock.monotonic()
    var heap = AudioHeap.new(3 * count, frame_size, 2 * count)
    joined = heap.consolidate(record_pieces(edit heap, pins_kept))
    if joined.offset != 0 or joined.frames != 2 * count {
      panic("it's {joined.offset}+{joined.frames}")
    }

    if heap.is_pinned(joined) != pins_kept { panic("its pin is wrong") }
    for i in 0..joined.frames {
      if heap.audio(joined).load_le32(i * frame_size) != u32(i) { panic("frame {i} is wrong") }
    }

    elapsed = Clock.monotonic() - started
    if elapsed > time_limit { panic("it took {elapsed}") }
    Console.print("made and rejoined a million pieces in {elapsed}")
  }
}
