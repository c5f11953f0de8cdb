// A heap of two-byte frames, whose bytes are numbered from 0, and again after 255.
fn numbered_heap(capacity: Int, max_blocks: Int) -> AudioHeap {
  var heap = AudioHeap.new(capacity, 2, max_blocks)
  for i in 0..2 * capacity { heap.region[i] = u8.wrap(i) }
  heap
}

// Each block's offset and frames.
fn AudioHeap.layout(self) -> List<(Int, Int)> {
  var blocks = List<(Int, Int)>(), offset = 0
  while @block_from(offset) is some(block) {
    blocks.push((block.offset, block.frames))
    offset = block.end()
  }

  blocks
}

// All that a call could change.
fn AudioHeap.snapshot(self) -> (List<u8>, [Int; 4]) { (@region, ledger.counters(@ledger)) }

test "a heap's sizes are checked" {
  too_small = each(0, -1, Int.min_value())
  expect AudioHeap.new(too_small, 4, 8) fails :bad_size
  expect AudioHeap.new(8, too_small, 8) fails :bad_size
  expect AudioHeap.new(8, 4, too_small) fails :bad_size
  expect AudioHeap.new(Int.max_value(), 4, 8) fails :bad_size
  expect AudioHeap.new(1 << 46, 4, 8) fails :bad_size
  expect AudioHeap.new(8, 4, 1 << 32) fails :bad_size
}

test "blocks lie side by side, with nothing between their samples" {
  var heap = numbered_heap(5, 4)
  first = heap.allocate(2)
  second = heap.allocate(3)
  expect heap.audio(first) == [0, 1, 2, 3] and heap.audio(second) == [4, 5, 6, 7, 8, 9]

  heap.audio(second).fill(0xff)
  expect heap.audio(first) == [0, 1, 2, 3] and heap.audio(second) == [u8(0xff); 6]
  expect heap.layout() == [(0, 2), (2, 3)] and heap.free_frames() == 0
}

test "a block goes in the lowest hole that fits, and holes that meet become one" {
  var heap = numbered_heap(20, 8)
  blocks = [2, 1, 4, 1, 5].map(frames => heap.allocate(frames))
  heap.release(blocks[0])
  heap.release(blocks[2])
  fitted = heap.allocate(3)
  expect fitted.offset == 3

  for block in [fitted, blocks[1], blocks[3]] { heap.release(block) }
  expect heap.largest_hole() == 8 and heap.free_frames() == 15 and heap.block_count() == 1
}

test "an allocation that's refused changes nothing" {
  var heap = numbered_heap(10, 1)
  _ = heap.allocate(4)
  before = heap.snapshot()
  expect heap.allocate(each(0, -1)) fails :bad_size
  expect heap.allocate(each(7, Int.max_value())) fails :no_hole
  expect heap.allocate(6) fails :records_full
  expect heap.snapshot() == before
}

test "a released block can't reach the one that takes its place" {
  var heap = numbered_heap(10, 1)
  released = heap.allocate(4)
  heap.release(released)
  expect heap.release(released) fails :stale_block

  successor = heap.allocate(4)
  expect heap.audio(released) fails :stale_block
  expect heap.release(released) fails :stale_block
  expect heap.is_live(successor)
}

test "a block that's used up in one heap can't free another heap's take" {
  var mono = AudioHeap.new(1000, 2, 8), other = AudioHeap.new(1000, each(2, 4), 8)
  released = mono.allocate(100)
  kept = other.allocate(100)
  mono.release(released)
  expect other.release(released) fails :stale_block
  expect other.is_live(kept) and other.free_frames() == 900
}

test "every call refuses a live block from a heap that has had just the same calls" {
  var heap = numbered_heap(10, 4), twin = numbered_heap(10, 4)
  (first, second) = heap.split(heap.allocate(10), 4)
  (_, foreign) = twin.split(twin.allocate(10), 4)
  before = heap.snapshot()
  expect foreign != second and not heap.is_live(foreign)
  expect heap.audio(foreign) fails :stale_block
  expect heap.release(foreign) fails :stale_block
  expect heap.cut(foreign, 1, 2) fails :stale_block
  expect heap.hollow(foreign, 1, 2) fails :stale_block
  expect heap.split(foreign, 1) fails :stale_block
  expect heap.trim_start(foreign, 1) fails :stale_block
  expect heap.trim_end(foreign, 1) fails :stale_block
  expect heap.consolidate([first, foreign]) fails :stale_block
  expect heap.lengthen(foreign, 1) fails :stale_block
  expect heap.pin(foreign) fails :stale_block
  expect heap.unpin(foreign) fails :stale_block
  expect heap.is_pinned(foreign) fails :stale_block
  expect heap.snapshot() == before and twin.is_live(foreign)
}

test "a larger heap's block is refused, even if this heap has no such record" {
  var heap = numbered_heap(10, 1), other = numbered_heap(100, 9)
  _ = heap.allocate(4)
  for _ in 0..9 { expect heap.release(other.allocate(11)) fails :stale_block }
}

test "every cut of a small block frees just its frames, and leaves the rest in place" {
  var heap = numbered_heap(10, 4)
  _ = heap.allocate(2)
  block = heap.allocate(6)
  _ = heap.allocate(2)
  from = each(0..=6)
  to = each(from..=6)

  pieces = heap.cut(block, from, to)
  expect (pieces.before is none) == (from == 0) and (pieces.after is none) == (to == 6)
  if pieces.before is some(before) {
    expect before.offset == 2 and heap.audio(before) == List.filled_by(2 * from, i => u8(4 + i))
  }

  if pieces.after is some(after) {
    expect after.offset == 2 + to
    expect heap.audio(after) == List.filled_by(2 * (6 - to), i => u8(4 + 2 * to + i))
  }

  expect not heap.is_live(block)
  expect heap.free_frames() == to - from and heap.largest_hole() == to - from
}

test "a hollowed stretch can be recorded over without harming its neighbors" {
  var heap = numbered_heap(6, 3)
  (before, after) = heap.hollow(heap.allocate(6), 1, 4)
  filler = heap.allocate(3)
  heap.audio(filler).fill(0xff)
  expect heap.layout() == [(0, 1), (1, 3), (4, 2)]
  expect heap.audio(before) == [0, 1] and heap.audio(after) == [8, 9, 10, 11]
}

test "a split frees nothing, and its halves can be released separately" {
  var heap = numbered_heap(6, 2)
  (first, second) = heap.split(heap.allocate(6), 2)
  expect heap.layout() == [(0, 2), (2, 4)] and heap.free_frames() == 0
  heap.release(first)
  expect heap.audio(second) == [4, 5, 6, 7, 8, 9, 10, 11]
}

test "with no spare record, a cut in the middle changes nothing, but trims still work" {
  var heap = numbered_heap(10, 1)
  block = heap.allocate(10)
  before = heap.snapshot()
  expect heap.cut(block, 3, 5) fails :records_full
  expect heap.split(block, 3) fails :records_full
  expect heap.snapshot() == before

  trimmed = heap.trim_end(heap.trim_start(block, 3), 5)
  expect heap.layout() == [(3, 2)] and heap.audio(trimmed) == [6, 7, 8, 9]
  expect heap.free_frames() == 8 and heap.largest_hole() == 5
}

test "positions that are out of range change nothing" {
  var heap = numbered_heap(10, 4)
  block = heap.allocate(5)
  before = heap.snapshot()
  outside = each(-1, 6, Int.min_value(), Int.max_value())
  expect heap.cut(block, outside, 3) fails :out_of_range
  expect heap.cut(block, 3, outside) fails :out_of_range
  expect heap.cut(block, 3, 2) fails :out_of_range
  expect heap.split(block, each(0, 5, outside)) fails :out_of_range
  expect heap.hollow(block, 0, 3) fails :out_of_range
  expect heap.hollow(block, 3, 5) fails :out_of_range
  for frames in [5, outside] {
    expect heap.trim_start(block, frames) fails :out_of_range
    expect heap.trim_end(block, frames) fails :out_of_range
  }

  expect heap.snapshot() == before
}

test "a block can't be cut twice" {
  var heap = numbered_heap(10, 4)
  block = heap.allocate(10)
  _ = heap.trim_end(block, each(0, 1))
  expect heap.cut(block, 0, 1) fails :stale_block
}

test "adjacent pieces are rejoined where they are, with no frame or record to spare" {
  var heap = numbered_heap(6, 3)
  (first, rest) = heap.split(heap.allocate(6), 1)
  (second, third) = heap.split(rest, 2)
  joined = heap.consolidate([first, second, third])
  expect heap.layout() == [(0, 6)] and heap.audio(joined) == List.filled_by(12, i => u8(i))
  expect not [first, second, third].any(piece => heap.is_live(piece))
}

test "pieces in order close up over a hole that's smaller than they are" {
  var heap = numbered_heap(6, 2)
  (before, after) = heap.hollow(heap.allocate(6), 1, 2)
  joined = heap.consolidate([before, after])
  expect heap.audio(joined) == [0, 1, 4, 5, 6, 7, 8, 9, 10, 11]
  expect heap.layout() == [(0, 5)] and heap.largest_hole() == 1
}

test "a piece from elsewhere is copied in behind the first, if it fits" {
  var heap = numbered_heap(5, 2)
  (tag, body) = heap.split(heap.allocate(4), 1)
  joined = heap.consolidate([body, tag])
  expect heap.layout() == [(1, 4)] and heap.audio(joined) == [2, 3, 4, 5, 6, 7, 0, 1]
}

test "a retake that fits a hollow can also be put in by two calls" {
  var heap = numbered_heap(5, 3)
  whole = heap.allocate(4)
  retake = heap.allocate(1)
  (before, after) = heap.hollow(whole, 1, 2)
  patched = heap.consolidate([before, retake])
  joined = heap.consolidate([patched, after])
  expect heap.layout() == [(0, 4)] and heap.audio(joined) == [0, 1, 8, 9, 4, 5, 6, 7]
}

test "pieces with another block between them move to a hole" {
  var heap = numbered_heap(7, 3)
  (before, after) = heap.hollow(heap.allocate(4), 1, 2)
  other = heap.allocate(1)
  joined = heap.consolidate([before, after])
  expect heap.layout() == [(1, 1), (4, 3)]
  expect heap.audio(joined) == [0, 1, 4, 5, 6, 7] and heap.audio(other) == [2, 3]
}

test "adjacent pieces in the wrong order are swapped, and not just merged" {
  var heap = numbered_heap(4, 2)
  (first, second) = heap.split(heap.allocate(2), 1)
  joined = heap.consolidate([second, first])
  expect heap.audio(joined) == [2, 3, 0, 1]
}

test "a consolidation that's refused changes nothing" {
  var heap = numbered_heap(6, 3)
  whole = heap.allocate(4)
  (first, rest) = heap.split(whole, 2)
  (_, third) = heap.split(rest, 1)
  before = heap.snapshot()
  expect heap.consolidate([]) fails :bad_size
  expect heap.consolidate([first, whole]) fails :stale_block
  expect heap.consolidate([first, third, first]) fails :repeated_block
  expect heap.consolidate([first, third]) fails :no_hole
  expect heap.snapshot() == before
}

test "a pin needs no record, doesn't use up its block, and isn't counted" {
  var heap = numbered_heap(6, 2)
  (first, second) = heap.split(heap.allocate(6), 2)
  before = heap.snapshot()
  for _ in 0..each(1, 2) { heap.pin(first) }
  expect heap.is_pinned(first) and not heap.is_pinned(second)
  expect heap.block_from(0) == first and heap.audio(first) == [0, 1, 2, 3]

  for _ in 0..each(1, 2) { heap.unpin(first) }
  expect not heap.is_pinned(first) and heap.snapshot() == before
}

test "every piece that a cut leaves has the block's pin, whatever its record held before" {
  var heap = numbered_heap(6, 2)
  is_pinned = each(true, false)
  block = heap.allocate(5)
  earlier = heap.allocate(1)
  heap.pin(if is_pinned { block } else { earlier })
  heap.release(earlier)

  from = each(0..=5)
  pieces = heap.cut(block, from, each(from..=5))
  for piece in [pieces.before, pieces.after].filter_map(piece => piece) {
    expect heap.is_pinned(piece) == is_pinned
  }
}

test "a new block doesn't get the pin of one that was released, which can't pin it either" {
  var heap = numbered_heap(4, 1)
  released = heap.allocate(4)
  heap.pin(released)
  heap.release(released)
  successor = heap.allocate(4)
  expect heap.pin(released) fails :stale_block
  expect not heap.is_pinned(successor)
}

// A numbered heap that has just these blocks, each given by its offset and frames.
fn heap_with(capacity: Int, max_blocks: Int, layout: [(Int, Int)]) -> (AudioHeap, List<Block>) {
  var heap = numbered_heap(capacity, max_blocks), blocks = List<Block>()
  var rest = heap.allocate(capacity)
  for (offset, frames) in layout[..layout.size - 1] {
    (block, after) = heap.split(heap.trim_start(rest, offset - rest.offset), frames)
    blocks.push(block)
    rest = after
  }

  (offset, frames) = layout[layout.size - 1]
  last = heap.trim_start(rest, offset - rest.offset)
  blocks.push(heap.trim_end(last, last.frames - frames))
  (heap, blocks)
}

// It has holes of 10, 5, 10 and 10 frames, one after each block.
fn scattered_heap() -> (AudioHeap, Block, Block, Block, Block) {
  (heap, blocks) = heap_with(100, 8, [(0, 10), (20, 30), (55, 5), (70, 20)])
  (heap, blocks[0], blocks[1], blocks[2], blocks[3])
}

// The bytes that a numbered heap starts with in a block's frames.
fn numbers_of(block: Block) -> List<u8> {
  List.filled_by(2 * block.frames, i => u8.wrap(2 * block.offset + i))
}

fn span(block: Block) -> (Int, Int) { (block.offset, block.frames) }

test "pinned pieces close up only once the one that slides is unpinned" {
  var (heap, _, b, _, _) = scattered_heap()
  heap.pin(b)
  (first, second) = heap.hollow(b, 10, 20)
  expect span(first) == (20, 10) and span(second) == (40, 10)
  expect heap.is_pinned(first) and heap.is_pinned(second)
  before = heap.snapshot()
  expect heap.consolidate([first, second]) fails :pinned
  expect heap.snapshot() == before

  heap.unpin(second)
  joined = heap.consolidate([first, second])
  expect span(joined) == (20, 20) and heap.is_pinned(joined)

  heap.release(joined)
  successor = heap.allocate(20)
  expect span(successor) == (10, 20) and not heap.is_pinned(successor)
}

test "the halves of a pinned block can be rejoined, but not swapped" {
  var (heap, _, b, _, _) = scattered_heap()
  heap.pin(b)
  (first, second) = heap.split(b, 10)
  expect heap.pin(b) fails :stale_block
  expect heap.unpin(b) fails :stale_block
  expect heap.is_pinned(b) fails :stale_block
  expect heap.consolidate([second, first]) fails :pinned

  joined = heap.consolidate([first, second])
  expect span(joined) == (20, 30) and heap.is_pinned(joined)
}

test "a pinned piece can be added to, but not added to another" {
  var (heap, a, _, c, _) = scattered_heap()
  heap.pin(c)
  expect heap.consolidate([a, c]) fails :pinned
  expect heap.is_live(c) and heap.is_pinned(c)

  joined = heap.consolidate([c, a])
  expect span(joined) == (55, 15) and heap.is_pinned(joined)
  expect heap.audio(joined) == numbers_of(c) + numbers_of(a)
}

test "a later piece that's pinned and doesn't move pins the result" {
  var (heap, blocks) = heap_with(6, 3, [(0, 1), (1, 2), (4, 1)])
  heap.pin(blocks[1])
  joined = heap.consolidate(blocks[..each(2, 3)])
  expect joined.offset == 0 and heap.is_pinned(joined)
}

test "a pin is blamed after a repeat and ahead of having no hole, and only if it's a piece's" {
  var (heap, a, b, _, d) = scattered_heap()
  heap.pin(b)
  expect heap.consolidate([a, d]) fails :no_hole

  heap.pin(each(a, d))
  before = heap.snapshot()
  expect heap.consolidate([a, d, a]) fails :repeated_block
  expect heap.consolidate([a, d]) fails :pinned
  expect heap.snapshot() == before
}

// Consolidates pieces in a numbered heap, and expects their audio in order at this offset.
fn AudioHeap.expect_joined(edit self, pieces: [Block], offset: Int, frames: Int) -> Block {
  joined = @consolidate(pieces)
  expect span(joined) == (offset, frames) and @audio(joined) == pieces.flat_map(numbers_of)
  joined
}

test "a retake goes into a hollow that it fits, hole or no hole, and pinned end or not" {
  var (heap, blocks) = heap_with(each(100, 200), 3, [(0, 40), (50, 40), (90, 10)])
  is_pinned = each(true, false)
  if is_pinned { heap.pin(blocks[1]) }
  joined = heap.expect_joined([blocks[0], blocks[2], blocks[1]], 0, 90)
  expect heap.is_pinned(joined) == is_pinned
}

test "a shorter retake has the rest slide down, unless that's pinned" {
  var (heap, blocks) = heap_with(100, 3, [(0, 40), (50, 40), (92, 8)])
  pieces = [blocks[0], blocks[2], blocks[1]]
  heap.pin(blocks[1])
  before = heap.snapshot()
  expect heap.consolidate(pieces) fails :pinned
  expect heap.snapshot() == before

  heap.unpin(blocks[1])
  _ = heap.expect_joined(pieces, 0, 88)
}

test "a retake that's longer than its hollow needs a hole for the whole take" {
  var (heap, blocks) = heap_with(each(101, 200), 3, [(0, 40), (50, 40), (90, 11)])
  pieces = [blocks[0], blocks[2], blocks[1]]
  if heap.capacity == 101 {
    before = heap.snapshot()
    expect heap.consolidate(pieces) fails :no_hole
    expect heap.snapshot() == before
  } else {
    _ = heap.expect_joined(pieces, 101, 91)
  }
}

test "a piece may cover one that's listed before it, but not a later one or another block" {
  var (heap, a, b, c, d) = scattered_heap()
  expect heap.consolidate([a, d, b]) fails :no_hole
  expect heap.consolidate([a, c, d]) fails :no_hole

  _ = heap.expect_joined([a, c, b, d], 0, 65)
  expect heap.free_frames() == 35 and heap.largest_hole() == 35
}

test "the cost of room is that of the cheapest stretch with no pinned block" {
  var (heap, _, _, c, _) = scattered_heap()
  expect [10, 11, 15, 16, 21, 26, 35].map(frames => heap.cost_of_room(frames))
    == [0, 5, 5, 20, 25, 55, 55]

  heap.pin(c)
  expect [10, 15, 20].map(frames => heap.cost_of_room(frames)) == [0, 20, 20]
  expect heap.cost_of_room(each(21, 35)) fails :pinned
  expect heap.cost_of_room(each(0, Int.min_value())) fails :bad_size
  expect heap.cost_of_room(each(36, Int.max_value())) fails :no_hole
}

// Makes room in a numbered heap, and expects just these blocks to move, with their audio, to these
// offsets. Returns their replacements.
fn AudioHeap.expect_moves(edit self, frames: Int, moved: [Block], offsets: [Int]) -> List<Block> {
  counts = (@block_count(), @free_frames())
  expect @cost_of_room(frames) == moved.sum(block => block.frames)
  moves = @make_room(frames)
  expect moves.map(move => move.original) == moved
  expect moves.map(move => move.replacement.offset) == offsets
  for Move { original, replacement } in moves {
    expect not @is_live(original) and @audio(replacement) == numbers_of(original)
  }

  expect @largest_hole() >= frames and (@block_count(), @free_frames()) == counts
  moves.map(move => move.replacement)
}

test "making room changes nothing if there's a hole already, or if it's refused" {
  var (heap, _, _, c, _) = scattered_heap()
  heap.pin(c)
  before = heap.snapshot()
  _ = heap.expect_moves(10, [], [])
  expect heap.make_room(each(0, Int.min_value())) fails :bad_size
  expect heap.make_room(each(36, Int.max_value())) fails :no_hole
  expect heap.make_room(21) fails :pinned
  expect heap.snapshot() == before
}

test "making room moves only the cheapest stretch's blocks" {
  var (heap, a, b, c, d) = scattered_heap()
  _ = heap.expect_moves(15, [c], [50])
  for block in [a, b, d] { expect heap.audio(block) == numbers_of(block) }
  expect span(heap.allocate(15)) == (55, 15)
}

test "room that's made lets a consolidation through" {
  var (heap, a, b, c, d) = scattered_heap()
  expect heap.consolidate([a, d]) fails :no_hole
  moved = heap.expect_moves(30, [b, c, d], [10, 40, 45])
  joined = heap.consolidate([a, moved[2]])
  expect span(joined) == (65, 30) and heap.audio(joined) == numbers_of(a) + numbers_of(d)
}

test "making room goes around a pinned block" {
  var (heap, _, _, c, d) = scattered_heap()
  heap.pin(c)
  _ = heap.expect_moves(15, [d], [60])
  expect heap.is_pinned(c) and heap.audio(c) == numbers_of(c)
}

test "a block that's unpinned can be moved again" {
  var (heap, _, _, c, d) = scattered_heap()
  heap.pin(c)
  heap.pin(c)
  heap.unpin(c)
  _ = heap.expect_moves(21, [c, d], [50, 55])
}

test "making room takes the lower stretch on a tie, and needs no record" {
  var (heap, blocks) = heap_with(10, 2, [(2, 2), (6, 2)])
  _ = heap.expect_moves(4, [blocks[0]], [0])
  heap.pin(blocks[1])
  expect heap.is_pinned(blocks[1])
}

test "adjacent blocks slide over a hole that's smaller than they are, and stay separate" {
  var (heap, blocks) = heap_with(9, 2, [(1, 4), (5, 3)])
  _ = heap.expect_moves(2, blocks, [0, 4])
  expect heap.layout() == [(0, 4), (4, 3)]
}

// Lengthens a block, and expects it at this offset with its audio and its pin. The added frames and
// all other blocks have to keep what they held.
fn AudioHeap.expect_longer(edit self, block: Block, frames: Int, offset: Int) -> Block {
  (count, free, was_pinned) = (@block_count(), @free_frames(), @is_pinned(block))
  others = @layout().filter(other => other != span(block))
  var audio = copy @region[..@records_start]
  audio[2 * offset..2 * (offset + block.frames)].copy_from(@audio(block))

  longer = @lengthen(block, frames)
  expect span(longer) == (offset, block.frames + frames) and not @is_live(block)
  expect @region[..@records_start] == audio and @is_pinned(longer) == was_pinned
  expect @layout() == (others + [span(longer)]).sorted()
  expect @block_count() == count and @free_frames() == free - frames
  longer
}

test "a block is lengthened over the free frames after it" {
  var (heap, a, _, _, _) = scattered_heap()
  longer = heap.expect_longer(a, 10, 0)
  expect span(longer) == (0, 20) and heap.audio(longer).starts_with(numbers_of(a))
  expect heap.audio(a) fails :stale_block
  expect heap.block_count() == 4 and heap.free_frames() == 25
}

test "a block can be lengthened to the end of the heap, and then slides down" {
  var (heap, _, _, _, d) = scattered_heap()
  longer = heap.expect_longer(d, 10, 70)
  expect heap.lengthen(longer, 11) fails :no_hole
  expect span(longer) == (70, 30) and heap.is_live(longer)
  expect span(heap.expect_longer(longer, 1, 60)) == (60, 31)
}

test "a block is lengthened where it is, even when a lower hole would hold it" {
  var (heap, _, b, c, _) = scattered_heap()
  heap.release(b)
  expect span(heap.expect_longer(c, 10, 55)) == (55, 15)
}

test "a pinned block can be lengthened until it fills the heap, and stays pinned" {
  var heap = numbered_heap(10, 1)
  block = heap.allocate(1)
  heap.pin(block)
  expect heap.is_pinned(heap.expect_longer(block, 9, 0))
}

test "a lengthening that's refused changes nothing" {
  var (heap, _, b, _, _) = scattered_heap()
  before = heap.snapshot()
  expect heap.lengthen(b, each(0, -1, Int.min_value())) fails :bad_size
  expect heap.lengthen(b, each(16, 70, 71, Int.max_value())) fails :no_hole
  expect heap.snapshot() == before
}

test "a stale block can't be lengthened, whatever the size" {
  var (heap, _, b, _, _) = scattered_heap()
  heap.release(b)
  before = heap.snapshot()
  expect heap.lengthen(b, each(1, 0, Int.max_value())) fails :stale_block
  expect heap.snapshot() == before
}

test "a block that can't grow where it is moves to the lowest hole, and frees its old frames" {
  var (heap, _, b, c, _) = scattered_heap()
  heap.release(b)
  longer = heap.expect_longer(c, 11, 10)
  expect span(longer) == (10, 16) and heap.audio(longer).starts_with(numbers_of(c))
  expect heap.free_frames() == 54 and span(heap.allocate(44)) == (26, 44)
}

test "a block only slides if no hole holds it, even when the slide would take it lower" {
  var (heap, blocks) = heap_with(each(11, 12), 2, [(3, 3), (6, 1)])
  expect heap.lengthen(blocks[0], 4) fails :no_hole
  (frames, offset) = each((1, 7), (3, 0))
  _ = heap.expect_longer(blocks[0], frames, offset)
}

test "a take slides down into the free frames before it, if they're enough" {
  var (heap, blocks) = heap_with(100, 1, [(10, 90)])
  before = heap.snapshot()
  expect heap.lengthen(blocks[0], 11) fails :no_hole
  expect heap.snapshot() == before

  longer = heap.expect_longer(blocks[0], 1, 0)
  expect span(longer) == (0, 91) and heap.audio(longer).starts_with(numbers_of(blocks[0]))
  expect heap.free_frames() == 9
}

test "the free frames on both sides of a block count toward lengthening it" {
  var (heap, _, _, c, _) = scattered_heap()
  expect heap.lengthen(c, 16) fails :no_hole

  (frames, length, free) = each((15, 20, 20), (11, 16, 24))
  expect span(heap.expect_longer(c, frames, 50)) == (50, length) and heap.free_frames() == free
}

test "a take that's hemmed in is refused, though plenty is free" {
  var (heap, blocks) = heap_with(100, 8, [(0, 60), (60, 1)])
  before = heap.snapshot()
  expect heap.lengthen(blocks[0], 1) fails :no_hole
  expect heap.snapshot() == before
}

test "lengthening doesn't make room, but goes through once the caller has" {
  var (heap, _, _, c, d) = scattered_heap()
  expect heap.lengthen(c, 16) fails :no_hole
  moved = heap.expect_moves(21, [c, d], [50, 55])
  longer = heap.expect_longer(moved[0], 16, 75)
  expect span(longer) == (75, 21) and heap.audio(longer).starts_with(numbers_of(c))
}

test "lengthening needs no spare record, whether or not the block moves" {
  var (heap, blocks) = heap_with(10, 2, [(0, 2), (2, 2)])
  moved = heap.expect_longer(blocks[0], 3, 4)
  expect span(moved) == (4, 5) and span(heap.expect_longer(moved, 1, 4)) == (4, 6)
}

test "a pinned block isn't moved to lengthen it, and the pin is blamed whatever holes there are" {
  var (heap, _, b, c, _) = scattered_heap()
  heap.release(b)
  heap.pin(c)
  before = heap.snapshot()
  expect heap.lengthen(c, 0) fails :bad_size
  expect heap.lengthen(c, each(11, 40, 41, 56, Int.max_value())) fails :pinned
  expect heap.snapshot() == before

  heap.unpin(c)
  _ = heap.expect_longer(c, 40, 10)
}

test "a pinned take is refused as pinned, and not sent to make room that it couldn't use" {
  var (heap, _, _, c, _) = scattered_heap()
  heap.pin(c)
  before = heap.snapshot()
  expect heap.lengthen(c, each(11, 16, Int.max_value())) fails :pinned
  expect heap.lengthen(c, 0) fails :bad_size
  expect heap.snapshot() == before

  longer = heap.expect_longer(c, 10, 55)
  expect span(longer) == (55, 15) and heap.is_pinned(longer)
  expect heap.lengthen(c, 11) fails :stale_block
}

// Makes nine blocks, and returns the last.
fn AudioHeap.edit_a_take(edit self) -> Block {
  whole = @allocate(20)
  (before, after) = @hollow(whole, 5, 15)
  retake = @allocate(10)
  joined = @consolidate([before, retake, after])
  longer = @lengthen(@trim_start(joined, 5), 5)
  [move] = @make_room(10) else panic("just the take should have moved")
  last = @trim_end(move.replacement, 1)
  expect not [whole, before, after, retake, joined, longer].any(block => @is_live(block))
  last
}

test "a heap that has made very many blocks works as a new one does" {
  var heap = numbered_heap(30, 3), fresh = numbered_heap(30, 3)
  ledger.age(edit heap.ledger, each((1 << 32) - 4, 1 << 32, 1 << 55, (1 << 56) - 9))
  (block, expected) = (heap.edit_a_take(), fresh.edit_a_take())
  expect span(block) == (0, 19) and heap.audio(block) == fresh.audio(expected)
  expect heap.layout() == fresh.layout() and heap.free_frames() == fresh.free_frames()
}

test "a jingle isn't put into a take's trimmed start, but can follow the take" {
  var (heap, blocks) = heap_with(100, 8, [(10, 80), (90, 10)])
  (recording, jingle) = (blocks[0], blocks[1])
  expect heap.consolidate([jingle, recording]) fails :no_hole

  heap.pin(recording)
  expect heap.consolidate([jingle, recording]) fails :pinned
  expect heap.is_pinned(heap.expect_joined([recording, jingle], 10, 90))
}

test "a jingle goes before a take if there's room for the take behind it" {
  var (heap, blocks) = heap_with(200, 8, [(10, 80), (90, 10)])
  _ = heap.expect_joined([blocks[1], blocks[0]], 90, 90)
}

test "cut blames a stale block ahead of its positions, and the other cuts blame the positions" {
  var heap = numbered_heap(100, 8)
  released = heap.allocate(30)
  heap.release(released)
  expect heap.cut(released, 0, 31) fails :stale_block
  expect heap.hollow(released, 1, 31) fails :out_of_range
  expect heap.split(released, 31) fails :out_of_range
  expect heap.trim_start(released, 31) fails :out_of_range
  expect heap.trim_end(released, 31) fails :out_of_range
}

test "a stale piece is blamed ahead of a repeat" {
  var heap = numbered_heap(100, 8)
  released = heap.allocate(30)
  heap.release(released)
  expect heap.consolidate([released, released]) fails :stale_block
}

test "making room can slide a block up against a pinned take, which then can't grow" {
  var (heap, blocks) = heap_with(100, 8, [(0, 10), (40, 10)])
  heap.pin(blocks[0])
  _ = heap.expect_moves(60, [blocks[1]], [10])
  expect heap.lengthen(blocks[0], 1) fails :pinned
  expect heap.free_frames() == 80
}

test "one pinned frame keeps the free frames on its two sides apart" {
  var (heap, blocks) = heap_with(100, 8, [(50, 1)])
  heap.pin(blocks[0])
  _ = heap.expect_moves(50, [], [])
  expect heap.make_room(51) fails :pinned
  expect heap.cost_of_room(51) fails :pinned

  heap.unpin(blocks[0])
  _ = heap.expect_moves(51, blocks, [0])
}

test "making room frees no record, so an allocation can still be refused" {
  var (heap, blocks) = heap_with(10, 2, [(2, 2), (6, 2)])
  _ = heap.expect_moves(4, [blocks[0]], [0])
  expect heap.allocate(4) fails :records_full
  expect heap.largest_hole() == 4
}

test "a block that moves to be lengthened leaves its audio in the frames that it frees" {
  var (heap, blocks) = heap_with(100, 8, [(0, 10), (10, 5)])
  _ = heap.expect_longer(blocks[0], 1, 15)
  successor = heap.allocate(10)
  expect span(successor) == (0, 10) and heap.audio(successor) == numbers_of(blocks[0])
}

test "consolidating one piece uses it up, and keeps its place and its pin" {
  var (heap, blocks) = heap_with(100, 1, [(20, 30)])
  heap.pin(blocks[0])
  expect heap.is_pinned(heap.expect_joined(blocks, 20, 30)) and not heap.is_live(blocks[0])
}

test "a cut of no frames needs a spare record only inside a block" {
  var (heap, blocks) = heap_with(100, 1, [(20, 30)])
  heap.pin(blocks[0])
  at_start = heap.cut(heap.consolidate(blocks), 0, 0)
  expect at_start.before is none and at_start.after.map(span) == (20, 30)

  at_end = heap.cut(try at_start.after, 30, 30)
  whole = try at_end.before
  expect span(whole) == (20, 30) and at_end.after is none
  expect heap.cut(whole, 5, 5) fails :records_full
  expect heap.is_live(whole) and heap.is_pinned(whole)
}
