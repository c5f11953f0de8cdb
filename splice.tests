// Tests the calls in splice.stet. Each file in calls/ has its own tests, which share these helpers.

// ## Helpers

// A heap of two-byte frames, whose bytes are numbered from 0, and again after 255.
fn numbered_heap(capacity: Int, max_blocks: Int) -> AudioHeap {
  var heap = AudioHeap.new(capacity, 2, max_blocks)
  for i in 0..2 * capacity { heap.region[i] = u8.wrap(i) }
  heap
}

// A numbered heap that has just these blocks, each given by its offset and frames.
fn heap_with(capacity: Int, max_blocks: Int, layout: [(Int, Int)]) -> (AudioHeap, List<Block>) {
  var heap = numbered_heap(capacity, max_blocks), blocks = List<Block>()
  var rest = heap.allocate(capacity)
  for (offset, frames) in layout[..layout.size - 1] {
    (block, after) = heap.split(heap.trim_start(rest, offset - rest.offset), frames)
    blocks.push(block)
    rest = after
  }

  (offset, frames) = layout[layout.size - 1]
  last = heap.trim_start(rest, offset - rest.offset)
  blocks.push(heap.trim_end(last, last.frames - frames))
  (heap, blocks)
}

// It has holes of 10, 5, 10 and 10 frames, one after each block.
fn scattered_heap() -> (AudioHeap, Block, Block, Block, Block) {
  (heap, blocks) = heap_with(100, 8, [(0, 10), (20, 30), (55, 5), (70, 20)])
  (heap, blocks[0], blocks[1], blocks[2], blocks[3])
}

// The bytes that a numbered heap starts with in a block's frames.
fn numbers_of(block: Block) -> List<u8> {
  List.filled_by(2 * block.frames, i => u8.wrap(2 * block.offset + i))
}

fn span(block: Block) -> (Int, Int) { (block.offset, block.frames) }

// Each block's offset and frames.
fn AudioHeap.layout(self) -> List<(Int, Int)> {
  var blocks = List<(Int, Int)>(), offset = 0
  while @block_from(offset) is some(block) {
    blocks.push((block.offset, block.frames))
    offset = block.end()
  }

  blocks
}

// All that a call could change.
fn AudioHeap.snapshot(self) -> (List<u8>, [Int; 4]) { (@region, ledger.counters(@ledger)) }

// Expects a call to be refused for this reason, and to change nothing.
fn AudioHeap.expect_refused<T>(
  edit self,
  expected: Refusal,
  call: fn(edit AudioHeap) -> T fails Refusal,
) {
  before = @snapshot()
  expect call(edit self) fails refusal and refusal == expected
  expect @snapshot() == before
}

// Makes room in a numbered heap, and expects just these blocks to move, with their audio, to these
// offsets. Returns their replacements.
fn AudioHeap.expect_moves(edit self, frames: Int, moved: [Block], offsets: [Int]) -> List<Block> {
  counts = (@block_count(), @free_frames())
  expect @cost_of_room(frames) == moved.sum(block => block.frames)
  moves = @make_room(frames)
  expect moves.map(move => move.original) == moved
  expect moves.map(move => move.replacement.offset) == offsets
  for Move { original, replacement } in moves {
    expect not @is_live(original) and @audio(replacement) == numbers_of(original)
  }

  expect @largest_hole() >= frames and (@block_count(), @free_frames()) == counts
  moves.map(move => move.replacement)
}

// ## Making a heap, allocating and releasing

test "a heap's sizes are checked" {
  too_small = each(0, -1, Int.min_value())
  expect AudioHeap.new(too_small, 4, 8) fails :bad_size
  expect AudioHeap.new(8, too_small, 8) fails :bad_size
  expect AudioHeap.new(8, 4, too_small) fails :bad_size
  expect AudioHeap.new(Int.max_value(), 4, 8) fails :bad_size
  expect AudioHeap.new(1 << 46, 4, 8) fails :bad_size
  expect AudioHeap.new(8, 4, 1 << 32) fails :bad_size
}

test "blocks lie side by side, with nothing between their samples" {
  var heap = numbered_heap(5, 4)
  first = heap.allocate(2)
  second = heap.allocate(3)
  expect heap.audio(first) == [0, 1, 2, 3] and heap.audio(second) == [4, 5, 6, 7, 8, 9]

  heap.audio(second).fill(0xff)
  expect heap.audio(first) == [0, 1, 2, 3] and heap.audio(second) == [u8(0xff); 6]
  expect heap.layout() == [(0, 2), (2, 3)] and heap.free_frames() == 0
}

test "a block goes in the lowest hole that fits, and holes that meet become one" {
  var heap = numbered_heap(20, 8)
  blocks = [2, 1, 4, 1, 5].map(frames => heap.allocate(frames))
  heap.release(blocks[0])
  heap.release(blocks[2])
  fitted = heap.allocate(3)
  expect fitted.offset == 3

  for block in [fitted, blocks[1], blocks[3]] { heap.release(block) }
  expect heap.largest_hole() == 8 and heap.free_frames() == 15 and heap.block_count() == 1
}

test "an allocation that's refused changes nothing" {
  var heap = numbered_heap(10, 1)
  _ = heap.allocate(4)
  heap.expect_refused(:bad_size, (edit it) => it.allocate(each(0, -1)))
  heap.expect_refused(:no_hole, (edit it) => it.allocate(each(7, Int.max_value())))
  heap.expect_refused(:records_full, (edit it) => it.allocate(6))
}

// ## Blocks that are used up, or are another heap's

test "a released block can't reach the one that takes its place" {
  var heap = numbered_heap(10, 1)
  released = heap.allocate(4)
  heap.release(released)
  expect heap.release(released) fails :stale_block

  successor = heap.allocate(4)
  expect heap.audio(released) fails :stale_block
  expect heap.release(released) fails :stale_block
  expect heap.is_live(successor)
}

test "a block that's used up in one heap can't free another heap's take" {
  var mono = AudioHeap.new(1000, 2, 8), other = AudioHeap.new(1000, each(2, 4), 8)
  released = mono.allocate(100)
  kept = other.allocate(100)
  mono.release(released)
  expect other.release(released) fails :stale_block
  expect other.is_live(kept) and other.free_frames() == 900
}

test "every call refuses a live block from a heap that has had just the same calls" {
  var heap = numbered_heap(10, 4), twin = numbered_heap(10, 4)
  (first, second) = heap.split(heap.allocate(10), 4)
  (_, foreign) = twin.split(twin.allocate(10), 4)
  expect foreign != second and not heap.is_live(foreign)
  heap.expect_refused(:stale_block, (edit it) => copy it.audio(foreign))
  heap.expect_refused(:stale_block, (edit it) => it.release(foreign))
  heap.expect_refused(:stale_block, (edit it) => it.cut(foreign, 1, 2))
  heap.expect_refused(:stale_block, (edit it) => it.hollow(foreign, 1, 2))
  heap.expect_refused(:stale_block, (edit it) => it.split(foreign, 1))
  heap.expect_refused(:stale_block, (edit it) => it.trim_start(foreign, 1))
  heap.expect_refused(:stale_block, (edit it) => it.trim_end(foreign, 1))
  heap.expect_refused(:stale_block, (edit it) => it.consolidate([first, foreign]))
  heap.expect_refused(:stale_block, (edit it) => it.lengthen(foreign, 1))
  heap.expect_refused(:stale_block, (edit it) => it.pin(foreign))
  heap.expect_refused(:stale_block, (edit it) => it.unpin(foreign))
  heap.expect_refused(:stale_block, (edit it) => it.is_pinned(foreign))
  expect twin.is_live(foreign)
}

test "a larger heap's block is refused, even if this heap has no such record" {
  var heap = numbered_heap(10, 1), other = numbered_heap(100, 9)
  _ = heap.allocate(4)
  for _ in 0..9 { expect heap.release(other.allocate(11)) fails :stale_block }
}

// ## Pins

test "a pin needs no record, doesn't use up its block, and isn't counted" {
  var heap = numbered_heap(6, 2)
  (first, second) = heap.split(heap.allocate(6), 2)
  before = heap.snapshot()
  for _ in 0..each(1, 2) { heap.pin(first) }
  expect heap.is_pinned(first) and not heap.is_pinned(second)
  expect heap.block_from(0) == first and heap.audio(first) == [0, 1, 2, 3]

  for _ in 0..each(1, 2) { heap.unpin(first) }
  expect not heap.is_pinned(first) and heap.snapshot() == before
}

test "a new block doesn't get the pin of one that was released, which can't pin it either" {
  var heap = numbered_heap(4, 1)
  released = heap.allocate(4)
  heap.pin(released)
  heap.release(released)
  successor = heap.allocate(4)
  expect heap.pin(released) fails :stale_block
  expect not heap.is_pinned(successor)
}

// ## A heap that has been in use for years

// Makes nine blocks, and returns the last.
fn AudioHeap.edit_a_take(edit self) -> Block {
  whole = @allocate(20)
  (before, after) = @hollow(whole, 5, 15)
  retake = @allocate(10)
  joined = @consolidate([before, retake, after])
  longer = @lengthen(@trim_start(joined, 5), 5)
  [move] = @make_room(10) else panic("just the take should have moved")
  last = @trim_end(move.replacement, 1)
  expect not [whole, before, after, retake, joined, longer].any(block => @is_live(block))
  last
}

test "a heap that has made very many blocks works as a new one does" {
  var heap = numbered_heap(30, 3), fresh = numbered_heap(30, 3)
  ledger.age(edit heap.ledger, each((1 << 32) - 4, 1 << 32, 1 << 55, (1 << 56) - 9))
  (block, expected) = (heap.edit_a_take(), fresh.edit_a_take())
  expect span(block) == (0, 19) and heap.audio(block) == fresh.audio(expected)
  expect heap.layout() == fresh.layout() and heap.free_frames() == fresh.free_frames()
}
