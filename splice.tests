// A heap of two-byte frames, whose bytes are numbered from 0.
fn numbered_heap(capacity: Int, max_blocks: Int) -> AudioHeap {
  var heap = AudioHeap.new(capacity, 2, max_blocks)
  for i in 0..2 * capacity { heap.region[i] = u8(i) }
  heap
}

// Each block's offset and frames.
fn AudioHeap.layout(self) -> List<(Int, Int)> {
  var blocks = List<(Int, Int)>(), offset = 0
  while @block_from(offset) is some(block) {
    blocks.push((block.offset, block.frames))
    offset = block.end()
  }

  blocks
}

// All that a call could change.
fn AudioHeap.snapshot(self) -> (List<u8>, Ledger) { (@region, @ledger) }

test "a heap's sizes are checked" {
  too_small = each(0, -1, Int.min_value())
  expect AudioHeap.new(too_small, 4, 8) fails :bad_size
  expect AudioHeap.new(8, too_small, 8) fails :bad_size
  expect AudioHeap.new(8, 4, too_small) fails :bad_size
  expect AudioHeap.new(Int.max_value(), 4, 8) fails :bad_size
  expect AudioHeap.new(1 << 46, 4, 8) fails :bad_size
  expect AudioHeap.new(8, 4, 1 << 32) fails :bad_size
}

test "blocks lie side by side, with nothing between their samples" {
  var heap = numbered_heap(5, 4)
  first = heap.allocate(2)
  second = heap.allocate(3)
  expect heap.audio(first) == [0, 1, 2, 3] and heap.audio(second) == [4, 5, 6, 7, 8, 9]

  heap.audio(second).fill(0xff)
  expect heap.audio(first) == [0, 1, 2, 3] and heap.audio(second) == [u8(0xff); 6]
  expect heap.layout() == [(0, 2), (2, 3)] and heap.free_frames() == 0
}

test "a block goes in the lowest hole that fits, and holes that meet become one" {
  var heap = numbered_heap(20, 8)
  blocks = [2, 1, 4, 1, 5].map(frames => heap.allocate(frames))
  heap.release(blocks[0])
  heap.release(blocks[2])
  fitted = heap.allocate(3)
  expect fitted.offset == 3

  for block in [fitted, blocks[1], blocks[3]] { heap.release(block) }
  expect heap.largest_hole() == 8 and heap.free_frames() == 15 and heap.block_count() == 1
}

test "an allocation that's refused changes nothing" {
  var heap = numbered_heap(10, 1)
  _ = heap.allocate(4)
  before = heap.snapshot()
  expect heap.allocate(each(0, -1)) fails :bad_size
  expect heap.allocate(each(7, Int.max_value())) fails :no_hole
  expect heap.allocate(6) fails :records_full
  expect heap.snapshot() == before
}

test "a released block can't reach the one that takes its place" {
  var heap = numbered_heap(10, 1)
  released = heap.allocate(4)
  heap.release(released)
  expect heap.release(released) fails :stale_block

  successor = heap.allocate(4)
  expect heap.audio(released) fails :stale_block
  expect heap.release(released) fails :stale_block
  expect heap.is_live(successor)
}

test "another heap's block is refused unless it's the same in every way" {
  var heap = numbered_heap(10, 1), other = numbered_heap(100, 9)
  _ = heap.allocate(4)
  for _ in 0..9 { expect heap.release(other.allocate(11)) fails :stale_block }
}
