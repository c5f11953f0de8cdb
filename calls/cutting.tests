// The helpers that these tests share with others are in splice.tests.

// ## What a cut leaves

test "every cut of a small block frees just its frames, and leaves the rest in place" {
  var heap = numbered_heap(10, 4)
  _ = heap.allocate(2)
  block = heap.allocate(6)
  _ = heap.allocate(2)
  from = each(0..=6)
  to = each(from..=6)

  pieces = heap.cut(block, from, to)
  expect (pieces.before is none) == (from == 0) and (pieces.after is none) == (to == 6)
  if pieces.before is some(before) {
    expect before.offset == 2 and heap.audio(before) == List.filled_by(2 * from, i => u8(4 + i))
  }

  if pieces.after is some(after) {
    expect after.offset == 2 + to
    expect heap.audio(after) == List.filled_by(2 * (6 - to), i => u8(4 + 2 * to + i))
  }

  expect not heap.is_live(block)
  expect heap.free_frames() == to - from and heap.largest_hole() == to - from
}

test "a hollowed stretch can be recorded over without harming its neighbors" {
  var heap = numbered_heap(6, 3)
  (before, after) = heap.hollow(heap.allocate(6), 1, 4)
  filler = heap.allocate(3)
  heap.audio(filler).fill(0xff)
  expect heap.layout() == [(0, 1), (1, 3), (4, 2)]
  expect heap.audio(before) == [0, 1] and heap.audio(after) == [8, 9, 10, 11]
}

test "a split frees nothing, and its halves can be released separately" {
  var heap = numbered_heap(6, 2)
  (first, second) = heap.split(heap.allocate(6), 2)
  expect heap.layout() == [(0, 2), (2, 4)] and heap.free_frames() == 0
  heap.release(first)
  expect heap.audio(second) == [4, 5, 6, 7, 8, 9, 10, 11]
}

test "a cut of no frames needs a spare record only inside a block" {
  var (heap, blocks) = heap_with(100, 1, [(20, 30)])
  heap.pin(blocks[0])
  at_start = heap.cut(heap.consolidate(blocks), 0, 0)
  expect at_start.before is none and at_start.after.map(span) == (20, 30)

  at_end = heap.cut(try at_start.after, 30, 30)
  whole = try at_end.before
  expect span(whole) == (20, 30) and at_end.after is none
  expect heap.cut(whole, 5, 5) fails :records_full
  expect heap.is_live(whole) and heap.is_pinned(whole)
}

test "every piece that a cut leaves has the block's pin, whatever its record held before" {
  var heap = numbered_heap(6, 2)
  is_pinned = each(true, false)
  block = heap.allocate(5)
  earlier = heap.allocate(1)
  heap.pin(if is_pinned { block } else { earlier })
  heap.release(earlier)

  from = each(0..=5)
  pieces = heap.cut(block, from, each(from..=5))
  for piece in [pieces.before, pieces.after].filter_map(piece => piece) {
    expect heap.is_pinned(piece) == is_pinned
  }
}

// ## Refusals

test "with no spare record, a cut in the middle changes nothing, but trims still work" {
  var heap = numbered_heap(10, 1)
  block = heap.allocate(10)
  heap.expect_refused(:records_full, (edit it) => it.cut(block, 3, 5))
  heap.expect_refused(:records_full, (edit it) => it.split(block, 3))

  trimmed = heap.trim_end(heap.trim_start(block, 3), 5)
  expect heap.layout() == [(3, 2)] and heap.audio(trimmed) == [6, 7, 8, 9]
  expect heap.free_frames() == 8 and heap.largest_hole() == 5
}

test "positions that are out of range change nothing" {
  var heap = numbered_heap(10, 4)
  block = heap.allocate(5)
  outside = each(-1, 6, Int.min_value(), Int.max_value())
  heap.expect_refused(:out_of_range, (edit it) => it.cut(block, outside, 3))
  heap.expect_refused(:out_of_range, (edit it) => it.cut(block, 3, outside))
  heap.expect_refused(:out_of_range, (edit it) => it.cut(block, 3, 2))
  heap.expect_refused(:out_of_range, (edit it) => it.split(block, each(0, 5, outside)))
  heap.expect_refused(:out_of_range, (edit it) => it.hollow(block, 0, 3))
  heap.expect_refused(:out_of_range, (edit it) => it.hollow(block, 3, 5))
  for frames in [5, outside] {
    heap.expect_refused(:out_of_range, (edit it) => it.trim_start(block, frames))
    heap.expect_refused(:out_of_range, (edit it) => it.trim_end(block, frames))
  }
}

test "a block can't be cut twice" {
  var heap = numbered_heap(10, 4)
  block = heap.allocate(10)
  _ = heap.trim_end(block, each(0, 1))
  expect heap.cut(block, 0, 1) fails :stale_block
}

test "cut blames a stale block ahead of its positions, and the other cuts blame the positions" {
  var heap = numbered_heap(100, 8)
  released = heap.allocate(30)
  heap.release(released)
  expect heap.cut(released, 0, 31) fails :stale_block
  expect heap.hollow(released, 1, 31) fails :out_of_range
  expect heap.split(released, 31) fails :out_of_range
  expect heap.trim_start(released, 31) fails :out_of_range
  expect heap.trim_end(released, 31) fails :out_of_range
}
