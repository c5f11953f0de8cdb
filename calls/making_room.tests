// The helpers that these tests share with others are in splice.tests.

// ## Which blocks move

test "the cost of room is that of the cheapest stretch with no pinned block" {
  var (heap, _, _, c, _) = scattered_heap()
  expect [10, 11, 15, 16, 21, 26, 35].map(frames => heap.cost_of_room(frames))
    == [0, 5, 5, 20, 25, 55, 55]

  heap.pin(c)
  expect [10, 15, 20].map(frames => heap.cost_of_room(frames)) == [0, 20, 20]
  expect heap.cost_of_room(each(21, 35)) fails :pinned
  expect heap.cost_of_room(each(0, Int.min_value())) fails :bad_size
  expect heap.cost_of_room(each(36, Int.max_value())) fails :no_hole
}

test "making room changes nothing if there's a hole already, or if it's refused" {
  var (heap, _, _, c, _) = scattered_heap()
  heap.pin(c)
  before = heap.snapshot()
  _ = heap.expect_moves(10, [], [])
  expect heap.snapshot() == before

  heap.expect_refused(:bad_size, (edit it) => it.make_room(each(0, Int.min_value())))
  heap.expect_refused(:no_hole, (edit it) => it.make_room(each(36, Int.max_value())))
  heap.expect_refused(:pinned, (edit it) => it.make_room(21))
}

test "making room moves only the cheapest stretch's blocks" {
  var (heap, a, b, c, d) = scattered_heap()
  _ = heap.expect_moves(15, [c], [50])
  for block in [a, b, d] { expect heap.audio(block) == numbers_of(block) }
  expect span(heap.allocate(15)) == (55, 15)
}

test "making room takes the lower stretch on a tie, and needs no record" {
  var (heap, blocks) = heap_with(10, 2, [(2, 2), (6, 2)])
  _ = heap.expect_moves(4, [blocks[0]], [0])
  heap.pin(blocks[1])
  expect heap.is_pinned(blocks[1])
}

test "adjacent blocks slide over a hole that's smaller than they are, and stay separate" {
  var (heap, blocks) = heap_with(9, 2, [(1, 4), (5, 3)])
  _ = heap.expect_moves(2, blocks, [0, 4])
  expect heap.layout() == [(0, 4), (4, 3)]
}

// ## Pinned blocks

test "making room goes around a pinned block" {
  var (heap, _, _, c, d) = scattered_heap()
  heap.pin(c)
  _ = heap.expect_moves(15, [d], [60])
  expect heap.is_pinned(c) and heap.audio(c) == numbers_of(c)
}

test "a block that's unpinned can be moved again" {
  var (heap, _, _, c, d) = scattered_heap()
  heap.pin(c)
  heap.pin(c)
  heap.unpin(c)
  _ = heap.expect_moves(21, [c, d], [50, 55])
}

test "one pinned frame keeps the free frames on its two sides apart" {
  var (heap, blocks) = heap_with(100, 8, [(50, 1)])
  heap.pin(blocks[0])
  _ = heap.expect_moves(50, [], [])
  expect heap.make_room(51) fails :pinned
  expect heap.cost_of_room(51) fails :pinned

  heap.unpin(blocks[0])
  _ = heap.expect_moves(51, blocks, [0])
}

// ## What the next call can do

test "room that's made lets a consolidation through" {
  var (heap, a, b, c, d) = scattered_heap()
  expect heap.consolidate([a, d]) fails :no_hole
  moved = heap.expect_moves(30, [b, c, d], [10, 40, 45])
  joined = heap.consolidate([a, moved[2]])
  expect span(joined) == (65, 30) and heap.audio(joined) == numbers_of(a) + numbers_of(d)
}

test "making room frees no record, so an allocation can still be refused" {
  var (heap, blocks) = heap_with(10, 2, [(2, 2), (6, 2)])
  _ = heap.expect_moves(4, [blocks[0]], [0])
  expect heap.allocate(4) fails :records_full
  expect heap.largest_hole() == 4
}

test "making room can slide a block up against a pinned take, which then can't grow" {
  var (heap, blocks) = heap_with(100, 8, [(0, 10), (40, 10)])
  heap.pin(blocks[0])
  _ = heap.expect_moves(60, [blocks[1]], [10])
  expect heap.lengthen(blocks[0], 1) fails :pinned
  expect heap.free_frames() == 80
}
