// The helpers that these tests share with others are in splice.tests.

// Consolidates pieces in a numbered heap, and expects their audio in order at this offset.
fn AudioHeap.expect_joined(edit self, pieces: [Block], offset: Int, frames: Int) -> Block {
  joined = @consolidate(pieces)
  expect span(joined) == (offset, frames) and @audio(joined) == pieces.flat_map(numbers_of)
  joined
}

// ## Where the result goes

test "adjacent pieces are rejoined where they are, with no frame or record to spare" {
  var heap = numbered_heap(6, 3)
  (first, rest) = heap.split(heap.allocate(6), 1)
  (second, third) = heap.split(rest, 2)
  joined = heap.consolidate([first, second, third])
  expect heap.layout() == [(0, 6)] and heap.audio(joined) == List.filled_by(12, i => u8(i))
  expect not [first, second, third].any(piece => heap.is_live(piece))
}

test "consolidating one piece uses it up, and keeps its place and its pin" {
  var (heap, blocks) = heap_with(100, 1, [(20, 30)])
  heap.pin(blocks[0])
  expect heap.is_pinned(heap.expect_joined(blocks, 20, 30)) and not heap.is_live(blocks[0])
}

test "pieces in order close up over a hole that's smaller than they are" {
  var heap = numbered_heap(6, 2)
  (before, after) = heap.hollow(heap.allocate(6), 1, 2)
  joined = heap.consolidate([before, after])
  expect heap.audio(joined) == [0, 1, 4, 5, 6, 7, 8, 9, 10, 11]
  expect heap.layout() == [(0, 5)] and heap.largest_hole() == 1
}

test "a piece from elsewhere is copied in behind the first, if it fits" {
  var heap = numbered_heap(5, 2)
  (tag, body) = heap.split(heap.allocate(4), 1)
  joined = heap.consolidate([body, tag])
  expect heap.layout() == [(1, 4)] and heap.audio(joined) == [2, 3, 4, 5, 6, 7, 0, 1]
}

test "pieces with another block between them move to a hole" {
  var heap = numbered_heap(7, 3)
  (before, after) = heap.hollow(heap.allocate(4), 1, 2)
  other = heap.allocate(1)
  joined = heap.consolidate([before, after])
  expect heap.layout() == [(1, 1), (4, 3)]
  expect heap.audio(joined) == [0, 1, 4, 5, 6, 7] and heap.audio(other) == [2, 3]
}

test "adjacent pieces in the wrong order are swapped, and not just merged" {
  var heap = numbered_heap(4, 2)
  (first, second) = heap.split(heap.allocate(2), 1)
  joined = heap.consolidate([second, first])
  expect heap.audio(joined) == [2, 3, 0, 1]
}

test "a piece may cover one that's listed before it, but not a later one or another block" {
  var (heap, a, b, c, d) = scattered_heap()
  expect heap.consolidate([a, d, b]) fails :no_hole
  expect heap.consolidate([a, c, d]) fails :no_hole

  _ = heap.expect_joined([a, c, b, d], 0, 65)
  expect heap.free_frames() == 35 and heap.largest_hole() == 35
}

// ## Retakes and jingles

test "a retake goes into a hollow that it fits, hole or no hole, and pinned end or not" {
  var (heap, blocks) = heap_with(each(100, 200), 3, [(0, 40), (50, 40), (90, 10)])
  is_pinned = each(true, false)
  if is_pinned { heap.pin(blocks[1]) }
  joined = heap.expect_joined([blocks[0], blocks[2], blocks[1]], 0, 90)
  expect heap.is_pinned(joined) == is_pinned
}

test "a retake that fits a hollow can also be put in by two calls" {
  var heap = numbered_heap(5, 3)
  whole = heap.allocate(4)
  retake = heap.allocate(1)
  (before, after) = heap.hollow(whole, 1, 2)
  patched = heap.consolidate([before, retake])
  joined = heap.consolidate([patched, after])
  expect heap.layout() == [(0, 4)] and heap.audio(joined) == [0, 1, 8, 9, 4, 5, 6, 7]
}

test "a shorter retake has the rest slide down, unless that's pinned" {
  var (heap, blocks) = heap_with(100, 3, [(0, 40), (50, 40), (92, 8)])
  pieces = [blocks[0], blocks[2], blocks[1]]
  heap.pin(blocks[1])
  heap.expect_refused(:pinned, (edit it) => it.consolidate(pieces))

  heap.unpin(blocks[1])
  _ = heap.expect_joined(pieces, 0, 88)
}

test "a retake that's longer than its hollow needs a hole for the whole take" {
  var (heap, blocks) = heap_with(each(101, 200), 3, [(0, 40), (50, 40), (90, 11)])
  pieces = [blocks[0], blocks[2], blocks[1]]
  if heap.capacity == 101 {
    heap.expect_refused(:no_hole, (edit it) => it.consolidate(pieces))
  } else {
    _ = heap.expect_joined(pieces, 101, 91)
  }
}

test "a jingle isn't put into a take's trimmed start, but can follow the take" {
  var (heap, blocks) = heap_with(100, 8, [(10, 80), (90, 10)])
  (recording, jingle) = (blocks[0], blocks[1])
  expect heap.consolidate([jingle, recording]) fails :no_hole

  heap.pin(recording)
  expect heap.consolidate([jingle, recording]) fails :pinned
  expect heap.is_pinned(heap.expect_joined([recording, jingle], 10, 90))
}

test "a jingle goes before a take if there's room for the take behind it" {
  var (heap, blocks) = heap_with(200, 8, [(10, 80), (90, 10)])
  _ = heap.expect_joined([blocks[1], blocks[0]], 90, 90)
}

// ## Pinned pieces

test "pinned pieces close up only once the one that slides is unpinned" {
  var (heap, _, b, _, _) = scattered_heap()
  heap.pin(b)
  (first, second) = heap.hollow(b, 10, 20)
  expect span(first) == (20, 10) and span(second) == (40, 10)
  expect heap.is_pinned(first) and heap.is_pinned(second)
  heap.expect_refused(:pinned, (edit it) => it.consolidate([first, second]))

  heap.unpin(second)
  joined = heap.consolidate([first, second])
  expect span(joined) == (20, 20) and heap.is_pinned(joined)

  heap.release(joined)
  successor = heap.allocate(20)
  expect span(successor) == (10, 20) and not heap.is_pinned(successor)
}

test "the halves of a pinned block can be rejoined, but not swapped" {
  var (heap, _, b, _, _) = scattered_heap()
  heap.pin(b)
  (first, second) = heap.split(b, 10)
  expect heap.pin(b) fails :stale_block
  expect heap.unpin(b) fails :stale_block
  expect heap.is_pinned(b) fails :stale_block
  expect heap.consolidate([second, first]) fails :pinned

  joined = heap.consolidate([first, second])
  expect span(joined) == (20, 30) and heap.is_pinned(joined)
}

test "a pinned piece can be added to, but not added to another" {
  var (heap, a, _, c, _) = scattered_heap()
  heap.pin(c)
  expect heap.consolidate([a, c]) fails :pinned
  expect heap.is_live(c) and heap.is_pinned(c)

  joined = heap.consolidate([c, a])
  expect span(joined) == (55, 15) and heap.is_pinned(joined)
  expect heap.audio(joined) == numbers_of(c) + numbers_of(a)
}

test "a later piece that's pinned and doesn't move pins the result" {
  var (heap, blocks) = heap_with(6, 3, [(0, 1), (1, 2), (4, 1)])
  heap.pin(blocks[1])
  joined = heap.consolidate(blocks[..each(2, 3)])
  expect joined.offset == 0 and heap.is_pinned(joined)
}

// ## Refusals

test "a consolidation that's refused changes nothing" {
  var heap = numbered_heap(6, 3)
  whole = heap.allocate(4)
  (first, rest) = heap.split(whole, 2)
  (_, third) = heap.split(rest, 1)
  heap.expect_refused(:bad_size, (edit it) => it.consolidate([]))
  heap.expect_refused(:stale_block, (edit it) => it.consolidate([first, whole]))
  heap.expect_refused(:repeated_block, (edit it) => it.consolidate([first, third, first]))
  heap.expect_refused(:no_hole, (edit it) => it.consolidate([first, third]))
}

test "a stale piece is blamed ahead of a repeat" {
  var heap = numbered_heap(100, 8)
  released = heap.allocate(30)
  heap.release(released)
  expect heap.consolidate([released, released]) fails :stale_block
}

test "a pin is blamed after a repeat and ahead of having no hole, and only if it's a piece's" {
  var (heap, a, b, _, d) = scattered_heap()
  heap.pin(b)
  expect heap.consolidate([a, d]) fails :no_hole

  heap.pin(each(a, d))
  heap.expect_refused(:repeated_block, (edit it) => it.consolidate([a, d, a]))
  heap.expect_refused(:pinned, (edit it) => it.consolidate([a, d]))
}
