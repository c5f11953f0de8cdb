// The helpers that these tests share with others are in splice.tests.

// Lengthens a block, and expects it at this offset with its audio and its pin. The added frames and
// all other blocks have to keep what they held.
fn AudioHeap.expect_longer(edit self, block: Block, frames: Int, offset: Int) -> Block {
  (count, free, was_pinned) = (@block_count(), @free_frames(), @is_pinned(block))
  others = @layout().filter(other => other != span(block))
  var audio = copy @region[..@records_start]
  audio[2 * offset..2 * (offset + block.frames)].copy_from(@audio(block))

  longer = @lengthen(block, frames)
  expect span(longer) == (offset, block.frames + frames) and not @is_live(block)
  expect @region[..@records_start] == audio and @is_pinned(longer) == was_pinned
  expect @layout() == (others + [span(longer)]).sorted()
  expect @block_count() == count and @free_frames() == free - frames
  longer
}

// ## Where it is

test "a block is lengthened over the free frames after it" {
  var (heap, a, _, _, _) = scattered_heap()
  longer = heap.expect_longer(a, 10, 0)
  expect span(longer) == (0, 20) and heap.audio(longer).starts_with(numbers_of(a))
  expect heap.audio(a) fails :stale_block
  expect heap.block_count() == 4 and heap.free_frames() == 25
}

test "a block can be lengthened to the end of the heap, and then slides down" {
  var (heap, _, _, _, d) = scattered_heap()
  longer = heap.expect_longer(d, 10, 70)
  expect heap.lengthen(longer, 11) fails :no_hole
  expect span(longer) == (70, 30) and heap.is_live(longer)
  expect span(heap.expect_longer(longer, 1, 60)) == (60, 31)
}

test "a block is lengthened where it is, even when a lower hole would hold it" {
  var (heap, _, b, c, _) = scattered_heap()
  heap.release(b)
  expect span(heap.expect_longer(c, 10, 55)) == (55, 15)
}

// ## In a hole

test "a block that can't grow where it is moves to the lowest hole, and frees its old frames" {
  var (heap, _, b, c, _) = scattered_heap()
  heap.release(b)
  longer = heap.expect_longer(c, 11, 10)
  expect span(longer) == (10, 16) and heap.audio(longer).starts_with(numbers_of(c))
  expect heap.free_frames() == 54 and span(heap.allocate(44)) == (26, 44)
}

test "a block that moves to be lengthened leaves its audio in the frames that it frees" {
  var (heap, blocks) = heap_with(100, 8, [(0, 10), (10, 5)])
  _ = heap.expect_longer(blocks[0], 1, 15)
  successor = heap.allocate(10)
  expect span(successor) == (0, 10) and heap.audio(successor) == numbers_of(blocks[0])
}

test "lengthening needs no spare record, whether or not the block moves" {
  var (heap, blocks) = heap_with(10, 2, [(0, 2), (2, 2)])
  moved = heap.expect_longer(blocks[0], 3, 4)
  expect span(moved) == (4, 5) and span(heap.expect_longer(moved, 1, 4)) == (4, 6)
}

test "lengthening doesn't make room, but goes through once the caller has" {
  var (heap, _, _, c, d) = scattered_heap()
  expect heap.lengthen(c, 16) fails :no_hole
  moved = heap.expect_moves(21, [c, d], [50, 55])
  longer = heap.expect_longer(moved[0], 16, 75)
  expect span(longer) == (75, 21) and heap.audio(longer).starts_with(numbers_of(c))
}

// ## By sliding down

test "a block only slides if no hole holds it, even when the slide would take it lower" {
  var (heap, blocks) = heap_with(each(11, 12), 2, [(3, 3), (6, 1)])
  expect heap.lengthen(blocks[0], 4) fails :no_hole
  (frames, offset) = each((1, 7), (3, 0))
  _ = heap.expect_longer(blocks[0], frames, offset)
}

test "a take slides down into the free frames before it, if they're enough" {
  var (heap, blocks) = heap_with(100, 1, [(10, 90)])
  heap.expect_refused(:no_hole, (edit it) => it.lengthen(blocks[0], 11))

  longer = heap.expect_longer(blocks[0], 1, 0)
  expect span(longer) == (0, 91) and heap.audio(longer).starts_with(numbers_of(blocks[0]))
  expect heap.free_frames() == 9
}

test "the free frames on both sides of a block count toward lengthening it" {
  var (heap, _, _, c, _) = scattered_heap()
  expect heap.lengthen(c, 16) fails :no_hole

  (frames, length, free) = each((15, 20, 20), (11, 16, 24))
  expect span(heap.expect_longer(c, frames, 50)) == (50, length) and heap.free_frames() == free
}

// ## Pinned blocks

test "a pinned block can be lengthened until it fills the heap, and stays pinned" {
  var heap = numbered_heap(10, 1)
  block = heap.allocate(1)
  heap.pin(block)
  expect heap.is_pinned(heap.expect_longer(block, 9, 0))
}

test "a pinned block isn't moved to lengthen it, and the pin is blamed whatever holes there are" {
  var (heap, _, b, c, _) = scattered_heap()
  has_large_hole = each(false, true)
  if has_large_hole { heap.release(b) }
  heap.pin(c)
  heap.expect_refused(:bad_size, (edit it) => it.lengthen(c, 0))
  for frames in [11, 16, 40, 41, 56, Int.max_value()] {
    heap.expect_refused(:pinned, (edit it) => it.lengthen(c, frames))
  }

  // The caller can unpin it, or ask for less.
  if has_large_hole {
    heap.unpin(c)
    _ = heap.expect_longer(c, 40, 10)
  } else {
    longer = heap.expect_longer(c, 10, 55)
    expect span(longer) == (55, 15) and heap.is_pinned(longer)
  }

  expect heap.lengthen(c, 11) fails :stale_block
}

// ## Other refusals

test "a lengthening that's refused changes nothing" {
  var (heap, _, b, _, _) = scattered_heap()
  heap.expect_refused(:bad_size, (edit it) => it.lengthen(b, each(0, -1, Int.min_value())))
  heap.expect_refused(:no_hole, (edit it) => it.lengthen(b, each(16, 70, 71, Int.max_value())))
}

test "a stale block can't be lengthened, whatever the size" {
  var (heap, _, b, _, _) = scattered_heap()
  heap.release(b)
  heap.expect_refused(:stale_block, (edit it) => it.lengthen(b, each(1, 0, Int.max_value())))
}

test "a take that's hemmed in is refused, though plenty is free" {
  var (heap, blocks) = heap_with(100, 8, [(0, 60), (60, 1)])
  heap.expect_refused(:no_hole, (edit it) => it.lengthen(blocks[0], 1))
}
