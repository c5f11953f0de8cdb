// Runs the heap beside a plain version, which keeps an owner and a value for every frame.
import random
import ./splice { AudioHeap, Block, Refusal }

const frame_size = 3

// A frame that's in use. Its owner is a number that no other block has had.
data Frame { owner: Int, bytes: List<u8> }

type Model { frames: List<Frame?>, max_blocks: Int, last_owner: Int = 0, pinned: Set<Int> = Set() }

fn Model.offsets(self, owner: Int) -> List<Int> {
  List.filled_by(@frames.size, i => i).filter(i => @frames[i]?.owner == owner)
}

fn Model.owners(self) -> List<Int> {
  var owners = List<Int>()
  for frame in @frames {
    if frame is some(used) { _ = owners.push_unique(used.owner) }
  }

  owners
}

fn Model.contents(self, owner: Int) -> List<List<u8>> {
  @offsets(owner).filter_map(i => @frames[i]?.bytes)
}

fn Model.is_pinned_at(self, offset: Int) -> Bool {
  @frames[offset] is some(frame) and @pinned.has(frame.owner)
}

fn Model.lowest_hole(self, frames: Int) -> Int? {
  var run = 0
  for i, frame in @frames {
    run = if frame is none { run + 1 } else { 0 }
    if run == frames { return i + 1 - frames }
  }

  none
}

fn leading_free(frames: [Frame?]) -> Int {
  frames.find_where(frame => frame is not none) else frames.size
}

fn Model.put(edit self, offset: Int, contents: [List<u8>], is_pinned: Bool = false) -> Int {
  @last_owner += 1
  if is_pinned { @pinned.add(@last_owner) }
  for i, bytes in contents { @frames[offset + i] = Frame { owner: @last_owner, bytes } }
  @last_owner
}

fn Model.clear(edit self, owner: Int) {
  for i in @offsets(owner) { @frames[i] = none }
}

// Each of these returns the owners of the blocks that it makes.
fn Model.allocate(edit self, contents: [List<u8>]) -> List<Int> {
  if contents.is_empty() { fail Refusal.bad_size }
  offset = @lowest_hole(contents.size) else fail Refusal.no_hole
  if @owners().size == @max_blocks { fail Refusal.records_full }
  [@put(offset, contents)]
}

// The added frames are recorded into at once, since the model doesn't know what free ones hold.
fn Model.lengthen(edit self, owner: Int, added: [List<u8>]) -> List<Int> {
  start = @offsets(owner).first() else fail Refusal.stale_block
  if added.is_empty() { fail Refusal.bad_size }
  contents = @contents(owner) + added
  before = leading_free(@frames[..start].reversed())
  after = leading_free(@frames[start + @offsets(owner).size..])
  offset = if after >= added.size {
    start
  } else if @pinned.has(owner) {
    fail Refusal.pinned
  } else if @lowest_hole(contents.size) is some(hole) {
    hole
  } else if before + after >= added.size {
    start - before
  } else {
    fail Refusal.no_hole
  }

  @clear(owner)
  [@put(offset, contents, @pinned.has(owner))]
}

fn Model.cut(edit self, owner: Int, from: Int, to: Int) -> List<Int> {
  start = @offsets(owner).first() else fail Refusal.stale_block
  contents = @contents(owner)
  if from < 0 or to < from or to > contents.size { fail Refusal.out_of_range }
  kept = [(0, from), (to, contents.size)].filter(((a, b)) => a < b)
  if @owners().size - 1 + kept.size > @max_blocks { fail Refusal.records_full }
  @clear(owner)
  kept.map(((a, b)) => @put(start + a, contents[a..b], @pinned.has(owner)))
}

fn Model.set_pinned(edit self, owner: Int, is_pinned: Bool) -> List<Int> {
  if @offsets(owner).is_empty() { fail Refusal.stale_block }
  @pinned.retain(other => other != owner)
  if is_pinned { @pinned.add(owner) }
  []
}

fn Model.consolidate(edit self, pieces: [Int]) -> List<Int> {
  if pieces.is_empty() { fail Refusal.bad_size }
  if pieces.any(piece => @offsets(piece).is_empty()) { fail Refusal.stale_block }
  if Set.of(pieces).size < pieces.size { fail Refusal.repeated_block }

  // It can stay if each frame would go to one that's free, or its own piece's, or an earlier
  // piece's.
  contents = pieces.flat_map(piece => @contents(piece))
  start = @offsets(pieces[0])[0]
  var to = start, can_stay = start + contents.size <= @frames.size
  for i, piece in pieces {
    for _ in @offsets(piece) {
      if can_stay and @frames[to] is some(frame) { can_stay = pieces[..i + 1].has(frame.owner) }
      to += 1
    }
  }

  place = if can_stay { start } else { @lowest_hole(contents.size) }

  // Each pinned frame has to end up where it is now.
  for i, source in pieces.flat_map(piece => @offsets(piece)) {
    is_moved = place != source - i
    if is_moved and @is_pinned_at(source) { fail Refusal.pinned }
  }

  offset = place else fail Refusal.no_hole
  for piece in pieces { @clear(piece) }
  [@put(offset, contents, pieces.any(piece => @pinned.has(piece)))]
}

// Tries every pair of holes, and returns the offsets of the frames in the best stretch. There are
// none if a hole is large enough already.
fn Model.best_stretch(self, frames: Int) -> List<Int> {
  all = List.filled_by(@frames.size, i => i)
  free = all.filter(i => @frames[i] is none)
  if frames < 1 { fail Refusal.bad_size }
  if frames > free.size { fail Refusal.no_hole }
  if @lowest_hole(frames) is not none { return [] }

  var stretches = List<List<Int>>()
  for first in free.filter(i => not free.has(i - 1)) {
    for last in free.filter(i => i > first and not free.has(i + 1)) {
      stretch = all[first..last + 1]
      has_enough = stretch.size - @owned_in(stretch) >= frames
      if has_enough and not stretch.any(i => @is_pinned_at(i)) { stretches.push(stretch) }
    }
  }

  stretches.min_by(stretch => (@owned_in(stretch), stretch[0])) else fail Refusal.pinned
}

fn Model.owned_in(self, stretch: [Int]) -> Int { stretch.count(i => @frames[i] is not none) }

// Returns each owner that moved, and then its new one.
fn Model.make_room(edit self, frames: Int) -> List<Int> {
  stretch = @best_stretch(frames)
  moving = @owners().filter(owner => stretch.has(@offsets(owner)[0]))
  contents = moving.map(owner => @contents(owner))
  for owner in moving { @clear(owner) }

  var report = List<Int>()
  for i, owner in moving {
    report.extend([owner, @put(stretch[0] + contents[..i].flatten().size, contents[i])])
  }

  report
}

// The heap, the model, and every block that they've made, under its owner in the model.
type Pair { heap: AudioHeap, model: Model, blocks: Map<Int, Block> = Map() }

fn Pair.new(capacity: Int, max_blocks: Int) -> Pair {
  Pair {
    heap: AudioHeap.new(capacity, frame_size, max_blocks),
    model: Model { frames: List.filled_by(capacity, _ => none), max_blocks },
  }
}

fn Pair.block(self, owner: Int) -> Block { @blocks.get(owner) else panic("it was made") }

// Makes a call on each. If the model refuses it, the heap has to give the same refusal, and this
// returns none. Otherwise it returns both answers.
fn answers<M: Owned, H: Owned>(
  on_model: fn() -> M fails Refusal,
  on_heap: fn() -> H fails Refusal,
) -> (M, H)? {
  answer = on_model() catch expected {
    expect on_heap() fails refusal and refusal == expected
    return none
  }

  (answer, on_heap())
}

// Makes a call on each, and expects the same refusal or the same blocks, new or old.
fn Pair.both(
  edit self,
  on_model: fn(edit Model) -> List<Int> fails Refusal,
  on_heap: fn(edit AudioHeap) -> List<Block> fails Refusal,
) {
  (owners, blocks) = answers(() => on_model(edit @model), () => on_heap(edit @heap)) else return
  expect blocks.size == owners.size
  for i, owner in owners { expect @blocks.get_or_insert(owner, blocks[i]) == blocks[i] }
}

fn Pair.expect_same(self) {
  owners = @model.owners()
  for owner, block in @blocks { expect @heap.is_live(block) == owners.has(owner) }

  var offset = 0
  for owner in owners {
    block = @block(owner)
    expect @model.offsets(owner) == List.filled_by(block.frames, i => block.offset + i)
    expect @heap.audio(block) == @model.contents(owner).flatten()
    expect @heap.is_pinned(block) == @model.pinned.has(owner)
    expect @heap.block_from(offset) == block and @heap.block_from(block.end() - 1) == block
    offset = block.end()
  }

  expect @heap.block_from(offset) is none and @heap.block_count() == owners.size
  expect @heap.free_frames() == @model.frames.count(frame => frame is none)
  largest = @heap.largest_hole()
  expect largest == 0 or @model.lowest_hole(largest) is not none
  expect @model.lowest_hole(largest + 1) is none
}

// Usually picks a live block, and sometimes any that there has been.
fn Pair.pick(self, edit rng: random.Rng) -> Int? {
  owners = if rng.below(12) == 0 { @blocks.keys() } else { @model.owners() }
  rng.choice(owners)
}

fn noise(edit rng: random.Rng, frames: Int) -> List<List<u8>> {
  List.filled_by(frames, _ => List.filled_by(frame_size, _ => u8(rng.below(256))))
}

fn Pair.allocate(edit self, edit rng: random.Rng) {
  frames = rng.below(@heap.capacity / 3 + 2)
  contents = noise(edit rng, frames)
  @both(
    (edit model) => model.allocate(contents),
    (edit heap) => {
      block = heap.allocate(frames)
      heap.audio(block).copy_from(contents.flatten())
      [block]
    },
  )
}

fn Pair.lengthen(edit self, edit rng: random.Rng) {
  owner = @pick(edit rng) else return
  block = @block(owner)
  most = if rng.below(4) == 0 { @heap.free_frames() } else { @heap.largest_hole() }
  added = noise(edit rng, rng.below(most + 3))
  @both(
    (edit model) => model.lengthen(owner, added),
    (edit heap) => {
      longer = heap.lengthen(block, added.size)
      heap.audio(longer)[block.frames * frame_size..].copy_from(added.flatten())
      [longer]
    },
  )
}

fn Pair.release(edit self, edit rng: random.Rng) {
  owner = @pick(edit rng) else return
  block = @block(owner)
  @both(
    (edit model) => model.cut(owner, 0, block.frames),
    (edit heap) => {
      heap.release(block)
      []
    },
  )
}

fn Pair.cut(edit self, edit rng: random.Rng) {
  owner = @pick(edit rng) else return
  block = @block(owner)
  from = rng.below(block.frames + 2) - 1
  to = from + rng.below(block.frames / 2 + 3) - 1
  @both(
    (edit model) => model.cut(owner, from, to),
    (edit heap) => {
      pieces = heap.cut(block, from, to)
      [pieces.before, pieces.after].filter_map(piece => piece)
    },
  )
}

fn Pair.set_pinned(edit self, edit rng: random.Rng, is_pinned: Bool) {
  owner = @pick(edit rng) else return
  block = @block(owner)
  @both(
    (edit model) => model.set_pinned(owner, is_pinned),
    (edit heap) => {
      if is_pinned { heap.pin(block) } else { heap.unpin(block) }
      []
    },
  )
}

// Joins a run of neighbors, and then a few pieces from anywhere.
fn Pair.consolidate(edit self, edit rng: random.Rng) {
  live = @model.owners()
  var owners = copy live[rng.below(live.size + 1)..].first_items(rng.below(5))
  for _ in 0..rng.below(3) {
    if @pick(edit rng) is some(owner) { owners.push(owner) }
  }

  if rng.below(4) == 0 { rng.shuffle(edit owners) }
  pieces = owners.map(owner => @block(owner))
  @both((edit model) => model.consolidate(owners), (edit heap) => [heap.consolidate(pieces)])
}

// Usually asks for more than any hole has, and for no more than is free.
fn Pair.pick_room(self, edit rng: random.Rng) -> Int {
  least = if rng.below(8) == 0 { -1 } else { @heap.largest_hole() }
  least + rng.below(@heap.free_frames() + 2 - least)
}

fn Pair.make_room(edit self, edit rng: random.Rng) {
  frames = @pick_room(edit rng)
  @both(
    (edit model) => model.make_room(frames),
    (edit heap) => heap.make_room(frames).flat_map(move => [move.original, move.replacement]),
  )
}

fn Pair.expect_same_cost(self, frames: Int) {
  (stretch, cost) =
    answers(() => @model.best_stretch(frames), () => @heap.cost_of_room(frames)) else return
  expect cost == @model.owned_in(stretch)
}

test "the heap agrees with an owner for every frame" (seed: u32) {
  set_time_limit(120s)
  var rng = random.new(seed)
  var pair = Pair.new(1 + rng.below(80), 1 + rng.below(24))
  uses_pins = rng.below(3) > 0
  for _ in 0..144 {
    if uses_pins and rng.below(4) == 0 { pair.set_pinned(edit rng, rng.below(3) == 0) }
    match rng.below(12) {
      0..=1 => pair.allocate(edit rng)
      2 => pair.release(edit rng)
      3..=4 => pair.consolidate(edit rng)
      5 => pair.make_room(edit rng)
      6..=7 => pair.lengthen(edit rng)
      else => pair.cut(edit rng)
    }

    pair.expect_same()
    pair.expect_same_cost(pair.pick_room(edit rng))
  }
}
