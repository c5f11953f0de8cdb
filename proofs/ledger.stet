// What it means for a ledger to agree with its records.
part of ledger

pub spec fn Ledger.is_valid(self, records: [u8]) -> Bool {
  opaque
  all = view(records)
  tree.is_tree(records, @shape)
    and all.entries.size <= 1 << 32
    and capacity(records) <= Size.largest()
    and is_laid_out(all, @shape)
    and is_chained(all, @shape, @spares, @vacant)
    and (every entry in all.entries { entry.serial <= @last_serial })
    and @block_count == @shape.order.size - 1
    and @block_count == all.entries.count(entry => entry.serial != no_serial)
    and @free_frames == capacity(records) - all.entries.sum(entry => owned(entry))
}

pub spec fn capacity(records: [u8]) -> Int { view(records).entry(tree.end).offset }
pub spec fn max_blocks(records: [u8]) -> Int { view(records).entries.size - 1 }
pub spec fn widest(records: [u8]) -> Int { view(records).widest() }

spec fn owned(entry: Entry) -> Int {
  if entry.serial == no_serial { 0 } else { entry.frames }
}

spec fn start(entry: Entry) -> Int { entry.offset - entry.hole }

// The block is live.
pub spec fn Ledger.holds(self, records: [u8], block: Block) -> Bool {
  entry = view(records).entry(block.slot)
  block.heap_id == @heap_id
    and entry.serial == block.serial
    and entry.offset == block.offset
    and entry.frames == block.frames
}

// The block is live and pinned.
pub spec fn Ledger.pins(self, records: [u8], block: Block) -> Bool {
  @holds(records, block) and view(records).entry(block.slot).is_pinned
}

// Each block that was live before, and still is, is pinned just if it was.
pub spec fn Ledger.has_same_pins(self, records: [u8], earlier: Ledger, before: [u8]) -> Bool {
  every block: Block {
    if @holds(records, block) and earlier.holds(before, block) {
      @pins(records, block) == earlier.pins(before, block)
    }
  }
}

// The block is from the past or from another heap, so this ledger won't give it out from now on.
pub spec fn Ledger.is_past(self, block: Block) -> Bool {
  block.heap_id != @heap_id or block.serial <= @last_serial
}

pub spec fn Ledger.id(self) -> Int { @heap_id }

pub spec fn Ledger.blocks_made(self) -> Int { @last_serial }

// There are serials left for this many more blocks.
pub spec fn Ledger.can_make(self, blocks: Int) -> Bool { @blocks_made() + blocks <= 1 << 56 }

// It's the same heap's ledger, once it has made this many more blocks.
pub spec fn Ledger.follows(self, records: [u8], earlier: Ledger, before: [u8], made: Int) -> Bool {
  @is_valid(records)
    and @heap_id == earlier.heap_id
    and @last_serial == earlier.last_serial + made
    and capacity(records) == capacity(before)
}

// There's one new block, which isn't pinned, and all the others are as they were.
pub spec fn Ledger.has_added(
  self,
  records: [u8],
  earlier: Ledger,
  before: [u8],
  block: Block,
) -> Bool {
  @follows(records, earlier, before, 1)
    and @holds(records, block)
    and not earlier.is_past(block)
    and not @pins(records, block)
    and @has_same_pins(records, earlier, before)
    and @block_count == earlier.block_count + 1
    and @free_frames == earlier.free_frames - block.frames
    and every other: Block {
      @holds(records, other) == (other == block or earlier.holds(before, other))
    }
}

// No live block has any of these frames.
pub spec fn Ledger.is_free(self, records: [u8], from: Int, to: Int) -> Bool {
  0 <= from <= to <= capacity(records) and every block: Block {
    if @holds(records, block) { block.avoids(from, to) }
  }
}

// This many frames are free from this offset on, and from no lower one.
pub spec fn Ledger.is_lowest_free(self, records: [u8], offset: Int, frames: Int) -> Bool {
  @is_free(records, offset, offset + frames) and every from: Size {
    if @is_free(records, from, from + frames) { offset <= from }
  }
}

pub spec fn Block.avoids(self, from: Int, to: Int) -> Bool {
  @offset + @frames <= from or to <= @offset
}

// The blocks are just the records that are in the tree, and with their holes they tile the heap.
spec fn is_laid_out(all: View, shape: Shape) -> Bool {
  opaque
  (every slot in 0..all.entries.size { is_owned_at(all, shape, slot) })
    and every rank in 0..shape.order.size { is_tiled_at(all, shape, rank) }
}

spec fn is_owned_at(all: View, shape: Shape, slot: Int) -> Bool {
  entry = all.entry(slot)
  (entry.serial != no_serial) == shape.has_block(slot)
    and if slot == tree.end {
      entry.frames == 0
    } else {
      entry.serial == no_serial or entry.frames > 0
    }
}

spec fn is_tiled_at(all: View, shape: Shape, rank: Int) -> Bool {
  entry = all.entry(shape.slot(rank))
  entry.hole >= 0
    and start(entry) == if rank == 0 { 0 } else { all.entry(shape.slot(rank - 1)).end() }
}

// The spares are the vacant records that have been used before, with the latest last.
spec fn is_chained(all: View, shape: Shape, spares: [Int], vacant: Int) -> Bool {
  opaque
  highest = shape.order.size - 1 + spares.size
  highest < all.entries.size
    and vacant == (spares.last() else tree.end)
    and (every slot in 0..all.entries.size {
      if shape.has(slot) { slot <= highest }
    })
    and (every i, spare in spares {
      0 < spare <= highest
        and not shape.has(spare)
        and all.parent(spare) == if i == 0 { tree.end } else { spares[i - 1] }
    })
    and every j in 0..spares.size {
      every i in 0..j { spares[i] != spares[j] }
    }
}

spec fn is_sound(all: View, shape: Shape) -> Bool {
  shape.is_indexed()
    and shape.ranks.size == all.entries.size
    and shape.rank(tree.end) == shape.order.size - 1 >= 0
    and is_laid_out(all, shape)
}

proof fn laid_out(all: View, shape: Shape, slot: Int) {
  require is_sound(all, shape)
  claim is_owned_at(all, shape, slot)
  claim if shape.has(slot) {
    shape.rank(slot) < shape.order.size
      and shape.slot(shape.rank(slot)) == slot
      and is_tiled_at(all, shape, shape.rank(slot))
  }
}

proof fn tiled(all: View, shape: Shape, rank: Int) {
  require is_sound(all, shape)
  claim if 0 <= rank < shape.order.size {
    shape.rank(shape.slot(rank)) == rank
      and is_tiled_at(all, shape, rank)
      and is_owned_at(all, shape, shape.slot(rank))
  }
}

// Of two records in the tree, the earlier ends before the later one's hole starts.
proof fn in_order(all: View, shape: Shape, a: Int, b: Int) {
  require is_sound(all, shape)
  claim if shape.has(a) and shape.has(b) {
    if shape.rank(a) < shape.rank(b) {
      all.entry(a).end() <= start(all.entry(b))
    } else {
      a == b or (shape.rank(b) < shape.rank(a) and all.entry(b).end() <= start(all.entry(a)))
    }
  }
}

proof fn in_bounds(all: View, shape: Shape, slot: Int) {
  require is_sound(all, shape)

  spec entry = all.entry(slot)
  claim is_owned_at(all, shape, slot)
  claim if shape.has(slot) {
    0 <= start(entry) <= entry.offset <= entry.end() <= all.entry(tree.end).offset
  }

  in_order(all, shape, shape.slot(0), slot)
}

spec fn overlap(offset: Int, frames: Int, from: Int, to: Int) -> Int {
  max(min(offset + frames, to) - max(offset, from), 0)
}

// Runs of frames that don't overlap can't have more of a stretch than it holds.
proof fn share_a_stretch<T: Exact>(
  runs: [T],
  offset: fn(T) -> Int,
  frames: fn(T) -> Int,
  from: Int,
  to: Int,
) {
  require from <= to, every run in runs { frames(run) >= 0 }
  require every j in 0..runs.size {
    every i in 0..j {
      overlap(offset(runs[i]), frames(runs[i]), offset(runs[j]), offset(runs[j]) + frames(runs[j]))
        == 0
    }
  }

  decreases runs.size
  claim runs.sum(run => overlap(offset(run), frames(run), from, to)) <= to - from

  if runs.last() is some(last) {
    rest = runs[..runs.size - 1]
    low = min(max(offset(last), from), to)
    high = min(max(offset(last) + frames(last), from), to)
    share_a_stretch(rest, offset, frames, from, low)
    share_a_stretch(rest, offset, frames, high, to)
    prove every run in rest {
      overlap(offset(run), frames(run), from, to)
        == overlap(offset(run), frames(run), from, low)
          + overlap(offset(run), frames(run), high, to)
    }

    prove rest.sum(run => overlap(offset(run), frames(run), from, to))
      == rest.sum(run => overlap(offset(run), frames(run), from, low))
        + rest.sum(run => overlap(offset(run), frames(run), high, to))
  }
}

proof fn blocks_fit(all: View, shape: Shape) {
  require is_sound(all, shape)

  spec frames = all.entry(tree.end).offset
  claim 0 <= all.entries.sum(entry => owned(entry)) <= frames

  prove every slot in 0..all.entries.size {
    0
      <= owned(all.entries[slot])
      == overlap(all.entries[slot].offset, owned(all.entries[slot]), 0, frames)
  } by {
    in_bounds(all, shape, slot)
  }

  share_a_stretch(all.entries, entry => entry.offset, entry => owned(entry), 0, frames)
}

// These are what the heap's proofs rely on.
pub proof fn is_inside(ledger: Ledger, records: [u8], block: Block) {
  require ledger.is_valid(records)
  claim if ledger.holds(records, block) {
    block.offset + block.frames <= capacity(records)
      and ledger.is_past(block)
      and ledger.block_count > 0
  }

  in_bounds(view(records), ledger.shape, block.slot)
}

pub proof fn are_apart(ledger: Ledger, records: [u8], a: Block, b: Block) {
  require ledger.is_valid(records)
  claim if ledger.holds(records, a) and ledger.holds(records, b) {
    a == b or a.avoids(b.offset, b.offset + b.frames)
  }

  in_order(view(records), ledger.shape, a.slot, b.slot)
}
