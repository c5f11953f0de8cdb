// Keeps track of who owns which frames. It's given the records and never the audio, and it trusts
// its caller to have checked each request.
import ./record { Entry, Slot }
import ./tree { Shape, View, view }

part proofs/ledger, proofs/holes, proofs/changes, proofs/joining, proofs/room

// A run of frames in a heap. It's good until the block is cut, lengthened, rejoined, moved or
// released, and the heap refuses it from then on. Other heaps always refuse it.
pub type Block {
  // The position of its first frame in the heap.
  pub readonly offset: Size,
  pub readonly frames: Size,
  slot: Slot,
  serial: Size,
  heap_id: Int,
}
  claim @frames > 0 and @serial != no_serial

Block is Equal

// The position just past its last frame.
pub fn Block.end(self) -> Int { @offset + @frames }

// The frames between two offsets, of which `owned` are in blocks.
pub data Stretch { from: Size, to: Size, owned: Size }

// The serial of the end, and of a vacant record. No Block has it.
const no_serial = 0

pub type Ledger {
  // Two heaps can have just the same records, and then only this tells their blocks apart.
  heap_id: Int,
  pub readonly free_frames: Size,
  pub readonly block_count: Size = 0,
  // The vacant records form a chain through their parents, which stops at tree.end.
  vacant: Slot = tree.end,
  last_serial: Size = no_serial,
  shape: ProofOnly<Shape>,
  spares: ProofOnly<List<Int>> = proof_only([]),
}

// The bytes that it takes to record this many blocks, and the end.
pub fn records_size(max_blocks: Slot) -> Size { (Int(max_blocks) + 1) * record.size }

// The records have to be zeroed.
pub fn Ledger.new(edit records: [u8], frames: Size, heap_id: Int) -> Ledger {
  proved require record.is_blank(records), 0 <= max_blocks(records) < 1 << 32
  claim never panics
  claim result.is_valid(records) and capacity(records) == frames
  claim result.free_frames == frames and result.block_count == 0 and result.blocks_made() == 0
  claim every block: Block { not result.holds(records, block) }

  prove every slot in 0..view(records).entries.size {
    view(records).entries[slot].serial == no_serial
  }

  ledger = Ledger { heap_id, free_frames: frames, shape: tree.reset(edit records, frames) }
  ledger
}

pub fn Ledger.is_live(self, records: [u8], block: Block) -> Bool {
  proved require @is_valid(records)
  claim never panics
  claim result == @holds(records, block)

  block.heap_id == @heap_id
    and records_size(block.slot) <= records.size
    and record.get(records, block.slot, :serial) == block.serial
    and record.get(records, block.slot, :offset) == block.offset
    and record.get(records, block.slot, :frames) == block.frames
}

pub fn Ledger.is_pinned(self, records: [u8], block: Block) -> Bool {
  proved require @is_valid(records), @holds(records, block)
  claim never panics
  claim result == @pins(records, block)

  record.is_pinned(records, block.slot)
}

pub fn Ledger.is_any_pinned(self, records: [u8], pieces: [Block]) -> Bool {
  proved require @is_valid(records), @holds_all(records, pieces)
  claim never panics
  claim result == @pins_any(records, pieces)

  pieces.any(piece => @is_pinned(records, piece))
}

// Whether laying the pieces end to end from this offset would move one that's pinned.
pub fn Ledger.would_move_a_pin(self, records: [u8], pieces: [Block], offset: Size) -> Bool {
  proved require @is_valid(records), @holds_all(records, pieces)
  proved require offset + total_frames(pieces) <= capacity(records)
  claim never panics
  claim result == not @keeps_pins_at(records, pieces, offset)

  var to = offset
  for done, piece in pieces {
    invariant to == offset + total_frames(pieces[..done])

    if piece.offset != to and @is_pinned(records, piece) { return true }
    to += piece.frames
  }

  false
}

pub fn Ledger.set_pinned(self, edit records: [u8], block: Block, is_pinned: Bool) {
  proved require @is_valid(records), @holds(records, block)
  spec was = view(old records)
  claim never panics
  claim @follows(records, self, old records, 0) and widest(records) == widest(old records)
  claim every other: Block { @holds(records, other) == @holds(old records, other) }
  claim every other: Block {
    @pins(records, other) == if other == block { is_pinned } else { @pins(old records, other) }
  }

  record.set_pinned(edit records, block.slot, is_pinned)
  proof {
    tree.survives_edits(was, view(records), @shape, tree.end)
    pinning_lays_out(was, view(records), @shape, block.slot, is_pinned)
    chain_stays(was, self, view(records), @shape)
    unfold @is_valid(records)
  }
}

// Returns the first block that has a frame at this offset or after it.
pub fn Ledger.first_from(self, records: [u8], offset: Int) -> Block? {
  proved require @is_valid(records)
  claim never panics
  claim terminates
  claim if result is some(found) { @holds(records, found) and found.end() > offset }
  claim every block: Block {
    if @holds(records, block) and block.end() > offset {
      result is some(found) and found.offset <= block.offset
    }
  }

  slot = tree.first_from(records, @shape, offset)
  prove every block: Block {
    if @holds(records, block) and block.end() > offset {
      slot != tree.end and view(records).entry(slot).offset <= block.offset
    }
  } by {
    in_order(view(records), @shape, slot, block.slot)
  }

  if slot == tree.end { none } else { @read_block(records, slot) }
}

pub fn Ledger.largest_hole(self, records: [u8]) -> Size {
  proved require @is_valid(records)
  claim never panics
  claim result == widest(records)

  tree.widest_hole(records, @shape)
}

// Returns the offset of the lowest hole of at least this many frames.
pub fn Ledger.lowest_hole(self, records: [u8], frames: Size) -> Size? {
  proved require @is_valid(records), frames > 0
  claim never panics
  claim terminates
  claim (result is none) == (widest(records) < frames)
  claim if result is some(offset) { @is_lowest_free(records, offset, frames) }

  next = try tree.first_fit(records, @shape, frames)
  proof first_fit_is_lowest(self, records, next, frames)
  hole_start(records, next)
}

// Returns where the free frames straight before a block start, and where those straight after it
// end.
pub fn Ledger.room_around(self, records: [u8], block: Block) -> (Size, Size) {
  proved require @is_valid(records), @holds(records, block)
  claim never panics
  claim terminates
  claim @is_room_around(records, block, result.0, result.1)

  next = tree.next(records, @shape, block.slot)
  proof holes_are_around(self, records, block, next)
  (hole_start(records, block.slot), record.get(records, next, :offset))
}

// Of the stretches from one hole to another that have this many free frames and no pinned block,
// returns the one whose blocks have the fewest frames, and the lowest on a tie. No hole may be that
// large by itself. It passes each record at most twice.
pub fn Ledger.cheapest_stretch(self, records: [u8], frames: Size) -> Stretch? {
  proved require @is_valid(records), frames > widest(records) >= 0
  claim never panics
  claim terminates
  claim @is_cheapest(records, result, frames)

  spec all = view(records)

  // The stretch in hand runs from the hole before `first` to the hole before `last`. Those may be
  // empty, but then a stretch with a block less is as good, and is found too.
  var first = tree.first_from(records, @shape, 0), last = first, owned: Size = 0
  var best: Stretch? = none
  proof search_starts(self, records, first, frames)
  loop {
    // The stretch in hand has no pinned block, and wouldn't do without its last hole.
    invariant @is_in_hand(records, first, last, frames)
    invariant owned == owned_between(records, start(all.entry(first)), all.entry(last).offset)

    // No stretch that starts in a lower hole is cheaper than `best`.
    invariant @is_cheapest_below(records, best, frames, start(all.entry(first)))
    decreases 2 * @shape.order.size - @shape.rank(first) - @shape.rank(last)

    proof measures(self, records, first, last, frames)
    spec (old_first, old_last, old_best) = (first, last, best)
    from = hole_start(records, first)
    to = record.get(records, last, :offset)
    if to - from - owned >= frames {
      if not (best is some(lower) and lower.owned <= owned) { best = Stretch { from, to, owned } }
      owned -= record.get(records, first, :frames)
      first = tree.next(records, @shape, first)
      proof search_drops_first(self, records, old_first, last, frames, old_best, best, first)
    } else if last == tree.end {
      proof search_ends(self, records, from, frames, best)
      return best
    } else if record.is_pinned(records, last) {
      last = tree.next(records, @shape, last)
      proof search_passes_pin(self, records, first, old_last, frames, best, last)
      first = last
      owned = 0
    } else {
      owned += record.get(records, last, :frames)
      last = tree.next(records, @shape, last)
      proof search_takes_last(self, records, first, old_last, frames, last)
    }
  }
}

// Whether a block is listed twice. It leaves the records as they were.
pub fn Ledger.has_repeat(self, edit records: [u8], blocks: [Block]) -> Bool {
  proved require @is_valid(records), @holds_all(records, blocks)
  spec slots = view(old records).entries.size
  claim never panics
  claim result == not are_distinct(blocks)
  claim records == old records

  var found = false
  for done, block in blocks {
    invariant every slot in 0..slots {
      record.has_mark(records, slot) == any i in 0..done { blocks[i].slot == slot }
    }

    // Live blocks are equal just if their slots are, so a slot that's marked twice is a repeat.
    invariant found == not every j in 0..done {
      every i in 0..j { blocks[i].slot != blocks[j].slot }
    }

    if record.replace_mark(edit records, block.slot, true) { found = true }
  }

  for done, block in blocks {
    invariant every slot in 0..slots {
      if record.has_mark(records, slot) {
        any i in done..blocks.size { blocks[i].slot == slot }
      }
    }

    _ = record.replace_mark(edit records, block.slot, false)
  }

  proof record.is_restored(old records, records)
  found
}

// Whether the pieces, which have this many frames in all, can be laid end to end from where the
// first one is. Each may cover free frames, its own and those of the pieces listed before it.
pub fn Ledger.can_join_in_place(self, records: [u8], pieces: [Block], frames: Size) -> Bool {
  require pieces.size > 0
  proved require @is_valid(records), @holds_all(records, pieces), are_distinct(pieces)
  proved require frames == total_frames(pieces)
  claim never panics
  claim terminates
  claim result == @fits_in_place(records, pieces)

  from = pieces[0].offset
  end = from + frames

  // Any other block that's in the way starts between `from` and `end`. Asking of each record there
  // whether it's a piece would take a search or a set, so this counts them instead. Those records
  // follow one another in the tree, from the first piece's on, and `next` steps over one of them
  // for each piece that starts there. If they're all pieces, that uses them up, and `next` finishes
  // at `end` or beyond. If one is another block's, there are too few steps, and it finishes short.
  var to: Int = from, next = pieces[0].slot
  for done, piece in pieces {
    invariant to == from + total_frames(pieces[..done]) and can_gather(pieces[..done], from)
    invariant @shape.rank(next)
      == @shape.rank(pieces[0].slot) + starting_in(pieces[..done], from, end).size

    proof {
      are_apart(self, records, piece, pieces[0])
      take_up_ranks(self, records, pieces[..done + 1], end, tree.end)
    }

    if from <= piece.offset < end {
      // The pieces before this one fill the frames up to `to`, so they'd be written over it before
      // it was copied. Counting wouldn't find that, since it takes no notice of their order.
      if piece.offset < to { return false }
      next = tree.next(records, @shape, next)
    }

    to += piece.frames
  }

  proof counting_finds_others(self, records, pieces, end, next)
  record.get(records, next, :offset) >= end
}

// Makes a block at the start of the lowest hole that's large enough. There has to be such a hole,
// and a spare record.
pub fn Ledger.allocate(edit self, edit records: [u8], frames: Size) -> Block {
  proved require @is_valid(records),
    0 < frames <= widest(records),
    @block_count < max_blocks(records)
  claim never panics except [out_of_serials]
  claim before out_of_serials() { not (old self).can_make(1) }
  claim terminates
  claim @has_added(records, old self, old records, result) and result.frames == frames
  claim (old self).is_lowest_free(old records, result.offset, frames)

  next = tree.first_fit(records, @shape, frames) else panic("the caller found a hole")
  proof first_fit_is_lowest(self, records, next, frames)
  @insert_before(edit records, next, hole_start(records, next), frames)
}

// Replaces the pieces with one block, whose frames have to be free once they're gone. It's pinned
// if any piece was, and then it has to start where the first piece does.
pub fn Ledger.join(
  edit self,
  edit records: [u8],
  pieces: [Block],
  offset: Size,
  frames: Size,
) -> Block {
  require pieces.size > 0
  proved require @is_valid(records), @holds_all(records, pieces), are_distinct(pieces)
  proved require frames > 0, @is_free_but_for(records, pieces, offset, offset + frames)
  proved require offset == pieces[0].offset or not @pins_any(records, pieces)
  spec is_pinned = (old self).pins_any(old records, pieces)
  claim never panics except [out_of_serials]
  claim before out_of_serials() { not (old self).can_make(1) }
  claim terminates
  claim @follows(records, old self, old records, 1)
  claim result.offset == offset and result.frames == frames and not (old self).is_past(result)
  claim every other: Block {
    @holds(records, other)
      == (other == result or (not pieces.has(other) and (old self).holds(old records, other)))
  }

  claim @pins(records, result) == is_pinned and @has_same_pins(records, old self, old records)
  claim @block_count == old @block_count - pieces.size + 1
  claim @free_frames == old @free_frames + total_frames(pieces) - frames

  // The first piece's record is the one that's kept.
  if @is_any_pinned(records, pieces) { @set_pinned(edit records, pieces[0], true) }

  for i in 1..pieces.size {
    invariant @follows(records, old self, old records, 0)
    invariant every other: Block {
      @holds(records, other)
        == ((old self).holds(old records, other) and every j in 1..i { pieces[j] != other })
    }

    invariant every other: Block {
      if @holds(records, other) {
        @pins(records, other)
          == if other == pieces[0] { is_pinned } else { (old self).pins(old records, other) }
      }
    }

    invariant @free_frames == old @free_frames + total_frames(pieces[..i]) - pieces[0].frames

    @release(edit records, pieces[i])
  }

  prove every other: Block {
    @holds(records, other)
      == (other == pieces[0] or ((old self).holds(old records, other) and not pieces.has(other)))
  }

  if offset == pieces[0].offset {
    return @resize(edit records, pieces[0], offset, offset + frames)
  }

  @relocate(edit records, pieces[0], offset, frames)
}

// Replaces an unpinned block with one elsewhere, whose frames have to be free once it's gone.
// Unlike `resize`, this can take it past other blocks.
pub fn Ledger.relocate(
  edit self,
  edit records: [u8],
  block: Block,
  offset: Size,
  frames: Size,
) -> Block {
  proved require @is_valid(records), @holds(records, block), not @pins(records, block)
  proved require frames > 0, @is_free_but_for(records, [block], offset, offset + frames)
  claim never panics except [out_of_serials]
  claim before out_of_serials() { not (old self).can_make(1) }
  claim terminates
  claim @follows(records, old self, old records, 1)
  claim result.offset == offset and result.frames == frames and not (old self).is_past(result)
  claim every other: Block {
    @holds(records, other)
      == (other == result or (other != block and (old self).holds(old records, other)))
  }

  claim not @pins(records, result) and @has_same_pins(records, old self, old records)
  claim @block_count == old @block_count
    and @free_frames == old @free_frames + block.frames - frames

  @release(edit records, block)
  proof is_in_a_hole(self, records, offset, offset + frames)

  @insert_before(edit records, tree.first_from(records, @shape, offset), offset, frames)
}

// Makes a block inside the hole that comes before `next`.
fn Ledger.insert_before(
  edit self,
  edit records: [u8],
  next: Slot,
  offset: Size,
  frames: Size,
) -> Block {
  spec was = view(old records)
  proved require @is_valid(records),
    @shape.has(next),
    frames > 0,
    @block_count < max_blocks(records)
  proved require start(was.entry(next)) <= offset, offset + frames <= was.entry(next).offset
  claim never panics except [out_of_serials]
  claim before out_of_serials() { not (old self).can_make(1) }
  claim terminates
  claim @has_added(records, old self, old records, result)
  claim result.offset == offset and result.frames == frames

  proof {
    unfold @is_valid(records)
    has_a_spare(self, records)
    laid_out(was, @shape, next)
    in_bounds(was, @shape, next)
  }

  block = @write_block(edit records, @take_slot(records), offset, frames)
  record.set(edit records, block.slot, :hole, offset - hole_start(records, next))
  record.set_pinned(edit records, block.slot, false)
  proof tree.survives_edits(was, view(records), @shape, tree.end)
  tree.insert(edit records, edit @shape, block.slot, :left, next)
  tree.set_hole(edit records, edit @shape, next, record.get(records, next, :offset) - block.end())
  proof {
    insertion_lays_out(was, old @shape, view(records), @shape, block, next)
    chain_shrinks(was, old self, view(records), self)
    blocks_fit(view(records), @shape)
  }

  @block_count += 1
  @free_frames -= frames
  proof unfold @is_valid(records)
  block
}

pub fn Ledger.release(edit self, edit records: [u8], block: Block) {
  proved require @is_valid(records), @holds(records, block)
  spec was = view(old records)
  claim never panics
  claim terminates
  claim @follows(records, old self, old records, 0)
  claim every other: Block {
    @holds(records, other) == (other != block and (old self).holds(old records, other))
  }

  claim @has_same_pins(records, old self, old records)
  claim @block_count == old @block_count - 1 and @free_frames == old @free_frames + block.frames

  proof {
    unfold @is_valid(records)
    in_bounds(was, @shape, block.slot)
    laid_out(was, @shape, block.slot)
  }

  next = tree.next(records, @shape, block.slot)
  proof laid_out(was, @shape, next)
  merged = record.get(records, next, :offset) - hole_start(records, block.slot)
  tree.set_hole(edit records, edit @shape, next, merged)
  tree.remove(edit records, edit @shape, block.slot)

  spec unlinked = view(records)
  record.set(edit records, block.slot, :serial, no_serial)
  record.set_parent(edit records, block.slot, @vacant)
  @vacant = block.slot
  @spares = proof_only(@spares + [Int(block.slot)])
  proof {
    tree.survives_edits(unlinked, view(records), @shape, tree.end)
    release_lays_out(was, old @shape, view(records), @shape, block.slot, next)
    chain_grows(was, old self, view(records), self, block.slot)
    blocks_fit(view(records), @shape)
  }

  @block_count -= 1
  @free_frames += block.frames
  proof unfold @is_valid(records)
}

// Moves a block's edges to `from` and `to`, which are offsets in the heap. Any frames that it gains
// or passes over have to be free.
pub fn Ledger.resize(edit self, edit records: [u8], block: Block, from: Size, to: Size) -> Block {
  proved require @is_valid(records), @holds(records, block)
  proved require from < to, @can_reach(records, block, to)
  proved require block.offset <= from or @is_free(records, from, block.offset)
  spec was = view(old records)
  claim never panics except [out_of_serials]
  claim before out_of_serials() { not (old self).can_make(1) }
  claim terminates
  claim @follows(records, old self, old records, 1)
  claim result.offset == from and result.end() == to and not (old self).is_past(result)
  claim every other: Block {
    @holds(records, other)
      == (other == result or (other != block and (old self).holds(old records, other)))
  }

  claim @pins(records, result) == (old self).pins(old records, block)
  claim @has_same_pins(records, old self, old records)
  claim @block_count == old @block_count
    and @free_frames == old @free_frames + block.frames - (to - from)

  spec following = @shape.slot(@shape.rank(block.slot) + 1)
  proof {
    unfold @is_valid(records)
    in_bounds(was, @shape, block.slot)
    laid_out(was, @shape, block.slot)
    stops_at_next(self, records, block, to)
    laid_out(was, @shape, following)
    stops_at_previous(self, records, block, from)
  }

  if from != block.offset {
    tree.set_hole(edit records, edit @shape, block.slot, from - hole_start(records, block.slot))
  }

  if to != block.end() {
    next = tree.next(records, @shape, block.slot)
    proof tree.ranked(old @shape, next)
    tree.set_hole(edit records, edit @shape, next, record.get(records, next, :offset) - to)
  }

  spec holed = view(records)
  resized = @write_block(edit records, block.slot, from, to - from)
  proof {
    tree.survives_edits(holed, view(records), @shape, tree.end)
    resize_lays_out(was, old @shape, view(records), @shape, resized, following)
    chain_stays(was, old self, view(records), @shape)
    blocks_fit(view(records), @shape)
  }

  @free_frames += block.frames - (to - from)
  proof unfold @is_valid(records)
  resized
}

// Frees the frames between two offsets inside a block, and returns the blocks on either side. There
// has to be a spare record.
pub fn Ledger.divide(
  edit self,
  edit records: [u8],
  block: Block,
  from: Size,
  to: Size,
) -> (Block, Block) {
  proved require @is_valid(records), @holds(records, block)
  proved require block.offset < from <= to < block.end(), @block_count < max_blocks(records)
  spec was = view(old records)
  claim never panics except [out_of_serials]
  claim before out_of_serials() { not (old self).can_make(2) }
  claim terminates
  claim @follows(records, old self, old records, 2)
  claim result.0.offset == block.offset
    and result.0.end() == from
    and not (old self).is_past(result.0)
  claim result.1.offset == to and result.1.end() == block.end() and not (old self).is_past(result.1)
  claim every other: Block {
    @holds(records, other)
      == (other == result.0
        or other == result.1
        or (other != block and (old self).holds(old records, other)))
  }

  claim @pins(records, result.0) == (old self).pins(old records, block)
  claim @pins(records, result.1) == (old self).pins(old records, block)
  claim @has_same_pins(records, old self, old records)
  claim @block_count == old @block_count + 1 and @free_frames == old @free_frames + to - from

  proof {
    unfold @is_valid(records)
    has_a_spare(self, records)
    laid_out(was, @shape, block.slot)
  }

  before = @write_block(edit records, block.slot, block.offset, from - block.offset)
  after = @write_block(edit records, @take_slot(records), to, block.end() - to)
  record.set(edit records, after.slot, :hole, to - from)
  record.set_pinned(edit records, after.slot, record.is_pinned(records, before.slot))
  proof tree.survives_edits(was, view(records), @shape, tree.end)
  tree.insert(edit records, edit @shape, after.slot, :right, before.slot)
  proof {
    division_lays_out(was, old @shape, view(records), @shape, before, after)
    chain_shrinks(was, old self, view(records), self)
    blocks_fit(view(records), @shape)
  }

  @block_count += 1
  @free_frames += to - from
  (before, after)
}

// Returns a record for a new block, and takes it off the chain if it's a vacant one. The caller has
// to count the block before it takes another.
fn Ledger.take_slot(edit self, records: [u8]) -> Slot {
  proved require view(records).has(@spare_slot()), @block_count < max_blocks(records) < 1 << 32
  claim never panics
  claim result == (old self).spare_slot()

  @spares = proof_only(without_last(@spares))

  // With none vacant, the slots in use are the lowest ones.
  if @vacant == tree.end { return Slot(@block_count + 1) }
  slot = @vacant
  @vacant = record.parent(records, slot)
  slot
}

// Gives the record a new serial, so that any older Block for it goes stale. Its pin stays.
fn Ledger.write_block(
  edit self,
  edit records: [u8],
  slot: Slot,
  offset: Size,
  frames: Size,
) -> Block {
  spec was = view(old records)
  proved require record.is_readable(records), was.has(slot), frames > 0
  claim never panics except [out_of_serials]
  claim before out_of_serials() { not (old self).can_make(1) }
  claim self == Ledger { ..old self, last_serial: @last_serial }
    and @last_serial == old @last_serial + 1
  claim result == Block { offset, frames, slot, serial: @last_serial, heap_id: @heap_id }
  claim record.is_readable(records) and view(records).links == was.links
  claim view(records).entries
    == was.entries.with_item_at(slot, result.entry(was.entry(slot).hole, was.entry(slot).is_pinned))

  @last_serial = Size.of(@last_serial + 1) else out_of_serials()
  record.set(edit records, slot, :offset, offset)
  record.set(edit records, slot, :frames, frames)
  record.set(edit records, slot, :serial, @last_serial)
  Block { offset, frames, slot, serial: @last_serial, heap_id: @heap_id }
}

// Starting again would revive old blocks. At ten million a second, it takes 200 years to get here.
pub fn out_of_serials() -> never { panic("the heap has made 2^56 blocks") }

fn Ledger.read_block(self, records: [u8], slot: Slot) -> Block {
  proved require @is_valid(records), @shape.has_block(slot)
  claim never panics
  claim @holds(records, result) and result.slot == slot

  proof { unfold @is_valid(records) }

  Block {
    offset: record.get(records, slot, :offset),
    frames: record.get(records, slot, :frames),
    slot,
    serial: record.get(records, slot, :serial),
    heap_id: @heap_id,
  }
}

// Where the hole before this record begins.
fn hole_start(records: [u8], slot: Slot) -> Size {
  proved require record.is_readable(records),
    view(records).has(slot),
    start(view(records).entry(slot)) >= 0
  claim never panics
  claim result == start(view(records).entry(slot))

  record.get(records, slot, :offset) - record.get(records, slot, :hole)
}
