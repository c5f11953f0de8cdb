// Why the search finds the cheapest stretch.
part of ledger

// How many of the frames below this offset are in blocks.
pub spec fn owned_below(records: [u8], offset: Int) -> Int {
  opaque
  view(records).entries.sum(entry => overlap(entry.offset, owned(entry), 0, offset))
}

pub spec fn owned_between(records: [u8], from: Int, to: Int) -> Int {
  owned_below(records, to) - owned_below(records, from)
}

spec fn free_below(records: [u8], offset: Int) -> Int { offset - owned_below(records, offset) }

pub spec fn Ledger.is_unpinned(self, records: [u8], from: Int, to: Int) -> Bool {
  every block: Block {
    if @pins(records, block) { block.avoids(from, to) }
  }
}

// At least this many frames between two offsets are free, and none is pinned.
pub spec fn Ledger.can_clear(self, records: [u8], from: Int, to: Int, frames: Int) -> Bool {
  0 <= from <= to <= capacity(records)
    and to - from - owned_between(records, from, to) >= frames
    and @is_unpinned(records, from, to)
}

spec fn Ledger.is_candidate(self, records: [u8], stretch: Stretch, frames: Int) -> Bool {
  @can_clear(records, stretch.from, stretch.to, frames)
    and stretch.owned == owned_between(records, stretch.from, stretch.to)
}

// It has fewer frames in blocks than lie between these offsets, or as many and starts no higher.
spec fn Stretch.beats(self, records: [u8], from: Int, to: Int) -> Bool {
  other = owned_between(records, from, to)
  @owned < other or (@owned == other and @from <= from)
}

// The stretch is the cheapest that will do, or there's none and none will do.
pub spec fn Ledger.is_cheapest(self, records: [u8], best: Stretch?, frames: Int) -> Bool {
  (if best is some(stretch) { @is_candidate(records, stretch, frames) }) and every from: Size {
    every to: Size {
      if @can_clear(records, from, to, frames) {
        best is some(stretch) and stretch.beats(records, from, to)
      }
    }
  }
}

// The same, among the stretches that have a free frame below this offset.
spec fn Ledger.is_cheapest_below(
  self,
  records: [u8],
  best: Stretch?,
  frames: Int,
  offset: Int,
) -> Bool {
  opaque
  (if best is some(stretch) {
    @is_candidate(records, stretch, frames) and stretch.from <= offset
  })
    and every from: Size {
      every to: Size {
        if @can_clear(records, from, to, frames)
            and free_below(records, from) < free_below(records, offset) {
          best is some(stretch) and stretch.beats(records, from, to)
        }
      }
    }
}

// The search has the stretch from the hole before `first` to the hole before `last` in hand. It has
// no pinned block, and wouldn't do without its last hole.
spec fn Ledger.is_in_hand(self, records: [u8], first: Int, last: Int, frames: Int) -> Bool {
  all = view(records)
  0 <= @shape.rank(first) <= @shape.rank(last) < @shape.order.size
    and @is_unpinned(records, start(all.entry(first)), all.entry(last).offset)
    and free_below(records, start(all.entry(last))) - free_below(records, start(all.entry(first)))
      < frames
}

pub proof fn owned_grows(ledger: Ledger, records: [u8], from: Int, to: Int) {
  require ledger.is_valid(records)
  claim if 0 <= from <= to { 0 <= owned_between(records, from, to) <= to - from }

  if 0 <= from <= to {
    all = view(records)

    prove every j in 0..all.entries.size {
      every i in 0..j {
        overlap(
          all.entries[i].offset,
          owned(all.entries[i]),
          all.entries[j].offset,
          all.entries[j].offset + owned(all.entries[j]),
        ) == 0
      }
    } by {
      in_order(all, ledger.shape, i, j)
    }

    share_a_stretch(all.entries, entry => entry.offset, entry => owned(entry), from, to)
  }
}

proof fn owned_is_overlap(ledger: Ledger, records: [u8], from: Int, to: Int) {
  require ledger.is_valid(records), 0 <= from <= to
  claim owned_between(records, from, to)
    == view(records).entries.sum(entry => overlap(entry.offset, owned(entry), from, to))

  entries = view(records).entries
  prove every entry in entries {
    overlap(entry.offset, owned(entry), 0, to)
      == overlap(entry.offset, owned(entry), 0, from)
        + overlap(entry.offset, owned(entry), from, to)
  }
}

pub proof fn free_is_not_owned(ledger: Ledger, records: [u8], from: Int, to: Int) {
  require ledger.is_valid(records), ledger.is_free(records, from, to)
  claim owned_between(records, from, to) == 0

  all = view(records)
  owned_is_overlap(ledger, records, from, to)
  prove every slot in 0..all.entries.size {
    overlap(all.entries[slot].offset, owned(all.entries[slot]), from, to) == 0
  } by {
    laid_out(all, ledger.shape, slot)
    if ledger.shape.has_block(slot) {
      prove ledger.read_block(records, Slot(slot)).avoids(from, to)
    }
  }
}

pub proof fn block_is_owned(ledger: Ledger, records: [u8], block: Block, from: Int, to: Int) {
  require ledger.is_valid(records), ledger.holds(records, block)
  claim if block.offset <= from <= to <= block.end() {
    owned_between(records, from, to) == to - from
  }

  if block.offset <= from <= to <= block.end() { owned_grows(ledger, records, from, to) }
}

// So all the heap's free frames are in the stretch that covers it.
pub proof fn all_are_counted(ledger: Ledger, records: [u8]) {
  require ledger.is_valid(records)
  claim ledger.free_frames == capacity(records) - owned_between(records, 0, capacity(records))

  all = view(records)
  prove every slot in 0..all.entries.size {
    owned(all.entries[slot])
      == overlap(all.entries[slot].offset, owned(all.entries[slot]), 0, capacity(records))
  } by {
    in_bounds(all, ledger.shape, slot)
  }
}

pub proof fn widest_is_counted(ledger: Ledger, records: [u8]) {
  require ledger.is_valid(records)
  claim widest(records) <= ledger.free_frames

  frames = ledger.largest_hole(records)
  if frames > 0 and ledger.lowest_hole(records, frames) is some(from) {
    all_are_counted(ledger, records)
    free_is_not_owned(ledger, records, from, from + frames)
    owned_grows(ledger, records, 0, from)
    owned_grows(ledger, records, from + frames, capacity(records))
  }
}

// A record's hole is all free, and its block is all owned.
proof fn counts_at(ledger: Ledger, records: [u8], slot: Int) {
  require ledger.is_valid(records), ledger.shape.has(slot)

  spec entry = view(records).entry(slot)
  claim 0 <= start(entry) <= entry.offset <= entry.end() <= capacity(records) <= Size.largest()
  claim ledger.shape.rank(slot) < ledger.shape.order.size
  claim owned_between(records, start(entry), entry.offset) == 0
  claim owned_between(records, entry.offset, entry.end()) == entry.frames

  in_bounds(view(records), ledger.shape, slot)
  hole_is_free(ledger, records, slot)
  free_is_not_owned(ledger, records, start(entry), entry.offset)
  if slot != tree.end {
    block_is_owned(
      ledger,
      records,
      ledger.read_block(records, Slot(slot)),
      entry.offset,
      entry.end(),
    )
  }
}

proof fn comes_next(ledger: Ledger, records: [u8], slot: Int, next: Int) {
  require ledger.is_valid(records), ledger.shape.has(slot)
  require ledger.shape.rank(next) == ledger.shape.rank(slot) + 1
  claim start(view(records).entry(next)) == view(records).entry(slot).end()
  claim ledger.shape.rank(next) < ledger.shape.order.size

  laid_out(view(records), ledger.shape, slot)
}

// What the search's arithmetic relies on.
proof fn measures(ledger: Ledger, records: [u8], first: Int, last: Int, frames: Int) {
  require ledger.is_valid(records), ledger.is_in_hand(records, first, last, frames)

  spec all = view(records)
  spec from = start(all.entry(first))
  spec to = all.entry(last).offset
  spec owned = owned_between(records, from, to)
  claim tree.is_tree(records, ledger.shape)
  claim 0
    <= from
    <= from + owned
    <= to
    <= all.entry(last).end()
    <= capacity(records)
    <= Size.largest()
  claim if first == last {
    to - from - owned <= widest(records)
  } else {
    first != tree.end
      and ledger.shape.rank(first) < ledger.shape.rank(last)
      and all.entry(first).frames <= owned
  }

  counts_at(ledger, records, first)
  counts_at(ledger, records, last)
  in_order(all, ledger.shape, first, last)
  owned_grows(ledger, records, all.entry(first).end(), to)
  tree.no_hole_is_wider(records, ledger.shape, first)
}

proof fn search_starts(ledger: Ledger, records: [u8], first: Int, frames: Int) {
  spec all = view(records)

  require ledger.is_valid(records), ledger.shape.has(first), frames > 0
  require tree.ends_by(all, ledger.shape, ledger.shape.rank(first), 0)

  claim ledger.is_in_hand(records, first, first, frames)
  claim owned_between(records, start(all.entry(first)), all.entry(first).offset) == 0
  claim ledger.is_cheapest_below(records, none, frames, start(all.entry(first)))

  counts_at(ledger, records, first)
  laid_out(all, ledger.shape, first)
  hole_is_free(ledger, records, first)
  prove every from: Size { free_below(records, 0) <= free_below(records, from) } by {
    owned_grows(ledger, records, 0, from)
  }
}

// The stretch in hand will do. Any other that starts in its first hole has at least its blocks.
proof fn search_drops_first(
  ledger: Ledger,
  records: [u8],
  first: Int,
  last: Int,
  frames: Int,
  was: Stretch?,
  best: Stretch?,
  next: Int,
) {
  spec all = view(records)
  spec low = start(all.entry(first))
  spec high = all.entry(last).offset
  spec owned = owned_between(records, low, high)

  require ledger.is_valid(records), ledger.is_in_hand(records, first, last, frames)
  require ledger.is_cheapest_below(records, was, frames, low), high - low - owned >= frames
  require ledger.shape.rank(next) == ledger.shape.rank(first) + 1 <= ledger.shape.rank(last)
  require if was is some(lower) and lower.owned <= owned {
    best == was
  } else {
    best is some(found) and found.from == low and found.to == high and found.owned == owned
  }

  claim ledger.is_in_hand(records, next, last, frames)
  claim owned_between(records, start(all.entry(next)), high) == owned - all.entry(first).frames
  claim ledger.is_cheapest_below(records, best, frames, start(all.entry(next)))

  counts_at(ledger, records, first)
  counts_at(ledger, records, last)
  comes_next(ledger, records, first, next)
  in_order(all, ledger.shape, first, last)
  prove every from: Size {
    every to: Size {
      if ledger.can_clear(records, from, to, frames)
          and free_below(records, from) < free_below(records, start(all.entry(next))) {
        best is some(stretch) and stretch.beats(records, from, to)
      }
    }
  } by {
    owned_grows(ledger, records, all.entry(first).offset, from)
    owned_grows(ledger, records, from, all.entry(first).offset)
    owned_grows(ledger, records, to, start(all.entry(last)))
    owned_grows(ledger, records, start(all.entry(last)), to)
  }
}

// The stretch in hand won't do, and any other that starts in it would have to cross this pin.
proof fn search_passes_pin(
  ledger: Ledger,
  records: [u8],
  first: Int,
  last: Int,
  frames: Int,
  best: Stretch?,
  next: Int,
) {
  spec all = view(records)
  spec low = start(all.entry(first))
  spec high = all.entry(last).offset

  require ledger.is_valid(records), ledger.is_in_hand(records, first, last, frames), frames > 0
  require ledger.is_cheapest_below(records, best, frames, low)
  require high - low - owned_between(records, low, high) < frames
  require last != tree.end, all.entry(last).is_pinned
  require ledger.shape.rank(next) == ledger.shape.rank(last) + 1

  claim ledger.is_in_hand(records, next, next, frames)
  claim owned_between(records, start(all.entry(next)), all.entry(next).offset) == 0
  claim ledger.is_cheapest_below(records, best, frames, start(all.entry(next)))

  measures(ledger, records, first, last, frames)
  counts_at(ledger, records, last)
  counts_at(ledger, records, next)
  comes_next(ledger, records, last, next)
  hole_is_free(ledger, records, next)
  unfold ledger.is_cheapest_below(records, best, frames, low)
  pinned = ledger.read_block(records, Slot(last))
  prove ledger.pins(records, pinned)
  prove every from: Size {
    every to: Size {
      if ledger.can_clear(records, from, to, frames)
          and free_below(records, from) < free_below(records, start(all.entry(next))) {
        free_below(records, from) < free_below(records, low)
      }
    }
  } by {
    prove pinned.avoids(from, to)
    owned_grows(ledger, records, high, from)
    owned_grows(ledger, records, to, high)
  }
}

proof fn search_takes_last(
  ledger: Ledger,
  records: [u8],
  first: Int,
  last: Int,
  frames: Int,
  next: Int,
) {
  spec all = view(records)
  spec low = start(all.entry(first))
  spec high = all.entry(last).offset

  require ledger.is_valid(records), ledger.is_in_hand(records, first, last, frames)
  require high - low - owned_between(records, low, high) < frames, not all.entry(last).is_pinned
  require ledger.shape.rank(next) == ledger.shape.rank(last) + 1

  claim ledger.is_in_hand(records, first, next, frames)
  claim owned_between(records, high, all.entry(next).offset) == all.entry(last).frames

  counts_at(ledger, records, last)
  counts_at(ledger, records, next)
  comes_next(ledger, records, last, next)
  prove every block: Block {
    if ledger.pins(records, block) { block.avoids(low, all.entry(next).offset) }
  } by {
    in_order(all, ledger.shape, block.slot, last)
  }
}

// Too few frames are free from this offset on.
proof fn search_ends(ledger: Ledger, records: [u8], low: Int, frames: Int, best: Stretch?) {
  require ledger.is_valid(records), ledger.is_cheapest_below(records, best, frames, low)
  require capacity(records) - low - owned_between(records, low, capacity(records)) < frames
  claim ledger.is_cheapest(records, best, frames)

  prove every from: Size {
    every to: Size {
      if ledger.can_clear(records, from, to, frames) {
        free_below(records, from) < free_below(records, low)
      }
    }
  } by {
    owned_grows(ledger, records, to, capacity(records))
  }
}

// If the cheapest stretch began or ended in a block, it would be cheaper without that frame.
pub proof fn ends_are_free(ledger: Ledger, records: [u8], stretch: Stretch, frames: Int) {
  require ledger.is_valid(records), ledger.is_cheapest(records, stretch, frames), frames > 0

  spec from = stretch.from
  spec to = stretch.to
  claim from < to
  claim ledger.is_free(records, from, from + 1) and ledger.is_free(records, to - 1, to)

  prove every block: Block {
    if ledger.holds(records, block) { block.avoids(from, from + 1) }
  } by {
    block_is_owned(ledger, records, block, from, from + 1)
  }
}
