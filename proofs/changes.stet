// Why each change leaves the ledger valid.
part of ledger

// The slot that the next new block will get.
spec fn Ledger.spare_slot(self) -> Int {
  if @vacant == tree.end { @block_count + 1 } else { @vacant }
}

spec fn without_last(spares: [Int]) -> [Int] { spares[..max(spares.size - 1, 0)] }

proof fn has_a_spare(ledger: Ledger, records: [u8]) {
  require ledger.is_valid(records), ledger.block_count < max_blocks(records)

  spec slot = ledger.spare_slot()
  claim view(records).has(slot)
    and not ledger.shape.has(slot)
    and view(records).entry(slot).serial == no_serial
}

proof fn chain_stays(before: View, was: Ledger, after: View, shape: Shape) {
  require is_chained(before, was.shape, was.spares, was.vacant)
  require after.entries.size == before.entries.size == was.shape.ranks.size
  require shape.order == was.shape.order,
    shape.ranks == was.shape.ranks,
    tree.keeps_spares(before, after, was.shape)
  claim is_chained(after, shape, was.spares, was.vacant)
}

proof fn chain_shrinks(before: View, was: Ledger, after: View, now: Ledger) {
  spec slot = was.spare_slot()

  require is_chained(before, was.shape, was.spares, was.vacant), before.has(slot)
  require after.entries.size == before.entries.size == before.links.size == now.shape.ranks.size
  require was.shape.order.size == was.block_count + 1, now.shape.order.size == was.block_count + 2
  require every other in 0..before.entries.size {
    now.shape.has(other) == (other == slot or was.shape.has(other))
  }

  require tree.keeps_spares(before, after, now.shape), now.spares == without_last(was.spares)
  require now.vacant == if was.vacant == tree.end { tree.end } else { before.parent(slot) }

  claim is_chained(after, now.shape, now.spares, now.vacant)
}

proof fn chain_grows(before: View, was: Ledger, after: View, now: Ledger, slot: Int) {
  require is_chained(before, was.shape, was.spares, was.vacant), was.shape.has_block(slot)
  require after.entries.size == before.entries.size == was.shape.ranks.size
  require now.shape.order.size == was.shape.order.size - 1
  require every other in 0..before.entries.size {
    now.shape.has(other) == (other != slot and was.shape.has(other))
  }

  require tree.keeps_spares(before, after, was.shape), now.spares == was.spares + [slot]
  require now.vacant == slot, after.parent(slot) == was.vacant
  claim is_chained(after, now.shape, now.spares, now.vacant)
}

spec fn Block.entry(self, hole: Int, is_pinned: Bool) -> Entry {
  Entry { offset: @offset, frames: @frames, hole, serial: @serial, is_pinned }
}

// The entries, once the hole before one of them starts at this offset.
spec fn with_hole_from(entries: [Entry], slot: Int, from: Int) -> [Entry] {
  require 0 <= slot < entries.size

  entries.with_item_at(slot, Entry { ..entries[slot], hole: entries[slot].offset - from })
}

spec fn can_change(before: View, was: Shape, after: View, shape: Shape) -> Bool {
  is_sound(before, was)
    and shape.is_indexed()
    and shape.ranks.size == was.ranks.size == after.entries.size
    and shape.rank(tree.end) == shape.order.size - 1 >= 0
}

proof fn release_lays_out(
  before: View,
  was: Shape,
  after: View,
  shape: Shape,
  slot: Int,
  next: Int,
) {
  require can_change(before, was, after, shape),
    was.has_block(slot),
    was.rank(next) == was.rank(slot) + 1
  require was.rank(slot) < was.order.size, shape.order == was.order.without(was.rank(slot))
  require every other in 0..was.ranks.size {
    shape.has(other) == (other != slot and was.has(other))
  }

  require after.entries
    == with_hole_from(before.entries, next, start(before.entry(slot)))
      .with_item_at(slot, Entry { ..before.entry(slot), serial: no_serial })
  claim is_sound(after, shape)

  laid_out(before, was, next)

  prove every rank in 0..shape.order.size { is_tiled_at(after, shape, rank) } by {
    tiled(before, was, rank + 1)
  }
}

proof fn resize_lays_out(
  before: View,
  was: Shape,
  after: View,
  shape: Shape,
  block: Block,
  next: Int,
) {
  spec from = start(before.entry(block.slot))

  require can_change(before, was, after, shape),
    was.has_block(block.slot),
    was.rank(next) == was.rank(block.slot) + 1
  require shape.order == was.order, shape.ranks == was.ranks
  require from <= block.offset, block.end() <= before.entry(next).offset
  require after.entries == with_hole_from(before.entries, next, block.end())
    .with_item_at(block.slot, block.entry(block.offset - from, before.entry(block.slot).is_pinned))

  claim is_sound(after, shape)

  prove every other in 0..after.entries.size { is_owned_at(after, shape, other) }
}

proof fn pinning_lays_out(before: View, after: View, shape: Shape, slot: Int, is_pinned: Bool) {
  require is_sound(before, shape), shape.has(slot)
  require after.entries
    == before.entries.with_item_at(slot, Entry { ..before.entry(slot), is_pinned })
  claim is_sound(after, shape)
}

// One slot has joined the tree, at this rank.
spec fn is_insertion(was: Shape, shape: Shape, slot: Int, at: Int) -> Bool {
  0 <= at < was.order.size
    and 0 <= slot < was.ranks.size
    and not was.has(slot)
    and shape.order == was.order[..at] + [slot] + was.order[at..]
    and every other in 0..was.ranks.size { shape.has(other) == (other == slot or was.has(other)) }
}

proof fn insertion_lays_out(
  before: View,
  was: Shape,
  after: View,
  shape: Shape,
  block: Block,
  next: Int,
) {
  spec from = start(before.entry(next))

  require can_change(before, was, after, shape),
    is_insertion(was, shape, block.slot, was.rank(next))
  require from <= block.offset, block.end() <= before.entry(next).offset
  require after.entries == with_hole_from(before.entries, next, block.end())
    .with_item_at(block.slot, block.entry(block.offset - from, false))

  claim is_sound(after, shape)

  prove every other in 0..after.entries.size { is_owned_at(after, shape, other) }

  prove every rank in 0..shape.order.size { is_tiled_at(after, shape, rank) } by {
    tiled(before, was, rank)
  }
}

proof fn division_lays_out(
  before: View,
  was: Shape,
  after: View,
  shape: Shape,
  first: Block,
  second: Block,
) {
  spec whole = before.entry(first.slot)

  require can_change(before, was, after, shape), was.has_block(first.slot)
  require is_insertion(was, shape, second.slot, was.rank(first.slot) + 1)
  require first.offset == whole.offset, first.end() <= second.offset, second.end() == whole.end()
  require after.entries
    == before.entries
      .with_item_at(first.slot, first.entry(whole.hole, whole.is_pinned))
      .with_item_at(second.slot, second.entry(second.offset - first.end(), whole.is_pinned))

  claim is_sound(after, shape)

  prove every rank in 0..shape.order.size { is_tiled_at(after, shape, rank) }
}
