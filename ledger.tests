import ./soundness { sound_slots }

// No test could hold this much audio, but the ledger never sees any.
test "offsets can pass 32 bits" (extra: u32) {
  frames = 1 << 47
  from = (1 << 33) + each(0, Int(extra))
  var records = List.filled(records_size(2), u8(0))
  var ledger = Ledger.new(edit records, frames, 1)
  whole = ledger.allocate(edit records, frames)
  (before, after) = ledger.divide(edit records, whole, from, frames - 1)

  expect sound_slots(records) == [before.slot, after.slot]
  expect ledger.first_from(records, from - 1) == before
  expect ledger.first_from(records, from) == after
  expect ledger.largest_hole(records) == frames - 1 - from
  expect ledger.free_frames == ledger.largest_hole(records)
}

// All that a call could change in a Ledger, which can't be compared since it holds a shape.
pub fn counters(ledger: Ledger) -> [Int; 4] {
  [ledger.free_frames, ledger.block_count, ledger.vacant, ledger.last_serial]
}

// Leaves the ledger as if it had made and released this many blocks, which no test has time for.
pub fn age(edit ledger: Ledger, blocks_made: Size) { ledger.last_serial = blocks_made }
