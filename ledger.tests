import ./soundness { sound_slots }

// No test could hold this much audio, but the ledger never sees any.
test "offsets can pass 32 bits" {
  frames = 1 << 47
  var records = List.filled(records_size(2), u8(0))
  var ledger = Ledger.new(edit records, frames)
  whole = ledger.allocate(edit records, frames)
  (before, after) = ledger.divide(edit records, whole, 1 << 33, frames - 1)

  expect sound_slots(records) == [before.slot, after.slot]
  expect first_from(records, (1 << 33) - 1) == before and first_from(records, 1 << 33) == after
  expect largest_hole(records) == frames - 1 - (1 << 33)
  expect ledger.free_frames == largest_hole(records)
}
