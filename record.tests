test "each part of a record keeps its own value" (
  values: [Size; 4],
  above: Slot,
  left: Subtree,
  right: Subtree,
  pinned: Bool,
) {
  var records = List.filled(3 * size, u8(0))
  for field in Field.all { set(edit records, 1, field, values[Int(field)]) }
  set_parent(edit records, 1, above)
  set_subtree(edit records, 1, :left, left)
  set_subtree(edit records, 1, :right, right)
  set_pinned(edit records, 1, pinned)
  expect not replace_mark(edit records, 1, true)

  expect Field.all.all(field => get(records, 1, field) == values[Int(field)])
  expect parent(records, 1) == above and is_pinned(records, 1) == pinned
  expect subtree(records, 1, :left) == left and subtree(records, 1, :right) == right
  expect replace_mark(edit records, 1, false)
  expect records[..size].all(byte => byte == 0) and records[2 * size..].all(byte => byte == 0)
}
