// Every test here takes a generated parameter. A plain test would be rerun with its records
// damaged, as if they were outside input, but they're private to the heap and no caller can supply
// them.
import random
import ./soundness { sound_slots }

// A shape holds nothing when a test runs, so any will do.
fn any_shape() -> ProofOnly<Shape> { proof_only(only_the_end(1)) }

fn new_records(blocks: Size) -> List<u8> {
  var records = List.filled((blocks + 1) * record.size, u8(0xaa))
  records[..record.size].fill(0)
  _ = reset(edit records, 0)
  records
}

// Compares the tree with a plain list of its slots, which leaves out the end.
fn expect_same(records: [u8], order: [Slot]) {
  expect sound_slots(records) == order
  with_end = order + [end]
  for i, slot in order { expect next(records, any_shape(), slot) == with_end[i + 1] }

  holes = with_end.map(slot => record.get(records, slot, :hole))
  expect widest_hole(records, any_shape()) == holes.max()
  for frames in [1, 10, 45, 49, 50] {
    expect first_fit(records, any_shape(), frames)
      == holes.find_where(hole => hole >= frames).map(i => with_end[i])
  }
}

// Inserts a record so that it becomes order[at].
fn insert_at(edit records: [u8], edit order: List<Slot>, slot: Slot, at: Int, side: Side) {
  var shape = any_shape()
  if side is :right and at > 0 {
    insert(edit records, edit shape, slot, :right, order[at - 1])
  } else {
    insert(edit records, edit shape, slot, :left, order.get(at) else end)
  }

  order.insert(at, slot)
}

test "the tree agrees with a list as it grows" (seed: u8) {
  var rng = random.new(seed), records = new_records(60), order = List<Slot>()
  var shape = any_shape()
  for slot in 1..=60 {
    record.set(edit records, Slot(slot), :hole, rng.below(50))
    insert_at(edit records, edit order, Slot(slot), rng.below(slot), Side.all[rng.below(2)])
    expect_same(records, order)
    set_hole(edit records, edit shape, order.get(rng.below(slot + 1)) else end, rng.below(50))
    expect_same(records, order)
  }
}

test "blocks that arrive in order make a shallow tree, where each frame can be found" (shift: u32) {
  var records = new_records(1023), shape = any_shape()
  base = each(0, Int(shift))

  // Counting from the base, block n has frames 3n and 3n + 1.
  for n in 1..=1023 {
    record.set(edit records, Slot(n), :offset, base + 3 * n)
    record.set(edit records, Slot(n), :frames, 2)
    record.set(edit records, Slot(n), :hole, 1)
    insert(edit records, edit shape, Slot(n), :left, end)
  }

  expect sound_slots(records).size == 1023
  expect record.subtree(records, end, :left).height == 10
  for n in 1..=1023 {
    for offset in 3 * n - 1..=3 * n + 1 {
      expect first_from(records, any_shape(), base + offset) == Slot(n)
    }
  }

  expect first_from(records, any_shape(), base + 3 * 1023 + 2) == end
}

test "the tree agrees with a list as records come and go" (seed: u8) {
  var rng = random.new(seed), records = new_records(60), order = List<Slot>()
  var shape = any_shape()
  var vacant = List.filled_by(60, i => Slot(i + 1))

  // The tree mostly grows, and then mostly shrinks.
  for step in 0..200 {
    if rng.below(200) >= step and vacant.pop() is some(slot) {
      record.set(edit records, slot, :hole, rng.below(50))
      insert_at(edit records, edit order, slot, rng.below(order.size + 1), Side.all[rng.below(2)])
    } else if not order.is_empty() {
      slot = order.remove(rng.below(order.size))
      remove(edit records, edit shape, slot)
      vacant.push(slot)
    }

    expect_same(records, order)
  }
}

test "removing the root again and again empties the tree" (shift: u8) {
  base = each(0, Int(shift))
  var records = new_records(100), order = List<Slot>()
  var shape = any_shape()
  for n in 1..=100 {
    record.set(edit records, Slot(n), :hole, (base + n) % 50)
    insert_at(edit records, edit order, Slot(n), order.size, :left)
  }

  while not order.is_empty() {
    root = record.child(records, end, :left)
    remove(edit records, edit shape, root)
    order.retain(slot => slot != root)
    expect_same(records, order)
  }
}
