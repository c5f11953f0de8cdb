// Checks the whole tree, without using any of its own walks.
import ./record { Slot, Subtree }

// Expects that links, balance and summaries are right, and returns the blocks' slots in order.
pub fn sound_slots(records: [u8]) -> List<Slot> {
  var slots = List<Slot>()
  visit(records, 0, record.subtree(records, 0, :left), edit slots)
  expect record.subtree(records, 0, :right) == Subtree { top: 0, height: 0, widest: 0 }
  slots
}

fn visit(records: [u8], parent: Slot, subtree: Subtree, edit slots: List<Slot>) {
  if subtree.top == 0 {
    expect subtree.height == 0 and subtree.widest == 0
    return
  }

  left = record.subtree(records, subtree.top, :left)
  right = record.subtree(records, subtree.top, :right)
  hole = record.get(records, subtree.top, :hole)
  expect record.parent(records, subtree.top) == parent
  expect (Int(left.height) - Int(right.height)).abs() <= 1
  expect subtree.height == 1 + max(left.height, right.height)
  expect subtree.widest == max(hole, max(left.widest, right.widest))

  visit(records, subtree.top, left, edit slots)
  slots.push(subtree.top)
  visit(records, subtree.top, right, edit slots)
}
