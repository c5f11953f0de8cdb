// Steps in the proofs of the heap's claims.
part of splice

proof fn is_alone(heap: AudioHeap, block: Block) {
  require heap.ledger.holds(heap.records(), block)
  claim block.end() <= heap.capacity and heap.ledger.is_past(block)
  claim every other: Block {
    if heap.ledger.holds(heap.records(), other) {
      other == block or other.avoids(block.offset, block.end())
    }
  } by {
    ledger.are_apart(heap.ledger, heap.records(), other, block)
  }

  ledger.is_inside(heap.ledger, heap.records(), block)
}
