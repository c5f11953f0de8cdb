# Notes

## Rules that must always hold
1. A cut never copies audio, so what I keep stays at the same offsets, with the same values. Nor is
   any copied to lengthen a block where it is, however long it is, or to rejoin pieces that are
   already adjacent and in order, which works however full the heap is.
2. Rejoining, lengthening and making room keep every sample intact, and disturb no other block.
   Rejoined pieces play in the order that I gave, a lengthened block begins with all of the old one,
   and after making room every block is either live where it was or reported with its replacement.
3. Every frame is accounted for. A cut gives back exactly the frames that I asked for, and I can
   record into them again. Lengthening takes just the number added, and needs no spare record.
   Making room leaves the counts of blocks and of free frames the same.
4. A call that's refused, such as a cut whose records won't fit, changes nothing, pins included.
5. No frame belongs to two blocks, and a block that's been cut, lengthened, moved or released can't
   reach anyone's audio. Nor can a block reach any audio in another heap.
6. While a block is pinned, no call of any kind moves its audio.

## Other rules
- A cut of no frames is allowed. Inside a block it's a split, and needs a spare record. At an edge
  it returns the whole block as one piece. Either way the old block is used up, as it is when one
  piece is consolidated alone.
- No block is empty, so allocating fewer than one frame is refused with `:bad_size`.
- Any live blocks can be consolidated, even if they come from different takes.
- An allocation that has neither a hole nor a record is refused with `:no_hole`.
- If a block is stale and the positions are out of range too, `cut` says `:stale_block`, while
  `hollow`, `split` and the trims say `:out_of_range`.
- A heap has fewer than 2^32 blocks, and its region has at most 2^48 bytes. Its sizes are fixed when
  it's made.
- A heap has one frame size, so takes in different formats need different heaps.
- Freed audio isn't erased, and nor is what a move leaves behind. It stays until it's recorded over.
- Pinning, unpinning and asking about a pin refuse a block that isn't live with `:stale_block`.
- Making room frees no record and holds no hole for its caller, so an allocation after it can still
  be refused with `:records_full`.
