# Notes

## Open questions
- **Should a jingle go into a take's trimmed start?** The ticket "Refusals that are needless"
  replaces what was settled about "bleeps and jingles", but its rule only ever starts a result where
  the first piece is, or in a hole. So with a take at `10+80` and a jingle at `90+10` in 100 frames,
  `[jingle, take]` is refused with `:no_hole`, or `:pinned` if the take is pinned, although `0+90`
  would move only the jingle. For now it's refused, as the rule says.

## Rules that must always hold
1. The audio that I keep stays at the same offsets, with the same values, through every cut. A cut
   never copies any.
2. A cut gives back exactly the frames that I asked for, and I can record into them again.
3. A call that's refused, such as a cut whose records won't fit, changes nothing, pins included.
4. No frame belongs to two blocks, and a block that's been cut, lengthened, moved or released can't
   reach anyone's audio. Nor can a block reach any audio in another heap.
5. Rejoined pieces play in the order that I gave, with every sample intact, and no other block is
   disturbed.
6. Pieces that are already adjacent and in order are rejoined without copying, however full the heap
   is.
7. While a block is pinned, no call of any kind moves its audio.
8. Making room loses nothing: every block is either live where it was or reported with its
   replacement, and has every sample intact. The counts of blocks and of free frames stay the same.
9. A lengthened block begins with every sample that the old one had, and no other block is
   disturbed. It needs no spare record, and the count of free frames falls by just the number added.
10. A block that's lengthened where it is has no audio copied, however long it is.

## Other rules
- A cut of no frames is allowed. Inside a block it's a split, and needs a spare record. At an edge
  it returns the whole block as one piece. Either way the old block is used up, as it is when one
  piece is consolidated alone.
- No block is empty, and consolidating no pieces is refused with `:bad_size`. Listing a piece twice
  is refused with `:repeated_block`.
- Any live blocks can be consolidated, even if they come from different takes.
- An allocation that has neither a hole nor a record is refused with `:no_hole`.
- If a block is stale and the positions are out of range too, `cut` says `:stale_block`, while
  `hollow`, `split` and the trims say `:out_of_range`.
- A heap has fewer than 2^32 blocks, and its region has at most 2^48 bytes. Its sizes are fixed when
  it's made.
- A heap has one frame size, so takes in different formats need different heaps.
- Freed audio isn't erased, and nor is what a move leaves behind. It stays until it's recorded over.
- Pinning, unpinning and asking about a pin refuse a block that isn't live with `:stale_block`.
- A consolidation that lists a stale or repeated piece is refused for that, ahead of `:pinned`.
- Making room frees no record and holds no hole for its caller, so an allocation after it can still
  be refused with `:records_full`.
- A lengthened block is pinned just if the old one was.
