# Notes

## Open questions
- **What is a "suitable hole"?** SPEC.md doesn't say. Any one hole that holds all the pieces is. So
  is the space behind the first piece, once those that come next both in the list and in the heap
  are closed up. Otherwise a take that filled most of the heap could never be rejoined.
- **Should a short piece from elsewhere go into a take without moving the take?** Here it only does
  at the end. A bleep that just fits a hollow, or a jingle that just fits a trimmed start, has the
  whole take copied to a hole, or is refused with `:no_hole`. The bleep can be done in two calls
  (README.md). Filling the holes between and before the pieces would accept both, but would change
  where some results go.
- **Can one heap hold takes in different formats?** Here it can't: a heap has one frame size, and
  every position counts frames, so nobody can ask for part of one.
- **Should freed audio be erased?** Here it isn't, so that a cut takes the same time however long the
  stretch is. An off-the-record remark stays in memory until it's recorded over, and a new block may
  start out holding it.
- **Should a new heap take all of its memory at once?** Here it doesn't, so making one is instant,
  and frames that are never used cost nothing. But heaps that together exceed the machine's memory
  can all be made, and then the program runs out during a recording. Writing to every page in
  `AudioHeap.new` would move that to the start, and take time in proportion to the heap.
- **Is it all right that importers have to grant `Random`?** Two heaps that have had the same calls
  are alike in every byte, so only something from outside can tell their blocks apart. Here each heap
  draws a random id. Having callers name their heaps would need no grant, but a repeated name would
  let one heap's block free another's take.

## Rules that must always hold
1. The audio that I keep stays at the same offsets, with the same values, through every cut. A cut
   never copies any.
2. A cut gives back exactly the frames that I asked for, and I can record into them again.
3. A call that's refused, such as a cut whose records won't fit, changes nothing.
4. No frame belongs to two blocks, and a block that I've cut or released can't reach anyone's audio.
   Nor can a block reach any audio in another heap.
5. Rejoined pieces play in the order that I gave, with every sample intact, and no other block is
   disturbed.
6. Pieces that are already adjacent and in order are rejoined without copying, however full the heap
   is.

## Other rules
- A cut of no frames is allowed. Inside a block it's a split, and needs a spare record. At an edge it
  returns the whole block as one piece. Either way the old block is used up, as it is when one piece
  is consolidated alone.
- No block is empty, and consolidating no pieces is refused with `:bad_size`. Listing a piece twice
  is refused with `:repeated_block`.
- Any live blocks can be consolidated, even if they come from different takes.
- An allocation that has neither a hole nor a record is refused with `:no_hole`.
- If a block is stale and the positions are out of range too, `cut` says `:stale_block`, while
  `hollow`, `split` and the trims say `:out_of_range`.
- A heap has fewer than 2^32 blocks, and its region has at most 2^48 bytes. Its sizes are fixed when
  it's made.
