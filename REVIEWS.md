# Reviews

## 2027-01-07, at b02a336

**No bug found.** `20+30` is a block of 30 frames at offset 20.

### What I tried
All of it was from a separate program that added the package as README.md says.
- Three million random calls on 1,500 heaps, beside a new model, with stale blocks, repeated pieces,
  pins, full records and extreme integers. Every offset, sample, pin, move, cost, count and refusal
  agreed.
- Rejoining a million pieces in order, reversed and shuffled (under a second each), making room
  among a million blocks with a thousand pins, and sliding a 5.4 GB take down by one frame and then
  lengthening it. The samples that I had marked in the pieces and in every frame of the take were
  intact.
- Lengthening 1 to 64 takes in turn, by 10 ms at a time, until a two-hour heap refused one.
- Heap sizes at and just past each limit, and README.md's examples of cutting and lengthening.
- Copying a heap, forging or editing a block, and keeping its audio after releasing it. None of
  those compiles.

### For the owner to decide
The first four are as the tickets or NOTES.md say, but each could hurt a user.
1. **A long take can't grow by one frame, though plenty are free, and making room doesn't help.** In
   100 frames with `0+60` and `60+1`, lengthening the first by 1 is `:no_hole`, with 39 free. Making
   room for 61, as README.md advises, is `:no_hole` too, and making room for 1 moves nothing. So is
   lengthening `10+90`, with the 10 frames below it free. Two takes recorded side by side in a
   two-hour heap were stopped like this at 51 minutes each, with 17 minutes free. Should a take be
   able to slide down over its own frames, or have the block after it moved away?
2. **A take that's pinned for recording can't run long once a block lies straight after it.** In 100
   frames with `0+10` pinned and `10+5` unpinned, lengthening the first by 1 is `:pinned`, with 85
   free. A new block goes in the lowest hole, which is often just there. This is NOTES.md's first
   open question.
3. **A retake is refused as `:pinned` although the pinned piece needn't move.** With `0+40`, a
   pinned `50+40` and a retake at `90+10`, consolidating `[before, retake, after]` says that "a
   pinned block would have to move". README.md's two calls give `0+90`, and don't move it.
4. **Lengthening leaves a copy of the take in the free frames.** After `0+10` moved, the next
   allocation of 10 held all of its audio. So cutting a remark from the longer take and recording
   over it doesn't remove it from the heap.
5. **Filling a new heap doesn't take all of its memory,** as README.md said that it would. With
   200 MB of audio and a million records, the program grew by another 62 MB as blocks were made. So
   it could still run out during a recording. README.md now says so.

### What's called proved
- "No call panics, until a heap has made 2^56 blocks" said more than the claims do. They allow the
  `out_of_serials` panic at any count: a scratch copy that panics after 2^32 blocks passes
  `stet prove --thorough`. The committed code does have the limit of 2^56. README.md now says which
  part is proved.
- I found no such slip for the other rules.
