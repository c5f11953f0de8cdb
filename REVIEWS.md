# Reviews

## 2027-01-07, at b02a336

**No bug found.** `20+30` is a block of 30 frames at offset 20.

### What I tried
All of it was from a separate program that added the package as README.md says.
- Three million random calls on 1,500 heaps, beside a new model, with stale blocks, repeated pieces,
  pins, full records and extreme integers. Every offset, sample, pin, move, cost, count and refusal
  agreed.
- Rejoining a million pieces in order, reversed and shuffled (under a second each), making room
  among a million blocks with a thousand pins, and sliding a 5.4 GB take down by one frame and then
  lengthening it. The samples that I had marked in the pieces and in every frame of the take were
  intact.
- Lengthening 1 to 64 takes in turn, by 10 ms at a time, until a two-hour heap refused one.
- Heap sizes at and just past each limit, and README.md's examples of cutting and lengthening.
- Copying a heap, forging or editing a block, and keeping its audio after releasing it. None of
  those compiles.

### For the owner to decide
The first four are as the tickets or NOTES.md say, but each could hurt a user.
1. **A long take can't grow by one frame, though plenty are free, and making room doesn't help.** In
   100 frames with `0+60` and `60+1`, lengthening the first by 1 is `:no_hole`, with 39 free. Making
   room for 61, as README.md advises, is `:no_hole` too, and making room for 1 moves nothing. So is
   lengthening `10+90`, with the 10 frames below it free. Two takes recorded side by side in a
   two-hour heap were stopped like this at 51 minutes each, with 17 minutes free. Should a take be
   able to slide down over its own frames, or have the block after it moved away?
2. **A take that's pinned for recording can't run long once a block lies straight after it.** In 100
   frames with `0+10` pinned and `10+5` unpinned, lengthening the first by 1 is `:pinned`, with 85
   free. A new block goes in the lowest hole, which is often just there. This is NOTES.md's first
   open question.
3. **A retake is refused as `:pinned` although the pinned piece needn't move.** With `0+40`, a
   pinned `50+40` and a retake at `90+10`, consolidating `[before, retake, after]` says that "a
   pinned block would have to move". README.md's two calls give `0+90`, and don't move it.
4. **Lengthening leaves a copy of the take in the free frames.** After `0+10` moved, the next
   allocation of 10 held all of its audio. So cutting a remark from the longer take and recording
   over it doesn't remove it from the heap.
5. **Filling a new heap doesn't take all of its memory,** as README.md said that it would. With
   200 MB of audio and a million records, the program grew by another 62 MB as blocks were made. So
   it could still run out during a recording. README.md now says so.

### What's called proved
- "No call panics, until a heap has made 2^56 blocks" said more than the claims do. They allow the
  `out_of_serials` panic at any count: a scratch copy that panics after 2^32 blocks passes
  `stet prove --thorough`. The committed code does have the limit of 2^56. README.md now says which
  part is proved.
- I found no such slip for the other rules.

## 2027-01-07, at 460b377

**No bug found.** The code is the same as in the review above, so I looked where that didn't.

### What I tried
- Four cores sharing one heap through a locked port, for a million random calls, with 378,000 blocks
  moved by making room. After each call, every take had its audio and the free frames added up.
- 21,000 overlapping slides, by consolidating and by making room, over gaps of 1 to 69 frames and
  with frames of 1 to 192 bytes. Every byte was right, and the next block was untouched.
- Making, filling and dropping 3,000 heaps in turn. Each began empty and refused the earlier heaps'
  blocks, and their memory was given back.
- Holding a block's audio across a trim or a move, releasing it in the expression that writes to it,
  copying a heap through `Frozen`, and saving a block as JSON. None of those compiles.
- Heaps too large for the machine, inside `tasks.isolated`. The failure can be caught.
- The demo, the benchmark, `stet release`, and `stet prove deps` in a program that imports the
  package. All of them work.

### For the owner to decide
None of these breaks a rule of the tickets or README.md, but each could hurt a user.
1. **A block that's on air can't be played while another is moved.** A call that moves audio holds
   the whole heap until it's done, pinned blocks included. One core read a pinned block while
   another made room, which slid a 90-minute take of 24-bit stereo. The reader waited 250 ms, in
   each of three runs, so playout with a shorter buffer would drop out. README.md doesn't warn of it.
2. **Making room can take away the frames that a pinned recording was going to grow into.** In 100
   frames with `0+10` pinned and `40+10`, making room for 60 slides the second to `10+10`.
   Lengthening the first by 1 is then `:pinned`, with 80 free, though it had 30 to grow into. This
   is another way into the second item of the review above.
3. **Rejoining after every cut is over 200 times slower than rejoining once.** Each rejoining
   slides all the audio after the cut. Taking 1,000 half-second pauses out of an hour of 24-bit
   stereo took 49 s that way, and 0.2 s with one consolidation at the end. Joining 1,000 pieces two
   at a time took 16 s from the last one back, and 0.06 s from the first one on. README.md could
   advise one call.
4. **A pin is easy to lose, and a forgotten one is costly.** If playout and a recorder both pin a
   block and one of them unpins it, making room moves it. And with only `50+1` pinned in 100 frames,
   making room for 51 is `:pinned`, with 99 free. Every piece of a pinned take keeps the pin.
5. **README.md's way to survive a heap that's too large needs twice the memory.** A heap can't be
   returned from `tasks.isolated`, and handing it out through a shared port copies it. With
   `STET_MEMORY` at 1 GB, a 400 MB heap got out, but a 600 MB one ran out of memory.
6. **Audio can't be copied straight from one block to another,** as for a jingle that's used twice.
   `heap.audio(b).copy_from(heap.audio(a))` doesn't compile, so the caller needs a buffer of its own.
