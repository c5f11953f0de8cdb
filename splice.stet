// A heap for audio, whose blocks can be split, trimmed or hollowed out in place.
//
// The heap is one region of memory: all the frames, with nothing between them, and then the records
// of who owns them. Every position and length counts frames.

pub module

import clock
import ./ledger { Ledger, Stretch }
import ./record

part calls/cutting, calls/lengthening
part copying, terms
part proofs/splice, proofs/sliding

pub type Block = ledger.Block

// What's left of a block on each side of a cut. A side is none if the cut reached that edge.
pub data Pieces { before: Block?, after: Block? }

// A block that was used up by being moved, and the one that has its audio now.
pub data Move { original: Block, replacement: Block }

// Why a call was refused. A refused call changes nothing.
pub table Refusal | message: Str {
  bad_size        | "a size is too small or too large"
  stale_block     | "the block has been used up by an earlier call, or is another heap's"
  out_of_range    | "a position is out of range for the block"
  repeated_block  | "a piece is listed twice"
  no_hole         | "no hole is large enough"
  records_full    | "there's no room for another block's record"
  pinned          | "a pinned block would have to move"
}

Refusal is Shown {
  fn text(self) -> Text { @message }
}

// The most bytes that a List can hold.
const max_region_size = 1 << 48

// It's unique so that an assignment can't quietly copy hours of audio.
pub unique type AudioHeap {
  // In frames.
  pub readonly capacity: Size,
  // The bytes in a frame, which is one sample for each channel.
  pub readonly frame_size: Size,
  pub readonly max_blocks: Size,
  region: List<u8>,
  records_start: Size,
  ledger: Ledger,
}
  claim @capacity * @frame_size <= @records_start <= @region.size
  claim @frame_size > 0 and @ledger.is_valid(@region[@records_start..])
  claim ledger.capacity(@region[@records_start..]) == @capacity
  claim ledger.max_blocks(@region[@records_start..]) == @max_blocks
  claim every pub method except [audio] {
    @id() == (old self).id()
      and @capacity == old @capacity
      and @frame_size == old @frame_size
      and @max_blocks == old @max_blocks
  }
  // No call brings back a block that has been used up, or takes in another heap's.
  claim every pub method except [audio] {
    every block: Block {
      if (old self).refuses_for_good(block) { @refuses_for_good(block) }
    }
  }
  // Whatever a call does to a pinned block, the audio is still in the frames where it was.
  claim every pub method except [audio] {
    every block: Block {
      if (old self).has_pin(block) { @samples(block) == (old self).samples(block) }
    }
  }

// Makes a heap that holds `capacity` frames, in up to `max_blocks` blocks. Each piece that survives
// a cut is a block, and each block's record takes 64 bytes.
pub fn AudioHeap.new(capacity: Int, frame_size: Int, max_blocks: Int) -> AudioHeap fails Refusal
    uses Random {
  claim never panics
  claim succeeds
    == (capacity > 0
      and frame_size > 0
      and 0 < max_blocks < 1 << 32
      and capacity * frame_size + (max_blocks + 1) * 64 <= 1 << 48)
  claim if fails { fails :bad_size }
  claim if succeeds {
    last clock.random_id((1 << 63) - 1) returned id and result.id() == id
  }

  claim if succeeds {
    result.capacity == capacity
      and result.frame_size == frame_size
      and result.max_blocks == max_blocks
      and result.free_frames() == capacity
      and result.block_count() == 0
      and result.blocks_made() == 0
      and every block: Block { not result.is_live(block) }
  }

  if capacity < 1 or frame_size < 1 or max_blocks < 1 { fail :bad_size }
  records_size = ledger.records_size(u32.of(max_blocks) else fail :bad_size)
  audio_size = capacity.checked_mul(frame_size) else fail :bad_size
  if audio_size > max_region_size - records_size { fail :bad_size }

  records_start = audio_size.round_up(record.size)  // Keeps the records aligned.
  var region = List.filled(records_start + records_size, u8(0))
  owners = Ledger.new(edit region[records_start..], capacity, clock.random_id(Int.max_value()))
  AudioHeap { capacity, frame_size, max_blocks, region, records_start, ledger: owners }
}

pub fn AudioHeap.free_frames(self) -> Size { @ledger.free_frames }
pub fn AudioHeap.block_count(self) -> Size { @ledger.block_count }

// The most frames that are free in a row.
pub fn AudioHeap.largest_hole(self) -> Size {
  claim never panics
  claim result == ledger.widest(@records())

  @ledger.largest_hole(@records())
}

// So an allocation of any free frames in a row finds a hole.
pub proof fn free_frames_make_a_hole(heap: AudioHeap, from: Size, to: Int) {
  require heap.is_free(from, to), from < to
  claim heap.largest_hole() >= to - from

  ledger.is_within_widest(heap.ledger, heap.records(), from, to)
}

// Whether a block is one that this heap returned, and hasn't been used up.
pub fn AudioHeap.is_live(self, block: Block) -> Bool {
  claim never panics
  claim result == @ledger.holds(@records(), block)
  claim if result {
    block.end() <= @capacity and block.end() * @frame_size <= @records_start
  }

  proof ledger.is_inside(@ledger, @records(), block)
  @ledger.is_live(@records(), block)
}

// Returns the block that has the frame at this offset, or else the first one after it. To visit
// every block, start from 0, and go on from each one's end.
pub fn AudioHeap.block_from(self, offset: Int) -> Block? {
  claim never panics
  claim terminates
  claim if result is some(found) { @is_live(found) and found.end() > offset }
  claim every block: Block {
    if @is_live(block) and block.end() > offset {
      result is some(found) and found.offset <= block.offset
    }
  }

  @ledger.first_from(@records(), offset)
}

// Returns a block's own bytes, to read or to record into.
pub fn AudioHeap.audio(self, block: Block) -> edit [u8] fails Refusal {
  if not @is_live(block) { fail :stale_block }
  @region[block.offset * @frame_size..block.end() * @frame_size]
}

// Keeps a block's audio where it is until it's unpinned. The block isn't used up, and any pieces
// that are cut from it are pinned too. Pins aren't counted, so one `unpin` undoes any number of
// these.
pub fn AudioHeap.pin(edit self, block: Block) fails Refusal {
  claim never allocates
  claim never panics
  claim @has_same_audio(old self)
  claim fails == not (old self).is_live(block)
  claim if fails { identical(self, old self) and fails :stale_block }
  claim if succeeds { @has_set_pin(old self, block, true) }

  if not @is_live(block) { fail :stale_block }
  @ledger.set_pinned(edit @region[@records_start..], block, true)
}

pub fn AudioHeap.unpin(edit self, block: Block) fails Refusal {
  claim never allocates
  claim never panics
  claim @has_same_audio(old self)
  claim fails == not (old self).is_live(block)
  claim if fails { identical(self, old self) and fails :stale_block }
  claim if succeeds { @has_set_pin(old self, block, false) }

  if not @is_live(block) { fail :stale_block }
  @ledger.set_pinned(edit @region[@records_start..], block, false)
}

pub fn AudioHeap.is_pinned(self, block: Block) -> Bool fails Refusal {
  claim never panics
  claim if @is_live(block) { succeeds and result == @has_pin(block) } else { fails :stale_block }

  if not @is_live(block) { fail :stale_block }
  @ledger.is_pinned(@records(), block)
}

// Makes a block at the start of the lowest hole that's large enough. Its frames aren't cleared, so
// they may still hold audio that was freed.
pub fn AudioHeap.allocate(edit self, frames: Int) -> Block fails Refusal {
  claim never allocates
  claim never panics except [ledger.out_of_serials]
  claim before ledger.out_of_serials() { not (old self).can_make(1) }
  claim terminates
  claim @has_same_audio(old self)
  claim succeeds
    == (0 < frames <= (old self).largest_hole() and (old self).block_count() < @max_blocks)
  claim if fails { identical(self, old self) }
  claim if frames < 1 {
    fails :bad_size
  } else if frames > (old self).largest_hole() {
    fails :no_hole
  } else {
    succeeds or fails :records_full
  }

  claim if succeeds {
    result.frames == frames
      and (old self).is_lowest_free(result.offset, frames)
      and @has_replaced(old self, [], [result])
      and @free_frames() == (old self).free_frames() - frames
  }

  if frames < 1 { fail :bad_size }
  if frames > @largest_hole() { fail :no_hole }
  if @block_count() >= @max_blocks { fail :records_full }
  @ledger.allocate(edit @region[@records_start..], frames)
}

// Frees a whole block.
pub fn AudioHeap.release(edit self, block: Block) fails Refusal {
  claim never allocates
  claim never panics
  claim terminates
  claim @has_same_audio(old self)
  claim fails == not (old self).is_live(block)
  claim if fails { identical(self, old self) }
  claim if fails { fails :stale_block }
  claim if succeeds {
    @has_replaced(old self, [block], []) and @has_freed(old self, block.offset, block.end())
  }

  if not @is_live(block) { fail :stale_block }
  proof is_alone(self, block)
  @ledger.release(edit @region[@records_start..], block)
}

// Replaces the pieces with one block that has their audio, in the order given. It never needs a
// spare record.
//
// The block starts where the first piece does if, laid end to end from there, each piece would
// cover only free frames, its own, or those of pieces listed before it. A piece that's already in
// its place isn't copied. Otherwise they're all copied to the lowest hole that holds them. It's
// refused if that would move a pinned piece, and the block is pinned if any piece was.
pub fn AudioHeap.consolidate(edit self, pieces: [Block]) -> Block fails Refusal {
  spec total = pieces.sum(piece => piece.frames)
  claim never allocates
  claim never panics except [ledger.out_of_serials]
  claim before ledger.out_of_serials() { not (old self).can_make(1) }
  claim terminates
  claim if fails { identical(self, old self) }
  claim if pieces.is_empty() {
    fails :bad_size
  } else if any piece in pieces { not (old self).is_live(piece) } {
    fails :stale_block
  } else if not ledger.are_distinct(pieces) {
    fails :repeated_block
  } else if (old self).fits_in_place(pieces) {
    if (old self).keeps_pins_at(pieces, pieces[0].offset) {
      succeeds and result.offset == pieces[0].offset
    } else {
      fails :pinned
    }
  } else if (old self).has_any_pin(pieces) {
    fails :pinned
  } else if total > (old self).largest_hole() {
    fails :no_hole
  } else {
    succeeds and (old self).is_lowest_free(result.offset, total)
  }

  // Pieces that are already adjacent and in order are rejoined without copying.
  claim if (old self).can_merge(pieces) {
    succeeds and result.offset == pieces[0].offset and @has_same_audio(old self)
  }

  claim if (old self).can_merge(pieces) { gather never called }
  claim if succeeds {
    result.frames == total
      and @samples(result) == pieces.flat_map(piece => (old self).samples(piece))
      and @has_replaced(old self, pieces, [result])
      and @free_frames() == (old self).free_frames()
  }

  // No other block is disturbed.
  claim every block: Block {
    if (old self).is_live(block) and not pieces.has(block) {
      @samples(block) == (old self).samples(block)
    }
  }

  if pieces.is_empty() { fail :bad_size }
  if not pieces.all(piece => @is_live(piece)) { fail :stale_block }
  prove every piece in pieces { @ledger.is_past(piece) } by { is_alone(self, piece) }

  if are_adjacent(pieces) {
    proof {
      lie_end_to_end(self, pieces)
      lie_in_place(pieces)
      fit_if_laid(self, pieces)
      ledger.pieces_fit(@ledger, @records(), pieces)
    }

    frames = count_frames(pieces)
    return @ledger.join(edit @region[@records_start..], pieces, pieces[0].offset, frames)
  }

  if @ledger.has_repeat(edit @region[@records_start..], pieces) { fail :repeated_block }
  prove identical(self, old self)
  proof {
    ledger.pieces_fit(@ledger, @records(), pieces)
    fit_if_laid(self, pieces)
  }

  frames = count_frames(pieces)
  offset = if @ledger.fits_in_place(@records(), pieces, frames) {
    pieces[0].offset
  } else {
    @ledger.lowest_hole(@records(), frames) else {
      // No hole would help a piece that's pinned.
      fail if @ledger.is_any_pinned(@records(), pieces) { :pinned } else { :no_hole }
    }
  }

  if @ledger.would_move_a_pin(@records(), pieces, offset) { fail :pinned }

  proof if offset != pieces[0].offset { is_lowest_in_heap(self, offset, frames) }
  prove @ledger.is_free_but_for(@records(), pieces, offset, offset + frames)
  prove every i in 0..pieces.size { ledger.total_frames(pieces[..i]) <= frames }
  prove ledger.can_gather(pieces, offset)
  gather(edit @region[..@records_start], @frame_size, pieces, offset)
  prove @region[@records_start..] == old @region[@records_start..]
  @ledger.join(edit @region[@records_start..], pieces, offset, frames)
}

// Makes a hole of at least this many frames, if there isn't one, and returns the blocks that it
// moved in order of offset. It never needs a spare record.
//
// It picks a stretch from one hole to another that has enough free frames and no pinned block, and
// slides that stretch's blocks down to its start. It picks the one with the fewest frames to copy,
// and the lowest on a tie.
pub fn AudioHeap.make_room(edit self, frames: Int) -> List<Move> fails Refusal {
  claim never panics except [ledger.out_of_serials]
  claim before ledger.out_of_serials() { not (old self).can_make(AudioHeap.slide.calls.size + 1) }
  claim terminates
  claim if fails { identical(self, old self) }
  claim if fails refusal { (old self).is_true_of_room(refusal, frames) }
  claim if succeeds { 0 < frames <= @largest_hole() }
  claim if 0 < frames <= (old self).largest_hole() {
    succeeds and result.is_empty() and identical(self, old self)
  }

  claim if (old self).cost_of_room(frames) returns cost {
    succeeds and cost == result.sum(move => move.original.frames)
  } else {
    fails
  }

  claim if (old self).stretch_to_clear(frames) returns some(stretch) {
    succeeds
      and (old self).is_cheapest(stretch, frames)
      and (old self).lays_out(result, stretch.from, stretch.to)
  }

  claim if succeeds { @has_lost_nothing(old self, result) }

  // No pinned block is moved.
  claim every block: Block { @has_pin(block) == (old self).has_pin(block) }

  stretch = @stretch_to_clear(frames) else return []
  var moves = List<Move>(), to = stretch.from
  proof clearing_starts(self, stretch, frames)
  spec var reached = stretch.from + 1
  while @block_from(to) is some(original) and original.offset < stretch.to {
    // The blocks that it has passed lie end to end below `to`, and nothing has been lost.
    invariant @is_clearing(old self, stretch, moves, to, reached)
    invariant AudioHeap.slide.calls.size == moves.size
    decreases stretch.to - reached

    // The block is inside the stretch, so it isn't pinned, and only free frames lie below it.
    proof can_slide(old self, self, stretch, frames, moves, to, reached, original)
    spec (before, earlier_moves) = (self, moves)
    moves.push(Move { original, replacement: @slide(original, to) })
    proof clearing_goes_on(
      old self,
      before,
      self,
      stretch,
      frames,
      earlier_moves,
      to,
      reached,
      moves[moves.size - 1],
    )
    to += original.frames
    spec reached = original.end()
  }

  proof clearing_ends(old self, self, stretch, frames, moves, to, reached)
  moves
}

// How many frames `make_room` would copy. It's refused just when that would be.
pub fn AudioHeap.cost_of_room(self, frames: Int) -> Size fails Refusal {
  claim never allocates
  claim never panics
  claim terminates
  claim if fails refusal { @is_true_of_room(refusal, frames) }

  @stretch_to_clear(frames)?.owned else 0
}

// The stretch whose blocks have to slide down to make room, or none if there's room already.
fn AudioHeap.stretch_to_clear(self, frames: Int) -> Stretch? fails Refusal {
  claim never panics
  claim terminates
  claim if fails refusal { @is_true_of_room(refusal, frames) }
  claim if succeeds {
    0 < frames <= @free_frames()
      and if result is some(stretch) {
        frames > @largest_hole() and @is_cheapest(stretch, frames)
      } else {
        frames <= @largest_hole()
      }
  }

  proof {
    ledger.widest_is_counted(@ledger, @records())
    ledger.all_are_counted(@ledger, @records())
  }

  if frames < 1 { fail :bad_size }
  if frames > @free_frames() { fail :no_hole }
  if frames <= @largest_hole() { return none }
  @ledger.cheapest_stretch(@records(), frames) else fail :pinned
}

fn count_frames(pieces: [Block]) -> Size {
  proved require ledger.total_frames(pieces) <= Size.largest()
  claim never panics
  claim result == ledger.total_frames(pieces)

  pieces.sum(piece => piece.frames)
}

fn are_adjacent(pieces: [Block]) -> Bool {
  claim never panics
  claim result == is_one_run(pieces)

  for i in 1..pieces.size {
    if pieces[i].offset != pieces[i - 1].end() { return false }
  }

  true
}

fn AudioHeap.records(self) -> [u8] { @region[@records_start..] }

// The claims above are written in terms of these definitions.

// If the pieces are laid end to end from this offset, each pinned one is where it already was.
internal spec fn AudioHeap.keeps_pins_at(self, pieces: [Block], offset: Int) -> Bool {
  every i in 0..pieces.size {
    if @has_pin(pieces[i]) {
      pieces[i].offset == offset + ledger.total_frames(pieces[..i])
    }
  }
}

// What a refusal says about making room is true. No two of these can be true at once.
spec fn AudioHeap.is_true_of_room(self, refusal: Refusal, frames: Int) -> Bool {
  match refusal {
    :bad_size => frames < 1
    :no_hole => frames > @free_frames() >= @largest_hole()
    :pinned => @largest_hole() < frames <= @free_frames()
      and @is_cheapest(none, frames)
      and any block: Block { @has_pin(block) }
    else => false
  }
}

// Of all the runs of frames that have this many free and none pinned, it has the fewest in blocks,
// and starts lowest on a tie. If it's none, there's no such run.
spec fn AudioHeap.is_cheapest(self, stretch: Stretch?, frames: Int) -> Bool {
  @ledger.is_cheapest(@records(), stretch, frames)
}

// The moves take just the blocks between two offsets, in order, and lay them end to end from the
// first. Each goes somewhere lower.
spec fn AudioHeap.lays_out(self, moves: [Move], from: Int, to: Int) -> Bool {
  (every block: Block {
    if @is_live(block) and not block.avoids(from, to) {
      any move in moves { move.original == block }
    }
  })
    and (every move in moves {
      from <= move.replacement.offset < move.original.offset and move.original.end() <= to
    })
    and (if moves.size > 0 { moves[0].replacement.offset == from })
    and every i in 1..moves.size {
      moves[i - 1].original.end() <= moves[i].original.offset
        and moves[i - 1].replacement.end() == moves[i].replacement.offset
    }
}

// Each block that was live is reported with a new one that has its audio, or else is as it was.
spec fn AudioHeap.has_lost_nothing(self, earlier: AudioHeap, moves: [Move]) -> Bool {
  @block_count() == earlier.block_count()
    and @free_frames() == earlier.free_frames()
    and @blocks_made() == earlier.blocks_made() + moves.size
    and (every move in moves {
      earlier.is_live(move.original)
        and @refuses_for_good(move.original)
        and @is_live(move.replacement)
        and not earlier.ledger.is_past(move.replacement)
        and move.replacement.frames == move.original.frames
        and @samples(move.replacement) == earlier.samples(move.original)
    })
    and (every block: Block {
      if earlier.is_live(block) and not (any move in moves { move.original == block }) {
        @is_live(block) and @samples(block) == earlier.samples(block)
      }
    })
    and every block: Block {
      if @is_live(block) {
        earlier.is_live(block) or any move in moves { move.replacement == block }
      }
    }
}

// The pieces are live, and each starts where the one before it ends.
spec fn AudioHeap.can_merge(self, pieces: [Block]) -> Bool {
  pieces.size > 0 and (every piece in pieces { @is_live(piece) }) and is_one_run(pieces)
}

spec fn is_one_run(pieces: [Block]) -> Bool {
  every i in 1..pieces.size {
    pieces[i].offset == pieces[i - 1].offset + pieces[i - 1].frames
  }
}

// There's at least one piece, they're all live, and none is listed twice.
internal spec fn AudioHeap.are_pieces(self, pieces: [Block]) -> Bool {
  pieces.size > 0 and (every piece in pieces { @is_live(piece) }) and ledger.are_distinct(pieces)
}

// If the pieces are laid end to end from where the first one is, each covers only free frames, its
// own, and those of the pieces listed before it.
spec fn AudioHeap.fits_in_place(self, pieces: [Block]) -> Bool {
  every i in 0..pieces.size {
    @is_free_but_for(pieces[..i + 1], end_of_first(pieces, i), end_of_first(pieces, i + 1))
  }
}

// Where this many of the pieces end, if they're laid end to end from where the first one is.
spec fn end_of_first(pieces: [Block], count: Int) -> Int {
  require 0 <= count <= pieces.size, pieces.size > 0

  pieces[0].offset + ledger.total_frames(pieces[..count])
}

// The pieces are in order, with no other block among them.
internal spec fn AudioHeap.can_close_up(self, pieces: [Block]) -> Bool {
  every i in 1..pieces.size { @is_free(pieces[i - 1].end(), pieces[i].offset) }
}
