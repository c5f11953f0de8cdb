// A heap for audio, whose blocks can be split, trimmed or hollowed out in place.
//
// The heap is one region of memory: all the frames, with nothing between them, and then the records
// of who owns them. Every position and length counts frames.
//
// This file makes a heap, looks into it, and allocates, releases and pins its blocks. The other
// calls are in calls/, with a file for each subject. The words that claims use are at the foot of
// the call's own file, or in terms.stet if they're shared. Only copying.stet copies any audio.

pub module

import clock
import ./ledger { Ledger, Stretch }
import ./record

part calls/cutting, calls/consolidating, calls/lengthening, calls/making_room
part copying, terms
part proofs/splice, proofs/sliding

pub type Block = ledger.Block

// What's left of a block on each side of a cut. A side is none if the cut reached that edge.
pub data Pieces { before: Block?, after: Block? }

// A block that was used up by being moved, and the one that has its audio now.
pub data Move { original: Block, replacement: Block }

// Why a call was refused. A refused call changes nothing.
pub table Refusal | message: Str {
  bad_size        | "a size is too small or too large"
  stale_block     | "the block has been used up by an earlier call, or is another heap's"
  out_of_range    | "a position is out of range for the block"
  repeated_block  | "a piece is listed twice"
  no_hole         | "no hole is large enough"
  records_full    | "there's no room for another block's record"
  pinned          | "a pinned block would have to move"
}

Refusal is Shown {
  fn text(self) -> Text { @message }
}

// The most bytes that a List can hold.
const max_region_size = 1 << 48

// It's unique so that an assignment can't quietly copy hours of audio.
pub unique type AudioHeap {
  // In frames.
  pub readonly capacity: Size,
  // The bytes in a frame, which is one sample for each channel.
  pub readonly frame_size: Size,
  pub readonly max_blocks: Size,
  region: List<u8>,
  records_start: Size,
  ledger: Ledger,
}
  claim @capacity * @frame_size <= @records_start <= @region.size
  claim @frame_size > 0 and @ledger.is_valid(@region[@records_start..])
  claim ledger.capacity(@region[@records_start..]) == @capacity
  claim ledger.max_blocks(@region[@records_start..]) == @max_blocks
  claim every pub method except [audio] {
    @id() == (old self).id()
      and @capacity == old @capacity
      and @frame_size == old @frame_size
      and @max_blocks == old @max_blocks
  }
  // No call brings back a block that has been used up, or takes in another heap's.
  claim every pub method except [audio] {
    every block: Block {
      if (old self).refuses_for_good(block) { @refuses_for_good(block) }
    }
  }
  // Whatever a call does to a pinned block, the audio is still in the frames where it was.
  claim every pub method except [audio] {
    every block: Block {
      if (old self).has_pin(block) { @samples(block) == (old self).samples(block) }
    }
  }

// Makes a heap that holds `capacity` frames, in up to `max_blocks` blocks. Each piece that survives
// a cut is a block, and each block's record takes 64 bytes.
pub fn AudioHeap.new(capacity: Int, frame_size: Int, max_blocks: Int) -> AudioHeap fails Refusal
    uses Random {
  claim never panics
  claim succeeds
    == (capacity > 0
      and frame_size > 0
      and 0 < max_blocks < 1 << 32
      and capacity * frame_size + (max_blocks + 1) * 64 <= 1 << 48)
  claim if fails { fails :bad_size }
  claim if succeeds {
    last clock.random_id((1 << 63) - 1) returned id and result.id() == id
  }

  claim if succeeds {
    result.capacity == capacity
      and result.frame_size == frame_size
      and result.max_blocks == max_blocks
      and result.free_frames() == capacity
      and result.block_count() == 0
      and result.blocks_made() == 0
      and every block: Block { not result.is_live(block) }
  }

  if capacity < 1 or frame_size < 1 or max_blocks < 1 { fail :bad_size }
  records_size = ledger.records_size(u32.of(max_blocks) else fail :bad_size)
  audio_size = capacity.checked_mul(frame_size) else fail :bad_size
  if audio_size > max_region_size - records_size { fail :bad_size }

  records_start = audio_size.round_up(record.size)  // Keeps the records aligned.
  var region = List.filled(records_start + records_size, u8(0))
  owners = Ledger.new(edit region[records_start..], capacity, clock.random_id(Int.max_value()))
  AudioHeap { capacity, frame_size, max_blocks, region, records_start, ledger: owners }
}

fn AudioHeap.records(self) -> [u8] { @region[@records_start..] }

// ## Looking into the heap

pub fn AudioHeap.free_frames(self) -> Size { @ledger.free_frames }
pub fn AudioHeap.block_count(self) -> Size { @ledger.block_count }

// The most frames that are free in a row.
pub fn AudioHeap.largest_hole(self) -> Size {
  claim never panics
  claim result == ledger.widest(@records())

  @ledger.largest_hole(@records())
}

// So an allocation of any free frames in a row finds a hole.
pub proof fn free_frames_make_a_hole(heap: AudioHeap, from: Size, to: Int) {
  require heap.is_free(from, to), from < to
  claim heap.largest_hole() >= to - from

  ledger.is_within_widest(heap.ledger, heap.records(), from, to)
}

// Whether a block is one that this heap returned, and hasn't been used up.
pub fn AudioHeap.is_live(self, block: Block) -> Bool {
  claim never panics
  claim result == @ledger.holds(@records(), block)
  claim if result {
    block.end() <= @capacity and block.end() * @frame_size <= @records_start
  }

  proof ledger.is_inside(@ledger, @records(), block)
  @ledger.is_live(@records(), block)
}

// Returns the block that has the frame at this offset, or else the first one after it. To visit
// every block, start from 0, and go on from each one's end.
pub fn AudioHeap.block_from(self, offset: Int) -> Block? {
  claim never panics
  claim terminates
  claim if result is some(found) { @is_live(found) and found.end() > offset }
  claim every block: Block {
    if @is_live(block) and block.end() > offset {
      result is some(found) and found.offset <= block.offset
    }
  }

  @ledger.first_from(@records(), offset)
}

// Returns a block's own bytes, to read or to record into.
pub fn AudioHeap.audio(self, block: Block) -> edit [u8] fails Refusal {
  if not @is_live(block) { fail :stale_block }
  @region[block.offset * @frame_size..block.end() * @frame_size]
}

// ## Allocating and releasing

// Makes a block at the start of the lowest hole that's large enough. Its frames aren't cleared, so
// they may still hold audio that was freed.
pub fn AudioHeap.allocate(edit self, frames: Int) -> Block fails Refusal {
  claim never allocates
  claim never panics except [ledger.out_of_serials]
  claim before ledger.out_of_serials() { not (old self).can_make(1) }
  claim terminates
  claim @has_same_audio(old self)
  claim succeeds
    == (0 < frames <= (old self).largest_hole() and (old self).block_count() < @max_blocks)
  claim if fails { identical(self, old self) }
  claim if frames < 1 {
    fails :bad_size
  } else if frames > (old self).largest_hole() {
    fails :no_hole
  } else {
    succeeds or fails :records_full
  }

  claim if succeeds {
    result.frames == frames
      and (old self).is_lowest_free(result.offset, frames)
      and @has_replaced(old self, [], [result])
      and @free_frames() == (old self).free_frames() - frames
  }

  if frames < 1 { fail :bad_size }
  if frames > @largest_hole() { fail :no_hole }
  if @block_count() >= @max_blocks { fail :records_full }
  @ledger.allocate(edit @region[@records_start..], frames)
}

// Frees a whole block.
pub fn AudioHeap.release(edit self, block: Block) fails Refusal {
  claim never allocates
  claim never panics
  claim terminates
  claim @has_same_audio(old self)
  claim fails == not (old self).is_live(block)
  claim if fails { identical(self, old self) }
  claim if fails { fails :stale_block }
  claim if succeeds {
    @has_replaced(old self, [block], []) and @has_freed(old self, block.offset, block.end())
  }

  if not @is_live(block) { fail :stale_block }
  proof is_alone(self, block)
  @ledger.release(edit @region[@records_start..], block)
}

// ## Pins

// Keeps a block's audio where it is until it's unpinned. The block isn't used up, and any pieces
// that are cut from it are pinned too. Pins aren't counted, so one `unpin` undoes any number of
// these.
pub fn AudioHeap.pin(edit self, block: Block) fails Refusal {
  claim never allocates
  claim never panics
  claim @has_same_audio(old self)
  claim fails == not (old self).is_live(block)
  claim if fails { identical(self, old self) and fails :stale_block }
  claim if succeeds { @has_set_pin(old self, block, true) }

  if not @is_live(block) { fail :stale_block }
  @ledger.set_pinned(edit @region[@records_start..], block, true)
}

pub fn AudioHeap.unpin(edit self, block: Block) fails Refusal {
  claim never allocates
  claim never panics
  claim @has_same_audio(old self)
  claim fails == not (old self).is_live(block)
  claim if fails { identical(self, old self) and fails :stale_block }
  claim if succeeds { @has_set_pin(old self, block, false) }

  if not @is_live(block) { fail :stale_block }
  @ledger.set_pinned(edit @region[@records_start..], block, false)
}

pub fn AudioHeap.is_pinned(self, block: Block) -> Bool fails Refusal {
  claim never panics
  claim if @is_live(block) { succeeds and result == @has_pin(block) } else { fails :stale_block }

  if not @is_live(block) { fail :stale_block }
  @ledger.is_pinned(@records(), block)
}
