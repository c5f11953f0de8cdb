// A heap for audio, whose blocks can be split, trimmed or hollowed out in place.
//
// The heap is one region of memory: all the frames, with nothing between them, and then the records
// of who owns them. Every position and length counts frames.

pub module

import ./ledger { Ledger }
import ./record

pub type Block = ledger.Block

// Why a call was refused. A refused call changes nothing.
pub table Refusal | message: Str {
  bad_size        | "a size is too small or too large"
  stale_block     | "the block has been cut, rejoined or released"
  no_hole         | "no hole is large enough"
  records_full    | "there's no room for another block's record"
}

Refusal is Shown {
  fn text(self) -> Text { @message }
}

// The most bytes that a List can hold.
const max_region_size = 1 << 48

// It's unique so that an assignment can't quietly copy hours of audio.
pub unique type AudioHeap {
  // In frames.
  pub readonly capacity: Size,
  // The bytes in a frame, which is one sample for each channel.
  pub readonly frame_size: Size,
  pub readonly max_blocks: Size,
  region: List<u8>,
  records_start: Size,
  ledger: Ledger,
}

// Makes a heap that holds `capacity` frames, in up to `max_blocks` blocks. Each piece that survives
// a cut is a block, and each block's record takes 64 bytes.
pub fn AudioHeap.new(capacity: Int, frame_size: Int, max_blocks: Int) -> AudioHeap fails Refusal {
  if capacity < 1 or frame_size < 1 or max_blocks < 1 { fail :bad_size }
  records_size = ledger.records_size(u32.of(max_blocks) else fail :bad_size)
  audio_size = capacity.checked_mul(frame_size) else fail :bad_size
  if audio_size > max_region_size - records_size { fail :bad_size }

  records_start = audio_size.round_up(record.size)  // Keeps the records aligned.
  var region = List.filled(records_start + records_size, u8(0))
  owners = Ledger.new(edit region[records_start..], capacity)
  AudioHeap { capacity, frame_size, max_blocks, region, records_start, ledger: owners }
}

pub fn AudioHeap.free_frames(self) -> Size { @ledger.free_frames }
pub fn AudioHeap.block_count(self) -> Size { @ledger.block_count }

// The most frames that are free in a row.
pub fn AudioHeap.largest_hole(self) -> Size { ledger.largest_hole(@records()) }

// Whether a block is still as it was returned, and hasn't been cut, rejoined or released.
pub fn AudioHeap.is_live(self, block: Block) -> Bool { ledger.is_live(@records(), block) }

// Returns the block that has the frame at this offset, or else the first one after it. To visit
// every block, start from 0, and go on from each one's end.
pub fn AudioHeap.block_from(self, offset: Int) -> Block? { ledger.first_from(@records(), offset) }

// Returns a block's own bytes, to read or to record into.
pub fn AudioHeap.audio(self, block: Block) -> edit [u8] fails Refusal {
  if not @is_live(block) { fail :stale_block }
  @region[block.offset * @frame_size..block.end() * @frame_size]
}

// Makes a block at the start of the lowest hole that's large enough. Its frames aren't cleared, so
// they may still hold audio that was freed.
pub fn AudioHeap.allocate(edit self, frames: Int) -> Block fails Refusal {
  if frames < 1 { fail :bad_size }
  if frames > @largest_hole() { fail :no_hole }
  if @block_count() >= @max_blocks { fail :records_full }
  @ledger.allocate(edit @region[@records_start..], frames)
}

// Frees a whole block.
pub fn AudioHeap.release(edit self, block: Block) fails Refusal {
  if not @is_live(block) { fail :stale_block }
  @ledger.release(edit @region[@records_start..], block)
}

fn AudioHeap.records(self) -> [u8] { @region[@records_start..] }
