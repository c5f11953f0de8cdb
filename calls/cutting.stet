// Frees part of a block, and leaves the rest where it is. Every other call here is a kind of `cut`.
part of splice

// Frees a block's frames from `from` up to but not including `to`, counted from its own start, and
// replaces it with the pieces that are left. They stay where they are. Only a cut that leaves two
// pieces needs a spare record.
pub fn AudioHeap.cut(edit self, block: Block, from: Int, to: Int) -> Pieces fails Refusal {
  claim never allocates
  claim never panics except [ledger.out_of_serials]
  claim before ledger.out_of_serials() {
    not (old self).can_make(Int(from > 0) + Int(to < block.frames))
  }

  claim terminates
  claim @has_same_audio(old self)
  claim succeeds == (old self).can_cut(block, from, to)
  claim if fails { identical(self, old self) }
  claim if fails refusal {
    (old self).is_true_of_cut(refusal, block, 0 <= from <= to <= block.frames)
  }

  claim if succeeds {
    spans(result.before, block.offset, block.offset + from)
      and spans(result.after, block.offset + to, block.end())
      and @has_replaced(old self, [block], listed(result.before) + listed(result.after))
      and @has_freed(old self, block.offset + from, block.offset + to)
  }

  if not @is_live(block) { fail :stale_block }
  if not 0 <= from <= to <= block.frames { fail :out_of_range }

  keeps_start = from > 0
  keeps_end = to < block.frames
  if keeps_start and keeps_end and @block_count() >= @max_blocks { fail :records_full }

  proof is_alone(self, block)
  edit records = @region[@records_start..]
  cut_start = block.offset + from
  cut_end = block.offset + to
  if keeps_start and keeps_end {
    (before, after) = @ledger.divide(edit records, block, cut_start, cut_end)
    Pieces { before, after }
  } else if keeps_start {
    Pieces { before: @ledger.resize(edit records, block, block.offset, cut_start), after: none }
  } else if keeps_end {
    Pieces { before: none, after: @ledger.resize(edit records, block, cut_end, block.end()) }
  } else {
    @ledger.release(edit records, block)
    Pieces { before: none, after: none }
  }
}

// Makes two blocks of one, and frees nothing. The first has `at` frames, and neither may be empty.
pub fn AudioHeap.split(edit self, block: Block, at: Int) -> (Block, Block) fails Refusal {
  claim never allocates
  claim never panics except [ledger.out_of_serials]
  claim before ledger.out_of_serials() { not (old self).can_make(2) }
  claim terminates
  claim @has_same_audio(old self)
  claim succeeds == (0 < at < block.frames and (old self).can_cut(block, at, at))
  claim if fails { identical(self, old self) }
  claim if fails refusal {
    (old self).is_true_of_cut(refusal, block, 0 < at < block.frames)
  }

  claim if succeeds {
    spans(result.0, block.offset, block.offset + at)
      and spans(result.1, block.offset + at, block.end())
      and @has_replaced(old self, [block], [result.0, result.1])
      and @free_frames() == (old self).free_frames()
  }

  @hollow(block, at, at)
}

// Makes a cut that has to leave something on both sides.
pub fn AudioHeap.hollow(edit self, block: Block, from: Int, to: Int) -> (Block, Block)
    fails Refusal {
  claim never allocates
  claim never panics except [ledger.out_of_serials]
  claim before ledger.out_of_serials() { not (old self).can_make(2) }
  claim terminates
  claim @has_same_audio(old self)
  claim succeeds == (0 < from and to < block.frames and (old self).can_cut(block, from, to))
  claim if fails { identical(self, old self) }
  claim if fails refusal {
    (old self).is_true_of_cut(refusal, block, 0 < from <= to < block.frames)
  }

  claim if succeeds {
    spans(result.0, block.offset, block.offset + from)
      and spans(result.1, block.offset + to, block.end())
      and @has_replaced(old self, [block], [result.0, result.1])
      and @has_freed(old self, block.offset + from, block.offset + to)
  }

  if not 0 < from <= to < block.frames { fail :out_of_range }
  Pieces { before: some(before), after: some(after) } = @cut(block, from, to) else {
    panic("the cut is clear of both edges")
  }

  (before, after)
}

// Frees a block's first frames. At least one has to be left.
pub fn AudioHeap.trim_start(edit self, block: Block, frames: Int) -> Block fails Refusal {
  claim never allocates
  claim never panics except [ledger.out_of_serials]
  claim before ledger.out_of_serials() { not (old self).can_make(1) }
  claim terminates
  claim @has_same_audio(old self)
  claim succeeds == ((old self).is_live(block) and 0 <= frames < block.frames)
  claim if fails { identical(self, old self) }
  claim if fails refusal {
    (old self).is_true_of_cut(refusal, block, 0 <= frames < block.frames)
  }

  claim if succeeds {
    spans(result, block.offset + frames, block.end())
      and @has_replaced(old self, [block], [result])
      and @has_freed(old self, block.offset, block.offset + frames)
  }

  if not 0 <= frames < block.frames { fail :out_of_range }
  @cut(block, 0, frames).after else panic("the last frame is kept")
}

// Frees a block's last frames. At least one has to be left.
pub fn AudioHeap.trim_end(edit self, block: Block, frames: Int) -> Block fails Refusal {
  claim never allocates
  claim never panics except [ledger.out_of_serials]
  claim before ledger.out_of_serials() { not (old self).can_make(1) }
  claim terminates
  claim @has_same_audio(old self)
  claim succeeds == ((old self).is_live(block) and 0 <= frames < block.frames)
  claim if fails { identical(self, old self) }
  claim if fails refusal {
    (old self).is_true_of_cut(refusal, block, 0 <= frames < block.frames)
  }

  claim if succeeds {
    spans(result, block.offset, block.end() - frames)
      and @has_replaced(old self, [block], [result])
      and @has_freed(old self, block.end() - frames, block.end())
  }

  if not 0 <= frames < block.frames { fail :out_of_range }
  @cut(block, block.frames - frames, block.frames).before else panic("the first frame is kept")
}

// ## The words in these claims, besides those in terms.stet

// The block is live, the positions are in range, and there's a record if the cut needs one.
spec fn AudioHeap.can_cut(self, block: Block, from: Int, to: Int) -> Bool {
  @is_live(block)
    and 0 <= from <= to <= block.frames
    and (from == 0 or to == block.frames or @block_count() < @max_blocks)
}

// What a refusal says about a cut is true, and a spare record is only blamed if one would help.
spec fn AudioHeap.is_true_of_cut(self, refusal: Refusal, block: Block, is_in_range: Bool) -> Bool {
  match refusal {
    :stale_block => not @is_live(block)
    :out_of_range => not is_in_range
    :records_full => @is_live(block) and is_in_range and @block_count() == @max_blocks
    else => false
  }
}

// Whether a piece is exactly the frames between two offsets, or is missing because there are none.
spec fn spans(piece: Block?, from: Int, to: Int) -> Bool {
  if piece is some(block) {
    block.offset == from and block.end() == to and from < to
  } else {
    from == to
  }
}

// The piece by itself, or nothing if it's missing.
spec fn listed(piece: Block?) -> [Block] {
  if piece is some(block) { [block] } else { [] }
}
