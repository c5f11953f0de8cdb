// The code that copies audio, for consolidating, lengthening and making room.
part of splice

// Moves a block down over free frames.
fn AudioHeap.slide(edit self, block: Block, to: Size) -> Block {
  proved require @is_live(block), to < block.offset, @is_free(to, block.offset)
  claim never panics except [ledger.out_of_serials]
  claim before ledger.out_of_serials() { not (old self).can_make(1) }
  claim terminates
  claim @has_slid(old self, block, result) and result.offset == to

  proof is_alone(self, block)
  gather(edit @region[..@records_start], @frame_size, [block], to)
  @ledger.resize(edit @region[@records_start..], block, to, to + block.frames)
}

// Lays the pieces' audio end to end from this offset. It's the only code that writes any audio.
fn gather(edit audio: [u8], frame_size: Size, pieces: [Block], offset: Size) {
  spec end = offset + ledger.total_frames(pieces)
  proved require frame_size > 0, end * frame_size <= audio.size, ledger.can_gather(pieces, offset)
  proved require every piece in pieces { piece.end() * frame_size <= audio.size }
  claim never panics
  claim bytes_of(audio, frame_size, offset, end)
    == pieces.flat_map(piece => bytes_of(old audio, frame_size, piece.offset, piece.end()))
  claim every block: Block {
    if block.avoids(offset, end) {
      bytes_of(audio, frame_size, block.offset, block.end())
        == bytes_of(old audio, frame_size, block.offset, block.end())
    }
  }

  claim every i in 0..pieces.size {
    if pieces[i].offset == offset + ledger.total_frames(pieces[..i]) {
      bytes_of(audio, frame_size, pieces[i].offset, pieces[i].end())
        == bytes_of(old audio, frame_size, pieces[i].offset, pieces[i].end())
    }
  }

  var to = offset
  for done, piece in pieces {
    invariant every i in 0..done {
      if pieces[i].offset == offset + ledger.total_frames(pieces[..i]) {
        pieces[i].end() <= to
          and bytes_of(audio, frame_size, pieces[i].offset, pieces[i].end())
            == bytes_of(old audio, frame_size, pieces[i].offset, pieces[i].end())
      }
    }

    invariant to == offset + ledger.total_frames(pieces[..done]) and offset <= to <= end
    invariant bytes_of(audio, frame_size, offset, to)
      == pieces[..done].flat_map(each => bytes_of(old audio, frame_size, each.offset, each.end()))
    invariant is_same_outside(old audio, audio, offset * frame_size, to * frame_size)

    // The earlier pieces haven't been written over this one.
    prove bytes_of(audio, frame_size, piece.offset, piece.end())
      == bytes_of(old audio, frame_size, piece.offset, piece.end())
    if piece.offset != to {
      audio.copy_items(piece.offset * frame_size, to * frame_size, piece.frames * frame_size)
    }

    to += piece.frames
  }
}
