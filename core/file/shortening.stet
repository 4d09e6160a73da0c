// Gives up a file's blocks, when it's shortened or removed.

part of file

// Whether the volume has taken back just the blocks that the file has lost. If the file was saved,
// they all have to be live still.
spec fn File.has_given_up(self, before: File, volume: Volume, volume_before: Volume) -> Bool {
  volume.space.shape == volume_before.space.shape
    and (not before.is_saved or has_freed_nothing(volume, volume_before))
    and every block: Int {
      @times_has(block) - before.times_has(block)
        == volume.space.held(block) - volume_before.space.held(block)
    }
}

// Whether this block of the disk is the one that has `position` of the file's blocks before it.
spec fn File.has_at(self, position: Int, block: Int) -> Bool {
  any piece in @pieces {
    piece.extent.has(block) and position == piece.start + block - piece.extent.first
  }
}

spec fn File.has_same_first_blocks(self, other: File, count: Int) -> Bool {
  every position in 0..count {
    every block: Int { @has_at(position, block) == other.has_at(position, block) }
  }
}

// Whether it has just the other's first `size` bytes, in the same blocks or else in its buffer.
pub spec fn File.is_start_of(self, other: File, size: Int, block_size: BlockSize) -> Bool {
  @length() == size
    and @stored == min(size, other.stored)
    and @has_same_first_blocks(other, @stored.ceil_div(block_size))
    and @buffer.size <= other.buffer.size
    and @buffer == other.buffer[..@buffer.size]
}

// Keeps the first `size` bytes, and gives up the blocks that have none of them.
pub fn File.shorten(edit self, edit volume: Volume, size: Size) {
  proved require @is_held_in(volume) and size <= @length()
  claim @is_start_of(old self, size, volume.space.shape.block_size)
  claim @has_given_up(old self, volume, old volume)

  if size < @stored {
    block_size = volume.space.shape.block_size
    @keep_blocks(edit volume, size.ceil_div(block_size))
    @stored = size
    @has_cut_block = @is_saved and size % block_size != 0
  }

  // What's cut off no longer counts against the limit on buffers, so its memory has to go too.
  // That copies what's kept, so it waits until more has been cut off than that.
  @buffer_peak = max(@buffer_peak, @buffer.size)
  @buffer.truncate(size - @stored)
  if @buffer_peak > 2 * @buffer.size {
    @buffer.shrink_to_fit()
    @buffer_peak = 0
  }
}

// Gives up all but its first `count` blocks.
fn File.keep_blocks(edit self, edit volume: Volume, count: Int) {
  proved require @is_held_in(volume)
  claim @has_same_first_blocks(old self, count)
  claim @has_given_up(old self, volume, old volume)

  while @pieces.last() is some(last) and last.start + last.extent.size() > count {
    // The blocks that it keeps stay where they were, and the volume has each one that's gone.
    invariant @has_same_first_blocks(old self, count)
    invariant @has_given_up(old self, volume, old volume)

    kept = max(count - last.start, 0)
    cut = Extent { first: last.extent.first + kept, end: last.extent.end }
    if kept == 0 { _ = @pieces.pop() } else { @pieces[@pieces.size - 1].extent.end = cut.first }
    @give_up_extent(edit volume, cut)
  }
}

// Gives up a removed file's blocks. If it was saved, they stay live until the next sync.
pub fn File.give_up(self, edit volume: Volume) {
  proved require @is_held_in(volume)
  claim every block: Int {
    volume.space.held(block) == (old volume).space.held(block) - @times_has(block)
  }

  for at, piece in @pieces {
    invariant every block: Int {
      volume.space.held(block) == (old volume).space.held(block) - times_among(@pieces[..at], block)
    }

    @give_up_extent(edit volume, piece.extent)
  }
}

fn File.give_up_extent(self, edit volume: Volume, extent: Extent) {
  proved require volume.space.holds(extent)

  if @is_saved { volume.retire(extent) } else { volume.free(extent) }
}
