// Appends to a file: the blocks that it'll take, its buffer, and writing that out.

part of file

spec fn File.ends_with(self, block: Int) -> Bool {
  @pieces.last() is some(piece) and block == piece.extent.end - 1
}

spec fn File.may_write_block(self, volume: Volume, block: Int) -> Bool {
  (@ends_with(block) and not @has_cut_block) or not volume.space.is_live(block)
}

// A file only writes to free blocks, and to its own last one if that wasn't cut. So it never writes
// to a retired one.
pub spec fn File.may_write(self, volume: Volume, first: Int, bytes: Int) -> Bool {
  end = first + bytes.ceil_div(volume.space.shape.block_size)
  every block: Int {
    if first <= block < end { @may_write_block(volume, block) }
  }
}

// How many more blocks the file needs in order to grow by this many bytes.
pub fn File.blocks_to_add(self, bytes: Int, block_size: Int) -> Int {
  (@size() + bytes).ceil_div(block_size) - @size().ceil_div(block_size)
}

// The first bytes that follow a cut also need a block to replace the one that was cut.
pub fn File.blocks_to_replace(self, bytes: Int) -> Int {
  Int(@has_cut_block and @buffer.is_empty() and bytes > 0)
}

// How many blocks writing out the buffer will take.
pub fn File.blocks_owed(self, block_size: BlockSize) -> Int {
  claim result == @owed(block_size)

  if @buffer.is_empty() { return 0 }
  @size().ceil_div(block_size) - @stored.ceil_div(block_size) + Int(@has_cut_block)
}

pub spec fn File.owed(self, block_size: BlockSize) -> Int {
  replaced = Int(@has_cut_block and @buffer.size > 0)
  (@stored + @buffer.size).ceil_div(block_size) - @stored.ceil_div(block_size) + replaced
}

// Writing out an append reads the last block if that's partly filled, and by then it's too late to
// refuse the append. So this tries that read beforehand, if one has already failed in its region.
pub fn File.check_last_block(self, space: Space) {
  if @stored % space.shape.block_size == 0 { return }

  if space.unreadable.has(space.shape.region_of(@last_block())) {
    _ = @read(@stored - 1, @stored, space.shape.block_size)
  }
}

fn File.last_block(self) -> Int { @pieces[@pieces.size - 1].extent.end - 1 }

pub fn File.add_to_buffer(edit self, bytes: [u8]) { @buffer.extend(bytes) }

// Writes out the buffer, and then these bytes. The volume has to have the free blocks for both.
pub fn File.write_out(edit self, edit volume: Volume, bytes: [u8]) {
  proved require @is_held_in(volume)
  claim before Volume.write(_, first, written) {
    (old self).may_write(old volume, first, written.size)
  }

  claim if succeeds { @has_kept_up(old self, volume, old volume) }
  claim @buffer.is_empty() and volume.space.shape == old volume.space.shape
  claim if succeeds { @stored == old @stored + old @buffer.size + bytes.size }
  claim @owed(volume.space.shape.block_size) == 0 and (old @has_cut_block or not @has_cut_block)

  @buffer_peak = 0
  @store(edit volume, replace(edit @buffer, []))
  @store(edit volume, bytes)
}

fn File.store(edit self, edit volume: Volume, bytes: [u8]) {
  proved require @is_held_in(volume)
  claim before Volume.write(_, first, written) {
    (old self).may_write(old volume, first, written.size)
  }

  claim if succeeds { @has_kept_up(old self, volume, old volume) }
  claim if succeeds { has_freed_nothing(volume, old volume) }
  claim if succeeds { @stored == old @stored + bytes.size }
  claim @buffer == old @buffer and volume.space.shape == old volume.space.shape
  claim if succeeds and not @has_cut_block {
    every block: Int {
      if @ends_with(block) { (old self).may_write_block(old volume, block) }
    }
  }

  filled = @fill_last_block(edit volume, bytes)
  @add_blocks(edit volume, bytes[filled..])
  @stored += bytes.size
}

// Adds as many of the bytes as fit in the last block, and returns their number. If that block was
// cut, a new one takes its place.
fn File.fill_last_block(edit self, edit volume: Volume, bytes: [u8]) -> Size {
  proved require @is_held_in(volume)

  block_size = volume.space.shape.block_size
  used = @stored % block_size
  if used == 0 or bytes.is_empty() { return 0 }

  last = @last_block()
  added = bytes.first_items(block_size - used)
  var block = List.filled(block_size, u8(0))
  Device.read(last, edit block)
  block[used..used + added.size].copy_from(added)
  if @has_cut_block {
    @keep_blocks(edit volume, @stored / block_size)
    @has_cut_block = false
    @add_blocks(edit volume, block)
  } else {
    volume.write(last, block)
  }

  added.size
}

// Writes the bytes to new blocks, and puts those after the file's others.
fn File.add_blocks(edit self, edit volume: Volume, bytes: [u8]) {
  claim before Volume.write(_, first, written) { are_free(old volume, first, written.size) }
  claim if succeeds { @has_kept_up(old self, volume, old volume) }
  claim if succeeds { has_freed_nothing(volume, old volume) }
  claim volume.space.shape == old volume.space.shape
  claim if bytes.is_empty() { @pieces == old @pieces }
  claim if succeeds and not bytes.is_empty() {
    every block: Int {
      if @ends_with(block) { not (old volume).space.is_live(block) }
    }
  }

  block_size = volume.space.shape.block_size
  var rest = bytes
  extents = volume.allocate(rest.size.ceil_div(block_size))
  for at, extent in extents {
    invariant every block: Int {
      @times_has(block) == (old self).times_has(block) + times_in(extents[..at], block)
    }

    invariant if at == 0 { @pieces == old @pieces } else { @ends_with(extents[at - 1].end - 1) }

    part = rest.first_items(extent.size() * block_size)
    volume.write(extent.first, part)
    @add_extent(extent)
    rest = rest[part.size..]
  }
}
