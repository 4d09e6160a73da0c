// Where one file's bytes are, and how they're written and read.

import ../device { BlockSize, Device, DeviceError, Extent, Geometry }
import ./space { Space, times_in }
import ./volume { Volume }

// `start` is the number of the file's blocks that come before this extent.
pub data Piece { start: Int, extent: Extent }

pub type File {
  // Its first `stored` bytes are in the pieces, and the rest are only in the buffer.
  pub readonly stored: Int = 0,
  pub readonly pieces: List<Piece> = [],
  pub readonly buffer: List<u8> = [],

  // The most bytes that the buffer has had before a cut, since it last gave memory back.
  buffer_peak: Size = 0,

  // Whether the catalog on the disk lists it, so that a power cut could bring it back.
  pub readonly is_saved: Bool = false,

  // Whether it ends partway through a block because of a cut that hasn't been saved. A power cut
  // could bring back the rest of that block, so it mustn't be overwritten.
  pub readonly has_cut_block: Bool = false,
}
  claim every piece in @pieces { piece.extent.first < piece.extent.end }
  claim @is_saved or not @has_cut_block
  claim @buffer_peak <= 2 * @buffer.size

// How many of its pieces have this block.
pub spec fn File.times_has(self, block: Int) -> Int { times_among(@pieces, block) }

spec fn times_among(pieces: [Piece], block: Int) -> Int {
  pieces.count(piece => piece.extent.has(block))
}

pub spec fn File.is_held_in(self, volume: Volume) -> Bool {
  every block: Int { @times_has(block) <= volume.space.held(block) }
}

spec fn File.ends_with(self, block: Int) -> Bool {
  @pieces.last() is some(piece) and block == piece.extent.end - 1
}

spec fn File.may_write_block(self, volume: Volume, block: Int) -> Bool {
  (@ends_with(block) and not @has_cut_block) or not volume.space.is_live(block)
}

// A file only writes to free blocks, and to its own last one if that wasn't cut. So it never writes
// to a retired one.
pub spec fn File.may_write(self, volume: Volume, first: Int, bytes: Int) -> Bool {
  end = first + bytes.ceil_div(volume.space.shape.block_size)
  every block: Int {
    if first <= block < end { @may_write_block(volume, block) }
  }
}

// Whether these bytes would only be written to blocks that aren't live.
pub spec fn are_free(volume: Volume, first: Int, bytes: Int) -> Bool {
  end = first + bytes.ceil_div(volume.space.shape.block_size)
  every block: Int {
    if first <= block < end { not volume.space.is_live(block) }
  }
}

pub spec fn has_freed_nothing(volume: Volume, before: Volume) -> Bool {
  every block: Int {
    if before.space.is_live(block) { volume.space.is_live(block) }
  }
}

// Whether the file has gained just the blocks that the volume has handed out. Nothing may have been
// retired, unless a cut block was replaced.
pub spec fn File.has_kept_up(self, before: File, volume: Volume, volume_before: Volume) -> Bool {
  has_replaced = before.has_cut_block and not @has_cut_block
  (has_replaced or volume.space.retired == volume_before.space.retired) and every block: Int {
    @times_has(block) - before.times_has(block)
      == volume.space.held(block) - volume_before.space.held(block)
  }
}

// Whether the volume has taken back just the blocks that the file has lost. If the file was saved,
// they all have to be live still.
spec fn File.has_given_up(self, before: File, volume: Volume, volume_before: Volume) -> Bool {
  volume.space.shape == volume_before.space.shape
    and (not before.is_saved or has_freed_nothing(volume, volume_before))
    and every block: Int {
      @times_has(block) - before.times_has(block)
        == volume.space.held(block) - volume_before.space.held(block)
    }
}

// Whether this block of the disk is the one that has `position` of the file's blocks before it.
spec fn File.has_at(self, position: Int, block: Int) -> Bool {
  any piece in @pieces {
    piece.extent.has(block) and position == piece.start + block - piece.extent.first
  }
}

spec fn File.has_same_first_blocks(self, other: File, count: Int) -> Bool {
  every position in 0..count {
    every block: Int { @has_at(position, block) == other.has_at(position, block) }
  }
}

// Whether it has just the other's first `size` bytes, in the same blocks or else in its buffer.
pub spec fn File.is_start_of(self, other: File, size: Int, block_size: BlockSize) -> Bool {
  @length() == size
    and @stored == min(size, other.stored)
    and @has_same_first_blocks(other, @stored.ceil_div(block_size))
    and @buffer.size <= other.buffer.size
    and @buffer == other.buffer[..@buffer.size]
}

pub fn File.new() -> File { File {} }

// Returns none unless the extents have exactly the blocks that a file of this size needs.
pub fn File.from_saved(size: Int, extents: [Extent], block_size: Int) -> File? {
  var file = File { stored: size, is_saved: true }, blocks_left = size.ceil_div(block_size)
  for extent in extents {
    if not (0 < extent.size() <= blocks_left) { return none }
    blocks_left -= extent.size()
    file.add_extent(extent)
  }

  if blocks_left == 0 { file } else { none }
}

pub fn File.mark_saved(edit self) {
  @is_saved = true
  @has_cut_block = false
}

// Makes a saved file's blocks live. If it returns false, the volume should be dropped.
pub fn File.occupy(self, edit volume: Volume) -> Bool {
  claim volume.space.retired == old volume.space.retired
  claim if result {
    every block: Int {
      volume.space.held(block) == (old volume).space.held(block) + @times_has(block)
    }
  }

  for at, piece in @pieces {
    invariant every block: Int {
      volume.space.held(block) == (old volume).space.held(block) + times_among(@pieces[..at], block)
    }

    if not volume.occupy(piece.extent) { return false }
  }

  true
}

// Gives up a removed file's blocks. If it was saved, they stay live until the next sync.
pub fn File.give_up(self, edit volume: Volume) {
  proved require @is_held_in(volume)
  claim every block: Int {
    volume.space.held(block) == (old volume).space.held(block) - @times_has(block)
  }

  for at, piece in @pieces {
    invariant every block: Int {
      volume.space.held(block) == (old volume).space.held(block) - times_among(@pieces[..at], block)
    }

    @give_up_extent(edit volume, piece.extent)
  }
}

fn File.give_up_extent(self, edit volume: Volume, extent: Extent) {
  proved require volume.space.holds(extent)

  if @is_saved { volume.retire(extent) } else { volume.free(extent) }
}

// Keeps the first `size` bytes, and gives up the blocks that have none of them.
pub fn File.shorten(edit self, edit volume: Volume, size: Size) {
  proved require @is_held_in(volume) and size <= @length()
  claim @is_start_of(old self, size, volume.space.shape.block_size)
  claim @has_given_up(old self, volume, old volume)

  if size < @stored {
    block_size = volume.space.shape.block_size
    @keep_blocks(edit volume, size.ceil_div(block_size))
    @stored = size
    @has_cut_block = @is_saved and size % block_size != 0
  }

  // What's cut off no longer counts against the limit on buffers, so its memory has to go too.
  // That copies what's kept, so it waits until more has been cut off than that.
  @buffer_peak = max(@buffer_peak, @buffer.size)
  @buffer.truncate(size - @stored)
  if @buffer_peak > 2 * @buffer.size {
    @buffer.shrink_to_fit()
    @buffer_peak = 0
  }
}

// Gives up all but its first `count` blocks.
fn File.keep_blocks(edit self, edit volume: Volume, count: Int) {
  proved require @is_held_in(volume)
  claim @has_same_first_blocks(old self, count)
  claim @has_given_up(old self, volume, old volume)

  while @pieces.last() is some(last) and last.start + last.extent.size() > count {
    // The blocks that it keeps stay where they were, and the volume has each one that's gone.
    invariant @has_same_first_blocks(old self, count)
    invariant @has_given_up(old self, volume, old volume)

    kept = max(count - last.start, 0)
    cut = Extent { first: last.extent.first + kept, end: last.extent.end }
    if kept == 0 { _ = @pieces.pop() } else { @pieces[@pieces.size - 1].extent.end = cut.first }
    @give_up_extent(edit volume, cut)
  }
}

pub fn File.size(self) -> Int { @stored + @buffer.size }

// How many more blocks the file needs in order to grow by this many bytes.
pub fn File.blocks_to_add(self, bytes: Int, block_size: Int) -> Int {
  (@size() + bytes).ceil_div(block_size) - @size().ceil_div(block_size)
}

// The first bytes that follow a cut also need a block to replace the one that was cut.
pub fn File.blocks_to_replace(self, bytes: Int) -> Int {
  Int(@has_cut_block and @buffer.is_empty() and bytes > 0)
}

// How many blocks writing out the buffer will take.
pub fn File.blocks_owed(self, block_size: BlockSize) -> Int {
  claim result == @owed(block_size)

  if @buffer.is_empty() { return 0 }
  @size().ceil_div(block_size) - @stored.ceil_div(block_size) + Int(@has_cut_block)
}

pub spec fn File.length(self) -> Int { @stored + @buffer.size }

pub spec fn File.owed(self, block_size: BlockSize) -> Int {
  replaced = Int(@has_cut_block and @buffer.size > 0)
  (@stored + @buffer.size).ceil_div(block_size) - @stored.ceil_div(block_size) + replaced
}

// Writing out an append reads the last block if that's partly filled, and by then it's too late to
// refuse the append. So this tries that read beforehand, if one has already failed in its region.
pub fn File.check_last_block(self, space: Space) {
  if @stored % space.shape.block_size == 0 { return }

  if space.unreadable.has(space.shape.region_of(@last_block())) {
    _ = @read(@stored - 1, @stored, space.shape.block_size)
  }
}

fn File.last_block(self) -> Int { @pieces[@pieces.size - 1].extent.end - 1 }

pub fn File.add_to_buffer(edit self, bytes: [u8]) { @buffer.extend(bytes) }

// Writes out the buffer, and then these bytes. The volume has to have the free blocks for both.
pub fn File.write_out(edit self, edit volume: Volume, bytes: [u8]) {
  proved require @is_held_in(volume)
  claim before Volume.write(_, first, written) {
    (old self).may_write(old volume, first, written.size)
  }

  claim if succeeds { @has_kept_up(old self, volume, old volume) }
  claim @buffer.is_empty() and volume.space.shape == old volume.space.shape
  claim if succeeds { @stored == old @stored + old @buffer.size + bytes.size }
  claim @owed(volume.space.shape.block_size) == 0 and (old @has_cut_block or not @has_cut_block)

  @buffer_peak = 0
  @store(edit volume, replace(edit @buffer, []))
  @store(edit volume, bytes)
}

fn File.store(edit self, edit volume: Volume, bytes: [u8]) {
  proved require @is_held_in(volume)
  claim before Volume.write(_, first, written) {
    (old self).may_write(old volume, first, written.size)
  }

  claim if succeeds { @has_kept_up(old self, volume, old volume) }
  claim if succeeds { has_freed_nothing(volume, old volume) }
  claim if succeeds { @stored == old @stored + bytes.size }
  claim @buffer == old @buffer and volume.space.shape == old volume.space.shape
  claim if succeeds and not @has_cut_block {
    every block: Int {
      if @ends_with(block) { (old self).may_write_block(old volume, block) }
    }
  }

  filled = @fill_last_block(edit volume, bytes)
  @add_blocks(edit volume, bytes[filled..])
  @stored += bytes.size
}

// Writes the bytes to new blocks, and puts those after the file's others.
fn File.add_blocks(edit self, edit volume: Volume, bytes: [u8]) {
  claim before Volume.write(_, first, written) { are_free(old volume, first, written.size) }
  claim if succeeds { @has_kept_up(old self, volume, old volume) }
  claim if succeeds { has_freed_nothing(volume, old volume) }
  claim volume.space.shape == old volume.space.shape
  claim if bytes.is_empty() { @pieces == old @pieces }
  claim if succeeds and not bytes.is_empty() {
    every block: Int {
      if @ends_with(block) { not (old volume).space.is_live(block) }
    }
  }

  block_size = volume.space.shape.block_size
  var rest = bytes
  extents = volume.allocate(rest.size.ceil_div(block_size))
  for at, extent in extents {
    invariant every block: Int {
      @times_has(block) == (old self).times_has(block) + times_in(extents[..at], block)
    }

    invariant if at == 0 { @pieces == old @pieces } else { @ends_with(extents[at - 1].end - 1) }

    part = rest.first_items(extent.size() * block_size)
    volume.write(extent.first, part)
    @add_extent(extent)
    rest = rest[part.size..]
  }
}

// Adds as many of the bytes as fit in the last block, and returns their number. If that block was
// cut, a new one takes its place.
fn File.fill_last_block(edit self, edit volume: Volume, bytes: [u8]) -> Size {
  proved require @is_held_in(volume)

  block_size = volume.space.shape.block_size
  used = @stored % block_size
  if used == 0 or bytes.is_empty() { return 0 }

  last = @last_block()
  added = bytes.first_items(block_size - used)
  var block = List.filled(block_size, u8(0))
  Device.read(last, edit block)
  block[used..used + added.size].copy_from(added)
  if @has_cut_block {
    @keep_blocks(edit volume, @stored / block_size)
    @has_cut_block = false
    @add_blocks(edit volume, block)
  } else {
    volume.write(last, block)
  }

  added.size
}

// Its extents in order, cut wherever they cross from one region to the next.
pub fn File.runs_by_region(self, shape: Geometry) -> List<Extent> {
  claim every run in result { run.first < run.end }
  claim every block: Int { times_in(result, block) == @times_has(block) }

  var runs = List<Extent>()
  for at, piece in @pieces {
    invariant every block: Int { times_in(runs, block) == times_among(@pieces[..at], block) }

    runs.append(split_by_region(piece.extent, shape))
  }

  runs
}

pub fn split_by_region(extent: Extent, shape: Geometry) -> List<Extent> {
  require 0 <= extent.first < extent.end
  claim every run in result { run.first < run.end }
  claim every block: Int { times_in(result, block) == Int(extent.has(block)) }

  var runs = List<Extent>(), first = extent.first
  while first < extent.end {
    invariant every block: Int { times_in(runs, block) == Int(extent.first <= block < first) }

    end = min(extent.end, shape.extent_of(shape.region_of(first)).end)
    runs.push(Extent { first, end })
    first = end
  }

  runs
}

pub fn File.is_in_emptying_region(self, space: Space) -> Bool {
  shape = space.shape
  @runs_by_region(shape).any(run => space.regions[shape.region_of(run.first)].is_emptying)
}

// Copies its blocks out of the regions that are being emptied, at most `chunk` at a time, and
// returns their number. The old ones are retired, since the saved catalog still points to them.
// Once a read has failed in a region, the blocks that are left there stay.
pub fn File.move_out(edit self, edit volume: Volume, chunk: Int) -> Int {
  proved require @is_held_in(volume)
  claim @stored == old @stored and @buffer == old @buffer
  claim if succeeds {
    every block: Int {
      @times_has(block) - (old self).times_has(block)
        == volume.space.held(block) - (old volume).space.held(block)
    }
  }

  // It only writes to free blocks, and frees none, so the last sync stays whole meanwhile.
  claim before Volume.write(_, first, written) { are_free(old volume, first, written.size) }
  claim never uses Volume.free

  // A read that fails neither fails the move, nor has its bytes written anywhere.
  claim if fails { Device.write failed _ or Device.wait_for_discard failed _ }
  claim before Volume.write(_, _, _) { last Device.read returned _ }

  runs = @runs_by_region(volume.space.shape)
  @pieces.clear()
  var moved = 0
  for at, run in runs {
    // The runs that are left are still held, though the file doesn't list them yet.
    invariant every block: Int {
      @times_has(block) + times_in(runs[at..], block) - (old self).times_has(block)
        == volume.space.held(block) - (old volume).space.held(block)
    }

    invariant has_freed_nothing(volume, old volume)

    if volume.space.regions[volume.space.shape.region_of(run.first)].is_emptying {
      moved += @move_run(edit volume, run, chunk)
    } else {
      @add_extent(run)
    }
  }

  moved
}

// Adds a copy of one region's run to the file, and returns how many blocks it copied.
//
// This is where packing meets an unreadable block. It marks the region, so that no more of it is
// read, and the file keeps the rest of the run where it is.
fn File.move_run(edit self, edit volume: Volume, run: Extent, chunk: Int) -> Int {
  require chunk > 0
  proved require volume.space.holds(run)
  claim if succeeds { 0 <= result <= run.end - run.first }
  claim before Volume.write(_, _, _) { last Device.read returned _ }
  claim before Volume.write(_, at, written) { are_free(old volume, at, written.size) }
  claim if succeeds {
    every block: Int {
      @times_has(block) - (old self).times_has(block) - Int(run.has(block))
        == volume.space.held(block) - (old volume).space.held(block)
    }
  }

  claim if succeeds { has_freed_nothing(volume, old volume) }
  claim volume.space.shape == old volume.space.shape

  region = volume.space.shape.region_of(run.first)
  var next = run.first
  while next < run.end and not volume.space.unreadable.has(region) {
    invariant @has_kept_up(old self, volume, old volume) and has_freed_nothing(volume, old volume)

    blocks = min(chunk, run.end - next)
    var bytes = List.filled(blocks * volume.space.shape.block_size, u8(0))
    Device.read(next, edit bytes) catch _ {
      volume.mark_unreadable(region)
      break
    }

    @add_blocks(edit volume, bytes)
    next += blocks
  }

  (copied, staying) = (Extent { ..run, end: next }, Extent { ..run, first: next })
  if copied.size() > 0 { volume.retire(copied) }
  if staying.size() > 0 {
    @add_extent(staying)

    // The other runs and the catalog still have to go where they were rehearsed. Anywhere else they
    // might be split into more pieces than there's time to write, or room to list.
    volume.reserve(staying.size())
  }

  copied.size()
}

fn File.add_extent(edit self, extent: Extent) {
  proved require extent.first < extent.end
  claim every block: Int {
    @times_has(block) == (old self).times_has(block) + Int(extent.has(block))
  }

  edit last = @pieces.last() else {
    @pieces.push(Piece { start: 0, extent })
    return
  }

  if last.extent.end == extent.first {
    last.extent.end = extent.end
  } else {
    @pieces.push(Piece { start: last.start + last.extent.size(), extent })
  }
}

// Returns the bytes from `from` up to `to`.
pub fn File.read(self, from: Int, to: Int, block_size: Int) -> List<u8> {
  require 0 <= from <= to <= @size()

  buffered = @buffer[max(from - @stored, 0)..max(to - @stored, 0)]
  stored_end = min(to, @stored)
  if from >= stored_end { return copy buffered }

  (first, end) = (from / block_size, stored_end.ceil_div(block_size))
  count = to - from
  room = max((end - first) * block_size, count)
  var bytes = List.filled(room, u8(0))
  @read_blocks(first, end, edit bytes, block_size)
  bytes.truncate(stored_end - first * block_size)
  skipped = from - first * block_size

  // The caller may keep the answer, so it mustn't hold much more than its bytes. But giving room
  // back takes a copy, which isn't worth it for a large one.
  if room - count > count / 8 {
    var exact = List<u8>()
    exact.reserve_exact(count)
    exact.extend(bytes[skipped..])
    exact.extend(buffered)
    return exact
  }

  bytes.remove_range(0, skipped)
  bytes.extend(buffered)
  bytes
}

// Reads the file's blocks from `first` up to `end` into the start of `bytes`.
fn File.read_blocks(self, first: Int, end: Int, edit bytes: [u8], block_size: Int) {
  for piece in @pieces[@pieces.partition_point(other => other.start <= first) - 1..] {
    if piece.start >= end { break }
    low = max(first, piece.start)
    high = min(end, piece.start + piece.extent.size())
    edit part = bytes[(low - first) * block_size..(high - first) * block_size]
    Device.read(piece.extent.first + low - piece.start, edit part)
  }
}
