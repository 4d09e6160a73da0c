// Where one file's bytes are. Each of the things that can be done with them has a part in file/.

part file/moving, file/reading, file/shortening, file/writing

import ../device { BlockSize, Device, DeviceError, Extent, Geometry }
import ./runs { split_by_region }
import ./space { Space, times_in }
import ./volume { Volume }

// `start` is the number of the file's blocks that come before this extent.
pub data Piece { start: Int, extent: Extent }

pub type File {
  // Its first `stored` bytes are in the pieces, and the rest are only in the buffer.
  pub readonly stored: Int = 0,
  pub readonly pieces: List<Piece> = [],
  pub readonly buffer: List<u8> = [],

  // The most bytes that the buffer has had before a cut, since it last gave memory back.
  buffer_peak: Size = 0,

  // Whether the catalog on the disk lists it, so that a power cut could bring it back.
  pub readonly is_saved: Bool = false,

  // Whether it ends partway through a block because of a cut that hasn't been saved. A power cut
  // could bring back the rest of that block, so it mustn't be overwritten.
  pub readonly has_cut_block: Bool = false,
}
  claim every piece in @pieces { piece.extent.first < piece.extent.end }
  claim @is_saved or not @has_cut_block
  claim @buffer_peak <= 2 * @buffer.size

// How many of its pieces have this block.
pub spec fn File.times_has(self, block: Int) -> Int { times_among(@pieces, block) }

spec fn times_among(pieces: [Piece], block: Int) -> Int {
  pieces.count(piece => piece.extent.has(block))
}

pub spec fn File.is_held_in(self, volume: Volume) -> Bool {
  every block: Int { @times_has(block) <= volume.space.held(block) }
}

// Whether these bytes would only be written to blocks that aren't live.
pub spec fn are_free(volume: Volume, first: Int, bytes: Int) -> Bool {
  end = first + bytes.ceil_div(volume.space.shape.block_size)
  every block: Int {
    if first <= block < end { not volume.space.is_live(block) }
  }
}

pub spec fn has_freed_nothing(volume: Volume, before: Volume) -> Bool {
  every block: Int {
    if before.space.is_live(block) { volume.space.is_live(block) }
  }
}

// Whether the file has gained just the blocks that the volume has handed out. Nothing may have been
// retired, unless a cut block was replaced.
pub spec fn File.has_kept_up(self, before: File, volume: Volume, volume_before: Volume) -> Bool {
  has_replaced = before.has_cut_block and not @has_cut_block
  (has_replaced or volume.space.retired == volume_before.space.retired) and every block: Int {
    @times_has(block) - before.times_has(block)
      == volume.space.held(block) - volume_before.space.held(block)
  }
}

pub fn File.new() -> File { File {} }

// Returns none unless the extents have exactly the blocks that a file of this size needs.
pub fn File.from_saved(size: Int, extents: [Extent], block_size: Int) -> File? {
  var file = File { stored: size, is_saved: true }, blocks_left = size.ceil_div(block_size)
  for extent in extents {
    if not (0 < extent.size() <= blocks_left) { return none }
    blocks_left -= extent.size()
    file.add_extent(extent)
  }

  if blocks_left == 0 { file } else { none }
}

pub fn File.size(self) -> Int { @stored + @buffer.size }

pub spec fn File.length(self) -> Int { @stored + @buffer.size }

pub fn File.mark_saved(edit self) {
  @is_saved = true
  @has_cut_block = false
}

// Makes a saved file's blocks live. If it returns false, the volume should be dropped.
pub fn File.occupy(self, edit volume: Volume) -> Bool {
  claim volume.space.retired == old volume.space.retired
  claim if result {
    every block: Int {
      volume.space.held(block) == (old volume).space.held(block) + @times_has(block)
    }
  }

  for at, piece in @pieces {
    invariant every block: Int {
      volume.space.held(block) == (old volume).space.held(block) + times_among(@pieces[..at], block)
    }

    if not volume.occupy(piece.extent) { return false }
  }

  true
}

fn File.add_extent(edit self, extent: Extent) {
  proved require extent.first < extent.end
  claim every block: Int {
    @times_has(block) == (old self).times_has(block) + Int(extent.has(block))
  }

  edit last = @pieces.last() else {
    @pieces.push(Piece { start: 0, extent })
    return
  }

  if last.extent.end == extent.first {
    last.extent.end = extent.end
  } else {
    @pieces.push(Piece { start: last.start + last.extent.size(), extent })
  }
}
