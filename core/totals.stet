// Running totals over all the files, which decide when to write, to sync and to refuse.
//
// To change a file, take its `share_of` first, and pass that to `update` afterward.

import ../device { BlockSize }
import ./catalog
import ./file { File }

pub type Totals {
  pub readonly block_size: BlockSize,

  // The bytes that the catalog takes for the files and the extents that they have so far.
  pub readonly catalog_size: Int = 0,

  // The files whose buffers aren't empty, with the bytes in those and the blocks that they'll take.
  pub readonly buffered_files: Set<Text> = Set(),
  pub readonly buffered_bytes: Int = 0,
  pub readonly blocks_owed: Int = 0,
}

// What one file adds to the totals.
pub data Share { catalog_size: Int, buffered_bytes: Size, blocks_owed: Int }

const no_share = Share { catalog_size: 0, buffered_bytes: 0, blocks_owed: 0 }

// Starts with no files.
pub fn Totals.new(block_size: BlockSize) -> Totals { Totals { block_size } }

pub fn Totals.share_of(self, name: Str, file: File) -> Share {
  Share {
    catalog_size: catalog.entry_size(name, file.pieces.size),
    buffered_bytes: file.buffer.size,
    blocks_owed: file.blocks_owed(@block_size),
  }
}

pub fn Totals.add(edit self, name: Str, file: File) {
  @replace_share(name, no_share, @share_of(name, file))
}

pub inline fn Totals.update(edit self, name: Str, before: Share, file: File) {
  @replace_share(name, before, @share_of(name, file))
}

pub fn Totals.remove(edit self, name: Str, file: File) {
  @replace_share(name, @share_of(name, file), no_share)
}

inline fn Totals.replace_share(edit self, name: Str, before: Share, after: Share) {
  @catalog_size += after.catalog_size - before.catalog_size
  @buffered_bytes += after.buffered_bytes - before.buffered_bytes
  @blocks_owed += after.blocks_owed - before.blocks_owed
  if before.buffered_bytes == 0 and after.buffered_bytes > 0 { @buffered_files.add(name) }
  if before.buffered_bytes > 0 and after.buffered_bytes == 0 { @buffered_files.swap_remove(name) }
}
