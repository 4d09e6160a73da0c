// The list of files, as it's saved on the disk.
//
// An entry has the name's size, the name, the file's size, the number of its extents, and then each
// extent's first and end. Each number takes eight bytes, lowest first.

import cursor { Cursor }
import ../device { Extent }
import ./file { File }

pub const bytes_per_extent = 16

pub fn entry_size(name: Str, extents: Int) -> Int { 24 + name.size + bytes_per_extent * extents }

pub fn encode(files: Map<Text, File>) -> List<u8> {
  var out = List<u8>()
  for name, file in files {
    out.put_le64(u64(name.size))
    out.extend(name)
    out.put_le64(u64(file.stored))
    out.put_le64(u64(file.pieces.size))
    for piece in file.pieces {
      out.put_le64(u64(piece.extent.first))
      out.put_le64(u64(piece.extent.end))
    }
  }

  out
}

// Returns none unless these are whole entries with different names. It's for the caller to check
// that their extents are on the disk, and don't overlap.
pub fn decode(bytes: [u8], block_size: Int) -> Map<Text, File>? {
  claim if result is some(files) {
    every _, file in files { file.buffer.is_empty() and not file.has_cut_block }
  }

  var files = Map<Text, File>(), input = cursor.new(bytes)
  while not input.is_at_end() {
    name_size = try number(edit input)
    name = try (input.bytes(name_size) catch _ { return none }).utf8()
    size = try number(edit input)
    count = try number(edit input)
    var extents = List<Extent>()
    for _ in 0..count {
      extents.push(Extent { first: try number(edit input), end: try number(edit input) })
    }

    if files.has(name) { return none }
    files[name] = try File.from_saved(size, extents, block_size)
  }

  files
}

fn number(edit input: Cursor) -> Int? {
  Int.of(input.le64() catch _ { return none })
}
