// Reads a file's bytes, from its blocks and from its buffer.

part of file

// Returns the bytes from `from` up to `to`.
pub fn File.read(self, from: Int, to: Int, block_size: Int) -> List<u8> {
  require 0 <= from <= to <= @size()

  buffered = @buffer[max(from - @stored, 0)..max(to - @stored, 0)]
  stored_end = min(to, @stored)
  if from >= stored_end { return copy buffered }

  (first, end) = (from / block_size, stored_end.ceil_div(block_size))
  count = to - from
  room = max((end - first) * block_size, count)
  var bytes = List.filled(room, u8(0))
  @read_blocks(first, end, edit bytes, block_size)
  bytes.truncate(stored_end - first * block_size)
  skipped = from - first * block_size

  // The caller may keep the answer, so it mustn't hold much more than its bytes. But giving room
  // back takes a copy, which isn't worth it for a large one.
  if room - count > count / 8 {
    var exact = List<u8>()
    exact.reserve_exact(count)
    exact.extend(bytes[skipped..])
    exact.extend(buffered)
    return exact
  }

  bytes.remove_range(0, skipped)
  bytes.extend(buffered)
  bytes
}

// Reads the file's blocks from `first` up to `end` into the start of `bytes`.
fn File.read_blocks(self, first: Int, end: Int, edit bytes: [u8], block_size: Int) {
  for piece in @pieces[@pieces.partition_point(other => other.start <= first) - 1..] {
    if piece.start >= end { break }
    low = max(first, piece.start)
    high = min(end, piece.start + piece.extent.size())
    edit part = bytes[(low - first) * block_size..(high - first) * block_size]
    Device.read(piece.extent.first + low - piece.start, edit part)
  }
}
