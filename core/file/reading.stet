// Reads a file's bytes, from its blocks and from its buffer.

part of file

// The caller may keep an answer, so it only has a byte of spare room for each this many bytes.
const bytes_per_spare_byte = 8

// Returns the bytes from `from` up to `to`.
pub fn File.read(self, from: Int, to: Int, block_size: Int) -> List<u8> {
  require 0 <= from <= to <= @size()

  buffered = @buffer[max(from - @stored, 0)..max(to - @stored, 0)]
  stored_end = min(to, @stored)
  if from >= stored_end { return copy buffered }

  (first, end) = (from / block_size, stored_end.ceil_div(block_size))
  (start, count) = (first * block_size, to - from)
  var bytes = List.filled(max(end * block_size - start, count), u8(0))
  @read_blocks(first, end, edit bytes, block_size)
  keep_range(edit bytes, from - start, stored_end - start, room: count)
  bytes.extend(buffered)
  bytes
}

// Keeps the bytes from `from` up to `to`, in a list with not much more than this room. Giving room
// back takes a copy, which isn't worth it for the little that a large read has to spare.
fn keep_range(edit bytes: List<u8>, from: Int, to: Int, room: Int) {
  if bytes.size - room > room / bytes_per_spare_byte {
    var exact = List<u8>()
    exact.reserve_exact(room)
    exact.extend(bytes[from..to])
    bytes = exact
  } else {
    bytes.truncate(to)
    bytes.remove_range(0, from)
  }
}

// Reads the file's blocks from `first` up to `end` into the start of `bytes`.
fn File.read_blocks(self, first: Int, end: Int, edit bytes: [u8], block_size: Int) {
  for piece in @pieces[@pieces.partition_point(other => other.start <= first) - 1..] {
    if piece.start >= end { break }
    low = max(first, piece.start)
    high = min(end, piece.start + piece.extent.size())
    edit part = bytes[(low - first) * block_size..(high - first) * block_size]
    Device.read(piece.extent.first + low - piece.start, edit part)
  }
}
