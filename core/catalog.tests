fn two_files() -> Map<Text, File> {
  extents = [Extent { first: 9, end: 11 }, Extent { first: 2, end: 3 }]
  replay = File.from_saved(130, extents, 64) else panic("130 bytes take three blocks")
  empty = File.from_saved(0, [], 64) else panic("an empty file takes no blocks")
  Map.of_pairs([("finał", replay), ("", empty)])
}

test "a catalog reads back, and takes the room that was expected" {
  bytes = encode(two_files())
  expect bytes.size == entry_size("finał", 2) + entry_size("", 0)
  expect decode(bytes, 64) == two_files()
}

test "a catalog is refused if an entry is cut short or repeated, or has the wrong blocks" {
  bytes = encode(two_files())
  for size in 1..entry_size("finał", 2) { expect decode(bytes[..size], 64) is none }
  expect decode(bytes + bytes, 64) is none
  expect decode(bytes, 65) is none and decode(bytes, 32) is none
}

test "any number may be damaged without a panic" (at: u8, number: u64) {
  var bytes = encode(two_files())
  bytes.store_le64([0, 14, 22, 30, 38, 46, 54, 62, 70, 78][at % 10], number)
  if decode(bytes, 64) is some(files) {
    expect files.all((_, file) => file.pieces.sum(piece => piece.extent.size()) * 64 >= file.stored)
  }
}
