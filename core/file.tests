import ../tests/helpers { extent, sample, small_disk }

with Device = small_disk(8)

// A file whose last block is ten bytes short.
fn file_at(edit volume: Volume, extents: [Extent]) -> File {
  size = extents.sum(run => run.size()) * 64 - 10
  file = File.from_saved(size, extents, 64) else panic("the size fits the extents")
  expect file.occupy(edit volume)
  for run in extents { Device.write(run.first, sample(run.size() * 64, run.first)) }
  file
}

test "blocks leave the regions that are being emptied, even for an emptier one" {
  var volume = Volume.open()
  expect volume.occupy(extent(28, 29))
  var file = file_at(edit volume, [extent(5, 12)])
  bytes = file.read(0, file.size(), 64)
  volume.set_emptying([1], true)
  (chunk, writes) = each((1, 3), (2, 2), (9, 1))
  writes_before = Device.meter.writes
  expect file.move_out(edit volume, chunk) == 3 and Device.meter.writes == writes_before + writes
  expect file.pieces.map(piece => piece.extent) == [extent(29, 32), extent(8, 12)]
  expect file.read(0, file.size(), 64) == bytes and volume.space.retired == [extent(5, 8)]
}

test "pieces that end up side by side are joined" {
  var volume = Volume.open()
  var file = file_at(edit volume, [extent(4, 5), extent(11, 13), extent(21, 22)])
  bytes = file.read(0, file.size(), 64)
  volume.set_emptying([2, 3, 5], true)
  expect file.move_out(edit volume, 9) == 3 and file.read(0, file.size(), 64) == bytes
  expect file.pieces == [Piece { start: 0, extent: extent(4, 8) }]
}

test "a saved file can be cut at any byte, and retires the blocks that it no longer needs" {
  var volume = Volume.open()
  var file = file_at(edit volume, [extent(21, 22), extent(11, 13), extent(4, 5)])
  file.add_to_buffer(sample(20))
  bytes = file.read(0, file.size(), 64)
  size = each(0..267)
  file.shorten(edit volume, size)
  expect file.size() == size and file.read(0, size, 64) == bytes[..size]

  blocks = min(size.ceil_div(64), 4)
  expect file.pieces.sum(piece => piece.extent.size()) == blocks
  expect volume.space.live_blocks == 4 and volume.space.retired_blocks == 4 - blocks
}

test "a file that was never saved frees what's cut off at once" {
  var volume = Volume.open(), file = File.new()
  file.write_out(edit volume, sample(300))
  (size, blocks) = each((257, 5), (256, 4), (1, 1), (0, 0))
  file.shorten(edit volume, size)
  expect volume.space.live_blocks == blocks and volume.space.retired.is_empty()
}

test "an append replaces a block that was cut, just once, and leaves the saved bytes alone" {
  var volume = Volume.open()
  saved = file_at(edit volume, [extent(21, 22), extent(11, 13)])
  bytes = saved.read(0, saved.size(), 64)
  (size, retired) = each((1, 3), (64, 2), (65, 2), (181, 1))
  var file = copy saved
  file.shorten(edit volume, size)
  file.write_out(edit volume, [])
  for _ in 0..3 { file.write_out(edit volume, [0]) }
  expect file.read(0, size + 3, 64) == bytes[..size] + [0, 0, 0]
  expect saved.read(0, saved.size(), 64) == bytes and volume.space.retired_blocks == retired
}

test "once a cut has been saved, an append fills the same block" {
  var volume = Volume.open()
  var file = file_at(edit volume, [extent(11, 13)])
  file.shorten(edit volume, 70)
  file.mark_saved()
  file.write_out(edit volume, [0])
  expect file.pieces == [Piece { start: 0, extent: extent(11, 13) }]
}
