// Tests the buffers, the room that a change needs, and when a call syncs to make some.

import ../device { Geometry }
import ../sim_disk { SimDisk }
import ../tests/helpers { sample, small_disk }

with Device = small_disk(32)

test "small appends to files side by side are written as one run for each" {
  var fs = FileSystem.format()
  for name in ["a", "b"] { fs.create(name) }
  writes_before = Device.meter.writes
  for _ in 0..100 {
    for name in ["a", "b"] { fs.append(name, sample(16)) }
  }

  fs.write_buffers()
  expect Device.meter.writes == writes_before + 2
  expect fs.files.all((_, file) => file.pieces.size == 1)
}

test "a file that's removed before it's written out is never billed" {
  var fs = FileSystem.format()
  fs.create("a")
  fs.append("a", sample(3000))
  fs.remove("a")
  fs.sync()
  expect Device.billed_regions() == [0]
  expect fs.totals.blocks_owed == 0 and fs.totals.buffered_bytes == 0
}

test "the whole buffer can be used again, each time that it has been written out" {
  var fs = FileSystem.format(Options { buffer_bytes: 256 })
  fs.create("a")
  for _ in 0..5 {
    writes_before = Device.meter.writes
    for _ in 0..4 { fs.append("a", sample(64)) }
    expect Device.meter.writes == writes_before
    fs.append("a", sample(64))
    expect Device.meter.writes > writes_before and fs.totals.buffered_files.is_empty()
  }
}

test "replays that come and go all day leave no trace, in room or in writes" {
  var fs = FileSystem.format(Options { buffer_bytes: 1000 })
  writes_before = Device.meter.writes
  for round in 0..500 {
    fs.create("{round}.replay")
    fs.append("{round}.replay", sample(600))
    fs.remove("{round}.replay")
  }

  // Each one fitted in the buffer, and there was never a reason to sync.
  expect Device.meter.writes == writes_before
}

test "an append that doesn't fit changes nothing, and fits after a removal"
    with Device = SimDisk.new(Geometry { region_blocks: 16, region_count: 16 }) {
  var fs = FileSystem.format()
  fs.create("a")
  fs.create("b")
  fs.append("a", sample(100 * 4096))
  bytes = sample(250 * 4096)
  expect fs.append("b", bytes) fails Problem.full
  expect fs.size_of("b") == 0
  fs.remove("a")
  fs.append("b", bytes)
  expect fs.read("b") == bytes
}

test "a disk that's full to the last byte can be emptied, down to its headers" {
  // Buffered appends force syncs near the end, whose catalogs split the file into more extents.
  (buffer_bytes, catalog_blocks) = each((0, 2), (1 << 20, 3))
  var fs = FileSystem.format(Options { buffer_bytes }), size = 0
  fs.create("a")
  for _ in 0..9000 {
    fs.append("a", [1]) catch Problem.full { break }
    size += 1
  }

  // The headers take two of the 128 blocks, and there's room for two catalogs.
  expect bookkeeping.blocks_for(fs.totals.catalog_size + catalog.bytes_per_extent, 64)
    == catalog_blocks
  expect size == (126 - 2 * catalog_blocks) * 64
  expect fs.create("b".repeat(100)) fails Problem.full
  fs.remove("a")
  fs.trim()
  expect Device.billed_regions() == [0]
}

test "a disk that has been emptied takes as large a file as a new one" {
  var fs = FileSystem.format(Options { buffer_bytes: each(0, 300, 2000) })
  for round in 0..each(0, 200) {
    for name in ["a", "b"] { fs.create(name) }
    for name in ["a", "b", "a", "b"] { fs.append(name, sample(100)) }
    if round % 3 == 0 { fs.sync() }
    for name in ["a", "b"] { fs.remove(name) }
  }

  // Of the 128 blocks, the headers take 2, and a catalog of 79 extents would take 24, twice.
  fs.create("c")
  expect fs.append("c", sample(79 * 64)) fails Problem.full
  fs.append("c", sample(78 * 64))
}

test "a synced file's blocks aren't reused until its removal is synced" {
  var fs = FileSystem.format()
  write_unsynced(edit fs, "a", 3)

  // This leaves paid-for room, so that writing "b" has no reason to sync.
  write_unsynced(edit fs, "spare", 10)
  fs.remove("spare")
  fs.sync()
  fs.remove("a")
  write_unsynced(edit fs, "b", 4)
  expect FileSystem.mount().read("a") == sample(768, 3)
}

test "a removed file's blocks are reused before another region is billed, with no call to sync" {
  var fs = FileSystem.format()
  write_unsynced(edit fs, "a", 5)
  fs.sync()
  billed = Device.billed_regions()
  fs.remove("a")
  write_unsynced(edit fs, "b", 5)
  expect Device.billed_regions() == billed
}

test "a new file isn't scattered among the blocks of one that has just been removed" {
  var fs = with_a_hole_in_each_region(Options { buffer_bytes: each(0, 1000) })
  for name in fs.names() { fs.remove(name) }
  write_unsynced(edit fs, "new", 1)
  fs.trim()

  // The headers, the file and the catalog take seven or eight blocks.
  expect Device.billed_count == 2
}

test "an append only syncs to save a region if that would free more than the catalog takes" {
  // The catalog takes five blocks.
  var fs = FileSystem.format()
  (blocks, should_sync) = each((5, false), (6, true))
  for number in 0..10 { fs.create("{number}") }
  fs.append("0", sample(64 * blocks))
  fs.sync()
  fs.remove("0")
  fs.append("1", sample(1000))
  expect FileSystem.mount().names().has("0") != should_sync
}
