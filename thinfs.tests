import ./device { Extent, Geometry }
import ./sim_disk { SimDisk, Timing }
import ./tests/helpers { sample, small_disk }

// The headers take the first two blocks of region 0.
with Device = small_disk(32)

test "files that grow side by side read back, from any offset" {
  var fs = FileSystem.format(Options { buffer_bytes: each(0, 300, 2000) })
  fs.create("b")
  fs.create("a")
  (a, b) = (sample(700, 1), sample(700, 2))
  step = each(1, 63, 64, 100, 700)
  for at in 0..700 by step {
    fs.append("a", a[at..].first_items(step))
    fs.append("b", b[at..].first_items(step))
  }

  expect fs.names() == ["a", "b"] and fs.size_of("a") == 700
  expect fs.read("a") == a and fs.read("b") == b
  for offset in [0, 1, 63, 64, 300, 699, 700, 701, 1 << 56] {
    for count in [0, 1, 64, 200, 1 << 56] {
      expect fs.read("a", offset, count) == a[min(offset, 700)..].first_items(count)
    }
  }
}

test "a name has to be new to create, and known for anything else" {
  var fs = FileSystem.format()
  fs.create("a")
  expect fs.create("a") fails Problem.exists("a")
  expect fs.read("a") == []
  fs.remove("a")
  expect fs.size_of("a") is none
  expect fs.remove("a") fails Problem.missing("a")
  expect fs.read("a") fails Problem.missing("a")
  expect fs.append("a", [1]) fails Problem.missing("a")
}

test "each refusal says what's wrong" {
  var fs = FileSystem.format(), texts = List<Text>()
  fs.create("a")
  fs.create("a") catch e { texts.push("{e}") }
  fs.remove("b") catch e { texts.push("{e}") }
  fs.append("a", sample(8192)) catch e { texts.push("{e}") }
  expect texts == ["there's already a file named a", "there's no file named b", "the disk is full"]
}

test "an append that doesn't fit changes nothing, and fits after a removal"
    with Device = SimDisk.new(Geometry { region_blocks: 16, region_count: 16 }) {
  var fs = FileSystem.format()
  fs.create("a")
  fs.create("b")
  fs.append("a", sample(100 * 4096))
  bytes = sample(250 * 4096)
  expect fs.append("b", bytes) fails Problem.full
  expect fs.size_of("b") == 0
  fs.remove("a")
  fs.append("b", bytes)
  expect fs.read("b") == bytes
}

// Makes a file of this many regions' worth of bytes, and puts them on the disk without a sync.
fn write_unsynced(edit fs: FileSystem, name: Str, regions: Int) {
  fs.create(name)
  fs.append(name, sample(256 * regions, regions))
  fs.write_buffers()
}

test "a trim releases the empty regions in batches, and leaves the others" {
  var fs = FileSystem.format(Options { batch_regions: 2 })
  write_unsynced(edit fs, "gone", 5)
  write_unsynced(edit fs, "kept", 2)
  fs.remove("gone")
  expect Device.billed_count == 8 and fs.usage().idle_regions == 4
  fs.trim()
  expect Device.billed_regions() == [0, 5, 6, 7] and Device.meter.discards == 2
  expect fs.read("kept") == sample(512, 2)
  expect fs.usage() == Usage {
    used_regions: 4,
    idle_regions: 0,
    discarding_regions: 0,
    released_regions: 28,
    live_blocks: 11,
    moved_blocks: 0,
  }
}

test "a trim also releases what the disk held before it was formatted" {
  Device.write(0, sample(4096))
  var fs = FileSystem.format()
  fs.trim()
  expect Device.billed_regions() == [0]
}

// Regions 1 to 10 are idle, and none is kept back.
fn with_ten_idle_regions() -> FileSystem {
  var fs = FileSystem.format(Options { batch_regions: 4, horizon: 0s })
  write_unsynced(edit fs, "old", 10)
  fs.remove("old")
  fs
}

test "a break sends only what ends in time, so the next match isn't blocked" {
  var fs = with_ten_idle_regions()
  fs.between_matches(70ms)
  fs.between_matches(70ms)
  expect fs.usage().discarding_regions == 6 and Device.meter.discards == 2
  Device.advance(70ms)
  expect fs.usage().discarding_regions == 0 and fs.usage().released_regions == 27
  write_unsynced(edit fs, "next", 1)
  expect Device.billed_regions() == [0, 1, 2, 3, 4] and Device.meter.blocked == 0s
}

test "a break that's too short sends nothing" {
  var fs = with_ten_idle_regions()
  fs.between_matches(each(-1s, 0s, 24ms))
  expect Device.meter.discards == 0
}

test "the time that a break's sync takes comes out of its gap"
    with Device = small_disk(32, Timing { per_request: 10ms, per_block: 0s }) {
  var fs = with_ten_idle_regions()
  next_match = Device.now() + 80ms
  fs.between_matches(80ms)

  // The sync makes five requests, which leaves 30ms.
  expect fs.usage().discarding_regions == 2
  Device.advance(next_match - Device.now())
  expect Device.discards_in_flight() == 0
}

test "a match that starts early writes around the discards, and loses nothing to them" {
  var fs = with_ten_idle_regions()
  fs.between_matches(1s)
  write_unsynced(edit fs, "early", each(2, 8, 14))
  size = fs.size_of("early") else 0
  fs.trim()
  expect fs.read("early") == sample(size, size / 256) and Device.billed_count == 1 + size / 256
}

test "regions that each match reuses aren't discarded until the server goes quiet" {
  var fs = FileSystem.format()
  for _ in 0..20 {
    write_unsynced(edit fs, "replay", 3)
    Device.advance(10m)
    fs.remove("replay")
    fs.between_matches(5s)
  }

  expect Device.meter.discards == 0 and Device.billed_count == 4
  Device.advance(30m)
  fs.between_matches(5s)
  Device.advance(5s)
  expect Device.meter.discards == 1 and Device.billed_count == 1
}

test "after a large purge, only what the matches will need is kept back" {
  var fs = FileSystem.format()
  write_unsynced(edit fs, "archive", 12)
  fs.between_matches(5s)
  Device.advance(1h)
  write_unsynced(edit fs, "replay", 2)
  fs.remove("archive")
  fs.between_matches(5s)
  expect fs.usage().idle_regions == 2 and fs.usage().discarding_regions == 9
}

test "a mount finds what was synced, and carries on from there" {
  var before = FileSystem.format()
  before.create("a")
  before.append("a", sample(100))
  before.sync()
  before.append("a", sample(500, 1))
  write_unsynced(edit before, "unsynced", 1)

  var fs = FileSystem.mount()
  fs.append("a", sample(90, 2))
  expect fs.names() == ["a"] and fs.read("a") == sample(100) + sample(90, 2)
}

test "a synced file's blocks aren't reused until its removal is synced" {
  var fs = FileSystem.format()
  write_unsynced(edit fs, "a", 3)

  // This leaves paid-for room, so that writing "b" has no reason to sync.
  write_unsynced(edit fs, "spare", 10)
  fs.remove("spare")
  fs.sync()
  fs.remove("a")
  write_unsynced(edit fs, "b", 4)
  expect FileSystem.mount().read("a") == sample(768, 3)
}

test "a disk that's full to the last byte can be emptied, down to its headers" {
  // Buffered appends force syncs near the end, whose catalogs split the file into more extents.
  (buffer_bytes, catalog_blocks) = each((0, 2), (1 << 20, 3))
  var fs = FileSystem.format(Options { buffer_bytes }), size = 0
  fs.create("a")
  for _ in 0..9000 {
    fs.append("a", [1]) catch Problem.full { break }
    size += 1
  }

  // The headers take two of the 128 blocks, and there's room for two catalogs.
  expect bookkeeping.blocks_for(fs.catalog_size + catalog.bytes_per_extent, 64) == catalog_blocks
  expect size == (126 - 2 * catalog_blocks) * 64
  expect fs.create("b".repeat(100)) fails Problem.full
  fs.remove("a")
  fs.trim()
  expect Device.billed_regions() == [0]
}

test "a trim doesn't leave the catalog in a region of its own, if another has room" {
  var fs = FileSystem.format()
  write_unsynced(edit fs, "a", 5)
  fs.create("empty")
  fs.sync()
  fs.remove("a")
  fs.trim()
  expect Device.billed_regions() == [0]
}

test "a trim doesn't raise the bill of a disk that has nothing to give back" {
  // The catalog takes five blocks, in the rest of region 0 and in most of region 1.
  var fs = FileSystem.format()
  for number in 0..10 { fs.create("{number}") }
  fs.sync()
  expect Device.billed_regions() == [0, 1]
  fs.trim()
  expect Device.billed_regions() == [0, 1]
}

// Syncs three empty files, and "old", whose regions have holes where another file was recorded.
fn with_a_hole_in_each_region(options: Options) -> FileSystem {
  var fs = FileSystem.format(options)
  for name in ["old", "chat", "a", "b", "c"] { fs.create(name) }
  for _ in 0..16 {
    fs.append("old", sample(192))
    fs.append("chat", sample(64))
    fs.write_buffers()
  }

  fs.remove("chat")
  fs.sync()
  fs
}

test "a quiet server's breaks release all that a trim would" {
  var fs = with_a_hole_in_each_region(Options {})
  fs.remove("old")
  for _ in 0..3 {
    fs.between_matches(20s)
    Device.advance(1h)
  }

  expect Device.billed_regions() == [0]
}

test "a break doesn't move the catalog if it has no time, or would be blocked" {
  var fs = with_a_hole_in_each_region(Options { horizon: 0s })
  fs.remove("old")
  fs.sync()
  writes_before = Device.meter.writes
  fs.between_matches(each(-1s, 0s))
  fs.discard(fs.volume.space.idle_regions())
  fs.between_matches(20s)
  expect Device.meter.writes == writes_before and Device.meter.blocked == 0s
}

test "a break doesn't overrun its gap to move the catalog, if its sync took over half"
    with Device = small_disk(32, Timing { per_request: 10ms, per_block: 0s }) {
  var fs = with_a_hole_in_each_region(Options {})
  fs.remove("old")

  // The sync makes seven requests.
  started = Device.now()
  fs.between_matches(100ms)
  expect Device.now() - started == 70ms
}

test "a break with nothing to sync moves the catalog just if that ends within its gap"
    with Device = small_disk(32, Timing {}) {
  var fs = with_a_hole_in_each_region(Options {})
  fs.remove("old")
  fs.sync()

  // The save makes four writes of one block each, and three flushes.
  (gap, lasts) = each((1us, 0s), (715us, 0s), (716us, 716us))
  started = Device.now()
  fs.between_matches(gap)
  expect Device.now() - started == lasts
}

test "a break doesn't move the catalog in time that an empty region's discard needs"
    with Device = small_disk(32, Timing {}) {
  var fs = with_a_hole_in_each_region(Options { horizon: 0s })
  fs.remove("old")
  fs.sync()
  (gap, writes) = each((30ms, 0), (31ms, 4))
  writes_before = Device.meter.writes
  fs.between_matches(gap)
  expect Device.meter.regions_discarded == 2 and Device.meter.writes == writes_before + writes
}

test "a new file isn't scattered among the blocks of one that has just been removed" {
  var fs = with_a_hole_in_each_region(Options { buffer_bytes: each(0, 1000) })
  for name in fs.names() { fs.remove(name) }
  write_unsynced(edit fs, "new", 1)
  fs.trim()

  // The headers, the file and the catalog take seven or eight blocks.
  expect Device.billed_count == 2
}

test "a disk needs room for the headers"
    with Device = SimDisk.new(Geometry { region_blocks: 1, region_count: 1 }) {
  expect FileSystem.format() fails Problem.full
  expect FileSystem.mount() fails MountError.not_formatted
}

fn four_blocks_at(first: Int) -> File {
  File.from_saved(256, [Extent { first, end: first + 4 }], 64) else panic("256 bytes take four")
}

test "a catalog whose files share a block is refused" {
  second = each(20, 23, 24)
  files: Map<Text, File> = Map.of_pairs([("a", four_blocks_at(20)), ("b", four_blocks_at(second))])
  var volume = Volume.open()
  var books = Bookkeeping.format(edit volume)
  books.save(edit volume, catalog.encode(files))
  if second < 24 {
    expect FileSystem.mount() fails MountError.damaged
  } else {
    expect FileSystem.mount().names() == ["a", "b"]
  }
}

test "a catalog with a good checksum and a wrong number is refused, or else can be used" (
  field: u8,
  number: u64,
) {
  files: Map<Text, File> =
    Map.of_pairs([("a.replay", four_blocks_at(20)), ("", four_blocks_at(30))])
  var saved = catalog.encode(files), volume = Volume.open()
  saved.store_le64(Int(field) * 8 % saved.size, number)
  var books = Bookkeeping.format(edit volume)
  books.save(edit volume, saved)
  var fs = FileSystem.mount() catch MountError.damaged { return }
  for name in fs.names() {
    bytes = fs.read(name)
    fs.append(name, "end")
    fs.trim()
    expect fs.read(name) == bytes + "end".bytes
  }
}

test "after a change fails, nothing more is done until the disk is mounted again" {
  var fs = FileSystem.format()
  write_unsynced(edit fs, "a", 1)
  Device.fail_after(0)
  expect fs.sync() fails DeviceError { .. }
  Device.recover()
  expect fs.create("b") fails DeviceError { .. }
  expect fs.append("a", [1]) fails DeviceError { .. }
  expect fs.read("a") fails DeviceError { .. }
  expect fs.remove("a") fails DeviceError { .. }
  for (name, size) in [("a", 0), ("a", 256), ("a", 257), ("b", 0)] {
    expect fs.shorten(name, size) fails DeviceError { .. }
  }

  expect fs.between_matches(1s) fails DeviceError { .. }
  expect fs.trim() fails DeviceError { .. }
  expect fs.pack() fails DeviceError { .. }
  expect FileSystem.mount().names() == []
}

test "a failed read can be tried again" {
  var fs = FileSystem.format()
  write_unsynced(edit fs, "a", 1)
  fs.sync()
  Device.fail_after(0)
  expect fs.read("a") fails DeviceError { .. }
  Device.recover()
  expect fs.read("a") == sample(256, 1)
}

test "a power cut at any request of a break leaves the files from before it or after it" {
  var fs = FileSystem.format(Options { batch_regions: 2, horizon: 0s })
  write_unsynced(edit fs, "old", 5)
  fs.sync()
  write_unsynced(edit fs, "new", 3)
  fs.remove("old")
  Device.fail_after(each(0..16))
  var is_synced = true
  fs.between_matches(1s) catch _ { is_synced = false }
  Device.cut_power(each(0..8))

  var after = FileSystem.mount()
  after.trim()
  if is_synced or after.names() != ["old"] {
    expect after.names() == ["new"] and after.read("new") == sample(768, 3)
  } else {
    expect after.read("old") == sample(1280, 5)
  }
}

test "small appends to files side by side are written as one run for each" {
  var fs = FileSystem.format()
  for name in ["a", "b"] { fs.create(name) }
  writes_before = Device.meter.writes
  for _ in 0..100 {
    for name in ["a", "b"] { fs.append(name, sample(16)) }
  }

  fs.write_buffers()
  expect Device.meter.writes == writes_before + 2
  expect fs.files.all((_, file) => file.pieces.size == 1)
}

test "a file that's removed before it's written out is never billed" {
  var fs = FileSystem.format()
  fs.create("a")
  fs.append("a", sample(3000))
  fs.remove("a")
  fs.sync()
  expect Device.billed_regions() == [0] and fs.blocks_owed == 0 and fs.buffered_bytes == 0
}

test "a removed file's blocks are reused before another region is billed, with no call to sync" {
  var fs = FileSystem.format()
  write_unsynced(edit fs, "a", 5)
  fs.sync()
  billed = Device.billed_regions()
  fs.remove("a")
  write_unsynced(edit fs, "b", 5)
  expect Device.billed_regions() == billed
}

test "a disk that has grown can be mounted, and its new room used" {
  var before = FileSystem.format(), image = [u8(0); 8192]
  write_unsynced(edit before, "a", 5)
  before.sync()
  Device.read(0, edit image)
  with Device = small_disk(128) {
    Device.write(0, image)
    var fs = FileSystem.mount()
    write_unsynced(edit fs, "b", 50)
    expect fs.read("a") == sample(1280, 5) and fs.read("b") == sample(12_800, 50)
  }
}

test "replays that come and go all day leave no trace, in room or in writes" {
  var fs = FileSystem.format(Options { buffer_bytes: 1000 })
  writes_before = Device.meter.writes
  for round in 0..500 {
    fs.create("{round}.replay")
    fs.append("{round}.replay", sample(600))
    fs.remove("{round}.replay")
  }

  // Each one fitted in the buffer, and there was never a reason to sync.
  expect Device.meter.writes == writes_before
}

test "a disk that has been emptied takes as large a file as a new one" {
  var fs = FileSystem.format(Options { buffer_bytes: each(0, 300, 2000) })
  for round in 0..each(0, 200) {
    for name in ["a", "b"] { fs.create(name) }
    for name in ["a", "b", "a", "b"] { fs.append(name, sample(100)) }
    if round % 3 == 0 { fs.sync() }
    for name in ["a", "b"] { fs.remove(name) }
  }

  // Of the 128 blocks, the headers take 2, and a catalog of 79 extents would take 24, twice.
  fs.create("c")
  expect fs.append("c", sample(79 * 64)) fails Problem.full
  fs.append("c", sample(78 * 64))
}

// The file system can't tell whether the device got a discard that failed. If it carried on, it
// could take an earlier one for finished, and write to its regions.
test "a failure at any request of a break or a trim stops the file system" {
  var fs = with_ten_idle_regions()
  fs.sync()

  // There are three discards, and a trim waits for each.
  (is_trim, requests) = each((false, 3), (true, 6))
  Device.fail_after(each(0..requests))
  if is_trim {
    expect fs.trim() fails DeviceError { .. }
  } else {
    expect fs.between_matches(1s) fails DeviceError { .. }
  }

  Device.recover()
  expect fs.create("new") fails DeviceError { .. }
}

test "what a disk already held isn't recent growth, so a mount keeps no regions back" {
  var before = FileSystem.format()
  write_unsynced(edit before, "archive", 10)
  before.sync()

  var fs = FileSystem.mount()
  fs.remove("archive")
  fs.between_matches(1s)
  Device.advance(1s)
  expect Device.billed_regions() == [0]
}

test "the headers aren't recent growth either, so a format keeps no regions back" {
  Device.write(0, sample(4096))
  var fs = FileSystem.format()
  fs.between_matches(1s)
  Device.advance(1s)
  expect Device.billed_regions() == [0]
}

// Each write waits for the discard that's running, and each discard pays for its own setup.
test "smaller batches shorten an early match's longest wait, but block it for longer in all"
    with Device = small_disk(512) {
  (batch_regions, longest_wait, all_waits) = each((16, 100ms, 951ms), (1, 25ms, 3649ms))
  var fs = FileSystem.format(Options { batch_regions, horizon: 0s, buffer_bytes: 0 })
  write_unsynced(edit fs, "old", 152)
  fs.remove("old")
  fs.between_matches(20s)
  expect fs.usage().discarding_regions == 152

  fs.create("early")
  var waits = List<Duration>()
  while Device.discards_in_flight() > 0 {
    started = Device.now()
    fs.append("early", sample(64))
    waits.push(Device.now() - started)
    Device.advance(1ms)
  }

  expect waits.max() == longest_wait and Device.meter.blocked == all_waits
}

test "the whole buffer can be used again, each time that it has been written out" {
  var fs = FileSystem.format(Options { buffer_bytes: 256 })
  fs.create("a")
  for _ in 0..5 {
    writes_before = Device.meter.writes
    for _ in 0..4 { fs.append("a", sample(64)) }
    expect Device.meter.writes == writes_before
    fs.append("a", sample(64))
    expect Device.meter.writes > writes_before and fs.buffered_files.is_empty()
  }
}

test "a disk is refused if it has no room for another catalog, since it could never be emptied" {
  // The headers, the file and the catalog take 23 blocks.
  var before = FileSystem.format(), image = [u8(0); 23 * 64]
  write_unsynced(edit before, "a", 5)
  before.sync()
  Device.read(0, edit image)
  region_count = each(23, 24)
  with Device = SimDisk.new(Geometry { block_size: 64, region_blocks: 1, region_count }) {
    Device.write(0, image)
    if region_count == 23 {
      expect FileSystem.mount() fails MountError.damaged
    } else {
      expect FileSystem.mount().read("a") == sample(1280, 5)
    }
  }
}

test "an append only syncs to save a region if that would free more than the catalog takes" {
  // The catalog takes five blocks.
  var fs = FileSystem.format()
  (blocks, should_sync) = each((5, false), (6, true))
  for number in 0..10 { fs.create("{number}") }
  fs.append("0", sample(64 * blocks))
  fs.sync()
  fs.remove("0")
  fs.append("1", sample(1000))
  expect FileSystem.mount().names().has("0") != should_sync
}

test "a mount uses the options that it's given" {
  _ = FileSystem.format()
  var fs = FileSystem.mount(Options { batch_regions: 4, horizon: 0s, buffer_bytes: 0 })
  fs.create("a")
  fs.append("a", sample(2560))
  fs.remove("a")
  fs.between_matches(1s)
  expect Device.meter.regions_discarded == 10 and Device.meter.discards == 3
}

test "growth is counted from a break, so refilling what a purge freed keeps nothing back" {
  var fs = FileSystem.format()
  write_unsynced(edit fs, "archive", 12)
  fs.between_matches(5s)
  Device.advance(1h)
  fs.remove("archive")
  write_unsynced(edit fs, "replay", 5)
  fs.remove("replay")
  fs.between_matches(5s)
  expect fs.usage().idle_regions == 0
}
