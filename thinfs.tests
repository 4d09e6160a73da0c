// Tests names and reads, mounts, and failures. The tests in fs/ share its helpers.

import ./device { Extent, Geometry }
import ./sim_disk { SimDisk }
import ./tests/helpers { sample, small_disk }

// The headers take the first two blocks of region 0.
with Device = small_disk(32)

// Makes a file of this many regions' worth of bytes, and puts them on the disk without a sync.
fn write_unsynced(edit fs: FileSystem, name: Str, regions: Int) {
  fs.create(name)
  fs.append(name, sample(256 * regions, regions))
  fs.write_buffers()
}

// Syncs three empty files, and "old", whose regions have holes where another file was recorded.
fn with_a_hole_in_each_region(options: Options) -> FileSystem {
  var fs = FileSystem.format(options)
  for name in ["old", "chat", "a", "b", "c"] { fs.create(name) }
  for _ in 0..16 {
    fs.append("old", sample(192))
    fs.append("chat", sample(64))
    fs.write_buffers()
  }

  fs.remove("chat")
  fs.sync()
  fs
}

// Names and reads.

test "files that grow side by side read back, from any offset" {
  var fs = FileSystem.format(Options { buffer_bytes: each(0, 300, 2000) })
  fs.create("b")
  fs.create("a")
  (a, b) = (sample(700, 1), sample(700, 2))
  step = each(1, 63, 64, 100, 700)
  for at in 0..700 by step {
    fs.append("a", a[at..].first_items(step))
    fs.append("b", b[at..].first_items(step))
  }

  expect fs.names() == ["a", "b"] and fs.size_of("a") == 700
  expect fs.read("a") == a and fs.read("b") == b
  for offset in [0, 1, 63, 64, 300, 699, 700, 701, 1 << 56] {
    for count in [0, 1, 64, 200, 1 << 56] {
      expect fs.read("a", offset, count) == a[min(offset, 700)..].first_items(count)
    }
  }
}

test "a name has to be new to create, and known for anything else" {
  var fs = FileSystem.format()
  fs.create("a")
  expect fs.create("a") fails Problem.exists("a")
  expect fs.read("a") == []
  fs.remove("a")
  expect fs.size_of("a") is none
  expect fs.remove("a") fails Problem.missing("a")
  expect fs.read("a") fails Problem.missing("a")
  expect fs.append("a", [1]) fails Problem.missing("a")
}

test "each refusal says what's wrong" {
  var fs = FileSystem.format(), texts = List<Text>()
  fs.create("a")
  fs.create("a") catch e { texts.push("{e}") }
  fs.remove("b") catch e { texts.push("{e}") }
  fs.append("a", sample(8192)) catch e { texts.push("{e}") }
  expect texts == ["there's already a file named a", "there's no file named b", "the disk is full"]
}

// Formats and mounts.

test "a disk needs room for the headers"
    with Device = SimDisk.new(Geometry { region_blocks: 1, region_count: 1 }) {
  expect FileSystem.format() fails Problem.full
  expect FileSystem.mount() fails MountError.not_formatted
}

test "a mount finds what was synced, and carries on from there" {
  var before = FileSystem.format()
  before.create("a")
  before.append("a", sample(100))
  before.sync()
  before.append("a", sample(500, 1))
  write_unsynced(edit before, "unsynced", 1)

  var fs = FileSystem.mount()
  fs.append("a", sample(90, 2))
  expect fs.names() == ["a"] and fs.read("a") == sample(100) + sample(90, 2)
}

test "a mount uses the options that it's given" {
  _ = FileSystem.format()
  var fs = FileSystem.mount(Options { batch_regions: 4, horizon: 0s, buffer_bytes: 0 })
  fs.create("a")
  fs.append("a", sample(2560))
  fs.remove("a")
  fs.between_matches(1s)
  expect Device.meter.regions_discarded == 10 and Device.meter.discards == 3
}

test "a disk that has grown can be mounted, and its new room used" {
  var before = FileSystem.format(), image = [u8(0); 8192]
  write_unsynced(edit before, "a", 5)
  before.sync()
  Device.read(0, edit image)
  with Device = small_disk(128) {
    Device.write(0, image)
    var fs = FileSystem.mount()
    write_unsynced(edit fs, "b", 50)
    expect fs.read("a") == sample(1280, 5) and fs.read("b") == sample(12_800, 50)
  }
}

test "a disk is refused if it has no room for another catalog, since it could never be emptied" {
  // The headers, the file and the catalog take 23 blocks.
  var before = FileSystem.format(), image = [u8(0); 23 * 64]
  write_unsynced(edit before, "a", 5)
  before.sync()
  Device.read(0, edit image)
  region_count = each(23, 24)
  with Device = SimDisk.new(Geometry { block_size: 64, region_blocks: 1, region_count }) {
    Device.write(0, image)
    if region_count == 23 {
      expect FileSystem.mount() fails MountError.damaged
    } else {
      expect FileSystem.mount().read("a") == sample(1280, 5)
    }
  }
}

fn four_blocks_at(first: Int) -> File {
  File.from_saved(256, [Extent { first, end: first + 4 }], 64) else panic("256 bytes take four")
}

test "a catalog whose files share a block is refused" {
  second = each(20, 23, 24)
  files: Map<Text, File> = Map.of_pairs([("a", four_blocks_at(20)), ("b", four_blocks_at(second))])
  var volume = Volume.open()
  var books = Bookkeeping.format(edit volume)
  books.save(edit volume, catalog.encode(files))
  if second < 24 {
    expect FileSystem.mount() fails MountError.damaged
  } else {
    expect FileSystem.mount().names() == ["a", "b"]
  }
}

test "a catalog with a good checksum and a wrong number is refused, or else can be used" (
  field: u8,
  number: u64,
) {
  files: Map<Text, File> =
    Map.of_pairs([("a.replay", four_blocks_at(20)), ("", four_blocks_at(30))])
  var saved = catalog.encode(files), volume = Volume.open()
  saved.store_le64(Int(field) * 8 % saved.size, number)
  var books = Bookkeeping.format(edit volume)
  books.save(edit volume, saved)
  var fs = FileSystem.mount() catch MountError.damaged { return }
  for name in fs.names() {
    bytes = fs.read(name)
    fs.append(name, "end")
    fs.trim()
    expect fs.read(name) == bytes + "end".bytes
  }
}

// Failures and power cuts.

test "after a change fails, nothing more is done until the disk is mounted again" {
  var fs = FileSystem.format()
  write_unsynced(edit fs, "a", 1)
  Device.fail_after(0)
  expect fs.sync() fails DeviceError { .. }
  Device.recover()
  expect fs.create("b") fails DeviceError { .. }
  expect fs.append("a", [1]) fails DeviceError { .. }
  expect fs.read("a") fails DeviceError { .. }
  expect fs.remove("a") fails DeviceError { .. }
  for (name, size) in [("a", 0), ("a", 256), ("a", 257), ("b", 0)] {
    expect fs.shorten(name, size) fails DeviceError { .. }
  }

  expect fs.between_matches(1s) fails DeviceError { .. }
  expect fs.trim() fails DeviceError { .. }
  expect fs.pack() fails DeviceError { .. }
  expect FileSystem.mount().names() == []
}

test "a failed read can be tried again" {
  var fs = FileSystem.format()
  write_unsynced(edit fs, "a", 1)
  fs.sync()
  Device.fail_after(0)
  expect fs.read("a") fails DeviceError { .. }
  Device.recover()
  expect fs.read("a") == sample(256, 1)
}

test "a power cut at any request of a break leaves the files from before it or after it" {
  var fs = FileSystem.format(Options { batch_regions: 2, horizon: 0s })
  write_unsynced(edit fs, "old", 5)
  fs.sync()
  write_unsynced(edit fs, "new", 3)
  fs.remove("old")
  Device.fail_after(each(0..16))
  var is_synced = true
  fs.between_matches(1s) catch _ { is_synced = false }
  Device.cut_power(each(0..8))

  var after = FileSystem.mount()
  after.trim()
  if is_synced or after.names() != ["old"] {
    expect after.names() == ["new"] and after.read("new") == sample(768, 3)
  } else {
    expect after.read("old") == sample(1280, 5)
  }
}
