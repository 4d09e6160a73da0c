// Makes one block of a small, known layout unreadable, on a disk of 256 regions of 4 MiB with the
// default timing.

import ../device { Device, DeviceError }
import ../thinfs { FileSystem, Options }
import ./helpers { large_disk, mib, replay, sample, with_synced, write }

const block_size = 4096

with Device = large_disk()

// The file "a" is in blocks 2 to 4, and the catalog is in block 5.
fn with_three_blocks() -> FileSystem { with_synced(sample(10_000)) }

// The first block of each write, apart from this many earlier ones.
fn writes_after(earlier: Size) -> List<Int> {
  Device.write.calls[earlier..].map(call => call.args.first)
}

test "an unreadable catalog fails a mount, which writes nothing" {
  _ = with_three_blocks()
  Device.make_unreadable(5)
  writes_before = Device.meter.writes
  var message = ""
  { _ = FileSystem.mount() } catch e { message = "{e}" }
  expect message == "the device failed: a block can't be read"
  expect Device.meter.writes == writes_before
}

test "an append to an unreadable block that packing hasn't met stops the file system" {
  var fs = with_three_blocks()
  Device.make_unreadable(4)
  fs.append("a", sample(10, 1))
  expect fs.sync() fails DeviceError { reason: "a block can't be read" }
  expect fs.create("b") fails DeviceError { reason: "a block can't be read" }

  // With that block cut off, the replay can go on.
  fs = FileSystem.mount()
  expect fs.size_of("a") == 10_000
  fs.shorten("a", 8192)
  fs.append("a", sample(10, 1))
  fs.sync()
  expect FileSystem.mount().read("a") == sample(8192) + sample(10, 1)
}

test "an unreadable block that has been freed is reused like any other" {
  var fs = with_three_blocks()
  Device.make_unreadable(3)
  fs.remove("a")
  fs.sync()
  writes_before = Device.meter.writes
  write(edit fs, "b", sample(10_000, 1))
  fs.sync()

  // Its two whole blocks are written together, and then its last, the catalog and the headers.
  expect writes_after(writes_before) == [2, 4, 5, 0, 1]
  expect FileSystem.mount().read("b") == sample(10_000, 1) and Device.meter.failed_reads == 0
}

test "a disk whose headers are both unreadable can be formatted again" {
  _ = with_three_blocks()
  for header in [0, 1] { Device.make_unreadable(header) }
  expect FileSystem.mount() fails DeviceError { reason: "a block can't be read" }
  _ = FileSystem.format()
  expect FileSystem.mount().names() == []
}

test "an unreadable region takes new blocks, and is counted until those have gone too" {
  var fs = FileSystem.format(Options { buffer_bytes: 0 })
  write(edit fs, "c", replay(1022 * block_size))
  write(edit fs, "a", replay(2 * block_size, 1))
  fs.remove("c")
  fs.sync()
  Device.make_unreadable(1024)
  fs.pack()
  expect Device.billed_count == 2 and fs.usage().unreadable_regions == 1

  write(edit fs, "b", replay(6 * mib, 2))
  fs.sync()
  expect Device.billed_count == 2
  fs.remove("a")
  fs.trim()
  expect fs.usage().unreadable_regions == 1 and fs.read("b") == replay(6 * mib, 2)
  fs.remove("b")
  fs.trim()
  expect Device.billed_count == 1 and fs.usage().unreadable_regions == 0
}

// Region 0 is only fuller than region 1 while the room for the blocks that stay behind counts.
test "a run that stays behind doesn't change where the new catalog goes" {
  var fs = FileSystem.format(Options { buffer_bytes: 0 })
  for name in ["a", "b", "c"] { fs.create(name) }
  for (name, blocks) in [("a", 600), ("b", 422), ("a", 603), ("c", 421), ("a", 2)] {
    fs.append(name, replay(blocks * block_size))
  }

  for name in ["b", "c"] {
    fs.remove(name)
    fs.sync()
  }

  fs = FileSystem.mount()
  Device.make_unreadable(2048)
  writes_before = Device.meter.writes
  fs.between_matches(20s)
  expect fs.usage().moved_blocks == 0 and fs.usage().unreadable_regions == 1
  expect writes_after(writes_before) == [606, 0, 1]
}
