// Shortens replays, on a disk of 256 regions of 4 MiB with the default timing.

import ../device { Device, DeviceError, Geometry }
import ../sim_disk { SimDisk }
import ../thinfs { FileSystem, Options, Problem }
import ./helpers { large_disk, mib, replay, sample, with_synced, write }

with Device = large_disk()

// Appends a block at a time to "a" until the disk is full, syncs, and returns what fitted.
fn fill_disk(edit fs: FileSystem) -> List<u8> {
  var fitted = List<u8>()
  fs.create("a")
  for block in replay(Device.geometry().block_count() * 4096).chunks(4096) {
    fs.append("a", block) catch Problem.full { break }
    fitted.extend(block)
  }

  fs.sync()
  fitted
}

expect "{Problem.too_short("a")}" == "the file named a is already shorter than that"

test "appends go on from the new end" {
  var fs = FileSystem.format()
  write(edit fs, "a", "hello world")
  fs.shorten("a", 5)
  expect fs.read("a") == "hello".bytes and fs.read("a", 5) == []
  fs.append("a", "!")
  fs.sync()
  expect FileSystem.mount().read("a") == "hello!".bytes
}

test "a refusal, or the present size, leaves nothing to sync" {
  var fs = with_synced(sample(10_000))
  before = Device.meter
  expect fs.shorten("a", each(10_001, 1 << 56)) fails Problem.too_short("a")
  expect fs.shorten("b", 0) fails Problem.missing("b")
  fs.shorten("a", 10_000)
  fs.sync()
  expect Device.meter == before and fs.read("a") == sample(10_000)
}

test "a block is freed once all of its bytes are cut off" {
  var fs = with_synced(sample(10_000))
  for (size, freed) in [(4097, 1), (4096, 1), (1, 0), (0, 1)] {
    live_before = fs.usage().live_blocks
    fs.shorten("a", size)
    fs.sync()
    expect fs.usage().live_blocks == live_before - freed
    fs = FileSystem.mount()
    expect fs.read("a") == sample(10_000)[..size] and fs.usage().live_blocks == live_before - freed
  }

  expect fs.names() == ["a"]
}

test "a trim releases the regions that were cut off" {
  var fs = with_synced(replay(40 * mib))
  expect Device.billed_count == 11
  fs.shorten("a", 6 * mib)
  expect Device.billed_count == 11
  fs.trim()
  expect Device.billed_count == 2 and fs.read("a") == replay(6 * mib)
  fs.shorten("a", 0)
  fs.trim()
  expect Device.billed_count == 1
}

test "shortening isn't blocked by a discard in flight" {
  var fs = FileSystem.format()
  write(edit fs, "a", replay(mib))
  write(edit fs, "b", replay(40 * mib, 1))
  fs.sync()
  fs.remove("b")
  fs.sync()
  fs = FileSystem.mount()
  fs.between_matches(20s)
  (time, meter) = (Device.time, Device.meter)
  fs.shorten("a", 100)
  expect Device.discards_in_flight() == 1 and Device.time == time and Device.meter == meter
  expect fs.read("a") == replay(100)
}

test "shortening makes room on a full disk"
    with Device = SimDisk.new(Geometry { region_count: 4 }) {
  var fs = FileSystem.format()
  bytes = fill_disk(edit fs)
  fs.shorten("a", 8 * mib)
  write(edit fs, "b", replay(mib, 1))
  expect fs.read("a") == bytes[..8 * mib] and fs.read("b") == replay(mib, 1)
}

test "shortened replays are packed like any others" {
  set_time_limit(120s)
  var fs = FileSystem.format()
  for number in 0..40 { write(edit fs, "{number}", replay(4 * mib, number)) }
  fs.sync()
  for name in fs.names() { fs.shorten(name, mib) }
  fs.trim()
  expect Device.billed_count == 40
  fs.pack()
  expect Device.billed_count is 11 | 12
  fs = FileSystem.mount()
  for number in 0..40 { expect fs.read("{number}") == replay(mib, number) }
}

test "a full disk takes back the bytes of a cut block, though it has no room to replace it"
    with Device = SimDisk.new(Geometry { region_blocks: 4, region_count: 4 }) {
  var fs = FileSystem.format(Options { buffer_bytes: each(0, mib) })
  bytes = fill_disk(edit fs)
  for _ in 0..5 {
    fs.shorten("a", bytes.size - 3)
    expect fs.append("a", "more") fails Problem.full
    fs.append("a", "end")
    fs.sync()
    fs.shorten("a", bytes.size - 3)
    fs.append("a", "new")
  }

  fs.sync()
  expect FileSystem.mount().read("a") == concat([bytes[..bytes.size - 3], "new"])
}

test "restarting a round sends no request while its appends fit in memory" {
  var fs = with_synced(sample(10_000))
  Device.fail_after(0)
  for size in [9000, 9003, 9000, 8192, 5000] {
    fs.shorten("a", size)
    fs.append("a", "again")
  }

  Device.recover()
  fs.sync()
  expect FileSystem.mount().read("a") == sample(5000) + "again".bytes
}

test "a power cut at any request after a restarted round leaves the old replay or the new one" {
  (synced, added) = (sample(10_000), sample(each(10, 5000), 1))
  var fs = with_synced(synced, Options { buffer_bytes: each(0, mib) }), is_synced = true
  size = each(4096, 5000, 9999)
  fs.shorten("a", size)
  Device.fail_after(each(0..12))
  {
    fs.append("a", added)
    fs.sync()
  } catch DeviceError(_) {
    is_synced = false
  }

  // Even with no power cut, a mount would find any write that had gone through.
  if each(true, false) { Device.cut_power(size) } else { Device.recover() }
  found = FileSystem.mount().read("a")
  expect found == synced[..size] + added or (found == synced and not is_synced)
}
