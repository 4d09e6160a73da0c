// Makes blocks unreadable after a purge, on a disk of 256 regions of 4 MiB with the default timing.

import ../device { Device, DeviceError }
import ../sim_disk { SimDisk }
import ../thinfs { FileSystem }
import ./purge { expect_replays, keep_only, replay, shape, survives_purge, with_400_replays }

// Replay 200 has five blocks before this one.
const bad_block = 51_207
const bad_offset = 5 * 4096

with Device = SimDisk.new(shape)

fn after_the_purge() -> FileSystem {
  var fs = with_400_replays()
  keep_only(edit fs, survives_purge)
  fs.sync()
  FileSystem.mount()
}

fn expect_only_the_bad_block_lost(fs: FileSystem) {
  for number in 0..400 by 10 {
    if number != 200 { expect fs.read("{number}") == replay(number) }
  }

  expect fs.read("200") fails DeviceError { reason: "a block can't be read" }
  expect fs.read("200", 0, bad_offset) == replay(200)[..bad_offset]
  expect fs.read("200", bad_offset + 4096) == replay(200)[bad_offset + 4096..]
}

test "a break or a full pack goes on past an unreadable block, and so does recording" {
  set_time_limit(120s)
  var fs = after_the_purge()
  Device.make_unreadable(bad_block)
  if each(true, false) { fs.between_matches(20s) } else { fs.pack() }
  Device.advance(20s)
  expect Device.billed_count <= 13 and fs.usage().unreadable_regions == 1

  fs.between_matches(20s)
  expect Device.meter.failed_reads == 1
  fs.create("new")
  fs.append("new", replay(400))
  fs.sync()
  expect_only_the_bad_block_lost(fs)

  fs = FileSystem.mount()
  expect_only_the_bad_block_lost(fs)
  expect fs.read("new") == replay(400)
}

test "once the damaged replay is removed, a full pack is as tight as ever" {
  set_time_limit(120s)
  var fs = after_the_purge()
  Device.make_unreadable(bad_block)
  fs.pack()
  fs.create("new")
  fs.append("new", replay(400))
  fs.remove("200")
  fs.sync()

  fs = FileSystem.mount()
  fs.pack()
  expect Device.billed_count <= 11 and fs.usage().unreadable_regions == 0
}

test "a break that meets an unreadable block, and fails at any request, loses nothing more" {
  set_time_limit(300s)
  var purged = SimDisk.new(shape)
  with Device = edit purged { _ = after_the_purge() }
  purged.make_unreadable(bad_block)

  var requests = 0
  loop {
    var disk = copy purged
    var fs = with Device = edit disk { FileSystem.mount() }
    disk.fail_after(requests)
    var has_failed = false
    with Device = edit disk {
      fs.between_matches(20s) catch _ { has_failed = true }
    }

    if not has_failed { break }

    disk.cut_power(requests)
    with Device = edit disk {
      expect fs.sync() fails DeviceError { reason: "a simulated failure" }
      again = FileSystem.mount()
      expect again.names().size == 40
      expect_only_the_bad_block_lost(again)
    }

    requests += 1
  }

  // At least 27 replays were read and written.
  expect requests > 54
}

test "an append to a block that packing can't read is refused, and stops nothing" {
  set_time_limit(120s)
  var fs = after_the_purge()
  Device.make_unreadable(bad_block)
  fs.pack()
  fs.shorten("200", bad_offset + 10)
  expect fs.append("200", "more") fails DeviceError { .. }
  fs.sync()
  expect fs.size_of("200") == bad_offset + 10
  expect fs.read("200") fails DeviceError { .. }

  // With that block cut off, the replay can go on.
  fs.shorten("200", bad_offset - each(0, 10))
  kept = fs.read("200")
  fs.append("200", "more")
  fs.sync()
  expect FileSystem.mount().read("200") == kept + "more".bytes
}

test "one unreadable header doesn't fail a mount, unless the other is lost too" {
  set_time_limit(120s)
  _ = after_the_purge()
  for header in [0, 1] {
    Device.make_unreadable(header)
    expect_replays(FileSystem.mount(), survives_purge)
  }

  header = each(0, 1)
  Device.make_unreadable(header)
  if each(true, false) {
    Device.make_unreadable(1 - header)
  } else {
    Device.write(1 - header, [u8(0); 4096])
  }

  writes_before = Device.meter.writes
  expect FileSystem.mount() fails DeviceError { reason: "a block can't be read" }
  expect Device.meter.writes == writes_before
}
