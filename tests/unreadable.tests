// Makes blocks unreadable after a purge, on a disk of 256 regions of 4 MiB with the default timing.

import ../device { Device, DeviceError }
import ../thinfs { FileSystem }
import ./helpers { large_disk, mib, replay, write }
import ./purge_helpers {
  Packing, expect_replays, fail_each_request, pack_by, survives_purge, with_purged_replays,
}

// Replay 200 has five blocks before this one.
const bad_block = 51_207
const bad_offset = 5 * 4096

with Device = large_disk()

fn purge_and_mount() -> FileSystem {
  var fs = with_purged_replays(survives_purge)
  fs.sync()
  FileSystem.mount()
}

fn expect_only_the_bad_block_lost(fs: FileSystem) {
  for number in 0..400 by 10 {
    if number != 200 { expect fs.read("{number}") == replay(mib, number) }
  }

  expect fs.read("200") fails DeviceError { reason: "a block can't be read" }
  expect fs.read("200", 0, bad_offset) == replay(mib, 200)[..bad_offset]
  expect fs.read("200", bad_offset + 4096) == replay(mib, 200)[bad_offset + 4096..]
}

test "a break or a full pack goes on past an unreadable block, and so does recording" {
  set_time_limit(120s)
  var fs = purge_and_mount()
  Device.make_unreadable(bad_block)
  pack_by(edit fs, each(Packing.all))
  Device.advance(20s)
  expect Device.billed_count <= 13 and fs.usage().unreadable_regions == 1

  fs.between_matches(20s)
  expect Device.meter.failed_reads == 1
  write(edit fs, "new", replay(mib, 400))
  fs.sync()
  expect_only_the_bad_block_lost(fs)

  fs = FileSystem.mount()
  expect_only_the_bad_block_lost(fs)
  expect fs.read("new") == replay(mib, 400)
}

test "once the damaged replay is removed, a full pack is as tight as ever" {
  set_time_limit(120s)
  var fs = purge_and_mount()
  Device.make_unreadable(bad_block)
  fs.pack()
  write(edit fs, "new", replay(mib, 400))
  fs.remove("200")
  fs.sync()

  fs = FileSystem.mount()
  fs.pack()
  expect Device.billed_count <= 11 and fs.usage().unreadable_regions == 0
}

test "a break that meets an unreadable block, and fails at any request, loses nothing more" {
  set_time_limit(300s)
  var purged = large_disk()
  with Device = edit purged { _ = purge_and_mount() }
  purged.make_unreadable(bad_block)
  requests = fail_each_request(purged, :long_break, disk => {
    with Device = edit disk {
      fs = FileSystem.mount()
      expect fs.names().size == 40
      expect_only_the_bad_block_lost(fs)
    }
  })

  // At least 27 replays were read and written.
  expect requests > 54
}

test "an append to a block that packing can't read is refused, and stops nothing" {
  set_time_limit(120s)
  var fs = purge_and_mount()
  Device.make_unreadable(bad_block)
  fs.pack()
  fs.shorten("200", bad_offset + 10)
  expect fs.append("200", "more") fails DeviceError { .. }
  fs.sync()
  expect fs.size_of("200") == bad_offset + 10
  expect fs.read("200") fails DeviceError { .. }

  // With that block cut off, the replay can go on.
  fs.shorten("200", bad_offset - each(0, 10))
  kept = fs.read("200")
  fs.append("200", "more")
  fs.sync()
  expect FileSystem.mount().read("200") == kept + "more".bytes
}

test "one unreadable header doesn't fail a mount, unless the other is lost too" {
  set_time_limit(120s)
  _ = purge_and_mount()
  for header in [0, 1] {
    Device.make_unreadable(header)
    expect_replays(FileSystem.mount(), survives_purge)
  }

  header = each(0, 1)
  Device.make_unreadable(header)
  if each(true, false) {
    Device.make_unreadable(1 - header)
  } else {
    Device.write(1 - header, [u8(0); 4096])
  }

  writes_before = Device.meter.writes
  expect FileSystem.mount() fails DeviceError { reason: "a block can't be read" }
  expect Device.meter.writes == writes_before
}
