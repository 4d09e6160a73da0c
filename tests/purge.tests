// Packs what survives a purge, on a disk of 256 regions of 4 MiB with the default timing.

import ../core/helpers { sample }
import ../device { Device, DeviceError, Geometry }
import ../sim_disk { SimDisk }
import ../thinfs { FileSystem, Options }

const shape = Geometry { block_size: 4096, region_blocks: 1024, region_count: 256 }

with Device = SimDisk.new(shape)

// It has 1 MiB, and no two blocks of any replays are the same.
fn replay(number: Int) -> List<u8> {
  var bytes = List.filled(1 << 20, u8(1 + number % 255))
  for block in 0..256 { bytes.store_le64(block * 4096, u64(number * 256 + block)) }
  bytes
}

fn with_400_replays() -> FileSystem {
  var fs = FileSystem.format()
  for number in 0..400 {
    fs.create("{number}")
    fs.append("{number}", replay(number))
  }

  fs.sync()
  fs
}

fn survives_purge(number: Int) -> Bool { number % 10 == 0 }

fn keep_only(edit fs: FileSystem, is_kept: fn(Int) -> Bool) {
  for number in 0..400 {
    if not is_kept(number) { fs.remove("{number}") }
  }
}

fn purge_and_trim(is_kept: fn(Int) -> Bool) {
  var fs = with_400_replays()
  keep_only(edit fs, is_kept)
  fs.trim()
}

fn expect_replays(fs: FileSystem, is_kept: fn(Int) -> Bool) {
  kept = List.filled_by(400, number => number).filter(number => is_kept(number))
  expect fs.names() == kept.map(number => "{number}").sorted()
  expect kept.all(number => fs.read("{number}") == replay(number))
}

test "a full pack releases what a trim can't, and a second one does nothing" {
  set_time_limit(120s)
  purge_and_trim(survives_purge)
  var fs = FileSystem.mount()
  fs.trim()
  expect fs.usage().moved_blocks == 0 and Device.billed_count == 40
  fs.pack()
  expect Device.billed_count is 11 | 12 and 7168 <= fs.usage().moved_blocks <= 10_240

  before = Device.meter
  fs.pack()
  expect Device.meter.writes == before.writes and Device.meter.discards == before.discards
  expect_replays(fs, survives_purge)
  expect FileSystem.mount().usage().moved_blocks == 0
}

fn is_among_three_in_four(number: Int) -> Bool { number % 4 != 3 }

test "a full pack empties regions that are three quarters full" {
  set_time_limit(120s)
  purge_and_trim(is_among_three_in_four)
  var fs = FileSystem.mount()
  expect Device.billed_count == 100
  fs.pack()
  expect Device.billed_count is 76 | 77
  expect_replays(fs, is_among_three_in_four)
}

test "a file that's scattered over 70 regions is packed, and can then be appended to" {
  set_time_limit(120s)
  var fs = FileSystem.format(Options { buffer_bytes: 0 })
  for name in ["a", "b"] { fs.create(name) }
  frame = List.filled(1013 * 4096, u8(7))
  for _ in 0..70 {
    fs.append("a", frame)
    fs.append("b", frame[..11 * 4096])
  }

  fs.remove("b")
  fs.sync()
  bytes = sample((3 << 20) + 200)
  fs.create("c")
  fs.append("c", bytes[..bytes.size - 100])
  fs.remove("a")
  fs.trim()
  expect Device.billed_count == 71
  fs.pack()
  expect Device.billed_count is 1 | 2
  fs.append("c", bytes.last_items(100))
  fs.sync()
  expect FileSystem.mount().read("c") == bytes
}

test "a full pack that fails at any request loses nothing, and can be done again" {
  set_time_limit(300s)
  var purged = SimDisk.new(shape)
  with Device = edit purged { purge_and_trim(survives_purge) }

  var requests = 0
  loop {
    var disk = copy purged
    var fs = with Device = edit disk { FileSystem.mount() }
    disk.fail_after(requests)
    var has_failed = false
    with Device = edit disk {
      fs.pack() catch _ { has_failed = true }
    }

    if not has_failed { break }

    disk.cut_power(requests)
    with Device = edit disk {
      expect fs.sync() fails DeviceError { .. }
      var again = FileSystem.mount()
      expect_replays(again, survives_purge)
      again.pack()
      expect_replays(again, survives_purge)
    }

    expect disk.billed_count is 11 | 12
    requests += 1
  }

  // At least 28 replays were read and written.
  expect requests > 56
}
