// Packs what survives a purge, on a disk of 256 regions of 4 MiB with the default timing.

import ../core/helpers { sample }
import ../device { Device, DeviceError, Geometry }
import ../sim_disk { SimDisk }
import ../thinfs { FileSystem, Options }

pub const shape = Geometry { block_size: 4096, region_blocks: 1024, region_count: 256 }

with Device = SimDisk.new(shape)

// It has 1 MiB, and no two blocks of any replays are the same.
pub fn replay(number: Int) -> List<u8> {
  var bytes = List.filled(1 << 20, u8(1 + number % 255))
  for block in 0..256 { bytes.store_le64(block * 4096, u64(number * 256 + block)) }
  bytes
}

pub fn with_400_replays() -> FileSystem {
  var fs = FileSystem.format()
  for number in 0..400 {
    fs.create("{number}")
    fs.append("{number}", replay(number))
  }

  fs.sync()
  fs
}

pub fn survives_purge(number: Int) -> Bool { number % 10 == 0 }

pub fn keep_only(edit fs: FileSystem, is_kept: fn(Int) -> Bool) {
  for number in 0..400 {
    if not is_kept(number) { fs.remove("{number}") }
  }
}

fn purge_and_trim(is_kept: fn(Int) -> Bool) {
  var fs = with_400_replays()
  keep_only(edit fs, is_kept)
  fs.trim()
}

pub fn expect_replays(fs: FileSystem, is_kept: fn(Int) -> Bool) {
  kept = List.filled_by(400, number => number).filter(number => is_kept(number))
  expect fs.names() == kept.map(number => "{number}").sorted()
  expect kept.all(number => fs.read("{number}") == replay(number))
}

// Takes a break, and returns what's left of its gap.
fn start_break(edit fs: FileSystem, gap: Duration) -> Duration {
  deadline = Device.now() + gap
  fs.between_matches(gap)
  expect Device.now() <= deadline
  deadline - Device.now()
}

test "a full pack releases what a trim can't, and a second one does nothing" {
  set_time_limit(120s)
  purge_and_trim(survives_purge)
  var fs = FileSystem.mount()
  fs.trim()
  expect fs.usage().moved_blocks == 0 and Device.billed_count == 40
  fs.pack()
  expect Device.billed_count is 11 | 12 and 7168 <= fs.usage().moved_blocks <= 10_240

  before = Device.meter
  fs.pack()
  expect Device.meter.writes == before.writes and Device.meter.discards == before.discards
  expect_replays(fs, survives_purge)
  expect FileSystem.mount().usage().moved_blocks == 0
}

test "one long break packs the purged disk, and blocks nothing" {
  set_time_limit(120s)
  purge_and_trim(survives_purge)
  var fs = FileSystem.mount()
  blocked_before = Device.meter.blocked
  Device.advance(start_break(edit fs, 20s))
  expect Device.billed_count is 11 | 12 and Device.meter.blocked == blocked_before
  expect_replays(fs, survives_purge)
}

test "with the percentage at 0, a break moves nothing, and a full pack still does" {
  set_time_limit(120s)
  purge_and_trim(survives_purge)
  var fs = FileSystem.mount(Options { pack_percent: 0 })
  Device.advance(start_break(edit fs, 20s))
  expect fs.usage().moved_blocks == 0 and Device.billed_count == 40
  fs.pack()
  expect Device.billed_count is 11 | 12
  expect_replays(fs, survives_purge)
}

test "short breaks each pack what fits, and later ones carry on" {
  set_time_limit(120s)
  purge_and_trim(survives_purge)
  var fs = FileSystem.mount()
  Device.advance(start_break(edit fs, 20ms))
  expect fs.usage().moved_blocks == 0 and Device.billed_count == 40

  // A region takes about 7.25ms to move and discard, after 20ms of setup and 0.6ms for the save.
  Device.advance(start_break(edit fs, 50ms))
  expect Device.billed_count == 36 and Device.discards_in_flight() == 0
  for _ in 1..40 {
    Device.advance(start_break(edit fs, 50ms))
    expect Device.discards_in_flight() == 0
  }

  expect Device.billed_count is 11 | 12
  expect_replays(fs, survives_purge)
}

test "nothing moves while that would only add to the regions that are kept back" {
  set_time_limit(120s)
  var fs = with_400_replays()
  Device.advance(start_break(edit fs, 20s))
  keep_only(edit fs, survives_purge)
  Device.advance(start_break(edit fs, 20s))
  expect fs.usage().moved_blocks == 0 and Device.meter.discards == 0 and Device.billed_count == 101
  Device.advance(31m)
  Device.advance(start_break(edit fs, 20s))
  expect Device.billed_count is 11 | 12
  expect_replays(fs, survives_purge)
}

fn is_among_three_in_four(number: Int) -> Bool { number % 4 != 3 }

test "regions that are three quarters full need a higher percentage, or a full pack" {
  set_time_limit(120s)
  purge_and_trim(is_among_three_in_four)
  var fs = FileSystem.mount()
  Device.advance(start_break(edit fs, 20s))
  expect fs.usage().moved_blocks == 0 and Device.billed_count == 100
  if each(true, false) {
    fs = FileSystem.mount(Options { pack_percent: 80 })
    Device.advance(start_break(edit fs, 20s))
  } else {
    fs.pack()
  }

  expect Device.billed_count is 76 | 77
  expect_replays(fs, is_among_three_in_four)
}

test "a file that's scattered over 70 regions is packed, and can then be appended to" {
  set_time_limit(120s)
  var fs = FileSystem.format(Options { buffer_bytes: 0 })
  for name in ["a", "b"] { fs.create(name) }
  frame = List.filled(1013 * 4096, u8(7))
  for _ in 0..70 {
    fs.append("a", frame)
    fs.append("b", frame[..11 * 4096])
  }

  fs.remove("b")
  fs.sync()
  bytes = sample((3 << 20) + 200)
  fs.create("c")
  fs.append("c", bytes[..bytes.size - 100])
  fs.remove("a")
  fs.trim()
  expect Device.billed_count == 71
  fs.pack()
  expect Device.billed_count is 1 | 2
  fs.append("c", bytes.last_items(100))
  fs.sync()
  expect FileSystem.mount().read("c") == bytes
}

test "a full pack or a break that fails at any request loses nothing, and can be made up for" {
  set_time_limit(300s)
  is_break = each(false, true)
  var purged = SimDisk.new(shape)
  with Device = edit purged { purge_and_trim(survives_purge) }

  var requests = 0
  loop {
    var disk = copy purged
    var fs = with Device = edit disk { FileSystem.mount() }
    disk.fail_after(requests)
    var has_failed = false
    with Device = edit disk {
      (if is_break { fs.between_matches(20s) } else { fs.pack() }) catch _ { has_failed = true }
    }

    if not has_failed { break }

    disk.cut_power(requests)
    with Device = edit disk {
      expect fs.sync() fails DeviceError { .. }
      var again = FileSystem.mount()
      expect_replays(again, survives_purge)
      again.pack()
      expect_replays(again, survives_purge)
    }

    expect disk.billed_count is 11 | 12
    requests += 1
  }

  // At least 28 replays were read and written.
  expect requests > 56
}
