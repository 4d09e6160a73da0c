// Packs what survives a purge, on a disk of 256 regions of 4 MiB with the default timing.

import ../device { Device }
import ../thinfs { FileSystem, Options }
import ./helpers { large_disk, sample }
import ./purge_helpers {
  Packing, expect_replays, fail_each_request, keep_only, survives_purge, with_400_replays,
  with_purged_replays,
}

with Device = large_disk()

fn purge_and_trim(is_kept: fn(Int) -> Bool) {
  var fs = with_purged_replays(is_kept)
  fs.trim()
}

// Takes a break, and returns what's left of its gap.
fn start_break(edit fs: FileSystem, gap: Duration) -> Duration {
  deadline = Device.now() + gap
  fs.between_matches(gap)
  expect Device.now() <= deadline
  deadline - Device.now()
}

test "a full pack releases what a trim can't, and a second one does nothing" {
  set_time_limit(120s)
  purge_and_trim(survives_purge)
  var fs = FileSystem.mount()
  fs.trim()
  expect fs.usage().moved_blocks == 0 and Device.billed_count == 40
  fs.pack()
  expect Device.billed_count is 11 | 12 and 7168 <= fs.usage().moved_blocks <= 10_240

  before = Device.meter
  fs.pack()
  expect Device.meter.writes == before.writes and Device.meter.discards == before.discards
  expect_replays(fs, survives_purge)
  expect FileSystem.mount().usage().moved_blocks == 0
}

test "one long break packs the purged disk, and blocks nothing" {
  set_time_limit(120s)
  purge_and_trim(survives_purge)
  var fs = FileSystem.mount()
  blocked_before = Device.meter.blocked
  Device.advance(start_break(edit fs, 20s))
  expect Device.billed_count is 11 | 12 and Device.meter.blocked == blocked_before
  expect_replays(fs, survives_purge)
}

test "with the percentage at 0, a break moves nothing, and a full pack still does" {
  set_time_limit(120s)
  purge_and_trim(survives_purge)
  var fs = FileSystem.mount(Options { pack_percent: 0 })
  Device.advance(start_break(edit fs, 20s))
  expect fs.usage().moved_blocks == 0 and Device.billed_count == 40
  fs.pack()
  expect Device.billed_count is 11 | 12
  expect_replays(fs, survives_purge)
}

test "short breaks each pack what fits, and later ones carry on" {
  set_time_limit(120s)
  purge_and_trim(survives_purge)
  var fs = FileSystem.mount()
  Device.advance(start_break(edit fs, 20ms))
  expect fs.usage().moved_blocks == 0 and Device.billed_count == 40

  // A region takes about 7.25ms to move and discard, after 20ms of setup and 0.6ms for the save.
  Device.advance(start_break(edit fs, 50ms))
  expect Device.billed_count == 36 and Device.discards_in_flight() == 0
  for _ in 1..40 {
    Device.advance(start_break(edit fs, 50ms))
    expect Device.discards_in_flight() == 0
  }

  expect Device.billed_count is 11 | 12
  expect_replays(fs, survives_purge)
}

test "nothing moves while that would only add to the regions that are kept back" {
  set_time_limit(120s)
  var fs = with_400_replays()
  Device.advance(start_break(edit fs, 20s))
  keep_only(edit fs, survives_purge)
  Device.advance(start_break(edit fs, 20s))
  expect fs.usage().moved_blocks == 0 and Device.meter.discards == 0 and Device.billed_count == 101
  Device.advance(31m)
  Device.advance(start_break(edit fs, 20s))
  expect Device.billed_count is 11 | 12
  expect_replays(fs, survives_purge)
}

fn is_among_three_in_four(number: Int) -> Bool { number % 4 != 3 }

test "regions that are three quarters full need a higher percentage, or a full pack" {
  set_time_limit(120s)
  purge_and_trim(is_among_three_in_four)
  var fs = FileSystem.mount()
  Device.advance(start_break(edit fs, 20s))
  expect fs.usage().moved_blocks == 0 and Device.billed_count == 100
  if each(true, false) {
    fs = FileSystem.mount(Options { pack_percent: 80 })
    Device.advance(start_break(edit fs, 20s))
  } else {
    fs.pack()
  }

  expect Device.billed_count is 76 | 77
  expect_replays(fs, is_among_three_in_four)
}

test "a file that's scattered over 70 regions is packed, and can then be appended to" {
  set_time_limit(120s)
  var fs = FileSystem.format(Options { buffer_bytes: 0 })
  for name in ["a", "b"] { fs.create(name) }
  frame = List.filled(1013 * 4096, u8(7))
  for _ in 0..70 {
    fs.append("a", frame)
    fs.append("b", frame[..11 * 4096])
  }

  fs.remove("b")
  fs.sync()
  bytes = sample((3 << 20) + 200)
  fs.create("c")
  fs.append("c", bytes[..bytes.size - 100])
  fs.remove("a")
  fs.trim()
  expect Device.billed_count == 71
  fs.pack()
  expect Device.billed_count is 1 | 2
  fs.append("c", bytes.last_items(100))
  fs.sync()
  expect FileSystem.mount().read("c") == bytes
}

test "a full pack or a break that fails at any request loses nothing, and can be made up for" {
  set_time_limit(300s)
  var purged = large_disk()
  with Device = edit purged { purge_and_trim(survives_purge) }
  requests = fail_each_request(purged, each(Packing.all), disk => {
    with Device = edit disk {
      var fs = FileSystem.mount()
      expect_replays(fs, survives_purge)
      fs.pack()
      expect_replays(fs, survives_purge)
    }

    expect disk.billed_count is 11 | 12
  })

  // At least 28 replays were read and written.
  expect requests > 56
}
