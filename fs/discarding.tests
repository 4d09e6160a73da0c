// Tests what a trim releases, which discards fit in a break, and which regions it keeps back.

import ../sim_disk { Timing }
import ../tests/helpers { sample, small_disk }

with Device = small_disk(32)

// Regions 1 to 10 are idle, and none is kept back.
fn with_ten_idle_regions() -> FileSystem {
  var fs = FileSystem.format(Options { batch_regions: 4, horizon: 0s })
  write_unsynced(edit fs, "old", 10)
  fs.remove("old")
  fs
}

test "a trim releases the empty regions in batches, and leaves the others" {
  var fs = FileSystem.format(Options { batch_regions: 2 })
  write_unsynced(edit fs, "gone", 5)
  write_unsynced(edit fs, "kept", 2)
  fs.remove("gone")
  expect Device.billed_count == 8 and fs.usage().idle_regions == 4
  fs.trim()
  expect Device.billed_regions() == [0, 5, 6, 7] and Device.meter.discards == 2
  expect fs.read("kept") == sample(512, 2)
  expect fs.usage() == Usage {
    used_regions: 4,
    idle_regions: 0,
    discarding_regions: 0,
    released_regions: 28,
    live_blocks: 11,
    moved_blocks: 0,
  }
}

test "a trim also releases what the disk held before it was formatted" {
  Device.write(0, sample(4096))
  var fs = FileSystem.format()
  fs.trim()
  expect Device.billed_regions() == [0]
}

test "a break sends only what ends in time, so the next match isn't blocked" {
  var fs = with_ten_idle_regions()
  fs.between_matches(70ms)
  fs.between_matches(70ms)
  expect fs.usage().discarding_regions == 6 and Device.meter.discards == 2
  Device.advance(70ms)
  expect fs.usage().discarding_regions == 0 and fs.usage().released_regions == 27
  write_unsynced(edit fs, "next", 1)
  expect Device.billed_regions() == [0, 1, 2, 3, 4] and Device.meter.blocked == 0s
}

test "a break that's too short sends nothing" {
  var fs = with_ten_idle_regions()
  fs.between_matches(each(-1s, 0s, 24ms))
  expect Device.meter.discards == 0
}

test "the time that a break's sync takes comes out of its gap"
    with Device = small_disk(32, Timing { per_request: 10ms, per_block: 0s }) {
  var fs = with_ten_idle_regions()
  next_match = Device.now() + 80ms
  fs.between_matches(80ms)

  // The sync makes five requests, which leaves 30ms.
  expect fs.usage().discarding_regions == 2
  Device.advance(next_match - Device.now())
  expect Device.discards_in_flight() == 0
}

test "a match that starts early writes around the discards, and loses nothing to them" {
  var fs = with_ten_idle_regions()
  fs.between_matches(1s)
  write_unsynced(edit fs, "early", each(2, 8, 14))
  size = fs.size_of("early") else 0
  fs.trim()
  expect fs.read("early") == sample(size, size / 256) and Device.billed_count == 1 + size / 256
}

// Each write waits for the discard that's running, and each discard pays for its own setup.
test "smaller batches shorten an early match's longest wait, but block it for longer in all"
    with Device = small_disk(512) {
  (batch_regions, longest_wait, all_waits) = each((16, 100ms, 951ms), (1, 25ms, 3649ms))
  var fs = FileSystem.format(Options { batch_regions, horizon: 0s, buffer_bytes: 0 })
  write_unsynced(edit fs, "old", 152)
  fs.remove("old")
  fs.between_matches(20s)
  expect fs.usage().discarding_regions == 152

  fs.create("early")
  var waits = List<Duration>()
  while Device.discards_in_flight() > 0 {
    started = Device.now()
    fs.append("early", sample(64))
    waits.push(Device.now() - started)
    Device.advance(1ms)
  }

  expect waits.max() == longest_wait and Device.meter.blocked == all_waits
}

// The file system can't tell whether the device got a discard that failed. If it carried on, it
// could take an earlier one for finished, and write to its regions.
test "a failure at any request of a break or a trim stops the file system" {
  var fs = with_ten_idle_regions()
  fs.sync()

  // There are three discards, and a trim waits for each.
  (is_trim, requests) = each((false, 3), (true, 6))
  Device.fail_after(each(0..requests))
  if is_trim {
    expect fs.trim() fails DeviceError { .. }
  } else {
    expect fs.between_matches(1s) fails DeviceError { .. }
  }

  Device.recover()
  expect fs.create("new") fails DeviceError { .. }
}

test "regions that each match reuses aren't discarded until the server goes quiet" {
  var fs = FileSystem.format()
  for _ in 0..20 {
    write_unsynced(edit fs, "replay", 3)
    Device.advance(10m)
    fs.remove("replay")
    fs.between_matches(5s)
  }

  expect Device.meter.discards == 0 and Device.billed_count == 4
  Device.advance(30m)
  fs.between_matches(5s)
  Device.advance(5s)
  expect Device.meter.discards == 1 and Device.billed_count == 1
}

test "after a large purge, only what the matches will need is kept back" {
  var fs = FileSystem.format()
  write_unsynced(edit fs, "archive", 12)
  fs.between_matches(5s)
  Device.advance(1h)
  write_unsynced(edit fs, "replay", 2)
  fs.remove("archive")
  fs.between_matches(5s)
  expect fs.usage().idle_regions == 2 and fs.usage().discarding_regions == 9
}

test "what a disk already held isn't recent growth, so a mount keeps no regions back" {
  var before = FileSystem.format()
  write_unsynced(edit before, "archive", 10)
  before.sync()

  var fs = FileSystem.mount()
  fs.remove("archive")
  fs.between_matches(1s)
  Device.advance(1s)
  expect Device.billed_regions() == [0]
}

test "the headers aren't recent growth either, so a format keeps no regions back" {
  Device.write(0, sample(4096))
  var fs = FileSystem.format()
  fs.between_matches(1s)
  Device.advance(1s)
  expect Device.billed_regions() == [0]
}

test "growth is counted from a break, so refilling what a purge freed keeps nothing back" {
  var fs = FileSystem.format()
  write_unsynced(edit fs, "archive", 12)
  fs.between_matches(5s)
  Device.advance(1h)
  fs.remove("archive")
  write_unsynced(edit fs, "replay", 5)
  fs.remove("replay")
  fs.between_matches(5s)
  expect fs.usage().idle_regions == 0
}
