// Tests when a trim or a break moves the catalog. Packing has its tests in tests/.

import ../sim_disk { Timing }
import ../tests/helpers { small_disk }

with Device = small_disk(32)

test "a trim doesn't leave the catalog in a region of its own, if another has room" {
  var fs = FileSystem.format()
  write_unsynced(edit fs, "a", 5)
  fs.create("empty")
  fs.sync()
  fs.remove("a")
  fs.trim()
  expect Device.billed_regions() == [0]
}

test "a trim doesn't raise the bill of a disk that has nothing to give back" {
  // The catalog takes five blocks, in the rest of region 0 and in most of region 1.
  var fs = FileSystem.format()
  for number in 0..10 { fs.create("{number}") }
  fs.sync()
  expect Device.billed_regions() == [0, 1]
  fs.trim()
  expect Device.billed_regions() == [0, 1]
}

test "a quiet server's breaks release all that a trim would" {
  var fs = with_a_hole_in_each_region(Options {})
  fs.remove("old")
  for _ in 0..3 {
    fs.between_matches(20s)
    Device.advance(1h)
  }

  expect Device.billed_regions() == [0]
}

test "a break doesn't move the catalog if it has no time, or would be blocked" {
  var fs = with_a_hole_in_each_region(Options { horizon: 0s })
  fs.remove("old")
  fs.sync()
  writes_before = Device.meter.writes
  fs.between_matches(each(-1s, 0s))
  fs.discard(fs.volume.space.idle_regions())
  fs.between_matches(20s)
  expect Device.meter.writes == writes_before and Device.meter.blocked == 0s
}

test "a break doesn't overrun its gap to move the catalog, if its sync took over half"
    with Device = small_disk(32, Timing { per_request: 10ms, per_block: 0s }) {
  var fs = with_a_hole_in_each_region(Options {})
  fs.remove("old")

  // The sync makes seven requests.
  started = Device.now()
  fs.between_matches(100ms)
  expect Device.now() - started == 70ms
}

test "a break with nothing to sync moves the catalog just if that ends within its gap"
    with Device = small_disk(32, Timing {}) {
  var fs = with_a_hole_in_each_region(Options {})
  fs.remove("old")
  fs.sync()

  // The save makes four writes of one block each, and three flushes.
  (gap, lasts) = each((1us, 0s), (715us, 0s), (716us, 716us))
  started = Device.now()
  fs.between_matches(gap)
  expect Device.now() - started == lasts
}

test "a break doesn't move the catalog in time that an empty region's discard needs"
    with Device = small_disk(32, Timing {}) {
  var fs = with_a_hole_in_each_region(Options { horizon: 0s })
  fs.remove("old")
  fs.sync()
  (gap, writes) = each((30ms, 0), (31ms, 4))
  writes_before = Device.meter.writes
  fs.between_matches(gap)
  expect Device.meter.regions_discarded == 2 and Device.meter.writes == writes_before + writes
}
