// Tries each of packing's limits from both sides, on a disk whose regions have eight blocks.

import ../device { Device, DeviceError, DiscardCost, Geometry, IoCost, TransferCost }
import ../sim_disk { SimDisk, Timing }
import ../thinfs { FileSystem, Options, Problem }
import ./helpers { sample }

const block_size = 1024
const shape = Geometry { block_size, region_blocks: 8, region_count: 32 }

with Device = SimDisk.new(shape)

// Leaves this many blocks of the file "kept" in regions 1, 2 and so on, and mounts the disk. Region
// 0 has the headers and the catalog, and five free blocks.
fn with_live_blocks(counts: [Int], options: Options = Options {}) -> FileSystem {
  var fs = FileSystem.format(Options { buffer_bytes: 0 })
  for name in ["kept", "gone"] { fs.create(name) }
  fs.append("gone", sample(6 * block_size))
  for count in counts {
    fs.append("kept", sample(count * block_size))
    fs.append("gone", sample((8 - count) * block_size))
  }

  fs.remove("gone")
  fs.sync()
  FileSystem.mount(options)
}

test "a region that's exactly half full is emptied by default, and a fuller one isn't" {
  (live, options, moved) =
    each((4, Options {}, 4), (5, Options {}, 0), (4, Options { pack_percent: 49 }, 0))
  var fs = with_live_blocks([live, 6, 6], options)
  fs.between_matches(1s)
  expect fs.usage().moved_blocks == moved
}

test "the headers' region isn't emptied, even if it's the emptiest" {
  var fs = with_live_blocks([5, 4, 6])
  fs.pack()
  expect Device.billed_regions() == [0, 1, 3] and fs.usage().moved_blocks == 4
}

test "a break packs as many regions as fit, to the microsecond" {
  // The save takes 612us, and each region takes 216us to move and 5ms to discard.
  (gap, regions) = each((25_827us, 0), (25_828us, 1), (31_043us, 1), (31_044us, 2))
  var fs = with_live_blocks([2, 2, 2, 2, 2])
  fs.between_matches(gap)
  expect fs.usage().moved_blocks == 2 * regions and Device.meter.regions_discarded == regions
}

// It makes each read twice and each flush three times, and may or may not say so.
type SlowDevice { is_honest: Bool }

SlowDevice is Device {
  forward geometry, discard_cost, now, is_billed, write
  forward discard, discards_in_flight, wait_for_discard

  fn io_cost(self) -> IoCost {
    if not @is_honest { return Device.io_cost() }
    reading = TransferCost { setup: 200us, per_block: 8us }
    IoCost { ..Device.io_cost(), reading, flush: 300us }
  }

  fn read(self, first: Int, edit bytes: [u8]) fails DeviceError {
    for _ in 0..2 { Device.read(first, edit bytes) }
  }

  fn flush(self) fails DeviceError {
    for _ in 0..3 { Device.flush() }
  }
}

test "reads, writes and flushes are each counted at their own cost" {
  (gap, regions) = each((26_535us, 0), (26_536us, 1))
  var fs = with_live_blocks([2, 2, 2])
  with Device = SlowDevice { is_honest: true } { fs.between_matches(gap) }
  expect fs.usage().moved_blocks == 2 * regions and Device.meter.regions_discarded == regions
}

test "if the moves take longer than estimated, a discard that would overrun is left for later" {
  var fs = with_live_blocks([2, 4, 7])
  with Device = SlowDevice { is_honest: false } { fs.between_matches(26ms) }
  expect fs.usage().moved_blocks == 2 and Device.meter.discards == 0
  fs.between_matches(25ms)
  expect Device.meter.regions_discarded == 1
}

test "regions that are already empty have first call on a break's time" {
  (gap, discarded, moved) = each((34ms, 2, 0), (40ms, 3, 0), (41ms, 4, 1))
  var fs = with_live_blocks([1, 0, 0, 0, 2])
  fs.between_matches(gap)
  expect Device.meter.regions_discarded == discarded and fs.usage().moved_blocks == moved
}

test "a break doesn't pack while a discard is in flight" {
  var fs = with_live_blocks([1, 0, 4])
  fs.between_matches(25ms)
  fs.between_matches(1s)
  expect fs.usage().moved_blocks == 0 and Device.meter.blocked == 0s
  Device.advance(25ms)
  fs.between_matches(1s)
  expect fs.usage().moved_blocks == 1
}

test "a break makes up the regions to keep back, but only if it can then release one more" {
  var fs = with_live_blocks([1, 1, 1, 1, 1, 1], Options { buffer_bytes: 0 })

  // The server grows by two regions, which end up holding a file that stays.
  for (name, blocks) in [("gone", 5 + 6 * 7), ("new", 16)] {
    fs.create(name)
    fs.append(name, sample(blocks * block_size))
  }

  fs.remove("gone")
  fs.sync()
  (gap, moved, idle, discarded) = each((26_235us, 0, 0, 0), (26_236us, 3, 2, 1), (1s, 5, 2, 3))
  fs.between_matches(gap)
  usage = fs.usage()
  expect usage.moved_blocks == moved and usage.idle_regions == idle
  expect usage.discarding_regions == discarded
}

test "a disk that's nearly full is packed, and can then be filled and emptied again" {
  var fs = with_live_blocks(List.filled(30, 7))
  bytes = fs.read("kept")
  fs.pack()
  expect Device.billed_count == 27 and fs.read("kept") == bytes

  for _ in 0..50 {
    fs.append("kept", sample(block_size)) catch Problem.full {}
  }

  expect fs.append("kept", [1]) fails Problem.full
  fs.pack()
  fs.remove("kept")
  fs.pack()
  expect Device.billed_regions() == [0]
}

test "a run is moved as far as its unreadable block, and is only tried again after a mount" {
  options = Options { buffer_bytes: block_size }
  var fs = with_live_blocks([4, 6, 6], options)
  (bytes, bad) = (fs.read("kept"), each(0..4))
  Device.make_unreadable(8 + bad)
  for _ in 0..2 { fs.between_matches(1s) }
  expect fs.usage().moved_blocks == bad and fs.usage().unreadable_regions == 1
  expect Device.meter.failed_reads == 1

  fs = FileSystem.mount(options)
  expect fs.usage().unreadable_regions == 0
  fs.between_matches(1s)
  expect fs.usage().unreadable_regions == 1 and Device.meter.failed_reads == 2
  expect fs.read("kept", 0, bad * block_size) == bytes[..bad * block_size]
  expect fs.read("kept", bad * block_size, 1) fails DeviceError { .. }
  expect fs.read("kept", (bad + 1) * block_size) == bytes[(bad + 1) * block_size..]
}

test "an unreadable region is counted until it has emptied, and can then be used and packed" {
  var fs = with_live_blocks([2], Options { buffer_bytes: 0 })
  Device.make_unreadable(8)
  fs.pack()
  for (blocks, counted) in [(1, 1), (0, 0)] {
    fs.shorten("kept", blocks * block_size)
    fs.pack()
    expect fs.usage().unreadable_regions == counted and Device.billed_count == 1 + counted
  }

  fs.create("gone")
  fs.append("gone", sample(5 * block_size))
  fs.append("kept", sample(2 * block_size))
  fs.remove("gone")
  expect Device.billed_regions() == [0, 1]
  fs.pack()
  expect Device.billed_regions() == [0] and fs.read("kept") == sample(2 * block_size)
}

// Each run fills one hole exactly. If the first one's hole went to the second, they'd all be split.
test "a run that stays behind doesn't make the later ones take longer"
    with Device =
      SimDisk.new(shape, Timing { discard: DiscardCost { setup: 0s, per_region: 0s } }) {
  var fs = with_live_blocks([1, 2, 2, 2, 2, 2, 7, 7, 6, 6, 6, 6, 6])
  Device.make_unreadable(8)

  // The save takes 612us, the first run 208us, and each other run 216us.
  deadline = Device.now() + 1900us
  fs.between_matches(1900us)
  expect Device.now() <= deadline and Device.meter.regions_discarded == 5
}
