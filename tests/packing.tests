// Packs random layouts on small disks, and checks the rules of packing from the disk's own bytes,
// its bill and its clock.

import random { Rng }
import ../core/helpers { sample }
import ../device { Device, DeviceError, DiscardCost, Geometry }
import ../sim_disk { SimDisk, Timing }
import ../thinfs { FileSystem, Options, Problem }
import ./on_disk { Synced }

type Server { disk: SimDisk, fs: FileSystem, options: Options }

// Records files side by side, often until the disk is full, and removes or shortens some. The same
// seed gives the same server, so that two calls can be compared.
fn after_a_purge(seed: Int, pack_percent: thinfs.Percent) -> Server {
  var rng = random.new(seed)
  region_blocks = [2, 5, 16, 32][rng.below(4)]
  shape = Geometry { block_size: 64, region_blocks, region_count: rng.between(6, 40) }
  timing = Timing {
    per_request: [100us, 2ms][rng.below(2)],
    discard: DiscardCost { setup: [0s, 20ms][rng.below(2)] },
  }

  options = Options {
    batch_regions: [1, 3, 16][rng.below(3)],
    buffer_bytes: [0, 200, 1000][rng.below(3)],
    pack_percent,
  }

  var disk = SimDisk.new(shape, timing)
  var fs = with Device = edit disk { FileSystem.format(options) }
  with Device = edit disk {
    record_side_by_side(edit fs, edit rng, shape)
    fs.sync()

    // What it grows by after this mount is kept back.
    fs = FileSystem.mount(options)
    fs.append("0", sample(rng.below(3) * shape.region_bytes())) catch Problem.full {}
    share = [0.2, 0.5, 0.8][rng.below(3)]
    for name in fs.names() {
      if rng.chance(0.2) { fs.shorten(name, rng.below(fs.read(name).size + 1)) }
      if rng.chance(share) { fs.remove(name) }
    }

    if rng.chance(0.5) { fs.trim() } else { fs.sync() }
  }

  Server { disk, fs, options }
}

fn record_side_by_side(edit fs: FileSystem, edit rng: Rng, shape: Geometry) {
  files = min(rng.between(2, 8), shape.block_count() / 6)
  longest = shape.region_bytes() / [1, 2, 4][rng.below(3)] + 64
  for file in 0..files { fs.create("{file}") }
  for _ in 0..rng.between(1, 3) * shape.block_count() * 64 / longest {
    fs.append("{rng.below(files)}", rng.bytes(rng.below(longest))) catch Problem.full {}
  }
}

fn Server.synced(self) -> Synced { on_disk.last_synced(on_disk.image_of(@disk)) }

fn Server.moved_blocks(edit self) -> Int {
  with Device = edit @disk { @fs.usage().moved_blocks }
}

// What a mount would find.
fn Server.files(self) -> Map<Text, List<u8>> {
  var same = copy @disk
  with Device = edit same {
    fs = FileSystem.mount()
    Map.of(fs.names(), name => (name, fs.read(name)))
  }
}

// Checks each round of packing, from the disk before and after it.
type RoundWatcher { before: Synced, image: List<u8>, percent: Int, most_bytes: Int }

fn Server.watcher(self, percent: Int) -> RoundWatcher {
  most_bytes = max(@options.buffer_bytes, 64)
  RoundWatcher { before: @synced(), image: on_disk.image_of(@disk), percent, most_bytes }
}

RoundWatcher is Device {
  forward geometry, discard_cost, io_cost, now, is_billed, flush
  forward discard, discards_in_flight, wait_for_discard

  fn read(self, first: Int, edit bytes: [u8]) fails DeviceError {
    expect bytes.size <= @most_bytes
    Device.read(first, edit bytes)
  }

  fn write(edit self, first: Int, bytes: [u8]) fails DeviceError {
    Device.write(first, bytes)
    @image[first * 64..][..bytes.size].copy_from(bytes)
    if first == 1 {
      after = on_disk.last_synced(@image)
      expect_good_round(@before, after, Device.geometry(), @percent)
      @before = after
    }
  }
}

fn count_by_region(blocks: [Int], shape: Geometry) -> List<Int> {
  var counts = List.filled(shape.region_count, 0)
  for block in blocks { counts[block / shape.region_blocks] += 1 }
  counts
}

fn expect_good_round(before: Synced, after: Synced, shape: Geometry, percent: Int) {
  (was_live, live) = (count_by_region(before.blocks, shape), count_by_region(after.blocks, shape))
  had = count_by_region(before.fixed_blocks(), shape)
  has = count_by_region(after.fixed_blocks(), shape)
  regions = List.filled_by(shape.region_count, region => region)
  sources = regions.filter(region => has[region] < had[region])
  others = regions.filter(region => was_live[region] > 0 and not sources.has(region))
  for source in sources {
    expect live[source] == 0 and was_live[source] * 100 <= percent * shape.region_blocks
    expect others.all(other => other == 0 or was_live[other] >= was_live[source])
  }

  for target in regions.filter(region => has[region] > had[region]) {
    expect was_live[target] > 0
    for fuller in others.filter(other => was_live[other] > was_live[target]) {
      expect was_live[fuller] + has[fuller] - had[fuller] == shape.region_blocks
    }
  }
}

// Takes a break with nothing to sync, and lets its gap pass.
fn Server.take_break(edit self, gap: Duration) {
  (deadline, blocked_before) = (@disk.time + gap, @disk.meter.blocked)
  var watcher = @watcher(@options.pack_percent)
  with Device = edit @disk {
    with Device = edit watcher { @fs.between_matches(gap) }
  }

  expect @disk.time <= deadline and @disk.meter.blocked == blocked_before
  @disk.advance(deadline - @disk.time)
  with Device = edit @disk { expect Device.discards_in_flight() == 0 }
}

fn Server.pack(edit self) {
  var watcher = @watcher(100)
  with Device = edit @disk {
    with Device = edit watcher { @fs.pack() }
  }
}

// One more than the fewest regions that could hold the live blocks, with the bookkeeping twice.
fn Server.most_regions(self) -> Int {
  saved = @synced()
  (saved.blocks.size + 2 + saved.catalog_blocks.size).ceil_div(@disk.shape.region_blocks) + 1
}

test "a full pack pays, comes within a region of the fewest, and leaves room to remove files" (
  seed: u32,
) {
  var packed = after_a_purge(seed, 0), trimmed = after_a_purge(seed, 0)
  packed.pack()
  with Device = edit trimmed.disk { trimmed.fs.trim() }
  expect packed.files() == trimmed.files() and trimmed.moved_blocks() == 0
  expect packed.disk.billed_count <= packed.most_regions()
  expect packed.disk.billed_count + Int(packed.moved_blocks() > 0) <= trimmed.disk.billed_count

  before = packed.disk.meter
  packed.pack()
  expect packed.disk.meter == before
  with Device = edit packed.disk {
    for name in packed.fs.names() {
      packed.fs.remove(name)
      packed.fs.trim()
    }
  }

  expect packed.disk.billed_regions() == [0]
}

test "a break that packs ends in time, and pays" (seed: u32) {
  var rng = random.new(Int(seed) + 1)
  var packed = after_a_purge(seed, [30, 50, 100][rng.below(3)]), plain = after_a_purge(seed, 0)
  gap = rng.below([40_000, 150_000, 1_000_000][rng.below(3)]) * 1us
  packed.take_break(gap)
  plain.take_break(gap)
  expect packed.files() == plain.files() and plain.moved_blocks() == 0
  if packed.moved_blocks() > 0 {
    expect packed.disk.billed_count < plain.disk.billed_count
  } else {
    expect packed.disk.meter == plain.disk.meter
  }
}

test "a long break at 100% packs as tightly as a full pack has to" (seed: u32) {
  var server = after_a_purge(seed, 100)
  server.fs = with Device = edit server.disk { FileSystem.mount(server.options) }
  server.take_break(1h)
  expect server.disk.billed_count <= server.most_regions()
}
