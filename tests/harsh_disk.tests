// Runs the file system on a device that takes the liberties which device.stet allows and SimDisk
// doesn't. A request that fails may have taken effect, a power cut tears a write at any byte, a
// discard scrambles its regions at once and ends at any time, and nothing reads as zeros.

import random { Rng }
import ../device { Device, DeviceError, DiscardCost, Extent, Geometry, IoCost }
import ../thinfs { FileSystem, Options, Problem }
import ./helpers { Files, files_in }

type HarshDisk {
  shape: Geometry,
  rng: Rng,
  bytes: List<u8>,
  flushed: List<u8>,
  billed: Set<Int> = Set(),
  queue: Deque<List<Int>> = Deque(),
  failure_rate: F64 = 0.0,
}

fn HarshDisk.new(shape: Geometry, seed: Int) -> HarshDisk {
  var rng = random.new(seed)
  bytes = rng.bytes(shape.block_count() * shape.block_size)
  HarshDisk { shape, rng, bytes, flushed: bytes }
}

fn HarshDisk.finish_discard(edit self) {
  regions = @queue.pop_front() else return
  for region in regions { @billed.swap_remove(region) }
}

fn HarshDisk.end_request(edit self) {
  if @rng.chance(0.1) { @finish_discard() }
  if @rng.chance(@failure_rate) { fail DeviceError { reason: "the reply was lost" } }
}

fn HarshDisk.cut_power(edit self) {
  for at, byte in @flushed {
    if @bytes[at] != byte and @rng.chance(0.5) { @bytes[at] = byte }
  }

  @flushed = @bytes
  @queue.clear()
}

HarshDisk is Device {
  fn geometry(self) -> Geometry { @shape }
  fn discard_cost(self) -> DiscardCost { DiscardCost { setup: 0s, per_region: 0s } }
  fn io_cost(self) -> IoCost { IoCost.uniform(0s, 0s) }
  fn now(self) -> Duration { -1h }
  fn is_billed(self, region: Int) -> Bool { @billed.has(region) }
  fn discards_in_flight(self) -> Size { @queue.size }

  fn read(edit self, first: Int, edit bytes: [u8]) fails DeviceError {
    bytes.copy_from(@bytes[first * @shape.block_size..][..bytes.size])
    @end_request()
  }

  fn write(edit self, first: Int, bytes: [u8]) fails DeviceError {
    size = @shape.block_size
    for at in 0..bytes.size by size {
      region = @shape.region_of(first + at / size)
      expect not @queue.any(regions => regions.has(region))
      @billed.add(region)
      @bytes[first * size + at..][..size].copy_from(bytes[at..][..size])
      @end_request()
    }
  }

  fn flush(edit self) fails DeviceError {
    @end_request()
    @flushed.copy_from(@bytes)
    @end_request()
  }

  fn discard(edit self, extents: [Extent]) fails DeviceError {
    var regions = List<Int>()
    for extent in extents {
      @bytes[extent.first * @shape.block_size..extent.end * @shape.block_size].fill(0xdd)
      for region in @shape.region_of(extent.first)..@shape.region_of(extent.end) {
        regions.push(region)
      }
    }

    @queue.push_back(regions)
    @end_request()
  }

  fn wait_for_discard(edit self) fails DeviceError {
    @finish_discard()
    @end_request()
  }
}

// Makes one random call. `durable` is what a mount may find, since any call may sync first.
fn take_step(edit fs: FileSystem, edit files: Files, edit durable: List<Files>, edit rng: Rng) {
  durable.push_unique(files)
  name = "é".repeat([0, 1, 2, 60][rng.below(4)])
  match rng.below(12) {
    0 => {
      if rng.chance(0.5) { fs.trim() } else { fs.pack() }
      durable = [files]
      billed = List.filled_by(Device.geometry().region_count, region => Device.is_billed(region))
      expect billed.count(is_billed => is_billed) == fs.usage().used_regions
    }
    1 | 2 => {
      fs.between_matches(Duration.from_ms([Int.min_value(), 0, Int.max_value()][rng.below(3)]))
      durable = [files]
    }
    _ if not files.has(name) => {
      fs.create(name)
      files[name] = []
    }
    3 | 4 => {
      fs.remove(name)
      _ = files.swap_remove(name)
    }
    5 | 6 => {
      size = rng.below(files[name].size + 1)
      fs.shorten(name, size)
      files[name].truncate(size)
    }
    else => {
      bytes = rng.bytes(rng.below([40, 600][rng.below(2)]))
      fs.append(name, bytes)
      files[name].extend(bytes)
    }
  }
}

test "files survive a harsh device, of any small shape" (seed: u32) {
  var rng = random.new(seed)
  shape = Geometry {
    block_size: rng.between(64, 130),
    region_blocks: rng.between(1, 6),
    region_count: rng.between(2, 16),
  }

  options = Options {
    batch_regions: [1, Int.max_value()][rng.below(2)],
    horizon: 0s,
    buffer_bytes: [0, 300, 1 << 56][rng.below(3)],
    pack_percent: [0, 50, 100][rng.below(3)],
  }

  var disk = HarshDisk.new(shape, rng.below(1 << 30)), files = Files()
  var durable: List<Files> = [files]
  var fs = with Device = edit disk { FileSystem.format(options) }
  for _ in 0..100 {
    var has_failed = false
    disk.failure_rate = 0.01
    with Device = edit disk {
      take_step(edit fs, edit files, edit durable, edit rng) catch e {
        if e is Problem(problem) { expect problem == :full } else { has_failed = true }
      }
    }

    disk.failure_rate = 0.0
    if has_failed {
      if rng.chance(0.6) { disk.cut_power() }
      fs = with Device = edit disk { FileSystem.mount(options) }
      files = with Device = edit disk { files_in(fs) }
      expect durable.has(files)
      durable = [files]
    }

    with Device = edit disk { expect files_in(fs) == files }
  }
}

test "packing changes no file, however often it fails" (seed: u32) {
  var rng = random.new(seed)
  shape = Geometry { block_size: rng.between(64, 130), region_blocks: 8, region_count: 24 }
  options = Options { horizon: 0s, buffer_bytes: [0, 300][rng.below(2)] }
  var disk = HarshDisk.new(shape, rng.below(1 << 30))
  files = with Device = edit disk {
    var first = FileSystem.format(options)
    for name in ["a", "b", "gone"] { first.create(name) }
    for _ in 0..60 {
      first.append(["a", "b", "gone", "gone", "gone"][rng.below(5)], rng.bytes(rng.below(200)))
    }

    first.remove("gone")
    first.sync()
    files_in(first)
  }

  for failure_rate in [0.1, 0.03, 0.01, 0.01, 0.01, 0.0] {
    var fs = with Device = edit disk { FileSystem.mount(options) }
    disk.failure_rate = failure_rate
    with Device = edit disk {
      (if rng.chance(0.5) { fs.pack() } else { fs.between_matches(1s) }) catch _ {
        expect fs.remove("a") fails DeviceError { .. }
      }
    }

    disk.failure_rate = 0.0
    if rng.chance(0.6) { disk.cut_power() }
    with Device = edit disk { expect files_in(FileSystem.mount()) == files }
  }
}
