// Packs random layouts on small disks, and checks the rules of packing from the disk's own bytes,
// its bill and its clock.

import random { Rng }
import ../device { Device, DeviceError, DiscardCost, Geometry }
import ../sim_disk { SimDisk, Timing }
import ../thinfs { FileSystem, Options, Problem }
import ./helpers { files_after_a_mount, sample }
import ./on_disk { Synced }

type Server {
  disk: SimDisk,
  fs: FileSystem,
  options: Options,

  // The regions in which packing has met a read that failed.
  unreadable: Set<Int> = Set(),
}

// Records files side by side, often until the disk is full, and removes or shortens some. The same
// seed gives the same server, so that two calls can be compared.
fn random_server(seed: Int, pack_percent: thinfs.Percent, per_region: Duration = 5ms) -> Server {
  var rng = random.new(seed)
  region_blocks = [2, 5, 16, 32][rng.below(4)]
  shape = Geometry { block_size: 64, region_blocks, region_count: rng.between(6, 40) }
  timing = Timing {
    per_request: [100us, 2ms][rng.below(2)],
    discard: DiscardCost { setup: [0s, 20ms][rng.below(2)], per_region },
  }

  options = Options {
    batch_regions: [1, 3, 16][rng.below(3)],
    buffer_bytes: [0, 200, 1000][rng.below(3)],
    pack_percent,
  }

  var disk = SimDisk.new(shape, timing)
  var fs = with Device = edit disk { FileSystem.format(options) }
  with Device = edit disk {
    record_at_random(edit fs, edit rng, shape)
    fs.sync()

    // What it grows by after this mount is kept back.
    fs = FileSystem.mount(options)
    fs.append("0", sample(rng.below(3) * shape.region_bytes())) catch Problem.full {}
    share = [0.2, 0.5, 0.8][rng.below(3)]
    for name in fs.names() {
      if rng.chance(0.2) { fs.shorten(name, rng.below(fs.read(name).size + 1)) }
      if rng.chance(share) { fs.remove(name) }
    }

    if rng.chance(0.5) { fs.trim() } else { fs.sync() }
  }

  Server { disk, fs, options }
}

fn record_at_random(edit fs: FileSystem, edit rng: Rng, shape: Geometry) {
  files = min(rng.between(2, 8), shape.block_count() / 6)
  longest = shape.region_bytes() / [1, 2, 4][rng.below(3)] + 64
  for file in 0..files { fs.create("{file}") }
  for _ in 0..rng.between(1, 3) * shape.block_count() * 64 / longest {
    fs.append("{rng.below(files)}", rng.bytes(rng.below(longest))) catch Problem.full {}
  }
}

fn Server.synced(self) -> Synced { on_disk.last_synced(on_disk.image_of(@disk)) }

fn Server.moved_blocks(edit self) -> Int {
  with Device = edit @disk { @fs.usage().moved_blocks }
}

// Checks each round of packing, from the disk before and after it.
type RoundWatcher {
  before: Synced,
  image: List<u8>,
  percent: Int,
  most_bytes: Int,
  unreadable: Set<Int>,
  has_read_failed: Bool = false,
}

fn Server.watcher(self, percent: Int) -> RoundWatcher {
  most_bytes = max(@options.buffer_bytes, 64)
  image = on_disk.image_of(@disk)
  RoundWatcher { before: @synced(), image, percent, most_bytes, unreadable: @unreadable }
}

RoundWatcher is Device {
  forward geometry, discard_cost, io_cost, now, is_billed, flush
  forward discard, discards_in_flight, wait_for_discard

  fn read(edit self, first: Int, edit bytes: [u8]) fails DeviceError {
    region = Device.geometry().region_of(first)
    expect bytes.size <= @most_bytes and not @unreadable.has(region)
    Device.read(first, edit bytes) catch e {
      @unreadable.add(region)
      @has_read_failed = true
      fail e
    }
  }

  fn write(edit self, first: Int, bytes: [u8]) fails DeviceError {
    Device.write(first, bytes)
    @image[first * 64..][..bytes.size].copy_from(bytes)
    if first == 1 {
      after = on_disk.last_synced(@image)
      @expect_good_round(after, Device.geometry())
      @before = after
      @has_read_failed = false
    }
  }
}

fn count_by_region(blocks: [Int], shape: Geometry) -> List<Int> {
  var counts = List.filled(shape.region_count, 0)
  for block in blocks { counts[block / shape.region_blocks] += 1 }
  counts
}

fn RoundWatcher.expect_good_round(self, after: Synced, shape: Geometry) {
  (was_live, live) = (count_by_region(@before.blocks, shape), count_by_region(after.blocks, shape))
  had = count_by_region(@before.fixed_blocks(), shape)
  has = count_by_region(after.fixed_blocks(), shape)
  regions = List.filled_by(shape.region_count, region => region)
  sources = regions.filter(region => has[region] < had[region])
  others = regions.filter(region => was_live[region] > 0 and not sources.has(region))
  for source in sources {
    expect live[source] == 0 or @unreadable.has(source)
    expect was_live[source] * 100 <= @percent * shape.region_blocks
    for emptier in others.filter(other => was_live[other] < was_live[source]) {
      expect emptier == 0 or @unreadable.has(emptier)
    }
  }

  for target in regions.filter(region => has[region] > had[region]) {
    expect was_live[target] > 0

    // The room that was meant for blocks that stayed behind may be left free.
    if @has_read_failed { continue }
    for fuller in others.filter(other => was_live[other] > was_live[target]) {
      expect was_live[fuller] + has[fuller] - had[fuller] == shape.region_blocks
    }
  }
}

// Takes a break with nothing to sync, and lets its gap pass.
fn Server.take_break(edit self, gap: Duration) {
  (deadline, blocked_before) = (@disk.time + gap, @disk.meter.blocked)
  var watcher = @watcher(@options.pack_percent)
  with Device = edit @disk {
    with Device = edit watcher { @fs.between_matches(gap) }
  }

  @unreadable = watcher.unreadable
  expect @disk.time <= deadline and @disk.meter.blocked == blocked_before
  @disk.advance(deadline - @disk.time)
  with Device = edit @disk { expect Device.discards_in_flight() == 0 }
}

fn Server.pack(edit self) {
  var watcher = @watcher(100)
  with Device = edit @disk {
    with Device = edit watcher { @fs.pack() }
  }

  @unreadable = watcher.unreadable
}

// One more than the fewest regions that could hold the live blocks, with the bookkeeping twice.
fn Server.most_regions(self) -> Int {
  saved = @synced()
  (saved.blocks.size + 2 + saved.catalog_blocks.size).ceil_div(@disk.shape.region_blocks) + 1
}

fn Server.expect_can_be_emptied(edit self) {
  with Device = edit @disk {
    for name in @fs.names() {
      @fs.remove(name)
      @fs.trim()
    }
  }

  expect @disk.billed_regions() == [0]
}

test "a full pack pays, comes within a region of the fewest, and leaves room to remove files" (
  seed: u32,
) {
  var packed = random_server(seed, 0), trimmed = random_server(seed, 0)
  packed.pack()
  with Device = edit trimmed.disk { trimmed.fs.trim() }
  expect files_after_a_mount(packed.disk) == files_after_a_mount(trimmed.disk)
  expect trimmed.moved_blocks() == 0
  expect packed.disk.billed_count <= packed.most_regions()
  expect packed.disk.billed_count + Int(packed.moved_blocks() > 0) <= trimmed.disk.billed_count

  before = packed.disk.meter
  packed.pack()
  expect packed.disk.meter == before
  packed.expect_can_be_emptied()
}

test "a break that packs ends in time, and pays" (seed: u32) {
  var rng = random.new(Int(seed) + 1)
  var packed = random_server(seed, [30, 50, 100][rng.below(3)]), plain = random_server(seed, 0)
  gap = rng.below([40_000, 150_000, 1_000_000][rng.below(3)]) * 1us
  packed.take_break(gap)
  plain.take_break(gap)
  expect files_after_a_mount(packed.disk) == files_after_a_mount(plain.disk)
  expect plain.moved_blocks() == 0
  if packed.moved_blocks() > 0 {
    expect packed.disk.billed_count < plain.disk.billed_count
  } else {
    expect packed.disk.meter == plain.disk.meter
  }
}

test "a long break at 100% packs as tightly as a full pack has to" (seed: u32) {
  var server = random_server(seed, 100)
  server.fs = with Device = edit server.disk { FileSystem.mount(server.options) }
  server.take_break(1h)
  expect server.disk.billed_count <= server.most_regions()
}

// Makes a few of the files' blocks unreadable, or many, or all.
fn Server.spoil_blocks(edit self, edit rng: Rng) {
  share = [0.02, 0.1, 0.3, 1.0][rng.below(4)]
  for block in @synced().fixed_blocks()[2..] {
    if rng.chance(share) { @disk.make_unreadable(block) }
  }
}

// Each block of each file that a mount would find, or none if it can't be read.
fn Server.blocks_of_files(self) -> Map<Text, List<List<u8>?>> {
  var same = copy @disk
  with Device = edit same {
    fs = FileSystem.mount()
    Map.of(fs.names(), name => {
      size = fs.size_of(name) else panic("the file was just listed")
      (name, List.filled_by(size.ceil_div(64), block => read_file_block(fs, name, block)))
    })
  }
}

fn read_file_block(fs: FileSystem, name: Str, block: Int) -> List<u8>? {
  fs.read(name, block * 64, 64) catch DeviceError(_) { return none }
}

test "whichever blocks are unreadable, packing loses no others, and empties the other regions" (
  seed: u32,
) {
  var rng = random.new(Int(seed) + 1), server = random_server(seed, 100)
  server.spoil_blocks(edit rng)
  blocks = server.blocks_of_files()
  if rng.chance(0.5) { server.take_break(rng.below(200) * 1ms) }
  server.pack()
  expect server.blocks_of_files() == blocks
  expect server.disk.billed_count <= server.most_regions() + server.unreadable.size
  usage = with Device = edit server.disk { server.fs.usage() }
  expect usage.unreadable_regions == server.unreadable.size

  before = server.disk.meter
  server.pack()
  expect server.disk.meter == before
  server.expect_can_be_emptied()
}

fn moved_in_break(seed: Int, gap: Duration) -> Int {
  var server = random_server(seed, 100, per_region: 0s)
  with Device = edit server.disk { server.fs.between_matches(gap) }
  server.moved_blocks()
}

// A region adds nothing to a discard's time here, so one that stays behind leaves none to spare.
test "a break that only just fits still ends in time, whichever blocks are unreadable" (seed: u32) {
  var rng = random.new(Int(seed) + 1)
  var too_short = 0s, gap = rng.below(200_000) * 1us
  moved = moved_in_break(seed, gap)
  while moved > 0 and gap - too_short > 50us {
    tried = (too_short + gap) / 2
    if moved_in_break(seed, tried) < moved { too_short = tried } else { gap = tried }
  }

  var server = random_server(seed, 100, per_region: 0s)
  server.spoil_blocks(edit rng)
  server.take_break(gap)
}

test "no change to any file is stopped by the blocks in a region that packing couldn't read" (
  seed: u32,
) {
  var rng = random.new(Int(seed) + 1), server = random_server(seed, 100)
  server.spoil_blocks(edit rng)
  server.pack()
  shape = server.disk.shape
  unmet = server.disk.unreadable_blocks.filter(block => {
    not server.unreadable.has(shape.region_of(block))
  })

  with Device = edit server.disk {
    for block in unmet { Device.write(block, [u8(0); 64]) }
    for name in server.fs.names() {
      var size = server.fs.size_of(name) else panic("the file was just listed")
      if rng.chance(0.5) { size = rng.below(size + 1) }
      server.fs.shorten(name, size)
      if size % 64 != 0 and read_file_block(server.fs, name, size / 64) is none {
        expect server.fs.append(name, "more") fails DeviceError { .. }
        expect server.fs.size_of(name) == size
      } else {
        server.fs.append(name, "more") catch Problem.full { continue }
        expect server.fs.read(name, size) == "more".bytes
      }
    }

    server.fs.sync()
  }
}
