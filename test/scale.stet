// Runs the file system at a large size: half a terabyte of replays in 100,000 files, which are
// recorded 50 at a time. It prints how long each part takes, and panics at a wrong result.

import thinfs { FileSystem }
import thinfs/device { Device, DeviceError, DiscardCost, Extent, Geometry, IoCost }

const shape = Geometry { block_size: 4096, region_blocks: 1024, region_count: 1 << 18 }
const file_count = 100_000
const lobbies = 50

// A device that takes no time, so that only the file system is timed. It drops the replays, whose
// bytes are all 0xff, and stores every other block.
type SparseDisk {
  billed: Set<Int> = Set(),
  blocks: Map<Int, List<u8>> = Map(),

  // Whether the replays in every tenth region can't be read.
  has_bad_regions: Bool = false,
}

SparseDisk is Device {
  fn geometry(self) -> Geometry { shape }
  fn discard_cost(self) -> DiscardCost { DiscardCost {} }
  fn io_cost(self) -> IoCost { IoCost.uniform(0s, 0s) }
  fn now(self) -> Duration { 0s }
  fn is_billed(self, region: Int) -> Bool { @billed.has(region) }
  fn discards_in_flight(self) -> Size { 0 }
  fn flush(self) fails DeviceError {}
  fn wait_for_discard(self) fails DeviceError {}

  fn read(self, first: Int, edit bytes: [u8]) fails DeviceError {
    if @blocks.get(first) is some(block) {
      bytes[..4096].copy_from(block)
    } else if @has_bad_regions and shape.region_of(first) % 10 == 1 {
      fail DeviceError { reason: "a block can't be read" }
    } else {
      bytes.fill(0xff)
    }
  }

  fn write(edit self, first: Int, bytes: [u8]) fails DeviceError {
    last = first + bytes.size / 4096 - 1
    for region in shape.region_of(first)..=shape.region_of(last) { @billed.add(region) }
    if bytes.load_le64(0) == u64.max_value() { return }
    for block in first..=last { @blocks[block] = bytes[(block - first) * 4096..][..4096] }
  }

  fn discard(edit self, extents: [Extent]) fails DeviceError {
    for extent in extents {
      for region in shape.region_of(extent.first)..shape.region_of(extent.end) {
        @billed.swap_remove(region)
      }
    }
  }
}

fn report(what: Str, edit started: MonotonicTime) {
  now = Clock.monotonic()
  Console.print("{what}: {(now - started).ms()}ms")
  started = now
}

fn record_large_replays(edit fs: FileSystem) {
  frame = List.filled(1 << 20, u8(0xff))
  for first in 0..file_count by lobbies {
    names = List.filled_by(lobbies, lobby => "{first + lobby}.replay")
    for name in names { fs.create(name) }
    for _ in 0..5 {
      for name in names { fs.append(name, frame) }
    }
  }
}

fn record_small_frames(edit fs: FileSystem) {
  frame = List.filled(256, u8(0xff))
  names = List.filled_by(lobbies, lobby => "live-{lobby}.replay")
  for name in names { fs.create(name) }
  for _ in 0..200_000 {
    for name in names { fs.append(name, frame) }
  }
}

// Keeps every other replay, and packs them on a disk of their own.
fn purge_and_pack(has_bad_regions: Bool) {
  var disk = SparseDisk { has_bad_regions }, started = Clock.monotonic()
  usage = with Device = edit disk {
    var first = FileSystem.format(thinfs.Options { buffer_bytes: 0 })
    record_large_replays(edit first)
    for number in 0..file_count by 2 { first.remove("{number}.replay") }
    first.trim()

    var fs = FileSystem.mount()
    report("record 100,000 files again, and purge half", edit started)
    for gap in [20ms, 50ms, 20s] {
      fs.between_matches(gap)
      report("a break of {gap}, with {fs.usage().moved_blocks} blocks moved so far", edit started)
    }

    fs.pack()
    report("a full pack, with {fs.usage().moved_blocks} blocks moved in all", edit started)
    fs.between_matches(20s)
    report("a break with nothing to pack", edit started)
    if FileSystem.mount().names().size != file_count / 2 { panic("packing lost files") }
    fs.usage()
  }

  bookkeeping = usage.live_blocks - file_count / 2 * 5 * 256
  fewest = (usage.live_blocks + bookkeeping).ceil_div(shape.region_blocks)
  Console.print("{usage.unreadable_regions} regions are unreadable")
  if (usage.unreadable_regions > 0) != has_bad_regions { panic("that count is wrong") }
  if disk.billed.size > fewest + 1 + usage.unreadable_regions {
    panic("{disk.billed.size} regions are billed after a full pack")
  }
}

// Restarts a round in every replay, and then cuts them all to nothing, on a disk of their own.
fn shorten_every_replay() {
  var disk = SparseDisk {}, started = Clock.monotonic()
  with Device = edit disk {
    var fs = FileSystem.format(thinfs.Options { buffer_bytes: 0 })
    record_large_replays(edit fs)
    fs.sync()
    names = fs.names()
    report("record 100,000 files once more", edit started)
    for name in names { fs.shorten(name, 1_500_000) }
    report("shorten each", edit started)
    for name in names { fs.append(name, [0xff]) }
    report("append to each, which replaces its last block", edit started)
    fs.trim()

    fs = FileSystem.mount()
    if names.any(name => fs.size_of(name) != 1_500_001) { panic("a file has the wrong size") }
    for name in names { fs.shorten(name, 0) }
    fs.trim()
    report("trim, mount, cut each to nothing, and trim", edit started)
  }

  // All that's left is the bookkeeping, which takes less than a region.
  if disk.billed.keys() != [0] {
    panic("{disk.billed.size} regions are billed for empty files")
  }
}

fn main() {
  var disk = SparseDisk {}, started = Clock.monotonic()
  with Device = edit disk {
    var first = FileSystem.format(thinfs.Options { buffer_bytes: 0 })
    report("format 1 TiB", edit started)
    record_large_replays(edit first)
    report("500,000 appends of 1 MiB", edit started)
    first.sync()
    report("sync 100,000 files", edit started)

    var fs = FileSystem.mount()
    report("mount", edit started)
    if fs.names().size != file_count { panic("the mount lost files") }
    record_small_frames(edit fs)
    report("10,000,000 appends of 256 bytes", edit started)

    // Sorted names are in no useful order on the disk, so this frees scattered runs.
    for name in fs.names() { fs.remove(name) }
    fs.between_matches(20s)
    report("remove every file, and take a break", edit started)
    fs.trim()
    report("trim", edit started)
  }

  if disk.billed.keys() != [0] {
    panic("{disk.billed.size} regions are billed after a full trim")
  }

  for has_bad_regions in [false, true] { purge_and_pack(has_bad_regions) }
  shorten_every_replay()
}
