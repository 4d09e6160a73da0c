// The disks, the bytes and the steps that tests of any subject share.

import random
import ../device { Device, Extent, Geometry }
import ../sim_disk { SimDisk, Timing }
import ../thinfs { FileSystem, Options }

pub const mib = 1 << 20

// Its blocks have 64 bytes. By default only discards take time: 20ms, and 5ms for each region.
pub fn small_disk(
  region_count: Int,
  timing: Timing = Timing { per_request: 0s, per_block: 0s },
  region_blocks: Int = 4,
) -> SimDisk {
  SimDisk.new(Geometry { block_size: 64, region_blocks, region_count }, timing)
}

// It has 256 regions of 4 MiB, and the default timing.
pub fn large_disk() -> SimDisk {
  SimDisk.new(Geometry { block_size: 4096, region_blocks: 1024, region_count: 256 })
}

pub fn extent(first: Int, end: Int) -> Extent { Extent { first, end } }

// Bytes that are never zero, as a discarded block's are, and that differ from one seed to the next.
pub fn sample(size: Int, seed: Int = 0) -> List<u8> {
  var rng = random.new(seed)
  List.filled_by(size, _ => u8(1 + rng.below(255)))
}

// Bytes for a large disk, which are much quicker to make than a sample. No two blocks of any
// replays are the same, and a shorter one is the start of a longer one with the same number.
pub fn replay(size: Int, number: Int = 0) -> List<u8> {
  var bytes = List.filled(size, u8(1 + number % 255))
  for at in 0..size by 4096 { bytes.store_le64(at, u64((number << 32) + at)) }
  bytes
}

pub fn write(edit fs: FileSystem, name: Str, bytes: [u8]) {
  fs.create(name)
  fs.append(name, bytes)
}

// A new file system, with these bytes synced in the file "a".
pub fn with_synced(bytes: [u8], options: Options = Options {}) -> FileSystem {
  var fs = FileSystem.format(options)
  write(edit fs, "a", bytes)
  fs.sync()
  fs
}

pub type Files = Map<Text, List<u8>>

pub fn files_in(fs: FileSystem) -> Files { Map.of(fs.names(), name => (name, fs.read(name))) }

// What a mount would find, if every write so far had reached the disk.
pub fn files_after_a_mount(disk: SimDisk) -> Files {
  var same = copy disk
  same.recover()
  with Device = edit same { files_in(FileSystem.mount()) }
}
