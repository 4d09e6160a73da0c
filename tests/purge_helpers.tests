// An archive of 400 replays of 1 MiB on a large disk, for the tests of what follows its purge.

import ../device { Device, DeviceError }
import ../sim_disk { SimDisk }
import ../thinfs { FileSystem, MountError, Problem }
import ./helpers { mib, replay, write }

pub fn with_400_replays() -> FileSystem {
  var fs = FileSystem.format()
  for number in 0..400 { write(edit fs, "{number}", replay(mib, number)) }
  fs.sync()
  fs
}

pub fn survives_purge(number: Int) -> Bool { number % 10 == 0 }

pub fn keep_only(edit fs: FileSystem, is_kept: fn(Int) -> Bool) {
  for number in 0..400 {
    if not is_kept(number) { fs.remove("{number}") }
  }
}

// The removals haven't been synced yet.
pub fn with_purged_replays(is_kept: fn(Int) -> Bool) -> FileSystem {
  var fs = with_400_replays()
  keep_only(edit fs, is_kept)
  fs
}

pub fn expect_replays(fs: FileSystem, is_kept: fn(Int) -> Bool) {
  kept = List.filled_by(400, number => number).filter(number => is_kept(number))
  expect fs.names() == kept.map(number => "{number}").sorted()
  expect kept.all(number => fs.read("{number}") == replay(mib, number))
}

pub type Packing = long_break | full_pack

pub fn pack_by(edit fs: FileSystem, packing: Packing) {
  match packing {
    :long_break => fs.between_matches(20s)
    :full_pack => fs.pack()
  }
}

// Mounts and packs copies of the disk, and fails a later request each time, until the packing
// succeeds. `check` gets each disk that failed, after a power cut. Returns the number of those.
pub fn fail_each_request(
  original: SimDisk,
  packing: Packing,
  check: fn(edit SimDisk) fails DeviceError | MountError | Problem,
) -> Int {
  var requests = 0
  loop {
    var disk = copy original
    var fs = with Device = edit disk { FileSystem.mount() }
    disk.fail_after(requests)
    var has_failed = false
    with Device = edit disk {
      pack_by(edit fs, packing) catch _ { has_failed = true }
    }

    if not has_failed { return requests }

    disk.cut_power(requests)
    with Device = edit disk {
      expect fs.sync() fails DeviceError { reason: "a simulated failure" }
    }

    check(edit disk)
    requests += 1
  }
}
