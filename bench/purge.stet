// A purge that keeps one old replay in twenty, and the two hours after it.
//
// The archive fills 400 regions, with eight replays in each. Afterward one lobby plays rounds of
// ten minutes, with a break of 20 seconds, and each of its replays is removed as its match ends.

import random
import ../device { Device, Geometry }
import ../sim_disk { SimDisk }
import ../thinfs { FileSystem, Options }

// A full pack is made once, just after the purge, and the breaks then don't pack.
pub type Packing = off | in_breaks | full

// `billed` and `live` are in regions, at the end.
pub data Outcome { billed: Int, live: F64, blocked: Duration, moved_blocks: Int }

const archived_replays = 3200
const rounds = 12
const break_time = 20s

pub fn run(packing: Packing, shape: Geometry) -> Outcome {
  var disk = SimDisk.new(shape)
  options = Options {
    buffer_bytes: shape.region_bytes(),
    pack_percent: if packing == :in_breaks { Options {}.pack_percent } else { 0 },
  }

  frame = List.filled(shape.region_bytes() / 8, u8(1))
  var fs = with Device = edit disk { purged_archive(options, frame) }
  if packing == :full {
    with Device = edit disk { fs.pack() }
  }

  for _ in 0..rounds { play_round(edit fs, edit disk, frame) }

  usage = with Device = edit disk { fs.usage() }
  Outcome {
    billed: disk.billed_count,
    live: F64(usage.live_blocks) / F64(shape.region_blocks),
    blocked: disk.meter.blocked,
    moved_blocks: usage.moved_blocks,
  }
}

fn purged_archive(options: Options, replay: [u8]) -> FileSystem {
  var archive = FileSystem.format(options)
  for number in 0..archived_replays {
    archive.create("{number}.replay")
    archive.append("{number}.replay", replay)
  }

  archive.sync()

  // The archive is old, so it's mounted afresh and doesn't count as recent growth.
  var fs = FileSystem.mount(options), names = fs.names(), rng = random.new(1)
  rng.shuffle(edit names)
  for name in names[archived_replays / 20..] { fs.remove(name) }
  fs
}

fn play_round(edit fs: FileSystem, edit disk: SimDisk, frame: [u8]) {
  with Device = edit disk { fs.create("live.replay") }
  for _ in 0..10 {
    with Device = edit disk { fs.append("live.replay", frame) }
    disk.advance(1m)
  }

  next_match = disk.time + break_time
  with Device = edit disk {
    fs.remove("live.replay")
    fs.between_matches(break_time)
  }

  disk.advance(next_match - disk.time)
}
