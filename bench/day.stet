// A day on a match server, under several ways of discarding.
//
// Rounds last ten minutes, with a break of 20 seconds. Each lobby records a replay, and there are
// from 1 to 16 lobbies, with a peak in the evening. One replay in twenty is kept for up to twelve
// hours, and the others are removed once they've been uploaded.

import random { Rng }
import ../device { Device, Geometry }
import ../sim_disk { Meter, SimDisk }
import ../thinfs { FileSystem, Options }

pub type Policy = never_discard | trim_at_each_removal | every_break | with_forecast | with_packing

pub type Uploads = at_once | within_the_hour

// The means are in regions. No file system could be billed for less than `mean_live`.
pub data Outcome { mean_billed: F64, mean_live: F64, meter: Meter, moved_blocks: Int }

const rounds = 140
const break_time = 20s

const lobbies_by_hour = [
  9, 6, 4, 2, 1, 1, 1, 2, 2, 3, 3, 4, 5, 5, 6, 7, 9, 11, 13, 15, 16, 16, 14, 11,
]

data Replay { name: Text, expires: Duration }

type Server {
  policy: Policy,
  uploads: Uploads,
  disk: SimDisk,
  fs: FileSystem,
  rng: Rng,
  replays: List<Replay> = [],
  bytes: Int = 0,
}

// A replay takes one region and a quarter, on average, and is appended to `ticks` times.
pub fn run(policy: Policy, uploads: Uploads, shape: Geometry, ticks: Int) -> Outcome {
  var disk = SimDisk.new(shape)
  options = Options {
    horizon: if policy is :with_forecast | :with_packing { Options {}.horizon } else { 0s },
    buffer_bytes: shape.region_bytes(),
    pack_percent: if policy == :with_packing { Options {}.pack_percent } else { 0 },
  }

  fs = with Device = edit disk { FileSystem.format(options) }
  var server = Server { policy, uploads, disk, fs, rng: random.new(1) }, live = 0
  for round in 0..rounds {
    live += server.play(round, ticks)
    server.take_break()
  }

  usage = with Device = edit server.disk { server.fs.usage() }
  Outcome {
    mean_billed: server.disk.meter.region_seconds / server.disk.time.float_seconds(),
    mean_live: F64(live) / F64(rounds * ticks * shape.region_bytes()),
    meter: server.disk.meter,
    moved_blocks: usage.moved_blocks,
  }
}

// Returns the sum, over its ticks, of the bytes in all the replays.
fn Server.play(edit self, round: Int, ticks: Int) -> Int {
  names = List.filled_by(lobbies_by_hour[round * 24 / rounds], lobby => "{round}-{lobby}.replay")
  largest = @disk.shape.region_bytes() * 2 / ticks
  sizes = names.map(_ => @rng.between(largest / 4, largest))
  frame = List.filled(largest, u8(1))
  with Device = edit @disk {
    for name in names { @fs.create(name) }
  }

  var live = 0
  for _ in 0..ticks {
    @remove_expired()
    with Device = edit @disk {
      for lobby, name in names { @fs.append(name, frame[..sizes[lobby]]) }
    }

    @bytes += sizes.sum()
    live += @bytes
    @disk.advance(10m / ticks)
  }

  for name in names {
    longest = if @rng.below(20) == 0 { 12h } else if @uploads == :at_once { 0s } else { 1h }
    @replays.push(Replay { name, expires: @disk.time + @rng.between(0, longest.seconds()) * 1s })
  }

  @remove_expired()
  live
}

fn Server.remove_expired(edit self) {
  now = @disk.time
  with Device = edit @disk {
    for replay in @replays {
      if replay.expires > now { continue }
      @bytes -= @fs.size_of(replay.name) else panic("a replay is missing")
      @fs.remove(replay.name)
      if @policy == :trim_at_each_removal { @fs.trim() }
    }
  }

  @replays.retain(replay => replay.expires > now)
}

fn Server.take_break(edit self) {
  with Device = edit @disk {
    match @policy {
      :never_discard | :trim_at_each_removal => @fs.sync()
      :every_break | :with_forecast | :with_packing => @fs.between_matches(break_time)
    }
  }

  @disk.advance(break_time)
}
