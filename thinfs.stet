// A file system for thinly provisioned disks, which gives freed space back.
//
// Call it inside `with Device = …`, and always with the device that it was made on.

pub module

import ./core/file { File }
import ./core/forecast { Forecast, Period }
import ./core/schedule
import ./core/volume { Volume }
import ./device { Device, DeviceError }

pub type Problem = exists(Text) | missing(Text) | full

Problem is Shown {
  fn text(self) -> Text {
    match self {
      :exists(name) => "there's already a file named {name}"
      :missing(name) => "there's no file named {name}"
      :full => "the disk is full"
    }
  }
}

pub type BatchSize = Int where it >= 1

pub data Options {
  // The most regions in one discard. A larger batch pays for fewer setups, but blocks a match for
  // longer if the match starts early.
  batch_regions: BatchSize = 16,

  // A break keeps back as many empty regions as the server grew by, at most, within this time,
  // since they're likely to be written again soon. With 0s it keeps none.
  horizon: Duration = 30m,
}

// Every region is counted once, and all but the released ones are billed.
pub data Usage {
  // These hold live data or bookkeeping.
  used_regions: Int,

  // These are empty, and haven't been discarded yet.
  idle_regions: Int,
  discarding_regions: Int,
  released_regions: Int,
  live_blocks: Int,
}

// A copy would hand out the same blocks a second time, so there can't be one.
pub unique type FileSystem {
  options: Options,
  volume: Volume,
  files: Map<Text, File> = Map(),
  forecast: Forecast = Forecast.new(),
}

// Starts an empty file system. Whatever the device held is lost.
pub fn FileSystem.format(options: Options = Options {}) -> FileSystem fails DeviceError
    uses Device {
  FileSystem { options, volume: Volume.open() }
}

// In sorted order.
pub fn FileSystem.names(self) -> List<Text> { @files.keys().sorted() }

// Returns none if there's no such file.
pub fn FileSystem.size_of(self, name: Str) -> Int? { @files.get(name)?.size }

// Makes an empty file.
pub fn FileSystem.create(edit self, name: Str) fails Problem {
  if @files.has(name) { fail :exists(name) }
  @files[name] = File.new()
}

// Adds all of the bytes to the end of a file, or else none of them.
pub fn FileSystem.append(edit self, name: Str, bytes: [u8]) fails Problem | DeviceError
    uses Device {
  edit file = @files.get(name) else fail Problem.missing(name)
  if file.blocks_to_add(bytes.size, @volume.space.shape.block_size) > @volume.space.free_blocks() {
    fail Problem.full
  }

  file.append(edit @volume, bytes)
}

// Returns `count` bytes from `offset` on, or fewer if the file ends first.
pub fn FileSystem.read(self, name: Str, offset: Size = 0, count: Size? = none) -> List<u8>
    fails Problem | DeviceError uses Device {
  file = @files.get(name) else fail Problem.missing(name)
  from = min(offset, file.size)
  to = min(from + (count else file.size), file.size)
  file.read(from, to, @volume.space.shape.block_size)
}

// Removes a file. This sends no discard, so the regions that it empties are still billed.
pub fn FileSystem.remove(edit self, name: Str) fails Problem {
  file = @files.swap_remove(name) else fail :missing(name)
  for piece in file.pieces { @volume.space.free(piece.extent) }
}

// Call this when no match is running, and the next starts in `gap`. Of the discards that aren't
// likely to be wasted, it sends as many as the device expects to finish by then, and doesn't wait
// for them. Keep calling it now and then while the server is quiet, to release the rest.
pub fn FileSystem.between_matches(edit self, gap: Duration) fails DeviceError uses Device {
  cost = Device.discard_cost()
  var time = gap
  for regions in @volume.unfinished() { time -= cost.time_for(regions) }

  // The regions that would be reused last go first.
  var idle = @volume.space.idle_regions()
  spare = idle.size - @update_forecast()
  for size in schedule.batches_within(time, spare, @options.batch_regions, cost) {
    @volume.discard(idle.split_off(idle.size - size))
  }
}

// Ends the period since the last break, and returns how many idle regions to keep.
fn FileSystem.update_forecast(edit self) -> Int {
  edit space = @volume.space
  period = Period { ended: Device.now(), start: space.used_at_start, peak: space.used_at_peak }
  @forecast.record(period, @options.horizon)
  space.start_period()
  @forecast.regions_needed()
}

// Discards every empty region, and waits until that's done. The device then bills for exactly the
// regions that hold live data or bookkeeping.
pub fn FileSystem.trim(edit self) fails DeviceError uses Device {
  for batch in @volume.space.idle_regions().chunks(@options.batch_regions) {
    @volume.discard(batch)
  }

  @volume.wait_for_discards()
}

pub fn FileSystem.usage(self) -> Usage uses Device {
  space = @volume.space
  idle_regions = space.idle_regions().size
  discarding_regions = @volume.unfinished().sum()
  Usage {
    used_regions: space.used_regions,
    idle_regions,
    discarding_regions,
    released_regions: space.shape.region_count
      - space.used_regions
      - idle_regions
      - discarding_regions,
    live_blocks: space.live_blocks,
  }
}
