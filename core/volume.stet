// Keeps the state of the regions in step with the device. Every discard is sent from here.

import ../device { Device, DeviceError, Extent, Geometry }
import ./space { Space }

pub type Volume {
  pub space: Space,

  // The regions of each discard that isn't known to have finished, oldest first.
  in_flight: Deque<List<Size>> = Deque(),
}

// Starts with no live blocks.
pub fn Volume.open() -> Volume {
  // An earlier user of the device may have left some, and there's no telling what they cover.
  for _ in 0..Device.discards_in_flight() { Device.wait_for_discard() }
  Volume { space: Space.new(Device.geometry(), index => Device.is_billed(index)) }
}

// Makes this many blocks live. It only waits for a discard if no other block is free.
pub fn Volume.allocate(edit self, blocks: Int) -> List<Extent> {
  require blocks <= @space.free_blocks()

  @collect_finished()
  var runs = List<Extent>(), wanted = blocks
  while wanted > 0 {
    if @space.allocate(wanted) is some(run) {
      add_joined(edit runs, run)
      wanted -= run.size()
    } else {
      if @in_flight.is_empty() { panic("there are fewer free blocks than were counted") }
      Device.wait_for_discard()
      @collect_finished()
    }
  }

  runs
}

// Sends one discard for all of these idle regions, with an extent for each run of neighbors.
pub fn Volume.discard(edit self, regions: [Size]) {
  spec size = (old self).space.shape.region_blocks

  // Only whole, aligned regions are discarded.
  claim before Device.discard(sent) {
    every extent in sent { extent.first % size == 0 and extent.end % size == 0 }
  }

  // No block that it covers is live.
  claim before Device.discard(sent) {
    every extent in sent {
      every block in extent.first..extent.end {
        every region in (old self).space.regions { not region.blocks.is_live(block) }
      }
    }
  }

  var extents = List<Extent>()
  for index in regions {
    @space.start_discard(index)
    add_joined(edit extents, @space.shape.extent_of(index))
  }

  @in_flight.push_back(regions)
  Device.discard(extents)
}

// How many regions there are in each discard that the device is still working on.
pub fn Volume.unfinished(self) -> List<Size> {
  finished = @in_flight.size - Device.discards_in_flight()
  List.filled_by(@in_flight.size - finished, at => @in_flight[finished + at].size)
}

// Lets the regions of the discards that have finished be used again.
pub fn Volume.collect_finished(edit self) {
  if @in_flight.is_empty() { return }

  unfinished = Device.discards_in_flight()
  while @in_flight.size > unfinished and @in_flight.pop_front() is some(regions) {
    for index in regions { @space.finish_discard(index) }
  }
}

pub fn Volume.wait_for_discards(edit self) {
  for _ in 0..Device.discards_in_flight() { Device.wait_for_discard() }
  @collect_finished()
}

fn add_joined(edit extents: List<Extent>, extent: Extent) {
  if edit extents.last() is some(last) and last.end == extent.first {
    last.end = extent.end
  } else {
    extents.push(extent)
  }
}
