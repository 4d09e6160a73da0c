// Keeps the state of the regions in step with the device. Every write and every discard is
// sent from here.

import ../device { Device, DeviceError, Extent, Geometry }
import ./space { Space, times_in }

pub type Volume {
  pub readonly space: Space,

  // The regions of each discard that isn't known to have finished, oldest first.
  in_flight: Deque<List<Size>> = Deque(),
}
  // A region is held back for exactly as long as its discard is listed, and it's in only one.
  claim every index: Int { @space.is_discarding(index) == @is_in_flight(index) }
  claim are_apart(@in_flight.items())
  // Discards finish in order. So only the oldest are taken off the list, and never so many that
  // it's shorter than the device has said that its queue is.
  claim every method except [discard] {
    Device.discard never called
      and @in_flight.size <= old @in_flight.size
      and @in_flight.items() == (old @in_flight).items()[old @in_flight.size - @in_flight.size..]
  }
  claim every pub method except [discard] {
    @in_flight.size == old @in_flight.size
      or any Device.discards_in_flight() returned queued { queued <= @in_flight.size }
  }
  claim every method { @space.shape == old @space.shape }
  claim every method except [allocate, reserve, occupy, free, retire] {
    every block: Int { @space.held(block) == (old self).space.held(block) }
  }
  claim every method except [retire, reserve, free_retired] { @space.retired == old @space.retired }

pub spec fn Volume.is_in_flight(self, index: Int) -> Bool { is_listed(@in_flight.items(), index) }

spec fn is_listed(discards: [List<Size>], index: Int) -> Bool {
  any regions in discards { has_region(regions, index) }
}

spec fn are_apart(discards: [List<Size>]) -> Bool {
  every later in 0..discards.size {
    every earlier in 0..later {
      every index in discards[earlier] { not has_region(discards[later], index) }
    }
  }
}

pub spec fn has_region(regions: [Size], index: Int) -> Bool {
  any listed in regions { listed == index }
}

// Starts with no live blocks.
pub fn Volume.open() -> Volume {
  claim if succeeds {
    result.space.retired.is_empty() and every block: Int { result.space.held(block) == 0 }
  }

  claim if succeeds {
    any Device.discards_in_flight() returned queued { Device.wait_for_discard.calls.size == queued }
  }

  // Every claim about regions uses this shape, so it has to be the device's.
  claim if succeeds {
    any Device.geometry() returned shape { result.space.shape == shape }
  }

  // An earlier user of the device may have left some, and there's no telling what they cover.
  for _ in 0..Device.discards_in_flight() { Device.wait_for_discard() }
  Volume { space: Space.new(Device.geometry(), index => Device.is_billed(index)) }
}

// Makes this many blocks live. It only waits for a discard if no other block is free.
pub fn Volume.allocate(edit self, blocks: Int) -> List<Extent> {
  require blocks <= @space.free_blocks()
  claim if succeeds { total_size(result) == max(blocks, 0) }
  claim if succeeds {
    every run in result { run.first < run.end }
  }

  claim if succeeds {
    every block: Int {
      @space.held(block) == (old self).space.held(block) + times_in(result, block)
    }
  }

  @collect_finished()
  var runs = List<Extent>(), wanted = blocks
  while wanted > 0 {
    invariant total_size(runs) == blocks - wanted and wanted >= min(blocks, 0)

    // Each block that has been taken so far is in one of the runs.
    invariant every block: Int {
      @space.held(block) == (old self).space.held(block) + times_in(runs, block)
    }

    if @space.allocate(wanted) is some(run) {
      add_joined(edit runs, run)
      wanted -= run.size()
    } else {
      if @in_flight.is_empty() { panic("there are fewer free blocks than were counted") }
      Device.wait_for_discard()
      @collect_finished()
    }
  }

  runs
}

// Takes the room that this many new blocks would, and leaves it unused until the next save.
pub fn Volume.reserve(edit self, blocks: Int) {
  claim if succeeds {
    every block: Int {
      @space.held(block) == (old self).space.held(block)
        and (@space.is_live(block) or not (old self).space.is_live(block))
    }
  }

  unused = @allocate(blocks)
  for at, extent in unused {
    invariant every block: Int {
      @space.held(block) == (old self).space.held(block) + times_in(unused[at..], block)
    }

    @space.set_aside(extent)
  }
}

// These pass a change on to the space. It isn't lent out, or a caller could end a discard early.
pub fn Volume.occupy(edit self, extent: Extent) -> Bool { @space.occupy(extent) }

pub fn Volume.free(edit self, extent: Extent) {
  proved require @space.holds(extent)

  @space.free(extent)
}

pub fn Volume.retire(edit self, extent: Extent) {
  proved require @space.holds(extent)

  @space.retire(extent)
}

pub fn Volume.set_emptying(edit self, regions: [Int], is_emptying: Bool) {
  @space.set_emptying(regions, is_emptying)
}

pub fn Volume.mark_unreadable(edit self, index: Int) { @space.mark_unreadable(index) }
pub fn Volume.free_retired(edit self) { @space.free_retired() }
pub fn Volume.start_period(edit self) { @space.start_period() }

// Writes bytes from the start of a block, and fills the rest of their last block with zeros.
pub fn Volume.write(self, first: Int, bytes: [u8]) {
  spec shape = @space.shape
  proved require @space.holds_room_for(first, bytes.size)

  // Only live blocks are written, and never one whose discard is in flight.
  claim before Device.write(at, written) {
    every block in at..at + written.size.ceil_div(shape.block_size) {
      first <= block < first + bytes.size.ceil_div(shape.block_size)
        and @space.is_live(block)
        and not @is_in_flight(block / shape.region_blocks)
    }
  }

  block_size = @space.shape.block_size
  whole = bytes.size / block_size * block_size
  if whole > 0 { Device.write(first, bytes[..whole]) }
  if whole < bytes.size {
    var last = copy bytes[whole..]
    last.grow_to(block_size, 0)
    Device.write(first + whole / block_size, last)
  }
}

// Sends one discard for all of these idle regions, with an extent for each run of neighbors.
pub fn Volume.discard(edit self, regions: [Size]) {
  proved require @space.may_discard(regions)
  spec size = (old self).space.shape.region_blocks

  // Only whole, aligned regions are discarded.
  claim before Device.discard(sent) {
    every extent in sent { extent.first % size == 0 and extent.end % size == 0 }
  }

  // No block that it covers is live.
  claim before Device.discard(sent) {
    every extent in sent {
      every block in extent.first..extent.end {
        every region in (old self).space.regions { not region.blocks.is_live(block) }
      }
    }
  }

  // The device gets one discard, of just the regions that are listed for it.
  claim @in_flight.items() == (old @in_flight).items() + [regions]
  claim every index: Int {
    @space.is_idle(index) == ((old self).space.is_idle(index) and not has_region(regions, index))
  }

  claim Device.discard.calls.size == 1
  claim before Device.discard(sent) {
    every block: Int {
      covers(sent, block) == any index in regions { index * size <= block < (index + 1) * size }
    }
  }

  var extents = List<Extent>()
  for at, index in regions {
    invariant every other: Int {
      @space.is_idle(other)
        == ((old self).space.is_idle(other) and not has_region(regions[..at], other))
    }

    invariant every other: Int {
      @space.is_discarding(other)
        == ((old self).space.is_discarding(other) or has_region(regions[..at], other))
    }

    invariant every done in regions[..at] { not (old self).space.is_discarding(done) }

    // The extents cover just the regions that are done.
    invariant every block: Int {
      covers(extents, block)
        == any done in regions[..at] { done * size <= block < (done + 1) * size }
    }

    @space.start_discard(index)
    add_joined(edit extents, @space.shape.extent_of(index))
  }

  @in_flight.push_back(regions)
  Device.discard(extents)
}

// How many regions there are in each discard that the device is still working on.
pub fn Volume.unfinished(self) -> List<Size> {
  finished = @in_flight.size - Device.discards_in_flight()
  List.filled_by(@in_flight.size - finished, at => @in_flight[finished + at].size)
}

// Lets the regions of the discards that have finished be used again.
pub fn Volume.collect_finished(edit self) {
  claim every index: Int { @space.is_idle(index) == (old self).space.is_idle(index) }

  if @in_flight.is_empty() { return }

  unfinished = Device.discards_in_flight()
  while @in_flight.size > unfinished { @finish_oldest() }
}

fn Volume.finish_oldest(edit self) {
  require not @in_flight.is_empty()
  claim @in_flight.items() == (old @in_flight).items()[1..]
  claim every index: Int { @space.is_idle(index) == (old self).space.is_idle(index) }

  spec listed = @in_flight.items()

  // No later discard has any of the oldest one's regions.
  prove every index: Int {
    is_listed(listed[1..], index) == (is_listed(listed, index) and not has_region(listed[0], index))
  }

  regions = @in_flight.remove(0)
  for at, index in regions {
    invariant every other: Int {
      @space.is_discarding(other)
        == ((old self).space.is_discarding(other) and not has_region(regions[..at], other))
    }

    @space.finish_discard(index)
  }
}

pub fn Volume.wait_for_discards(edit self) {
  claim if succeeds {
    every index: Int { not @space.is_discarding(index) }
  }

  claim every index: Int { @space.is_idle(index) == (old self).space.is_idle(index) }

  @collect_finished()
  while not @in_flight.is_empty() {
    Device.wait_for_discard()
    @collect_finished()
  }
}

pub spec fn total_size(extents: [Extent]) -> Int {
  extents.sum(extent => extent.end - extent.first)
}

spec fn covers(extents: [Extent], block: Int) -> Bool {
  any extent in extents { extent.has(block) }
}

fn add_joined(edit extents: List<Extent>, extent: Extent) {
  proved require extent.first < extent.end and every other in extents { other.first < other.end }
  claim every other in extents { other.first < other.end }
  claim total_size(extents) == total_size(old extents) + extent.end - extent.first
  claim every block: Int {
    covers(extents, block) == (covers(old extents, block) or extent.has(block))
  }

  claim every block: Int {
    times_in(extents, block) == times_in(old extents, block) + Int(extent.has(block))
  }

  if edit extents.last() is some(last) and last.end == extent.first {
    last.end = extent.end
  } else {
    extents.push(extent)
  }
}
