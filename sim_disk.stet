// A thinly provisioned disk in memory, with a clock of its own and a meter for what it costs.
//
// It works through its discards one at a time. A read, a write or a flush is blocked until the
// discard that's running has finished, and then overtakes the others. The disk panics if it's used
// against its rules, so that a test notices.

pub module

import random
import ./device { Device, DeviceError, DiscardCost, Extent, Geometry, IoCost }

pub data Timing {
  // What any read, write or flush takes, and what each of its blocks adds.
  per_request: Duration = 100us,
  per_block: Duration = 4us,
  discard: DiscardCost = DiscardCost {},
} where per_request >= 0s and per_block >= 0s

// Totals since the disk was made.
pub data Meter {
  // The billed regions, multiplied by the time that each was billed for.
  region_seconds: F64 = 0.0,

  // The time that the disk's user has spent blocked behind discards, or waiting for them.
  blocked: Duration = 0s,
  discards: Int = 0,
  regions_discarded: Int = 0,
  writes: Int = 0,

  // The reads that failed because they covered an unreadable block.
  failed_reads: Int = 0,
}

// A region only stores its bytes up to the last one that was written. The rest read as zeros.
type Region { bytes: List<u8> = [], discards_in_flight: Size = 0 }

type Discard { regions: List<Int>, ends: Duration }

// A write to one region, with the bytes that it replaced. Any beyond those were zeros.
type Unflushed { offset: Int, size: Int, replaced: List<u8> }

pub type SimDisk {
  pub readonly shape: Geometry,
  pub readonly timing: Timing,
  pub readonly time: Duration = 0s,
  pub readonly billed_count: Size = 0,
  pub readonly meter: Meter = Meter {},
  regions: List<Region>,
  queue: Deque<Discard> = Deque(),
  unflushed: Map<Int, List<Unflushed>> = Map(),
  requests_until_failure: Size? = none,
  pub readonly unreadable_blocks: List<Int> = [],
}

pub fn SimDisk.new(shape: Geometry, timing: Timing = Timing {}) -> SimDisk {
  SimDisk { shape, timing, regions: List.filled(shape.region_count, Region {}) }
}

// The numbers of the billed regions, in order.
pub fn SimDisk.billed_regions(self) -> List<Int> {
  var billed = List<Int>()
  for index, region in @regions {
    if not region.bytes.is_empty() { billed.push(index) }
  }

  billed
}

// Lets time pass, while discards go on in the background.
pub fn SimDisk.advance(edit self, span: Duration) {
  require span >= 0s

  until = @time + span
  while @queue.first() is some(discard) and discard.ends <= until { @finish_discard() }
  @bill_until(until)
}

// Lets this many more requests through, and fails the rest until `recover` or `cut_power`.
pub fn SimDisk.fail_after(edit self, requests: Size) { @requests_until_failure = requests }

// Ends the failure that `fail_after` set, with nothing lost.
pub fn SimDisk.recover(edit self) { @requests_until_failure = none }

// Fails every read that covers this block, until it's next written. Such a read takes as long as a
// good one.
pub fn SimDisk.make_unreadable(edit self, block: Int) {
  require 0 <= block < @shape.block_count()

  @unreadable_blocks.push_unique(block)
}

// Cuts the power, and restores it. The seed decides which of the discards in flight take effect,
// and which of the blocks that were written since the last flush are kept, lost or torn.
pub fn SimDisk.cut_power(edit self, seed: Int) {
  var rng = random.new(seed)
  block_size = @shape.block_size
  for index, writes in @unflushed {
    edit stored = @regions[index].bytes
    for write in reverse writes {
      for at in 0..write.size by block_size {
        kept = [0, rng.below(block_size), block_size][rng.below(3)]
        edit lost = stored[write.offset + at + kept..write.offset + at + block_size]
        read_stored(write.replaced, at + kept, edit lost)
      }
    }
  }

  @unflushed.clear()
  while @queue.pop_front() is some(discard) {
    for index in discard.regions {
      @regions[index].discards_in_flight -= 1
      if rng.chance(0.5) { @forget(index) }
    }
  }

  @recover()
}

fn SimDisk.accept_request(edit self) {
  left = @requests_until_failure else return
  if left == 0 { fail DeviceError { reason: "a simulated failure" } }
  @requests_until_failure = left - 1
}

fn SimDisk.bill_until(edit self, until: Duration) {
  @meter.region_seconds += F64(@billed_count) * (until - @time).float_seconds()
  @time = until
}

fn SimDisk.finish_discard(edit self) {
  discard = @queue.pop_front() else return
  @bill_until(discard.ends)
  for index in discard.regions {
    @regions[index].discards_in_flight -= 1
    @forget(index)
  }
}

fn SimDisk.forget(edit self, index: Int) {
  if not @regions[index].bytes.is_empty() { @billed_count -= 1 }
  @regions[index].bytes = []
  _ = @unflushed.swap_remove(index)
}

fn SimDisk.block_behind_discard(edit self) {
  discard = @queue.first() else return
  @meter.blocked += discard.ends - @time
  @finish_discard()
}

// Takes the time for one request. The discards that it overtakes start that much later.
fn SimDisk.serve(edit self, blocks: Int) {
  @block_behind_discard()
  span = @timing.per_request + @timing.per_block * blocks
  for at in 0..@queue.size { @queue[at].ends += span }

  @bill_until(@time + span)
}

// The part of a transfer that's in one region. It's at `offset` there, and at `at` in the transfer.
data Part { region: Int, offset: Int, at: Int, size: Int }

fn parts_of(shape: Geometry, first: Int, size: Int) -> List<Part> {
  if size % shape.block_size != 0 { panic("a transfer has to be of whole blocks") }
  if first < 0 or size / shape.block_size > shape.block_count() - first {
    panic("a transfer is outside the disk")
  }

  var parts = List<Part>(), at = 0
  while at < size {
    decreases size - at

    address = first * shape.block_size + at
    offset = address % shape.region_bytes()
    part_size = min(size - at, shape.region_bytes() - offset)
    parts.push(Part { region: address / shape.region_bytes(), offset, at, size: part_size })
    at += part_size
  }

  parts
}

// The part of a range that's stored, which may be none of it.
fn stored_part(stored: [u8], offset: Int, size: Int) -> [u8] {
  stored[min(offset, stored.size)..].first_items(size)
}

fn read_stored(stored: [u8], offset: Int, edit bytes: [u8]) {
  found = stored_part(stored, offset, bytes.size)
  bytes[..found.size].copy_from(found)
  bytes[found.size..].fill(0)
}

pub SimDisk is Device {
  fn geometry(self) -> Geometry { @shape }
  fn discard_cost(self) -> DiscardCost { @timing.discard }
  fn io_cost(self) -> IoCost { IoCost.uniform(@timing.per_request, @timing.per_block) }
  fn now(self) -> Duration { @time }
  fn is_billed(self, region: Int) -> Bool { not @regions[region].bytes.is_empty() }
  fn discards_in_flight(self) -> Size { @queue.size }

  fn read(edit self, first: Int, edit bytes: [u8]) fails DeviceError {
    parts = parts_of(@shape, first, bytes.size)
    @accept_request()
    blocks = bytes.size / @shape.block_size
    @serve(blocks)
    if @unreadable_blocks.any(block => first <= block < first + blocks) {
      @meter.failed_reads += 1
      fail DeviceError { reason: "a block can't be read" }
    }

    for part in parts {
      read_stored(
        @regions[part.region].bytes,
        part.offset,
        edit bytes[part.at..part.at + part.size],
      )
    }
  }

  fn write(edit self, first: Int, bytes: [u8]) fails DeviceError {
    parts = parts_of(@shape, first, bytes.size)
    if parts.any(part => @regions[part.region].discards_in_flight > 0) {
      panic("a block was written while its discard was in flight")
    }

    @accept_request()
    blocks = bytes.size / @shape.block_size
    @serve(blocks)
    @meter.writes += 1
    @unreadable_blocks.retain(block => not (first <= block < first + blocks))
    for part in parts {
      edit stored = @regions[part.region].bytes
      if stored.is_empty() { @billed_count += 1 }
      replaced = stored_part(stored, part.offset, part.size)
      write = Unflushed { offset: part.offset, size: part.size, replaced }
      @unflushed.get_or_insert(part.region, []).push(write)
      stored.grow_to(part.offset + part.size, 0)
      stored[part.offset..part.offset + part.size].copy_from(bytes[part.at..part.at + part.size])
    }
  }

  fn flush(edit self) fails DeviceError {
    @accept_request()
    @serve(0)
    @unflushed.clear()
  }

  fn discard(edit self, extents: [Extent]) fails DeviceError {
    @accept_request()
    var regions = List<Int>()
    for extent in extents {
      if not (0 <= extent.first < extent.end <= @shape.block_count()) {
        panic("a discard is empty, or outside the disk")
      }

      if extent.first % @shape.region_blocks != 0 or extent.end % @shape.region_blocks != 0 {
        panic("a discard has to be of whole, aligned regions")
      }

      for index in extent.first / @shape.region_blocks..extent.end / @shape.region_blocks {
        @regions[index].discards_in_flight += 1
        regions.push(index)
      }
    }

    @meter.discards += 1
    @meter.regions_discarded += regions.size
    starts = @queue.last()?.ends else @time
    ends = starts + @timing.discard.time_for(regions.size)
    @queue.push_back(Discard { regions, ends })
  }

  fn wait_for_discard(edit self) fails DeviceError {
    @accept_request()
    @block_behind_discard()
  }
}
