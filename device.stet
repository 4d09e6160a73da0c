// What the file system needs from a thinly provisioned disk.

pub module

// The smallest block has room for the file system's header. The other limits only keep a byte's
// address within an Int.
pub type BlockSize = Int where 64 <= it <= 1 << 20
pub type RegionBlocks = Int where 1 <= it <= 1 << 30
pub type RegionCount = Int where 1 <= it <= 1 << 30

// A disk is read and written in blocks, and billed and discarded in regions.
pub data Geometry {
  block_size: BlockSize = 4096,
  region_blocks: RegionBlocks = 1024,
  region_count: RegionCount,
} where region_blocks * region_count <= 1 << 42

pub fn Geometry.block_count(self) -> Int { @region_blocks * @region_count }
pub fn Geometry.region_bytes(self) -> Int { @region_blocks * @block_size }
pub fn Geometry.region_of(self, block: Int) -> Int { block / @region_blocks }

pub fn Geometry.extent_of(self, region: Int) -> Extent {
  Extent { first: region * @region_blocks, end: (region + 1) * @region_blocks }
}

// The blocks from `first` up to `end`, which isn't included.
pub data Extent { first: Int, end: Int }

pub fn Extent.size(self) -> Int { @end - @first }

// Claims ask this of numbers that needn't fit in an Int, so it can't be an ordinary function.
pub spec fn Extent.has(self, block: Int) -> Bool { @first <= block < @end }

// The blocks that are in both. Its size is 0 or less if there aren't any.
pub fn Extent.overlap(self, other: Extent) -> Extent {
  Extent { first: max(@first, other.first), end: min(@end, other.end) }
}

// How long one discard takes. It pays for `setup` once, however many extents it carries.
pub data DiscardCost { setup: Duration = 20ms, per_region: Duration = 5ms }
  where setup >= 0s and per_region >= 0s

pub fn DiscardCost.time_for(self, regions: Int) -> Duration { @setup + @per_region * regions }

// How long one read or one write takes.
pub data TransferCost { setup: Duration, per_block: Duration } where setup >= 0s and per_block >= 0s

// The time for this many requests, which have this many blocks between them.
pub fn TransferCost.time_for(self, requests: Int, blocks: Int) -> Duration {
  @setup * requests + @per_block * blocks
}

// How long the other requests take, when no discard is in flight.
pub data IoCost { reading: TransferCost, writing: TransferCost, flush: Duration } where flush >= 0s

// For a device that takes as long to read as to write, and whose flush is one more request.
pub fn IoCost.uniform(per_request: Duration, per_block: Duration) -> IoCost {
  require per_request >= 0s, per_block >= 0s

  transfer = TransferCost { setup: per_request, per_block }
  IoCost { reading: transfer, writing: transfer, flush: per_request }
}

pub data DeviceError { reason: Text }

DeviceError is Shown {
  fn text(self) -> Text { "the device failed: {@reason}" }
}

pub port Device {
  geometry() readonly -> Geometry
  discard_cost() readonly -> DiscardCost
  io_cost() readonly -> IoCost

  // The time since any fixed moment. It never goes back.
  now() readonly -> Duration

  // A region is billed from its first write until a discard of it has finished.
  is_billed(region: Int) readonly -> Bool

  // These transfer whole blocks, starting with block `first`.
  read(first: Int, edit bytes: [u8]) fails DeviceError
  write(first: Int, bytes: [u8]) fails DeviceError

  // Makes every earlier write durable. Until then, a power cut may leave each of a write's bytes
  // either old or new.
  flush() fails DeviceError

  // Queues one notice that these extents can be forgotten, and returns without waiting for it.
  // Discards finish in the order that they were sent, but later writes may overtake them.
  discard(extents: [Extent]) fails DeviceError
  discards_in_flight() readonly -> Size

  // Waits until the oldest discard that's in flight has finished, if there is one.
  wait_for_discard() fails DeviceError
}
