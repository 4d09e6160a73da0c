// The state of every region, and the choice of where new blocks go.

import bitset { BitSet }
import ../device { Extent, Geometry }
import ./blocks { Blocks }
import ./ranking { Ranking }

// A region is billed when it's first used, and is only released by way of a discard.
pub type State = released | billed | discarding

pub type Region {
  pub readonly state: State,
  pub readonly blocks: Blocks,

  // How many of its live blocks are retired.
  retired: Int = 0,
}
  // A region that's released, or is being discarded, has no live block.
  claim @state == :billed or @blocks.is_empty()

// New blocks go to the region with the highest rank. The one with the most blocks that are staying
// comes first, which leaves the sparse ones to drain. An empty region that's still billed costs
// nothing more, so it comes before a released one.
fn Region.rank(self) -> u32 {
  match @state {
    :discarding => 0
    :released => 1
    :billed if @blocks.is_full() => 0
    :billed if @blocks.is_empty() => 2
    :billed => u32(3 + @blocks.live - @retired)
  }
}

pub type Space {
  pub readonly shape: Geometry,
  pub readonly regions: List<Region>,
  ranking: Ranking,

  // The regions that are billed but empty, which are the ones that may be discarded.
  idle: BitSet = BitSet.new(),
  pub readonly idle_count: Int = 0,
  retired: List<Extent> = [],
  pub readonly retired_blocks: Int = 0,
  pub readonly live_blocks: Int = 0,
  pub readonly used_regions: Int = 0,

  // What `used_regions` was at the last `start_period`, and the most that it has been since.
  pub readonly used_at_start: Int = 0,
  pub readonly used_at_peak: Int = 0,
}
  claim @regions.size == @shape.region_count
  claim every index, region in @regions {
    region.blocks.whole.first == index * @shape.region_blocks
      and region.blocks.whole.end == (index + 1) * @shape.region_blocks
  }

// Starts with no live blocks.
pub fn Space.new(shape: Geometry, is_billed: fn(Int) -> Bool) -> Space {
  regions = List.filled_by(shape.region_count, index => Region {
    state: if is_billed(index) { :billed } else { :released },
    blocks: Blocks.all_free(shape.extent_of(index)),
  })

  var space = Space { shape, regions, ranking: Ranking.new(shape.region_count) }
  for index in 0..shape.region_count { space.note_change(index, 0) }
  space
}

// The blocks that aren't live, including those that can't be used until a discard has finished.
pub fn Space.free_blocks(self) -> Int { @shape.block_count() - @live_blocks }

// The free blocks that can be used without being billed for another region.
pub fn Space.paid_for_blocks(self) -> Int {
  (@used_regions + @idle_count) * @shape.region_blocks - @live_blocks
}

// In the order that they would be reused.
pub fn Space.idle_regions(self) -> List<Size> { @idle.list() }

pub fn Space.start_period(edit self) {
  @used_at_start = @used_regions
  @used_at_peak = @used_regions
}

// Makes a run of at most `wanted` blocks live. It returns none if every region is either full or
// being discarded.
pub fn Space.allocate(edit self, wanted: Int) -> Extent? {
  require wanted > 0

  // It never hands out a block that's live, or that's being discarded.
  claim if result is some(run) {
    any region in old @regions {
      region.state != :discarding
        and region.blocks.whole.first <= run.first < run.end <= region.blocks.whole.end
        and every block in run.first..run.end { not region.blocks.is_live(block) }
    }
  }

  index = try @ranking.best()
  edit region = @regions[index]
  if region.state == :discarding { panic("a region was chosen while it was being discarded") }

  region.state = :billed
  run = region.blocks.allocate(wanted)
  @note_change(index, run.size())
  run
}

// Makes these blocks live, to rebuild the space from what's on a disk. If it returns false, some of
// them were live already or couldn't be, and the space should be dropped.
pub fn Space.occupy(edit self, extent: Extent) -> Bool {
  if not (0 <= extent.first < extent.end <= @shape.block_count()) { return false }
  for index in @shape.region_of(extent.first)..=@shape.region_of(extent.end - 1) {
    edit region = @regions[index]
    run = extent.overlap(region.blocks.whole)
    if region.state == :discarding { return false }
    region.state = :billed
    if not region.blocks.occupy(run) { return false }
    @note_change(index, run.size())
  }

  true
}

pub fn Space.free(edit self, extent: Extent) {
  for index in @shape.region_of(extent.first)..=@shape.region_of(extent.end - 1) {
    edit region = @regions[index]
    run = extent.overlap(region.blocks.whole)
    region.blocks.free(run)
    @note_change(index, -run.size())
  }
}

// Marks live blocks as no longer wanted. They stay live until `free_retired`.
pub fn Space.retire(edit self, extent: Extent) {
  @count_retired(extent, 1)
  @retired.push(extent)
}

pub fn Space.free_retired(edit self) {
  for extent in replace(edit @retired, []) {
    @count_retired(extent, -1)
    @free(extent)
  }
}

fn Space.count_retired(edit self, extent: Extent, sign: Int) {
  @retired_blocks += sign * extent.size()
  for index in @shape.region_of(extent.first)..=@shape.region_of(extent.end - 1) {
    edit region = @regions[index]
    region.retired += sign * extent.overlap(region.blocks.whole).size()
    @note_change(index, 0)
  }
}

// Keeps an idle region from being used, until `finish_discard`.
pub fn Space.start_discard(edit self, index: Int) {
  require @regions[index].state == :billed and @regions[index].blocks.is_empty()

  @regions[index].state = :discarding
  @note_change(index, 0)
}

pub fn Space.finish_discard(edit self, index: Int) {
  require @regions[index].state == :discarding

  @regions[index].state = :released
  @note_change(index, 0)
}

// Updates the totals and the indexes, after a region has gained `added` live blocks.
fn Space.note_change(edit self, index: Int, added: Int) {
  region = @regions[index]
  live = region.blocks.live
  @live_blocks += added
  @used_regions += Int(live > 0) - Int(live - added > 0)
  @used_at_peak = max(@used_at_peak, @used_regions)
  @ranking.set(index, region.rank())
  if region.state == :billed and live == 0 {
    @idle_count += Int(@idle.add(index))
  } else {
    @idle_count -= Int(@idle.remove(index))
  }
}
