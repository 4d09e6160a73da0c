// The state of every region, and the choice of where new blocks go.

import bitset { BitSet }
import ../device { Extent, Geometry }
import ./blocks { Blocks }
import ./ranking { Ranking }
import ./runs { split_by_region }

// A region is billed when it's first used, and is only released by way of a discard.
pub type State = released | billed | discarding

pub type Region {
  pub readonly state: State,
  pub readonly blocks: Blocks,

  // How many of its live blocks are retired, leaving out those that were only set aside.
  retired: Int = 0,

  // Whether packing is moving its files' blocks out.
  pub readonly is_emptying: Bool = false,
}
  // A region that's released, or is being discarded, has no live block.
  claim @state == :billed or @blocks.is_empty()

// New blocks go to the region with the highest rank. The one with the most blocks that are staying
// comes first, which leaves the sparse ones to drain. An empty region that's still billed costs
// nothing more, so it comes before a released one.
fn Region.rank(self) -> u32 {
  match @state {
    :discarding => 0
    :released => 1
    :billed if @blocks.is_full() => 0
    :billed if @blocks.is_empty() => 2
    :billed if @is_emptying => 3
    :billed => 4 + u32(@blocks.live - @retired)
  }
}

// Whether it has room that costs nothing more to use.
spec fn Region.has_paid_room(self) -> Bool { @state == :billed and not @blocks.is_full() }

spec fn Region.is_partly_used(self) -> Bool { @has_paid_room() and not @blocks.is_empty() }

pub fn Region.is_idle(self) -> Bool { @state == :billed and @blocks.is_empty() }

// Finds the region to use next, and those to discard, without a search of them all.
type Finder {
  ranking: Ranking,

  // The regions that are billed but empty, which are the ones that may be discarded.
  idle: BitSet = BitSet.new(),
  idle_count: Int = 0,
}

spec fn Finder.is_current(self, index: Int, region: Region) -> Bool {
  rank = @ranking.rank_of(index)
  @idle.has(index) == region.is_idle()
    and (rank >= 3) == region.is_partly_used()
    and (rank == 2) == region.is_idle()
    and (rank == 1) == (region.state == :released)
}

spec fn Finder.agrees_at(self, other: Finder, index: Int) -> Bool {
  @ranking.rank_of(index) == other.ranking.rank_of(index)
    and @idle.has(index) == other.idle.has(index)
}

// Call this after any change to a region.
fn Finder.update(edit self, index: Int, region: Region) {
  proved require 0 <= index < @ranking.capacity()
  claim @ranking.capacity() == (old self).ranking.capacity() and @is_current(index, region)
  claim every other: Int { other == index or @agrees_at(old self, other) }

  @ranking.set(index, region.rank())
  if region.is_idle() {
    @idle_count += Int(@idle.add(index))
  } else {
    @idle_count -= Int(@idle.remove(index))
  }
}

pub type Space {
  pub readonly shape: Geometry,
  pub readonly regions: List<Region>,
  finder: Finder,
  pub readonly retired: List<Extent> = [],
  pub readonly retired_blocks: Int = 0,
  pub readonly live_blocks: Int = 0,
  pub readonly used_regions: Int = 0,

  // The regions in which packing has failed to read a block, and that haven't emptied since.
  pub readonly unreadable: Set<Int> = Set(),

  // The free blocks of the regions that are draining, because their live blocks are all retired.
  draining_room: Int = 0,

  // What `used_regions` was at the last `start_period`, and the most that it has been since.
  pub readonly used_at_start: Int = 0,
  pub readonly used_at_peak: Int = 0,
}
  claim @regions.size == @shape.region_count
  claim every index, region in @regions {
    region.blocks.whole.first == index * @shape.region_blocks
      and region.blocks.whole.end == (index + 1) * @shape.region_blocks
  }
  // The finder knows of every region as it is now, and of no others.
  claim @finder.ranking.capacity() >= @regions.size
  claim every index, region in @regions { @finder.is_current(index, region) }
  claim every index: Int {
    0 <= index < @regions.size
      or (@finder.ranking.rank_of(index) == 0 and not @finder.idle.has(index))
  }
  // Only live blocks are retired, and none twice.
  claim every extent in @retired { extent.first < extent.end }
  claim every block: Int { times_in(@retired, block) <= Int(@is_live(block)) }
  claim every method { @shape == old @shape }
  claim every method except [allocate, occupy, free, free_retired] {
    every block: Int { @is_live(block) == (old self).is_live(block) }
  }
  claim every method except [retire, set_aside, free_retired] { @retired == old @retired }
  // Only a discard holds a region back, and only its end releases one.
  claim every method except [finish_discard] {
    every index: Int {
      if @is_released(index) { (old self).is_released(index) }
    }
  }
  claim every method except [start_discard, finish_discard] {
    every index: Int { @is_discarding(index) == (old self).is_discarding(index) }
  }

// How many of the extents have this block.
pub spec fn times_in(extents: [Extent], block: Int) -> Int {
  extents.count(extent => extent.has(block))
}

pub spec fn Space.is_live(self, block: Int) -> Bool {
  index = block / @shape.region_blocks
  0 <= block and index < @regions.size and @regions[index].blocks.is_live(block)
}

// This is 1 for a block that's live and not retired, and otherwise 0. It's a number so that it can
// be set against the number of files that have the block.
pub spec fn Space.held(self, block: Int) -> Int { Int(@is_live(block)) - times_in(@retired, block) }

pub spec fn Space.holds(self, extent: Extent) -> Bool {
  extent.first < extent.end and every block in extent.first..extent.end { @held(block) == 1 }
}

// Whether it holds each block that these bytes would be written to.
pub spec fn Space.holds_room_for(self, first: Int, bytes: Int) -> Bool {
  end = first + bytes.ceil_div(@shape.block_size)
  every block: Int {
    if first <= block < end { @held(block) > 0 }
  }
}

pub spec fn Space.is_idle(self, index: Int) -> Bool {
  0 <= index < @regions.size and @regions[index].is_idle()
}

// Whether these are idle regions, in order and with none twice.
pub spec fn Space.may_discard(self, regions: [Size]) -> Bool {
  every later in 0..regions.size {
    @is_idle(regions[later]) and every earlier in 0..later { regions[earlier] < regions[later] }
  }
}

spec fn Space.is_released(self, index: Int) -> Bool {
  0 <= index < @regions.size and @regions[index].state == :released
}

pub spec fn Space.is_discarding(self, index: Int) -> Bool {
  0 <= index < @regions.size and @regions[index].state == :discarding
}

// A region that's neither idle nor being discarded is billed just if it has a live block.
pub proof fn Space.billed_if_live(self, index: Int) {
  require 0 <= index < @regions.size and not @is_idle(index) and not @is_discarding(index)

  spec size = @shape.region_blocks
  claim (@regions[index].state == :billed)
    == any block in index * size..(index + 1) * size { @is_live(block) }
}

// Starts with no live blocks.
pub fn Space.new(shape: Geometry, is_billed: fn(Int) -> Bool) -> Space {
  claim result.shape == shape and result.retired.is_empty()
  claim every block: Int { not result.is_live(block) }
  claim every index: Int { not result.is_discarding(index) }

  regions = List.filled_by(shape.region_count, index => Region {
    state: if is_billed(index) { :billed } else { :released },
    blocks: Blocks.all_free(shape.extent_of(index)),
  })

  var finder = Finder { ranking: Ranking.new(shape.region_count) }
  for index, region in regions { finder.update(index, region) }

  Space { shape, regions, finder }
}

pub fn Space.idle_count(self) -> Int { @finder.idle_count }

// The blocks that aren't live, including those that can't be used until a discard has finished.
pub fn Space.free_blocks(self) -> Int { @shape.block_count() - @live_blocks }

pub fn Space.room_in_used_regions(self) -> Int {
  @used_regions * @shape.region_blocks - @live_blocks
}

// How many blocks can be allocated before one bills another region, or keeps a draining one billed.
pub fn Space.paid_for_blocks(self) -> Int {
  // A draining region still has live blocks, so it would be filled before an idle one.
  if @draining_room > 0 { return @room_in_used_regions() - @draining_room }
  @room_in_used_regions() + @idle_count() * @shape.region_blocks
}

// In the order that they would be reused.
pub fn Space.idle_regions(self) -> List<Size> {
  claim @may_discard(result)
  claim every index: Int {
    if @is_idle(index) {
      any listed in result { listed == index }
    }
  }

  @finder.idle.list()
}

pub fn Space.start_period(edit self) {
  @used_at_start = @used_regions
  @used_at_peak = @used_regions
}

// Makes a run of at most `wanted` blocks live. It returns none if every region is either full or
// being discarded.
pub fn Space.allocate(edit self, wanted: Int) -> Extent? {
  require wanted > 0

  // It never hands out a block that's live, or that's being discarded.
  claim if result is some(run) {
    any region in old @regions {
      region.state != :discarding
        and region.blocks.whole.first <= run.first < run.end <= region.blocks.whole.end
        and every block in run.first..run.end { not region.blocks.is_live(block) }
    }
  }

  claim every block: Int {
    @held(block) == (old self).held(block) + Int(result is some(run) and run.has(block))
  }

  claim if result is some(run) { 0 < run.size() <= wanted }
  claim (result is none)
    == every region in old @regions { region.state == :discarding or region.blocks.is_full() }

  // No region is started while a partly used one has room, or billed while a billed one has room.
  claim every index, region in old @regions {
    if region.blocks.is_empty() and not @regions[index].blocks.is_empty() {
      every other in old @regions { not other.is_partly_used() }
    }
  }

  claim every index, region in old @regions {
    if region.state != @regions[index].state {
      every other in old @regions { not other.has_paid_room() }
    }
  }

  index = try @finder.ranking.best()
  edit region = @regions[index]
  region.state = :billed
  run = region.blocks.allocate(wanted)
  @finder.update(index, region)
  @update_live_totals(index, run.size())
  run
}

// Makes these blocks live, to rebuild the space from what's on a disk. If it returns false, some of
// them were live already or couldn't be, and the space should be dropped.
pub fn Space.occupy(edit self, extent: Extent) -> Bool {
  claim if result {
    every block: Int {
      @held(block) == (old self).held(block) + Int(extent.has(block))
    }
  }

  if not (0 <= extent.first < extent.end <= @shape.block_count()) { return false }
  for (index, run) in split_by_region(extent, @shape) {
    invariant every block: Int {
      Int(@is_live(block))
        == Int((old self).is_live(block)) + Int(extent.first <= block < _rest.first)
    }

    edit region = @regions[index]
    if region.state == :discarding { return false }
    region.state = :billed
    was_free = region.blocks.occupy(run)
    @finder.update(index, region)
    if not was_free { return false }
    @update_live_totals(index, run.size())
  }

  true
}

pub fn Space.free(edit self, extent: Extent) {
  proved require @holds(extent)
  claim every block: Int {
    @held(block) == (old self).held(block) - Int(extent.has(block))
  }

  for (index, run) in split_by_region(extent, @shape) {
    // Just the extent's blocks in the earlier regions have been freed.
    invariant every block: Int {
      @is_live(block) == ((old self).is_live(block) and not (extent.first <= block < _rest.first))
    }

    edit region = @regions[index]
    region.blocks.free(run)
    @finder.update(index, region)
    @update_live_totals(index, -run.size())
    if @regions[index].blocks.live == 0 { @unreadable.swap_remove(index) }
  }
}

// Marks live blocks as no longer wanted. They stay live until `free_retired`, but no longer draw
// new blocks to their regions.
pub fn Space.retire(edit self, extent: Extent) {
  proved require @holds(extent)
  claim every block: Int {
    @held(block) == (old self).held(block) - Int(extent.has(block))
  }

  for (index, run) in split_by_region(extent, @shape) {
    @set_retired(index, @regions[index].retired + run.size())
  }

  @set_aside(extent)
}

// Lists live blocks for `free_retired`. Until then, their regions rank as if they were staying.
pub fn Space.set_aside(edit self, extent: Extent) {
  proved require @holds(extent)
  claim every block: Int {
    @held(block) == (old self).held(block) - Int(extent.has(block))
  }

  @retired.push(extent)
  @retired_blocks += extent.size()
}

pub fn Space.free_retired(edit self) {
  claim @retired.is_empty()
  claim every block: Int { @held(block) == (old self).held(block) }

  @retired_blocks = 0
  for at, extent in replace(edit @retired, []) {
    invariant every block: Int {
      @held(block) == (old self).held(block) + times_in((old @retired)[at..], block)
    }

    for (index, _) in split_by_region(extent, @shape) { @set_retired(index, 0) }
    @free(extent)
  }
}

fn Space.set_retired(edit self, index: Int, retired: Int) {
  edit region = @regions[index]
  @draining_room -= room_if_draining(@shape, region.blocks.live, region.retired)
  @draining_room += room_if_draining(@shape, region.blocks.live, retired)
  region.retired = retired
  @finder.update(index, region)
}

// While regions are being emptied, they rank below the other partly used ones.
pub fn Space.set_emptying(edit self, regions: [Int], is_emptying: Bool) {
  for index in regions {
    @regions[index].is_emptying = is_emptying
    @finder.update(index, @regions[index])
  }
}

// The mark lasts until `free` empties the region.
pub fn Space.mark_unreadable(edit self, index: Int) { @unreadable.add(index) }

// Keeps an idle region from being used, until `finish_discard`.
pub fn Space.start_discard(edit self, index: Int) {
  require @regions[index].is_idle()
  proved require @is_idle(index)
  claim every other: Int {
    @is_idle(other) == (other != index and (old self).is_idle(other))
  }

  claim every other: Int {
    @is_discarding(other) == (other == index or (old self).is_discarding(other))
  }

  @regions[index].state = :discarding
  @finder.update(index, @regions[index])
}

pub fn Space.finish_discard(edit self, index: Int) {
  require @regions[index].state == :discarding
  claim every other: Int {
    @is_released(other) == (other == index or (old self).is_released(other))
  }

  claim every other: Int { @is_idle(other) == (old self).is_idle(other) }
  claim every other: Int {
    @is_discarding(other) == (other != index and (old self).is_discarding(other))
  }

  @regions[index].state = :released
  @finder.update(index, @regions[index])
}

// Call this after a region has gained `added` live blocks.
fn Space.update_live_totals(edit self, index: Int, added: Int) {
  (live, retired) = (@regions[index].blocks.live, @regions[index].retired)
  @draining_room -= room_if_draining(@shape, live - added, retired)
  @draining_room += room_if_draining(@shape, live, retired)
  @live_blocks += added
  @used_regions += Int(live > 0) - Int(live - added > 0)
  @used_at_peak = max(@used_at_peak, @used_regions)
}

fn room_if_draining(shape: Geometry, live: Int, retired: Int) -> Int {
  if retired > 0 and retired == live { shape.region_blocks - live } else { 0 }
}
