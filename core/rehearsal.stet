// Works out how scattered new blocks would be, and so how many writes they'd take, without taking
// them. It has to choose as `Space.allocate` does.

import ../device { IoCost }
import ./bookkeeping { Bookkeeping }
import ./space { Space }

// A region with both live and free blocks. `live` includes those of the catalog.
pub data PartlyUsed { index: Int, live: Int, catalog_blocks: Int }

pub spec fn PartlyUsed.is_true_of(self, space: Space) -> Bool {
  0 <= @index < space.regions.size and @live == space.regions[@index].blocks.live
}

// In the order that they would be filled, just after a sync.
pub fn fullest_first(space: Space, books: Bookkeeping) -> List<PartlyUsed> {
  claim every region in result { region.is_true_of(space) }

  catalog = books.catalog_blocks_by_region(space.shape)
  var regions = List<PartlyUsed>()
  for index, region in space.regions {
    live = region.blocks.live
    if 0 < live < space.shape.region_blocks {
      regions.push(PartlyUsed { index, live, catalog_blocks: catalog.get(index) else 0 })
    }
  }

  regions.sort_by_int(region => -region.live)
  regions
}

type Target { region: PartlyUsed, holes: List<Int> }

pub type Rehearsal {
  region_blocks: Int,

  // The next hole to be filled is the last one of the last target.
  targets: List<Target>,
  pub readonly holes_filled: Int = 0,
}

// These regions will be filled in turn, and then empty ones.
pub fn Rehearsal.new(space: Space, regions: [PartlyUsed]) -> Rehearsal {
  var targets = List<Target>()
  for region in reverse regions {
    targets.push(Target { region, holes: space.regions[region.index].blocks.hole_sizes() })
  }

  Rehearsal { region_blocks: space.shape.region_blocks, targets }
}

// The free blocks that are left in the partly used regions.
pub fn Rehearsal.room(self) -> Int { @targets.sum(target => @region_blocks - target.region.live) }

// Returns how many runs the blocks would be in. It counts a run again in each region that it's in.
pub fn Rehearsal.allocate(edit self, blocks: Int) -> Int {
  var runs = 0, wanted = blocks
  while wanted > 0 {
    edit target = @targets.last() else break
    hole = target.holes.pop() else panic("a full region is still a target")
    taken = min(hole, wanted)
    if taken < hole { target.holes.push(hole - taken) } else { @holes_filled += 1 }
    target.region.live += taken
    if target.holes.is_empty() { _ = @targets.pop() }
    wanted -= taken
    runs += 1
  }

  runs + wanted.ceil_div(@region_blocks)
}

// The longest that it would then take to save a catalog of this many blocks.
pub fn Rehearsal.time_to_save(take self, blocks: Int, cost: IoCost) -> Duration {
  // A save retires the old catalog first, so its regions then count as less full.
  @targets.sort_by(target => {
    (target.region.live - target.region.catalog_blocks, -target.region.index)
  })

  bookkeeping.time_to_save(blocks, @allocate(blocks), cost)
}
