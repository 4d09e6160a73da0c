// Walks an extent a region at a time.

import ../device { Extent, Geometry }

// The blocks from `first` up to `end` haven't been visited yet, and `region` has the first of them.
pub type Runs {
  pub readonly region_blocks: Int,
  pub readonly region: Int,
  pub readonly first: Int,
  pub readonly end: Int,
}
  claim 0 <= @first <= @end and @region >= 0 and @region_blocks > 0
  claim @first == @end or @region * @region_blocks <= @first < (@region + 1) * @region_blocks

// Gives each region that the extent is in, in order, with the run of its blocks that's there.
pub fn split_by_region(extent: Extent, shape: Geometry) -> Runs {
  require 0 <= extent.first < extent.end

  region = shape.region_of(extent.first)
  Runs { region_blocks: shape.region_blocks, region, first: extent.first, end: extent.end }
}

pub Runs is Iterator {
  fn next(edit self) -> (Int, Extent)? {
    if @first == @end { return none }

    region = @region
    run = Extent { first: @first, end: min(@end, (region + 1) * @region_blocks) }
    @region += 1
    @first = run.end
    (region, run)
  }
}
