// Decides which discards fit in a break.

import ../device { DiscardCost }

// Splits as many of the regions as can be discarded in this time into batches, and returns the
// size of each.
pub fn batches_within(time: Duration, regions: Int, largest: Int, cost: DiscardCost) -> List<Int> {
  require largest >= 1
  claim every size in result { 1 <= size <= largest }
  claim result.sum() <= max(regions, 0)
  claim result.is_empty()
    or result.size * cost.setup.micros() + result.sum() * cost.per_region.micros() <= time.micros()

  (setup, per_region) = (cost.setup.micros(), cost.per_region.micros())
  var sizes = List<Int>(), time_left = time.micros(), regions_left = regions
  while regions_left > 0 and setup + per_region <= time_left {
    invariant time_left == time.micros() - sizes.size * setup - sizes.sum() * per_region

    var size = min(regions_left, largest)
    if per_region > 0 { size = min(size, (time_left - setup) / per_region) }
    sizes.push(size)
    time_left -= setup + size * per_region
    regions_left -= size
  }

  sizes
}

// How long it takes to discard this many regions, in batches of at most `largest`.
pub fn time_for(regions: Size, largest: Int, cost: DiscardCost) -> Duration {
  require largest >= 1

  cost.setup * regions.ceil_div(largest) + cost.per_region * regions
}
