// Decides which discards fit in a break.

import ../device { DiscardCost }

// Splits as many of the regions as can be discarded in this time into batches, and returns the
// size of each.
pub fn batches_within(time: Duration, regions: Int, largest: Int, cost: DiscardCost) -> List<Int> {
  require largest >= 1

  var sizes = List<Int>(), time_left = time, regions_left = regions
  while regions_left > 0 and cost.time_for(1) <= time_left {
    var size = min(regions_left, largest)
    if cost.per_region > 0s { size = min(size, (time_left - cost.setup) / cost.per_region) }
    sizes.push(size)
    time_left -= cost.time_for(size)
    regions_left -= size
  }

  sizes
}
