// Works out what still fits in a break, by the device's clock and its estimates.

import ../device { Device }
import ./schedule

// `time` is when the next match starts, and `batch_regions` is the most regions in one discard.
pub data Deadline { time: Duration, batch_regions: Int }

pub fn Deadline.has_passed(self) -> Bool { Device.now() >= @time }

// Whether this work, and then the discards of this many regions, would end in time.
pub fn Deadline.has_time_for(self, work: Duration, regions: Size) -> Bool {
  discards = schedule.time_for(regions, @batch_regions, Device.discard_cost())
  work + discards <= @time - Device.now()
}

// Splits as many of the regions as can be discarded in time into batches, and returns the size of
// each. They come after the discards that are in flight, whose sizes are in `unfinished`.
pub fn Deadline.batches_that_fit(self, regions: Int, unfinished: [Size]) -> List<Int> {
  cost = Device.discard_cost()
  var time_left = @time - Device.now()
  for size in unfinished { time_left -= cost.time_for(size) }
  schedule.batches_within(time_left, regions, @batch_regions, cost)
}
