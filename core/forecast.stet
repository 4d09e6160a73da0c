// Estimates how many empty regions will soon be needed again. Discarding those would be wasted.
//
// It expects the near future to be like the recent past: if the number of used regions lately rose
// to five above what it was at a break, in one match or over several, five are worth keeping.

// The time from one break to the next, with the regions that were used at its start and at most.
pub data Period { ended: Duration, start: Int, peak: Int }

pub type Forecast { periods: Deque<Period> = Deque() }

pub fn Forecast.new() -> Forecast { Forecast {} }

// Adds the latest period, and forgets those that ended `horizon` or longer before it.
pub fn Forecast.record(edit self, period: Period, horizon: Duration) {
  // A period with no rise can't change the estimate, so a caller that polls costs no memory.
  if period.peak > period.start { @periods.push_back(period) }
  while @periods.first() is some(oldest) and period.ended - oldest.ended >= horizon {
    @periods.pop_front()
  }
}

// The largest rise from the start of one period to the peak of that or a later one.
pub fn Forecast.regions_needed(self) -> Int {
  var lowest = Int.max_value(), needed = 0
  for period in @periods {
    lowest = min(lowest, period.start)
    needed = max(needed, period.peak - lowest)
  }

  needed
}
