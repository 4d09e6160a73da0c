// Decides which idle regions a break or a trim gives back, and sends the discards.

part of thinfs

// Ends a break, by discarding as many of the spare regions as there's time for.
fn FileSystem.discard_spare_regions(edit self, deadline: Deadline) {
  proved require @failure is none and not @has_changed

  spare = end_period(edit @forecast, @volume.space, @options.horizon)
  @volume.start_period()
  if spare <= 0 { return }

  // The regions that would be reused last go first.
  var idle = @volume.space.idle_regions()
  for size in deadline.batches_that_fit(spare, @volume.unfinished()) {
    invariant @volume.space.may_discard(idle)

    @discard(idle.split_off(idle.size - size))
  }
}

// How many regions would be spare if the break ended now.
fn FileSystem.spare_regions(self) -> Int {
  var forecast = copy @forecast
  end_period(edit forecast, @volume.space, @options.horizon)
}

// Adds the period since the last break to the forecast, and returns how many regions are spare.
// Those are the idle ones beyond what it keeps back, so the number is negative if too few are idle.
fn end_period(edit forecast: Forecast, space: Space, horizon: Duration) -> Int {
  period = Period { ended: Device.now(), start: space.used_at_start, peak: space.used_at_peak }
  forecast.record(period, horizon)
  space.idle_count() - forecast.regions_needed()
}

// A trim keeps none back.
fn FileSystem.discard_idle_regions(edit self) {
  proved require @failure is none and not @has_changed
  claim if succeeds {
    every index: Int { not @volume.space.is_idle(index) }
  }

  idle = @volume.space.idle_regions()
  var done = 0
  while done < idle.size {
    invariant 0 <= done <= idle.size and @volume.space.may_discard(idle[done..])
    invariant every index: Int {
      if @volume.space.is_idle(index) { has_region(idle[done..], index) }
    }

    batch = idle[done..].first_items(@options.batch_regions)
    @discard(batch)
    done += batch.size
  }
}

fn FileSystem.discard(edit self, regions: [Size]) {
  // With everything synced, a power cut can't bring back a file that has been removed.
  proved require @failure is none and not @has_changed
  proved require @volume.space.may_discard(regions)

  // A discard covers no block of any file, or of the bookkeeping.
  claim before Device.discard(sent) {
    every extent in sent {
      every block in extent.first..extent.end { (old self).owners_of(block) == 0 }
    }
  }

  // If the device may or may not have it, there's no telling which discards have finished.
  claim fails == (@failure is not none)
  claim every index: Int {
    @volume.space.is_idle(index)
      == ((old self).volume.space.is_idle(index) and not has_region(regions, index))
  }

  @volume.discard(regions) catch e { fail stop(edit @failure, e) }
}
