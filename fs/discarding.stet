// Decides which idle regions a break gives back, and sends the discards.

part of thinfs

// Ends the period since the last break, and returns how many idle regions to keep.
fn FileSystem.update_forecast(edit self) -> Int {
  @forecast.record(@period_so_far(), @options.horizon)
  @volume.start_period()
  @forecast.regions_needed()
}

// How many more regions are idle than a break would now keep back. It's negative if too few are.
fn FileSystem.spare_regions(self) -> Int {
  var updated = copy @forecast
  updated.record(@period_so_far(), @options.horizon)
  @volume.space.idle_count() - updated.regions_needed()
}

fn FileSystem.period_so_far(self) -> Period {
  space = @volume.space
  Period { ended: Device.now(), start: space.used_at_start, peak: space.used_at_peak }
}

fn FileSystem.discard(edit self, regions: [Size]) {
  // With everything synced, a power cut can't bring back a file that has been removed.
  proved require @failure is none and not @has_changed
  proved require @volume.space.may_discard(regions)

  // A discard covers no block of any file, or of the bookkeeping.
  claim before Device.discard(sent) {
    every extent in sent {
      every block in extent.first..extent.end { (old self).owners_of(block) == 0 }
    }
  }

  // If the device may or may not have it, there's no telling which discards have finished.
  claim fails == (@failure is not none)
  claim every index: Int {
    @volume.space.is_idle(index)
      == ((old self).volume.space.is_idle(index) and not has_region(regions, index))
  }

  @volume.discard(regions) catch e { fail stop(edit @failure, e) }
}
