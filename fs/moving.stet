// Moves the catalog and packs the files' blocks, so that fewer regions are in use.

part of thinfs

// Moves the catalog for as long as that helps, and then packs the regions that are at most
// `percent` full. A break has a deadline, and a full pack has none.
fn FileSystem.consolidate(edit self, percent: Percent, deadline: Deadline?) {
  proved require @failure is none and not @has_changed
  claim if succeeds { not @has_changed }
  claim if succeeds {
    every name: Text { have_same_size(@files, old @files, name) }
  }

  while @move_catalog(deadline) {}
  while @regions_to_empty(percent, deadline) is some(regions) { @empty_regions(regions) }
}

// A sync places the catalog before it frees anything, so there may be a better place afterward.
// This saves it again if that leaves fewer regions in use and there's time, and says if it did.
fn FileSystem.move_catalog(edit self, deadline: Deadline?) -> Bool {
  proved require @failure is none and not @has_changed
  claim if succeeds { not @has_changed }
  claim if succeeds {
    every name: Text { have_same_size(@files, old @files, name) }
  }

  if not @books.is_worth_moving(@volume.space) { return false }
  if deadline is some(limit) and not @has_time_to_save(limit) { return false }
  @save()
  true
}

// The discards of the regions that are already spare have first call on the time.
fn FileSystem.has_time_to_save(self, deadline: Deadline) -> Bool {
  space = @volume.space
  trial = Rehearsal.new(space, rehearsal.fullest_first(space, @books))
  work = trial.time_to_save(@books.block_count, Device.io_cost())
  deadline.has_time_for(work, deadline.batches_that_fit(@spare_regions(), unfinished: []).sum())
}

// Chooses the next round of packing. In a break, a round only pays if it adds to the discards. So
// it has to leave more regions idle than are kept back, with the time to discard all the rest.
fn FileSystem.regions_to_empty(self, percent: Percent, deadline: Deadline?) -> List<Int>? {
  spare = if deadline is none { 0 } else { @spare_regions() }
  fewest = max(1 - spare, 1)
  terms = packing.Terms { percent, fewest, chunk: @blocks_per_move(), cost: Device.io_cost() }
  packing.choose(@volume.space, @books, @files, @totals.catalog_size, terms, (emptied, work) => {
    deadline?.has_time_for(work, spare + emptied) else true
  })
}

// Moves every file's blocks out of these regions, and then saves, which frees the old ones. A
// region in which a read fails is marked as unreadable, and keeps the blocks that it still has.
fn FileSystem.empty_regions(edit self, regions: [Int]) {
  proved require @failure is none and not @has_changed
  claim if succeeds { not @has_changed }
  claim fails == (@failure is not none)
  claim if succeeds {
    every name: Text { have_same_size(@files, old @files, name) }
  }

  @has_changed = true
  @volume.set_emptying(regions, true)
  for name in @files_in_emptying_regions() { @move_out(name) }
  @save()
  @volume.set_emptying(regions, false)
}

fn FileSystem.files_in_emptying_regions(self) -> List<Text> {
  var names = List<Text>()
  for name, file in @files {
    if file.is_in_emptying_region(@volume.space) { names.push(name) }
  }

  names
}

fn FileSystem.move_out(edit self, name: Str) {
  proved require @failure is none and @has_changed
  claim fails == (@failure is not none)
  claim every other: Text { have_same_size(@files, old @files, other) }

  chunk = @blocks_per_move()
  edit file = @files[name]
  share = @totals.share_of(name, file)
  moved = file.move_out(edit @volume, chunk) catch e { fail stop(edit @failure, e) }
  @totals.update(name, share, file)
  @moved_blocks += moved
}

fn FileSystem.blocks_per_move(self) -> Int {
  max(@options.buffer_bytes / @volume.space.shape.block_size, 1)
}
