// Chooses the regions that one round of packing empties, which are called its sources.
//
// Their files' blocks and the new catalog all have to fit in the other used regions. So a round
// never runs out of room or starts a region, and leaves one fewer in use for each source. The
// catalog grows by fewer blocks than were moved, so the sources leave room for the next one.
//
// A source in which a read fails stays in use. If that splits a run, the catalog may need a block
// more than was planned. The source has room for that, and the write that was skipped leaves time.

import ../device { IoCost }
import ./bookkeeping { Bookkeeping }
import ./catalog
import ./file { File }
import ./rehearsal { PartlyUsed, Rehearsal }
import ./runs { split_by_region }
import ./space { Space }

pub type Percent = Int where 0 <= it <= 100

pub data Terms {
  // The fullest that a source may be, and the fewest sources that are worth a round.
  percent: Percent,
  fewest: Int,

  // The most blocks that are copied at once.
  chunk: Int,
  cost: IoCost,
}

// A file's blocks that lie side by side in one candidate. `place` is that candidate's.
data Run { place: Int, blocks: Int, is_whole_piece: Bool }

type Survey {
  fullest_first: List<PartlyUsed>,

  // The regions that may be emptied, each with its place in line. A round takes the first few.
  places: Map<Int, Int>,

  // In the order that they would be moved.
  runs: List<Run>,
  catalog_size: Int,
}

// Whether this region has neither header, hasn't failed a read, and is at most `percent` full.
pub spec fn may_empty(space: Space, index: Int, percent: Int) -> Bool {
  0 <= index < space.regions.size
    and space.regions[index].blocks.whole.first >= 2
    and not space.unreadable.has(index)
    and 100 * space.regions[index].blocks.live <= percent * space.shape.region_blocks
}

// Returns as many sources as there's room and time for, or none if that's too few. `has_time` is
// given a number of sources, and how long their moves and the save would take. Call this just after
// a sync, when the catalog isn't worth moving.
pub fn choose(
  space: Space,
  books: Bookkeeping,
  files: Map<Text, File>,
  catalog_size: Int,
  terms: Terms,
  has_time: fn(Int, Duration) -> Bool,
) -> List<Int>? {
  claim if result is some(sources) {
    every index in sources { may_empty(space, index, terms.percent) }
  }

  // Most breaks have nothing to pack, so the cheapest tests come first.
  if space.room_in_used_regions() < terms.fewest * space.shape.region_blocks { return none }
  if terms.percent == 0 or not has_time(terms.fewest, 0s) { return none }

  fullest_first = rehearsal.fullest_first(space, books)
  candidates = find_candidates(space, fullest_first, books.block_count, terms.percent)
  most = try largest_where(terms.fewest, candidates.size, tried => has_time(tried, 0s))
  survey = Survey.new(space, files, catalog_size, fullest_first, candidates[..most])
  count = try largest_where(terms.fewest, most, tried => {
    survey.time_to_empty(space, tried, terms) is some(work) and has_time(tried, work)
  })

  copy candidates[..count]
}

// The emptiest regions, for as long as the rest have room for a catalog that hasn't grown.
fn find_candidates(
  space: Space,
  fullest_first: [PartlyUsed],
  catalog_blocks: Int,
  percent: Percent,
) -> List<Int> {
  proved require every region in fullest_first { region.is_true_of(space) }
  claim every index in result { may_empty(space, index, percent) }

  size = space.shape.region_blocks
  var candidates = List<Int>(), room = space.room_in_used_regions()
  for region in reverse fullest_first {
    if region.index * size < bookkeeping.header_blocks.end { continue }
    if space.unreadable.has(region.index) { continue }

    // Its own room is lost, and its files' blocks take as much of the others'.
    room -= size - region.catalog_blocks
    if room < catalog_blocks or region.live * 100 > percent * size { break }
    candidates.push(region.index)
  }

  candidates
}

fn Survey.new(
  space: Space,
  files: Map<Text, File>,
  catalog_size: Int,
  take fullest_first: List<PartlyUsed>,
  candidates: [Int],
) -> Survey {
  var places = Map<Int, Int>(), runs = List<Run>()
  for place, index in candidates { places[index] = place }
  for _, file in files {
    for piece in file.pieces {
      for (index, run) in split_by_region(piece.extent, space.shape) {
        place = places.get(index) else continue
        runs.push(Run { place, blocks: run.size(), is_whole_piece: run == piece.extent })
      }
    }
  }

  Survey { fullest_first, places, runs, catalog_size }
}

// The longest that it would take to empty the first `count` candidates and save, or none if there
// might not be room. It counts the requests that `File.move_out` would make.
fn Survey.time_to_empty(self, space: Space, count: Int, terms: Terms) -> Duration? {
  runs = @runs.filter(run => run.place < count)
  moved = runs.sum(run => run.blocks)

  // At worst, each block that's moved adds an extent.
  most_blocks = moved + @catalog_blocks(space, moved)
  var trial = Rehearsal.new(space, @targets(space, count, most_blocks))
  var reads = 0, writes = 0, added_extents = 0
  for run in runs {
    filled_before = trial.holes_filled
    for done in 0..run.blocks by terms.chunk {
      reads += 1
      writes += trial.allocate(min(terms.chunk, run.blocks - done))
    }

    splits = min(trial.holes_filled - filled_before, run.blocks - 1)
    added_extents += splits + Int(not run.is_whole_piece)
  }

  catalog_blocks = @catalog_blocks(space, added_extents)
  if catalog_blocks > trial.room() { return none }

  moves = terms.cost.reading.time_for(reads, moved) + terms.cost.writing.time_for(writes, moved)
  moves + trial.time_to_save(catalog_blocks, terms.cost)
}

fn Survey.catalog_blocks(self, space: Space, added_extents: Int) -> Int {
  size = @catalog_size + added_extents * catalog.bytes_per_extent
  bookkeeping.blocks_for(size, space.shape.block_size)
}

// The regions that aren't among the first `count` candidates, as far as these blocks could reach.
fn Survey.targets(self, space: Space, count: Int, blocks: Int) -> List<PartlyUsed> {
  var targets = List<PartlyUsed>(), room = 0
  for region in @fullest_first {
    if room >= blocks { break }
    if @places.get(region.index) is some(place) and place < count { continue }
    targets.push(region)

    // The new catalog may pass over a region that has some of the old one.
    if region.catalog_blocks == 0 { room += space.shape.region_blocks - region.live }
  }

  targets
}

// Searches by halves for a number that passes, where the next one doesn't or is over `high`.
fn largest_where(low: Int, high: Int, passes: fn(Int) -> Bool) -> Int? {
  var passed = low - 1, failed = high + 1, next = high
  while passed + 1 < failed {
    if passes(next) { passed = next } else { failed = next }
    next = (passed + failed) / 2
  }

  if passed >= low { passed } else { none }
}
