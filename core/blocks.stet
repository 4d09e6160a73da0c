// Tracks which blocks of one region are live.

import ../device { Extent }

// Files are written in long runs, so it keeps the runs of free blocks and not a bit for each block.
pub type Blocks { pub readonly whole: Extent, holes: List<Extent>, pub readonly live: Int }
  claim 0 <= @whole.first < @whole.end
  claim every hole in @holes { @whole.first <= hole.first < hole.end <= @whole.end }
  // The holes are in order, and no two touch.
  claim every j in 0..@holes.size {
    every i in 0..j { @holes[i].end < @holes[j].first }
  }

pub spec fn Blocks.is_live(self, block: Int) -> Bool {
  @whole.first <= block < @whole.end
    and every hole in @holes { not (hole.first <= block < hole.end) }
}

pub fn Blocks.all_free(whole: Extent) -> Blocks {
  require 0 <= whole.first < whole.end
  claim result.whole == whole and result.is_empty()

  Blocks { whole, holes: [whole], live: 0 }
}

pub fn Blocks.is_full(self) -> Bool {
  claim result == every block in @whole.first..@whole.end { @is_live(block) }

  prove @holes.is_empty() or not @is_live(@holes[0].first)
  @holes.is_empty()
}

pub fn Blocks.is_empty(self) -> Bool {
  claim result == every block in @whole.first..@whole.end { not @is_live(block) }

  prove @is_live(@whole.first) or @holes[0] == @whole or @is_live(@holes[0].end)
  @holes.size == 1 and @holes[0] == @whole
}

// The one that would be filled first comes last.
pub fn Blocks.hole_sizes(self) -> List<Int> { @holes.map(hole => hole.size()) }

// Makes a run of at most `wanted` free blocks live. It uses the last hole, which is the cheapest to
// remove, and is often the rest of the run that the same file was last given.
pub fn Blocks.allocate(edit self, wanted: Int) -> Extent {
  require wanted > 0, not @is_full()
  claim @whole == old @whole and @whole.first <= result.first < result.end <= @whole.end
  claim result.end - result.first <= wanted
  claim every block in result.first..result.end { not (old self).is_live(block) }
  claim every block: Int {
    @is_live(block) == ((old self).is_live(block) or result.has(block))
  }

  last = @holes.size - 1
  hole = @holes[last]
  run = Extent { first: hole.first, end: hole.first + min(wanted, hole.size()) }
  if run.end == hole.end { _ = @holes.pop() } else { @holes[last].first = run.end }
  @live += run.size()
  run
}

// Makes exactly these blocks live. It returns false, and changes nothing, unless all were free.
pub fn Blocks.occupy(edit self, run: Extent) -> Bool {
  require run.first < run.end
  claim @whole == old @whole
  claim if result {
    every block in run.first..run.end { not (old self).is_live(block) }
  }

  claim every block: Int {
    @is_live(block) == ((old self).is_live(block) or (result and run.has(block)))
  }

  at = @holes.partition_point(hole => hole.end < run.end)
  if at == @holes.size or @holes[at].first > run.first { return false }

  hole = @holes[at]
  match (hole.first < run.first, run.end < hole.end) {
    (false, false) => @holes.remove(at)
    (false, true) => @holes[at].first = run.end
    (true, false) => @holes[at].end = run.first
    (true, true) => {
      @holes[at].end = run.first
      @holes.insert(at + 1, Extent { first: run.end, end: hole.end })
    }
  }

  @live += run.size()
  true
}

// Frees a run of live blocks.
pub fn Blocks.free(edit self, run: Extent) {
  require @whole.first <= run.first < run.end <= @whole.end
  claim @whole == old @whole
  claim every block: Int {
    @is_live(block) == ((old self).is_live(block) and not run.has(block))
  }

  at = @holes.partition_point(hole => hole.end <= run.first)
  if at < @holes.size and @holes[at].first < run.end { panic("a block was freed twice") }

  joins_before = at > 0 and @holes[at - 1].end == run.first
  joins_after = at < @holes.size and @holes[at].first == run.end
  match (joins_before, joins_after) {
    (false, false) => @holes.insert(at, run)
    (false, true) => @holes[at].first = run.first
    (true, false) => @holes[at - 1].end = run.end
    (true, true) => {
      @holes[at - 1].end = @holes[at].end
      @holes.remove(at)
    }
  }

  @live -= run.size()
}
