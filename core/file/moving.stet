// Moves a file's blocks out of the regions that packing is emptying.

part of file

pub fn File.is_in_emptying_region(self, space: Space) -> Bool {
  @pieces.any(piece => {
    split_by_region(piece.extent, space.shape).any(((index, _)) => space.regions[index].is_emptying)
  })
}

// Copies its blocks out of the regions that are being emptied, at most `chunk` at a time, and
// returns their number. The old ones are retired, since the saved catalog still points to them.
// Once a read has failed in a region, the blocks that are left there stay.
pub fn File.move_out(edit self, edit volume: Volume, chunk: Int) -> Int {
  proved require @is_held_in(volume)
  claim @stored == old @stored and @buffer == old @buffer
  claim if succeeds {
    every block: Int {
      @times_has(block) - (old self).times_has(block)
        == volume.space.held(block) - (old volume).space.held(block)
    }
  }

  // It only writes to free blocks, and frees none, so the last sync stays whole meanwhile.
  claim before Volume.write(_, first, written) { are_free(old volume, first, written.size) }
  claim never uses Volume.free

  // A read that fails neither fails the move, nor has its bytes written anywhere.
  claim if fails { Device.write failed _ or Device.wait_for_discard failed _ }
  claim before Volume.write(_, _, _) { last Device.read returned _ }

  runs = @runs_by_region(volume.space.shape)
  @pieces.clear()
  var moved = 0
  for at, run in runs {
    // The runs that are left are still held, though the file doesn't list them yet.
    invariant every block: Int {
      @times_has(block) + times_in(runs[at..], block) - (old self).times_has(block)
        == volume.space.held(block) - (old volume).space.held(block)
    }

    invariant has_freed_nothing(volume, old volume)

    if volume.space.regions[volume.space.shape.region_of(run.first)].is_emptying {
      moved += @move_run(edit volume, run, chunk)
    } else {
      @add_extent(run)
    }
  }

  moved
}

// Adds a copy of one region's run to the file, and returns how many blocks it copied.
//
// This is where packing meets an unreadable block. It marks the region, so that no more of it is
// read, and the file keeps the rest of the run where it is.
fn File.move_run(edit self, edit volume: Volume, run: Extent, chunk: Int) -> Int {
  require chunk > 0
  proved require volume.space.holds(run)
  claim if succeeds { 0 <= result <= run.end - run.first }
  claim before Volume.write(_, _, _) { last Device.read returned _ }
  claim before Volume.write(_, at, written) { are_free(old volume, at, written.size) }
  claim if succeeds {
    every block: Int {
      @times_has(block) - (old self).times_has(block) - Int(run.has(block))
        == volume.space.held(block) - (old volume).space.held(block)
    }
  }

  claim if succeeds { has_freed_nothing(volume, old volume) }
  claim volume.space.shape == old volume.space.shape

  region = volume.space.shape.region_of(run.first)
  var next = run.first
  while next < run.end and not volume.space.unreadable.has(region) {
    invariant @has_kept_up(old self, volume, old volume) and has_freed_nothing(volume, old volume)

    blocks = min(chunk, run.end - next)
    var bytes = List.filled(blocks * volume.space.shape.block_size, u8(0))
    Device.read(next, edit bytes) catch _ {
      volume.mark_unreadable(region)
      break
    }

    @add_blocks(edit volume, bytes)
    next += blocks
  }

  (copied, staying) = (Extent { ..run, end: next }, Extent { ..run, first: next })
  if copied.size() > 0 { volume.retire(copied) }
  if staying.size() > 0 {
    @add_extent(staying)

    // The other runs and the catalog still have to go where they were rehearsed. Anywhere else they
    // might be split into more pieces than there's time to write, or room to list.
    volume.reserve(staying.size())
  }

  copied.size()
}

// Its extents in order, cut wherever they cross from one region to the next.
pub fn File.runs_by_region(self, shape: Geometry) -> List<Extent> {
  claim every run in result { run.first < run.end }
  claim every block: Int { times_in(result, block) == @times_has(block) }

  var runs = List<Extent>()
  for at, piece in @pieces {
    for (_, run) in split_by_region(piece.extent, shape) {
      invariant every block: Int {
        times_in(runs, block)
          == times_among(@pieces[..at], block) + Int(piece.extent.first <= block < _rest.first)
      }

      runs.push(run)
    }
  }

  runs
}
