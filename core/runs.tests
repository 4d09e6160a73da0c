import ../tests/helpers { extent }

const shape = Geometry { region_blocks: 4, region_count: 4 }

fn runs_of(first: Int, end: Int) -> List<(Int, Extent)> {
  split_by_region(extent(first, end), shape).list()
}

test runs_of {
  5, 6  => [(1, extent(5, 6))]
  4, 8  => [(1, extent(4, 8))]
  7, 9  => [(1, extent(7, 8)), (2, extent(8, 9))]
  3, 12 => [(0, extent(3, 4)), (1, extent(4, 8)), (2, extent(8, 12))]
}

test "the runs are what the extent has in common with each region" {
  first = each(0..16)
  end = each(first + 1..17)
  overlaps = List.filled_by(4, index => (index, extent(first, end).overlap(shape.extent_of(index))))
  expect runs_of(first, end) == overlaps.filter(((_, run)) => run.size() > 0)
}
