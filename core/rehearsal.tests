import random
import ../device { Device, Extent, Geometry }
import ../sim_disk { SimDisk }
import ../tests/helpers { sample }
import ./volume { Volume }

test "it foretells the runs of new blocks, and a save's time to within one request" (seed: u32)
    with Device = SimDisk.new(Geometry { block_size: 64, region_blocks: 16, region_count: 16 }) {
  var rng = random.new(seed), volume = Volume.open()
  var books = Bookkeeping.format(edit volume)

  // Each region's last block stays live, so that no run crosses to the next.
  for block in 2..256 {
    if block % 16 != 15 and rng.chance(0.4) { continue }
    extent = Extent { first: block, end: block + 1 }
    expect volume.occupy(extent)
    if block % 16 != 15 and rng.chance(0.5) { volume.retire(extent) }
  }

  books.save(edit volume, sample(rng.below(30 * 56)))
  var rehearsal = Rehearsal.new(volume.space, fullest_first(volume.space, books))
  for _ in 0..rng.below(6) {
    blocks = rng.below(10)
    expect rehearsal.allocate(blocks) == volume.allocate(blocks).size
  }

  catalog = sample(rng.below(30 * 56))
  expected = Device.now() + rehearsal.time_to_save(catalog.size.ceil_div(56), Device.io_cost())
  books.save(edit volume, catalog)
  expect expected - 100us <= Device.now() <= expected
}

test "what doesn't fit in the partly used regions takes a run in each empty one" {
  space = Space.new(Geometry { region_blocks: 4, region_count: 8 }, _ => false)
  var rehearsal = Rehearsal.new(space, [])
  expect rehearsal.allocate(9) == 3
}
