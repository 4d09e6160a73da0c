// Checks that a new file doesn't keep billed the regions that a removal has just emptied.

import random { Rng }
import ../device { Device, Geometry }
import ../sim_disk { SimDisk }
import ../thinfs { FileSystem, Options }
import ./helpers { sample }
import ./on_disk { Synced, regions_of }

// Records files side by side, each at its own rate, and removes one to leave holes.
fn record_and_leave_holes(edit fs: FileSystem, edit rng: Rng) {
  rates = List.filled_by(rng.between(2, 4), _ => rng.between(30, 400))
  for file in 0..rates.size { fs.create("{file}") }
  for _ in 0..20 {
    for file, rate in rates { fs.append("{file}", sample(rate)) }
  }

  fs.remove("0")
  fs.sync()
}

// What a sync would save, if these files were removed.
fn synced_without(names: [Text], disk: SimDisk) -> Synced {
  var same = copy disk
  with Device = edit same {
    var fs = FileSystem.mount()
    for name in names { fs.remove(name) }
    fs.sync()
  }

  on_disk.last_synced(on_disk.image_of(same))
}

test "a file that's written after a removal adds no more regions than its size needs" (seed: u32) {
  var rng = random.new(seed)
  shape = Geometry { block_size: 64, region_blocks: [4, 7, 16][rng.below(3)], region_count: 256 }
  options = Options { buffer_bytes: [0, 300, 1000][rng.below(3)] }
  var disk = SimDisk.new(shape)
  var fs = with Device = edit disk { FileSystem.format(options) }
  with Device = edit disk { record_and_leave_holes(edit fs, edit rng) }

  removed = fs.names().filter(_ => rng.chance(0.8))
  (before, kept) = (synced_without([], disk), synced_without(removed, disk))
  frames = rng.between(1, 20)
  with Device = edit disk {
    fs.create("new")
    for name in removed { fs.remove(name) }
    for _ in 0..frames { fs.append("new", sample(128)) }
    fs.sync()
  }

  // By NOTES.md, a removal that's smaller than the catalog isn't worth a sync.
  freed = before.fixed_blocks().size - kept.fixed_blocks().size
  if freed <= before.catalog_blocks.size { return }

  after = synced_without([], disk)
  needed_anyway = regions_of(kept.fixed_blocks() + before.catalog_blocks, shape)
  added = regions_of(after.fixed_blocks(), shape).difference(needed_anyway)
  expect added.size <= (2 * frames + after.catalog_blocks.size).ceil_div(shape.region_blocks)
}
