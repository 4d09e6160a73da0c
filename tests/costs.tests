// Checks that calls take time and memory in proportion to the bytes that they're about.

import random
import sim
import tasks { Limits }
import ../device { Device, Geometry }
import ../sim_disk { SimDisk }
import ../thinfs { FileSystem, Options }

// It's about as likely to have any number of bits, up to this many.
fn random_size(edit rng: random.Rng, bits: Int) -> Size { 1 + rng.below(2 << rng.below(bits)) }

// Copying a buffer allocates, so this counts the copying without a clock.
test "any mix of appends and cuts copies only a few times what was appended" (seed: u32)
    with Device = SimDisk.new(Geometry { region_count: 256 }) {
  var rng = random.new(seed), fs = FileSystem.format(Options { buffer_bytes: 64 << 20 })
  fs.create("a")
  bytes = List.filled(1 << 18, u8(7))
  (longest_append, longest_cut) = (random_size(edit rng, 14), random_size(edit rng, 14))
  var size = 0, appended = 0, allocated = 0
  for step in 0..1000 {
    added = if step == 0 { random_size(edit rng, 18) } else { rng.below(longest_append) }
    size = max(size + added - rng.below(longest_cut + 1), 0)
    appended += added
    allocated += sim.bytes_allocated(() => {
      fs.append("a", bytes[..added])
      fs.shorten("a", size)
    })
  }

  expect allocated <= 8 * appended + 32 * 1000
}

// Each file ends up with under 100 bytes, after one cut or many, and none of them is written out.
fn cut_files_down(seed: Int) {
  var rng = random.new(seed), disk = SimDisk.new(Geometry { region_count: 256 })
  bytes = List.filled(50_000, u8(7))
  longest_cut = 200 + random_size(edit rng, 20)
  with Device = edit disk {
    var fs = FileSystem.format()
    for number in 0..100 {
      name = "{number}"
      fs.create(name)
      fs.append(name, bytes)
      var size = bytes.size
      while size >= 100 {
        added = rng.below(20)
        fs.append(name, bytes[..added])
        size = max(size + added - rng.below(longest_cut), rng.below(3))
        fs.shorten(name, size)
      }
    }
  }
}

test "what's cut off doesn't pile up in memory, however it's cut" (seed: u32) {
  expect tasks.isolated(limits: Limits { memory: 512 << 10 }, () => cut_files_down(seed)) succeeds
}
