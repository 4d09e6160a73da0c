// Checks that calls take time and memory in proportion to the bytes that they're about.

import random
import sim
import tasks { Limits }
import ../device { Device, Geometry }
import ../sim_disk { SimDisk }
import ../thinfs { FileSystem, Options }
import ./helpers { large_disk }

// It's about as likely to have any number of bits, up to this many.
fn random_size(edit rng: random.Rng, bits: Int) -> Size { 1 + rng.below(2 << rng.below(bits)) }

// Copying a buffer allocates, so this counts the copying without a clock.
test "any mix of appends and cuts copies only a few times what was appended" (seed: u32)
    with Device = large_disk() {
  var rng = random.new(seed), fs = FileSystem.format(Options { buffer_bytes: 64 << 20 })
  fs.create("a")
  bytes = List.filled(1 << 18, u8(7))
  (longest_append, longest_cut) = (random_size(edit rng, 14), random_size(edit rng, 14))
  var size = 0, appended = 0, allocated = 0
  for step in 0..1000 {
    added = if step == 0 { random_size(edit rng, 18) } else { rng.below(longest_append) }
    size = max(size + added - rng.below(longest_cut + 1), 0)
    appended += added
    allocated += sim.bytes_allocated(() => {
      fs.append("a", bytes[..added])
      fs.shorten("a", size)
    })
  }

  expect allocated <= 8 * appended + 32 * 1000
}

// Each file ends up with under 100 bytes, after one cut or many, and none of them is written out.
fn cut_files_down(seed: Int) {
  var rng = random.new(seed), disk = large_disk()
  bytes = List.filled(50_000, u8(7))
  longest_cut = 200 + random_size(edit rng, 20)
  with Device = edit disk {
    var fs = FileSystem.format()
    for number in 0..100 {
      name = "{number}"
      fs.create(name)
      fs.append(name, bytes)
      var size = bytes.size
      while size >= 100 {
        added = rng.below(20)
        fs.append(name, bytes[..added])
        size = max(size + added - rng.below(longest_cut), rng.below(3))
        fs.shorten(name, size)
      }
    }
  }
}

test "what's cut off doesn't pile up in memory, however it's cut" (seed: u32) {
  expect tasks.isolated(limits: Limits { memory: 512 << 10 }, () => cut_files_down(seed)) succeeds
}

// Keeps answers from all over a file, or from around where its buffer starts, until they come to
// 4 MiB with 100 bytes added for each.
fn keep_answers(seed: Int) {
  var rng = random.new(seed)
  block_size = [64, 1000, 4096, 65_536][rng.below(4)]
  var disk = SimDisk.new(Geometry { block_size, region_blocks: 16, region_count: 1024 })
  bytes = rng.bytes(100_000)
  (synced, longest) = (rng.below(bytes.size), random_size(edit rng, 17))
  spread = [longest, bytes.size][rng.below(2)]
  with Device = edit disk {
    var fs = FileSystem.format()
    fs.create("a")
    fs.append("a", bytes[..synced])
    fs.sync()
    fs.append("a", bytes[synced..])

    var answers = List<List<u8>>(), total = 0
    while total < 4 << 20 {
      offset = rng.between(max(synced - spread, 0), min(synced + spread, bytes.size))
      count = rng.below(longest + 1)
      answer = fs.read("a", offset, count)
      expect answer == bytes[offset..].first_items(count)
      total += answer.size + 100
      answers.push(answer)
    }
  }
}

test "a read's answer takes about as much memory as its bytes, at any offset and count" (
  seed: u32,
) {
  expect tasks.isolated(limits: Limits { memory: 6 << 20 }, () => keep_answers(seed)) succeeds
}
