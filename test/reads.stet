// Loads a replay of 40 MiB a part at a time, and fails if the answers take too much memory.

import tasks { Limits }
import thinfs { FileSystem }
import thinfs/device { Device, Geometry }
import thinfs/sim_disk { SimDisk }

const size = 40 << 20

fn byte_at(offset: Size) -> u8 { u8(offset % 251) }

fn load_by(count: Size) {
  var disk = SimDisk.new(Geometry { region_count: 256 }), answers = List<List<u8>>()
  with Device = edit disk {
    var fs = FileSystem.format()
    fs.create("a")
    fs.append("a", List.filled_by(size, offset => byte_at(offset)))
    fs.sync()
    for offset in 0..size by count { answers.push(fs.read("a", offset, count)) }
  }

  var offset = 0
  for answer in answers {
    for byte in answer {
      if byte != byte_at(offset) { panic("byte {offset} is wrong") }
      offset += 1
    }
  }

  if offset != size { panic("{offset} bytes were read") }
}

fn main() {
  // The last limit has room for the disk and the answer, but not for a copy of the answer.
  for (count, mib) in [(64, 150), (256, 150), (size - 1, 100)] {
    tasks.isolated(limits: Limits { memory: mib << 20 }, () => load_by(count))
  }
}
