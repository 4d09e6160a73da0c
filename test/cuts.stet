// Cuts replays while they're being recorded, and fails if that takes too much time or memory.

import tasks { Limits }
import thinfs { FileSystem, Options }
import thinfs/device { Device, Geometry }
import thinfs/sim_disk { SimDisk }

const frames = 170_000

fn frame(number: Int) -> [u8; 256] {
  var bytes = [u8(1 + number % 255); 256]
  bytes.store_le64(0, u64(number))
  bytes[248..].fill(0)
  bytes
}

fn cut_each_footer(buffer_bytes: Size) {
  var disk = SimDisk.new(Geometry { region_count: 256 })
  with Device = edit disk {
    var fs = FileSystem.format(Options { buffer_bytes })
    fs.create("a")
    for number in 0..frames {
      fs.append("a", frame(number))
      fs.shorten("a", 248 * (number + 1))
    }

    fs.sync()
    bytes = FileSystem.mount().read("a")
    if bytes.size != 42_160_000 { panic("the replay has {bytes.size} bytes") }
    for number in 0..frames {
      if bytes[248 * number..][..248] != frame(number)[..248] { panic("frame {number} is wrong") }
    }
  }
}

fn cut_each_file_to_a_byte() {
  var disk = SimDisk.new(Geometry { region_count: 256 })
  with Device = edit disk {
    var fs = FileSystem.format()
    bytes = List.filled(2_000_000, u8(7))
    for number in 0..500 {
      fs.create("{number}")
      fs.append("{number}", bytes)
      fs.shorten("{number}", 1)
    }

    fs.sync()
    if fs.names().any(name => fs.read(name) != [7]) { panic("a file has the wrong bytes") }
  }
}

fn main() {
  tasks.isolated(limits: Limits { memory: 50 << 20 }, () => cut_each_file_to_a_byte())
  for buffer_bytes in [4 << 20, 64 << 20] {
    tasks.isolated(limits: Limits { cpu: :total(2s) }, () => cut_each_footer(buffer_bytes))
  }
}
