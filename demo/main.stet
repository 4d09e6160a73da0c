// Records two matches on a simulated disk, and gives the first one's space back.

import thinfs { FileSystem }
import thinfs/device { Device, Geometry }
import thinfs/sim_disk { SimDisk }

fn main() {
  // A disk of 1 GiB, which is billed in regions of 4 MiB.
  var disk = SimDisk.new(Geometry { block_size: 4096, region_blocks: 1024, region_count: 256 })
  var fs = with Device = edit disk { FileSystem.format() }

  frame = List.filled(1 << 20, u8(7))
  for (name, frames) in [("final.replay", 40), ("rematch.replay", 6)] {
    with Device = edit disk {
      fs.create(name)
      for _ in 0..frames { fs.append(name, frame) }
      fs.between_matches(20s)
    }

    disk.advance(1h)
  }

  Console.print("after two matches: {disk.billed_count} regions billed")

  with Device = edit disk {
    fs.remove("final.replay")
    fs.between_matches(20s)  // This sends the discards, and doesn't wait for them.
  }

  disk.advance(20s)
  Console.print("after a removal and a break: {disk.billed_count} regions billed")
  Console.print("time blocked behind discards: {disk.meter.blocked}")

  with Device = edit disk {
    fs.trim()
    Console.print("a new mount finds: {FileSystem.mount().names().join(", ")}")
  }
}
