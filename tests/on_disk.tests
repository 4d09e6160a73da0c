// Finds what was last synced from a disk's bytes alone, with none of the file system's code. The
// disk's blocks have to be of 64 bytes.

import ../device { Device, Geometry }
import ../sim_disk { SimDisk }

// `blocks` are those of the headers, the catalog and the files.
pub data Synced {
  blocks: List<Int>,
  catalog_blocks: List<Int>,
  catalog_size: Int,
  file_sizes: Map<Text, Int>,
}

// The blocks of the headers and the files, which a sync doesn't move.
pub fn Synced.fixed_blocks(self) -> List<Int> {
  @blocks.filter(block => not @catalog_blocks.has(block))
}

pub fn regions_of(blocks: [Int], shape: Geometry) -> Set<Int> {
  Set.of(blocks.map(block => block / shape.region_blocks))
}

// An unreadable block is given as zeros.
pub fn image_of(disk: SimDisk) -> List<u8> {
  var same = copy disk, image = List.filled(disk.shape.block_count() * 64, u8(0))
  same.recover()
  with Device = edit same {
    for block in disk.unreadable_blocks { Device.write(block, [u8(0); 64]) }
    Device.read(0, edit image)
  }

  image
}

pub fn last_synced(image: [u8]) -> Synced {
  var blocks: List<Int> = [0, 1], catalog = List<u8>(), next = number_at(image, 16)
  catalog_size = number_at(image, 24)
  while catalog.size < catalog_size {
    blocks.push(next)
    catalog.extend(image[64 * next + 8..64 * next + 64])
    next = number_at(image, 64 * next)
  }

  catalog_blocks = copy blocks[2..]
  var file_sizes = Map<Text, Int>(), at = 0
  while at < catalog_size {
    name = catalog[at + 8..][..number_at(catalog, at)]
    at += 24 + name.size
    file_sizes[name.utf8_lossy()] = number_at(catalog, at - 16)
    for _ in 0..number_at(catalog, at - 8) {
      for block in number_at(catalog, at)..number_at(catalog, at + 8) { blocks.push(block) }
      at += 16
    }
  }

  Synced { blocks, catalog_blocks, catalog_size, file_sizes }
}

fn number_at(bytes: [u8], at: Int) -> Int { Int(bytes.load_le64(at)) }
