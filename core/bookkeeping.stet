// Keeps the catalog on the disk, so that a power cut leaves either the last one or the next.
//
// Blocks 0 and 1 each hold a copy of the header, which points to the catalog. Each save writes a
// whole new catalog to ordinary blocks, so it's billed for no more than it needs. Each of those
// blocks starts with the number of the next.

import crc { crc32 }
import ../device { Device, DeviceError, Extent, Geometry, IoCost }
import ./space { Space, times_in }
import ./volume { Volume }

pub const header_blocks = Extent { first: 0, end: 2 }
const magic = "thinfs/1"
const link_size = 8

pub type MountError = not_formatted | damaged

MountError is Shown {
  fn text(self) -> Text {
    match self {
      :not_formatted => "the disk has no file system"
      :damaged => "the file system's bookkeeping is damaged, or is for another kind of disk"
    }
  }
}

data Header { block_size: Int, first_block: Int = 0, catalog_size: Int = 0, catalog_crc: u32 = 0 }

// The blocks that hold the catalog that was last saved.
pub type Bookkeeping { extents: List<Extent> = [], pub readonly block_count: Int = 0 }
  claim every extent in @extents { extent.first < extent.end }

// How many times the headers and the catalog have this block.
pub spec fn Bookkeeping.times_has(self, block: Int) -> Int {
  claim result >= 0

  Int(header_blocks.has(block)) + times_in(@extents, block)
}

pub fn blocks_for(catalog_size: Int, block_size: Int) -> Int {
  catalog_size.ceil_div(block_size - link_size)
}

// The longest that `save` takes, if the catalog's blocks are in this many runs.
pub fn time_to_save(blocks: Int, runs: Int, cost: IoCost) -> Duration {
  // A last block that isn't full is written by itself, and so is each header.
  headers = header_blocks.size()
  writes = min(runs + 1, blocks) + headers
  cost.writing.time_for(writes, blocks + headers) + cost.flush * (1 + headers)
}

pub fn Bookkeeping.catalog_blocks_by_region(self, shape: Geometry) -> Map<Int, Int> {
  var counts = Map<Int, Int>()
  for extent in @extents {
    for block in extent.first..extent.end { counts.increment(shape.region_of(block)) }
  }

  counts
}

// Whether saving the same catalog again, just after a sync, would leave fewer regions in use. It
// might leave more, since the new copy can't have the old one's blocks.
pub fn Bookkeeping.is_worth_moving(self, space: Space) -> Bool {
  held = @catalog_blocks_by_region(space.shape)
  size = space.shape.region_blocks
  own = held.keys().filter(index => space.regions[index].blocks.live == held[index]).sorted()
  own_room = own.map(index => size - held[index]).filter(room => room > 0)

  // The copy would fill the other used regions, then those it has to itself, and then empty ones.
  var left = @block_count - (space.room_in_used_regions() - own_room.sum()), regions_needed = 0
  while left > 0 {
    left -= if regions_needed < own_room.size { own_room[regions_needed] } else { size }
    regions_needed += 1
  }

  regions_needed < own.size
}

// Saves an empty catalog on a volume that has just been opened, and has room for the headers.
pub fn Bookkeeping.format(edit volume: Volume) -> Bookkeeping {
  claim volume.space.retired == old volume.space.retired
  claim if succeeds {
    every block: Int {
      volume.space.held(block) == (old volume).space.held(block) + result.times_has(block)
    }
  }

  if not volume.occupy(header_blocks) { panic("the headers' blocks aren't free") }
  write_headers(volume, Header { block_size: volume.space.shape.block_size })
  Bookkeeping {}
}

// Replaces the saved catalog. It makes every earlier write durable, and then frees the retired
// blocks. The volume has to have room for the new catalog, since the old one is among those.
pub fn Bookkeeping.save(edit self, edit volume: Volume, catalog: [u8]) {
  proved require every block: Int { @times_has(block) <= volume.space.held(block) }

  // It only writes to the headers and to free blocks, so the last sync stays whole meanwhile.
  claim before Volume.write(_, first, written) {
    end = first + written.size.ceil_div((old volume).space.shape.block_size)
    every block: Int {
      if first <= block < end {
        header_blocks.has(block) or not (old volume).space.is_live(block)
      }
    }
  }

  // Nothing is freed until both headers have been written, and every write is durable.
  claim never uses Volume.free
  claim before Volume.free_retired(_) {
    write_headers returned _ and after Device.write(_, _) returned _ { Device.flush returned _ }
  }

  claim if succeeds { volume.space.retired.is_empty() }
  claim if succeeds {
    every block: Int {
      @times_has(block) - (old self).times_has(block)
        == volume.space.held(block) - (old volume).space.held(block)
    }
  }

  block_size = volume.space.shape.block_size
  for at, extent in @extents {
    invariant every block: Int {
      volume.space.held(block) == (old volume).space.held(block) - times_in(@extents[..at], block)
    }

    // The old catalog stays live, so the new one can't be given its blocks.
    invariant every block: Int {
      volume.space.is_live(block) == (old volume).space.is_live(block)
    }

    volume.retire(extent)
  }

  @block_count = blocks_for(catalog.size, block_size)
  extents = volume.allocate(@block_count)
  var rest = catalog
  for at, extent in extents {
    var bytes = List<u8>()
    for block in extent.first..extent.end {
      invariant bytes.size <= (block - extent.first) * block_size

      next = if block + 1 < extent.end { block + 1 } else { extents.get(at + 1)?.first else 0 }
      part = rest.first_items(block_size - link_size)
      bytes.put_le64(u64(next))
      bytes.extend(part)
      rest = rest[part.size..]
    }

    volume.write(extent.first, bytes)
  }

  write_headers(volume, Header {
    block_size,
    first_block: extents.first()?.first else 0,
    catalog_size: catalog.size,
    catalog_crc: crc32(0, catalog),
  })

  @extents = extents
  volume.free_retired()
}

// Reads the catalog from a volume that has just been opened, and makes its blocks live.
pub fn Bookkeeping.load(edit volume: Volume) -> (Bookkeeping, List<u8>) {
  claim volume.space.retired == old volume.space.retired
  claim if succeeds {
    every block: Int {
      volume.space.held(block) == (old volume).space.held(block) + result.0.times_has(block)
    }
  }

  block_size = volume.space.shape.block_size
  if not volume.occupy(header_blocks) { fail MountError.not_formatted }

  // An earlier user may have left a header that isn't durable. Nothing may be freed on its word
  // while a power cut could still bring back the one before.
  Device.flush()
  (copies, good) = read_headers(block_size)
  header = decode_header(copies[good]) else panic("this copy was just decoded")
  if header.block_size != block_size { fail MountError.damaged }

  var extents = List<Extent>(), catalog = List<u8>(), next = header.first_block
  while catalog.size < header.catalog_size {
    // An importer's release can't find this for itself, so don't let `--prune` remove it.
    invariant every block: Int {
      volume.space.held(block)
        == (old volume).space.held(block) + Int(header_blocks.has(block)) + times_in(extents, block)
    }

    // This also ends a chain that loops, since no block can be made live twice.
    if next >= volume.space.shape.block_count() { fail MountError.damaged }
    extent = Extent { first: next, end: next + 1 }
    if not volume.occupy(extent) { fail MountError.damaged }
    extents.push(extent)
    block = read_block(next, block_size)
    catalog.extend(block[link_size..].first_items(header.catalog_size - catalog.size))
    next = Int.of(block.load_le64(0)) else fail MountError.damaged
  }

  if crc32(0, catalog) != header.catalog_crc { fail MountError.damaged }

  // The next save relies on both copies being current.
  if copies[0] != copies[1] {
    // Without this step, the proof that a copy fits in its block takes a long search.
    prove copies[good].size.ceil_div(block_size) <= 1
    volume.write(1 - good, copies[good])
    Device.flush()
  }

  (Bookkeeping { block_count: extents.size, extents }, catalog)
}

// Returns both copies, and which is the first good one. A copy that can't be read is empty.
fn read_headers(block_size: Size) -> (List<List<u8>>, Int) {
  claim if succeeds {
    0 <= result.1 < 2 and every bytes in result.0 { bytes.size <= block_size }
  }

  var copies = List<List<u8>>(), failure: DeviceError? = none
  for block in header_blocks.first..header_blocks.end {
    bytes = read_block(block, block_size) catch e {
      failure = e
      []
    }

    copies.push(bytes)
  }

  if copies.find_where(bytes => decode_header(bytes) is not none) is some(good) {
    return (copies, good)
  }

  // The copy that wasn't read may be good, so the disk isn't known to be blank or damaged.
  if failure is some(e) { fail e }
  if copies.any(bytes => bytes.starts_with(magic)) { fail MountError.damaged }
  fail MountError.not_formatted
}

fn read_block(block: Int, block_size: Int) -> List<u8> {
  var bytes = List.filled(block_size, u8(0))
  Device.read(block, edit bytes)
  bytes
}

// The copies are written one at a time, so a power cut can only tear one. Both are written before
// anything is freed, so either of them leads to blocks that are intact.
fn write_headers(volume: Volume, header: Header) {
  proved require volume.space.holds(header_blocks)

  var bytes = copy magic.bytes
  for number in [header.block_size, header.first_block, header.catalog_size] {
    bytes.put_le64(u64(number))
  }

  bytes.put_le32(header.catalog_crc)
  bytes.put_le32(crc32(0, bytes))
  Device.flush()
  for block in header_blocks.first..header_blocks.end {
    volume.write(block, bytes)
    Device.flush()
  }
}

fn decode_header(bytes: [u8]) -> Header? {
  if not bytes.starts_with(magic) or bytes.load_le32(36) != crc32(0, bytes[..36]) { return none }
  Header {
    block_size: try Int.of(bytes.load_le64(8)),
    first_block: try Int.of(bytes.load_le64(16)),
    catalog_size: try Int.of(bytes.load_le64(24)),
    catalog_crc: bytes.load_le32(32),
  }
}
