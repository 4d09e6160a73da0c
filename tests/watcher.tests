// Stands between the file system and the disk, and checks where each new block goes. It works out
// which blocks are live from the requests alone.

import ../device { Device, DeviceError, Extent, Geometry }
import ../sim_disk { SimDisk }
import ../thinfs { FileSystem, Usage }
import ./on_disk

pub type Watcher {
  shape: Geometry,
  image: List<u8>,
  live: Set<Int> = Set(),
  saved_blocks: Set<Int> = Set(),
  saved_files: Set<Text> = Set(),

  // Discarded since they were last written. One that's still billed has its discard in flight.
  discarded: Set<Int> = Set(),

  // How often the catalog has been saved since a file was last changed.
  pub saves_since_change: Int = 0,
  pub readonly moved_blocks: Int = 0,

  // Once a break or a full pack has synced, each read of these blocks fails. Their regions are then
  // counted until they have emptied.
  pub bad_blocks: List<Int> = [],
  unreadable_regions: Set<Int> = Set(),
  pub readonly has_failed_in_unreadable_region: Bool = false,
}

// For a disk that has just been formatted or mounted.
pub fn Watcher.new(disk: SimDisk) -> Watcher {
  var watcher = Watcher { shape: disk.shape, image: on_disk.image_of(disk) }
  watcher.note_sync()
  watcher
}

// A sync frees all that it didn't save.
fn Watcher.note_sync(edit self) {
  synced = on_disk.last_synced(@image)

  // If no file has changed since the last save, any new block of one has been moved.
  if @saves_since_change > 0 {
    @moved_blocks += synced.fixed_blocks().count(block => not @saved_blocks.has(block))
  }

  @saved_blocks = Set.of(synced.blocks)
  @keep_live(@saved_blocks)
  @saved_files = Set.of(synced.file_sizes.keys())
  @saves_since_change += 1
}

// Call this just before a file is removed.
pub fn Watcher.note_removal(edit self, name: Str, fs: FileSystem, disk: SimDisk) {
  @note_cut(name, 0, fs, disk)
  @saved_files.swap_remove(name)
}

// Call this just before a file is shortened. The blocks that are cut off are freed at once, unless
// a sync has saved the file.
pub fn Watcher.note_cut(edit self, name: Str, size: Size, fs: FileSystem, disk: SimDisk) {
  if @saved_files.has(name) { return }

  cut = blocks_read(name, none, fs, disk).difference(blocks_read(name, size, fs, disk))
  @keep_live(@live.difference(cut))
}

fn Watcher.keep_live(edit self, blocks: Set<Int>) {
  @live = blocks
  used = on_disk.regions_of(blocks.keys(), @shape)
  @unreadable_regions = @unreadable_regions.intersection(used)
}

// The blocks that hold a file's first `count` bytes, or all of them.
fn blocks_read(name: Str, count: Size?, fs: FileSystem, disk: SimDisk) -> Set<Int> {
  var same = copy disk, reads = ReadLog {}
  same.recover()
  with Device = edit same {
    with Device = edit reads { _ = fs.read(name, 0, count) }
  }

  reads.blocks
}

type ReadLog { blocks: Set<Int> = Set() }

ReadLog is Device {
  forward geometry, discard_cost, io_cost, now, is_billed, write, flush
  forward discard, discards_in_flight, wait_for_discard

  fn read(edit self, first: Int, edit bytes: [u8]) fails DeviceError {
    for block in first..first + bytes.size / 64 { @blocks.add(block) }
    Device.read(first, edit bytes)
  }
}

// What `FileSystem.usage` should say.
pub fn Watcher.usage(self, disk: SimDisk) -> Usage {
  used = Set.of(@live.map(block => block / disk.shape.region_blocks))
  empty = disk.billed_regions().filter(region => not used.has(region))
  Usage {
    used_regions: used.size,
    idle_regions: empty.count(region => not @discarded.has(region)),
    discarding_regions: empty.count(region => @discarded.has(region)),
    released_regions: disk.shape.region_count - disk.billed_count,
    live_blocks: @live.size,
    moved_blocks: @moved_blocks,
    unreadable_regions: @unreadable_regions.size,
  }
}

// Partly used regions are filled first, then the empty ones that are billed, and then the rest.
fn Watcher.check_placement(self, block: Int) {
  shape = Device.geometry()
  var live_in = List.filled(shape.region_count, 0)
  for other in @live { live_in[other / shape.region_blocks] += 1 }
  chosen = block / shape.region_blocks
  if live_in[chosen] > 0 { return }

  expect live_in.all(live => live == 0 or live == shape.region_blocks)
  if Device.is_billed(chosen) { return }
  for region, live in live_in {
    expect live > 0 or not Device.is_billed(region) or @discarded.has(region)
  }
}

pub Watcher is Device {
  forward geometry, discard_cost, io_cost, now, is_billed, flush
  forward discards_in_flight, wait_for_discard

  fn read(edit self, first: Int, edit bytes: [u8]) fails DeviceError {
    Device.read(first, edit bytes) catch e {
      @has_failed_in_unreadable_region = @unreadable_regions.has(@shape.region_of(first))
      fail e
    }

    is_packing = @saves_since_change > 0
    if is_packing and @bad_blocks.any(block => first <= block < first + bytes.size / 64) {
      expect not @unreadable_regions.has(@shape.region_of(first))
      @unreadable_regions.add(@shape.region_of(first))
      bytes.fill(0)
      fail DeviceError { reason: "a bad block" }
    }
  }

  fn write(edit self, first: Int, bytes: [u8]) fails DeviceError {
    for block in first..first + bytes.size / 64 {
      @check_placement(block)
      @live.add(block)
      @discarded.swap_remove(block / Device.geometry().region_blocks)
    }

    Device.write(first, bytes)
    @image[first * 64..first * 64 + bytes.size].copy_from(bytes)

    // The second header ends a sync.
    if first == 1 { @note_sync() }
  }

  fn discard(edit self, extents: [Extent]) fails DeviceError {
    for extent in extents {
      for block in extent.first..extent.end {
        expect not @live.has(block)
        @discarded.add(block / Device.geometry().region_blocks)
      }
    }

    Device.discard(extents)
  }
}
