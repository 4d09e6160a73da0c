// A file system for thinly provisioned disks, which gives freed space back.
//
// Call it inside `with Device = …`, and always with the device that it was made on. After a
// change fails with a DeviceError, so does every later call that can, until the disk is mounted
// again. Until then, `names`, `size_of` and `usage` may be wrong.
//
// The one exception is an append to a file that ends partway through an unreadable block, in a
// region that `usage` counts as unreadable. That fails with a DeviceError, but stops nothing.

pub module

part fs/discarding, fs/moving, fs/saving

import ./core/bookkeeping { Bookkeeping }
import ./core/catalog
import ./core/deadline { Deadline }
import ./core/file { File, has_freed_nothing }
import ./core/forecast { Forecast, Period }
import ./core/packing
import ./core/rehearsal { Rehearsal }
import ./core/space { Space }
import ./core/totals { Totals }
import ./core/volume { Volume, has_region }
import ./device { Device, DeviceError }

// Nothing but a break or a trim sends a discard. A full pack ends with a trim.
claim never uses Device.discard except [FileSystem.between_matches, FileSystem.trim]

// Every discard goes through the functions that have the claims about what it may cover.
claim never uses Device.discard except [FileSystem.discard]
claim never uses Device.discard except [Volume.discard]

// So does every write.
claim never uses Device.write except [Volume.write]

// New blocks are only taken by `allocate`, which has the claims about where they go.
claim never uses Volume.occupy except [FileSystem.format, FileSystem.mount]

// Only a break or a full pack moves a file's blocks.
claim never uses File.move_out except [FileSystem.between_matches, FileSystem.pack]

// Retired blocks are only freed by saving a new catalog.
claim never uses Volume.free_retired except [Bookkeeping.save]

pub type MountError = bookkeeping.MountError
pub type Problem = exists(Text) | missing(Text) | full | too_short(Text)

Problem is Shown {
  fn text(self) -> Text {
    match self {
      :exists(name) => "there's already a file named {name}"
      :missing(name) => "there's no file named {name}"
      :full => "the disk is full"
      :too_short(name) => "the file named {name} is already shorter than that"
    }
  }
}

pub type BatchSize = Int where it >= 1
pub type Percent = packing.Percent

pub data Options {
  // The most regions in one discard. Larger batches pay for fewer setups, so a match that starts
  // early is blocked for less time in all, but for longer at a stretch.
  batch_regions: BatchSize = 16,

  // A break keeps back as many empty regions as the server grew by, at most, within this time,
  // since they're likely to be written again soon. Growth is counted from what was in use at an
  // earlier break, and dates from the break after it. With 0s it keeps none.
  horizon: Duration = 30m,

  // Appends are held in memory until they come to more than this, over all the files. Matches that
  // record side by side then get long runs of blocks, and not every other one.
  buffer_bytes: Size = 4 << 20,

  // The fullest that a region may be for a break to empty it. With 0, breaks move no file's blocks.
  // A full pack ignores it.
  pack_percent: Percent = 50,
}

// Every region is in one of the first four counts, and all but the released ones are billed.
pub data Usage {
  // These hold live data or bookkeeping.
  used_regions: Int,

  // These are empty, and haven't been discarded yet.
  idle_regions: Int,
  discarding_regions: Int,
  released_regions: Int,

  // This leaves out the appends that are still in memory.
  live_blocks: Int,

  // The files' blocks that packing has moved, since the format or the mount.
  moved_blocks: Int,

  // How many of the used regions have a block that packing couldn't read. Each is counted, and
  // isn't packed, until it has emptied or the disk is mounted again.
  unreadable_regions: Int = 0,
}

// A copy would hand out the same blocks a second time, so there can't be one.
pub unique type FileSystem {
  options: Options,
  volume: Volume,
  books: Bookkeeping,
  files: Map<Text, File> = Map(),
  totals: Totals,
  has_changed: Bool = false,
  forecast: Forecast = Forecast.new(),
  moved_blocks: Int = 0,
  failure: DeviceError? = none,
}
  // Each block of a file or of the bookkeeping is live, and belongs to nothing else. Every other
  // live block is retired.
  claim @failure is not none or every block: Int { @volume.space.held(block) == @owners_of(block) }
  claim @failure is not none or @has_changed or @volume.space.retired.is_empty()
  // The totals that decide when to write, to sync and to refuse never drift from the files.
  claim @totals.block_size == @volume.space.shape.block_size
  claim @failure is not none
    or @totals.catalog_size == @files.entry_list().sum(entry => entry_size(entry))
  claim @failure is not none
    or @totals.buffered_bytes == @files.values().sum(file => file.buffer.size)
  claim @failure is not none
    or @totals.blocks_owed == @files.values().sum(file => file.owed(@totals.block_size))
  // No append is left in memory unnoticed.
  claim every name, file in @files {
    file.buffer.is_empty() or (@totals.buffered_files.has(name) and @has_changed)
  }
  claim @has_changed or every _, file in @files { not file.has_cut_block }
  claim every method { @volume.space.shape == old @volume.space.shape }
  // Nothing else adds a file, drops one or changes its position, not even a sync in an append.
  claim every method except [create, remove] { @files.keys() == (old @files).keys() }
  // No other call sends a discard, even by way of these three.
  claim every pub method except [between_matches, trim, pack] { Device.discard never called }
  // Nor does any other move a file's blocks, even by way of these two.
  claim every pub method except [between_matches, pack] { File.move_out never called }
  // Only a call that fails stops it.
  claim every method {
    if succeeds { @failure == old @failure }
  }

spec fn FileSystem.owners_of(self, block: Int) -> Int {
  @books.times_has(block) + times_in_files(@files.entry_list(), block)
}

// Whether a file or the bookkeeping has a block in this region.
spec fn FileSystem.is_in_use(self, region: Int) -> Bool {
  size = @volume.space.shape.region_blocks
  any block in region * size..(region + 1) * size { @owners_of(block) > 0 }
}

spec fn have_same_size(files: Map<Text, File>, others: Map<Text, File>, name: Text) -> Bool {
  files.has(name) == others.has(name)
    and (not files.has(name) or files[name].length() == others[name].length())
}

spec fn entry_size(entry: MapEntry<Text, File>) -> Int {
  24 + entry.key.size + 16 * entry.value.pieces.size
}

spec fn times_in_files(files: [MapEntry<Text, File>], block: Int) -> Int {
  claim result >= 0

  files.sum(entry => entry.value.times_has(block))
}

// Starts an empty file system. Whatever the device held is lost.
pub fn FileSystem.format(options: Options = Options {}) -> FileSystem fails Problem | DeviceError
    uses Device {
  claim never uses Device.discard

  if Device.geometry().block_count() < bookkeeping.header_blocks.size() { fail Problem.full }

  var volume = Volume.open()
  books = Bookkeeping.format(edit volume)
  volume.start_period()
  totals = Totals.new(volume.space.shape.block_size)
  FileSystem { options, volume, books, totals }
}

// Opens the file system that's on the device, as it was last synced. The device may have grown
// since. Any other FileSystem on it mustn't be used again.
pub fn FileSystem.mount(options: Options = Options {}) -> FileSystem fails MountError | DeviceError
    uses Device {
  claim never uses Device.discard

  var volume = Volume.open()
  (books, saved) = Bookkeeping.load(edit volume)
  files = catalog.decode(saved, volume.space.shape.block_size) else fail MountError.damaged
  for _, file in files {
    invariant volume.space.retired.is_empty()
    invariant every block: Int {
      volume.space.held(block) + times_in_files(_rest.entry_list(), block)
        == books.times_has(block) + times_in_files(files.entry_list(), block)
    }

    if not file.occupy(edit volume) { fail MountError.damaged }
  }

  volume.start_period()
  var totals = Totals.new(volume.space.shape.block_size)
  for name, file in files { totals.add(name, file) }
  fs = FileSystem { options, volume, books, files, totals }
  if fs.blocks_needed(0, 0) > fs.volume.space.free_blocks() { fail MountError.damaged }
  fs
}

// In sorted order.
pub fn FileSystem.names(self) -> List<Text> { @files.keys().sorted() }

// Returns none if there's no such file.
pub fn FileSystem.size_of(self, name: Str) -> Int? { @files.get(name)?.size() }

// Makes an empty file. It may sync first, as `append` may. So to replace a file safely, write the
// new version under another name, sync, and then remove the old one.
pub fn FileSystem.create(edit self, name: Str) fails Problem | DeviceError uses Device {
  @check_running()
  if @files.has(name) { fail Problem.exists(name) }

  @make_room(0, catalog.entry_size(name, 0))
  file = File.new()
  @totals.add(name, file)
  @files[name] = file
  @has_changed = true
}

// Adds all of the bytes to the end of a file, or else none of them. It may sync first. If the file
// ends partway through a block that packing couldn't read, it fails with the device's error, but
// the file system doesn't stop.
pub fn FileSystem.append(edit self, name: Str, bytes: [u8]) fails Problem | DeviceError
    uses Device {
  @check_running()

  // Looking the name up is much of a small append's time, so it's only done once.
  position = @files.position(name) else fail Problem.missing(name)
  found = @files.value_at(position)
  if found.buffer.is_empty() and not bytes.is_empty() { found.check_last_block(@volume.space) }

  blocks = found.blocks_to_add(bytes.size, @volume.space.shape.block_size)
  replacements = found.blocks_to_replace(bytes.size)
  if blocks + replacements > 0 { @make_room(blocks, 0, replacements) }
  if bytes.is_empty() { return }

  @has_changed = true
  if @totals.buffered_bytes + bytes.size > @options.buffer_bytes {
    @write_buffers()
    @write_out(name, bytes)
    return
  }

  edit file = @files.value_at(position)
  share = @totals.share_of(name, file)
  file.add_to_buffer(bytes)
  @totals.update(name, share, file)
}

// Returns `count` bytes from `offset` on, or fewer if the file ends first.
pub fn FileSystem.read(self, name: Str, offset: Size = 0, count: Size? = none) -> List<u8>
    fails Problem | DeviceError uses Device {
  @check_running()
  file = @files.get(name) else fail Problem.missing(name)
  from = min(offset, file.size())
  to = min(from + (count else file.size()), file.size())
  file.read(from, to, @volume.space.shape.block_size)
}

// Removes a file, and sends no discard. If a sync has saved the file, its blocks stay live until
// the next one, because a power cut would bring it back.
pub fn FileSystem.remove(edit self, name: Str) fails Problem | DeviceError {
  @check_running()
  file = @files.swap_remove(name) else fail Problem.missing(name)
  file.give_up(edit @volume)
  @totals.remove(name, file)
  @has_changed = true
}

// Keeps a file's first `size` bytes, and sends the device no request. What's cut off is given back
// as a removed file is.
pub fn FileSystem.shorten(edit self, name: Str, size: Size) fails Problem | DeviceError {
  spec before = old @files
  claim never uses Device

  // Nothing else refuses it, such as a full disk, and a refusal changes nothing.
  claim succeeds == (old @failure is none and before.has(name) and size <= before[name].length())
  claim if fails or size == before[name].length() { identical(self, old self) }
  claim if succeeds {
    @files[name].is_start_of(before[name], size, @volume.space.shape.block_size)
  }

  claim every other: Text { other == name or @files.get(other) == before.get(other) }

  // A power cut would bring back all of a saved file, so none of its blocks can be reused yet.
  claim if succeeds and before[name].is_saved { has_freed_nothing(@volume, old @volume) }

  @check_running()
  edit file = @files.get(name) else fail Problem.missing(name)
  if size > file.size() { fail Problem.too_short(name) }
  if size == file.size() { return }

  share = @totals.share_of(name, file)
  file.shorten(edit @volume, size)
  @totals.update(name, share, file)
  @has_changed = true
}

// Makes every change so far durable. A `create` or an `append` may already have synced some of
// them. It writes the whole catalog, so its time grows with the number of files.
pub fn FileSystem.sync(edit self) fails DeviceError uses Device {
  claim if succeeds { @failure is none and not @has_changed }
  claim if succeeds {
    every name: Text { have_same_size(@files, old @files, name) }
  }

  @check_running()
  if @has_changed { @save() }
}

// Call this when no match is running, and the next starts in `gap`. It syncs, however short the gap
// is, and packs as many sparse regions as it has time to release. Then, of the discards that aren't
// likely to be wasted, it sends as many as the device expects to finish in time, and doesn't wait
// for them. Keep calling it now and then while the server is quiet, to release the rest.
pub fn FileSystem.between_matches(edit self, gap: Duration) fails DeviceError uses Device {
  claim if succeeds {
    every name: Text { have_same_size(@files, old @files, name) }
  }

  deadline = Deadline { time: Device.now() + gap, batch_regions: @options.batch_regions }
  @sync()

  // Any discard that's in flight would block the reads and writes.
  if not deadline.has_passed() and @volume.unfinished().is_empty() {
    @consolidate(@options.pack_percent, deadline)
  }

  @discard_spare_regions(deadline)
}

// Syncs, discards every empty region, and waits until that's done. The device then bills for
// exactly the regions that hold live data or bookkeeping.
pub fn FileSystem.trim(edit self) fails DeviceError uses Device {
  claim if succeeds {
    every name: Text { have_same_size(@files, old @files, name) }
  }

  claim if succeeds {
    every index, region in @volume.space.regions {
      region.state == if @is_in_use(index) { :billed } else { :released }
    }
  }

  @sync()
  _ = @move_catalog(deadline: none)
  @discard_idle_regions()
  @volume.wait_for_discards() catch e { fail stop(edit @failure, e) }
  prove every block: Int { @volume.space.is_live(block) == (@owners_of(block) > 0) }
  prove every index, region in @volume.space.regions {
    (region.state == :billed) == @is_in_use(index)
  } by {
    @volume.space.billed_if_live(index)
  }
}

// Syncs, packs regions however full they are, and trims. The device then bills for at most one
// region more than the fewest that could hold the live blocks, with the bookkeeping counted twice.
// Each region that `usage` counts as unreadable may add one more.
pub fn FileSystem.pack(edit self) fails DeviceError uses Device {
  claim if succeeds {
    every name: Text { have_same_size(@files, old @files, name) }
  }

  claim if succeeds {
    every index, region in @volume.space.regions {
      region.state == if @is_in_use(index) { :billed } else { :released }
    }
  }

  @sync()
  @consolidate(percent: 100, deadline: none)
  @trim()
}

pub fn FileSystem.usage(self) -> Usage uses Device {
  space = @volume.space
  idle_regions = space.idle_count()
  discarding_regions = @volume.unfinished().sum()
  Usage {
    used_regions: space.used_regions,
    idle_regions,
    discarding_regions,
    released_regions: space.shape.region_count
      - space.used_regions
      - idle_regions
      - discarding_regions,
    live_blocks: space.live_blocks,
    moved_blocks: @moved_blocks,
    unreadable_regions: space.unreadable.size,
  }
}

// There's no telling how much of a failed change reached the disk, so what's in memory can no
// longer be trusted to say which blocks are free.
fn stop(edit stopped_by: DeviceError?, failure: DeviceError) -> DeviceError {
  stopped_by = failure
  failure
}

fn FileSystem.check_running(self) {
  if @failure is some(failure) { fail failure }
}
