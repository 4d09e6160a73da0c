// Runs random calls, failures and power cuts on the file system and on a plain Map of files, and
// checks the rules of NOTES.md after each. The disk itself panics at a discard that isn't aligned,
// and at a write to a block whose discard is in flight. The watcher checks where new blocks go.

import random { Rng }
import ../device { Device, DeviceError, Geometry }
import ../sim_disk { SimDisk, Timing }
import ../thinfs { FileSystem, Options, Problem }
import ./helpers { Files, files_after_a_mount, files_in, sample }
import ./on_disk
import ./watcher { Watcher }

type Step =
  | create(Text)
  | append(Text, List<u8>)
  | shorten(Text, Size)
  | remove(Text)
  | sync
  | between_matches(Duration)
  | trim
  | pack
  | wait(Duration)

fn random_step(edit rng: Rng, files: Files) -> Step {
  name = "replay {rng.below(5)}"
  match rng.below(25) {
    0..=3 => :create(name)
    4..=10 => :append(name, sample(rng.below([3, 100, 900][rng.below(3)]), rng.below(1000)))
    11..=13 => :remove(name)
    14 => :sync
    15..=17 => :between_matches(rng.below(200) * 1ms)
    18 => :trim
    19 => :pack
    20..=23 => :shorten(name, random_cut(edit rng, files.get(name)?.size else 0))
    else => :wait([30ms, 1h][rng.below(2)])
  }
}

// A new size that's anywhere, at the end of a block, or close to the present one on either side.
fn random_cut(edit rng: Rng, size: Size) -> Size {
  anywhere = rng.below(size + 1)
  [anywhere, anywhere / 64 * 64, max(size + 1 - rng.below(6), 0)][rng.below(3)]
}

type Model {
  files: Files = Map(),

  // What a mount may find: the files at the last sync that's known of, or at any call since that
  // may have synced.
  durable: List<Files> = [Map()],
  watcher: Watcher,
}

// Takes a step that wasn't refused.
fn Model.apply(edit self, step: Step) {
  before = @files
  match step {
    :create(name) => @files[name] = []
    :append(name, bytes) => @files[name].extend(bytes)
    :shorten(name, size) => @files[name].truncate(size)
    :remove(name) => _ = @files.swap_remove(name)
    :sync | :between_matches(_) | :trim | :pack => @durable = [@files]
    :wait(_) => {}
  }

  if @files != before { @watcher.saves_since_change = 0 }
}

fn call(edit fs: FileSystem, step: Step) {
  match step {
    :create(name) => fs.create(name)
    :append(name, bytes) => fs.append(name, bytes)
    :shorten(name, size) => fs.shorten(name, size)
    :remove(name) => fs.remove(name)
    :sync => fs.sync()
    :between_matches(gap) => fs.between_matches(gap)
    :trim => fs.trim()
    :pack => fs.pack()
    :wait(_) => {}
  }
}

// Takes the step in both. If the device fails, the model is left as it was before the step.
fn take_step(edit fs: FileSystem, edit model: Model, edit disk: SimDisk, step: Step) {
  if step is not :shorten(_, _) | :remove(_) | :wait(_) { model.durable.push(model.files) }
  if step is :wait(span) { disk.advance(span) }
  if step is :remove(name) and model.files.has(name) { model.watcher.note_removal(name, fs, disk) }
  if step is :shorten(name, size) and model.files.has(name) {
    model.watcher.note_cut(name, size, fs, disk)
  }

  deadline = disk.time + if step is :between_matches(gap) { gap } else { 0s }
  (discards_before, moved_before) = (disk.meter.discards, model.watcher.moved_blocks)
  saves_once_synced = max(model.watcher.saves_since_change, 1)
  was_quiet = with Device = edit disk { Device.discards_in_flight() == 0 }
  var refusal: Problem? = none
  with Device = edit disk {
    with Device = edit model.watcher {
      call(edit fs, step) catch Problem(problem) { refusal = problem }
    }
  }

  match step {
    :create(name) if model.files.has(name) => expect refusal == Problem.exists(name)
    :append(name, _) | :shorten(name, _) | :remove(name) if not model.files.has(name) => {
      expect refusal == Problem.missing(name)
    }
    :shorten(name, size) if size > model.files[name].size => {
      expect refusal == Problem.too_short(name)
    }
    :create(name) if refusal == Problem.full => expect_full(model.files, disk, 0, 24 + name.size)
    :append(name, bytes) if refusal == Problem.full => {
      size = model.files[name].size
      expect_full(model.files, disk, (size + bytes.size).ceil_div(64) - size.ceil_div(64), 0)
    }
    else => {
      expect refusal is none
      model.apply(step)
    }
  }

  expect model.watcher.moved_blocks == moved_before or step is :between_matches(_) | :pack
  if disk.meter.discards > discards_before and step is not :trim | :pack {
    expect step is :between_matches(_)
    expect is_quiet_by(deadline, disk)
  }

  if step is :trim | :pack { expect_catalog_packed(disk) }
  if step is :between_matches(_) {
    expect disk.time <= deadline or model.watcher.saves_since_change == saves_once_synced
    if was_quiet and had_time_to_save(deadline, disk) { expect_catalog_packed(disk) }
  }
}

// Whether a break's discards left time for one more save, even at a request for each block.
fn had_time_to_save(deadline: Duration, disk: SimDisk) -> Bool {
  blocks = on_disk.last_synced(on_disk.image_of(disk)).catalog_blocks.size + 2
  latest = deadline - disk.timing.per_request * (blocks + 3) - disk.timing.per_block * blocks
  is_quiet_by(latest, disk)
}

// Reads a copy of the disk once its discards have all taken effect. The real one keeps them.
fn files_after_discards(fs: FileSystem, disk: SimDisk) -> Files {
  var later = copy disk
  later.recover()
  later.advance(1h)
  with Device = edit later { files_in(fs) }
}

// Expects that there's no room for these blocks and bytes of catalog, by the rule in NOTES.md.
fn expect_full(files: Files, disk: SimDisk, blocks: Int, catalog_bytes: Int) {
  // A call syncs before it gives up, so the disk says how large the catalog is.
  saved = on_disk.last_synced(on_disk.image_of(disk))
  expect saved.file_sizes == Map.of_pairs(files.map((name, bytes) => (name, bytes.size)))

  data_blocks = files.values().sum(bytes => bytes.size.ceil_div(64)) + blocks
  catalog_blocks = (saved.catalog_size + catalog_bytes + 16 * blocks).ceil_div(56)
  expect 2 + data_blocks + 2 * catalog_blocks > disk.shape.block_count()
}

// Whether the last call has returned by then, and every discard has ended.
fn is_quiet_by(deadline: Duration, disk: SimDisk) -> Bool {
  if disk.time > deadline { return false }
  var later = copy disk
  later.advance(deadline - disk.time)
  with Device = edit later { Device.discards_in_flight() == 0 }
}

// Expects that the catalog keeps no region billed by itself, if a copy would fit in the others.
fn expect_catalog_packed(disk: SimDisk) {
  saved = on_disk.last_synced(on_disk.image_of(disk))
  regions = on_disk.regions_of(saved.fixed_blocks(), disk.shape)
  taken = saved.blocks.count(block => regions.has(disk.shape.region_of(block)))
  if taken + saved.catalog_blocks.size <= regions.size * disk.shape.region_blocks {
    expect saved.catalog_blocks.all(block => regions.has(disk.shape.region_of(block)))
  }
}

// Expects that a trim of what has been synced either writes nothing, or needs fewer regions for it.
fn expect_no_wasted_move(disk: SimDisk) {
  var same = copy disk
  same.recover()
  var fs = with Device = edit same { FileSystem.mount() }
  before = with Device = edit same { fs.usage() }
  with Device = edit same { fs.trim() }
  expect same.meter.writes == disk.meter.writes or same.billed_count < before.used_regions
}

// Expects that a file system whose change has failed does nothing more, even on a disk that works.
fn expect_stopped(edit fs: FileSystem, disk: SimDisk) {
  var working = copy disk
  working.recover()
  with Device = edit working {
    expect fs.create("another") fails DeviceError { .. }
    expect fs.sync() fails DeviceError { .. }
  }
}

// Mounts the disk after a failure, which may be a power cut. The mount may fail partway too.
fn restart(edit disk: SimDisk, edit rng: Rng, options: Options) -> FileSystem {
  loop {
    if rng.chance(0.6) { disk.cut_power(rng.below(1000)) } else { disk.recover() }
    if rng.chance(0.4) { disk.fail_after(rng.below(12)) }
    with Device = edit disk {
      return FileSystem.mount(options) catch DeviceError(_) { continue }
    }
  }
}

test "it agrees with a Map, and keeps the rules" (seed: u32) {
  var rng = random.new(seed)
  region_blocks = [1, 3, 4, 16][rng.below(4)]
  region_count = [32, 96][rng.below(2)] / region_blocks
  options = Options {
    batch_regions: rng.between(1, 4),
    horizon: [0s, 30m][rng.below(2)],
    buffer_bytes: [0, 200, 5000][rng.below(3)],
    pack_percent: [0, 50, 100][rng.below(3)],
  }

  // On the slower disk, a sync takes a good part of a break.
  timing = Timing { per_request: [100us, 4ms][rng.below(2)] }
  var disk = SimDisk.new(Geometry { block_size: 64, region_blocks, region_count }, timing)
  var fs = with Device = edit disk { FileSystem.format(options) }
  var model = Model { watcher: Watcher.new(disk) }
  for _ in 0..150 {
    if rng.chance(0.05) { disk.fail_after(rng.below(12)) }
    step = random_step(edit rng, model.files)

    // Only packing meets bad blocks, so that every file can still be compared with the model's.
    bad_count = if step is :between_matches(_) | :pack { [0, 3, 30][rng.below(3)] } else { 0 }
    model.watcher.bad_blocks = List.filled_by(bad_count, _ => rng.below(disk.shape.block_count()))
    take_step(edit fs, edit model, edit disk, step) catch DeviceError(failure) {
      expect failure.reason == "a simulated failure"
      may_be_refusal = step is :append(_, _) and model.watcher.has_failed_in_unreadable_region
      if not may_be_refusal { expect_stopped(edit fs, disk) }
      fs = restart(edit disk, edit rng, options)
      files = files_after_discards(fs, disk)
      expect model.durable.has(files)
      model = Model { files, durable: [files], watcher: Watcher.new(disk) }
      continue
    }

    expect files_after_discards(fs, disk) == model.files
    if step is :append(_, _) { expect model.durable.has(files_after_a_mount(disk)) }
    usage = with Device = edit disk { fs.usage() }
    expect usage == model.watcher.usage(disk)
    if step is :sync | :between_matches(_) | :trim | :pack { expect_no_wasted_move(disk) }
    if step is :trim | :pack {
      saved = on_disk.last_synced(on_disk.image_of(disk))
      in_use = Set.of(saved.blocks.map(block => block / region_blocks))
      expect disk.billed_regions() == in_use.keys().sorted()
    }
  }
}
