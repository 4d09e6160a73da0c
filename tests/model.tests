// Runs random calls, failures and power cuts on the file system and on a plain Map of files, and
// checks the rules of NOTES.md after each. The disk itself panics at a discard that isn't aligned,
// and at a write to a block whose discard is in flight.

import random { Rng }
import ../core/helpers { sample }
import ../device { Device, DeviceError, Geometry }
import ../sim_disk { SimDisk }
import ../thinfs { FileSystem, Options, Problem }

type Files = Map<Text, List<u8>>

type Step =
  | create(Text)
  | append(Text, List<u8>)
  | remove(Text)
  | sync
  | between_matches(Duration)
  | trim
  | wait(Duration)

fn random_step(edit rng: Rng) -> Step {
  name = "replay {rng.below(5)}"
  match rng.below(20) {
    0..=3 => :create(name)
    4..=10 => :append(name, sample(rng.below([3, 100, 900][rng.below(3)]), rng.below(1000)))
    11..=13 => :remove(name)
    14 => :sync
    15..=17 => :between_matches(rng.below(200) * 1ms)
    18 => :trim
    else => :wait([30ms, 1h][rng.below(2)])
  }
}

type Model {
  files: Files = Map(),

  // What a mount may find: the files at the last sync that's known of, or at any call since that
  // may have synced.
  durable: List<Files> = [Map()],
}

// Takes the step in both. If the device fails, the model is left as it was before the step.
fn take_step(edit fs: FileSystem, edit model: Model, edit disk: SimDisk, step: Step) {
  if step is not :remove(_) and step is not :wait(_) { model.durable.push(model.files) }
  if step is :wait(span) { disk.advance(span) }
  with Device = edit disk {
    match step {
      :create(name) => {
        fs.create(name) catch Problem(problem) {
          expect problem == if model.files.has(name) { :exists(name) } else { :full }
          return
        }

        expect not model.files.has(name)
        model.files[name] = []
      }
      :append(name, bytes) => {
        fs.append(name, bytes) catch Problem(problem) {
          expect problem == if model.files.has(name) { :full } else { :missing(name) }
          return
        }

        model.files[name].extend(bytes)
      }
      :remove(name) => if model.files.swap_remove(name) is none {
        expect fs.remove(name) fails Problem.missing(name)
      } else {
        fs.remove(name)
      }
      :sync => fs.sync()
      :between_matches(gap) => fs.between_matches(gap)
      :trim => fs.trim()
      :wait(_) => {}
    }
  }

  if step is :sync | :between_matches(_) | :trim { model.durable = [model.files] }
}

// Reads a copy of the disk once its discards have all taken effect. The real one keeps them.
fn files_in(fs: FileSystem, disk: SimDisk) -> Files {
  var later = copy disk
  later.recover()
  later.advance(1h)
  with Device = edit later { Map.of(fs.names(), name => (name, fs.read(name))) }
}

// Finds the regions with live data or bookkeeping from the disk's bytes alone.
fn regions_in_use(disk: SimDisk) -> List<Int> {
  var same = copy disk, image = List.filled(disk.shape.block_count() * 64, u8(0))
  same.recover()
  with Device = edit same { Device.read(0, edit image) }

  var blocks: List<Int> = [0, 1], catalog = List<u8>(), next = number_at(image, 16)
  size = number_at(image, 24)
  while catalog.size < size {
    blocks.push(next)
    catalog.extend(image[64 * next + 8..64 * next + 64])
    next = number_at(image, 64 * next)
  }

  var at = 0
  while at < size {
    at += 24 + number_at(catalog, at)
    for _ in 0..number_at(catalog, at - 8) {
      for block in number_at(catalog, at)..number_at(catalog, at + 8) { blocks.push(block) }
      at += 16
    }
  }

  Set.of(blocks.map(block => block / disk.shape.region_blocks)).keys().sorted()
}

fn number_at(bytes: [u8], at: Int) -> Int { Int(bytes.load_le64(at)) }

// Mounts the disk after a failure, which may be a power cut. The mount may fail partway too.
fn restart(edit disk: SimDisk, edit rng: Rng, options: Options) -> FileSystem {
  loop {
    if rng.chance(0.6) { disk.cut_power(rng.below(1000)) } else { disk.recover() }
    if rng.chance(0.4) { disk.fail_after(rng.below(12)) }
    with Device = edit disk {
      return FileSystem.mount(options) catch DeviceError(_) { continue }
    }
  }
}

test "it agrees with a Map, and keeps the rules" (seed: u32) {
  var rng = random.new(seed)
  region_blocks = [1, 3, 4, 16][rng.below(4)]
  region_count = [32, 96][rng.below(2)] / region_blocks
  options = Options {
    batch_regions: rng.between(1, 4),
    horizon: [0s, 30m][rng.below(2)],
    buffer_bytes: [0, 200, 5000][rng.below(3)],
  }

  var disk = SimDisk.new(Geometry { block_size: 64, region_blocks, region_count })
  var fs = with Device = edit disk { FileSystem.format(options) }
  var model = Model {}
  for _ in 0..150 {
    if rng.chance(0.05) { disk.fail_after(rng.below(12)) }
    step = random_step(edit rng)
    discards_before = disk.meter.discards
    take_step(edit fs, edit model, edit disk, step) catch DeviceError(_) {
      fs = restart(edit disk, edit rng, options)
      model.files = files_in(fs, disk)
      expect model.durable.has(model.files)
      model.durable = [model.files]
      continue
    }

    expect files_in(fs, disk) == model.files
    expect disk.meter.discards == discards_before or step is :between_matches(_) | :trim
    if step is :trim { expect disk.billed_regions() == regions_in_use(disk) }

    usage = with Device = edit disk { fs.usage() }
    expect usage.released_regions <= region_count - disk.billed_count
  }
}
