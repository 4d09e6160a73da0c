import random
import ../tests/helpers { sample, small_disk }

with Device = small_disk(8)

// Saves two catalogs. The second is in blocks 5 to 8, and the first's blocks are free again.
fn save_twice() {
  var volume = Volume.open()
  var books = Bookkeeping.format(edit volume)
  books.save(edit volume, sample(150, 1))
  books.save(edit volume, sample(200, 2))
  expect books.extents == [Extent { first: 5, end: 9 }] and volume.space.live_blocks == 6
}

fn load_catalog() -> List<u8> {
  var volume = Volume.open()
  Bookkeeping.load(edit volume).1
}

fn flip(block: Int, at: Int) {
  var bytes = read_block(block, 64)
  bytes[at] ^= 1
  Device.write(block, bytes)
}

test "a catalog of any size reads back, even from scattered blocks" {
  var volume = Volume.open()
  var books = Bookkeeping.format(edit volume)
  expect volume.occupy(Extent { first: 3, end: 4 })
  catalog = sample(each(0, 1, 56, 57, 1000))
  books.save(edit volume, catalog)
  expect load_catalog() == catalog
}

test "a blank disk isn't taken for a damaged one" {
  expect load_catalog() fails MountError.not_formatted
}

test "either copy of the header is enough, and the other is repaired" {
  save_twice()
  lost = each(0, 1)
  flip(lost, each(0, 16, 39))
  expect load_catalog() == sample(200, 2)
  Device.cut_power(each(0..6))
  flip(1 - lost, 16)
  expect load_catalog() == sample(200, 2)
}

test "damage to both headers is reported" {
  save_twice()
  for block in [0, 1] { flip(block, 16) }
  expect load_catalog() fails MountError.damaged
}

type HeaderState = good | flipped | zeroed | unreadable

test "whatever has become of the headers, it loads just if one is good, and says why if none is" {
  save_twice()
  states = [each(HeaderState.all), each(HeaderState.all)]
  header = read_block(0, 64)
  for block, state in states {
    match state {
      :good => {}
      :flipped => flip(block, 16)
      :zeroed => Device.write(block, [u8(0); 64])
      :unreadable => Device.make_unreadable(block)
    }
  }

  Device.flush()
  writes_before = Device.meter.writes
  if states.has(:good) {
    expect load_catalog() == sample(200, 2)
    Device.cut_power(each(0..6))
    expect read_block(0, 64) == header and read_block(1, 64) == header
  } else if states.has(:unreadable) {
    expect load_catalog() fails DeviceError { reason: "a block can't be read" }
  } else if states.has(:flipped) {
    expect load_catalog() fails MountError.damaged
  } else {
    expect load_catalog() fails MountError.not_formatted
  }

  expect Device.meter.writes == writes_before + Int(states.count(state => state == :good) == 1)
}

test "a load fails if it can't rewrite the other header, and the good one is still enough" {
  save_twice()
  Device.make_unreadable(each(0, 1))

  // A flush and six reads come before the write and its flush.
  Device.fail_after(each(7, 8))
  expect load_catalog() fails DeviceError { reason: "a simulated failure" }
  Device.cut_power(each(0..6))
  expect load_catalog() == sample(200, 2)
}

test "if a save stopped between the headers, either one is enough, and its catalog stays" {
  var volume = Volume.open()
  var books = Bookkeeping.format(edit volume)
  books.save(edit volume, sample(50, 1))
  Device.fail_after(4)
  expect books.save(edit volume, sample(50, 2)) fails DeviceError { .. }
  (lost, seed) = each((0, 1), (1, 2))
  for block in [lost, 1 - lost] {
    Device.make_unreadable(block)
    Device.recover()
    expect load_catalog() == sample(50, seed)
  }
}

test "damage to a link or to the catalog is reported" {
  save_twice()
  flip(each(5, 6, 7), each(0, 7, 8, 63))
  expect load_catalog() fails MountError.damaged
}

test "a failed save, a failed load and then a power cut still leave one whole catalog" {
  var volume = Volume.open()
  var books = Bookkeeping.format(edit volume)
  books.save(edit volume, sample(50, 1))
  Device.fail_after(each(0..6))
  expect books.save(edit volume, sample(50, 2)) fails DeviceError { .. }
  Device.fail_after(each(0..6))
  _ = load_catalog() catch DeviceError(_) { [] }
  Device.cut_power(each(0..200))
  expect [sample(50, 1), sample(50, 2)].has(load_catalog())
}

test "a header for another size of block is refused" {
  var volume = Volume.open()
  expect volume.occupy(header_blocks)
  write_headers(volume, Header { block_size: 128 })
  expect load_catalog() fails MountError.damaged
}

test "a catalog is worth moving just if that leaves fewer regions in use" (seed: u32)
    with Device = small_disk(16) {
  var rng = random.new(seed), volume = Volume.open()
  var books = Bookkeeping.format(edit volume)

  // The catalog is saved among other blocks, many of which that save frees.
  for block in 2..32 {
    if rng.chance(0.3) { continue }
    extent = Extent { first: block, end: block + 1 }
    expect volume.occupy(extent)
    if rng.chance(0.9) { volume.retire(extent) }
  }

  catalog = sample(rng.below(14 * 56))
  books.save(edit volume, catalog)
  for _ in 0..3 {
    (is_worth_it, used_before) = (books.is_worth_moving(volume.space), volume.space.used_regions)
    books.save(edit volume, catalog)
    expect is_worth_it == (volume.space.used_regions < used_before)
  }
}
