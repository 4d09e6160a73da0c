import ../tests/helpers { extent, small_disk }

with Device = small_disk(4)

// Every region is billed and empty.
fn idle_volume() -> Volume {
  Device.write(0, [u8(1); 1024])
  Volume.open()
}

test "one discard carries several regions, and joins neighbors" {
  var volume = idle_volume()
  volume.discard([0, 1, 3])
  expect Device.discard.calls[0].args.extents
    == [Extent { first: 0, end: 8 }, Extent { first: 12, end: 16 }]

  volume.wait_for_discards()
  expect Device.billed_regions() == [2] and volume.space.idle_regions() == [2]
}

test "new blocks go around a discard, and only wait for it when nothing else is free" {
  var volume = idle_volume()
  volume.discard([0])
  volume.discard([1])
  expect volume.allocate(8) == [Extent { first: 8, end: 16 }] and Device.meter.blocked == 0s
  expect volume.allocate(1) == [Extent { first: 0, end: 1 }] and Device.meter.blocked == 25ms
  expect Device.discards_in_flight() == 1
}

test "a discard that an earlier user left in flight is waited for" {
  var earlier = idle_volume()
  earlier.discard([0, 1])
  expect Volume.open().space.idle_regions() == [2, 3] and Device.discards_in_flight() == 0
}

test "a region is used again as soon as its discard has finished" {
  Device.write(0, [u8(1); 64])
  var volume = Volume.open()
  volume.discard([0])
  Device.advance(25ms)
  expect volume.allocate(1) == [Extent { first: 0, end: 1 }]
}

test "a write doesn't wait for a running discard, if an earlier one has freed a region" {
  var volume = idle_volume()
  volume.discard([0])
  volume.discard([1, 2, 3])
  Device.advance(25ms)
  expect volume.allocate(4) == [Extent { first: 0, end: 4 }] and Device.meter.blocked == 0s
}

test "reserved room isn't used, and counts toward how full its region is, until it's freed" {
  var volume = idle_volume()
  expect volume.occupy(extent(0, 1)) and volume.occupy(extent(4, 6))
  volume.reserve(1)
  volume.retire(extent(4, 5))
  expect volume.allocate(1) == [extent(7, 8)]
  volume.free_retired()
  expect volume.space.live_blocks == 3 and volume.allocate(1) == [extent(6, 7)]
}
