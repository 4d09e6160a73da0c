import ./tests/helpers { small_disk }

// Only discards take time: 25ms for one region, and 30ms for two.
with Device = small_disk(4, region_blocks: 2)

fn read_block(block: Int) -> [u8; 64] {
  var bytes = [u8(9); 64]
  Device.read(block, edit bytes)
  bytes
}

test "a write bills each region that it touches, and the rest reads as zeros" {
  Device.write(1, [u8(7); 128])
  expect Device.billed_regions() == [0, 1] and Device.billed_count == 2
  expect read_block(1) == [u8(7); 64] and read_block(2) == [u8(7); 64]
  expect [0, 3, 7].all(block => read_block(block) == [u8(0); 64])
}

test "a region is billed until its discard has finished, and is then forgotten" {
  Device.write(0, [u8(7); 512])
  Device.discard([Extent { first: 0, end: 2 }, Extent { first: 4, end: 6 }])
  Device.advance(29ms)
  expect Device.discards_in_flight() == 1 and Device.billed_count == 4
  Device.advance(971ms)
  expect Device.discards_in_flight() == 0 and Device.billed_regions() == [1, 3]
  expect read_block(0) == [u8(0); 64] and read_block(2) == [u8(7); 64]
  expect Device.meter.region_seconds.to_fixed(6) == "2.060000" and Device.meter.blocked == 0s
}

test "a write is blocked by the discard that's running, and overtakes the next" {
  Device.discard([Extent { first: 0, end: 2 }])
  Device.discard([Extent { first: 2, end: 4 }])
  Device.advance(10ms)
  Device.write(6, [u8(7); 64])
  expect Device.meter.blocked == 15ms and Device.discards_in_flight() == 1
  Device.wait_for_discard()
  expect Device.meter.blocked == 40ms and Device.now() == 50ms
}

test "a power cut keeps what was flushed, and keeps, loses or tears the rest" {
  var new_bytes_seen = Set<Int>()
  for seed in 0..20 {
    Device.write(0, [u8(1); 128])
    Device.flush()
    Device.write(1, [u8(2); 64])
    Device.cut_power(seed)
    expect read_block(0) == [u8(1); 64] and read_block(1).all(byte => byte is 1 | 2)
    new_bytes_seen.add(read_block(1).count(byte => byte == 2))
  }

  expect new_bytes_seen.has(0) and new_bytes_seen.has(64) and new_bytes_seen.size > 2
}

test "a power cut ends the discards in flight, whether or not they took effect" {
  var counts_seen = Set<Int>()
  for seed in 0..20 {
    Device.write(0, [u8(1); 64])
    Device.discard([Extent { first: 0, end: 2 }])
    Device.cut_power(seed)
    expect Device.discards_in_flight() == 0
    counts_seen.add(Device.billed_count)
  }

  expect counts_seen == Set.of([0, 1])
}

test "requests fail from the chosen one on, until the disk recovers" {
  Device.fail_after(1)
  Device.write(0, [u8(1); 64])
  expect Device.write(0, [u8(2); 64]) fails DeviceError { .. }
  expect Device.flush() fails DeviceError { .. }
  Device.recover()
  expect read_block(0) == [u8(1); 64]
}

test "reads, writes and flushes take as long as the disk estimates"
    with Device = small_disk(4, Timing {}, region_blocks: 2) {
  cost = Device.io_cost()
  Device.write(1, [u8(7); 192])
  expect Device.now() == 112us and cost.writing.time_for(1, 3) == 112us
  for block in [1, 2] { _ = read_block(block) }
  expect Device.now() == 320us and cost.reading.time_for(2, 2) == 208us
  Device.flush()
  expect Device.now() == 420us and cost.flush == 100us
}

test "an unreadable block fails each read that covers it, until it's written" {
  Device.write(0, [u8(1); 256])
  Device.flush()
  Device.make_unreadable(2)
  Device.cut_power(0)
  for block in [1, 3] { Device.write(block, [u8(2); 64]) }
  var bytes = [u8(0); 128]
  expect Device.read(each(1, 2), edit bytes) fails DeviceError { .. }
  expect read_block(1) == [u8(2); 64] and read_block(3) == [u8(2); 64]
  Device.write(1, [u8(3); 128])
  expect read_block(2) == [u8(3); 64] and Device.meter.failed_reads == 1
}
