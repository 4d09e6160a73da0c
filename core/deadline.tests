import ../tests/helpers { small_disk }

with Device = small_disk(1)

const deadline = Deadline { time: 100ms, batch_regions: 4 }

test "work fits if it and its discards end by the deadline" {
  Device.advance(20ms)
  expect deadline.has_time_for(10ms, 6) and not deadline.has_time_for(10_001us, 6)
}

test "the time that has passed, and the discards in flight, leave less for new ones" {
  expect deadline.batches_that_fit(9, []) == [4, 4]
  Device.advance(30ms)
  expect deadline.batches_that_fit(9, []) == [4, 2] and deadline.batches_that_fit(9, [3]) == [3]
  expect not deadline.has_passed()
  Device.advance(70ms)
  expect deadline.has_passed() and deadline.batches_that_fit(9, []) == []
}
