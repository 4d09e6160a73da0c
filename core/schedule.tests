fn batches(ms: Int, regions: Int) -> List<Int> {
  batches_within(ms * 1ms, regions, 4, DiscardCost { setup: 20ms, per_region: 5ms })
}

test batches {
  -1, 9   => []
  24, 9   => []
  25, 9   => [1]
  64, 9   => [4]
  70, 9   => [4, 2]
  1000, 9 => [4, 4, 1]
  1000, 0 => []
}

test "the batches fit, and one more region wouldn't" (ms: u8, regions: u8, setup: u8, each_ms: u8) {
  cost = DiscardCost { setup: Int(setup % 8) * 1ms, per_region: Int(each_ms % 4) * 1ms }
  sizes = batches_within(Int(ms) * 1ms, regions, 3, cost)
  ms_for = List.filled_by(257, n => n.ceil_div(3) * cost.setup.ms() + n * cost.per_region.ms())
  sent = sizes.sum()
  expect sizes.all(size => 1 <= size <= 3) and sizes.size == sent.ceil_div(3)
  expect sent <= regions and ms_for[sent] <= ms
  expect sent == regions or ms_for[sent + 1] > ms
  expect time_for(sent, 3, cost) == ms_for[sent] * 1ms
}
