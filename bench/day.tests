const small = Geometry { block_size: 1024, region_blocks: 64, region_count: 256 }

test "breaks cut the bill as trims do, and never block a match" {
  set_time_limit(120s)
  uploads = each(Uploads.all)
  untrimmed = run(:never_discard, uploads, small, 10)
  eager = run(:trim_at_each_removal, uploads, small, 10)
  ours = run(:with_forecast, uploads, small, 10)
  expect ours.meter.blocked == 0s and eager.meter.blocked > 500ms
  expect ours.mean_billed < 0.9 * untrimmed.mean_billed
  expect ours.mean_billed < 1.2 * eager.mean_billed
}

test "the forecast saves most discards, when each round frees what the next one writes" {
  set_time_limit(120s)
  without = run(:every_break, :at_once, small, 10)
  ours = run(:with_forecast, :at_once, small, 10)
  expect ours.meter.regions_discarded * 5 < without.meter.regions_discarded
}

test "packing doesn't raise an ordinary day's bill, or block a match" {
  set_time_limit(120s)
  uploads = each(Uploads.all)
  without = run(:with_forecast, uploads, small, 10)
  ours = run(:with_packing, uploads, small, 10)
  expect without.moved_blocks == 0 and ours.meter.blocked == 0s
  expect ours.mean_billed <= without.mean_billed
}
