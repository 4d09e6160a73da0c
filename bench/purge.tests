const small = Geometry { block_size: 1024, region_blocks: 64, region_count: 512 }

test "breaks that pack bring a purge's bill close to what's live, and block nothing" {
  set_time_limit(120s)
  (off, in_breaks, full) = (run(:off, small), run(:in_breaks, small), run(:full, small))
  expect off.moved_blocks == 0 and off.billed > 120

  // The survivors fill 20 regions, and the lobby's are kept back.
  expect in_breaks.billed <= 23 and full.billed <= 23 and in_breaks.blocked == 0s
}
