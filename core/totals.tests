import ../device { Device }
import ../tests/helpers { sample, small_disk }
import ./volume { Volume }

with Device = small_disk(8)

test "the totals follow a file as it's added, appended to, written out and removed" {
  var volume = Volume.open(), totals = Totals.new(64), file = File.new()
  totals.add("a", file)
  expect totals == Totals { block_size: 64, catalog_size: 25 }

  empty = totals.share_of("a", file)
  file.add_to_buffer(sample(100))
  totals.update("a", empty, file)
  expect totals.buffered_files.keys() == ["a"]
  expect totals.buffered_bytes == 100 and totals.blocks_owed == 2

  if each(true, false) {
    buffered = totals.share_of("a", file)
    file.write_out(edit volume, [])
    totals.update("a", buffered, file)
    expect totals == Totals { block_size: 64, catalog_size: 41 }
  }

  totals.remove("a", file)
  expect totals == Totals.new(64)
}
