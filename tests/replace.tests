// Replaces a replay in both of the ways that README.md describes.

import ../device { Device, DeviceError }
import ../thinfs { FileSystem }
import ./helpers { large_disk, mib, replay, with_synced, write }

with Device = large_disk()

test "a file that's removed and written again can be left empty, since an append may sync" {
  var fs = with_synced(replay(8 * mib))
  fs.remove("a")
  write(edit fs, "a", replay(8 * mib, 1))
  Device.cut_power(0)
  expect FileSystem.mount().size_of("a") == 0
}

test "under another name, a power cut at any request leaves all of one version, or of both" {
  (a, b) = (replay(8 * mib), replay(8 * mib, 1))
  var fs = with_synced(a), has_finished = true
  requests = each(0..16)
  Device.fail_after(requests)
  {
    write(edit fs, "b", b)
    fs.sync()
    fs.remove("a")
    fs.sync()
  } catch DeviceError(_) {
    has_finished = false
  }

  expect has_finished or requests < 15
  Device.cut_power(each(0..4))
  fs = FileSystem.mount()
  if fs.names().has("a") {
    expect fs.read("a") == a and not has_finished
  } else {
    expect fs.read("b") == b
  }
}
