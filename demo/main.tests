import system { FakeLog, FakeStdout }

test "the first match's regions are given back, without blocking anything" {
  var stdout = FakeStdout.new()
  code = with Console = edit stdout, Log = FakeLog.new() { main() }
  expect code == 0
  expect stdout.out.utf8_lossy().lines() == [
    "after two matches: 12 regions billed",
    "after a removal and a break: 3 regions billed",
    "time blocked behind discards: 0s",
    "a new mount finds: rematch.replay",
  ]
}
