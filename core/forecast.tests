// Each pair is the start and the peak of a period of ten minutes.
fn needed(periods: [(Int, Int)]) -> Int {
  var forecast = Forecast.new()
  for at, (start, peak) in periods {
    forecast.record(Period { ended: 10m * at, start, peak }, 30m)
  }

  forecast.regions_needed()
}

expect needed([]) == 0

test "a steady turnover needs what one match writes" {
  expect needed([(50, 53), (50, 54), (50, 52)]) == 4
}

test "a rise over several matches adds up" { expect needed([(50, 53), (53, 56), (56, 59)]) == 9 }

test "a fall isn't a need" { expect needed([(90, 92), (10, 11)]) == 2 }

test "a need is forgotten once it's as old as the horizon" {
  expect needed([(0, 9), (0, 0), (0, 0)]) == 9
  expect needed([(0, 9), (0, 0), (0, 0), (0, 0)]) == 0
}
