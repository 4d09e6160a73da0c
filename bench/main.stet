// Prints what a day on a match server costs under each way of discarding.

import ../device { Geometry }
import ./day { Policy, Uploads }

fn main() {
  shape = Geometry { block_size: 4096, region_blocks: 1024, region_count: 4096 }
  for uploads in Uploads.all {
    Console.print("uploads {uploads.name}")
    for policy in Policy.all {
      started = Clock.monotonic()
      outcome = day.run(policy, uploads, shape, ticks: 6000)
      meter = outcome.meter
      regions = "billed {outcome.mean_billed.to_fixed(1)}, live {outcome.mean_live.to_fixed(1)}"
      discards = "{meter.discards} discards of {meter.regions_discarded} regions"
      took = (Clock.monotonic() - started).ms()
      Console.print("  {policy.name}: {regions}, blocked {meter.blocked}, {discards} ({took}ms)")
    }
  }
}
