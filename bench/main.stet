// Prints what a day on a match server costs under each way of discarding, and what a purge leaves
// billed with and without packing.

import ../device { Geometry }
import ./day { Policy, Uploads }
import ./purge { Packing }

fn main() {
  shape = Geometry { block_size: 4096, region_blocks: 1024, region_count: 4096 }
  for uploads in Uploads.all {
    Console.print("uploads {uploads.name}")
    for policy in Policy.all {
      started = Clock.monotonic()
      outcome = day.run(policy, uploads, shape, ticks: 6000)
      meter = outcome.meter
      regions = "billed {outcome.mean_billed.to_fixed(1)}, live {outcome.mean_live.to_fixed(1)}"
      discards = "{meter.discards} discards of {meter.regions_discarded} regions"
      took = (Clock.monotonic() - started).ms()
      work = "blocked {meter.blocked}, {discards}, {outcome.moved_blocks} blocks moved"
      Console.print("  {policy.name}: {regions}, {work} ({took}ms)")
    }
  }

  Console.print("a purge")
  for packing in Packing.all {
    outcome = purge.run(packing, shape)
    regions = "billed {outcome.billed}, live {outcome.live.to_fixed(1)}"
    work = "blocked {outcome.blocked}, {outcome.moved_blocks} blocks moved"
    Console.print("  packing {packing.name}: {regions}, {work}")
  }
}
