import random
import ../device { Geometry }
import ../sim_disk { SimDisk, Timing }

// Its regions have four blocks of 64 bytes. Only discards take time: 20ms, and 5ms for each region.
pub fn small_disk(region_count: Int) -> SimDisk {
  shape = Geometry { block_size: 64, region_blocks: 4, region_count }
  SimDisk.new(shape, Timing { per_request: 0s, per_block: 0s })
}

// Bytes that are never zero, as a discarded block's are, and that differ from one seed to the next.
pub fn sample(size: Int, seed: Int = 0) -> List<u8> {
  var rng = random.new(seed)
  List.filled_by(size, _ => u8(1 + rng.below(255)))
}
