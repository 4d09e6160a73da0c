import ../device { Geometry }
import ../sim_disk { SimDisk, Timing }

// Its regions have four blocks of 64 bytes. Only discards take time: 20ms, and 5ms for each region.
pub fn small_disk(region_count: Int) -> SimDisk {
  shape = Geometry { block_size: 64, region_blocks: 4, region_count }
  SimDisk.new(shape, Timing { per_request: 0s, per_block: 0s })
}
