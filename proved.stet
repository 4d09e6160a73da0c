// This file is only here so that the claim at the top of thinfs.stet covers every public module.

import ./device
import ./sim_disk
import ./thinfs
