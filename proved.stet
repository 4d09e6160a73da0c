// This file is only here so that the claims at the top of thinfs.stet cover every public module.

import ./device
import ./sim_disk
import ./thinfs
