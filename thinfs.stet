// A file system for thinly provisioned disks, which gives freed space back.

pub module
