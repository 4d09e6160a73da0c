# thinfs
A file system that tells thinly provisioned storage which regions are empty. See SPEC.md.
