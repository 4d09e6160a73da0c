# Reviews

## 2027-01-08, at 2d6bcee
One bug, which is about time. No lost data, wrong bill or panic was found.

### Bug: shortening a replay that's being recorded can take minutes in all
**Input.** A recorder ends each append with a footer of 8 bytes, and cuts it off before the next.
The options are the defaults, on `SimDisk.new(Geometry { region_count: 256 })`, with `stet build`.

```stet
var fs = FileSystem.format()
fs.create("a")
frame = List.filled(64, u8(7))
for _ in 0..750_000 {
  fs.append("a", frame)
  fs.shorten("a", (fs.size_of("a") else 0) - 8)
}

fs.sync()
```

**The right answer.** A few seconds at most. It's one replay of 40 MiB, each cut drops 8 bytes, and
the ticket has `shorten` called during matches. README.md gives about 20ms for 100,000 calls, and
warns of no slow case.

**What it did.** It computed for 184s, while the disk was busy for 90ms. The file's size was right.
A larger buffer makes it worse. One cut takes about 0.25ms, so a rare one wouldn't be noticed.

| Appends | `buffer_bytes` | With the cuts | Without |
|-|-|-:|-:|
| 750,000 of 64 bytes | 4 MiB, the default | 184s | 47ms |
| 170,000 of 256 bytes | 4 MiB, the default | 40s | 23ms |
| | 64 KiB | 0.3s | |
| | 16 MiB | 125s | |
| | 64 MiB | stopped after 200s | |

### Gaps for the owner to decide
- **A second mount isn't refused, and can lose synced files.** Write a and sync. Mount again, write
  b there and sync. Then write c on the first FileSystem and sync. Every call succeeds, but b reads
  as c's bytes, and the next mount has no b. The comment on `mount` forbids this, and README.md's
  list of calls doesn't.
- **A disk that has lost both headers looks blank.** With its first 8 KiB zeroed, a mount says
  `not_formatted`, and not `damaged`. A server that formats blank disks would then format it.
- **A full disk may refuse to take back what was cut off.** Fill 16 regions, cut off 8 MiB, and
  append 8 MiB in one call: it's `full`. The same amount fits 4 KiB at a time. NOTES.md allows this.
- **`shorten` is slow in a region with very many holes.** With README.md's two files that take turns
  in a region of 1 GiB, cutting one to 0 before any sync took 2.5s, which a match would wait for.
- Two that are already settled behave as written. A damaged block of a file reads back wrong with no
  error, and 3 of 5,000 power cuts in a first format left the disk `damaged`.

### What else was tried
All of it ran in programs that import the package, and none is committed.
- 112,000 random runs of 400 calls, on small disks that often fill, with blocks of 64 to 512 bytes
  and regions of 1 to 32 blocks. Cuts fell on and beside the ends of blocks, and requests failed at
  random. After every call, the files were read back, and a copy of the disk lost power and was
  mounted. The runs also checked the bill after a trim or a full pack, each break's deadline, that
  an append within a cut block is never `full`, and that the disk could be emptied.
- 16 matches side by side that each restart 200 rounds, and are then cut to 1 MiB and packed.
- A file with an empty name that holds the disk's own headers, a read at the largest offset and
  count, and a mount with one header zeroed.

### What's called proved
In a scratch copy, all 249 claims still proved when a failed write, discard or packing read was
ignored, and when `shorten` kept 5,000 blocks past the new end. README.md called it proved that a
failed discard or move stops the file system. It now says that noticing the failure is only tested,
and says plainly that giving up the blocks that are cut off is too.
