# Reviews

## 2027-01-08, at 2d6bcee
One bug, which is about time. No lost data, wrong bill or panic was found.

### Bug: shortening a replay that's being recorded can take minutes in all
**Input.** A recorder ends each append with a footer of 8 bytes, and cuts it off before the next.
The options are the defaults, on `SimDisk.new(Geometry { region_count: 256 })`, with `stet build`.

```stet
var fs = FileSystem.format()
fs.create("a")
frame = List.filled(64, u8(7))
for _ in 0..750_000 {
  fs.append("a", frame)
  fs.shorten("a", (fs.size_of("a") else 0) - 8)
}

fs.sync()
```

**The right answer.** A few seconds at most. It's one replay of 40 MiB, each cut drops 8 bytes, and
the ticket has `shorten` called during matches. README.md gives about 20ms for 100,000 calls, and
warns of no slow case.

**What it did.** It computed for 184s, while the disk was busy for 90ms. The file's size was right.
A larger buffer makes it worse. One cut takes about 0.25ms, so a rare one wouldn't be noticed.

| Appends | `buffer_bytes` | With the cuts | Without |
|-|-|-:|-:|
| 750,000 of 64 bytes | 4 MiB, the default | 184s | 47ms |
| 170,000 of 256 bytes | 4 MiB, the default | 40s | 23ms |
| | 64 KiB | 0.3s | |
| | 16 MiB | 125s | |
| | 64 MiB | stopped after 200s | |

### Gaps for the owner to decide
- **A second mount isn't refused, and can lose synced files.** Write a and sync. Mount again, write
  b there and sync. Then write c on the first FileSystem and sync. Every call succeeds, but b reads
  as c's bytes, and the next mount has no b. The comment on `mount` forbids this, and README.md's
  list of calls doesn't.
- **A disk that has lost both headers looks blank.** With its first 8 KiB zeroed, a mount says
  `not_formatted`, and not `damaged`. A server that formats blank disks would then format it.
- **A full disk may refuse to take back what was cut off.** Fill 16 regions, cut off 8 MiB, and
  append 8 MiB in one call: it's `full`. The same amount fits 4 KiB at a time. NOTES.md allows this.
- **`shorten` is slow in a region with very many holes.** With README.md's two files that take turns
  in a region of 1 GiB, cutting one to 0 before any sync took 2.5s, which a match would wait for.
- Two that are already settled behave as written. A damaged block of a file reads back wrong with no
  error, and 3 of 5,000 power cuts in a first format left the disk `damaged`.

### What else was tried
All of it ran in programs that import the package, and none is committed.
- 112,000 random runs of 400 calls, on small disks that often fill, with blocks of 64 to 512 bytes
  and regions of 1 to 32 blocks. Cuts fell on and beside the ends of blocks, and requests failed at
  random. After every call, the files were read back, and a copy of the disk lost power and was
  mounted. The runs also checked the bill after a trim or a full pack, each break's deadline, that
  an append within a cut block is never `full`, and that the disk could be emptied.
- 16 matches side by side that each restart 200 rounds, and are then cut to 1 MiB and packed.
- A file with an empty name that holds the disk's own headers, a read at the largest offset and
  count, and a mount with one header zeroed.

### What's called proved
In a scratch copy, all 249 claims still proved when a failed write, discard or packing read was
ignored, and when `shorten` kept 5,000 blocks past the new end. README.md called it proved that a
failed discard or move stops the file system. It now says that noticing the failure is only tested,
and says plainly that giving up the blocks that are cut off is too.

## 2027-01-08, a second look, at 841292c
One bug, which is about memory. The code hasn't changed, so the bug above is still open.

### Bug: a replay of 40 MiB takes 2.6 GiB of memory if it's loaded a frame at a time
**Input.** A viewer reads each frame of 64 bytes, and keeps it. The options are the defaults, on
`SimDisk.new(Geometry { region_count: 256 })`, with `stet build`.

```stet
var fs = FileSystem.format()
fs.create("a")
fs.append("a", List.filled(40 << 20, u8(7)))
fs.sync()
var frames = List<List<u8>>()
for at in 0..(40 << 20) by 64 { frames.push(fs.read("a", at, 64)) }
Console.print("{frames.sum(f => f.count(b => b == 7))}")
```

**The right answer.** About 100 MiB at the peak, with the simulated disk. The caller only asked for
40 MiB, and the same program takes 101 MiB if it keeps `copy frame[0..frame.size]` of each answer.
Nothing warns that `read`'s answers cost more than their bytes.

**What it did.** It peaked at 2,659 MiB, so ten such replays wouldn't fit in 24 GiB. With frames of
256 bytes it took 696 MiB, against 88 MiB. The bytes were right.

### Gaps for the owner to decide
"The purge" writes 400 replays of 1 MiB in turn, syncs, removes all but every tenth, and syncs.

- **One unreadable block in an old replay stops the file system at every break.** After the purge,
  fail each read of block 51,207. A break of 20s fails, and so does the next `create`. That recurs
  after each mount, the error names no file, and 101 regions stay billed though 60 are empty. With
  `pack_percent: 0`, the break succeeds and leaves 40. NOTES.md says that such a read stops it.
- **One unreadable header fails the mount,** whichever it is, though the other copy is good.
- **Replacing a file can lose both versions.** Write 8 MiB to a, and sync. Remove a, create it again
  and append 8 MiB, with no sync. After a power cut, a is empty. NOTES.md says that `append` may
  sync by itself, but README.md only says that `sync` makes changes durable "all at once".
- **The wrong device isn't refused.** Copy a file between disks by `to.append("a", from.read("a"))`,
  inside the new disk's `with`. Every call succeeds, and the copy is all zeros. README.md forbids it.
- **Rotating a large archive is a thousand times slower one file at a time.** With 100,000 replays
  of 5 MiB on a device that takes no time, remove the oldest and write a new one, 20,000 times. That
  computed for 22s, synced by itself about 10,000 times, and wrote 54 GiB of catalogs for 98 GiB of
  replays. Removing all 20,000 first took 23ms, for the same bill. NOTES.md allows those syncs.
- **A break that packs on a slow device runs into the match.** After the purge, a trim and a mount,
  with reads, writes and flushes ten times slower than estimated, a break of 250ms took 658ms and
  sent no discard. Rule 10 leaves such a device out.
- **Growth with no break all counts as recent.** Write 4 MiB every 6 minutes for 10 hours, remove it
  all, and take a break. It keeps back 100 regions, though the server grew by 5 in any 30 minutes.
- **A break can raise the bill by a region,** with nothing to sync and no file's block moved. That
  was 4 of the 20,000 layouts below, all with regions of 500 bytes or less.
- **A device of your own can't wait.** One that calls `io.File.sync`, `read_at` or `Timer.sleep`
  doesn't compile. One on a real file worked, with `Disk.sync` and `read_exact`, which block the core.

### What else was tried
None of this found anything more, and none is committed.
- 20,000 random layouts, on a device whose reads, writes, flushes and discards each have their own
  cost, with odd sizes of block and region. A search found the shortest gaps that pack, to the
  microsecond. All 927,000 breaks that packed ended in time, and paid against a twin that moved
  nothing. Each full pack met its bound and kept the bytes, and a second one wrote nothing.
- Full disks written at f1971e5, 1067c34 and 3e883f0 were mounted, shortened, packed and read, also
  after growing and with other region sizes. A smaller disk or another block size is `damaged`.
- The largest and smallest gap, `horizon`, `batch_regions` and `buffer_bytes`.
- Packing a full 1 TiB disk, 2,000 matches side by side, and one append of over 4 GiB. These checked
  sizes, bills and times, and not bytes.
- The benchmark gives README.md's figures, and the demo and slow/importer.sh pass.
