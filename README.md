# thinfs
A file system for thinly provisioned disks, which are billed by the large regions that have been
written. It's made for a match server's replays: files are appended to, read, shortened and removed.

It tracks the live blocks of each region, and puts new ones in the fullest region that has room, so
that the sparse ones drain. Between matches it tells the disk which regions are empty, in batches
that should end before the next match. It keeps back those that it's likely to need again soon.
When a purge leaves regions sparse, it packs: it moves the blocks that are left into fuller regions,
so that the sparse ones can be released too.

## Using it
Add it with `stet add PATH/TO/thinfs local/thinfs`, and then:

```stet
import local/thinfs { FileSystem }
import local/thinfs/device { Device, Geometry }
import local/thinfs/sim_disk { SimDisk }

fn main() {
  // A disk of 1 GiB, which is billed in regions of 4 MiB.
  var disk = SimDisk.new(Geometry { block_size: 4096, region_blocks: 1024, region_count: 256 })
  with Device = edit disk {
    var fs = FileSystem.format()
    fs.create("final.replay")
    fs.append("final.replay", List.filled(40 << 20, u8(7)))
    fs.between_matches(20s)  // The next match starts in 20 seconds.
    fs.remove("final.replay")
    fs.trim()
  }

  Console.print("{disk.billed_count} region is billed")  // 1, for the bookkeeping
}
```

demo/main.stet goes a little further. Always call a FileSystem with the device that it was made on.

| Call | What it does |
|-|-|
| `FileSystem.format(options)` | Starts an empty file system. |
| `FileSystem.mount(options)` | Opens one as it was last synced. One good header of the two is enough, and the other is rewritten. |
| `create(name)`, `append(name, bytes)`, `remove(name)` | Change a file. They send no discard. **`create` and `append` may sync by themselves,** to reuse freed space. So if you remove a file and write it again, a power cut can lose both versions. To replace a file safely, write the new version under another name, sync, and then remove the old one. |
| `shorten(name, size)` | Keeps a file's first `size` bytes, and appends go on from there. Like `remove`, it sends the device no request, works on a full disk, and is durable once it's synced. What's cut off is given back as a removed file is. A size past the end is refused as `too_short`. |
| `read(name, offset, count)`, `size_of(name)`, `names()` | Read. `read(name)` returns the whole file. |
| `sync()` | Makes every change so far durable, in one step. That isn't a transaction, since a `create` or an `append` may already have synced some of them. |
| `between_matches(gap)` | Syncs, and then packs and sends the worthwhile discards, as far as they fit in the gap. It lasts as long as its moves, but doesn't wait for the discards. Keep calling it while the server is quiet. |
| `trim()` | Syncs, discards every empty region, and waits. It moves no file's blocks. |
| `pack()` | Syncs, packs regions however full they are, and trims. That leaves at most one region more than the fewest that could hold the live blocks, with the bookkeeping counted twice, and one more for each unreadable region. |
| `usage()` | Counts the regions that are used, idle, being discarded and released, and the files' blocks that have been moved since the format or the mount. `unreadable_regions` says how many of the used regions have a block that packing couldn't read. |

| Option | Default | Meaning |
|-|-|-|
| `horizon` | 30m | A break keeps back as many empty regions as the most that the server grew by within this time, counting from an earlier break. 0s keeps none. |
| `batch_regions` | 16 | The most regions in one discard. If a match starts early, fewer shorten its longest wait, but block it for longer in all. |
| `buffer_bytes` | 4 MiB | How many appended bytes are held in memory, over all the files. Packing copies at most this many at a time, or one block if that's more. |
| `pack_percent` | 50 | The fullest that a region may be for a break to empty it, from 0 to 100. With 0, breaks move no file's blocks. `pack()` ignores it. |

A break only packs if that lets it release more regions. So after the server has grown, a purge may
leave the bill as it is until `horizon` has passed. `pack()` doesn't wait for that.

Say that a break sends 152 regions, and a match starts at once and writes every millisecond. With
batches of 16 it's blocked for 0.95s in all, and at most 100ms at a time. With batches of 1, that's
3.6s and 25ms, since every discard pays for its own setup.

A call fails with a `Problem` (`exists`, `missing`, `full` or `too_short`), and then no file has
changed, or with a `DeviceError`. After a change fails with a `DeviceError`, the file system has
stopped, except as the next section says, so mount the disk again. Until then, `names`, `size_of`
and `usage` may be wrong. A power cut in a blank disk's first format may leave it `damaged`, so
format it again.

`SimDisk` has its own clock (`advance`), a `meter` for the bill and the time blocked, and failures
on demand (`fail_after`, `cut_power`, `make_unreadable`). For another device, provide the port in
device.stet, as test/scale.stet does. A break plans by the device's `discard_cost` and `io_cost`,
and may use all of its gap. It doesn't allow for its own computing, so on a real device give it a
little less than the whole gap.

## Blocks that can't be read
No list of bad blocks is kept on the disk. **The package assumes that a block can be read again once
it has been written,** so a bad block that's freed is reused like any other.

- **A `read`** that covers one fails with the device's error. The rest of the file can be read.
- **A break or a full pack** leaves it where it is, goes on with the other regions, and succeeds,
  though that call's packing may not pay. Its region is counted in `usage().unreadable_regions`, and
  isn't tried again until it has emptied or the disk is mounted again. A break still ends in time if
  the failed read took no longer than a good one.
- **An `append`** has to read the file's last block if that's partly filled. If it can't, and the
  region is counted, the append fails with the device's error, and nothing changes or stops. If the
  region isn't counted, the file system stops when the append is written out. To go on recording,
  first shorten the file to before that block.
- **A mount** that can't read one header uses the other, and rewrites the first. It fails with the
  device's error if that write fails, if the other header isn't good, or if it can't read the
  catalog. It never calls such a disk `not_formatted`.

## What it saves
bench/main.stet simulates a day with 1 to 16 matches at a time, on regions of 4 MiB. Build it with
`stet build bench/main.stet -o tmp/bench`. Each row uses this package's placement.

| Replays are removed | Discards are sent | Packing | Mean regions billed | Time blocked | Regions discarded | Blocks moved |
|-|-|-|-:|-:|-:|-:|
| as each match ends | never | off | 21.6 | 0 | 0 | 0 |
| (12.6 regions of data) | by a trim at each removal | off | 16.8 | 3.1s | 219 | 0 |
| | in breaks, with `horizon: 0s` | off | 16.7 | 0 | 233 | 0 |
| | in breaks | off | 18.3 | 0 | 20 | 0 |
| | **in breaks, by default** | **on** | 16.8 | 0 | 134 | 31,467 |
| within the hour | never | off | 55.0 | 0 | 0 | 0 |
| (36.4 regions of data) | by a trim at each removal | off | 42.1 | 1.0s | 56 | 0 |
| | in breaks, with `horizon: 0s` | off | 43.0 | 0 | 42 | 0 |
| | in breaks | off | 43.0 | 0 | 41 | 0 |
| | **in breaks, by default** | **on** | 40.3 | 0 | 91 | 37,308 |

It also purges an archive of 400 regions, and keeps one replay in twenty, which is 20 regions of
data. One match at a time then runs for two hours.

| Packing | Regions billed at the end | Time blocked | Blocks moved |
|-|-:|-:|-:|
| off | 155 | 0 | 0 |
| **in breaks, by default** | 22 | 0 | 15,372 |
| by one `pack()`, which waits for its discards | 22 | 2.4s | 15,372 |

On a 1 TiB device that takes no time (test/scale.stet), a small append takes about 35ns. With
100,000 files and 500 GiB of replays, a sync takes 35ms, a mount 55ms, and the whole run 180 MB of
memory. With half of those purged, a break of 50ms computes for about 15ms, one of 20s for 0.3s, and
a full pack for 5s, to move 120 GiB. A break with nothing to pack takes about 1ms. Shortening
all 100,000 files takes about 20ms.

Cutting a footer off each of 170,000 appends takes about 30ms with the appends, on a simulated disk
(test/cuts.stet). A file's buffer gives its memory back once over half of it has been cut off. An
answer from `read` takes about as much memory as its bytes, so loading 40 MiB by reads of 64 bytes
peaks at about 100 MiB, of which 40 are the simulated disk's (test/reads.stet).

Each sync writes the whole catalog, so it isn't for every append. Freeing, packing and mounting slow
down in a region with very many holes. If two files take turns at each block of a region of 1 GiB,
freeing or mounting takes about 3.5s for that region.

## What's proved, and what's tested
The proofs are about which blocks and regions are used, and not about the bytes on the disk. They
take the device at its word: that its discards finish in order, that it says how many are left, and
that nothing else uses it, not even a second FileSystem.

The numbers are those of the rules in NOTES.md. Once a file has been synced, any blocks that it
loses don't count as free until the next sync.

| Rule | Proved | Only tested |
|-|-|-|
| 1. Live blocks | A discard covers no block of any file, or of the bookkeeping. No block belongs to two of those, and a file writes only to free blocks and to its own last one. | That the right bytes go to those blocks, and read back. |
| 2. Discards in flight | No block of a discard is reused or written until the device has said that it's finished. A format or a mount first waits for each discard that was left in flight. | |
| 3. Alignment | Only whole, aligned regions are discarded, of the size that the device gives. | |
| 4. A trim | After a trim or a full pack, the file system counts a region as billed if it has a block of a file or of the bookkeeping, and as released if it hasn't. It only counts a billed region as released once its discard has finished. | That the device's own bill agrees. |
| 5. Placement | New blocks go to partly used regions first, then to empty ones that are still billed, and only then to released ones. Regions that are being discarded are passed over. | That the fullest comes first, that a call syncs to free blocks when that would save a region, and when the catalog is moved. So nothing is proved of how low the bill is. |
| 6. Breaks | Only `between_matches`, `trim` and `pack` send discards. The discards that are planned for a length of time fit in it, by the device's own estimate. | Working out how much of a break is left, so that its discards end in time, and which regions are kept back. |
| 7. Power cuts | A sync leaves no append in memory. Saving the catalog writes only to free blocks and to the headers, and frees nothing until those writes are flushed. Shortening a file that's known to have been synced frees no block. A block that's known to hold synced bytes past a cut isn't overwritten. | That a power cut loses nothing that was synced. That includes knowing which files and blocks those are, keeping a removed file's blocks until the next sync, and mounting what was saved. |
| 9. Packing changes no file | A break or a full pack that succeeds leaves every name and size as it was. Moving a file writes only to free blocks, and its old ones aren't freed until a new catalog is saved. | That the right bytes are copied, in order, and that a mount finds the same files after a failure or a power cut. |
| 11. What moves | Only `between_matches` and `pack` do any packing. They never choose to empty a region with a header, or one that's counted as fuller than the percentage that they're packing to. | That a break's percentage is `pack_percent`, that only the chosen regions are emptied, that the emptiest go first and to the fullest, and how much is copied at a time. |
| 14. Shortening | It's refused if the file is missing or too short, or the file system has stopped, and otherwise it succeeds. It never uses the device. The file then has the new size, and the bytes that it keeps are in the same blocks, or unchanged in memory. No other file changes. A refusal changes nothing, and nor does shortening to the present size. | That those bytes read back, even after a later append, and which `Problem` a refusal gives. |
| 15. What's cut off | Nothing beyond rule 4. | That a shortened file gives up every block past its new end, so that a trim can release them. |
| 16. Unreadable blocks | Moving a file only fails if a write, or a wait for a discard, has failed. It writes nothing unless its latest read succeeded. Packing never chooses to empty a region that's counted as unreadable. | That the break or full pack then succeeds, that the bad block stays and the others read back, which regions are counted and for how long, and that an append to such a block is refused. |
| 17. One good header | Nothing. | Every pair of good, damaged, zeroed and unreadable headers. |
| 8, 10, 12 and 13. The rest of packing | Nothing. | That packing pays, that a break packs what fits and ends in time, the bill after a full pack, and that there's always room. |

It's also proved that the running totals of the catalog's size and of the buffered appends match the
files, until a failure stops the file system.

These gaps apply to all the rules:
- **Device failures.** It's proved that the file system stops once it notices that a discard, a move
  or a save has failed. That it notices each failed request is only tested.
- **Counts.** The counts of live and free blocks are only tested. Each write checks that it has
  enough free blocks, and panics if it hasn't.
- **Success.** Except for `shorten`, it's only tested that valid calls succeed: that a disk is only
  called full when it is, that a good one mounts, and that a break does send discards.
- **Panics and time.** It isn't proved that a call never panics, that it ends, or that it's quick.

tests/model.tests runs random calls, failures and power cuts against a plain model. It checks rules
1 to 7, 10, 11 and 14 to 16, each `full` and `usage()`, from the disk's own bytes and the requests
that it gets. tests/packing.tests packs random layouts, and compares the bill with that of a twin
that moves nothing. It also packs them with random blocks unreadable. tests/purge.tests fails a full
pack and a break at each request, at full size. tests/unreadable.tests does that to a break that
meets a bad block, and tests/shorten.tests to the append and the sync that follow a cut.
tests/costs.tests limits the copying and the memory of random cuts and reads.
tests/harsh_disk.tests reads files back from a device that does the worst that its port allows, and
slow/importer.sh releases programs that import the package. The gate doesn't run that one, so run
`sh slow/importer.sh` after a change to a claim or a public call.
