# thinfs
thinfs is a file system that gives freed space back to a thinly provisioned disk. Such a disk is
billed by the large **regions** that have been written. Removing a file doesn't lower that bill
until the disk gets a **discard**, which is a slow notice that a region's contents can be forgotten.

It's a Stet package for match servers, which record replays and remove them all day. It puts new
blocks in the fullest region that has room, so that the sparse ones drain. It saves its discards for
a **break**, which is the quiet time between two matches, so that they don't block a match. A break
also **packs**: it moves what's left in sparse regions into fuller ones, so that more are released.

## Getting started
Make a project with `stet new . tool empty`, and add the package with
`stet add PATH/TO/thinfs local/thinfs`. Put this in src/main.stet, and run `stet run src/main.stet`.

```stet
import local/thinfs { FileSystem }
import local/thinfs/device { Device, Geometry }
import local/thinfs/sim_disk { SimDisk }

fn main() {
  // This simulates a disk of 1 GiB, which is billed in regions of 4 MiB.
  var disk = SimDisk.new(Geometry { block_size: 4096, region_blocks: 1024, region_count: 256 })
  var fs = with Device = edit disk { FileSystem.format() }
  with Device = edit disk {
    fs.create("final.replay")
    fs.append("final.replay", List.filled(40 << 20, u8(7)))
    fs.between_matches(20s)  // This is a break. The next match starts in 20 seconds.
  }

  Console.print("regions billed with the replay: {disk.billed_count}")

  disk.advance(1h)
  with Device = edit disk {
    fs.remove("final.replay")
    fs.between_matches(20s)  // This one sends discards, and doesn't wait for them.
  }

  disk.advance(20s)
  Console.print("regions billed after the break: {disk.billed_count}")
}
```

It prints:

```text
regions billed with the replay: 11
regions billed after the break: 1
```

The hour matters. A break keeps back as many empty regions as the server has lately grown by, since
they're likely to be written again. So just after the server has grown, a removal may leave the bill
as it is until the `horizon` of 30 minutes has passed. `trim()` and `pack()` don't wait for that.

The last region holds the **bookkeeping**, which is the catalog and the two headers. The **catalog**
lists the files and their blocks. Each **header** is a block that says where the catalog is, and
there are two in case one is lost.

## Calls
Always call a FileSystem with the device that it was made on.

| Call | What it does |
|-|-|
| `FileSystem.format(options)` | It starts an empty file system. Whatever the disk held is lost. |
| `FileSystem.mount(options)` | It opens the file system as it was last synced. **Any earlier FileSystem on that disk mustn't be used again.** |
| `create(name)`, `append(name, bytes)`, `remove(name)` | These change a file, and send no discard. |
| `shorten(name, size)` | It keeps a file's first `size` bytes, and appends go on from there. Like `remove`, it sends the device no request, works on a full disk, and is durable once it's synced. What's cut off is given back as a removed file is. A size past the end is refused as `too_short`. |
| `read(name, offset, count)`, `size_of(name)`, `names()` | These change nothing. `read(name)` returns the whole file. |
| `sync()` | It makes every change so far durable, in one step. It writes the whole catalog, so it isn't for every append. |
| `between_matches(gap)` | It takes a break: it syncs, and then packs and sends the worthwhile discards, as far as they fit in the gap. It lasts as long as its moves, but doesn't wait for the discards. It only packs if that releases more regions. Keep calling it while the server is quiet. |
| `trim()` | It syncs, discards every empty region, and waits. It moves no file's blocks. |
| `pack()` | This is a full pack: it syncs, packs regions however full they are, and trims. That leaves at most one region more than the fewest that could hold the live blocks, with the bookkeeping counted twice, and one more for each unreadable region. |
| `usage()` | It counts the regions that are used, idle (empty but still billed), being discarded and released. It also counts the files' blocks that have been moved since the format or the mount, and the used regions with a block that packing couldn't read. |

**`create` and `append` may sync by themselves,** to reuse freed space. So the changes between two
calls of `sync` aren't a transaction, and if you remove a file and write it again, a power cut can
lose both versions. To replace a file safely, write the new version under another name, sync, and
then remove the old one.

| Option | Default | Meaning |
|-|-|-|
| `horizon` | 30m | A break keeps back as many empty regions as the most that the server grew by within this time, counting from an earlier break. With 0s it keeps none. |
| `batch_regions` | 16 | This is the most regions in one discard. If a match starts early, fewer shorten its longest wait, but block it for longer in all. |
| `buffer_bytes` | 4 MiB | This many appended bytes are held in memory, over all the files. Packing holds at most this many at a time, or one block if that's more. |
| `pack_percent` | 50 | A break only empties a region that's at most this full, from 0 to 100. With 0, breaks move no file's blocks. `pack()` ignores it. |

## Devices
`SimDisk` has its own clock (`advance`), a `meter` for the bill and the time blocked, and failures
on demand (`fail_after`, `cut_power`, `make_unreadable`). For another device, provide the port in
device.stet, as test/scale.stet does.

A break plans by the device's `discard_cost` and `io_cost`, and may use all of its gap. It doesn't
allow for its own computing, so on a real device give it a little less than the whole gap.

## When something fails
A call that's refused fails with a `Problem` (`exists`, `missing`, `full` or `too_short`), and then
no file has changed. After a change, a sync, a break, a trim or a full pack fails with a
`DeviceError`, the file system has stopped, so mount the disk again. Until then, `names`, `size_of`
and `usage` may be wrong. The one exception is the refused append below.

A power cut in a blank disk's first format may leave it `damaged`, so format it again.

No list of bad blocks is kept on the disk. **The package assumes that a block can be read again once
it has been written,** so a bad block that's freed is reused like any other. Until then:

- **A `read`** that covers it fails with the device's error. The rest of the file can be read.
- **A break or a full pack** leaves it where it is, goes on with the other regions, and succeeds,
  though that call's packing may not lower the bill. Its region is counted in
  `usage().unreadable_regions`, and isn't tried again until it has emptied or the disk is mounted
  again. A break still ends in time if the failed read took no longer than a good one.
- **An `append`** has to read the file's last block if that's partly filled. If it can't, and the
  region is counted, the append fails with the device's error, and nothing changes or stops. If the
  region isn't counted, the file system stops when the append is written out. To go on recording,
  mount again if it has stopped, and shorten the file to before that block.
- **A mount** that can't read one header uses the other, and rewrites the first, as it does if one
  is damaged. It fails with the device's error if that write fails, if the other header isn't good,
  or if it can't read the catalog. It never calls such a disk `not_formatted`.

## What it saves, and what it costs
bench/main.stet simulates a day with 1 to 16 matches at a time, on regions of 4 MiB. Most replays
are removed within the hour, and there are 36.4 regions of data on average. Each row uses this
package's placement.

| Discards are sent | Mean regions billed | Time blocked |
|-|-:|-:|
| never | 55.0 | 0 |
| by a trim at each removal | 42.1 | 1.0s |
| in breaks, with no packing | 43.0 | 0 |
| **in breaks, with the default options** | **40.3** | **0** |

Packing matters most after a purge. The benchmark also keeps one replay in twenty from an archive of
400 regions. Two hours later, 155 regions are billed without packing, and 22 with it.

Say that a break discards 152 regions, and a match starts at once and writes every millisecond. With
batches of 16 it's blocked for 0.95s in all, and at most 100ms at a time. With batches of 1, that's
3.6s and 25ms.

test/scale.stet times the package's own computing, with 100,000 files and 500 GiB of replays. A
small append takes well under a microsecond, and a sync or a mount under 0.1s. With half of the
files purged, a break of 50ms computes for about 15ms, one of 20s for 0.3s, and a full pack for 5s.

Freeing, packing and mounting slow down in a region with very many holes. If two files take turns at
each block of a region of 1 GiB, freeing or mounting takes about 3.5s for that region.

## What's proved, and what's only tested
The proofs are about which blocks and regions are used, and not about the bytes on the disk. They
take the device at its word: that its discards finish in order, that it says how many are left, and
that nothing else uses it, not even a second FileSystem. It isn't proved that a call never panics,
that it ends, or that it's quick.

These are proved:
- **Discards.** A discard covers only whole, aligned regions, and no block of any file or of the
  bookkeeping. None of its blocks is reused until the device has said that it's finished. Only a
  break, a trim or a full pack sends one.
- **The bill.** After a trim or a full pack, the file system counts just those regions as billed
  that have a block of a file or of the bookkeeping. New blocks go to partly used regions first,
  then to idle ones, and only then to released ones.
- **Writes.** No block has two owners. A file writes only to free blocks and to its own last one. A
  sync leaves no append in memory. Saving the catalog writes only to free blocks and to the headers,
  and frees nothing until those writes are flushed.
- **Packing.** Only a break or a full pack does any, and one that succeeds leaves every name and
  size as it was. Moving a file writes only to free blocks, frees none, and writes nothing unless
  its latest read succeeded. A failed read doesn't make the move fail.
- **Shortening.** It succeeds unless the file is missing or too short, or the file system has
  stopped. It never uses the device, leaves the bytes that it keeps where they were, and changes no
  other file.

These are only tested:
- Files read back rightly, even after shortening or packing.
- A mount finds what was synced, even after a power cut or the loss of one header.
- The device's own bill agrees with the file system's count, and what's cut off is given back.
- The fullest region is filled first, packing lowers the bill and never lacks room, and a full pack
  meets its limit. So nothing is proved of how low the bill is.
- A break ends in time, sends the discards that fit, and keeps back the right regions.
- A disk is only called full when it is, and the counts of live and free blocks are right. Each
  write checks that it has enough free blocks, and panics if it hasn't.
- Each failed request is noticed, and unreadable blocks have the effects that are listed above.

The tests compare random calls, failures and power cuts with a plain model, pack random layouts, and
fail a break and a full pack at each request in turn. AGENTS.md says where they are and how to run
them, and NOTES.md has the finer rules.
