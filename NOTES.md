# Notes

## Open questions about the spec
- **Must files survive a restart?** The spec only speaks of "bookkeeping". I took that to mean a
  catalog that's kept on the device, so a disk can be mounted again, even after a power cut.
- **Is a removed file still "live"?** Here it is until the next sync, if an earlier sync saved it,
  because a power cut would bring it back. That goes for all its blocks, even those appended since,
  and until then they don't count as room in rule 5. A break and a trim both sync first.
- **Which discards are "likely to be wasted"?** Those of as many empty regions as the server has
  lately needed again. See `horizon` in README.md.
- **Should live data be moved to empty a region?** The spec only steers new files, so nothing is
  moved. One long-lived block keeps its region billed until new files fill the rest. It can be costly: a
  replay of 3 MiB that fills the holes in 70 regions of 4 MiB keeps them all billed once the older
  file there is removed, even if it was still in the buffer then. A break or a trim could move such
  blocks, but it would take longer.
- **Should a file's bytes have checksums?** They have none, so damage to them isn't noticed.
- **What if the power is cut while a blank disk is formatted?** A mount may then say `damaged`, and
  not `not_formatted`, so a server that only formats blank disks would stop. Another format mends
  it. To avoid it, a format could write its first header in two steps.

## Rules that must always hold
1. A discard never covers a live block: I read back what I wrote, until I remove the file.
2. No block is reused while its discard is in flight.
3. Only whole, aligned regions are discarded.
4. After a full trim, I'm billed for exactly the regions that hold live data or bookkeeping.
5. I'm not billed for another region while a partly used one has room.
6. Discards are sent only in a break or a trim, and a break sends only what should end in time.
7. A power cut loses nothing that I synced.

## Other rules that a user would notice
- `create` and `append` sync by themselves if that may avoid a full disk or another billed region.
  So a change can become durable before it's synced. For the bill, they only do it if the removed
  files have more blocks than the catalog, and new blocks might otherwise go in a released region,
  or in one that only holds removed files.
- A trim saves the catalog a second time if that leaves fewer regions in use. So does a break, if
  over half of its gap is left and no discard is in flight. A short gap may be overrun by one save.
- A disk is full a little early. Room is kept for two catalogs, so that files can always be
  removed, and an append needs room as if each of its blocks were an extent of its own.
- A write waits for a discard only if no other block is free, though the device may still block it.
- Any text is a name, even an empty one. There are no folders.
- The region with the headers is always billed. They take the disk's first two blocks.
- A mount waits for discards that were left in flight, and starts with no regions to keep back.
- A disk can be mounted after it has grown, but not with another block size.
- Damaged bookkeeping fails a mount.
