# Notes

## Rules that must always hold
1. A discard never covers a live block: I read back what I wrote, until I remove the file or cut
   those bytes off.
2. No block is reused while its discard is in flight.
3. Only whole, aligned regions are discarded.
4. After a trim, I'm billed for exactly the regions that hold live data or bookkeeping. Bytes that
   were cut off aren't live data.
5. I'm not billed for another region while a partly used one has room.
6. Only a break, a trim or a full pack sends discards, and only a break or a full pack moves a
   file's blocks.
7. A break sends only the discards that should end in time. All that it does after its first sync
   ends within its gap, on a device whose estimates are right, and whose failed reads take no longer
   than good ones.
8. Files survive a restart, and a power cut loses nothing that I synced.
9. Packing always pays. When a call that moved files' blocks has succeeded and its discards have
   ended, I'm billed for fewer regions than if it had moved none. On a device that's slower than its
   estimates, a break sends only the discards that still fit, and its packing may pay only at a
   later break. Packing needn't pay in a call in which one of its reads fails.
10. Packing never changes a file's name, size or bytes, even if the power is cut, the device fails
    partway or a block can't be read.
11. After a full pack, I'm billed for at most one region more than the fewest that could hold the
    live blocks, with the bookkeeping counted twice. Each region that's counted as unreadable may
    add one more.
12. Packing never fails for lack of room, and files can always be removed afterward.
13. A block that packing can't read never stops the file system. It stays where it is, and the break
    or full pack goes on with the other regions.
14. A file that's just been shortened has exactly the bytes that it had before the new end, and no
    other file has changed.
15. One good header is enough to mount, on a device that can still be written.

## Other rules that a user would notice
### Files and room
- Any text is a name, even an empty one. There are no folders.
- Files' bytes have no checksums, so damage to them isn't noticed.
- The blocks that a saved file loses, by a removal or a cut, stay live until the next sync. That
  goes even for those appended since it was saved. Until then they don't count as room in rule 5.
- If a saved file is cut partway through a block on the disk, and is appended to before the next
  sync, that block is replaced by a new one. The old one stays live until that sync. This isn't a
  move in rule 6 or in `usage()`, and it never makes an append fail as `full`.
- `create` and `append` sync by themselves before they call the disk full. To save a region, they
  only sync if that would free more blocks than the catalog has, and new blocks might otherwise go
  in a released region, or in one that only holds what was removed or cut off.
- A disk is full a little early. Room is kept for two catalogs, so that files can always be
  removed, and an append needs room as if each of its blocks were an extent of its own.
- A write waits for a discard only if no other block is free, though the device may still block it.

### Breaks and packing
- The catalog is moved if that leaves fewer regions in use. A trim does so once, and a full pack or
  a break for as long as it helps, before any file's blocks move. That isn't packing, so a break
  does it even with `pack_percent` at 0, and even if the regions that it empties are kept back, or
  have to wait for a later break.
- Regions that are already empty have first call on a break's time. In the rest, it moves the
  catalog and packs as much as fits, with the save and the discards that follow. It moves nothing
  while a discard is in flight.
- Packing empties the emptiest regions first, and never the one with the headers. Blocks move only
  to regions that already hold live blocks, fullest first. The bookkeeping counts toward how full a
  region is.
- Regions are only emptied if the other used ones have room for their files' blocks and for a new
  catalog. Moving a file can split it into more extents, so the catalog may grow.
- Once packing has failed to read a region, its good blocks stay too, and new and moved blocks can
  still go there. The room that was meant for the blocks that stay isn't used until that round of
  packing has been saved, so the round's other blocks may go to emptier regions.

### Mounts
- The headers take the disk's first two blocks, so their region is always billed.
- A mount waits for discards that were left in flight, and starts with no regions to keep back.
- A disk can be mounted after it has grown, but not with another block size.
- A damaged catalog fails a mount, since there's only one copy.
