# Notes

## Rules that must always hold
1. A discard never covers a live block: I read back what I wrote, until I remove the file or cut
   those bytes off.
2. No block is reused while its discard is in flight.
3. Only whole, aligned regions are discarded.
4. After a full trim, I'm billed for exactly the regions that hold live data or bookkeeping.
5. I'm not billed for another region while a partly used one has room.
6. Discards are sent only in a break, a trim or a full pack, and a break sends only what should end
   in time.
7. Files survive a restart, and a power cut loses nothing that I synced.
8. Packing always pays. When a call that moved files' blocks has succeeded and its discards have
   ended, I'm billed for fewer regions than if it had moved none. On a device that's slower than its
   estimates, a break sends only the discards that still fit, and its packing may pay only at a
   later break. Packing needn't pay in a call in which one of its reads fails.
9. Packing never changes a file's name, size or bytes, even if the power is cut or the device fails
   partway.
10. All that a break does after its first sync ends within its gap, on a device whose estimates are
    right, and whose failed reads take no longer than good ones.
11. Only a break or a full pack moves a file's blocks.
12. After a full pack, I'm billed for at most one region more than the fewest that could hold the
    live blocks, with the bookkeeping counted twice. Each region that's counted as unreadable may
    add one more.
13. Packing never fails for lack of room, and files can always be removed afterward.
14. A file that's just been shortened has exactly the bytes that it had before the new end, and no
    other file has changed.
15. After a trim, I'm not billed for a region that holds only bytes that were cut off.
16. A block that packing can't read never stops the file system, and never turns into wrong bytes.
    It stays where it is, and the break or full pack goes on with the other regions.
17. One good header is enough to mount, on a device that can still be written.

## Other rules that a user would notice
- A saved file that's removed stays live until the next sync. That goes for all its blocks, even
  those appended since, and until then they don't count as room in rule 5. The same goes for the
  blocks that are cut off a saved file.
- If a saved file is cut partway through a block on the disk, and is appended to before the next
  sync, that block is replaced by a new one. The old one stays live until that sync. This isn't a
  move in rule 11 or in `usage()`, and it never makes an append fail as `full`.
- The horizon decides which discards are likely to be wasted.
- Files' bytes have no checksums, so damage to them isn't noticed.
- A power cut in a blank disk's first format may leave it damaged. It then needs another format.
- `create` and `append` sync by themselves if that may avoid a full disk or another billed region.
  So a change can become durable before it's synced. For the bill, they only do it if it would free
  more blocks than the catalog has, and new blocks might otherwise go in a released region, or in
  one that only holds what was removed or cut off.
- Moving only the catalog isn't packing. A break does it even if the regions that this empties are
  kept back, or have to wait for a later break.
- Packing empties the emptiest regions first, and never the one with the headers. Blocks move only
  to regions that already hold live blocks, fullest first. The bookkeeping counts toward how full a
  region is.
- Regions are only emptied if the other used ones have room for their files' blocks and for a new
  catalog. Moving a file can split it into more extents, so the catalog may grow.
- Packing holds no more moved bytes at once than `buffer_bytes`, or one block if that's more.
- A failed write, flush or discard while packing stops the file system.
- Once a read has failed in a region, packing reads no more of it, so good blocks stay there too.
  New and moved blocks can still go to that region.
- The room that was meant for blocks that stay behind isn't used until that round of packing has
  been saved, so that round's other blocks may go to emptier regions.
- A break packs as much as fits in its gap, with the save and the discards that follow. Regions
  that are already empty have first call on the time. It moves nothing while a discard is in
  flight, and no file's blocks if that would only add to the regions that are kept back.
- A trim saves the catalog a second time if that leaves fewer regions in use. A full pack and a
  break do so for as long as it helps, before they move any file's blocks. A break does it even with
  `pack_percent` at 0, but only in time that the empty regions' discards don't need.
- A disk is full a little early. Room is kept for two catalogs, so that files can always be
  removed, and an append needs room as if each of its blocks were an extent of its own.
- A write waits for a discard only if no other block is free, though the device may still block it.
- Any text is a name, even an empty one. There are no folders.
- The region with the headers is always billed. They take the disk's first two blocks.
- A mount waits for discards that were left in flight, and starts with no regions to keep back.
- A disk can be mounted after it has grown, but not with another block size.
- A catalog that's damaged or can't be read fails a mount, since there's only one copy.
