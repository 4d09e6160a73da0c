// Writes out the appends that are in memory, saves the catalog, and keeps room for both.

part of thinfs

// A sync frees the blocks that were removed or cut off. So it's tried before the disk is called
// full, and also before new blocks would bill another region or keep one of theirs billed, as long
// as it would free more than it writes. It also saves each cut, which then needs no replacement.
fn FileSystem.make_room(edit self, blocks: Int, catalog_bytes: Int, replacements: Int = 0) {
  claim if succeeds {
    every name: Text { have_same_size(@files, old @files, name) }
  }

  needed = @blocks_needed(blocks + replacements, catalog_bytes)
  space = @volume.space
  could_save = needed > space.paid_for_blocks() and space.retired_blocks > @books.block_count
  if could_save or needed > space.free_blocks() {
    @sync()
    if @blocks_needed(blocks, catalog_bytes) > @volume.space.free_blocks() { fail Problem.full }
  }
}

// How many blocks have to be free, in order to add these blocks and bytes of catalog. A sync writes
// a new catalog before it frees the old one. So there always has to be room for the next one, and
// for the one after that, or a full disk could never be emptied.
fn FileSystem.blocks_needed(self, blocks: Int, catalog_bytes: Int) -> Int {
  // At worst, each block that hasn't been placed will be an extent of its own.
  unplaced = @totals.blocks_owed + blocks
  catalog_size = @totals.catalog_size + catalog_bytes + unplaced * catalog.bytes_per_extent
  next = bookkeeping.blocks_for(catalog_size, @volume.space.shape.block_size)
  unplaced + next + max(next - @books.block_count, 0)
}

fn FileSystem.write_buffers(edit self) {
  proved require @failure is none
  claim fails == (@failure is not none)
  claim if succeeds {
    every _, file in @files { file.buffer.is_empty() }
  }

  claim if succeeds {
    every name: Text { have_same_size(@files, old @files, name) }
  }

  names = @totals.buffered_files.keys()
  for at, name in names {
    invariant every other, file in @files { file.buffer.is_empty() or names[at..].has(other) }

    @write_out(name, [])
  }
}

fn FileSystem.write_out(edit self, name: Str, bytes: [u8]) {
  proved require @failure is none
  claim fails == (@failure is not none)
  claim @files.has(name) and (old @files).has(name) and @files[name].buffer.is_empty()
  claim if succeeds {
    @files[name].length() == (old @files)[name].length() + bytes.size
  }

  claim every other: Text {
    other == name or @files.get(other) == (old @files).get(other)
  }

  edit file = @files[name]
  share = @totals.share_of(name, file)
  file.write_out(edit @volume, bytes) catch e { fail stop(edit @failure, e) }
  @totals.update(name, share, file)
}

fn FileSystem.save(edit self) {
  proved require @failure is none
  claim fails == (@failure is not none)
  claim if succeeds { not @has_changed }
  claim if succeeds {
    every name: Text { have_same_size(@files, old @files, name) }
  }

  @write_buffers()
  @books.save(edit @volume, catalog.encode(@files)) catch e { fail stop(edit @failure, e) }
  @mark_saved()
}

fn FileSystem.mark_saved(edit self) {
  proved require @volume.space.retired.is_empty()
    and every _, file in @files { file.buffer.is_empty() }
  claim not @has_changed and every name: Text { have_same_size(@files, old @files, name) }

  for _, edit file in @files { file.mark_saved() }
  @has_changed = false
}
