// The terms that the claims in hashfs.stet are written in. None of this is ever run.
part of hashfs

// What a file has at an offset. The claims say that a read returns this, and what changes it.
pub spec fn Volume.byte_at(self, number: u32, offset: Int) -> u8 {
  table_of(@disk, @layout).byte_at(number, offset)
}

pub spec fn Volume.bytes_at(self, number: Int, offset: Int, size: Size) -> [u8] {
  claim result.size == size
  claim every i in 0..size { result[i] == @byte_at(u32.wrap(number), offset + i) }

  table_of(@disk, @layout).bytes_at(u32.wrap(number), offset, size)
}

// Whether a file exists, and a range of bytes is one that a file can have.
pub spec fn Volume.has_range(self, number: Int, offset: Int, size: Int) -> Bool {
  @info(number) is not none and 0 <= offset and 0 <= size and offset + size < 1 << 63
}

// Whether a run takes up a slot.
spec fn Volume.has_run(self, key: RunKey) -> Bool { table_of(@disk, @layout).run(key) is not none }

// Whether it also has a written block.
spec fn Volume.uses_run(self, key: RunKey) -> Bool {
  table_of(@disk, @layout).run(key) is some(run) and run.entry.written != 0
}

// Whether a file's byte is in a block that has been written, and whether that holds only zeros.
spec fn Volume.is_written(self, number: u32, offset: Int) -> Bool {
  table_of(@disk, @layout).is_written(number, offset)
}

spec fn Volume.is_in_zero_block(self, number: u32, offset: Int) -> Bool {
  table_of(@disk, @layout).is_in_zero_block(number, offset)
}

// Whether every file, but for the one with this number, is just as it was.
spec fn Volume.keeps_files(self, was: Volume, apart_from: Int?) -> Bool {
  every number: u32 {
    Int(number) == apart_from
      or @info(number) == was.info(number)
        and every at: Int { @byte_at(number, at) == was.byte_at(number, at) }
  }
}

spec fn Volume.is_all_zeros(self, number: u32) -> Bool {
  every at: Int { @byte_at(number, at) == 0 }
}

// For each of a file's bytes, up to its size, whether it's in a block that has been written.
spec fn Volume.written_bytes(self, number: Int) -> [Bool] {
  table_of(@disk, @layout).written_bytes(u32.wrap(number), @info(number)?.size else 0)
}

// How many runs those bytes would be in, with other options.
spec fn Volume.runs_in_copy(self, number: Int, options: Options) -> Int {
  outline.count_touched(@written_bytes(number), options.block_size * options.run_blocks)
}

// Whether a file has the size and the bytes of another volume's, in the runs that those need.
spec fn Volume.has_copy(self, number: Int, source: Volume, source_number: Int) -> Bool {
  @info(number) is some(copied)
    and source.info(source_number) is some(original)
    and copied.size == original.size
    and copied.runs == source.runs_in_copy(source_number, @options())
    and every at: Int {
      @byte_at(u32.wrap(number), at)
        == if at < original.size { source.byte_at(u32.wrap(source_number), at) } else { 0 }
    }
}

spec fn Volume.has_file_from(self, first: Int) -> Bool {
  any number: Int { number >= first and @info(number) is not none }
}

spec fn Volume.runs_freed(self, was: Volume) -> Int { @free_runs - was.free_runs }

// Whether nothing has changed but the counts of transfers.
spec fn Volume.is_unchanged(self, was: Volume) -> Bool {
  @image() == was.image()
    and @layout == was.layout
    and identical(@files, was.files)
    and @free_runs == was.free_runs
    and @transfers().writes == was.transfers().writes
}

// Whether that's so, with no more reads than it takes to find each of a file's runs.
spec fn Volume.has_only_listed(self, was: Volume, number: Int) -> Bool {
  @is_unchanged(was)
    and @transfers().reads <= was.transfers().reads + 2 * (was.info(number)?.runs else 0)
}

// Whether every file has the bytes that it has in an image, which is unchanged unless it had a back
// link to mend.
spec fn Volume.is_mounted_from(self, image: [u8]) -> Bool {
  mounting.has_only_mended(@image(), image, @files, @layout) and every number: u32 {
    every at: Int {
      @byte_at(number, at) == contents.table_in(image, @layout).byte_at(number, at)
    }
  }
}

// How many of the runs that a range touches have no slot yet.
spec fn Volume.new_runs(self, number: Int, offset: Int, size: Size) -> Int {
  if size == 0 or not @has_range(number, offset, size) { return 0 }
  (first, last) = (u64(offset / @layout.run_size), u64((offset + size - 1) / @layout.run_size))
  writing.count_lacking(table_of(@disk, @layout), u32.wrap(number), first, last + 1)
}

// Whether a write is sure of room: it needs no new run, or it's within one run and some chain of
// moves would make room for that.
spec fn Volume.must_accept(self, number: Int, offset: Int, size: Size) -> Bool {
  if not @has_range(number, offset, size) { return false }
  if size == 0 { return true }
  (first, last) = (u64(offset / @layout.run_size), u64((offset + size - 1) / @layout.run_size))
  now = table_of(@disk, @layout)
  writing.has_runs(now, u32.wrap(number), first, last)
    or first == last and moves.has_room(now, RunKey { file: u32.wrap(number), run: first })
}
