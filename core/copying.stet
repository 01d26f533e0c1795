// Copies a file to another disk. As in a write, every run gets its slot before any byte is stored,
// so that a failure has only slots to give back.
import ./contents { fits, table_of }
import ./disk { Disk }
import ./files { File, have_same_link }
import ./freeing
import ./layout { Layout, max_block_size }
import ./outline { Outline, count_touched, count_touched_below, touches }
import ./reading
import ./slots
import ./table { Table }
import ./table_block { RunKey }
import ./writing { has_reserved, has_same_links }

part proofs/copying

// Bytes are copied this many at a time. No block of either disk is then split between two chunks.
const chunk_size = max_block_size

// Gives a new file the size and the bytes of an original, which is on the `source` disk. Returns
// false if there's no room for them, and `file` is then of no more use.
pub fn copy_file(
  edit disk: Disk,
  layout: Layout,
  edit file: File,
  free_runs: Int,
  original: Outline,
  edit source: Disk,
) -> Bool {
  spec before = table_of(old disk, layout)
  spec from = table_of(old source, original.layout)
  spec needed = count_touched(original.written(), layout.run_size)
  proved require fits(disk, layout) and before.is_sound()
  proved require file.is_chained(before) and file.runs == 0
  proved require fits(source, original.layout)
    and original.written() == from.written_bytes(original.file, original.size)
  claim fits(disk, layout) and file.number == old file.number
  claim fits(source, original.layout) and source.image() == (old source).image()
  claim source.transfers.writes == old source.transfers.writes

  // The file takes just the runs that it needs, and no other file changes.
  claim if result {
    file.size == original.size
      and file.runs == needed
      and has_added_file(table_of(disk, layout), before, file)
      and has_bytes_of(table_of(disk, layout), before, file.number, original, from)
  }

  // A failure leaves the same runs with the same bytes. If too few slots are free, it writes
  // nothing.
  claim if not result {
    writing.has_given_back(old file, table_of(disk, layout), before)
      and writing.has_written(table_of(disk, layout), before, file.number, 0, [])
  }

  claim if needed > free_runs {
    not result
      and disk.image() == (old disk).image()
      and disk.transfers.writes == old disk.transfers.writes
  }

  if original.count_runs(layout) > free_runs { return false }
  if not reserve(edit disk, layout, edit file, original) {
    proof writing.blanks_change_no_byte(table_of(disk, layout), before, file.number, 0, 0)
    return false
  }

  spec reserved = table_of(disk, layout)
  proof writing.blanks_change_no_byte(reserved, before, file.number, 0, u64.max_value())
  proof contents.holes_are_zeros(source, original.layout, original.file)
  file.blocks = fill(edit disk, layout, file.number, original, edit source)
  file.size = original.size
  prove every at: Int { before.byte_at(file.number, at) == 0 }
  proof files.chain_is_kept(file, table_of(disk, layout), reserved)
  true
}

// Whether a table is another one with a new file's runs, each of which took one free slot.
pub spec fn has_added_file(now: Table, was: Table, file: File) -> Bool {
  now.is_sound()
    and file.is_chained(now)
    and now.free_count() == was.free_count() - file.runs
    and every key: RunKey {
      key.file == file.number or have_same_link(now.run(key), was.run(key))
    }
}

// Whether a file has an original's bytes, and zeros past its size, and every other reads as it did.
pub spec fn has_bytes_of(
  now: Table,
  was: Table,
  file: u32,
  original: Outline,
  source: Table,
) -> Bool {
  every other: u32 {
    every at: Int {
      now.byte_at(other, at)
        == if other != file {
          was.byte_at(other, at)
        } else if at < original.size {
          source.byte_at(original.file, at)
        } else {
          0
        }
    }
  }
}

// Whether a file has just the runs that some written bytes would be in.
spec fn has_runs_for(table: Table, file: u32, written: [Bool]) -> Bool {
  every key: RunKey {
    key.file != file
      or (table.run(key) is not none) == touches(written, table.layout.run_size, key.run)
  }
}

// Gives a new file a slot for each run that an outline's bytes would be in, from the first to the
// last. If one can't be had, it gives back those that it took, and returns false.
fn reserve(edit disk: Disk, layout: Layout, edit file: File, original: Outline) -> Bool {
  spec before = table_of(old disk, layout)
  spec written = original.written()
  proved require fits(disk, layout) and before.is_sound()
  proved require file.is_chained(before) and file.runs == 0
  claim fits(disk, layout) and file.number == old file.number
  claim if result {
    has_reserved(file, old file, table_of(disk, layout), before, 0, u64.max_value())
      and has_runs_for(table_of(disk, layout), file.number, written)
      and file.runs == count_touched(written, layout.run_size)
  } else {
    writing.has_given_back(old file, table_of(disk, layout), before)
  }

  var next: u64 = 0
  while original.runs_from(next, layout) is some((first, end)) {
    invariant fits(disk, layout)
      and has_reserved(file, old file, table_of(disk, layout), before, 0, u64.max_value())
    invariant has_runs_below(table_of(disk, layout), file.number, written, next)
    invariant file.runs == count_touched_below(written, layout.run_size, next)

    proof outline.counting_a_stretch(written, layout.run_size, next, first, end)
    for run in first..end {
      invariant has_runs_below(table_of(disk, layout), file.number, written, run)
      invariant file.runs == count_touched_below(written, layout.run_size, next) + run - first

      if file.add_run(edit disk, layout, run) is none {
        freeing.free_all_but_oldest(edit disk, layout, edit file, 0)
        proof writing.slots_are_given_back(file, old file, table_of(disk, layout), before)
        return false
      }
    }

    next = end
  }

  proof outline.counting_the_rest(written, layout.run_size, next)
  true
}

// Whether a table is another one with an original's written bytes, below `end`, put in a file.
spec fn has_copied(
  now: Table,
  was: Table,
  file: u32,
  original: Outline,
  source: Table,
  end: Int,
) -> Bool {
  every other: u32 {
    every at: Int {
      now.byte_at(other, at)
        == if other == file and 0 <= at < min(end, original.size) and original.written()[at] {
          source.byte_at(original.file, at)
        } else {
          was.byte_at(other, at)
        }
    }
  }
}

// Reads an outline's bytes from its own disk, and stores them in a file that has runs for them.
// Returns how many blocks they took.
simd fn fill(
  edit disk: Disk,
  layout: Layout,
  file: u32,
  original: Outline,
  edit source: Disk,
) -> Int {
  spec before = table_of(old disk, layout)
  spec from = table_of(old source, original.layout)
  proved require fits(disk, layout) and fits(source, original.layout)
  proved require before.is_sound() and has_runs_for(before, file, original.written())
  claim fits(disk, layout) and has_same_links(table_of(disk, layout), before)
  claim has_copied(table_of(disk, layout), before, file, original, from, original.size)
  claim fits(source, original.layout) and source.image() == (old source).image()
  claim source.transfers.writes == old source.transfers.writes

  var buffer = List<u8>(), at = 0, blocks = 0
  while original.range_from(at) is some(range) {
    invariant has_copied(table_of(disk, layout), before, file, original, from, at)

    at = range.offset
    while at < range.end() {
      size = min(range.end() - at, chunk_size - at % chunk_size)
      load_chunk(edit source, original, at, size, edit buffer)
      proof chunk_has_runs(table_of(disk, layout), before, file, original.written(), at, size)
      blocks += store_chunk(edit disk, layout, file, at, buffer)
      at += size
    }
  }

  blocks
}

inline fn load_chunk(
  edit source: Disk,
  original: Outline,
  offset: Int,
  size: Size,
  edit buffer: List<u8>,
) {
  proved require fits(source, original.layout) and 0 <= offset <= Int.max_value() - size
  spec wanted = table_of(old source, original.layout).bytes_at(original.file, offset, size)
  claim buffer == wanted and source.image() == (old source).image()

  buffer.clear()
  reading.stream(edit source, original.layout, original.file, offset, size, (at, bytes) => {
    invariant 0 <= at <= size and buffer == wanted[..at]

    buffer.extend(bytes)
  })
}

inline fn store_chunk(edit disk: Disk, layout: Layout, file: u32, offset: Int, bytes: [u8]) -> Int {
  spec before = table_of(old disk, layout)
  proved require fits(disk, layout) and before.is_sound()
  proved require bytes.size > 0 and 0 <= offset <= Int.max_value() - bytes.size
  proved require has_runs_of_range(before, file, offset, bytes.size)
  claim fits(disk, layout) and has_same_links(table_of(disk, layout), before)
  claim writing.has_written(table_of(disk, layout), before, file, offset, bytes)

  key = RunKey { file, run: layout.run_at(offset) }

  // So the panic below can't happen.
  prove before.find(key) is not none
  first =
    slots.find(edit disk, layout, key) else panic("a run has lost the slot that it was just given")
  writing.store(edit disk, layout, first, offset, bytes)
}
