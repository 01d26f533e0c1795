// Copies a file to another disk. As in a write, every run gets its slot before any byte is stored,
// so that a failure has only slots to give back.
import ./contents { fits, table_of }
import ./disk { Disk }
import ./files { File }
import ./freeing
import ./layout { Layout, max_block_size }
import ./outline { Outline, count_touched, count_touched_below, touches }
import ./reading
import ./slots
import ./table { Table }
import ./table_block { RunKey }
import ./writing { has_reserved, has_same_links }

part proofs/copying

// Bytes are copied this many at a time. No block of either disk is then split between two chunks.
const chunk_size = max_block_size

// Whether a file has just the runs that some written bytes would be in.
pub spec fn has_runs_for(table: Table, file: u32, written: [Bool]) -> Bool {
  every key: RunKey {
    key.file != file
      or (table.run(key) is not none) == touches(written, table.layout.run_size, key.run)
  }
}

// Gives a new file a slot for each run that an outline's bytes would be in, from the first to the
// last. If one can't be had, it gives back those that it took, and returns false.
pub fn reserve(edit disk: Disk, layout: Layout, edit file: File, original: Outline) -> Bool {
  spec before = table_of(old disk, layout)
  spec written = original.written()
  proved require fits(disk, layout) and before.is_sound()
  proved require file.is_chained(before) and file.runs == 0
  claim fits(disk, layout) and file.number == old file.number
  claim if result {
    has_reserved(file, old file, table_of(disk, layout), before, 0, u64.max_value())
      and has_runs_for(table_of(disk, layout), file.number, written)
      and file.runs == count_touched(written, layout.run_size)
  } else {
    writing.has_given_back(old file, table_of(disk, layout), before)
  }

  var next: u64 = 0
  while original.runs_from(next, layout) is some((first, end)) {
    invariant fits(disk, layout)
      and has_reserved(file, old file, table_of(disk, layout), before, 0, u64.max_value())
    invariant has_runs_below(table_of(disk, layout), file.number, written, next)
    invariant file.runs == count_touched_below(written, layout.run_size, next)

    proof outline.counting_a_stretch(written, layout.run_size, next, first, end)
    for run in first..end {
      invariant has_runs_below(table_of(disk, layout), file.number, written, run)
      invariant file.runs == count_touched_below(written, layout.run_size, next) + run - first

      if file.add_run(edit disk, layout, run) is none {
        freeing.free_all_but_oldest(edit disk, layout, edit file, 0)
        proof writing.slots_are_given_back(file, old file, table_of(disk, layout), before)
        return false
      }
    }

    next = end
  }

  proof outline.counting_the_rest(written, layout.run_size, next)
  true
}

// Whether a table is another one with an original's written bytes, below `end`, put in a file.
pub spec fn has_copied(
  now: Table,
  was: Table,
  file: u32,
  original: Outline,
  source: Table,
  end: Int,
) -> Bool {
  every other: u32 {
    every at: Int {
      now.byte_at(other, at)
        == if other == file and 0 <= at < min(end, original.size) and original.written()[at] {
          source.byte_at(original.file, at)
        } else {
          was.byte_at(other, at)
        }
    }
  }
}

// Reads an outline's bytes from its own disk, and stores them in a file that has runs for them.
// Returns how many blocks they took.
pub simd fn fill(
  edit disk: Disk,
  layout: Layout,
  file: u32,
  original: Outline,
  edit source: Disk,
) -> Int {
  spec before = table_of(old disk, layout)
  spec from = table_of(old source, original.layout)
  proved require fits(disk, layout) and fits(source, original.layout)
  proved require before.is_sound() and has_runs_for(before, file, original.written())
  claim fits(disk, layout) and has_same_links(table_of(disk, layout), before)
  claim has_copied(table_of(disk, layout), before, file, original, from, original.size)
  claim fits(source, original.layout) and source.image() == (old source).image()
  claim source.transfers.writes == old source.transfers.writes

  var buffer = List<u8>(), at = 0, blocks = 0
  while original.range_from(at) is some(range) {
    invariant has_copied(table_of(disk, layout), before, file, original, from, at)

    at = range.offset
    while at < range.end() {
      size = min(range.end() - at, chunk_size - at % chunk_size)
      load_chunk(edit source, original, at, size, edit buffer)
      proof chunk_has_runs(table_of(disk, layout), before, file, original.written(), at, size)
      blocks += store_chunk(edit disk, layout, file, at, buffer)
      at += size
    }
  }

  blocks
}

inline fn load_chunk(
  edit source: Disk,
  original: Outline,
  offset: Int,
  size: Size,
  edit buffer: List<u8>,
) {
  proved require fits(source, original.layout) and 0 <= offset <= Int.max_value() - size
  spec wanted = table_of(old source, original.layout).bytes_at(original.file, offset, size)
  claim buffer == wanted and source.image() == (old source).image()

  buffer.clear()
  reading.stream(edit source, original.layout, original.file, offset, size, (at, bytes) => {
    invariant 0 <= at <= size and buffer == wanted[..at]

    buffer.extend(bytes)
  })
}

inline fn store_chunk(edit disk: Disk, layout: Layout, file: u32, offset: Int, bytes: [u8]) -> Int {
  spec before = table_of(old disk, layout)
  proved require fits(disk, layout) and before.is_sound()
  proved require bytes.size > 0 and 0 <= offset <= Int.max_value() - bytes.size
  proved require has_runs_of_range(before, file, offset, bytes.size)
  claim fits(disk, layout) and has_same_links(table_of(disk, layout), before)
  claim writing.has_written(table_of(disk, layout), before, file, offset, bytes)

  key = RunKey { file, run: layout.run_at(offset) }

  // So the panic below can't happen.
  prove before.find(key) is not none
  first =
    slots.find(edit disk, layout, key) else panic("a run has lost the slot that it was just given")
  writing.store(edit disk, layout, first, offset, bytes)
}
