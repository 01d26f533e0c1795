// Copies a file to another disk. As in a write, every run gets its slot before any byte is stored,
// so that a failure has only slots to give back.
import ./contents { fits, table_of }
import ./disk { Disk }
import ./files { File }
import ./layout { Layout, max_block_size }
import ./outline { Outline }
import ./reading
import ./slots
import ./table_block { RunKey }
import ./writing

// Bytes are copied this many at a time. No block of either disk is then split between two chunks.
const chunk_size = max_block_size

// Gives a new file a slot for each run that an outline's bytes would be in, from the first to the
// last. If one can't be had, it gives back those that it took, and returns false.
pub fn reserve(edit disk: Disk, layout: Layout, edit file: File, original: Outline) -> Bool {
  var next: u64 = 0
  while original.runs_from(next, layout) is some((first, end)) {
    for run in first..end {
      if file.add_run(edit disk, layout, run) is none {
        file.drop_runs(edit disk, layout, 0)
        return false
      }
    }

    next = end
  }

  true
}

// Reads an outline's bytes from its own disk, and stores them in a file that has runs for them.
// Returns how many blocks they took.
pub simd fn fill(
  edit disk: Disk,
  layout: Layout,
  file: u32,
  original: Outline,
  edit source: Disk,
) -> Int {
  var buffer = List<u8>(), at = 0, blocks = 0
  while original.range_from(at) is some(range) {
    at = range.offset
    while at < range.end() {
      size = min(range.end() - at, chunk_size - at % chunk_size)
      buffer.clear()
      reading.stream(edit source, original.layout, original.file, at, size, (_, bytes) => {
        buffer.extend(bytes)
      })

      first = slots.find(edit disk, layout, RunKey { file, run: layout.run_at(at) })
        else panic("a run has lost the slot that it was just given")
      blocks += writing.store(edit disk, layout, first, at, buffer)
      at += size
    }
  }

  blocks
}
