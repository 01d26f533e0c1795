// Clears a range of a file's bytes. Only the runs at the range's two ends can keep any of theirs,
// so those are looked up. The runs between them are found by the file's chain, and freed unread.
import ./disk { Disk }
import ./files { File }
import ./layout { Layout }
import ./runs
import ./slots
import ./table_block { RunKey }

// Clears the bytes from `offset` up to but not including `end`.
pub fn clear(edit disk: Disk, layout: Layout, edit file: File, offset: Int, end: Int) {
  require 0 <= offset < end

  (first, last) = (layout.run_at(offset), layout.run_at(end - 1))
  empties_first = clear_in_run(edit disk, layout, edit file, first, offset, end)
  empties_last = if last == first {
    empties_first
  } else {
    clear_in_run(edit disk, layout, edit file, last, offset, end)
  }

  // The chain isn't followed at all unless there may be a run to free.
  from = if empties_first { first } else { first + 1 }
  to = if empties_last { last + 1 } else { last }
  if from < to { file.drop_runs_in(edit disk, layout, from, to) }
}

// Clears the part of that range that's in one run. Returns whether the file has that run, and it's
// left with no written block.
fn clear_in_run(
  edit disk: Disk,
  layout: Layout,
  edit file: File,
  run: u64,
  offset: Int,
  end: Int,
) -> Bool {
  found = slots.find(edit disk, layout, RunKey { file: file.number, run }) else return false

  // Sizes are compared, and not ends, since the last run may end past the largest Int.
  start = Int(run) * layout.run_size
  (from, to) = (max(offset - start, 0), min(end - start, layout.run_size))
  written = runs.clear(edit disk, layout, found, from, to - from)
  file.blocks -= found.entry.written.count_ones() - written.count_ones()
  written == 0
}
