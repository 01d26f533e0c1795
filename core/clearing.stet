// Clears a range of a file's bytes. Only the runs at the range's two ends can keep any of theirs,
// so those are looked up. The runs between them are freed unread.
import ./contents { fits, table_of }
import ./disk { Disk }
import ./files { File, have_same_blocks, have_same_link }
import ./freeing
import ./layout { Layout }
import ./runs
import ./slots
import ./table { Run, Table }
import ./table_block { RunKey }

part proofs/clearing

// Whether a table is another one with a range of a file cleared.
pub spec fn has_cleared(now: Table, was: Table, file: u32, offset: Int, end: Int) -> Bool {
  run_size = was.layout.run_size
  now.layout == was.layout and every key: RunKey {
    if key.file != file {
      now.run(key) == was.run(key)
    } else if offset / run_size <= key.run <= (end - 1) / run_size {
      is_cleared_in(now.run(key), was.run(key), key.run, offset, end, was.layout)
        and (now.run(key) is none or was.run(key) is not none and now.run(key)?.entry.written != 0)
    } else {
      have_same_blocks(now.run(key), was.run(key))
    }
  }
}

// Whether one of a file's runs has had its part of that range cleared.
spec fn is_cleared_in(
  now: Run?,
  was: Run?,
  run: Int,
  offset: Int,
  end: Int,
  layout: Layout,
) -> Bool {
  opaque

  start = run * layout.run_size
  table.is_cleared(now, was, max(offset - start, 0), min(end - start, layout.run_size), layout)
}

// Whether the range reads as zeros, and every other byte of every file as it did.
pub spec fn has_zeroed(now: Table, was: Table, file: u32, offset: Int, end: Int) -> Bool {
  every other: u32 {
    every at: Int {
      now.byte_at(other, at)
        == if other == file and offset <= at < end { 0 } else { was.byte_at(other, at) }
    }
  }
}

// Whether the file has the written blocks that it had, but for those that have been emptied.
pub spec fn has_made_holes(now: Table, was: Table, file: u32, offset: Int, end: Int) -> Bool {
  every at: Int {
    now.is_written(file, at)
      == (was.is_written(file, at) and not is_emptied(now, file, at, offset, end))
  }
}

// Whether a byte's block is one that the range touches, and holds only zeros.
spec fn is_emptied(now: Table, file: u32, at: Int, offset: Int, end: Int) -> Bool {
  block_size = now.layout.options.block_size
  offset / block_size <= at / block_size <= (end - 1) / block_size
    and now.is_in_zero_block(file, at)
}

// Clears the bytes from `offset` up to but not including `end`.
pub fn clear(edit disk: Disk, layout: Layout, edit file: File, offset: Int, end: Int) {
  require 0 <= offset < end
  spec before = table_of(old disk, layout)
  proved require fits(disk, layout) and before.is_sound() and file.is_chained(before)
  claim fits(disk, layout)
    and table_of(disk, layout).is_sound()
    and file.is_chained(table_of(disk, layout))
  claim file.number == old file.number and file.size == old file.size
  claim has_cleared(table_of(disk, layout), before, file.number, offset, end)

  claim table_of(disk, layout).free_count() == before.free_count() + old file.runs - file.runs
  claim file.runs < old file.runs
    or file.runs == old file.runs and file.newest_run == old file.newest_run
  claim disk.transfers.reads <= old disk.transfers.reads + 2 * old file.runs + 8
    and disk.transfers.writes <= old disk.transfers.writes + 3 * (old file.runs - file.runs) + 6

  spec touched = (end - 1) / layout.run_size - offset / layout.run_size + 1
  claim disk.transfers.reads <= old disk.transfers.reads + 8 * touched + 4 * min(touched, 2)
    and disk.transfers.writes <= old disk.transfers.writes + 3 * touched + 3 * min(touched, 2)
  claim if file.runs == old file.runs and offset / layout.run_size == (end - 1) / layout.run_size {
    disk.transfers.reads <= old disk.transfers.reads + 4
      and disk.transfers.writes <= old disk.transfers.writes + 3
  }

  (first, last) = (layout.run_at(offset), layout.run_at(end - 1))
  empties_first = clear_in_run(edit disk, layout, edit file, first, offset, end)
  empties_last = if last == first {
    empties_first
  } else {
    clear_in_run(edit disk, layout, edit file, last, offset, end)
  }

  from = if empties_first { first } else { first + 1 }
  to = if empties_last { last + 1 } else { last }
  spec trimmed = table_of(disk, layout)
  if from < to { freeing.free_range(edit disk, layout, edit file, from, to) }
  proof range_is_cleared(
    table_of(disk, layout),
    trimmed,
    before,
    file.number,
    offset,
    end,
    empties_first,
    empties_last,
  )
}

// Whether a run at an end of the range has been cleared, and could now be freed if it's empty.
spec fn is_trimmed(
  now: Run?,
  was: Run?,
  is_empty: Bool,
  run: Int,
  offset: Int,
  end: Int,
  layout: Layout,
) -> Bool {
  have_same_link(now, was)
    and is_empty == (now?.entry.written == 0)
    and is_cleared_in(if is_empty { none } else { now }, was, run, offset, end, layout)
}

// Clears the part of the range that's in one run. Returns whether the file has that run, and it's
// left with no written block.
fn clear_in_run(
  edit disk: Disk,
  layout: Layout,
  edit file: File,
  run: u64,
  offset: Int,
  end: Int,
) -> Bool {
  spec before = table_of(old disk, layout)
  spec key = (old file).key(run)
  proved require fits(disk, layout) and before.is_sound() and file.is_chained(before)
  proved require 0 <= offset < end
    and offset / layout.run_size <= run <= (end - 1) / layout.run_size
  claim fits(disk, layout) and file.is_chained(table_of(disk, layout))
  claim identical(file, File { ..old file, blocks: file.blocks })
  claim table_of(disk, layout).is_update(before, key, table_of(disk, layout).run(key))
  claim is_trimmed(
    table_of(disk, layout).run(key),
    before.run(key),
    result,
    run,
    offset,
    end,
    layout,
  )
  claim disk.transfers.reads <= old disk.transfers.reads + 4
    and disk.transfers.writes <= old disk.transfers.writes + 3

  found = slots.find(edit disk, layout, RunKey { file: file.number, run }) else {
    proof missing_run_is_cleared(run, offset, end, layout)
    return false
  }

  // Sizes are compared, and not ends, since the last run may end past the largest Int.
  start = Int(run) * layout.run_size
  (from, to) = (max(offset - start, 0), min(end - start, layout.run_size))
  written = runs.clear(edit disk, layout, found, from, to - from)
  file.blocks -= found.entry.written.count_ones() - written.count_ones()
  proof if written == 0 {
    empty_run_can_go(disk, layout, key, before.run(key), from, to)
  }

  proof files.chain_is_kept(file, table_of(disk, layout), before)
  written == 0
}
