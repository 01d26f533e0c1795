// Clears a range of a file's bytes. Only the runs at the range's two ends can keep any of theirs,
// so those are looked up. The runs between them are freed unread.
import ./block_masks
import ./contents { data_bytes, differ_only_in, fits, table_of, visible }
import ./disk { Disk }
import ./files { File, have_same_blocks, have_same_link }
import ./freeing
import ./layout { Layout, Slot }
import ./slots { Found }
import ./table { Run, Table }
import ./table_block { Entry, RunKey }

part proofs/clearing

// Whether a table is another one with a range of a file cleared.
pub spec fn has_cleared(now: Table, was: Table, file: u32, offset: Int, end: Int) -> Bool {
  run_size = was.layout.run_size
  now.layout == was.layout and every key: RunKey {
    if key.file != file {
      now.run(key) == was.run(key)
    } else if offset / run_size <= key.run <= (end - 1) / run_size {
      is_cleared_in(now.run(key), was.run(key), key.run, offset, end, was.layout)
        and (now.run(key) is none or was.run(key) is not none and now.run(key)?.entry.written != 0)
    } else {
      have_same_blocks(now.run(key), was.run(key))
    }
  }
}

// Whether one of a file's runs has had its part of that range cleared.
spec fn is_cleared_in(
  now: Run?,
  was: Run?,
  run: Int,
  offset: Int,
  end: Int,
  layout: Layout,
) -> Bool {
  opaque

  start = run * layout.run_size
  table.is_cleared(now, was, max(offset - start, 0), min(end - start, layout.run_size), layout)
}

// Whether the range reads as zeros, and every other byte of every file as it did.
pub spec fn has_zeroed(now: Table, was: Table, file: u32, offset: Int, end: Int) -> Bool {
  every other: u32 {
    every at: Int {
      now.byte_at(other, at)
        == if other == file and offset <= at < end { 0 } else { was.byte_at(other, at) }
    }
  }
}

// Whether the file has the written blocks that it had, but for those that have been emptied.
pub spec fn has_made_holes(now: Table, was: Table, file: u32, offset: Int, end: Int) -> Bool {
  every at: Int {
    now.is_written(file, at)
      == (was.is_written(file, at) and not is_emptied(now, file, at, offset, end))
  }
}

// Whether a byte's block is one that the range touches, and holds only zeros.
spec fn is_emptied(now: Table, file: u32, at: Int, offset: Int, end: Int) -> Bool {
  block_size = now.layout.options.block_size
  offset / block_size <= at / block_size <= (end - 1) / block_size
    and now.is_in_zero_block(file, at)
}

// Clears the bytes from `offset` up to but not including `end`.
pub fn clear(edit disk: Disk, layout: Layout, edit file: File, offset: Int, end: Int) {
  require 0 <= offset < end
  spec before = table_of(old disk, layout)
  proved require fits(disk, layout) and before.is_sound() and file.is_chained(before)
  claim fits(disk, layout)
    and table_of(disk, layout).is_sound()
    and file.is_chained(table_of(disk, layout))
  claim file.number == old file.number and file.size == old file.size
  claim has_cleared(table_of(disk, layout), before, file.number, offset, end)

  claim table_of(disk, layout).free_count() == before.free_count() + old file.runs - file.runs
  claim file.runs < old file.runs
    or file.runs == old file.runs and file.newest_run == old file.newest_run

  // These are the rows of the README's table, less the write that saves the file's record, which
  // is only needed if a run is freed.
  spec touched = (end - 1) / layout.run_size - offset / layout.run_size + 1
  spec held = old file.runs
  claim if touched == 1 and file.runs == held { disk.took_at_most(old disk, reads: 4, writes: 3) }
  claim if touched == 1 and file.runs < held { disk.took_at_most(old disk, reads: 12, writes: 6) }
  claim disk.took_at_most(
    old disk,
    reads: min(8 * touched, 2 * held) + 8,
    writes: 3 * (held - file.runs) + 6,
  )

  // This counts free slots and not the file's runs. In that short form, every check of a program
  // that imports the package spends seconds trying to prove it.
  claim table_of(disk, layout).free_count() <= before.free_count() + touched

  (first, last) = (layout.run_at(offset), layout.run_at(end - 1))
  empties_first = clear_in_run(edit disk, layout, edit file, first, offset, end)
  empties_last = if last == first {
    empties_first
  } else {
    clear_in_run(edit disk, layout, edit file, last, offset, end)
  }

  from = if empties_first { first } else { first + 1 }
  to = if empties_last { last + 1 } else { last }
  spec trimmed = table_of(disk, layout)
  if from < to { freeing.free_range(edit disk, layout, edit file, from, to) }
  proof range_is_cleared(
    table_of(disk, layout),
    trimmed,
    before,
    file.number,
    offset,
    end,
    empties_first,
    empties_last,
  )
}

// Whether a run at an end of the range has been cleared, and could now be freed if it's empty.
spec fn is_trimmed(
  now: Run?,
  was: Run?,
  is_empty: Bool,
  run: Int,
  offset: Int,
  end: Int,
  layout: Layout,
) -> Bool {
  have_same_link(now, was)
    and is_empty == (now?.entry.written == 0)
    and is_cleared_in(if is_empty { none } else { now }, was, run, offset, end, layout)
}

// Clears the part of the range that's in one run. Returns whether the file has that run, and it's
// left with no written block.
fn clear_in_run(
  edit disk: Disk,
  layout: Layout,
  edit file: File,
  run: u64,
  offset: Int,
  end: Int,
) -> Bool {
  spec before = table_of(old disk, layout)
  spec key = (old file).key(run)
  proved require fits(disk, layout) and before.is_sound() and file.is_chained(before)
  proved require 0 <= offset < end
    and offset / layout.run_size <= run <= (end - 1) / layout.run_size
  claim fits(disk, layout) and file.is_chained(table_of(disk, layout))
  claim identical(file, File { ..old file, blocks: file.blocks })
  claim table_of(disk, layout).is_update(before, key, table_of(disk, layout).run(key))
  claim is_trimmed(
    table_of(disk, layout).run(key),
    before.run(key),
    result,
    run,
    offset,
    end,
    layout,
  )
  claim disk.transfers.reads <= old disk.transfers.reads + 4
    and disk.transfers.writes <= old disk.transfers.writes + 3

  found = slots.find(edit disk, layout, RunKey { file: file.number, run }) else {
    proof missing_run_is_cleared(run, offset, end, layout)
    return false
  }

  // Sizes are compared, and not ends, since the last run may end past the largest Int.
  start = Int(run) * layout.run_size
  (from, to) = (max(offset - start, 0), min(end - start, layout.run_size))
  written = clear_in_slot(edit disk, layout, found, from, to - from)
  file.blocks -= found.entry.written.count_ones() - written.count_ones()
  proof if written == 0 {
    empty_run_can_go(disk, layout, key, before.run(key), from, to)
  }

  proof files.chain_is_kept(file, table_of(disk, layout), before)
  written == 0
}

// Makes a range of a slot's data read as zeros, and a hole of each block that it touches and leaves
// with only zeros. Returns the mask of the blocks that are still written.
fn clear_in_slot(edit disk: Disk, layout: Layout, run: Found, at: Size, size: Size) -> u32 {
  require size > 0, at + size <= layout.run_size
  spec before = table_of(old disk, layout)
  spec key = run.entry.key
  proved require fits(disk, layout)
    and before.is_sound()
    and slots.is_in(run, before, before.find(key))

  // Only this run changes, and it keeps its slot and its link.
  claim fits(disk, layout)
    and table_of(disk, layout).run(key) is some(now)
    and table_of(disk, layout).is_update(before, key, now)
    and now.entry == Entry { ..run.entry, written: result }
    and table.is_cleared(now, before.run(key), at, at + size, layout)
  claim disk.transfers.reads <= old disk.transfers.reads + 2
    and disk.transfers.writes <= old disk.transfers.writes + 3

  proof table.run_is_found(before, run.slot)
  proof contents.slot_is_on_disk(layout, run.slot)
  written = clear_blocks(edit disk, layout, run.slot, run.entry.written, at, at + size)
  spec erased = table_of(disk, layout)
  spec data = data_bytes(disk.image(), layout, run.slot)
  proof contents.data_changed(disk.image(), (old disk).image(), layout, run.slot)
  proof contents.slot_has_run((old disk).image(), layout, run.slot)
  proof if erased.at(run.slot) is some(now) { table.putting(before, run.slot, now) }
  if written != run.entry.written {
    slots.update(edit disk, layout, Found { ..run, entry: Entry { ..run.entry, written } })
  }

  proof if table_of(disk, layout).run(key) is some(now) and before.run(key) is some(was) {
    run_is_cleared(
      now,
      was,
      data,
      data_bytes((old disk).image(), layout, run.slot),
      at,
      at + size,
      layout,
    )
  }

  written
}

// Whether a run's data and mask are as a clear leaves them, once it has done the blocks below
// `end`.
spec fn is_cleared_below(
  now: [u8],
  kept: u32,
  was: [u8],
  written: u32,
  from: Int,
  to: Int,
  end: Int,
  layout: Layout,
) -> Bool {
  block_size = layout.options.block_size
  now.size == was.size
    and (every at in 0..now.size {
      now[at]
        == if from <= at < to and at / block_size < end and has_bit32(kept, at / block_size) {
          0
        } else {
          was[at]
        }
    })
    and every block in 0..32 {
      has_bit32(kept, block)
        == (has_bit32(written, block)
          and (not (from / block_size <= block < end)
            or table.has_other_data(was, block, from, to, layout)))
    }
}

// Clears a range of a slot's data, and returns which of its `written` blocks have to be kept.
fn clear_blocks(
  edit disk: Disk,
  layout: Layout,
  slot: Slot,
  written: u32,
  from: Size,
  to: Size,
) -> u32 {
  proved require fits(disk, layout) and layout.has(slot) and from < to <= layout.run_size
  spec was = data_bytes((old disk).image(), layout, slot)
  spec start = contents.data_start(layout, slot)
  claim fits(disk, layout)
    and differ_only_in(disk.image(), (old disk).image(), start, layout.run_size)
  claim is_cleared_below(
    data_bytes(disk.image(), layout, slot),
    result,
    was,
    written,
    from,
    to,
    (to - 1) / layout.options.block_size + 1,
    layout,
  )
  claim disk.transfers.reads <= old disk.transfers.reads + 2
    and disk.transfers.writes <= old disk.transfers.writes + 2

  (first, end) = (layout.block_at(from), layout.block_at(to - 1) + 1)
  var kept = written
  for block in first..end {
    invariant is_cleared_below(
      data_bytes(disk.image(), layout, slot),
      kept,
      was,
      written,
      from,
      to,
      block,
      layout,
    )

    // Only the blocks at the two ends can be partly covered.
    invariant disk.transfers.reads
      <= old disk.transfers.reads + Int(block > first) + Int(block == end)
    invariant disk.transfers.writes
      <= old disk.transfers.writes + Int(block > first) + Int(block == end)

    spec data = data_bytes(disk.image(), layout, slot)
    prove table.has_other_data(data, block, from, to, layout)
      == table.has_other_data(was, block, from, to, layout)

    if block_masks.is_written(kept, block)
        and not erase_if_kept(edit disk, layout, slot, block, from, to) {
      kept = block_masks.without_block(kept, block)
    }
  }

  kept
}

// Returns whether a block has to be kept, for a byte that's outside a range of its run and isn't
// zero. Only then is its part of the range erased, since a hole's bytes are never seen.
fn erase_if_kept(
  edit disk: Disk,
  layout: Layout,
  slot: Slot,
  block: Size,
  from: Size,
  to: Size,
) -> Bool {
  spec was = data_bytes((old disk).image(), layout, slot)
  proved require fits(disk, layout) and layout.has(slot) and from < to <= layout.run_size
  proved require from / layout.options.block_size <= block <= (to - 1) / layout.options.block_size
  claim fits(disk, layout)
    and differ_only_in(
      disk.image(),
      (old disk).image(),
      contents.data_start(layout, slot),
      layout.run_size,
    )
  claim result == table.has_other_data(was, block, from, to, layout)
  claim every at in 0..layout.run_size {
    data_bytes(disk.image(), layout, slot)[at]
      == if result and from <= at < to and at / layout.options.block_size == block {
        0
      } else {
        was[at]
      }
  }

  spec is_end =
    block == from / layout.options.block_size or block == (to - 1) / layout.options.block_size
  claim disk.transfers.reads <= old disk.transfers.reads + Int(is_end)
    and disk.transfers.writes <= old disk.transfers.writes + Int(is_end)

  block_size = layout.options.block_size
  (head, tail) = (max(from - block * block_size, 0), min(to - block * block_size, block_size))
  proof other_data_is_at_the_ends(was, block, from, to, layout)
  if tail - head == block_size { return false }
  fetched = disk.read(layout.run_start(slot) + block)
  bytes = disk.bytes_of(fetched)
  prove bytes == was[block * block_size..][..block_size]
  if is_zeros(bytes[..head]) and is_zeros(bytes[tail..]) { return false }
  disk.write(layout.run_start(slot) + block)[head..tail].fill(0)
  true
}

fn is_zeros(bytes: [u8]) -> Bool { bytes.all(byte => byte == 0) }
