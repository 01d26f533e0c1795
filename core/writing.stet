// Writes a range of a file's bytes. Every run gets its slot before any byte is stored, so that a
// failure has only slots to give back.
import ./block_masks { Span }
import ./contents { data_bytes, differ_only_in, fits, table_of, visible }
import ./disk { Disk }
import ./files { File, has_relinked, have_same_link, keeps_run }
import ./freeing
import ./layout { Layout, Slot }
import ./memory
import ./moves
import ./slots { Found }
import ./table { Run, Table }
import ./table_block { Entry, RunKey }

part proofs/writing

// Whether a table is another one with some of a range of runs added, which all read as zeros. The
// file's other runs may have new links.
pub spec fn has_added_blanks(now: Table, was: Table, file: u32, first: u64, last: u64) -> Bool {
  now.is_sound() and every key: RunKey {
    keeps_run(now, was, key, file)
      or key.file == file
        and first <= key.run <= last
        and was.run(key) is none
        and now.run(key) is some(run)
        and run.is_blank()
  }
}

// Whether a file has every run from `first` to `last`.
pub spec fn has_runs(table: Table, file: u32, first: u64, last: u64) -> Bool {
  every key: RunKey {
    key.file != file or not (first <= key.run <= last) or table.run(key) is not none
  }
}

// How many runs a file lacks, from `first` up to but not including `end`.
pub spec fn count_lacking(table: Table, file: u32, first: u64, end: u64) -> Int {
  decreases end
  claim 0 <= result <= max(end - first, 0)

  if end <= first { return 0 }
  count_lacking(table, file, first, end - 1) + Int(table.run(RunKey { file, run: end - 1 }) is none)
}

// Gives a file a slot for each run from `first` to `last` that it lacks, and returns the first run.
// If one can't be had, it gives back those that it took, and returns none.
pub inline fn reserve(
  edit disk: Disk,
  layout: Layout,
  edit file: File,
  first: u64,
  last: u64,
  free_runs: Int,
) -> Found? {
  spec before = table_of(old disk, layout)
  spec key = (old file).key(first)
  proved require fits(disk, layout) and before.is_sound() and file.is_chained(before)
  proved require first <= last <= Int.max_value() and free_runs == before.free_count()
  claim fits(disk, layout)
  claim if result is some(found) {
    slots.is_in(found, table_of(disk, layout), table_of(disk, layout).find(key))
      and has_runs(table_of(disk, layout), file.number, first, last)
      and has_reserved(file, old file, table_of(disk, layout), before, first, last)
  }

  // A failure leaves the same runs, with the same bytes, and as many slots free.
  claim if result is none { has_given_back(old file, table_of(disk, layout), before) }

  // It only fails for a run that the file lacks, and for a single run only if no moves make room.
  claim if result is none { not has_runs(before, file.number, first, last) }
  claim if result is none and first == last { not moves.has_room(before, key) }

  // If too few slots are free, it only looks.
  spec lacking = count_lacking(before, old file.number, first, last + 1)
  claim if lacking > free_runs {
    result is none
      and disk.image() == (old disk).image()
      and disk.transfers.reads <= old disk.transfers.reads + 2 * (last + 1 - first)
  }

  // The first run goes last, since adding a run may move any other.
  kept = file.runs
  var found: Found? = none
  for run in reverse first..last + 1 {
    invariant fits(disk, layout)
      and has_reserved(file, old file, table_of(disk, layout), before, first, last)
    invariant has_runs(table_of(disk, layout), file.number, run, last)
    invariant if run == last + 1 {
      disk.image() == (old disk).image()
    } else {
      found is not none
        and slots.is_in(found, table_of(disk, layout), table_of(disk, layout).find(file.key(run)))
    }

    // Until it takes a slot it has only looked, and it only takes one if there are enough.
    invariant if file.runs == kept {
      disk.image() == (old disk).image()
        and disk.transfers.reads <= old disk.transfers.reads + 2 * (last + 1 - run)
        and count_lacking(before, file.number, first, run) == lacking
    } else {
      lacking <= free_runs
    }

    found = slots.find(edit disk, layout, RunKey { file: file.number, run })

    // Before it takes its first slot, a write checks that enough are free. Otherwise it would fill
    // the table in vain, by ever longer searches, and leave other runs in their second homes.
    if found is none
        and (file.runs > kept or has_slots(edit disk, layout, file.number, first, run, free_runs)) {
      found = file.add_run(edit disk, layout, run)
    }

    if found is none {
      proof moves.full_table_has_no_room(before, key)
      freeing.free_all_but_oldest(edit disk, layout, edit file, kept)
      proof slots_are_given_back(file, old file, table_of(disk, layout), before)
      return none
    }
  }

  found
}

// Whether enough slots are free for a file's run `last`, which it lacks, and for those that it
// lacks from `first` on. It looks runs up only until the answer is certain.
fn has_slots(
  edit disk: Disk,
  layout: Layout,
  file: u32,
  first: u64,
  last: u64,
  free_runs: Int,
) -> Bool {
  spec before = table_of(old disk, layout)
  proved require fits(disk, layout) and first <= last <= Int.max_value()
  claim result == (count_lacking(before, file, first, last) < free_runs)
  claim disk.image() == (old disk).image()
  claim disk.transfers.reads <= old disk.transfers.reads + 2 * (last - first)

  var spare = free_runs, run = last
  while 0 < spare <= run - first {
    invariant spare - count_lacking(before, file, first, run)
      == free_runs - count_lacking(before, file, first, last)

    run -= 1
    if slots.find(edit disk, layout, RunKey { file, run }) is none { spare -= 1 }
  }

  spare > 0
}

// Whether a file has gained only blank runs in a range, each of which took one free slot.
pub spec fn has_reserved(
  file: File,
  old_file: File,
  now: Table,
  was: Table,
  first: u64,
  last: u64,
) -> Bool {
  file.is_chained(now)
    and old_file.chain.is_prefix_of(file.chain)
    and has_added_blanks(now, was, file.number, first, last)
    and now.free_count() == was.free_count() - (file.runs - old_file.runs)
}

// Whether a file has just the runs that it had, and nothing has changed but its newest run's back
// link.
pub spec fn has_given_back(file: File, now: Table, was: Table) -> Bool {
  file.is_chained(now) and has_relinked(now, was, file.number)
}

// Whether a table is another one with some bytes written to a file.
pub spec fn has_written(now: Table, was: Table, file: u32, offset: Int, bytes: [u8]) -> Bool {
  every other: u32 {
    every at: Int {
      now.byte_at(other, at)
        == if other == file and offset <= at < offset + bytes.size {
          bytes[at - offset]
        } else {
          was.byte_at(other, at)
        }
    }
  }
}

// Whether two tables have the same runs on the same chains, whatever their bytes are.
pub spec fn has_same_links(now: Table, was: Table) -> Bool {
  now.is_sound()
    and now.free_count() == was.free_count()
    and every key: RunKey { have_same_link(now.run(key), was.run(key)) }
}

// Stores bytes in runs that the file has, the first of which is given. Returns how many blocks were
// written for the first time.
pub inline fn store(
  edit disk: Disk,
  layout: Layout,
  first: Found,
  offset: Int,
  bytes: [u8],
) -> Int {
  spec before = table_of(old disk, layout)
  spec key = first.entry.key
  proved require fits(disk, layout)
    and before.is_sound()
    and slots.is_in(first, before, before.find(key))
  proved require bytes.size > 0
    and 0 <= offset <= Int.max_value() - bytes.size
    and key.run == offset / layout.run_size
  proved require has_runs(
    before,
    key.file,
    key.run,
    u64((offset + bytes.size - 1) / layout.run_size),
  )
  claim fits(disk, layout) and has_same_links(table_of(disk, layout), before)
  claim has_written(table_of(disk, layout), before, key.file, offset, bytes)

  var found = first, done = 0, blocks = 0
  while done < bytes.size {
    invariant done > 0 or disk.image() == (old disk).image() and found == first
    invariant has_same_links(table_of(disk, layout), before)

    // The pieces so far are stored, and no other byte of any file has changed.
    invariant has_written(table_of(disk, layout), before, key.file, offset, bytes[..done])

    piece = layout.piece_at(offset + done, bytes.size - done)
    if done > 0 {
      // So the panic below can't happen.
      prove table_of(disk, layout).find(RunKey { file: key.file, run: piece.run }) is not none
      found = slots.find(edit disk, layout, RunKey { file: first.entry.key.file, run: piece.run })
        else panic("a run has lost the slot that it was just given")
    }

    blocks += store_piece(
      edit disk,
      layout,
      found,
      piece.at,
      bytes[done..done + piece.size],
      proof_only(offset + done),
    )
    done += piece.size
  }

  blocks
}

// Stores the bytes that go in one run. They're at `offset` in its file.
inline fn store_piece(
  edit disk: Disk,
  layout: Layout,
  run: Found,
  at: Size,
  bytes: [u8],
  offset: ProofOnly<Int>,
) -> Size {
  spec before = table_of(old disk, layout)
  spec key = run.entry.key
  proved require fits(disk, layout)
    and before.is_sound()
    and slots.is_in(run, before, before.find(key))
  proved require 0 <= offset <= Int.max_value() - bytes.size
  proved require key.run == offset / layout.run_size and at == offset % layout.run_size
  claim fits(disk, layout) and has_same_links(table_of(disk, layout), before)
  claim has_written(table_of(disk, layout), before, key.file, offset, bytes)

  added = store_in_slot(edit disk, layout, run, at, bytes)
  proof if table_of(disk, layout).at(run.slot) is some(now) {
    table.putting(before, run.slot, now)
    run_is_written(table_of(disk, layout), before, key, offset, bytes)
  }

  added
}

// Stores bytes from byte `at` of a slot's data, and marks their blocks in its entry. Returns how
// many of those were written for the first time.
pub inline fn store_in_slot(
  edit disk: Disk,
  layout: Layout,
  run: Found,
  at: Size,
  bytes: [u8],
) -> Size {
  require bytes.size > 0, at + bytes.size <= layout.run_size
  proved require fits(disk, layout) and slots.is_in(run, table_of(disk, layout), run.slot)
  spec before = table_of(old disk, layout)

  // Only these bytes of this run change. The rest of a new block still reads as zeros.
  claim fits(disk, layout)
    and before.at(run.slot) is some(was)
    and table_of(disk, layout).at(run.slot) is some(now)
    and table_of(disk, layout) == before.replacing(run.slot, now)
    and now.is_rewrite_of(was, at, bytes)
    and if table.is_mask(was.entry.written, layout) { table.is_mask(now.entry.written, layout) }

  proof contents.run_has_bytes(disk, layout, run.slot)
  span = block_masks.span_of(layout, at, bytes.size)
  written = run.entry.written
  write_span(edit disk, layout, run.slot, written, span, bytes)
  spec stored = disk.image()
  proof contents.data_is_private(stored, (old disk).image(), layout, run.slot)

  added = span.mask() & ~written
  if added != 0 {
    proof contents.block_has_slots(disk, layout, run.slot.block)
    edit block = disk.write(layout.table_start + run.slot.block)
    table_block.set_written(edit block, run.slot.index, written | added)
    proof contents.entry_is_private(disk.image(), stored, layout, run.slot)
  }

  prove written | added == written | span.mask() by bits
  prove if added == 0 { written == written | span.mask() } by bits
  prove data_bytes(disk.image(), layout, run.slot) == data_bytes(stored, layout, run.slot)
  proof contents.slot_has_run(disk.image(), layout, run.slot)
  proof contents.slot_has_run((old disk).image(), layout, run.slot)
  prove contents.held_in(disk.image(), layout, run.slot) is some(held)
    and held.entry == Entry { ..run.entry, written: written | span.mask() }
  proof contents.one_slot_changed(disk.image(), (old disk).image(), layout, run.slot)
  added.count_ones()
}

// Writes the blocks of a span, in a run whose `written` blocks have to keep their other bytes.
inline fn write_span(
  edit disk: Disk,
  layout: Layout,
  slot: Slot,
  written: u32,
  span: Span,
  bytes: [u8],
) {
  proved require fits(disk, layout) and layout.has(slot) and span.covers(bytes.size, layout)
  spec at = span.first * layout.options.block_size + span.skipped
  claim fits(disk, layout)
  claim differ_only_in(
    disk.image(),
    (old disk).image(),
    contents.data_start(layout, slot),
    layout.run_size,
  )
  claim table.is_overwritten(
    visible(data_bytes(disk.image(), layout, slot), layout, written | span.mask()),
    visible(data_bytes((old disk).image(), layout, slot), layout, written),
    at,
    bytes,
  )

  proof contents.slot_is_on_disk(layout, slot)
  start = layout.run_start(slot) + span.first
  end = span.skipped + bytes.size

  // The blocks at the two ends may be only partly covered. The rest of such a block keeps its old
  // bytes if it has been written, which takes a read, and is cleared if it hasn't.
  keeps_head = span.skipped > 0 and block_masks.is_written(written, span.first)
  keeps_tail = end < span.count * layout.options.block_size
    and block_masks.is_written(written, span.first + span.count - 1)
  if keeps_head or keeps_tail { _ = disk.read(start, span.count) }

  edit blocks = disk.write(start, span.count)
  if span.skipped > 0 and not keeps_head { blocks[..span.skipped].fill(0) }
  memory.copy_bytes(edit blocks[span.skipped..end], bytes)
  if end < blocks.size and not keeps_tail { blocks[end..].fill(0) }

  proof span_is_stored(
    data_bytes(disk.image(), layout, slot),
    data_bytes((old disk).image(), layout, slot),
    layout,
    written,
    span,
    bytes,
  )
}
