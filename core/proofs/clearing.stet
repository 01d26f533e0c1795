// Lemmas that take a cleared run from its blocks, a cleared range from its runs, and a file's bytes
// and holes from that.
part of clearing

proof fn missing_run_is_cleared(run: Int, offset: Int, end: Int, layout: Layout) {
  claim is_cleared_in(none, none, run, offset, end, layout)
}

// A run with no written block reads just as no run does.
proof fn empty_run_can_go(disk: Disk, layout: Layout, key: RunKey, was: Run?, from: Int, to: Int) {
  spec whole = table_of(disk, layout)

  require fits(disk, layout) and whole.run(key)?.entry.written == 0
  require table.is_cleared(whole.run(key), was, from, to, layout)

  claim table.is_cleared(none, was, from, to, layout)

  if whole.find(key) is some(slot) { contents.run_has_bytes(disk, layout, slot) }
}

// A run that's between the range's two ends keeps nothing.
proof fn inner_run_can_go(was: Run?, run: Int, offset: Int, end: Int, layout: Layout) {
  require 0 <= offset < end and offset / layout.run_size < run < (end - 1) / layout.run_size
  claim is_cleared_in(none, was, run, offset, end, layout)

  prove table.is_cleared(none, was, 0, layout.run_size, layout)
}

proof fn links_are_not_bytes(
  a: Run?,
  b: Run?,
  was: Run?,
  run: Int,
  offset: Int,
  end: Int,
  layout: Layout,
) {
  require have_same_blocks(a, b) and is_cleared_in(b, was, run, offset, end, layout)
  claim is_cleared_in(a, was, run, offset, end, layout)
}

// The range's two ends are trimmed, and then the runs between them go, with any end that's empty.
proof fn range_is_cleared(
  now: Table,
  trimmed: Table,
  was: Table,
  file: u32,
  offset: Int,
  end: Int,
  empties_first: Bool,
  empties_last: Bool,
) {
  spec layout = was.layout
  spec first = offset / layout.run_size
  spec last = (end - 1) / layout.run_size

  require 0 <= offset < end and now.layout == layout
  require every key: RunKey {
    if key.file == file and key.run == first {
      is_trimmed(trimmed.run(key), was.run(key), empties_first, key.run, offset, end, layout)
    }
  }

  require every key: RunKey {
    if key.file == file and key.run == last {
      is_trimmed(trimmed.run(key), was.run(key), empties_last, key.run, offset, end, layout)
    }
  }

  require every key: RunKey {
    key.file == file and (key.run == first or key.run == last) or trimmed.run(key) == was.run(key)
  }

  require every key: RunKey {
    if key.file != file {
      now.run(key) == trimmed.run(key)
    } else if first + Int(not empties_first) <= key.run < last + Int(empties_last) {
      now.run(key) is none
    } else {
      have_same_blocks(now.run(key), trimmed.run(key))
    }
  }

  claim has_cleared(now, was, file, offset, end)

  prove every key: RunKey {
    if key.file == file and first <= key.run <= last {
      is_cleared_in(now.run(key), was.run(key), key.run, offset, end, layout)
    }
  } by {
    if key.file == file and first < key.run < last {
      inner_run_can_go(was.run(key), key.run, offset, end, layout)
    } else if key.file == file and first <= key.run <= last and now.run(key) is not none {
      links_are_not_bytes(
        now.run(key),
        trimmed.run(key),
        was.run(key),
        key.run,
        offset,
        end,
        layout,
      )
    }
  }
}

// What a cleared range means for each byte of each file.
pub proof fn bytes_are_cleared(now: Table, was: Table, file: u32, offset: Int, end: Int) {
  require 0 <= offset < end <= Int.max_value() and has_cleared(now, was, file, offset, end)
  claim has_zeroed(now, was, file, offset, end)

  prove every other: u32 {
    every at: Int {
      now.byte_at(other, at)
        == if other == file and offset <= at < end { 0 } else { was.byte_at(other, at) }
    }
  } by {
    if at >= 0 { place_in_run(was.layout, offset, end, at) }
  }
}

// And what it means for each block.
pub proof fn holes_are_made(now: Table, was: Table, file: u32, offset: Int, end: Int) {
  require 0 <= offset < end <= Int.max_value() and has_cleared(now, was, file, offset, end)
  claim has_made_holes(now, was, file, offset, end)

  prove every at: Int {
    now.is_written(file, at)
      == (was.is_written(file, at) and not is_emptied(now, file, at, offset, end))
  } by {
    if 0 <= at <= Int.max_value() { hole_is_made(now, was, file, offset, end, at) }
  }
}

proof fn hole_is_made(now: Table, was: Table, file: u32, offset: Int, end: Int, at: Int) {
  require 0 <= offset < end <= Int.max_value() and has_cleared(now, was, file, offset, end)
  require 0 <= at <= Int.max_value()
  claim now.is_written(file, at)
    == (was.is_written(file, at) and not is_emptied(now, file, at, offset, end))

  spec layout = was.layout
  spec key = RunKey { file, run: u64(at / layout.run_size) }
  spec block = at % layout.run_size / layout.options.block_size
  spec start = key.run * layout.run_size
  spec from = max(offset - start, 0)
  spec to = min(end - start, layout.run_size)
  place_in_run(layout, offset, end, at)
  if offset / layout.run_size <= key.run <= (end - 1) / layout.run_size {
    prove table.is_cleared(now.run(key), was.run(key), from, to, layout)
    zero_block_in_run(now, file, at)
    other_data_is_left(now.run(key), was.run(key), block, from, to, layout)
  }
}

// After a clear, a block has a byte that isn't zero just if it had one outside the range.
proof fn other_data_is_left(now: Run?, was: Run?, block: Int, from: Int, to: Int, layout: Layout) {
  require table.is_cleared(now, was, from, to, layout)
  claim table.has_other_data(was?.bytes else [], block, from, to, layout)
    == not is_zero_block(now, block, layout)
}

spec fn is_zero_block(run: Run?, block: Int, layout: Layout) -> Bool {
  opaque

  every i in 0..layout.run_size {
    i / layout.options.block_size != block or table.byte_of_run(run, i) == 0
  }
}

// A file's block is one of its run's blocks.
proof fn zero_block_in_run(whole: Table, file: u32, at: Int) {
  require 0 <= at <= Int.max_value()

  spec layout = whole.layout
  spec block_size = layout.options.block_size
  spec key = RunKey { file, run: u64(at / layout.run_size) }
  spec block = at % layout.run_size / block_size
  claim whole.is_in_zero_block(file, at) == is_zero_block(whole.run(key), block, layout)

  spec start = key.run * layout.run_size
  block_in_run(layout, key.run, at % layout.run_size)
  if whole.is_in_zero_block(file, at) {
    prove every i in 0..layout.run_size {
      i / block_size != block or table.byte_of_run(whole.run(key), i) == 0
    } by {
      if i / block_size == block {
        block_in_run(layout, key.run, i)
        block_is_in_range(layout, at, start + i)
        prove whole.byte_at(file, start + i) == 0
      }
    }
  }

  if is_zero_block(whole.run(key), block, layout) {
    prove every other: Int {
      other / block_size != at / block_size or whole.byte_at(file, other) == 0
    } by {
      if other >= 0 and other / block_size == at / block_size {
        block_in_run(layout, other / layout.run_size, other % layout.run_size)
      }
    }
  }
}

// No block lies across the largest Int.
proof fn block_is_in_range(layout: Layout, a: Int, b: Int) {
  require 0 <= a <= Int.max_value()
    and b >= 0
    and a / layout.options.block_size == b / layout.options.block_size
  claim b <= Int.max_value()
}

// Where byte `at` of a run is in its file.
proof fn block_in_run(layout: Layout, run: Int, at: Int) {
  require run >= 0 and 0 <= at < layout.run_size

  spec block_size = layout.options.block_size
  spec offset = run * layout.run_size + at
  claim offset / layout.run_size == run and offset % layout.run_size == at
  claim offset / block_size == run * layout.options.run_blocks + at / block_size
  claim 0 <= at / block_size < layout.options.run_blocks
  claim offset / block_size / layout.options.run_blocks == run
}

// A range has a byte, or touches its block, just if its part in that byte's run does.
proof fn place_in_run(layout: Layout, offset: Int, end: Int, at: Int) {
  require 0 <= offset < end and at >= 0

  spec block_size = layout.options.block_size
  spec run = at / layout.run_size
  spec place = at % layout.run_size
  spec from = max(offset - run * layout.run_size, 0)
  spec to = min(end - run * layout.run_size, layout.run_size)
  spec touches_run = offset / layout.run_size <= run <= (end - 1) / layout.run_size
  claim 0 <= place / block_size < layout.options.run_blocks
  claim (offset <= at < end) == (touches_run and from <= place < to)
  claim (offset / block_size <= at / block_size <= (end - 1) / block_size)
    == (touches_run and from / block_size <= place / block_size <= (to - 1) / block_size)

  block_in_run(layout, run, place)
  block_in_run(layout, offset / layout.run_size, offset % layout.run_size)
  block_in_run(layout, (end - 1) / layout.run_size, (end - 1) % layout.run_size)
}

// A block's bytes that are outside a range are those before its start and those after its end.
proof fn other_data_is_at_the_ends(data: [u8], block: Int, from: Int, to: Int, layout: Layout) {
  spec block_size = layout.options.block_size
  spec start = block * block_size

  require data.size == layout.run_size and 0 <= from < to <= data.size
  require from / block_size <= block <= (to - 1) / block_size

  claim 0 <= start < to and from < start + block_size <= data.size
  claim every at in 0..data.size {
    (at / block_size == block) == (start <= at < start + block_size)
  }

  claim table.has_other_data(data, block, from, to, layout)
    == any at in start..start + block_size { not (from <= at < to) and data[at] != 0 }
}

// A block that becomes a hole had only zeros outside the range, so it still reads the same there.
proof fn run_is_cleared(
  now: Run,
  was: Run,
  data: [u8],
  old_data: [u8],
  from: Int,
  to: Int,
  layout: Layout,
) {
  spec block_size = layout.options.block_size

  require 0 <= from < to <= layout.run_size and data.size == layout.run_size
  require now.bytes == visible(data, layout, now.entry.written)
  require was.bytes == visible(old_data, layout, was.entry.written)
  require is_cleared_below(
    data,
    now.entry.written,
    old_data,
    was.entry.written,
    from,
    to,
    (to - 1) / block_size + 1,
    layout,
  )

  claim table.is_cleared(now, was, from, to, layout)

  prove every block in 0..32 {
    if has_bit32(was.entry.written, block) {
      table.has_other_data(was.bytes, block, from, to, layout)
        == table.has_other_data(old_data, block, from, to, layout)
    }
  }
}
