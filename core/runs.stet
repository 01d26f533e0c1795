// Clears the bytes of one run. A slot's blocks aren't erased when it's freed, so
// only its entry's mask of written blocks stands between a reader and another file's old data.
import ./contents { data_bytes, differ_only_in, fits, table_of, visible }
import ./disk { Disk }
import ./layout { Layout, Slot }
import ./slots { Found }
import ./table { Run }
import ./table_block { Entry }

part proofs/runs

// The blocks of a run that a range of bytes touches, and the bytes that it skips in the first.
pub data Span { first: Size, count: Size, skipped: Size }

// Whether these are just the blocks that a range of this size touches.
pub spec fn Span.covers(self, size: Int, layout: Layout) -> Bool {
  block_size = layout.options.block_size
  size > 0
    and @count >= 1
    and @first + @count <= layout.options.run_blocks
    and @skipped < block_size
    and (@count - 1) * block_size < @skipped + size <= @count * block_size
    and (@first + @count) * block_size <= layout.run_size
}

pub inline fn span_of(layout: Layout, at: Size, size: Size) -> Span {
  proved require size > 0 and at + size <= layout.run_size
  claim result.covers(size, layout)
    and result.first * layout.options.block_size + result.skipped == at

  first = layout.block_at(at)
  Span {
    first,
    count: layout.block_at(at + size - 1) - first + 1,
    skipped: layout.place_in_block(at),
  }
}

pub fn Span.mask(self) -> u32 {
  proved require @first + @count <= 32
  claim every block in 0..32 {
    has_bit32(result, block) == (@first <= block < @first + @count)
  }

  u32(((1 << @count) - 1) << @first)
}

pub fn is_written(mask: u32, block: Size) -> Bool {
  claim result == has_bit32(mask, block)

  (mask >> block) & 1 == 1
}

// Where the blocks from `first` on stop being all written, or all unwritten. It may be past the
// run.
pub inline fn end_of_stretch(written: u32, first: Size) -> Size {
  proved require first < 32
  claim first < result
  claim every block in 0..32 {
    if first <= block < result { has_bit32(written, block) == has_bit32(written, first) }
  }

  claim result >= 32 or has_bit32(written, result) != has_bit32(written, first)

  differing = if is_written(written, first) { ~u64(written) } else { u64(written) }
  first + (differing >> first).trailing_zeros()
}

// Makes a range of the run read as zeros, and a hole of each block that it touches and leaves with
// only zeros. Returns the mask of the blocks that are still written.
pub fn clear(edit disk: Disk, layout: Layout, run: Found, at: Size, size: Size) -> u32 {
  require size > 0, at + size <= layout.run_size
  spec before = table_of(old disk, layout)
  spec key = run.entry.key
  proved require fits(disk, layout)
    and before.is_sound()
    and slots.is_in(run, before, before.find(key))

  // Only this run changes, and it keeps its slot and its link.
  claim fits(disk, layout)
    and table_of(disk, layout).run(key) is some(now)
    and table_of(disk, layout).is_update(before, key, now)
    and now.entry == Entry { ..run.entry, written: result }
    and table.is_cleared(now, before.run(key), at, at + size, layout)
  claim disk.transfers.reads <= old disk.transfers.reads + 2
    and disk.transfers.writes <= old disk.transfers.writes + 3

  proof table.run_is_found(before, run.slot)
  proof contents.slot_is_on_disk(layout, run.slot)
  written = clear_blocks(edit disk, layout, run.slot, run.entry.written, at, at + size)
  spec erased = table_of(disk, layout)
  spec data = data_bytes(disk.image(), layout, run.slot)
  proof contents.data_changed(disk.image(), (old disk).image(), layout, run.slot)
  proof contents.slot_has_run((old disk).image(), layout, run.slot)
  proof if erased.at(run.slot) is some(now) { table.putting(before, run.slot, now) }
  if written != run.entry.written {
    slots.update(edit disk, layout, Found { ..run, entry: Entry { ..run.entry, written } })
  }

  proof if table_of(disk, layout).run(key) is some(now) and before.run(key) is some(was) {
    run_is_cleared(
      now,
      was,
      data,
      data_bytes((old disk).image(), layout, run.slot),
      at,
      at + size,
      layout,
    )
  }

  written
}

// Whether a run's data and mask are as a clear leaves them, once it has done the blocks below
// `end`.
spec fn is_cleared_below(
  now: [u8],
  kept: u32,
  was: [u8],
  written: u32,
  from: Int,
  to: Int,
  end: Int,
  layout: Layout,
) -> Bool {
  block_size = layout.options.block_size
  now.size == was.size
    and (every at in 0..now.size {
      now[at]
        == if from <= at < to and at / block_size < end and has_bit32(kept, at / block_size) {
          0
        } else {
          was[at]
        }
    })
    and every block in 0..32 {
      has_bit32(kept, block)
        == (has_bit32(written, block)
          and (not (from / block_size <= block < end)
            or table.has_other_data(was, block, from, to, layout)))
    }
}

// Clears a range of a slot's data, and returns which of its `written` blocks have to be kept.
fn clear_blocks(
  edit disk: Disk,
  layout: Layout,
  slot: Slot,
  written: u32,
  from: Size,
  to: Size,
) -> u32 {
  proved require fits(disk, layout) and layout.has(slot) and from < to <= layout.run_size
  spec was = data_bytes((old disk).image(), layout, slot)
  spec start = contents.data_start(layout, slot)
  claim fits(disk, layout)
    and differ_only_in(disk.image(), (old disk).image(), start, layout.run_size)
  claim is_cleared_below(
    data_bytes(disk.image(), layout, slot),
    result,
    was,
    written,
    from,
    to,
    (to - 1) / layout.options.block_size + 1,
    layout,
  )
  claim disk.transfers.reads <= old disk.transfers.reads + 2
    and disk.transfers.writes <= old disk.transfers.writes + 2

  (first, end) = (layout.block_at(from), layout.block_at(to - 1) + 1)
  var kept = written
  for block in first..end {
    invariant is_cleared_below(
      data_bytes(disk.image(), layout, slot),
      kept,
      was,
      written,
      from,
      to,
      block,
      layout,
    )

    // Only the blocks at the two ends can be partly covered.
    invariant disk.transfers.reads
      <= old disk.transfers.reads + Int(block > first) + Int(block == end)
    invariant disk.transfers.writes
      <= old disk.transfers.writes + Int(block > first) + Int(block == end)

    spec data = data_bytes(disk.image(), layout, slot)
    prove table.has_other_data(data, block, from, to, layout)
      == table.has_other_data(was, block, from, to, layout)

    if is_written(kept, block) and not erase_if_kept(edit disk, layout, slot, block, from, to) {
      kept = without_block(kept, block)
    }
  }

  kept
}

fn without_block(mask: u32, block: Size) -> u32 {
  proved require block < 32
  claim every other in 0..32 {
    has_bit32(result, other) == (other != block and has_bit32(mask, other))
  }

  mask & ~(u32(1) << block)
}

// Returns whether a block has to be kept, for a byte that's outside a range of its run and isn't
// zero. Only then is its part of the range erased, since a hole's bytes are never seen.
fn erase_if_kept(
  edit disk: Disk,
  layout: Layout,
  slot: Slot,
  block: Size,
  from: Size,
  to: Size,
) -> Bool {
  spec was = data_bytes((old disk).image(), layout, slot)
  proved require fits(disk, layout) and layout.has(slot) and from < to <= layout.run_size
  proved require from / layout.options.block_size <= block <= (to - 1) / layout.options.block_size
  claim fits(disk, layout)
    and differ_only_in(
      disk.image(),
      (old disk).image(),
      contents.data_start(layout, slot),
      layout.run_size,
    )
  claim result == table.has_other_data(was, block, from, to, layout)
  claim every at in 0..layout.run_size {
    data_bytes(disk.image(), layout, slot)[at]
      == if result and from <= at < to and at / layout.options.block_size == block {
        0
      } else {
        was[at]
      }
  }

  spec is_end =
    block == from / layout.options.block_size or block == (to - 1) / layout.options.block_size
  claim disk.transfers.reads <= old disk.transfers.reads + Int(is_end)
    and disk.transfers.writes <= old disk.transfers.writes + Int(is_end)

  block_size = layout.options.block_size
  (head, tail) = (max(from - block * block_size, 0), min(to - block * block_size, block_size))
  proof other_data_is_at_the_ends(was, block, from, to, layout)
  if tail - head == block_size { return false }
  fetched = disk.read(layout.run_start(slot) + block)
  bytes = disk.bytes_of(fetched)
  prove bytes == was[block * block_size..][..block_size]
  if is_zeros(bytes[..head]) and is_zeros(bytes[tail..]) { return false }
  disk.write(layout.run_start(slot) + block)[head..tail].fill(0)
  true
}

fn is_zeros(bytes: [u8]) -> Bool { bytes.all(byte => byte == 0) }
