// Reads and writes the bytes of one run. A slot's blocks aren't cleared when it's freed, so only
// its entry's mask of written blocks stands between a reader and another file's old data.
import ./copying
import ./disk { Disk, Fetched }
import ./layout { Layout, RunOffset }
import ./read_queue { Part, max_part_size }
import ./slots { Found }
import ./table_block

// The blocks of a run that a range of bytes touches, and the bytes that it skips in the first.
data Span { first: Size, count: Size, skipped: Size }

inline fn span_of(layout: Layout, at: Size, size: Size) -> Span {
  first = layout.block_at(at)
  Span {
    first,
    count: layout.block_at(at + size - 1) - first + 1,
    skipped: layout.place_in_block(at),
  }
}

fn Span.mask(self) -> u32 { u32(((1 << @count) - 1) << @first) }

pub fn is_written(mask: u32, block: Size) -> Bool { (mask >> block) & 1 == 1 }

// The blocks of a run that were read, which begin at its byte `start`, and its written blocks.
pub type Stored { blocks: Fetched?, start: Size, written: u32 }

// Makes the one transfer that a range of a run needs, or none if the range is all a hole.
pub inline fn start_read(
  edit disk: Disk,
  layout: Layout,
  run: Found?,
  at: Size,
  size: Size,
) -> Stored {
  require size > 0, at + size <= layout.run_size

  Found { slot, entry } = run else return Stored { blocks: none, start: 0, written: 0 }
  span = span_of(layout, at, size)
  if entry.written & span.mask() == 0 { return Stored { blocks: none, start: 0, written: 0 } }
  Stored {
    blocks: disk.read(layout.run_start(slot) + span.first, span.count),
    start: at - span.skipped,
    written: entry.written,
  }
}

// Returns the first part of a range of the run, which is either all written or all a hole.
pub inline fn Stored.part_at(self, layout: Layout, at: RunOffset, size: Size) -> Part {
  block = layout.block_at(at)
  has_data = is_written(@written, block)
  differing = if has_data { ~u64(@written) } else { u64(@written) }
  end = (block + (differing >> block).trailing_zeros()) * layout.options.block_size
  part_size = min(min(size, end - at), max_part_size)
  if has_data and @blocks is some(blocks) {
    :stored(blocks.part(at - @start, part_size))
  } else {
    :hole(part_size)
  }
}

// Stores bytes from byte `at` of the run, and returns how many blocks were written for the first
// time.
pub inline fn write(edit disk: Disk, layout: Layout, run: Found, at: Size, bytes: [u8]) -> Size {
  require bytes.size > 0, at + bytes.size <= layout.run_size

  span = span_of(layout, at, bytes.size)
  start = layout.run_start(run.slot) + span.first
  written = run.entry.written
  end = span.skipped + bytes.size

  // The blocks at the two ends may be only partly covered. The rest of such a block keeps its old
  // bytes if it has been written, which takes a read, and is cleared if it hasn't.
  keeps_head = span.skipped > 0 and is_written(written, span.first)
  keeps_tail = end < span.count * layout.options.block_size
    and is_written(written, span.first + span.count - 1)
  if keeps_head or keeps_tail { _ = disk.read(start, span.count) }

  edit blocks = disk.write(start, span.count)
  if span.skipped > 0 and not keeps_head { blocks[..span.skipped].fill(0) }
  copying.copy_bytes(edit blocks[span.skipped..end], bytes)
  if end < blocks.size and not keeps_tail { blocks[end..].fill(0) }

  added = span.mask() & ~written
  if added != 0 {
    edit block = disk.write(layout.table_start + run.slot.block)
    table_block.set_written(edit block, run.slot.index, written | added)
  }

  added.count_ones()
}
