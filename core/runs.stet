// Reads and writes the bytes of one run. A slot's blocks aren't cleared when it's freed, so only
// its entry's mask of written blocks stands between a reader and another file's old data.
import hint
import ./copying
import ./disk { Disk }
import ./layout { Layout, RunOffset }
import ./slots { Found }
import ./table_block

// The blocks of a run that a range of bytes touches, and the bytes that it skips in the first.
data Span { first: Size, count: Size, skipped: Size }

inline fn span_of(layout: Layout, at: Size, size: Size) -> Span {
  first = layout.block_at(at)
  Span {
    first,
    count: layout.block_at(at + size - 1) - first + 1,
    skipped: layout.place_in_block(at),
  }
}

fn Span.mask(self) -> u32 { u32(((1 << @count) - 1) << @first) }

fn is_written(mask: u32, block: Size) -> Bool { (mask >> block) & 1 == 1 }

// Does what `read` does, for bytes that are all in one block.
pub inline fn read_in_block(
  edit disk: Disk,
  layout: Layout,
  run: Found,
  at: RunOffset,
  edit out: [u8],
) {
  block = layout.block_at(at)
  if not is_written(run.entry.written, block) {
    out.fill(0)
    return
  }

  skipped = layout.place_in_block(at)
  copying.copy_bytes(
    edit out,
    disk.read(layout.run_start(run.slot) + block)[skipped..skipped + out.size],
  )
}

// Fills `out` from byte `at` of the run, in one transfer at most.
pub inline fn read(edit disk: Disk, layout: Layout, run: Found, at: Size, edit out: [u8]) {
  require out.size > 0, at + out.size <= layout.run_size

  span = span_of(layout, at, out.size)
  written = run.entry.written
  if written & span.mask() == 0 {
    out.fill(0)
    return
  }

  blocks = disk.read(layout.run_start(run.slot) + span.first, span.count)
  if written & span.mask() == span.mask() {
    copying.copy_bytes(edit out, blocks[span.skipped..][..out.size])
  } else {
    read_around_holes(layout, blocks, span, written, edit out)
  }
}

fn read_around_holes(layout: Layout, blocks: [u8], span: Span, written: u32, edit out: [u8]) {
  hint.no_inline()
  var from = 0
  for i in 0..span.count {
    to = min((i + 1) * layout.options.block_size - span.skipped, out.size)
    if is_written(written, span.first + i) {
      out[from..to].copy_from(blocks[span.skipped + from..span.skipped + to])
    } else {
      out[from..to].fill(0)
    }

    from = to
  }
}

// Stores bytes from byte `at` of the run, and returns how many blocks were written for the first
// time.
pub fn write(edit disk: Disk, layout: Layout, run: Found, at: Size, bytes: [u8]) -> Size {
  require bytes.size > 0, at + bytes.size <= layout.run_size

  span = span_of(layout, at, bytes.size)
  start = layout.run_start(run.slot) + span.first
  written = run.entry.written
  end = span.skipped + bytes.size

  // The blocks at the two ends may be only partly covered. The rest of such a block keeps its old
  // bytes if it has been written, which takes a read, and is cleared if it hasn't.
  keeps_head = span.skipped > 0 and is_written(written, span.first)
  keeps_tail = end < span.count * layout.options.block_size
    and is_written(written, span.first + span.count - 1)
  if keeps_head or keeps_tail { _ = disk.read(start, span.count) }

  edit blocks = disk.write(start, span.count)
  if not keeps_head { blocks[..span.skipped].fill(0) }
  blocks[span.skipped..end].copy_from(bytes)
  if not keeps_tail { blocks[end..].fill(0) }

  added = span.mask() & ~written
  if added != 0 {
    edit block = disk.write(layout.table_start + run.slot.block)
    table_block.set_written(edit block, run.slot.index, written | added)
  }

  added.count_ones()
}
