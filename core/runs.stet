// Reads and writes the bytes of one run. A slot's blocks aren't cleared when it's freed, so only
// its entry's mask of written blocks stands between a reader and another file's old data.
import ./contents { fits, table_of }
import ./copying
import ./disk { Disk, Fetched }
import ./layout { Layout, Piece, RunOffset }
import ./read_queue { Part, max_part_size }
import ./slots { Found }
import ./table { Run, byte_of_run }
import ./table_block

// The blocks of a run that a range of bytes touches, and the bytes that it skips in the first.
data Span { first: Size, count: Size, skipped: Size }

inline fn span_of(layout: Layout, at: Size, size: Size) -> Span {
  proved require size > 0 and at + size <= layout.run_size
  spec block_size = layout.options.block_size
  claim result.count >= 1 and result.first + result.count <= layout.options.run_blocks
  claim result.first * block_size + result.skipped == at and result.skipped < block_size
  claim (result.count - 1) * block_size < result.skipped + size <= result.count * block_size

  first = layout.block_at(at)
  Span {
    first,
    count: layout.block_at(at + size - 1) - first + 1,
    skipped: layout.place_in_block(at),
  }
}

fn Span.mask(self) -> u32 {
  proved require @first + @count <= 32
  claim every block in 0..32 {
    has_bit32(result, block) == (@first <= block < @first + @count)
  }

  u32(((1 << @count) - 1) << @first)
}

pub fn is_written(mask: u32, block: Size) -> Bool {
  claim result == has_bit32(mask, block)

  (mask >> block) & 1 == 1
}

// The blocks of a run that were read, which begin at its byte `start`, and its written blocks.
pub type Stored { blocks: Fetched?, start: Size, written: u32 }

// Whether this has a run's bytes, or the lack of a run, for the range from `from` to `to`.
pub spec fn Stored.has(self, run: Run?, from: Int, to: Int, image: [u8], layout: Layout) -> Bool {
  opaque

  if @blocks is some(blocks) {
    @start <= from
      and to <= @start + blocks.size
      and blocks.start + blocks.size <= image.size
      and every at in from..to {
        byte_of_run(run, at)
          == if has_bit32(@written, at / layout.options.block_size) {
            image[blocks.start + at - @start]
          } else {
            0
          }
      }
  } else {
    every at in from..to { byte_of_run(run, at) == 0 }
  }
}

// Makes the one transfer that a range of a run needs, or none if the range is all a hole.
pub inline fn start_read(
  edit disk: Disk,
  layout: Layout,
  run: Found?,
  at: Size,
  size: Size,
) -> Stored {
  require size > 0, at + size <= layout.run_size
  proved require fits(disk, layout) and slots.is_in(run, table_of(disk, layout), run?.slot)
  claim result.has(
    if run is some(found) { table_of(disk, layout).at(found.slot) } else { none },
    at,
    at + size,
    disk.image(),
    layout,
  )

  Found { slot, entry } = run else return Stored { blocks: none, start: 0, written: 0 }
  span = span_of(layout, at, size)
  proof contents.run_has_bytes(disk, layout, slot)
  if entry.written & span.mask() == 0 {
    prove every block in span.first..span.first + span.count { not has_bit32(entry.written, block) }
    prove every i in at..at + size {
      span.first <= i / layout.options.block_size < span.first + span.count
    }

    return Stored { blocks: none, start: 0, written: 0 }
  }

  Stored {
    blocks: disk.read(layout.run_start(slot) + span.first, span.count),
    start: at - span.skipped,
    written: entry.written,
  }
}

// Whether a part is what this has from byte `at` of the run on.
pub spec fn Stored.has_part(self, part: Part, at: Int, layout: Layout) -> Bool {
  opaque

  (if part is :stored(fetched) {
    @blocks is some(blocks) and fetched.start == blocks.start + at - @start
  } else {
    true
  })
    and every i in at..at + part.size() {
      (part is :stored(_))
        == (@blocks is not none and has_bit32(@written, i / layout.options.block_size))
    }
}

// Returns the first part of a range of the run, which is either all written or all a hole.
pub inline fn Stored.part_at(self, layout: Layout, at: RunOffset, size: Size) -> Part {
  proved require size > 0 and at + size <= layout.run_size
  claim 0 < result.size() <= size and @has_part(result, at, layout)

  block = layout.block_at(at)
  has_data = is_written(@written, block)
  end = end_of_stretch(@written, block) * layout.options.block_size
  part_size = min(min(size, end - at), max_part_size)
  prove every i in at..at + part_size {
    block <= i / layout.options.block_size < end_of_stretch(@written, block)
  }

  if has_data and @blocks is some(blocks) {
    :stored(blocks.part(at - @start, part_size))
  } else {
    :hole(part_size)
  }
}

// If some wanted bytes are a run's, the parts of that run are the wanted bytes.
pub proof fn part_is_wanted(
  stored: Stored,
  run: Run?,
  piece: Piece,
  part: Part,
  at: Int,
  image: [u8],
  layout: Layout,
  wanted: [u8],
  done: Int,
) {
  require 0 <= done <= wanted.size - piece.size
  require every i in 0..piece.size { wanted[done + i] == byte_of_run(run, piece.at + i) }
  require stored.has(run, piece.at, piece.at + piece.size, image, layout)
  require piece.at <= at <= piece.at + piece.size - part.size()
    and stored.has_part(part, at, layout)

  spec position = done + at - piece.at
  claim part.is_at(position, wanted, image)

  prove every i in position..position + part.size() {
    wanted[i] == byte_of_run(run, piece.at + (i - done))
  } by {
    prove wanted[done + (i - done)] == byte_of_run(run, piece.at + (i - done))
  }
}

// Where the blocks from `first` on stop being all written, or all unwritten. It may be past the
// run.
inline fn end_of_stretch(written: u32, first: Size) -> Size {
  proved require first < 32
  claim first < result
  claim every block in 0..32 {
    if first <= block < result { has_bit32(written, block) == has_bit32(written, first) }
  }

  differing = if is_written(written, first) { ~u64(written) } else { u64(written) }
  first + (differing >> first).trailing_zeros()
}

// Stores bytes from byte `at` of the run, and returns how many blocks were written for the first
// time.
pub inline fn write(edit disk: Disk, layout: Layout, run: Found, at: Size, bytes: [u8]) -> Size {
  require bytes.size > 0, at + bytes.size <= layout.run_size

  span = span_of(layout, at, bytes.size)
  start = layout.run_start(run.slot) + span.first
  written = run.entry.written
  end = span.skipped + bytes.size

  // The blocks at the two ends may be only partly covered. The rest of such a block keeps its old
  // bytes if it has been written, which takes a read, and is cleared if it hasn't.
  keeps_head = span.skipped > 0 and is_written(written, span.first)
  keeps_tail = end < span.count * layout.options.block_size
    and is_written(written, span.first + span.count - 1)
  if keeps_head or keeps_tail { _ = disk.read(start, span.count) }

  edit blocks = disk.write(start, span.count)
  if span.skipped > 0 and not keeps_head { blocks[..span.skipped].fill(0) }
  copying.copy_bytes(edit blocks[span.skipped..end], bytes)
  if end < blocks.size and not keeps_tail { blocks[end..].fill(0) }

  added = span.mask() & ~written
  if added != 0 {
    edit block = disk.write(layout.table_start + run.slot.block)
    table_block.set_written(edit block, run.slot.index, written | added)
  }

  added.count_ones()
}
