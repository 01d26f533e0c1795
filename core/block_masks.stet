// Works with masks that have a bit for each block of a run. A slot's blocks aren't erased when it's
// freed, so only its entry's mask of written blocks stands between a reader and another file's old
// data.
import ./layout { Layout }

// The blocks of a run that a range of bytes touches, and the bytes that it skips in the first.
pub data Span { first: Size, count: Size, skipped: Size }

// Whether these are just the blocks that a range of this size touches.
pub spec fn Span.covers(self, size: Int, layout: Layout) -> Bool {
  block_size = layout.options.block_size
  size > 0
    and @count >= 1
    and @first + @count <= layout.options.run_blocks
    and @skipped < block_size
    and (@count - 1) * block_size < @skipped + size <= @count * block_size
    and (@first + @count) * block_size <= layout.run_size
}

pub inline fn span_of(layout: Layout, at: Size, size: Size) -> Span {
  proved require size > 0 and at + size <= layout.run_size
  claim result.covers(size, layout)
    and result.first * layout.options.block_size + result.skipped == at

  first = layout.block_at(at)
  Span {
    first,
    count: layout.block_at(at + size - 1) - first + 1,
    skipped: layout.place_in_block(at),
  }
}

pub fn Span.mask(self) -> u32 {
  proved require @first + @count <= 32
  claim every block in 0..32 {
    has_bit32(result, block) == (@first <= block < @first + @count)
  }

  u32(((1 << @count) - 1) << @first)
}

pub fn is_written(mask: u32, block: Size) -> Bool {
  claim result == has_bit32(mask, block)

  (mask >> block) & 1 == 1
}

// Where the blocks from `first` on stop being all written, or all unwritten. It may be past the
// run.
pub inline fn end_of_stretch(written: u32, first: Size) -> Size {
  proved require first < 32
  claim first < result
  claim every block in 0..32 {
    if first <= block < result { has_bit32(written, block) == has_bit32(written, first) }
  }

  claim result >= 32 or has_bit32(written, result) != has_bit32(written, first)

  differing = if is_written(written, first) { ~u64(written) } else { u64(written) }
  first + (differing >> first).trailing_zeros()
}

pub fn without_block(mask: u32, block: Size) -> u32 {
  proved require block < 32
  claim every other in 0..32 {
    has_bit32(result, other) == (other != block and has_bit32(mask, other))
  }

  mask & ~(u32(1) << block)
}
