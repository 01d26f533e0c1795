// Lemmas that take a run's bytes from its blocks, for clearing.
part of runs

// A block's bytes that are outside a range are those before its start and those after its end.
proof fn other_data_is_at_the_ends(data: [u8], block: Int, from: Int, to: Int, layout: Layout) {
  spec block_size = layout.options.block_size
  spec start = block * block_size

  require data.size == layout.run_size and 0 <= from < to <= data.size
  require from / block_size <= block <= (to - 1) / block_size

  claim 0 <= start < to and from < start + block_size <= data.size
  claim every at in 0..data.size {
    (at / block_size == block) == (start <= at < start + block_size)
  }

  claim table.has_other_data(data, block, from, to, layout)
    == any at in start..start + block_size { not (from <= at < to) and data[at] != 0 }
}

// A block that becomes a hole had only zeros outside the range, so it still reads the same there.
proof fn run_is_cleared(
  now: Run,
  was: Run,
  data: [u8],
  old_data: [u8],
  from: Int,
  to: Int,
  layout: Layout,
) {
  spec block_size = layout.options.block_size

  require 0 <= from < to <= layout.run_size and data.size == layout.run_size
  require now.bytes == visible(data, layout, now.entry.written)
  require was.bytes == visible(old_data, layout, was.entry.written)
  require is_cleared_below(
    data,
    now.entry.written,
    old_data,
    was.entry.written,
    from,
    to,
    (to - 1) / block_size + 1,
    layout,
  )

  claim table.is_cleared(now, was, from, to, layout)

  prove every block in 0..32 {
    if has_bit32(was.entry.written, block) {
      table.has_other_data(was.bytes, block, from, to, layout)
        == table.has_other_data(old_data, block, from, to, layout)
    }
  }
}
