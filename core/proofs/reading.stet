// Lemmas that take a range's bytes from its runs.
part of reading

proof fn block_is_in_run(layout: Layout, offset: Int, size: Size) {
  require offset >= 0 and layout.is_in_one_block(offset, size)

  spec block_size = layout.options.block_size
  spec at = offset % layout.run_size
  claim at + size <= layout.run_size and at % block_size + size <= block_size
  claim every i in at..at + size { i / block_size == at / block_size }

  division_is_unique(
    offset,
    block_size,
    offset / layout.run_size * layout.options.run_blocks + at / block_size,
    at % block_size,
  )
}

// If some wanted bytes are a run's, the parts of that run are the wanted bytes.
proof fn part_is_wanted(
  stored: Stored,
  run: Run?,
  piece: Piece,
  part: Part,
  at: Int,
  image: [u8],
  layout: Layout,
  wanted: [u8],
  done: Int,
) {
  require 0 <= done <= wanted.size - piece.size
  require every i in 0..piece.size { wanted[done + i] == byte_of_run(run, piece.at + i) }
  require stored.has(run, piece.at, piece.at + piece.size, image, layout)
  require piece.at <= at <= piece.at + piece.size - part.size()
    and stored.has_part(part, at, layout)

  spec position = done + at - piece.at
  claim part.is_at(position, wanted, image)
}
