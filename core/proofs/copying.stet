// The terms and lemmas that show that a copy has runs for its bytes, and zeros between them.
part of copying

spec fn has_runs_below(table: Table, file: u32, written: [Bool], end: Int) -> Bool {
  every key: RunKey {
    key.file != file
      or (table.run(key) is not none)
        == (key.run < end and touches(written, table.layout.run_size, key.run))
  }
}

spec fn has_runs_of_range(table: Table, file: u32, offset: Int, size: Int) -> Bool {
  run_size = table.layout.run_size
  0 <= offset < offset + size <= Int.max_value()
    and writing.has_runs(table, file, u64(offset / run_size), u64((offset + size - 1) / run_size))
}

proof fn chunk_has_runs(
  now: Table,
  was: Table,
  file: u32,
  written: [Bool],
  offset: Int,
  size: Int,
) {
  require now.layout == was.layout and has_same_links(now, was) and has_runs_for(was, file, written)
  require 0 <= offset < offset + size <= min(written.size, Int.max_value())
  require every at in offset..offset + size { written[at] }
  claim has_runs_of_range(now, file, offset, size)

  outline.range_touches_its_runs(written, now.layout.run_size, offset, offset + size)
}
