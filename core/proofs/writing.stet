// Lemmas that take a run's bytes from its blocks, and a file's from its runs.
part of writing

proof fn run_is_written(now: Table, was: Table, key: RunKey, offset: Int, bytes: [u8]) {
  spec run_size = was.layout.run_size

  require 0 <= offset <= Int.max_value() - bytes.size and key.run == offset / run_size
  require offset % run_size + bytes.size <= run_size
  require now.is_update(was, key, now.run(key))
  require now.run(key) is some(after)
    and was.run(key) is some(before)
    and table.is_overwritten(after.bytes, before.bytes, offset % run_size, bytes)

  claim has_written(now, was, key.file, offset, bytes)
}

// Runs of zeros read just as holes do.
pub proof fn blanks_change_no_byte(now: Table, was: Table, file: u32, first: u64, last: u64) {
  require now.layout == was.layout and has_added_blanks(now, was, file, first, last)
  claim has_written(now, was, file, 0, [])
}

// A file that's back to its old chain has lost just the runs that it had gained.
pub proof fn slots_are_given_back(file: File, old_file: File, now: Table, was: Table) {
  require file.is_chained(now) and old_file.is_chained(was)
  require file.number == old_file.number and file.chain == old_file.chain
  claim old_file.is_chained(now)
  claim every key: RunKey {
    key.file != file.number or (now.run(key) is none) == (was.run(key) is none)
  }

  files.runs_are_on_the_chain(old_file, was)
  files.same_chain_is_chained(file, old_file, now)
}

// Clearing the rest of a block that's new hides what an earlier run left there.
proof fn span_is_stored(
  now: [u8],
  was: [u8],
  layout: Layout,
  written: u32,
  span: Span,
  bytes: [u8],
) {
  spec block_size = layout.options.block_size
  spec start = span.first * block_size
  spec at = start + span.skipped
  spec end = start + span.count * block_size

  require span.covers(bytes.size, layout) and now.size == layout.run_size
  require differ_only_in(now, was, start, span.count * block_size)
  require every i in start..at {
    now[i] == if has_bit32(written, span.first) { was[i] } else { 0 }
  }

  require every i in at..at + bytes.size { now[i] == bytes[i - at] }
  require every i in at + bytes.size..end {
    now[i] == if has_bit32(written, span.first + span.count - 1) { was[i] } else { 0 }
  }

  claim table.is_overwritten(
    visible(now, layout, written | span.mask()),
    visible(was, layout, written),
    at,
    bytes,
  )

  prove every block in 0..32 {
    has_bit32(written | span.mask(), block)
      == (has_bit32(written, block) or span.first <= block < span.first + span.count)
  }

  prove every i in start..at { i / block_size == span.first }
  prove every i in at + bytes.size..end { i / block_size == span.first + span.count - 1 }
  prove every i in 0..now.size {
    (start <= i < end) == (span.first <= i / block_size < span.first + span.count)
  }
}
