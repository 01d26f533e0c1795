// Lemmas that take a file's bytes from its runs.
part of writing

proof fn run_is_written(now: Table, was: Table, key: RunKey, offset: Int, bytes: [u8]) {
  spec run_size = was.layout.run_size

  require 0 <= offset <= Int.max_value() - bytes.size and key.run == offset / run_size
  require offset % run_size + bytes.size <= run_size
  require now.is_update(was, key, now.run(key))
  require now.run(key) is some(after)
    and was.run(key) is some(before)
    and table.is_overwritten(after.bytes, before.bytes, offset % run_size, bytes)

  claim has_written(now, was, key.file, offset, bytes)

  prove every file: u32 {
    every at: Int {
      now.byte_at(file, at)
        == if file == key.file and offset <= at < offset + bytes.size {
          bytes[at - offset]
        } else {
          was.byte_at(file, at)
        }
    }
  } by {
    unfold now.byte_at(file, at)
    unfold was.byte_at(file, at)
    if offset <= at < offset + bytes.size {
      division_is_unique(at, run_size, offset / run_size, offset % run_size + at - offset)
    }
  }
}

// Runs of zeros read just as holes do.
pub proof fn blanks_change_no_byte(now: Table, was: Table, file: u32, first: u64, last: u64) {
  require now.layout == was.layout and has_added_blanks(now, was, file, first, last)
  claim has_written(now, was, file, 0, [])
}
