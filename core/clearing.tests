import ./layout { Options }
import ./one_run { dirty_disk, read_range, the_run }
import ./writing

test "a clear makes holes of just the blocks that it touches and leaves with only zeros" (
  steps: List<(Bool, u8, u8)>,
) {
  layout = Layout(Options { capacity: 1, block_size: 64, run_blocks: 4, file_limit: 1 })
  var disk = dirty_disk(layout), model = [u8(0); 256], written: u32 = 0
  for turn, (is_clear, a, b) in steps {
    (from, to) = (Int(min(a, b)), Int(max(a, b)) + 1)
    model[from..to].fill(if is_clear { 0 } else { u8(turn % 3) })
    for block in from / 64..to.ceil_div(64) {
      written |= u32(1) << block
      if is_clear and model.chunk(block, 64) == [u8(0); 64] { written ^= u32(1) << block }
    }

    run = the_run(edit disk, layout)
    if is_clear {
      expect clear_in_slot(edit disk, layout, run, from, to - from) == written
    } else {
      _ = writing.store_in_slot(edit disk, layout, run, from, model[from..to])
    }

    expect the_run(edit disk, layout).entry.written == written
    expect read_range(edit disk, layout, 0, 256) == model
  }
}

test "a clear only reads the blocks at its two ends, and only if it covers a part of them" {
  layout = Layout(Options { capacity: 1, block_size: 64, run_blocks: 32, file_limit: 1 })
  var disk = dirty_disk(layout)
  fresh = the_run(edit disk, layout)
  _ = writing.store_in_slot(edit disk, layout, fresh, 0, List.filled(2048, u8(1)))
  for (at, size, reads, writes) in [
    (70, 3, 1, 1),
    (128, 128, 0, 1),
    (130, 100, 0, 0),
    (1, 2046, 2, 3),
    (0, 1, 1, 1),
    (2047, 1, 1, 1),
  ] {
    run = the_run(edit disk, layout)
    before = disk.transfers
    _ = clear_in_slot(edit disk, layout, run, at, size)
    expect disk.transfers.reads - before.reads == reads
    expect disk.transfers.writes - before.writes == writes
  }

  expect the_run(edit disk, layout).entry.written == 0
}
