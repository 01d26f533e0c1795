import ./layout { Options }
import ./one_run { dirty_disk, read_range, the_run }

test "a run reads like an array that began as zeros" (ranges: List<(u8, u8)>) {
  layout = Layout(Options { capacity: 1, block_size: 64, run_blocks: 4, file_limit: 1 })
  var disk = dirty_disk(layout), model = [u8(0); 256], touched = Set<Int>(), counted = 0
  for turn, (a, b) in ranges {
    (from, to) = (Int(min(a, b)), Int(max(a, b)) + 1)
    expect read_range(edit disk, layout, from, to - from) == model[from..to]

    for at in from..to {
      model[at] = u8.wrap(turn + at) | 1
      touched.add(at / 64)
    }

    run = the_run(edit disk, layout)
    counted += store_in_slot(edit disk, layout, run, from, model[from..to])
    expect counted == touched.size
  }

  expect read_range(edit disk, layout, 0, 256) == model
}

test "the longest run uses every bit of its mask" {
  layout = Layout(Options { capacity: 1, block_size: 64, run_blocks: 32, file_limit: 1 })
  var disk = dirty_disk(layout)
  fresh = the_run(edit disk, layout)
  expect store_in_slot(edit disk, layout, fresh, 2047, "z") == 1
  begun = the_run(edit disk, layout)
  expect store_in_slot(edit disk, layout, begun, 0, List.filled(2048, u8(1))) == 31
  expect the_run(edit disk, layout).entry.written == 0xffff_ffff
}

test "a write only reads a block whose old bytes it has to keep" {
  layout = Layout(Options { capacity: 1, block_size: 64, run_blocks: 4, file_limit: 1 })
  var disk = dirty_disk(layout)
  for (at, size, reads) in [(70, 3, 0), (64, 64, 0), (10, 118, 0), (70, 3, 1), (127, 2, 1)] {
    run = the_run(edit disk, layout)
    reads_before = disk.transfers.reads
    _ = store_in_slot(edit disk, layout, run, at, List.filled(size, u8(1)))
    expect disk.transfers.reads - reads_before == reads
  }
}
