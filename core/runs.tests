import ./layout { Options }
import ./reading
import ./table_block { Entry, RunKey }

const key = RunKey { file: 0, run: 0 }

// A disk with one new run, whose blocks are full of some earlier file's bytes.
fn dirty_disk(layout: Layout) -> Disk {
  var disk = Disk.blank(layout.options.block_size, layout.block_count())
  slot =
    slots.add(edit disk, layout, Entry { key, written: 0, older: none }) else panic("it's empty")
  disk.write(layout.run_start(slot), layout.options.run_blocks).fill(0xee)
  disk
}

fn the_run(edit disk: Disk, layout: Layout) -> Found {
  slots.find(edit disk, layout, key) else panic("dirty_disk added it")
}

fn read_range(edit disk: Disk, layout: Layout, at: Size, size: Size) -> List<u8> {
  var out = List<u8>()
  reading.stream(edit disk, layout, key.file, at, size, (_, bytes) => out.extend(bytes))
  out
}

test "a run reads like an array that began as zeros" (ranges: List<(u8, u8)>) {
  layout = Layout(Options { capacity: 1, block_size: 64, run_blocks: 4, file_limit: 1 })
  var disk = dirty_disk(layout), model = [u8(0); 256], touched = Set<Int>(), counted = 0
  for turn, (a, b) in ranges {
    (from, to) = (Int(min(a, b)), Int(max(a, b)) + 1)
    expect read_range(edit disk, layout, from, to - from) == model[from..to]

    for at in from..to {
      model[at] = u8.wrap(turn + at) | 1
      touched.add(at / 64)
    }

    run = the_run(edit disk, layout)
    counted += write(edit disk, layout, run, from, model[from..to])
    expect counted == touched.size
  }

  expect read_range(edit disk, layout, 0, 256) == model
}

test "the longest run uses every bit of its mask" {
  layout = Layout(Options { capacity: 1, block_size: 64, run_blocks: 32, file_limit: 1 })
  var disk = dirty_disk(layout)
  fresh = the_run(edit disk, layout)
  expect write(edit disk, layout, fresh, 2047, "z") == 1
  begun = the_run(edit disk, layout)
  expect write(edit disk, layout, begun, 0, List.filled(2048, u8(1))) == 31
  expect the_run(edit disk, layout).entry.written == 0xffff_ffff
}

test "a write only reads a block whose old bytes it has to keep" {
  layout = Layout(Options { capacity: 1, block_size: 64, run_blocks: 4, file_limit: 1 })
  var disk = dirty_disk(layout)
  for (at, size, reads) in [(70, 3, 0), (64, 64, 0), (10, 118, 0), (70, 3, 1), (127, 2, 1)] {
    run = the_run(edit disk, layout)
    reads_before = disk.transfers.reads
    _ = write(edit disk, layout, run, at, List.filled(size, u8(1)))
    expect disk.transfers.reads - reads_before == reads
  }
}

test "a clear makes holes of just the blocks that it touches and leaves with only zeros" (
  steps: List<(Bool, u8, u8)>,
) {
  layout = Layout(Options { capacity: 1, block_size: 64, run_blocks: 4, file_limit: 1 })
  var disk = dirty_disk(layout), model = [u8(0); 256], written: u32 = 0
  for turn, (is_clear, a, b) in steps {
    (from, to) = (Int(min(a, b)), Int(max(a, b)) + 1)
    model[from..to].fill(if is_clear { 0 } else { u8(turn % 3) })
    for block in from / 64..to.ceil_div(64) {
      written |= u32(1) << block
      if is_clear and model.chunk(block, 64) == [u8(0); 64] { written ^= u32(1) << block }
    }

    run = the_run(edit disk, layout)
    if is_clear {
      expect clear(edit disk, layout, run, from, to - from) == written
    } else {
      _ = write(edit disk, layout, run, from, model[from..to])
    }

    expect the_run(edit disk, layout).entry.written == written
    expect read_range(edit disk, layout, 0, 256) == model
  }
}

test "a clear only reads the blocks at its two ends, and only if it covers a part of them" {
  layout = Layout(Options { capacity: 1, block_size: 64, run_blocks: 32, file_limit: 1 })
  var disk = dirty_disk(layout)
  fresh = the_run(edit disk, layout)
  _ = write(edit disk, layout, fresh, 0, List.filled(2048, u8(1)))
  for (at, size, reads, writes) in [
    (70, 3, 1, 1),
    (128, 128, 0, 1),
    (130, 100, 0, 0),
    (1, 2046, 2, 3),
    (0, 1, 1, 1),
    (2047, 1, 1, 1),
  ] {
    run = the_run(edit disk, layout)
    before = disk.transfers
    _ = clear(edit disk, layout, run, at, size)
    expect disk.transfers.reads - before.reads == reads
    expect disk.transfers.writes - before.writes == writes
  }

  expect the_run(edit disk, layout).entry.written == 0
}
