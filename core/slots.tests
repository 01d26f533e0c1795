import ./layout { Options }

// Each table block has two slots, and each run has two blocks.
fn tiny_layout(table_blocks: Int, seed: u64 = 0) -> Layout {
  Layout(Options {
    capacity: table_blocks * 256,
    block_size: 64,
    run_blocks: 2,
    file_limit: 2,
    seed,
  })
}

fn blank_disk(layout: Layout) -> Disk {
  Disk.blank(layout.options.block_size, layout.block_count())
}

fn new_entry(run: u64) -> Entry {
  Entry { key: RunKey { file: 1, run }, written: 0, next: none }
}

test "a key has two different homes in the table" (key: RunKey, seed: u64) {
  count = each(1, 2, 3, 1000)
  Homes { first, second, .. } = homes(tiny_layout(count, seed), key)
  expect first < count and second < count and (first != second or count == 1)
}

test "runs at regular strides are spread over the table" {
  layout = tiny_layout(16)
  stride: u64 = each(1, 16, 1 << 32)
  var firsts = [0; 16], seconds = [0; 16]
  for file in 0..40 {
    for step in 0..40 {
      found = homes(layout, RunKey { file: u32(file), run: u64(step) * stride })
      firsts[found.first] += 1
      seconds[found.second] += 1
    }
  }

  expect firsts.all(count => 60 < count < 140) and seconds.all(count => 60 < count < 140)
}

test "a run is found in two reads at most, until it's removed" (seed: u64) {
  layout = tiny_layout(2, seed)
  var disk = blank_disk(layout)
  for run in 0..4 {
    expect add(edit disk, layout, new_entry(u64(run))) is not none
  }

  expect add(edit disk, layout, new_entry(4)) is none
  expect remove(edit disk, layout, new_entry(2).key) == new_entry(2)

  for run in 0..5 {
    entry = new_entry(u64(run))
    reads_before = disk.transfers.reads
    found = find(edit disk, layout, entry.key)
    expect disk.transfers.reads - reads_before <= 2
    expect found?.entry == if run is 2 | 4 { none } else { entry }
  }
}
