import ./layout { Options }

// Each table block has two slots, and each run has two blocks.
fn tiny_layout(table_blocks: Int, seed: u64 = 0) -> Layout {
  Layout(Options {
    capacity: table_blocks * 256,
    block_size: 64,
    run_blocks: 2,
    file_limit: 2,
    seed,
  })
}

fn blank_disk(layout: Layout) -> Disk {
  Disk.blank(layout.options.block_size, layout.block_count())
}

fn new_entry(run: u64) -> Entry {
  Entry { key: RunKey { file: 1, run }, written: 0, older: none }
}

test "a run is found in two reads at most, until it's freed" (seed: u64) {
  layout = tiny_layout(2, seed)
  var disk = blank_disk(layout)
  for run in 0..4 {
    expect add(edit disk, layout, new_entry(u64(run))) is not none
  }

  expect add(edit disk, layout, new_entry(4)) is none
  unwanted = find(edit disk, layout, new_entry(2).key) else panic("it was added")
  expect unwanted.entry == new_entry(2)
  free(edit disk, layout, unwanted)

  for run in 0..5 {
    entry = new_entry(u64(run))
    reads_before = disk.transfers.reads
    found = find(edit disk, layout, entry.key)
    expect disk.transfers.reads - reads_before <= 2
    expect found?.entry == if run is 2 | 4 { none } else { entry }
  }
}
