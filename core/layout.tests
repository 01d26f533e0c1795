test "a gibibyte of data needs two mebibytes of table" {
  layout = Layout(Options { capacity: 1 << 30 })
  expect layout.table_start == 9 and layout.table_blocks == 512 and layout.slot_count() == 65_536
  expect layout.block_count() == 9 + 512 + 262_144
}

test "the runs fill the disk after the table, with no gap or overlap" {
  options = Options { capacity: each(1, 768, 769, 5000), block_size: 64, run_blocks: each(1, 3) }
  layout = Layout(options)
  var next = layout.table_start + layout.table_blocks
  for block in 0..layout.table_blocks {
    for index in 0..layout.slots_per_block {
      expect layout.run_start(Slot { block, index }) == next
      next += options.run_blocks
    }
  }

  expect next == layout.block_count()
  expect layout.slot_count() * layout.run_size >= options.capacity
}

test "the largest options fit in a List" {
  layout = Layout(Options {
    capacity: 1 << 46,
    block_size: each(64, 65_536),
    run_blocks: each(1, 32),
    file_limit: 0xffff_ffff,
  })

  expect layout.block_count() * layout.options.block_size <= 1 << 48
}
