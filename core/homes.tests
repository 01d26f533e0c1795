import ./layout { Options }

fn layout_with(table_blocks: Int, seed: u64) -> Layout {
  Layout(Options { capacity: table_blocks * 128, block_size: 64, run_blocks: 1, seed })
}

test "a key has two different homes in the table" (key: RunKey, seed: u64) {
  count = each(1, 2, 3, 1000)
  layout = layout_with(count, seed)
  homes = Homes(layout, key)
  (first, second) = (homes.first, homes.second(layout))
  expect first < count and second < count and (first != second or count == 1)
}

test "runs at regular strides are spread over the table" {
  layout = layout_with(16, 0)
  stride: u64 = each(1, 16, 1 << 32)
  var firsts = [0; 16], seconds = [0; 16]
  for file in 0..40 {
    for step in 0..40 {
      found = Homes(layout, RunKey { file: u32(file), run: u64(step) * stride })
      firsts[found.first] += 1
      seconds[found.second(layout)] += 1
    }
  }

  expect firsts.all(count => 60 < count < 140) and seconds.all(count => 60 < count < 140)
}
