test "a copy of any size is exact, and stays inside its range" {
  from = List.filled_by(max_inline_size + 2, i => u8(i % 251 + 1))
  for size in 0..=from.size {
    var to = List.filled(size + 2, u8(0))
    copy_bytes(edit to[1..size + 1], from[..size])
    expect to == concat([[u8(0)], from[..size], [u8(0)]])
  }
}
