test "a transfer covers consecutive blocks, and counts once" {
  var disk = Disk.blank(2, 4)
  disk.write(1, 2).copy_from("abcd")
  expect disk.read(2) == "cd"
  expect disk.read(0, 4) == "\0\0abcd\0\0"
  expect disk.transfers == Transfers { reads: 2, writes: 1, blocks_read: 5, blocks_written: 2 }
}
