test "a transfer covers consecutive blocks, and counts once" {
  var disk = Disk.blank(64, 4)
  (blank, first, second) = ("\0".repeat(64), "ab".repeat(32), "cd".repeat(32))
  disk.write(1, 2).copy_from(first + second)
  (one, all) = (disk.read(2), disk.read(0, 4))
  expect disk.bytes_of(one) == second
  expect disk.bytes_of(all) == concat([blank, first, second, blank])
  expect disk.transfers == Transfers { reads: 2, writes: 1, blocks_read: 5, blocks_written: 2 }
}

test "a disk keeps its bytes when it moves to huge pages" (writes: List<(u16, u8)>) {
  // The last page is a short one, and blocks cross from one page to the next.
  (block_size, block_count) = (100, 6000)
  var disk = Disk.blank(block_size, block_count), model = List.filled(600_000, u8(0))
  for (place, size) in [(u16(5999), u8(0))] + writes + [(u16(2000), u8(255)), (u16(9), u8(255))] {
    first = Int(place) % block_count
    count = min(Int(size) + 1, block_count - first)
    disk.write(first, count).fill(size | 1)
    model[first * block_size..][..count * block_size].fill(size | 1)
  }

  expect disk.written is none and disk.image() == model
}

test "a disk that's rewritten in one place stays in small pages" {
  var disk = Disk.blank(4096, 64)
  for _ in 0..100 { disk.write(7, 4).fill(1) }
  expect disk.written is not none
}
