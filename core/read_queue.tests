test "parts come out whole and in order, however many there are" (picks: List<(u8, u16, Bool)>) {
  image = List.filled_by(256 + max_part_size, i => u8(i % 251 + 1))
  var disk = Disk.of_image(64, image)
  whole = disk.read(0, image.size / 64)
  var queue = ReadQueue(), out = List<u8>(), expected = List<u8>()
  for (start, length, is_hole) in picks.first_items(20).repeat(4) {
    size = Int(length) % (max_part_size + 1)
    part: Part = if is_hole { :hole(size) } else { :stored(whole.part(Int(start), size)) }
    queue.push(disk, part, proof_only([]), (_, bytes) => out.extend(bytes))
    if is_hole { expected.grow_by(size, 0) } else { expected.extend(image[start..][..size]) }
  }

  queue.drain(disk, proof_only([]), (_, bytes) => out.extend(bytes))
  expect out == expected
}
