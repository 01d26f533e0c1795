const exbibyte = 1 << 60

// A volume with files 0 and 1, two slots in a table block, and two 64-byte blocks in a run.
fn tiny_volume(total_runs: Int) -> Volume {
  var volume = Volume.format(Options {
    capacity: total_runs * 128,
    block_size: 64,
    run_blocks: 2,
    file_limit: 3,
  })

  volume.create(0)
  volume.create(1)
  volume
}

test "a write far into a file takes one run, and the rest reads as zeros" {
  var volume = tiny_volume(4)
  volume.write(1, exbibyte + 1, "ore")
  expect volume.read(1, exbibyte - 1, 6) == "\0\0ore\0"
  expect volume.read(1, 0, 2) == "\0\0" and volume.read(0, exbibyte + 1, 2) == "\0\0"
  expect volume.info(1) == FileInfo { size: exbibyte + 4, runs: 1, blocks: 1 }
  expect volume.free_runs == 3 and volume.total_runs() == 4
}

test "a write can cross several runs" {
  var volume = tiny_volume(4)
  bytes = List.filled_by(250, i => u8(i + 1))
  volume.write(0, 127, bytes)
  expect volume.read(0, 127, 250) == bytes
  expect volume.info(0) == FileInfo { size: 377, runs: 3, blocks: 5 }
}

test "a write that doesn't all fit changes nothing, not even the runs that it already had" {
  var volume = tiny_volume(4)
  volume.write(0, 128, "old")
  volume.write(1, 0, "other")
  expect volume.write(0, 0, List.filled(512, u8(7))) fails :no_room
  expect volume.read(0, 0, 512) == concat([[u8(0); 128], "old", [u8(0); 381]])
  expect volume.info(0) == FileInfo { size: 131, runs: 1, blocks: 1 }
  expect volume.read(1, 0, 5) == "other" and volume.free_runs == 2

  // The slots that it took for a moment are free again, and a full volume can be overwritten.
  volume.write(1, 128, List.filled(256, u8(7)))
  expect volume.free_runs == 0
  volume.write(0, 128, "new")
  expect volume.read(0, 128, 3) == "new"
}

test "an empty write doesn't grow a file" {
  var volume = tiny_volume(2)
  volume.write(0, 999, "")
  expect volume.info(0) == FileInfo { size: 0, runs: 0, blocks: 0 }
  expect volume.read(0, 999, 0).is_empty()
}

test "an empty range can start anywhere from 0 to the largest Int, and changes nothing" {
  var volume = Volume.format(Options { capacity: 2 << 20 })
  volume.create(1)
  volume.write(1, 0, "keep")
  expect volume.read(1, -1, 0) fails :bad_range
  expect volume.write(1, -1, "") fails :bad_range

  expect volume.read(1, Int.max_value(), 0).is_empty()
  volume.write(1, Int.max_value(), "")
  volume.clear(1, Int.max_value(), 0)
  expect volume.info(1) == FileInfo { size: 4, runs: 1, blocks: 1 }
}

test "a file can reach the largest Int, and no further" {
  var volume = tiny_volume(2)
  last = Int.max_value() - 1
  volume.write(0, last, "z")
  expect volume.read(0, last, 1) == "z" and volume.info(0)?.size == Int.max_value()

  offset = each(last, -1, Int.min_value())
  expect volume.write(0, offset, "yz") fails :bad_range
  expect volume.read(0, offset, 2) fails :bad_range
}

test "a read with a negative size fails, and changes nothing" {
  var volume = tiny_volume(2)
  volume.write(0, 0, "x")
  image = copy volume.image()
  size = each(-1, Int.min_value())
  expect volume.read(2, 0, size) fails :no_such_file
  expect volume.read(0, 0, size) fails :bad_range
  expect volume.read(0, 0, 0).is_empty() and volume.image() == image
}

type SmallSize = Int where it <= 300

test "every call on a range refuses the same ranges, and for the same reason" (
  number: Int,
  offset: Int,
  size: SmallSize,
) {
  var volume = tiny_volume(4)
  expected: Problem? = if number is not (0 | 1) {
    :no_such_file
  } else if offset < 0 or size < 0 or i128(offset) + size > Int.max_value() {
    :bad_range
  } else {
    none
  }

  expect problem_of(() => _ = volume.read(number, offset, size)) == expected
  expect problem_of(() => volume.clear(number, offset, size)) == expected
  if size < 0 { return }
  var bytes = List.filled(size, u8(0))
  expect problem_of(() => volume.read_into(number, offset, edit bytes)) == expected
  expect problem_of(() => volume.write(number, offset, bytes)) == expected
}

fn problem_of(call: fn() fails Problem) -> Problem? {
  call() catch problem { return problem }
  none
}

test "the message for a bad range covers a negative size" {
  expect "{Problem.bad_range}"
    == "a range of bytes must start at 0 or later, have a size of 0 or more, and end before 2^63"
}

test "a file has to be created once, with a number under the limit" {
  var volume = tiny_volume(2)
  expect volume.create(1) fails :file_exists
  expect volume.create(each(-1, 3)) fails :bad_file_number

  number = each(-1, 2, 3, 1 << 32)
  expect volume.info(number) is none
  expect volume.write(number, 0, "x") fails :no_such_file
  expect volume.read(number, 0, 1) fails :no_such_file
}

test "a deleted file's room is reused, and its bytes are never seen again" {
  var volume = tiny_volume(2)
  volume.write(0, 0, List.filled(256, u8(0xee)))
  volume.delete(0)
  expect volume.list() == [1] and volume.free_runs == 2
  expect volume.delete(0) fails :no_such_file

  volume.create(0)
  volume.write(0, 5, "x")
  expect volume.read(0, 0, 256) == concat([[u8(0); 5], "x", [u8(0); 250]])
}

test "deleting costs three transfers a run at most, however large the table is" {
  var volume = tiny_volume(2000)
  for run in 0..10 { volume.write(0, run << 40, "x") }
  before = volume.transfers()
  volume.delete(0)
  expect volume.transfers().reads - before.reads <= 2 * 10
  expect volume.transfers().writes - before.writes == 10 + 1
}

test "with the usual options, moves let a volume fill to its last slot" {
  var volume = Volume.format(Options { capacity: 4 << 20, run_blocks: 1 })
  volume.create(0)
  for run in 0..1024 { volume.write(0, run << 30, "run {run}") }
  expect volume.free_runs == 0
  expect volume.write(0, 1 << 50, "x") fails :no_room
  for run in 0..1024 {
    expect volume.read(0, run << 30, 9).starts_with("run {run}\0")
  }
}

test "a full volume refuses a write without searching its table" {
  var volume = tiny_volume(4)
  volume.write(0, 0, List.filled(512, u8(1)))
  before = volume.transfers()
  expect volume.write(1, 0, "x") fails :no_room
  expect volume.transfers()
    == Transfers { ..before, reads: before.reads + 2, blocks_read: before.blocks_read + 2 }
}

test "a write that needs more runs than are free is refused before any run is moved" {
  var volume = tiny_volume(64)
  volume.write(0, 0, List.filled(32 * 128, u8(1)))
  (image, before) = (copy volume.image(), volume.transfers())
  expect volume.write(1, 0, List.filled(33 * 128, u8(2))) fails :no_room
  expect volume.transfers().writes == before.writes
  expect volume.transfers().reads - before.reads <= 2 * 33
  expect volume.image() == image
}

test "a write that the move limit stops leaves free slots, and every file as it was" {
  var volume =
    Volume.format(Options { capacity: 4096, block_size: 64, run_blocks: 1, max_moves: 1 })
  volume.create(0)
  volume.create(1)
  old_bytes = List.filled_by(32 * 64, i => u8.wrap(i / 64 + 1))
  volume.write(0, 0, old_bytes)

  // These are just enough to fill the volume, which would take longer chains than it allows.
  expect volume.write(1, 0, List.filled(32 * 64, u8(0xee))) fails :no_room
  expect volume.free_runs == 32 and volume.read(0, 0, 32 * 64) == old_bytes
  expect volume.info(1) == FileInfo { size: 0, runs: 0, blocks: 0 }
  expect volume.read(1, 0, 32 * 64).all(byte => byte == 0)
  expect Volume.mount(copy volume.image()).free_runs == 32
}

test "the largest blocks hold a write that begins and ends inside one" {
  block_size = 65_536
  var volume = Volume.format(Options { capacity: 1, block_size, run_blocks: each(1, 3) })
  volume.create(0)
  bytes = List.filled_by(4 * block_size, i => u8(i % 251 + 1))
  volume.write(0, exbibyte + 9, bytes)

  expected = concat([List.filled(block_size + 9, u8(0)), bytes, List.filled(block_size, u8(0))])
  expect volume.read(0, exbibyte - block_size, expected.size) == expected
  var out = List.filled(expected.size, u8(0xdd))
  volume.read_into(0, exbibyte - block_size, edit out)
  expect out == expected
}
