import hashfs { Options, Range, Volume }
import ./volumes { with_file }

// File 0 has bytes across two blocks, a written zero, a range across two runs, and its last byte.
fn scattered() -> Volume {
  var volume = with_file(Options { capacity: 1 }, 0)
  volume.write(0, 4090, "ten bytes.")
  volume.write(0, 16_384, "\0")
  volume.write(0, 12_288, List.filled(4096, u8(1)))
  volume.write(0, Int.max_value() - 3, "end")
  volume
}

test "ranges cover the written blocks, join across runs, and stop at the file's size" {
  var volume = scattered()
  expect volume.written_ranges(0) == [
    Range { offset: 0, size: 8192 },
    Range { offset: 12_288, size: 8192 },
    Range { offset: Int.max_value() - 4095, size: 4095 },
  ]
}

test "an empty file has no ranges, and a missing one is reported" {
  var volume = with_file(Options { capacity: 1 }, 0)
  expect volume.written_ranges(0).is_empty()
  expect volume.written_ranges(each(-1, 1, 1024, 1 << 32)) fails :no_such_file
}

test "a range can reach the largest Int, in a run that would end past it" {
  var volume = with_file(Options { capacity: 1, block_size: 64, run_blocks: each(1..=32) }, 0)
  volume.write(0, Int.max_value() - 1, "z")
  expect volume.written_ranges(0) == [Range { offset: Int.max_value() - 63, size: 63 }]
}

test "the longest run can have sixteen ranges, or be a part of one" {
  var volume = with_file(Options { capacity: 1, block_size: 64, run_blocks: 32 }, 0)
  odd_blocks = List.filled_by(16, i => Range { offset: (2 * i + 1) * 64, size: 64 })
  for range in odd_blocks { volume.write(0, range.offset + 63, "x") }
  expect volume.written_ranges(0) == odd_blocks

  volume.write(0, 0, List.filled(2049, u8(0)))
  expect volume.written_ranges(0) == [Range { offset: 0, size: 2049 }]
}

test "listing takes just the transfers that find the file's runs, and changes nothing" {
  var volume = with_file(Options { capacity: 200 * 256, block_size: 64 }, 0)
  for run in 0..150 { volume.write(0, run << 40, "x") }
  image = copy volume.image()

  // A read of a hole in a run looks the run up, and reads no data.
  var reader = copy volume
  for run in 0..150 { _ = reader.read(0, (run << 40) + 64, 1) }

  before = volume.transfers()
  expect volume.written_ranges(0).size == 150
  expect volume.transfers() == reader.transfers() and volume.image() == image
  expect volume.transfers().reads - before.reads <= 2 * 150
}

test "the runs that a copy needs depend on its options" {
  var volume = scattered()
  expect volume.runs_needed(0, Options { capacity: 1 }) == 3
  expect volume.runs_needed(0, Options { capacity: 1, run_blocks: 1 }) == 5
  expect volume.runs_needed(0, Options { capacity: 1, block_size: 64, run_blocks: 1 }) == 5 * 64

  // No such volume is made, so its size costs nothing.
  expect volume.runs_needed(0, Options { capacity: 1 << 46, file_limit: 0xffff_ffff }) == 3
}

test "an empty file needs no runs, and a missing one is reported" {
  var volume = with_file(Options { capacity: 1 }, 0)
  expect volume.runs_needed(0, volume.options()) == 0
  expect volume.runs_needed(each(-1, 1, 1024, 1 << 32), volume.options()) fails :no_such_file
}

test "counting runs takes the same transfers as listing, and changes nothing" {
  var listed = scattered(), counted = scattered()
  _ = listed.written_ranges(0)
  _ = counted.runs_needed(0, Options { capacity: 1, block_size: 64, run_blocks: 3 })
  expect counted.transfers() == listed.transfers() and counted.image() == scattered().image()
}
