import hashfs { FileInfo, Options, Problem, Range, Volume }
import random
import ./old_images { digest, old_image }
import ./volumes { expect_mountable, with_file }

const two_mebibytes = Options { capacity: 2 << 20 }

fn filled(size: Size, byte: u8) -> List<u8> { List.filled(size, byte) }

test "a cleared block becomes a hole" {
  var volume = with_file(two_mebibytes, 0, 0, filled(16_384, 1))
  volume.clear(0, 4096, 4096)
  expect volume.read(0, 0, 16_384) == concat([filled(4096, 1), filled(4096, 0), filled(8192, 1)])
  expect volume.info(0) == FileInfo { size: 16_384, runs: 1, blocks: 3 }
  expect volume.written_ranges(0)
    == [Range { offset: 0, size: 4096 }, Range { offset: 8192, size: 8192 }]
  expect_mountable(edit volume)
}

test "clearing small chunks one at a time frees their block, and its run" {
  var volume = with_file(two_mebibytes, 0, 100, "campfire")
  volume.clear(0, 100, 4)
  expect volume.read(0, 100, 8) == "\0\0\0\0fire"
  expect volume.info(0) == FileInfo { size: 108, runs: 1, blocks: 1 }

  volume.clear(0, 104, 4)
  expect volume.info(0) == FileInfo { size: 108, runs: 0, blocks: 0 }
  expect volume.written_ranges(0).is_empty() and volume.free_runs == volume.total_runs()
  expect_mountable(edit volume)
}

test "a clear makes room on a full volume" {
  var volume = with_file(two_mebibytes, 7)
  for i in 0..128 { volume.write(7, i << 40, "x") }
  expect volume.write(7, 1 << 50, "y") fails :no_room

  volume.clear(7, 127 << 40, 1 << 40)
  expect volume.free_runs == 1
  volume.write(7, 1 << 50, "y")
  for i in 0..127 { expect volume.read(7, i << 40, 1) == "x" }
  expect_mountable(edit volume)
}

test "the longest range is cleared at once, and in no other file" {
  var volume = Volume.format(Options { capacity: 2 << 20, run_blocks: each(4, 3) })
  offsets = [0, 1 << 40, Int.max_value() - 1]
  for file in [1, 2] {
    volume.create(file)
    for offset in offsets { volume.write(file, offset, "x") }
  }

  free_runs = volume.free_runs
  volume.clear(1, 0, Int.max_value())
  expect volume.free_runs == free_runs + 3
  expect volume.info(1) == FileInfo { size: Int.max_value(), runs: 0, blocks: 0 }
  expect volume.info(2) == FileInfo { size: Int.max_value(), runs: 3, blocks: 3 }
  for offset in offsets {
    expect volume.read(1, offset, 1) == "\0" and volume.read(2, offset, 1) == "x"
  }

  expect_mountable(edit volume)
}

test "written zeros take room until a clear touches their block" {
  var volume = with_file(two_mebibytes, 0, 0, filled(8192, 0))
  image = copy volume.image()
  volume.clear(0, 5000, 0)
  expect volume.info(0)?.blocks == 2 and volume.image() == image

  volume.clear(0, 5000, 1)
  expect volume.info(0) == FileInfo { size: 8192, runs: 1, blocks: 1 }
  expect volume.written_ranges(0) == [Range { offset: 0, size: 4096 }]
}

test "a clear fails as a read does, and then changes nothing" {
  var volume = with_file(two_mebibytes, 0, 0, "x")
  volume.write(0, Int.max_value() - 1, "z")
  image = copy volume.image()
  (offset, size) = each(
    (-1, 1),
    (Int.max_value() - 1, 2),
    (-1, 0),
    (1, Int.max_value()),
    (1, -1),
    (0, Int.min_value()),
  )
  expect volume.clear(each(-1, 1, 1024, 1 << 32), offset, size) fails :no_such_file
  expect volume.clear(0, offset, size) fails :bad_range
  expect volume.image() == image
}

test "a range past the file's size can still touch its last block" {
  var volume = with_file(two_mebibytes, 0, 0, "\0")
  volume.clear(0, 4096, 1 << 50)
  expect volume.info(0) == FileInfo { size: 1, runs: 1, blocks: 1 }
  volume.clear(0, 4095, 1 << 50)
  expect volume.info(0) == FileInfo { size: 1, runs: 0, blocks: 0 }
}

test "cleared bytes don't come back when their block or their slot is written again" {
  var volume = with_file(two_mebibytes, 0, 0, filled(2 << 20, 0xee))
  volume.clear(0, 4096, 28_672)
  volume.create(1)
  for file in [0, 1] { volume.write(file, 5000, "x") }
  expected = concat([filled(904, 0), "x", filled(27_767, 0)])
  expect volume.read(0, 4096, 28_672) == expected and volume.read(1, 4096, 28_672) == expected
}

test "a copy of a file that ends in a hole has its size" {
  var volume = with_file(two_mebibytes, 0, 0, filled(40_000, 1))
  kept = each(0, 4096)
  volume.clear(0, kept, 40_000)
  var copied = volume.copy_volume(Options { capacity: 1, block_size: 512 })
  expect copied.info(0) == FileInfo { size: 40_000, runs: kept / 2048, blocks: kept / 512 }
  expect copied.read(0, 0, 40_000) == concat([filled(kept, 1), filled(40_000 - kept, 0)])
  expect_mountable(edit copied)
}

test "a clear that frees no run takes a few transfers, however many runs the file has" {
  var volume = with_file(two_mebibytes, 0, 0, filled(2 << 20, 1))
  (offset, size, runs) = each((1, 16_382, 1), (5000, 1, 1), (1, 32_766, 2), (1 << 40, 32_768, 2))
  before = volume.transfers()
  volume.clear(0, offset, size)
  expect volume.transfers().reads - before.reads <= 4 * runs
  expect volume.transfers().writes - before.writes <= 3 * runs
  expect volume.free_runs == 0
}

fn transfers_to_clear(edit volume: Volume, file: Int, offset: Int, size: Int) -> Int {
  before = volume.transfers()
  volume.clear(file, offset, size)
  volume.transfers().reads + volume.transfers().writes - before.reads - before.writes
}

// test/chunks.sh does the same with 500 × 500 chunks.
test "the oldest chunks of a world are cleared in a few transfers each, and so is an empty row" {
  var volume = Volume.format(Options { capacity: 8 << 20 })
  volume.create(0)
  for y in 0..40 { volume.write(0, y << 36, filled(40 * 4096, 1)) }
  run_blocks = each(4, 1)
  volume = Volume.mount(volume.copy_volume(Options { capacity: 8 << 20, run_blocks }).unmount())

  for y in 0..8 {
    for x in 0..8 {
      expect transfers_to_clear(edit volume, 0, (y << 36) + x * 4096, 4096) <= 24
    }
  }

  expect volume.info(0)?.blocks == 1536 and volume.info(0)?.runs == 1536 / run_blocks
  expect transfers_to_clear(edit volume, 0, 1000 << 36, 40 * 4096) <= 4 * 40
  expect_mountable(edit volume)
}

test "an image that the first version saved opens, and its oldest runs are as quick to clear" {
  var volume = with_file(two_mebibytes, 7)
  for i in 0..128 { volume.write(7, i << 40, "x") }
  image = old_image(volume)
  expect digest(image) == "d2875e8ec648d785"

  volume = Volume.mount(image)
  for i in 0..128 { expect volume.read(7, i << 40, 1) == "x" }
  for i in [0, 64] { expect transfers_to_clear(edit volume, 7, i << 40, 1) <= 24 }
  expect volume.free_runs == 2

  if each(false, true) { volume = Volume.mount(volume.unmount()) }
  for i in 0..128 {
    expect volume.read(7, i << 40, 1) == if i is 0 | 64 { "\0" } else { "x" }
  }

  volume.delete(7)
  expect volume.free_runs == 128
}

// Runs of 64 bytes have the largest numbers, and each of these has a twin that's 2^56 runs away.
fn random_run(edit rng: random.Rng) -> Int { (rng.below(2) << 56) + rng.below(150) }

test "a clear's cost is bounded by the fewer of its range's runs and its file's" (seed: u64) {
  set_time_limit(120s)
  var rng = random.new(seed), held = Set<Int>()
  options = Options { capacity: 1 << 16, block_size: 64, run_blocks: 1, file_limit: 1, seed }
  var volume = Volume.format(options)
  volume.create(0)
  for _ in 0..30 {
    for _ in 0..rng.below(30) {
      run = random_run(edit rng)
      volume.write(0, run * 64, "{run}") catch :no_room { continue }
      held.add(run)
    }

    if rng.chance(0.2) { volume = Volume.mount(old_image(volume)) }
    first = random_run(edit rng)
    touched = 1 + rng.below(if rng.chance(0.7) { 3 } else { 200 })
    expect transfers_to_clear(edit volume, 0, first * 64, touched * 64)
      <= 11 * min(touched, held.size) + 15
    held.retain(run => not (first <= run < first + touched))
    expect volume.info(0)?.runs == held.size

    // Mounting finds nothing to mend.
    expect Volume.mount(copy volume.image()).image() == volume.image()
  }

  for run in held { expect volume.read(0, run * 64, 64).starts_with("{run}\0") }
}
