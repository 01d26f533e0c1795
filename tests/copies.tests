import hashfs { FileInfo, Options, Problem, Range, Transfers, Volume }
import sim
import ./volumes { with_file }

const mebibyte = 1 << 20

// A volume whose file has the byte i + 1 at i × 2^40, for each i below `count`.
fn with_lone_bytes(capacity: Int, number: Int, count: Int) -> Volume {
  var volume = with_file(Options { capacity }, number)
  for i in 0..count { volume.write(number, i << 40, [u8(i + 1)]) }
  volume
}

test "a copy takes the blocks and runs of its own volume" {
  var source = with_file(Options { capacity: 1 }, 0, 0, "a")
  source.write(0, 20_000, "b")
  ranges: List<Range> = [Range { offset: 0, size: 4096 }, Range { offset: 16_384, size: 3617 }]
  expect source.written_ranges(0) == ranges

  (block_size, run_blocks, runs, blocks, copied_ranges) =
    each((512, 3, 7, 16, ranges), (32_768, 1, 1, 1, copy [Range { offset: 0, size: 20_001 }][..]))
  var target = Volume.format(Options { capacity: 1, block_size, run_blocks })
  expect source.runs_needed(0, target.options()) == runs
  source.copy_file(0, edit target, 5)
  var mounted = Volume.mount(copy target.image())
  expect target.info(5) == FileInfo { size: 20_001, runs, blocks }
  expect mounted.info(5) == target.info(5) and mounted.written_ranges(5) == copied_ranges
  expect mounted.read(5, 0, 40_000) == source.read(0, 0, 40_000)
}

test "a copy can reach the largest Int, in a run that would end past it" {
  var source =
    with_file(Options { capacity: 1, run_blocks: each(3, 4) }, 0, Int.max_value() - 1, "z")
  var target =
    Volume.format(Options { capacity: 8192, block_size: 512, run_blocks: each(1, 3, 32) })
  source.copy_file(0, edit target, 0)
  var mounted = Volume.mount(target.unmount())
  expect mounted.info(0)?.size == Int.max_value() and mounted.info(0)?.blocks == 8
  expect mounted.read(0, Int.max_value() - 2, 2) == "\0z"
}

test "a copy fails with the first problem that applies" {
  var source = with_lone_bytes(4 * mebibyte, 900, 129)
  var target = with_file(Options { capacity: 2 * mebibyte }, 1)
  image = copy target.image()
  expect source.copy_file(each(-1, 0, 1024), edit target, each(-1, 0, 1)) fails :no_such_file
  expect source.copy_file(900, edit target, each(-1, 1024, 1 << 32)) fails :bad_file_number
  expect source.copy_file(900, edit target, 1) fails :file_exists
  expect target.image() == image
}

test "a copy that needs more runs than are free doesn't touch the target" {
  var source = with_lone_bytes(4 * mebibyte, 900, 129)
  var target = Volume.format(Options { capacity: 2 * mebibyte })
  (image, before) = (copy target.image(), target.transfers())
  expect source.copy_file(900, edit target, 900) fails :no_room
  expect target.image() == image and target.transfers() == before and target.list().is_empty()

  target.create(900)
  expect source.copy_file(900, edit target, 900) fails :file_exists
}

test "a copy that the move limit stops leaves no file, and uses up no room" {
  old_bytes = List.filled_by(640, i => u8.wrap(i) | 1)
  options = Options { capacity: 12_800, block_size: 64, run_blocks: 1, max_moves: 0 }
  var target = with_file(options, 0, 0, old_bytes)
  var source = with_file(Options { capacity: 1 }, 0, 0, List.filled(12_160, u8(2)))
  expect source.runs_needed(0, options) == 190 and target.free_runs == 190

  expect source.copy_file(0, edit target, 1) fails :no_room
  expect target.list() == [0] and target.free_runs == 190 and target.read(0, 0, 640) == old_bytes
  expect Volume.mount(target.unmount()).list() == [0]
}

test "an empty file can be copied into a full volume" {
  var source = with_file(Options { capacity: 1 }, 0)
  var target = with_lone_bytes(2 * mebibyte, 7, 128)
  source.copy_file(0, edit target, 3)
  expect Volume.mount(target.unmount()).info(3) == FileInfo { size: 0, runs: 0, blocks: 0 }
}

// File 2 has "x" at offset 5, in a volume whose every block has a deleted file's bytes.
fn reused() -> Volume {
  var volume =
    with_file(Options { capacity: 2 * mebibyte }, 1, 0, List.filled(2 * mebibyte, u8(0xab)))
  volume.delete(1)
  volume.create(2)
  volume.write(2, 5, "x")
  volume
}

test "a copy from smaller blocks doesn't show a deleted file's bytes" {
  var source = with_file(Options { capacity: 1, block_size: 64 }, 0, 5, "y"), target = reused()
  source.copy_file(0, edit target, 1)
  expect target.read(1, 0, 16_384) == concat([[u8(0); 5], "y", [u8(0); 16_378]])
}

test "each volume counts its own transfers" {
  var source = with_file(Options { capacity: 1 }, 0, 0, List.filled(16_384, u8(1)))
  var target = Volume.format(Options { capacity: 1 })
  (from, to) = (source.transfers(), target.transfers())
  source.copy_file(0, edit target, 0)

  // The source finds the run to list it, finds it again, and reads its four blocks.
  expect source.transfers()
    == Transfers { ..from, reads: from.reads + 3, blocks_read: from.blocks_read + 6 }

  // The target finds a free slot, and finds it again. It writes the entry, the four blocks, their
  // mask and the file's record.
  expect target.transfers() == Transfers {
    reads: to.reads + 2,
    blocks_read: to.blocks_read + 2,
    writes: to.writes + 4,
    blocks_written: to.blocks_written + 7,
  }
}

test "a full volume grows, with its empty files too" {
  var full = with_lone_bytes(2 * mebibyte, 7, 128)
  full.create(3)
  expect full.write(7, 1 << 50, "x") fails :no_room

  options = Options { capacity: 4 * mebibyte }
  var grown = full.copy_volume(options)
  expect grown.options() == options and grown.list() == [3, 7]
  expect grown.free_runs == 128 and grown.total_runs() == 256

  grown.write(7, 1 << 50, "x")
  if each(false, true) { grown = Volume.mount(grown.unmount()) }
  for i in 0..128 { expect grown.read(7, i << 40, 1) == [u8(i + 1)] }
  expect grown.read(7, 1 << 50, 1) == "x"
}

fn chunk(i: Int) -> List<u8> { List.filled_by(4096, at => u8((i + at) % 251)) }

test "a roomy volume has a small copy, which later writes don't reach" {
  set_time_limit(120s)
  var roomy = with_file(Options { capacity: 1 << 30 }, 0)
  for i in 0..1000 { roomy.write(0, i << 20, chunk(i)) }

  var small = roomy.copy_volume(Options { capacity: 4 * mebibyte, run_blocks: 1 })
  expect small.free_runs == 24 and small.total_runs() == 1024 and small.image().size == 4_263_936
  roomy.write(0, 0, "later")
  for i in 0..1000 {
    before = small.transfers().reads
    expect small.read(0, i << 20, 4096) == chunk(i)
    expect small.transfers().reads - before <= 3
  }
}

test "a volume's copy fails for a file's number before it fails for room" {
  var volume = with_lone_bytes(4 * mebibyte, 900, 129)
  expect volume.copy_volume(Options { capacity: 2 * mebibyte }) fails :no_room
  expect volume.copy_volume(Options { capacity: 4 * mebibyte, file_limit: 901 }).list() == [900]

  // This is so even if an earlier file has no room.
  if each(false, true) {
    volume.create(0)
    volume.write(0, 0, List.filled(mebibyte, u8(1)))
  }

  (capacity, run_blocks) = each((2 * mebibyte, 4), (4 * mebibyte, 4), (1, 1))
  expect volume.copy_volume(Options {
    capacity,
    run_blocks,
    file_limit: 900,
  }) fails :bad_file_number
}

test "files that fit one by one but not together are refused before any is read" {
  var volume = with_lone_bytes(4 * mebibyte, 0, 128)
  volume.create(1)
  volume.write(1, 0, "x")
  before = volume.transfers()
  expect volume.copy_volume(Options { capacity: 2 * mebibyte }) fails :no_room
  expect volume.transfers().blocks_read - before.blocks_read <= 2 * 129
}

test "a volume's copy has none of a deleted file's bytes in its image" {
  var volume = reused()
  expect volume.image().contains([u8(0xab); 8])
  var clean = volume.copy_volume(volume.options())
  expect not clean.image().contains([u8(0xab); 8]) and clean.read(2, 0, 7) == "\0\0\0\0\0x\0"
}

test "a volume with no files is copied as a newly formatted one" {
  var volume = reused()
  volume.delete(2)
  options = Options { capacity: 1, block_size: 64, file_limit: 1 }
  expect volume.copy_volume(options).image() == Volume.format(options).image()
}

test "a copy takes a few numbers for each run, however long or many its ranges are" {
  (runs, run_size) = (2000, 2048)
  options = Options { capacity: 2 * runs * run_size, block_size: 64, run_blocks: 32 }
  var source = with_file(options, 0)
  (step, bytes) = each((128, List.filled(1, u8(1))), (run_size, List.filled(run_size, u8(1))))
  for offset in 0..runs * run_size by step { source.write(0, offset, bytes) }

  // A mounted disk never moves to huge pages, and one this roomy has no searches for room.
  var target = Volume.mount(Volume.format(Options { capacity: 8 << 20 }).unmount())
  allocated = sim.bytes_allocated(() => source.copy_file(0, edit target, 0))
  expect allocated < 48 * runs + 2 * 65_536
}
