// Compares a copy with a plain version, which writes the original's ranges to a new file, and asks
// the plain search whether each run has room in its turn.
import hashfs { Options, Problem, Range, Volume }
import random
import ./placement { Placement, Run }
import ./volumes { expect_same_files }

const file_limit = 3

// Offsets are within `reach` of one of these. The last lets a file have the largest size.
const reach = 3000
const landmarks = [0, (1 << 32) - 200, Int.max_value() - reach]
const areas: List<Range> = landmarks.map(offset => Range { offset, size: reach })

fn random_options(edit rng: random.Rng) -> Options {
  Options {
    capacity: 1 + rng.below(12_000),
    block_size: 64 << rng.below(4),
    run_blocks: 1 + rng.below(if rng.chance(0.8) { 3 } else { 32 }),
    file_limit,
    max_moves: u32(rng.below(3)),
    seed: u64(rng.below(1 << 32)),
  }
}

// A volume whose files 0 and 1 are scattered over the blocks of a deleted file.
fn random_volume(edit rng: random.Rng) -> Volume {
  var volume = Volume.format(random_options(edit rng))
  volume.create(2)
  for i in 0..40 {
    volume.write(2, i * 500, [u8(0xab); 500]) catch :no_room {}
  }

  volume.delete(2)
  for file in 0..2 {
    volume.create(file)
    for _ in 0..rng.below(16) {
      size = 1 + rng.below(if rng.chance(0.8) { 70 } else { 700 })
      bytes = if rng.chance(0.2) { List.filled(size, u8(0)) } else { rng.bytes(size) }
      at = if rng.chance(0.05) { reach - size } else { rng.below(reach - size) }
      volume.write(file, landmarks[rng.below(3)] + at, bytes) catch :no_room {}
    }
  }

  volume
}

// The runs that some ranges would be in, in rising order.
fn runs_of(ranges: [Range], options: Options) -> List<Int> {
  var runs = Set<Int>()
  for range in ranges {
    for i in 0..range.size {
      runs.add((range.offset + i) / (options.block_size * options.run_blocks))
    }
  }

  runs.keys()
}

// Returns false if a run has no room, and the target is then of no more use.
fn plain_copy(edit source: Volume, file: Int, edit target: Volume, new_file: Int) -> Bool {
  options = target.options()
  ranges = source.written_ranges(file)
  target.create(new_file)
  var trial = copy target
  for run in runs_of(ranges, options) {
    if not Placement.of(trial).has_room(Run { file: new_file, run }) { return false }
    trial.write(new_file, run * options.block_size * options.run_blocks, "x")
  }

  // A block at a time, so that the runs are placed in the same order.
  for range in ranges {
    for at in 0..range.size by 64 {
      offset = range.offset + at
      target.write(new_file, offset, source.read(file, offset, min(64, range.size - at)))
    }
  }

  true
}

fn contents(edit volume: Volume, file: Int) -> List<u8> {
  var bytes = List<u8>()
  for offset in landmarks { bytes.extend(volume.read(file, offset, reach)) }
  bytes
}

// Copies file 0 to file 2, both ways.
fn compare_file_copies(edit source: Volume, edit target: Volume) {
  var before = copy target, expected = copy target
  image = copy source.image()
  needed = runs_of(source.written_ranges(0), target.options()).size
  expect source.runs_needed(0, target.options()) == needed

  if plain_copy(edit source, 0, edit expected, 2) {
    source.copy_file(0, edit target, 2)
    expect target.info(2)?.size == source.info(0)?.size and target.info(2)?.runs == needed
    expect contents(edit target, 2) == contents(edit source, 0)
  } else {
    expect source.copy_file(0, edit target, 2) fails :no_room
    if needed > before.free_runs { expect target.image() == before.image() }
    expected = copy before
  }

  var mounted = Volume.mount(copy target.image())
  expect_same_files(edit target, edit expected, also_read: areas)
  expect_same_files(edit mounted, edit expected, also_read: areas)
  expect source.image() == image

  // It's an ordinary file, whose chain leads to all of its runs.
  if target.info(2) is not none { target.delete(2) }
  expect_same_files(edit target, edit before, also_read: areas)
}

test "a file's copy agrees with the plain version, whatever the two volumes' options" (seed: u64) {
  set_time_limit(120s)
  var rng = random.new(seed)
  var source = random_volume(edit rng), target = random_volume(edit rng)
  compare_file_copies(edit source, edit target)
}

// The targets above are seldom so tight that the limit on moves decides a copy.
test "a copy that fits by count is refused exactly when a run has no chain of moves" (seed: u64) {
  set_time_limit(120s)
  var rng = random.new(seed)
  var source = random_volume(edit rng)
  var options = Options { ..random_options(edit rng), block_size: 64, run_blocks: 1 }
  options.capacity = (source.runs_needed(0, options) + 2 + rng.below(6)) * 64
  var target = Volume.format(options)
  target.create(0)
  target.write(0, 0, rng.bytes(128))
  compare_file_copies(edit source, edit target)
}

test "a volume's copy agrees with the plain version, whatever its options" (seed: u64) {
  set_time_limit(120s)
  var rng = random.new(seed)
  var source = random_volume(edit rng)
  if rng.chance(0.3) { source.delete(0) }
  if rng.chance(0.5) { source.create(2) }
  options = random_options(edit rng)
  image = copy source.image()

  var expected = Volume.format(options)
  if source.list().all(file => plain_copy(edit source, file, edit expected, file)) {
    var copied = source.copy_volume(options)
    expect copied.options() == options and copied.image().size == expected.image().size
    expect not copied.image().contains([u8(0xab); 8])
    var mounted = Volume.mount(copy copied.image())
    expect_same_files(edit copied, edit expected, also_read: areas)
    expect_same_files(edit mounted, edit expected, also_read: areas)

    // The same volume gives the same copy.
    expect source.copy_volume(options).image() == copied.image()
  } else {
    expect source.copy_volume(options) fails :no_room
  }

  expect source.image() == image
}
