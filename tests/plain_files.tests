// Compares a volume with a plain version, which keeps a Map of each file's written bytes and knows
// nothing of hashing.
import hashfs { FileInfo, Options, Problem, Range, Volume }
import random
import ./placement { Placement, Run }

const file_limit = 3
const block_size = 64

// Offsets are near one of these, so that writes overlap and files are enormous.
const landmarks = [0, (1 << 32) - 200, (1 << 62) + 77]
const reach = 700

data Access { file: Int, offset: Int, size: Size }
data Area { file: Int, start: Int, end: Int }
type Step = create(Int) | delete(Int) | write(Access) | read(Access) | clear(Area)

type Model {
  run_size: Int,
  total_runs: Int,
  files: Map<Int, Map<Int, u8>> = Map(),
  sizes: [Int; file_limit] = [0; file_limit],
}

fn Model.read(self, access: Access) -> List<u8> {
  bytes = @files.get(access.file) else panic("the caller checked")
  List.filled_by(access.size, i => bytes.get(access.offset + i) else 0)
}

fn Model.clear(edit self, area: Area) {
  if area.start == area.end { return }
  edit bytes = @files.get(area.file) else panic("the caller checked")
  var blocks_in_use = Set<Int>()
  for offset in bytes.keys() {
    if area.start <= offset < area.end { bytes[offset] = 0 }
    if bytes.get(offset) != 0 { blocks_in_use.add(offset / block_size) }
  }

  bytes.retain((offset, _) => {
    block = offset / block_size
    blocks_in_use.has(block)
      or not (area.start / block_size <= block <= (area.end - 1) / block_size)
  })
}

// The runs or the blocks that hold a file's written bytes.
fn Model.touched(self, file: Int, unit: Int) -> Set<Int> {
  var units = Set<Int>()
  if @files.get(file) is some(bytes) {
    for offset, _ in bytes { units.add(offset / unit) }
  }

  units
}

fn Model.info(self, file: Int) -> FileInfo? {
  if not @files.has(file) { return none }
  FileInfo {
    size: @sizes[file],
    runs: @touched(file, @run_size).size,
    blocks: @touched(file, block_size).size,
  }
}

fn Model.ranges(self, file: Int) -> List<Range> {
  size = @info(file)?.size else panic("the caller checked")
  var ranges = List<Range>()
  for block in @touched(file, block_size).keys().sorted() {
    range = Range { offset: block * block_size, size: min(block_size, size - block * block_size) }
    if ranges.last() is some(last) and last.offset + last.size == range.offset {
      ranges[ranges.size - 1].size += range.size
    } else {
      ranges.push(range)
    }
  }

  ranges
}

fn Model.free_runs(self) -> Int {
  @total_runs - @files.keys().sum(file => @touched(file, @run_size).size)
}

fn Model.has_room(self, access: Access) -> Bool {
  var needed = Set<Int>()
  for i in 0..access.size { needed.add((access.offset + i) / @run_size) }
  needed.difference(@touched(access.file, @run_size)).size <= @free_runs()
}

fn random_step(edit rng: random.Rng) -> Step {
  file = rng.below(file_limit)
  size = rng.below(if rng.chance(0.8) { 70 } else { 300 })
  access = Access { file, offset: landmarks[rng.below(3)] + rng.below(reach - size), size }
  match rng.below(20) {
    0 => :delete(file)
    1..=4 => :create(file)
    5..=8 => :read(access)
    else => :write(access)
  }
}

// Most are short, and the rest may reach from one landmark to another, or to the largest Int.
fn random_clear(edit rng: random.Rng) -> Step {
  [a, b] = List.filled_by(2, _ => landmarks[rng.below(3)] + rng.below(reach)) else panic("two")
  (start, end) = match rng.below(10) {
    0 => (a, Int.max_value())
    1 => (min(a, b), max(a, b))
    2 => (a.round_up(block_size), a.round_up(block_size) + rng.below(5) * block_size)
    3..=5 => (a, a + rng.below(300))
    else => (a, a + rng.below(70))
  }

  :clear(Area { file: rng.below(file_limit), start, end })
}

fn take_step(edit volume: Volume, edit model: Model, step: Step, edit rng: random.Rng) {
  match step {
    :create(file) if model.files.has(file) => expect volume.create(file) fails :file_exists
    :create(file) => {
      volume.create(file)
      model.files[file] = Map()
      model.sizes[file] = 0
    }
    :delete(file) if model.files.has(file) => {
      volume.delete(file)
      _ = model.files.swap_remove(file)
    }
    :delete(file) => expect volume.delete(file) fails :no_such_file
    :read(access) if model.files.has(access.file) => expect_read(edit volume, model, access)
    :read(access) => expect volume.read(access.file, access.offset, 1) fails :no_such_file
    :write(access) if model.files.has(access.file) => {
      bytes = if rng.chance(0.15) {
        List.filled(access.size, u8(0))
      } else {
        rng.bytes(access.size)
      }

      write_to_both(edit volume, edit model, access, bytes)
    }
    :write(access) => expect volume.write(access.file, access.offset, "x") fails :no_such_file
    :clear(area) if model.files.has(area.file) => clear_both(edit volume, edit model, area)
    :clear(area) => expect volume.clear(area.file, area.start, 1) fails :no_such_file
  }
}

fn clear_both(edit volume: Volume, edit model: Model, area: Area) {
  (before, held) = (volume.transfers(), model.touched(area.file, model.run_size).size)
  volume.clear(area.file, area.start, area.end - area.start)
  model.clear(area)

  reads = volume.transfers().reads - before.reads
  writes = volume.transfers().writes - before.writes
  freed = held - model.touched(area.file, model.run_size).size
  expect reads <= 2 * held + 6 and writes <= 3 * freed + 4
  if freed == 0 and area.start / model.run_size == (area.end - 1) / model.run_size {
    expect reads <= 4 and writes <= 3
  }

  expect volume.info(area.file) == model.info(area.file)
}

// Says whether a write has to be accepted. Its runs get their slots one at a time, from the last,
// and each one's moves change the room for the next. So each is tried on a copy of the volume,
// which has to accept it exactly when the plain search finds room.
fn has_room_by_moves(volume: Volume, run_size: Int, access: Access) -> Bool {
  if access.size == 0 { return true }
  var trial = copy volume
  for run in reverse access.offset / run_size..(access.offset + access.size).ceil_div(run_size) {
    if not Placement.of(trial).has_room(Run { file: access.file, run }) {
      expect trial.write(access.file, run * run_size, "x") fails :no_room
      return false
    }

    trial.write(access.file, run * run_size, "x")
  }

  true
}

fn write_to_both(edit volume: Volume, edit model: Model, access: Access, bytes: [u8]) {
  has_room = has_room_by_moves(volume, model.run_size, access)

  // In a table of two blocks, every run may go in either, so only a full volume refuses one.
  if volume.total_runs() <= 4 { expect has_room == model.has_room(access) }

  if not has_room {
    expect volume.write(access.file, access.offset, bytes) fails :no_room
    return
  }

  volume.write(access.file, access.offset, bytes)
  edit stored = model.files.get(access.file) else panic("the caller checked")
  for i, byte in bytes {
    stored[access.offset + i] = byte
    model.sizes[access.file] = max(model.sizes[access.file], access.offset + i + 1)
  }
}

fn expect_read(edit volume: Volume, model: Model, access: Access) {
  var out = List.filled(access.size, u8(0xdd))
  before = volume.transfers()
  volume.read_into(access.file, access.offset, edit out)
  expect out == model.read(access)

  runs = (access.offset % model.run_size + access.size).ceil_div(model.run_size)
  expect volume.transfers().reads - before.reads <= 3 * runs
  expect volume.transfers().writes == before.writes
}

fn expect_matches_model(edit volume: Volume, model: Model) {
  expect volume.list() == model.files.keys().sorted()
  expect volume.free_runs == model.free_runs()
  for file in 0..file_limit {
    expect volume.info(file) == model.info(file)
    if not model.files.has(file) { continue }
    expect volume.written_ranges(file) == model.ranges(file)
    expect volume.runs_needed(file, volume.options()) == model.info(file)?.runs
    for offset in landmarks {
      expect_read(edit volume, model, Access { file, offset, size: reach })
    }
  }
}

// Plays a game in which some share of the steps are clears, and returns how it ends.
fn play(seed: u64, clear_share: F64) -> (Volume, Model) {
  var rng = random.new(seed)
  run_blocks = 1 + rng.below(3)
  var volume = Volume.format(Options {
    capacity: (1 + rng.below(24)) * run_blocks * block_size,
    block_size,
    run_blocks,
    file_limit,
    max_moves: u32(rng.below(5)),
    seed,
  })

  var model = Model { run_size: run_blocks * block_size, total_runs: volume.total_runs() }
  for turn in 1..=80 {
    step = if rng.chance(clear_share) { random_clear(edit rng) } else { random_step(edit rng) }
    take_step(edit volume, edit model, step, edit rng)
    if turn % 8 == 0 { expect_matches_model(edit volume, model) }

    // Mounting checks the table and the chains, and shows that the disk has all of the state.
    var mounted = Volume.mount(copy volume.image())
    expect mounted.image() == volume.image()
    if turn % 20 == 0 {
      expect_matches_model(edit mounted, model)
      volume = mounted
    }
  }

  (volume, model)
}

test "a crowded volume agrees with the plain version" (seed: u64) {
  set_time_limit(120s)
  _ = play(seed, 0.0)
}

test "a volume with cleared ranges agrees with the plain version, and so does its copy" (
  seed: u64,
) {
  set_time_limit(120s)
  var (volume, model) = play(seed, 0.35)
  options = Options { ..volume.options(), capacity: 1 << 16, run_blocks: 2, max_moves: 4 }
  var copied = Volume.mount(volume.copy_volume(options).unmount())
  expect_matches_model(edit copied, Model {
    ..model,
    run_size: 2 * block_size,
    total_runs: copied.total_runs(),
  })
}

// The games above seldom fill a volume so far that the limit on moves decides a write.
test "a write is refused exactly when one of its runs has no chain of moves" (seed: u64) {
  set_time_limit(120s)
  var rng = random.new(seed)
  run_size = block_size << rng.below(2)
  var volume = Volume.format(Options {
    capacity: (6 + rng.below(60)) * run_size,
    block_size: run_size,
    run_blocks: 1,
    file_limit,
    max_moves: u32(rng.below(4)),
    seed,
  })

  for file in 0..file_limit { volume.create(file) }
  for turn in 1..=120 {
    file = rng.below(file_limit)
    offset = rng.below(volume.total_runs() * run_size)
    bytes = rng.bytes(1 + rng.below(3 * run_size))
    if has_room_by_moves(volume, run_size, Access { file, offset, size: bytes.size }) {
      volume.write(file, offset, bytes)
    } else {
      expect volume.write(file, offset, bytes) fails :no_room
    }

    if turn % 40 == 0 {
      volume.delete(file)
      volume.create(file)
    }
  }
}
