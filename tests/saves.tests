// A checked save either loads with the files, sizes and bytes that were saved, or is refused.
import hashfs { DamagedSave, FileInfo, Options, Problem, Range, Transfers, Volume }
import random
import sim
import ./volumes { expect_same_files, with_file }

fn save(edit volume: Volume) -> List<u8> {
  var saved = List<u8>()
  volume.save_checked(bytes => saved.extend(bytes))
  saved
}

fn load(take saved: List<u8>) -> Volume { Volume.mount_checked(saved) }

fn expect_refused(take saved: List<u8>) { expect load(saved) fails DamagedSave(_) }

fn keep() -> Volume { with_file(Options { capacity: 2 << 20 }, 1, 0, "keep") }

fn castle() -> Volume {
  var volume = keep()
  volume.write(1, 4096, "castle")
  volume
}

test "a save is refused with one bit flipped, or with its last byte cut off" {
  var volume = castle()
  intact = save(edit volume)
  var loaded = load(intact)
  expect loaded.read(1, 0, 4) == "keep" and loaded.read(1, 4096, 6) == "castle"

  in_data = intact.find_bytes("castle") else panic("it was written")
  (in_mask, in_file_size, in_max_moves) = (9 * 4096 + 128 + 4, 4096 + 32 + 8, 28)
  for at in [in_data, in_mask, in_file_size, in_max_moves] {
    var flipped = copy intact
    flipped[at] ^= 1
    expect_refused(flipped)
  }

  expect_refused(copy intact[..intact.size - 1])
}

test "a volume and its loaded save can each be changed, and saved and loaded again in either way" {
  var volume = castle()
  var loaded = load(save(edit volume))
  if each(false, true) { volume = loaded }
  volume.write(1, 1 << 40, "moat")
  volume.clear(1, 0, 4)

  var again = match each("checked", "unchecked", "checked, but loaded unchecked") {
    "checked" => load(save(edit volume))
    "unchecked" => Volume.mount(copy volume.image())
    else => Volume.mount(save(edit volume))
  }

  expect again.info(1) == volume.info(1) and again.read(1, 0, 4) == "\0\0\0\0"
  expect again.read(1, 4096, 6) == "castle" and again.read(1, 1 << 40, 4) == "moat"
}

test "an unchecked save isn't taken for a checked one" {
  var volume = castle()
  expect_refused(copy volume.image())
  _ = save(edit volume)
  volume.write(1, 0, "ruin")
  expect_refused(copy volume.image())
  expect_refused(List.filled(each(0, 47, 48, 4096), u8(0)))
  expect "{DamagedSave {}}" == "the save has changed since it was made, or it isn't a checked save"
}

test "a save that can't be stored fails with the caller's own failure, and play goes on" {
  var volume = castle()
  expect volume.save_checked(_ => fail Problem.no_room) fails :no_room
  volume.write(1, 0, "ruin")
  var loaded = load(save(edit volume))
  expect loaded.read(1, 0, 4) == "ruin"
}

test "a checked save is made and loaded with no copy of its image" {
  allocated = sim.bytes_allocated(() => {
    var volume = castle()
    volume.save_checked(_ => {})
    volume = Volume.mount_checked(volume.unmount())
    expect volume.read(1, 4096, 6) == "castle"
  })

  expect 2 << 20 < allocated < 3 << 20
}

test "a save that was only partly written is refused, over zeros or over an older one" {
  var volume = with_file(Options { capacity: 2 << 20 }, 1)
  for i in 0..100 { volume.write(1, i << 40, "one {i}") }
  first = save(edit volume)
  tenth = first.size / 10
  expect_refused(concat([first[..tenth], List.filled(first.size - tenth, u8(0))]))

  volume.delete(1)
  volume.create(2)
  for i in 0..100 { volume.write(2, i << 40, "two {i}") }
  second = save(edit volume)
  expect_refused(concat([second[..tenth], first[tenth..]]))

  var older = load(first), newer = load(second)
  expect older.list() == [1] and newer.list() == [2]
  for i in 0..100 {
    expect older.read(1, i << 40, 7).starts_with("one {i}\0")
    expect newer.read(2, i << 40, 7).starts_with("two {i}\0")
  }
}

fn save_with_one_write(edit volume: Volume) -> List<u8> {
  before = volume.transfers()
  saved = save(edit volume)
  expect volume.transfers()
    == Transfers { ..before, writes: before.writes + 1, blocks_written: before.blocks_written + 1 }
  saved
}

test "a volume's saves have the same bytes, even once it's loaded, and take one write each" {
  var volume = keep()
  first = save_with_one_write(edit volume)
  expect first.size == 2_138_112 and save_with_one_write(edit volume) == first
  var loaded = load(first)
  expect save_with_one_write(edit loaded) == first
}

test "a volume with no files is saved and loaded" {
  var volume = Volume.format(Options { capacity: 2 << 20 })
  loaded = load(save(edit volume))
  expect loaded.list().is_empty() and loaded.free_runs == 128
}

test "a copy of a loaded save has no checksum until it's saved itself" {
  var volume = keep()
  volume = load(save(edit volume))
  image = volume.copy_volume(volume.options()).unmount()
  expect_refused(image)

  var mounted = Volume.mount(image)
  var loaded = load(save(edit mounted))
  expect loaded.read(1, 0, 4) == "keep"
}

test "a cleared range is still zeros and holes after a save" {
  var volume = with_file(Options { capacity: 2 << 20 }, 1, 0, List.filled(49_152, u8(1)))
  volume.clear(1, 10_000, 30_000)

  var loaded = load(save(edit volume))
  expect loaded.read(1, 0, 49_152) == concat([[u8(1); 10_000], [u8(0); 30_000], [u8(1); 9152]])
  expect loaded.info(1) == FileInfo { size: 49_152, runs: 2, blocks: 6 } and loaded.free_runs == 126
  expect loaded.written_ranges(1)
    == [Range { offset: 0, size: 12_288 }, Range { offset: 36_864, size: 12_288 }]
}

test "a file whose write was refused can be written, cleared, saved and deleted" {
  options = Options { capacity: 4096, block_size: 64, run_blocks: 1, max_moves: 1 }
  var volume = with_file(options, 0, 0, [u8(1); 2048])
  expect volume.write(0, 2048, [u8(1); 2048]) fails :no_room
  expect volume.free_runs == 32
  volume.write(0, 1 << 40, [u8(1)])
  volume.clear(0, 0, 64)

  var loaded = load(save(edit volume))
  expect loaded.info(0) == FileInfo { size: (1 << 40) + 1, runs: 32, blocks: 32 }
  expect loaded.read(0, 0, 4096) == concat([[u8(0); 64], [u8(1); 1984], [u8(0); 2048]])
  loaded.delete(0)
  expect loaded.free_runs == 64
}

// Writes, clears and deletes in a small volume's two files.
fn play(edit volume: Volume, edit rng: random.Rng) {
  for _ in 0..rng.below(20) {
    (file, offset, size) = (rng.below(2), rng.below(3000), rng.below(300))
    volume.create(file) catch :file_exists {}
    match rng.below(10) {
      0 => volume.delete(file)
      1..=3 => volume.clear(file, offset, size)
      else => volume.write(file, offset, rng.bytes(size)) catch :no_room {}
    }
  }
}

fn small_volume(edit rng: random.Rng) -> Volume {
  var volume = Volume.format(Options {
    capacity: 1 + rng.below(4000),
    block_size: 64 << rng.below(3),
    run_blocks: 1 + rng.below(3),
    file_limit: 2,
    seed: u64(rng.below(1 << 32)),
  })

  play(edit volume, edit rng)
  volume
}

// The result may happen to be the whole of either save.
fn after_accident(saved: [u8], older: [u8], edit rng: random.Rng) -> List<u8> {
  var bytes = copy saved
  from = rng.below(if rng.chance(0.3) { 64 } else { saved.size })
  to = if rng.chance(0.5) { saved.size } else { rng.between(from, saved.size) }
  match rng.below(7) {
    0 => bytes[from] ^= u8(1 << rng.below(8))
    1 => bytes[from..to].fill(0)
    2 => bytes[from..to].copy_from(older[from..to])
    3 => bytes[from..to].copy_from(rng.bytes(to - from))
    4 => bytes = concat([saved[from..to], saved[..from], saved[to..]])
    5 => bytes.truncate(from)
    else => bytes.grow_by(from, 0)
  }

  bytes
}

test "any save loads as it was made, and is refused after any change" (seed: u64) {
  set_time_limit(120s)
  var rng = random.new(seed)
  var volume = small_volume(edit rng)
  var older = save(edit volume)
  for _ in 0..4 {
    play(edit volume, edit rng)
    saved = save(edit volume)
    for _ in 0..20 {
      found = after_accident(saved, older, edit rng)
      if found == older {
        expect load(found).image() == older
      } else if found != saved {
        expect_refused(found)
      }
    }

    var loaded = load(saved)
    expect_same_files(edit loaded, edit volume, also_read: [Range { offset: 0, size: 3300 }])
    if rng.chance(0.5) { volume = loaded }
    older = saved
  }
}

test "every bit of a save is checked" (seed: u64) {
  set_time_limit(120s)
  var volume = Volume.format(Options { capacity: 1, block_size: 64, file_limit: 2, seed })
  var rng = random.new(seed)
  play(edit volume, edit rng)
  intact = save(edit volume)
  for bit in 0..8 * intact.size {
    var flipped = copy intact
    flipped[bit / 8] ^= u8(1 << (bit % 8))
    expect_refused(flipped)
  }
}
