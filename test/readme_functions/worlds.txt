// This is Stet, but it's only a whole program once test/readme_functions.sh has added the README's
// two functions.
import io
import local/hashfs { Options, Volume }
import random
import splitmix

fn chunk_at(offset: Int) -> [u8; 8] { (~u64(offset)).le_bytes() }

fn world(options: Options, offsets: [Int]) -> Volume {
  var volume = Volume.format(options)
  volume.create(0)
  for offset in offsets { volume.write(0, offset, chunk_at(offset)) }
  volume
}

fn check_chunks(edit volume: Volume, offsets: [Int]) {
  for offset in offsets {
    if volume.read(0, offset, 8) != chunk_at(offset) { panic("the chunk at {offset} is wrong") }
  }
}

// Saves a small copy of a world, loads it, checks it, and returns the size of the save.
fn saved_size(take volume: Volume, offsets: [Int]) -> Int {
  save_small_copy(edit volume, "world.img")
  var saved = Volume.mount_checked(io.read("world.img"))
  check_chunks(edit saved, offsets)
  saved.image().size
}

fn row(count: Int) -> List<Int> { List.filled_by(count, i => i << 20) }

// Returns 257 chunks whose homes are the first two table blocks of any copy that has seed 0 and up
// to `table_blocks` of those.
fn crowd(table_blocks: u64) -> List<Int> {
  var offsets = List<Int>(), run: u64 = 0
  while offsets.size < 257 {
    hash = splitmix.mix(splitmix.mix(0) +% run *% splitmix.increment)
    if hash.mul_high(table_blocks) == 0 and splitmix.mix(hash).mul_high(table_blocks - 1) == 0 {
      offsets.push(Int(run) * 4096)
    }

    run += 1
  }

  offsets
}

// Both functions have to succeed with any options. Small blocks and few moves are the hardest.
fn try_random_world(edit rng: random.Rng) {
  options = Options {
    capacity: 1,
    block_size: 64 << rng.below(4),
    run_blocks: 1 + rng.below(4),
    file_limit: 1,
    max_moves: u32(rng.below(5)),
    seed: u64(rng.below(1 << 32)),
  }

  offsets = List.filled_by(rng.below(600), _ => rng.below(1 << 40) * 12)
  var volume = world(options, [])
  for offset in offsets { write_or_grow(edit volume, 0, offset, chunk_at(offset)) }
  check_chunks(edit volume, offsets)
  _ = saved_size(volume, offsets)
}

fn main() {
  var rng = random.new(1)
  for _ in 0..200 { try_random_world(edit rng) }

  if saved_size(world(Options { capacity: 1 << 30 }, row(1000)), row(1000)) != 4_263_936 {
    panic("the README's own world isn't as small as it was")
  }

  for block_size in [64, 128] {
    _ = saved_size(world(Options { capacity: 64 << 20, block_size }, row(10_000)), row(10_000))
  }

  // A first copy has three table blocks. The second crowd would also fill two of a far larger one.
  for offsets in [crowd(3), crowd(200)] {
    if saved_size(world(Options { capacity: 8 << 20 }, offsets), offsets) > 3 << 20 {
      panic("a crowd's save is too large")
    }
  }
}
