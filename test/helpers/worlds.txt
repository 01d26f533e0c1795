// This is Stet, but it's only a whole program once test/helpers.sh has added the README's helpers.
import io
import local/hashfs { Options, Volume }
import splitmix

fn chunk_at(offset: Int) -> [u8; 8] { (~u64(offset)).le_bytes() }

fn world(options: Options, offsets: [Int]) -> Volume {
  var volume = Volume.format(options)
  volume.create(0)
  for offset in offsets { volume.write(0, offset, chunk_at(offset)) }
  volume
}

fn check_chunks(edit volume: Volume, offsets: [Int]) {
  for offset in offsets {
    if volume.read(0, offset, 8) != chunk_at(offset) { panic("the chunk at {offset} is wrong") }
  }
}

// Saves a small copy of a world, loads it, checks it, and returns the size of the save.
fn saved_size(options: Options, offsets: [Int]) -> Int {
  var volume = world(options, offsets)
  save_small_copy(edit volume, "world.img")
  var saved = Volume.mount_checked(io.read("world.img"))
  check_chunks(edit saved, offsets)
  saved.image().size
}

fn row(count: Int) -> List<Int> { List.filled_by(count, i => i << 20) }

// Returns 257 chunks whose homes are the first two table blocks of any copy that has seed 0 and up
// to `table_blocks` of those.
fn crowd(table_blocks: u64) -> List<Int> {
  var offsets = List<Int>(), run: u64 = 0
  while offsets.size < 257 {
    hash = splitmix.mix(splitmix.mix(0) +% run *% splitmix.increment)
    if hash.mul_high(table_blocks) == 0 and splitmix.mix(hash).mul_high(table_blocks - 1) == 0 {
      offsets.push(Int(run) * 4096)
    }

    run += 1
  }

  offsets
}

fn main() {
  if saved_size(Options { capacity: 1 << 30 }, row(1000)) != 4_263_936 {
    panic("the README's own world isn't as small as it was")
  }

  for block_size in [64, 128] {
    _ = saved_size(Options { capacity: 64 << 20, block_size }, row(10_000))
  }

  // Its first copy has three table blocks, and a copy with twice the room has five.
  if saved_size(Options { capacity: 8 << 20 }, crowd(3)) > 3 << 20 { panic("a save is too large") }
}
