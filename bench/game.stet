// Times a long game on a volume of a gibibyte: four worlds fill 95% of its runs, and then take
// 20 million calls. The times go to the log. What's printed should never change with tuning.
// With --copy, it mounts a copy of the image, as a caller that doesn't use `unmount` would.
// With --every-byte, it also prints a checksum of all that it read, which makes the times useless.
import hashfs { Options, Volume }
import random

const chunk_size = 4096
const strip_size = 16 * chunk_size
const world_width = 1 << 24  // In chunks, so that a world is a file of an exbibyte.
const world_count = 4
const players = 8
const rounds = 20
const calls_per_round = 1_000_000
const rounds_per_mount = 5

// The offsets of a world's built chunks, and of some unbuilt ones among and around them.
data World { built: List<Int>, unbuilt: List<Int> }

type Game {
  rng: random.Rng,
  worlds: List<World> = [],
  // Whatever is written is a part of this.
  terrain: List<u8>,
  buffer: List<u8> = List.filled(strip_size, u8(0)),
  checksum: u64 = 0,
  // This is only kept with --every-byte.
  full_checksum: u64?,
}

// Starts far enough from the edges that no player reaches one.
fn starting_point(edit rng: random.Rng) -> Int {
  margin = 1 << 20
  x = rng.between(margin, world_width - margin)
  y = rng.between(margin, world_width - margin)
  (y * world_width + x) * chunk_size
}

// Returns a chunk that's up to `reach` chunks away along each axis.
fn nearby(edit rng: random.Rng, offset: Int, reach: Int) -> Int {
  offset + (rng.between(-reach, reach) * world_width + rng.between(-reach, reach)) * chunk_size
}

fn Game.some_terrain(edit self, size: Size) -> edit [u8] {
  @terrain[@rng.below(chunk_size)..][..size]
}

// The players build on each new chunk that they come to, until the world has its share of runs.
fn Game.build(edit self, edit volume: Volume, number: Int) -> World {
  volume.create(number)
  free_when_done = volume.free_runs - volume.total_runs() * 95 / 100 / world_count
  var positions = List.filled_by(players, _ => starting_point(edit @rng)), built = Set<Int>()
  var turn = 0
  while volume.free_runs > free_when_done {
    edit position = positions[turn % players]
    position = nearby(edit @rng, position, 1)
    if built.add(position) { volume.write(number, position, @some_terrain(chunk_size)) }
    turn += 1
  }

  around = built.map(offset => nearby(edit @rng, offset, 32))
  World { built: built.keys(), unbuilt: around.filter(offset => not built.has(offset)) }
}

fn sample(bytes: [u8]) -> u64 {
  bytes.load_le64(0) +% bytes.load_le64(bytes.size / 2) +% bytes.load_le64(bytes.size - 8)
}

// Each word has an odd weight of its own, so a change to any one of them changes the sum.
simd fn with_every_byte(checksum: u64, bytes: [u8]) -> u64 {
  var sum = bytes.load_le64(bytes.size - 8) <<% 1
  for at in 0..bytes.size / 8 { sum +%= bytes.load_le64(8 * at) *% u64(2 * at + 1) }
  checksum.rotate_left(1) +% sum
}

fn Game.read(edit self, edit volume: Volume, number: Int, offset: Int, size: Size) {
  seen = if @rng.below(2) == 0 {
    bytes = volume.read(number, offset, size)
    if @full_checksum is some(sum) { @full_checksum = with_every_byte(sum, bytes) }
    sample(bytes)
  } else {
    volume.read_into(number, offset, edit @buffer[..size])
    if @full_checksum is some(sum) { @full_checksum = with_every_byte(sum, @buffer[..size]) }
    sample(@buffer[..size])
  }

  @checksum = @checksum.rotate_left(1) +% seen
}

fn pick(edit rng: random.Rng, offsets: [Int]) -> Int { offsets[rng.below(offsets.size)] }

fn Game.call(edit self, edit volume: Volume) {
  number = @rng.below(world_count)
  size = @rng.between(64, chunk_size)
  at = @rng.below(chunk_size - size + 1)
  kind = @rng.below(100)
  chunk = pick(edit @rng, if kind < 15 { @worlds[number].unbuilt } else { @worlds[number].built })
  match kind {
    0..=84 => @read(edit volume, number, chunk + at, size)
    85..=89 => @read(edit volume, number, chunk - strip_size / 2, strip_size)
    90..=94 => volume.write(number, chunk, @some_terrain(chunk_size))
    else => volume.write(number, chunk + at, @some_terrain(size))
  }
}

fn main() {
  copies_image = Env.args().any(arg => arg == "--copy")
  start = Clock.monotonic()
  var volume = Volume.format(Options { capacity: 1 << 30 })
  var game = Game {
    rng: random.new(1),
    terrain: random.new(2).bytes(2 * chunk_size),
    full_checksum: if Env.args().any(arg => arg == "--every-byte") { 0 } else { none },
  }

  for number in 0..world_count {
    world = game.build(edit volume, number)
    game.worlds.push(world)
  }

  building = Clock.monotonic() - start
  var calling = 0s, rebuilding = 0s, mounting = 0s
  for round in 1..=rounds {
    began = Clock.monotonic()
    for _ in 0..calls_per_round { game.call(edit volume) }
    called = Clock.monotonic()

    number = round % world_count
    volume.delete(number)
    game.worlds[number] = game.build(edit volume, number)
    rebuilt = Clock.monotonic()

    if round % rounds_per_mount == 0 {
      Console.print("{volume.transfers()}")
      image = if copies_image { copy volume.image() } else { volume.unmount() }
      volume = Volume.mount(image)
    }

    calling += called - began
    rebuilding += rebuilt - called
    mounting += Clock.monotonic() - rebuilt
  }

  Console.print("{game.worlds.sum(world => world.built.size)} chunks, checksum {game.checksum}")
  if game.full_checksum is some(sum) { Console.print("checksum of every byte {sum}") }
  total = Clock.monotonic() - start
  Log.line("build {building.ms()} ms, calls {calling.ms()} ms, rebuild {rebuilding.ms()} ms")
  Log.line("mount {mounting.ms()} ms, in all {total.ms()} ms")
}
