// Compares a volume's reads and rewrites with a plain version, which works on a copy of the image a
// slot and a block at a time, and shares no code with the package. They have to agree on the bytes,
// the image and the transfers.
import hashfs { Options, Problem, Transfers, Volume }
import random
import ./placement { Run }
import ./table_shape { TableShape }

type Plain { options: Options, shape: TableShape, image: List<u8>, transfers: Transfers }

// Where a run's mask of written blocks and its data are in the image.
data Place { mask_at: Int, data_at: Int }

fn Plain.of(volume: Volume) -> Plain {
  Plain {
    options: volume.options(),
    shape: TableShape.of(volume),
    image: copy volume.image(),
    transfers: volume.transfers(),
  }
}

fn Plain.run_size(self) -> Int { @options.block_size * @options.run_blocks }

fn Plain.count_read(edit self, blocks: Int) {
  @transfers.reads += 1
  @transfers.blocks_read += blocks
}

fn Plain.count_write(edit self, blocks: Int) {
  @transfers.writes += 1
  @transfers.blocks_written += blocks
}

fn Plain.find(edit self, file: Int, run: Int) -> Place? {
  block_size = @options.block_size
  TableShape { start: table_start, blocks: count, slots } = @shape
  for home in placement.homes(@options, count, Run { file, run }) {
    @count_read(1)
    start = (table_start + home) * block_size
    for index in 0..slots {
      entry = start + slots + index * 24
      if @image[start + index] == 0 or Int(@image.load_le32(entry)) != file { continue }
      if @image.load_le64(entry + 8) != u64(run) { continue }
      data_at = (table_start + count) * block_size + (home * slots + index) * @run_size()
      return Place { mask_at: entry + 4, data_at }
    }
  }

  none
}

fn Plain.is_written(self, place: Place, block: Int) -> Bool {
  (@image.load_le32(place.mask_at) >> block) & 1 == 1
}

fn Plain.read(edit self, file: Int, offset: Int, size: Size) -> List<u8> {
  block_size = @options.block_size
  var out = List<u8>()
  while out.size < size {
    from = (offset + out.size) % @run_size()
    to = min(from + size - out.size, @run_size())
    found = @find(file, (offset + out.size) / @run_size())
    var is_needed = false
    for block in from / block_size..to.ceil_div(block_size) {
      (start, end) = (max(from, block * block_size), min(to, (block + 1) * block_size))
      if found is some(place) and @is_written(place, block) {
        out.extend(@image[place.data_at..][start..end])
        is_needed = true
      } else {
        out.grow_by(end - start, 0)
      }
    }

    if is_needed { @count_read(to.ceil_div(block_size) - from / block_size) }
  }

  out
}

// Writes within one run that the file already has, and below the file's size.
fn Plain.rewrite(edit self, file: Int, offset: Int, bytes: [u8]) {
  block_size = @options.block_size
  place = @find(file, offset / @run_size()) else panic("the caller wrote to this run")
  from = offset % @run_size()
  to = from + bytes.size
  (first, end) = (from / block_size, to.ceil_div(block_size))
  keeps_head = from % block_size != 0 and @is_written(place, first)
  keeps_tail = to % block_size != 0 and @is_written(place, end - 1)
  if keeps_head or keeps_tail { @count_read(end - first) }
  @count_write(end - first)

  before = @image.load_le32(place.mask_at)
  for block in first..end {
    if @is_written(place, block) { continue }
    @image[place.data_at..].chunk(block, block_size).fill(0)
    @image.store_le32(place.mask_at, @image.load_le32(place.mask_at) | (u32(1) << block))
  }

  if @image.load_le32(place.mask_at) != before { @count_write(1) }
  @image[place.data_at..][from..to].copy_from(bytes)
}

// Fills most of a volume with two files' partly written runs, over a deleted file's bytes. Returns
// each run's file and offset.
fn scatter(edit volume: Volume, edit rng: random.Rng, noise: [u8]) -> List<(Int, Int)> {
  run_size = noise.size
  volume.create(2)
  for run in 0..volume.total_runs() / 4 {
    volume.write(2, run * run_size, noise) catch _ {}
  }

  volume.delete(2)

  var placed = List<(Int, Int)>()
  first_run = 1 + rng.below(1 << 40)
  for file in 0..2 {
    volume.create(file)
    volume.write(file, 1 << 62, "the end")
  }

  for _ in 0..volume.total_runs() {
    (file, start) = (rng.below(2), (first_run + rng.below(volume.total_runs())) * run_size)
    at = rng.below(run_size)
    volume.write(file, start + at, noise[rng.between(at, run_size - 1)..]) catch _ { continue }
    placed.push((file, start))
  }

  placed
}

test "reads and rewrites agree with the plain version, at any size of block and run" (seed: u64) {
  set_time_limit(120s)
  var rng = random.new(seed)
  block_size = 64 << rng.below(8)
  run_blocks = 1 + rng.below(if block_size <= 512 { 32 } else { 4 })
  run_size = block_size * run_blocks
  capacity = (4 + rng.below(300)) * run_size
  var volume = Volume.format(Options { capacity, block_size, run_blocks, file_limit: 3, seed })
  noise = rng.bytes(run_size)
  placed = scatter(edit volume, edit rng, noise)

  var plain = Plain.of(volume)
  for _ in 0..40 {
    (file, start) = rng.choice(placed) else return
    at = if rng.chance(0.3) { rng.below(run_blocks) * block_size } else { rng.below(run_size) }
    longest = rng.choice([block_size, run_size, 12 * run_size]) else panic("there are three")
    size = if rng.chance(0.2) { longest } else { rng.below(longest) }
    expect volume.read(file, start + at, size) == plain.read(file, start + at, size)

    var out = List.filled(size, u8(0xdd))
    volume.read_into(file, start - at, edit out)
    expect out == plain.read(file, start - at, size)

    bytes = noise[..size.clamp(1, run_size - at)]
    volume.write(file, start + at, bytes)
    plain.rewrite(file, start + at, bytes)
    expect volume.transfers() == plain.transfers
  }

  expect volume.image() == plain.image
}
