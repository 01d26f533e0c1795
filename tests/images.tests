import hashfs { BadImage, Options, Problem, Volume }
import sim

const options = Options { capacity: 512, block_size: 128, run_blocks: 1, file_limit: 4, seed: 9 }

// The sample has a block each for its header, its records and its table, whose four tags come
// first.
const record_1 = 128 + 32
const table_start = 256
const entry_0 = table_start + 4
const entry_1 = entry_0 + 24
const back_link_0 = entry_0 + 4 * 24

// File 1 has runs 0 and 5, in the first two slots.
fn sample() -> List<u8> {
  var volume = Volume.format(options)
  volume.create(1)
  volume.write(1, 0, "spawn")
  volume.write(1, 640, "cave")
  copy volume.image()
}

fn with_byte(at: Int, byte: u8) -> List<u8> {
  var image = sample()
  image[at] = byte
  image
}

test "a mounted image has its options and its files" {
  var volume = Volume.mount(sample())
  expect volume.options() == options and volume.list() == [1] and volume.free_runs == 2
  expect volume.read(1, 640, 5) == "cave\0"
}

test "a volume can be unmounted and mounted again with no copy of its disk" {
  capacity = 2 << 20
  allocated = sim.bytes_allocated(() => {
    var volume = Volume.format(Options { capacity })
    volume.create(1)
    volume.write(1, 640, "cave")
    volume = Volume.mount(volume.unmount())
    expect volume.read(1, 640, 5) == "cave\0"
  })

  expect capacity < allocated < 2 * capacity
}

test "what isn't a whole image is refused" {
  expect Volume.mount([]) fails :bad_header
  expect Volume.mount(with_byte(6, '2')) fails :bad_header
  expect Volume.mount(with_byte(16, 100)) fails :bad_header
  expect Volume.mount(copy sample()[..800]) fails :wrong_size
  expect Volume.mount(sample() + [0]) fails :wrong_size

  // This header asks for a terabyte.
  expect Volume.mount(with_byte(13, 1)) fails :wrong_size
}

fn refusal_of(take image: List<u8>) -> Text? {
  _ = Volume.mount(image) catch why { return "{why}" }
  none
}

test "the messages say what's wrong with an image that's empty or cut short" {
  expect refusal_of([]) == "the image doesn't start with a volume's header"
  whole = sample()
  expect refusal_of(copy whole[..whole.size - 1])
    == "the image isn't the size that its header gives"
}

test "a damaged record is refused" {
  expect Volume.mount(with_byte(record_1, each(0, 2))) fails :bad_record(1)
  expect Volume.mount(with_byte(record_1 + 15, 0x80)) fails :bad_record(1)
}

test "a damaged chain is refused" {
  lost_run = (table_start, u8(0))
  loop_to_itself = (entry_1 + 16, u8(5))
  nothing_written = (entry_0 + 4, u8(0))
  block_past_its_run = (entry_0 + 4, u8(3))
  run_past_the_end = (record_1 + 9, u8(0))
  (at, byte) = each(lost_run, loop_to_itself, nothing_written, block_past_its_run, run_past_the_end)
  expect Volume.mount(with_byte(at, byte)) fails :bad_chain(1)
}

test "a back link that's missing or damaged is mended" {
  (at, byte) = each((back_link_0, u8(0)), (back_link_0, u8(4)), (back_link_0 + 6, u8(0x80)))
  expect with_byte(at, byte) != sample() and Volume.mount(with_byte(at, byte)).image() == sample()
}

test "a slot that's on no chain is refused" {
  expect Volume.mount(with_byte(table_start + 3, 1)) fails :stray_slots
  expect Volume.mount(with_byte(record_1 + 16, 0)) fails :stray_slots
}

test "an image with any bit flipped is refused, or else is safe to use" {
  intact = sample()
  for at in 0..384 {
    for bit in 0..8 {
      var image = copy intact
      image[at] ^= u8(1 << bit)
      var volume = Volume.mount(image) catch BadImage(_) { continue }
      volume.write(1, 600, List.filled(200, u8(1)))
      expect volume.read(1, 0, 5) == "spawn"
      var cleared = copy volume
      cleared.clear(1, 2, 700)
      expect cleared.read(1, 0, 703) == concat(["sp", [u8(0); 700], [u8(1)]])
      expect Volume.mount(cleared.unmount()).free_runs == 1
      volume.delete(1)
      expect volume.free_runs == 4
    }
  }
}

test "a file on any such image that mounts can be copied, with its size and its bytes" {
  set_time_limit(120s)
  intact = sample()
  for at in 0..384 {
    for bit in 0..8 {
      var image = copy intact
      image[at] ^= u8(1 << bit)
      var volume = Volume.mount(image) catch BadImage(_) { continue }
      size = volume.info(1)?.size else panic("file 1 has runs, so it can't be lost")
      copied =
        volume.copy_volume(Options { ..options, capacity: 2048, block_size: 64, file_limit: 8 })
      var mounted = Volume.mount(copied.unmount())
      expect mounted.info(1)?.size == size
      expect mounted.read(1, 0, min(size, 1024)) == volume.read(1, 0, min(size, 1024))
    }
  }
}

test "bytes that damage has left past a file's size aren't copied" {
  // The size goes from 644 to 642.
  var volume = Volume.mount(with_byte(record_1 + 8, 0x82))
  var copied = volume.copy_volume(options)
  expect volume.read(1, 640, 4) == "cave" and copied.read(1, 640, 4) == "ca\0\0"
}

test "bytes that damage has left past a file's size can be cleared, and are kept until they are" {
  var volume = Volume.mount(with_byte(record_1 + 8, 0x82))
  volume.clear(1, 640, 3)
  expect volume.read(1, 640, 4) == "\0\0\0e"
  volume.clear(1, 643, 1)
  expect volume.read(1, 640, 4) == "\0\0\0\0" and volume.free_runs == 3
}
