// A checked save either loads with the files, sizes and bytes that were saved, or is refused.
import hashfs { BadImage, Options, Problem, Volume }

fn save(edit volume: Volume) -> List<u8> { copy volume.image() }

fn load(take saved: List<u8>) -> Volume { Volume.mount(saved) }

fn expect_refused(take saved: List<u8>) { expect load(saved) fails BadImage(_) }

fn castle() -> Volume {
  var volume = Volume.format(Options { capacity: 2 << 20 })
  volume.create(1)
  volume.write(1, 0, "keep")
  volume.write(1, 4096, "castle")
  volume
}

test "a save is refused with one bit flipped, or with its last byte cut off" {
  var volume = castle()
  intact = save(edit volume)
  var loaded = load(intact)
  expect loaded.read(1, 0, 4) == "keep" and loaded.read(1, 4096, 6) == "castle"

  in_data = intact.find_bytes("castle") else panic("it was written")
  (in_mask, in_file_size, in_max_moves) = (9 * 4096 + 128 + 4, 4096 + 32 + 8, 28)
  for at in [in_data, in_mask, in_file_size, in_max_moves] {
    var flipped = copy intact
    flipped[at] ^= 1
    expect_refused(flipped)
  }

  expect_refused(copy intact[..intact.size - 1])
}

test "a save that was only partly written is refused, over zeros or over an older one" {
  var volume = Volume.format(Options { capacity: 2 << 20 })
  volume.create(1)
  for i in 0..100 { volume.write(1, i << 40, "one {i}") }
  first = save(edit volume)
  tenth = first.size / 10
  expect_refused(concat([first[..tenth], List.filled(first.size - tenth, u8(0))]))

  volume.delete(1)
  volume.create(2)
  for i in 0..100 { volume.write(2, i << 40, "two {i}") }
  second = save(edit volume)
  expect_refused(concat([second[..tenth], first[tenth..]]))

  var older = load(first), newer = load(second)
  expect older.list() == [1] and newer.list() == [2]
  for i in 0..100 {
    expect older.read(1, i << 40, 7).starts_with("one {i}\0")
    expect newer.read(2, i << 40, 7).starts_with("two {i}\0")
  }
}
