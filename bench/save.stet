// Saves a world that nearly fills a gibibyte, and loads it, whole and then with its last byte
// damaged. The checksum has to reach that far.
import hashfs { DamagedSave, Options, Volume }

const world = 0

fn main() {
  var volume = Volume.format(Options { capacity: 1 << 30 })
  volume.create(world)
  row = List.filled(2_048_000, u8(1))
  for y in 0..500 { volume.write(world, y << 36, row) }

  // The save is the disk itself, so there's only ever one gibibyte in memory.
  volume.save_checked(_ => {})
  var loaded = Volume.mount_checked(volume.unmount()), rows = 0
  for y in 0..500 { rows += Int(loaded.read(world, y << 36, row.size) == row) }
  Console.print("The save loads, with {rows} rows as they were written.")

  var damaged = loaded.unmount()
  damaged[damaged.size - 1] ^= 1
  _ = Volume.mount_checked(damaged) catch DamagedSave(_) {
    Console.print("With a bit of its last byte flipped, it's refused as damaged.")
    return
  }

  panic("a damaged save has loaded")
}
