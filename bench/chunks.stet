// Clears the oldest chunks of a world of 500 × 500, a call for each, and then those of its small
// copy, once that has been saved and loaded. The times go to the log.
import hashfs { Options, Problem, Volume }

const world = 0
const chunk_size = 4096
const side = 500

fn offset_of(x: Int, y: Int) -> Int { (y << 36) + x * chunk_size }

// Makes a clear of one size at each offset, and prints what they took and what they leave.
fn clear_each(edit volume: Volume, label: Str, offsets: [Int], size: Int) {
  start = Clock.monotonic()
  var most = 0
  for offset in offsets {
    before = volume.transfers()
    volume.clear(world, offset, size)
    after = volume.transfers()
    most = max(most, after.reads + after.writes - before.reads - before.writes)
  }

  taken = Clock.monotonic() - start
  Log.line("{taken}: {label}")
  info = volume.info(world) else panic("it's never deleted")
  Console.print("{label}: up to {most} transfers a call, and under a second in all: {taken < 1s}")
  Console.print("  {info.runs} runs and {info.blocks} blocks are left.")
}

fn saved_and_loaded(take volume: Volume) -> Volume {
  start = Clock.monotonic()
  volume.save_checked(_ => Log.line("{Clock.monotonic() - start}: the save's checksum"))
  loading = Clock.monotonic()
  loaded = Volume.mount_checked(volume.unmount())
  Log.line("{Clock.monotonic() - loading}: the checked mount")
  loaded
}

fn main() {
  var volume = Volume.format(Options { capacity: 1 << 30 })
  volume.create(world)
  row = List.filled(side * chunk_size, u8(1))
  for y in 0..side { volume.write(world, offset_of(0, y), row) }

  // These are the options of the README's small copy.
  runs = side * side
  options = Options { capacity: (runs + runs / 50 + 1) * chunk_size, run_blocks: 1 }
  var small = saved_and_loaded(volume.copy_volume(options))

  corner = List.filled_by(100 * 100, i => offset_of(i % 100, i / 100))
  clear_each(edit volume, "The oldest corner", corner, chunk_size)
  clear_each(edit small, "The copy's oldest corner", corner, chunk_size)
  clear_each(edit small, "A row that was never written", [offset_of(0, 1000)], row.size)
  clear_each(edit small, "Everything", [0], Int.max_value())
}
