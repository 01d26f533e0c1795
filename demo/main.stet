// A survival game's world, kept in one file of an exbibyte. Each chunk of the map has a fixed
// offset, so the game needs no index of its own, and only the chunks that were built on take room.
import hashfs { Options, Volume }

const overworld = 0
const chunk_size = 4096
const world_width = 1 << 24  // In chunks, with the spawn point in the middle.

fn offset_of(x: Int, y: Int) -> Int {
  ((y + world_width / 2) * world_width + x + world_width / 2) * chunk_size
}

fn visit(edit volume: Volume, x: Int, y: Int) {
  before = volume.transfers().reads
  chunk = volume.read(overworld, offset_of(x, y), chunk_size)
  (name, _) = chunk.cut(0)
  sight = if name.is_empty() { "wilderness" } else { name.utf8_lossy() }
  Console.print("({x}, {y}): {sight}, in {volume.transfers().reads - before} transfers")
}

fn print_usage(volume: Volume) {
  for number in volume.list() {
    info = volume.info(number) else panic("it was just listed")
    Console.print("File {number} is {info.size.with_commas()} bytes long, in {info.runs} runs.")
  }

  Console.print("{volume.free_runs} of {volume.total_runs()} runs are free.")
}

fn main() {
  var volume = Volume.format(Options { capacity: 8 << 20 })
  volume.create(overworld)
  volume.write(overworld, offset_of(0, 0), "a campfire")
  volume.write(overworld, offset_of(-52_000, 913), "an iron mine")
  volume.write(overworld, offset_of(8_000_000, 8_000_000), "a lighthouse")
  print_usage(volume)

  // A game would put these bytes in a file as it quits, and mount them when it starts again.
  var saved = List<u8>()
  volume.save_checked(bytes => saved.extend(bytes))
  var next_day = Volume.mount_checked(saved)
  for (x, y) in [(0, 0), (40, -7), (-52_000, 913), (8_000_000, 8_000_000)] {
    visit(edit next_day, x, y)
  }

  next_day.write(overworld, offset_of(-1, 0), List.filled(9 << 20, u8('~'))) catch problem {
    Console.print("A 9 MiB flood is refused: {problem}.")
  }

  visit(edit next_day, 0, 0)
  next_day.delete(overworld)
  Console.print("The world is deleted.")
  print_usage(next_day)
}
