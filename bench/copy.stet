// Copies volumes whose one file is a single long range. What it prints is the same on every run,
// and its times go to the log.
import hashfs { Options, Problem, Volume }

const world = 0
const start = 1 << 60
const piece_size = 1 << 20

// The pattern doesn't repeat with any size of block or run.
fn pattern(from: Int, size: Size) -> List<u8> { List.filled_by(size, i => u8((from + i) % 251)) }

fn with_one_range(size: Size) -> Volume {
  var volume = Volume.format(Options { capacity: 1 << 30 })
  volume.create(world)
  volume.write(world, start, pattern(0, size))
  volume
}

fn copy_and_check(edit source: Volume, size: Size, options: Options) {
  began = Clock.monotonic()
  var copied = source.copy_volume(options)
  Log.line("Copied {size >> 20} MiB in {Clock.monotonic() - began}")

  Console.print("{copied.written_ranges(world)}")
  Console.print("{copied.free_runs} of {copied.total_runs()} runs are free.")
  for at in 0..size by piece_size {
    if copied.read(world, start + at, piece_size) != pattern(at, piece_size) {
      panic("the copy has the wrong bytes")
    }
  }

  copied.delete(world)
  Console.print("{copied.free_runs} are free once it's deleted.")
}

fn main() {
  for size in [1 << 29, 1 << 30] {
    var source = with_one_range(size)
    Console.print("{source.written_ranges(world)}")
    copy_and_check(edit source, size, Options { capacity: 2 << 30 })
  }
}
