// Times a volume of a gibibyte, and counts its transfers, as one enormous file fills it.
import hashfs { Options, Problem, Volume }
import random

const world = 0
const piece_size = 4096
const read_count = 1_000_000

// Runs `work`, and prints the time and the transfers that it took for each of its `count` items.
fn measure(edit volume: Volume, label: Str, count: Int, work: fn(edit Volume) fails Problem)
    fails Problem {
  before = volume.transfers()
  start = Clock.monotonic()
  work(edit volume)
  nanoseconds = (Clock.monotonic() - start).micros() * 1000 / count
  reads = F64(volume.transfers().reads - before.reads) / F64(count)
  writes = F64(volume.transfers().writes - before.writes) / F64(count)
  Console.print(
    "{label.pad_end(28)}{"{nanoseconds}".pad_start(7)} ns"
      + "{reads.to_fixed(2).pad_start(8)} reads{writes.to_fixed(2).pad_start(6)} writes"
  )
}

// An offset somewhere in an exbibyte, at the start of a run.
fn scattered_offset(edit rng: random.Rng) -> Int { rng.below(1 << 46) << 14 }

fn time_reads(edit volume: Volume, label: Str, offsets: [Int], size: Size, expected: u8) {
  var buffer = List.filled(size, u8(0)), rng = random.new(2)
  measure(edit volume, label, read_count, (edit timed) => {
    for _ in 0..read_count {
      timed.read_into(world, offsets[rng.below(offsets.size)], edit buffer)
      if buffer[size - 1] != expected { panic("a read gave the wrong bytes") }
    }
  })
}

fn main() {
  var volume = Volume.format(Options { capacity: 1 << 30 }), rng = random.new(1)
  volume.create(world)
  run = List.filled(4 * piece_size, u8(7))
  holes = List.filled_by(1 << 16, _ => scattered_offset(edit rng))
  var offsets = List<Int>()
  for percent in [1, 50, 90, 99, 100] {
    Console.print("Up to {percent}% full")
    count = volume.total_runs() * percent / 100 - offsets.size
    measure(edit volume, "  write a new 16 KiB run", count, (edit timed) => {
      for _ in 0..count {
        offset = scattered_offset(edit rng)
        timed.write(world, offset, run)
        offsets.push(offset)
      }
    })

    time_reads(edit volume, "  read 64 bytes", offsets, 64, 7)
    time_reads(edit volume, "  read 4 KiB", offsets, piece_size, 7)
    time_reads(edit volume, "  read 64 bytes of a hole", holes, 64, 0)
  }

  image = copy volume.image()
  start = Clock.monotonic()
  var mounted = Volume.mount(image)
  Console.print("Mount the full volume in {Clock.monotonic() - start}")
  measure(edit mounted, "Delete, for each run", offsets.size, (edit timed) => timed.delete(world))

  // The first writes mostly timed the operating system, which supplies each page as it's touched.
  mounted.create(world)
  measure(edit mounted, "Fill it again, for each run", offsets.size, (edit timed) => {
    for offset in offsets { timed.write(world, offset, run) }
  })
}
