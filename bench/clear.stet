// Clears parts of a file that fills a volume of a gibibyte, and then the longest range there is.
// What it prints is the same on every run, and its times go to the log.
import hashfs { Options, Problem, Volume }

const world = 0
const run_size = 16_384
const chunk_size = 256

// The runs are spread over the whole of the largest file.
fn offset_of(run: Int) -> Int { run << 47 }

// Runs `work`, which makes `count` clears, and prints their transfers and what they leave.
fn measure(edit volume: Volume, label: Str, count: Int, work: fn(edit Volume) fails Problem)
    fails Problem {
  (before, start) = (volume.transfers(), Clock.monotonic())
  work(edit volume)
  Log.line("{(Clock.monotonic() - start).micros() * 1000 / count} ns each: {label}")

  reads = F64(volume.transfers().reads - before.reads) / F64(count)
  writes = F64(volume.transfers().writes - before.writes) / F64(count)
  blocks = volume.info(world)?.blocks else panic("it's never deleted")
  Console.print("{label}: {reads.to_fixed(1)} reads and {writes.to_fixed(1)} writes each")
  Console.print("  {blocks} blocks are left, and {volume.free_runs} runs are free.")
}

fn main() {
  var volume = Volume.format(Options { capacity: 1 << 30 })
  volume.create(world)
  (runs, bytes) = (volume.total_runs(), List.filled(run_size, u8(7)))
  for run in 0..runs { volume.write(world, offset_of(run), bytes) }

  measure(edit volume, "A block, by chunks", runs * 4096 / chunk_size, (edit timed) => {
    for at in 0..4096 by chunk_size {
      for run in 0..runs { timed.clear(world, offset_of(run) + at, chunk_size) }
    }
  })

  measure(edit volume, "A whole block", runs, (edit timed) => {
    for run in 0..runs { timed.clear(world, offset_of(run) + 4096, 4096) }
  })

  measure(edit volume, "The newest run", 100, (edit timed) => {
    for run in reverse runs - 100..runs { timed.clear(world, offset_of(run), run_size) }
  })

  measure(edit volume, "The oldest run", 100, (edit timed) => {
    for run in 0..100 { timed.clear(world, offset_of(run), run_size) }
  })

  expected = concat([List.filled(8192, u8(0)), bytes[8192..]])
  for run in 100..runs - 100 {
    if volume.read(world, offset_of(run), run_size) != expected { panic("the bytes are wrong") }
  }

  volume = Volume.mount(volume.unmount())
  measure(edit volume, "Everything", 1, (edit timed) => timed.clear(world, 0, Int.max_value()))
  Console.print("{Volume.mount(volume.unmount()).free_runs} are free once it's mounted again.")
}
