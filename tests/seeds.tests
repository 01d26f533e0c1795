// Shows the limit that the README gives in "Playing with strangers".
import hashfs { Options, Problem, Volume }
import ./placement { Run }

const options = Options { capacity: 16 << 20 }
const run_size = 16_384

// The first 256 runs that have the same two table blocks as run 0, with the default seed.
fn chosen_runs() -> List<Int> {
  table_blocks = 8
  wanted = placement.homes(options, table_blocks, Run { file: 0, run: 0 })
  var runs = List<Int>(), run = 1
  while runs.size < 256 {
    if placement.homes(options, table_blocks, Run { file: 0, run }) == wanted { runs.push(run) }
    run += 1
  }

  runs
}

test "chunks that were chosen for a seed block a write, until the world moves to another seed" {
  var volume = Volume.format(options)
  volume.create(0)
  for run in chosen_runs() { volume.write(0, run * run_size, "wall") }
  expect volume.write(0, 0, "spawn") fails :no_room
  expect volume.free_runs == 768

  var moved = volume.copy_volume(Options { ..options, seed: 0x5eed })
  moved.write(0, 0, "spawn")
  expect moved.read(0, 0, 5) == "spawn"
}
