// Plays small games whose results were recorded from the package's first version, with the check
// added that enough slots are free for a write. While the images stay the same to the byte, each
// version can mount what any other has saved.
import codec
import hashfs { Options, Problem, Volume }
import random
import sha256

// Returns a digest of every answer and of the last image.
fn play(options: Options) -> Text {
  var volume = Volume.format(options), rng = random.new(5), answers = List<u8>()
  run_size = options.block_size * options.run_blocks
  noise = rng.bytes(3 * run_size)
  for file in 0..4 { volume.create(file) }
  for turn in 1..=1500 {
    file = rng.below(4)
    offset = (file << 58) + rng.below(volume.total_runs() * run_size / 2)
    size = rng.below(if rng.chance(0.7) { options.block_size } else { noise.size })
    if rng.chance(0.6) {
      volume.write(file, offset, noise[noise.size - size..]) catch problem {
        answers.extend("{problem}")
      }
    } else {
      answers.extend(volume.read(file, offset, size).last_items(32))
    }

    answers.extend("{volume.transfers()} {volume.free_runs} {volume.info(file)?.blocks else -1}")
    if turn % 400 == 0 {
      volume.delete(file)
      volume.create(file)
      volume = Volume.mount(copy volume.image())
    }
  }

  codec.hex(sha256.sha256(concat([answers, volume.image()]))[..8])
}

expect play(Options { capacity: 4 << 20 }) == "4c7539e96cd3536e"

expect play(Options { capacity: 200_000, block_size: 512, run_blocks: 3, seed: 7 })
  == "22346ef0e7fedf81"

expect play(Options { capacity: 12_800, block_size: 64, run_blocks: 1, max_moves: 2 })
  == "8e9102fb82c741b5"
