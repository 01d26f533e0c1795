// Plays small games whose results were recorded.
import hashfs { Options, Problem, Volume }
import random
import ./old_images { digest, old_image }

data Digests {
  // Every answer and transfer, and the last image.
  exact: Text,
  // The same, but for the transfers of a write that takes a slot, and for the bytes of the image
  // that the package's first version didn't use. While this stays the same, each version can mount
  // what any other has saved.
  lasting: Text,
}

fn counts(volume: Volume) -> [Int; 4] {
  made = volume.transfers()
  [made.reads, made.writes, made.blocks_read, made.blocks_written]
}

fn play(options: Options) -> Digests {
  var volume = Volume.format(options), rng = random.new(5), exact = List<u8>(), lasting = List<u8>()
  run_size = options.block_size * options.run_blocks
  noise = rng.bytes(3 * run_size)
  for file in 0..4 { volume.create(file) }
  for turn in 1..=1500 {
    file = rng.below(4)
    offset = (file << 58) + rng.below(volume.total_runs() * run_size / 2)
    size = rng.below(if rng.chance(0.7) { options.block_size } else { noise.size })
    (before, free_runs) = (counts(volume), volume.free_runs)
    var answer = List<u8>(), gave_slots_back = false
    if rng.chance(0.6) {
      volume.write(file, offset, noise[noise.size - size..]) catch problem {
        answer.extend("{problem}")
        gave_slots_back = volume.transfers().writes > before[1]
      }
    } else {
      answer.extend(volume.read(file, offset, size).last_items(32))
    }

    usage = "{volume.free_runs} {volume.info(file)?.blocks else -1}"
    exact.extend(concat([answer, "{volume.transfers()} {usage}"]))
    lasting.extend(concat([answer, usage]))
    if volume.free_runs == free_runs and not gave_slots_back {
      for i, count in counts(volume) { lasting.extend(" {count - before[i]}") }
    }

    if turn % 400 == 0 {
      volume.delete(file)
      volume.create(file)
      volume = Volume.mount(copy volume.image())
    }
  }

  Digests {
    exact: digest(concat([exact, volume.image()])),
    lasting: digest(concat([lasting, old_image(volume)])),
  }
}

expect play(Options { capacity: 4 << 20 })
  == Digests { exact: "137d087b4148bf7c", lasting: "e68d8db171c582f6" }

expect play(Options { capacity: 200_000, block_size: 512, run_blocks: 3, seed: 7 })
  == Digests { exact: "f03ea08eeffcf875", lasting: "7a77bd2948a09790" }

expect play(Options { capacity: 12_800, block_size: 64, run_blocks: 1, max_moves: 2 })
  == Digests { exact: "0847541e583d336a", lasting: "693cf946dd08c5aa" }
