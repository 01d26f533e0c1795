// A plain reading of where a volume's runs are, and of whether there's room for one more. It works
// from the image, and shares no code with the package.
import hashfs { Options, Volume }
import splitmix
import ./table_shape { TableShape }

pub data Run { file: Int, run: Int }

// The runs that are in each table block.
pub type Placement { options: Options, shape: TableShape, blocks: List<List<Run>> }

// The two table blocks, out of `count`, that a run may be in.
pub fn homes(options: Options, count: Int, key: Run) -> [Int; 2] {
  file_hash = splitmix.mix(options.seed +% u64(key.file) *% splitmix.increment)
  hash = splitmix.mix(file_hash +% u64(key.run) *% splitmix.increment)
  first = Int(hash.mul_high(u64(count)))
  [first, (first + 1 + Int(splitmix.mix(hash).mul_high(u64(count - 1)))) % count]
}

pub fn Placement.of(volume: Volume) -> Placement {
  options = volume.options()
  shape = TableShape.of(volume)
  blocks = List.filled_by(shape.blocks, block => {
    bytes = volume.image().chunk(shape.start + block, options.block_size)
    var runs = List<Run>()
    for index in 0..shape.slots {
      if bytes[index] == 0 { continue }
      entry = bytes[shape.slots..].chunk(index, 24)
      runs.push(Run { file: Int(entry.load_le32(0)), run: Int(entry.load_le64(8)) })
    }

    runs
  })

  Placement { options, shape, blocks }
}

// Whether the run has a slot, or could be given one by some chain of moves within the limit.
pub fn Placement.has_room(self, key: Run) -> Bool {
  homes(@options, @blocks.size, key).any(home => {
    @blocks[home].has(key) or @can_vacate(home, Int(@options.max_moves))
  })
}

fn Placement.can_vacate(self, block: Int, moves: Int) -> Bool {
  if @blocks[block].size < @shape.slots { return true }
  moves > 0 and @blocks[block].any(tenant => {
    [first, second] = homes(@options, @blocks.size, tenant)
    @can_vacate(first + second - block, moves - 1)
  })
}
