// Says where the table is in a volume's image, for the tests that read or change its bytes. This is
// worked out again, and shares no code with the package.
import hashfs { Volume }

// The disk block that the table starts at, how many blocks it has, and the slots in each.
pub data TableShape { start: Int, blocks: Int, slots: Int }

pub fn TableShape.of(volume: Volume) -> TableShape {
  options = volume.options()
  slots = options.block_size / 32

  // The header's block comes first, and then a record of 32 bytes for each file number.
  start = 1 + (options.file_limit * 32).ceil_div(options.block_size)
  TableShape { start, blocks: volume.total_runs() / slots, slots }
}
