// Makes the images that the package's first version saved, which are too large to keep here.
import codec
import hashfs { Volume }
import sha256

// That version left zeros in the last 7 of each slot's 32 bytes, at the end of each table block.
pub fn old_image(volume: Volume) -> List<u8> {
  options = volume.options()
  slots = options.block_size / 32
  table_start = 1 + (options.file_limit * 32).ceil_div(options.block_size)
  var image = copy volume.image()
  for block in 0..volume.total_runs() / slots {
    image.chunk(table_start + block, options.block_size)[25 * slots..].fill(0)
  }

  image
}

pub fn digest(bytes: [u8]) -> Text { codec.hex(sha256.sha256(bytes)[..8]) }
