// Makes the images that the package's first version saved, which are too large to keep here.
import codec
import hashfs { Volume }
import sha256
import ./table_shape { TableShape }

// That version left zeros in the last 7 of each slot's 32 bytes, at the end of each table block.
pub fn old_image(volume: Volume) -> List<u8> {
  shape = TableShape.of(volume)
  var image = copy volume.image()
  for block in 0..shape.blocks {
    image.chunk(shape.start + block, volume.options().block_size)[25 * shape.slots..].fill(0)
  }

  image
}

pub fn digest(bytes: [u8]) -> Text { codec.hex(sha256.sha256(bytes)[..8]) }
