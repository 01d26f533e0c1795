// A disk's first block, which has the options that it was formatted with, and room for the checksum
// of a checked save.
import xxh
import ./layout { BlockSize, Capacity, FileLimit, Options, RunBlocks }

// The digit is the format's version, which has to change if the hash does, or anything in the
// layout that mounting can't mend.
const magic = "hashfs1\n"
const header_size = 40

// The checksum follows the header, and only means anything until the disk is next written.
const checksum_end = header_size + 8

pub fn encode(options: Options, edit block: [u8]) {
  block[..8].copy_from(magic)
  block.store_le64(8, u64(options.capacity))
  block.store_le32(16, u32(options.block_size))
  block.store_le32(20, u32(options.run_blocks))
  block.store_le32(24, u32(options.file_limit))
  block.store_le32(28, options.max_moves)
  block.store_le64(32, options.seed)
}

pub fn decode(image: [u8]) -> Options? {
  if image.size < header_size or not image.starts_with(magic) { return none }
  Options {
    capacity: try Capacity.of(try Int.of(image.load_le64(8))),
    block_size: try BlockSize.of(Int(image.load_le32(16))),
    run_blocks: try RunBlocks.of(Int(image.load_le32(20))),
    file_limit: try FileLimit.of(Int(image.load_le32(24))),
    max_moves: image.load_le32(28),
    seed: image.load_le64(32),
  }
}

// Covers every byte of an image but the checksum's own. It isn't a CRC, which couldn't tell an old
// chunk from a new one if the game ended each with the same kind of CRC.
pub fn checksum_of(image: [u8]) -> u64 {
  xxh.xxh64(image[checksum_end..], seed: xxh.xxh64(image[..header_size]))
}

pub fn store_checksum(checksum: u64, edit block: [u8]) { block.store_le64(header_size, checksum) }

pub fn has_right_checksum(image: [u8]) -> Bool {
  image.size >= checksum_end and image.load_le64(header_size) == checksum_of(image)
}

// Storing an image's checksum doesn't change what its checksum is.
pub proof fn checksum_is_stored(now: [u8], was: [u8]) {
  require checksum_end <= now.size <= 1 << 48 and now.size == was.size
  require every at in 0..now.size { header_size <= at < checksum_end or now[at] == was[at] }
  claim checksum_of(now) == checksum_of(was)

  // Neither of the two parts that it covers has changed.
  prove now[..header_size] == was[..header_size] and now[checksum_end..] == was[checksum_end..]
}
