// A disk's first block, which has the options that it was formatted with.
import ./layout { BlockSize, Capacity, FileLimit, Options, RunBlocks }

// The digit is the format's version, which has to change if the layout or the hash does.
const magic = "hashfs1\n"
const header_size = 40

pub fn encode(options: Options, edit block: [u8]) {
  block[..8].copy_from(magic)
  block.store_le64(8, u64(options.capacity))
  block.store_le32(16, u32(options.block_size))
  block.store_le32(20, u32(options.run_blocks))
  block.store_le32(24, u32(options.file_limit))
  block.store_le32(28, options.max_moves)
  block.store_le64(32, options.seed)
}

pub fn decode(image: [u8]) -> Options? {
  if image.size < header_size or not image.starts_with(magic) { return none }
  Options {
    capacity: try Capacity.of(try Int.of(image.load_le64(8))),
    block_size: try BlockSize.of(Int(image.load_le32(16))),
    run_blocks: try RunBlocks.of(Int(image.load_le32(20))),
    file_limit: try FileLimit.of(Int(image.load_le32(24))),
    max_moves: image.load_le32(28),
    seed: image.load_le64(32),
  }
}
