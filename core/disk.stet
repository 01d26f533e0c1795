// A simulated disk, which keeps its blocks in memory and counts its transfers. A transfer is one
// read or write of consecutive blocks.
//
// A transfer lends the blocks' own memory, as a disk that fills its caller's buffer would, so the
// simulation adds no copying of its own.
import ./layout { BlockNumber, max_block_size }
import ./sparse { WrittenPages }

// How many transfers a disk has made, and how many blocks they covered.
pub data Transfers {
  reads: Int = 0,
  writes: Int = 0,
  blocks_read: Int = 0,
  blocks_written: Int = 0,
}

pub type BlockBytes = Int where 64 <= it <= max_block_size

pub type Disk {
  bytes: List<u8>,
  pub readonly block_size: BlockBytes,
  pub readonly transfers: Transfers,
  // This is only kept while a new disk is mostly blank.
  written: WrittenPages?,
}
  claim if @written is some(pages) { pages.cover(@bytes) }

// Some bytes that a counted read has covered. No other module can make one, or widen one.
pub type Fetched { pub readonly start: Size, pub readonly size: Size }

pub inline fn Fetched.part(self, at: Size, size: Size) -> Fetched {
  require at + size <= @size
  claim @start <= result.start and result.start + result.size <= @start + @size

  Fetched { start: @start + at, size }
}

pub fn Disk.blank(block_size: BlockBytes, block_count: Size) -> Disk {
  size = block_size * block_count
  Disk {
    bytes: List.filled(size, u8(0)),
    block_size,
    transfers: Transfers {},
    written: WrittenPages(size),
  }
}

pub fn Disk.of_image(block_size: BlockBytes, take bytes: List<u8>) -> Disk {
  Disk { bytes, block_size, transfers: Transfers {}, written: none }
}

// This counts no transfer, so it's only for saving the disk. A claim in hashfs.stet keeps it so.
pub fn Disk.image(self) -> [u8] { @bytes }

pub fn Disk.into_image(take self) -> List<u8> { take @bytes }

// Whether the disk has made no more than this many transfers since it was `was`.
pub spec fn Disk.took_at_most(self, was: Disk, reads: Int, writes: Int) -> Bool {
  @transfers.reads <= was.transfers.reads + reads
    and @transfers.writes <= was.transfers.writes + writes
}

// Shows a block to a hint that prefetches parts of it, and counts no transfer. The hint returns
// nothing and can change nothing, so no answer can depend on what it saw.
pub inline fn Disk.peek(self, block: BlockNumber, hint: pure fn([u8]) uses nothing) {
  hint(@bytes.chunk(block, @block_size))
}

// Makes a transfer, whose bytes `bytes_of` then lends.
pub inline fn Disk.read(edit self, first: BlockNumber, count: BlockNumber = 1) -> Fetched {
  claim @transfers.reads == old @transfers.reads + 1
  claim (@transfers.blocks_read - old @transfers.blocks_read) * @block_size == result.size

  @transfers.reads += 1
  @transfers.blocks_read += count
  Fetched { start: first * @block_size, size: count * @block_size }
}

pub inline fn Disk.bytes_of(self, fetched: Fetched) -> [u8] {
  @bytes[fetched.start..][..fetched.size]
}

// Starts to load the first line of some fetched bytes.
pub inline fn Disk.prefetch(self, fetched: Fetched) { @bytes.prefetch(fetched.start) }

// Returns blocks for the caller to fill. A real disk writes whole blocks, so a caller that keeps
// any of their old bytes must have read them, or know them some other way.
pub fn Disk.write(edit self, first: BlockNumber, count: BlockNumber = 1) -> edit [u8] {
  @transfers.writes += 1
  @transfers.blocks_written += count
  if @written is not none { @note_written(first, count) }
  @bytes[first * @block_size..first * @block_size + count * @block_size]
}

// Reads blocks and writes them somewhere else.
pub fn Disk.copy_blocks(edit self, from: Int, to: Int, count: Int) {
  spec size = count * old @block_size
  claim @bytes.size == old @bytes.size and every at in 0..@bytes.size {
    start = to * @block_size
    @bytes[at]
      == (old @bytes)[if start <= at < start + size { from * @block_size + at - start } else { at }]
  }

  _ = @read(from, count)
  _ = @write(to, count)
  @bytes.copy_items(from * @block_size, to * @block_size, count * @block_size)
}

fn Disk.note_written(edit self, first: Int, count: Int) {
  claim @bytes == old @bytes and @block_size == old @block_size and @transfers == old @transfers
  claim if @written is some(pages) {
    every at in first * @block_size..first * @block_size + count * @block_size { pages.has(at) }
  }

  edit pages = @written else return
  pages.add(first * @block_size, (first + count) * @block_size)
  if pages.are_many() {
    pages.move_to_huge_pages(edit @bytes)
    @written = none
  }
}
