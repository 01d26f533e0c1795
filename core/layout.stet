// Says where everything is on a volume's disk:
//
//     | header | file records | table blocks | a run of data blocks for each slot |
//
// A slot's position fixes where its data is, so nothing on the disk holds a block number.

// The bytes that a slot takes in a table block, and that a file takes among the file records.
pub const slot_size = 32
pub const record_size = 32

pub const max_block_size = 65_536

// The largest capacity keeps the disk, with its table, within the size of a List.
pub type Capacity = Int where 1 <= it <= 1 << 46
pub type BlockSize = Int where 64 <= it <= max_block_size and it.is_power_of_two()

// A slot has a bit for each block of its run, in a u32. File numbers are stored as u32s too.
pub type RunBlocks = Int where 1 <= it <= 32
pub type FileLimit = Int where 1 <= it <= 0xffff_ffff

// The choices that are made when a volume is formatted.
pub data Options {
  // The bytes of data that the volume holds. It's rounded up to fill the last table block.
  capacity: Capacity,
  block_size: BlockSize = 4096,
  // The blocks in a run, which is what a slot holds and what a collision moves.
  run_blocks: RunBlocks = 4,
  // Files are numbered from 0 up to, but not including, this.
  file_limit: FileLimit = 1024,
  // The most runs that may be moved to make room for one new run.
  max_moves: u32 = 4,
  // Chooses the hash function. Anyone who knows it can block writes, and an image gives it away.
  seed: u64 = 0,
}

// These ranges follow from the options' own, and let sums of them go without a check for overflow.
pub type BlockNumber = Int where 0 <= it <= 1 << 42
pub type SlotIndex = Int where 0 <= it < max_block_size / slot_size

// A place in the table: a table block, counting from the table's start, and a position in it.
pub data Slot { block: BlockNumber, index: SlotIndex }

// The part of a range of bytes that's in one run, starting at byte `at` of that run.
pub data Piece { run: u64, at: RunOffset, size: Size }

// The bytes in a run.
pub type RunSize = Int where 64 <= it <= max_block_size * 32

pub type RunOffset = Int where 0 <= it < max_block_size * 32

pub type Layout {
  pub readonly options: Options,
  pub readonly run_size: RunSize,
  pub readonly slots_per_block: SlotCount,
  pub readonly table_blocks: TableSize,
  pub readonly table_start: BlockNumber,
  // These let a shift stand in for a division. A run's size needn't be a power of two.
  block_shift: Shift,
  run_shift: Shift?,
}
  claim @run_size == @options.block_size * @options.run_blocks
  claim @slots_per_block * slot_size == @options.block_size
  claim (@table_start - records_start) * @options.block_size >= @options.file_limit * record_size
  claim 1 << @block_shift == @options.block_size
  claim if @run_shift is some(shift) { 1 << shift == @run_size and @run_size.is_power_of_two() }

pub type SlotCount = Int where 2 <= it <= max_block_size / slot_size
pub type TableSize = Int where 1 <= it <= 1 << 39
type Shift = Int where 0 <= it < 32

pub const records_start = 1

pub fn Layout.new(options: Options) -> Layout {
  run_size = options.block_size * options.run_blocks
  slots_per_block = options.block_size / slot_size
  Layout {
    options,
    run_size,
    slots_per_block,
    table_blocks: options.capacity.ceil_div(run_size * slots_per_block),
    table_start: records_start + (options.file_limit * record_size).ceil_div(options.block_size),
    block_shift: options.block_size.trailing_zeros(),
    run_shift: if run_size.is_power_of_two() { run_size.trailing_zeros() } else { none },
  }
}

pub fn Layout.slot_count(self) -> Size { @table_blocks * @slots_per_block }

pub spec fn Layout.has(self, slot: Slot) -> Bool {
  slot.block < @table_blocks and slot.index < @slots_per_block
}

// Returns the first piece of a range.
pub inline fn Layout.piece_at(self, offset: Int, size: Size) -> Piece {
  require offset >= 0
  claim result.run == offset / @run_size and result.at == offset % @run_size
  claim result.size == min(size, @run_size - result.at)

  (run, at) = if @run_shift is some(shift) {
    (offset >> shift, offset & (@run_size - 1))
  } else {
    (offset / @run_size, offset % @run_size)
  }

  Piece { run: u64(run), at, size: min(size, @run_size - at) }
}

// The run of a file that has the byte at `offset`.
pub inline fn Layout.run_at(self, offset: Int) -> u64 { @piece_at(offset, 0).run }

// The block of a run that has byte `at`.
pub fn Layout.block_at(self, at: RunOffset) -> RunOffset {
  claim result == at / @options.block_size

  at >> @block_shift
}

// Where a byte of a run or a file is in its block.
pub fn Layout.place_in_block(self, at: Int) -> Size {
  claim if at >= 0 { result == at % @options.block_size }

  at & (@options.block_size - 1)
}

pub fn Layout.is_in_one_block(self, offset: Int, size: Size) -> Bool {
  0 < size <= @options.block_size - @place_in_block(offset)
}

// The first disk block of a slot's run.
pub fn Layout.run_start(self, slot: Slot) -> Size {
  @data_start() + (slot.block * @slots_per_block + slot.index) * @options.run_blocks
}

pub fn Layout.block_count(self) -> Size { @data_start() + @slot_count() * @options.run_blocks }

fn Layout.data_start(self) -> Size { @table_start + @table_blocks }

// No two slots share a data block, and every run is between the table and the end of the disk.
pub proof fn runs_are_apart(layout: Layout, a: Slot, b: Slot) {
  require layout.has(a) and layout.has(b)
  claim layout.table_start + layout.table_blocks <= layout.run_start(a)
  claim layout.run_start(a) + layout.options.run_blocks <= layout.block_count()
  claim a == b or (layout.run_start(a) - layout.run_start(b)).abs() >= layout.options.run_blocks
}
