// The table as claims see it: a run or nothing in each slot, with no disk. None of this is ever
// run.
import ./homes { first_home, is_home, second_home, tag_of }
import ./layout { BlockNumber, Layout, Slot }
import ./table_block { Entry, RunKey, Tag }

part proofs/table

// A run in a slot, with the bytes that a reader should get from it.
pub spec data Run { tag: Tag, entry: Entry, bytes: List<u8> }

// Whether `now` is `was` with some bytes put over it.
pub spec fn is_overwritten(now: [u8], was: [u8], at: Int, bytes: [u8]) -> Bool {
  now.size == was.size and 0 <= at <= now.size - bytes.size and every i in 0..now.size {
    now[i] == if at <= i < at + bytes.size { bytes[i - at] } else { was[i] }
  }
}

pub spec fn Run.is_blank(self) -> Bool {
  every byte in @bytes { byte == 0 }
}

pub spec fn Run.is_rewrite_of(self, was: Run, at: Int, bytes: [u8]) -> Bool {
  @tag == was.tag
    and @entry.key == was.entry.key
    and @entry.older == was.entry.older
    and @entry.newer == was.entry.newer
    and is_overwritten(@bytes, was.bytes, at, bytes)
}

// Whether `now` is `was` with the bytes from `from` to `to` cleared. A block that they touch is
// only still written if it has some other byte that isn't zero.
pub spec fn is_cleared(now: Run?, was: Run?, from: Int, to: Int, layout: Layout) -> Bool {
  opaque

  block_size = layout.options.block_size
  (every at in 0..layout.run_size {
    byte_of_run(now, at) == if from <= at < to { 0 } else { byte_of_run(was, at) }
  })
    and every block in 0..layout.options.run_blocks {
      has_block(now, block)
        == (has_block(was, block)
          and (not (from / block_size <= block <= (to - 1) / block_size)
            or has_other_data(was?.bytes else [], block, from, to, layout)))
    }
}

pub spec fn has_block(run: Run?, block: Int) -> Bool { has_bit32(run?.entry.written else 0, block) }

// Whether one of a run's blocks has a byte that isn't zero, outside a range.
pub spec fn has_other_data(bytes: [u8], block: Int, from: Int, to: Int, layout: Layout) -> Bool {
  opaque

  any at in 0..min(bytes.size, layout.run_size) {
    at / layout.options.block_size == block and not (from <= at < to) and bytes[at] != 0
  }
}

// The runs by their table block, and then by their position in it.
pub spec data Table { layout: Layout, blocks: List<List<Run?>> }
  where blocks.size == layout.table_blocks
    and every block in blocks { block.size == layout.slots_per_block }

pub spec fn Table.at(self, slot: Slot) -> Run? {
  opaque

  claim @layout.has(slot) or result is none

  if @layout.has(slot) { @blocks[slot.block][slot.index] } else { none }
}

pub spec fn Table.replacing(self, slot: Slot, run: Run?) -> Table {
  opaque

  claim result.layout == @layout
  claim if @layout.has(slot) {
    result.free_count() == @free_count() - Int(@at(slot) is none) + Int(run is none)
  }

  claim every other: Slot {
    result.at(other) == if other == slot and @layout.has(slot) { run } else { @at(other) }
  }

  if not @layout.has(slot) { return self }
  block = @blocks[slot.block].with_item_at(slot.index, run)
  Table { layout: @layout, blocks: @blocks.with_item_at(slot.block, block) }
}

// Whether a slot has a run, with the right tag.
pub spec fn Table.holds(self, slot: Slot, key: RunKey) -> Bool {
  @at(slot) is some(run) and run.entry.key == key and run.tag == tag_of(@layout, key)
}

// Where a run is found. This looks at its two homes, and at nothing else.
pub spec fn Table.find(self, key: RunKey) -> Slot? {
  opaque

  claim if result is some(slot) { is_home(@layout, key, slot.block) and @holds(slot, key) }
  claim if result is none {
    every slot: Slot {
      not (is_home(@layout, key, slot.block) and @holds(slot, key))
    }
  }

  @find_in(first_home(@layout, key), key) else @find_in(second_home(@layout, key), key)
}

pub spec fn Table.find_in(self, block: BlockNumber, key: RunKey) -> Slot? {
  opaque

  claim if result is some(slot) { slot.block == block and @holds(slot, key) }
  claim every slot: Slot {
    if slot.block == block and @holds(slot, key) {
      result is some(first) and first.index <= slot.index
    }
  }

  for index in 0..@layout.slots_per_block {
    invariant every slot: Slot {
      not (slot.block == block and slot.index < index and @holds(slot, key))
    }

    if @holds(Slot { block, index }, key) { return Slot { block, index } }
  }

  none
}

pub spec fn Table.run(self, key: RunKey) -> Run? { @at(try @find(key)) }

// Every run is in one of its homes and in no other slot, so it can be found, moved and removed.
pub spec fn Table.is_sound(self) -> Bool {
  opaque

  (every slot: Slot {
    if @at(slot) is some(run) { run.may_be_in(slot.block, @layout) }
  })
    and every a: Slot {
      every b: Slot {
        if @at(a) is some(x) and @at(b) is some(y) and x.entry.key == y.entry.key { a == b }
      }
    }
}

pub spec fn Run.may_be_in(self, block: Int, layout: Layout) -> Bool {
  is_home(layout, @entry.key, block)
    and @tag == tag_of(layout, @entry.key)
    and is_mask(@entry.written, layout)
}

// Whether a mask has no bits but those of a run's blocks.
pub spec fn is_mask(written: u32, layout: Layout) -> Bool {
  every block in 0..32 {
    block < layout.options.run_blocks or not has_bit32(written, block)
  }
}

pub spec fn Table.is_full(self, block: BlockNumber) -> Bool {
  every index in 0..@layout.slots_per_block { @at(Slot { block, index }) is not none }
}

// Where a slot's run would move to.
pub spec fn Table.other_home(self, slot: Slot) -> BlockNumber {
  opaque

  claim result < @layout.table_blocks or result == slot.block

  key = @at(slot)?.entry.key else return slot.block
  if slot.block == first_home(@layout, key) {
    second_home(@layout, key)
  } else {
    first_home(@layout, key)
  }
}

// Whether a slot has a run that may be in a block.
pub spec fn Table.can_move(self, slot: Slot, block: Int) -> Bool {
  @at(slot) is some(run) and is_home(@layout, run.entry.key, block)
}

pub spec fn Table.free_count(self) -> Int {
  opaque

  @blocks.sum(block => block.count(run => run is none))
}

// Whether this has just the runs of another table, wherever they are, and as many free slots.
pub spec fn Table.is_rearranged(self, was: Table) -> Bool {
  @layout == was.layout
    and @is_sound()
    and @free_count() == was.free_count()
    and every key: RunKey { @run(key) == was.run(key) }
}

// Whether this is another table, with one run added, replaced or removed.
pub spec fn Table.is_update(self, was: Table, key: RunKey, run: Run?) -> Bool {
  @layout == was.layout
    and @is_sound()
    and @free_count() == was.free_count() + Int(was.run(key) is not none) - Int(run is not none)
    and every other: RunKey {
      @run(other) == if other == key { run } else { was.run(other) }
    }
}

// What a file has at an offset.
pub spec fn Table.byte_at(self, file: u32, offset: Int) -> u8 {
  opaque

  if not (0 <= offset <= Int.max_value()) { return 0 }
  byte_of_run(@run(RunKey { file, run: u64(offset / @layout.run_size) }), offset % @layout.run_size)
}

pub spec fn byte_of_run(run: Run?, at: Int) -> u8 { run?.bytes.get(at) else 0 }

// What a file has in a range.
pub spec fn Table.bytes_at(self, file: u32, offset: Int, size: Size) -> [u8] {
  opaque

  claim result.size == size and every i in 0..size { result[i] == @byte_at(file, offset + i) }

  range_list(0, size).map(i => @byte_at(file, offset + i))
}

// Whether a file's byte is in a block that has been written.
pub spec fn Table.is_written(self, file: u32, offset: Int) -> Bool {
  opaque

  0 <= offset <= Int.max_value()
    and @run(RunKey { file, run: u64(offset / @layout.run_size) }) is some(run)
    and has_bit32(run.entry.written, offset % @layout.run_size / @layout.options.block_size)
}

// Whether the block that a file's byte is in holds only zeros.
pub spec fn Table.is_in_zero_block(self, file: u32, offset: Int) -> Bool {
  opaque

  block_size = @layout.options.block_size
  every at: Int {
    at / block_size != offset / block_size or @byte_at(file, at) == 0
  }
}

// For each byte below a size, whether it's in a block that has been written.
pub spec fn Table.written_bytes(self, file: u32, size: Int) -> [Bool] {
  opaque

  claim result.size == max(size, 0) and every at in 0..size { result[at] == @is_written(file, at) }

  range_list(0, size).map(at => @is_written(file, at))
}
