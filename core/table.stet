// The table as claims see it: a run or nothing in each slot, with no disk. None of this is ever
// run.
import ./homes { first_home, is_home, second_home, tag_of }
import ./layout { BlockNumber, Layout, Slot }
import ./table_block { Entry, RunKey, Tag }

// A run in a slot, with the bytes that a reader should get from it.
pub spec data Run { tag: Tag, entry: Entry, bytes: List<u8> }

// Whether `now` is `was` with some bytes put over it.
pub spec fn is_overwritten(now: [u8], was: [u8], at: Int, bytes: [u8]) -> Bool {
  now.size == was.size and 0 <= at <= now.size - bytes.size and every i in 0..now.size {
    now[i] == if at <= i < at + bytes.size { bytes[i - at] } else { was[i] }
  }
}

pub spec fn Run.is_rewrite_of(self, was: Run, at: Int, bytes: [u8]) -> Bool {
  @tag == was.tag
    and @entry.key == was.entry.key
    and @entry.next == was.entry.next
    and is_overwritten(@bytes, was.bytes, at, bytes)
}

pub spec data Table { layout: Layout, blocks: List<List<Run?>> }
  where blocks.size == layout.table_blocks
    and every block in blocks { block.size == layout.slots_per_block }

pub spec fn Table.at(self, slot: Slot) -> Run? {
  opaque

  claim @layout.has(slot) or result is none

  if @layout.has(slot) { @blocks[slot.block][slot.index] } else { none }
}

pub spec fn Table.replacing(self, slot: Slot, run: Run?) -> Table {
  opaque

  claim result.layout == @layout
  claim every other: Slot {
    result.at(other) == if other == slot and @layout.has(slot) { run } else { @at(other) }
  }

  if not @layout.has(slot) { return self }
  block = @blocks[slot.block].with_item_at(slot.index, run)
  Table { layout: @layout, blocks: @blocks.with_item_at(slot.block, block) }
}

// Whether a slot has a run, with the right tag.
pub spec fn Table.holds(self, slot: Slot, key: RunKey) -> Bool {
  @at(slot) is some(run) and run.entry.key == key and run.tag == tag_of(@layout, key)
}

// Where a run is found. This looks at its two homes, and at nothing else.
pub spec fn Table.find(self, key: RunKey) -> Slot? {
  opaque

  claim if result is some(slot) { is_home(@layout, key, slot.block) and @holds(slot, key) }
  claim if result is none {
    every slot: Slot {
      not (is_home(@layout, key, slot.block) and @holds(slot, key))
    }
  }

  @find_in(first_home(@layout, key), key) else @find_in(second_home(@layout, key), key)
}

pub spec fn Table.find_in(self, block: BlockNumber, key: RunKey) -> Slot? {
  opaque

  claim if result is some(slot) { slot.block == block and @holds(slot, key) }
  claim every slot: Slot {
    if slot.block == block and @holds(slot, key) {
      result is some(first) and first.index <= slot.index
    }
  }

  for index in 0..@layout.slots_per_block {
    invariant every slot: Slot {
      not (slot.block == block and slot.index < index and @holds(slot, key))
    }

    if @holds(Slot { block, index }, key) { return Slot { block, index } }
  }

  none
}

pub spec fn Table.run(self, key: RunKey) -> Run? { @at(try @find(key)) }

// What a file has at an offset.
pub spec fn Table.byte_at(self, file: u32, offset: Int) -> u8 {
  opaque

  if not (0 <= offset <= Int.max_value()) { return 0 }
  byte_of_run(@run(RunKey { file, run: u64(offset / @layout.run_size) }), offset % @layout.run_size)
}

pub spec fn byte_of_run(run: Run?, at: Int) -> u8 { run?.bytes.get(at) else 0 }

// What a file has in a range.
pub spec fn Table.bytes_at(self, file: u32, offset: Int, size: Size) -> [u8] {
  opaque

  claim result.size == size and every i in 0..size { result[i] == @byte_at(file, offset + i) }

  range_list(0, size).map(i => @byte_at(file, offset + i))
}

// A range that's inside one run is a part of that run's bytes, or zeros if there's no such run.
pub proof fn range_in_run(table: Table, file: u32, offset: Int, size: Size) {
  spec run_size = table.layout.run_size

  require 0 <= offset <= Int.max_value() - size and offset % run_size + size <= run_size

  claim every i in 0..size {
    table.byte_at(file, offset + i)
      == byte_of_run(table.run(RunKey { file, run: u64(offset / run_size) }), offset % run_size + i)
  } by {
    division_is_unique(offset + i, run_size, offset / run_size, offset % run_size + i)
  }
}

pub proof fn same_slots(a: Table, b: Table) {
  require a.layout == b.layout, every slot: Slot { a.at(slot) == b.at(slot) }
  claim a == b

  prove every block in 0..a.blocks.size { a.blocks[block] == b.blocks[block] } by {
    prove every index in 0..a.layout.slots_per_block {
      a.blocks[block][index] == b.blocks[block][index]
    } by {
      prove a.at(Slot { block, index }) == b.at(Slot { block, index })
    }
  }
}
