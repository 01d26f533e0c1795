// The table as claims see it: a run or nothing in each slot, with no disk. None of this is ever
// run.
import ./homes { first_home, is_home, second_home, tag_of }
import ./layout { BlockNumber, Layout, Slot }
import ./table_block { Entry, RunKey, Tag }

// A run in a slot, with the bytes that a reader should get from it.
pub spec data Run { tag: Tag, entry: Entry, bytes: List<u8> }

// Whether `now` is `was` with some bytes put over it.
pub spec fn is_overwritten(now: [u8], was: [u8], at: Int, bytes: [u8]) -> Bool {
  now.size == was.size and 0 <= at <= now.size - bytes.size and every i in 0..now.size {
    now[i] == if at <= i < at + bytes.size { bytes[i - at] } else { was[i] }
  }
}

pub spec fn Run.is_blank(self) -> Bool {
  every byte in @bytes { byte == 0 }
}

pub spec fn Run.is_rewrite_of(self, was: Run, at: Int, bytes: [u8]) -> Bool {
  @tag == was.tag
    and @entry.key == was.entry.key
    and @entry.next == was.entry.next
    and is_overwritten(@bytes, was.bytes, at, bytes)
}

pub spec data Table { layout: Layout, blocks: List<List<Run?>> }
  where blocks.size == layout.table_blocks
    and every block in blocks { block.size == layout.slots_per_block }

pub spec fn Table.at(self, slot: Slot) -> Run? {
  opaque

  claim @layout.has(slot) or result is none

  if @layout.has(slot) { @blocks[slot.block][slot.index] } else { none }
}

pub spec fn Table.replacing(self, slot: Slot, run: Run?) -> Table {
  opaque

  claim result.layout == @layout
  claim if @layout.has(slot) {
    result.free_count() == @free_count() - Int(@at(slot) is none) + Int(run is none)
  }

  claim every other: Slot {
    result.at(other) == if other == slot and @layout.has(slot) { run } else { @at(other) }
  }

  if not @layout.has(slot) { return self }
  block = @blocks[slot.block].with_item_at(slot.index, run)
  Table { layout: @layout, blocks: @blocks.with_item_at(slot.block, block) }
}

// Whether a slot has a run, with the right tag.
pub spec fn Table.holds(self, slot: Slot, key: RunKey) -> Bool {
  @at(slot) is some(run) and run.entry.key == key and run.tag == tag_of(@layout, key)
}

// Where a run is found. This looks at its two homes, and at nothing else.
pub spec fn Table.find(self, key: RunKey) -> Slot? {
  opaque

  claim if result is some(slot) { is_home(@layout, key, slot.block) and @holds(slot, key) }
  claim if result is none {
    every slot: Slot {
      not (is_home(@layout, key, slot.block) and @holds(slot, key))
    }
  }

  @find_in(first_home(@layout, key), key) else @find_in(second_home(@layout, key), key)
}

pub spec fn Table.find_in(self, block: BlockNumber, key: RunKey) -> Slot? {
  opaque

  claim if result is some(slot) { slot.block == block and @holds(slot, key) }
  claim every slot: Slot {
    if slot.block == block and @holds(slot, key) {
      result is some(first) and first.index <= slot.index
    }
  }

  for index in 0..@layout.slots_per_block {
    invariant every slot: Slot {
      not (slot.block == block and slot.index < index and @holds(slot, key))
    }

    if @holds(Slot { block, index }, key) { return Slot { block, index } }
  }

  none
}

pub spec fn Table.run(self, key: RunKey) -> Run? { @at(try @find(key)) }

// Every run is in one of its homes and in no other slot, so it can be found, moved and removed.
pub spec fn Table.is_sound(self) -> Bool {
  opaque

  (every slot: Slot {
    if @at(slot) is some(run) { run.may_be_in(slot.block, @layout) }
  })
    and every a: Slot {
      every b: Slot {
        if @at(a) is some(x) and @at(b) is some(y) and x.entry.key == y.entry.key { a == b }
      }
    }
}

pub spec fn Run.may_be_in(self, block: Int, layout: Layout) -> Bool {
  is_home(layout, @entry.key, block)
    and @tag == tag_of(layout, @entry.key)
    and is_mask(@entry.written, layout)
}

// Whether a mask has no bits but those of a run's blocks.
pub spec fn is_mask(written: u32, layout: Layout) -> Bool {
  every block in 0..32 {
    block < layout.options.run_blocks or not has_bit32(written, block)
  }
}

pub spec fn Table.is_full(self, block: BlockNumber) -> Bool {
  every index in 0..@layout.slots_per_block { @at(Slot { block, index }) is not none }
}

// Where a slot's run would move to.
pub spec fn Table.other_home(self, slot: Slot) -> BlockNumber {
  opaque

  claim result < @layout.table_blocks or result == slot.block

  key = @at(slot)?.entry.key else return slot.block
  if slot.block == first_home(@layout, key) {
    second_home(@layout, key)
  } else {
    first_home(@layout, key)
  }
}

// Whether a slot has a run that may be in a block.
pub spec fn Table.can_move(self, slot: Slot, block: Int) -> Bool {
  @at(slot) is some(run) and is_home(@layout, run.entry.key, block)
}

pub spec fn Table.free_count(self) -> Int {
  opaque

  @blocks.sum(block => block.count(run => run is none))
}

// Whether this has just the runs of another table, wherever they are, and as many free slots.
pub spec fn Table.is_rearranged(self, was: Table) -> Bool {
  @layout == was.layout
    and @is_sound()
    and @free_count() == was.free_count()
    and every key: RunKey { @run(key) == was.run(key) }
}

// Whether this is another table, with one run added, replaced or removed.
pub spec fn Table.is_update(self, was: Table, key: RunKey, run: Run?) -> Bool {
  @layout == was.layout
    and @is_sound()
    and @free_count() == was.free_count() + Int(was.run(key) is not none) - Int(run is not none)
    and every other: RunKey {
      @run(other) == if other == key { run } else { was.run(other) }
    }
}

// What a file has at an offset.
pub spec fn Table.byte_at(self, file: u32, offset: Int) -> u8 {
  opaque

  if not (0 <= offset <= Int.max_value()) { return 0 }
  byte_of_run(@run(RunKey { file, run: u64(offset / @layout.run_size) }), offset % @layout.run_size)
}

pub spec fn byte_of_run(run: Run?, at: Int) -> u8 { run?.bytes.get(at) else 0 }

// What a file has in a range.
pub spec fn Table.bytes_at(self, file: u32, offset: Int, size: Size) -> [u8] {
  opaque

  claim result.size == size and every i in 0..size { result[i] == @byte_at(file, offset + i) }

  range_list(0, size).map(i => @byte_at(file, offset + i))
}

// A range that's inside one run is a part of that run's bytes, or zeros if there's no such run.
pub proof fn range_in_run(table: Table, file: u32, offset: Int, size: Size) {
  spec run_size = table.layout.run_size

  require 0 <= offset <= Int.max_value() - size and offset % run_size + size <= run_size

  claim every i in 0..size {
    table.byte_at(file, offset + i)
      == byte_of_run(table.run(RunKey { file, run: u64(offset / run_size) }), offset % run_size + i)
  } by {
    division_is_unique(offset + i, run_size, offset / run_size, offset % run_size + i)
  }
}

pub proof fn same_slots(a: Table, b: Table) {
  require a.layout == b.layout, every slot: Slot { a.at(slot) == b.at(slot) }
  claim a == b

  prove every block in 0..a.blocks.size { a.blocks[block] == b.blocks[block] } by {
    prove every index in 0..a.layout.slots_per_block {
      a.blocks[block][index] == b.blocks[block][index]
    } by {
      prove a.at(Slot { block, index }) == b.at(Slot { block, index })
    }
  }
}

pub proof fn run_is_found(table: Table, slot: Slot) {
  require table.is_sound()
  claim if table.at(slot) is some(run) {
    table.find(run.entry.key) == slot and run.may_be_in(slot.block, table.layout)
  }
}

pub proof fn removing(table: Table, slot: Slot) {
  require table.is_sound()

  spec now = table.replacing(slot, none)
  claim if table.at(slot) is some(run) { now.is_update(table, run.entry.key, none) }

  if table.at(slot) is some(run) {
    prove now.is_sound()
    run_is_found(table, slot)
    prove every key: RunKey { key == run.entry.key or now.find(key) == table.find(key) } by {
      if table.find(key) is some(found) { run_is_found(now, found) }
    }
  }
}

// Putting a run in a free slot of one of its homes, or over itself.
pub proof fn putting(table: Table, slot: Slot, run: Run) {
  require table.is_sound() and table.layout.has(slot) and run.may_be_in(slot.block, table.layout)
  require table.find(run.entry.key) == slot
    or (table.find(run.entry.key) is none and table.at(slot) is none)

  spec now = table.replacing(slot, run)
  claim now.is_update(table, run.entry.key, run) and now.find(run.entry.key) == slot

  prove every other: Slot { other == slot or table.at(other)?.entry.key != run.entry.key } by {
    run_is_found(table, other)
  }

  prove now.is_sound()
  run_is_found(now, slot)
  prove every key: RunKey { key == run.entry.key or now.find(key) == table.find(key) } by {
    if table.find(key) is some(found) { run_is_found(now, found) }
  }
}

// A run is copied over a slot that's as good as free, and its old slot is then as good as free.
pub proof fn moving(table: Table, from: Slot, to: Slot, run: Run) {
  spec was = table.replacing(to, none)

  require was.is_sound() and table.layout.has(to) and from != to and table.at(from) == run
  require is_home(table.layout, run.entry.key, to.block)

  claim table.replacing(to, run).replacing(from, none).is_rearranged(was)

  run_is_found(was, from)
  removing(was, from)
  putting(was.replacing(from, none), to, run)
  same_slots(
    table.replacing(to, run).replacing(from, none),
    was.replacing(from, none).replacing(to, run),
  )
}

pub proof fn no_slot_is_free(table: Table) {
  require table.free_count() <= 0
  claim every slot: Slot { not table.layout.has(slot) or table.at(slot) is not none }
}

pub proof fn empty_table(table: Table) {
  require every slot: Slot { table.at(slot) is none }
  claim table.is_sound() and table.free_count() == table.layout.slot_count()
  claim every key: RunKey { table.run(key) is none }

  prove every block in 0..table.blocks.size {
    table.blocks[block].count(run => run is none) == table.layout.slots_per_block
  } by {
    prove every index in 0..table.layout.slots_per_block { table.blocks[block][index] is none } by {
      prove table.at(Slot { block, index }) is none
    }
  }
}

pub proof fn same_runs_have_same_bytes(a: Table, b: Table) {
  require a.layout == b.layout
  claim every file: u32 {
    if every key: RunKey { key.file != file or a.run(key) == b.run(key) } {
      every at: Int { a.byte_at(file, at) == b.byte_at(file, at) }
    }
  }
}

pub proof fn every_slot_is_free(table: Table) {
  require table.free_count() == table.layout.slot_count()
  claim every slot: Slot { table.at(slot) is none } by {
    if table.at(slot) is not none { free_count_is_bounded(table.replacing(slot, none)) }
  }
}

proof fn free_count_is_bounded(table: Table) {
  claim table.free_count() <= table.layout.slot_count()

  prove every block in table.blocks {
    block.count(run => run is none) <= table.layout.slots_per_block
  }
}
