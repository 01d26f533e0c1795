// Lemmas about finding, adding, removing and moving runs, and about counting free slots.
part of table

// A range that's inside one run is a part of that run's bytes, or zeros if there's no such run.
pub proof fn range_in_run(table: Table, file: u32, offset: Int, size: Size) {
  spec run_size = table.layout.run_size

  require 0 <= offset <= Int.max_value() - size and offset % run_size + size <= run_size

  claim every i in 0..size {
    table.byte_at(file, offset + i)
      == byte_of_run(table.run(RunKey { file, run: u64(offset / run_size) }), offset % run_size + i)
  }
}

pub proof fn same_slots(a: Table, b: Table) {
  require a.layout == b.layout, every slot: Slot { a.at(slot) == b.at(slot) }
  claim a == b

  prove every block in 0..a.blocks.size { a.blocks[block] == b.blocks[block] } by {
    prove every index in 0..a.layout.slots_per_block {
      a.blocks[block][index] == b.blocks[block][index]
    } by {
      prove a.at(Slot { block, index }) == b.at(Slot { block, index })
    }
  }
}

pub proof fn run_is_found(table: Table, slot: Slot) {
  require table.is_sound()
  claim if table.at(slot) is some(run) {
    table.find(run.entry.key) == slot and run.may_be_in(slot.block, table.layout)
  }
}

pub proof fn removing(table: Table, slot: Slot) {
  require table.is_sound()

  spec now = table.replacing(slot, none)
  claim if table.at(slot) is some(run) { now.is_update(table, run.entry.key, none) }
}

// Putting a run in a free slot of one of its homes, or over itself.
pub proof fn putting(table: Table, slot: Slot, run: Run) {
  require table.is_sound() and table.layout.has(slot) and run.may_be_in(slot.block, table.layout)
  require table.find(run.entry.key) == slot
    or (table.find(run.entry.key) is none and table.at(slot) is none)

  spec now = table.replacing(slot, run)
  claim now.is_update(table, run.entry.key, run) and now.find(run.entry.key) == slot

  run_is_found(now, slot)
}

// A run is copied over a slot that's as good as free, and its old slot is then as good as free.
pub proof fn moving(table: Table, from: Slot, to: Slot, run: Run) {
  spec was = table.replacing(to, none)

  require was.is_sound() and table.layout.has(to) and from != to and table.at(from) == run
  require is_home(table.layout, run.entry.key, to.block)

  claim table.replacing(to, run).replacing(from, none).is_rearranged(was)

  run_is_found(was, from)
  removing(was, from)
  putting(was.replacing(from, none), to, run)
  same_slots(
    table.replacing(to, run).replacing(from, none),
    was.replacing(from, none).replacing(to, run),
  )
}

pub proof fn no_slot_is_free(table: Table) {
  require table.free_count() <= 0
  claim every slot: Slot { not table.layout.has(slot) or table.at(slot) is not none }
}

pub proof fn empty_table(table: Table) {
  require every slot: Slot { table.at(slot) is none }
  claim table.is_sound() and table.free_count() == table.layout.slot_count()
  claim every key: RunKey { table.run(key) is none }

  prove every block in 0..table.blocks.size {
    table.blocks[block].count(run => run is none) == table.layout.slots_per_block
  } by {
    prove every index in 0..table.layout.slots_per_block { table.blocks[block][index] is none } by {
      prove table.at(Slot { block, index }) is none
    }
  }
}

pub proof fn every_slot_is_free(table: Table) {
  require table.free_count() == table.layout.slot_count()
  claim every slot: Slot { table.at(slot) is none } by {
    if table.at(slot) is not none { free_count_is_bounded(table.replacing(slot, none)) }
  }
}

proof fn free_count_is_bounded(table: Table) {
  claim table.free_count() <= table.layout.slot_count()
}

// A change to one slot leaves every other run where it was found.
pub proof fn others_stay(table: Table, slot: Slot, run: Run?) {
  spec now = table.replacing(slot, run)

  require now.is_sound()

  claim every key: RunKey {
    if table.find(key) is some(other) and other != slot { now.find(key) == other }
  } by {
    if table.find(key) is some(other) { run_is_found(now, other) }
  }
}
