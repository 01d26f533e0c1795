// Lemmas about which bytes of an image each slot depends on.
part of contents

// A table block's bytes say what's in its slots.
pub proof fn block_has_slots(disk: Disk, layout: Layout, block: BlockNumber) {
  require fits(disk, layout) and block < layout.table_blocks

  spec start = table_start(layout, block)
  spec bytes = table_bytes(disk.image(), layout, block)
  claim 0 <= start and start + layout.options.block_size <= disk.image().size
  claim bytes == disk.image()[start..start + layout.options.block_size]
  claim every index in 0..layout.slots_per_block {
    table_block.held(bytes, index) == held_of(table_of(disk, layout).at(Slot { block, index }))
  }

  claim every slot: Slot {
    if slot.block == block {
      table_block.held(bytes, slot.index) == held_of(table_of(disk, layout).at(slot))
    }
  }
}

// Opens up `run_in` for one slot.
pub proof fn slot_has_run(image: [u8], layout: Layout, slot: Slot) {
  require layout.has(slot)
  claim held_of(run_in(image, layout, slot)) == held_in(image, layout, slot)
  claim if run_in(image, layout, slot) is some(run) {
    run.bytes == visible(data_bytes(image, layout, slot), layout, run.entry.written)
  }
}

// A run's bytes are those on the disk, in the blocks that have been written.
pub proof fn run_has_bytes(disk: Disk, layout: Layout, slot: Slot) {
  require fits(disk, layout) and table_of(disk, layout).at(slot) is not none

  spec start = data_start(layout, slot)
  claim 0 <= start and start + layout.run_size <= disk.image().size
  claim start == layout.run_start(slot) * layout.options.block_size
  claim table_of(disk, layout).at(slot) is some(run)
    and run.bytes.size == layout.run_size
    and every at in 0..layout.run_size {
      run.bytes[at]
        == if has_bit32(run.entry.written, at / layout.options.block_size) {
          disk.image()[start + at]
        } else {
          0
        }
    }

  slot_is_on_disk(layout, slot)
}

// Where a slot's table block and its data are on a disk.
pub proof fn slot_is_on_disk(layout: Layout, slot: Slot) {
  require layout.has(slot)

  spec block_size = layout.options.block_size
  claim 0 <= table_start(layout, 0) <= table_start(layout, slot.block)
  claim table_start(layout, slot.block) + block_size <= table_start(layout, layout.table_blocks)
  claim table_start(layout, layout.table_blocks) <= data_start(layout, slot)
  claim data_start(layout, slot) + layout.run_size <= layout.block_count() * block_size
  claim data_start(layout, slot) == layout.run_start(slot) * block_size
}

pub proof fn slots_are_apart(layout: Layout, a: Slot, b: Slot) {
  require layout.has(a) and layout.has(b)
  claim a == b or (data_start(layout, a) - data_start(layout, b)).abs() >= layout.run_size
  claim a.block == b.block
    or (table_start(layout, a.block) - table_start(layout, b.block)).abs()
      >= layout.options.block_size
}

// Writing a slot's data changes no table block, and no other slot.
pub proof fn data_is_private(now: [u8], was: [u8], layout: Layout, slot: Slot) {
  require layout.has(slot) and differ_only_in(now, was, data_start(layout, slot), layout.run_size)
  claim table_bytes(now, layout, slot.block) == table_bytes(was, layout, slot.block)
  claim every other: Slot {
    other == slot or run_in(now, layout, other) == run_in(was, layout, other)
  } by {
    if layout.has(other) and other != slot {
      slot_is_on_disk(layout, other)
      slots_are_apart(layout, slot, other)
    }
  }
}

// Writing a slot's entry changes no data, and no other slot.
pub proof fn entry_is_private(now: [u8], was: [u8], layout: Layout, slot: Slot) {
  require layout.has(slot)
  require differ_only_in(now, was, table_start(layout, slot.block), layout.options.block_size)
  require table_block.differ_only_at(
    table_bytes(now, layout, slot.block),
    table_bytes(was, layout, slot.block),
    slot.index,
  )
  claim data_bytes(now, layout, slot) == data_bytes(was, layout, slot)
  claim every other: Slot {
    other == slot or run_in(now, layout, other) == run_in(was, layout, other)
  } by {
    if layout.has(other) and other != slot {
      slot_is_on_disk(layout, other)
      slots_are_apart(layout, slot, other)
      prove other.block == slot.block
        or table_bytes(now, layout, other.block) == table_bytes(was, layout, other.block)
    }
  }
}

// An image that differs in one slot has the same table, with that slot replaced.
pub proof fn one_slot_changed(now: [u8], was: [u8], layout: Layout, slot: Slot) {
  require every other: Slot {
    other == slot or run_in(now, layout, other) == run_in(was, layout, other)
  }

  claim table_in(now, layout) == table_in(was, layout).replacing(slot, run_in(now, layout, slot))

  table.same_slots(
    table_in(now, layout),
    table_in(was, layout).replacing(slot, run_in(now, layout, slot)),
  )
}

// Writing a slot's entry replaces that slot's run, whose data stays as it was.
pub proof fn entry_changed(now: [u8], was: [u8], layout: Layout, slot: Slot) {
  require layout.has(slot)
  require differ_only_in(now, was, table_start(layout, slot.block), layout.options.block_size)
  require table_block.differ_only_at(
    table_bytes(now, layout, slot.block),
    table_bytes(was, layout, slot.block),
    slot.index,
  )
  claim table_in(now, layout) == table_in(was, layout)
    .replacing(slot, run_with(held_in(now, layout, slot), data_bytes(was, layout, slot), layout))

  entry_is_private(now, was, layout, slot)
  one_slot_changed(now, was, layout, slot)
}

// Writing a slot's data replaces that slot's run, whose entry stays as it was.
pub proof fn data_changed(now: [u8], was: [u8], layout: Layout, slot: Slot) {
  require layout.has(slot) and differ_only_in(now, was, data_start(layout, slot), layout.run_size)
  claim table_in(now, layout) == table_in(was, layout)
    .replacing(slot, run_with(held_in(was, layout, slot), data_bytes(now, layout, slot), layout))

  data_is_private(now, was, layout, slot)
  one_slot_changed(now, was, layout, slot)
}

// Writing the header or a file's record changes no run.
pub proof fn records_changed(now: [u8], was: [u8], layout: Layout) {
  require differ_only_in(now, was, 0, table_start(layout, 0))
  claim table_in(now, layout) == table_in(was, layout)

  prove every slot: Slot { run_in(now, layout, slot) == run_in(was, layout, slot) } by {
    if layout.has(slot) {
      prove table_bytes(now, layout, slot.block) == table_bytes(was, layout, slot.block)
    }
  }

  table.same_slots(table_in(now, layout), table_in(was, layout))
}

pub proof fn zeros_have_no_runs(image: [u8], layout: Layout) {
  require every byte in image { byte == 0 }
  claim every slot: Slot { table_in(image, layout).at(slot) is none } by {
    unfold run_in(image, layout, slot)
  }
}

// A block that hasn't been written reads as zeros, so a copy can leave it out.
pub proof fn holes_are_zeros(disk: Disk, layout: Layout, file: u32) {
  require fits(disk, layout)

  spec whole = table_of(disk, layout)
  claim every at: Int { whole.is_written(file, at) or whole.byte_at(file, at) == 0 } by {
    if at >= 0 and whole.find(RunKey { file, run: u64(at / layout.run_size) }) is some(slot) {
      run_has_bytes(disk, layout, slot)
    }
  }
}
