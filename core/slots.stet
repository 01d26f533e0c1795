// The volume-wide hash table. A run's key hashes to two table blocks, its homes, and the run is
// always in a slot of one of them.
import ./contents { data_bytes, fits, table_of, visible }
import ./disk { Disk }
import ./homes { Homes, tag_of }
import ./layout { BlockNumber, Layout, Slot }
import ./moves
import ./table { Table }
import ./table_block { Entry, RunKey, Tag }

// A run that's in the table. Its slot is only good until another run is added.
pub data Found { slot: Slot, entry: Entry }

pub fn Found.with_back_link_to(self, run: u64) -> Found {
  Found { slot: @slot, entry: Entry { ..@entry, newer: table_block.back_link_to(run) } }
}

// Whether a run, or none, is what a table has in a slot, or in none.
pub spec fn is_in(found: Found?, table: Table, slot: Slot?) -> Bool {
  found?.slot == slot
    and if found is some(run) { table.at(run.slot)?.entry == run.entry } else { true }
}

// Whether every run but one is still in its slot.
pub spec fn has_moved_no_other(now: Table, was: Table, key: RunKey) -> Bool {
  every other: RunKey { other == key or now.find(other) == was.find(other) }
}

pub inline fn find(edit disk: Disk, layout: Layout, key: RunKey) -> Found? {
  proved require fits(disk, layout)

  // The answer comes from the run's two homes, and no other block is read.
  claim is_in(result, table_of(disk, layout), table_of(disk, layout).find(key))
  claim disk.transfers.blocks_read <= old disk.transfers.blocks_read + 2
  claim disk.transfers.reads <= old disk.transfers.reads + 2
  claim disk.image() == (old disk).image() and disk.transfers.writes == old disk.transfers.writes

  homes = Homes(layout, key)
  find_in(edit disk, layout, homes.first, key, homes.tag)
    else find_in(edit disk, layout, homes.second(layout), key, homes.tag)
}

inline fn find_in(
  edit disk: Disk,
  layout: Layout,
  block: BlockNumber,
  key: RunKey,
  tag: Tag,
) -> Found? {
  proved require fits(disk, layout) and block < layout.table_blocks and tag == tag_of(layout, key)
  claim is_in(result, table_of(disk, layout), table_of(disk, layout).find_in(block, key))
  claim disk.transfers.blocks_read == old disk.transfers.blocks_read + 1
  claim disk.transfers.reads == old disk.transfers.reads + 1

  proof contents.block_has_slots(disk, layout, block)
  fetched = disk.read(layout.table_start + block)
  bytes = disk.bytes_of(fetched)
  index = try table_block.find(bytes, key, tag)
  Found { slot: Slot { block, index }, entry: table_block.entry_at(bytes, index) }
}

// Gets the processor's cache ready for a `find` that will follow.
pub inline fn prefetch(disk: Disk, layout: Layout, key: RunKey) {
  homes = Homes(layout, key)
  disk.peek(
    layout.table_start + homes.first,
    block => table_block.prefetch_entries(block, homes.tag),
  )
}

// Adds a run that isn't in the table, moving others if it has to. Returns none, and writes nothing,
// if no room can be made.
pub fn add(edit disk: Disk, layout: Layout, entry: Entry) -> Slot? {
  spec before = table_of(old disk, layout)
  proved require fits(disk, layout) and before.is_sound()
  proved require before.run(entry.key) is none and table.is_mask(entry.written, layout)
  claim fits(disk, layout)
  claim if result is none {
    disk.image() == (old disk).image() and not moves.has_room(before, entry.key)
  }

  // Every other run keeps its entry and its bytes, however it was moved.
  claim if result is some(slot) {
    table_of(disk, layout).at(slot) is some(run)
      and run.entry == entry
      and table_of(disk, layout).find(entry.key) == slot
      and table_of(disk, layout).is_update(before, entry.key, run)
      and if entry.written == 0 { run.is_blank() }
  }

  slot = try moves.make_room(edit disk, layout, entry.key)
  spec vacated = table_of(disk, layout).replacing(slot, none)
  moves.put_entry(edit disk, layout, slot, entry, Homes(layout, entry.key).tag)
  proof if table_of(disk, layout).at(slot) is some(run) {
    table.putting(vacated, slot, run)
    table.same_slots(table_of(disk, layout), vacated.replacing(slot, run))
  }

  slot
}

// Puts a run's changed entry back in its slot.
pub fn update(edit disk: Disk, layout: Layout, run: Found) {
  spec before = table_of(old disk, layout)
  spec key = run.entry.key
  proved require fits(disk, layout) and before.is_sound() and before.find(key) == run.slot
  proved require table.is_mask(run.entry.written, layout)
  claim fits(disk, layout)
    and table_of(disk, layout).run(key) is some(now)
    and table_of(disk, layout).is_update(before, key, now)
    and table_of(disk, layout).find(key) == run.slot
    and now.entry == run.entry
    and now.bytes
      == visible(data_bytes((old disk).image(), layout, run.slot), layout, run.entry.written)
  claim has_moved_no_other(table_of(disk, layout), before, key)
  claim if run.entry.written == before.run(key)?.entry.written {
    table_of(disk, layout).run(key)?.bytes == before.run(key)?.bytes
  }

  claim disk.transfers.reads == old disk.transfers.reads
    and disk.transfers.writes == old disk.transfers.writes + 1

  moves.put_entry(edit disk, layout, run.slot, run.entry, Homes(layout, run.entry.key).tag)
  proof if table_of(disk, layout).at(run.slot) is some(now) {
    table.putting(before, run.slot, now)
    table.others_stay(before, run.slot, now)
    contents.slot_has_run((old disk).image(), layout, run.slot)
  }
}

// Frees the slot of a run that has been found.
pub fn free(edit disk: Disk, layout: Layout, run: Found) {
  spec before = table_of(old disk, layout)
  spec key = run.entry.key
  proved require fits(disk, layout) and before.is_sound() and before.find(key) == run.slot
  claim fits(disk, layout) and table_of(disk, layout).is_update(before, key, none)
  claim table_of(disk, layout) == before.replacing(run.slot, none)
  claim has_moved_no_other(table_of(disk, layout), before, key)
  claim disk.transfers.reads == old disk.transfers.reads
    and disk.transfers.writes == old disk.transfers.writes + 1

  proof contents.block_has_slots(disk, layout, run.slot.block)
  table_block.free(edit disk.write(layout.table_start + run.slot.block), run.slot.index)
  proof contents.entry_changed(disk.image(), (old disk).image(), layout, run.slot)
  proof table.removing(before, run.slot)
  proof table.others_stay(before, run.slot, none)
}
