// The volume-wide hash table. A run's key hashes to two table blocks, its homes, and the run is
// always in a slot of one of them.
import splitmix
import ./disk { Disk }
import ./layout { Layout, Slot }
import ./table_block { Entry, RunKey, Tag }

// A run that's in the table. Its slot is only good until another run is added.
pub data Found { slot: Slot, entry: Entry }

// The two blocks differ unless the table has only one.
pub data Homes { first: Size, second: Size, tag: Tag }

pub fn homes(layout: Layout, key: RunKey) -> Homes {
  // Mixing the file before adding the run keeps one file's runs from shadowing another's.
  file_hash = splitmix.mix(layout.options.seed +% u64(key.file) *% splitmix.increment)
  hash = splitmix.mix(file_hash +% key.run *% splitmix.increment)
  count = layout.table_blocks
  first = Int(hash.mul_high(u64(count)))
  second = first + 1 + Int(splitmix.mix(hash).mul_high(u64(count - 1)))
  Homes {
    first,
    second: if second < count { second } else { second - count },
    tag: max(u8.wrap(hash), 1),
  }
}

pub fn find(edit disk: Disk, layout: Layout, key: RunKey) -> Found? {
  Homes { first, second, tag } = homes(layout, key)
  find_in(edit disk, layout, first, key, tag) else find_in(edit disk, layout, second, key, tag)
}

fn find_in(edit disk: Disk, layout: Layout, block: Size, key: RunKey, tag: Tag) -> Found? {
  bytes = disk.read(layout.table_start + block)
  index = try table_block.find(bytes, key, tag)
  Found { slot: Slot { block, index }, entry: table_block.entry_at(bytes, index) }
}

// Adds a run that isn't in the table, or returns none if there's no room for it. The first home is
// preferred, so that most searches stop there.
pub fn add(edit disk: Disk, layout: Layout, entry: Entry) -> Slot? {
  Homes { first, second, tag } = homes(layout, entry.key)
  slot = try (free_slot(edit disk, layout, first) else free_slot(edit disk, layout, second))
  table_block.put(edit disk.write(layout.table_start + slot.block), slot.index, entry, tag)
  slot
}

fn free_slot(edit disk: Disk, layout: Layout, block: Size) -> Slot? {
  Slot { block, index: try table_block.find_free(disk.read(layout.table_start + block)) }
}

// Frees a run's slot and returns its entry, or returns none if it isn't in the table.
pub fn remove(edit disk: Disk, layout: Layout, key: RunKey) -> Entry? {
  Found { slot, entry } = try find(edit disk, layout, key)
  table_block.free(edit disk.write(layout.table_start + slot.block), slot.index)
  entry
}
