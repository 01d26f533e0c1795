// Makes room for a new run. If both of its homes are full, a run in one of them moves to its own
// other home, which may take a move too, and so on.
//
// A move copies a run's data, and looking costs only one table block. So the search is breadth
// first, and finds a shortest chain of moves before it changes anything.
import ./contents { data_bytes, data_start, differ_only_in, fits, table_of, visible }
import ./disk { Disk }
import ./homes { Homes, first_home, is_home, second_home }
import ./layout { BlockNumber, Layout, Slot, SlotIndex }
import ./table { Run, Table }
import ./table_block { Entry, RunKey, Tag }

part proofs/moves

// A table block that the search has reached, at the end of a chain of `moves` moves.
data Reached { block: BlockNumber, moves: Size, last_move: Move? }

// The run that would move: its block's position among those reached, and its slot there.
data Move { source: Size, index: SlotIndex }

// Whether some chain of up to `moves` moves would leave a free slot in a table block.
pub spec fn can_vacate(table: Table, block: BlockNumber, moves: Int) -> Bool {
  decreases max(moves, 0)

  not table.is_full(block)
    or moves > 0 and any index in 0..table.layout.slots_per_block {
      can_vacate(table, table.other_home(Slot { block, index }), moves - 1)
    }
}

// Whether a chain of moves within the limit would make room for a new run.
pub spec fn has_room(table: Table, key: RunKey) -> Bool {
  limit = Int(table.layout.options.max_moves)
  can_vacate(table, first_home(table.layout, key), limit)
    or can_vacate(table, second_home(table.layout, key), limit)
}

// Returns a slot in one of a key's homes, for the caller to put an entry in at once. Returns none,
// and writes nothing, if that would take more than max_moves moves.
pub fn make_room(edit disk: Disk, layout: Layout, key: RunKey) -> Slot? {
  spec before = table_of(old disk, layout)
  proved require fits(disk, layout) and before.is_sound()
  claim fits(disk, layout)
  claim if result is none {
    disk.image() == (old disk).image() and not has_room(before, key)
  }

  claim if result is some(slot) {
    is_home(layout, key, slot.block) and is_vacant(slot, table_of(disk, layout), before)
  }

  // The first home is preferred, so that most lookups stop there.
  homes = Homes(layout, key)
  free_slot(edit disk, layout, homes.first)
    else free_slot(edit disk, layout, homes.second(layout))
    else search(edit disk, layout, homes.first, homes.second(layout))
}

// Whether a table would have just the runs that it had if a slot were freed.
pub spec fn is_vacant(slot: Slot, now: Table, was: Table) -> Bool {
  now.layout.has(slot) and now.replacing(slot, none).is_rearranged(was)
}

fn free_slot(edit disk: Disk, layout: Layout, block: BlockNumber) -> Slot? {
  spec before = table_of(old disk, layout)
  proved require fits(disk, layout) and block < layout.table_blocks and before.is_sound()
  claim if result is none { before.is_full(block) }
  claim if result is some(slot) { slot.block == block and is_vacant(slot, before, before) }

  proof contents.block_has_slots(disk, layout, block)
  fetched = disk.read(layout.table_start + block)
  Slot { block, index: try table_block.find_free(disk.bytes_of(fetched)) }
}

// Each block is reached only once, so the search ends even if max_moves is huge.
fn search(edit disk: Disk, layout: Layout, first: BlockNumber, second: BlockNumber) -> Slot? {
  spec before = table_of(old disk, layout)
  spec limit = Int(layout.options.max_moves)
  proved require fits(disk, layout) and before.is_sound()
  proved require first < layout.table_blocks and before.is_full(first)
  proved require second < layout.table_blocks and before.is_full(second)
  claim fits(disk, layout)
  claim if result is none { disk.image() == (old disk).image() }
  claim if result is none {
    not can_vacate(before, first, limit) and not can_vacate(before, second, limit)
  }

  claim if result is some(slot) {
    (slot.block == first or slot.block == second)
      and is_vacant(slot, table_of(disk, layout), before)
  }

  var seen = Set<BlockNumber>(), reached = List<Reached>()
  for block in [first, second] {
    if seen.add(block) { reached.push(Reached { block, moves: 0, last_move: none }) }
  }

  var source: Size = 0
  while source < reached.size and reached[source].moves < layout.options.max_moves {
    invariant disk.image() == (old disk).image()
    invariant source <= reached.size
      and is_tree(reached, before, first, second)
      and has_blocks(seen, reached)
    invariant reaches(reached, first, 0) and reaches(reached, second, 0)
    invariant every end in reached { before.is_full(end.block) }
    invariant every i in 0..source { is_followed(reached, reached[i], before) }

    // So a block is first reached by a shortest chain, and the limit cuts off only longer ones.
    invariant is_nearest_first(reached, source)

    first_new = reached.size
    follow_moves(edit disk, layout, edit reached, edit seen, source, proof_only((first, second)))
    for end in first_new..reached.size {
      invariant every i in 0..end { before.is_full(reached[i].block) }

      if free_slot(edit disk, layout, reached[end].block) is some(free) {
        return make_moves(edit disk, layout, reached, end, free, proof_only((first, second)))
      }
    }

    source += 1
  }

  proof no_chain_is_missed(reached, source, before, limit)
  none
}

// Adds the blocks that the runs in one of the reached blocks could move to, if they're new.
fn follow_moves(
  edit disk: Disk,
  layout: Layout,
  edit reached: List<Reached>,
  edit seen: Set<BlockNumber>,
  source: Size,
  homes: ProofOnly<(Int, Int)>,
) {
  spec before = table_of(old disk, layout)
  proved require fits(disk, layout) and before.is_sound()
  proved require source < reached.size and before.is_full(reached[source].block)
  proved require is_tree(reached, before, homes.0, homes.1) and has_blocks(seen, reached)
  proved require is_nearest_first(reached, source)
  claim is_tree(reached, before, homes.0, homes.1) and has_blocks(seen, reached)
  claim (old reached).is_prefix_of(reached) and is_nearest_first(reached, source)
  claim is_followed(reached, reached[source], before)

  Reached { block, moves, .. } = reached[source]
  proof contents.block_has_slots(disk, layout, block)
  fetched = disk.read(layout.table_start + block)
  bytes = disk.bytes_of(fetched)
  for index in 0..layout.slots_per_block {
    invariant (old reached).is_prefix_of(reached) and is_nearest_first(reached, source)
    invariant is_tree(reached, before, homes.0, homes.1) and has_blocks(seen, reached)
    invariant every i in 0..index {
      reaches(reached, before.other_home(Slot { block, index: i }), moves + 1)
    }

    other = other_home(layout, table_block.key_at(bytes, index), block)
    prove other == before.other_home(Slot { block, index })
    if seen.add(other) {
      reached.push(Reached { block: other, moves: moves + 1, last_move: Move { source, index } })
    }
  }
}

inline fn other_home(layout: Layout, key: RunKey, block: BlockNumber) -> BlockNumber {
  claim result
    == if first_home(layout, key) == block {
      second_home(layout, key)
    } else {
      first_home(layout, key)
    }

  homes = Homes(layout, key)
  if homes.first == block { homes.second(layout) } else { homes.first }
}

// Makes the moves of the chain that ends at `reached[end]`, from the last to the first, so that
// each run goes into a slot that has just been vacated. Returns the slot that the first one left.
fn make_moves(
  edit disk: Disk,
  layout: Layout,
  reached: [Reached],
  end: Size,
  free: Slot,
  homes: ProofOnly<(Int, Int)>,
) -> Slot {
  spec before = table_of(old disk, layout)
  proved require fits(disk, layout)
    and before.is_sound()
    and is_tree(reached, before, homes.0, homes.1)
  proved require end < reached.size
    and free.block == reached[end].block
    and is_vacant(free, before, before)
  claim fits(disk, layout) and is_vacant(result, table_of(disk, layout), before)
  claim result.block == homes.0 or result.block == homes.1

  var at = end, vacant = free
  while reached[at].last_move is some(move) {
    invariant fits(disk, layout) and at < reached.size and vacant.block == reached[at].block

    // Every run is in the table once, not counting the copy that the last move left behind.
    invariant is_vacant(vacant, table_of(disk, layout), before)

    // The blocks that are earlier in the chain are still as the search found them.
    invariant every i in 0..at {
      every slot: Slot {
        slot.block != reached[i].block or table_of(disk, layout).at(slot) == before.at(slot)
      }
    }

    from = Slot { block: reached[move.source].block, index: move.index }
    proof if before.at(from) is some(run) {
      table.moving(table_of(disk, layout), from, vacant, run)
    }

    move_run(edit disk, layout, from, vacant)
    (at, vacant) = (move.source, from)
  }

  vacant
}

// The old slot isn't freed, since the next move or the new run is about to take it.
fn move_run(edit disk: Disk, layout: Layout, from: Slot, to: Slot) {
  spec before = table_of(old disk, layout)
  proved require fits(disk, layout) and layout.has(to) and from != to
  proved require before.at(from) is some(run) and run.may_be_in(from.block, layout)

  // The run keeps its entry and its bytes, and no other slot changes.
  claim fits(disk, layout) and table_of(disk, layout) == before.replacing(to, before.at(from))

  proof contents.block_has_slots(disk, layout, from.block)
  fetched = disk.read(layout.table_start + from.block)
  entry = table_block.entry_at(disk.bytes_of(fetched), from.index)
  copy_data(edit disk, layout, from, to, entry.written)
  spec copied = disk.image()
  proof contents.data_is_private(copied, (old disk).image(), layout, to)
  proof contents.slot_has_run((old disk).image(), layout, from)

  put_entry(edit disk, layout, to, entry, Homes(layout, entry.key).tag)
  prove table_of(disk, layout).at(to) == before.at(from)

  proof table.same_slots(table_of(disk, layout), before.replacing(to, before.at(from)))
}

// Copies a run's blocks, from the first that's been written to the last.
fn copy_data(edit disk: Disk, layout: Layout, from: Slot, to: Slot, written: u32) {
  proved require fits(disk, layout)
    and layout.has(from)
    and layout.has(to)
    and table.is_mask(written, layout)
  spec was = (old disk).image()
  claim fits(disk, layout)
  claim differ_only_in(disk.image(), was, data_start(layout, to), layout.run_size)
  claim visible(data_bytes(disk.image(), layout, to), layout, written)
    == visible(data_bytes(was, layout, from), layout, written)

  proof {
    contents.slot_is_on_disk(layout, from)
    contents.slot_is_on_disk(layout, to)
  }

  if written == 0 { return }
  first = written.trailing_zeros()
  end = written.bit_width()
  prove first < end <= 32 and has_bit32(written, end - 1) by bits
  prove every block in 0..32 {
    if has_bit32(written, block) { first <= block < end }
  } by bits

  disk.copy_blocks(layout.run_start(from) + first, layout.run_start(to) + first, end - first)
  spec block_size = layout.options.block_size
  prove end * block_size <= layout.run_size
  prove every at in 0..layout.run_size {
    if has_bit32(written, at / block_size) { first * block_size <= at < end * block_size }
  }
}

// Fills a slot. Its run has whatever the slot's data blocks hold, in the entry's written blocks.
pub fn put_entry(edit disk: Disk, layout: Layout, slot: Slot, entry: Entry, tag: Tag) {
  proved require fits(disk, layout) and layout.has(slot)
  spec bytes = visible(data_bytes((old disk).image(), layout, slot), layout, entry.written)
  claim fits(disk, layout)
  claim table_of(disk, layout)
    == table_of(old disk, layout).replacing(slot, Run { tag, entry, bytes })

  proof contents.block_has_slots(disk, layout, slot.block)
  table_block.put(edit disk.write(layout.table_start + slot.block), slot.index, entry, tag)
  proof contents.entry_changed(disk.image(), (old disk).image(), layout, slot)
}
