// Makes room for a new run. If both of its homes are full, a run in one of them moves to its own
// other home, which may take a move too, and so on.
//
// A move copies a run's data, and looking costs only one table block. So the search is breadth
// first, and finds a shortest chain of moves before it changes anything.
import ./contents { fits }
import ./disk { Disk }
import ./homes { Homes }
import ./layout { Layout, Slot }
import ./table_block

// A table block that the search has reached, at the end of a chain of `moves` moves.
data Reached { block: Size, moves: Int, last_move: Move? }

// The run that would move: its block's position among those reached, and its slot there.
data Move { source: Size, index: Size }

// Returns a slot in one of the homes, for the caller to put an entry in at once. Returns none, and
// writes nothing, if that would take more than max_moves moves.
pub fn make_room(edit disk: Disk, layout: Layout, homes: Homes) -> Slot? {
  proved require fits(disk, layout)
  claim fits(disk, layout)
  claim if result is none { disk.image() == (old disk).image() }

  // The first home is preferred, so that most lookups stop there.
  free_slot(edit disk, layout, homes.first)
    else free_slot(edit disk, layout, homes.second(layout))
    else search(edit disk, layout, homes)
}

fn free_slot(edit disk: Disk, layout: Layout, block: Size) -> Slot? {
  fetched = disk.read(layout.table_start + block)
  Slot { block, index: try table_block.find_free(disk.bytes_of(fetched)) }
}

// Each block is reached only once, so the search ends even if max_moves is huge.
fn search(edit disk: Disk, layout: Layout, homes: Homes) -> Slot? {
  proved require fits(disk, layout)
  claim fits(disk, layout)

  var seen = Set.of([homes.first, homes.second(layout)])
  var reached = seen.map(block => Reached { block, moves: 0, last_move: none })
  var source = 0
  while source < reached.size and reached[source].moves < layout.options.max_moves {
    Reached { block, moves, .. } = reached[source]
    first_new = reached.size
    fetched = disk.read(layout.table_start + block)
    bytes = disk.bytes_of(fetched)
    for index in 0..layout.slots_per_block {
      tenant = Homes(layout, table_block.key_at(bytes, index))
      other = if tenant.first == block { tenant.second(layout) } else { tenant.first }
      if seen.add(other) {
        reached.push(Reached { block: other, moves: moves + 1, last_move: Move { source, index } })
      }
    }

    for end in reached[first_new..] {
      if free_slot(edit disk, layout, end.block) is some(free) {
        return make_moves(edit disk, layout, reached, end, free)
      }
    }

    source += 1
  }

  none
}

// Makes a chain's moves from the last to the first, so that each run goes into a slot that has just
// been vacated. Returns the slot that the first one left.
fn make_moves(
  edit disk: Disk,
  layout: Layout,
  reached: [Reached],
  end: Reached,
  free: Slot,
) -> Slot {
  proved require fits(disk, layout)
  claim fits(disk, layout)

  var next_move = end.last_move, vacant = free
  while next_move is some(move) {
    source = reached[move.source]
    from = Slot { block: source.block, index: move.index }
    move_run(edit disk, layout, from, vacant)
    vacant = from
    next_move = source.last_move
  }

  vacant
}

// The old slot isn't freed, since the next move or the new run is about to take it.
fn move_run(edit disk: Disk, layout: Layout, from: Slot, to: Slot) {
  proved require fits(disk, layout)
  claim fits(disk, layout)

  fetched = disk.read(layout.table_start + from.block)
  entry = table_block.entry_at(disk.bytes_of(fetched), from.index)
  if entry.written != 0 {
    first = entry.written.trailing_zeros()
    count = entry.written.bit_width() - first
    disk.copy_blocks(layout.run_start(from) + first, layout.run_start(to) + first, count)
  }

  tag = Homes(layout, entry.key).tag
  table_block.put(edit disk.write(layout.table_start + to.block), to.index, entry, tag)
}
