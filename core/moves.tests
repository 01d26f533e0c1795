import ./layout { Options }
import ./slots
import ./table_block { Entry, RunKey }

// Twelve table blocks of two slots, which is crowded enough to need long chains.
fn crowded_layout(max_moves: u32, seed: u64) -> Layout {
  Layout(Options { capacity: 24 * 192, block_size: 64, run_blocks: 3, max_moves, seed })
}

fn key_of(run: Int) -> RunKey { RunKey { file: 0, run: u64(run) } }

fn homes_of(layout: Layout, run: Int) -> (Int, Int) {
  homes = Homes(layout, key_of(run))
  (homes.first, homes.second(layout))
}

// The plain search tries every chain of moves. `placed` has the table block of each run.
fn can_vacate(layout: Layout, placed: Map<Int, Int>, block: Int, moves: Int) -> Bool {
  tenants = placed.keys().filter(run => placed.get(run) == block)
  if tenants.size < layout.slots_per_block { return true }
  moves > 0 and tenants.any(run => {
    (first, second) = homes_of(layout, run)
    can_vacate(layout, placed, first + second - block, moves - 1)
  })
}

fn fewest_moves(layout: Layout, placed: Map<Int, Int>, run: Int) -> Int? {
  (first, second) = homes_of(layout, run)
  for moves in 0..=Int(layout.options.max_moves) {
    if [first, second].any(home => can_vacate(layout, placed, home, moves)) { return moves }
  }

  none
}

// Adds runs until the table is about full, and returns the longest chain of moves that it took.
fn fill_and_compare(layout: Layout) -> Int {
  var disk = Disk.blank(64, layout.block_count()), placed = Map<Int, Int>(), longest = 0
  for run in 0..30 {
    expected = fewest_moves(layout, placed, run)
    writes_before = disk.transfers.writes
    entry = Entry { key: key_of(run), written: u32(run % 8), older: u64(run + 100) }
    slot = slots.add(edit disk, layout, entry) else {
      expect expected is none and disk.transfers.writes == writes_before
      continue
    }

    moved = note_moves(edit disk, layout, edit placed)
    expect expected == moved
    longest = max(longest, moved)
    disk.write(layout.run_start(slot), 3).fill(u8(run + 1))
    placed[run] = slot.block
  }

  longest
}

// Checks that each run still has its entry and its written blocks, and counts those that moved.
fn note_moves(edit disk: Disk, layout: Layout, edit placed: Map<Int, Int>) -> Int {
  var moved = 0
  for run in placed.keys() {
    found = slots.find(edit disk, layout, key_of(run)) else panic("run {run} was lost")
    expect found.entry == Entry { key: key_of(run), written: u32(run % 8), older: u64(run + 100) }
    for block in 0..3 {
      if (run >> block) & 1 == 0 { continue }
      fetched = disk.read(layout.run_start(found.slot) + block)
      expect disk.bytes_of(fetched).all(byte => byte == run + 1)
    }

    if placed.get(run) != found.slot.block { moved += 1 }
    placed[run] = found.slot.block
  }

  moved
}

test "a run is added by a shortest chain of moves, and refused only if there's none" (seed: u64) {
  _ = fill_and_compare(crowded_layout(each(0, 1, 2, 5), seed))
}

test "some chains take all the moves that are allowed" {
  max_moves: u32 = each(1, 4)
  longest = List.filled_by(20, seed => fill_and_compare(crowded_layout(max_moves, u64(seed))))
  expect longest.max() == Int(max_moves)
}
