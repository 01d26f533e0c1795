// The terms and lemmas that show that the search's chains are real, and that it misses none.
part of moves

// Whether each block was reached once, as a home or by a move from an earlier block.
spec fn is_tree(reached: [Reached], table: Table, first: Int, second: Int) -> Bool {
  (every j in 0..reached.size {
    every i in 0..j { reached[i].block != reached[j].block }
  })
    and every i, end in reached {
      end.block < table.layout.table_blocks
        and if end.last_move is some(move) {
          move.source < i
            and table.can_move(
              Slot { block: reached[move.source].block, index: move.index },
              end.block,
            )
        } else {
          end.block == first or end.block == second
        }
    }
}

spec fn has_blocks(seen: Set<BlockNumber>, reached: [Reached]) -> Bool {
  (every end in reached { seen.has(end.block) }) and every block in seen {
    any end in reached { end.block == block }
  }
}

spec fn reaches(reached: [Reached], block: Int, moves: Int) -> Bool {
  any end in reached { end.block == block and end.moves <= moves }
}

// Whether the blocks from `source` on are in order, and none is more than a move further than it.
spec fn is_nearest_first(reached: [Reached], source: Int) -> Bool {
  (every j in 0..reached.size {
    every i in 0..j { reached[i].moves <= reached[j].moves }
  })
    and if 0 <= source < reached.size {
      every end in reached { end.moves <= reached[source].moves + 1 }
    }
}

// Whether every move from a block leads to one that has been reached.
spec fn is_followed(reached: [Reached], from: Reached, table: Table) -> Bool {
  every index in 0..table.layout.slots_per_block {
    reaches(reached, table.other_home(Slot { block: from.block, index }), from.moves + 1)
  }
}

// If all the reached blocks are full, and those within the limit were followed, no chain makes
// room.
proof fn no_chain_is_missed(reached: [Reached], followed: Int, table: Table, moves: Int) {
  spec limit = Int(table.layout.options.max_moves)

  require every end in reached { table.is_full(end.block) }
  require every i, end in reached {
    if i < followed { is_followed(reached, end, table) } else { end.moves >= limit }
  }

  require moves >= 0
  decreases moves

  claim every end in reached {
    end.moves + moves > limit or not can_vacate(table, end.block, moves)
  }

  if moves > 0 { no_chain_is_missed(reached, followed, table, moves - 1) }
}

pub proof fn full_table_has_no_room(table: Table, key: RunKey) {
  claim table.free_count() > 0 or not has_room(table, key)

  if table.free_count() <= 0 {
    full_table_stays_full(table, Int(table.layout.options.max_moves))
  }
}

proof fn full_table_stays_full(full: Table, moves: Int) {
  require full.free_count() <= 0 and moves >= 0
  decreases moves
  claim every block in 0..full.layout.table_blocks { not can_vacate(full, block, moves) }

  table.no_slot_is_free(full)
  if moves > 0 { full_table_stays_full(full, moves - 1) }
}
