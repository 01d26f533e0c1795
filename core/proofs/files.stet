// Lemmas about when a file's chain still leads through its runs.
part of files

// A chain depends on nothing but its own file's links.
pub proof fn chain_is_kept(file: File, now: Table, was: Table) {
  require file.is_chained(was)
  require every key: RunKey {
    key.file != file.number or have_same_link(now.run(key), was.run(key))
  }

  claim file.is_chained(now)
}

pub proof fn same_chain_has_same_runs(a: File, in_a: Table, b: File, in_b: Table) {
  require a.is_chained(in_a) and b.is_chained(in_b) and a.number == b.number and a.chain == b.chain
  claim every key: RunKey {
    key.file != a.number or (in_a.run(key) is none) == (in_b.run(key) is none)
  }
}

pub proof fn new_file_is_chained(file: File, table: Table) {
  require owns_its_runs(none, file.number, table)
  require file.runs == 0 and file.newest_run is none and file.chain.is_empty()
  claim file.is_chained(table)
}

pub proof fn all_chains_are_kept(files: [File?], now: Table, was: Table) {
  require own_the_runs(files, was) and now.is_rearranged(was)
  claim own_the_runs(files, now)

  prove every number, place in files { owns_its_runs(place, number, now) }
}

pub proof fn one_file_changed(files: [File?], number: Int, place: File?, now: Table, was: Table) {
  require own_the_runs(files, was)
    and 0 <= number < files.size
    and owns_its_runs(place, number, now)
  require every key: RunKey {
    key.file == number or have_same_link(now.run(key), was.run(key))
  }

  claim own_the_runs(files.with_item_at(number, place), now)

  prove every i, other in files { i == number or owns_its_runs(other, i, now) }
}

proof fn newest_run_is_dropped(file: File, old_file: File, now: Table, was: Table) {
  require old_file.is_chained(was) and old_file.runs > 0 and file.number == old_file.number

  spec key = old_file.key(old_file.chain[old_file.runs - 1])

  require now.is_update(was, key, none) and file.newest_run == was.run(key)?.entry.next
  require file.runs == old_file.runs - 1 and file.chain == old_file.chain[..file.runs]

  claim file.is_chained(now)

  // Each part is stated apart, which keeps the search short for a program that proves this again.
  prove file.is_linked(now)
  prove every other: RunKey {
    other.file != file.number or now.run(other) is none or file.chain.has(other.run)
  }
}

// Opens up `is_chained` for one run.
proof fn link_at(file: File, table: Table, position: Int) {
  require file.is_chained(table) and 0 <= position < file.chain.size
  claim table.run(file.key(file.chain[position])) is some(found)
    and found.entry.next == file.chain.get(position - 1)
  claim every i, run in file.chain { i == position or run != file.chain[position] }
}

proof fn runs_are_on_the_chain(file: File, table: Table) {
  require file.is_chained(table)
  claim file.newest_run == file.chain.last()
  claim every key: RunKey {
    key.file != file.number or table.run(key) is none or file.chain.has(key.run)
  }
}

// A chain is whole without one of its runs, once that run's link has gone to whatever named it.
proof fn run_is_unlinked(file: File, old_file: File, now: Table, was: Table, position: Int) {
  require old_file.is_chained(was) and 0 <= position < old_file.runs
  require file.number == old_file.number and file.runs == old_file.runs - 1
  require file.chain == old_file.chain.without(position)

  spec run = old_file.chain[position]
  spec link = old_file.chain.get(position - 1)
  spec newer = old_file.chain.get(position + 1)

  require file.newest_run == if newer is none { link } else { old_file.newest_run }
  require every key: RunKey {
    if key.file == file.number {
      if key.run == run {
        now.run(key) is none
      } else if key.run == newer {
        now.run(key) is some(found) and found.entry.next == link
      } else {
        have_same_link(now.run(key), was.run(key))
      }
    }
  }

  claim file.is_chained(now)

  prove every i, kept in file.chain {
    now.run(file.key(kept)) is some(found) and found.entry.next == file.chain.get(i - 1)
  } by {
    link_at(old_file, was, if i < position { i } else { i + 1 })
  }

  // The links lead through the chain, and no run is left off it.
  prove file.is_linked(now)
  prove every other: RunKey {
    other.file != file.number or now.run(other) is none or file.chain.has(other.run)
  }
}
