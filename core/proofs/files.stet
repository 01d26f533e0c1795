// Lemmas about when a file's chain still leads through its runs.
part of files

// A chain depends on nothing but its own file's links.
pub proof fn chain_is_kept(file: File, now: Table, was: Table) {
  require file.is_chained(was)
  require every key: RunKey {
    key.file != file.number or have_same_link(now.run(key), was.run(key))
  }

  claim file.is_chained(now)
}

pub proof fn new_file_is_chained(file: File, table: Table) {
  require owns_its_runs(none, file.number, table)
  require file.runs == 0 and file.newest_run is none and file.chain.is_empty()
  claim file.is_chained(table)
}

// The runs that a failure gave back leave the file as it was.
pub proof fn same_chain_is_chained(a: File, b: File, table: Table) {
  require a.is_chained(table) and a.number == b.number and a.chain == b.chain
  require b.runs == b.chain.size and b.newest_run == b.chain.last()
  claim b.is_chained(table)
}

pub proof fn all_chains_are_kept(files: [File?], number: Int, now: Table, was: Table) {
  require own_the_runs(files, was) and 0 <= number < files.size
  require owns_its_runs(files[number], number, now) and has_relinked(now, was, u32.wrap(number))
  require files.size <= 1 << 32
  claim own_the_runs(files, now)

  one_file_changed(files, number, files[number], now, was)
}

pub proof fn one_file_changed(files: [File?], number: Int, place: File?, now: Table, was: Table) {
  require own_the_runs(files, was)
    and 0 <= number < files.size
    and owns_its_runs(place, number, now)
  require every key: RunKey {
    key.file == number or have_same_link(now.run(key), was.run(key))
  }

  claim own_the_runs(files.with_item_at(number, place), now)

  prove every i, other in files { i == number or owns_its_runs(other, i, now) }
}

proof fn run_is_added(file: File, old_file: File, now: Table, was: Table, run: u64) {
  require old_file.is_chained(was) and was.run(old_file.key(run)) is none and run < run_limit
  require file.number == old_file.number and file.runs == old_file.runs + 1
  require file.chain == old_file.chain + [run] and file.newest_run == run
  require now.run(file.key(run)) is some(added) and added.entry.older == old_file.newest_run
  require every key: RunKey {
    if key.file == file.number and key.run != run {
      if key.run == old_file.newest_run {
        now.run(key) is some(found)
          and found.entry.older == was.run(key)?.entry.older
          and found.entry.newer == back_link_to(run)
      } else {
        have_same_link(now.run(key), was.run(key))
      }
    }
  }

  claim file.is_chained(now)

  prove file.is_linked_back(now)
  prove every other: RunKey {
    other.file != file.number or now.run(other) is none or file.chain.has(other.run)
  }
}

proof fn newest_run_is_dropped(file: File, old_file: File, now: Table, was: Table) {
  require old_file.is_chained(was) and old_file.runs > 0 and file.number == old_file.number

  spec key = old_file.key(old_file.chain[old_file.runs - 1])

  require now.is_update(was, key, none) and file.newest_run == was.run(key)?.entry.older
  require file.runs == old_file.runs - 1 and file.chain == old_file.chain[..file.runs]

  claim file.is_chained(now)

  // Each part is stated apart, which keeps the search short for a program that proves this again.
  prove file.is_linked(now)
  prove file.is_linked_back(now)
  prove every other: RunKey {
    other.file != file.number or now.run(other) is none or file.chain.has(other.run)
  }
}

// Opens up `is_chained` for one run.
proof fn link_at(file: File, table: Table, position: Int) {
  require file.is_chained(table) and 0 <= position < file.chain.size
  claim table.run(file.key(file.chain[position])) is some(found)
    and found.entry.older == file.chain.get(position - 1)
    and if file.chain.get(position + 1) is some(newer) { found.entry.newer == back_link_to(newer) }
  claim if file.chain.get(position - 1) is some(older) { table.run(file.key(older)) is not none }
  claim every i, run in file.chain { i == position or run != file.chain[position] }
}

pub proof fn runs_are_on_the_chain(file: File, table: Table) {
  require file.is_chained(table)
  claim file.newest_run == file.chain.last()
  claim if file.newest_run is some(newest) { table.run(file.key(newest)) is not none }
  claim every key: RunKey {
    key.file != file.number or table.run(key) is none or file.chain.has(key.run)
  }
}

// A chain is whole without one of its runs, once that run's links have gone to its neighbors.
proof fn run_is_unlinked(file: File, old_file: File, now: Table, was: Table, position: Int) {
  require old_file.is_chained(was) and 0 <= position < old_file.runs
  require file.number == old_file.number and file.runs == old_file.runs - 1
  require file.chain == old_file.chain.without(position)

  spec run = old_file.chain[position]
  spec link = old_file.chain.get(position - 1)
  spec newer = old_file.chain.get(position + 1)

  require file.newest_run == if newer is none { link } else { old_file.newest_run }
  require every key: RunKey {
    if key.file == file.number {
      if key.run == run {
        now.run(key) is none
      } else if key.run == newer {
        now.run(key) is some(found)
          and found.entry.older == link
          and found.entry.newer == was.run(key)?.entry.newer
      } else if key.run == link and newer is some(number) {
        now.run(key) is some(found)
          and found.entry.older == was.run(key)?.entry.older
          and found.entry.newer == back_link_to(number)
      } else {
        have_same_link(now.run(key), was.run(key))
      }
    }
  }

  claim file.is_chained(now)

  prove every i, kept in file.chain {
    now.run(file.key(kept)) is some(found) and found.entry.older == file.chain.get(i - 1)
  } by {
    link_at(old_file, was, if i < position { i } else { i + 1 })
  }

  // Taking each pair of neighbors apart keeps the search short for a program that proves this
  // again.
  prove every j in 0..file.chain.size {
    every i in 0..j {
      i + 1 != j or now.run(file.key(file.chain[i]))?.entry.newer == back_link_to(file.chain[j])
    }
  } by {
    if i + 1 == j {
      spec was_at = if i < position { i } else { i + 1 }
      prove file.chain[i] == old_file.chain[was_at]
      prove file.chain[j] == old_file.chain[if j < position { j } else { j + 1 }]
      link_at(old_file, was, was_at)
    }
  }

  // The links lead through the chain, and no run is left off it.
  prove file.is_linked(now)
  prove every other: RunKey {
    other.file != file.number or now.run(other) is none or file.chain.has(other.run)
  }
}
