// Lemmas about when a file's chain still leads through its runs.
part of files

// A chain depends on nothing but its own file's links.
pub proof fn chain_is_kept(file: File, now: Table, was: Table) {
  require file.is_chained(was)
  require every key: RunKey {
    key.file != file.number or have_same_link(now.run(key), was.run(key))
  }

  claim file.is_chained(now)
}

pub proof fn new_file_is_chained(file: File, table: Table) {
  require owns_its_runs(none, file.number, table)
  require file.runs == 0 and file.newest_run is none and file.chain.is_empty()
  claim file.is_chained(table)
}

// The runs that a failure gave back leave the file as it was.
pub proof fn same_chain_is_chained(a: File, b: File, table: Table) {
  require a.is_chained(table) and a.number == b.number and a.chain == b.chain
  require b.runs == b.chain.size and b.newest_run == b.chain.last()
  claim b.is_chained(table)
}

pub proof fn all_chains_are_kept(files: [File?], number: Int, now: Table, was: Table) {
  require own_the_runs(files, was) and 0 <= number < files.size
  require owns_its_runs(files[number], number, now) and has_relinked(now, was, u32.wrap(number))
  require files.size <= 1 << 32
  claim own_the_runs(files, now)

  one_file_changed(files, number, files[number], now, was)
}

pub proof fn one_file_changed(files: [File?], number: Int, place: File?, now: Table, was: Table) {
  require own_the_runs(files, was)
    and 0 <= number < files.size
    and owns_its_runs(place, number, now)
  require every key: RunKey {
    key.file == number or have_same_link(now.run(key), was.run(key))
  }

  claim own_the_runs(files.with_item_at(number, place), now)

  prove every i, other in files { i == number or owns_its_runs(other, i, now) }
}

proof fn run_is_added(file: File, old_file: File, now: Table, was: Table, run: u64) {
  require old_file.is_chained(was) and was.run(old_file.key(run)) is none and run < run_limit
  require file.number == old_file.number and file.runs == old_file.runs + 1
  require file.chain == old_file.chain + [run] and file.newest_run == run
  require now.run(file.key(run)) is some(added) and added.entry.older == old_file.newest_run
  require every key: RunKey {
    if key.file == file.number and key.run != run {
      if key.run == old_file.newest_run {
        now.run(key) is some(found)
          and found.entry.older == was.run(key)?.entry.older
          and found.entry.newer == back_link_to(run)
      } else {
        have_same_link(now.run(key), was.run(key))
      }
    }
  }

  claim file.is_chained(now)

  prove file.is_linked_back(now)
  prove every other: RunKey {
    other.file != file.number or now.run(other) is none or file.chain.has(other.run)
  }
}

pub proof fn runs_are_on_the_chain(file: File, table: Table) {
  require file.is_chained(table)
  claim file.newest_run == file.chain.last()
  claim if file.newest_run is some(newest) { table.run(file.key(newest)) is not none }
  claim every key: RunKey {
    key.file != file.number or table.run(key) is none or file.chain.has(key.run)
  }
}
