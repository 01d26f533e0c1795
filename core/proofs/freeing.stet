// Lemmas about when a chain is still whole without one of its runs.
part of freeing

proof fn newest_run_is_freed(file: File, old_file: File, now: Table, was: Table) {
  require old_file.is_chained(was) and old_file.runs > 0 and file.number == old_file.number

  spec key = old_file.key(old_file.chain[old_file.runs - 1])

  require now.is_update(was, key, none) and file.newest_run == was.run(key)?.entry.older
  require file.runs == old_file.runs - 1 and file.chain == old_file.chain[..file.runs]

  claim file.is_chained(now)

  // Each part is stated apart, which keeps the search short for a program that proves this again.
  prove file.is_linked(now)
  prove file.is_linked_back(now)
  prove every other: RunKey {
    other.file != file.number or now.run(other) is none or file.chain.has(other.run)
  }
}

// Opens up `is_chained` for one run.
proof fn link_at(file: File, table: Table, position: Int) {
  require file.is_chained(table) and 0 <= position < file.chain.size
  claim table.run(file.key(file.chain[position])) is some(found)
    and found.entry.older == file.chain.get(position - 1)
    and if file.chain.get(position + 1) is some(newer) { found.entry.newer == back_link_to(newer) }
  claim if file.chain.get(position - 1) is some(older) { table.run(file.key(older)) is not none }
  claim every i, run in file.chain { i == position or run != file.chain[position] }
}

// A chain is whole without one of its runs, once that run's links have gone to its neighbors.
proof fn run_is_unlinked(file: File, old_file: File, now: Table, was: Table, position: Int) {
  require old_file.is_chained(was) and 0 <= position < old_file.runs
  require file.number == old_file.number and file.runs == old_file.runs - 1
  require file.chain == old_file.chain.without(position)

  spec run = old_file.chain[position]
  spec link = old_file.chain.get(position - 1)
  spec newer = old_file.chain.get(position + 1)

  require file.newest_run == if newer is none { link } else { old_file.newest_run }
  require every key: RunKey {
    if key.file == file.number {
      if key.run == run {
        now.run(key) is none
      } else if key.run == newer {
        now.run(key) is some(found)
          and found.entry.older == link
          and found.entry.newer == was.run(key)?.entry.newer
      } else if key.run == link and newer is some(number) {
        now.run(key) is some(found)
          and found.entry.older == was.run(key)?.entry.older
          and found.entry.newer == back_link_to(number)
      } else {
        have_same_link(now.run(key), was.run(key))
      }
    }
  }

  claim file.is_chained(now)

  prove every i, kept in file.chain {
    now.run(file.key(kept)) is some(found) and found.entry.older == file.chain.get(i - 1)
  } by {
    link_at(old_file, was, if i < position { i } else { i + 1 })
  }

  // Taking each pair of neighbors apart keeps the search short for a program that proves this
  // again.
  prove every j in 0..file.chain.size {
    every i in 0..j {
      i + 1 != j or now.run(file.key(file.chain[i]))?.entry.newer == back_link_to(file.chain[j])
    }
  } by {
    if i + 1 == j {
      spec was_at = if i < position { i } else { i + 1 }

      // These two steps are for a program that imports the package. The package itself needs
      // neither.
      prove file.chain[i] == old_file.chain[was_at]

      // The newer of the pair moves down by one too, if it was past the freed run.
      prove file.chain[j] == old_file.chain[if j < position { j } else { j + 1 }]
      link_at(old_file, was, was_at)
    }
  }

  // The links lead through the chain, and no run is left off it.
  prove file.is_linked(now)
  prove every other: RunKey {
    other.file != file.number or now.run(other) is none or file.chain.has(other.run)
  }
}
