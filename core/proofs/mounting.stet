// Why an image that passes the checks has a sound table. Its chains repeat no run, so if they have
// as many runs as the table has slots in use, every one of those slots is on a chain.
part of mounting

proof fn free_slots_in(disk: Disk, layout: Layout, block: BlockNumber) {
  require fits(disk, layout) and block < layout.table_blocks

  spec bytes = contents.table_bytes(disk.image(), layout, block)
  spec runs = table_of(disk, layout).blocks[block]
  claim 0 <= contents.table_start(layout, block) <= disk.image().size - layout.options.block_size
  claim table_block.free_count(bytes) == runs.count(run => run is none)

  contents.block_has_slots(disk, layout, block)
  prove every index in 0..runs.size {
    (runs[index] is none) == (table_block.held(bytes, index) is none)
  } by {
    unfold table_of(disk, layout).at(Slot { block, index })
  }

  prove range_list(0, runs.size).map(index => table_block.held(bytes, index) is none)
    == runs.map(run => run is none)
  prove range_list(0, runs.size)
      .map(index => table_block.held(bytes, index) is none)
      .count(is_free => is_free)
    == runs.map(run => run is none).count(is_free => is_free)
}

// Whether a table is what's left of another once the runs on some files' chains are taken out.
spec fn is_left(rest: Table, whole: Table, done: [File?]) -> Bool {
  rest.layout == whole.layout and every slot: Slot {
    rest.at(slot) == whole.at(slot) or rest.at(slot) is none and is_on_a_chain(slot, whole, done)
  }
}

spec fn is_on_a_chain(slot: Slot, whole: Table, done: [File?]) -> Bool {
  key = whole.at(slot)?.entry.key else return false
  whole.find(key) == slot
    and key.file < done.size
    and done[key.file] is some(file)
    and file.chain.has(key.run)
}

spec fn without_runs(rest: Table, whole: Table, file: u32, chain: [u64]) -> Table {
  run = chain.last() else return rest
  others = without_runs(rest, whole, file, chain[..chain.size - 1])
  slot = whole.find(RunKey { file, run }) else return others
  others.replacing(slot, none)
}

proof fn each_run_frees_a_slot(rest: Table, whole: Table, file: u32, chain: [u64]) {
  require rest.layout == whole.layout
  require every j in 0..chain.size {
    every i in 0..j { chain[i] != chain[j] }
  }

  require every run in chain {
    whole.find(RunKey { file, run }) is some(slot) and rest.at(slot) is not none
  }

  spec left = without_runs(rest, whole, file, chain)

  decreases chain.size

  claim left.layout == whole.layout and left.free_count() == rest.free_count() + chain.size
  claim every slot: Slot {
    left.at(slot) == rest.at(slot)
      or left.at(slot) is none
        and whole.at(slot) is some(run)
        and run.entry.key.file == file
        and chain.has(run.entry.key.run)
        and whole.find(run.entry.key) == slot
  }

  if chain.size > 0 {
    each_run_frees_a_slot(rest, whole, file, chain[..chain.size - 1])
  }
}

proof fn taking_out(rest: Table, whole: Table, done: [File?], file: File) {
  require is_left(rest, whole, done) and file.number == done.size and file.is_linked(whole)

  spec left = without_runs(rest, whole, file.number, file.chain)
  claim is_left(left, whole, done + [file]) and left.free_count() == rest.free_count() + file.runs

  // No slot is counted twice.
  chain_has_no_repeats(file, whole, file.chain.size)
  each_run_frees_a_slot(rest, whole, file.number, file.chain)
}

// A chain that came back to a run would never have ended.
proof fn chain_has_no_repeats(file: File, whole: Table, count: Int) {
  require file.is_linked(whole) and 0 <= count <= file.chain.size
  decreases count
  claim every j in 0..count {
    every i in 0..j { file.chain[i] != file.chain[j] }
  }

  if count > 0 { chain_has_no_repeats(file, whole, count - 1) }
}

// If the chains have as many runs as the table has slots in use, they have all of those slots.
proof fn no_slot_is_stray(rest: Table, whole: Table, loaded: [File?]) {
  require is_left(rest, whole, loaded) and rest.free_count() == whole.layout.slot_count()
  require every number, place in loaded {
    if place is some(file) { file.number == number and is_checked(file, whole) }
  }

  claim whole.is_sound() and lead_to_the_runs(loaded, whole)

  table.every_slot_is_free(rest)
  prove every slot: Slot { whole.at(slot) is none or is_on_a_chain(slot, whole, loaded) }
  prove every slot: Slot {
    if whole.at(slot) is some(run) { run.may_be_in(slot.block, whole.layout) }
  } by {
    if whole.at(slot) is some(run) and loaded[run.entry.key.file] is some(file) {
      prove file.key(run.entry.key.run) == run.entry.key
    }
  }

  prove every place in loaded {
    if place is some(file) { file.leads_to_its_runs(whole) }
  } by {
    if place is some(file) { chain_has_no_repeats(file, whole, file.chain.size) }
  }
}

proof fn one_file_is_mended(loaded: [File?], number: Int, now: Table, was: Table) {
  require lead_to_the_runs(loaded, was) and 0 <= number < loaded.size
  require are_linked_back(loaded[..number], was)
  require loaded[number] is some(file)
    and file.is_chained(now)
    and files.has_relinked(now, was, file.number)
  claim lead_to_the_runs(loaded, now) and are_linked_back(loaded[..number + 1], now)
}
