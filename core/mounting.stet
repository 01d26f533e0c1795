// Reads the files of a disk that came from outside, and checks all that the other modules take for
// granted: each chain ends, each of its runs can be found, and no other slot is in use.
import ./contents { fits, table_of }
import ./disk { Disk }
import ./files { File }
import ./layout { BlockNumber, Layout, record_size, records_start, Slot }
import ./slots
import ./table { Table }
import ./table_block { Entry, RunKey }

// What's wrong with an image. A number is a file's.
pub type BadImage = bad_header | wrong_size | bad_record(Int) | bad_chain(Int) | stray_slots

pub BadImage is Shown {
  fn text(self) -> Text {
    match self {
      :bad_header => "the image doesn't start with a volume's header"
      :wrong_size => "the image isn't the size that its header gives"
      :bad_record(number) => "the record of file {number} is damaged"
      :bad_chain(number) => "the chain of file {number} is damaged"
      :stray_slots => "the table has runs that belong to no file"
    }
  }
}

pub spec fn are_numbered(loaded: [File?], layout: Layout) -> Bool {
  loaded.size == layout.options.file_limit and every number, place in loaded {
    if place is some(file) { file.number == number }
  }
}

// Returns each file by its number, and how many slots are free.
pub fn load_files(edit disk: Disk, layout: Layout) -> (List<File?>, Int) fails BadImage {
  proved require fits(disk, layout)
  claim fits(disk, layout)
  claim if succeeds {
    result.0.size == layout.options.file_limit
      and files.own_the_runs(result.0, table_of(disk, layout))
      and table_of(disk, layout).is_sound()
      and result.1 == table_of(disk, layout).free_count()
  }

  var loaded = load_records(edit disk, layout), free_runs: Int = layout.slot_count()
  spec whole = table_of(disk, layout)
  spec var rest = whole
  for number in 0..loaded.size {
    invariant disk.image() == (old disk).image() and are_numbered(loaded, layout)
    invariant every i, place in loaded {
      if place is some(file) {
        if i < number { is_checked(file, whole) } else { file.runs == 0 and file.chain.is_empty() }
      }
    }

    invariant is_left(rest, whole, loaded[..number])
    invariant rest.free_count() == whole.free_count() + layout.slot_count() - free_runs

    spec earlier = loaded[..number]
    if edit loaded[number] is some(file) {
      count_chain(edit disk, layout, edit file, free_runs)
      free_runs -= file.runs
      proof taking_out(rest, whole, earlier, file)
      spec rest = without_runs(rest, whole, file.number, file.chain)
    }

    prove loaded[..number + 1] == earlier + [loaded[number]]
  }

  if count_free_slots(edit disk, layout) != free_runs { fail :stray_slots }
  proof no_slot_is_stray(rest, whole, loaded)
  (loaded, free_runs)
}

fn count_free_slots(edit disk: Disk, layout: Layout) -> Int {
  spec whole = table_of(old disk, layout)
  proved require fits(disk, layout)
  claim result == whole.free_count()

  var count = 0
  for block in 0..layout.table_blocks {
    invariant disk.image() == (old disk).image()
    invariant count == whole.blocks[..block].sum(runs => runs.count(run => run is none))

    proof free_slots_in(disk, layout, block)
    fetched = disk.read(layout.table_start + block)
    count += table_block.count_free(disk.bytes_of(fetched))
  }

  count
}

proof fn free_slots_in(disk: Disk, layout: Layout, block: BlockNumber) {
  require fits(disk, layout) and block < layout.table_blocks

  spec bytes = contents.table_bytes(disk.image(), layout, block)
  spec runs = table_of(disk, layout).blocks[block]
  claim 0 <= contents.table_start(layout, block) <= disk.image().size - layout.options.block_size
  claim table_block.free_count(bytes) == runs.count(run => run is none)

  contents.block_has_slots(disk, layout, block)
  prove every index in 0..runs.size {
    (runs[index] is none) == (table_block.held(bytes, index) is none)
  } by {
    unfold table_of(disk, layout).at(Slot { block, index })
  }

  prove range_list(0, runs.size).map(index => table_block.held(bytes, index) is none)
    == runs.map(run => run is none)
  prove range_list(0, runs.size)
      .map(index => table_block.held(bytes, index) is none)
      .count(is_free => is_free)
    == runs.map(run => run is none).count(is_free => is_free)
}

// Whether a file's chain was followed to its end, through runs that fit their slots.
spec fn is_checked(file: File, whole: Table) -> Bool {
  file.is_linked(whole) and has_masks(file, whole)
}

spec fn has_masks(file: File, whole: Table) -> Bool {
  every run in file.chain {
    whole.run(file.key(run)) is some(found) and table.is_mask(found.entry.written, whole.layout)
  }
}

// Whether a table is what's left of another once the runs on some files' chains are taken out.
spec fn is_left(rest: Table, whole: Table, done: [File?]) -> Bool {
  rest.layout == whole.layout and every slot: Slot {
    rest.at(slot) == whole.at(slot) or rest.at(slot) is none and is_on_a_chain(slot, whole, done)
  }
}

spec fn is_on_a_chain(slot: Slot, whole: Table, done: [File?]) -> Bool {
  key = whole.at(slot)?.entry.key else return false
  whole.find(key) == slot
    and key.file < done.size
    and done[key.file] is some(file)
    and file.chain.has(key.run)
}

spec fn without_runs(rest: Table, whole: Table, file: u32, chain: [u64]) -> Table {
  run = chain.last() else return rest
  others = without_runs(rest, whole, file, chain[..chain.size - 1])
  slot = whole.find(RunKey { file, run }) else return others
  others.replacing(slot, none)
}

proof fn each_run_frees_a_slot(rest: Table, whole: Table, file: u32, chain: [u64]) {
  require rest.layout == whole.layout
  require every j in 0..chain.size {
    every i in 0..j { chain[i] != chain[j] }
  }

  require every run in chain {
    whole.find(RunKey { file, run }) is some(slot) and rest.at(slot) is not none
  }

  spec left = without_runs(rest, whole, file, chain)

  decreases chain.size

  claim left.layout == whole.layout and left.free_count() == rest.free_count() + chain.size
  claim every slot: Slot {
    left.at(slot) == rest.at(slot)
      or left.at(slot) is none
        and whole.at(slot) is some(run)
        and run.entry.key.file == file
        and chain.has(run.entry.key.run)
        and whole.find(run.entry.key) == slot
  }

  if chain.size > 0 {
    each_run_frees_a_slot(rest, whole, file, chain[..chain.size - 1])
  }
}

proof fn taking_out(rest: Table, whole: Table, done: [File?], file: File) {
  require is_left(rest, whole, done) and file.number == done.size and file.is_linked(whole)

  spec left = without_runs(rest, whole, file.number, file.chain)
  claim is_left(left, whole, done + [file]) and left.free_count() == rest.free_count() + file.runs

  chain_has_no_repeats(file, whole, file.chain.size)
  each_run_frees_a_slot(rest, whole, file.number, file.chain)
}

// A chain that came back to a run would never have ended.
proof fn chain_has_no_repeats(file: File, whole: Table, count: Int) {
  require file.is_linked(whole) and 0 <= count <= file.chain.size
  decreases count
  claim every j in 0..count {
    every i in 0..j { file.chain[i] != file.chain[j] }
  }

  if count > 0 {
    chain_has_no_repeats(file, whole, count - 1)
    prove every i in 0..count - 1 { file.chain[i] != file.chain[count - 1] } by {
      prove whole.run(file.key(file.chain[i]))?.entry.next == file.chain.get(i - 1)
      prove whole.run(file.key(file.chain[count - 1]))?.entry.next == file.chain[count - 2]
    }
  }
}

// If the chains have as many runs as the table has slots in use, they have all of those slots.
proof fn no_slot_is_stray(rest: Table, whole: Table, loaded: [File?]) {
  require is_left(rest, whole, loaded) and rest.free_count() == whole.layout.slot_count()
  require every number, place in loaded {
    if place is some(file) { file.number == number and is_checked(file, whole) }
  }

  claim whole.is_sound() and files.own_the_runs(loaded, whole)

  table.every_slot_is_free(rest)
  prove every slot: Slot { whole.at(slot) is none or is_on_a_chain(slot, whole, loaded) }
  prove every slot: Slot {
    if whole.at(slot) is some(run) { run.may_be_in(slot.block, whole.layout) }
  } by {
    if whole.at(slot) is some(run) and loaded[run.entry.key.file] is some(file) {
      prove file.key(run.entry.key.run) == run.entry.key
    }
  }

  prove every number, place in loaded { files.owns_its_runs(place, number, whole) } by {
    if place is some(file) { chain_has_no_repeats(file, whole, file.chain.size) }
  }
}

fn load_records(edit disk: Disk, layout: Layout) -> List<File?> fails BadImage {
  claim if succeeds { are_numbered(result, layout) }
  claim if succeeds {
    every place in result {
      if place is some(file) { file.runs == 0 and file.chain.is_empty() }
    }
  }

  fetched = disk.read(records_start, layout.table_start - records_start)
  records = disk.bytes_of(fetched)
  var loaded = List<File?>.filled(layout.options.file_limit, none)
  for number in 0..loaded.size {
    record = records.chunk(number, record_size)
    if files.is_unused(record) { continue }
    loaded[number] = files.decode(u32(number), record) else fail :bad_record(number)
  }

  loaded
}

// Counts a file's runs and blocks. A chain that loops is caught when it passes `most_runs`.
fn count_chain(edit disk: Disk, layout: Layout, edit file: File, most_runs: Int) fails BadImage {
  proved require fits(disk, layout)
  proved require file.runs == 0 and file.chain.is_empty()
  claim if succeeds { is_checked(file, table_of(disk, layout)) }

  spec whole = table_of(disk, layout)
  var next = file.newest_run
  while next is some(run) {
    invariant disk.image() == (old disk).image()
      and file.runs == file.chain.size
      and has_masks(file, whole)
    invariant file.newest_run == (file.chain.last() else next)
    invariant every i, seen in file.chain {
      whole.run(file.key(seen)) is some(found)
        and found.entry.next == (file.chain.get(i - 1) else next)
    }

    found = slots.find(edit disk, layout, RunKey { file: file.number, run })
      else fail :bad_chain(file.number)
    if file.runs >= most_runs or not is_inside(layout, found.entry, file.size) {
      fail :bad_chain(file.number)
    }

    file.runs += 1
    file.chain = proof_only([run] + file.chain)
    file.blocks += found.entry.written.count_ones()
    next = found.entry.next
  }
}

// Whether an entry has a written block, and its last one is inside both its run and its file.
fn is_inside(layout: Layout, entry: Entry, file_size: Int) -> Bool {
  claim if result { table.is_mask(entry.written, layout) }

  last_block = entry.written.bit_width() - 1
  0 <= last_block < layout.options.run_blocks
    and i128(entry.key.run) * layout.run_size + last_block * layout.options.block_size < file_size
}
