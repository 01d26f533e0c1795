// Reads the files of a disk that came from outside, and checks all that the other modules take for
// granted: each chain ends, each of its runs can be found, and no other slot is in use.
// Back links follow from the chains, so they're mended and not refused. Older images have none.
import ./back_links
import ./contents { fits, table_of }
import ./disk { Disk }
import ./files { File }
import ./layout { BlockNumber, Layout, Slot, record_size, records_start }
import ./records
import ./slots
import ./table { Table }
import ./table_block { Entry, RunKey }

part proofs/mounting

// What's wrong with an image. A number is a file's.
pub type BadImage = bad_header | wrong_size | bad_record(Int) | bad_chain(Int) | stray_slots

pub BadImage is Shown {
  fn text(self) -> Text {
    match self {
      :bad_header => "the image doesn't start with a volume's header"
      :wrong_size => "the image isn't the size that its header gives"
      :bad_record(number) => "the record of file {number} is damaged"
      :bad_chain(number) => "the chain of file {number} is damaged"
      :stray_slots => "the table has runs that belong to no file"
    }
  }
}

spec fn are_numbered(loaded: [File?], layout: Layout) -> Bool {
  loaded.size == layout.options.file_limit and every number, place in loaded {
    if place is some(file) { file.number == number }
  }
}

// Whether an image has the runs of another, and is the very same if that one's back links were
// right.
pub spec fn has_only_mended(now: [u8], was: [u8], loaded: [File?], layout: Layout) -> Bool {
  spec given = contents.table_in(was, layout)
  (every key: RunKey {
    files.have_same_blocks(contents.table_in(now, layout).run(key), given.run(key))
  }) and if are_linked_back(loaded, given) { now == was }
}

pub spec fn are_linked_back(loaded: [File?], whole: Table) -> Bool {
  every place in loaded {
    if place is some(file) { file.is_linked_back(whole) }
  }
}

// Whether a table has just the runs of these files, whatever their back links are.
spec fn lead_to_the_runs(loaded: [File?], whole: Table) -> Bool {
  (every number, place in loaded {
    if place is some(file) { file.number == number and file.leads_to_its_runs(whole) }
  })
    and every key: RunKey {
      whole.run(key) is none or key.file < loaded.size and loaded[key.file] is not none
    }
}

// Returns each file by its number, and how many slots are free.
pub fn load_files(edit disk: Disk, layout: Layout) -> (List<File?>, Int) fails BadImage {
  proved require fits(disk, layout)
  claim fits(disk, layout)
  claim if succeeds {
    result.0.size == layout.options.file_limit
      and files.own_the_runs(result.0, table_of(disk, layout))
      and table_of(disk, layout).is_sound()
      and result.1 == table_of(disk, layout).free_count()
      and has_only_mended(disk.image(), (old disk).image(), result.0, layout)
  }

  var loaded = load_records(edit disk, layout), free_runs: Int = layout.slot_count()
  var is_linked_back = true
  spec whole = table_of(disk, layout)

  // The table without the runs that the chains have reached so far.
  spec var rest = whole
  for number in 0..loaded.size {
    invariant disk.image() == (old disk).image() and are_numbered(loaded, layout)
    invariant every i, place in loaded {
      if place is some(file) {
        if i < number {
          is_checked(file, whole) and (not is_linked_back or file.is_linked_back(whole))
        } else {
          file.runs == 0 and file.chain.is_empty()
        }
      }
    }

    invariant is_left(rest, whole, loaded[..number])
    invariant rest.free_count() == whole.free_count() + layout.slot_count() - free_runs

    spec earlier = loaded[..number]
    if edit loaded[number] is some(file) {
      chain = load_chain(edit disk, layout, edit file, free_runs)
      if chain is :needs_back_links { is_linked_back = false }
      free_runs -= file.runs
      proof taking_out(rest, whole, earlier, file)
      spec rest = without_runs(rest, whole, file.number, file.chain)
    }
  }

  if count_free_slots(edit disk, layout) != free_runs { fail :stray_slots }
  proof no_slot_is_stray(rest, whole, loaded)
  if not is_linked_back { mend_back_links(edit disk, layout, loaded) }
  (loaded, free_runs)
}

fn mend_back_links(edit disk: Disk, layout: Layout, loaded: [File?]) {
  spec before = table_of(old disk, layout)
  proved require fits(disk, layout) and before.is_sound() and lead_to_the_runs(loaded, before)
  claim fits(disk, layout) and table_of(disk, layout).is_sound()
  claim table_of(disk, layout).free_count() == before.free_count()
  claim lead_to_the_runs(loaded, table_of(disk, layout))
    and are_linked_back(loaded, table_of(disk, layout))
  claim has_only_mended(disk.image(), (old disk).image(), loaded, layout)

  for done, place in loaded {
    invariant fits(disk, layout) and table_of(disk, layout).is_sound()
    invariant table_of(disk, layout).free_count() == before.free_count()
    invariant lead_to_the_runs(loaded, table_of(disk, layout))
    invariant has_only_mended(disk.image(), (old disk).image(), loaded, layout)

    // Mending one file leaves the earlier ones mended.
    invariant are_linked_back(loaded[..done], table_of(disk, layout))

    spec was = table_of(disk, layout)
    if place is some(file) {
      back_links.mend(edit disk, layout, file)
      proof one_file_is_mended(loaded, done, table_of(disk, layout), was)
    }
  }
}

fn count_free_slots(edit disk: Disk, layout: Layout) -> Int {
  spec whole = table_of(old disk, layout)
  proved require fits(disk, layout)
  claim result == whole.free_count()

  var count = 0
  for block in 0..layout.table_blocks {
    invariant disk.image() == (old disk).image()
    invariant count == whole.blocks[..block].sum(runs => runs.count(run => run is none))

    proof free_slots_in(disk, layout, block)
    fetched = disk.read(layout.table_start + block)
    count += table_block.count_free(disk.bytes_of(fetched))
  }

  count
}

// Whether a file's chain was followed to its end, through runs that fit their slots.
spec fn is_checked(file: File, whole: Table) -> Bool {
  file.is_linked(whole) and has_masks(file, whole)
}

spec fn has_masks(file: File, whole: Table) -> Bool {
  every run in file.chain {
    whole.run(file.key(run)) is some(found) and table.is_mask(found.entry.written, whole.layout)
  }
}

fn load_records(edit disk: Disk, layout: Layout) -> List<File?> fails BadImage {
  claim if succeeds { are_numbered(result, layout) }
  claim if succeeds {
    every place in result {
      if place is some(file) { file.runs == 0 and file.chain.is_empty() }
    }
  }

  fetched = disk.read(records_start, layout.table_start - records_start)
  bytes = disk.bytes_of(fetched)
  var loaded = List<File?>.filled(layout.options.file_limit, none)
  for number in 0..loaded.size {
    record = bytes.chunk(number, record_size)
    if records.is_unused(record) { continue }
    loaded[number] = records.decode(u32(number), record) else fail :bad_record(number)
  }

  loaded
}

type ChainState = linked_back | needs_back_links

// Checks a file's chain, and counts its runs and blocks. A chain that loops is caught when it
// passes `most_runs`.
fn load_chain(edit disk: Disk, layout: Layout, edit file: File, most_runs: Int) -> ChainState
    fails BadImage {
  proved require fits(disk, layout)
  proved require file.runs == 0 and file.chain.is_empty()
  claim if succeeds { is_checked(file, table_of(disk, layout)) }
  claim if succeeds and result is :linked_back { file.is_linked_back(table_of(disk, layout)) }

  spec whole = table_of(disk, layout)
  var link = file.newest_run, newer: u64? = none, is_linked_back = true
  while link is some(run) {
    invariant disk.image() == (old disk).image()
      and file.runs == file.chain.size
      and has_masks(file, whole)
    invariant file.newest_run == (file.chain.last() else link)
    invariant every i, seen in file.chain {
      seen < table_block.run_limit
        and whole.run(file.key(seen)) is some(found)
        and found.entry.older == (file.chain.get(i - 1) else link)
    }

    invariant newer == file.chain.first() and (not is_linked_back or file.is_linked_back(whole))

    found = slots.find(edit disk, layout, RunKey { file: file.number, run })
      else fail :bad_chain(file.number)
    if file.runs >= most_runs or not is_inside(layout, found.entry, file.size) {
      fail :bad_chain(file.number)
    }

    file.runs += 1
    file.chain = proof_only([run] + file.chain)
    file.blocks += found.entry.written.count_ones()
    if newer is some(other) and found.entry.newer != table_block.back_link_to(other) {
      is_linked_back = false
    }

    (newer, link) = (run, found.entry.older)
  }

  if is_linked_back { :linked_back } else { :needs_back_links }
}

// Whether an entry has a written block, and its last one is inside both its run and its file.
fn is_inside(layout: Layout, entry: Entry, file_size: Int) -> Bool {
  claim if result {
    table.is_mask(entry.written, layout) and entry.key.run < table_block.run_limit
  }

  last_block = entry.written.bit_width() - 1
  0 <= last_block < layout.options.run_blocks
    and i128(entry.key.run) * layout.run_size + last_block * layout.options.block_size < file_size
}
