// Reads the files of a disk that came from outside, and checks all that the other modules take for
// granted: each chain ends, each of its runs can be found, and no other slot is in use.
import ./contents { fits }
import ./disk { Disk }
import ./files { File }
import ./layout { Layout, record_size, records_start }
import ./slots
import ./table_block { Entry, RunKey }

// What's wrong with an image. A number is a file's.
pub type BadImage = bad_header | wrong_size | bad_record(Int) | bad_chain(Int) | stray_slots

pub BadImage is Shown {
  fn text(self) -> Text {
    match self {
      :bad_header => "the image doesn't start with a volume's header"
      :wrong_size => "the image isn't the size that its header gives"
      :bad_record(number) => "the record of file {number} is damaged"
      :bad_chain(number) => "the chain of file {number} is damaged"
      :stray_slots => "the table has runs that belong to no file"
    }
  }
}

pub spec fn are_numbered(loaded: [File?], layout: Layout) -> Bool {
  loaded.size == layout.options.file_limit and every number, place in loaded {
    if place is some(file) { file.number == number }
  }
}

// Returns each file by its number, and how many slots are free.
pub fn load_files(edit disk: Disk, layout: Layout) -> (List<File?>, Int) fails BadImage {
  proved require fits(disk, layout)
  claim fits(disk, layout)
  claim if succeeds { are_numbered(result.0, layout) }

  var loaded = load_records(edit disk, layout), free_runs: Int = layout.slot_count()
  for edit place in loaded {
    if edit place is some(file) {
      count_chain(edit disk, layout, edit file, free_runs)
      free_runs -= file.runs
    }
  }

  var free_in_table = 0
  for block in 0..layout.table_blocks {
    fetched = disk.read(layout.table_start + block)
    free_in_table += table_block.count_free(disk.bytes_of(fetched))
  }

  if free_in_table != free_runs { fail :stray_slots }
  (loaded, free_runs)
}

fn load_records(edit disk: Disk, layout: Layout) -> List<File?> fails BadImage {
  claim if succeeds { are_numbered(result, layout) }

  fetched = disk.read(records_start, layout.table_start - records_start)
  records = disk.bytes_of(fetched)
  var loaded = List<File?>.filled(layout.options.file_limit, none)
  for number in 0..loaded.size {
    record = records.chunk(number, record_size)
    if files.is_unused(record) { continue }
    loaded[number] = files.decode(u32(number), record) else fail :bad_record(number)
  }

  loaded
}

// Counts a file's runs and blocks. A chain that loops is caught when it passes `most_runs`.
fn count_chain(edit disk: Disk, layout: Layout, edit file: File, most_runs: Int) fails BadImage {
  proved require fits(disk, layout)
  claim fits(disk, layout)

  var next = file.newest_run
  while next is some(run) {
    found = slots.find(edit disk, layout, RunKey { file: file.number, run })
      else fail :bad_chain(file.number)
    if file.runs >= most_runs or not is_inside(layout, found.entry, file.size) {
      fail :bad_chain(file.number)
    }

    file.runs += 1
    file.blocks += found.entry.written.count_ones()
    next = found.entry.next
  }
}

// Whether an entry has a written block, and its last one is inside both its run and its file.
fn is_inside(layout: Layout, entry: Entry, file_size: Int) -> Bool {
  last_block = entry.written.bit_width() - 1
  0 <= last_block < layout.options.run_blocks
    and i128(entry.key.run) * layout.run_size + last_block * layout.options.block_size < file_size
}
