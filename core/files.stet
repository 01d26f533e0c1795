// A file's record, and the chain through its runs. The record is the same size however large the
// file is: it names only the newest run, whose entry names the one before it, and so on.
import ./contents { fits }
import ./disk { Disk }
import ./layout { Layout, record_size, records_start }
import ./slots { Found }
import ./table_block { Entry, Link, RunKey }

pub data File {
  number: u32,
  size: Int = 0,
  newest_run: Link? = none,
  // These two aren't stored, since they follow from the chain.
  runs: Int = 0,
  blocks: Int = 0,
}

// Gives a file a slot for a run that it doesn't have yet, at the front of its chain. Returns none
// if there's no room.
pub fn File.add_run(edit self, edit disk: Disk, layout: Layout, run: u64) -> Found? {
  proved require fits(disk, layout)
  claim fits(disk, layout)

  entry = Entry { key: RunKey { file: @number, run }, written: 0, next: @newest_run }
  slot = try slots.add(edit disk, layout, entry)
  @newest_run = run
  @runs += 1
  Found { slot, entry }
}

// Frees a file's newest runs, until it has only `kept` of them.
pub fn File.drop_runs(edit self, edit disk: Disk, layout: Layout, kept: Int) {
  proved require fits(disk, layout)
  claim fits(disk, layout)

  while @runs > kept {
    run = @newest_run else panic("a file's chain is shorter than its count of runs")
    entry = slots.remove(edit disk, layout, RunKey { file: @number, run })
      else panic("a file's chain names a run that isn't in the table")
    @newest_run = entry.next
    @runs -= 1
    @blocks -= entry.written.count_ones()
  }
}

// Frees all of a file's runs, and clears its record.
pub fn File.delete(edit self, edit disk: Disk, layout: Layout) {
  proved require fits(disk, layout)
  claim fits(disk, layout)

  @drop_runs(edit disk, layout, 0)
  record_to_write(edit disk, layout, @number).fill(0)
}

// A record is 1 if its file exists (8 bytes), the file's size (8) and its newest run (8).
pub fn File.save(self, edit disk: Disk, layout: Layout) {
  edit record = record_to_write(edit disk, layout, @number)
  record.store_le64(0, 1)
  record.store_le64(8, u64(@size))
  record.store_le64(16, table_block.encode_link(@newest_run))
}

pub fn is_unused(record: [u8]) -> Bool { record.all(byte => byte == 0) }

// Returns none if the record isn't one that `save` writes. The file's counts are left at 0.
pub fn decode(number: u32, record: [u8]) -> File? {
  if record.load_le64(0) != 1 { return none }
  File {
    number,
    size: try Int.of(record.load_le64(8)),
    newest_run: table_block.decode_link(record.load_le64(16)),
  }
}

// A volume keeps every record in memory, so it needn't read a block to keep the others in it.
fn record_to_write(edit disk: Disk, layout: Layout, number: u32) -> edit [u8] {
  at = Int(number) * record_size
  block_size = layout.options.block_size
  disk.write(records_start + at / block_size)[at % block_size..][..record_size]
}
