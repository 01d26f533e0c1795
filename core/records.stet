// A file's record is 1 if the file exists (8 bytes), its size (8) and its newest run (8). So it's
// the same size however large the file is.
import ./contents { fits, table_of }
import ./disk { Disk }
import ./files { File }
import ./layout { Layout, record_size, records_start }
import ./table_block

pub fn save(edit disk: Disk, layout: Layout, file: File) {
  proved require fits(disk, layout) and file.number < layout.options.file_limit
  claim fits(disk, layout) and table_of(disk, layout) == table_of(old disk, layout)
  claim disk.transfers.writes == old disk.transfers.writes + 1

  newest_run = table_block.encode_link(file.newest_run)
  write_record(edit disk, layout, file.number, [1, u64(file.size), newest_run, 0])
}

pub fn erase(edit disk: Disk, layout: Layout, number: u32) {
  proved require fits(disk, layout) and number < layout.options.file_limit
  claim fits(disk, layout) and table_of(disk, layout) == table_of(old disk, layout)
  claim disk.transfers.writes == old disk.transfers.writes + 1

  write_record(edit disk, layout, number, [0; 4])
}

pub fn is_unused(record: [u8]) -> Bool { record.all(byte => byte == 0) }

// Returns none if the record isn't one that `save` writes. The file's counts are left at 0.
pub fn decode(number: u32, record: [u8]) -> File? {
  if record.load_le64(0) != 1 { return none }
  File {
    number,
    size: try Int.of(record.load_le64(8)),
    newest_run: table_block.decode_link(record.load_le64(16)),
  }
}

// A volume keeps every record in memory, so it needn't read a block to keep the others in it.
fn write_record(edit disk: Disk, layout: Layout, number: u32, words: [u64; 4]) {
  proved require fits(disk, layout) and number < layout.options.file_limit
  claim fits(disk, layout) and table_of(disk, layout) == table_of(old disk, layout)
  claim disk.transfers.writes == old disk.transfers.writes + 1

  at = Int(number) * record_size
  block_size = layout.options.block_size
  edit record = disk.write(records_start + at / block_size)[at % block_size..][..record_size]
  record.store_le64(0, words[0])
  record.store_le64(8, words[1])
  record.store_le64(16, words[2])
  record.store_le64(24, words[3])
  proof contents.records_changed(disk.image(), (old disk).image(), layout)
}
