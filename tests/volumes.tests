// Makes the volumes that tests start from, and compares two volumes.
import hashfs { Options, Range, Volume }

// A volume with one file, which is empty unless it's given some bytes.
pub fn with_file(options: Options, number: Int, offset: Int = 0, bytes: [u8] = "") -> Volume {
  var volume = Volume.format(options)
  volume.create(number)
  volume.write(number, offset, bytes)
  volume
}

// Compares all that two volumes say of themselves and their files, and every written byte. A file
// is too large to read whole, so its holes are only compared where they're in `also_read`.
pub fn expect_same_files(edit volume: Volume, edit expected: Volume, also_read: [Range] = []) {
  expect volume.options() == expected.options() and volume.free_runs == expected.free_runs
  expect volume.list() == expected.list()
  for file in expected.list() {
    expect volume.info(file) == expected.info(file)
    ranges = expected.written_ranges(file)
    expect volume.written_ranges(file) == ranges
    for range in ranges + also_read {
      expect volume.read(file, range.offset, range.size)
        == expected.read(file, range.offset, range.size)
    }
  }
}

// The volume's image has to mount, with the same files.
pub fn expect_mountable(edit volume: Volume) {
  var mounted = Volume.mount(copy volume.image())
  expect_same_files(edit mounted, edit volume)
}
