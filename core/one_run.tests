// Sets up and reads a single run, for the tests of writing and clearing.
import ./disk { Disk }
import ./layout { Layout }
import ./reading
import ./slots { Found }
import ./table_block { Entry, RunKey }

const key = RunKey { file: 0, run: 0 }

// A disk with one new run, whose blocks are full of some earlier file's bytes.
pub fn dirty_disk(layout: Layout) -> Disk {
  var disk = Disk.blank(layout.options.block_size, layout.block_count())
  slot =
    slots.add(edit disk, layout, Entry { key, written: 0, older: none }) else panic("it's empty")
  disk.write(layout.run_start(slot), layout.options.run_blocks).fill(0xee)
  disk
}

pub fn the_run(edit disk: Disk, layout: Layout) -> Found {
  slots.find(edit disk, layout, key) else panic("dirty_disk added it")
}

pub fn read_range(edit disk: Disk, layout: Layout, at: Size, size: Size) -> List<u8> {
  var out = List<u8>()
  reading.stream(edit disk, layout, key.file, at, size, (_, bytes) => out.extend(bytes))
  out
}
