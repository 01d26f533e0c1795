// Says what a disk's image means, for the other modules' claims. None of this is ever run.
import ./disk { Disk }
import ./layout { BlockNumber, Layout, Slot }
import ./table { Run, Table }
import ./table_block { Held, RunKey }

part proofs/contents

// Whether a disk has the blocks that a layout describes.
pub spec fn fits(disk: Disk, layout: Layout) -> Bool {
  disk.block_size == layout.options.block_size
    and disk.image().size == layout.block_count() * layout.options.block_size
}

// Whether two images are the same but for a range of their bytes.
pub spec fn differ_only_in(a: [u8], b: [u8], start: Int, size: Int) -> Bool {
  a.size == b.size and every at in 0..a.size { start <= at < start + size or a[at] == b[at] }
}

pub spec fn table_of(disk: Disk, layout: Layout) -> Table { table_in(disk.image(), layout) }

pub spec fn table_in(image: [u8], layout: Layout) -> Table {
  opaque

  claim result.layout == layout
  claim every slot: Slot { result.at(slot) == run_in(image, layout, slot) }

  blocks = range_list(0, layout.table_blocks).map(block => {
    range_list(0, layout.slots_per_block).map(index => {
      if 0 <= block < layout.table_blocks and 0 <= index < layout.slots_per_block {
        run_in(image, layout, Slot { block, index })
      } else {
        none
      }
    })
  })

  Table { layout, blocks }
}

pub spec fn run_in(image: [u8], layout: Layout, slot: Slot) -> Run? {
  opaque

  if not layout.has(slot) { return none }
  run_with(held_in(image, layout, slot), data_bytes(image, layout, slot), layout)
}

pub spec fn run_with(held: Held?, data: [u8], layout: Layout) -> Run? {
  Held { tag, entry } = try held
  Run { tag, entry, bytes: visible(data, layout, entry.written) }
}

pub spec fn held_in(image: [u8], layout: Layout, slot: Slot) -> Held? {
  table_block.held(table_bytes(image, layout, slot.block), slot.index)
}

// What a reader may see of a run's data: the blocks that have been written, and zeros for the rest.
pub spec fn visible(data: [u8], layout: Layout, written: u32) -> [u8] {
  opaque

  claim result.size == data.size
  claim every at in 0..data.size {
    result[at] == if has_bit32(written, at / layout.options.block_size) { data[at] } else { 0 }
  }

  range_list(0, data.size).map(at => {
    if has_bit32(written, at / layout.options.block_size) { data.get(at) else 0 } else { 0 }
  })
}

// These two are positions in the image, in bytes.
pub spec fn table_start(layout: Layout, block: Int) -> Int {
  (layout.table_start + block) * layout.options.block_size
}

pub spec fn data_start(layout: Layout, slot: Slot) -> Int {
  first = layout.table_start + layout.table_blocks
  (first + (slot.block * layout.slots_per_block + slot.index) * layout.options.run_blocks)
    * layout.options.block_size
}

pub spec fn table_bytes(image: [u8], layout: Layout, block: Int) -> [u8] {
  range_of(image, table_start(layout, block), layout.options.block_size)
}

pub spec fn data_bytes(image: [u8], layout: Layout, slot: Slot) -> [u8] {
  range_of(image, data_start(layout, slot), layout.run_size)
}

spec fn range_of(image: [u8], start: Int, size: Int) -> [u8] {
  if 0 <= start <= start + size <= image.size { image[start..start + size] } else { [] }
}

pub spec fn held_of(run: Run?) -> Held? { Held { tag: (try run).tag, entry: (try run).entry } }
