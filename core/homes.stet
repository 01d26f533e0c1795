// The hash, which gives each run its two home blocks in the table, and its tag.
import splitmix
import ./layout { Layout }
import ./table_block { RunKey, Tag }

// The two blocks differ unless the table has only one.
pub data Homes { first: Size, second: Size, tag: Tag }

pub fn Homes.new(layout: Layout, key: RunKey) -> Homes {
  // Mixing the file before adding the run keeps one file's runs from shadowing another's.
  file_hash = splitmix.mix(layout.options.seed +% u64(key.file) *% splitmix.increment)
  hash = splitmix.mix(file_hash +% key.run *% splitmix.increment)
  count = layout.table_blocks
  first = Int(hash.mul_high(u64(count)))
  second = first + 1 + Int(splitmix.mix(hash).mul_high(u64(count - 1)))
  Homes {
    first,
    second: if second < count { second } else { second - count },
    tag: max(u8.wrap(hash), 1),
  }
}
