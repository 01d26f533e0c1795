// The hash, which gives each run its two home blocks in the table, and its tag.
import splitmix
import ./layout { BlockNumber, Layout }
import ./table_block { RunKey, Tag }

// The second home is seldom needed, so it's only worked out on request.
pub type Homes { pub readonly first: BlockNumber, pub readonly tag: Tag, hash: u64 }

pub inline fn Homes.new(layout: Layout, key: RunKey) -> Homes {
  claim result.first < layout.table_blocks

  // Mixing the file before adding the run keeps one file's runs from shadowing another's.
  file_hash = splitmix.mix(layout.options.seed +% u64(key.file) *% splitmix.increment)
  hash = splitmix.mix(file_hash +% key.run *% splitmix.increment)
  Homes { first: scaled(hash, layout.table_blocks), tag: max(u8.wrap(hash), 1), hash }
}

// It differs from the first unless the table has only one block.
pub inline fn Homes.second(self, layout: Layout) -> BlockNumber {
  claim if @first < layout.table_blocks { result < layout.table_blocks }

  count = layout.table_blocks
  second = @first + 1 + scaled(splitmix.mix(@hash), count - 1)
  if second < count { second } else { second - count }
}

// Turns a hash into a number below `count`, with no division.
inline fn scaled(hash: u64, count: BlockNumber) -> BlockNumber {
  claim result < max(count, 1)

  Int(hash.mul_high(u64(count)))
}

// The homes and the tag, for claims, which needn't know how the hash works.
pub spec fn first_home(layout: Layout, key: RunKey) -> BlockNumber {
  opaque

  claim result < layout.table_blocks

  Homes(layout, key).first
}

pub spec fn second_home(layout: Layout, key: RunKey) -> BlockNumber {
  opaque

  claim result < layout.table_blocks

  Homes(layout, key).second(layout)
}

pub spec fn tag_of(layout: Layout, key: RunKey) -> Tag {
  opaque

  Homes(layout, key).tag
}

pub spec fn is_home(layout: Layout, key: RunKey, block: Int) -> Bool {
  block == first_home(layout, key) or block == second_home(layout, key)
}
