// The bytes of one table block. A block with n slots has their n tags, then their n entries, and
// then their n back links. A tag is one byte of the key's hash, or 0 in a free slot. The tags are
// kept together so that a search scans them as a vector, and seldom looks at an entry that it
// doesn't want.
import masks
import ./layout { SlotIndex, max_block_size, slot_size }

const free_tag: u8 = 0

// An entry is a file (4 bytes), its written blocks (4), a run (8) and the older run (8).
const entry_size = 24

// No offset is large enough to be in this run.
const end_of_chain: u64 = 0xffff_ffff_ffff_ffff

pub type Link = u64 where it != end_of_chain
pub type Tag = u8 where it != free_tag

// A run's number takes up to 57 bits, and a slot has room for just 56 more. So a back link leaves
// out the top bit, which only a run of 64 bytes can have.
pub const run_limit: u64 = 1 << 57
pub const back_link_limit: u64 = 1 << 56
const back_link_size = 7

pub type BackLink = u64 where it < back_link_limit

pub fn back_link_to(run: u64) -> BackLink { run % back_link_limit }

// Names a run by its file, and by its offset in that file divided by the size of a run.
pub data RunKey { file: u32, run: u64 }

pub data Entry {
  key: RunKey,
  // Bit i is set if block i of the run has been written. The other blocks may hold anything.
  written: u32,
  // The run that's just older on the file's chain. It isn't a slot, so a move breaks no links.
  older: Link?,
  // The back link, to the run that's just newer. In a file's newest run, it may be anything.
  newer: BackLink = 0,
}

// What a slot that's in use holds.
pub data Held { tag: Tag, entry: Entry }

// What a block's slot holds, or none if it's free or there's no such slot.
pub spec fn held(block: [u8], index: Int) -> Held? {
  opaque

  count = block.size / slot_size
  if not (0 <= index < count and block.size <= max_block_size) { return none }
  if block[index] == free_tag { return none }
  at = count + index * entry_size
  link = block.load_le64(at + 16)
  back_at = count + count * entry_size + index * back_link_size
  Held {
    tag: block[index],
    entry: Entry {
      key: RunKey { file: block.load_le32(at), run: block.load_le64(at + 8) },
      written: block.load_le32(at + 4),
      older: if link == end_of_chain { none } else { link },
      newer: u64(block.load_le32(back_at))
        + u64(block.load_le16(back_at + 4)) * (1 << 32)
        + u64(block[back_at + 6]) * (1 << 48),
    },
  }
}

// Whether two blocks hold the same in every slot but one.
pub spec fn differ_only_at(a: [u8], b: [u8], index: Int) -> Bool {
  every other in 0..a.size / slot_size { other == index or held(a, other) == held(b, other) }
}

pub spec fn holds(block: [u8], index: Int, key: RunKey, tag: Tag) -> Bool {
  held(block, index) is some(slot) and slot.tag == tag and slot.entry.key == key
}

// Tags are compared this many at a time. A small block has fewer tags, but it has as many bytes.
const group_size = 64

pub inline fn find(block: [u8], key: RunKey, tag: Tag) -> SlotIndex? {
  require group_size <= block.size <= max_block_size
  claim same as plain_find
  claim if result is some(index) { holds(block, index, key, tag) }
  claim every index in 0..(result else block.size / slot_size) { not holds(block, index, key, tag) }

  find_tagged(block, tag, index => key_at(block, index) == key)
}

fn plain_find(block: [u8], key: RunKey, tag: Tag) -> SlotIndex? {
  require group_size <= block.size <= max_block_size

  for index in 0..tags(block).size {
    if block[index] == tag and key_at(block, index) == key { return index }
  }

  none
}

// Starts to load the entries that `find` would look at.
pub inline fn prefetch_entries(block: [u8], tag: Tag) {
  _ = find_tagged(block, tag, index => {
    block.prefetch(entry_start(block, index))
    false
  })
}

inline fn find_tagged(block: [u8], tag: Tag, is_wanted: fn(SlotIndex) -> Bool) -> SlotIndex? {
  require group_size <= block.size <= max_block_size

  count = tags(block).size
  var start = 0
  while start < count {
    invariant every i in 0..min(start, count) { not (block[i] == tag and is_wanted(i)) }

    group = block[start..start + group_size]
    var rest = masks.bitmask_x64(k => group[k] == tag)
    spec var from = 0
    while rest != 0 {
      invariant 0 <= from <= 64
      invariant every k in 0..64 { has_bit(rest, k) == (k >= from and group[k] == tag) }
      invariant every i in 0..min(start + from, count) { not (block[i] == tag and is_wanted(i)) }

      index = start + masks.first_set_bit(rest)
      if index >= count { return none }
      if is_wanted(index) { return index }
      spec from = index - start + 1
      rest = masks.clear_first_set_bit(rest)
    }

    start += group_size
  }

  none
}

pub fn find_free(block: [u8]) -> Size? {
  require block.size <= max_block_size
  claim if result is some(index) {
    index < block.size / slot_size and held(block, index) is none
  }

  claim if result is none {
    every index in 0..block.size / slot_size { held(block, index) is not none }
  }

  tags(block).find(free_tag)
}

pub spec fn free_count(block: [u8]) -> Int {
  range_list(0, block.size / slot_size).count(index => held(block, index) is none)
}

pub fn count_free(block: [u8]) -> Int {
  require block.size <= max_block_size
  claim result == free_count(block)

  tags(block).count(tag => tag == free_tag)
}

pub fn key_at(block: [u8], index: Size) -> RunKey {
  claim if held(block, index) is some(slot) { result == slot.entry.key }

  at = entry_start(block, index)
  RunKey { file: block.load_le32(at), run: block.load_le64(at + 8) }
}

pub fn entry_at(block: [u8], index: Size) -> Entry {
  // With no guard left for the back link, a read compiles to code that never touches it.
  require index < block.size / slot_size
  claim if held(block, index) is some(slot) { result == slot.entry }

  at = entry_start(block, index)
  Entry {
    key: key_at(block, index),
    written: block.load_le32(at + 4),
    older: decode_link(block.load_le64(at + 16)),
    newer: load_back_link(block, back_link_start(block, index)),
  }
}

pub fn put(edit block: [u8], index: Size, entry: Entry, tag: Tag) {
  require index < block.size / slot_size and block.size <= max_block_size
  claim held(block, index) == Held { tag, entry } and differ_only_at(block, old block, index)

  at = entry_start(block, index)
  block[index] = tag
  block.store_le32(at, entry.key.file)
  block.store_le32(at + 4, entry.written)
  block.store_le64(at + 8, entry.key.run)
  block.store_le64(at + 16, encode_link(entry.older))
  store_back_link(edit block, back_link_start(block, index), entry.newer)
}

pub fn set_written(edit block: [u8], index: Size, written: u32) {
  require index < block.size / slot_size and block.size <= max_block_size
  claim if held(old block, index) is some(slot) {
    held(block, index) == Held { ..slot, entry: Entry { ..slot.entry, written } }
  }

  claim differ_only_at(block, old block, index)

  block.store_le32(entry_start(block, index) + 4, written)
}

pub fn free(edit block: [u8], index: Size) {
  require index < block.size / slot_size
  claim held(block, index) is none and differ_only_at(block, old block, index)

  block[index] = free_tag
}

pub fn encode_link(run: Link?) -> u64 { run else end_of_chain }

pub fn decode_link(link: u64) -> Link? {
  if link == end_of_chain { none } else { link }
}

fn load_back_link(block: [u8], at: Size) -> BackLink {
  require at + back_link_size <= block.size

  u64(block.load_le32(at)) + (u64(block.load_le16(at + 4)) << 32) + (u64(block[at + 6]) << 48)
}

fn store_back_link(edit block: [u8], at: Size, link: BackLink) {
  require at + back_link_size <= block.size

  block.store_le32(at, u32.wrap(link))
  block.store_le16(at + 4, u16.wrap(link >> 32))
  block[at + 6] = u8(link >> 48)
}

fn tags(block: [u8]) -> [u8] { block[..block.size / slot_size] }

fn entry_start(block: [u8], index: Size) -> Size { tags(block).size + index * entry_size }

fn back_link_start(block: [u8], index: Size) -> Size {
  entry_start(block, tags(block).size) + index * back_link_size
}
