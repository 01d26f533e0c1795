// Chooses the kind of memory for a new disk, which changes its speed and size and never its bytes.
//
// The system supplies a list of zeros a page at a time, as it's written. Random reads are much
// faster in huge pages of 2 MiB, but the hash scatters runs, so a few hundred of them would make a
// whole gibibyte resident. A disk therefore starts in small pages, and moves once it's in real use.

const page_size = 4096

// A disk moves when more than one page in this many has been written.
const sparseness = 16
const sections = 64

// The pages of a list of zeros that may have been changed.
pub type WrittenPages { is_written: List<Bool>, count: Int = 0 }

// Whether every page that isn't among them is all zeros.
pub spec fn WrittenPages.cover(self, bytes: [u8]) -> Bool {
  @is_written.size == bytes.size.ceil_div(page_size)
    and every at in 0..bytes.size { @has(at) or bytes[at] == 0 }
}

// Whether the page of a byte is among them.
pub spec fn WrittenPages.has(self, at: Int) -> Bool { @is_written.get(at / page_size) == true }

pub fn WrittenPages.new(size: Size) -> WrittenPages {
  WrittenPages { is_written: List.filled(size.ceil_div(page_size), false) }
}

// Adds the pages of a range of bytes.
pub fn WrittenPages.add(edit self, start: Size, end: Size) {
  claim @is_written.size == old @is_written.size
  claim every page in 0..@is_written.size {
    @is_written[page]
      == ((old @is_written)[page] or start / page_size <= page < end.ceil_div(page_size))
  }

  for edit is_written in @is_written[start / page_size..end.ceil_div(page_size)] {
    if not is_written { @count += 1 }
    is_written = true
  }
}

pub fn WrittenPages.are_many(self) -> Bool { @count > @is_written.size / sparseness }

// The written pages wait in a list for each section of the disk, which is freed as that section is
// filled. So the move takes hardly more memory than the disk does afterward.
pub fn WrittenPages.move_to_huge_pages(self, edit bytes: List<u8>) {
  proved require @cover(bytes)
  claim bytes == old bytes

  size = bytes.size
  var saved = List<Section>(), first: Size = 0
  while first < @is_written.size {
    invariant first == if saved.is_empty() { 0 } else { saved[saved.size - 1].end }
    invariant every i, section in saved {
      section.first == (if i == 0 { 0 } else { saved[i - 1].end }) and @is_saved(section, bytes)
    }

    end = min(first + @is_written.size.ceil_div(sections), @is_written.size)
    saved.push(@save(first, end, bytes))
    first = end
  }

  // The runtime asks for huge pages when a large list is reserved, and not when it's made of zeros.
  bytes = []
  bytes.reserve_exact(size)
  spec all = saved
  for done, section in take saved {
    invariant bytes
      == (old bytes)[..if done == 0 { 0 } else { min(all[done - 1].end * page_size, size) }]

    @restore(section, edit bytes, size, proof_only(old bytes))
  }
}

// The written pages in a range of pages, one after another.
data Section { first: Size, end: Size, pages: List<u8> }

spec fn WrittenPages.pages_in(self, first: Int, end: Int, bytes: [u8]) -> [u8] {
  decreases end

  if not (0 <= first < end <= bytes.size.ceil_div(page_size)) { return [] }
  start = (end - 1) * page_size
  last = if @has(start) { bytes[start..min(start + page_size, bytes.size)] } else { [] }
  @pages_in(first, end - 1, bytes) + last
}

spec fn WrittenPages.is_saved(self, section: Section, bytes: [u8]) -> Bool {
  section.first < section.end <= @is_written.size
    and section.pages == @pages_in(section.first, section.end, bytes)
}

fn WrittenPages.save(self, first: Size, end: Size, bytes: [u8]) -> Section {
  proved require @cover(bytes) and first < end <= @is_written.size
  claim result.first == first and result.end == end and @is_saved(result, bytes)

  var pages = List<u8>()
  pages.reserve_exact(@is_written[first..end].count(is_written => is_written) * page_size)
  for page in first..end {
    invariant pages == @pages_in(first, page, bytes)

    if @is_written[page] { pages.extend(bytes.chunk_up_to(page, page_size)) }
  }

  Section { first, end, pages }
}

fn WrittenPages.restore(
  self,
  section: Section,
  edit bytes: List<u8>,
  size: Size,
  original: ProofOnly<List<u8>>,
) {
  proved require size == original.size and @cover(original) and @is_saved(section, original)
  proved require bytes == original[..section.first * page_size]
  claim bytes == original[..min(section.end * page_size, size)]

  var restored: Size = 0
  for page in section.first..section.end {
    invariant bytes == original[..min(page * page_size, size)]
    invariant restored == @pages_in(section.first, page, original).size

    length = min(page_size, size - bytes.size)
    if @is_written[page] {
      proof pages_start_with(self, section.first, page + 1, section.end, original)
      bytes.extend(section.pages[restored..][..length])
      restored += length
    } else {
      bytes.grow_by(length, 0)
    }
  }
}

proof fn pages_start_with(written: WrittenPages, first: Int, middle: Int, end: Int, bytes: [u8]) {
  require 0 <= first <= middle <= end <= bytes.size.ceil_div(page_size)
  decreases end
  claim written.pages_in(first, middle, bytes).is_prefix_of(written.pages_in(first, end, bytes))

  if middle < end { pages_start_with(written, first, middle, end - 1, bytes) }
}
