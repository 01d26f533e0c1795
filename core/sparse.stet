// Chooses the kind of memory for a new disk, which changes its speed and size and never its bytes.
//
// The system supplies a list of zeros a page at a time, as it's written. Random reads are much
// faster in huge pages of 2 MiB, but the hash scatters runs, so a few hundred of them would make a
// whole gibibyte resident. A disk therefore starts in small pages, and moves once it's in real use.

const page_size = 4096

// A disk moves when more than one page in this many has been written.
const sparseness = 16
const sections = 64

// The pages of a list of zeros that may have been changed.
pub type WrittenPages { is_written: List<Bool>, count: Int = 0 }

pub fn WrittenPages.new(size: Size) -> WrittenPages {
  WrittenPages { is_written: List.filled(size.ceil_div(page_size), false) }
}

// Adds the pages of a range of bytes.
pub fn WrittenPages.add(edit self, start: Int, end: Int) {
  for edit is_written in @is_written[start / page_size..end.ceil_div(page_size)] {
    if not is_written { @count += 1 }
    is_written = true
  }
}

pub fn WrittenPages.are_many(self) -> Bool { @count > @is_written.size / sparseness }

// The written pages wait in a list for each section of the disk, which is freed as that section is
// filled. So the move takes hardly more memory than the disk does afterward.
pub fn WrittenPages.move_to_huge_pages(self, edit bytes: List<u8>) {
  size = bytes.size
  pages_per_section = @is_written.size.ceil_div(sections)
  saved = List.filled_by(@is_written.size.ceil_div(pages_per_section), section => {
    marks = @is_written.chunk_up_to(section, pages_per_section)
    written_bytes(marks, bytes.chunk_up_to(section, pages_per_section * page_size))
  })

  // The runtime asks for huge pages when a large list is reserved, and not when it's made of zeros.
  bytes = []
  bytes.reserve_exact(size)
  for section, pages in take saved {
    var restored = 0
    for is_written in @is_written.chunk_up_to(section, pages_per_section) {
      if is_written {
        bytes.extend(pages.chunk_up_to(restored, page_size))
        restored += 1
      } else {
        bytes.grow_by(min(page_size, size - bytes.size), 0)
      }
    }
  }
}

fn written_bytes(marks: [Bool], bytes: [u8]) -> List<u8> {
  var kept = List<u8>()
  kept.reserve_exact(marks.count(is_written => is_written) * page_size)
  for page, is_written in marks {
    if is_written { kept.extend(bytes.chunk_up_to(page, page_size)) }
  }

  kept
}
