// Chooses the kind of memory for a new disk, which changes its speed and size and never its bytes.
//
// The system supplies a list of zeros a page at a time, as it's written. Random reads are much
// faster in huge pages of 2 MiB, but the hash scatters runs, so a few hundred of them would make a
// whole gibibyte resident. A disk therefore starts in small pages, and moves once it's in real use.

const page_size = 4096

// A disk moves when more than one page in this many has been written.
const sparseness = 16

// The pages of a list of zeros that may have been changed.
pub type WrittenPages { is_written: List<Bool>, count: Int = 0 }

pub fn WrittenPages.new(size: Size) -> WrittenPages {
  WrittenPages { is_written: List.filled(size.ceil_div(page_size), false) }
}

// Adds the pages of a range of bytes.
pub fn WrittenPages.add(edit self, start: Int, end: Int) {
  for edit is_written in @is_written[start / page_size..end.ceil_div(page_size)] {
    if not is_written { @count += 1 }
    is_written = true
  }
}

pub fn WrittenPages.are_many(self) -> Bool { @count > @is_written.size / sparseness }

// The written pages wait in a stack, which shrinks as the new list grows, so the move takes no more
// memory than the disk does afterward.
pub fn WrittenPages.move_to_huge_pages(self, edit bytes: List<u8>) {
  var saved = List<u8>()
  saved.reserve_exact(@count * page_size)
  for page, is_written in reverse @is_written {
    if is_written { saved.extend(bytes.chunk_up_to(page, page_size)) }
  }

  // The runtime asks for huge pages when a large list is reserved, and not when it's made of zeros.
  size = bytes.size
  bytes = []
  bytes.reserve_exact(size)
  shrink_every = @is_written.size.ceil_div(4)
  for page, is_written in @is_written {
    length = min(page_size, size - bytes.size)
    if is_written {
      bytes.extend(saved.last_items(length))
      saved.truncate(saved.size - length)
    } else {
      bytes.grow_by(length, 0)
    }

    if page % shrink_every == 0 { saved.shrink_to_fit() }
  }
}
