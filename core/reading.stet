// Reads a range of a file's bytes, a run at a time.
import ./block_masks
import ./contents { fits, table_of }
import ./disk { Disk, Fetched }
import ./layout { Layout, Piece, RunOffset }
import ./read_queue { Part, ReadQueue, max_part_size }
import ./slots { Found }
import ./table { Run, byte_of_run }
import ./table_block { RunKey }

part proofs/reading

// How many of a long read's next runs have their entries on the way from memory.
const runs_ahead = 8

// Reads a range that's inside one block, or returns none if it's a hole.
pub inline fn in_block(
  edit disk: Disk,
  layout: Layout,
  file: u32,
  offset: Int,
  size: Size,
) -> Fetched? {
  proved require fits(disk, layout) and 0 <= offset <= Int.max_value() - size
  proved require layout.is_in_one_block(offset, size)
  spec wanted = table_of(old disk, layout).bytes_at(file, offset, size)
  claim if result is some(fetched) { disk.bytes_of(fetched) == wanted }
  claim if result is none {
    every byte in wanted { byte == 0 }
  }

  piece = layout.piece_at(offset, size)
  proof block_is_in_run(layout, offset, size)
  proof table.range_in_run(table_of(disk, layout), file, offset, size)
  found = try slots.find(edit disk, layout, RunKey { file, run: piece.run })
  proof contents.run_has_bytes(disk, layout, found.slot)
  block = layout.block_at(piece.at)
  if not block_masks.is_written(found.entry.written, block) { return none }
  fetched =
    disk.read(layout.run_start(found.slot) + block).part(layout.place_in_block(piece.at), size)

  // The bytes are at their own place in the run's data.
  prove fetched.start == contents.data_start(layout, found.slot) + piece.at
  prove every i in 0..size { wanted[i] == disk.image()[fetched.start + i] }
  fetched
}

// Passes the bytes of any range to `put`, in order, each time with their position in the range.
pub inline fn stream(
  edit disk: Disk,
  layout: Layout,
  file: u32,
  offset: Int,
  size: Size,
  put: fn(Int, [u8]),
) {
  proved require fits(disk, layout) and 0 <= offset <= Int.max_value() - size
  claim disk.image() == (old disk).image()

  wanted: ProofOnly<List<u8>> = proof_only(table_of(disk, layout).bytes_at(file, offset, size))
  if size == 0 { return }
  last_run = layout.run_at(offset + size - 1)
  var queue = ReadQueue(), prefetched = layout.run_at(offset), done = 0
  while done < size {
    invariant 0 <= done <= size and queue.reaches(done, wanted, disk.image())
    invariant if offset % layout.run_size + size <= layout.run_size {
      done == 0 and disk.transfers.reads == old disk.transfers.reads
        or done == size and disk.transfers.reads <= old disk.transfers.reads + 3
    }

    piece = layout.piece_at(offset + done, size - done)
    while prefetched < min(piece.run + runs_ahead, last_run) {
      prefetched += 1
      slots.prefetch(disk, layout, RunKey { file, run: prefetched })
    }

    found = slots.find(edit disk, layout, RunKey { file, run: piece.run })
    stored = start_read(edit disk, layout, found, piece.at, piece.size)
    proof table.range_in_run(table_of(disk, layout), file, offset + done, piece.size)
    spec run = table_of(disk, layout).run(RunKey { file, run: piece.run })
    prove every i in 0..piece.size { wanted[done + i] == byte_of_run(run, piece.at + i) }
    var at: Size = piece.at
    while at < piece.at + piece.size {
      invariant queue.reaches(done + at - piece.at, wanted, disk.image())

      part = stored.part_at(layout, at, piece.at + piece.size - at)
      proof part_is_wanted(stored, run, piece, part, at, disk.image(), layout, wanted, done)
      queue.push(disk, part, wanted, put)
      at += part.size()
    }

    done += piece.size
  }

  queue.drain(disk, wanted, put)
}

// The blocks of a run that were read, which begin at its byte `start`, and its written blocks.
type Stored { blocks: Fetched?, start: Size, written: u32 }

// Whether this has a run's bytes, or the lack of a run, for the range from `from` to `to`.
spec fn Stored.has(self, run: Run?, from: Int, to: Int, image: [u8], layout: Layout) -> Bool {
  opaque

  if @blocks is some(blocks) {
    @start <= from
      and to <= @start + blocks.size
      and blocks.start + blocks.size <= image.size
      and every at in from..to {
        byte_of_run(run, at)
          == if has_bit32(@written, at / layout.options.block_size) {
            image[blocks.start + at - @start]
          } else {
            0
          }
      }
  } else {
    every at in from..to { byte_of_run(run, at) == 0 }
  }
}

// Makes the one transfer that a range of a run needs, or none if the range is all a hole.
inline fn start_read(edit disk: Disk, layout: Layout, run: Found?, at: Size, size: Size) -> Stored {
  require size > 0, at + size <= layout.run_size
  proved require fits(disk, layout) and slots.is_in(run, table_of(disk, layout), run?.slot)
  claim result.has(
    if run is some(found) { table_of(disk, layout).at(found.slot) } else { none },
    at,
    at + size,
    disk.image(),
    layout,
  )

  Found { slot, entry } = run else return Stored { blocks: none, start: 0, written: 0 }
  span = block_masks.span_of(layout, at, size)
  proof contents.run_has_bytes(disk, layout, slot)
  if entry.written & span.mask() == 0 {
    prove every block in span.first..span.first + span.count { not has_bit32(entry.written, block) }
    prove every i in at..at + size {
      span.first <= i / layout.options.block_size < span.first + span.count
    }

    return Stored { blocks: none, start: 0, written: 0 }
  }

  Stored {
    blocks: disk.read(layout.run_start(slot) + span.first, span.count),
    start: at - span.skipped,
    written: entry.written,
  }
}

// Whether a part is what this has from byte `at` of the run on.
spec fn Stored.has_part(self, part: Part, at: Int, layout: Layout) -> Bool {
  opaque

  (if part is :stored(fetched) {
    @blocks is some(blocks) and fetched.start == blocks.start + at - @start
  } else {
    true
  })
    and every i in at..at + part.size() {
      (part is :stored(_))
        == (@blocks is not none and has_bit32(@written, i / layout.options.block_size))
    }
}

// Returns the first part of a range of the run, which is either all written or all a hole.
inline fn Stored.part_at(self, layout: Layout, at: RunOffset, size: Size) -> Part {
  proved require size > 0 and at + size <= layout.run_size
  claim 0 < result.size() <= size and @has_part(result, at, layout)

  block = layout.block_at(at)
  has_data = block_masks.is_written(@written, block)
  end = block_masks.end_of_stretch(@written, block) * layout.options.block_size
  part_size = min(min(size, end - at), max_part_size)

  if has_data and @blocks is some(blocks) {
    :stored(blocks.part(at - @start, part_size))
  } else {
    :hole(part_size)
  }
}
