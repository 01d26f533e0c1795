// Reads a range of a file's bytes.
import ./contents { fits, table_of }
import ./disk { Disk, Fetched }
import ./layout { Layout }
import ./read_queue { ReadQueue }
import ./runs
import ./slots
import ./table
import ./table_block { RunKey }

// How many of a long read's next runs have their entries on the way from memory.
const runs_ahead = 8

// Reads a range that's inside one block, or returns none if it's a hole.
pub inline fn in_block(
  edit disk: Disk,
  layout: Layout,
  file: u32,
  offset: Int,
  size: Size,
) -> Fetched? {
  proved require fits(disk, layout) and 0 <= offset <= Int.max_value() - size
  proved require layout.is_in_one_block(offset, size)
  spec wanted = table_of(old disk, layout).bytes_at(file, offset, size)
  claim if result is some(fetched) { disk.bytes_of(fetched) == wanted }
  claim if result is none {
    every byte in wanted { byte == 0 }
  }

  piece = layout.piece_at(offset, size)
  proof block_is_in_run(layout, offset, size)
  proof table.range_in_run(table_of(disk, layout), file, offset, size)
  found = try slots.find(edit disk, layout, RunKey { file, run: piece.run })
  proof contents.run_has_bytes(disk, layout, found.slot)
  block = layout.block_at(piece.at)
  if not runs.is_written(found.entry.written, block) { return none }
  fetched =
    disk.read(layout.run_start(found.slot) + block).part(layout.place_in_block(piece.at), size)

  // The bytes are at their own place in the run's data.
  prove fetched.start == contents.data_start(layout, found.slot) + piece.at
  prove every i in 0..size { wanted[i] == disk.image()[fetched.start + i] }
  fetched
}

proof fn block_is_in_run(layout: Layout, offset: Int, size: Size) {
  require offset >= 0 and layout.is_in_one_block(offset, size)

  spec block_size = layout.options.block_size
  spec at = offset % layout.run_size
  claim at + size <= layout.run_size and at % block_size + size <= block_size
  claim every i in at..at + size { i / block_size == at / block_size }

  division_is_unique(
    offset,
    block_size,
    offset / layout.run_size * layout.options.run_blocks + at / block_size,
    at % block_size,
  )
}

// Passes the bytes of any range to `put`, in order, each time with their position in the range.
pub inline fn stream(
  edit disk: Disk,
  layout: Layout,
  file: u32,
  offset: Int,
  size: Size,
  put: fn(Int, [u8]),
) {
  proved require fits(disk, layout) and 0 <= offset <= Int.max_value() - size
  claim disk.image() == (old disk).image()

  wanted: ProofOnly<List<u8>> = proof_only(table_of(disk, layout).bytes_at(file, offset, size))
  if size == 0 { return }
  last_run = layout.run_at(offset + size - 1)
  var queue = ReadQueue(), prefetched = layout.run_at(offset), done = 0
  while done < size {
    invariant 0 <= done <= size and queue.reaches(done, wanted, disk.image())
    invariant if offset % layout.run_size + size <= layout.run_size {
      done == 0 and disk.transfers.reads == old disk.transfers.reads
        or done == size and disk.transfers.reads <= old disk.transfers.reads + 3
    }

    piece = layout.piece_at(offset + done, size - done)
    while prefetched < min(piece.run + runs_ahead, last_run) {
      prefetched += 1
      slots.prefetch(disk, layout, RunKey { file, run: prefetched })
    }

    found = slots.find(edit disk, layout, RunKey { file, run: piece.run })
    stored = runs.start_read(edit disk, layout, found, piece.at, piece.size)
    proof table.range_in_run(table_of(disk, layout), file, offset + done, piece.size)
    spec run = table_of(disk, layout).run(RunKey { file, run: piece.run })
    prove every i in 0..piece.size { wanted[done + i] == table.byte_of_run(run, piece.at + i) }
    var at: Size = piece.at
    while at < piece.at + piece.size {
      invariant queue.reaches(done + at - piece.at, wanted, disk.image())

      part = stored.part_at(layout, at, piece.at + piece.size - at)
      proof runs.part_is_wanted(stored, run, piece, part, at, disk.image(), layout, wanted, done)
      queue.push(disk, part, wanted, put)
      at += part.size()
    }

    done += piece.size
  }

  queue.drain(disk, wanted, put)
}
