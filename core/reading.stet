// Reads a range of a file's bytes.
import ./contents { fits }
import ./disk { Disk, Fetched }
import ./layout { Layout }
import ./read_queue { ReadQueue }
import ./runs
import ./slots
import ./table_block { RunKey }

// How many of a long read's next runs have their entries on the way from memory.
const runs_ahead = 8

// Reads a range that's inside one block, or returns none if it's a hole.
pub inline fn in_block(
  edit disk: Disk,
  layout: Layout,
  file: u32,
  offset: Int,
  size: Size,
) -> Fetched? {
  proved require fits(disk, layout)

  piece = layout.piece_at(offset, size)
  found = try slots.find(edit disk, layout, RunKey { file, run: piece.run })
  block = layout.block_at(piece.at)
  if not runs.is_written(found.entry.written, block) { return none }
  disk.read(layout.run_start(found.slot) + block).part(layout.place_in_block(piece.at), size)
}

// Passes the bytes of any range to `put`, in order.
pub inline fn stream(
  edit disk: Disk,
  layout: Layout,
  file: u32,
  offset: Int,
  size: Size,
  put: fn([u8]),
) {
  proved require fits(disk, layout)

  if size == 0 { return }
  last_run = layout.run_at(offset + size - 1)
  var queue = ReadQueue(), prefetched = layout.run_at(offset), done = 0
  while done < size {
    invariant if offset % layout.run_size + size <= layout.run_size {
      done == 0 and disk.transfers.reads == old disk.transfers.reads
        or done == size and disk.transfers.reads <= old disk.transfers.reads + 3
    }

    piece = layout.piece_at(offset + done, size - done)
    while prefetched < min(piece.run + runs_ahead, last_run) {
      prefetched += 1
      slots.prefetch(disk, layout, RunKey { file, run: prefetched })
    }

    found = slots.find(edit disk, layout, RunKey { file, run: piece.run })
    stored = runs.start_read(edit disk, layout, found, piece.at, piece.size)
    var at: Size = piece.at
    while at < piece.at + piece.size {
      part = stored.part_at(layout, at, piece.at + piece.size - at)
      queue.push(disk, part, put)
      at += part.size()
    }

    done += piece.size
  }

  queue.drain(disk, put)
}
