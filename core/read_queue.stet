// Copies out the parts of a long read. They're scattered over the disk, where the processor can't
// guess what comes next. So they wait in a queue, and copying one part prefetches the next.
import ./copying { line_size, step_size }
import ./disk { Disk, Fetched }

// A longer part has to be split. This sets how far ahead of the copy the prefetching runs.
pub const max_part_size = 4096
const max_parts = 32
const zeros = [u8(0); max_part_size]

// Some bytes of the disk, or a number of zeros.
pub type Part = stored(Fetched) | hole(Size)

pub type ReadQueue { parts: [Part; max_parts] = [Part.hole(0); max_parts], count: Size = 0 }

pub inline fn Part.size(self) -> Size {
  match self {
    :stored(fetched) => fetched.size
    :hole(size) => size
  }
}

pub fn ReadQueue.new() -> ReadQueue { ReadQueue {} }

// Adds a part. If the queue is full, it's drained first.
pub inline fn ReadQueue.push(edit self, disk: Disk, part: Part, put: fn([u8])) {
  if @count == max_parts { @drain(disk, put) }
  if part is :stored(fetched) { disk.prefetch(fetched) }
  @parts[@count] = part
  @count += 1
}

// Passes all of the parts' bytes to `put`, in order and a few lines at a time.
pub inline fn ReadQueue.drain(edit self, disk: Disk, put: fn([u8])) {
  parts = @parts[..@count]
  var ahead = 0
  for index, part in parts {
    while ahead < parts.size and (ahead <= index or parts[ahead] is :hole(_)) { ahead += 1 }
    bytes = bytes_of(disk, part)
    next = if ahead < parts.size { bytes_of(disk, parts[ahead]) } else { zeros[..0] }
    var at: Size = 0
    while at + step_size <= bytes.size and at < next.size {
      for line in 0..step_size / line_size { next.prefetch(at + line * line_size) }
      put(bytes[at..][..step_size])
      at += step_size
    }

    if at < bytes.size { put(bytes[at..]) }
  }

  @count = 0
}

inline fn bytes_of(disk: Disk, part: Part) -> [u8] {
  match part {
    :stored(fetched) => disk.bytes_of(fetched)
    :hole(size) => zeros[..size]
  }
}
