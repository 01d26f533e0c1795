// Copies out the parts of a long read. They're scattered over the disk, where the processor can't
// guess what comes next. So they wait in a queue, and copying one part prefetches the next.
import ./copying { line_size, step_size }

// A longer part has to be split. This sets how far ahead of the copy the prefetching runs.
pub const max_part_size = 4096
const max_parts = 32
const zeros = [u8(0); max_part_size]

pub type PartSize = Int where 0 <= it <= max_part_size

// Some bytes of a disk's image, or zeros if there's no start.
pub data Part { start: Size?, size: PartSize }

pub type ReadQueue {
  parts: [Part; max_parts] = [Part { start: none, size: 0 }; max_parts],
  count: Size = 0,
}

pub fn ReadQueue.new() -> ReadQueue { ReadQueue {} }

// Adds a part. If the queue is full, it's drained first.
pub inline fn ReadQueue.push(edit self, image: [u8], part: Part, put: fn([u8])) {
  if @count == max_parts { @drain(image, put) }
  if part.start is some(start) { image.prefetch(start) }
  @parts[@count] = part
  @count += 1
}

// Passes all of the parts' bytes to `put`, in order and a few lines at a time.
pub inline fn ReadQueue.drain(edit self, image: [u8], put: fn([u8])) {
  parts = @parts[..@count]
  var ahead = 0
  for index, part in parts {
    while ahead < parts.size and (ahead <= index or parts[ahead].start is none) { ahead += 1 }
    bytes = bytes_of(image, part)
    next = if ahead < parts.size { bytes_of(image, parts[ahead]) } else { image[..0] }
    var at: Size = 0
    while at + step_size <= bytes.size and at < next.size {
      for line in 0..step_size / line_size { next.prefetch(at + line * line_size) }
      put(bytes[at..][..step_size])
      at += step_size
    }

    if at < bytes.size { put(bytes[at..]) }
  }

  @count = 0
}

inline fn bytes_of(image: [u8], part: Part) -> [u8] {
  if part.start is some(start) { image[start..][..part.size] } else { zeros[..part.size] }
}
