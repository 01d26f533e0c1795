// Copies out the parts of a long read. They're scattered over the disk, where the processor can't
// guess what comes next. So they wait in a queue, and copying one part prefetches the next.
import ./disk { Disk, Fetched }
import ./memory { line_size, step_size }

// A longer part has to be split. This sets how far ahead of the copy the prefetching runs.
pub const max_part_size = 4096
const max_parts = 32
const zeros = [u8(0); max_part_size]

// Some bytes of the disk, or a number of zeros.
pub type Part = stored(Fetched) | hole(Size)

pub inline fn Part.size(self) -> Size {
  match self {
    :stored(fetched) => fetched.size
    :hole(size) => size
  }
}

// Whether this part has the bytes that are wanted at a position.
pub spec fn Part.is_at(self, at: Int, wanted: [u8], image: [u8]) -> Bool {
  opaque

  claim if result { 0 <= at <= wanted.size - @size() }

  0 <= at <= wanted.size - @size() and match self {
    :stored(fetched) => fetched.start + fetched.size <= image.size
      and image[fetched.start..][..fetched.size] == wanted[at..at + fetched.size]
    :hole(size) => every i in at..at + size { wanted[i] == 0 }
  }
}

pub type ReadQueue {
  parts: [Part; max_parts] = [Part.hole(0); max_parts],
  count: Size = 0,
  // How many bytes have been passed on.
  pub readonly sent: Size = 0,
  // Where each part starts among the read's bytes, and then where the last one ends.
  starts: ProofOnly<List<Int>> = proof_only([0]),
}

pub fn ReadQueue.new() -> ReadQueue { ReadQueue {} }

// Whether the parts that are waiting have the wanted bytes, from those that were sent up to `end`.
pub spec fn ReadQueue.reaches(self, end: Int, wanted: [u8], image: [u8]) -> Bool {
  @count <= max_parts
    and @starts.size == @count + 1
    and @starts[0] == @sent
    and @starts[@count] == end
    and every i in 0..@count {
      @parts[i].is_at(@starts[i], wanted, image) and @starts[i + 1] == @starts[i] + @parts[i].size()
    }
}

pub spec fn ReadQueue.end(self) -> Int { @starts.last() else 0 }

// Adds a part. If the queue is full, it's drained first. `wanted` is what the whole read should
// give.
pub inline fn ReadQueue.push(
  edit self,
  disk: Disk,
  part: Part,
  wanted: ProofOnly<List<u8>>,
  put: fn(Int, [u8]),
) {
  proved require wanted.size <= Int.max_value()
  proved require @reaches(@end(), wanted, disk.image()) and part.is_at(@end(), wanted, disk.image())
  claim @reaches((old self).end() + part.size(), wanted, disk.image())

  if @count == max_parts { @drain(disk, wanted, put) }
  if part is :stored(fetched) { disk.prefetch(fetched) }
  @parts[@count] = part
  @count += 1
  @starts = proof_only(@starts + [@end() + part.size()])
}

// Passes all of the parts' bytes to `put`, in order and a few lines at a time, with their position.
pub inline fn ReadQueue.drain(
  edit self,
  disk: Disk,
  wanted: ProofOnly<List<u8>>,
  put: fn(Int, [u8]),
) {
  proved require @reaches(@end(), wanted, disk.image())
  claim @sent == (old self).end() and @count == 0 and @reaches(@sent, wanted, disk.image())

  parts = @parts[..@count]
  var ahead = 0
  for index, part in parts {
    invariant @sent == @starts[index]

    while ahead < parts.size and (ahead <= index or parts[ahead] is :hole(_)) { ahead += 1 }
    bytes = bytes_of(disk, part)
    prove bytes == wanted[@sent..@sent + bytes.size]
    next = if ahead < parts.size { bytes_of(disk, parts[ahead]) } else { zeros[..0] }
    var at: Size = 0
    while at + step_size <= bytes.size and at < next.size {
      invariant at <= bytes.size and @sent == @starts[index] + at

      for line in 0..step_size / line_size { next.prefetch(at + line * line_size) }
      put(@sent, bytes[at..][..step_size])
      @sent += step_size
      at += step_size
    }

    if at < bytes.size {
      put(@sent, bytes[at..])
      @sent += bytes.size - at
    }
  }

  @count = 0
  @starts = proof_only([@sent])
}

inline fn bytes_of(disk: Disk, part: Part) -> [u8] {
  match part {
    :stored(fetched) => disk.bytes_of(fetched)
    :hole(size) => zeros[..size]
  }
}
