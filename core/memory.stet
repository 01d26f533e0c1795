// Copies bytes to and from the disk, whose memory is seldom in the processor's cache.
//
// While a copy waits for memory, the processor can start on the caller's next call, but only if few
// instructions lie between. Inside a `simd fn`, this takes about half as many as `copy_from` does.

pub const line_size = 64
pub const step_size = 4 * line_size

// Past this, `copy_from` is faster, since it aligns its stores.
const max_inline_size = 4096

pub inline fn copy_bytes(edit to: [u8], from: [u8]) {
  require to.size == from.size
  claim to == from

  if not (line_size <= from.size <= max_inline_size) {
    to.copy_from(from)
    return
  }

  var at: Size = 0
  while at + step_size < from.size {
    for line in 0..4 { copy_line(edit to, from, at + line * line_size) }
    at += step_size
  }

  // The last lines may overlap, which saves a branch that can't be predicted.
  for line in 0..4 {
    copy_line(edit to, from, min(at + line * line_size, from.size - line_size))
  }
}

inline fn copy_line(edit to: [u8], from: [u8], at: Size) {
  to[at..][..line_size].copy_from(from[at..][..line_size])
}

// Starts to load the first few lines, after which the processor keeps ahead of a copy by itself.
pub inline fn prefetch_start(bytes: [u8]) {
  for line in 0..8 { bytes.prefetch(min(line * line_size, bytes.size - 1)) }
}
