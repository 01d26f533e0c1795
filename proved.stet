// Laws about several calls, in a player's terms. They use only the calls that a program can make,
// so they don't depend on how the other claims describe a file. Nothing imports this file.
import ./hashfs { Options, Problem, Volume }

pub data FileRange { file: Int, offset: Int, size: Size }

pub type Call =
  | create(Int)
  | delete(Int)
  | read(FileRange)
  | write(Int, Int, List<u8>)
  | clear(Int, Int, Int)

// Whether a call would leave a range alone, even if it succeeded.
spec fn spares(call: Call, range: FileRange) -> Bool {
  match call {
    :create(_) | :read(_) => true
    :delete(file) => file != range.file
    :write(file, offset, bytes) => file != range.file
      or offset + bytes.size <= range.offset
      or range.offset + range.size <= offset
    :clear(file, offset, size) =>
      file != range.file or offset + size <= range.offset or range.offset + range.size <= offset
  }
}

// Whether a call would write to a range, if it succeeded.
spec fn writes_to(call: Call, range: FileRange) -> Bool {
  call is :write(_, _, _) and not spares(call, range)
}

// Whether a range has only zeros, if its file exists.
spec fn is_blank(volume: Volume, range: FileRange) -> Bool {
  volume.info(range.file) is none or every at in range.offset..range.offset + range.size {
    volume.byte_at(u32.wrap(range.file), at) == 0
  }
}

// Whether a file, if it exists, has only zeros past its size. A damaged image's may not.
spec fn ends_in_zeros(volume: Volume, file: Int) -> Bool {
  size = volume.info(file)?.size else return true
  every at: Int { at < size or volume.byte_at(u32.wrap(file), at) == 0 }
}

fn make(edit volume: Volume, call: Call, range: ProofOnly<FileRange>) {
  claim if spares(call, range) and (old volume).has_range(range.file, range.offset, range.size) {
    volume.has_range(range.file, range.offset, range.size)
      and volume.bytes_at(range.file, range.offset, range.size)
        == (old volume).bytes_at(range.file, range.offset, range.size)
  }

  claim if ends_in_zeros(old volume, range.file) { ends_in_zeros(volume, range.file) }
  claim if is_blank(old volume, range) and not writes_to(call, range) { is_blank(volume, range) }

  match call {
    :create(file) => volume.create(file) catch _ {}
    :delete(file) => volume.delete(file) catch _ {}
    :read(other) => _ = volume.read(other.file, other.offset, other.size) catch _ { return }
    :write(file, offset, bytes) => volume.write(file, offset, bytes) catch _ {}
    :clear(file, offset, size) => volume.clear(file, offset, size) catch _ {}
  }
}

// What I wrote is still there after any number of calls about other bytes, which may fail or move
// it.
pub fn written_bytes_stay(
  edit volume: Volume,
  file: Int,
  offset: Int,
  bytes: [u8],
  later: [Call],
) -> Bool {
  claim if every call in later { spares(call, FileRange { file, offset, size: bytes.size }) } {
    result
  }

  volume.write(file, offset, bytes) catch _ { return true }
  range = FileRange { file, offset, size: bytes.size }
  for done, call in later {
    invariant if every earlier in later[..done] { spares(earlier, range) } {
      volume.has_range(file, offset, bytes.size)
        and volume.bytes_at(file, offset, bytes.size) == bytes
    }

    make(edit volume, call, proof_only(range))
  }

  (volume.read(file, offset, bytes.size) catch _ { return false }) == bytes
}

// Any part of what I cleared reads as zeros after any number of calls, until one writes to that
// part.
pub fn cleared_bytes_stay_zeros(
  edit volume: Volume,
  offset: Int,
  size: Int,
  later: [Call],
  seen: FileRange,
) -> Bool {
  claim if offset <= seen.offset
      and seen.offset + seen.size <= offset + size
      and every call in later { not writes_to(call, seen) } {
    result
  }

  volume.clear(seen.file, offset, size) catch _ { return true }
  spec was_blank = is_blank(volume, seen)
  for done, call in later {
    invariant if was_blank and every earlier in later[..done] { not writes_to(earlier, seen) } {
      is_blank(volume, seen)
    }

    make(edit volume, call, proof_only(seen))
  }

  (volume.read(seen.file, seen.offset, seen.size) catch _ { return true }).all(byte => byte == 0)
}

// I can clear whatever I can read, however full the volume is, and it never costs me room.
pub fn clearing_needs_no_room(edit volume: Volume, seen: FileRange) -> Bool {
  claim result

  free_runs = volume.free_runs
  _ = volume.read(seen.file, seen.offset, seen.size) catch _ { return true }
  volume.clear(seen.file, seen.offset, seen.size) catch _ { return false }
  volume.free_runs >= free_runs
}

// No read of any file can tell that a write was tried and failed.
pub fn failed_write_leaves_no_trace(
  edit volume: Volume,
  file: Int,
  offset: Int,
  bytes: [u8],
  seen: FileRange,
) -> Bool {
  claim result

  before = volume.read(seen.file, seen.offset, seen.size) catch _ { return true }
  volume.write(file, offset, bytes) catch _ {
    return (volume.read(seen.file, seen.offset, seen.size) catch _ { return false }) == before
  }

  true
}

// A new file never shows an older one's bytes, even right beside the first that are written to it.
pub fn new_file_shows_no_old_bytes(
  edit volume: Volume,
  offset: Int,
  bytes: [u8],
  seen: FileRange,
) -> Bool {
  claim if seen.offset + seen.size <= offset or offset + bytes.size <= seen.offset { result }

  volume.delete(seen.file) catch _ {}
  volume.create(seen.file) catch _ { return true }
  volume.write(seen.file, offset, bytes) catch _ {}
  (volume.read(seen.file, seen.offset, seen.size) catch _ { return true }).all(byte => byte == 0)
}

// Whatever I've done since I made a file, no read can tell it from its copy, even past its size.
pub fn world_survives_a_move(
  edit volume: Volume,
  played: [Call],
  options: Options,
  seen: FileRange,
) -> Bool {
  claim result

  volume.create(seen.file) catch _ { return true }
  for call in played {
    invariant ends_in_zeros(volume, seen.file)

    make(edit volume, call, proof_only(seen))
  }

  before = volume.read(seen.file, seen.offset, seen.size) catch _ { return true }
  var moved = volume.copy_volume(options) catch _ { return true }
  (moved.read(seen.file, seen.offset, seen.size) catch _ { return false }) == before
}

// No read of either volume can tell that a copy was tried and failed, and no room is lost.
pub fn failed_copy_leaves_no_trace(
  edit source: Volume,
  file: Int,
  edit target: Volume,
  new_file: Int,
  seen: FileRange,
) -> Bool {
  claim result

  before = (look(edit source, seen), look(edit target, seen), source.free_runs, target.free_runs)
  source.copy_file(file, edit target, new_file) catch _ {
    return before
      == (look(edit source, seen), look(edit target, seen), source.free_runs, target.free_runs)
  }

  true
}

fn look(edit volume: Volume, seen: FileRange) -> List<u8>? {
  volume.read(seen.file, seen.offset, seen.size) catch _ { return none }
}
