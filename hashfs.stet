// A file system for enormous, mostly empty files, on a simulated disk. It has no block maps: a hash
// of the file and the offset leads to one of two table blocks, and the slot that's found there
// stands for a short run of data blocks.

pub module

import ./core/clearing
import ./core/contents { table_of }
import ./core/copying
import ./core/disk { Disk }
import ./core/files { File }
import ./core/freeing
import ./core/header
import ./core/layout { Layout }
import ./core/memory
import ./core/mounting
import ./core/moves
import ./core/outline { Outline }
import ./core/reading
import ./core/records
import ./core/table
import ./core/table_block { RunKey }
import ./core/writing

// The spec functions that the claims below use, such as `byte_at` and `keeps_files`.
part terms

// No call gets at the disk's bytes without a counted transfer, but for the two that hand it over.
claim never uses Disk.image except [Volume.image]
claim never uses Disk.into_image except [Volume.unmount]

pub type Options = layout.Options
pub type Capacity = layout.Capacity
pub type BlockSize = layout.BlockSize
pub type RunBlocks = layout.RunBlocks
pub type FileLimit = layout.FileLimit
pub type Transfers = disk.Transfers
pub type Range = outline.Range
pub type BadImage = mounting.BadImage

// No List is larger. A negative size is a bad range, as it is for a clear.
pub type ReadSize = Int where it <= 1 << 56

pub type Problem = no_such_file | file_exists | bad_file_number | bad_range | no_room

Problem is Shown {
  fn text(self) -> Text {
    match self {
      :no_such_file => "there's no file with that number"
      :file_exists => "there's already a file with that number"
      :bad_file_number => "a file's number must be at least 0, and less than the option file_limit"
      :bad_range =>
        "a range of bytes must start at 0 or later, have a size of 0 or more, and end before 2^63"
      :no_room => "the volume is full, or the option max_moves allows too few moves to make room"
    }
  }
}

pub data DamagedSave {}

DamagedSave is Shown {
  fn text(self) -> Text {
    "the save has changed since it was made, or it isn't a checked save"
  }
}

pub data FileInfo {
  // The end of the furthest write, even if that has been cleared.
  size: Int,
  // The slots that the file holds.
  runs: Int,
  // The data blocks that have been written, in those slots' runs.
  blocks: Int,
}

pub type Volume {
  disk: Disk,
  layout: Layout,
  // A copy of each file's record, by its number.
  files: List<File?>,
  pub readonly free_runs: Int,
}
  claim contents.fits(@disk, @layout)
  claim @files.size == @layout.options.file_limit
  // Every run can be found, and is on the chain of the file that it belongs to.
  claim table_of(@disk, @layout).is_sound() and files.own_the_runs(@files, table_of(@disk, @layout))
  claim @free_runs == table_of(@disk, @layout).free_count()
  // So the limits that the claims name are those that the volume was made with.
  claim every pub method { @options() == (old self).options() }

// Makes an empty volume on a new disk.
pub fn Volume.format(options: Options) -> Volume {
  claim result.options() == options and result.free_runs == result.total_runs()
  claim every number: Int { result.info(number) is none }

  plan = Layout(options)
  var blank = Disk.blank(options.block_size, plan.block_count())
  spec zeros = blank.image()
  header.encode(options, edit blank.write(0))
  proof contents.records_changed(blank.image(), zeros, plan)
  proof contents.zeros_have_no_runs(zeros, plan)
  proof table.empty_table(table_of(blank, plan))
  Volume {
    disk: blank,
    layout: plan,
    files: List<File?>.filled(options.file_limit, none),
    free_runs: plan.slot_count(),
  }
}

// Opens a volume from any image, and checks only its table and its chains. So a damaged one may
// open, and give wrong bytes.
pub fn Volume.mount(take image: List<u8>) -> Volume fails BadImage {
  claim if succeeds { result.is_mounted_from(image) }

  options = header.decode(image) else fail :bad_header
  plan = Layout(options)
  if image.size != plan.block_count() * options.block_size { fail :wrong_size }
  var loaded = Disk.of_image(options.block_size, image)
  (found, free_runs) = mounting.load_files(edit loaded, plan)
  Volume { disk: loaded, layout: plan, files: found, free_runs }
}

// Opens a volume from the bytes that `save_checked` lent, and refuses them if any have changed.
pub fn Volume.mount_checked(take image: List<u8>) -> Volume fails DamagedSave | BadImage {
  claim (fails DamagedSave(_)) == not header.has_right_checksum(image)
  claim if succeeds { result.is_mounted_from(image) }

  if not header.has_right_checksum(image) { fail DamagedSave {} }
  Volume.mount(image)
}

// Lends the whole disk, which is up to date after every call. It's an unchecked save.
pub fn Volume.image(self) -> [u8] { @disk.image() }

// Writes a checksum of the whole disk into its header, and then lends the disk to `save`, once.
pub fn Volume.save_checked<E>(edit self, save: fn([u8]) fails E) fails E {
  claim header.has_right_checksum(@image())
  claim @keeps_files(old self, none) and @free_runs == old @free_runs

  checksum = header.checksum_of(@image())
  header.store_checksum(checksum, edit @disk.write(0))
  proof contents.records_changed(@disk.image(), (old self).image(), @layout)

  // This keeps the search short, in each program that proves it again for its own `save`.
  proof header.checksum_is_stored(@image(), (old self).image())
  save(@image())
}

// Closes the volume and gives up its disk, which `mount` can then open with no copy of it made.
pub fn Volume.unmount(take self) -> List<u8> { @disk.into_image() }

pub fn Volume.options(self) -> Options { @layout.options }

// How many runs the volume can hold, among all of its files.
pub fn Volume.total_runs(self) -> Int { @layout.slot_count() }

// How many transfers the disk has made.
pub fn Volume.transfers(self) -> Transfers { @disk.transfers }

// Makes an empty file with a number of the caller's choice.
pub fn Volume.create(edit self, number: Int) fails Problem {
  // A new file reads as zeros, whatever had its number before.
  claim succeeds == (0 <= number < @options().file_limit and (old self).info(number) is none)
  claim if succeeds {
    @info(number) == FileInfo { size: 0, runs: 0, blocks: 0 } and @is_all_zeros(u32(number))
  }

  claim @keeps_files(old self, if succeeds { number } else { none })
    and @free_runs == old @free_runs

  file = @new_file(number)
  records.save(edit @disk, @layout, file)
  proof files.new_file_is_chained(file, table_of(@disk, @layout))
  @files[number] = file
}

// Removes a file and frees its runs, which are found by its chain and not by a scan of the table.
pub fn Volume.delete(edit self, number: Int) fails Problem {
  claim @keeps_files(old self, number) and @info(number) is none
  claim succeeds == ((old self).info(number) is not none)

  // All of its room is freed, at a cost that only its own runs decide.
  spec held = (old self).info(number)?.runs else 0
  claim @free_runs == old @free_runs + held
  claim @transfers().reads <= (old self).transfers().reads + 2 * held
  claim @transfers().writes <= (old self).transfers().writes + held + 1

  var file = @file(number) else fail :no_such_file
  @free_runs += file.runs
  freeing.delete_file(edit @disk, @layout, edit file)
  proof files.one_file_changed(
    @files,
    number,
    none,
    table_of(@disk, @layout),
    old table_of(@disk, @layout),
  )
  @files[number] = none
}

// The numbers of the files that exist, in order.
pub fn Volume.list(self) -> List<Int> {
  claim every number: Int { result.has(number) == (@info(number) is not none) }
  claim every j in 0..result.size {
    every i in 0..j { result[i] < result[j] }
  }

  @files.filter_map(file => Int((try file).number))
}

// Describes a file, or returns none if there's no such file.
pub fn Volume.info(self, number: Int) -> FileInfo? {
  file = try @file(number)
  FileInfo { size: file.size, runs: file.runs, blocks: file.blocks }
}

// Returns `size` bytes of a file. Whatever hasn't been written is zeros, even past the file's size.
pub simd fn Volume.read(edit self, number: Int, offset: Int, size: ReadSize) -> List<u8>
    fails Problem {
  claim if @info(number) is none {
    fails :no_such_file
  } else if @has_range(number, offset, size) {
    succeeds
  } else {
    fails :bad_range
  }

  claim if succeeds { result == @bytes_at(number, offset, size) }
  claim @keeps_files(old self, none)

  // A read within one run takes three transfers at most, and no read changes the disk.
  claim if offset % @layout.run_size + size <= @layout.run_size {
    @transfers().reads <= (old self).transfers().reads + 3
  }

  claim @image() == (old self).image() and @transfers().writes == (old self).transfers().writes

  file = @file_for_range(number, offset, size)
  if not @layout.is_in_one_block(offset, size) { return @read_blocks(file.number, offset, size) }
  fetched = reading.in_block(edit @disk, @layout, file.number, offset, size)
    else return List.filled(size, u8(0))
  bytes = @disk.bytes_of(fetched)

  // The bytes are then on their way while the list is being allocated.
  memory.prefetch_start(bytes)
  copy bytes
}

simd fn Volume.read_blocks(edit self, file: u32, offset: Int, size: Size) -> List<u8> {
  proved require 0 <= offset <= Int.max_value() - size
  spec wanted = (old table_of(@disk, @layout)).bytes_at(file, offset, size)
  claim result == wanted
  claim if offset % @layout.run_size + size <= @layout.run_size {
    @transfers().reads <= (old self).transfers().reads + 3
  }

  var out = List<u8>()
  out.reserve_exact(size)
  reading.stream(edit @disk, @layout, file, offset, size, (at, bytes) => {
    invariant 0 <= at <= size and out == wanted[..at]

    out.extend(bytes)
  })

  out
}

// Does the same as `read`, but fills the caller's buffer.
pub simd fn Volume.read_into(edit self, number: Int, offset: Int, edit out: [u8]) fails Problem {
  claim succeeds == @has_range(number, offset, out.size)
  claim if succeeds { out == @bytes_at(number, offset, out.size) }
  claim @keeps_files(old self, none)

  // A read within one run takes three transfers at most, and no read changes the disk.
  claim if offset % @layout.run_size + out.size <= @layout.run_size {
    @transfers().reads <= (old self).transfers().reads + 3
  }

  claim @image() == (old self).image() and @transfers().writes == (old self).transfers().writes

  file = @file_for_range(number, offset, out.size)
  if not @layout.is_in_one_block(offset, out.size) {
    @read_blocks_into(file.number, offset, edit out)
  } else if reading.in_block(edit @disk, @layout, file.number, offset, out.size) is some(fetched) {
    memory.copy_bytes(edit out, @disk.bytes_of(fetched))
  } else {
    out.fill(0)
  }
}

simd fn Volume.read_blocks_into(edit self, file: u32, offset: Int, edit out: [u8]) {
  proved require 0 <= offset <= Int.max_value() - out.size
  spec wanted = (old table_of(@disk, @layout)).bytes_at(file, offset, old out.size)
  claim out == wanted
  claim if offset % @layout.run_size + out.size <= @layout.run_size {
    @transfers().reads <= (old self).transfers().reads + 3
  }

  reading.stream(edit @disk, @layout, file, offset, out.size, (at, bytes) => {
    invariant 0 <= at <= out.size and out[..at] == wanted[..at]

    memory.copy_bytes(edit out[at..][..bytes.size], bytes)
  })
}

// Stores all of the bytes in a file, or fails and leaves every file as it was.
pub simd fn Volume.write(edit self, number: Int, offset: Int, bytes: [u8]) fails Problem {
  // A write that fails leaves every file as it was, and uses up no room.
  claim if fails {
    @keeps_files(old self, none) and @free_runs == old @free_runs
  }

  claim if fails {
    writing.store_in_slot never called and records.save never called
  }

  claim if fails { identical(@files, old @files) }

  // One that's too big for the free room moves nothing, and costs only a lookup of each run.
  spec spanned =
    (offset + bytes.size - 1) / old @layout.run_size - offset / old @layout.run_size + 1
  claim if (old self).new_runs(number, offset, bytes.size) > old @free_runs {
    fails
      and @image() == (old self).image()
      and @transfers().reads <= (old self).transfers().reads + 2 * spanned
  }

  // One that succeeds changes just its own range of its own file.
  claim @keeps_files(old self, number)
  claim if succeeds {
    every at: Int {
      @byte_at(u32(number), at)
        == if offset <= at < offset + bytes.size {
          bytes[at - offset]
        } else {
          (old self).byte_at(u32(number), at)
        }
    }
  }

  claim if succeeds {
    (old self).info(number) is some(was)
      and @info(number) is some(now)
      and now.size == (if bytes.is_empty() { was.size } else { max(was.size, offset + bytes.size) })
      and now.runs - was.runs == old @free_runs - @free_runs
  }

  // Only the runs that it stores bytes in take up more room.
  claim every key: RunKey {
    @has_run(key)
      == ((old self).has_run(key)
        or succeeds
          and key.file == number
          and not bytes.is_empty()
          and offset / @layout.run_size <= key.run <= (offset + bytes.size - 1) / @layout.run_size)
  }

  claim if succeeds { (old self).has_range(number, offset, bytes.size) }
  claim if (old self).must_accept(number, offset, bytes.size) { succeeds }

  before = @file_for_range(number, offset, bytes.size)
  if bytes.is_empty() { return }

  end = offset + bytes.size
  var file = copy before
  (first_run, last_run) = (@layout.run_at(offset), @layout.run_at(end - 1))
  spec was = table_of(@disk, @layout)
  first = writing.reserve(edit @disk, @layout, edit file, first_run, last_run, @free_runs) else {
    proof files.all_chains_are_kept(@files, number, table_of(@disk, @layout), was)
    proof writing.blanks_change_no_byte(table_of(@disk, @layout), was, file.number, 0, 0)
    fail :no_room
  }

  spec reserved = table_of(@disk, @layout)
  proof writing.blanks_change_no_byte(reserved, was, file.number, first_run, last_run)
  file.blocks += writing.store(edit @disk, @layout, first, offset, bytes)
  file.size = max(file.size, end)
  if file.size != before.size or file.runs != before.runs {
    records.save(edit @disk, @layout, file)
  }

  proof files.chain_is_kept(file, table_of(@disk, @layout), reserved)
  proof files.one_file_changed(@files, number, file, table_of(@disk, @layout), was)
  @free_runs -= file.runs - before.runs
  @files[number] = file
}

// Makes a range of a file read as zeros, and leaves its size as it was. Each block that it touches
// and leaves with only zeros becomes a hole, and a run that's then all holes is freed.
pub fn Volume.clear(edit self, number: Int, offset: Int, size: Int) fails Problem {
  // It fails only as a read does, however full the volume is.
  claim if (old self).info(number) is none {
    fails :no_such_file
  } else if (old self).has_range(number, offset, size) {
    succeeds
  } else {
    fails :bad_range
  }

  claim if fails or size == 0 {
    @is_unchanged(old self) and @transfers() == (old self).transfers()
  }

  // It changes just its own range of its own file.
  claim @keeps_files(old self, number)
  claim if succeeds {
    every at: Int {
      @byte_at(u32(number), at)
        == if offset <= at < offset + size { 0 } else { (old self).byte_at(u32(number), at) }
    }
  }

  // It never takes room, and the runs that the file loses are free.
  claim @free_runs >= old @free_runs
  claim if succeeds {
    (old self).info(number) is some(was)
      and @info(number) is some(now)
      and now.size == was.size
      and was.runs - now.runs == @free_runs - old @free_runs
  }

  // Just the blocks that it touches and leaves with only zeros become holes.
  spec block_size = old @layout.options.block_size
  claim if succeeds and size > 0 {
    every at: Int {
      @is_written(u32(number), at)
        == ((old self).is_written(u32(number), at)
          and not (offset / block_size <= at / block_size <= (offset + size - 1) / block_size
            and @is_in_zero_block(u32(number), at)))
    }
  }

  // Just the runs that it touches and leaves with no written block are freed.
  spec run_size = old @layout.run_size
  claim if succeeds and size > 0 {
    every key: RunKey {
      @has_run(key)
        == ((old self).has_run(key)
          and (key.file != number
            or not (offset / run_size <= key.run <= (offset + size - 1) / run_size)
            or @uses_run(key)))
    }
  }

  // Its transfers keep to the three rows of the README's table, which are in the same order.
  spec touched = max((offset + size - 1) / run_size - offset / run_size + 1, 0)
  spec held = (old self).info(number)?.runs else 0
  claim if touched == 1 and @runs_freed(old self) == 0 {
    @disk.took_at_most(old @disk, reads: 4, writes: 3)
  }

  claim if touched == 1 and @runs_freed(old self) == 1 {
    @disk.took_at_most(old @disk, reads: 12, writes: 7)
  }

  claim @disk.took_at_most(
    old @disk,
    reads: min(8 * touched, 2 * held) + 8,
    writes: 3 * @runs_freed(old self) + 7,
  )
  claim @runs_freed(old self) <= touched

  before = @file_for_range(number, offset, size)
  if size == 0 { return }

  var file = copy before
  spec was = table_of(@disk, @layout)
  clearing.clear(edit @disk, @layout, edit file, offset, offset + size)
  if file.newest_run != before.newest_run { records.save(edit @disk, @layout, file) }
  proof clearing.bytes_are_cleared(
    table_of(@disk, @layout),
    was,
    file.number,
    offset,
    offset + size,
  )
  proof clearing.holes_are_made(table_of(@disk, @layout), was, file.number, offset, offset + size)
  proof files.one_file_changed(@files, number, file, table_of(@disk, @layout), was)
  @free_runs += before.runs - file.runs
  @files[number] = file
}

// Where a file has been written, in whole blocks, but never past the file's size. The ranges rise,
// and no two touch.
pub fn Volume.written_ranges(edit self, number: Int) -> List<Range> fails Problem {
  spec written = (old self).written_bytes(number)
  claim if @info(number) is none { fails :no_such_file } else { succeeds }
  claim if succeeds { outline.are_ranges_of(result, written, written.size) }
  claim @has_only_listed(old self, number)

  @outline(number).ranges()
}

// How many runs a copy of a file would hold, in a volume with these options. Only their sizes of
// block and run matter.
pub fn Volume.runs_needed(edit self, number: Int, options: Options) -> Int fails Problem {
  claim if @info(number) is none { fails :no_such_file } else { succeeds }
  claim if succeeds { result == (old self).runs_in_copy(number, options) }
  claim @has_only_listed(old self, number)

  @outline(number).count_runs(Layout(options))
}

// Copies a file into another volume, whose options may all differ, as a new file there. Holes stay
// holes. If it fails, there's no new file, and every other is as it was.
pub fn Volume.copy_file(edit self, number: Int, edit target: Volume, new_number: Int)
    fails Problem {
  spec was = old target
  spec needed = (old self).runs_in_copy(number, was.options())
  claim if @info(number) is none {
    fails :no_such_file
  } else if not (0 <= new_number < was.options().file_limit) {
    fails :bad_file_number
  } else if was.info(new_number) is not none {
    fails :file_exists
  } else {
    succeeds or fails :no_room
  }

  claim @is_unchanged(old self) and target.options() == was.options()

  // A copy that fails leaves every file as it was, and uses up no room. One that's too big for the
  // free room moves nothing either.
  claim if fails {
    target.keeps_files(was, none) and target.free_runs == was.free_runs
  }

  claim if needed > was.free_runs { fails and target.is_unchanged(was) }

  // One that succeeds changes no other file, and takes just the runs that `runs_needed` counts.
  claim target.keeps_files(was, new_number)
  claim if succeeds {
    target.has_copy(new_number, old self, number) and target.free_runs == was.free_runs - needed
  }

  source = @file(number) else fail :no_such_file
  var file = target.new_file(new_number)
  original = Outline.of(edit @disk, @layout, source)
  prove source.number == u32.wrap(number) and original.written() == (old self).written_bytes(number)
  spec before = table_of(target.disk, target.layout)
  has_room = copying.copy_file(
    edit target.disk,
    target.layout,
    edit file,
    target.free_runs,
    original,
    edit @disk,
  )
  spec after = table_of(target.disk, target.layout)
  if not has_room {
    proof files.all_chains_are_kept(target.files, new_number, after, before)
    fail :no_room
  }

  records.save(edit target.disk, target.layout, file)
  proof files.one_file_changed(target.files, new_number, file, after, before)
  target.free_runs -= file.runs
  target.files[new_number] = file
}

// Returns a new volume with these options, and a copy of every file under its own number. It can be
// larger, to go on when this one is full, or smaller, to be saved.
pub fn Volume.copy_volume(edit self, options: Options) -> Volume fails Problem {
  claim if (old self).has_file_from(options.file_limit) {
    fails :bad_file_number
  } else {
    succeeds or fails :no_room
  }

  claim @is_unchanged(old self)
  claim if succeeds {
    result.options() == options and every number: Int {
      if @info(number) is none {
        result.info(number) is none
      } else {
        result.has_copy(number, old self, number)
      }
    }
  }

  numbers = @list()
  if numbers.any(number => number >= options.file_limit) { fail :bad_file_number }

  // Files that can't all fit are refused before a disk is made, and filled in vain.
  var needed = 0
  for number in numbers { needed += @runs_needed(number, options) }
  if needed > Layout(options).slot_count() { fail :no_room }

  var target = Volume.format(options)
  for done, number in numbers {
    invariant every other: Int { numbers[..done].has(other) or target.info(other) is none }
    invariant every i in 0..done { target.has_copy(numbers[i], old self, numbers[i]) }

    @copy_file(number, edit target, number)
  }

  target
}

fn Volume.outline(edit self, number: Int) -> Outline fails Problem {
  claim if @info(number) is none { fails :no_such_file } else { succeeds }
  claim if succeeds { result.written() == (old self).written_bytes(number) }
  claim @has_only_listed(old self, number)

  file = @file(number) else fail :no_such_file
  Outline.of(edit @disk, @layout, file)
}

fn Volume.file(self, number: Int) -> File? { try @files.get(number) }

// Returns an empty file that the volume doesn't have yet, if its number can be used.
fn Volume.new_file(self, number: Int) -> File fails Problem {
  if not (0 <= number < @files.size) { fail :bad_file_number }
  if @files[number] is not none { fail :file_exists }
  File { number: u32(number) }
}

// Returns the file that a call names, if both it and the range of bytes are valid.
fn Volume.file_for_range(self, number: Int, offset: Int, size: Int) -> File fails Problem {
  file = @file(number) else fail :no_such_file
  if not (size >= 0 and 0 <= offset <= Int.max_value() - size) { fail :bad_range }
  file
}
