// Says where a file's bytes are, from the entries on its chain and with none of its data.
import ./block_masks
import ./contents { fits, table_of }
import ./disk { Disk }
import ./files { File }
import ./layout { Layout, RunOffset, RunSize }
import ./table { Table }
import ./table_block { RunKey }

part proofs/outline

// Some consecutive bytes of a file.
pub data Range { offset: Int, size: Size }

pub fn Range.end(self) -> Int { @offset + @size }

// The blocks that have been written in the run that starts at an offset.
data Mask { start: Int, written: u32 }

spec fn Mask.has(self, at: Int, layout: Layout) -> Bool {
  opaque

  claim if result { @start <= at < @start + layout.run_size }

  @start <= at < @start + layout.run_size
    and has_bit32(@written, (at - @start) / layout.options.block_size)
}

// A file's masks, in the order of their runs. One run can have sixteen ranges, so those are worked
// out one at a time, and aren't kept.
pub type Outline {
  pub readonly layout: Layout,
  pub readonly file: u32,
  pub readonly size: Int,
  masks: List<Mask>,
}
  claim @size >= 0 and every j in 0..@masks.size {
    every i in 0..j { @masks[i].start + @layout.run_size <= @masks[j].start }
  }

// For each of the file's bytes, whether it's in a written block.
pub spec fn Outline.written(self) -> [Bool] {
  opaque

  claim result.size == @size
  claim every at in 0..@size {
    result[at] == any mask in @masks { mask.has(at, @layout) }
  }

  range_list(0, @size).map(at => @masks.any(mask => mask.has(at, @layout)))
}

// Whether some ranges rise, don't touch, and have just the written bytes that are below `end`.
pub spec fn are_ranges_of(ranges: [Range], written: [Bool], end: Int) -> Bool {
  (every range in ranges { 0 <= range.offset < range.offset + range.size <= end })
    and (every i in 1..ranges.size { ranges[i - 1].offset + ranges[i - 1].size < ranges[i].offset })
    and end <= written.size
    and every at in 0..end {
      written[at] == any range in ranges { range.offset <= at < range.offset + range.size }
    }
}

// Whether a run of some size would have a written byte.
pub spec fn touches(written: [Bool], run_size: RunSize, run: Int) -> Bool {
  opaque

  any at in 0..written.size { written[at] and at / run_size == run }
}

// How many runs would, in all or below `end`.
pub spec fn count_touched(written: [Bool], run_size: RunSize) -> Int {
  count_touched_below(written, run_size, written.size.ceil_div(run_size))
}

pub spec fn count_touched_below(written: [Bool], run_size: RunSize, end: Int) -> Int {
  decreases max(end, 0)
  claim result >= 0

  if end <= 0 { return 0 }
  count_touched_below(written, run_size, end - 1) + Int(touches(written, run_size, end - 1))
}

// Whether the runs from `first` to `end` are touched, and none before them is, starting at `from`.
pub spec fn is_next_stretch(
  written: [Bool],
  run_size: RunSize,
  from: Int,
  first: Int,
  end: Int,
) -> Bool {
  0 <= from <= first < end
    and every run in from..end { touches(written, run_size, run) == (run >= first) }
}

pub spec fn touches_none_from(written: [Bool], run_size: RunSize, from: Int) -> Bool {
  every at in 0..written.size { not written[at] or at / run_size < from }
}

pub fn Outline.of(edit disk: Disk, layout: Layout, file: File) -> Outline {
  require file.size >= 0
  spec whole = table_of(old disk, layout)
  proved require fits(disk, layout) and file.is_chained(whole)
  claim result.layout == layout and result.file == file.number and result.size == file.size
  claim result.written() == whole.written_bytes(file.number, file.size)
  claim disk.image() == (old disk).image() and disk.transfers.writes == old disk.transfers.writes
  claim disk.transfers.reads <= old disk.transfers.reads + 2 * file.runs

  var masks = List<Mask>(), link = file.newest_run
  masks.reserve_exact(file.runs)
  while link is some(run) {
    invariant masks.size <= file.runs and link == file.chain.get(file.runs - 1 - masks.size)

    // The masks so far are those of the chain's newest runs.
    invariant every i, mask in masks {
      is_mask_of(mask, file.key(file.chain[file.runs - 1 - i]), whole)
    }

    found = file.find_run(edit disk, layout, run)
    masks.push(Mask { start: Int(run) * layout.run_size, written: found.entry.written })
    link = found.entry.older
  }

  proof masks_are_apart(masks, file, whole)
  proof masks_have_the_bytes(masks, file, whole)
  masks.sort_by(mask => mask.start)
  Outline { layout, file: file.number, size: file.size, masks }
}

// The file's written ranges, in rising order.
pub fn Outline.ranges(self) -> List<Range> {
  claim are_ranges_of(result, @written(), @size)

  var ranges = List<Range>(), at = 0
  while @range_from(at) is some(range) {
    invariant 0 <= at <= @size and are_ranges_of(ranges, @written(), at)
    invariant ranges.is_empty() or at == @size or not @written()[at]

    ranges.push(range)
    at = range.end()
  }

  ranges
}

// How many runs the file's written bytes would be in, on a volume with another layout.
pub fn Outline.count_runs(self, target: Layout) -> Int {
  claim result == count_touched(@written(), target.run_size)

  var count = 0, next: u64 = 0
  while @runs_from(next, target) is some((first, end)) {
    // A run that two ranges share is counted once, since the next search starts past it.
    invariant count == count_touched_below(@written(), target.run_size, next)

    proof counting_a_stretch(@written(), target.run_size, next, first, end)
    count += Int(end - first)
    next = end
  }

  proof counting_the_rest(@written(), target.run_size, next)
  count
}

// The next runs of another layout that have written bytes, starting at run `from`. They're
// consecutive, from the first up to but not including the end.
pub fn Outline.runs_from(self, from: u64, target: Layout) -> (u64, u64)? {
  claim if result is some((first, end)) {
    is_next_stretch(@written(), target.run_size, from, first, end)
  } else {
    touches_none_from(@written(), target.run_size, from)
  }

  offset = try Int(from).checked_mul(target.run_size)
  range = try @range_from(offset)
  proof range_is_a_stretch(
    @written(),
    target.run_size,
    from,
    range.offset,
    range.offset + range.size,
  )
  (target.run_at(range.offset), target.run_at(range.end() - 1) + 1)
}

// The first written bytes at an offset or after it, up to the next hole or the file's size.
pub fn Outline.range_from(self, from: Int) -> Range? {
  require from >= 0
  claim if result is some(range) {
    from <= range.offset < range.offset + range.size <= @size
      and (every at in range.offset..range.offset + range.size { @written()[at] })
      and (range.offset + range.size == @size or not @written()[range.offset + range.size])
  }

  claim every at in from..(result?.offset else @size) { not @written()[at] }

  if from >= @size { return none }
  start = @skip(from, is_written: false)
  if start == @size { return none }
  Range { offset: start, size: @skip(start, is_written: true) - start }
}

// Where the bytes from an offset on stop being all written, or all unwritten. That's at the file's
// size, if not before.
fn Outline.skip(self, from: Int, is_written: Bool) -> Int {
  require 0 <= from < @size
  claim from <= result <= @size and every at in from..result { @written()[at] == is_written }
  claim result == @size or @written()[result] != is_written

  var at = from
  for i in @masks.partition_point(mask => mask.start <= from - @layout.run_size)..@masks.size {
    // The bytes so far are all alike, and the masks so far end before the next of them.
    invariant from <= at < @size and every other in from..at { @written()[other] == is_written }
    invariant every j in 0..i { @masks[j].start + @layout.run_size <= at }

    Mask { start, written } = @masks[i]
    if at < start {
      if is_written { return at }
      at = start
    }

    // Sizes are compared, and not ends, since the last run may end past the largest Int.
    end = skip_in_run(@layout, written, at - start, is_written)
    proof run_has_its_own_mask(self, i)
    if end >= @size - start { return @size }
    at = start + end
    if end < @layout.run_size { return at }
  }

  if is_written { at } else { @size }
}

// Does the same within one run, from its byte `from`.
fn skip_in_run(layout: Layout, written: u32, from: RunOffset, is_written: Bool) -> Size {
  require from < layout.run_size
  spec block_size = layout.options.block_size
  claim from <= result <= layout.run_size
  claim every at in from..result { has_bit32(written, at / block_size) == is_written }
  claim result == layout.run_size or has_bit32(written, result / block_size) != is_written

  block = layout.block_at(from)
  if block_masks.is_written(written, block) != is_written { return from }
  min(block_masks.end_of_stretch(written, block), layout.options.run_blocks)
    * layout.options.block_size
}
