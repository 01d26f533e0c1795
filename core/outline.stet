// Says where a file's bytes are, from the entries on its chain and with none of its data.
import ./contents { fits, table_of }
import ./disk { Disk }
import ./files { File }
import ./layout { Layout }
import ./runs
import ./slots
import ./table_block { RunKey }

// Some consecutive bytes of a file.
pub data Range { offset: Int, size: Size }

pub fn Range.end(self) -> Int { @offset + @size }

// The blocks that have been written in one of a file's runs.
data Mask { run: u64, written: u32 }

// A file's masks, in the order of their runs. One run can have sixteen ranges, so those are worked
// out one at a time, and aren't kept.
pub type Outline {
  pub readonly layout: Layout,
  pub readonly file: u32,
  pub readonly size: Int,
  masks: List<Mask>,
}

pub fn Outline.of(edit disk: Disk, layout: Layout, file: File) -> Outline {
  proved require fits(disk, layout) and file.is_chained(table_of(disk, layout))

  var masks = List<Mask>(), next = file.newest_run
  masks.reserve_exact(file.runs)
  while next is some(run) {
    found = slots.find(edit disk, layout, RunKey { file: file.number, run })
      else panic("a file's chain names a run that isn't in the table")
    masks.push(Mask { run, written: found.entry.written })
    next = found.entry.next
  }

  masks.sort_by(mask => mask.run)
  Outline { layout, file: file.number, size: file.size, masks }
}

// The file's written ranges, in rising order.
pub fn Outline.ranges(self) -> List<Range> {
  var ranges = List<Range>(), at = 0
  while @range_from(at) is some(range) {
    ranges.push(range)
    at = range.end()
  }

  ranges
}

// How many runs the file's written bytes would be in, on a volume with another layout.
pub fn Outline.count_runs(self, target: Layout) -> Int {
  var count = 0, next: u64 = 0
  while @runs_from(next, target) is some((first, end)) {
    count += Int(end - first)
    next = end
  }

  count
}

// The next runs of another layout that have written bytes, starting at run `from`. They're
// consecutive, from the first up to but not including the end.
pub fn Outline.runs_from(self, from: u64, target: Layout) -> (u64, u64)? {
  offset = try Int(from).checked_mul(target.run_size)
  range = try @range_from(offset)
  (target.run_at(range.offset), target.run_at(range.end() - 1) + 1)
}

// The first written bytes at an offset or after it, up to the next hole or the file's size.
pub fn Outline.range_from(self, from: Int) -> Range? {
  start = @skip(from, is_written: false)
  if start >= @size { return none }
  Range { offset: start, size: @skip(start, is_written: true) - start }
}

// Where the bytes from an offset on stop being all written, or all unwritten. That's at the file's
// size, if not before.
fn Outline.skip(self, from: Int, is_written: Bool) -> Int {
  first_run = @layout.run_at(from)
  var at = from
  for mask in @masks[@masks.partition_point(mask => mask.run < first_run)..] {
    start = Int(mask.run) * @layout.run_size
    if at < start {
      if is_written { return at }
      at = start
    }

    // Sizes are compared, and not ends, since the last run may end past the largest Int.
    block = @layout.block_at(at - start)
    if runs.is_written(mask.written, block) != is_written { return at }
    stretch = runs.end_of_stretch(mask.written, block) * @layout.options.block_size
    if min(stretch, @layout.run_size) >= @size - start { return @size }
    if stretch < @layout.run_size { return start + stretch }
    at = start + @layout.run_size
  }

  if is_written { at } else { @size }
}
