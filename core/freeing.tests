import ./layout { Options }
import ./table_block { back_link_limit }

const options = Options { capacity: 64 * 64, block_size: 256, run_blocks: 1, file_limit: 1 }

// A file that was given these runs, in this order.
fn with_runs(edit disk: Disk, layout: Layout, runs: [u64]) -> File {
  var file = File { number: 0 }
  for run in runs { expect file.add_run(edit disk, layout, run) is not none }
  file
}

// The runs that the links lead through, oldest first. The back links have to agree.
fn linked_runs(edit disk: Disk, layout: Layout, file: File) -> List<u64> {
  var runs = List<u64>(), link = file.newest_run
  while link is some(run) {
    found = slots.find(edit disk, layout, RunKey { file: 0, run }) else panic("a link is broken")
    if runs.first() is some(newer) { expect found.entry.newer == newer % (1 << 56) }
    runs.insert(0, run)
    link = found.entry.older
  }

  runs
}

test "any range of runs can be freed, wherever they are on the chain" {
  layout = Layout(options)
  var disk = Disk.blank(options.block_size, layout.block_count())
  runs: List<u64> = [3, 0, 7, 4, 5, 1, 8]
  var file = with_runs(edit disk, layout, runs)
  first = u64(each(0..10))
  end = first + u64(each(0..10))
  free_range(edit disk, layout, edit file, first, end)

  kept = runs.filter(run => not (first <= run < end))
  expect linked_runs(edit disk, layout, file) == kept and file.runs == kept.size
  for run in runs {
    expect (slots.find(edit disk, layout, RunKey { file: 0, run }) is not none) == kept.has(run)
  }
}

test "the chain isn't followed past the last run that could be freed" {
  layout = Layout(options)
  var disk = Disk.blank(options.block_size, layout.block_count())
  var file = with_runs(edit disk, layout, [0, 1, 2, 3, 4, 5, 6, 7, 20, 8, 21])
  before = disk.transfers
  if each(false, true) {
    free_range(edit disk, layout, edit file, 20, 22)
  } else {
    free_along_chain(edit disk, layout, edit file, 20, 22)
  }

  expect disk.transfers.reads - before.reads <= 2 * 3 and file.runs == 9
}

test "a short range's runs are looked up, and the chain isn't followed to them" {
  layout = Layout(Options { ..options, capacity: 64 * 256 })
  var disk = Disk.blank(options.block_size, layout.block_count())
  runs = List.filled_by(40, i => u64(i * 7 % 40))
  var file = with_runs(edit disk, layout, runs)
  (first, count, before) = (u64(each(0..42)), each(1, 3), disk.transfers)
  free_range(edit disk, layout, edit file, first, first + u64(count))
  expect disk.transfers.reads - before.reads <= 6 * count
  expect linked_runs(edit disk, layout, file)
    == runs.filter(run => not (first <= run < first + u64(count)))
}

test "a back link leads to the right one of two runs that differ only in their top bit" {
  layout = Layout(options)
  var disk = Disk.blank(options.block_size, layout.block_count())
  (newer, twin) = each((u64(5), back_link_limit + 5), (back_link_limit + 5, u64(5)))
  var file = with_runs(edit disk, layout, [twin, 0, 1, newer, 2])
  free_range(edit disk, layout, edit file, 1, 2)
  expect linked_runs(edit disk, layout, file) == [twin, 0, newer, 2]
}
