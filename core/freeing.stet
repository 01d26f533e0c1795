// Frees a file's runs, and keeps its chain whole. Deleting a file, or giving back the slots of a
// call that failed, frees the newest runs. Clearing frees a range of runs, which may be of any age.
import ./back_links
import ./contents { fits, table_of }
import ./disk { Disk }
import ./files { File, have_same_blocks, have_same_link }
import ./layout { Layout }
import ./records
import ./slots { Found }
import ./table { Table }
import ./table_block { Entry, RunKey, back_link_to }

part proofs/freeing

// Frees all of a file's runs, and erases its record.
pub fn delete_file(edit disk: Disk, layout: Layout, edit file: File) {
  spec before = table_of(old disk, layout)
  proved require fits(disk, layout)
    and before.is_sound()
    and file.is_chained(before)
    and file.number < layout.options.file_limit
  claim fits(disk, layout) and table_of(disk, layout).is_sound()
  claim table_of(disk, layout).free_count() == before.free_count() + old file.runs
  claim every key: RunKey {
    table_of(disk, layout).run(key) == if key.file == file.number { none } else { before.run(key) }
  }

  claim disk.transfers.reads <= old disk.transfers.reads + 2 * old file.runs
  claim disk.transfers.writes <= old disk.transfers.writes + old file.runs + 1

  free_all_but_oldest(edit disk, layout, edit file, 0)
  records.erase(edit disk, layout, file.number)
}

// Frees a file's runs from the newest on, until it has only `kept` of them.
pub fn free_all_but_oldest(edit disk: Disk, layout: Layout, edit file: File, kept: Int) {
  spec before = table_of(old disk, layout)
  proved require fits(disk, layout)
    and before.is_sound()
    and file.is_chained(before)
    and 0 <= kept <= file.runs
  claim fits(disk, layout)
    and file.runs == kept
    and has_freed_newest(file, old file, table_of(disk, layout), before)
  claim disk.transfers.reads <= old disk.transfers.reads + 2 * (old file.runs - kept)
  claim disk.transfers.writes <= old disk.transfers.writes + (old file.runs - kept)

  while file.runs > kept {
    // What's left of the chain is whole after each run that's freed.
    invariant fits(disk, layout)
      and file.runs >= kept
      and has_freed_newest(file, old file, table_of(disk, layout), before)
    invariant disk.transfers.reads <= old disk.transfers.reads + 2 * (old file.runs - file.runs)

    free_newest(edit disk, layout, edit file)
  }
}

// Whether the file has lost its newest runs, whose slots are free, and nothing else has changed.
spec fn has_freed_newest(file: File, old_file: File, now: Table, was: Table) -> Bool {
  file.is_chained(now)
    and file.chain.is_prefix_of(old_file.chain)
    and now.is_sound()
    and now.free_count() == was.free_count() + old_file.runs - file.runs
    and every key: RunKey {
      now.run(key) == was.run(key) or key.file == old_file.number and now.run(key) is none
    }
}

// Frees the newest run. No other run names it as its older one, so none is looked up or changed.
fn free_newest(edit disk: Disk, layout: Layout, edit file: File) {
  spec before = table_of(old disk, layout)
  proved require fits(disk, layout)
    and before.is_sound()
    and file.is_chained(before)
    and file.runs > 0
  claim fits(disk, layout)
    and file.runs == old file.runs - 1
    and has_freed_newest(file, old file, table_of(disk, layout), before)
  claim disk.transfers.reads <= old disk.transfers.reads + 2
    and disk.transfers.writes <= old disk.transfers.writes + 1

  // So neither the panic below nor that of `find_run` can happen.
  prove file.newest_run is some(number) and before.run(file.key(number)) is not none
  run = file.newest_run else panic("a file's chain is shorter than its count of runs")
  newest = file.find_run(edit disk, layout, run)
  slots.free(edit disk, layout, newest)
  file.newest_run = newest.entry.older
  uncount(edit file, newest.entry, proof_only(file.runs - 1))

  // This keeps the search short for a program that proves this again.
  prove file.chain == (old file.chain)[..file.runs]
  proof newest_run_is_freed(file, old file, table_of(disk, layout), before)
}

// Frees those of a file's runs whose numbers are from `first` up to but not including `end`,
// wherever they are on the chain.
pub fn free_range(edit disk: Disk, layout: Layout, edit file: File, first: u64, end: u64) {
  require first <= end
  spec before = table_of(old disk, layout)
  proved require fits(disk, layout) and before.is_sound() and file.is_chained(before)
  claim fits(disk, layout)
    and has_unlinked(file, old file, table_of(disk, layout), before, first, end)
  claim every key: RunKey {
    key.file != file.number
      or not (first <= key.run < end)
      or table_of(disk, layout).run(key) is none
  }

  claim old file.runs - file.runs <= end - first
  claim disk.transfers.reads <= old disk.transfers.reads + min(8 * (end - first), 2 * old file.runs)
  claim disk.transfers.writes <= old disk.transfers.writes + 3 * (old file.runs - file.runs)

  // This takes whichever way has the lower bound on its reads.
  if Int(end - first) > file.runs / 4 {
    free_along_chain(edit disk, layout, edit file, first, end)
    return
  }

  for run in first..end { free_by_lookup(edit disk, layout, edit file, run) }
}

// Frees a run, if the file has it. Only it and the two beside it on the chain are looked up.
fn free_by_lookup(edit disk: Disk, layout: Layout, edit file: File, run: u64) {
  spec before = table_of(old disk, layout)
  proved require fits(disk, layout) and before.is_sound() and file.is_chained(before)
  claim fits(disk, layout)
    and has_unlinked(file, old file, table_of(disk, layout), before, run, run + 1)
  claim table_of(disk, layout).run(file.key(run)) is none and old file.runs - file.runs <= 1
  claim disk.transfers.reads <= old disk.transfers.reads + 8
  claim disk.transfers.writes <= old disk.transfers.writes + 3 * (old file.runs - file.runs)

  found = slots.find(edit disk, layout, RunKey { file: file.number, run }) else return
  proof files.runs_are_on_the_chain(file, before)
  spec position = file.chain.find(run) else 0
  proof link_at(file, before, position)
  var newer = back_links.find_newer(edit disk, layout, file, found.entry, proof_only(position))
  var older = file.follow(edit disk, layout, found.entry.older)
  unlink(edit disk, layout, edit file, found, edit newer, edit older, proof_only(position))
}

// Frees a range of runs as it meets them on the chain, which is only followed until it ends or has
// given every run in that range.
fn free_along_chain(edit disk: Disk, layout: Layout, edit file: File, first: u64, end: u64) {
  require first <= end
  spec before = table_of(old disk, layout)
  proved require fits(disk, layout) and before.is_sound() and file.is_chained(before)
  claim fits(disk, layout)
    and has_unlinked(file, old file, table_of(disk, layout), before, first, end)
  claim every key: RunKey {
    key.file != file.number
      or not (first <= key.run < end)
      or table_of(disk, layout).run(key) is none
  }

  claim old file.runs - file.runs <= end - first
  claim disk.transfers.reads <= old disk.transfers.reads + 2 * old file.runs
  claim disk.transfers.writes <= old disk.transfers.writes + 3 * (old file.runs - file.runs)

  proof files.runs_are_on_the_chain(file, before)
  var newer: Found? = none
  var current = file.follow(edit disk, layout, file.newest_run)
  var unseen = end - first
  spec var left = file.runs
  spec var freed = List<u64>()
  while unseen > 0 and current is some(run) {
    // The chain is whole after each run that's freed.
    invariant fits(disk, layout)
      and has_unlinked(file, old file, table_of(disk, layout), before, first, end)

    // The chain's oldest runs are left to look at, and none of the others is in the range.
    invariant 0 <= left <= file.runs
      and file.is_at(current, left - 1, table_of(disk, layout))
      and file.is_at(newer, left, table_of(disk, layout))
    invariant every i in left..file.chain.size { not (first <= file.chain[i] < end) }

    // Each run is freed once, so when none is unseen, the whole range is gone.
    invariant freed.size == end - first - unseen and freed.size == old file.runs - file.runs
    invariant freed.all_distinct(gone => Int(gone))
    invariant every gone in freed {
      first <= gone < end and table_of(disk, layout).run(file.key(gone)) is none
    }

    spec left = left - 1
    proof link_at(file, table_of(disk, layout), left)
    var older = file.follow(edit disk, layout, run.entry.older)
    if first <= run.entry.key.run < end {
      unlink(edit disk, layout, edit file, run, edit newer, edit older, proof_only(left))
      unseen -= 1
      spec freed = freed + [run.entry.key.run]
    } else {
      newer = copy run
    }

    current = older
  }

  proof pigeonhole_in_range(freed, gone => Int(gone), first, end)
  proof files.runs_are_on_the_chain(file, table_of(disk, layout))
}

// Whether the file has lost some of a range of runs, whose slots are free, and nothing else has
// changed but its links.
spec fn has_unlinked(
  file: File,
  old_file: File,
  now: Table,
  was: Table,
  first: Int,
  end: Int,
) -> Bool {
  file.is_chained(now)
    and file.number == old_file.number
    and file.size == old_file.size
    and file.runs <= old_file.runs
    and (file.runs < old_file.runs or file.newest_run == old_file.newest_run)
    and now.is_sound()
    and now.free_count() == was.free_count() + old_file.runs - file.runs
    and every key: RunKey {
      if key.file == file.number {
        have_same_blocks(now.run(key), was.run(key))
          or first <= key.run < end and now.run(key) is none and file.runs < old_file.runs
      } else {
        now.run(key) == was.run(key)
      }
    }
}

// Frees a run, and links the two that were beside it on the chain to each other.
fn unlink(
  edit disk: Disk,
  layout: Layout,
  edit file: File,
  run: Found,
  edit newer: Found?,
  edit older: Found?,
  position: ProofOnly<Int>,
) {
  spec before = table_of(old disk, layout)
  spec number = run.entry.key.run
  proved require fits(disk, layout) and before.is_sound() and file.is_chained(before)
  proved require file.is_at(run, position, before)
  proved require file.is_at(newer, position + 1, before) and file.is_at(older, position - 1, before)
  claim fits(disk, layout)
    and has_unlinked(file, old file, table_of(disk, layout), before, number, number + 1)
  claim file.chain == (old file.chain).without(position)
    and table_of(disk, layout).run(file.key(number)) is none
  claim file.is_at(newer, position, table_of(disk, layout))
    and file.is_at(older, position - 1, table_of(disk, layout))
  claim disk.transfers.reads == old disk.transfers.reads
    and disk.transfers.writes <= old disk.transfers.writes + 3

  proof link_at(file, before, position)
  slots.free(edit disk, layout, run)
  if edit newer is some(above) {
    proof link_at(old file, before, position + 1)
    proof table.run_is_found(before, above.slot)
    above.entry.older = run.entry.older
    slots.update(edit disk, layout, above)
    if edit older is some(below) {
      proof table.run_is_found(before, below.slot)
      below.entry.newer = run.entry.newer
      slots.update(edit disk, layout, below)
    }
  } else {
    file.newest_run = run.entry.older
  }

  uncount(edit file, run.entry, position)
  proof run_is_unlinked(file, old file, table_of(disk, layout), before, position)
}

// Takes a run that has been freed out of the file's counts. It was at a position in the chain.
inline fn uncount(edit file: File, entry: Entry, position: ProofOnly<Int>) {
  proved require 0 <= position < file.chain.size

  file.runs -= 1
  file.blocks -= entry.written.count_ones()
  file.chain = proof_only(file.chain.without(position))
}
