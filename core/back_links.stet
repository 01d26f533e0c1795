// Follows and mends the links that lead from each run to the one that's just newer on its chain.
import ./contents { fits, table_of }
import ./disk { Disk }
import ./files { File, has_relinked }
import ./layout { Layout }
import ./slots { Found }
import ./table { Table }
import ./table_block { Entry, RunKey, back_link_limit }

// Finds the run that's just newer than an entry's, unless that's the newest. Its back link fits two
// runs, and only one of those can name it.
pub fn find_newer(
  edit disk: Disk,
  layout: Layout,
  file: File,
  entry: Entry,
  position: ProofOnly<Int>,
) -> Found? {
  spec whole = table_of(old disk, layout)
  proved require fits(disk, layout) and file.is_chained(whole)
  proved require file.chain.get(position) == entry.key.run
    and whole.run(file.key(entry.key.run))?.entry == entry
  claim file.is_at(result, position + 1, whole)
  claim disk.image() == (old disk).image() and disk.transfers.writes == old disk.transfers.writes
  claim disk.transfers.reads <= old disk.transfers.reads + 4

  proof only_one_run_names(file, whole, position)
  if file.newest_run == entry.key.run { return none }
  low = slots.find(edit disk, layout, RunKey { file: file.number, run: entry.newer })
  if low?.entry.older == entry.key.run { return low }
  file.follow(edit disk, layout, entry.newer + back_link_limit)
}

// Sets each of the file's back links that's wrong, by following its chain.
pub fn mend(edit disk: Disk, layout: Layout, file: File) {
  spec before = table_of(old disk, layout)
  proved require fits(disk, layout) and before.is_sound() and file.leads_to_its_runs(before)
  claim fits(disk, layout) and file.is_chained(table_of(disk, layout))
  claim has_relinked(table_of(disk, layout), before, file.number)
  claim if file.is_linked_back(before) { disk.image() == (old disk).image() }

  var newer = file.follow(edit disk, layout, file.newest_run) else return
  spec var at = file.runs - 1
  while file.follow(edit disk, layout, newer.entry.older) is some(older) {
    invariant fits(disk, layout) and has_relinked(table_of(disk, layout), before, file.number)
    invariant file.is_linked(table_of(disk, layout))
    invariant if file.is_linked_back(before) { disk.image() == (old disk).image() }

    // The runs that have been passed have their back links.
    invariant 0 <= at < file.runs and file.is_linked_back_from(at, table_of(disk, layout))
    invariant newer.entry.key.run == file.chain[at] and newer.entry.older == file.chain.get(at - 1)

    linked = older.with_back_link_to(newer.entry.key.run)
    proof table.run_is_found(table_of(disk, layout), older.slot)
    if linked != older { slots.update(edit disk, layout, linked) }
    newer = linked
    spec at = at - 1
  }
}

// The run after one on the chain is the only one that names it, and is one of the two that its back
// link fits.
proof fn only_one_run_names(file: File, table: Table, position: Int) {
  require file.is_chained(table) and 0 <= position < file.chain.size

  spec run = file.chain[position]
  spec newer = file.chain.get(position + 1)
  claim (file.newest_run == run) == (newer is none)
  claim every key: RunKey {
    key.file != file.number or (table.run(key)?.entry.older == run) == (key.run == newer)
  }

  claim if newer is some(number) {
    table.run(file.key(number)) is not none
      and table.run(file.key(run)) is some(found)
      and (number == found.entry.newer or number == found.entry.newer + back_link_limit)
  }
}
