// A file, and the chain through its runs. The file names only its newest run, whose entry names an
// older one, and so on. Each of those has a back link to the newer run that names it, so that a run
// can be taken off the chain without following it.
import ./back_links
import ./contents { fits, table_of }
import ./disk { Disk }
import ./layout { Layout }
import ./moves
import ./records
import ./slots { Found }
import ./table { Run, Table }
import ./table_block { Entry, Link, RunKey, back_link_to, run_limit }

part proofs/files

pub data File {
  number: u32,
  size: Int = 0,
  newest_run: Link? = none,
  // These two aren't stored, since they follow from the chain.
  runs: Int = 0,
  blocks: Int = 0,
  // The runs on the chain, oldest first.
  chain: ProofOnly<List<u64>> = proof_only([]),
}

pub spec fn File.key(self, run: u64) -> RunKey { RunKey { file: @number, run } }

// Whether the file's chain leads once through each of its runs in a table, and back again.
pub spec fn File.is_chained(self, table: Table) -> Bool {
  opaque

  claim if result { @runs == @chain.size }
  claim if result and @runs == 0 {
    every key: RunKey { key.file != @number or table.run(key) is none }
  }

  @leads_to_its_runs(table) and @is_linked_back(table)
}

pub spec fn File.leads_to_its_runs(self, table: Table) -> Bool {
  @is_linked(table)
    and (every j in 0..@chain.size {
      every i in 0..j { @chain[i] != @chain[j] }
    })
    and every key: RunKey {
      key.file != @number or table.run(key) is none or @chain.has(key.run)
    }
}

// Whether the links in a table follow the chain, which may repeat a run or leave one out.
pub spec fn File.is_linked(self, table: Table) -> Bool {
  @runs == @chain.size and @newest_run == @chain.last() and every i, run in @chain {
    run < run_limit
      and table.run(@key(run)) is some(found)
      and found.entry.older == @chain.get(i - 1)
  }
}

pub spec fn File.is_linked_back(self, table: Table) -> Bool { @is_linked_back_from(0, table) }

// Whether each run from a position on, but for the newest, has a back link to the one after it.
pub spec fn File.is_linked_back_from(self, first: Int, table: Table) -> Bool {
  every j in 0..@chain.size {
    every i in max(first, 0)..j {
      i + 1 != j or table.run(@key(@chain[i]))?.entry.newer == back_link_to(@chain[j])
    }
  }
}

// Whether a run is the one at a position in the chain, or is none if that's past either end.
pub spec fn File.is_at(self, run: Found?, position: Int, table: Table) -> Bool {
  if @chain.get(position) is some(number) {
    run is not none and slots.is_in(run, table, table.find(@key(number)))
  } else {
    run is none
  }
}

// Whether a table has just the runs of these files, each of which is at its own number.
pub spec fn own_the_runs(files: [File?], table: Table) -> Bool {
  (every number, place in files { owns_its_runs(place, number, table) })
    and every key: RunKey { key.file < files.size or table.run(key) is none }
}

pub spec fn owns_its_runs(place: File?, number: Int, table: Table) -> Bool {
  if place is some(file) {
    file.number == number and file.is_chained(table)
  } else {
    every key: RunKey { key.file != number or table.run(key) is none }
  }
}

pub spec fn have_same_link(a: Run?, b: Run?) -> Bool {
  (a is none) == (b is none)
    and a?.entry.older == b?.entry.older
    and a?.entry.newer == b?.entry.newer
}

// Whether a table is another one in which nothing has changed but one file's links.
pub spec fn has_relinked(now: Table, was: Table, file: u32) -> Bool {
  now.layout == was.layout
    and now.is_sound()
    and now.free_count() == was.free_count()
    and every key: RunKey { keeps_run(now, was, key, file) }
}

// Whether a run is as it was, but for its links if it's this file's.
pub spec fn keeps_run(now: Table, was: Table, key: RunKey, file: u32) -> Bool {
  if key.file == file {
    have_same_blocks(now.run(key), was.run(key))
  } else {
    now.run(key) == was.run(key)
  }
}

// Finds the run that one of the file's links names, if it names one.
pub inline fn File.follow(self, edit disk: Disk, layout: Layout, link: Link?) -> Found? {
  spec whole = table_of(old disk, layout)
  proved require fits(disk, layout)
  proved require if link is some(run) { whole.run(@key(run)) is not none }
  claim if link is some(run) {
    result is not none and slots.is_in(result, whole, whole.find(@key(run)))
  } else {
    result is none
  }

  claim disk.image() == (old disk).image() and disk.transfers.writes == old disk.transfers.writes
  claim disk.transfers.reads <= old disk.transfers.reads + 2 * Int(link is not none)

  slots.find(edit disk, layout, RunKey { file: @number, run: try link })
    else panic("a file's chain names a run that isn't in the table")
}

// Gives a file a slot for a run that it doesn't have yet, at the front of its chain. Returns none
// if there's no room.
pub fn File.add_run(edit self, edit disk: Disk, layout: Layout, run: u64) -> Found? {
  require run < run_limit
  spec before = table_of(old disk, layout)
  spec key = (old self).key(run)
  proved require fits(disk, layout)
    and before.is_sound()
    and @is_chained(before)
    and before.run(key) is none
  claim fits(disk, layout) and @is_chained(table_of(disk, layout))
  claim if result is none {
    identical(self, old self)
      and disk.image() == (old disk).image()
      and not moves.has_room(before, key)
  }

  claim if result is some(found) {
    @chain == old @chain + [run]
      and slots.is_in(found, table_of(disk, layout), table_of(disk, layout).find(key))
      and table_of(disk, layout).run(key) is some(added)
      and added.is_blank()
      and table_of(disk, layout).is_sound()
      and table_of(disk, layout).free_count() == before.free_count() - 1
      and every other: RunKey {
        other == key or keeps_run(table_of(disk, layout), before, other, @number)
      }
  }

  entry = Entry { key: RunKey { file: @number, run }, written: 0, older: @newest_run }
  slot = try slots.add(edit disk, layout, entry)
  proof runs_are_on_the_chain(self, before)
  if @follow(edit disk, layout, @newest_run) is some(older) {
    proof table.run_is_found(table_of(disk, layout), older.slot)
    slots.update(edit disk, layout, older.with_back_link_to(run))
  }

  @newest_run = run
  @runs += 1
  @chain = proof_only(@chain + [run])
  proof run_is_added(self, old self, table_of(disk, layout), before, run)
  Found { slot, entry }
}

// Takes a run that has been freed out of the file's counts. It was at a position in the chain.
fn File.uncount_run(edit self, entry: Entry, position: ProofOnly<Int>) {
  proved require 0 <= position < @chain.size

  @runs -= 1
  @blocks -= entry.written.count_ones()
  @chain = proof_only(@chain.without(position))
}

// Frees a file's newest runs, until it has only `kept` of them.
pub fn File.drop_runs(edit self, edit disk: Disk, layout: Layout, kept: Int) {
  spec before = table_of(old disk, layout)
  proved require fits(disk, layout)
    and before.is_sound()
    and @is_chained(before)
    and 0 <= kept <= @runs
  claim fits(disk, layout)
    and @runs == kept
    and @has_dropped_runs(old self, table_of(disk, layout), before)
  claim disk.transfers.reads <= old disk.transfers.reads + 2 * (old @runs - kept)
  claim disk.transfers.writes <= old disk.transfers.writes + (old @runs - kept)

  while @runs > kept {
    // What's left of the chain is whole after each run that's dropped.
    invariant fits(disk, layout)
      and @runs >= kept
      and @has_dropped_runs(old self, table_of(disk, layout), before)
    invariant disk.transfers.reads <= old disk.transfers.reads + 2 * (old @runs - @runs)

    @drop_newest_run(edit disk, layout)
  }
}

// Whether the file has lost its newest runs, whose slots are free, and nothing else has changed.
pub spec fn File.has_dropped_runs(self, file: File, now: Table, was: Table) -> Bool {
  @is_chained(now)
    and @chain.is_prefix_of(file.chain)
    and now.is_sound()
    and now.free_count() == was.free_count() + file.runs - @runs
    and every key: RunKey {
      now.run(key) == was.run(key) or key.file == file.number and now.run(key) is none
    }
}

fn File.drop_newest_run(edit self, edit disk: Disk, layout: Layout) {
  spec before = table_of(old disk, layout)
  proved require fits(disk, layout) and before.is_sound() and @is_chained(before) and @runs > 0
  claim fits(disk, layout)
    and @runs == old @runs - 1
    and @has_dropped_runs(old self, table_of(disk, layout), before)
  claim disk.transfers.reads <= old disk.transfers.reads + 2
    and disk.transfers.writes <= old disk.transfers.writes + 1

  // So the panic below can't happen.
  prove @newest_run is some(run) and before.run(@key(run)) is not none
  newest = @follow(edit disk, layout, @newest_run)
    else panic("a file's chain is shorter than its count of runs")
  slots.free(edit disk, layout, newest)
  @newest_run = newest.entry.older
  @uncount_run(newest.entry, proof_only(@runs - 1))
  proof newest_run_is_dropped(self, old self, table_of(disk, layout), before)
}

// Frees those of a file's runs that are from `first` up to but not including `end`.
pub fn File.drop_runs_in(edit self, edit disk: Disk, layout: Layout, first: u64, end: u64) {
  require first <= end
  spec before = table_of(old disk, layout)
  proved require fits(disk, layout) and before.is_sound() and @is_chained(before)
  claim fits(disk, layout) and @has_unlinked(old self, table_of(disk, layout), before, first, end)
  claim every key: RunKey {
    key.file != @number or not (first <= key.run < end) or table_of(disk, layout).run(key) is none
  }

  claim old @runs - @runs <= end - first
  claim disk.transfers.reads <= old disk.transfers.reads + min(8 * (end - first), 2 * old @runs)
  claim disk.transfers.writes <= old disk.transfers.writes + 3 * (old @runs - @runs)

  // This takes whichever way has the lower bound on its reads.
  if Int(end - first) > @runs / 4 {
    @drop_along_chain(edit disk, layout, first, end)
    return
  }

  for run in first..end { @drop_if_held(edit disk, layout, run) }
}

// Frees a run, if the file has it. Only it and the two beside it on the chain are looked up.
fn File.drop_if_held(edit self, edit disk: Disk, layout: Layout, run: u64) {
  spec before = table_of(old disk, layout)
  proved require fits(disk, layout) and before.is_sound() and @is_chained(before)
  claim fits(disk, layout) and @has_unlinked(old self, table_of(disk, layout), before, run, run + 1)
  claim table_of(disk, layout).run(@key(run)) is none and old @runs - @runs <= 1
  claim disk.transfers.reads <= old disk.transfers.reads + 8
  claim disk.transfers.writes <= old disk.transfers.writes + 3 * (old @runs - @runs)

  found = slots.find(edit disk, layout, RunKey { file: @number, run }) else return
  proof runs_are_on_the_chain(self, before)
  spec position = @chain.find(run) else 0
  proof link_at(self, before, position)
  var newer = back_links.find_newer(edit disk, layout, self, found.entry, proof_only(position))
  var older = @follow(edit disk, layout, found.entry.older)
  @drop_run(edit disk, layout, found, edit newer, edit older, proof_only(position))
}

// Frees a range of runs as it meets them on the chain, which is only followed until it ends or has
// given every run in that range.
fn File.drop_along_chain(edit self, edit disk: Disk, layout: Layout, first: u64, end: u64) {
  require first <= end
  spec before = table_of(old disk, layout)
  proved require fits(disk, layout) and before.is_sound() and @is_chained(before)
  claim fits(disk, layout) and @has_unlinked(old self, table_of(disk, layout), before, first, end)
  claim every key: RunKey {
    key.file != @number or not (first <= key.run < end) or table_of(disk, layout).run(key) is none
  }

  claim old @runs - @runs <= end - first
  claim disk.transfers.reads <= old disk.transfers.reads + 2 * old @runs
  claim disk.transfers.writes <= old disk.transfers.writes + 3 * (old @runs - @runs)

  proof runs_are_on_the_chain(self, before)
  var newer: Found? = none, current = @follow(edit disk, layout, @newest_run), unseen = end - first
  spec var left = @runs
  spec var dropped = List<u64>()
  while unseen > 0 and current is some(run) {
    // The chain is whole after each run that's dropped.
    invariant fits(disk, layout)
      and @has_unlinked(old self, table_of(disk, layout), before, first, end)

    // The chain's oldest runs are left to look at, and none of the others is in the range.
    invariant 0 <= left <= @runs
      and @is_at(current, left - 1, table_of(disk, layout))
      and @is_at(newer, left, table_of(disk, layout))
    invariant every i in left..@chain.size { not (first <= @chain[i] < end) }

    // Each run is dropped once, so when none is unseen, the whole range is gone.
    invariant dropped.size == end - first - unseen and dropped.size == old @runs - @runs
    invariant dropped.all_distinct(gone => Int(gone))
    invariant every gone in dropped {
      first <= gone < end and table_of(disk, layout).run(@key(gone)) is none
    }

    spec left = left - 1
    proof link_at(self, table_of(disk, layout), left)
    var older = @follow(edit disk, layout, run.entry.older)
    if first <= run.entry.key.run < end {
      @drop_run(edit disk, layout, run, edit newer, edit older, proof_only(left))
      unseen -= 1
      spec dropped = dropped + [run.entry.key.run]
    } else {
      newer = copy run
    }

    current = older
  }

  proof pigeonhole_in_range(dropped, gone => Int(gone), first, end)
  proof runs_are_on_the_chain(self, table_of(disk, layout))
}

// Whether the file has lost some of a range of runs, whose slots are free, and nothing else has
// changed but its links.
pub spec fn File.has_unlinked(
  self,
  file: File,
  now: Table,
  was: Table,
  first: Int,
  end: Int,
) -> Bool {
  @is_chained(now)
    and @number == file.number
    and @size == file.size
    and @runs <= file.runs
    and (@runs < file.runs or @newest_run == file.newest_run)
    and now.is_sound()
    and now.free_count() == was.free_count() + file.runs - @runs
    and every key: RunKey {
      if key.file == @number {
        have_same_blocks(now.run(key), was.run(key))
          or first <= key.run < end and now.run(key) is none and @runs < file.runs
      } else {
        now.run(key) == was.run(key)
      }
    }
}

pub spec fn have_same_blocks(a: Run?, b: Run?) -> Bool {
  a?.entry.written == b?.entry.written and a?.bytes == b?.bytes
}

// Frees a run, and links the two that were beside it on the chain to each other.
fn File.drop_run(
  edit self,
  edit disk: Disk,
  layout: Layout,
  run: Found,
  edit newer: Found?,
  edit older: Found?,
  position: ProofOnly<Int>,
) {
  spec before = table_of(old disk, layout)
  spec number = run.entry.key.run
  proved require fits(disk, layout) and before.is_sound() and @is_chained(before)
  proved require @is_at(run, position, before)
  proved require @is_at(newer, position + 1, before) and @is_at(older, position - 1, before)
  claim fits(disk, layout)
    and @has_unlinked(old self, table_of(disk, layout), before, number, number + 1)
  claim @chain == (old @chain).without(position)
    and table_of(disk, layout).run(@key(number)) is none
  claim @is_at(newer, position, table_of(disk, layout))
    and @is_at(older, position - 1, table_of(disk, layout))
  claim disk.transfers.reads == old disk.transfers.reads
    and disk.transfers.writes <= old disk.transfers.writes + 3

  proof link_at(self, before, position)
  slots.free(edit disk, layout, run)
  if edit newer is some(above) {
    proof link_at(old self, before, position + 1)
    proof table.run_is_found(before, above.slot)
    above.entry.older = run.entry.older
    slots.update(edit disk, layout, above)
    if edit older is some(below) {
      proof table.run_is_found(before, below.slot)
      below.entry.newer = run.entry.newer
      slots.update(edit disk, layout, below)
    }
  } else {
    @newest_run = run.entry.older
  }

  @uncount_run(run.entry, position)
  proof run_is_unlinked(self, old self, table_of(disk, layout), before, position)
}

// Frees all of a file's runs, and clears its record.
pub fn File.delete(edit self, edit disk: Disk, layout: Layout) {
  spec before = table_of(old disk, layout)
  proved require fits(disk, layout)
    and before.is_sound()
    and @is_chained(before)
    and @number < layout.options.file_limit
  claim fits(disk, layout) and table_of(disk, layout).is_sound()
  claim table_of(disk, layout).free_count() == before.free_count() + old @runs
  claim every key: RunKey {
    table_of(disk, layout).run(key) == if key.file == @number { none } else { before.run(key) }
  }

  claim disk.transfers.reads <= old disk.transfers.reads + 2 * old @runs
  claim disk.transfers.writes <= old disk.transfers.writes + old @runs + 1

  @drop_runs(edit disk, layout, 0)
  records.erase(edit disk, layout, @number)
}
