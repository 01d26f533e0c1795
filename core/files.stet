// A file, and the chain through its runs. The file names only its newest run, whose entry names an
// older one, and so on. Each of those has a back link to the newer run that names it, so that a run
// can be taken off the chain without following it.
import ./contents { fits, table_of }
import ./disk { Disk }
import ./layout { Layout }
import ./moves
import ./slots { Found }
import ./table { Run, Table }
import ./table_block { Entry, Link, RunKey, back_link_to, run_limit }

part proofs/files

pub data File {
  number: u32,
  size: Int = 0,
  newest_run: Link? = none,
  // These two aren't stored, since they follow from the chain.
  runs: Int = 0,
  blocks: Int = 0,
  // The runs on the chain, oldest first.
  chain: ProofOnly<List<u64>> = proof_only([]),
}

pub spec fn File.key(self, run: u64) -> RunKey { RunKey { file: @number, run } }

// Whether the file's chain leads once through each of its runs in a table, and back again.
pub spec fn File.is_chained(self, table: Table) -> Bool {
  opaque

  claim if result { @runs == @chain.size }
  claim if result and @runs == 0 {
    every key: RunKey { key.file != @number or table.run(key) is none }
  }

  @leads_to_its_runs(table) and @is_linked_back(table)
}

pub spec fn File.leads_to_its_runs(self, table: Table) -> Bool {
  @is_linked(table)
    and (every j in 0..@chain.size {
      every i in 0..j { @chain[i] != @chain[j] }
    })
    and every key: RunKey {
      key.file != @number or table.run(key) is none or @chain.has(key.run)
    }
}

// Whether the links in a table follow the chain, which may repeat a run or leave one out.
pub spec fn File.is_linked(self, table: Table) -> Bool {
  @runs == @chain.size and @newest_run == @chain.last() and every i, run in @chain {
    run < run_limit
      and table.run(@key(run)) is some(found)
      and found.entry.older == @chain.get(i - 1)
  }
}

pub spec fn File.is_linked_back(self, table: Table) -> Bool { @is_linked_back_from(0, table) }

// Whether each run from a position on, but for the newest, has a back link to the one after it.
pub spec fn File.is_linked_back_from(self, first: Int, table: Table) -> Bool {
  every j in 0..@chain.size {
    every i in max(first, 0)..j {
      i + 1 != j or table.run(@key(@chain[i]))?.entry.newer == back_link_to(@chain[j])
    }
  }
}

// Whether a run is the one at a position in the chain, or is none if that's past either end.
pub spec fn File.is_at(self, run: Found?, position: Int, table: Table) -> Bool {
  if @chain.get(position) is some(number) {
    run is not none and slots.is_in(run, table, table.find(@key(number)))
  } else {
    run is none
  }
}

// Whether a table has just the runs of these files, each of which is at its own number.
pub spec fn own_the_runs(files: [File?], table: Table) -> Bool {
  (every number, place in files { owns_its_runs(place, number, table) })
    and every key: RunKey { key.file < files.size or table.run(key) is none }
}

pub spec fn owns_its_runs(place: File?, number: Int, table: Table) -> Bool {
  if place is some(file) {
    file.number == number and file.is_chained(table)
  } else {
    every key: RunKey { key.file != number or table.run(key) is none }
  }
}

pub spec fn have_same_link(a: Run?, b: Run?) -> Bool {
  (a is none) == (b is none)
    and a?.entry.older == b?.entry.older
    and a?.entry.newer == b?.entry.newer
}

pub spec fn have_same_blocks(a: Run?, b: Run?) -> Bool {
  a?.entry.written == b?.entry.written and a?.bytes == b?.bytes
}

// Whether a table is another one in which nothing has changed but one file's links.
pub spec fn has_relinked(now: Table, was: Table, file: u32) -> Bool {
  now.layout == was.layout
    and now.is_sound()
    and now.free_count() == was.free_count()
    and every key: RunKey { keeps_run(now, was, key, file) }
}

// Whether a run is as it was, but for its links if it's this file's.
pub spec fn keeps_run(now: Table, was: Table, key: RunKey, file: u32) -> Bool {
  if key.file == file {
    have_same_blocks(now.run(key), was.run(key))
  } else {
    now.run(key) == was.run(key)
  }
}

// Finds a run that's on the file's chain.
pub inline fn File.find_run(self, edit disk: Disk, layout: Layout, run: u64) -> Found {
  proved require fits(disk, layout) and table_of(disk, layout).run(@key(run)) is not none

  slots.find(edit disk, layout, RunKey { file: @number, run })
    else panic("a file's chain names a run that isn't in the table")
}

// Finds the run that one of the file's links names, if it names one.
pub fn File.follow(self, edit disk: Disk, layout: Layout, link: Link?) -> Found? {
  spec whole = table_of(old disk, layout)
  proved require fits(disk, layout)
  proved require if link is some(run) { whole.run(@key(run)) is not none }
  claim if link is some(run) {
    result is not none and slots.is_in(result, whole, whole.find(@key(run)))
  } else {
    result is none
  }

  claim disk.image() == (old disk).image() and disk.transfers.writes == old disk.transfers.writes
  claim disk.transfers.reads <= old disk.transfers.reads + 2 * Int(link is not none)

  @find_run(edit disk, layout, try link)
}

// Gives a file a slot for a run that it doesn't have yet, at the front of its chain. Returns none
// if there's no room.
pub fn File.add_run(edit self, edit disk: Disk, layout: Layout, run: u64) -> Found? {
  require run < run_limit
  spec before = table_of(old disk, layout)
  spec key = (old self).key(run)
  proved require fits(disk, layout)
    and before.is_sound()
    and @is_chained(before)
    and before.run(key) is none
  claim fits(disk, layout) and @is_chained(table_of(disk, layout))
  claim if result is none {
    identical(self, old self)
      and disk.image() == (old disk).image()
      and not moves.has_room(before, key)
  }

  claim if result is some(found) {
    @chain == old @chain + [run]
      and slots.is_in(found, table_of(disk, layout), table_of(disk, layout).find(key))
      and table_of(disk, layout).run(key) is some(added)
      and added.is_blank()
      and table_of(disk, layout).is_sound()
      and table_of(disk, layout).free_count() == before.free_count() - 1
      and every other: RunKey {
        other == key or keeps_run(table_of(disk, layout), before, other, @number)
      }
  }

  entry = Entry { key: RunKey { file: @number, run }, written: 0, older: @newest_run }
  slot = try slots.add(edit disk, layout, entry)
  proof runs_are_on_the_chain(self, before)
  if @follow(edit disk, layout, @newest_run) is some(older) {
    proof table.run_is_found(table_of(disk, layout), older.slot)
    slots.update(edit disk, layout, older.with_back_link_to(run))
  }

  @newest_run = run
  @runs += 1
  @chain = proof_only(@chain + [run])
  proof run_is_added(self, old self, table_of(disk, layout), before, run)
  Found { slot, entry }
}
