fn entry(file: u32, run: u64) -> Entry { Entry { key: RunKey { file, run }, written: 5, older: 9 } }

test "entries that share a tag are told apart by file and by run" {
  var block = [u8(0); 128]
  put(edit block, 0, entry(1, 2), 7)
  put(edit block, 1, entry(2, 1), 7)
  put(edit block, 3, entry(1, 1), 7)
  expect find(block, RunKey { file: 1, run: 1 }, 7) == 3
  expect find(block, RunKey { file: 2, run: 2 }, 7) is none
  expect find_free(block) == 2
}

test "a freed slot's entry isn't found, though its bytes remain" {
  var block = [u8(0); 64]
  put(edit block, 0, entry(1, 1), 7)
  put(edit block, 1, entry(1, 2), 8)
  expect find_free(block) is none
  free(edit block, 1)
  expect find(block, RunKey { file: 1, run: 2 }, 8) is none and find_free(block) == 1
}

test "neighboring entries read back as they were put" (left: Entry, right: Entry, written: u32) {
  var block = [u8(0); 64]
  put(edit block, 1, right, 1)
  put(edit block, 0, left, 255)
  set_written(edit block, 0, written)
  expect entry_at(block, 0) == Entry { ..left, written } and entry_at(block, 1) == right
}

test "a back link keeps all of its bits, in any slot" {
  var block = [u8(0); 64]
  (index, back) = (each(0, 1), u64(1) << each(0..56))
  put(edit block, 1 - index, Entry { ..entry(1, 1), newer: back_link_limit - 1 }, 7)
  put(edit block, index, Entry { ..entry(1, 2), newer: back }, 7)
  expect entry_at(block, index).newer == back
  expect entry_at(block, 1 - index).newer == back_link_limit - 1
}

test "a key is found in any slot of a large block, among others with its tag" {
  slots = each(32, 64, 128, 256)
  var block = List.filled(slots * slot_size, u8(7))
  for index in 0..slots {
    put(edit block, index, entry(1, u64(index)), u8(7 + index % 3))
  }

  for index in 0..slots {
    expect find(block, RunKey { file: 1, run: u64(index) }, u8(7 + index % 3)) == index
  }

  expect find(block, RunKey { file: 1, run: u64(slots) }, 7) is none
}

test "an entry's bytes aren't taken for tags in a small block" {
  var block = [u8(7); 64]
  expect find(block, RunKey { file: 0x0707_0707, run: 0x0707_0707_0707_0707 }, 7) == 0
  free(edit block, 0)
  free(edit block, 1)
  expect find(block, RunKey { file: 0x0707_0707, run: 0x0707_0707_0707_0707 }, 7) is none
}
