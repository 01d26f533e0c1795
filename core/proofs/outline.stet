// Lemmas about how a file's masks give its written bytes.
part of outline

spec fn is_mask_of(mask: Mask, key: RunKey, whole: Table) -> Bool {
  mask.start == key.run * whole.layout.run_size and whole.run(key)?.entry.written == mask.written
}

// Whether these are the masks of a file's whole chain, newest first.
spec fn are_masks_of(masks: [Mask], file: File, whole: Table) -> Bool {
  file.is_chained(whole) and masks.size == file.runs and every i, mask in masks {
    is_mask_of(mask, file.key(file.chain[file.runs - 1 - i]), whole)
  }
}

proof fn masks_are_apart(masks: [Mask], file: File, whole: Table) {
  require are_masks_of(masks, file, whole)
  claim every j in 0..masks.size {
    every i in 0..j {
      (masks[i].start - masks[j].start).abs() >= whole.layout.run_size
    }
  }
}

proof fn masks_have_the_bytes(masks: [Mask], file: File, whole: Table) {
  require are_masks_of(masks, file, whole)
  claim every at in 0..file.size {
    whole.is_written(file.number, at) == any mask in masks { mask.has(at, whole.layout) }
  } by {
    if at <= Int.max_value() and file.chain.find(u64(at / whole.layout.run_size)) is some(i) {
      prove whole.is_written(file.number, at) == masks[file.runs - 1 - i].has(at, whole.layout)
    }
  }
}

// No other mask has a say in a run's bytes.
proof fn run_has_its_own_mask(outline: Outline, index: Int) {
  require 0 <= index < outline.masks.size

  spec mask = outline.masks[index]
  claim every at in max(mask.start, 0)..min(mask.start + outline.layout.run_size, outline.size) {
    outline.written()[at]
      == has_bit32(mask.written, (at - mask.start) / outline.layout.options.block_size)
  }
}

proof fn range_is_a_stretch(written: [Bool], run_size: RunSize, from: Int, start: Int, end: Int) {
  require from >= 0 and from * run_size <= start < end <= written.size
  require every at in from * run_size..end { written[at] == (at >= start) }

  claim is_next_stretch(written, run_size, from, start / run_size, (end - 1) / run_size + 1)

  range_touches_its_runs(written, run_size, start, end)
}

pub proof fn range_touches_its_runs(written: [Bool], run_size: RunSize, start: Int, end: Int) {
  require 0 <= start < end <= written.size and every at in start..end { written[at] }
  claim every run in start / run_size..(end - 1) / run_size + 1 {
    touches(written, run_size, run)
  } by {
    spec at = max(start, run * run_size)
    prove at < end and written[at] and at / run_size == run
  }
}

pub proof fn counting_a_stretch(
  written: [Bool],
  run_size: RunSize,
  from: Int,
  first: Int,
  end: Int,
) {
  require 0 <= from <= first <= end
  require every run in from..end { touches(written, run_size, run) == (run >= first) }
  decreases end
  claim count_touched_below(written, run_size, end)
    == count_touched_below(written, run_size, from) + end - first

  if end > from {
    counting_a_stretch(written, run_size, from, min(first, end - 1), end - 1)
  }
}

pub proof fn counting_the_rest(written: [Bool], run_size: RunSize, from: Int) {
  require from >= 0 and touches_none_from(written, run_size, from)
  claim count_touched_below(written, run_size, from) == count_touched(written, run_size)
}
