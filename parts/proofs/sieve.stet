// What a filter holds, and lemmas about adding a print to it or a row to a list.
part of sieve

pub spec fn filter_words(rows: Int) -> Int {
  opaque

  claim if rows <= radix.absent { is_filter_size(result) }
  claim if 0 <= rows <= radix.absent { result <= rows + 1536 }

  whole = 1 << bits.width(rows)
  max(min(2 * whole, roomy_words), max(min(whole / 2, cached_words), whole / 4))
}

pub spec fn is_filter_size(words: Int) -> Bool { 2 <= words <= 1 << 30 }

spec fn print_for(id: u64, multiplier: u64) -> u32 {
  opaque

  u32((id *% multiplier) >> 32)
}

spec fn bits_for(print: u32) -> u32 {
  opaque

  (u32(1) <<% (print % 32)) | (u32(1) <<% ((print >> 5) % 32)) | (u32(1) <<% ((print >> 10) % 32))
}

spec fn shift_in(words: Int) -> Int {
  require is_filter_size(words)
  claim 0 <= result < 32

  33 - u64(words).bit_width()
}

spec fn word_for(print: u32, words: Int) -> u32 {
  require is_filter_size(words)
  claim result < words

  print >> shift_in(words)
}

// Whether all of a print's bits are in the filter.
spec fn covers(filter: [u32], print: u32) -> Bool {
  opaque

  is_filter_size(filter.size) and ~filter[word_for(print, filter.size)] & bits_for(print) == 0
}

spec fn covers_rows(filter: [u32], ids: [u64], done: Int, multiplier: u64) -> Bool {
  done <= ids.size and every row in 0..done { covers(filter, print_for(ids[row], multiplier)) }
}

proof fn print_is_added(filter: [u32], next: [u32], print: u32, other: u32) {
  require is_filter_size(filter.size)

  spec word = word_for(print, filter.size)

  require next == filter.with_item_at(word, filter[word] | bits_for(print))

  claim covers(next, print)
  claim if covers(filter, print) { next[word] == filter[word] }
  claim if covers(filter, other) { covers(next, other) }

  unfold covers(filter, print)
}

// Whether a number is among the first `count` of a list.
pub spec fn is_among(list: [u32], count: Int, number: Int) -> Bool {
  count <= list.size and any index in 0..count { list[index] == number }
}

// Whether the first `count` of a list are rows of one that has this size.
pub spec fn are_rows(list: [u32], count: Int, size: Int) -> Bool {
  0 <= count <= list.size and every index in 0..count { list[index] < size }
}

proof fn list_grows(list: [u32], count: Int, next: [u32], next_count: Int) {
  require 0 <= count <= next_count <= next.size, next.size == list.size
  require every index in 0..count { next[index] == list[index] }
  claim every number: Int {
    if is_among(list, count, number) { is_among(next, next_count, number) }
  }

  claim if count < next_count { is_among(next, next_count, next[count]) }
}

// The suspects have the print of each row before `done` that repeats an earlier one.
spec fn has_suspects(suspects: [u32], count: Int, ids: [u64], done: Int, multiplier: u64) -> Bool {
  0 <= count <= suspects.size and done <= ids.size and every row in 0..done {
    every other in 0..row {
      if ids[other] == ids[row] { is_among(suspects, count, print_for(ids[row], multiplier)) }
    }
  }
}

// The list has each row before `done` that the filter covers.
spec fn has_covered(
  rows: [u32],
  count: Int,
  filter: [u32],
  ids: [u64],
  done: Int,
  multiplier: u64,
) -> Bool {
  are_rows(rows, count, ids.size) and done <= ids.size and every row in 0..done {
    if covers(filter, print_for(ids[row], multiplier)) { is_among(rows, count, row) }
  }
}
