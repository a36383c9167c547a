// Lemmas that tie a set's words to its members and to their number.
part of bits

pub spec fn words_for(rows: Int) -> Int { 2 * ((rows + 63) / 64) }

pub spec fn block_of(set: [u32], number: Int) -> u64 {
  if 0 <= number and 2 * number + 2 <= set.size {
    u64(set[2 * number]) | (u64(set[2 * number + 1]) <<% 32)
  } else {
    0
  }
}

pub proof fn block_holds(set: [u32], number: Int, bit: Int) {
  require 0 <= number and 2 * number + 2 <= set.size, 0 <= bit < 64
  claim has_bit(block_of(set, number), bit) == holds(set, 64 * number + bit)

  unfold holds(set, 64 * number + bit)
  halves_join(set[2 * number], set[2 * number + 1], bit)
}

pub proof fn block_has_rows(set: [u32], number: Int) {
  require 0 <= number and 2 * number + 2 <= set.size

  spec members = block_of(set, number)
  spec first = 64 * number
  claim every row in first..first + 64 { holds(set, row) == has_bit(members, row - first) } by {
    block_holds(set, number, row - first)
  }

  claim every bit in 0..64 { has_bit(members, bit) == holds(set, first + bit) } by {
    block_holds(set, number, bit)
  }
}

// An edit of the blocks from `start` to `end` leaves the other rows alone.
pub proof fn other_rows_stay(set: [u32], next: [u32], start: Int, end: Int) {
  require next.size == set.size
  require every word in 0..set.size { start <= word / 2 < end or next[word] == set[word] }
  claim every row in 0..32 * set.size {
    start <= row / 64 < end or holds(next, row) == holds(set, row)
  } by {
    unfold holds(set, row)
    unfold holds(next, row)
  }
}

proof fn halves_join(low: u32, high: u32, bit: Int) {
  require 0 <= bit < 64
  claim has_bit(u64(low) | (u64(high) <<% 32), bit)
    == if bit < 32 { has_bit32(low, bit) } else { has_bit32(high, bit - 32) }
}

// What `add_range` makes of the word with this number.
spec fn with_range(word: u32, number: Int, start: Int, end: Int) -> u32 {
  require 0 <= start < end

  from_start = u32.max_value() <<% (start % 32)
  through_end = u32.max_value() >> (31 - (end - 1) % 32)
  if number < start / 32 or number > (end - 1) / 32 { return word }
  if start / 32 == (end - 1) / 32 { return word | (from_start & through_end) }
  if number == start / 32 { return word | from_start }
  if number == (end - 1) / 32 { word | through_end } else { u32.max_value() }
}

proof fn range_masks(word: u32, first: Int, last: Int, bit: Int) {
  require 0 <= first < 32, 0 <= last < 32, 0 <= bit < 32

  spec from_start = u32.max_value() <<% first
  spec through_end = u32.max_value() >> (31 - last)
  claim has_bit32(word | from_start, bit) == (has_bit32(word, bit) or first <= bit)
  claim has_bit32(word | through_end, bit) == (has_bit32(word, bit) or bit <= last)
  claim has_bit32(word | (from_start & through_end), bit)
    == (has_bit32(word, bit) or first <= bit <= last)
  claim has_bit32(u32.max_value(), bit)
}

proof fn range_is_added(set: [u32], next: [u32], start: Int, end: Int, row: Int) {
  require 0 <= start < end, 0 <= row < 32 * set.size, next.size == set.size
  require next[row / 32] == with_range(set[row / 32], row / 32, start, end)
  claim holds(next, row) == (start <= row < end or holds(set, row))

  unfold holds(set, row)
  unfold holds(next, row)
  range_masks(set[row / 32], start % 32, (end - 1) % 32, row % 32)
}

proof fn one_more_bit(word: u32, bit: u32) {
  require 0 < bit < 32
  claim count_below(word, bit) == count_below(word, bit - 1) + Int(has_bit(word, bit - 1))
}

pub proof fn count_below_counts(word: u32, row: u32) {
  claim count_below(word, row) == ones(word, row % 32)
  decreases row

  prove count_below(word, row) == count_below(word, row % 32)

  if row % 32 > 0 {
    count_below_counts(word, row % 32 - 1)
    one_more_bit(word, row % 32)
  }
}

pub proof fn count_ones_counts(word: u32) {
  claim word.count_ones() == ones(word, 32)

  prove word.count_ones() == count_below(word, 31) + Int(has_bit(word, 31)) by bits

  count_below_counts(word, 31)
}

proof fn one_more_lane(mask: u64, lane: Int) {
  require 0 < lane < 64
  claim (mask & ((u64(1) << lane) - 1)).count_ones()
    == (mask & ((u64(1) << (lane - 1)) - 1)).count_ones() + Int(has_bit(mask, lane - 1))
}

pub proof fn earlier_lanes_count(mask: u64, lane: Int) {
  require 0 <= lane < 64
  claim (mask & ((u64(1) << lane) - 1)).count_ones() == ones(mask, lane)

  if lane > 0 {
    earlier_lanes_count(mask, lane - 1)
    one_more_lane(mask, lane)
  }
}

pub proof fn rank_in_word(set: [u32], number: Int, bit: Int) {
  require 0 <= number < set.size, 0 <= bit <= 32
  claim rank(set, 32 * number + bit) == rank(set, 32 * number) + ones(set[number], bit)
  decreases bit

  if bit > 0 {
    rank_in_word(set, number, bit - 1)
    unfold holds(set, 32 * number + bit - 1)
    prove has_bit(set[number], bit - 1) == has_bit32(set[number], bit - 1)
  }
}

pub proof fn rank_of_row(set: [u32], row: u32) {
  require row < 32 * set.size
  claim rank(set, row) == rank(set, 32 * (row / 32)) + count_below(set[row / 32], row)

  rank_in_word(set, row / 32, row % 32)
  count_below_counts(set[row / 32], row)
}

pub proof fn rank_after_word(set: [u32], number: Int) {
  require 0 <= number < set.size
  claim rank(set, 32 * (number + 1)) == rank(set, 32 * number) + set[number].count_ones()

  rank_in_word(set, number, 32)
  count_ones_counts(set[number])
}

proof fn words_add_up(set: [u32], words: Int) {
  require 0 <= words <= set.size
  claim set[..words].sum(word => word.count_ones()) == rank(set, 32 * words)

  if words > 0 {
    words_add_up(set, words - 1)
    rank_after_word(set, words - 1)
  }
}

pub proof fn rank_grows(set: [u32], low: Int, high: Int) {
  require low <= high
  claim rank(set, low) <= rank(set, high) <= rank(set, low) + high - low
  claim if low < high and holds(set, low) { rank(set, low) < rank(set, high) }
  decreases high - low

  if low < high { rank_grows(set, low, high - 1) }
}

pub proof fn rank_over_gap(set: [u32], low: Int, high: Int) {
  require low <= high, every row in low..high { not holds(set, row) }
  claim rank(set, high) == rank(set, low)
  decreases high - low

  if low < high { rank_over_gap(set, low, high - 1) }
}

pub proof fn rank_with_row(set: [u32], next: [u32], row: Int, limit: Int) {
  require 0 <= row,
    every other in 0..limit { holds(next, other) == (other == row or holds(set, other)) }
  claim rank(next, limit) == rank(set, limit) + Int(row < limit and not holds(set, row))
  decreases max(limit, 0)

  if limit > 0 { rank_with_row(set, next, row, limit - 1) }
}

// How many bits it takes to write a size.
pub spec fn width(rows: Int) -> Int {
  claim 0 <= result <= 57
  claim if rows <= 1 << 56 { rows < 1 << result }
  claim if 0 < rows <= 1 << 56 { 1 << result <= 2 * rows }
  claim if rows < 1 << 32 { result <= 32 }

  if 0 <= rows <= 1 << 56 { u64(rows).bit_width() } else { 0 }
}

pub proof fn width_grows(fewer: Int, more: Int) {
  require 0 <= fewer <= more <= 1 << 56
  claim width(fewer) <= width(more), 1 << width(fewer) <= 1 << width(more)
}

// Whether a mask has just the rows from `first` up to `end` that aren't in the set.
spec fn are_missing(set: [u32], first: Int, end: Int, mask: u64) -> Bool {
  (every bit in 0..64 { first + bit < end or not has_bit(mask, bit) })
    and every row in first..end { holds(set, row) != has_bit(mask, row - first) }
}

proof fn block_lacks(set: [u32], rows: Int, number: Int, end: Int, mask: u64) {
  spec first = 64 * number

  require 0 <= first < rows, 2 * number + 2 <= set.size, min(first + 64, rows) <= end <= rows
  require every row in first + 64..end { holds(set, row) }
  require mask == ~block_of(set, number) & (u64.max_value() >> max(first + 64 - rows, 0))

  claim are_missing(set, first, end, mask)

  prove every bit in 0..64 {
    has_bit(mask, bit) == (first + bit < rows and not holds(set, first + bit))
  } by {
    block_holds(set, number, bit)
    complement_is_cut(block_of(set, number), max(first + 64 - rows, 0), bit)
  }
}

proof fn complement_is_cut(members: u64, spare: Int, bit: Int) {
  require 0 <= spare < 64, 0 <= bit < 64
  claim has_bit(~members & (u64.max_value() >> spare), bit)
    == (bit + spare < 64 and not has_bit(members, bit))
}

pub proof fn highest_bit(mask: u64) {
  require mask != 0

  spec last = mask.bit_width() - 1
  claim has_bit(mask, last), u64(1) << last <= mask
  claim every bit in 0..64 { bit <= last or not has_bit(mask, bit) }
  claim every bit in 0..64 {
    has_bit(mask - (u64(1) << last), bit) == (bit < last and has_bit(mask, bit))
  }
}

proof fn last_is_missing(set: [u32], first: Int, end: Int, mask: u64) {
  require mask != 0, are_missing(set, first, end, mask)

  spec last = mask.bit_width() - 1
  claim first + last < end, not holds(set, first + last), u64(1) << last <= mask
  claim every row in first + last + 1..end { holds(set, row) }
  claim are_missing(set, first, first + last, mask - (u64(1) << last))

  highest_bit(mask)
}
