// Lemmas that tie a set's words to its members and to their number.
part of bits

pub spec fn words_for(rows: Int) -> Int { 2 * ((rows + 63) / 64) }

pub spec fn block_of(set: [u32], number: Int) -> u64 {
  if 0 <= number and 2 * number + 2 <= set.size {
    u64(set[2 * number]) | (u64(set[2 * number + 1]) <<% 32)
  } else {
    0
  }
}

pub proof fn block_has_rows(set: [u32], number: Int) {
  require 0 <= number and 2 * number + 2 <= set.size

  spec members = block_of(set, number)
  spec first = 64 * number
  claim every row in first..first + 64 { holds(set, row) == has_bit(members, row - first) }

  claim every bit in 0..64 { has_bit(members, bit) == holds(set, first + bit) }
}

// An edit of the blocks from `start` to `end` leaves the other rows alone.
pub proof fn other_rows_stay(set: [u32], next: [u32], start: Int, end: Int) {
  require next.size == set.size
  require every word in 0..set.size { start <= word / 2 < end or next[word] == set[word] }
  claim every row in 0..32 * set.size {
    start <= row / 64 < end or holds(next, row) == holds(set, row)
  }
}

proof fn one_more_bit(word: u32, bit: u32) {
  require 0 < bit < 32
  claim count_below(word, bit) == count_below(word, bit - 1) + Int(has_bit(word, bit - 1))
}

pub proof fn count_below_counts(word: u32, row: u32) {
  claim count_below(word, row) == ones(word, row % 32)
  decreases row

  if row % 32 > 0 {
    count_below_counts(word, row % 32 - 1)
    one_more_bit(word, row % 32)
  }
}

pub proof fn count_ones_counts(word: u32) { claim word.count_ones() == ones(word, 32) }

proof fn one_more_lane(mask: u64, lane: Int) {
  require 0 < lane < 64
  claim (mask & ((u64(1) << lane) - 1)).count_ones()
    == (mask & ((u64(1) << (lane - 1)) - 1)).count_ones() + Int(has_bit(mask, lane - 1))
}

pub proof fn earlier_lanes_count(mask: u64, lane: Int) {
  require 0 <= lane < 64
  claim (mask & ((u64(1) << lane) - 1)).count_ones() == ones(mask, lane)

  if lane > 0 {
    earlier_lanes_count(mask, lane - 1)
    one_more_lane(mask, lane)
  }
}

pub proof fn rank_in_word(set: [u32], number: Int, bit: Int) {
  require 0 <= number < set.size, 0 <= bit <= 32
  claim rank(set, 32 * number + bit) == rank(set, 32 * number) + ones(set[number], bit)
  decreases bit

  if bit > 0 { rank_in_word(set, number, bit - 1) }
}

pub proof fn rank_of_row(set: [u32], row: u32) {
  require row < 32 * set.size
  claim rank(set, row) == rank(set, 32 * (row / 32)) + count_below(set[row / 32], row)

  rank_in_word(set, row / 32, row % 32)
  count_below_counts(set[row / 32], row)
}

pub proof fn rank_after_word(set: [u32], number: Int) {
  require 0 <= number < set.size
  claim rank(set, 32 * (number + 1)) == rank(set, 32 * number) + set[number].count_ones()

  rank_in_word(set, number, 32)
}

proof fn words_add_up(set: [u32], words: Int) {
  require 0 <= words <= set.size
  claim set[..words].sum(word => word.count_ones()) == rank(set, 32 * words)

  if words > 0 {
    words_add_up(set, words - 1)
    rank_after_word(set, words - 1)
  }
}

pub proof fn rank_grows(set: [u32], low: Int, high: Int) {
  require low <= high
  claim rank(set, low) <= rank(set, high) <= rank(set, low) + high - low
  claim if low < high and holds(set, low) { rank(set, low) < rank(set, high) }
  decreases high - low

  if low < high { rank_grows(set, low, high - 1) }
}

pub proof fn rank_over_gap(set: [u32], low: Int, high: Int) {
  require low <= high, every row in low..high { not holds(set, row) }
  claim rank(set, high) == rank(set, low)
  decreases high - low

  if low < high { rank_over_gap(set, low, high - 1) }
}

pub proof fn rank_with_row(set: [u32], next: [u32], row: Int, limit: Int) {
  require 0 <= row,
    every other in 0..limit { holds(next, other) == (other == row or holds(set, other)) }
  claim rank(next, limit) == rank(set, limit) + Int(row < limit and not holds(set, row))
  decreases max(limit, 0)

  if limit > 0 { rank_with_row(set, next, row, limit - 1) }
}

// How many bits it takes to write a size.
pub spec fn width(rows: Int) -> Int {
  claim 0 <= result <= 57
  claim if rows <= 1 << 56 { rows < 1 << result }
  claim if 0 < rows <= 1 << 56 { 1 << result <= 2 * rows }
  claim if rows < 1 << 32 { result <= 32 }

  if 0 <= rows <= 1 << 56 { u64(rows).bit_width() } else { 0 }
}

// Whether a mask has just the rows from `first` up to `end` that aren't in the set.
spec fn are_missing(set: [u32], first: Int, end: Int, mask: u64) -> Bool {
  (every bit in 0..64 { first + bit < end or not has_bit(mask, bit) })
    and every row in first..end { holds(set, row) != has_bit(mask, row - first) }
}

proof fn block_lacks(set: [u32], rows: Int, number: Int, end: Int, mask: u64) {
  spec first = 64 * number

  require 0 <= first < rows, 2 * number + 2 <= set.size, min(first + 64, rows) <= end <= rows
  require every row in first + 64..end { holds(set, row) }
  require mask == ~block_of(set, number) & (u64.max_value() >> max(first + 64 - rows, 0))

  claim are_missing(set, first, end, mask)
}

pub proof fn highest_bit(mask: u64) {
  require mask != 0

  spec last = mask.bit_width() - 1
  claim has_bit(mask, last), u64(1) << last <= mask
  claim every bit in 0..64 { bit <= last or not has_bit(mask, bit) }
  claim every bit in 0..64 {
    has_bit(mask - (u64(1) << last), bit) == (bit < last and has_bit(mask, bit))
  }
}

proof fn last_is_missing(set: [u32], first: Int, end: Int, mask: u64) {
  require mask != 0, are_missing(set, first, end, mask)

  spec last = mask.bit_width() - 1
  claim first + last < end, not holds(set, first + last), u64(1) << last <= mask
  claim every row in first + last + 1..end { holds(set, row) }
  claim are_missing(set, first, first + last, mask - (u64(1) << last))

  highest_bit(mask)
}
