// What a summary has to hold, and lemmas about searching one block.
part of ordered

const most_blocks = 1 << 32

pub spec fn words_for(blocks: Int) -> Int {
  claim if blocks >= 0 { 2 * blocks <= result <= 4 * blocks }
  decreases max(blocks, 0)

  2 * blocks + if blocks <= 1 { 0 } else { words_for((blocks + 63) / 64) }
}

pub proof fn words_grow(fewer: Int, more: Int) {
  require 0 <= fewer <= more
  claim words_for(fewer) <= words_for(more)
  decreases more

  if fewer > 1 { words_grow((fewer + 63) / 64, (more + 63) / 64) }
}

// Whether the summary has a block's number.
spec fn is_listed(set: [u32], blocks: Int, number: Int) -> Bool {
  0 <= 2 * blocks <= set.size and holds(set[2 * blocks..], number)
}

// The summary has each block with a member, and none that's past the end.
spec fn is_summarized(set: [u32], blocks: Int) -> Bool {
  (every member in 0..64 * blocks {
    not holds(set, member) or is_listed(set, blocks, member / 64)
  }) and every number in blocks..64 * ((blocks + 63) / 64) { not is_listed(set, blocks, number) }
}

pub spec fn is_valid(set: [u32], blocks: Int) -> Bool {
  opaque

  claim if result { 1 <= blocks <= most_blocks and 2 * blocks <= set.size }
  decreases max(blocks, 0)

  1 <= blocks <= most_blocks
    and 2 * blocks <= set.size
    and (blocks == 1
      or is_summarized(set, blocks) and is_valid(set[2 * blocks..], (blocks + 63) / 64))
}

pub spec fn same_members(set: [u32], other: [u32], blocks: Int) -> Bool {
  every member in 0..64 * blocks { holds(set, member) == holds(other, member) }
}

pub proof fn zeros_are_valid(set: [u32], blocks: Int) {
  require 1 <= blocks <= most_blocks, words_for(blocks) <= set.size
  require every word in 0..set.size { set[word] == 0 }
  claim is_valid(set, blocks), bits.is_empty(set)
  decreases blocks

  if blocks > 1 { zeros_are_valid(set[2 * blocks..], (blocks + 63) / 64) }
}

// The summary needn't change, if any new members are in the block of one that was there before.
pub proof fn summary_still_covers(set: [u32], next: [u32], blocks: Int, neighbor: Int) {
  require is_valid(set, blocks), next.size == set.size
  require every word in 2 * blocks..set.size { next[word] == set[word] }
  require every member in 0..64 * blocks {
    if holds(next, member) {
      holds(set, member) or holds(set, neighbor) and neighbor / 64 == member / 64
    }
  }

  claim is_valid(next, blocks)
}

proof fn summary_is_searched(set: [u32], next: [u32], blocks: Int) {
  require is_valid(set, blocks), blocks > 1, next.size == set.size
  require every word in 0..2 * blocks { next[word] == set[word] }
  require is_valid(next[2 * blocks..], (blocks + 63) / 64)
  require same_members(next[2 * blocks..], set[2 * blocks..], (blocks + 63) / 64)
  claim is_valid(next, blocks), is_summarized(next, blocks), same_members(next, set, blocks)
}

spec fn with_bit(members: u64, bit: Int, is_set: Bool) -> u64 {
  require 0 <= bit < 64
  claim every other in 0..64 {
    has_bit(result, other) == if other == bit { is_set } else { has_bit(members, other) }
  }

  if is_set { members | (u64(1) <<% bit) } else { members & ~(u64(1) <<% bit) }
}

proof fn bit_is_set(set: [u32], next: [u32], member: Int, is_set: Bool) {
  spec number = member / 64

  require 0 <= member, 2 * number + 2 <= set.size, next.size == set.size
  require bits.block_of(next, number) == with_bit(bits.block_of(set, number), member % 64, is_set)
  require every word in 0..set.size { word / 2 == number or next[word] == set[word] }

  claim every other in 0..32 * set.size {
    holds(next, other) == if other == member { is_set } else { holds(set, other) }
  }

  bits.other_rows_stay(set, next, number, number + 1)
  bits.block_has_rows(set, number)
}

proof fn nearest_bits(members: u64, offset: Int) {
  require 0 <= offset < 64

  spec later = (members >> offset) >> 1
  spec earlier = members & ((u64(1) << offset) - 1)
  claim if later != 0 { has_bit(members, offset + 1 + later.trailing_zeros()) }
  claim every bit in 0..64 {
    if offset < bit <= offset + later.trailing_zeros() { not has_bit(members, bit) }
  }

  claim earlier.bit_width() <= offset, earlier == 0 or has_bit(members, earlier.bit_width() - 1)
  claim every bit in 0..64 {
    if earlier.bit_width() <= bit < offset { not has_bit(members, bit) }
  }
}

proof fn nearest_in_block(set: [u32], limit: Int) {
  spec first = 64 * (limit / 64)

  require 0 <= limit, 2 * (limit / 64) + 2 <= set.size

  spec later = (bits.block_of(set, limit / 64) >> (limit % 64)) >> 1
  spec earlier = bits.block_of(set, limit / 64) & ((u64(1) << (limit % 64)) - 1)
  spec next = if later == 0 { first + 64 } else { limit + 1 + later.trailing_zeros() }
  claim later == 0 or next < first + 64 and holds(set, next)
  claim every other in limit + 1..next { not holds(set, other) }
  claim first + earlier.bit_width() <= limit,
    earlier == 0 or holds(set, first + earlier.bit_width() - 1)
  claim every other in first + earlier.bit_width()..limit { not holds(set, other) }

  bits.block_has_rows(set, limit / 64)
  nearest_bits(bits.block_of(set, limit / 64), limit % 64)
}

proof fn outer_bits(members: u64) {
  require members != 0
  claim has_bit(members, members.trailing_zeros()), has_bit(members, members.bit_width() - 1)
  claim every bit in 0..64 {
    if has_bit(members, bit) { members.trailing_zeros() <= bit < members.bit_width() }
  }
}

pub proof fn ends_of_block(set: [u32], number: Int) {
  require 0 <= number, 2 * number + 2 <= set.size

  spec members = bits.block_of(set, number)
  spec lowest = 64 * number + members.trailing_zeros()
  spec highest = 64 * number + members.bit_width() - 1
  claim if members != 0 {
    lowest <= highest and holds(set, lowest) and holds(set, highest)
  }

  claim every other in 64 * number..64 * number + 64 {
    if holds(set, other) { members != 0 and lowest <= other <= highest }
  }

  bits.block_has_rows(set, number)
  if members != 0 { outer_bits(members) }
}
