// A set of numbers in which the nearest member above or below any number is quick to find.
//
// It's a set of bits, followed by a summary, which is a smaller set of the same kind. That has the
// number of each block that has members. It may also have some that no longer do, and a search
// drops those as it meets them. So a caller can remove a member just by clearing its bit.
part proofs/ordered

import ./bits { block_bits, holds }

// Returns how many words a set with this many blocks needs. It's empty when they're all 0.
internal fn size(blocks: Size) -> Size {
  proved require blocks <= most_blocks
  claim never panics except ["deep recursion"]
  claim result == words_for(blocks)
  decreases blocks

  2 * blocks + if blocks <= 1 { 0 } else { size(blocks.ceil_div(block_bits)) }
}

internal fn add(edit set: [u32], blocks: Size, member: Size) {
  proved require is_valid(set, blocks), member < block_bits * blocks
  claim never panics except ["deep recursion"]
  claim is_valid(set, blocks)
  claim every other in 0..block_bits * blocks {
    holds(set, other) == (other == member or holds(old set, other))
  }

  decreases blocks

  number = member / block_bits
  bits.set_block(edit set, number, bits.block(set, number) | (u64(1) << (member % block_bits)))
  proof bit_is_set(old set, set, member, true)
  if blocks > 1 {
    spec before = set
    prove set[2 * blocks..] == (old set)[2 * blocks..]
    add(edit set[2 * blocks..], blocks.ceil_div(block_bits), number)
    proof bits.other_rows_stay(before, set, blocks, set.size)
  }
}

internal inline fn remove(edit set: [u32], blocks: Size, member: Size) {
  proved require is_valid(set, blocks), member < block_bits * blocks
  claim never panics
  claim is_valid(set, blocks)
  claim every other in 0..block_bits * blocks {
    holds(set, other) == (other != member and holds(old set, other))
  }

  number = member / block_bits
  bits.set_block(edit set, number, bits.block(set, number) & ~(u64(1) << (member % block_bits)))
  proof bit_is_set(old set, set, member, false)
}

// Takes an empty block's number out of the summary.
inline fn forget_block(edit set: [u32], blocks: Size, number: Size) {
  proved require is_valid(set, blocks), 1 < blocks, number < blocks, bits.block_of(set, number) == 0
  claim never panics
  claim is_valid(set, blocks), same_members(set, old set, blocks)
  claim every other in 0..blocks {
    is_listed(set, blocks, other) == (other != number and is_listed(old set, blocks, other))
  }

  remove(edit set[2 * blocks..], blocks.ceil_div(block_bits), number)
}

// Returns the smallest member that's larger than `limit`.
internal fn above(edit set: [u32], blocks: Size, limit: Size) -> Size? {
  proved require is_valid(set, blocks), limit < block_bits * blocks
  claim never panics except ["deep recursion"]
  claim is_valid(set, blocks), same_members(set, old set, blocks)
  claim if result is some(found) { limit < found < block_bits * blocks and holds(set, found) }
  claim every other in limit + 1..(result else (block_bits * blocks)) { not holds(set, other) }
  decreases blocks

  number = limit / block_bits
  proof nearest_in_block(set, limit)
  near = (bits.block(set, number) >> (limit % block_bits)) >> 1
  if near != 0 { return limit + 1 + near.trailing_zeros() }
  if blocks <= 1 { return none }

  for passed in number..blocks {
    invariant is_valid(set, blocks), same_members(set, old set, blocks), passed < blocks
    invariant every other in number + 1..passed + 1 { not is_listed(set, blocks, other) }

    spec before = set
    found = above(edit set[2 * blocks..], blocks.ceil_div(block_bits), number)
    proof summary_is_searched(before, set, blocks)
    next = try found
    members = bits.block(set, next)
    proof ends_of_block(set, next)
    if members != 0 { return block_bits * next + members.trailing_zeros() }
    forget_block(edit set, blocks, next)
  }

  panic("the summary has run out by now")
}

// Returns the largest member that's smaller than `limit`.
internal fn below(edit set: [u32], blocks: Size, limit: Size) -> Size? {
  proved require is_valid(set, blocks), limit < block_bits * blocks
  claim never panics except ["deep recursion"]
  claim is_valid(set, blocks), same_members(set, old set, blocks)
  claim if result is some(found) { found < limit and holds(set, found) }
  claim every other in 0..limit {
    not holds(set, other) or result is some(found) and other <= found
  }

  decreases blocks

  number = limit / block_bits
  proof nearest_in_block(set, limit)
  near = bits.block(set, number) & ((u64(1) << (limit % block_bits)) - 1)
  if near != 0 { return block_bits * number + near.bit_width() - 1 }
  if blocks <= 1 { return none }

  for passed in reverse 0..number + 1 {
    invariant is_valid(set, blocks), same_members(set, old set, blocks), passed > 0
    invariant every other in passed - 1..number { not is_listed(set, blocks, other) }

    spec before = set
    found = below(edit set[2 * blocks..], blocks.ceil_div(block_bits), number)
    proof summary_is_searched(before, set, blocks)
    next = try found
    members = bits.block(set, next)
    proof ends_of_block(set, next)
    if members != 0 { return block_bits * next + members.bit_width() - 1 }
    forget_block(edit set, blocks, next)
  }

  panic("the summary has run out by now")
}
