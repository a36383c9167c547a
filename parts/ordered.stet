// A set of numbers in which the nearest member above or below any number is quick to find.
//
// It's a set of bits, followed by a summary, which is a smaller set of the same kind. That has the
// number of each block that has members. It may also have some that no longer do, and a search
// drops those as it meets them. So a caller can remove a member just by clearing its bit.
import ./bits { block_bits }

// Returns how many words a set with this many blocks needs. It's empty when they're all 0.
pub fn size(blocks: Size) -> Size {
  decreases blocks

  2 * blocks + if blocks <= 1 { 0 } else { size(blocks.ceil_div(block_bits)) }
}

pub fn add(edit set: [u32], blocks: Size, member: Size) {
  decreases blocks

  number = member / block_bits
  bits.set_block(edit set, number, bits.block(set, number) | (u64(1) << (member % block_bits)))
  if blocks > 1 {
    add(edit set[2 * blocks..], blocks.ceil_div(block_bits), number)
  }
}

pub inline fn remove(edit set: [u32], member: Size) {
  number = member / block_bits
  bits.set_block(edit set, number, bits.block(set, number) & ~(u64(1) << (member % block_bits)))
}

// Returns the smallest member that's larger than `limit`.
pub fn above(edit set: [u32], blocks: Size, limit: Size) -> Size? {
  decreases blocks

  number = limit / block_bits
  near = (bits.block(set, number) >> (limit % block_bits)) >> 1
  if near != 0 { return limit + 1 + near.trailing_zeros() }
  if blocks <= 1 { return none }

  for _ in number..blocks {
    next = try above(edit set[2 * blocks..], blocks.ceil_div(block_bits), number)
    members = bits.block(set, next)
    if members != 0 { return block_bits * next + members.trailing_zeros() }
    remove(edit set[2 * blocks..], next)
  }

  panic("the summary has run out by now")
}

// Returns the largest member that's smaller than `limit`.
pub fn below(edit set: [u32], blocks: Size, limit: Size) -> Size? {
  decreases blocks

  number = limit / block_bits
  near = bits.block(set, number) & ((u64(1) << (limit % block_bits)) - 1)
  if near != 0 { return block_bits * number + near.bit_width() - 1 }
  if blocks <= 1 { return none }

  for _ in 0..=number {
    next = try below(edit set[2 * blocks..], blocks.ceil_div(block_bits), number)
    members = bits.block(set, next)
    if members != 0 { return block_bits * next + members.bit_width() - 1 }
    remove(edit set[2 * blocks..], next)
  }

  panic("the summary has run out by now")
}
