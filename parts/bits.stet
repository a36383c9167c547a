// Sets of rows, with a bit for each. The workspace is made of u32s, and a set uses them in pairs,
// which the compiler reads and writes as one 64-bit block.
part proofs/bits

import masks

pub const block_bits = 64

// Returns how many words a set needs, to hold any row below `rows`.
pub fn size(rows: Size) -> Size { 2 * rows.ceil_div(block_bits) }

pub inline fn block(set: [u32], number: Int) -> u64 {
  claim result == block_of(set, number)

  pair = set.chunk(number, 2)
  u64(pair[0]) | (u64(pair[1]) << 32)
}

pub inline fn set_block(edit set: [u32], number: Int, members: u64) {
  claim block_of(set, number) == members
  claim every word in 0..set.size { word / 2 == number or set[word] == (old set)[word] }

  edit pair = set.chunk(number, 2)
  pair[0] = u32.wrap(members)
  pair[1] = u32(members >> 32)
}

pub inline fn clear(edit set: [u32]) {
  claim is_empty(set)

  set.fill(0)
}

pub inline fn add(edit set: [u32], row: u32) {
  claim holds(set, row)
  claim every other in 0..32 * set.size {
    holds(set, other) == (other == row or holds(old set, other))
  }

  set[row / 32] |= u32(1) << (row % 32)
  prove every other in 0..32 * set.size {
    holds(set, other) == (other == row or holds(old set, other))
  } by {
    unfold holds(set, other)
  }
}

// Adds the rows from `start` up to `end`.
internal fn add_range(edit set: [u32], start: Size, end: Size) {
  proved require end <= 32 * set.size
  claim never panics
  claim every row in 0..32 * set.size {
    holds(set, row) == (start <= row < end or holds(old set, row))
  }

  if start >= end { return }

  from_start = u32.max_value() <<% (start % 32)
  through_end = u32.max_value() >> (31 - (end - 1) % 32)
  edit words = set[start / 32..(end - 1) / 32 + 1]
  if words.size == 1 {
    words[0] |= from_start & through_end
  } else {
    words[0] |= from_start
    words[1..words.size - 1].fill(u32.max_value())
    words[words.size - 1] |= through_end
  }
}

pub inline fn has(set: [u32], row: u32) -> Bool {
  claim result == holds(set, row)

  (set[row / 32] >> (row % 32)) & 1 == 1
}

// Returns how many members of a row's own word are less than it.
pub inline fn count_below(word: u32, row: u32) -> u32 {
  u32((word & ~(u32.max_value() <<% (row % 32))).count_ones())
}

pub simd fn count(set: [u32]) -> Int {
  claim never panics
  claim result == rank(set, 32 * set.size)

  proof words_add_up(set, set.size)
  set.sum(word => word.count_ones())
}

// Calls `visit` with the position of each bit that's set, from the lowest.
pub inline fn each_in_block<E>(members: u64, visit: fn(Int) fails E) fails E {
  var left = members
  while left != 0 {
    invariant every lane in 0..64 {
      has_bit(left, lane) == (has_bit(members, lane) and lane >= masks.first_set_bit(left))
    }

    decreases left

    visit(masks.first_set_bit(left))
    left = masks.clear_first_set_bit(left)
  }
}

// Calls `visit` with each row below `rows` that isn't in the set, from the last to the first.
// `latest` is the row of the latest call, for `visit`'s invariants to name.
internal inline fn each_missing<E>(
  set: [u32],
  rows: Size,
  edit latest: ProofOnly<Int>,
  visit: fn(Size) fails E,
) fails E {
  proved require latest == rows
  claim if succeeds {
    0 <= latest <= rows and every row in 0..latest { holds(set, row) }
  }

  for number in reverse 0..rows.ceil_div(block_bits) {
    invariant min(block_bits * number, rows) <= latest <= rows
    invariant every row in block_bits * number..latest { holds(set, row) }

    first = block_bits * number
    var missing = ~block(set, number) & (u64.max_value() >> max(first + block_bits - rows, 0))
    proof block_lacks(set, rows, number, latest, missing)
    while missing != 0 {
      invariant first <= latest <= rows, are_missing(set, first, latest, missing)
      decreases missing

      bit = missing.bit_width() - 1
      proof last_is_missing(set, first, latest, missing)
      visit(first + bit)
      latest = proof_only(first + bit)
      missing -= u64(1) << bit
    }
  }
}

// Whether a row is in a set.
pub spec fn holds(set: [u32], row: Int) -> Bool {
  opaque

  claim if result { 0 <= row < 32 * set.size }

  0 <= row < 32 * set.size and has_bit32(set[row / 32], row % 32)
}

pub spec fn is_empty(set: [u32]) -> Bool {
  every row in 0..32 * set.size { not holds(set, row) }
}

// How many of a set's members are less than `limit`.
pub spec fn rank(set: [u32], limit: Int) -> Int {
  claim 0 <= result <= max(limit, 0)

  if limit <= 0 { 0 } else { rank(set, limit - 1) + Int(holds(set, limit - 1)) }
}

// How many of a mask's bits are set, below bit `limit`.
pub spec fn ones(mask: u64, limit: Int) -> Int {
  claim 0 <= result <= max(limit, 0)

  if limit <= 0 { 0 } else { ones(mask, limit - 1) + Int(has_bit(mask, limit - 1)) }
}
