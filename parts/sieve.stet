// Picks out the few rows of a list that need sorting, when most of its rows are already matched.
//
// Those are the rows that might share an identifier with another row, or might have one that's
// being looked for. Each identifier has three bits in one word of a filter. A row whose bits are
// all set already is a suspect, and a second pass collects every row that has a suspect's bits. So
// the sieve may pick a row that it needn't, but never misses one.
part proofs/sieve

import masks
import cpu/simd
import cpu/simd512

import ./bits
import ./radix

const lanes = 32

// A short list gets a roomy filter, so that it often has no suspects and needs no second pass. A
// long one's is kept to what fits in the cache, as far as eight bits for each row allow.
const roomy_words = 1 << 11
const cached_words = 1 << 18

// Returns how many words the filter needs for this many rows, which is a power of two.
pub fn filter_size(rows: Size) -> Size {
  claim never panics
  claim result == filter_words(rows)

  whole = 1 << u64(rows).bit_width()
  max(min(2 * whole, roomy_words), max(min(whole / 2, cached_words), whole / 4))
}

// A print is the high half of a sort key.
inline fn print_of(id: u64, multiplier: u64) -> u32 {
  claim result == print_for(id, multiplier)

  u32((id *% multiplier) >> 32)
}

inline fn bits_of(print: u32) -> u32 {
  claim result == bits_for(print)

  (u32(1) << (print % 32)) | (u32(1) << ((print >> 5) % 32)) | (u32(1) << ((print >> 10) % 32))
}

type Shift = Int where 0 <= it < 32

// How far a print is shifted to give its word, in a filter of at least two words.
fn shift_for(words: Size) -> Shift { 33 - u64(words).bit_width() }

// Writes to `picked` each row that may repeat another, or have the identifier of one of the
// `wanted` rows of `others`. Returns how many there are, or none if they don't fit.
internal fn pick(
  ids: [u64],
  others: [u64],
  wanted: [u32],
  edit picked: [u32],
  edit memory: [u32],
) -> Size? {
  proved require ids.size <= radix.absent, memory.size >= filter_words(ids.size)
  proved require every row in wanted { row < others.size }
  claim never panics
  claim if result is some(count) { are_rows(picked, count, ids.size) }

  // No row is missed.
  claim if result is some(count) {
    every row in 0..ids.size {
      every other in 0..ids.size {
        if other != row and ids[other] == ids[row] { is_among(picked, count, row) }
      }
    }
  }

  claim if result is some(count) {
    every row in 0..ids.size {
      every index in 0..wanted.size {
        if others[wanted[index]] == ids[row] { is_among(picked, count, row) }
      }
    }
  }

  most_words = filter_size(ids.size)
  for multiplier in radix.multipliers {
    suspects = find_suspects(ids, multiplier, edit picked, edit memory[..most_words]) else continue
    if suspects + wanted.size == 0 { return 0 }

    edit filter = memory[..min(8 << u64(suspects + wanted.size).bit_width(), most_words)]
    make_filter(picked[..suspects], others, wanted, multiplier, edit filter)

    if collect(ids, multiplier, filter, edit picked) is some(count) { return count }
  }

  none
}

// Makes a filter of the suspects' prints and the wanted rows'.
inline fn make_filter(
  suspects: [u32],
  others: [u64],
  wanted: [u32],
  multiplier: u64,
  edit filter: [u32],
) {
  proved require is_filter_size(filter.size), every row in wanted { row < others.size }
  claim never panics
  claim every index in 0..suspects.size { covers(filter, suspects[index]) }
  claim every index in 0..wanted.size {
    covers(filter, print_for(others[wanted[index]], multiplier))
  }

  shift = shift_for(filter.size)
  filter.fill(0)
  for done, print in suspects {
    invariant every index in 0..done { covers(filter, suspects[index]) }

    _ = add(edit filter, print >> shift, bits_of(print), proof_only(print))
  }

  for row in wanted {
    invariant every index in 0..suspects.size { covers(filter, suspects[index]) }

    print = print_of(others[row], multiplier)
    _ = add(edit filter, print >> shift, bits_of(print), proof_only(print))
  }
}

// Writes the prints of the rows whose bits were all set by earlier rows, and returns their number.
simd fn find_suspects(
  ids: [u64],
  multiplier: u64,
  edit suspects: [u32],
  edit filter: [u32],
) -> Size? {
  proved require is_filter_size(filter.size)
  claim never panics
  claim if result is some(count) { has_suspects(suspects, count, ids, ids.size, multiplier) }

  simd512.enable()
  filter.fill(0)
  shift = shift_for(filter.size)
  whole = ids.size - ids.size % lanes
  var count = 0
  spec var done = 0
  for first in 0..whole by lanes {
    invariant done == first
    invariant covers_rows(filter, ids, done, multiplier)
    invariant has_suspects(suspects, count, ids, done, multiplier)

    if count > suspects.size - lanes { return none }

    group = ids[first..first + lanes]
    var words = [u32(0); lanes], marks = [u32(0); lanes]
    for lane in 0..lanes { words[lane] = print_of(group[lane], multiplier) >> shift }

    for lane in 0..lanes { marks[lane] = bits_of(print_of(group[lane], multiplier)) }

    for lane in 0..lanes {
      spec print = print_for(ids[done], multiplier)
      if not add(edit filter, words[lane], marks[lane], proof_only(print)) {
        suspects[count] = print_of(group[lane], multiplier)
        count += 1
      }

      spec done += 1
    }
  }

  if count > suspects.size - ids.size % lanes { return none }
  for row in whole..ids.size {
    invariant covers_rows(filter, ids, row, multiplier)
    invariant has_suspects(suspects, count, ids, row, multiplier)

    print = print_of(ids[row], multiplier)
    suspects[count] = print
    count += Int(not add(edit filter, print >> shift, bits_of(print), proof_only(print)))
  }

  count
}

// Sets a print's bits in its word, and returns whether any of them is new.
inline fn add(edit filter: [u32], word: u32, marks: u32, print: ProofOnly<u32>) -> Bool {
  proved require is_filter_size(filter.size)
  proved require word == word_for(print, filter.size) and marks == bits_for(print)
  claim never panics
  claim covers(filter, print), not (result and covers(old filter, print))
  claim every other: u32 {
    if covers(old filter, other) { covers(filter, other) }
  }

  before = filter[word]
  filter[word] |= marks
  proof print_is_added(old filter, filter, print, print)

  filter[word] != before
}

// Writes the rows whose bits are all in the filter, and returns their number.
simd fn collect(ids: [u64], multiplier: u64, filter: [u32], edit rows: [u32]) -> Size? {
  proved require is_filter_size(filter.size), ids.size <= radix.absent
  claim never panics
  claim if result is some(count) { has_covered(rows, count, filter, ids, ids.size, multiplier) }

  simd512.enable()
  simd.enable_gathers()
  shift = shift_for(filter.size)
  whole = ids.size - ids.size % lanes
  var count = 0
  for first in 0..whole by lanes {
    invariant has_covered(rows, count, filter, ids, first, multiplier)

    if count > rows.size - lanes { return none }

    covered = covered_lanes(ids[first..first + lanes], multiplier, filter, shift)
    bits.each_in_block(covered, lane => {
      invariant count <= rows.size - lanes + min(lane, lanes)
      invariant has_covered(rows, count, filter, ids, first + min(lane, lanes), multiplier)

      spec earlier = rows
      rows[count] = u32(first + lane)
      count += 1
      proof list_grows(earlier, count - 1, rows, count)
    })
  }

  if count > rows.size - ids.size % lanes { return none }
  for row in whole..ids.size {
    invariant count <= rows.size - (ids.size - row)
    invariant has_covered(rows, count, filter, ids, row, multiplier)

    print = print_of(ids[row], multiplier)
    spec (earlier, earlier_count) = (rows, count)
    proof unfold covers(filter, print)
    rows[count] = u32(row)
    count += Int(~filter[print >> shift] & bits_of(print) == 0)
    proof list_grows(earlier, earlier_count, rows, count)
  }

  count
}

// Returns a bit for each identifier whose bits are all in the filter.
inline fn covered_lanes(group: [u64], multiplier: u64, filter: [u32], shift: Shift) -> u64 {
  proved require group.size == lanes, is_filter_size(filter.size), shift == shift_in(filter.size)
  claim never panics
  claim every lane in 0..64 {
    has_bit(result, lane) == (lane < lanes and covers(filter, print_for(group[lane], multiplier)))
  }

  var prints = [u32(0); lanes], lacking = [u32(0); lanes]
  for lane in 0..lanes { prints[lane] = print_of(group[lane], multiplier) }

  for lane in 0..lanes { lacking[lane] = filter[prints[lane] >> shift] }

  for lane in 0..lanes { lacking[lane] = ~lacking[lane] & bits_of(prints[lane]) }

  masks.bitmask_x32(lane => lacking[lane] == 0)
}
