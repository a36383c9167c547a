// Picks out the few rows of a list that need sorting, when most of its rows are already matched.
//
// Those are the rows that might share an identifier with another row, or might have one that's
// being looked for. Each identifier has three bits in one word of a filter. A row whose bits are
// all set already is a suspect, and a second pass collects every row that has a suspect's bits. So
// the sieve may pick a row that it needn't, but never misses one.
import masks
import cpu/simd
import cpu/simd512

import ./bits
import ./radix

const lanes = 32

// A short list gets a roomy filter, so that it often has no suspects and needs no second pass. A
// long one's is kept to what fits in the cache, as far as eight bits for each row allow.
const roomy_words = 1 << 11
const cached_words = 1 << 18

// Returns how many words the filter needs for this many rows, which is a power of two.
pub fn filter_size(rows: Size) -> Size {
  whole = 1 << u64(rows).bit_width()
  max(min(2 * whole, roomy_words), max(min(whole / 2, cached_words), whole / 4))
}

// A print is the high half of a sort key.
inline fn print_of(id: u64, multiplier: u64) -> u32 { u32((id *% multiplier) >> 32) }

inline fn bits_of(print: u32) -> u32 {
  (u32(1) << (print % 32)) | (u32(1) << ((print >> 5) % 32)) | (u32(1) << ((print >> 10) % 32))
}

type Shift = Int where 0 <= it < 32

// How far a print is shifted to give its word, in a filter of at least two words.
fn shift_for(words: Size) -> Shift { 33 - u64(words).bit_width() }

// Writes to `picked` each row that may repeat another, or have the identifier of one of the
// `wanted` rows of `others`. Returns how many there are, or none if they don't fit.
pub fn pick(
  ids: [u64],
  others: [u64],
  wanted: [u32],
  edit picked: [u32],
  edit memory: [u32],
) -> Size? {
  most_words = filter_size(ids.size)
  for multiplier in radix.multipliers {
    suspects = find_suspects(ids, multiplier, edit picked, edit memory[..most_words]) else continue
    if suspects + wanted.size == 0 { return 0 }

    edit filter = memory[..min(8 << u64(suspects + wanted.size).bit_width(), most_words)]
    shift = shift_for(filter.size)
    filter.fill(0)
    for print in picked[..suspects] { filter[print >> shift] |= bits_of(print) }
    for row in wanted {
      print = print_of(others[row], multiplier)
      filter[print >> shift] |= bits_of(print)
    }

    if collect(ids, multiplier, filter, edit picked) is some(count) { return count }
  }

  none
}

// Writes the prints of the rows whose bits were all set by earlier rows, and returns their number.
simd fn find_suspects(
  ids: [u64],
  multiplier: u64,
  edit suspects: [u32],
  edit filter: [u32],
) -> Size? {
  simd512.enable()
  filter.fill(0)
  shift = shift_for(filter.size)
  whole = ids.size - ids.size % lanes
  var count = 0
  for first in 0..whole by lanes {
    if count > suspects.size - lanes { return none }

    group = ids[first..first + lanes]
    var words = [u32(0); lanes], marks = [u32(0); lanes]
    for lane in 0..lanes { words[lane] = print_of(group[lane], multiplier) >> shift }
    for lane in 0..lanes { marks[lane] = bits_of(print_of(group[lane], multiplier)) }
    for lane in 0..lanes {
      if not add(edit filter[words[lane]], marks[lane]) {
        suspects[count] = print_of(group[lane], multiplier)
        count += 1
      }
    }
  }

  if count > suspects.size - ids.size % lanes { return none }
  for id in ids[whole..] {
    print = print_of(id, multiplier)
    suspects[count] = print
    count += Int(not add(edit filter[print >> shift], bits_of(print)))
  }

  count
}

// Sets bits in a word, and returns whether any of them is new.
inline fn add(edit word: u32, marks: u32) -> Bool {
  before = word
  word |= marks
  word != before
}

// Writes the rows whose bits are all in the filter, and returns their number.
simd fn collect(ids: [u64], multiplier: u64, filter: [u32], edit rows: [u32]) -> Size? {
  simd512.enable()
  simd.enable_gathers()
  shift = shift_for(filter.size)
  whole = ids.size - ids.size % lanes
  var count = 0
  for first in 0..whole by lanes {
    if count > rows.size - lanes { return none }

    group = ids[first..first + lanes]
    var prints = [u32(0); lanes], lacking = [u32(0); lanes]
    for lane in 0..lanes { prints[lane] = print_of(group[lane], multiplier) }
    for lane in 0..lanes { lacking[lane] = filter[prints[lane] >> shift] }
    for lane in 0..lanes { lacking[lane] = ~lacking[lane] & bits_of(prints[lane]) }
    bits.each_in_block(masks.bitmask_x32(lane => lacking[lane] == 0), lane => {
      rows[count] = u32(first + lane)
      count += 1
    })
  }

  if count > rows.size - ids.size % lanes { return none }
  for row in whole..ids.size {
    print = print_of(ids[row], multiplier)
    rows[count] = u32(row)
    count += Int(~filter[print >> shift] & bits_of(print) == 0)
  }

  count
}
