// Sorts a list's identifiers, each with the row that it came from.
//
// This is a radix sort that starts at the highest digit. One pass over main memory splits a million
// identifiers into buckets that fit in the cache, where a pass for each digit would take six. Each
// digit is chosen from the range of the identifiers in hand, so bits that they share cost nothing.

// An entry is an identifier's low half, its high half and its row.
pub const entry_words = 3

// The places that a pass writes to should all stay in the cache.
const max_digit_bits = 11
const cache_line_words = 16

// A bucket of up to this many entries is left to insertion sort.
const small_bucket = 24

pub inline fn id_at(entries: [u32], index: Int) -> u64 {
  entry = entries.chunk(index, entry_words)
  u64(entry[0]) | (u64(entry[1]) << 32)
}

pub inline fn row_at(entries: [u32], index: Int) -> u32 { entries.chunk(index, entry_words)[2] }

inline fn put(edit entries: [u32], index: Int, id: u64, row: u32) {
  edit entry = entries.chunk(index, entry_words)
  entry[0] = u32.wrap(id)
  entry[1] = u32(id >> 32)
  entry[2] = row
}

// Returns how many words of scratch space `sort` needs for this many identifiers.
pub fn scratch_size(size: u32) -> Size { (1 << digit_bits(size)) + entry_words * Int(size) }

// Fills `entries` with the identifiers and their rows, in order of identifier.
pub fn sort(ids: [u64], edit entries: [u32], edit scratch: [u32]) {
  require entries.size == entry_words * ids.size, scratch.size >= scratch_size(u32(ids.size))

  // Rows are often still in the order in which they were numbered.
  if ids.is_sorted() {
    for row, id in ids { put(edit entries, row, id, u32(row)) }
    return
  }

  scratch.edit_split(1 << digit_bits(ids.size), (counts, spare) => {
    dealt = deal(row => ids[row], row => u32(row), edit entries, edit counts)
    sort_buckets(edit entries, dealt, edit counts, edit spare)
  })
}

// A small group gets a few buckets for each entry, so that most entries are alone in theirs.
fn digit_bits(size: Size) -> Int { min(u64(size).bit_width() + 1, max_digit_bits) }

type Shift = Int where 0 <= it < 64

// How a group of entries was split into buckets.
data Dealt { lowest: u64, shift: Shift, largest_bucket: Size }

inline fn Dealt.bucket(self, id: u64) -> u64 { (id - @lowest) >> @shift }

// Writes a group to `entries`, ordered by the highest digit in which its identifiers differ.
inline fn deal(
  id_of: fn(Int) -> u64,
  row_of: fn(Int) -> u32,
  edit entries: [u32],
  edit counts: [u32],
) -> Dealt {
  size = entries.size / entry_words
  var lowest = id_of(0), highest = lowest
  for index in 1..size {
    lowest = min(lowest, id_of(index))
    highest = max(highest, id_of(index))
  }

  shift = max((highest - lowest).bit_width() - digit_bits(size), 0)
  var dealt = Dealt { lowest, shift, largest_bucket: 0 }
  edit places = counts[..Int(dealt.bucket(highest)) + 1]
  places.fill(0)
  for index in 0..size { places[dealt.bucket(id_of(index))] += 1 }

  // Each count becomes the place for its bucket's next entry.
  var start = u32(0)
  for edit place in places {
    dealt.largest_bucket = max(dealt.largest_bucket, Int(place))
    start += replace(edit place, start)
  }

  for index in 0..size {
    id = id_of(index)
    edit place = places[dealt.bucket(id)]
    put(edit entries, place, id, row_of(index))
    place += 1

    // There are too many buckets for the processor to fetch their next cache lines by itself.
    entries.prefetch(entry_words * Int(place) + cache_line_words)
  }

  dealt
}

// Finishes sorting a group that has been dealt. Each level of the recursion uses up at least six of
// an identifier's 64 bits, so it's never more than 11 deep.
fn sort_buckets(edit entries: [u32], dealt: Dealt, edit counts: [u32], edit spare: [u32]) {
  claim terminates
  decreases dealt.shift

  if dealt.shift == 0 { return }  // The identifiers in a bucket are all equal.
  if dealt.largest_bucket <= small_bucket { return insertion_sort(edit entries) }

  size = entries.size / entry_words
  var start = 0
  while start < size {
    number = dealt.bucket(id_at(entries, start))
    var end = start + 1
    while end < size and dealt.bucket(id_at(entries, end)) == number { end += 1 }

    edit bucket = entries[entry_words * start..entry_words * end]
    if end - start <= small_bucket {
      insertion_sort(edit bucket)
    } else {
      spare[..bucket.size].copy_from(bucket)
      inner = deal(at => id_at(spare, at), at => row_at(spare, at), edit bucket, edit counts)
      if inner.shift >= dealt.shift { panic("a bucket should differ only in its lower digits") }
      sort_buckets(edit bucket, inner, edit counts, edit spare)
    }

    start = end
  }
}

fn insertion_sort(edit entries: [u32]) {
  for index in 1..entries.size / entry_words {
    id = id_at(entries, index)
    if id_at(entries, index - 1) <= id { continue }

    row = row_at(entries, index)
    var hole = index
    while hole > 0 and id_at(entries, hole - 1) > id {
      put(edit entries, hole, id_at(entries, hole - 1), row_at(entries, hole - 1))
      hole -= 1
    }

    put(edit entries, hole, id, row)
  }
}
