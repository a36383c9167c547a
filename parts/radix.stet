// Radix sorts a list's rows by identifier, so that the row with a given identifier can be found.
//
// The sort key is the identifier, scrambled in a way that keeps different ones different. That
// spreads counters and timestamps evenly over the digits. The sort starts at the key's highest
// digit, which is so wide that one counting pass leaves only a few rows in a bucket. Those are left
// as they are, since one vector compares them all. A crowded bucket is sorted by the later digits.
//
// An entry is one word. Its low bits are a row, and the others are its tag, which is as many of the
// key's bits after the first digit as fit.
import masks

// What a search gives for an identifier that isn't there. No list has such a row.
pub const absent = u32.max_value()

// How many entries are compared at once.
const lanes = 16

// A bucket with more entries than this is sorted in full.
const small_bucket = 32

// The entries of a longer list don't stay in the processor's own cache, so they're prefetched.
const cached_rows = 150_000
const prefetch_distance = 24

// How many identifiers go through each stage of `find_each` together.
const batch_size = 128

// A key is an identifier times one of these. They're odd, so each identifier has a key of its own.
// Any multiplier bunches up identifiers that are evenly spaced by certain amounts, as the first
// does for 65,536, so the next is tried if a bucket is crowded.
pub const multipliers: [u64; 3] = [
  0x9e37_79b9_7f4a_7c15, 0xbf58_476d_1ce4_e5b9, 0x94d0_49bb_1331_11eb,
]

// How a key is made, where the first digit and the tag are in it, and where an entry has its row.
data Layout { multiplier: u64, shift: Int where 0 <= it <= 32, row_mask: u32 }

fn Layout.new(entries: Size, rows: Size, attempt: Size) -> Layout {
  row_mask = u32((1 << u64(rows).bit_width()) - 1)
  Layout { multiplier: multipliers[attempt], shift: 32 - digit_bits(entries), row_mask }
}

// There are four to eight entries for each bucket.
fn digit_bits(entries: Size) -> Int { max(u64(entries).bit_width() - 3, 0) }

inline fn Layout.key(self, id: u64) -> u64 { id *% @multiplier }
inline fn Layout.digit(self, id: u64) -> u32 { u32((@key(id) >> @shift) >> 32) }
inline fn Layout.tag(self, id: u64) -> u32 { u32.wrap(@key(id) >> @shift) & ~@row_mask }

// Some of a list's rows, sorted. The entries of bucket b run from `starts[b]` to `starts[b + 1]`.
// After the last come `lanes` spare ones, so that a whole vector can be read at any bucket.
pub type Sorted { ids: [u64], layout: Layout, starts: [u32], entries: [u32] }

// Returns how many words of memory it takes to sort this many rows. They hold the starts, the
// entries, and last the number of the multiplier.
pub fn memory_size(rows: Size) -> Size { (1 << digit_bits(rows)) + 1 + rows + lanes + 1 }

// Reads the memory in which `size` of a list's rows have been sorted.
pub fn Sorted.new(ids: [u64], size: Size, memory: [u32]) -> Sorted {
  split = (1 << digit_bits(size)) + 1
  end = memory_size(size) - 1
  layout = Layout(size, ids.size, memory[end])
  Sorted { ids, layout, starts: memory[..split], entries: memory[split..end] }
}

// Sorts all of a list's rows.
pub simd fn sort(ids: [u64], edit memory: [u32]) {
  sort_any(ids, ids.size, index => index, edit memory)
}

// Sorts just the given rows.
pub simd fn sort_rows(ids: [u64], rows: [u32], edit memory: [u32]) {
  sort_any(ids, rows.size, index => Int(rows[index]), edit memory)
}

inline fn sort_any(ids: [u64], size: Size, row_at: fn(Int) -> Int, edit memory: [u32]) {
  split = (1 << digit_bits(size)) + 1
  var attempt = 0, largest = u32(0)
  for next in 0..multipliers.size {
    attempt = next
    trial = Layout(size, ids.size, attempt)
    edit counts = memory[..split]
    counts.fill(0)
    for index in 0..size { counts[trial.digit(ids[row_at(index)])] += 1 }
    largest = counts.max() else 0
    if largest <= small_bucket { break }
  }

  layout = Layout(size, ids.size, attempt)
  memory[memory_size(size) - 1] = u32(attempt)
  memory[..memory_size(size) - 1].edit_split(split, (starts, entries) => {
    // Each count becomes its bucket's end, and comes down to its start as the bucket is filled.
    var end = u32(0)
    for edit place in starts {
      end += place
      place = end
    }

    prefetched = if size > cached_rows { size - prefetch_distance } else { 0 }
    for index in 0..prefetched {
      entries.prefetch(Int(starts[layout.digit(ids[row_at(index + prefetch_distance)])]) - 1)
      deal(ids, row_at(index), layout, edit starts, edit entries)
    }

    for index in prefetched..size { deal(ids, row_at(index), layout, edit starts, edit entries) }
    entries[size..].fill(if size == 0 { 0 } else { entries[0] })
    if largest > small_bucket { sort_crowded(ids, layout, starts, edit entries) }
  })
}

inline fn deal(ids: [u64], row: Int, layout: Layout, edit starts: [u32], edit entries: [u32]) {
  edit place = starts[layout.digit(ids[row])]
  place -= 1
  entries[place] = layout.tag(ids[row]) | u32(row)
}

fn sort_crowded(ids: [u64], layout: Layout, starts: [u32], edit entries: [u32]) {
  for number in 1..starts.size {
    edit bucket = entries[starts[number - 1]..starts[number]]
    if bucket.size > small_bucket { sort_by_bits(ids, layout, edit bucket, 32 + layout.shift) }
  }
}

// Sorts entries whose keys differ only in their lowest `width` bits, in place and a bit at a time.
fn sort_by_bits(ids: [u64], layout: Layout, edit entries: [u32], width: Int) {
  require 0 <= width <= 64
  claim terminates
  decreases width

  if width == 0 or entries.size < 2 { return }

  var zeros = 0
  for index in 0..entries.size {
    bit = (layout.key(ids[entries[index] & layout.row_mask]) >> (width - 1)) & 1
    entries.swap(zeros, index)
    zeros += Int(bit == 0)
  }

  sort_by_bits(ids, layout, edit entries[..zeros], width - 1)
  sort_by_bits(ids, layout, edit entries[zeros..], width - 1)
}

// Returns the row that has this identifier, or `absent`. If several have it, then every search
// gives the same one of them.
pub inline fn Sorted.find(self, id: u64) -> u32 {
  if @entries.size == lanes { return absent }
  @confirm(id, @guess(@starts[@layout.digit(id)], @layout.tag(id)))
}

// Finds each of the identifiers, and calls `visit` with its index among them and its row.
pub inline fn Sorted.find_each(self, wanted: [u64], visit: fn(Int, u32)) {
  if @entries.size == lanes {
    for index in 0..wanted.size { visit(index, absent) }
    return
  }

  // Each stage fetches what the next will read, and only the last has a branch.
  var found = [u32(0); batch_size]
  for first in 0..wanted.size by batch_size {
    batch = wanted[first..].first_items(batch_size)
    for lane, id in batch {
      found[lane] = @starts[@layout.digit(id)]
      @entries.prefetch(found[lane])
      @entries.prefetch(Int(found[lane]) + lanes - 1)
    }

    for lane, id in batch {
      found[lane] = @guess(found[lane], @layout.tag(id))
      @ids.prefetch(found[lane])
    }

    for lane, id in batch { visit(first + lane, @confirm(id, found[lane])) }
  }
}

// Returns the first row from `start` with this tag, if it's near, or else some other sorted row.
inline fn Sorted.guess(self, start: u32, tag: u32) -> u32 {
  near = @entries[start..Int(start) + lanes]
  near[@layout.matches(near, tag).trailing_zeros() % lanes] & @layout.row_mask
}

// Returns a bit for each of the entries that has this tag.
inline fn Layout.matches(self, near: [u32], tag: u32) -> u32 {
  masks.bitmask_x16(lane => (near[lane] & ~@row_mask) == tag)
}

inline fn Sorted.confirm(self, id: u64, row: u32) -> u32 {
  if @ids[row] == id { return row }

  @search_bucket(id)
}

simd fn Sorted.search_bucket(self, id: u64) -> u32 {
  digit = Int(@layout.digit(id))
  start = Int(@starts[digit])
  var bucket = @entries[start..@starts[digit + 1]]
  if bucket.size <= lanes
      and @layout.matches(@entries[start..start + lanes], @layout.tag(id)) == 0 {
    return absent
  }

  if bucket.size > small_bucket {
    key = @layout.key(id)
    first = bucket.partition_point(entry => @layout.key(@ids[entry & @layout.row_mask]) < key)
    bucket = bucket[first..].first_items(1)
  }

  for entry in bucket {
    row = entry & @layout.row_mask
    if entry - row == @layout.tag(id) and @ids[row] == id { return row }
  }

  absent
}
