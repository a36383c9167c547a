// Radix sorts a list's rows by identifier, so that the row with a given identifier can be found.
//
// The sort key is the identifier, scrambled in a way that keeps different ones different. That
// spreads counters and timestamps evenly over the digits. The sort starts at the key's highest
// digit, which is so wide that one counting pass leaves only a few rows in a bucket. Those are left
// as they are, since one vector compares them all. A crowded bucket is sorted by the later digits.
//
// An entry is one word. Its low bits are a row, and the others are its tag, which is as many of the
// key's bits after the first digit as fit.
part proofs/radix

import masks

import ./bits

// What a search gives for an identifier that isn't there. No list has such a row.
pub const absent = u32.max_value()

// How many entries are compared at once.
const lanes = 16

// A bucket with more entries than this is sorted in full.
const small_bucket = 32

// The entries of a longer list don't stay in the processor's own cache, so they're prefetched.
const cached_rows = 150_000
const prefetch_distance = 24

// How many identifiers go through each stage of `find_each` together.
const batch_size = 128

// A key is an identifier times one of these. They're odd, so each identifier has a key of its own.
// Any multiplier bunches up identifiers that are evenly spaced by certain amounts, as the first
// does for 65,536, so the next is tried if a bucket is crowded.
pub const multipliers: [u64; 3] = [
  0x9e37_79b9_7f4a_7c15, 0xbf58_476d_1ce4_e5b9, 0x94d0_49bb_1331_11eb,
]

// How a key is made, where the first digit and the tag are in it, and where an entry has its row.
data Layout { multiplier: u64, shift: Int where 0 <= it <= 32, row_mask: u32 }

fn Layout.new(entries: Size, rows: Size, attempt: Size) -> Layout {
  proved require entries <= absent, rows <= absent, attempt < multipliers.size
  claim result == layout_for(entries, rows, attempt)

  row_mask = u32((1 << u64(rows).bit_width()) - 1)
  Layout { multiplier: multipliers[attempt], shift: 32 - digit_bits(entries), row_mask }
}

// There are four to eight entries for each bucket.
fn digit_bits(entries: Size) -> Int { max(u64(entries).bit_width() - 3, 0) }

inline fn Layout.key(self, id: u64) -> u64 {
  claim result == @key_of(id)

  id *% @multiplier
}

inline fn Layout.digit(self, id: u64) -> u32 {
  claim result == @digit_of(id)

  u32((@key(id) >> @shift) >> 32)
}

inline fn Layout.tag(self, id: u64) -> u32 {
  claim result == @tag_of(id)

  u32.wrap(@key(id) >> @shift) & ~@row_mask
}

// Some of a list's rows, sorted. The entries of bucket b run from `starts[b]` to `starts[b + 1]`.
// After the last come `lanes` spare ones, so that a whole vector can be read at any bucket.
pub type Sorted { pub readonly ids: [u64], layout: Layout, starts: [u32], entries: [u32] }
  claim @layout.is_table(@ids, @starts, @entries)

// Returns how many words of memory it takes to sort this many rows. They hold the starts, the
// entries, and last the number of the multiplier.
internal fn memory_size(rows: Size) -> Size {
  proved require rows <= absent
  claim never panics
  claim result == memory_words(rows)

  (1 << digit_bits(rows)) + 1 + rows + lanes + 1
}

// Reads the memory in which `size` of a list's rows have been sorted.
internal fn Sorted.new(ids: [u64], size: Size, memory: [u32]) -> Sorted {
  proved require is_sorted_in(ids, size, memory)
  claim never panics
  claim result.ids == ids
  claim every row in 0..ids.size { result.has(row) == has_row(ids, size, memory, row) }

  split = (1 << digit_bits(size)) + 1
  end = memory_size(size) - 1
  layout = Layout(size, ids.size, memory[end])
  Sorted { ids, layout, starts: memory[..split], entries: memory[split..end] }
}

// Sorts all of a list's rows.
internal simd fn sort(ids: [u64], edit memory: [u32]) {
  proved require ids.size <= absent, memory.size >= memory_words(ids.size)
  claim never panics except ["deep recursion"]
  claim is_sorted_in(ids, ids.size, memory)
  claim every row in 0..ids.size { has_row(ids, ids.size, memory, row) }

  sort_any(ids, ids.size, none, edit memory)
}

// Sorts just the given rows.
internal simd fn sort_rows(ids: [u64], rows: [u32], edit memory: [u32]) {
  proved require ids.size <= absent, rows.size <= absent, memory.size >= memory_words(rows.size)
  proved require every index in 0..rows.size { rows[index] < ids.size }
  claim never panics except ["deep recursion"]
  claim is_sorted_in(ids, rows.size, memory)
  claim every index in 0..rows.size { has_row(ids, rows.size, memory, rows[index]) }

  sort_any(ids, rows.size, rows, edit memory)
}

// With no `rows`, all of a list's rows are being sorted.
inline fn row_at(rows: [u32]?, index: Int) -> Int {
  claim result == nth(rows, index)

  if rows is some(given) { Int(given[index]) } else { index }
}

inline fn sort_any(ids: [u64], size: Size, rows: [u32]?, edit memory: [u32]) {
  proved require are_rows(ids, size, rows), memory.size >= memory_words(size)
  claim never panics except ["deep recursion"]
  claim is_sorted_in(ids, size, memory)
  claim every index in 0..size { has_row(ids, size, memory, nth(rows, index)) }

  split = (1 << digit_bits(size)) + 1
  (attempt, largest) = choose_multiplier(ids, size, rows, edit memory[..split])
  layout = Layout(size, ids.size, attempt)
  end = memory_size(size) - 1
  memory[end] = u32(attempt)
  fill_buckets(ids, size, rows, layout, edit memory[..split], edit memory[split..end])
  if largest > small_bucket {
    sort_crowded(ids, layout, memory[..split], edit memory[split..end])
  }

  prove every index in 0..size { has_row(ids, size, memory, nth(rows, index)) }
}

// Counts each bucket's rows, and returns the number of the multiplier and the largest count.
inline fn choose_multiplier(
  ids: [u64],
  size: Size,
  rows: [u32]?,
  edit counts: [u32],
) -> (Size, u32) {
  proved require are_rows(ids, size, rows), counts.size == buckets_for(size) + 1
  claim never panics
  claim result.0 < multipliers.size
    and are_counts(counts, layout_for(size, ids.size, result.0).digits(ids, size, rows), size)
  claim every digit in 0..counts.size { counts[digit] <= result.1 }

  var attempt = 0
  loop {
    decreases multipliers.size - attempt

    count_digits(ids, size, rows, Layout(size, ids.size, attempt), edit counts)
    largest = counts.max() else 0
    if largest <= small_bucket or attempt == multipliers.size - 1 { return (attempt, largest) }
    attempt += 1
  }
}

inline fn count_digits(ids: [u64], size: Size, rows: [u32]?, layout: Layout, edit counts: [u32]) {
  proved require are_rows(ids, size, rows), counts.size == layout.buckets() + 1
  claim never panics
  claim are_counts(counts, layout.digits(ids, size, rows), size)

  spec digits = layout.digits(ids, size, rows)
  counts.fill(0)
  for index in 0..size {
    invariant are_counts(counts, digits, index)

    counts[layout.digit(ids[row_at(rows, index)])] += 1
  }
}

// Deals each row into its bucket. At first `starts` has the buckets' sizes.
inline fn fill_buckets(
  ids: [u64],
  size: Size,
  rows: [u32]?,
  layout: Layout,
  edit starts: [u32],
  edit entries: [u32],
) {
  proved require are_rows(ids, size, rows), layout.suits(ids.size)
  proved require starts.size == layout.buckets() + 1, entries.size == size + lanes
  proved require are_counts(starts, layout.digits(ids, size, rows), size)
  claim never panics
  claim layout.is_dealt(ids, starts, entries)
  claim every index in 0..size { layout.has_entry(entries, nth(rows, index)) }
  claim every digit in 0..layout.buckets() {
    starts[digit + 1] - starts[digit] == (old starts)[digit]
  }

  // Each count becomes its bucket's end, and comes down to its start as the bucket is filled.
  spec digits = layout.digits(ids, size, rows)
  var end = u32(0)
  for digit in 0..starts.size {
    invariant end == below(digits, size, digit)
    invariant every other in 0..digit { starts[other] == below(digits, size, other + 1) }

    proof bucket_follows(digits, size, digit, digit + 1)
    end += starts[digit]
    starts[digit] = end
  }

  prefetched = if size > cached_rows { size - prefetch_distance } else { 0 }
  for index in 0..prefetched {
    entries.prefetch(Int(starts[layout.digit(ids[row_at(rows, index + prefetch_distance)])]) - 1)
    deal(ids, size, rows, index, layout, edit starts, edit entries)
  }

  for index in prefetched..size {
    deal(ids, size, rows, index, layout, edit starts, edit entries)
  }

  proof all_are_dealt(layout, ids, size, rows, starts, entries)
  entries[size..].fill(if size == 0 { 0 } else { entries[0] })
}

inline fn deal(
  ids: [u64],
  _size: Size,
  rows: [u32]?,
  index: Int,
  layout: Layout,
  edit starts: [u32],
  edit entries: [u32],
) {
  proved require 0 <= index < _size, layout.is_dealing(ids, _size, rows, starts, entries, index)
  claim never panics
  claim layout.is_dealing(ids, _size, rows, starts, entries, index + 1)

  spec digits = layout.digits(ids, _size, rows)
  proof place_is_in_bucket(digits, index)
  prove every earlier in 0..index { place_of(digits, earlier) != place_of(digits, index) } by {
    places_differ(digits, earlier, index)
  }

  row = row_at(rows, index)
  edit place = starts[layout.digit(ids[row])]
  place -= 1
  entries[place] = layout.tag(ids[row]) | u32(row)
}

fn sort_crowded(ids: [u64], layout: Layout, starts: [u32], edit entries: [u32]) {
  proved require layout.is_dealt(ids, starts, entries)
  claim never panics except ["deep recursion"]
  claim layout.is_table(ids, starts, entries), layout.has_all(entries, old entries, ids.size)

  for digit in 0..starts.size - 1 {
    invariant layout.is_dealt(ids, starts, entries), layout.has_all(entries, old entries, ids.size)

    spec before = entries
    (start, end) = (Int(starts[digit]), Int(starts[digit + 1]))
    if end - start > small_bucket {
      proof bucket_has_one_digit(layout, ids, starts, entries, digit)
      sort_by_bits(ids, layout, edit entries[start..end], 32 + layout.shift, proof_only(u64(digit)))
      proof bucket_is_sorted(layout, ids, starts, before, entries, digit)
    }
  }
}

// Sorts entries whose keys differ only in their lowest `width` bits, in place and a bit at a time.
// Their other bits are `prefix`.
fn sort_by_bits(
  ids: [u64],
  layout: Layout,
  edit entries: [u32],
  width: Int,
  prefix: ProofOnly<u64>,
) {
  require 0 <= width <= 64
  proved require layout.share_prefix(ids, entries, width, prefix)
  claim terminates
  claim never panics except ["deep recursion"]
  claim is_permutation(entries, old entries)
  claim layout.is_in_order(ids, entries, 0, entries.size)
  decreases width

  if width == 0 or entries.size < 2 { return }

  zeros = partition_by_bit(ids, layout, edit entries, width, prefix)
  spec parted = entries
  sort_by_bits(ids, layout, edit entries[..zeros], width - 1, proof_only(2 * prefix))
  sort_by_bits(ids, layout, edit entries[zeros..], width - 1, proof_only(2 * prefix + 1))
  proof halves_are_sorted(layout, ids, parted, entries, zeros, width - 1, 2 * prefix)
}

// Brings to the front the entries whose keys have a 0 after the prefix, and returns their number.
inline fn partition_by_bit(
  ids: [u64],
  layout: Layout,
  edit entries: [u32],
  width: Int,
  prefix: ProofOnly<u64>,
) -> Size {
  proved require 0 < width <= 64, entries.size > 0, layout.share_prefix(ids, entries, width, prefix)
  claim never panics
  claim is_permutation(entries, old entries), prefix < 1 << 63
  claim result <= entries.size
    and layout.share_prefix(ids, entries[..result], width - 1, 2 * prefix)
    and layout.share_prefix(ids, entries[result..], width - 1, 2 * prefix + 1)

  var zeros = 0
  for index in 0..entries.size {
    invariant 0 <= zeros <= index, is_permutation(entries, old entries)
    invariant layout.share_prefix(ids, entries, width, prefix)
    invariant every place in 0..index {
      high_bits(layout.key_at(ids, entries[place]), width - 1) == 2 * prefix + u64(place >= zeros)
    }

    proof next_bit(layout.key_at(ids, entries[index]), width)
    bit = (layout.key(ids[entries[index] & layout.row_mask]) >> (width - 1)) & 1
    entries.swap(zeros, index)
    zeros += Int(bit == 0)
  }

  zeros
}

// Returns the row that has this identifier, or `absent`. If several have it, then every search
// gives the same one of them.
pub inline fn Sorted.find(self, id: u64) -> u32 {
  claim never panics
  claim terminates
  claim @is_answer(id, result)

  if @entries.size == lanes { return absent }
  @confirm(id, @guess(@starts[@layout.digit(id)], @layout.tag(id)))
}

// Whether a row is among those that were sorted.
pub spec fn Sorted.has(self, row: Int) -> Bool { @layout.has_entry(@entries, row) }

// Whether `found` has this identifier, or is `absent` because no sorted row does.
pub spec fn Sorted.is_answer(self, id: u64, found: u32) -> Bool {
  if found == absent {
    every row in 0..@ids.size { not (@has(row) and @ids[row] == id) }
  } else {
    found < @ids.size and @ids[found] == id
  }
}

// Finds each of the identifiers, and calls `visit` with its index among them and its row.
pub inline fn Sorted.find_each(self, wanted: [u64], visit: fn(Int, u32)) {
  if @entries.size == lanes {
    for index in 0..wanted.size {
      prove absent == @row_with(wanted[index])
      visit(index, absent)
    }

    return
  }

  // Each stage fetches what the next will read, and only the last has a branch.
  var found = [u32(0); batch_size]
  for first in 0..wanted.size by batch_size {
    batch = wanted[first..].first_items(batch_size)
    for lane, id in batch {
      invariant every k in 0..lane { found[k] == @starts[@layout.digit_of(batch[k])] }

      found[lane] = @starts[@layout.digit(id)]
      @entries.prefetch(found[lane])
      @entries.prefetch(Int(found[lane]) + lanes - 1)
    }

    for lane, id in batch {
      invariant every k in 0..lane { found[k] == @guess_for(batch[k]) }
      invariant every k in lane..batch.size { found[k] == @starts[@layout.digit_of(batch[k])] }

      found[lane] = @guess(found[lane], @layout.tag(id))
      @ids.prefetch(found[lane])
    }

    for lane, id in batch {
      row = @confirm(id, found[lane])
      prove row == @row_with(wanted[first + lane]) by { guess_is_confirmed(self, id) }
      visit(first + lane, row)
    }
  }
}

// Returns the first row from `start` with this tag, if it's near, or else some other sorted row.
inline fn Sorted.guess(self, start: u32, tag: u32) -> u32 {
  proved require lanes < @entries.size, start + lanes <= @entries.size
  claim never panics
  claim result < @ids.size

  near = @entries[start..Int(start) + lanes]
  near[@layout.matches(near, tag).trailing_zeros() % lanes] & @layout.row_mask
}

// Returns a bit for each of the entries that has this tag.
inline fn Layout.matches(self, near: [u32], tag: u32) -> u32 {
  claim every lane in 0..min(lanes, near.size) {
    has_bit(result, lane) == (near[lane] & ~@row_mask == tag)
  }

  masks.bitmask_x16(lane => (near[lane] & ~@row_mask) == tag)
}

inline fn Sorted.confirm(self, id: u64, row: u32) -> u32 {
  proved require row < @ids.size
  claim never panics
  claim terminates
  claim @is_answer(id, result)

  if @ids[row] == id { return row }

  @search_bucket(id)
}

simd fn Sorted.search_bucket(self, id: u64) -> u32 {
  claim never panics
  claim terminates
  claim @is_answer(id, result)

  digit = Int(@layout.digit(id))
  var start = Int(@starts[digit]), end = Int(@starts[digit + 1])
  if end - start <= lanes
      and @layout.matches(@entries[start..start + lanes], @layout.tag(id)) == 0 {
    prove every place in start..end {
      @entries[place] & ~@layout.row_mask != @layout.tag_of(id)
    } by {
      prove not has_bit(0, place - start)
    }

    return absent
  }

  if end - start > small_bucket {
    start = @first_with_key(id, start, end)
    end = min(start + 1, end)
  }

  for index, entry in @entries[start..end] {
    invariant every place in start..start + index { not @is_at(id, place) }

    row = entry & @layout.row_mask
    proof entry_splits(entry, @layout.row_mask)
    if entry - row == @layout.tag(id) and @ids[row] == id { return row }
  }

  absent
}

// Returns where an identifier has to be in a crowded bucket, if it's there at all.
inline fn Sorted.first_with_key(self, id: u64, start: Int, end: Int) -> Int {
  proved require 0 <= start < end <= @entries.size - lanes, @is_within(id, start, end)
  proved require @layout.is_in_order(@ids, @entries, start, end)
  claim never panics
  claim start <= result <= end, @is_within(id, result, min(result + 1, end))

  key = @layout.key(id)
  bucket = @entries[start..end]
  first = start + bucket.partition_point(entry => @layout.key(@ids[entry & @layout.row_mask]) < key)
  prove first == start or @layout.key_at(@ids, bucket[first - start - 1]) < key
  prove first == end or @layout.key_at(@ids, bucket[first - start]) >= key
  prove every place in start..end {
    if @is_at(id, place) { first <= place and @is_at(id, first) }
  } by {
    prove first <= place
    keys_differ(@layout, id, @ids[@layout.row_of(@entries[first])])
  }

  first
}
