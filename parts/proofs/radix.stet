// What it means for rows to be sorted, and lemmas about each stage of the sort.
part of radix

// The sizes.

spec fn digit_width(entries: Int) -> Int { min(max(bits.width(entries) - 3, 0), 32) }

pub spec fn buckets_for(entries: Int) -> Int {
  opaque

  claim 1 <= result
  claim if 0 <= entries <= absent { result <= max(entries / 4, 1) }

  1 << digit_width(entries)
}

pub spec fn memory_words(rows: Int) -> Int { buckets_for(rows) + 1 + rows + lanes + 1 }

pub proof fn memory_grows(fewer: Int, more: Int) {
  require 0 <= fewer <= more <= absent
  claim memory_words(fewer) <= memory_words(more)
}

// Keys and entries.

spec fn layout_for(entries: Int, rows: Int, attempt: Int) -> Layout {
  opaque

  require rows <= absent, 0 <= attempt < multipliers.size
  claim result.suits(rows), result.buckets() == buckets_for(entries)

  row_mask = u32((1 << bits.width(rows)) - 1)
  Layout { multiplier: multipliers[attempt], shift: 32 - digit_width(entries), row_mask }
}

spec fn Layout.suits(self, rows: Int) -> Bool {
  multipliers.has(@multiplier) and rows <= @row_mask and @row_mask & (@row_mask +% 1) == 0
}

spec fn Layout.buckets(self) -> Int {
  opaque

  claim result >= 1

  1 << (32 - @shift)
}

spec fn Layout.key_of(self, id: u64) -> u64 {
  opaque

  id *% @multiplier
}

spec fn Layout.digit_of(self, id: u64) -> Int {
  opaque

  claim 0 <= result < @buckets()

  proof digit_fits(@key_of(id), @shift)

  Int((@key_of(id) >> @shift) >> 32)
}

proof fn digit_fits(key: u64, shift: Int) {
  require 0 <= shift <= 32
  claim (key >> shift) >> 32 < 1 << (32 - shift)
  claim (key >> shift) >> 32 == high_bits(key, 32 + shift)
}

spec fn Layout.tag_of(self, id: u64) -> u32 {
  opaque

  u32.wrap(@key_of(id) >> @shift) & ~@row_mask
}

spec fn Layout.row_of(self, entry: u32) -> Int { Int(entry & @row_mask) }

spec fn Layout.id_at(self, ids: [u64], entry: u32) -> u64 { ids.get(@row_of(entry)) else 0 }
spec fn Layout.key_at(self, ids: [u64], entry: u32) -> u64 { @key_of(@id_at(ids, entry)) }

spec fn Layout.is_entry(self, ids: [u64], entry: u32) -> Bool {
  @row_of(entry) < ids.size and entry & ~@row_mask == @tag_of(ids[@row_of(entry)])
}

spec fn Layout.entry_for(self, ids: [u64], row: Int) -> u32 {
  if 0 <= row < min(ids.size, Int(absent)) { @tag_of(ids[row]) | u32(row) } else { 0 }
}

proof fn entry_splits(entry: u32, mask: u32) { claim entry - (entry & mask) == entry & ~mask }

proof fn entry_joins(key: u32, row: u32, mask: u32) {
  require row <= mask, mask & (mask +% 1) == 0
  claim ((key & ~mask) | row) & mask == row, ((key & ~mask) | row) & ~mask == key & ~mask
}

proof fn entry_is_read(layout: Layout, ids: [u64], row: Int) {
  require layout.suits(ids.size), 0 <= row < ids.size
  claim layout.is_entry(ids, layout.entry_for(ids, row))
  claim layout.row_of(layout.entry_for(ids, row)) == row

  entry_joins(u32.wrap(layout.key_of(ids[row]) >> layout.shift), u32(row), layout.row_mask)
}

// Each identifier has a key of its own, since an odd multiple of a number can only be a multiple of
// a power of two if that number is.
proof fn keys_differ(layout: Layout, id: u64, other: u64) {
  require multipliers.has(layout.multiplier)
  claim if layout.key_of(id) == layout.key_of(other) { id == other }

  unfold layout.key_of(other)
  odd = Int(layout.multiplier)
  if layout.key_of(id) == layout.key_of(other) {
    times = Int(id) * odd / (1 << 64) - Int(other) * odd / (1 << 64)
    odd_multiple(Int(id) - Int(other), odd / 2, times, 64)
  }
}

proof fn odd_multiple(number: Int, half: Int, times: Int, width: Int) {
  require 0 <= width, -(1 << width) < number < 1 << width
  require number * (2 * half + 1) == times * (1 << width)
  claim number == 0
  decreases width

  if width > 0 {
    halved = times * (1 << (width - 1)) - number * half
    odd_multiple(halved, half, times, width - 1)
  }
}

// What the memory holds.

// Each entry is in its digit's bucket.
spec fn Layout.is_dealt(self, ids: [u64], starts: [u32], entries: [u32]) -> Bool {
  size = entries.size - lanes
  @suits(ids.size)
    and starts.size == @buckets() + 1
    and are_starts(starts, size)
    and (size == 0 or every place in 0..entries.size { @is_entry(ids, entries[place]) })
    and every place in 0..size { @is_in_bucket(ids, starts, entries[place], place) }
}

spec fn are_starts(starts: [u32], size: Int) -> Bool {
  0 <= size
    and (every digit in 0..starts.size { starts[digit] <= size })
    and every digit in 0..starts.size {
      every lower in 0..digit { starts[lower] <= starts[digit] }
    }
}

spec fn Layout.is_in_bucket(self, ids: [u64], starts: [u32], entry: u32, place: Int) -> Bool {
  digit = @digit_of(@id_at(ids, entry))
  digit + 1 < starts.size and starts[digit] <= place < starts[digit + 1]
}

spec fn Layout.is_in_order(self, ids: [u64], entries: [u32], start: Int, end: Int) -> Bool {
  0 <= start and end <= entries.size and every place in start..end {
    every earlier in start..place {
      @key_at(ids, entries[earlier]) <= @key_at(ids, entries[place])
    }
  }
}

// Each bucket before this one is small, or else in order.
spec fn Layout.are_searchable(self, ids: [u64], starts: [u32], entries: [u32], done: Int) -> Bool {
  done < starts.size and every digit in 0..done {
    starts[digit + 1] - starts[digit] <= small_bucket
      or @is_in_order(ids, entries, starts[digit], starts[digit + 1])
  }
}

spec fn Layout.is_table(self, ids: [u64], starts: [u32], entries: [u32]) -> Bool {
  @is_dealt(ids, starts, entries) and @are_searchable(ids, starts, entries, @buckets())
}

spec fn Layout.has_entry(self, entries: [u32], row: Int) -> Bool {
  any place in 0..entries.size - lanes { @row_of(entries[place]) == row }
}

spec fn Layout.has_all(self, entries: [u32], others: [u32], rows: Int) -> Bool {
  every row in 0..rows {
    if @has_entry(others, row) { @has_entry(entries, row) }
  }
}

// Whether `size` of a list's rows are sorted in this memory.
pub spec fn is_sorted_in(ids: [u64], size: Int, memory: [u32]) -> Bool {
  opaque

  split = buckets_for(size) + 1
  end = memory_words(size) - 1
  is_laid_out(ids, size, memory)
    and layout_for(size, ids.size, memory[end]).is_table(ids, memory[..split], memory[split..end])
}

// Whether a row is one of those.
pub spec fn has_row(ids: [u64], size: Int, memory: [u32], row: Int) -> Bool {
  opaque

  split = buckets_for(size) + 1
  end = memory_words(size) - 1
  is_laid_out(ids, size, memory)
    and layout_for(size, ids.size, memory[end]).has_entry(memory[split..end], row)
}

spec fn is_laid_out(ids: [u64], size: Int, memory: [u32]) -> Bool {
  0 <= size <= absent
    and ids.size <= absent
    and memory_words(size) <= memory.size
    and memory[memory_words(size) - 1] < multipliers.size
}

// The counting pass.

spec fn nth(rows: [u32]?, index: Int) -> Int {
  if rows is some(given) { Int(given.get(index) else 0) } else { index }
}

spec fn are_rows(ids: [u64], size: Int, rows: [u32]?) -> Bool {
  0 <= size <= absent
    and ids.size <= absent
    and (if rows is some(given) { given.size == size } else { true })
    and every index in 0..size { 0 <= nth(rows, index) < ids.size }
}

spec fn Layout.digits(self, ids: [u64], size: Int, rows: [u32]?) -> [Int] {
  opaque

  claim result.size == max(size, 0)
  claim every index in 0..size { result[index] == @digit_of(ids.get(nth(rows, index)) else 0) }

  range_list(0, max(size, 0)).map(index => @digit_of(ids.get(nth(rows, index)) else 0))
}

// How many of the first `done` digits are this one.
spec fn tally(digits: [Int], done: Int, digit: Int) -> Int {
  claim 0 <= result <= max(done, 0)

  if done <= 0 {
    0
  } else {
    tally(digits, done - 1, digit) + Int(digits.get(done - 1) == digit)
  }
}

// How many of them are less than it.
spec fn below(digits: [Int], done: Int, digit: Int) -> Int {
  claim 0 <= result <= max(done, 0)

  if done <= 0 { return 0 }
  below(digits, done - 1, digit) + Int(done <= digits.size and digits[done - 1] < digit)
}

spec fn are_counts(counts: [u32], digits: [Int], done: Int) -> Bool {
  every digit in 0..counts.size { counts[digit] == tally(digits, done, digit) }
}

// Where the row with this index is dealt to.
spec fn place_of(digits: [Int], index: Int) -> Int {
  opaque

  digit = digits.get(index) else 0
  below(digits, digits.size, digit + 1) - tally(digits, index, digit) - 1
}

spec fn Layout.is_dealing(
  self,
  ids: [u64],
  size: Int,
  rows: [u32]?,
  starts: [u32],
  entries: [u32],
  done: Int,
) -> Bool {
  digits = @digits(ids, size, rows)
  are_rows(ids, size, rows)
    and starts.size == @buckets() + 1
    and entries.size == size + lanes
    and (every digit in 0..starts.size {
      starts[digit] == below(digits, size, digit + 1) - tally(digits, done, digit)
    })
    and every index in 0..done {
      entries.get(place_of(digits, index)) == @entry_for(ids, nth(rows, index))
    }
}

proof fn bucket_follows(digits: [Int], done: Int, digit: Int, later: Int) {
  require 0 <= done <= digits.size, digit < later
  claim below(digits, done, digit + 1) == below(digits, done, digit) + tally(digits, done, digit)
  claim below(digits, done, digit + 1) <= below(digits, done, later)
  decreases done

  if done > 0 { bucket_follows(digits, done - 1, digit, later) }
}

proof fn place_is_in_bucket(digits: [Int], index: Int) {
  require 0 <= index < digits.size

  spec end = below(digits, digits.size, digits[index] + 1)
  claim below(digits, digits.size, digits[index]) <= place_of(digits, index) < end
  claim place_of(digits, index) == end - tally(digits, index, digits[index]) - 1
}

proof fn places_differ(digits: [Int], earlier: Int, index: Int) {
  require 0 <= earlier < index < digits.size
  claim place_of(digits, earlier) != place_of(digits, index)

  place_is_in_bucket(digits, earlier)
  place_is_in_bucket(digits, index)
}

// No two rows have the same place, so every place has a row.
proof fn places_are_filled(digits: [Int]) {
  claim every place in 0..digits.size {
    any index in 0..digits.size { place_of(digits, index) == place }
  }

  prove every index in 0..digits.size {
    every earlier in 0..index { place_of(digits, earlier) != place_of(digits, index) }
  }

  pigeonhole_in_range(range_list(0, digits.size), index => place_of(digits, index), 0, digits.size)
}

proof fn all_are_dealt(
  layout: Layout,
  ids: [u64],
  size: Int,
  rows: [u32]?,
  starts: [u32],
  entries: [u32],
) {
  require layout.suits(ids.size), layout.is_dealing(ids, size, rows, starts, entries, size)

  spec digits = layout.digits(ids, size, rows)
  claim are_starts(starts, size)
  claim every place in 0..size {
    layout.is_entry(ids, entries[place]) and layout.is_in_bucket(ids, starts, entries[place], place)
  }

  claim every index in 0..size { layout.has_entry(entries, nth(rows, index)) }
  claim every digit in 0..layout.buckets() {
    starts[digit + 1] - starts[digit] == tally(digits, size, digit)
  }

  prove every index in 0..size { layout.has_entry(entries, nth(rows, index)) } by {
    entry_is_read(layout, ids, nth(rows, index))
  }

  prove every place in 0..size {
    layout.is_entry(ids, entries[place]) and layout.is_in_bucket(ids, starts, entries[place], place)
  } by {
    index = dealt_to(digits, place)
    place_is_in_bucket(digits, index)
    entry_is_read(layout, ids, nth(rows, index))
  }
}

spec fn dealt_to(digits: [Int], place: Int) -> Int {
  opaque

  require 0 <= place < digits.size
  claim 0 <= result < digits.size and place_of(digits, result) == place

  proof places_are_filled(digits)

  range_list(0, digits.size).find_where(index => place_of(digits, index) == place) else 0
}

// Crowded buckets.

spec fn high_bits(key: u64, width: Int) -> u64 {
  opaque

  claim if width == 0 { result == key }

  if 0 <= width < 64 { key >> width } else { 0 }
}

proof fn next_bit(key: u64, width: Int) {
  require 0 < width <= 64
  claim high_bits(key, width - 1) == 2 * high_bits(key, width) + ((key >> (width - 1)) & 1)
  claim high_bits(key, width) < 1 << 63
}

spec fn Layout.share_prefix(self, ids: [u64], entries: [u32], width: Int, prefix: u64) -> Bool {
  every place in 0..entries.size {
    @row_of(entries[place]) < ids.size and high_bits(@key_at(ids, entries[place]), width) == prefix
  }
}

proof fn halves_are_sorted(
  layout: Layout,
  ids: [u64],
  parted: [u32],
  entries: [u32],
  zeros: Int,
  width: Int,
  prefix: u64,
) {
  require 0 <= zeros <= entries.size, parted.size == entries.size, prefix < u64.max_value()
  require layout.share_prefix(ids, parted[..zeros], width, prefix)
  require layout.share_prefix(ids, parted[zeros..], width, prefix + 1)
  require is_permutation(entries[..zeros], parted[..zeros])
  require is_permutation(entries[zeros..], parted[zeros..])
  require layout.is_in_order(ids, entries[..zeros], 0, zeros)
  require layout.is_in_order(ids, entries[zeros..], 0, entries.size - zeros)
  claim is_permutation(entries, parted), layout.is_in_order(ids, entries, 0, entries.size)

  prove layout.share_prefix(ids, entries[zeros..], width, prefix + 1)
}

proof fn bucket_has_one_digit(
  layout: Layout,
  ids: [u64],
  starts: [u32],
  entries: [u32],
  digit: Int,
) {
  require layout.is_dealt(ids, starts, entries), 0 <= digit < layout.buckets(), digit < 1 << 56
  claim every place in Int(starts[digit])..Int(starts[digit + 1]) {
    layout.digit_of(layout.id_at(ids, entries[place])) == digit
  }

  claim layout.share_prefix(
    ids,
    entries[starts[digit]..starts[digit + 1]],
    32 + layout.shift,
    u64(digit),
  )

  prove every place in Int(starts[digit])..Int(starts[digit + 1]) {
    high_bits(layout.key_at(ids, entries[place]), 32 + layout.shift) == digit
  } by {
    digit_fits(layout.key_at(ids, entries[place]), layout.shift)
  }
}

proof fn bucket_is_sorted(
  layout: Layout,
  ids: [u64],
  starts: [u32],
  entries: [u32],
  next: [u32],
  digit: Int,
) {
  require layout.is_dealt(ids, starts, entries), 0 <= digit < layout.buckets(), digit < 1 << 56
  require layout.are_searchable(ids, starts, entries, digit), next.size == entries.size

  spec start = Int(starts[digit])
  spec end = Int(starts[digit + 1])

  require every place in 0..next.size { start <= place < end or next[place] == entries[place] }
  require is_permutation(next[start..end], entries[start..end])
  require layout.is_in_order(ids, next[start..end], 0, end - start)

  claim layout.is_dealt(ids, starts, next), layout.has_all(next, entries, ids.size)
  claim layout.are_searchable(ids, starts, next, digit + 1)
}

// Searches.

spec fn Sorted.is_at(self, id: u64, place: Int) -> Bool {
  0 <= place < @entries.size and @ids.get(@layout.row_of(@entries[place])) == id
}

// If any sorted row has the identifier, then one of these entries does.
spec fn Sorted.is_within(self, id: u64, start: Int, end: Int) -> Bool {
  @is_answer(id, absent) or any place in start..end { @is_at(id, place) }
}

spec fn Sorted.guess_for(self, id: u64) -> u32 {
  require lanes < @entries.size

  @guess(@starts[@layout.digit_of(id)], @layout.tag_of(id))
}

// What every search for an identifier gives.
pub spec fn Sorted.row_with(self, id: u64) -> u32 {
  claim @is_answer(id, result)

  @find(id)
}

proof fn guess_is_confirmed(sorted: Sorted, id: u64) {
  claim sorted.row_with(id)
    == if sorted.entries.size == lanes { absent } else { sorted.confirm(id, sorted.guess_for(id)) }
}
