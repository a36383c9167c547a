// Finds each new row's source, which is the old row with the same identifier, and refuses lists
// that have an identifier twice.
part proofs/matching

import masks
import ./bits
import ./meaning { all_different, is_smallest_repeat }
import ./radix { Sorted, absent }
import ./sieve

pub type Duplicate = in_old(u64) | in_new(u64)

Duplicate is Shown {
  fn text(self) -> Text {
    match self {
      :in_old(id) => "identifier {id} is in the old list more than once"
      :in_new(id) => "identifier {id} is in the new list more than once"
    }
  }
}

// Whether this is the duplicate to report: the old list's ahead of the new list's, and the
// smallest.
pub spec fn Duplicate.is_first_in(self, old_ids: [u64], new_ids: [u64]) -> Bool {
  match self {
    :in_old(id) => is_smallest_repeat(old_ids, id)
    :in_new(id) => all_different(old_ids) and is_smallest_repeat(new_ids, id)
  }
}

// Returns how many words of scratch space are enough, if neither list has more rows than this.
internal fn scratch_size(rows: Size) -> Size {
  proved require rows <= absent
  claim never panics
  claim result == scratch_words(rows)

  max(radix.memory_size(rows), sieving_size(rows))
}

// If the sieve picks more rows than this, the whole list is sorted.
fn most_picked(rows: Size) -> Size { rows / 8 + 64 }

// Returns how many words `match_loose` needs.
internal fn sieving_size(rows: Size) -> Size {
  proved require rows <= absent
  claim never panics
  claim result == sieving_words(rows)

  most_picked(rows) + max(sieve.filter_size(rows), radix.memory_size(most_picked(rows)))
}

// How many rows two lists have in common at their starts, and then at the ends of what's left.
pub data SharedEnds { front: Size, back: Size }

pub fn shared_ends(old_ids: [u64], new_ids: [u64]) -> SharedEnds {
  claim never panics
  claim result.are_in(old_ids, new_ids)
  claim if old_ids == new_ids { result.front == old_ids.size }

  front = old_ids.common_prefix(new_ids).size
  SharedEnds { front, back: old_ids[front..].common_suffix(new_ids[front..]).size }
}

pub fn SharedEnds.middle(self, ids: [u64]) -> [u64] { ids[@front..ids.size - @back] }

// Whether one list is the other backward.
pub simd fn is_mirrored(old_ids: [u64], new_ids: [u64]) -> Bool {
  claim never panics
  claim if result { are_mirrored(old_ids, new_ids, new_ids.size) }
  claim if old_ids.size == 0 and new_ids.size == 0 { result }

  size = old_ids.size
  if new_ids.size != size { return false }

  for first in 0..size by 256 {
    invariant are_mirrored(old_ids, new_ids, first)

    forward = new_ids[first..].first_items(256)
    backward = old_ids[size - first - forward.size..size - first]
    var differences = u64(0)
    for index, id in forward {
      invariant differences != 0 or are_mirrored(old_ids, new_ids, first + index)

      differences |= id ^ backward[forward.size - 1 - index]
    }

    if differences != 0 { return false }
  }

  true
}

// Refuses an old list that has a duplicate.
internal fn check_old(old_ids: [u64], edit scratch: [u32]) fails Duplicate {
  proved require old_ids.size <= absent, scratch.size >= scratch_words(old_ids.size)
  claim never panics except ["deep recursion"]
  claim succeeds == all_different(old_ids)
  claim if fails duplicate { duplicate is :in_old(id) and is_smallest_repeat(old_ids, id) }

  if has_repeat(old_ids, edit scratch) { fail first_duplicate(old_ids, [], edit scratch) }
}

fn has_repeat(ids: [u64], edit scratch: [u32]) -> Bool {
  proved require ids.size <= absent, scratch.size >= scratch_words(ids.size)
  claim never panics except ["deep recursion"]
  claim result != all_different(ids)

  most = most_picked(ids.size)
  count = sieve.pick(ids, [], [], edit scratch[..most], edit scratch[most..])
    else return smallest_repeat(ids, edit scratch) is not none

  proof radix.memory_grows(count, most)
  count > 1 and repeats_among(ids, scratch[..most][..count], edit scratch[most..])
}

// Finishes matching two lists, when only the `loose` rows of the new one are left, and `kept` has
// the other rows' sources. Replaces each loose row with its source or `absent`, and adds those to
// `kept`. Returns false if a list has a duplicate, or if the sieve picks too many rows.
internal simd fn match_loose(
  old_ids: [u64],
  new_ids: [u64],
  edit loose: [u32],
  edit kept: [u32],
  edit scratch: [u32],
) -> Bool {
  proved require are_sizes(old_ids, new_ids, kept.size), loose.size <= absent
  proved require every index in 0..loose.size { loose[index] < new_ids.size }
  proved require scratch.size >= max(radix.memory_words(loose.size), sieving_words(old_ids.size))
  claim never panics except ["deep recursion"]
  claim if result { all_different(old_ids) and differ_at(new_ids, old loose) }
  claim if result {
    are_found(old_ids, new_ids, old loose, loose, old kept, kept, loose.size)
  }

  if loose.size > 1 and repeats_among(new_ids, loose, edit scratch) { return false }

  most = most_picked(old_ids.size)
  count = sort_picked(old_ids, new_ids, loose, edit scratch[..most], edit scratch[most..])
    else return false
  find_loose(Sorted(old_ids, count, scratch[most..]), new_ids, edit loose, edit kept)
}

// Sorts the old rows that the sieve picks, which include each loose row's source. Returns their
// number, or none if they're too many or the old list has a duplicate.
inline fn sort_picked(
  old_ids: [u64],
  new_ids: [u64],
  loose: [u32],
  edit picked: [u32],
  edit memory: [u32],
) -> Size? {
  proved require max(old_ids.size, picked.size) <= absent,
    sieve.are_rows(loose, loose.size, new_ids.size)
  proved require memory.size
    >= max(sieve.filter_words(old_ids.size), radix.memory_words(picked.size))
  claim never panics except ["deep recursion"]
  claim if result is some(count) {
    all_different(old_ids) and radix.is_sorted_in(old_ids, count, memory)
  }

  claim if result is some(count) {
    every index in 0..loose.size {
      every row in 0..old_ids.size {
        old_ids[row] != new_ids[loose[index]] or radix.has_row(old_ids, count, memory, row)
      }
    }
  }

  count = try sieve.pick(old_ids, new_ids, loose, edit picked, edit memory)
  if repeats_among(old_ids, picked[..count], edit memory) { none } else { count }
}

// Looks up each loose row. Returns false if its source is already taken.
inline fn find_loose(sorted: Sorted, new_ids: [u64], edit loose: [u32], edit kept: [u32]) -> Bool {
  proved require sorted.ids.size <= 32 * kept.size
  proved require every index in 0..loose.size {
    loose[index] < new_ids.size and every row in 0..sorted.ids.size {
      sorted.ids[row] != new_ids[loose[index]] or sorted.has(row)
    }
  }

  claim never panics
  claim if result {
    are_found(sorted.ids, new_ids, old loose, loose, old kept, kept, loose.size)
  }

  for index in 0..loose.size {
    source = sorted.find(new_ids[loose[index]])
    loose[index] = source
    if source == absent { continue }
    if bits.has(kept, source) { return false }
    bits.add(edit kept, source)
  }

  true
}

// Whether two of the rows have the same identifier. It leaves them sorted in `memory`.
simd fn repeats_among(ids: [u64], rows: [u32], edit memory: [u32]) -> Bool {
  proved require ids.size <= absent, rows.size <= absent
  proved require memory.size >= radix.memory_words(rows.size)
  proved require every index in 0..rows.size { rows[index] < ids.size }
  claim never panics except ["deep recursion"]
  claim if result { not all_different(ids) } else { differ_at(ids, rows) }
  claim radix.is_sorted_in(ids, rows.size, memory)
  claim every index in 0..rows.size { radix.has_row(ids, rows.size, memory, rows[index]) }

  radix.sort_rows(ids, rows, edit memory)
  sorted = Sorted(ids, rows.size, memory)
  for row in rows {
    if sorted.find(ids[row]) != row { return true }
  }

  false
}

// Sets each new row's source, or `absent`, and makes `kept` the set of those sources.
internal simd fn find_sources(
  old_ids: [u64],
  new_ids: [u64],
  edit sources: [u32],
  edit kept: [u32],
  edit scratch: [u32],
) fails Duplicate {
  require sources.size == new_ids.size
  proved require are_sizes(old_ids, new_ids, kept.size)
  proved require scratch.size >= max(scratch_words(old_ids.size), scratch_words(new_ids.size))
  claim never panics except ["deep recursion"]
  claim if succeeds { is_matching(old_ids, new_ids, sources, kept) }
  claim if fails duplicate { duplicate.is_first_in(old_ids, new_ids) }

  radix.sort(old_ids, edit scratch)
  sorted = Sorted(old_ids, old_ids.size, scratch)
  inserted = find_all(sorted, new_ids, edit sources, edit kept)
  prove every row in 0..new_ids.size { is_source(old_ids, new_ids[row], sources[row]) }

  // An identifier is always found at the same row, so a second old row with it is never a source.
  // If many rows weren't sources, it's quicker to sieve the list than to look each of them up.
  kept_count = bits.count(kept)
  shares_source = kept_count != new_ids.size - inserted

  old_repeats = if old_ids.size - kept_count <= most_picked(old_ids.size) {
    repeats_removed(sorted, kept)
  } else {
    has_repeat(old_ids, edit scratch)
  }

  // Either way, that finds any duplicate in the old list. One in the new list shares a source, or
  // else is inserted twice.
  prove old_repeats != all_different(old_ids)
  if shares_source or old_repeats or repeats_inserted(new_ids, sources, inserted, edit scratch) {
    fail first_duplicate(old_ids, new_ids, edit scratch)
  }
}

// Looks up each new row, makes `kept` the set of those found, and returns how many weren't.
inline fn find_all(sorted: Sorted, new_ids: [u64], edit sources: [u32], edit kept: [u32]) -> Size {
  proved require sources.size == new_ids.size, sorted.ids.size <= 32 * kept.size
  claim never panics
  claim every row in 0..new_ids.size { sources[row] == sorted.row_with(new_ids[row]) }
  claim is_tally(sources, sources.size, kept, result)

  bits.clear(edit kept)
  var inserted = 0
  sorted.find_each(new_ids, (row, source) => {
    invariant every earlier in 0..row { sources[earlier] == sorted.row_with(new_ids[earlier]) }
    invariant is_tally(sources, row, kept, inserted)

    note_source(edit sources, row, source, edit kept, edit inserted)
  })

  inserted
}

// Sets the next row's source, and adds it to `kept` or counts it as absent.
internal inline fn note_source(
  edit sources: [u32],
  row: Int,
  source: u32,
  edit kept: [u32],
  edit absent_count: Int,
) {
  proved require row < sources.size, is_tally(sources, row, kept, absent_count)
  proved require source == absent or source < 32 * kept.size
  claim never panics
  claim sources == (old sources).with_item_at(row, source)
  claim is_tally(sources, row + 1, kept, absent_count)

  sources[row] = source
  if source == absent { absent_count += 1 } else { bits.add(edit kept, source) }
  proof source_is_noted(old sources, sources, row, old kept, kept)
}

// Whether an old row that isn't a source has the identifier of another old row.
inline fn repeats_removed(sorted: Sorted, kept: [u32]) -> Bool {
  spec ids = sorted.ids
  proved require bits.size(ids.size) <= kept.size
  proved require every row in 0..ids.size {
    sorted.has(row) and if bits.holds(kept, row) { sorted.row_with(ids[row]) == row }
  }

  claim never panics
  claim result != all_different(ids)

  var is_found = false
  var latest: ProofOnly<Int> = proof_only(ids.size)
  bits.each_missing(kept, sorted.ids.size, edit latest, row => {
    invariant is_found
      or every later in max(latest, 0)..ids.size { sorted.row_with(ids[later]) == later }

    if sorted.find(sorted.ids[row]) != row { is_found = true }
  })

  is_found
}

// Whether two of the rows that have no source have the same identifier.
simd fn repeats_inserted(
  new_ids: [u64],
  sources: [u32],
  inserted: Size,
  edit scratch: [u32],
) -> Bool {
  proved require sources.size == new_ids.size <= absent
  proved require inserted == absent_before(sources, sources.size)
  proved require scratch.size >= scratch_words(new_ids.size)
  claim never panics except ["deep recursion"]
  claim if result { not all_different(new_ids) }
  claim result or every row in 0..new_ids.size {
    every earlier in 0..row {
      new_ids[earlier] != new_ids[row] or sources[earlier] != absent or sources[row] != absent
    }
  }

  if inserted < 2 { return false }
  if inserted > new_ids.size / 8 { return has_repeat(new_ids, edit scratch) }

  scratch.edit_split(inserted, (rows, memory) => {
    list_inserted(sources, edit rows)
    repeats_among(new_ids, rows, edit memory)
  })
}

// Fills `rows` with the rows that have no source.
internal simd fn list_inserted(sources: [u32], edit rows: [u32]) {
  proved require sources.size <= absent, rows.size == absent_before(sources, sources.size)
  claim never panics
  claim lists_absent(sources, rows, sources.size)

  proof absent_rows_are_counted(sources)
  var count = 0
  var next: ProofOnly<Int> = proof_only(0)
  each_inserted(sources, edit next, row => {
    invariant count == absent_before(sources, next), lists_absent(sources, rows, next)

    proof none_absent(sources, next, row)
    rows[count] = u32(row)
    count += 1
  })
}

// Replaces the sources that are absent with those in `found`, in order.
internal simd fn fill_absent(edit sources: [u32], found: [u32]) {
  proved require found.size == absent_before(sources, sources.size)
  claim never panics
  claim every row in 0..sources.size { sources[row] == filled(old sources, found, row) }

  spec given = sources
  var row = 0
  for index, source in found {
    invariant 0 <= row <= sources.size, absent_before(given, row) == index
    invariant every earlier in 0..row { sources[earlier] == filled(given, found, earlier) }
    invariant every later in row..sources.size { sources[later] == given[later] }

    proof none_absent(given, row, row + (sources[row..].find(absent) else (sources.size - row)))
    row += sources[row..].find(absent) else panic("there's one for each that's absent")
    sources[row] = source
    row += 1
  }
}

// Calls `visit` with each row that has no source, in order. `next` is the row after the latest
// call's, for `visit`'s invariants to name.
internal inline fn each_inserted<E>(
  sources: [u32],
  edit next: ProofOnly<Int>,
  visit: fn(Size) fails E,
) fails E {
  proved require next == 0
  claim if succeeds { are_present(sources, next, sources.size) }

  batches = sources.size / 64
  for number in 0..batches {
    invariant are_present(sources, next, 64 * number)

    first = 64 * number
    batch = sources[first..first + 64]
    inserted = masks.bitmask_x64(lane => batch[lane] == absent)
    prove every row in first..first + 64 {
      has_bit(inserted, row - first) == (sources[row] == absent)
    }

    bits.each_in_block(inserted, lane => {
      invariant are_present(sources, next, first + lane)

      visit_next(first + lane, edit next, visit)
    })
  }

  for row in 64 * batches..sources.size {
    invariant are_present(sources, next, row)

    if sources[row] == absent { visit_next(row, edit next, visit) }
  }
}

inline fn visit_next<E>(row: Size, edit next: ProofOnly<Int>, visit: fn(Size) fails E) fails E {
  visit(row)
  next = proof_only(row + 1)
}

// Returns the first `n` sources as a vector, with `absent` in any lanes that are left over.
internal inline fn first_sources<n>(sources: [u32]) -> [u32; n] {
  claim never panics
  claim every lane in 0..n { result[lane] == (sources.get(lane) else absent) }

  var group = [absent; n]
  if sources.size >= n {
    for lane in 0..n { group[lane] = sources[lane] }
  } else {
    // An array has to be in memory if a loop of unknown length indexes it. Filling a second one
    // here lets `group` stay in registers in the usual case.
    var padded = [absent; n]
    for lane, source in sources { padded[lane] = source }
    group = padded
  }

  group
}

// Chooses the duplicate to report, once there's known to be one.
fn first_duplicate(old_ids: [u64], new_ids: [u64], edit scratch: [u32]) -> Duplicate {
  proved require old_ids.size <= absent, scratch.size >= radix.memory_words(old_ids.size)
  proved require new_ids.size <= absent, scratch.size >= radix.memory_words(new_ids.size)
  proved require not (all_different(old_ids) and all_different(new_ids))
  claim never panics except ["deep recursion"]
  claim result.is_first_in(old_ids, new_ids)

  if smallest_repeat(old_ids, edit scratch) is some(id) { return :in_old(id) }
  :in_new(smallest_repeat(new_ids, edit scratch) else panic("one of the lists has a duplicate"))
}

simd fn smallest_repeat(ids: [u64], edit scratch: [u32]) -> u64? {
  proved require ids.size <= absent, scratch.size >= radix.memory_words(ids.size)
  claim never panics except ["deep recursion"]
  claim if result is some(id) { is_smallest_repeat(ids, id) } else { all_different(ids) }

  radix.sort(ids, edit scratch)
  sorted = Sorted(ids, ids.size, scratch)
  var smallest: u64? = none
  sorted.find_each(ids, (row, found) => {
    invariant if smallest is some(id) { meaning.is_repeated(ids, id) }
    invariant every earlier in 0..row {
      sorted.row_with(ids[earlier]) == earlier or (smallest is some(id) and id <= ids[earlier])
    }

    if found != row { smallest = min(ids[row], smallest else ids[row]) }
  })

  smallest
}
