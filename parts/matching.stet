// Finds each new row's source, which is the old row with the same identifier, and refuses lists
// that have an identifier twice.
import masks
import ./bits
import ./radix { Sorted, absent }
import ./sieve

pub type Duplicate = in_old(u64) | in_new(u64)

Duplicate is Shown {
  fn text(self) -> Text {
    match self {
      :in_old(id) => "identifier {id} is in the old list more than once"
      :in_new(id) => "identifier {id} is in the new list more than once"
    }
  }
}

// Returns how many words of scratch space are enough, if neither list has more rows than this.
pub fn scratch_size(rows: Size) -> Size { max(radix.memory_size(rows), sieving_size(rows)) }

// If the sieve picks more rows than this, the whole list is sorted.
fn most_picked(rows: Size) -> Size { rows / 8 + 64 }

// Returns how many words `match_loose` needs.
pub fn sieving_size(rows: Size) -> Size {
  most_picked(rows) + max(sieve.filter_size(rows), radix.memory_size(most_picked(rows)))
}

// How many rows two lists have in common at their starts, and then at the ends of what's left.
pub data SharedEnds { front: Size, back: Size }

pub fn shared_ends(old_ids: [u64], new_ids: [u64]) -> SharedEnds {
  front = old_ids.common_prefix(new_ids).size
  SharedEnds { front, back: old_ids[front..].common_suffix(new_ids[front..]).size }
}

pub fn SharedEnds.middle(self, ids: [u64]) -> [u64] { ids[@front..ids.size - @back] }

// Whether one list is the other backward.
pub simd fn is_mirrored(old_ids: [u64], new_ids: [u64]) -> Bool {
  size = old_ids.size
  if new_ids.size != size { return false }

  for first in 0..size by 256 {
    forward = new_ids[first..].first_items(256)
    backward = old_ids[size - first - forward.size..size - first]
    var differences = u64(0)
    for index, id in forward { differences |= id ^ backward[forward.size - 1 - index] }
    if differences != 0 { return false }
  }

  true
}

// Refuses an old list that has a duplicate.
pub fn check_old(old_ids: [u64], edit scratch: [u32]) fails Duplicate {
  if has_repeat(old_ids, edit scratch) { fail first_duplicate(old_ids, [], edit scratch) }
}

fn has_repeat(ids: [u64], edit scratch: [u32]) -> Bool {
  sieved = scratch.edit_split(most_picked(ids.size), (picked, memory) => {
    count = sieve.pick(ids, [], [], edit picked, edit memory)
    count.map(size => size > 1 and repeats_among(ids, picked[..size], edit memory))
  })

  sieved else (smallest_repeat(ids, edit scratch) is not none)
}

// Finishes matching two lists, when only the `loose` rows of the new one are left, and `kept` has
// the other rows' sources. Replaces each loose row with its source or `absent`, and adds those to
// `kept`. Returns false if a list has a duplicate, or if the sieve picks too many rows.
pub simd fn match_loose(
  old_ids: [u64],
  new_ids: [u64],
  edit loose: [u32],
  edit kept: [u32],
  edit scratch: [u32],
) -> Bool {
  if loose.size > 1 and repeats_among(new_ids, loose, edit scratch) { return false }

  scratch.edit_split(most_picked(old_ids.size), (picked, memory) => {
    count = sieve.pick(old_ids, new_ids, loose, edit picked, edit memory) else return false
    if repeats_among(old_ids, picked[..count], edit memory) { return false }

    sorted = Sorted(old_ids, count, memory)
    for edit row in loose {
      row = sorted.find(new_ids[row])
      if row == absent { continue }
      if bits.has(kept, row) { return false }
      bits.add(edit kept, row)
    }

    true
  })
}

// Whether two of the rows have the same identifier. It leaves them sorted in `memory`.
simd fn repeats_among(ids: [u64], rows: [u32], edit memory: [u32]) -> Bool {
  radix.sort_rows(ids, rows, edit memory)
  sorted = Sorted(ids, rows.size, memory)
  rows.any(row => sorted.find(ids[row]) != row)
}

// Sets each new row's source, or `absent`, and makes `kept` the set of those sources.
pub simd fn find_sources(
  old_ids: [u64],
  new_ids: [u64],
  edit sources: [u32],
  edit kept: [u32],
  edit scratch: [u32],
) fails Duplicate {
  require sources.size == new_ids.size

  kept.fill(0)
  radix.sort(old_ids, edit scratch)
  sorted = Sorted(old_ids, old_ids.size, scratch)
  var inserted = 0
  sorted.find_each(new_ids, (row, source) => {
    sources[row] = source
    if source == absent { inserted += 1 } else { bits.add(edit kept, source) }
  })

  // An identifier is always found at the same row, so a second old row with it is never a source.
  // If many rows weren't sources, it's quicker to sieve the list than to look each of them up.
  kept_count = bits.count(kept)
  var is_refused = kept_count != new_ids.size - inserted
  if old_ids.size - kept_count <= most_picked(old_ids.size) {
    bits.each_missing(kept, old_ids.size, row => {
      if sorted.find(old_ids[row]) != row { is_refused = true }
    })
  } else if has_repeat(old_ids, edit scratch) {
    is_refused = true
  }

  if is_refused or repeats_inserted(new_ids, sources, inserted, edit scratch) {
    fail first_duplicate(old_ids, new_ids, edit scratch)
  }
}

// Whether two of the rows that have no source have the same identifier.
simd fn repeats_inserted(
  new_ids: [u64],
  sources: [u32],
  inserted: Size,
  edit scratch: [u32],
) -> Bool {
  if inserted < 2 { return false }
  if inserted > new_ids.size / 8 { return has_repeat(new_ids, edit scratch) }

  scratch.edit_split(inserted, (rows, memory) => {
    list_inserted(sources, edit rows)
    repeats_among(new_ids, rows, edit memory)
  })
}

// Fills `rows` with the rows that have no source.
pub simd fn list_inserted(sources: [u32], edit rows: [u32]) {
  var count = 0
  each_inserted(sources, row => {
    rows[count] = u32(row)
    count += 1
  })
}

// Replaces the sources that are absent with those in `found`, in order.
pub simd fn fill_absent(edit sources: [u32], found: [u32]) {
  var row = 0
  for source in found {
    row += sources[row..].find(absent) else panic("there's one for each that's absent")
    sources[row] = source
    row += 1
  }
}

// Calls `visit` with each row that has no source, in order.
pub inline fn each_inserted<E>(sources: [u32], visit: fn(Size) fails E) fails E {
  whole = sources.size - sources.size % 64
  for first in 0..whole by 64 {
    batch = sources[first..first + 64]
    inserted = masks.bitmask_x64(lane => batch[lane] == absent)
    bits.each_in_block(inserted, lane => visit(first + lane))
  }

  for row in whole..sources.size {
    if sources[row] == absent { visit(row) }
  }
}

// Chooses the duplicate to report, once there's known to be one.
fn first_duplicate(old_ids: [u64], new_ids: [u64], edit scratch: [u32]) -> Duplicate {
  if smallest_repeat(old_ids, edit scratch) is some(id) { return :in_old(id) }
  :in_new(smallest_repeat(new_ids, edit scratch) else panic("one of the lists has a duplicate"))
}

simd fn smallest_repeat(ids: [u64], edit scratch: [u32]) -> u64? {
  radix.sort(ids, edit scratch)
  sorted = Sorted(ids, ids.size, scratch)
  var smallest: u64? = none
  sorted.find_each(ids, (row, found) => {
    if found != row { smallest = min(ids[row], smallest else ids[row]) }
  })

  smallest
}
