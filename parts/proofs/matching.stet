// What it means for two lists to be matched, and lemmas about the stages on the way.
part of matching

pub spec fn sieving_words(rows: Int) -> Int {
  rows / 8 + 64 + max(sieve.filter_words(rows), radix.memory_words(rows / 8 + 64))
}

pub spec fn scratch_words(rows: Int) -> Int { max(radix.memory_words(rows), sieving_words(rows)) }

pub proof fn scratch_grows(fewer: Int, more: Int) {
  require 0 <= fewer <= more <= absent
  claim sieving_words(fewer) <= sieving_words(more), scratch_words(fewer) <= scratch_words(more)

  radix.memory_grows(fewer / 8 + 64, more / 8 + 64)
}

// Neither list is too long, and a set of old rows has this many words.
pub spec fn are_sizes(old_ids: [u64], new_ids: [u64], words: Int) -> Bool {
  old_ids.size <= absent and new_ids.size <= absent and words == bits.words_for(old_ids.size)
}

// How many rows the lists share at their starts, given that they share the first `known`.
pub spec fn shared_front(old_ids: [u64], new_ids: [u64], known: Int) -> Int {
  opaque

  spec most = min(old_ids.size, new_ids.size)

  require 0 <= known <= most

  claim known <= result <= most, result == most or old_ids[result] != new_ids[result]
  claim every row in known..result { old_ids[row] == new_ids[row] }

  decreases most - known

  if known == min(old_ids.size, new_ids.size) or old_ids[known] != new_ids[known] { return known }
  shared_front(old_ids, new_ids, known + 1)
}

// The same for their ends, leaving out the first `front` rows.
pub spec fn shared_back(old_ids: [u64], new_ids: [u64], front: Int, known: Int) -> Int {
  opaque

  spec most = min(old_ids.size, new_ids.size) - front

  require 0 <= front, 0 <= known <= most

  claim known <= result <= most
  claim result == most or old_ids[old_ids.size - 1 - result] != new_ids[new_ids.size - 1 - result]
  claim every row in new_ids.size - result..new_ids.size - known {
    new_ids[row] == old_ids[row + old_ids.size - new_ids.size]
  }

  decreases most - known

  if front + known == min(old_ids.size, new_ids.size) { return known }
  if old_ids[old_ids.size - 1 - known] != new_ids[new_ids.size - 1 - known] { return known }
  shared_back(old_ids, new_ids, front, known + 1)
}

pub spec fn SharedEnds.are_in(self, old_ids: [u64], new_ids: [u64]) -> Bool {
  @front + @back <= min(old_ids.size, new_ids.size)
    and @front == shared_front(old_ids, new_ids, 0)
    and @back == shared_back(old_ids, new_ids, @front, 0)
    and (every row in 0..@front { new_ids[row] == old_ids[row] })
    and every row in new_ids.size - @back..new_ids.size {
      new_ids[row] == old_ids[row + old_ids.size - new_ids.size]
    }
}

// Whether the new list's first `done` rows are the old list's last, backward.
pub spec fn are_mirrored(old_ids: [u64], new_ids: [u64], done: Int) -> Bool {
  old_ids.size == new_ids.size
    and done <= new_ids.size
    and every row in 0..done { new_ids[row] == old_ids[old_ids.size - 1 - row] }
}

// Whether `source` is an old row with this identifier, or is `absent` because there's none.
pub spec fn is_source(old_ids: [u64], id: u64, source: u32) -> Bool {
  if source == absent {
    every row in 0..old_ids.size { old_ids[row] != id }
  } else {
    source < old_ids.size and old_ids[source] == id
  }
}

// No two of the first `done` rows have the same source.
pub spec fn sources_differ(sources: [u32], done: Int) -> Bool {
  done <= sources.size and every row in 0..done {
    every earlier in 0..row { sources[row] == absent or sources[earlier] != sources[row] }
  }
}

// Whether an old row is the source of one of the first `done` rows.
pub spec fn is_taken(sources: [u32], done: Int, source: Int) -> Bool {
  source != absent and done <= sources.size and any row in 0..done { sources[row] == source }
}

// Whether `kept` is the set of those rows' sources.
pub spec fn is_kept(sources: [u32], done: Int, kept: [u32]) -> Bool {
  done <= sources.size
    and (every row in 0..done { sources[row] == absent or bits.holds(kept, sources[row]) })
    and every source in 0..32 * kept.size {
      if bits.holds(kept, source) { is_taken(sources, done, source) }
    }
}

// The sources that have been found are right, but a row that has none may only be loose.
pub spec fn is_partial_matching(
  old_ids: [u64],
  new_ids: [u64],
  sources: [u32],
  kept: [u32],
) -> Bool {
  are_sizes(old_ids, new_ids, kept.size)
    and sources.size == new_ids.size
    and (every row in 0..sources.size {
      sources[row] == absent or is_source(old_ids, new_ids[row], sources[row])
    })
    and sources_differ(sources, sources.size)
    and is_kept(sources, sources.size, kept)
}

// Each new row has its source, `kept` is the set of those, and neither list has a duplicate.
pub spec fn is_matching(old_ids: [u64], new_ids: [u64], sources: [u32], kept: [u32]) -> Bool {
  is_partial_matching(old_ids, new_ids, sources, kept)
    and (every row in 0..sources.size { is_source(old_ids, new_ids[row], sources[row]) })
    and all_different(old_ids)
    and all_different(new_ids)
}

// How many rows before this one have no source.
pub spec fn absent_before(sources: [u32], row: Int) -> Int {
  claim 0 <= result <= max(row, 0)

  if row <= 0 {
    0
  } else {
    absent_before(sources, row - 1) + Int(sources.get(row - 1) == absent)
  }
}

pub spec fn are_present(sources: [u32], start: Int, end: Int) -> Bool {
  0 <= start <= end <= sources.size and every row in start..end { sources[row] != absent }
}

// The last row before this one that has a source, or -1.
pub spec fn last_present(sources: [u32], row: Int) -> Int {
  opaque

  claim -1 <= result < max(row, 0), result == -1 or (sources.get(result) else absent) != absent
  claim every later in result + 1..min(row, sources.size) { sources[later] == absent }
  decreases max(row, 0)

  if row <= 0 { return -1 }
  if (sources.get(row - 1) else absent) != absent {
    row - 1
  } else {
    last_present(sources, row - 1)
  }
}

pub proof fn none_absent(sources: [u32], start: Int, end: Int) {
  require are_present(sources, start, end)
  claim absent_before(sources, end) == absent_before(sources, start)
  decreases end

  if start < end { none_absent(sources, start, end - 1) }
}

pub proof fn absent_rows_are_counted(sources: [u32]) {
  claim every end in 0..sources.size + 1 {
    every row in 0..end {
      sources[row] != absent or absent_before(sources, row) < absent_before(sources, end)
    }
  }
}

// `kept` and `absent_count` account for the first `done` rows. Each of those adds to one of the
// two, unless it has an earlier row's source.
pub spec fn is_tally(sources: [u32], done: Int, kept: [u32], absent_count: Int) -> Bool {
  counted = bits.rank(kept, 32 * kept.size) + absent_count
  0 <= done
    and is_kept(sources, done, kept)
    and absent_count == absent_before(sources, done)
    and counted <= done
    and (counted == done) == sources_differ(sources, done)
}

proof fn source_is_noted(sources: [u32], next: [u32], row: Int, kept: [u32], next_kept: [u32]) {
  require row < sources.size, is_tally(sources, row, kept, absent_before(sources, row))
  require next.size == sources.size, next_kept.size == kept.size
  require every earlier in 0..row { next[earlier] == sources[earlier] }
  require if next[row] == absent { next_kept == kept } else { next[row] < 32 * kept.size }
  require next[row] == absent or every other in 0..32 * kept.size {
    bits.holds(next_kept, other) == (other == next[row] or bits.holds(kept, other))
  }

  claim is_tally(next, row + 1, next_kept, absent_before(sources, row) + Int(next[row] == absent))

  if next[row] != absent {
    bits.rank_with_row(kept, next_kept, next[row], 32 * kept.size)
  }
}

// Whether `rows` starts with the rows before `done` that have no source, in order.
pub spec fn lists_absent(sources: [u32], rows: [u32], done: Int) -> Bool {
  0 <= done <= sources.size
    and absent_before(sources, done) <= rows.size
    and (every index in 0..absent_before(sources, done) {
      rows[index] < done
        and sources[rows[index]] == absent
        and absent_before(sources, rows[index]) == index
    })
    and every row in 0..done {
      sources[row] != absent
        or rows.get(absent_before(sources, row)) is some(listed) and listed == row
    }
}

pub spec fn filled(sources: [u32], found: [u32], row: Int) -> u32 {
  require 0 <= row < sources.size

  if sources[row] == absent {
    found.get(absent_before(sources, row)) else absent
  } else {
    sources[row]
  }
}

// Different rows among these have different identifiers.
pub spec fn differ_at(ids: [u64], rows: [u32]) -> Bool {
  every index in 0..rows.size {
    every other in 0..rows.size {
      rows[index] == rows[other] or ids.get(rows[index]) != ids.get(rows[other])
    }
  }
}

// The first `done` loose rows have the sources in `found`, which `next_kept` adds to `kept`.
pub spec fn are_found(
  old_ids: [u64],
  new_ids: [u64],
  loose: [u32],
  found: [u32],
  kept: [u32],
  next_kept: [u32],
  done: Int,
) -> Bool {
  done <= loose.size
    and found.size == loose.size
    and next_kept.size == kept.size
    and (every index in 0..done {
      loose[index] < new_ids.size
        and is_source(old_ids, new_ids[loose[index]], found[index])
        and (found[index] == absent
          or bits.holds(next_kept, found[index]) and not bits.holds(kept, found[index]))
    })
    and every source in 0..32 * kept.size {
      bits.holds(next_kept, source) == bits.holds(kept, source) or is_taken(found, done, source)
    }
}

// Finding the loose rows completes a matching.
pub proof fn loose_rows_complete(
  old_ids: [u64],
  new_ids: [u64],
  sources: [u32],
  next: [u32],
  loose: [u32],
  found: [u32],
  kept: [u32],
  next_kept: [u32],
) {
  require is_partial_matching(old_ids, new_ids, sources, kept), next.size == sources.size
  require all_different(old_ids), differ_at(new_ids, loose)
  require are_found(old_ids, new_ids, loose, found, kept, next_kept, loose.size)
  require every index in 0..loose.size {
    sources[loose[index]] == absent and next[loose[index]] == found[index]
  }

  require every row in 0..sources.size {
    if sources[row] == absent {
      sieve.is_among(loose, loose.size, row)
    } else {
      next[row] == sources[row]
    }
  }

  claim is_matching(old_ids, new_ids, next, next_kept)
}
