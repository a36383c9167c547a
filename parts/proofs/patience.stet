// How much scratch space patience sorting needs, and how its array of tops stands for the piles.
part of patience

spec fn array_words(rows: Int) -> Int {
  half = (bits.width(rows) + 1) / 2
  (4 << half) + batch_size + lanes + (1 << half) + 1
}

pub spec fn scratch_words(rows: Int) -> Int {
  rows + max(array_words(rows), ordered.words_for(rows / 64 + 3))
}

pub proof fn parts_fit(fewer: Int, rows: Int) {
  require 0 <= fewer <= rows <= absent
  claim scratch_words(fewer) - fewer <= scratch_words(rows) - rows

  ordered.words_grow(fewer / 64 + 3, rows / 64 + 3)
}

pub spec fn fit_in(sources: [u32], old_rows: Int) -> Bool {
  sources.size <= absent
    and every row in 0..sources.size { sources[row] == absent or sources[row] < old_rows }
}

// The sources are rows of the old list, and a set with this many words can hold those.
pub spec fn are_below(sources: [u32], old_rows: Int, words: Int) -> Bool {
  fit_in(sources, old_rows) and old_rows <= min(Int(absent), 32 * words)
}

spec fn are_tops(sources: [u32], done: Int, tops: [u32]) -> Bool {
  every pile in 0..tops.size { tops[pile] == model.top(sources, done, pile) }
}

spec fn are_marks(sources: [u32], done: Int, marks: [u32]) -> Bool {
  0 <= done <= sources.size
    and marks.size == sources.size
    and every row in 0..done { marks[row] == pile_of(sources, row) }
}

// The smallest source in a hint's range.
spec fn range_start(range: Int, shift: Int) -> Int {
  opaque

  claim 0 <= result

  if 0 <= range and 0 <= shift < 32 { range << shift } else { 0 }
}

proof fn range_has_source(source: u32, shift: Int, range: u32) {
  require 0 <= shift < 32, range <= source >> shift
  claim range_start(range, shift) <= source
  claim source < range_start(Int(source >> shift) + 1, shift)
}

// Whether the search for a source's pile may start at this one.
spec fn is_start(sources: [u32], done: Int, pile: Int, source: Int) -> Bool {
  0 <= pile and model.top(sources, done, pile - 1) < source
}

// The last hint is never read.
spec fn is_dealt(
  sources: [u32],
  done: Int,
  shift: Int,
  marks: [u32],
  tops: [u32],
  hints: [u32],
) -> Bool {
  0 <= shift < 32
    and 2 <= hints.size <= absent
    and tops.size <= absent
    and are_marks(sources, done, marks)
    and are_tops(sources, done, tops)
    and every range in 0..hints.size - 1 {
      is_start(sources, done, hints[range], range_start(range, shift))
    }
}

spec fn never_falls(tops: [u32]) -> Bool {
  every pile in 1..tops.size { tops[pile - 1] <= tops[pile] }
}

// The tops are less than the source just before this index, and not at it.
spec fn is_boundary(tops: [u32], source: u32, index: Int) -> Bool {
  0 <= index <= tops.size
    and (index == 0 or tops[index - 1] < source)
    and (index == tops.size or tops[index] >= source)
}

proof fn tops_are_sorted(sources: [u32], done: Int, tops: [u32], start: Int) {
  require are_tops(sources, done, tops), 0 <= start <= tops.size
  claim never_falls(tops), never_falls(tops[start..])

  prove every pile in 1..tops.size { tops[pile - 1] <= tops[pile] } by {
    model.tops_rise(sources, done, pile - 1, pile)
  }
}

proof fn boundary_is_found(sources: [u32], done: Int, tops: [u32], source: u32, index: Int) {
  require are_tops(sources, done, tops), pile_count(sources, done) <= tops.size
  require is_boundary(tops, source, index)
  claim index == model.piles_below(sources, done, source)

  model.top_is_below(sources, done, source, index)
  model.top_is_below(sources, done, absent, index)
}

proof fn start_is_early(sources: [u32], first: Int, row: Int, start: Int, tops: [u32]) {
  require 0 <= first <= row < sources.size, is_start(sources, first, start, sources[row])
  require are_tops(sources, row, tops)
  claim start <= pile_of(sources, row) <= pile_count(sources, row)
  claim every pile in 0..tops.size {
    (tops[pile] < sources[row]) == (pile < pile_of(sources, row))
  } by {
    model.row_is_dealt(sources, row, pile)
  }

  model.tops_fall(sources, first, row, start - 1)
  model.piles_grow(sources, row)
}

proof fn source_is_dealt(
  sources: [u32],
  row: Int,
  shift: Int,
  marks: [u32],
  tops: [u32],
  hints: [u32],
) {
  require is_dealt(sources, row, shift, marks, tops, hints), row < sources.size
  require pile_of(sources, row) < tops.size

  spec pile = u32(pile_of(sources, row))
  spec next_hints = hints.with_item_at(min(Int(sources[row] >> shift), hints.size - 2) + 1, pile)
  spec next_tops = tops.with_item_at(pile, sources[row])
  claim is_dealt(sources, row + 1, shift, marks.with_item_at(row, pile), next_tops, next_hints)
  claim pile_count(sources, row + 1) <= pile_count(sources, row) + 1

  model.piles_grow(sources, row)
  prove every other in 0..tops.size { next_tops[other] == model.top(sources, row + 1, other) } by {
    model.row_is_dealt(sources, row, other)
  }
}
