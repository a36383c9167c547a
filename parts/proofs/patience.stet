// How much scratch space patience sorting needs, and the words that its ways of dealing share.
part of patience

spec fn array_words(rows: Int) -> Int {
  half = (bits.width(rows) + 1) / 2
  (4 << half) + batch_size + lanes + (1 << half) + 1
}

pub spec fn scratch_words(rows: Int) -> Int {
  rows + max(array_words(rows), ordered.words_for(rows / 64 + 3))
}

pub proof fn parts_fit(fewer: Int, rows: Int) {
  require 0 <= fewer <= rows <= absent
  claim scratch_words(fewer) - fewer <= scratch_words(rows) - rows

  ordered.words_grow(fewer / 64 + 3, rows / 64 + 3)
}

pub spec fn fit_in(sources: [u32], old_rows: Int) -> Bool {
  sources.size <= absent
    and every row in 0..sources.size { sources[row] == absent or sources[row] < old_rows }
}

// The sources are rows of the old list, and a set with this many words can hold those.
pub spec fn are_below(sources: [u32], old_rows: Int, words: Int) -> Bool {
  fit_in(sources, old_rows) and old_rows <= min(Int(absent), 32 * words)
}

spec fn are_tops(sources: [u32], done: Int, tops: [u32]) -> Bool {
  every pile in 0..tops.size { tops[pile] == model.top(sources, done, pile) }
}

spec fn are_marks(sources: [u32], done: Int, marks: [u32]) -> Bool {
  0 <= done <= sources.size
    and marks.size == sources.size
    and every row in 0..done { marks[row] == pile_of(sources, row) }
}

spec fn never_falls(tops: [u32]) -> Bool {
  every pile in 1..tops.size { tops[pile - 1] <= tops[pile] }
}

// The tops are less than the source just before this index, and not at it.
spec fn is_boundary(tops: [u32], source: u32, index: Int) -> Bool {
  0 <= index <= tops.size
    and (index == 0 or tops[index - 1] < source)
    and (index == tops.size or tops[index] >= source)
}

proof fn tops_are_sorted(sources: [u32], done: Int, tops: [u32], start: Int) {
  require are_tops(sources, done, tops), 0 <= start <= tops.size
  claim never_falls(tops), never_falls(tops[start..])

  prove every pile in 1..tops.size { tops[pile - 1] <= tops[pile] } by {
    model.tops_rise(sources, done, pile - 1, pile)
  }
}

proof fn boundary_is_found(sources: [u32], done: Int, tops: [u32], source: u32, index: Int) {
  require are_tops(sources, done, tops), pile_count(sources, done) <= tops.size
  require is_boundary(tops, source, index)
  claim index == model.piles_below(sources, done, source)

  model.top_is_below(sources, done, source, index)
  model.top_is_below(sources, done, absent, index)
}
