// How the array of tops and its hints stand for the piles.
part of patience

// The smallest source in a hint's range.
spec fn range_start(range: Int, shift: Int) -> Int {
  opaque

  claim 0 <= result

  if 0 <= range and 0 <= shift < 32 { range << shift } else { 0 }
}

proof fn range_has_source(source: u32, shift: Int, range: u32) {
  require 0 <= shift < 32, range <= source >> shift
  claim range_start(range, shift) <= source
  claim source < range_start(Int(source >> shift) + 1, shift)
}

// Whether the search for a source's pile may start at this one.
spec fn is_start(sources: [u32], done: Int, pile: Int, source: Int) -> Bool {
  0 <= pile and model.top(sources, done, pile - 1) < source
}

// The last hint is never read.
spec fn is_dealt(
  sources: [u32],
  done: Int,
  shift: Int,
  marks: [u32],
  tops: [u32],
  hints: [u32],
) -> Bool {
  0 <= shift < 32
    and 2 <= hints.size <= absent
    and tops.size <= absent
    and are_marks(sources, done, marks)
    and are_tops(sources, done, tops)
    and every range in 0..hints.size - 1 {
      is_start(sources, done, hints[range], range_start(range, shift))
    }
}

proof fn start_is_early(sources: [u32], first: Int, row: Int, start: Int, tops: [u32]) {
  require 0 <= first <= row < sources.size, is_start(sources, first, start, sources[row])
  require are_tops(sources, row, tops)
  claim start <= pile_of(sources, row) <= pile_count(sources, row)
  claim every pile in 0..tops.size {
    (tops[pile] < sources[row]) == (pile < pile_of(sources, row))
  } by {
    model.row_is_dealt(sources, row, pile)
  }

  model.tops_fall(sources, first, row, start - 1)
  model.piles_grow(sources, row)
}

proof fn source_is_dealt(
  sources: [u32],
  row: Int,
  shift: Int,
  marks: [u32],
  tops: [u32],
  hints: [u32],
) {
  require is_dealt(sources, row, shift, marks, tops, hints), row < sources.size
  require pile_of(sources, row) < tops.size

  spec pile = u32(pile_of(sources, row))
  spec next_hints = hints.with_item_at(min(Int(sources[row] >> shift), hints.size - 2) + 1, pile)
  spec next_tops = tops.with_item_at(pile, sources[row])
  claim is_dealt(sources, row + 1, shift, marks.with_item_at(row, pile), next_tops, next_hints)
  claim pile_count(sources, row + 1) <= pile_count(sources, row) + 1

  model.piles_grow(sources, row)
  prove every other in 0..tops.size { next_tops[other] == model.top(sources, row + 1, other) } by {
    model.row_is_dealt(sources, row, other)
  }
}
