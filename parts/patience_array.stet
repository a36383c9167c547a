// Deals sources onto a short, sorted array of tops, with a hint of where each search should start.
part of patience

// How many sources are searched for at once, and how many tops each is compared with.
const batch_size = 8
const lanes = 16

// A shuffled list has about 2 √rows piles, and the usual array has room for at least twice as many.
fn most_piles(rows: Size) -> Size { 4 << ((u64(rows).bit_width() + 1) / 2) }

// After the tops there's room for a batch to start new piles, and for a search to read past those.
fn tops_size(piles: Size) -> Size { piles + batch_size + lanes }

// There's a hint for each range of sources, of which there are about √rows.
fn hint_shift(rows: Size) -> Int { u64(rows).bit_width() / 2 }
fn hints_size(rows: Size) -> Size { (1 << (u64(rows).bit_width() - hint_shift(rows))) + 1 }

// Returns false, having chosen nothing, if there are too many piles.
simd fn choose_by_array(
  sources: [u32],
  old_rows: Size,
  top_words: Size,
  edit staying: [u32],
  edit scratch: [u32],
  edit stays: Stays,
) -> Bool {
  proved require are_below(sources, old_rows, staying.size), bits.is_empty(staying)
  proved require batch_size + lanes <= top_words <= absent
  proved require scratch.size >= top_words + hints_size(old_rows) + sources.size
  claim never panics
  claim if result {
    is_best(sources, stays) and is_staying(sources, stays, staying)
  }

  claim result or staying == old staying

  simd512.enable()
  scratch.edit_split(top_words, (tops, rest) => {
    rest.edit_split(hints_size(old_rows), (hints, unused) => {
      edit marks = unused[..sources.size]
      if not deal_all(sources, hint_shift(old_rows), edit marks, edit tops, edit hints) {
        return false
      }

      piles = tops.partition_point(top => top != absent)
      proof boundary_is_found(sources, sources.size, tops, absent, piles)
      trace_marks(sources, marks, piles, edit staying, edit stays)
      true
    })
  })
}

// Deals every source, or returns false if the tops run out of room.
inline fn deal_all(
  sources: [u32],
  shift: Int,
  edit marks: [u32],
  edit tops: [u32],
  edit hints: [u32],
) -> Bool {
  proved require marks.size == sources.size, batch_size + lanes <= tops.size <= absent
  proved require 0 <= shift < 32, 2 <= hints.size <= absent
  claim never panics
  claim if result { is_dealt(sources, sources.size, shift, marks, tops, hints) }
  claim if result { pile_count(sources, sources.size) < tops.size }

  tops.fill(absent)
  hints.fill(0)
  batches = sources.size / batch_size
  for number in 0..batches {
    deal_batch(sources, batch_size * number, batch_size, shift, edit marks, edit tops, edit hints)
    if tops[tops.size - batch_size - lanes] != absent { return false }
    proof model.top_is_below(
      sources,
      batch_size * (number + 1),
      absent,
      tops.size - batch_size - lanes,
    )
  }

  for row in batch_size * batches..sources.size {
    invariant pile_count(sources, row) <= tops.size - (sources.size - row) - lanes

    deal_batch(sources, row, 1, shift, edit marks, edit tops, edit hints)
  }

  true
}

// Deals `size` sources from `first` on, and sets each one's mark to its pile. The tops are followed
// by `absent`s, and an absent source lands on the first of those, which changes nothing.
//
// Tops only get smaller, so a source goes on no earlier pile than a smaller one did before. That's
// what the hints are. The searches all come first, so that none has to wait for the one before.
inline fn deal_batch(
  sources: [u32],
  first: Int,
  size: Int,
  shift: Int,
  edit marks: [u32],
  edit tops: [u32],
  edit hints: [u32],
) {
  proved require 0 <= size <= batch_size, first + size <= sources.size
  proved require is_dealt(sources, first, shift, marks, tops, hints)
  proved require pile_count(sources, first) + size + lanes <= tops.size
  claim never panics
  claim is_dealt(sources, first + size, shift, marks, tops, hints)
  claim pile_count(sources, first + size) <= pile_count(sources, first) + size

  batch = sources[first..first + size]
  last_range = u32(hints.size - 2)
  var found = [0; batch_size]
  for lane, source in batch {
    invariant every k in 0..lane { is_start(sources, first, found[k], batch[k]) }

    start = Int(hints[min(source >> shift, last_range)])
    proof range_has_source(source, shift, min(source >> shift, last_range))
    proof model.top_is_below(sources, first, absent, start - 1)
    found[lane] = start + count_near(tops[start..start + lanes], source)
  }

  for lane, source in batch {
    invariant pile_count(sources, first + lane) <= pile_count(sources, first) + lane

    spec row = first + lane
    proof start_is_early(sources, first, row, found[lane], tops)

    // The batch's earlier sources may have lowered a top since the search, or the hint was far off.
    var pile = found[lane]
    if tops[pile] < source {
      pile += 1
      proof tops_are_sorted(sources, row, tops, pile)
      if tops[pile] < source { pile += count_smaller(tops[pile..], source) }
    }

    proof source_is_dealt(sources, row, shift, marks, tops, hints)
    tops[pile] = source
    marks[first + lane] = u32(pile)
    hints[min(source >> shift, last_range) + 1] = u32(pile)
  }
}

inline fn count_smaller(tops: [u32], source: u32) -> Int {
  proved require never_falls(tops)
  claim never panics
  claim is_boundary(tops, source, result)

  if tops.size >= lanes and tops[lanes - 1] >= source { return count_near(tops[..lanes], source) }

  tops.partition_point(top => top < source)
}

inline fn count_near(near: [u32], source: u32) -> Int {
  proved require near.size == lanes, never_falls(near)
  claim never panics
  claim is_boundary(near, source, result)

  smaller = masks.bitmask_x16(index => near[index] < source)
  smaller.count_ones()
}
