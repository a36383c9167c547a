// Chooses the rows that needn't move: the most whose sources are already in increasing order.
//
// Patience sorting deals each source onto the first pile whose top is larger, or onto a new pile.
// A source on pile p then ends an increasing run of p + 1 rows, and no run can use a pile twice.
// The chosen run ends with the last pile's top, and each row in it follows the one that was on top
// of the pile before its own when it was dealt.
//
// Row by row, there are three ways to keep the tops: in an array, as bits and in place. Each has a
// file, and `choose_staying` picks among them. A list that's planned by runs is dealt by runs
// instead. All four choose the same rows.
part dragging
part patience_array
part patience_bits
part patience_in_place
part patience_runs
part proofs/dragging
part proofs/patience
part proofs/patience_array
part proofs/patience_bits
part proofs/patience_in_place
part proofs/patience_runs

import masks
import cpu/simd
import cpu/simd512

import ./bits { block_bits }
import ./matching { sources_differ }
import ./ordered
import ./proofs/piles as model { is_best, is_staying, is_traced, pile_count, pile_of, top_row }
import ./radix { absent }
import ./runs { Runs }

// How many sources are sampled, to guess whether a list is roughly in order.
const samples = 8

// With this many rows for each pile, the tops are too far apart for bits to be quicker than an
// array.
const sparse_rows_per_pile = 8

// Returns how many words of scratch space are enough, if neither list has more rows than this.
internal fn scratch_size(rows: Size) -> Size {
  proved require rows <= absent
  claim never panics except ["deep recursion"]
  claim result == scratch_words(rows)

  rows + max(tops_size(most_piles(rows)) + hints_size(rows), ordered.size(top_blocks(rows)))
}

// Whether each row stays. Only the proofs keep this.
pub type Stays = ProofOnly<List<Bool>>

// Makes `staying` the set of the chosen rows' sources, which are all less than `old_rows`.
// `counted` is the number of piles, if that's already known, and only affects the speed.
//
// `sources` is `edit` because dealing in place borrows it for the tops. It's put back as it was.
fn choose_staying(
  edit sources: [u32],
  old_rows: Size,
  counted: Size?,
  edit staying: [u32],
  edit scratch: [u32],
  edit stays: Stays,
) {
  proved require are_below(sources, old_rows, staying.size), sources_differ(sources, sources.size)
  proved require scratch.size >= scratch_words(max(old_rows, sources.size))
  claim never panics except ["deep recursion"]
  claim sources == old sources, is_best(sources, stays), is_staying(sources, stays, staying)

  proof parts_fit(old_rows, max(old_rows, sources.size))
  bits.clear(edit staying)

  // A shuffled list has few piles, and an array is quickest for those. It gives up if it fills.
  if piles_for_array(sources, old_rows, counted, scratch.size) is some(piles) {
    top_words = tops_size(piles)
    if choose_by_array(sources, old_rows, top_words, edit staying, edit scratch, edit stays) {
      return
    }
  }

  // A list that's roughly in order has many piles, whose tops are close together and suit bits.
  // Those give up if most sources are far from the tops.
  if choose_by_bits(sources, old_rows, edit staying, edit scratch, edit stays) { return }

  // This is a little slower than either at its best, but suits any list.
  choose_in_place(edit sources, edit staying, edit scratch[..sources.size], edit stays)
}

// Returns how many piles the array should have room for, in this many `words` of scratch space, or
// none if it isn't worth trying.
fn piles_for_array(sources: [u32], old_rows: Size, counted: Size?, words: Size) -> Size? {
  if counted is some(piles) {
    // A count can justify a longer array than usual, so long as a search seldom goes more than
    // `lanes` past its hint.
    are_sparse = piles <= sources.size / sparse_rows_per_pile
    are_near_hints = piles <= lanes * hints_size(old_rows)
    spare_words = words - sources.size - hints_size(old_rows)
    if are_sparse and are_near_hints and tops_size(piles) <= spare_words { return piles }
    if piles > most_piles(old_rows) { return none }
  }

  // Any other list gets the usual array if it looks shuffled. That includes a short one whose count
  // is small, but not small enough for its tops to be sparse.
  if is_roughly_in_order(sources) { none } else { most_piles(old_rows) }
}

fn is_roughly_in_order(sources: [u32]) -> Bool {
  gap = sources.size / (samples + 1)
  if gap == 0 { return false }

  var falls = 0
  for sample in 0..samples {
    falls += Int(sources[gap * sample] > sources[gap * (sample + 1)])
  }

  falls <= 1
}

// Chooses the rows, once each is marked with its pile. The top of the pile before a row's own was
// the nearest earlier row on that pile.
inline fn trace_marks(
  sources: [u32],
  marks: [u32],
  piles: Size,
  edit staying: [u32],
  edit stays: Stays,
) {
  proved require are_marks(sources, sources.size, marks), piles == pile_count(sources, sources.size)
  proved require fit_in(sources, 32 * staying.size), bits.is_empty(staying)
  claim never panics
  claim is_best(sources, stays), is_staying(sources, stays, staying)

  stays = proof_only(model.none_chosen(sources))
  var row = marks.size
  for pile in reverse 0..piles {
    spec chosen = top_row(sources, row, pile)
    proof model.top_is_chosen(sources, stays, row, pile + 1)
    loop {
      invariant chosen < row <= marks.size
      invariant every later in chosen + 1..row { sources[later] == absent or marks[later] != pile }
      decreases row

      row = last_marked(marks[..row], u32(pile))
      if sources[row] != absent { break }
    }

    choose(sources[row], edit staying, edit stays, proof_only((sources, row)))
  }
}

// Adds a source to `staying`. For the proofs, `place` is the list of sources and its row there.
inline fn choose(
  source: u32,
  edit staying: [u32],
  edit stays: Stays,
  place: ProofOnly<(List<u32>, Int)>,
) {
  proved require is_staying(place.0, stays, staying), place.0.get(place.1) == source
  proved require source < 32 * staying.size
  claim never panics
  claim stays == (old stays).with_item_at(place.1, true), is_staying(place.0, stays, staying)

  bits.add(edit staying, source)
  stays = proof_only(stays.with_item_at(place.1, true))
}

inline fn last_marked(marks: [u32], pile: u32) -> Size {
  proved require marks.has(pile)
  claim never panics
  claim marks.get(result) == pile, every row in result + 1..marks.size { marks[row] != pile }

  // Where most rows stay, it's usually the very last.
  if marks.last() == pile { return marks.size - 1 }

  var end = marks.size
  while end >= 64 {
    invariant 0 <= end <= marks.size and every row in end..marks.size { marks[row] != pile }

    near = marks[end - 64..end]
    found = masks.bitmask_x64(index => near[index] == pile)
    proof if found != 0 { bits.highest_bit(found) }
    if found != 0 { return end - 1 - found.leading_zeros() }
    end -= 64
  }

  marks[..end].find_last(pile) else panic("each pile has a row ahead of the next pile's")
}
