// Chooses the rows that needn't move: the most whose sources are already in increasing order.
//
// Patience sorting deals each source onto the first pile whose top is larger, or onto a new pile.
// A source on pile p then ends an increasing run of p + 1 rows, and no run can use a pile twice.
// The chosen run ends with the last pile's top, and each row in it follows the one that was on top
// of the pile before its own when it was dealt.
//
// There are three ways to keep the tops, and all choose the same rows. A shuffled list has few
// piles, whose tops fit in a short array. A list that's roughly in order has many, whose tops are
// close together, and are kept as bits. Each of those ways gives up on a list that doesn't suit it,
// and that's then dealt in place, which is a little slower but suits any list.
part dragging
part in_place
part proofs/patience
part proofs/patience_bits
part proofs/patience_runs
part proofs/dragging
part proofs/in_place

import masks
import cpu/simd
import cpu/simd512

import ./bits { block_bits }
import ./matching { sources_differ }
import ./ordered
import ./proofs/piles as model { is_best, is_staying, is_traced, pile_count, pile_of, top_row }
import ./radix { absent }
import ./runs { Runs }

// How many sources are searched for at once, and how many tops each is compared with.
const batch_size = 8
const lanes = 16

// How many sources are sampled, to guess whether a list is roughly in order.
const samples = 8

// Any list may have this many sources that are far from the tops, and still be dealt as bits.
const first_far = 1024

// After a far source, the link of the one that's this many rows later is prefetched.
const prefetch_distance = 16

// Returns how many words of scratch space are enough, if neither list has more rows than this.
internal fn scratch_size(rows: Size) -> Size {
  proved require rows <= absent
  claim never panics except ["deep recursion"]
  claim result == scratch_words(rows)

  rows + max(tops_size(rows) + hints_size(rows), ordered.size(top_blocks(rows)))
}

// Whether each row stays. Only the proofs keep this.
pub type Stays = ProofOnly<List<Bool>>

// Makes `staying` the set of the chosen rows' sources, which are all less than `old_rows`.
internal fn choose_staying(
  edit sources: [u32],
  old_rows: Size,
  edit staying: [u32],
  edit scratch: [u32],
  edit stays: Stays,
) {
  proved require are_below(sources, old_rows, staying.size), sources_differ(sources, sources.size)
  proved require scratch.size >= scratch_words(max(old_rows, sources.size))
  claim never panics except ["deep recursion"]
  claim sources == old sources, is_best(sources, stays), is_staying(sources, stays, staying)

  proof parts_fit(old_rows, max(old_rows, sources.size))
  bits.clear(edit staying)
  top_words = tops_size(old_rows)
  is_chosen = not is_roughly_in_order(sources)
    and choose_by_array(sources, old_rows, top_words, edit staying, edit scratch, edit stays)
  if is_chosen or choose_by_bits(sources, old_rows, edit staying, edit scratch, edit stays) {
    return
  }

  choose_in_place(edit sources, edit staying, edit scratch[..sources.size], edit stays)
}

fn is_roughly_in_order(sources: [u32]) -> Bool {
  gap = sources.size / (samples + 1)
  if gap == 0 { return false }

  var falls = 0
  for sample in 0..samples {
    falls += Int(sources[gap * sample] > sources[gap * (sample + 1)])
  }

  falls <= 1
}

// A shuffled list has about 2 √rows piles, and the array has room for at least twice as many.
fn most_piles(rows: Size) -> Size { 4 << ((u64(rows).bit_width() + 1) / 2) }
fn tops_size(rows: Size) -> Size { most_piles(rows) + batch_size + lanes }

// There's a hint for each range of sources, of which there are about √rows.
fn hint_shift(rows: Size) -> Int { u64(rows).bit_width() / 2 }
fn hints_size(rows: Size) -> Size { (1 << (u64(rows).bit_width() - hint_shift(rows))) + 1 }

// Returns false, having chosen nothing, if there are too many piles.
simd fn choose_by_array(
  sources: [u32],
  old_rows: Size,
  top_words: Size,
  edit staying: [u32],
  edit scratch: [u32],
  edit stays: Stays,
) -> Bool {
  proved require are_below(sources, old_rows, staying.size), bits.is_empty(staying)
  proved require batch_size + lanes <= top_words <= absent
  proved require scratch.size >= top_words + hints_size(old_rows) + sources.size
  claim never panics
  claim if result {
    is_best(sources, stays) and is_staying(sources, stays, staying)
  }

  claim result or staying == old staying

  simd512.enable()
  scratch.edit_split(top_words, (tops, rest) => {
    rest.edit_split(hints_size(old_rows), (hints, unused) => {
      edit marks = unused[..sources.size]
      if not deal_all(sources, hint_shift(old_rows), edit marks, edit tops, edit hints) {
        return false
      }

      piles = tops.partition_point(top => top != absent)
      proof boundary_is_found(sources, sources.size, tops, absent, piles)
      trace_marks(sources, marks, piles, edit staying, edit stays)
      true
    })
  })
}

// Deals every source, or returns false if the tops run out of room.
inline fn deal_all(
  sources: [u32],
  shift: Int,
  edit marks: [u32],
  edit tops: [u32],
  edit hints: [u32],
) -> Bool {
  proved require marks.size == sources.size, batch_size + lanes <= tops.size <= absent
  proved require 0 <= shift < 32, 2 <= hints.size <= absent
  claim never panics
  claim if result { is_dealt(sources, sources.size, shift, marks, tops, hints) }
  claim if result { pile_count(sources, sources.size) < tops.size }

  tops.fill(absent)
  hints.fill(0)
  batches = sources.size / batch_size
  for number in 0..batches {
    deal_batch(sources, batch_size * number, batch_size, shift, edit marks, edit tops, edit hints)
    if tops[tops.size - batch_size - lanes] != absent { return false }
    proof model.top_is_below(
      sources,
      batch_size * (number + 1),
      absent,
      tops.size - batch_size - lanes,
    )
  }

  for row in batch_size * batches..sources.size {
    invariant pile_count(sources, row) <= tops.size - (sources.size - row) - lanes

    deal_batch(sources, row, 1, shift, edit marks, edit tops, edit hints)
  }

  true
}

// Deals `size` sources from `first` on, and sets each one's mark to its pile. The tops are followed
// by `absent`s, and an absent source lands on the first of those, which changes nothing.
//
// Tops only get smaller, so a source goes on no earlier pile than a smaller one did before. That's
// what the hints are. The searches all come first, so that none has to wait for the one before.
inline fn deal_batch(
  sources: [u32],
  first: Int,
  size: Int,
  shift: Int,
  edit marks: [u32],
  edit tops: [u32],
  edit hints: [u32],
) {
  proved require 0 <= size <= batch_size, first + size <= sources.size
  proved require is_dealt(sources, first, shift, marks, tops, hints)
  proved require pile_count(sources, first) + size + lanes <= tops.size
  claim never panics
  claim is_dealt(sources, first + size, shift, marks, tops, hints)
  claim pile_count(sources, first + size) <= pile_count(sources, first) + size

  batch = sources[first..first + size]
  last_range = u32(hints.size - 2)
  var found = [0; batch_size]
  for lane, source in batch {
    invariant every k in 0..lane { is_start(sources, first, found[k], batch[k]) }

    start = Int(hints[min(source >> shift, last_range)])
    proof range_has_source(source, shift, min(source >> shift, last_range))
    proof model.top_is_below(sources, first, absent, start - 1)
    found[lane] = start + count_near(tops[start..start + lanes], source)
  }

  for lane, source in batch {
    invariant pile_count(sources, first + lane) <= pile_count(sources, first) + lane

    spec row = first + lane
    proof start_is_early(sources, first, row, found[lane], tops)

    // The batch's earlier sources may have lowered a top since the search, or the hint was far off.
    var pile = found[lane]
    if tops[pile] < source {
      pile += 1
      proof tops_are_sorted(sources, row, tops, pile)
      if tops[pile] < source { pile += count_smaller(tops[pile..], source) }
    }

    proof source_is_dealt(sources, row, shift, marks, tops, hints)
    tops[pile] = source
    marks[first + lane] = u32(pile)
    hints[min(source >> shift, last_range) + 1] = u32(pile)
  }
}

inline fn count_smaller(tops: [u32], source: u32) -> Int {
  proved require never_falls(tops)
  claim never panics
  claim is_boundary(tops, source, result)

  if tops.size >= lanes and tops[lanes - 1] >= source { return count_near(tops[..lanes], source) }

  tops.partition_point(top => top < source)
}

inline fn count_near(near: [u32], source: u32) -> Int {
  proved require near.size == lanes, never_falls(near)
  claim never panics
  claim is_boundary(near, source, result)

  smaller = masks.bitmask_x16(index => near[index] < source)
  smaller.count_ones()
}

// The top of the pile before a row's own was the nearest earlier row on that pile.
inline fn trace_marks(
  sources: [u32],
  marks: [u32],
  piles: Size,
  edit staying: [u32],
  edit stays: Stays,
) {
  proved require are_marks(sources, sources.size, marks), piles == pile_count(sources, sources.size)
  proved require fit_in(sources, 32 * staying.size), bits.is_empty(staying)
  claim never panics
  claim is_best(sources, stays), is_staying(sources, stays, staying)

  stays = proof_only(model.none_chosen(sources))
  var row = marks.size
  for pile in reverse 0..piles {
    spec chosen = top_row(sources, row, pile)
    proof model.top_is_chosen(sources, stays, row, pile + 1)
    loop {
      invariant chosen < row <= marks.size
      invariant every later in chosen + 1..row { sources[later] == absent or marks[later] != pile }
      decreases row

      row = last_marked(marks[..row], u32(pile))
      if sources[row] != absent { break }
    }

    choose(sources[row], edit staying, edit stays, proof_only((sources, row)))
  }
}

// Adds a source to `staying`. For the proofs, `place` is the list of sources and its row there.
inline fn choose(
  source: u32,
  edit staying: [u32],
  edit stays: Stays,
  place: ProofOnly<(List<u32>, Int)>,
) {
  proved require is_staying(place.0, stays, staying), place.0.get(place.1) == source
  proved require source < 32 * staying.size
  claim never panics
  claim stays == (old stays).with_item_at(place.1, true), is_staying(place.0, stays, staying)

  bits.add(edit staying, source)
  stays = proof_only(stays.with_item_at(place.1, true))
}

inline fn last_marked(marks: [u32], pile: u32) -> Size {
  proved require marks.has(pile)
  claim never panics
  claim marks.get(result) == pile, every row in result + 1..marks.size { marks[row] != pile }

  // Where most rows stay, it's usually the very last.
  if marks.last() == pile { return marks.size - 1 }

  var end = marks.size
  while end >= 64 {
    invariant 0 <= end <= marks.size and every row in end..marks.size { marks[row] != pile }

    near = marks[end - 64..end]
    found = masks.bitmask_x64(index => near[index] == pile)
    proof if found != 0 { bits.highest_bit(found) }
    if found != 0 { return end - 1 - found.leading_zeros() }
    end -= 64
  }

  marks[..end].find_last(pile) else panic("each pile has a row ahead of the next pile's")
}

// Source s is member s + 64 of the set of tops, and there's a spare block at each end. Member 63 is
// always there, and stands for the source -1, which is `absent`.
fn top_blocks(rows: Size) -> Size { rows / block_bits + 3 }

// Returns false, having chosen nothing, if too many sources are far from the tops.
simd fn choose_by_bits(
  sources: [u32],
  old_rows: Size,
  edit staying: [u32],
  edit scratch: [u32],
  edit stays: Stays,
) -> Bool {
  proved require are_below(sources, old_rows, staying.size), sources_differ(sources, sources.size)
  proved require scratch.size >= scratch_words(old_rows), bits.is_empty(staying)
  claim never panics except ["deep recursion"]
  claim if result {
    is_best(sources, stays) and is_staying(sources, stays, staying)
  }

  claim result or staying == old staying

  blocks = top_blocks(old_rows)
  scratch.edit_split(ordered.size(blocks), (tops, rest) => {
    edit links = rest[..old_rows]
    if not link_all(sources, blocks, edit tops, edit links) { return false }

    proof tops_around(sources, sources.size, absent, tops, blocks)
    last = top_before(edit tops, blocks, block_bits * blocks - 1)
    trace_links(sources, links, last, edit staying, edit stays)
    true
  })
}

// Deals every source, and links each to the top of the pile before its own. Returns false if too
// many are far.
inline fn link_all(sources: [u32], blocks: Size, edit tops: [u32], edit links: [u32]) -> Bool {
  proved require fit_in(sources, links.size), sources_differ(sources, sources.size)
  proved require links.size <= absent, blocks == links.size / 64 + 3
  proved require tops.size == ordered.words_for(blocks)
  claim never panics except ["deep recursion"]
  claim if result { is_linked(sources, sources.size, tops, links) }

  tops.fill(0)
  proof ordered.zeros_are_valid(tops, blocks)
  ordered.add(edit tops, blocks, block_bits - 1)

  // No top is in a later block than `last_block`.
  var row = 0, last_block = 0, far = 0
  while row < sources.size {
    decreases sources.size - row

    row = deal_near(sources, row, last_block, edit tops, edit links)
    if row == sources.size { break }
    if is_too_far(far, row, sources.size) { return false }

    if sources.get(row + prefetch_distance) is some(later) { links.prefetch(later) }
    deal_far(sources, row, blocks, edit last_block, edit tops, edit links)
    far += 1
    row += 1
  }

  true
}

// A far source takes two to four times as long as it would in place. So it pays to start again if
// most of the rows so far have been far, unless only the last third is left.
inline fn is_too_far(far: Size, done: Size, rows: Size) -> Bool {
  far > first_far + done / 2 and rows - done > rows / 3
}

// Deals one source, however far it is from the tops on either side.
inline fn deal_far(
  sources: [u32],
  row: Size,
  blocks: Size,
  edit last_block: Int,
  edit tops: [u32],
  edit links: [u32],
) {
  proved require row < sources.size and sources[row] != absent, blocks == links.size / 64 + 3
  proved require is_linked(sources, row, tops, links), ends_in(tops, blocks, last_block)
  claim never panics except ["deep recursion"]
  claim is_linked(sources, row + 1, tops, links), ends_in(tops, blocks, last_block)

  proof tops_around(sources, row, sources[row], tops, blocks)
  proof model.source_is_new(sources, row, pile_of(sources, row))
  member = Int(sources[row]) + block_bits
  links[sources[row]] = top_before(edit tops, blocks, member)
  if ordered.above(edit tops, blocks, member) is some(replaced) {
    ordered.remove(edit tops, blocks, replaced)
  } else {
    last_block = member / block_bits
  }

  ordered.add(edit tops, blocks, member)
  proof source_is_linked(sources, row, old tops, tops, old links, links)
}

// The links lead from the last pile's top back to `absent`, in no more steps than there are rows.
inline fn trace_links(
  sources: [u32],
  links: [u32],
  last: u32,
  edit staying: [u32],
  edit stays: Stays,
) {
  spec piles = pile_count(sources, sources.size)
  proved require are_below(sources, links.size, staying.size), bits.is_empty(staying)
  proved require are_links(sources, sources.size, links)
  proved require last == link_to(model.top(sources, sources.size, piles - 1))
  claim never panics
  claim is_best(sources, stays), is_staying(sources, stays, staying)

  stays = proof_only(model.none_chosen(sources))
  spec var row = sources.size
  spec var pile = piles
  var chosen = last
  for turn in 0..sources.size {
    invariant chosen == link_to(model.top(sources, row, pile - 1)), row <= sources.size - turn

    if chosen == absent { break }

    proof model.top_is_chosen(sources, stays, row, pile)
    spec row = top_row(sources, row, pile - 1)
    spec pile -= 1
    choose(chosen, edit staying, edit stays, proof_only((sources, row)))
    chosen = links[chosen]
  }
}

// Deals sources from `first` on, for as long as the tops on either side of each are within a block
// of its own. Returns the row that it stopped at.
inline fn deal_near(
  sources: [u32],
  first: Size,
  last_block: Size,
  edit tops: [u32],
  edit links: [u32],
) -> Size {
  spec blocks = (old links).size / 64 + 3
  proved require is_linked(sources, first, tops, links), ends_in(tops, blocks, last_block)
  claim never panics
  claim is_linked(sources, result, tops, links), ends_in(tops, blocks, last_block)
  claim first <= result, sources.get(result) != absent

  for row in first..sources.size {
    source = sources[row]
    if source == absent {
      proof absent_is_passed(sources, row, tops, links)
      continue
    }

    spec (earlier_tops, earlier_links) = (tops, links)
    proof tops_around(sources, row, source, tops, blocks)
    proof model.source_is_new(sources, row, pile_of(sources, row))
    link = replace_near(source, last_block, edit tops) else return row
    links[source] = link
    proof near_top_is_replaced(
      earlier_tops,
      tops,
      blocks,
      last_block,
      source,
      lower_member(sources, row, source),
      upper_member(sources, row, source, blocks),
      link,
    )
    proof source_is_linked(sources, row, earlier_tops, tops, earlier_links, links)
  }

  sources.size
}

// Puts a source in place of the next top up, and returns the top before it. If either may be far
// off, it changes nothing and returns none.
inline fn replace_near(source: u32, last_block: Size, edit tops: [u32]) -> u32? {
  proved require 2 * (source / 64) + 6 <= tops.size
  claim never panics
  claim if result is some(link) {
    is_replaced_near(old tops, tops, last_block, source, link)
  } else {
    tops == old tops
  }

  number = Int(source / block_bits) + 1
  offset = Int(source % block_bits)
  edit near = tops[2 * number - 2..2 * number + 4]
  own = bits.block(near, 1)
  upper = bits.block(near, 2)
  earlier = (own <<% (63 - offset)) | ((bits.block(near, 0) >> 1) >> offset)
  is_far = ((own >> offset) | upper | u64(last_block <= number + 1)) == 0

  // A block's first member has to be added to the set's summary too.
  if own == 0 or earlier == 0 or is_far { return none }

  // Subtracting the bit borrows from the next top up, which is the one that it replaces.
  bit = u64(1) << offset
  bits.set_block(edit near, 1, (own & (own -% bit)) | bit)
  bits.set_block(edit near, 2, upper & (upper -% u64(own < bit)))
  source -% u32(earlier.leading_zeros())
}

// Returns the largest top that comes before a member of the set, or `absent`.
fn top_before(edit tops: [u32], blocks: Size, member: Size) -> u32 {
  proved require ordered.is_valid(tops, blocks), bits.holds(tops, 63), 63 < member < 64 * blocks
  claim never panics except ["deep recursion"]
  claim ordered.is_valid(tops, blocks), ordered.same_members(tops, old tops, blocks)
  claim every lower in 63..member {
    if bits.holds(old tops, lower) and is_gap(old tops, lower, member) {
      result == link_to(lower - 64)
    }
  }

  u32.wrap((ordered.below(edit tops, blocks, member) else panic("63 is a member")) - block_bits)
}

// What `choose_staying_runs` leaves for a run that stays. No pile has this number.
pub const staying_mark = u32.max_value()

// Makes the same choice as `choose_staying`, for runs of consecutive sources.
// Sets each run's mark to `staying_mark` if it's chosen. `tops` needs a word for each row.
//
// A run's rows go on consecutive piles, and if any of them is chosen then they all are.
internal inline fn choose_staying_runs(
  found: Runs,
  edit marks: [u32],
  edit tops: [u32],
  sources: ProofOnly<List<u32>>,
  edit stays: Stays,
) {
  proved require found.stand_for(sources), sources_differ(sources, sources.size)
  proved require marks.size == found.sources.size, tops.size >= sources.size
  claim never panics
  claim is_best(sources, stays), are_chosen(found, marks, stays, 0)
  claim model.staying_before(stays, stays.size) == pile_count(sources, sources.size)

  var piles = deal_runs(found, edit marks, edit tops, sources)
  stays = proof_only(model.none_chosen(sources))
  for run in reverse 0..marks.size {
    invariant is_traced_by_runs(sources, stays, found.offset(run), piles)
    invariant are_run_marks(found, sources, marks, run), are_chosen(found, marks, stays, run)

    spec (start, end) = (found.offset(run), found.offset(run + 1))
    if piles > 0 and marks[run] == piles {
      proof run_is_chosen(sources, stays, start, end, piles)
      stays = proof_only(with_chosen(stays, start, end))
      marks[run] = staying_mark
      piles -= found.length(run)
    } else {
      proof run_is_passed(sources, stays, start, end, piles)
    }
  }
}

// Deals each run, and sets its mark to the pile after its last. Returns the number of piles.
inline fn deal_runs(
  found: Runs,
  edit marks: [u32],
  edit tops: [u32],
  sources: ProofOnly<List<u32>>,
) -> Int {
  proved require found.stand_for(sources), sources_differ(sources, sources.size)
  proved require marks.size == found.sources.size, tops.size >= sources.size
  claim never panics
  claim result == pile_count(sources, sources.size),
    are_run_marks(found, sources, marks, marks.size)

  var piles = 0, next = 0
  for run, source in found.sources {
    invariant piles <= tops.size, are_tops(sources, found.offset(run), tops[..piles])

    spec (start, finish) = (found.offset(run), found.offset(run + 1))
    marks[run] = 0
    if source == absent {
      proof absent_is_dealt(sources, start, tops[..piles])
      continue
    }

    // A run usually follows the one before it, or the one before a row that has moved.
    prove sources[start] == source
    proof tops_are_sorted(sources, start, tops[..piles], 0)
    proof model.source_is_new(sources, start, next - 1)
    pile = search_near(tops[..piles], next, source)
    proof boundary_is_found(sources, start, tops[..piles], source, pile)

    spec before = tops
    end = pile + Int(found.length(run))
    for offset, edit top in tops[pile..end] { top = source + u32(offset) }
    proof run_tops_are_set(sources, start, finish, before[..piles], tops[..max(piles, end)])
    marks[run] = u32(end)
    piles = max(piles, end)
    if found.length(run) > 1 { next = end }
  }

  piles
}

// Counts the tops that are less than a source, starting with a guess.
inline fn search_near(tops: [u32], guess: Size, source: u32) -> Size {
  proved require never_falls(tops), guess <= tops.size, guess == 0 or tops[guess - 1] != source
  claim never panics
  claim is_boundary(tops, source, result)

  if guess > 0 and tops[guess - 1] > source {
    return tops[..guess].partition_point(top => top < source)
  }

  if guess == tops.size or tops[guess] > source { return guess }
  guess + tops[guess..].partition_point(top => top < source)
}
