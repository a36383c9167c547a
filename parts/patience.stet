// Chooses the rows that needn't move: the most whose sources are already in increasing order.
//
// Patience sorting deals each source onto the first pile whose top is larger, or onto a new pile.
// A source on pile p then ends an increasing run of p + 1 rows, and no run can use a pile twice.
// The chosen run ends with the last pile's top, and each row in it follows the one that was on top
// of the pile before its own when it was dealt.
//
// There are two ways to keep the tops, and both choose the same rows. A shuffled list has few
// piles, whose tops fit in a short array. A list that's roughly in order has many, whose tops are
// close together, and are kept as bits.
import masks
import cpu/simd512

import ./bits { block_bits }
import ./ordered
import ./radix { absent }

// How many sources are searched for at once, and how many tops each is compared with.
const batch_size = 8
const lanes = 16

// How many sources are sampled, to guess whether a list is roughly in order.
const samples = 8

// Returns how many words of scratch space are enough, if neither list has more rows than this.
pub fn scratch_size(rows: Size) -> Size {
  rows + max(tops_size(rows) + hints_size(rows), ordered.size(top_blocks(rows)))
}

// Makes `staying` the set of the chosen rows' sources, which are all less than `old_rows`.
pub fn choose_staying(sources: [u32], old_rows: Size, edit staying: [u32], edit scratch: [u32]) {
  staying.fill(0)
  if is_roughly_in_order(sources)
      or not choose_by_array(sources, old_rows, edit staying, edit scratch) {
    choose_by_bits(sources, old_rows, edit staying, edit scratch)
  }
}

fn is_roughly_in_order(sources: [u32]) -> Bool {
  gap = sources.size / (samples + 1)
  if gap == 0 { return false }

  var falls = 0
  for sample in 0..samples {
    falls += Int(sources[gap * sample] > sources[gap * (sample + 1)])
  }

  falls <= 1
}

// A shuffled list has about 2 √rows piles, and the array has room for at least twice as many.
fn most_piles(rows: Size) -> Size { 4 << ((u64(rows).bit_width() + 1) / 2) }
fn tops_size(rows: Size) -> Size { most_piles(rows) + batch_size + lanes }

// There's a hint for each range of sources, of which there are about √rows.
fn hint_shift(rows: Size) -> Int { u64(rows).bit_width() / 2 }
fn hints_size(rows: Size) -> Size { (1 << (u64(rows).bit_width() - hint_shift(rows))) + 1 }

// Returns false, having chosen nothing, if there are too many piles.
simd fn choose_by_array(
  sources: [u32],
  old_rows: Size,
  edit staying: [u32],
  edit scratch: [u32],
) -> Bool {
  simd512.enable()
  scratch.edit_split(tops_size(old_rows), (tops, rest) => {
    rest.edit_split(hints_size(old_rows), (hints, unused) => {
      edit marks = unused[..sources.size]
      tops.fill(absent)
      hints.fill(0)

      whole = sources.size - sources.size % batch_size
      shift = hint_shift(old_rows)
      for first in 0..whole by batch_size {
        end = first + batch_size
        deal_batch(sources[first..end], shift, edit marks[first..end], edit tops, edit hints)
        if tops[tops.size - batch_size - lanes] != absent { return false }
      }

      for row in whole..sources.size {
        deal_batch(sources[row..row + 1], shift, edit marks[row..row + 1], edit tops, edit hints)
      }

      trace_marks(sources, marks, tops.partition_point(top => top != absent), edit staying)
      true
    })
  })
}

// Deals each source, and sets its mark to its pile. The tops are followed by `absent`s, and an
// absent source lands on the first of those, which changes nothing.
//
// Tops only get smaller, so a source goes on no earlier pile than a smaller one did before. That's
// what the hints are. The searches all come first, so that none has to wait for the one before.
inline fn deal_batch(
  batch: [u32],
  shift: Int,
  edit marks: [u32],
  edit tops: [u32],
  edit hints: [u32],
) {
  last_range = u32(hints.size - 2)
  var found = [0; batch_size]
  for lane, source in batch {
    start = Int(hints[min(source >> shift, last_range)])
    near = tops[start..start + lanes]
    found[lane] = start + masks.bitmask_x16(index => near[index] < source).count_ones()
  }

  for lane, source in batch {
    // The batch's earlier sources may have lowered a top since the search, or the hint was far off.
    var pile = found[lane]
    if tops[pile] < source {
      pile += 1
      if tops[pile] < source { pile += count_smaller(tops[pile..], source) }
    }

    tops[pile] = source
    marks[lane] = u32(pile)
    hints[min(source >> shift, last_range) + 1] = u32(pile)
  }
}

inline fn count_smaller(tops: [u32], source: u32) -> Int {
  if tops.size >= lanes and tops[lanes - 1] >= source {
    return masks.bitmask_x16(index => tops[index] < source).count_ones()
  }

  tops.partition_point(top => top < source)
}

// The top of the pile before a row's own was the nearest earlier row on that pile.
inline fn trace_marks(sources: [u32], marks: [u32], piles: Size, edit staying: [u32]) {
  var row = marks.size
  for pile in reverse 0..u32(piles) {
    loop {
      decreases row

      row = last_marked(marks[..row], pile)
      if sources[row] != absent { break }
    }

    bits.add(edit staying, sources[row])
  }
}

inline fn last_marked(marks: [u32], pile: u32) -> Size {
  var end = marks.size
  while end >= 64 {
    near = marks[end - 64..end]
    found = masks.bitmask_x64(index => near[index] == pile)
    if found != 0 { return end - 1 - found.leading_zeros() }
    end -= 64
  }

  marks[..end].find_last(pile) else panic("each pile has a row ahead of the next pile's")
}

// Source s is member s + 64 of the set of tops, and there's a spare block at each end. Member 63 is
// always there, and stands for the source -1, which is `absent`.
fn top_blocks(rows: Size) -> Size { rows / block_bits + 3 }

simd fn choose_by_bits(sources: [u32], old_rows: Size, edit staying: [u32], edit scratch: [u32]) {
  blocks = top_blocks(old_rows)
  scratch.edit_split(ordered.size(blocks), (tops, rest) => {
    edit links = rest[..old_rows]
    tops.fill(0)
    ordered.add(edit tops, blocks, block_bits - 1)

    // No top is in a later block than `last_block`.
    var row = 0, last_block = 0
    while row < sources.size {
      decreases sources.size - row

      dealt = deal_near(sources[row..], last_block, edit tops, edit links)
      source = sources.get(row + dealt) else break
      member = Int(source) + block_bits
      links[source] = top_before(edit tops, blocks, member)
      if ordered.above(edit tops, blocks, member) is some(replaced) {
        ordered.remove(edit tops, blocks, replaced)
      } else {
        last_block = member / block_bits
      }

      ordered.add(edit tops, blocks, member)
      row += dealt + 1
    }

    // The links lead from the last pile's top back to `absent`, in no more steps than there are
    // rows.
    var chosen = top_before(edit tops, blocks, block_bits * blocks - 1)
    for _ in sources {
      if chosen == absent { break }
      bits.add(edit staying, chosen)
      chosen = links[chosen]
    }
  })
}

// Deals sources for as long as the tops on either side of each are within a block of its own, and
// links each to the top before it. Returns how many it dealt.
inline fn deal_near(sources: [u32], last_block: Size, edit tops: [u32], edit links: [u32]) -> Size {
  for row, source in sources {
    if source == absent { continue }

    number = Int(source / block_bits) + 1
    offset = Int(source % block_bits)
    edit near = tops[2 * number - 2..2 * number + 4]
    own = bits.block(near, 1)
    upper = bits.block(near, 2)
    earlier = (own <<% (63 - offset)) | ((bits.block(near, 0) >> 1) >> offset)
    is_far = ((own >> offset) | upper | u64(last_block <= number + 1)) == 0

    // A block's first member has to be added to the set's summary too.
    if own == 0 or earlier == 0 or is_far { return row }

    // Subtracting the bit borrows from the next top up, which is the one that it replaces.
    bit = u64(1) << offset
    bits.set_block(edit near, 1, (own & (own -% bit)) | bit)
    bits.set_block(edit near, 2, upper & (upper -% u64(own < bit)))
    links[source] = source -% u32(earlier.leading_zeros())
  }

  sources.size
}

// Returns the largest top that comes before a member of the set, or `absent`.
fn top_before(edit tops: [u32], blocks: Size, member: Size) -> u32 {
  u32.wrap((ordered.below(edit tops, blocks, member) else panic("63 is a member")) - block_bits)
}

// What `choose_staying_runs` leaves for a run that stays. No pile has this number.
pub const stays = u32.max_value()

// Makes the same choice as `choose_staying`, for runs of consecutive sources that start with these.
// Sets each run's mark to `stays` if it's chosen. `tops` needs a word for each row with a source.
//
// A run's rows go on consecutive piles, and if any of them is chosen then they all are.
pub inline fn choose_staying_runs(
  sources: [u32],
  length_of: fn(Size) -> u32,
  edit marks: [u32],
  edit tops: [u32],
) {
  var piles = 0, next = 0
  for run, source in sources {
    marks[run] = 0
    if source == absent { continue }

    // A run usually follows the one before it, or the one before a row that has moved.
    pile = search_near(tops[..piles], next, source)
    end = pile + Int(length_of(run))
    for offset, edit top in tops[pile..end] { top = source + u32(offset) }
    marks[run] = u32(end)
    piles = max(piles, end)
    if length_of(run) > 1 { next = end }
  }

  for run in reverse 0..sources.size {
    if piles > 0 and marks[run] == piles {
      marks[run] = stays
      piles -= length_of(run)
    }
  }
}

// Counts the tops that are less than a source, starting with a guess.
inline fn search_near(tops: [u32], guess: Size, source: u32) -> Size {
  if guess > 0 and tops[guess - 1] > source {
    return tops[..guess].partition_point(top => top < source)
  }

  if guess == tops.size or tops[guess] > source { return guess }
  guess + tops[guess..].partition_point(top => top < source)
}
