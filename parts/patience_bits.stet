// Deals sources onto a set of tops that has a bit for each old row. A source that's near the tops
// on either side of it needs no search.
part of patience

// Any list may have this many sources that are far from the tops, and still be dealt as bits.
const first_far = 1024

// After a far source, the link of the one that's this many rows later is prefetched.
const prefetch_distance = 16

// Source s is member s + 64 of the set of tops, and there's a spare block at each end. Member 63 is
// always there, and stands for the source -1, which is `absent`.
fn top_blocks(rows: Size) -> Size { rows / block_bits + 3 }

// Returns false, having chosen nothing, if too many sources are far from the tops.
simd fn choose_by_bits(
  sources: [u32],
  old_rows: Size,
  edit staying: [u32],
  edit scratch: [u32],
  edit stays: Stays,
) -> Bool {
  proved require are_below(sources, old_rows, staying.size), sources_differ(sources, sources.size)
  proved require scratch.size >= scratch_words(old_rows), bits.is_empty(staying)
  claim never panics except ["deep recursion"]
  claim if result {
    is_best(sources, stays) and is_staying(sources, stays, staying)
  }

  claim result or staying == old staying

  blocks = top_blocks(old_rows)
  scratch.edit_split(ordered.size(blocks), (tops, rest) => {
    edit links = rest[..old_rows]
    if not link_all(sources, blocks, edit tops, edit links) { return false }

    proof tops_around(sources, sources.size, absent, tops, blocks)
    last = top_before(edit tops, blocks, block_bits * blocks - 1)
    trace_links(sources, links, last, edit staying, edit stays)
    true
  })
}

// Deals every source, and links each to the top of the pile before its own. Returns false if too
// many are far.
inline fn link_all(sources: [u32], blocks: Size, edit tops: [u32], edit links: [u32]) -> Bool {
  proved require fit_in(sources, links.size), sources_differ(sources, sources.size)
  proved require links.size <= absent, blocks == links.size / 64 + 3
  proved require tops.size == ordered.words_for(blocks)
  claim never panics except ["deep recursion"]
  claim if result { is_linked(sources, sources.size, tops, links) }

  tops.fill(0)
  proof ordered.zeros_are_valid(tops, blocks)
  ordered.add(edit tops, blocks, block_bits - 1)

  // No top is in a later block than `last_block`.
  var row = 0, last_block = 0, far = 0
  while row < sources.size {
    decreases sources.size - row

    row = deal_near(sources, row, last_block, edit tops, edit links)
    if row == sources.size { break }
    if is_too_far(far, row, sources.size) { return false }

    if sources.get(row + prefetch_distance) is some(later) { links.prefetch(later) }
    deal_far(sources, row, blocks, edit last_block, edit tops, edit links)
    far += 1
    row += 1
  }

  true
}

// A far source takes two to four times as long as it would in place. So it pays to start again if
// most of the rows so far have been far, unless only the last third is left.
inline fn is_too_far(far: Size, done: Size, rows: Size) -> Bool {
  far > first_far + done / 2 and rows - done > rows / 3
}

// Deals one source, however far it is from the tops on either side.
inline fn deal_far(
  sources: [u32],
  row: Size,
  blocks: Size,
  edit last_block: Int,
  edit tops: [u32],
  edit links: [u32],
) {
  proved require row < sources.size and sources[row] != absent, blocks == links.size / 64 + 3
  proved require is_linked(sources, row, tops, links), ends_in(tops, blocks, last_block)
  claim never panics except ["deep recursion"]
  claim is_linked(sources, row + 1, tops, links), ends_in(tops, blocks, last_block)

  proof tops_around(sources, row, sources[row], tops, blocks)
  proof model.source_is_new(sources, row, pile_of(sources, row))
  member = Int(sources[row]) + block_bits
  links[sources[row]] = top_before(edit tops, blocks, member)
  if ordered.above(edit tops, blocks, member) is some(replaced) {
    ordered.remove(edit tops, blocks, replaced)
  } else {
    last_block = member / block_bits
  }

  ordered.add(edit tops, blocks, member)
  proof source_is_linked(sources, row, old tops, tops, old links, links)
}

// The links lead from the last pile's top back to `absent`, in no more steps than there are rows.
inline fn trace_links(
  sources: [u32],
  links: [u32],
  last: u32,
  edit staying: [u32],
  edit stays: Stays,
) {
  spec piles = pile_count(sources, sources.size)
  proved require are_below(sources, links.size, staying.size), bits.is_empty(staying)
  proved require are_links(sources, sources.size, links)
  proved require last == link_to(model.top(sources, sources.size, piles - 1))
  claim never panics
  claim is_best(sources, stays), is_staying(sources, stays, staying)

  stays = proof_only(model.none_chosen(sources))
  spec var row = sources.size
  spec var pile = piles
  var chosen = last
  for turn in 0..sources.size {
    invariant chosen == link_to(model.top(sources, row, pile - 1)), row <= sources.size - turn

    if chosen == absent { break }

    proof model.top_is_chosen(sources, stays, row, pile)
    spec row = top_row(sources, row, pile - 1)
    spec pile -= 1
    choose(chosen, edit staying, edit stays, proof_only((sources, row)))
    chosen = links[chosen]
  }
}

// Deals sources from `first` on, for as long as the tops on either side of each are within a block
// of its own. Returns the row that it stopped at.
inline fn deal_near(
  sources: [u32],
  first: Size,
  last_block: Size,
  edit tops: [u32],
  edit links: [u32],
) -> Size {
  spec blocks = (old links).size / 64 + 3
  proved require is_linked(sources, first, tops, links), ends_in(tops, blocks, last_block)
  claim never panics
  claim is_linked(sources, result, tops, links), ends_in(tops, blocks, last_block)
  claim first <= result, sources.get(result) != absent

  for row in first..sources.size {
    source = sources[row]
    if source == absent {
      proof absent_is_passed(sources, row, tops, links)
      continue
    }

    spec (earlier_tops, earlier_links) = (tops, links)
    proof tops_around(sources, row, source, tops, blocks)
    proof model.source_is_new(sources, row, pile_of(sources, row))
    link = replace_near(source, last_block, edit tops) else return row
    links[source] = link
    proof near_top_is_replaced(
      earlier_tops,
      tops,
      blocks,
      last_block,
      source,
      lower_member(sources, row, source),
      upper_member(sources, row, source, blocks),
      link,
    )
    proof source_is_linked(sources, row, earlier_tops, tops, earlier_links, links)
  }

  sources.size
}

// Puts a source in place of the next top up, and returns the top before it. If either may be far
// off, it changes nothing and returns none.
inline fn replace_near(source: u32, last_block: Size, edit tops: [u32]) -> u32? {
  proved require 2 * (source / 64) + 6 <= tops.size
  claim never panics
  claim if result is some(link) {
    is_replaced_near(old tops, tops, last_block, source, link)
  } else {
    tops == old tops
  }

  number = Int(source / block_bits) + 1
  offset = Int(source % block_bits)
  edit near = tops[2 * number - 2..2 * number + 4]
  own = bits.block(near, 1)
  upper = bits.block(near, 2)
  earlier = (own <<% (63 - offset)) | ((bits.block(near, 0) >> 1) >> offset)
  is_far = ((own >> offset) | upper | u64(last_block <= number + 1)) == 0

  // A block's first member has to be added to the set's summary too.
  if own == 0 or earlier == 0 or is_far { return none }

  // Subtracting the bit borrows from the next top up, which is the one that it replaces.
  bit = u64(1) << offset
  bits.set_block(edit near, 1, (own & (own -% bit)) | bit)
  bits.set_block(edit near, 2, upper & (upper -% u64(own < bit)))
  source -% u32(earlier.leading_zeros())
}

// Returns the largest top that comes before a member of the set, or `absent`.
fn top_before(edit tops: [u32], blocks: Size, member: Size) -> u32 {
  proved require ordered.is_valid(tops, blocks), bits.holds(tops, 63), 63 < member < 64 * blocks
  claim never panics except ["deep recursion"]
  claim ordered.is_valid(tops, blocks), ordered.same_members(tops, old tops, blocks)
  claim every lower in 63..member {
    if bits.holds(old tops, lower) and is_gap(old tops, lower, member) {
      result == link_to(lower - 64)
    }
  }

  u32.wrap((ordered.below(edit tops, blocks, member) else panic("63 is a member")) - block_bits)
}
