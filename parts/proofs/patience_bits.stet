// How a set of bits stands for the piles' tops, and why one subtraction replaces the right one.
part of patience

spec fn link_to(top: Int) -> u32 { u32(top.floor_mod(1 << 32)) }

// Whether a source is on top of a pile, once `done` rows have been dealt.
spec fn is_top(sources: [u32], done: Int, source: Int) -> Bool {
  source == -1
    or 0 <= source < absent
      and model.top(sources, done, model.piles_below(sources, done, source)) == source
}

spec fn has_tops(sources: [u32], done: Int, tops: [u32], blocks: Int) -> Bool {
  every member in 0..64 * blocks {
    bits.holds(tops, member) == is_top(sources, done, member - 64)
  }
}

spec fn are_links(sources: [u32], done: Int, links: [u32]) -> Bool {
  0 <= done <= sources.size and every row in 0..done {
    sources[row] == absent
      or links.get(sources[row]) == link_to(model.top(sources, row, pile_of(sources, row) - 1))
  }
}

spec fn is_linked(sources: [u32], done: Int, tops: [u32], links: [u32]) -> Bool {
  blocks = links.size / 64 + 3
  fit_in(sources, links.size)
    and sources_differ(sources, sources.size)
    and ordered.is_valid(tops, blocks)
    and has_tops(sources, done, tops, blocks)
    and are_links(sources, done, links)
}

spec fn ends_in(tops: [u32], blocks: Int, last_block: Int) -> Bool {
  0 <= last_block < blocks and is_gap(tops, 64 * last_block + 63, 64 * blocks)
}

// No member is between these two.
spec fn is_gap(tops: [u32], lower: Int, upper: Int) -> Bool {
  every member in lower + 1..upper { not bits.holds(tops, member) }
}

spec fn lower_member(sources: [u32], done: Int, source: u32) -> Int {
  model.top(sources, done, model.piles_below(sources, done, source) - 1) + 64
}

// The member that a source replaces, or the set's end if it starts a pile.
spec fn upper_member(sources: [u32], done: Int, source: u32, blocks: Int) -> Int {
  top = model.top(sources, done, model.piles_below(sources, done, source))
  if top == absent { 64 * blocks } else { top + 64 }
}

spec fn are_neighbors(tops: [u32], blocks: Int, lower: Int, upper: Int) -> Bool {
  63 <= lower < upper <= 64 * blocks
    and bits.holds(tops, lower)
    and is_gap(tops, lower, upper)
    and (upper == 64 * blocks or bits.holds(tops, upper))
}

spec fn is_replaced(tops: [u32], next: [u32], blocks: Int, upper: Int, source: u32) -> Bool {
  every member in 0..64 * blocks {
    bits.holds(next, member)
      == (member == source + 64 or member != upper and bits.holds(tops, member))
  }
}

proof fn pile_has_top(sources: [u32], done: Int, pile: Int) {
  spec top = model.top(sources, done, pile)
  claim top == absent or is_top(sources, done, top)
  claim if 0 <= top < absent { model.piles_below(sources, done, top) == pile }

  if 0 <= top < absent {
    model.top_is_below(sources, done, top, pile)
    model.top_is_below(sources, done, top, pile - 1)
  }
}

proof fn tops_around(sources: [u32], done: Int, source: u32, tops: [u32], blocks: Int) {
  require 0 <= done <= sources.size, blocks >= 3, fit_in(sources, 64 * (blocks - 2))
  require has_tops(sources, done, tops, blocks)

  spec lower = lower_member(sources, done, source)
  claim are_neighbors(tops, blocks, lower, upper_member(sources, done, source, blocks))
  claim bits.holds(tops, 63), lower < 64 * blocks - 1

  pile = model.piles_below(sources, done, source)
  prove every member in lower + 1..upper_member(sources, done, source, blocks) {
    not is_top(sources, done, member - 64)
  } by {
    model.tops_rise(sources, done, model.piles_below(sources, done, member - 64), pile - 1)
    model.tops_rise(sources, done, pile, model.piles_below(sources, done, member - 64))
  }

  pile_has_top(sources, done, pile - 1)
  pile_has_top(sources, done, pile)
  if pile > 0 {
    prove sources[top_row(sources, done, pile - 1)] < 64 * (blocks - 2)
  }

  if model.top(sources, done, pile) != absent {
    prove sources[top_row(sources, done, pile)] < 64 * (blocks - 2)
  }
}

proof fn top_is_replaced(sources: [u32], row: Int, other: Int) {
  require 0 <= row < sources.size

  spec replaced = model.top(sources, row, pile_of(sources, row))
  claim is_top(sources, row + 1, other)
    == (other == sources[row] and other != absent
      or other != replaced and is_top(sources, row, other))

  before = model.piles_below(sources, row, other)
  later = model.piles_below(sources, row + 1, other)
  model.row_is_dealt(sources, row, before)
  pile_has_top(sources, row, pile_of(sources, row))
  pile_has_top(sources, row + 1, before)
  pile_has_top(sources, row, later)
}

proof fn source_is_linked(
  sources: [u32],
  row: Int,
  tops: [u32],
  next_tops: [u32],
  links: [u32],
  next_links: [u32],
) {
  spec blocks = links.size / 64 + 3

  require is_linked(sources, row, tops, links), row < sources.size, sources[row] != absent
  require ordered.is_valid(next_tops, blocks)
  require is_replaced(
    tops,
    next_tops,
    blocks,
    upper_member(sources, row, sources[row], blocks),
    sources[row],
  )
  require next_links
    == links.with_item_at(sources[row], link_to(lower_member(sources, row, sources[row]) - 64))

  claim is_linked(sources, row + 1, next_tops, next_links)

  prove every member in 0..64 * blocks {
    bits.holds(next_tops, member) == is_top(sources, row + 1, member - 64)
  } by {
    top_is_replaced(sources, row, member - 64)
  }
}

proof fn absent_is_passed(sources: [u32], row: Int, tops: [u32], links: [u32]) {
  require is_linked(sources, row, tops, links), sources.get(row) == absent
  claim is_linked(sources, row + 1, tops, links)

  prove every member in 0..64 * (links.size / 64 + 3) {
    bits.holds(tops, member) == is_top(sources, row + 1, member - 64)
  } by {
    top_is_replaced(sources, row, member - 64)
  }
}

// What `replace_near` does to the blocks around a source.
spec fn is_replaced_near(
  tops: [u32],
  next: [u32],
  last_block: Int,
  source: u32,
  link: u32,
) -> Bool {
  number = Int(source) / 64 + 1
  offset = Int(source) % 64
  bit = u64(1) <<% offset
  (own, upper) = (bits.block_of(tops, number), bits.block_of(tops, number + 1))
  earlier = (own <<% (63 - offset)) | ((bits.block_of(tops, number - 1) >> 1) >> offset)
  own != 0
    and earlier != 0
    and (own >> offset != 0 or upper != 0 or last_block <= number + 1)
    and link == source -% u32(earlier.leading_zeros())
    and bits.block_of(next, number) == (own & (own -% bit)) | bit
    and bits.block_of(next, number + 1) == upper & (upper -% u64(own < bit))
    and next.size == tops.size
    and every word in 0..tops.size { number <= word / 2 < number + 2 or next[word] == tops[word] }
}

// The next member up is at bit `next`, which is 64 or more if it's in a later block.
proof fn own_block_borrows(own: u64, offset: Int, next: Int) {
  require 0 <= offset < 64, offset < next <= 128, next >= 64 or has_bit(own, next)
  require every bit in 0..64 {
    if offset <= bit < next { not has_bit(own, bit) }
  }

  spec added = u64(1) <<% offset
  claim (own < added) == (next >= 64), (own >> offset == 0) == (next >= 64)
  claim every bit in 0..64 {
    has_bit((own & (own -% added)) | added, bit)
      == (bit == offset or bit != next and has_bit(own, bit))
  }

  prove (own & (u64.max_value() <<% offset)).trailing_zeros() == min(next, 64) by bits
  borrow_clears_next(own, offset)
}

proof fn borrow_clears_next(own: u64, offset: Int) {
  require 0 <= offset < 64

  spec next = (own & (u64.max_value() <<% offset)).trailing_zeros()
  claim own & (own -% (u64(1) <<% offset)) == without_bit(own, next) by bits
}

spec fn without_bit(members: u64, bit: Int) -> u64 {
  if 0 <= bit < 64 { members & ~(u64(1) <<% bit) } else { members }
}

proof fn upper_block_borrows(upper: u64, next: Int) {
  require 0 <= next <= 64, next == 64 or has_bit(upper, next)
  require every bit in 0..64 {
    if bit < next { not has_bit(upper, bit) }
  }

  claim (upper == 0) == (next == 64)
  claim every bit in 0..64 {
    has_bit(upper & (upper -% 1), bit) == (bit != next and has_bit(upper, bit))
  }
}

proof fn window_finds_lower(tops: [u32], source: u32, lower: Int) {
  spec number = Int(source) / 64 + 1
  spec offset = Int(source) % 64
  spec own = bits.block_of(tops, number)
  spec earlier = (own <<% (63 - offset)) | ((bits.block_of(tops, number - 1) >> 1) >> offset)

  require 2 * number + 2 <= tops.size, earlier != 0
  require lower < source + 64, bits.holds(tops, lower), is_gap(tops, lower, source + 65)

  claim lower == source + 64 - earlier.leading_zeros()

  prove every bit in 0..64 { has_bit(earlier, bit) == bits.holds(tops, source + 1 + bit) }

  bits.highest_bit(earlier)
}

proof fn near_top_is_replaced(
  tops: [u32],
  next: [u32],
  blocks: Int,
  last_block: Int,
  source: u32,
  lower: Int,
  upper: Int,
  link: u32,
) {
  require ordered.is_valid(tops, blocks),
    ends_in(tops, blocks, last_block),
    source / 64 + 3 <= blocks
  require are_neighbors(tops, blocks, lower, upper), lower < source + 64 <= upper
  require source + 64 != upper, is_replaced_near(tops, next, last_block, source, link)
  claim is_replaced(tops, next, blocks, upper, source), link == link_to(lower - 64)
  claim ordered.is_valid(next, blocks), ends_in(next, blocks, last_block)

  number = Int(source) / 64 + 1
  place = min(upper - 64 * number, 128)
  window_finds_lower(tops, source, lower)
  prove is_replaced(tops, next, blocks, upper, source) by {
    bits.other_rows_stay(tops, next, number, number + 2)
    bits.block_has_rows(tops, number)
    bits.block_has_rows(tops, number + 1)
    bits.block_has_rows(next, number)
    bits.block_has_rows(next, number + 1)
    own_block_borrows(bits.block_of(tops, number), Int(source) % 64, place)
    if place >= 64 {
      upper_block_borrows(bits.block_of(tops, number + 1), place - 64)
    }
  }

  ordered.ends_of_block(tops, number)
  ordered.summary_still_covers(
    tops,
    next,
    blocks,
    64 * number + bits.block_of(tops, number).trailing_zeros(),
  )
}
