// Patience sorting as mathematics: what's on top of each pile as the sources are dealt, and which
// rows are chosen. Each of patience.stet's ways is proved to follow it.
import ../bits
import ../matching { sources_differ }
import ../radix { absent }

// The top of a pile once `done` rows have been dealt, or `absent` if it's empty. There's a -1 ahead
// of the first pile.
pub spec fn top(sources: [u32], done: Int, pile: Int) -> Int {
  opaque

  claim -1 <= result <= absent, (result == -1) == (pile < 0)
  claim if pile >= max(done, 0) { result == absent }
  decreases max(done, 0)

  if pile < 0 { return -1 }
  if done <= 0 { return absent }

  source = Int(sources.get(done - 1) else absent)
  before = top(sources, done - 1, pile)
  if top(sources, done - 1, pile - 1) < source <= before { source } else { before }
}

// How many of those piles have a top that's less than `limit`.
pub spec fn piles_below(sources: [u32], done: Int, limit: Int) -> Int {
  opaque

  claim 0 <= result <= max(done, 0)
  claim if 0 <= limit <= absent {
    top(sources, done, result - 1) < limit <= top(sources, done, result)
  }

  search_down(sources, done, limit, max(done, 0))
}

spec fn search_down(sources: [u32], done: Int, limit: Int, pile: Int) -> Int {
  require 0 <= pile
  claim 0 <= result <= pile, result == 0 or top(sources, done, result - 1) < limit
  claim result == pile or limit <= top(sources, done, result)
  decreases pile

  if pile == 0 or top(sources, done, pile - 1) < limit { return pile }
  search_down(sources, done, limit, pile - 1)
}

pub spec fn pile_count(sources: [u32], done: Int) -> Int { piles_below(sources, done, absent) }

pub spec fn pile_of(sources: [u32], row: Int) -> Int {
  piles_below(sources, row, sources.get(row) else absent)
}

proof fn next_top_is_larger(sources: [u32], done: Int, pile: Int) {
  require 0 <= pile
  claim top(sources, done, pile - 1) < top(sources, done, pile)
    or top(sources, done, pile) == absent
  decreases max(done, 0)

  if done > 0 { next_top_is_larger(sources, done - 1, pile) }
}

pub proof fn tops_rise(sources: [u32], done: Int, pile: Int, later: Int) {
  claim if -1 <= pile < later {
    top(sources, done, pile) < top(sources, done, later) or top(sources, done, later) == absent
  }

  decreases max(later - pile, 0)

  if -1 <= pile < later {
    next_top_is_larger(sources, done, later)
    tops_rise(sources, done, pile, later - 1)
  }
}

pub proof fn tops_fall(sources: [u32], done: Int, later: Int, pile: Int) {
  require 0 <= done <= later
  claim top(sources, later, pile) <= top(sources, done, pile)
  decreases later

  if done < later { tops_fall(sources, done, later - 1, pile) }
}

pub proof fn top_is_below(sources: [u32], done: Int, limit: Int, pile: Int) {
  require 0 <= limit <= absent
  claim (top(sources, done, pile) < limit) == (pile < piles_below(sources, done, limit))

  tops_rise(sources, done, pile, piles_below(sources, done, limit) - 1)
}

pub proof fn row_is_dealt(sources: [u32], row: Int, pile: Int) {
  require 0 <= row < sources.size
  claim (top(sources, row, pile) < sources[row]) == (pile < pile_of(sources, row))
  claim top(sources, row + 1, pile)
    == if pile == pile_of(sources, row) { Int(sources[row]) } else { top(sources, row, pile) }

  top_is_below(sources, row, sources[row], pile)
}

pub proof fn piles_grow(sources: [u32], row: Int) {
  require 0 <= row < sources.size
  claim pile_of(sources, row) <= pile_count(sources, row) <= pile_count(sources, row + 1)
  claim pile_count(sources, row + 1)
    == max(pile_count(sources, row), pile_of(sources, row) + Int(sources[row] != absent))

  count = max(pile_count(sources, row), pile_of(sources, row) + Int(sources[row] != absent))
  row_is_dealt(sources, row, pile_count(sources, row))
  top_is_below(sources, row + 1, absent, count - 1)
  top_is_below(sources, row + 1, absent, count)
}

// No two rows that are in order are on one pile, so no more rows can stay than there are piles.
pub proof fn piles_rise(sources: [u32], earlier: Int, row: Int) {
  require 0 <= earlier < row < sources.size, sources[earlier] < sources[row]
  claim pile_of(sources, earlier) < pile_of(sources, row)

  tops_fall(sources, earlier + 1, row, pile_of(sources, earlier))
  row_is_dealt(sources, row, pile_of(sources, earlier))
}

// The row that's on top of a pile, which is the last that was dealt to it.
pub spec fn top_row(sources: [u32], done: Int, pile: Int) -> Int {
  opaque

  require 0 <= done <= sources.size, 0 <= pile, top(sources, done, pile) != absent
  claim 0 <= result < done
    and sources[result] == top(sources, done, pile)
    and pile_of(sources, result) == pile
    and every row in result + 1..done { sources[row] == absent or pile_of(sources, row) != pile }
  decreases done

  proof row_is_dealt(sources, done - 1, pile)

  if pile_of(sources, done - 1) == pile { done - 1 } else { top_row(sources, done - 1, pile) }
}

pub proof fn source_is_new(sources: [u32], row: Int, pile: Int) {
  require sources_differ(sources, sources.size), 0 <= row < sources.size, sources[row] != absent
  claim top(sources, row, pile) != sources[row]

  if top(sources, row, pile) == sources[row] { prove top_row(sources, row, pile) == row }
}

// The rows that stay have sources, and those are in order.
pub spec fn are_in_order(sources: [u32], stays: [Bool]) -> Bool {
  stays.size == sources.size and every row in 0..stays.size {
    if stays[row] {
      sources[row] != absent
        and every earlier in 0..row { not stays[earlier] or sources[earlier] < sources[row] }
    }
  }
}

// A row from each pile stays, from this one on.
spec fn cover_piles(sources: [u32], stays: [Bool], first: Int) -> Bool {
  every pile in first..pile_count(sources, sources.size) {
    any row in 0..stays.size { stays[row] and pile_of(sources, row) == pile }
  }
}

// Chooses a row from each pile before this one, going backward from `row`.
spec fn traced(sources: [u32], stays: [Bool], row: Int, pile: Int) -> [Bool] {
  opaque

  require 0 <= row <= sources.size, stays.size == sources.size
  decreases row

  if pile <= 0 or top(sources, row, pile - 1) == absent { return stays }

  chosen = top_row(sources, row, pile - 1)
  traced(sources, stays.with_item_at(chosen, true), chosen, pile - 1)
}

// Which rows stay. Of the choices that are equally good, it's always this one.
pub spec fn choice(sources: [u32]) -> [Bool] {
  opaque

  traced(sources, sources.map(_ => false), sources.size, pile_count(sources, sources.size))
}

// The rows that stay are that choice. They're in order, and there's one from each pile.
pub spec fn is_best(sources: [u32], stays: [Bool]) -> Bool {
  are_in_order(sources, stays) and cover_piles(sources, stays, 0) and stays == choice(sources)
}

// The staying row that's on the same pile as this one.
pub spec fn rival_of(sources: [u32], stays: [Bool], row: Int) -> Int {
  opaque

  require is_best(sources, stays), 0 <= row < sources.size, sources[row] != absent
  claim 0 <= result < stays.size
    and stays[result]
    and pile_of(sources, result) == pile_of(sources, row)

  pile = pile_of(sources, row)
  proof {
    row_is_dealt(sources, row, pile)
    tops_fall(sources, row + 1, sources.size, pile)
    top_is_below(sources, sources.size, absent, pile)
  }

  last_staying_on(sources, stays, pile, stays.size)
}

spec fn last_staying_on(sources: [u32], stays: [Bool], pile: Int, end: Int) -> Int {
  require end <= stays.size, any row in 0..end { stays[row] and pile_of(sources, row) == pile }
  claim 0 <= result < end and stays[result] and pile_of(sources, result) == pile
  decreases end

  if stays[end - 1] and pile_of(sources, end - 1) == pile { return end - 1 }
  last_staying_on(sources, stays, pile, end - 1)
}

pub spec fn staying_before(stays: [Bool], row: Int) -> Int {
  claim 0 <= result <= max(min(row, stays.size), 0)

  if row <= 0 {
    0
  } else {
    staying_before(stays, row - 1) + Int(stays.get(row - 1) == true)
  }
}

// The choice is made backward. A row from `row` on has been chosen for each pile from `pile` on,
// and the next is the one that was then on top of the pile before.
pub spec fn is_traced(sources: [u32], stays: [Bool], row: Int, pile: Int) -> Bool {
  opaque

  claim if result {
    stays.size == sources.size and 0 <= pile <= row <= sources.size
  }

  claim if result { top(sources, row, pile - 1) != absent }
  claim if result and pile == 0 { stays == choice(sources) }

  0 <= row <= sources.size
    and 0 <= pile
    and top(sources, row, pile - 1) != absent
    and are_in_order(sources, stays)
    and cover_piles(sources, stays, pile)
    and traced(sources, stays, row, pile) == choice(sources)
    and pile + staying_before(stays, stays.size) == pile_count(sources, sources.size)
    and every other in 0..stays.size {
      if stays[other] {
        row <= other and top(sources, row, pile - 1) < sources[other]
      }
    }
}

pub spec fn none_chosen(sources: [u32]) -> [Bool] {
  opaque

  claim is_traced(sources, result, sources.size, pile_count(sources, sources.size))
  claim every row in 0..result.size { not result[row] }

  stays = sources.map(_ => false)
  prove every row in 0..stays.size + 1 { staying_before(stays, row) == 0 }
  proof unfold is_traced(sources, stays, sources.size, pile_count(sources, sources.size))
  stays
}

pub proof fn one_more_stays(stays: [Bool], chosen: Int, row: Int) {
  require 0 <= chosen < stays.size, not stays[chosen]
  claim staying_before(stays.with_item_at(chosen, true), row)
    == staying_before(stays, row) + Int(chosen < row)
  decreases max(row, 0)

  if row > 0 { one_more_stays(stays, chosen, row - 1) }
}

pub proof fn top_is_chosen(sources: [u32], stays: [Bool], row: Int, pile: Int) {
  require is_traced(sources, stays, row, pile), pile > 0

  spec chosen = top_row(sources, row, pile - 1)
  claim is_traced(sources, stays.with_item_at(chosen, true), chosen, pile - 1)

  one_more_stays(stays, chosen, stays.size)
}

proof fn tracing_ends(sources: [u32], stays: [Bool], row: Int, pile: Int) {
  require is_traced(sources, stays, row, pile)
  claim is_best(sources, choice(sources))
  claim staying_before(choice(sources), sources.size) == pile_count(sources, sources.size)
  decreases pile

  if pile > 0 {
    chosen = top_row(sources, row, pile - 1)
    top_is_chosen(sources, stays, row, pile)  // Each choice keeps the trace going.
    tracing_ends(sources, stays.with_item_at(chosen, true), chosen, pile - 1)
  }
}

pub proof fn choice_is_best(sources: [u32]) {
  claim is_best(sources, choice(sources))
  claim staying_before(choice(sources), sources.size) == pile_count(sources, sources.size)

  tracing_ends(sources, none_chosen(sources), sources.size, pile_count(sources, sources.size))
}

// No more rows are in order than there are piles.
pub proof fn no_more_are_in_order(sources: [u32], stays: [Bool]) {
  require are_in_order(sources, stays)
  claim staying_before(stays, stays.size) <= pile_count(sources, sources.size)

  staying_fill_piles(sources, stays, sources.size, absent)
}

proof fn staying_fill_piles(sources: [u32], stays: [Bool], done: Int, limit: Int) {
  require are_in_order(sources, stays), 0 <= done <= sources.size, 0 <= limit
  require every row in 0..done { not stays[row] or sources[row] < limit }
  claim top(sources, done, staying_before(stays, done) - 1) < limit
  decreases done

  if done > 0 {
    row = done - 1
    staying_fill_piles(sources, stays, row, if stays[row] { Int(sources[row]) } else { limit })
  }
}

// The sources with a row left out, unless that would make fewer piles.
pub spec fn without_if_spare(sources: [u32], row: Int) -> [u32] {
  opaque

  require 0 <= row < sources.size
  claim result == sources or result == sources.with_item_at(row, absent)
  claim pile_count(result, sources.size) == pile_count(sources, sources.size)

  others = sources.with_item_at(row, absent)
  if pile_count(others, sources.size) == pile_count(sources, sources.size) {
    others
  } else {
    sources
  }
}

pub spec fn are_falling(sources: [u32]) -> Bool {
  every row in 0..sources.size {
    sources[row] != absent and (row == 0 or sources[row] < sources[row - 1])
  }
}

proof fn falling_make_one_pile(sources: [u32], done: Int, pile: Int) {
  require are_falling(sources), 0 <= done <= sources.size, 0 <= pile
  claim top(sources, done, pile) == if pile == 0 and done > 0 { sources[done - 1] } else { absent }
  decreases done

  if done > 0 {
    falling_make_one_pile(sources, done - 1, pile)
    falling_make_one_pile(sources, done - 1, max(pile - 1, 0))
  }
}

// Of sources that only fall, the last one stays.
pub proof fn last_is_chosen(sources: [u32]) {
  require are_falling(sources)
  claim is_best(sources, choice(sources))
  claim every row in 0..sources.size { choice(sources)[row] == (row == sources.size - 1) }

  size = sources.size
  piles = pile_count(sources, size)
  falling_make_one_pile(sources, size, piles)
}

// Whether a set has just the sources of the rows that stay.
pub spec fn is_staying(sources: [u32], stays: [Bool], set: [u32]) -> Bool {
  stays.size == sources.size
    and (every row in 0..stays.size { not stays[row] or bits.holds(set, sources[row]) })
    and every source in 0..32 * set.size {
      if bits.holds(set, source) {
        any row in 0..stays.size { stays[row] and sources[row] == source }
      }
    }
}
