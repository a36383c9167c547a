// Why the swaps keep the tops at the front, and how a hand's piles follow from the tops before it.
part of patience

// The sources, once each of the first `done` has been swapped with its pile's top.
spec fn cards_after(sources: [u32], done: Int) -> [u32] {
  opaque

  claim result.size == sources.size
  decreases max(done, 0)

  if not (0 < done <= sources.size) { return sources }

  (cards, row) = (cards_after(sources, done - 1), done - 1)
  pile = pile_of(sources, row)
  cards.with_item_at(pile, cards[row]).with_item_at(row, cards[pile])
}

spec fn is_swapped(sources: [u32], done: Int, cards: [u32], piles: Int) -> Bool {
  0 <= done <= sources.size <= absent
    and cards == cards_after(sources, done)
    and piles == pile_count(sources, done)
}

proof fn card_is_known(sources: [u32], done: Int, index: Int) {
  require 0 <= done <= sources.size, 0 <= index < sources.size

  spec card = cards_after(sources, done)[index]
  claim index < done or card == sources[index]
  claim index >= pile_count(sources, done) or card == model.top(sources, done, index)

  decreases done

  if done > 0 {
    card_is_known(sources, done - 1, index)
    card_is_known(sources, done - 1, done - 1)
    model.row_is_dealt(sources, done - 1, index)
    model.piles_grow(sources, done - 1)
  }
}

proof fn cards_are_known(sources: [u32], done: Int, cards: [u32], piles: Int) {
  require is_swapped(sources, done, cards, piles)
  claim are_tops(sources, done, cards[..piles])
  claim every row in done..cards.size { cards[row] == sources[row] } by {
    card_is_known(sources, done, row)
  }

  prove every pile in 0..piles { cards[pile] == model.top(sources, done, pile) } by {
    card_is_known(sources, done, pile)
  }
}

spec fn is_hand(sources: [u32], first: Int, hand: [u32]) -> Bool {
  0 <= first
    and every lane in 0..hand.size { hand[lane] == (sources.get(first + lane) else absent) }
}

// How dealing a row changes the pile that a later source would go on.
proof fn row_is_passed(sources: [u32], row: Int, later: u32) {
  require 0 <= row

  spec before = model.piles_below(sources, row, later)
  claim model.piles_below(sources, row + 1, later)
    == if (sources.get(row) else absent) < later {
      max(before, pile_of(sources, row) + 1)
    } else {
      before
    }

  source = sources.get(row) else absent
  pile = pile_of(sources, row)
  next = if source < later { max(before, pile + 1) } else { before }
  model.top_is_below(sources, row, source, next - 1)
  model.top_is_below(sources, row, later, next)
  model.top_is_below(sources, row + 1, later, next - 1)
  model.top_is_below(sources, row + 1, later, next)
}
