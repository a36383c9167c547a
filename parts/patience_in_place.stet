// Deals sources in much the same time whatever their order, and however many piles they make.
//
// There's no room for as many tops as rows, so the tops take the place of the first sources, which
// have been dealt by then. Each source is swapped with its pile's top, and making the same swaps
// backward puts them all back.
part of patience

// How many sources are searched for side by side.
const hand_size = 32

type Hand = [u32; hand_size]

simd fn choose_in_place(
  edit sources: [u32],
  edit staying: [u32],
  edit marks: [u32],
  edit stays: Stays,
) {
  proved require fit_in(sources, 32 * staying.size), bits.is_empty(staying)
  proved require marks.size == sources.size
  claim never panics
  claim sources == old sources, is_best(sources, stays), is_staying(sources, stays, staying)

  simd512.enable()
  simd.enable_gathers()
  spec given = sources
  var done: ProofOnly<Int> = proof_only(0)
  piles = deal_in_place(edit sources, edit done, (row, _, pile, _) => {
    invariant are_marks(given, done, marks)

    marks[row] = u32(pile)
  })

  for row, pile in reverse marks {
    invariant sources == cards_after(given, row)

    sources.swap(pile, row)
  }

  trace_marks(sources, marks, piles, edit staying, edit stays)
}

// Deals the sources that `cards` starts with, and returns the number of piles. `visit` gets each
// row, its source, its pile and the top that the pile had. `done` counts those calls, for its
// invariants to name.
inline fn deal_in_place(
  edit cards: [u32],
  edit done: ProofOnly<Int>,
  visit: fn(Size, u32, Size, u32),
) -> Size {
  proved require cards.size <= absent, done == 0
  claim done == cards.size, is_swapped(old cards, done, cards, result)

  sources: ProofOnly<List<u32>> = proof_only(cards)
  var row = 0, piles = 0, next = 0
  while row < cards.size {
    invariant done == row, is_swapped(sources, row, cards, piles), 0 <= next <= piles
    decreases cards.size - row

    proof cards_are_known(sources, row, cards, piles)

    // A row often goes on the pile after the last one's.
    source = cards[row]
    if (next == 0 or cards[next - 1] < source) and (next == piles or source <= cards[next]) {
      proof boundary_is_found(sources, row, cards[..piles], source, next)
      next = deal_card(edit cards, row, next, edit piles, sources, edit done, visit)
      row += 1
      continue
    }

    hand: Hand = matching.first_sources(cards[row..])
    found = find_piles(cards[..piles], hand, sources, done)
    size = min(hand_size, cards.size - row)
    for lane in 0..size {
      invariant done == row + lane, is_swapped(sources, done, cards, piles), 0 <= next <= piles

      next = deal_card(edit cards, row + lane, found[lane], edit piles, sources, edit done, visit)
    }

    row += size
  }

  piles
}

// Returns the pile after this one, or this one if the source is absent, since that starts no pile.
inline fn deal_card(
  edit cards: [u32],
  row: Size,
  pile: Size,
  edit piles: Int,
  sources: ProofOnly<List<u32>>,
  edit done: ProofOnly<Int>,
  visit: fn(Size, u32, Size, u32),
) -> Size {
  proved require is_swapped(sources, row, cards, piles), row < cards.size
  proved require pile == pile_of(sources, row)
  claim done == row + 1, is_swapped(sources, done, cards, piles), result <= piles

  proof cards_are_known(sources, row, cards, piles)
  proof model.piles_grow(sources, row)
  source = cards[row]
  top = if pile < piles { cards[pile] } else { absent }
  visit(row, source, pile, top)
  done = proof_only(row + 1)
  cards.swap(pile, row)
  next = pile + Int(source != absent)
  piles = max(piles, next)
  next
}

// Returns the piles that these sources go on, if they're dealt in turn. No branch depends on a
// source, so no order can make the processor guess wrong.
inline fn find_piles(
  tops: [u32],
  hand: Hand,
  sources: ProofOnly<List<u32>>,
  first: ProofOnly<Int>,
) -> Hand {
  proved require is_hand(sources, first, hand), first <= sources.size <= absent
  proved require are_tops(sources, first, tops), tops.size == pile_count(sources, first)
  claim never panics
  claim every lane in 0..hand_size { result[lane] == pile_of(sources, first + lane) }

  var piles = search_all(tops, hand, sources, first)

  // A source also has to go past the pile of each smaller one that's ahead of it in the hand.
  for earlier in 0..hand_size {
    invariant every k in 0..hand_size {
      piles[k] == model.piles_below(sources, first + min(k, earlier), hand[k])
    }

    source = hand[earlier]
    next = piles[earlier] + u32(source != absent)
    for lane in 0..hand_size {
      proof row_is_passed(sources, first + earlier, hand[lane])
      is_passing = (earlier < lane) & (source < hand[lane])
      piles[lane] = if is_passing { max(piles[lane], next) } else { piles[lane] }
    }
  }

  piles
}

// Counts the tops that are less than each source, by a binary search in each lane.
inline fn search_all(
  tops: [u32],
  hand: Hand,
  sources: ProofOnly<List<u32>>,
  done: ProofOnly<Int>,
) -> Hand {
  proved require are_tops(sources, done, tops), tops.size == pile_count(sources, done) <= absent
  claim never panics
  claim every lane in 0..hand_size { result[lane] == model.piles_below(sources, done, hand[lane]) }

  var counts = [u32(0); hand_size], probes = [u32(0); hand_size]

  // Each answer is at most `reach` more than its count so far.
  var reach = u32(tops.size)
  prove every k in 0..hand_size { model.piles_below(sources, done, hand[k]) <= tops.size }

  while reach > 0 {
    invariant every k in 0..hand_size {
      counts[k] <= model.piles_below(sources, done, hand[k]) <= counts[k] + reach <= tops.size
    }

    decreases reach

    step = reach - reach / 2
    for lane in 0..hand_size { probes[lane] = tops[counts[lane] + (step - 1)] }

    for lane in 0..hand_size {
      invariant every k in 0..lane {
        counts[k] <= model.piles_below(sources, done, hand[k]) <= counts[k] + reach / 2 <= tops.size
      }

      proof model.top_is_below(sources, done, hand[lane], counts[lane] + step - 1)
      counts[lane] = if probes[lane] < hand[lane] { counts[lane] + step } else { counts[lane] }
    }

    reach /= 2
  }

  counts
}
