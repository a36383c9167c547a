// Deals sources in much the same time whatever their order, and however many piles they make.
//
// There's no room for as many tops as rows, so the tops take the place of the first sources, which
// have been dealt by then. Each source is swapped with its pile's top, and making the same swaps
// backward puts them all back.
part of patience

// How many sources are searched for side by side.
const hand_size = 32

type Hand = [u32; hand_size]

simd fn choose_in_place(
  edit sources: [u32],
  edit staying: [u32],
  edit marks: [u32],
  edit stays: Stays,
) {
  simd512.enable()
  simd.enable_gathers()
  piles = deal_in_place(edit sources, (row, _, pile, _) => marks[row] = u32(pile))
  for row, pile in reverse marks { sources.swap(pile, row) }
  trace_marks(sources, marks, piles, edit staying, edit stays)
}

// Deals the sources that `cards` starts with, and returns the number of piles. `visit` gets each
// row, its source, its pile and the top that the pile had.
inline fn deal_in_place(edit cards: [u32], visit: fn(Size, u32, Size, u32)) -> Size {
  var row = 0, piles = 0, next = 0
  while row < cards.size {
    // A row often goes on the pile after the last one's.
    source = cards[row]
    if (next == 0 or cards[next - 1] < source) and (next == piles or source <= cards[next]) {
      next = deal_card(edit cards, row, next, edit piles, visit)
      row += 1
      continue
    }

    found = find_piles(cards[..piles], first_hand(cards[row..]))
    size = min(hand_size, cards.size - row)
    for lane in 0..size {
      next = deal_card(edit cards, row + lane, found[lane], edit piles, visit)
    }

    row += size
  }

  piles
}

// Returns the pile after this one, or this one if the source is absent, since that starts no pile.
inline fn deal_card(
  edit cards: [u32],
  row: Size,
  pile: Size,
  edit piles: Int,
  visit: fn(Size, u32, Size, u32),
) -> Size {
  source = cards[row]
  visit(row, source, pile, if pile < piles { cards[pile] } else { absent })
  cards.swap(pile, row)
  next = pile + Int(source != absent)
  piles = max(piles, next)
  next
}

// Returns the first sources, with `absent` in any lanes that are left over.
inline fn first_hand(sources: [u32]) -> Hand {
  var hand = [absent; hand_size]
  if sources.size >= hand_size {
    for lane in 0..hand_size { hand[lane] = sources[lane] }
  } else {
    var padded = [absent; hand_size]
    for lane, source in sources { padded[lane] = source }
    hand = padded
  }

  hand
}

// Returns the piles that these sources go on, if they're dealt in turn. No branch depends on a
// source, so no order can make the processor guess wrong.
inline fn find_piles(tops: [u32], hand: Hand) -> Hand {
  var piles = search_all(tops, hand)

  // A source also has to go past the pile of each smaller one that's ahead of it in the hand.
  for earlier in 0..hand_size {
    (source, next) = (hand[earlier], piles[earlier] + 1)
    for lane in 0..hand_size {
      is_passing = (earlier < lane) & (source < hand[lane])
      piles[lane] = if is_passing { max(piles[lane], next) } else { piles[lane] }
    }
  }

  piles
}

// Counts the tops that are less than each source, by a binary search in each lane.
inline fn search_all(tops: [u32], hand: Hand) -> Hand {
  var counts = [u32(0); hand_size], probes = [u32(0); hand_size]

  // Each answer is at most `reach` more than its count so far.
  var reach = u32(tops.size)
  while reach > 0 {
    step = reach - reach / 2
    for lane in 0..hand_size { probes[lane] = tops[counts[lane] + (step - 1)] }
    for lane in 0..hand_size {
      counts[lane] = if probes[lane] < hand[lane] { counts[lane] + step } else { counts[lane] }
    }

    reach /= 2
  }

  counts
}
