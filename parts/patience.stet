// Chooses the rows that needn't move: the most whose sources are already in increasing order.
//
// Patience sorting deals each source onto the first pile whose top is larger, or onto a new pile.
// A source on pile p then ends an increasing run of p + 1 rows, and no run can use a pile twice.
import ./matching { absent }

// What `choose_staying` leaves for a row that stays. No pile has this number.
pub const stays = u32.max_value()

// Sets `marks[row]` to `stays` for each row that's chosen, and to something else for the others.
// `tops` is scratch space, with a word for each source that isn't absent.
pub fn choose_staying(sources: [u32], edit marks: [u32], edit tops: [u32]) {
  require marks.size == sources.size

  var piles = 0
  for row, source in sources {
    if source == absent {
      marks[row] = 0
      continue
    }

    pile = tops[..piles].partition_point(top => top < source)
    tops[pile] = source
    marks[row] = u32(pile)
    piles = max(piles, pile + 1)
  }

  // When a source was dealt, the top of the pile before its own was smaller. That top is the
  // nearest earlier row on that pile, so the run can be traced back without storing any links.
  for row in reverse 0..sources.size {
    if marks[row] == piles - 1 and sources[row] != absent {
      marks[row] = stays
      piles -= 1
    }
  }
}
