// Chooses the rows that needn't move: the most whose sources are already in increasing order.
//
// Patience sorting deals each source onto the first pile whose top is larger, or onto a new pile.
// A source on pile p then ends an increasing run of p + 1 rows, and no run can use a pile twice.
import ./radix { absent }

// What `choose_staying` leaves for a row that stays. No pile has this number.
pub const stays = u32.max_value()

// How many sources are searched for at once.
const batch_size = 8

// Sets `marks[row]` to `stays` for each row that's chosen, and to something else for the others.
// `tops` is scratch space, with a word for each source that isn't absent.
pub fn choose_staying(sources: [u32], edit marks: [u32], edit tops: [u32]) {
  require marks.size == sources.size

  var piles = deal(sources, edit marks, edit tops)

  // When a source was dealt, the top of the pile before its own was smaller. That top is the
  // nearest earlier row on that pile, so the run can be traced back without storing any links.
  for row in reverse 0..sources.size {
    if marks[row] == piles - 1 and sources[row] != absent {
      marks[row] = stays
      piles -= 1
    }
  }
}

// Sets each row's mark to its pile, or to 0 if it's absent, and returns the number of piles.
fn deal(sources: [u32], edit marks: [u32], edit tops: [u32]) -> Size {
  var piles: Size = 0, next = 0, row = 0
  while row < sources.size {
    source = sources[row]
    if source == absent {
      marks[row] = 0
      row += 1
      continue
    }

    // In a stretch that has kept its order, each source goes on the pile after the last one's.
    if (next == 0 or tops[next - 1] < source) & (next == piles or tops[next] > source) {
      tops[next] = source
      marks[row] = u32(next)
      next += 1
      piles = max(piles, next)
      row += 1
      continue
    }

    batch = sources[row..].first_items(batch_size)
    found = search(tops[..piles], batch)
    for lane, dealt in batch {
      if dealt == absent {
        marks[row + lane] = 0
        continue
      }

      // The batch's earlier sources may have lowered a few tops since the search.
      var pile = found[lane]
      while pile < piles and tops[pile] < dealt { pile += 1 }

      tops[pile] = dealt
      marks[row + lane] = u32(pile)
      next = pile + 1
      piles = max(piles, next)
    }

    row += batch.size
  }

  piles
}

// Counts the tops that are less than each source. The binary searches run side by side, so that
// the processor can overlap their loads.
inline fn search(tops: [u32], batch: [u32]) -> [Int; batch_size] {
  var sources = [u32(0); batch_size], found = [0; batch_size], span = tops.size + 1
  for lane, source in batch { sources[lane] = source }
  while span > 1 {
    half = span / 2
    for lane in 0..batch_size {
      probe = found[lane] + half
      found[lane] = if tops[probe - 1] < sources[lane] { probe } else { found[lane] }
    }

    span -= half
  }

  found
}
