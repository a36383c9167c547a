// Pairs of long lists, where the new one follows from the old by a simple pattern.
import random

// `numbered` is 0, 1, 2… in order, and `dense` is the same shuffled. `random` uses all 64 bits.
// `skewed` has a few huge identifiers far above the rest.
pub type IdSpread = numbered | dense | random | skewed

pub type Pattern =
  | identical
  | one_move
  | few_moves
  | rotated
  | reversed
  | shuffled
  | churned
  | replaced

pub fn old_list(kind: IdSpread, size: Size) -> List<u64> {
  var rng = random.new(1)
  var ids = List.filled_by(size, row => match kind {
    :numbered | :dense => u64(row)
    :random => rng.next()
    :skewed => if row < 5 { u64.max_value() >> (11 * row) } else { u64(row) << 1 }
  })

  if kind is not :numbered { rng.shuffle(edit ids) }
  ids
}

pub fn new_list(old_ids: [u64], pattern: Pattern) -> List<u64> {
  var rng = random.new(2), ids = copy old_ids
  size = ids.size
  match pattern {
    :identical => {}
    :one_move => if size / 3 < size / 2 { ids[size / 3..size / 2].rotate_left(1) }
    :few_moves => for _ in 0..size / 200 { ids.swap(rng.below(size), rng.below(size)) }
    :rotated => ids.rotate_left(size / 3)
    :reversed => ids.reverse()
    :shuffled => rng.shuffle(edit ids)
    :churned => {
      for row in 0..size by 10 { ids[row] = rng.next() }
      rng.shuffle(edit ids)
    }
    :replaced => for edit id in ids { id = rng.next() }
  }

  ids
}
