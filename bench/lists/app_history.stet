// An app's list, and the changes that it goes through one after another.
import random

import ./drift

// `keys` count up with gaps, `stamps` have a time in their high bits, and `hashes` are random.
pub type IdScheme = keys | stamps | hashes

pub type AppChange = reshuffled | reversed | drifted | refreshed | dragged | unchanged

// Hands out identifiers, as a database would to new rows.
type Issuer { kind: IdScheme, rng: random.Rng, counter: u64 = 1000, millisecond: u64 = 1 << 39 }

fn Issuer.next(edit self) -> u64 {
  match @kind {
    :keys => {
      @counter += if @rng.chance(0.7) { 1 } else { u64(@rng.between(2, 20)) }
      @counter
    }
    :stamps => {
      // Rows come in bursts, from one of a few machines, and are numbered within a millisecond.
      @counter += 1
      if @counter >= 4096 or @rng.chance(0.5) {
        @millisecond += u64(1) << @rng.below(14)
        @counter = 0
      }

      (@millisecond << 22) | (u64(@rng.below(8)) << 12) | @counter
    }
    :hashes => @rng.next()
  }
}

// Returns a list as it is at first, and then after each of the changes in turn.
pub fn history(kind: IdScheme, rows: Size, seed: Int) -> List<List<u64>> {
  require rows > 0

  var issuer = Issuer { kind, rng: random.stream(seed, 0) }, rng = random.stream(seed, 1)
  var ids = List.filled_by(rows, _ => issuer.next())
  rng.shuffle(edit ids)

  var lists: List<List<u64>> = [copy ids]
  for change in AppChange.all {
    match change {
      :reshuffled => {
        for _ in 0..rows / 50 { ids[rng.below(rows)] = issuer.next() }
        rng.shuffle(edit ids)
      }
      :reversed => ids.reverse()
      :drifted => ids = drift.drifted(ids, 50, edit rng)
      :refreshed => ids = refreshed(ids, edit issuer, edit rng)
      :dragged => {
        edit passed = ids[rng.below(rows.ceil_div(4))..rows - rng.below(rows.ceil_div(4))]
        if rng.chance(0.5) { passed.rotate_left(1) } else { passed.rotate_right(1) }
      }
      :unchanged => {}
    }

    lists.push(copy ids)
  }

  lists
}

// One row in a hundred is moved, removed or inserted, and the list keeps its length.
fn refreshed(ids: [u64], edit issuer: Issuer, edit rng: random.Rng) -> List<u64> {
  var placed = List.filled_by(ids.size, row => (row, ids[row]))
  for turn in 0..ids.size / 150 {
    row = rng.below(ids.size)
    placed[row] = (rng.below(ids.size), if turn % 2 == 0 { ids[row] } else { issuer.next() })
  }

  drift.sorted_by_place(placed)
}
