// Draws new orders for a list, from nearly sorted to fully shuffled.
import random

import ./drift

// What happens to a stretch of the list.
pub type Mixing =
  | shuffled(moving: F64)
  | drifted(moving: F64, reach: Size)
  | interleaved(runs: Size, falling: F64)
  | cut_up(piece_size: Size)

// One to three stretches, each mixed in its own way.
pub type Order = List<(Size, Mixing)>

// Returns the size of each stretch, and how it's mixed.
pub fn draw(rows: Size, edit rng: random.Rng) -> Order {
  var order = Order(), left = rows
  for _ in 0..rng.below(3) {
    size = rng.between(0, left / 2)
    order.push((size, draw_mixing(rows, edit rng)))
    left -= size
  }

  order.insert(rng.between(0, order.size), (left, draw_mixing(rows, edit rng)))
  order
}

fn draw_mixing(rows: Size, edit rng: random.Rng) -> Mixing {
  shares = [0.02, 0.1, 0.2, 0.35, 0.5, 0.65, 0.8, 0.9, 0.97, 0.99, 0.997, 1.0]
  moving = shares[rng.below(shares.size)]
  size = 1 + (rng.between(rows / 2, rows) >> rng.between(0, u64(rows).bit_width()))
  match rng.below(6) {
    0 | 1 => :shuffled(moving)
    2 | 3 => :drifted(moving, size)
    4 => :interleaved(1 + size.isqrt(), F64(rng.below(3)) / 2.0)
    else => :cut_up(1 + size.isqrt())
  }
}

// Returns 0, 1, 2… in this order.
pub fn ids_in(order: Order, edit rng: random.Rng) -> List<u64> {
  var ids = List<u64>()
  for (size, mixing) in order {
    first = ids.size
    ids.append(rows_after(mixing, size, edit rng).map(row => u64(first + row)))
  }

  ids
}

fn rows_after(mixing: Mixing, size: Size, edit rng: random.Rng) -> List<Int> {
  var rows = List.filled_by(size, row => row)
  match mixing {
    :shuffled(moving) => {
      places = rows.filter(_ => rng.chance(moving))
      for turn, place in places { rows.swap(place, places[rng.between(0, turn)]) }
    }
    :drifted(moving, reach) => rows = drift.drifted(rows, reach, edit rng, moving)
    :interleaved(runs, falling) => {
      var places = rows.map(_ => rng.below(8 * size))
      run_size = max(size.ceil_div(runs), 1)
      for start in 0..size by run_size {
        edit run = places[start..min(start + run_size, size)]
        run.sort_by_int(place => place)
        if rng.chance(falling) { run.reverse() }
      }

      rows.sort_by_int(row => places[row])
    }
    :cut_up(piece_size) => {
      var pieces = rows.chunks(piece_size).map(piece => copy piece)
      rng.shuffle(edit pieces)
      rows = pieces.flatten()
    }
  }

  rows
}
