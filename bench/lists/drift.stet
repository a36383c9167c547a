// Makes a list whose rows have each strayed a limited way.
import random

// Sorts the items by their rows, once each has been shifted by up to `reach` either way. With a
// `share`, only about that share of them is shifted.
pub fn drifted<T: Plain>(
  items: [T],
  reach: Size,
  edit rng: random.Rng,
  share: F64? = none,
) -> List<T> {
  sorted_by_place(List.filled_by(items.size, row => {
    is_shifted = if share is some(chance) { rng.chance(chance) } else { true }
    (row + Int(is_shifted) * rng.between(-reach, reach), items[row])
  }))
}

pub fn sorted_by_place<T: Plain>(take placed: List<(Int, T)>) -> List<T> {
  placed.sort_by_int(((place, _)) => place)
  placed.map(((_, item)) => item)
}
