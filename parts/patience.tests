import random

fn staying(sources: [u32]) -> List<u32> {
  var marks = List.filled(sources.size, stays)
  var tops = List.filled(sources.count(source => source != absent), u32(3))
  choose_staying(sources, edit marks, edit tops)

  var chosen = List<u32>()
  for row, source in sources {
    if marks[row] == stays { chosen.push(source) }
  }

  chosen
}

// Tries to extend every earlier run with every source.
fn longest_run(sources: [u32]) -> Int {
  present = sources.filter(source => source != absent)
  var lengths = List.filled(present.size, 1)
  for last in 0..present.size {
    for earlier in 0..last {
      if present[earlier] < present[last] {
        lengths[last] = max(lengths[last], lengths[earlier] + 1)
      }
    }
  }

  lengths.max() else 0
}

expect staying([]) == []
expect staying([absent, absent]) == []
expect staying([3, 0, absent, 1, 4, 2]) == [0, 1, 2]
expect staying([absent, 5, absent]) == [5]
expect staying([2, 1, 0]) == [0]

test "the rows that stay are in order, and no more could be" (seed: u16, size: u8, swaps: u8) {
  var rng = random.new(seed)
  var sources =
    List.filled_by(Int(size) + 1, row => if rng.chance(0.1) { absent } else { u32(row) })
  sources.rotate_left(rng.below(sources.size))
  for _ in 0..swaps {
    sources.swap(rng.below(sources.size), rng.below(sources.size))
  }

  chosen = staying(sources)
  expect chosen.is_sorted() and not chosen.has(absent)
  expect chosen.size == longest_run(sources)
}
