import random

// Every way of keeping the tops has to choose the same rows, unless it gives up and chooses none.
fn staying(sources: [u32]) -> List<u32> {
  old_rows = Int(sources.filter(source => source != absent).max() else 0) + 1
  var scratch = List.filled(scratch_size(max(old_rows, sources.size)), u32(3))
  var chosen = List.filled(bits.size(old_rows), u32(3)), dealt = copy sources
  var stays: Stays = proof_only([])
  choose_staying(edit dealt, old_rows, none, edit chosen, edit scratch, edit stays)
  expect dealt == sources

  var counted = List.filled(chosen.size, u32(3))
  choose_staying(edit dealt, old_rows, bits.count(chosen), edit counted, edit scratch, edit stays)
  expect counted == chosen and dealt == sources

  empty = List.filled(chosen.size, u32(0))
  var by_bits = copy empty, by_array = copy empty, in_place = copy empty
  is_near = choose_by_bits(sources, old_rows, edit by_bits, edit scratch, edit stays)
  expect by_bits == if is_near or sources.size <= first_far { chosen } else { empty }

  top_words = tops_size(most_piles(old_rows))
  fits = choose_by_array(sources, old_rows, top_words, edit by_array, edit scratch, edit stays)
  expect by_array == if fits { chosen } else { empty }

  choose_in_place(edit dealt, edit in_place, edit scratch[..sources.size], edit stays)
  expect in_place == chosen and dealt == sources
  sources.filter(source => source != absent and bits.has(chosen, source))
}

// Tries to extend every earlier run with every source.
fn longest_run(sources: [u32]) -> Int {
  present = sources.filter(source => source != absent)
  var lengths = List.filled(present.size, 1)
  for last in 0..present.size {
    for earlier in 0..last {
      if present[earlier] < present[last] {
        lengths[last] = max(lengths[last], lengths[earlier] + 1)
      }
    }
  }

  lengths.max() else 0
}

expect staying([]) == []
expect staying([absent, absent]) == []
expect staying([3, 0, absent, 1, 4, 2]) == [0, 1, 2]
expect staying([absent, 5, absent]) == [5]
expect staying([2, 1, 0]) == [0]

test "the rows that stay are in order, and no more could be" (seed: u16, size: u8, swaps: u8) {
  var rng = random.new(seed)
  var sources =
    List.filled_by(Int(size) + 1, row => if rng.chance(0.1) { absent } else { u32(row) })
  sources.rotate_left(rng.below(sources.size))
  for _ in 0..swaps {
    sources.swap(rng.below(sources.size), rng.below(sources.size))
  }

  chosen = staying(sources)
  expect chosen.is_sorted() and not chosen.has(absent)
  expect chosen.size == longest_run(sources)
}

test "sources that are far apart are chosen as close ones would be" (seed: u16, size: u8) {
  var rng = random.new(seed), sources = List.filled_by(size, row => u32(row))
  spread = u32(1 + rng.below(300))
  rng.shuffle(edit sources[rng.between(0, size)..])
  expect staying(sources.map(source => spread * source))
    == staying(sources).map(source => spread * source)
}

test "a list with just as many piles as the array holds, or a few more" {
  rows = 1000
  piles = most_piles(rows) + each(-1..=batch_size + 1)
  falling = List.filled_by(rows - piles - each(0..batch_size), row => u32(rows - 1 - row))
  rising = List.filled_by(piles, row => u32(row))
  expect staying(falling + rising + [absent]) == rising
}

test "the array is tried if the piles are known to be few, or the list looks shuffled" {
  rows = 10_000
  words = scratch_size(rows)
  rising = List.filled_by(rows, row => u32(row))
  falling = rising.reversed()
  expect piles_for_array(rising, rows, none, words) is none
  expect piles_for_array(falling, rows, none, words) == most_piles(rows)
  expect piles_for_array(rising, rows, 200, words) == 200
  expect piles_for_array(falling, rows, 5000, words) is none

  // A longer array than usual is only used if there's room for it.
  expect piles_for_array(falling, rows, 1000, 2 * words) == 1000
  expect piles_for_array(falling, rows, 1000, words) is none

  // These tops aren't sparse, but they fit the usual array.
  expect piles_for_array(falling[..100], rows, 20, words) == most_piles(rows)
  expect piles_for_array(rising[..100], rows, 20, words) is none
}

test "bits give up on tops that are far apart, and the same rows stay" {
  var rng = random.new(1)
  var close = List.filled_by(6000, row => if rng.chance(0.1) { absent } else { u32(row) })
  for start in 0..close.size by 10 { rng.shuffle(edit close[start..start + 10]) }
  apart = close.map(source => if source == absent { absent } else { 200 * source })
  expect staying(apart) == staying(close).map(source => 200 * source)

  old_rows = 200 * close.size
  var scratch = List.filled(scratch_size(old_rows), u32(3))
  var chosen = List.filled(bits.size(old_rows), u32(0))
  var stays: Stays = proof_only([])
  expect choose_by_bits(close, old_rows, edit chosen, edit scratch, edit stays)
  bits.clear(edit chosen)
  expect not choose_by_bits(apart, old_rows, edit chosen, edit scratch, edit stays)
}

test "one count tells whether there would be as many piles without a row" (seed: u16, size: u8) {
  var rng = random.new(seed)
  var sources = List.filled_by(size / 6, row => if rng.chance(0.1) { absent } else { u32(row) })
  for _ in 0..rng.below(sources.size + 1) {
    start = rng.below(sources.size)
    rng.shuffle(edit sources[start..rng.between(start, min(start + 12, sources.size))])
  }

  var cards = List.filled(sources.size, u32(3))
  longest = longest_run(sources)
  for row in 0..sources.size {
    can_move = longest_run(sources[..row] + sources[row + 1..]) == longest
    expect count_piles(sources, row, edit cards) == (longest, can_move)
  }
}
