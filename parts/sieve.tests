import random

fn picked_rows(ids: [u64], others: [u64], room: Size) -> List<u32>? {
  var picked = List.filled(room, u32(7)), memory = List.filled(filter_size(ids.size), u32(7))
  wanted = List.filled_by(others.size, row => u32(row))
  count = try pick(ids, others, wanted, edit picked, edit memory)
  copy picked[..count]
}

fn expect_none_missed(ids: [u64], others: [u64], picked: [u32]) {
  expect picked.is_sorted() and Set.of(picked).size == picked.size
  for row, id in ids {
    if others.has(id) or ids.count(other => other == id) > 1 { expect picked.has(u32(row)) }
  }
}

// Returns some identifiers and a few others, from a range that's small enough for repeats.
fn drawn_ids(seed: Int, size: Size) -> (List<u64>, List<u64>) {
  var rng = random.new(seed)
  shift = rng.between(48, 60)
  ids = List.filled_by(size, _ => rng.next() >> shift)
  (ids, List.filled_by(rng.below(9), _ => rng.next() >> shift))
}

test "no row that's repeated or wanted is missed" (seed: u16, size: u8, room: u8) {
  (ids, others) = drawn_ids(seed, size)
  picked = picked_rows(ids, others, ids.size) else panic("every row fits")
  expect_none_missed(ids, others, picked)

  // If it's short of room it tries other multipliers, which pick other rows needlessly.
  if room >= min(ids.size, picked.size + lanes) {
    expect picked_rows(ids, others, room) == picked
  } else if picked_rows(ids, others, room) is some(retried) {
    expect_none_missed(ids, others, retried)
  }
}

test "another multiplier is tried if the first picks too many rows" {
  (ids, others) = drawn_ids(4, 153)
  expect picked_rows(ids, others, ids.size) == [48, 91, 131]
  expect picked_rows(ids, others, lanes + 1) == [91, 131]
  expect_none_missed(ids, others, [91, 131])
}

test "few rows of a good list are picked" {
  var rng = random.new(1)
  step = each(u64(1), 10, 1 << 16, 2_971_215_073, 1 << 22, 1 << 40)
  expect picked_rows(List.filled_by(20_000, _ => rng.next()), [], 400) is not none
  expect picked_rows(List.filled_by(20_000, row => step * u64(row)), [], 400) is not none
}

expect picked_rows(List.filled(100, u64(5)), [], 99) is none
expect picked_rows([], [5], 0) == []
