import random

// These undo the multipliers, so that a test can choose where its rows are sorted to.
const inverses: [u64; 3] = [0xf1de_83e1_9937_733d, 0x96de_1b17_3f11_9089, 0x3196_42b2_d24d_8ec3]

test "each key has one identifier" {
  for attempt, multiplier in multipliers { expect multiplier *% inverses[attempt] == 1 }
}

// Returns identifiers that have these keys under the last multiplier.
fn with_keys(keys: [u64]) -> List<u64> { keys.map(key => key *% inverses[2]) }

// One identifier, so many times that its bucket is crowded under every multiplier.
const crowding: List<u64> = List.filled(small_bucket + 1, u64(0x5555_5555_5555_5555))

// Each identifier has to be found at a row that has it, and each near miss not at all.
fn expect_finds(ids: [u64]) {
  var memory = List.filled(memory_size(ids.size), u32.max_value())
  sort(ids, edit memory)
  sorted = Sorted(ids, ids.size, memory)
  present = Set.of(ids)
  wanted = ids + inverses.flat_map(inverse => ids.map(id => id +% inverse)) + [0, u64.max_value()]

  var visited = 0
  sorted.find_each(wanted, (index, row) => {
    id = wanted[index]
    if index != visited or row != sorted.find(id) { panic("the two searches differ") }
    if (if present.has(id) { ids.get(row) != id } else { row != absent }) { panic("wrong row") }
    visited += 1
  })

  expect visited == wanted.size
}

test "any identifiers are found" (ids: List<u64>) { expect_finds(ids) }

test "keys of every width are found, at the sizes where the method changes" {
  var rng = random.new(1)
  for width in 1..=64 {
    for size in [2, lanes, lanes + 1, small_bucket, small_bucket + 1, 300] {
      keys = List.filled_by(size, _ => rng.next() >> (64 - width))
      expect_finds(keys.map(key => key *% inverses[0]))
      expect_finds(with_keys(keys) + crowding)
    }
  }
}

test "a list that's too long for the cache is found" {
  var rng = random.new(2)
  expect_finds(List.filled_by(cached_rows + 1, _ => rng.next()))
}

// Each pass splits off only one of these, so the recursion goes as deep as it can.
test "keys that crowd into one bucket at every level are found" {
  crowd = each(0, small_bucket, small_bucket + 1, 3000)
  powers = List.filled_by(64, bit => u64(1) << (63 - bit))
  keys = powers + List.filled_by(crowd, index => u64(index % 7))
  expect_finds(with_keys(keys) + crowding)
  expect_finds(with_keys(keys.map(key => ~key)) + crowding)
}

test "only the rows that were sorted are found" (ids: Set<u64>, chosen: List<Bool>) {
  all_ids = ids.keys()
  rows = List.filled_by(ids.size, row => u32(row)).filter(row => chosen.get(row) == true)
  var memory = List.filled(memory_size(rows.size), u32(0))
  sort_rows(all_ids, rows, edit memory)
  sorted = Sorted(all_ids, rows.size, memory)
  for row, id in all_ids {
    expect sorted.find(id) == if rows.has(u32(row)) { u32(row) } else { absent }
  }
}

test "identifiers that one multiplier bunches up are spread by the next" {
  ids = List.filled_by(1000, row => u64(row) * 2_971_215_073)
  var memory = List.filled(memory_size(ids.size), u32(0))
  sort(ids, edit memory)
  expect Sorted(ids, ids.size, memory).layout.multiplier == multipliers[1]
  expect_finds(ids)
}
