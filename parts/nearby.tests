import random

const rows = shortest_list

fn sources_of(old_ids: [u64], new_ids: [u64]) -> List<u32>? {
  var sources = List.filled(new_ids.size, u32(7))
  var kept = List.filled(bits.size(old_ids.size), u32(7))
  var scratch = List.filled(scratch_size(max(old_ids.size, new_ids.size)), u32(7))
  if not find_sources(old_ids, new_ids, edit sources, edit kept, edit scratch) { return none }

  expect bits.count(kept) == sources.count(source => source != absent)
  expect sources.all(source => source == absent or bits.has(kept, source))
  sources
}

// Each identifier is its own row.
fn numbered() -> List<u64> { List.filled_by(rows, row => u64(row)) }

test "rows are found near and far, as removals or insertions add up" {
  var rng = random.new(1), new_ids = List<u64>()
  (removing, inserting) = each((0.03, 0.0), (0.0, 0.03))
  for id in numbered() {
    if rng.chance(inserting) { new_ids.push(id + rows) }
    if not rng.chance(removing) { new_ids.push(id) }
  }

  for first in 0..new_ids.size by 100 { rng.shuffle(edit new_ids[first..].first_items(100)) }
  for _ in 0..100 {
    new_ids.swap(rng.below(new_ids.size), rng.below(new_ids.size))
  }

  expect sources_of(numbered(), new_ids)
    == new_ids.map(id => if id < rows { u32(id) } else { absent })
}

test "it gives up on a duplicate of any kind, and on rows that have gone far" {
  ids = numbered()
  expect sources_of(ids, ids.reversed()) is none
  expect sources_of(ids, ids + [each(u64(5), rows - 1)]) is none
  expect sources_of(ids + [each(u64(5), rows - 1)], ids) is none
  expect sources_of(ids, [rows] + ids + [rows]) is none
}
