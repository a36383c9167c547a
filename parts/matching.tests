fn sources_of(old_ids: [u64], new_ids: [u64]) -> List<u32> {
  var scratch = List.filled(scratch_size(max(old_ids.size, new_ids.size)), u32(7))
  var sources = List.filled(new_ids.size, u32(7))
  var kept = List.filled(bits.size(old_ids.size), u32(7))
  find_sources(old_ids, new_ids, edit sources, edit kept, edit scratch)
  sources
}

expect sources_of([30, 10, 20], [20, 40, 30]) == [2, absent, 0]
expect sources_of([], [5]) == [absent]
expect sources_of([5], []) == []

test "identifiers that differ in only one bit don't match" {
  id = each(u64(0), u64.max_value())
  other = id ^ (u64(1) << each(0..64))
  expect sources_of([id], [other, id]) == [absent, 0]
}

test "it agrees with a search of the old list" (old_bytes: List<u8>, new_bytes: List<u8>) {
  old_ids = Set.of(old_bytes).keys().map(byte => u64(byte))
  new_ids = Set.of(new_bytes).keys().map(byte => u64(byte))
  expected = new_ids.map(id => old_ids.find(id).map(row => u32(row)) else absent)
  expect sources_of(old_ids, new_ids) == expected
}

test "the smallest duplicate is named, and the old list's comes first" {
  expect sources_of([9, 4, 9, 4], [1, 1]) fails :in_old(4)
  expect sources_of([9, 4], [9, 8, 9, 8]) fails :in_new(8)
  expect sources_of([0, 0], []) fails :in_old(0)
  expect "{Duplicate.in_old(4)}" == "identifier 4 is in the old list more than once"
  expect "{Duplicate.in_new(8)}" == "identifier 8 is in the new list more than once"
}

test "the first sources are padded, if there are too few" {
  sources: List<u32> = [5, 6, 7]
  padded: [u32; 4] = first_sources(sources)
  front: [u32; 2] = first_sources(sources)
  expect padded == [5, 6, 7, absent] and front == [5, 6]
}

test shared_ends {
  [1, 2, 3, 4], [1, 3, 2, 4] => SharedEnds { front: 1, back: 1 }
  [1, 2], [1, 2]             => SharedEnds { front: 2, back: 0 }
  [1, 2], [1, 2, 1, 2]       => SharedEnds { front: 2, back: 0 }
  [1, 2], [3, 1, 2]          => SharedEnds { front: 0, back: 2 }
}

test "a row from a shared end is a duplicate in the middle" {
  expect sources_of([1, 2, 3, 4], [1, 3, 5, 2, 4]) == [0, 2, absent, 1, 3]
  expect sources_of([1, 2, 3, 4], [1, 3, 1, 4]) fails :in_new(1)
  expect sources_of([1, 2, 3, 4], [1, 4, 2, 4]) fails :in_new(4)
  expect sources_of([1, 2, 1], [1, 3, 1]) fails :in_old(1)
}

test "a list is mirrored only if every row is" {
  ids = List.filled_by(each(0, 1, 255, 256, 257, 600), row => u64(row))
  var mirror = ids.reversed()
  expect is_mirrored(ids, mirror) and not is_mirrored(ids, mirror + [9])
  for row in 0..ids.size {
    mirror[row] ^= 1 << 63
    expect not is_mirrored(ids, mirror)
    mirror[row] ^= 1 << 63
  }
}

test "an old list's smallest duplicate is found, whether there are few or many" {
  ids = List.filled_by(1000, row => u64(row))
  var scratch = List.filled(scratch_size(2000), u32(7))
  check_old(ids, edit scratch)
  expect check_old(ids + ids[9..each(10, 20, 1000)].reversed(), edit scratch) fails :in_old(9)
}

test "a duplicate is found among removed or inserted rows, whether there are few or many" {
  shared = List.filled_by(1000, row => u64(row))
  extra = List.filled_by(each(3, 900), row => u64(5000 + row))
  expect sources_of(shared + extra, shared).size == 1000
  expect sources_of(shared, shared + extra).last() == absent
  expect sources_of(shared + extra + [5001], shared) fails :in_old(5001)
  expect sources_of(shared + extra + [7], shared) fails :in_old(7)
  expect sources_of(shared, shared + extra + [5001]) fails :in_new(5001)
}
