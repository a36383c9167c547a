test "a set knows which rows it has" (members: Set<u8>, spare: u8) {
  rows = (members.keys().max().map(row => Int(row) + 1) else 0) + spare
  var set = List.filled(size(rows), u32(0)), missing = List<Int>()
  for row in members { add(edit set, row) }
  var latest: ProofOnly<Int> = proof_only(rows)
  each_missing(set, rows, edit latest, row => missing.push(row))

  expected = List.filled_by(rows, row => row).filter(row => not members.any(other => other == row))
  expect missing == expected.reversed()
  expect members.all(row => has(set, row)) and not missing.any(row => has(set, u32(row)))
  expect count(set) == members.size
}

test "adding a range is the same as adding each of its rows" (start: u8, end: u8, other: u8) {
  var set = List.filled(size(256), u32(0))
  add(edit set, other)
  var expected = copy set
  for row in start..end { add(edit expected, row) }
  add_range(edit set, start, end)
  expect set == expected
}
