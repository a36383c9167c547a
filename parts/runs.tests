// Returns each run's first row and source.
fn runs_of(old_ids: [u64], new_ids: [u64]) -> List<(u32, u32)>? {
  rows = max(old_ids.size, new_ids.size)
  var starts = List.filled(most_runs(rows) + 1, u32(7))
  var sources = List.filled(most_runs(rows), u32(7))
  var kept = List.filled(bits.size(old_ids.size), u32(7))
  var scratch = List.filled(scratch_size(rows), u32(7))
  ends = matching.shared_ends(old_ids, new_ids)
  var all: ProofOnly<List<u32>> = proof_only([])
  count =
    try find(old_ids, new_ids, ends, edit starts, edit sources, edit kept, edit scratch, edit all)
  List.filled_by(count, run => (starts[run], sources[run]))
}

fn counted(start: Int, end: Int) -> List<u64> {
  List.filled_by(end - start, row => u64(start + row))
}

test "a row that's dragged either way is a run of its own" {
  expect runs_of(counted(0, 50), counted(1, 50) + [0]) == [(0, 1), (49, 0)]
  expect runs_of(counted(0, 50), [49] + counted(0, 49)) == [(0, 49), (1, 0)]
}

test "the shared ends and removed rows have no runs, and an inserted row has no source" {
  new_ids = counted(0, 10) + counted(12, 30) + [99] + counted(30, 50)
  expect runs_of(counted(0, 50), new_ids) == [(10, 12), (28, absent)]
}

test "it finds its place again after a long stretch was removed" {
  new_ids = counted(0, 1000) + counted(1200, 2000) + [9999]
  expect runs_of(counted(0, 2000), new_ids) is some(found) and found.size < 20
}

test "it gives up on many runs, and on a duplicate of any kind" {
  old_ids = counted(0, 100)
  expect runs_of(old_ids, old_ids.reversed()) is none
  expect runs_of(old_ids, old_ids + [5]) is none
  expect runs_of(old_ids, [500] + old_ids + [500]) is none
  expect runs_of(old_ids + [5], old_ids) is none
  expect runs_of([500] + old_ids + [500], old_ids) is none
  expect runs_of([500] + old_ids + [500], [500] + old_ids + [7000, 500]) is none
}
