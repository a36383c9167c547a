import ../tests/helpers { every_list }

// Passes each step on whole, so that the tests see what blocks are made from.
data Whole { given: ProofOnly<List<FullStep>> = proof_only([]) }

Whole is StepLog {
  Item = FullStep

  fn steps(self) -> ProofOnly<List<FullStep>> { @given }
  fn clear(edit self) { @given = proof_only([]) }

  fn add(edit self, step: FullStep) -> FullStep? {
    @given = proof_only(@given + [step])
    step
  }
}

fn by_rows(old_ids: [u64], new_ids: [u64]) -> List<FullStep> {
  var workspace = List.filled(size_by_rows(max(old_ids.size, new_ids.size)), u32(7))
  var found = List<FullStep>()
  ends = matching.shared_ends(old_ids, new_ids)
  var log = Whole {}
  each_by_rows(old_ids, new_ids, ends, none, edit workspace, edit log, step => found.push(step))
  found
}

fn by_runs(old_ids: [u64], new_ids: [u64]) -> List<FullStep>? {
  var workspace = List.filled(size_by_runs(max(old_ids.size, new_ids.size)), u32(7))
  var found = List<FullStep>()
  ends = matching.shared_ends(old_ids, new_ids)
  var log = Whole {}
  if each_by_runs(old_ids, new_ids, ends, edit workspace, edit log, step => found.push(step)) {
    return found
  }

  expect found == []
  none
}

test "a step has its rows, and a move is never after an inserted row" {
  expect by_rows([0, 1, 2, 3, 4], [0, 9, 4, 8, 1, 2])
    == [:remove(3, 3), :move(4, 4, 2, 3, 1, 0), :insert(9, 1, 0), :insert(8, 3, 4)]

  expect by_rows([1, 2], [9, 2, 1]) == [:move(2, 1, 1, 1, 0, none), :insert(9, 0, none)]
}

// With no name, short lists are never planned by rows, so tests/rules.tests can't search that way.
test "rows and runs give the same steps, for every list of up to six identifiers" {
  all_ids: List<u64> = [3, 0, 5, 1, 4, 2]
  old_ids = all_ids[..each(0..=6)]
  for new_ids in every_list(all_ids) {
    expect by_runs(old_ids, new_ids) == by_rows(old_ids, new_ids)
  }
}

test "rows and runs agree on any lists that runs can plan" (old_ids: List<u8>, new_ids: List<u8>) {
  olds = old_ids.map(id => u64(id))
  news = new_ids.map(id => u64(id))
  if by_runs(olds, news) is some(steps) { expect by_rows(olds, news) == steps }
}

test "a reversal has the same steps as it would by rows" (size: u8, front: u8, back: u8) {
  old_ids = List.filled_by(Int(front) + size + back, row => u64(row))
  var new_ids = copy old_ids, found = List<FullStep>()
  new_ids[front..Int(front) + size].reverse()
  var log = Whole {}
  ends = matching.shared_ends(old_ids, new_ids)
  each_in_reversal(old_ids, new_ids, ends, edit log, step => found.push(step))
  expect found == by_rows(old_ids, new_ids)
}
