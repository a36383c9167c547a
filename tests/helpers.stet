// Helpers that the tests share. None of them plans anything.
import reorder { Step }

// What a test's `visit` fails with, to stop a call partway.
pub data Enough {}

// The programs under test/ can't use `expect`, so they fail with the rule that was broken.
pub data Broken { rule: Text }

pub fn check_that(holds: Bool, rule: Str) {
  if not holds { fail Broken { rule } }
}

// Returns a workspace that's as small as is allowed for these lists, and full of rubbish.
pub fn dirty_workspace(old_ids: [u64], new_ids: [u64]) -> List<u32> {
  size = reorder.workspace_size(max(old_ids.size, new_ids.size))
  List.filled_by(size, word => u32.wrap(-1 - word % 3))
}

// Returns every list that has some of these identifiers, in any order and without a duplicate.
pub fn every_list(ids: [u64]) -> List<List<u64>> {
  var lists: List<List<u64>> = [[]], next = 0
  while next < lists.size {
    shorter = copy lists[next]
    for id in ids.filter(id => not shorter.has(id)) { lists.push(shorter + [id]) }
    next += 1
  }

  lists
}

pub fn id_of(step: Step) -> u64 {
  :remove(id, _) | :move(id, _, _) | :insert(id, _) = step
  id
}

pub fn moved_by(steps: [Step]) -> Set<u64> {
  Set.of(steps.filter(step => step is :move(..)).map(id_of))
}
