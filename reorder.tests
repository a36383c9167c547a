// The workspace is as small as is allowed, and starts out full of rubbish.
fn steps_between(old_ids: [u64], new_ids: [u64]) -> List<Step> {
  size = workspace_size(max(old_ids.size, new_ids.size))
  var workspace = List.filled_by(size, i => u32.wrap(-1 - i % 3))
  list_steps(old_ids, new_ids, edit workspace)
}

test steps_between {
  [], []                     => []
  [7, 8, 9], [7, 8, 9]       => []
  [7, 8], []                 => [:remove(8, 1), :remove(7, 0)]
  [], [7, 8]                 => [:insert(7, 0), :insert(8, 1)]
  [1, 2, 3, 4], [2, 3, 4, 1] => [:move(1, 0, 3)]
  [1, 2, 3, 4], [4, 1, 2, 3] => [:move(4, 3, 0)]
  [1, 2, 3], [3, 2, 1]       => [:move(3, 2, 0), :move(2, 2, 1)]
  [1, 2, 3, 4], [4, 1, 5, 3] => [:remove(2, 1), :move(4, 2, 0), :insert(5, 2)]
}

test "duplicates are refused, even in identical lists" {
  expect steps_between([1, 2, 1], [1, 2]) fails :in_old(1)
  expect steps_between([1, 2], [1, 2, 1]) fails :in_new(1)
  expect steps_between([1], [5, 5]) fails :in_new(5)
  expect steps_between([3, 3], [3, 3]) fails :in_old(3)
}

test "a workspace that's one word short is refused" {
  needed = workspace_size(3)
  var workspace = List.filled(needed - 1, u32(0))
  expected = NoRoom.small_workspace(needed - 1, needed)
  expect list_steps([1, 2, 3], [1], edit workspace) fails NoRoom(e) and e == expected
  expect list_steps([1], [1, 2, 3], edit workspace) fails NoRoom(e) and e == expected
  expect "{NoRoom.small_workspace(5, 9)}" == "the workspace has 5 words, and needs 9"
}

expect "{NoRoom.too_many_rows(1 << 32)}" == "a list has 4294967296 rows, and the most is 4294967295"

test "a workspace for more rows is never smaller" (rows: RowCount) {
  expect workspace_size(max(rows - 1, 0)) <= workspace_size(rows)
}

test "the workspace is as small as README.md says, and grows at each power of two" {
  for bit in 0..32 {
    for rows in [(1 << bit) - 1, 1 << bit, (3 << bit) >> 1, (2 << bit) - 1] {
      expect workspace_size(max(rows - 1, 0)) <= workspace_size(rows) <= 5 * rows / 2 + 2048
    }
  }
}

expect workspace_size(1_000_000) == 2_162_340

data Enough {}

test "it stops at the first step that its caller fails on" {
  limit = each(1, 2, 3)
  var workspace = List.filled(workspace_size(5), u32(0)), seen = 0
  expect each_step([1, 2, 3, 4], [4, 1, 5, 3, 6], edit workspace, _ => {
    seen += 1
    if seen == limit { fail Enough {} }
  }) fails Enough {}

  expect seen == limit
}
