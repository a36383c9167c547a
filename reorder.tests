import ./tests/helpers { Enough, dirty_workspace, moved_by }

fn steps_between(old_ids: [u64], new_ids: [u64], dragged: u64? = none) -> List<Step> {
  var workspace = dirty_workspace(old_ids, new_ids)
  list_steps(old_ids, new_ids, edit workspace, dragged)
}

test steps_between {
  [], []                     => []
  [7, 8, 9], [7, 8, 9]       => []
  [7, 8], []                 => [:remove(8, 1), :remove(7, 0)]
  [], [7, 8]                 => [:insert(7, 0), :insert(8, 1)]
  [1, 2, 3, 4], [2, 3, 4, 1] => [:move(1, 0, 3)]
  [1, 2, 3, 4], [4, 1, 2, 3] => [:move(4, 3, 0)]
  [1, 2, 3], [3, 2, 1]       => [:move(3, 2, 0), :move(2, 2, 1)]
  [1, 2, 3, 4], [4, 1, 5, 3] => [:remove(2, 1), :move(4, 2, 0), :insert(5, 2)]
}

test "duplicates are refused, even in identical lists" {
  expect steps_between([1, 2, 1], [1, 2]) fails :in_old(1)
  expect steps_between([1, 2], [1, 2, 1]) fails :in_new(1)
  expect steps_between([1], [5, 5]) fails :in_new(5)
  expect steps_between([3, 3], [3, 3]) fails :in_old(3)
}

test "a workspace that's one word short is refused" {
  needed = workspace_size(3)
  var workspace = List.filled(needed - 1, u32(0))
  expected = NoRoom.small_workspace(needed - 1, needed)
  expect list_steps([1, 2, 3], [1], edit workspace) fails NoRoom(e) and e == expected
  expect list_steps([1], [1, 2, 3], edit workspace) fails NoRoom(e) and e == expected
  expect "{NoRoom.small_workspace(5, 9)}" == "the workspace has 5 words, and needs 9"
}

expect "{NoRoom.too_many_rows(1 << 32)}" == "a list has 4294967296 rows, and the most is 4294967295"

test "a workspace for more rows is never smaller" (rows: RowCount) {
  expect workspace_size(max(rows - 1, 0)) <= workspace_size(rows)
}

test "the workspace is as small as README.md says, and grows at each power of two" {
  for bit in 0..32 {
    for rows in [(1 << bit) - 1, 1 << bit, (3 << bit) >> 1, (2 << bit) - 1] {
      expect workspace_size(max(rows - 1, 0)) <= workspace_size(rows) <= 5 * rows / 2 + 2048
    }
  }
}

test workspace_size {
  0         => 199
  1000      => 3269
  100_000   => 219_528
  1_000_000 => 2_162_340
  max_rows  => 9_261_023_248
}

test "it stops at the first step that its caller fails on" {
  limit = each(1, 2, 3)
  var workspace = List.filled(workspace_size(5), u32(0)), seen = 0
  expect each_step([1, 2, 3, 4], [4, 1, 5, 3, 6], edit workspace, _ => {
    seen += 1
    if seen == limit { fail Enough {} }
  }) fails Enough {}

  expect seen == limit
}

test "a row that's dragged down one place is the one that moves" {
  expect steps_between([1, 2, 3, 4], [1, 3, 2, 4], dragged: 2) == [:move(2, 1, 2)]
  expect steps_between([1, 2, 3, 4], [1, 3, 2, 4], dragged: 3) == [:move(3, 2, 1)]
  expect steps_between([1, 2, 3, 4], [1, 3, 2, 4]) == [:move(3, 2, 1)]
}

test "0 can be named" {
  expect steps_between([0, 1], [1, 0], dragged: 0) == [:move(0, 0, 1)]
  expect steps_between([0, 1], [1, 0]) == [:move(1, 1, 0)]
}

test "a name changes nothing if its row was removed, inserted, never there or passed no row" {
  expect steps_between([1, 2, 3, 4, 5], [9, 1, 4, 2, 5], dragged: 2)
    == [:remove(3, 2), :move(2, 1, 2), :insert(9, 0)]
  expect steps_between([1, 2, 3, 4, 5], [9, 1, 4, 2, 5], dragged: u64(each(3, 9, 7, 5)))
    == [:remove(3, 2), :move(4, 2, 1), :insert(9, 0)]
}

test "the other rows move as if the dragged one were in neither list" {
  expect steps_between([1, 2, 3, 4, 5, 6], [2, 1, 3, 4, 6, 5], dragged: 5)
    == [:move(2, 1, 0), :move(5, 4, 5)]
  expect steps_between([1, 2, 3], [3, 2, 1], dragged: 1) == [:move(3, 2, 0), :move(1, 1, 2)]
  expect steps_between([1, 2, 3, 4], [3, 4, 1, 2], dragged: 1) == [:move(1, 0, 3), :move(2, 0, 3)]
}

test "a dragged row stays if moving it would take a step more than the fewest" {
  expect steps_between([1, 2, 3], [2, 3, 1], dragged: 2) == [:move(1, 0, 2)]
  expect steps_between([1, 2, 3, 4, 5], [2, 3, 1, 5, 4], dragged: 3)
    == [:move(1, 0, 2), :move(5, 4, 3)]
}

test "a dragged row moves if that takes no extra step, though another has to move too" {
  expect steps_between([1, 2, 3, 4, 5], [4, 1, 3, 2, 5], dragged: 2)
    == [:move(4, 3, 0), :move(2, 2, 3)]
}

test "a name can change many of the rows that stay" {
  old_ids = List.filled_by(37, row => u64(row))
  new_ids = old_ids.map(id => 10 * id % 37)
  dragged: u64? = each(none, 0, 15)
  steps = steps_between(old_ids, new_ids, dragged)
  staying = old_ids.filter(id => not moved_by(steps).has(id))
  expect steps.size == 27
  if dragged == 15 {
    expect staying == [0, 3, 6, 9, 12, 22, 25, 28, 31, 34]
  } else {
    expect staying == [0, 3, 6, 9, 12, 15, 18, 21, 24, 27]
  }
}

test "lists are refused in the same way with a name" {
  expect steps_between([1, 2, 1], [2, 1], dragged: 1) fails :in_old(1)
  expect steps_between([1, 2], [1, 2, 1], dragged: 1) fails :in_new(1)
  expect steps_between([3, 3], [3, 3], dragged: 3) fails :in_old(3)

  var workspace = List.filled(workspace_size(2) - 1, u32(0))
  expect list_steps([1, 2], [3, 3], edit workspace, dragged: 3) fails :small_workspace(..)
}

test "a row that's dragged down one place in a million is the only step" {
  set_time_limit(120s)
  old_ids = List.filled_by(1_000_000, row => u64(row))
  var new_ids = copy old_ids
  new_ids.swap(500_000, 500_001)
  expect steps_between(old_ids, new_ids, dragged: 500_000) == [:move(500_000, 500_000, 500_001)]
}

fn blocks_between(
  old_ids: [u64],
  new_ids: [u64],
  limit: BlockLimit? = none,
  dragged: u64? = none,
) -> List<Block> {
  var workspace = dirty_workspace(old_ids, new_ids)
  list_blocks(old_ids, new_ids, edit workspace, limit, dragged)
}

test blocks_between {
  [], []                                 => []
  [1, 2], [1, 2]                         => []
  [7, 8], []                             => [:remove(2, 0)]
  [], [7, 8]                             => [:insert(2, 0, none)]
  [1, 2, 3, 4, 5, 6, 7, 8], [3, 4, 5, 6, 1, 2, 7, 8] => [:move(2, 0, 4, 0, 4, 6)]
  [0, 1, 2, 3, 4, 5], [0, 4, 5, 1, 2, 3] => [:move(2, 4, 1, 4, 1, 0)]
}

test "removed rows join in the old list, and inserted ones in the new" {
  expect blocks_between([1, 2, 3, 4, 5, 6], [8, 9, 1, 4, 5, 10, 11, 12])
    == [:remove(1, 5), :remove(2, 1), :insert(2, 0, none), :insert(3, 5, 5)]
}

test "a removed row parts two that move" {
  expect blocks_between([1, 2, 3, 4, 5, 6, 7], [4, 5, 6, 7, 1, 3])
    == [:remove(1, 1), :move(1, 0, 4, 0, 5, 7), :move(1, 2, 5, 0, 5, 1)]
}

test "an inserted row parts two that move" {
  expect blocks_between([1, 2, 3, 4, 5, 6], [9, 5, 8, 6, 1, 2, 3, 4])
    == [:move(1, 4, 1, 4, 0, none), :move(1, 5, 3, 5, 1, 5), :insert(1, 0, none), :insert(1, 2, 5)]
}

test "reversed rows don't join" {
  expect blocks_between([0, 1, 2, 3], [3, 2, 1, 0])
    == [:move(1, 3, 0, 3, 0, none), :move(1, 2, 1, 3, 1, 3), :move(1, 1, 2, 3, 2, 2)]
}

test "exactly the limit is accepted, and a refusal says how many blocks there would be" {
  old_ids: List<u64> = [1, 2, 3, 4, 5, 6]
  new_ids: List<u64> = [8, 9, 1, 4, 5, 10, 11, 12]
  expect blocks_between(old_ids, new_ids, each(4, 5, Int.max_value()))
    == [:remove(1, 5), :remove(2, 1), :insert(2, 0, none), :insert(3, 5, 5)]
  expect blocks_between(old_ids, new_ids, 3) fails TooManyBlocks { count: 4, limit: 3 }
  expect blocks_between(old_ids, new_ids, 0) fails TooManyBlocks { count: 4, limit: 0 }
}

expect "{TooManyBlocks { count: 4, limit: 3 }}" == "the change has 4 blocks, and the limit is 3"

test "a limit of 0 accepts lists that haven't changed" {
  expect blocks_between([1, 2], [1, 2], 0) == []
  expect blocks_between([], [], 0) == []
}

test "lack of room is reported first, then a duplicate, and then the limit" {
  expect blocks_between([1, 2], [3, 3], 0) fails :in_new(3)

  var workspace = List.filled(workspace_size(2) - 1, u32(0))
  expect list_blocks([1, 2], [3, 3], edit workspace, 0) fails :small_workspace(..)
}

test "the dragged row's move is a block, which it may share" {
  expect blocks_between([1, 2, 3, 4], [1, 3, 2, 4], dragged: 2) == [:move(1, 1, 2, 1, 2, 3)]
  expect blocks_between([1, 2, 3, 4], [3, 4, 1, 2], dragged: 1) == [:move(2, 0, 2, 0, 2, 4)]
}

test "the limit counts the blocks that the name gives" {
  expect blocks_between([1, 2, 3, 4], [3, 4, 1, 9, 2], limit: 2)
    == [:move(2, 2, 0, 2, 0, none), :insert(1, 3, 1)]
  expect blocks_between([1, 2, 3, 4], [3, 4, 1, 9, 2], limit: 2, dragged: 1) fails TooManyBlocks {
    count: 3,
    limit: 2,
  }
}

test "a reversal's blocks are counted for the limit, and a name outside it changes nothing" {
  old_ids: List<u64> = [1, 2, 3, 4, 5, 6]
  new_ids: List<u64> = [1, 5, 4, 3, 2, 6]
  dragged: u64? = each(none, 6)
  expect blocks_between(old_ids, new_ids, 3, dragged)
    == [:move(1, 4, 1, 4, 1, 1), :move(1, 3, 2, 4, 2, 5), :move(1, 2, 3, 4, 3, 4)]
  expect blocks_between(old_ids, new_ids, 2, dragged) fails TooManyBlocks { count: 3, limit: 2 }
}

test "the row that would stay in a reversal moves if it's named" {
  old_ids: List<u64> = [1, 2, 3, 4, 5, 6]
  new_ids: List<u64> = [1, 5, 4, 3, 2, 6]
  expect steps_between(old_ids, new_ids, dragged: 2)
    == [:move(5, 4, 1), :move(4, 4, 2), :move(2, 3, 4)]
  expect blocks_between(old_ids, new_ids, dragged: 2)
    == [:move(1, 4, 1, 4, 1, 1), :move(1, 3, 2, 4, 2, 5), :move(1, 1, 4, 3, 4, 3)]
}

test "a duplicate outside a reversal is reported ahead of the limit" {
  expect blocks_between([7, 1, 2, 3, 7], [7, 3, 2, 1, 7], 0) fails :in_old(7)
}

test "the largest identifier can be named, and can be what a block is after" {
  largest = u64.max_value()
  expect steps_between([largest, 0, 1], [0, largest, 9, 1], dragged: largest)
    == [:move(largest, 0, 1), :insert(9, 2)]
  expect blocks_between([largest, 0, 1], [0, largest, 9, 1], dragged: largest)
    == [:move(1, 0, 1, 0, 1, 0), :insert(1, 2, largest)]
}

test "a million rows with one drag and one addition are two blocks" {
  set_time_limit(120s)
  ids = List.filled_by(1_001_000, row => u64(row))
  new_ids = ids[..1000] + ids[1500..900_500] + ids[1000..1500] + ids[900_500..]
  expect blocks_between(ids[..1_000_000], new_ids, 2)
    == [:move(500, 1000, 900_000, 1000, 900_000, 900_499), :insert(1000, 1_000_000, 999_999)]
}
