// Holds the blocks to the rules in NOTES.md, using plain versions that share no code with them.
import random
import reorder { Block, Duplicate, TooManyBlocks }

import ../bench/lists/app_history { IdScheme }
import ./helpers { Enough, dirty_workspace, every_list, id_of }
import ./plain

// The proofs are about a log of the blocks, so this also checks that `visit` gets the same ones.
fn blocks_between(old_ids: [u64], new_ids: [u64], dragged: u64? = none) -> List<Block> {
  var workspace = dirty_workspace(old_ids, new_ids), visited = List<Block>()
  reorder.each_block(
    old_ids,
    new_ids,
    edit workspace,
    block => visited.push(block),
    dragged: dragged,
  )
  expect reorder.list_blocks(old_ids, new_ids, edit workspace, dragged: dragged) == visited
  expect_limits(old_ids, new_ids, dragged, edit workspace, visited)
  visited
}

fn expect_limits(
  old_ids: [u64],
  new_ids: [u64],
  dragged: u64?,
  edit workspace: [u32],
  blocks: [Block],
) {
  var visited = List<Block>()
  if blocks.size > 0 {
    expect reorder.each_block(
      old_ids,
      new_ids,
      edit workspace,
      block => visited.push(block),
      limit: blocks.size - 1,
      dragged: dragged,
    ) fails TooManyBlocks(refusal) and refusal.count == blocks.size

    expect visited == []
  }

  reorder.each_block(
    old_ids,
    new_ids,
    edit workspace,
    block => visited.push(block),
    blocks.size,
    dragged,
  )
  expect visited == blocks
}

fn rows_of(old_ids: [u64], new_ids: [u64], block: Block) -> List<u64> {
  match block {
    :remove(count, row) | :move(count, row, _, _, _, _) => copy old_ids[row..row + count]
    :insert(count, row, _) => copy new_ids[row..row + count]
  }
}

fn by_position(old_ids: [u64], new_ids: [u64], blocks: [Block]) -> List<u64> {
  var ids = copy old_ids
  for block in blocks {
    rows = rows_of(old_ids, new_ids, block)
    if block is :remove(count, at) | :move(count, _, _, at, _, _) {
      expect ids[at..at + count] == rows
      ids.remove_range(at, at + count)
    }

    if block is :insert(_, at, after) | :move(_, _, _, _, at, after) {
      expect ids.get(at - 1) == after
      ids = ids[..at] + rows + ids[at..]
    }
  }

  ids
}

fn by_identifier(old_ids: [u64], new_ids: [u64], blocks: [Block]) -> List<u64> {
  var ids = copy old_ids
  for block in blocks {
    rows = rows_of(old_ids, new_ids, block)
    ids.retain(id => not rows.has(id))
    if block is :insert(_, _, after) | :move(_, _, _, _, _, after) {
      at = if after is some(id) { 1 + (ids.find(id) else panic("it's in the list")) } else { 0 }
      ids = ids[..at] + rows + ids[at..]
    }
  }

  ids
}

fn all_at_once(old_ids: [u64], new_ids: [u64], blocks: [Block]) -> List<u64> {
  var placed = Map<Int, u64>(), taken = Set<u64>()
  for block in blocks {
    rows = rows_of(old_ids, new_ids, block)
    taken.extend(rows)
    if block is :insert(_, row, _) | :move(_, _, row, _, _, _) {
      for offset, id in rows { placed[row + offset] = id }
    }
  }

  var others = old_ids.filter(id => not taken.has(id)).reversed()
  List.filled_by(placed.size + others.size, row => {
    placed.get(row) else others.pop() else panic("there's a row for each place")
  })
}

fn expect_rules(old_ids: [u64], new_ids: [u64], dragged: u64? = none) {
  expected = plain.blocks_between(old_ids, new_ids, dragged) catch refusal {
    expect blocks_between(old_ids, new_ids, dragged) fails Duplicate(e) and e == refusal
    return
  }

  blocks = blocks_between(old_ids, new_ids, dragged)
  expect blocks == expected
  expect by_position(old_ids, new_ids, blocks) == new_ids
  expect by_identifier(old_ids, new_ids, blocks) == new_ids
  expect all_at_once(old_ids, new_ids, blocks) == new_ids
}

// Trying every pair of blocks is only quick enough for short lists.
fn expect_grouping(old_ids: [u64], new_ids: [u64], dragged: u64? = none) {
  var workspace = List.filled(reorder.workspace_size(max(old_ids.size, new_ids.size)), u32(0))
  stepped = reorder.list_steps(old_ids, new_ids, edit workspace, dragged).map(id_of)
  groups = blocks_between(old_ids, new_ids, dragged).map(block => rows_of(old_ids, new_ids, block))
  expect groups.flatten().sorted() == stepped.sorted()
  for rows in groups {
    expect not rows.is_empty()
    expect not groups.any(other => other != rows and plain.can_join(old_ids, new_ids, rows + other))
  }
}

test "every list of up to six identifiers" {
  all_ids: List<u64> = [3, 0, 5, 1, 4, 2]
  old_ids = all_ids[..each(0..=6)]
  for new_ids in every_list(all_ids) {
    expect_rules(old_ids, new_ids)
    expect_grouping(old_ids, new_ids)
  }
}

test "every list of up to five identifiers, whichever is named" {
  all_ids: List<u64> = [3, 0, 4, 1, 2]
  old_ids = all_ids[..each(0..=5)]
  dragged = u64(each(0..5))
  for new_ids in every_list(all_ids) {
    expect_rules(old_ids, new_ids, dragged)
    expect_grouping(old_ids, new_ids, dragged)
  }
}

test "any two lists" (old_ids: List<u64>, new_ids: List<u64>) { expect_rules(old_ids, new_ids) }

type Edit = drag | cut | add | reverse

// A few short stretches are planned by runs, and more or longer ones by rows.
test "a list whose stretches are dragged, cut, added and reversed" (seed: u32, edits: List<Edit>) {
  var rng = random.new(seed)
  old_ids = List.filled_by(rng.below(500), row => u64(row))
  longest = 2 << rng.below(8)
  var new_ids = copy old_ids
  for change in edits.first_items(20) {
    start = rng.between(0, new_ids.size)
    length = 1 + rng.below(longest)
    piece = copy new_ids[start..].first_items(length)
    if change is not :add { new_ids.remove_range(start, start + piece.size) }

    at = if change is :drag { rng.between(0, new_ids.size) } else { start }
    placed: List<u64> = match change {
      :drag => piece
      :cut => []
      :add => List.filled_by(length, _ => rng.next())
      :reverse => piece.reversed()
    }

    new_ids = new_ids[..at] + placed + new_ids[at..]
  }

  expect_rules(old_ids, new_ids)
  expect_rules(new_ids, old_ids)

  // The first row that's out of place has often passed others.
  dragged = new_ids.get(old_ids.common_prefix(new_ids).size)
  expect_rules(old_ids, new_ids, dragged)
  expect_rules(new_ids, old_ids, dragged)
}

// The moves are worked out 64 rows at a time.
test "a move's after is found past any number of inserted rows" {
  front = List.filled_by(each(0, 1), row => u64(row))
  added = List.filled_by(each(1, 62, 63, 64, 65, 128, 200), row => u64(1000 + row))
  old_ids = front + [1, 2, 3, 4, 5, 6]
  expect_rules(old_ids, front + added + [5, 6, 1, 2, 3, 4])
  expect_rules(old_ids, front + [5] + added + [6, 1, 2, 3, 4])
  expect_rules(old_ids, front + [3, 4, 5, 6] + added + [1, 2])
}

test "an app's list gets the plain version's blocks, change after change" {
  lists = app_history.history(each(IdScheme.all), each(1, 2, 70, 400), 1)
  for turn in 1..lists.size { expect_rules(lists[turn - 1], lists[turn]) }
}

// Between them, an app's changes are planned in all three ways.
test "each way of planning stops at whichever block its caller fails on" {
  lists = app_history.history(:keys, 200, 1)
  var workspace = List.filled(reorder.workspace_size(300), u32(0))
  for turn in 1..lists.size {
    blocks = blocks_between(lists[turn - 1], lists[turn])
    for wanted in 1..=blocks.size {
      var visited = List<Block>()
      expect reorder.each_block(lists[turn - 1], lists[turn], edit workspace, block => {
        visited.push(block)
        if visited.size == wanted { fail Enough {} }
      }) fails Enough {}

      expect visited == blocks[..wanted]
    }
  }
}
