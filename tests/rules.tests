// Holds the package to the rules in NOTES.md, using plain versions that share no code with it.
import random
import reorder { Duplicate, Step }

import ../bench/lists/app_history { IdScheme }
import ./helpers { Enough, dirty_workspace, every_list, id_of, moved_by }
import ./plain

// The proofs are about a log of the steps, so this also checks that `visit` gets the same ones.
fn steps_between(old_ids: [u64], new_ids: [u64], dragged: u64? = none) -> List<Step> {
  var workspace = dirty_workspace(old_ids, new_ids), visited = List<Step>()
  reorder.each_step(old_ids, new_ids, edit workspace, step => visited.push(step), dragged)
  expect reorder.list_steps(old_ids, new_ids, edit workspace, dragged) == visited
  visited
}

// Applies the steps, and expects that each names the row at its position, and no row twice.
fn replay(old_ids: [u64], steps: [Step]) -> List<u64> {
  var ids = copy old_ids, touched = Set<u64>()
  for step in steps {
    id = id_of(step)
    expect not touched.has(id)
    touched.add(id)

    if step is :remove(_, at) | :move(_, at, _) { expect ids.remove(at) == id }
    if step is :insert(_, at) | :move(_, _, at) { ids.insert(at, id) }
  }

  ids
}

// Every row that's in either list takes a step, apart from a longest common subsequence.
fn fewest_steps(old_ids: [u64], new_ids: [u64]) -> Int {
  var longest = List.filled(new_ids.size + 1, 0)
  for old_id in old_ids {
    previous = copy longest
    for i, new_id in new_ids {
      longest[i + 1] = if old_id == new_id {
        previous[i] + 1
      } else {
        max(longest[i], previous[i + 1])
      }
    }
  }

  Set.of(old_ids + new_ids).size - longest[new_ids.size]
}

fn expect_same_as_plain(old_ids: [u64], new_ids: [u64], dragged: u64? = none) {
  expected = plain.steps_between(old_ids, new_ids, dragged) catch refusal {
    expect steps_between(old_ids, new_ids, dragged) fails Duplicate(e) and e == refusal
    return
  }

  expect steps_between(old_ids, new_ids, dragged) == expected
}

fn expect_rules(old_ids: [u64], new_ids: [u64], dragged: u64? = none) {
  expect_same_as_plain(old_ids, new_ids, dragged)
  if Set.of(old_ids).size < old_ids.size {
    expect steps_between(old_ids, new_ids, dragged) fails :in_old(id)
      and old_ids.count(x => x == id) > 1
  } else if Set.of(new_ids).size < new_ids.size {
    expect steps_between(old_ids, new_ids, dragged) fails :in_new(id)
      and new_ids.count(x => x == id) > 1
  } else {
    steps = steps_between(old_ids, new_ids, dragged)
    expect replay(old_ids, steps) == new_ids
    expect steps.size == fewest_steps(old_ids, new_ids)
    expect steps.is_sorted_by(step => match step {
      :remove(..) => 0
      :move(..) => 1
      :insert(..) => 2
    })
  }
}

// Searches breadth first through every possible step, to find how far each list of the identifiers
// below `limit` is from `start`. Unlike fewest_steps, this relies on no theorem.
fn distances(start: [u64], limit: u64) -> Map<List<u64>, Int> {
  var found = Map.of_pairs([(copy start, 0)]), queue: List<List<u64>> = [copy start], next = 0
  while next < queue.size {
    ids = copy queue[next]
    next += 1
    for id in 0..limit {
      without = ids.filter(other => other != id)
      neighbors = List.filled_by(without.size + 1, at => without[..at] + [id] + without[at..])
      for neighbor in neighbors + [without] {
        if found.has(neighbor) { continue }
        found[neighbor] = found[ids] + 1
        queue.push(neighbor)
      }
    }
  }

  found
}

test "no search finds a shorter way, between lists of up to six identifiers" {
  all_ids: List<u64> = [3, 0, 5, 1, 4, 2]
  old_ids = all_ids[..each(0..=6)]
  reached = distances(old_ids, 6)
  expect reached.size == every_list(all_ids).size

  for new_ids, distance in reached {
    steps = steps_between(old_ids, new_ids)
    expect steps.size == distance and replay(old_ids, steps) == new_ids
  }
}

// This relies on the search alone, and not on which rows passed each other or are in order.
test "a dragged row moves just when some shortest way starts by moving it" {
  set_time_limit(120s)
  all_ids: List<u64> = [3, 0, 4, 1, 2]
  old_ids = all_ids[..each(0..=5)]
  dragged = u64(each(0..5))
  others = old_ids.filter(id => id != dragged)
  after_move = List.filled_by(if old_ids.has(dragged) { old_ids.size } else { 0 }, at => {
    distances(others[..at] + [dragged] + others[at..], 5)
  })

  for new_ids, distance in distances(old_ids, 5) {
    expect_rules(old_ids, new_ids, dragged)
    steps = steps_between(old_ids, new_ids, dragged)
    expect steps.size == distance
    if after_move.any(rest => rest[new_ids] == distance - 1) {
      expect moved_by(steps).has(dragged)
    } else {
      expect steps == steps_between(old_ids, new_ids)
    }
  }
}

test "a drag with no other change is one move, of the dragged row" {
  old_ids = List.filled_by(each(2, 3, 9), row => u64(row))
  for from, id in old_ids {
    for to in 0..old_ids.size {
      var new_ids = old_ids.filter(other => other != id)
      new_ids.insert(to, id)
      expected: List<Step> = if to == from { [] } else { [:move(id, from, to)] }
      expect steps_between(old_ids, new_ids, id) == expected
    }
  }
}

test "every pair of short lists of three identifiers, with duplicates or without" {
  var lists: List<List<u64>> = [[]]
  for shorter in 0..40 {
    for id in [u64(0), 1 << 32, u64.max_value()] { lists.push(lists[shorter] + [id]) }
  }

  for old_ids in lists {
    for new_ids in lists {
      expect_rules(old_ids, new_ids)
      expect_rules(old_ids, new_ids, u64.max_value())
    }
  }
}

test "any two lists" (old_ids: List<u64>, new_ids: List<u64>) { expect_rules(old_ids, new_ids) }

test "any two lists and any name" (old_ids: List<u64>, new_ids: List<u64>, dragged: u64) {
  expect_rules(old_ids, new_ids, dragged)
}

test "identical lists give no steps" (ids: Set<u64>) {
  expect steps_between(ids.keys(), ids.keys()) == []
}

type Edit = shuffle | reverse | rotate | sort | cut | add | thin_out | swap_ends | repeat_one

fn apply_edit(edit ids: List<u64>, change: Edit, edit rng: random.Rng) {
  start = rng.between(0, ids.size)
  end = rng.between(start, ids.size)
  match change {
    :shuffle => rng.shuffle(edit ids[start..end])
    :reverse => ids[start..end].reverse()
    :rotate => ids[start..end].rotate_left(rng.between(0, end - start))
    :sort => ids[start..end].sort()
    :cut => ids.remove_range(start, end)
    :add => for _ in 0..rng.below(40) { ids.insert(rng.between(start, end), rng.next()) }
    :thin_out => ids.retain(_ => rng.chance(0.9))
    :swap_ends => if start < end { ids.swap(start, end - 1) }
    :repeat_one => if start < end and rng.chance(0.3) { ids.insert(end, ids[start]) }
  }
}

test "a longer list and an edited copy of it" (seed: u32, edits: List<Edit>) {
  var rng = random.new(seed)
  shift = rng.below(56)
  old_ids = Set.of(List.filled_by(rng.below(700), _ => rng.next() >> shift)).keys()
  var new_ids = copy old_ids
  for change in edits { apply_edit(edit new_ids, change, edit rng) }

  expect_rules(old_ids, new_ids)
  expect_rules(new_ids, old_ids)
}

// In a shuffled list few rows stay, and naming one of those is what may change the answer.
test "an edited list in which a row that would have stayed is named" (
  seed: u32,
  edits: List<Edit>,
) {
  var rng = random.new(seed)
  old_ids = List.filled_by(1 + rng.below(400), row => u64(row))
  var new_ids = copy old_ids
  for change in edits { apply_edit(edit new_ids, change, edit rng) }

  usual = plain.steps_between(old_ids, new_ids) catch _ { List<Step>() }
  moved = moved_by(usual)
  staying = new_ids.filter(id => id < old_ids.size and not moved.has(id))
  for dragged in rng.sample(staying, min(staying.size, 3)) + [old_ids[rng.below(old_ids.size)]] {
    expect_same_as_plain(old_ids, new_ids, dragged)
  }
}

test "a workspace can be used again, after a larger job or a refusal" (seed: u32) {
  var rng = random.new(seed), workspace = List.filled(reorder.workspace_size(100), u32(0))
  for size in [100, 3, 60, 0, 99] {
    old_ids = List.filled_by(size, _ => rng.next())
    new_ids = rng.sample(old_ids, size - size / 4)
    expect reorder.list_steps(old_ids, new_ids, edit workspace) == steps_between(old_ids, new_ids)
    expect reorder.list_steps(old_ids, [8, 8], edit workspace) fails :in_new(8)
  }
}

test "an app's list gets the plain version's steps, change after change" {
  lists = app_history.history(each(IdScheme.all), each(1, 2, 70, 1000, 3000), 1)
  for turn in 1..lists.size { expect_same_as_plain(lists[turn - 1], lists[turn]) }
}

// Short edits leave long runs between them, which are planned in a way of their own.
test "a list with a few short edits, which may carry rows a long way" (
  seed: u32,
  edits: List<Edit>,
) {
  var rng = random.new(seed)
  old_ids = List.filled_by(rng.below(1500), _ => rng.next())
  var new_ids = copy old_ids
  for change in edits.first_items(12) {
    start = rng.between(0, new_ids.size)
    end = min(start + rng.below(9), new_ids.size)
    var piece = copy new_ids[start..end]
    new_ids.remove_range(start, end)
    apply_edit(edit piece, change, edit rng)
    at = if rng.chance(0.5) { rng.between(0, new_ids.size) } else { max(start - rng.below(9), 0) }
    new_ids = new_ids[..at] + piece.first_items(9) + new_ids[at..]
  }

  expect_same_as_plain(old_ids, new_ids)
  expect_same_as_plain(new_ids, old_ids)
}

test "the steps don't depend on the workspace's size or what it held" (seed: u32, spare: u8) {
  var rng = random.new(seed)
  lists = app_history.history(:keys, 1 + rng.below(300), seed)
  for turn in 1..lists.size {
    (old_ids, new_ids) = (lists[turn - 1], lists[turn])
    size = reorder.workspace_size(max(old_ids.size, new_ids.size)) + spare
    var workspace = List.filled_by(size, _ => u32.wrap(rng.next() >> rng.below(64)))
    expect reorder.list_steps(old_ids, new_ids, edit workspace) == steps_between(old_ids, new_ids)
  }
}

// Between them, an app's changes are planned in all three ways.
test "each way of planning stops at whichever step its caller fails on" {
  lists = app_history.history(:keys, 200, 1)
  var workspace = List.filled(reorder.workspace_size(300), u32(0))
  for turn in 1..lists.size {
    steps = steps_between(lists[turn - 1], lists[turn])
    for limit in 1..=steps.size {
      var visited = List<Step>()
      expect reorder.each_step(lists[turn - 1], lists[turn], edit workspace, step => {
        visited.push(step)
        if visited.size == limit { fail Enough {} }
      }) fails Enough {}

      expect visited == steps[..limit]
    }
  }
}

// An app that has sections plans each one's rows from inside `visit`.
test "a refusal from inside visit is passed on as it is, after the steps so far" {
  var outer = List.filled(reorder.workspace_size(3), u32(0)), inner = copy outer
  var visited = List<Step>()
  expect reorder.each_step([1, 2, 3], [3, 2, 1], edit outer, step => {
    visited.push(step)
    reorder.each_step([8, 8], [8], edit inner, _ => {})
  }) fails :in_old(8)

  expect visited == [:move(3, 2, 0)]
}
