// The plain way to plan the steps, which the package has to agree with, step for step. It shares no
// code with the package, and finds each position by searching a copy of the list.
import reorder { Block, Duplicate, Step }

import ./helpers { id_of }

pub fn steps_between(old_ids: [u64], new_ids: [u64], dragged: u64? = none) -> List<Step>
    fails Duplicate {
  if smallest_repeat(old_ids) is some(id) { fail Duplicate.in_old(id) }
  if smallest_repeat(new_ids) is some(id) { fail Duplicate.in_new(id) }

  in_old = Set.of(old_ids)
  in_new = Set.of(new_ids)
  var steps = List<Step>()
  for row, id in reverse old_ids {
    if not in_new.has(id) { steps.push(:remove(id, row)) }
  }

  // Each row that doesn't stay goes just after the one that it follows in the new list.
  var ids = old_ids.filter(id => in_new.has(id))
  goal = new_ids.filter(id => in_old.has(id))
  stays = staying_if_dragged(ids, goal, dragged)
  for row, id in goal {
    if stays.has(id) { continue }

    from = position(ids, id)
    _ = ids.remove(from)
    to = if row == 0 { 0 } else { position(ids, goal[row - 1]) + 1 }
    ids.insert(to, id)
    steps.push(:move(id, from, to))
  }

  for row, id in new_ids {
    if not in_old.has(id) { steps.push(:insert(id, row)) }
  }

  steps
}

// Groups the steps' rows, and then reads each block's positions off a copy of the list.
pub fn blocks_between(old_ids: [u64], new_ids: [u64], dragged: u64? = none) -> List<Block>
    fails Duplicate {
  var groups = List<List<u64>>()
  for step in steps_between(old_ids, new_ids, dragged) {
    id = id_of(step)
    if edit groups.last() is some(rows) and can_join(old_ids, new_ids, rows + [id]) {
      rows.push(id)
    } else if edit groups.last() is some(rows) and can_join(old_ids, new_ids, [id] + rows) {
      rows.insert(0, id)
    } else {
      groups.push([id])
    }
  }

  var ids = copy old_ids, blocks = List<Block>()
  for rows in groups {
    (old_row, new_row) = (old_ids.find(rows[0]), new_ids.find(rows[0]))
    from = ids.find(rows[0])
    ids.retain(id => not rows.has(id))
    row = new_row else {
      blocks.push(:remove(rows.size, position(old_ids, rows[0])))
      continue
    }

    after = new_ids[..row].last_where(id => ids.has(id)).map(id => u64(id))
    to = if after is some(id) { position(ids, id) + 1 } else { 0 }
    ids = ids[..to] + rows + ids[to..]
    blocks.push(match (old_row, from) {
      (some(source), some(start)) => :move(rows.size, source, row, start, to, after)
      else => :insert(rows.size, row, after)
    })
  }

  blocks
}

// Whether each list has these rows as neighbors in this order, or else has neither end of them.
pub fn can_join(old_ids: [u64], new_ids: [u64], rows: [u64]) -> Bool {
  [old_ids, new_ids].all(ids => if ids.find(rows[0]) is some(first) {
    ids[first..].first_items(rows.size) == rows
  } else {
    not ids.has(rows[rows.size - 1])
  })
}

fn position(ids: [u64], id: u64) -> Size { ids.find(id) else panic("the row is in this list") }

fn smallest_repeat(ids: [u64]) -> u64? {
  in_order = ids.sorted()
  for index in 1..in_order.size {
    if in_order[index] == in_order[index - 1] { return in_order[index] }
  }

  none
}

// A dragged row that passed another moves, and the rest are chosen as if it were in neither list.
// The fewest steps come first, so that isn't done if fewer rows would stay.
fn staying_if_dragged(ids: [u64], goal: [u64], dragged: u64?) -> Set<u64> {
  usual = staying(ids, goal)
  named = dragged else return usual
  if not has_passed(ids, goal, named) { return usual }

  others = staying(ids.filter(id => id != named), goal.filter(id => id != named))
  if others.size < usual.size { usual } else { others }
}

// Whether some row is ahead of this one in just one of two lists that have the same rows.
fn has_passed(ids: [u64], goal: [u64], id: u64) -> Bool {
  ids.has(id) and Set.of(ids[..position(ids, id)]) != Set.of(goal[..position(goal, id)])
}

// Chooses the rows that don't move, by patience sorting. A tie goes to the later row in the goal.
fn staying(ids: [u64], goal: [u64]) -> Set<u64> {
  var sources = Map<u64, Int>(), tops = List<Int>(), piles = List<Int>()
  for row, id in ids { sources[id] = row }
  for id in goal {
    pile = tops.partition_point(top => top < sources[id])
    if pile == tops.size { tops.push(sources[id]) } else { tops[pile] = sources[id] }
    piles.push(pile)
  }

  var chosen = Set<u64>()
  for row, id in reverse goal {
    if piles[row] == tops.size - 1 - chosen.size { chosen.add(id) }
  }

  chosen
}
