// The plain way to plan the steps, which the package has to agree with, step for step. It shares no
// code with the package, and finds each position by searching a copy of the list.
import reorder { Duplicate, Step }

pub fn steps_between(old_ids: [u64], new_ids: [u64]) -> List<Step> fails Duplicate {
  if smallest_repeat(old_ids) is some(id) { fail Duplicate.in_old(id) }
  if smallest_repeat(new_ids) is some(id) { fail Duplicate.in_new(id) }

  in_old = Set.of(old_ids)
  in_new = Set.of(new_ids)
  var steps = List<Step>()
  for row, id in reverse old_ids {
    if not in_new.has(id) { steps.push(:remove(id, row)) }
  }

  // Each row that doesn't stay goes just after the one that it follows in the new list.
  var ids = old_ids.filter(id => in_new.has(id))
  goal = new_ids.filter(id => in_old.has(id))
  stays = staying(ids, goal)
  for row, id in goal {
    if stays.has(id) { continue }

    from = position(ids, id)
    _ = ids.remove(from)
    to = if row == 0 { 0 } else { position(ids, goal[row - 1]) + 1 }
    ids.insert(to, id)
    steps.push(:move(id, from, to))
  }

  for row, id in new_ids {
    if not in_old.has(id) { steps.push(:insert(id, row)) }
  }

  steps
}

fn position(ids: [u64], id: u64) -> Size { ids.find(id) else panic("the row is in both lists") }

fn smallest_repeat(ids: [u64]) -> u64? {
  in_order = ids.sorted()
  for index in 1..in_order.size {
    if in_order[index] == in_order[index - 1] { return in_order[index] }
  }

  none
}

// Chooses the rows that don't move, by patience sorting. A tie goes to the later row in the goal.
fn staying(ids: [u64], goal: [u64]) -> Set<u64> {
  var sources = Map<u64, Int>(), tops = List<Int>(), piles = List<Int>()
  for row, id in ids { sources[id] = row }
  for id in goal {
    pile = tops.partition_point(top => top < sources[id])
    if pile == tops.size { tops.push(sources[id]) } else { tops[pile] = sources[id] }
    piles.push(pile)
  }

  var chosen = Set<u64>()
  for row, id in reverse goal {
    if piles[row] == tops.size - 1 - chosen.size { chosen.add(id) }
  }

  chosen
}
