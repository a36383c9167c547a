// Plans lists that are identical, or differ by one reversed stretch. Their steps need no sorting.
part of steps

// Returns how many steps `each_in_reversal` gives.
pub fn reversal_size(new_ids: [u64], ends: SharedEnds) -> Int {
  max(ends.middle(new_ids).size - 1, 0)
}

// Gives the steps that reverse the rows between the shared ends. The last of those rows in the new
// list stays, and each of the others comes from the far end.
internal fn each_in_reversal<L: StepLog, E>(
  _old_ids: [u64],
  new_ids: [u64],
  ends: SharedEnds,
  edit log: L,
  visit: fn(L.Item) fails E,
) fails E {
  proved require ways.is_reversed(_old_ids, new_ids, ends), all_different(_old_ids)
  proved require new_ids.size <= absent, log.steps() == []
  claim if succeeds { are_planned(_old_ids, log.steps(), new_ids, none) }

  spec plan = ways.reversal(_old_ids, new_ids, ends)
  proof replay.no_moves(new_ids, plan, 0, ends.front)
  last = new_ids.size - ends.back - 1
  for row in ends.front..last {
    invariant log.steps() == replay.moves(new_ids, plan, row)

    proof ways.reversal_moves_last(plan, ends, row)
    source = ends.front + last - row
    give(:move(new_ids[row], source, row, last, row, new_ids.get(row - 1)), edit log, visit)
  }

  proof replay.no_moves(new_ids, plan, max(ends.front, last), new_ids.size)
}
