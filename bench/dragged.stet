// Times a million rows' steps with a dragged row and without, in re-sorts.
import random

import ./lists/app_history
import ./lists/drift
import ./lists/patterns
import ./lists/swaps { rows }
import ./tools/report
import ./tools/resorts { Timer }

// It names a few of the rows that would have stayed, and the slowest counts.
fn compare(edit timer: Timer, name: Str, old_ids: [u64], new_ids: [u64]) {
  moved = Set.of(timer.planner.list_steps(old_ids, new_ids).filter_map(step => {
    if step is :move(id, _, _) | :insert(id, _) { id } else { none }
  }))

  staying = new_ids.filter(id => not moved.has(id))
  var slowest = 0.0
  for turn in 1..=3 {
    dragged = staying.get(staying.size * turn / 4) else 0
    slowest = max(slowest, timer.resorts(old_ids, new_ids, dragged))
  }

  report.print_row(name, [timer.resorts(old_ids, new_ids, none), slowest])
}

// The same identifiers and reach always give the same list.
fn fixed_drift(ids: [u64], reach: Int) -> List<u64> {
  var rng = random.new(3)
  drift.drifted(ids, reach, edit rng)
}

fn main() {
  var timer = Timer()
  Console.print("How many times as long as a re-sort each change takes")
  report.print_titles(["no name", "named"])

  lists = app_history.history(:keys, rows, 1)
  for turn, change in app_history.AppChange.all {
    compare(edit timer, change.name, lists[turn], lists[turn + 1])
  }

  ids = patterns.old_list(:random, rows)
  for change in patterns.Pattern.all {
    compare(edit timer, change.name, ids, patterns.new_list(ids, change))
  }

  for reach in [300, 1000, 3000, 10_000, 30_000, 100_000, 300_000] {
    compare(edit timer, "drift of {reach}", ids, fixed_drift(ids, reach))
  }

  // These have too many piles for an array, and their later tops are far apart for bits.
  for reach in [10_000, 1_000_000] {
    mixed = fixed_drift(ids[..rows / 5], 1) + fixed_drift(ids[rows / 5..], reach)
    compare(edit timer, "mixed, {reach}", ids, mixed)
  }

  for hands in [2, 10, 1000] {
    dealt = List.filled_by(rows, row => ids[row % hands * (rows / hands) + row / hands])
    compare(edit timer, "{hands} interleaved", ids, dealt)
    compare(edit timer, "{hands} parted", dealt, ids)
  }

  Console.print("checksum {timer.planner.checksum}")
}
