// Turns two lists into steps, in one of three ways: as a reversal, by runs or by rows. Each has a
// file, and this one chooses among them. Where more than one applies, they give the same steps.
// Only the way by rows takes a dragged row.
//
// Removals go backward, which leaves each row at its position in the old list until it's removed.
// Insertions go forward, which puts each row straight into its position in the new list.
part steps_by_rows
part steps_by_runs
part steps_reversal
part proofs/steps

import ./bits
import ./counting
import ./matching { Duplicate, SharedEnds, is_matching }
import ./meaning { all_different }
import ./moves
import ./nearby
import ./patience
import ./proofs/choice
import ./proofs/piles
import ./proofs/plan as model { Plan }
import ./proofs/replay
import ./proofs/ways { are_planned }
import ./radix { absent }
import ./runs { Runs }
import ./step_log { FullStep, StepLog, give }

// Returns how many words of workspace are enough, if neither list has more rows than this.
pub fn workspace_size(rows: Size) -> Size {
  require rows <= absent
  claim never panics except ["deep recursion"]
  claim result == workspace_words(rows)

  max(size_by_runs(rows), size_by_rows(rows))
}

// Gives the steps in whichever way suits the lists, or refuses them.
pub fn each_between<L: StepLog, E>(
  old_ids: [u64],
  new_ids: [u64],
  dragged: u64?,
  edit workspace: [u32],
  edit log: L,
  visit: fn(L.Item) fails E,
) fails Duplicate | E {
  require max(old_ids.size, new_ids.size) <= absent
  require workspace.size >= workspace_size(max(old_ids.size, new_ids.size))
  claim if succeeds { are_planned(old_ids, log.steps(), new_ids, dragged) }
  claim (fails Duplicate) != (all_different(old_ids) and all_different(new_ids))
  claim if fails Duplicate(duplicate) {
    duplicate.is_first_in(old_ids, new_ids) and log.steps() == []
  }

  log.clear()

  // Rows that both lists start or end with never need a step.
  ends = matching.shared_ends(old_ids, new_ids)
  way = choose_way(old_ids, new_ids, ends, dragged)
  match way {
    :reversal => {
      matching.check_old(old_ids, edit workspace)
      each_in_reversal(old_ids, new_ids, ends, edit log, visit)
    }
    :sorting(named) =>
      each_by_sorting(old_ids, new_ids, ends, named, edit workspace, edit log, visit)
  }

  proof ways.same_plan_has_same_steps(old_ids, log.steps(), new_ids, way.named(), dragged)
}

// A reversal still has to be checked for duplicates. Sorting finds those as it goes, and is given
// the dragged row if that matters.
pub type Way = reversal | sorting(named: u64?)

// Chooses the way for steps and for blocks alike.
internal inline fn choose_way(
  old_ids: [u64],
  new_ids: [u64],
  ends: SharedEnds,
  dragged: u64?,
) -> Way {
  proved require ends.are_in(old_ids, new_ids)
  claim never panics
  claim if result is :reversal { ways.is_reversed(old_ids, new_ids, ends) }
  claim result.named() is none or ends.front + ends.back < new_ids.size
  claim if old_ids.size == new_ids.size == ends.front + ends.back { result is :reversal }
  claim choice.plan_between(old_ids, new_ids, result.named())
    == choice.plan_between(old_ids, new_ids, dragged)

  // A name only matters if its row is between the shared ends. Dropping any other lets the lists be
  // planned in the quicker ways.
  if dragged is some(id) and ends.middle(new_ids).has(id) { return :sorting(id) }

  // This includes identical lists, whose middles are empty.
  if matching.is_mirrored(ends.middle(old_ids), ends.middle(new_ids)) { return :reversal }

  :sorting(none)
}

// Gives the steps in either of the ways that use patience sorting, or refuses the lists.
internal fn each_by_sorting<L: StepLog, E>(
  old_ids: [u64],
  new_ids: [u64],
  ends: SharedEnds,
  dragged: u64?,
  edit workspace: [u32],
  edit log: L,
  visit: fn(L.Item) fails E,
) fails Duplicate | E {
  spec rows = max(old_ids.size, new_ids.size)
  proved require rows <= absent, workspace.size >= workspace_words(rows)
  proved require ends.are_in(old_ids, new_ids), log.steps() == []
  claim if succeeds { are_planned(old_ids, log.steps(), new_ids, dragged) }
  claim (fails Duplicate) != (all_different(old_ids) and all_different(new_ids))
  claim if fails Duplicate(duplicate) {
    duplicate.is_first_in(old_ids, new_ids) and log.steps() == []
  }

  // The way by runs is quicker, but soon gives up if much has changed.
  if dragged is none and each_by_runs(old_ids, new_ids, ends, edit workspace, edit log, visit) {
    return
  }

  each_by_rows(old_ids, new_ids, ends, dragged, edit workspace, edit log, visit)
}

inline fn each_removal<L: StepLog, E>(
  old_ids: [u64],
  kept: [u32],
  edit log: L,
  visit: fn(L.Item) fails E,
) fails E {
  proved require log.steps() == [],
    kept.size == bits.words_for(old_ids.size),
    old_ids.size <= absent
  claim if succeeds { log.steps() == replay.removals(old_ids, kept, 0) }

  var latest: ProofOnly<Int> = proof_only(old_ids.size)
  bits.each_missing(kept, old_ids.size, edit latest, row => {
    invariant log.steps() == replay.removals(old_ids, kept, latest)

    proof replay.no_removals(old_ids, kept, row + 1, latest)
    give(:remove(old_ids[row], row), edit log, visit)
  })

  proof replay.no_removals(old_ids, kept, 0, latest)
}

inline fn insertion(new_ids: [u64], row: Size) -> FullStep {
  :insert(new_ids[row], row, new_ids.get(row - 1))
}
