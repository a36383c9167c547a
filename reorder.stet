// Turns one order of a list into another, with the fewest single-item steps.
//
// The lists' identifiers are matched by radix sorting, and patience sorting finds the most rows
// that are already in the right order. Every other row is removed, moved or inserted, and a
// counting tree gives the positions of the moves. All of that happens in a workspace that the
// caller owns.

pub module

import ./parts/matching
import ./parts/meaning { all_different }
import ./parts/proofs/ways
import ./parts/step_log { StepLog }
import ./parts/steps

// One change to a list: `:remove(id, at)`, `:move(id, from, to)` or `:insert(id, at)`. Positions
// count from 0, in the list as the earlier steps have left it. A move takes its row out at `from`,
// and then puts it in at `to`.
pub type Step = meaning.Step

// An identifier that a list has more than once: `:in_old(id)` or `:in_new(id)`.
pub type Duplicate = matching.Duplicate

// A position has to fit in one of the workspace's 32-bit words.
pub const max_rows = 0xffff_ffff

pub type RowCount = Int where 0 <= it <= max_rows

// The lists don't fit. Both of the workspace's sizes are in words.
pub type NoRoom = small_workspace(size: Size, needed: Size) | too_many_rows(Size)

NoRoom is Shown {
  fn text(self) -> Text {
    match self {
      :small_workspace(size, needed) => "the workspace has {size} words, and needs {needed}"
      :too_many_rows(rows) => "a list has {rows} rows, and the most is {max_rows}"
    }
  }
}

// Returns how many words are enough for any two lists, if neither has more rows than this.
pub fn workspace_size(rows: RowCount) -> Size {
  claim never panics except ["deep recursion"]
  claim result == steps.workspace_words(rows)

  steps.workspace_size(rows)
}

// Calls `visit` with each step from the old list to the new: the removals from last to first, then
// the moves, and then the insertions from first to last. It stops if `visit` fails. Lists that are
// refused are refused before the first step.
//
// The workspace can hold anything at the start, and can be used again afterward.
pub fn each_step<E>(old_ids: [u64], new_ids: [u64], edit workspace: [u32], visit: fn(Step) fails E)
    fails Duplicate | NoRoom | E {
  claim (fails NoRoom) != has_room(old_ids, new_ids, workspace.size)
  claim if not (fails NoRoom) {
    (fails Duplicate) != (all_different(old_ids) and all_different(new_ids))
  }

  claim if fails Duplicate(duplicate) { duplicate.is_first_in(old_ids, new_ids) }

  var log = step_log.Unkept {}
  give_steps(old_ids, new_ids, edit workspace, edit log, visit)
}

// Returns the steps of `each_step` as a list.
pub fn list_steps(old_ids: [u64], new_ids: [u64], edit workspace: [u32]) -> List<Step>
    fails Duplicate | NoRoom {
  claim never panics except ["deep recursion"]
  claim if succeeds { meaning.leads_to(old_ids, result, new_ids) }
  claim if succeeds { meaning.are_fewest(old_ids, result, new_ids) }
  claim if succeeds { meaning.touch_once(result) }
  claim if succeeds {
    meaning.are_in_order(result) and meaning.are_at_their_rows(old_ids, result, new_ids)
  }

  claim (fails NoRoom) != has_room(old_ids, new_ids, workspace.size)
  claim if not (fails NoRoom) {
    (fails Duplicate) != (all_different(old_ids) and all_different(new_ids))
  }

  claim if fails Duplicate(duplicate) { duplicate.is_first_in(old_ids, new_ids) }

  var log = step_log.Kept {}
  give_steps(old_ids, new_ids, edit workspace, edit log, _ => {})
  proof unfold ways.keep_rules(old_ids, log.given, new_ids)
  log.given
}

// This is `each_step`, with a name for the steps that `visit` has been given.
fn give_steps<L: StepLog, E>(
  old_ids: [u64],
  new_ids: [u64],
  edit workspace: [u32],
  edit log: L,
  visit: fn(Step) fails E,
) fails Duplicate | NoRoom | E {
  proved require log.steps() == []
  claim if succeeds { ways.keep_rules(old_ids, log.steps(), new_ids) }
  claim if (fails NoRoom) or (fails Duplicate) { log.steps() == [] }
  claim (fails NoRoom) != has_room(old_ids, new_ids, workspace.size)
  claim if not (fails NoRoom) {
    (fails Duplicate) != (all_different(old_ids) and all_different(new_ids))
  }

  claim if fails Duplicate(duplicate) { duplicate.is_first_in(old_ids, new_ids) }

  longer = max(old_ids.size, new_ids.size)
  rows = RowCount.of(longer) else fail NoRoom.too_many_rows(longer)
  needed = workspace_size(rows)
  if workspace.size < needed { fail NoRoom.small_workspace(workspace.size, needed) }

  // Rows that both lists start or end with never need a step.
  ends = matching.shared_ends(old_ids, new_ids)
  if matching.is_mirrored(ends.middle(old_ids), ends.middle(new_ids)) {
    // That includes identical lists, whose middles are empty.
    prove ways.is_reversed(old_ids, new_ids, ends)
    matching.check_old(old_ids, edit workspace)
    prove all_different(new_ids)
    steps.each_in_reversal(old_ids, new_ids, ends, edit log, visit)
  } else if not steps.each_by_runs(old_ids, new_ids, ends, edit workspace, edit log, visit) {
    steps.each_by_rows(old_ids, new_ids, ends, edit workspace, edit log, visit)
  }
}

// Whether a workspace is as large as `workspace_size` says, for the longer list.
pub spec fn has_room(old_ids: [u64], new_ids: [u64], words: Int) -> Bool {
  rows = max(old_ids.size, new_ids.size)
  rows <= max_rows and words >= steps.workspace_words(rows)
}
