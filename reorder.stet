// Turns one order of a list into another, with the fewest single-item steps.
//
// The lists' identifiers are matched by radix sorting, and patience sorting finds the most rows
// that are already in the right order. Every other row is removed, moved or inserted, and a
// counting tree gives the positions of the moves. All of that happens in a workspace that the
// caller owns.

pub module

import ./parts/matching
import ./parts/meaning { id_of, leads_to }
import ./parts/steps

// One change to a list: `:remove(id, at)`, `:move(id, from, to)` or `:insert(id, at)`. Positions
// count from 0, in the list as the earlier steps have left it. A move takes its row out at `from`,
// and then puts it in at `to`.
pub type Step = meaning.Step

// An identifier that a list has more than once: `:in_old(id)` or `:in_new(id)`.
pub type Duplicate = matching.Duplicate

// A position has to fit in one of the workspace's 32-bit words.
pub const max_rows = 0xffff_ffff

pub type RowCount = Int where 0 <= it <= max_rows

// The lists don't fit. Both of the workspace's sizes are in words.
pub type NoRoom = small_workspace(size: Size, needed: Size) | too_many_rows(Size)

NoRoom is Shown {
  fn text(self) -> Text {
    match self {
      :small_workspace(size, needed) => "the workspace has {size} words, and needs {needed}"
      :too_many_rows(rows) => "a list has {rows} rows, and the most is {max_rows}"
    }
  }
}

// Returns how many words are enough for any two lists, if neither has more rows than this.
pub fn workspace_size(rows: RowCount) -> Size { steps.workspace_size(rows) }

// Calls `visit` with each step from the old list to the new: the removals from last to first, then
// the moves, and then the insertions from first to last. It stops if `visit` fails. Lists that are
// refused are refused before the first step.
//
// The workspace can hold anything at the start, and can be used again afterward.
pub fn each_step<E>(old_ids: [u64], new_ids: [u64], edit workspace: [u32], visit: fn(Step) fails E)
    fails Duplicate | NoRoom | E {
  longer = max(old_ids.size, new_ids.size)
  rows = RowCount.of(longer) else fail NoRoom.too_many_rows(longer)
  needed = workspace_size(rows)
  if workspace.size < needed { fail NoRoom.small_workspace(workspace.size, needed) }

  // Rows that both lists start or end with never need a step.
  ends = matching.shared_ends(old_ids, new_ids)
  if matching.is_mirrored(ends.middle(old_ids), ends.middle(new_ids)) {
    // That includes identical lists, whose middles are empty.
    matching.check_old(old_ids, edit workspace)
    steps.each_in_reversal(new_ids, ends, visit)
  } else if not steps.each_by_runs(old_ids, new_ids, ends, edit workspace, visit) {
    steps.each_by_rows(old_ids, new_ids, ends, edit workspace, visit)
  }
}

// Returns the steps of `each_step` as a list.
pub fn list_steps(old_ids: [u64], new_ids: [u64], edit workspace: [u32]) -> List<Step>
    fails Duplicate | NoRoom {
  // That the steps are the fewest is tested in tests/rules.tests.
  tested claim if succeeds { leads_to(old_ids, result, new_ids) }
  tested claim if succeeds { Set.of(result.map(step => id_of(step))).size == result.size }
  tested claim if not (fails NoRoom) {
    (fails Duplicate)
      == (Set.of(old_ids).size < old_ids.size or Set.of(new_ids).size < new_ids.size)
  }

  var found = List<Step>()
  each_step(old_ids, new_ids, edit workspace, step => found.push(step))
  found
}
