// This file is only here for its proofs, and the package's users can't import it. The laws are
// about a caller whose own closure does next to nothing, so that they say what the package itself
// does.
import ./parts/steps
import ./reorder { Block, BlockLimit, NoRoom, RowCount, Step, max_rows }

pub fn has_steps(old_ids: [u64], new_ids: [u64], dragged: u64?, edit workspace: [u32]) -> Bool {
  claim never allocates
  claim terminates
  claim never panics except ["deep recursion"]

  // Identical lists give no steps.
  claim if succeeds and old_ids == new_ids { not result }

  // Lists are refused for lack of room just when the workspace is smaller than the caller was told.
  spec rows = max(old_ids.size, new_ids.size)
  claim (fails NoRoom) == (rows > max_rows or workspace.size < reorder.workspace_size(rows))

  var is_changed = false
  reorder.each_step(old_ids, new_ids, edit workspace, _ => is_changed = true, dragged)
  is_changed
}

pub fn note_any_step(
  old_ids: [u64],
  new_ids: [u64],
  dragged: u64?,
  edit workspace: [u32],
  edit is_changed: Bool,
) {
  // A refusal comes before any step.
  claim if fails { is_changed == old is_changed }

  reorder.each_step(old_ids, new_ids, edit workspace, _ => is_changed = true, dragged)
}

pub data Unwanted {}

// A closure that can fail opens paths out of the planner that the ones above never take.
pub fn stop_at_step(
  old_ids: [u64],
  new_ids: [u64],
  dragged: u64?,
  edit workspace: [u32],
  unwanted: Step,
) {
  claim never allocates
  claim terminates
  claim never panics except ["deep recursion"]

  reorder.each_step(old_ids, new_ids, edit workspace, step => {
    if step == unwanted { fail Unwanted {} }
  }, dragged)
}

pub fn note_any_block(
  old_ids: [u64],
  new_ids: [u64],
  dragged: u64?,
  edit workspace: [u32],
  limit: BlockLimit?,
  edit is_changed: Bool,
) {
  claim never allocates
  claim terminates
  claim never panics except ["deep recursion"]

  // A refusal comes before any block.
  claim if fails { is_changed == old is_changed }

  reorder.each_block(old_ids, new_ids, edit workspace, _ => is_changed = true, limit, dragged)
}

pub fn stop_at_block(
  old_ids: [u64],
  new_ids: [u64],
  dragged: u64?,
  edit workspace: [u32],
  limit: BlockLimit?,
  unwanted: Block,
) {
  claim never allocates
  claim terminates
  claim never panics except ["deep recursion"]

  reorder.each_block(old_ids, new_ids, edit workspace, block => {
    if block == unwanted { fail Unwanted {} }
  }, limit, dragged)
}

// A workspace that was made for the longest lists will do for any shorter ones.
pub proof fn workspace_suits_fewer_rows(fewer: RowCount, rows: RowCount) {
  require fewer <= rows
  claim reorder.workspace_size(fewer) <= reorder.workspace_size(rows)

  steps.scratch_grows(fewer, rows)
}

// A workspace has at most 2.5 words for each row, and 2,048 more.
pub proof fn workspace_is_small(rows: RowCount) {
  claim reorder.workspace_size(rows) <= 5 * rows / 2 + 2048
}
