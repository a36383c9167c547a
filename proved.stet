// This file is only here for its proofs, and the package's users can't import it. The laws are
// about a caller whose own closure does next to nothing, so that they say what the package itself
// does.
import ./reorder { NoRoom, max_rows }

pub fn has_steps(old_ids: [u64], new_ids: [u64], edit workspace: [u32]) -> Bool {
  claim never allocates
  claim terminates

  // Identical lists give no steps.
  claim if succeeds and old_ids == new_ids { not result }

  // Lists are refused for lack of room just when the workspace is smaller than the caller was told.
  spec rows = max(old_ids.size, new_ids.size)
  claim (fails NoRoom) == (rows > max_rows or workspace.size < reorder.workspace_size(rows))

  var is_changed = false
  reorder.each_step(old_ids, new_ids, edit workspace, _ => is_changed = true)
  is_changed
}
