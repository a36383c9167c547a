// Turns one order of a list into another, with the fewest single-item steps.
//
// The lists' identifiers are matched by radix sorting, and patience sorting finds the most rows
// that are already in the right order. Every other row is removed, moved or inserted, and a
// counting tree gives the positions of the moves. All of that happens in a workspace that the
// caller owns.

pub module

import ./parts/block_log
import ./parts/block_meaning
import ./parts/blocks
import ./parts/matching
import ./parts/meaning { all_different }
import ./parts/proofs/naming
import ./parts/proofs/ways
import ./parts/step_log
import ./parts/steps

// One change to a list: `:remove(id, at)`, `:move(id, from, to)` or `:insert(id, at)`. Positions
// count from 0, in the list as the earlier steps have left it. A move takes its row out at `from`,
// and then puts it in at `to`.
pub type Step = meaning.Step

// Some neighboring rows that change together, whose identifiers are in the caller's own lists:
// - `:remove(count, old_row)`
// - `:move(count, old_row, new_row, from, to, after)`
// - `:insert(count, new_row, after)`
//
// Rows count from 0, and are those of the block's first row. A move starts at `from` in the list as
// the earlier blocks have left it, and at `to` once it has all moved. `after` is the identifier
// just ahead of the block once it's applied, or none at the front.
pub type Block = block_log.Block

// An identifier that a list has more than once: `:in_old(id)` or `:in_new(id)`.
pub type Duplicate = matching.Duplicate

// A position has to fit in one of the workspace's 32-bit words.
pub const max_rows = 0xffff_ffff

pub type RowCount = Int where 0 <= it <= max_rows

// The lists don't fit. Both of the workspace's sizes are in words.
pub type NoRoom = small_workspace(size: Size, needed: Size) | too_many_rows(Size)

NoRoom is Shown {
  fn text(self) -> Text {
    match self {
      :small_workspace(size, needed) => "the workspace has {size} words, and needs {needed}"
      :too_many_rows(rows) => "a list has {rows} rows, and the most is {max_rows}"
    }
  }
}

// The most blocks that a caller will take.
pub type BlockLimit = blocks.BlockLimit

// There would be `count` blocks, which is more than the caller's `limit`.
pub type TooManyBlocks = blocks.TooManyBlocks

// Returns how many words are enough for any two lists, if neither has more rows than this.
pub fn workspace_size(rows: RowCount) -> Size {
  claim never panics except ["deep recursion"]
  claim result == steps.workspace_words(rows)

  steps.workspace_size(rows)
}

// Calls `visit` with each step from the old list to the new: the removals from last to first, then
// the moves, and then the insertions from first to last. It stops if `visit` fails. Lists that are
// refused are refused before the first step.
//
// The workspace can hold anything at the start, and can be used again afterward.
//
// The `dragged` row gets a move if it passed another, unless that would take more steps than the
// fewest. Otherwise naming it changes nothing, even if a list doesn't have it.
pub fn each_step<E>(
  old_ids: [u64],
  new_ids: [u64],
  edit workspace: [u32],
  visit: fn(Step) fails E,
  dragged: u64? = none,
) fails Duplicate | NoRoom | E {
  // It refuses the same lists as `list_steps`, in the same way.
  claim (fails NoRoom) != has_room(old_ids, new_ids, workspace.size)
  claim if fails NoRoom(refusal) { refusal.is_true_of(old_ids, new_ids, workspace.size) }
  claim if not (fails NoRoom) {
    (fails Duplicate) != (all_different(old_ids) and all_different(new_ids))
  }

  claim if fails Duplicate(duplicate) { duplicate.is_first_in(old_ids, new_ids) }

  check_room(old_ids, new_ids, workspace.size)
  var log = step_log.Unkept {}
  steps.each_between(old_ids, new_ids, dragged, edit workspace, edit log, visit)

  // The steps that were logged for `visit` are those of `list_steps`, and keep the same rules.
  must_hold(
    proof_only(step_log.shortened(log.given) == steps_if_dragged(old_ids, new_ids, dragged))
  )
  must_hold(proof_only(meaning.keep_rules(old_ids, step_log.shortened(log.given), new_ids)))
}

// Returns the steps of `each_step` as a list.
pub fn list_steps(
  old_ids: [u64],
  new_ids: [u64],
  edit workspace: [u32],
  dragged: u64? = none,
) -> List<Step> fails Duplicate | NoRoom {
  // The steps give exactly the new list, no fewer would, and no row is in two of them.
  claim if succeeds { meaning.leads_to(old_ids, result, new_ids) }
  claim if succeeds { meaning.are_fewest(old_ids, result, new_ids) }
  claim if succeeds { meaning.touch_once(result) }

  // They depend on nothing but the lists and the name.
  claim if succeeds { result == steps_if_dragged(old_ids, new_ids, dragged) }

  // The dragged row moves if any way that's as short would move it, and never if it passed no other
  // row. If it doesn't move, its name changes nothing.
  claim if succeeds and dragged is some(id) {
    if meaning.is_moved(result, id) {
      meaning.has_passed(old_ids, new_ids, id)
    } else {
      not meaning.could_move(old_ids, result.size, new_ids, id)
        and result == steps_for(old_ids, new_ids)
    }
  }

  // Removals come first and insertions last, each at its own row. No other row is removed or
  // inserted.
  claim if succeeds { meaning.are_in_order(result) }
  claim if succeeds { meaning.are_at_their_rows(old_ids, result, new_ids) }

  // Lists are refused just when they don't fit, or else when they have a duplicate. The one that's
  // named is the smallest, and the old list's if it has any.
  claim (fails NoRoom) != has_room(old_ids, new_ids, workspace.size)
  claim if fails NoRoom(refusal) { refusal.is_true_of(old_ids, new_ids, workspace.size) }
  claim if not (fails NoRoom) {
    (fails Duplicate) != (all_different(old_ids) and all_different(new_ids))
  }

  claim if fails Duplicate(duplicate) { duplicate.is_first_in(old_ids, new_ids) }

  // A workspace that's accepted is enough.
  claim never panics except ["deep recursion"]

  check_room(old_ids, new_ids, workspace.size)
  var log = step_log.Kept()
  steps.each_between(old_ids, new_ids, dragged, edit workspace, edit log, _ => {})
  proof if dragged is some(id) { naming.name_is_honored(old_ids, log.steps(), new_ids, id) }
  log.given
}

// Calls `visit` with the steps of `each_step` in the same order, grouped into blocks that are as
// long as they can be. It stops if `visit` fails. Lists are refused as they are for steps, and then
// if they have more blocks than `limit`. That all happens before the first block.
pub fn each_block<E>(
  old_ids: [u64],
  new_ids: [u64],
  edit workspace: [u32],
  visit: fn(Block) fails E,
  limit: BlockLimit? = none,
  dragged: u64? = none,
) fails Duplicate | NoRoom | TooManyBlocks | E {
  // It refuses the same lists as `list_blocks`, in the same way.
  claim (fails NoRoom) != has_room(old_ids, new_ids, workspace.size)
  claim if fails NoRoom(refusal) { refusal.is_true_of(old_ids, new_ids, workspace.size) }
  claim if not (fails NoRoom) {
    (fails Duplicate) != (all_different(old_ids) and all_different(new_ids))
  }

  claim if fails Duplicate(duplicate) { duplicate.is_first_in(old_ids, new_ids) }
  claim if not (fails NoRoom) and not (fails Duplicate) {
    (fails TooManyBlocks)
      == (limit is some(most) and block_count_if_dragged(old_ids, new_ids, dragged) > most)
  }

  claim if fails TooManyBlocks(refusal) {
    refusal.count == block_count_if_dragged(old_ids, new_ids, dragged) and refusal.limit == limit
  }

  check_room(old_ids, new_ids, workspace.size)
  log = blocks.each_between(
    old_ids,
    new_ids,
    dragged,
    edit workspace,
    limit,
    block_log.Unkept {},
    visit,
  )

  // The blocks that were logged for `visit` keep the same rules as those of `list_blocks`.
  proof blocks.planned_keep_rules(old_ids, log.given, new_ids, dragged)
  must_hold(proof_only(log.given.size == block_count_if_dragged(old_ids, new_ids, dragged)))
  must_hold(
    proof_only(
      block_meaning.keep_rules(
        old_ids,
        log.given,
        steps_if_dragged(old_ids, new_ids, dragged),
        new_ids,
      )
    )
  )
}

// Returns the blocks of `each_block` as a list.
pub fn list_blocks(
  old_ids: [u64],
  new_ids: [u64],
  edit workspace: [u32],
  limit: BlockLimit? = none,
  dragged: u64? = none,
) -> List<Block> fails Duplicate | NoRoom | TooManyBlocks {
  // The blocks give exactly the new list, whichever way they're applied.
  claim if succeeds {
    block_meaning.by_position(old_ids, result, new_ids) == new_ids
  }

  claim if succeeds {
    block_meaning.by_identifier(old_ids, result, new_ids) == new_ids
  }

  claim if succeeds { block_meaning.others_fill_in(old_ids, result, new_ids) }

  // They have just the rows of `list_steps`, in its order. None is empty, and no two could be
  // joined.
  claim if succeeds { block_meaning.are_inside(old_ids, result, new_ids) }
  claim if succeeds {
    block_meaning.cover(old_ids, result, steps_if_dragged(old_ids, new_ids, dragged), new_ids)
  }

  claim if succeeds { block_meaning.none_join(result) }

  // Lists are refused as they are for steps, and otherwise just when the blocks that this would
  // return are more than the limit.
  claim if succeeds {
    result.size == block_count_if_dragged(old_ids, new_ids, dragged)
  }

  claim (fails NoRoom) != has_room(old_ids, new_ids, workspace.size)
  claim if fails NoRoom(refusal) { refusal.is_true_of(old_ids, new_ids, workspace.size) }
  claim if not (fails NoRoom) {
    (fails Duplicate) != (all_different(old_ids) and all_different(new_ids))
  }

  claim if fails Duplicate(duplicate) { duplicate.is_first_in(old_ids, new_ids) }
  claim if not (fails NoRoom) and not (fails Duplicate) {
    (fails TooManyBlocks)
      == (limit is some(most) and block_count_if_dragged(old_ids, new_ids, dragged) > most)
  }

  claim if fails TooManyBlocks(refusal) {
    refusal.count == block_count_if_dragged(old_ids, new_ids, dragged) and refusal.limit == limit
  }

  claim never panics except ["deep recursion"]

  check_room(old_ids, new_ids, workspace.size)
  log = blocks.each_between(
    old_ids,
    new_ids,
    dragged,
    edit workspace,
    limit,
    block_log.Kept {},
    _ => {},
  )
  proof blocks.planned_keep_rules(old_ids, log.given, new_ids, dragged)
  log.given
}

// The steps that two lists get, if they're accepted and no row is named.
pub spec fn steps_for(old_ids: [u64], new_ids: [u64]) -> [Step] {
  steps_if_dragged(old_ids, new_ids, none)
}

pub spec fn steps_if_dragged(old_ids: [u64], new_ids: [u64], dragged: u64?) -> [Step] {
  step_log.shortened(ways.steps_between(old_ids, new_ids, dragged))
}

// How many blocks they get.
pub spec fn block_count(old_ids: [u64], new_ids: [u64]) -> Int {
  block_count_if_dragged(old_ids, new_ids, none)
}

pub spec fn block_count_if_dragged(old_ids: [u64], new_ids: [u64], dragged: u64?) -> Int {
  blocks.count_between(old_ids, new_ids, dragged)
}

// Whether a workspace is as large as `workspace_size` says, for the longer list.
pub spec fn has_room(old_ids: [u64], new_ids: [u64], words: Int) -> Bool {
  rows = max(old_ids.size, new_ids.size)
  rows <= max_rows and words >= steps.workspace_words(rows)
}

// Whether a refusal has the right reason and sizes. It never asks for a larger workspace if none
// would do, and a caller that makes one of the size that it asks for has room.
pub spec fn NoRoom.is_true_of(self, old_ids: [u64], new_ids: [u64], words: Int) -> Bool {
  longer = max(old_ids.size, new_ids.size)
  match self {
    :too_many_rows(rows) => rows == longer and rows > max_rows
    :small_workspace(size, needed) => size == words
      and has_room(old_ids, new_ids, needed)
      and not has_room(old_ids, new_ids, needed - 1)
  }
}

fn check_room(old_ids: [u64], new_ids: [u64], words: Size) fails NoRoom {
  longer = max(old_ids.size, new_ids.size)
  rows = RowCount.of(longer) else fail NoRoom.too_many_rows(longer)
  needed = workspace_size(rows)
  if words < needed { fail NoRoom.small_workspace(words, needed) }
}

// Claims a fact partway through a function.
inline fn must_hold(fact: ProofOnly<Bool>) {
  proved require fact
}
