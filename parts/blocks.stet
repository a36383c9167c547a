// Turns two lists into blocks, or refuses them.
part proofs/blocks

import ./block_log { Block, BlockLog }
import ./block_meaning
import ./grouping { Grouper, Singles }
import ./matching { Duplicate, SharedEnds }
import ./meaning { all_different }
import ./proofs/applying
import ./proofs/at_once
import ./proofs/choice
import ./proofs/cover
import ./proofs/groups
import ./proofs/plan { Plan }
import ./proofs/replay
import ./proofs/ways
import ./radix { absent }
import ./step_log { FullStep }
import ./steps

pub type BlockLimit = Int where it >= 0

pub data TooManyBlocks { count: Int, limit: BlockLimit }

TooManyBlocks is Shown {
  fn text(self) -> Text {
    "the change has {@count.with_noun("block", "blocks")}, and the limit is {@limit}"
  }
}

// How many blocks two lists have, if they're accepted.
pub spec fn count_between(old_ids: [u64], new_ids: [u64], dragged: u64?) -> Int {
  all = ways.steps_between(old_ids, new_ids, dragged)
  groups.count_blocks(all, all.size)
}

// Gives the blocks, and returns the log of them.
pub fn each_between<B: BlockLog, E>(
  old_ids: [u64],
  new_ids: [u64],
  dragged: u64?,
  edit workspace: [u32],
  limit: BlockLimit?,
  take log: B,
  visit: fn(Block) fails E,
) -> B fails Duplicate | TooManyBlocks | E {
  require max(old_ids.size, new_ids.size) <= absent
  require workspace.size >= steps.workspace_size(max(old_ids.size, new_ids.size))
  claim if succeeds { are_planned(old_ids, result.blocks(), new_ids, dragged) }
  claim (fails Duplicate) != (all_different(old_ids) and all_different(new_ids))
  claim if fails Duplicate(duplicate) { duplicate.is_first_in(old_ids, new_ids) }
  claim if not (fails Duplicate) {
    (fails TooManyBlocks)
      == (limit is some(most) and count_between(old_ids, new_ids, dragged) > most)
  }

  claim if fails TooManyBlocks(refusal) {
    refusal.count == count_between(old_ids, new_ids, dragged) and refusal.limit == limit
  }

  ends = matching.shared_ends(old_ids, new_ids)
  way = steps.choose_way(old_ids, new_ids, ends, dragged)
  proof same_plan_has_same_blocks(old_ids, new_ids, way.named(), dragged)
  :sorting(named) = way else {
    matching.check_old(old_ids, edit workspace)
    proof reversal_is_ungrouped(old_ids, new_ids, ends)
    if limit is some(most) { check_count(steps.reversal_size(new_ids, ends), most) }
    return each_ungrouped(old_ids, new_ids, ends, log, visit)
  }

  // The workspace has no room to hold blocks back, so the lists are planned once just to count
  // them.
  if limit is some(most) {
    counted =
      each_grouped(old_ids, new_ids, ends, named, edit workspace, block_log.Counted(), _ => {})
    check_count(counted.count, most)
  }

  each_grouped(old_ids, new_ids, ends, named, edit workspace, log, visit)
}

fn check_count(count: Int, limit: BlockLimit) fails TooManyBlocks {
  if count > limit { fail TooManyBlocks { count, limit } }
}

// Each of a reversal's steps is a block of its own. They're so quick to plan that trying to group
// them would take several times as long.
fn each_ungrouped<B: BlockLog, E>(
  old_ids: [u64],
  new_ids: [u64],
  ends: SharedEnds,
  take log: B,
  visit: fn(Block) fails E,
) -> B fails E {
  proved require ways.is_reversed(old_ids, new_ids, ends), all_different(old_ids)
  proved require new_ids.size <= absent
  claim if succeeds { are_planned(old_ids, result.blocks(), new_ids, none) }

  proof reversal_is_ungrouped(old_ids, new_ids, ends)
  var singles = Singles(log)
  steps.each_in_reversal(old_ids, new_ids, ends, edit singles, visit)
  singles.finish()
}

fn each_grouped<B: BlockLog, E>(
  old_ids: [u64],
  new_ids: [u64],
  ends: SharedEnds,
  dragged: u64?,
  edit workspace: [u32],
  take log: B,
  visit: fn(Block) fails E,
) -> B fails Duplicate | E {
  spec rows = max(old_ids.size, new_ids.size)
  proved require rows <= absent, workspace.size >= steps.workspace_words(rows)
  proved require ends.are_in(old_ids, new_ids)
  claim if succeeds { are_planned(old_ids, result.blocks(), new_ids, dragged) }
  claim (fails Duplicate) != (all_different(old_ids) and all_different(new_ids))
  claim if fails Duplicate(duplicate) { duplicate.is_first_in(old_ids, new_ids) }

  var grouper = Grouper(log)
  steps.each_by_sorting(old_ids, new_ids, ends, dragged, edit workspace, edit grouper, visit)
  grouper.finish(visit)
}
