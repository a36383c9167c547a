// Turns two lists into blocks, or refuses them.
part proofs/blocks

import ./block_log { Block, BlockLog }
import ./block_meaning
import ./grouping { Grouper }
import ./matching { Duplicate, SharedEnds }
import ./meaning { all_different }
import ./proofs/applying
import ./proofs/at_once
import ./proofs/choice
import ./proofs/cover
import ./proofs/groups
import ./proofs/plan { Plan }
import ./proofs/replay
import ./proofs/ways
import ./radix { absent }
import ./step_log { FullStep }
import ./steps

pub type BlockLimit = Int where it >= 0

pub data TooManyBlocks { count: Int, limit: BlockLimit }

TooManyBlocks is Shown {
  fn text(self) -> Text {
    "the change has {@count.with_noun("block", "blocks")}, and the limit is {@limit}"
  }
}

// How many blocks two lists have, if they're accepted.
pub spec fn count_between(old_ids: [u64], new_ids: [u64], dragged: u64?) -> Int {
  all = ways.steps_between(old_ids, new_ids, dragged)
  groups.count_blocks(all, all.size)
}

// Gives the blocks, and returns the log of them.
pub fn each_between<B: BlockLog, E>(
  old_ids: [u64],
  new_ids: [u64],
  dragged: u64?,
  edit workspace: [u32],
  limit: BlockLimit?,
  take log: B,
  visit: fn(Block) fails E,
) -> B fails Duplicate | TooManyBlocks | E {
  require max(old_ids.size, new_ids.size) <= absent
  require workspace.size >= steps.workspace_size(max(old_ids.size, new_ids.size))
  claim if succeeds { are_planned(old_ids, result.blocks(), new_ids, dragged) }
  claim (fails Duplicate) != (all_different(old_ids) and all_different(new_ids))
  claim if fails Duplicate(duplicate) { duplicate.is_first_in(old_ids, new_ids) }
  claim if not (fails Duplicate) {
    (fails TooManyBlocks)
      == (limit is some(most) and count_between(old_ids, new_ids, dragged) > most)
  }

  claim if fails TooManyBlocks(refusal) {
    refusal.count == count_between(old_ids, new_ids, dragged) and refusal.limit == limit
  }

  ends = matching.shared_ends(old_ids, new_ids)
  named = steps.name_in_middle(old_ids, new_ids, ends, dragged)
  proof same_plan_has_same_blocks(old_ids, new_ids, named, dragged)
  if named is none and matching.is_mirrored(ends.middle(old_ids), ends.middle(new_ids)) {
    matching.check_old(old_ids, edit workspace)
    proof reversal_is_ungrouped(old_ids, new_ids, ends)
    if limit is some(most) { check_count(max(ends.middle(new_ids).size - 1, 0), most) }
    return each_in_reversal(old_ids, new_ids, ends, log, visit)
  }

  // The workspace has no room to hold blocks back, so the lists are planned once just to count
  // them.
  if limit is some(most) {
    counted =
      each_grouped(old_ids, new_ids, ends, named, edit workspace, block_log.Counted(), _ => {})
    check_count(counted.count, most)
  }

  each_grouped(old_ids, new_ids, ends, named, edit workspace, log, visit)
}

fn check_count(count: Int, limit: BlockLimit) fails TooManyBlocks {
  if count > limit { fail TooManyBlocks { count, limit } }
}

// Each of a reversal's steps is a block of its own. They're so quick to plan that trying to group
// them would take several times as long.
fn each_in_reversal<B: BlockLog, E>(
  _old_ids: [u64],
  new_ids: [u64],
  ends: SharedEnds,
  take log: B,
  visit: fn(Block) fails E,
) -> B fails E {
  spec all = ways.steps_between(_old_ids, new_ids, none)
  proved require ways.are_planned(_old_ids, all, new_ids, none), are_reversal(all, new_ids, ends)
  claim if succeeds { are_planned(_old_ids, result.blocks(), new_ids, none) }

  log.clear()
  last = new_ids.size - ends.back - 1
  for row in ends.front..last {
    invariant groups.are_grouped(all, row - ends.front, log.blocks())

    block = Block.move(1, ends.front + last - row, row, last, row, new_ids.get(row - 1))
    log.add(block)
    visit(block)
  }

  log
}

fn each_grouped<B: BlockLog, E>(
  old_ids: [u64],
  new_ids: [u64],
  ends: SharedEnds,
  dragged: u64?,
  edit workspace: [u32],
  take log: B,
  visit: fn(Block) fails E,
) -> B fails Duplicate | E {
  spec rows = max(old_ids.size, new_ids.size)
  proved require rows <= absent, workspace.size >= steps.workspace_words(rows)
  proved require ends.are_in(old_ids, new_ids)
  claim if succeeds { are_planned(old_ids, result.blocks(), new_ids, dragged) }
  claim (fails Duplicate) != (all_different(old_ids) and all_different(new_ids))
  claim if fails Duplicate(duplicate) { duplicate.is_first_in(old_ids, new_ids) }

  var grouper = Grouper(log)
  steps.each_by_sorting(old_ids, new_ids, ends, dragged, edit workspace, edit grouper, visit)
  grouper.finish(visit)
}
