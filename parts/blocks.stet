// Turns two lists into blocks, or refuses them.
import ./block_log { Block, BlockLog }
import ./grouping { Grouper }
import ./matching { Duplicate, SharedEnds }
import ./radix { absent }
import ./steps

pub type BlockLimit = Int where it >= 0

pub data TooManyBlocks { count: Int, limit: BlockLimit }

TooManyBlocks is Shown {
  fn text(self) -> Text {
    "the change has {@count.with_noun("block", "blocks")}, and the limit is {@limit}"
  }
}

// Gives the blocks, and returns the log with them added.
pub fn each_between<B: BlockLog, E>(
  old_ids: [u64],
  new_ids: [u64],
  edit workspace: [u32],
  limit: BlockLimit?,
  take log: B,
  visit: fn(Block) fails E,
) -> B fails Duplicate | TooManyBlocks | E {
  require max(old_ids.size, new_ids.size) <= absent
  require workspace.size >= steps.workspace_size(max(old_ids.size, new_ids.size))

  log.clear()
  ends = matching.shared_ends(old_ids, new_ids)
  if matching.is_mirrored(ends.middle(old_ids), ends.middle(new_ids)) {
    matching.check_old(old_ids, edit workspace)
    if limit is some(most) { check_count(max(ends.middle(new_ids).size - 1, 0), most) }
    return each_in_reversal(new_ids, ends, log, visit)
  }

  // The workspace has no room to hold blocks back, so the lists are planned once just to count
  // them.
  if limit is some(most) {
    counted = each_grouped(old_ids, new_ids, ends, edit workspace, block_log.Counted(), _ => {})
    check_count(counted.count, most)
  }

  each_grouped(old_ids, new_ids, ends, edit workspace, log, visit)
}

fn check_count(count: Int, limit: BlockLimit) fails TooManyBlocks {
  if count > limit { fail TooManyBlocks { count, limit } }
}

// Each of a reversal's steps is a block of its own. They're so quick to plan that trying to group
// them would take several times as long.
fn each_in_reversal<B: BlockLog, E>(
  new_ids: [u64],
  ends: SharedEnds,
  take log: B,
  visit: fn(Block) fails E,
) -> B fails E {
  last = new_ids.size - ends.back - 1
  for row in ends.front..last {
    block = Block.move(1, ends.front + last - row, row, last, row, new_ids.get(row - 1))
    log.add(block)
    visit(block)
  }

  log
}

fn each_grouped<B: BlockLog, E>(
  old_ids: [u64],
  new_ids: [u64],
  ends: SharedEnds,
  edit workspace: [u32],
  take log: B,
  visit: fn(Block) fails E,
) -> B fails Duplicate | E {
  var grouper = Grouper(log)
  steps.each_by_sorting(old_ids, new_ids, ends, edit workspace, edit grouper, visit)
  grouper.finish(visit)
}
