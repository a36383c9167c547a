// What's promised of the log of blocks, and the steps of a reversal.
part of blocks

// Whether these blocks group the lists' steps.
pub spec fn are_planned(old_ids: [u64], blocks: [Block], new_ids: [u64], dragged: u64?) -> Bool {
  opaque

  claim if result { blocks.size == count_between(old_ids, new_ids, dragged) }

  all = ways.steps_between(old_ids, new_ids, dragged)
  is_grouped = groups.are_grouped(all, all.size, blocks)
  proof if is_grouped { groups.blocks_are_counted(all, all.size, blocks) }
  is_grouped and ways.are_planned(old_ids, all, new_ids, dragged)
}

proof fn same_plan_has_same_blocks(old_ids: [u64], new_ids: [u64], dragged: u64?, other: u64?) {
  require choice.plan_between(old_ids, new_ids, dragged)
    == choice.plan_between(old_ids, new_ids, other)
  claim count_between(old_ids, new_ids, dragged) == count_between(old_ids, new_ids, other)
  claim every blocks: List<Block> {
    are_planned(old_ids, blocks, new_ids, dragged) == are_planned(old_ids, blocks, new_ids, other)
  }
}

pub proof fn planned_keep_rules(old_ids: [u64], blocks: [Block], new_ids: [u64], dragged: u64?) {
  require are_planned(old_ids, blocks, new_ids, dragged)

  spec all = ways.steps_between(old_ids, new_ids, dragged)
  claim block_meaning.keep_rules(old_ids, blocks, step_log.shortened(all), new_ids)

  plan = choice.plan_between(old_ids, new_ids, dragged)
  cover.steps_are_in_plan(old_ids, new_ids, plan)
  cover.blocks_cover(old_ids, new_ids, plan, all, all.size, blocks)
  cover.blocks_are_apart(old_ids, new_ids, plan, all, all.size, blocks)
  applying.blocks_lead_to_new(old_ids, new_ids, plan, blocks)
  at_once.others_fill_in(old_ids, new_ids, plan, blocks)
}

// Whether these are the first of the steps that reverse the rows between the ends.
spec fn start_reversal(all: [FullStep], new_ids: [u64], ends: SharedEnds) -> Bool {
  last = new_ids.size - ends.back - 1
  every index in 0..all.size {
    all[index] is :move(_, old_row, new_row, from, to, after)
      and old_row == last - index
      and new_row == ends.front + index
      and from == last
      and to == new_row
      and after == new_ids.get(new_row - 1)
  }
}

spec fn are_reversal(all: [FullStep], new_ids: [u64], ends: SharedEnds) -> Bool {
  start_reversal(all, new_ids, ends)
    and all.size == max(new_ids.size - ends.back - 1 - ends.front, 0)
}

proof fn reversal_starts(new_ids: [u64], plan: Plan, ends: SharedEnds, done: Int) {
  require ways.is_reversal(plan, ends), plan.sources.size == new_ids.size <= absent
  require ends.front <= done <= max(ends.front, new_ids.size - ends.back - 1)

  spec moves = replay.moves(new_ids, plan, done)
  claim start_reversal(moves, new_ids, ends), moves.size == done - ends.front

  decreases done

  if done == ends.front {
    replay.no_moves(new_ids, plan, 0, done)
  } else {
    reversal_starts(new_ids, plan, ends, done - 1)
    ways.reversal_moves_last(plan, ends, done - 1)
  }
}

proof fn reversal_is_ungrouped(old_ids: [u64], new_ids: [u64], ends: SharedEnds) {
  require old_ids.size <= absent, all_different(old_ids), ways.is_reversed(old_ids, new_ids, ends)

  spec all = ways.steps_between(old_ids, new_ids, none)
  claim ways.are_planned(old_ids, all, new_ids, none), are_reversal(all, new_ids, ends)
  claim count_between(old_ids, new_ids, none) == all.size, all_different(new_ids)
  claim groups.are_apart(all)

  plan = ways.reversal(old_ids, new_ids, ends)
  end = max(ends.front, new_ids.size - ends.back - 1)
  reversal_starts(new_ids, plan, ends, end)
  replay.no_moves(new_ids, plan, end, new_ids.size)
  prove every done in 0..all.size + 1 { groups.count_blocks(all, done) == done }
}
