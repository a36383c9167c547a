// The proof that the rows in no block are those that stay, which have the same order in both lists.
import ../bits
import ../block_log { Block }
import ../block_meaning { Side, has_row, is_in_block, other_rows }
import ../radix { absent }
import ../step_log { FullStep }
import ./cover
import ./groups { are_grouped, is_block_of, is_step_of }
import ./plan { Plan }
import ./replay { is_plan }

spec fn is_for_row(step: FullStep, side: Side, row: Int) -> Bool {
  match step {
    :remove(_, old_row) => side == :old_list and row == old_row
    :move(_, old_row, new_row, _, _, _) => row == if side == :old_list { old_row } else { new_row }
    :insert(_, new_row, _) => side == :new_list and row == new_row
  }
}

spec fn has_step(steps: [FullStep], side: Side, row: Int) -> Bool {
  any step in steps { is_for_row(step, side, row) }
}

proof fn block_has_its_steps(steps: [FullStep], end: Int, block: Block, side: Side, row: Int) {
  require is_block_of(block, steps, end)

  spec start = end - block.count()
  claim has_row(block, side, row) == any index in start..end { is_for_row(steps[index], side, row) }

  offset = match block {
    :remove(count, old_row) => old_row + count - 1 - row
    :move(_, old_row, new_row, _, _, _) => row - if side == :old_list { old_row } else { new_row }
    :insert(_, new_row, _) => row - new_row
  }

  prove if has_row(block, side, row) { is_for_row(steps[start + offset], side, row) }
}

proof fn blocks_have_their_steps(
  steps: [FullStep],
  done: Int,
  blocks: [Block],
  side: Side,
  row: Int,
) {
  require are_grouped(steps, done, blocks)
  claim is_in_block(blocks, side, row)
    == any index in 0..done { is_for_row(steps[index], side, row) }
  decreases blocks.size

  if blocks.last() is some(block) {
    blocks_have_their_steps(steps, done - block.count(), blocks[..blocks.size - 1], side, row)
    block_has_its_steps(steps, done, block, side, row)
  }
}

proof fn removed_have_steps(old_ids: [u64], kept: [u32], first: Int, row: Int) {
  require 0 <= first <= row < old_ids.size <= absent, not bits.holds(kept, row)
  claim has_step(replay.removals(old_ids, kept, first), :old_list, row)
  decreases row - first

  if first < row { removed_have_steps(old_ids, kept, first + 1, row) }
}

proof fn moved_have_steps(new_ids: [u64], plan: Plan, done: Int, row: Int) {
  require row < done <= new_ids.size <= absent, plan.is_moving(row)
  claim has_step(replay.moves(new_ids, plan, done), :new_list, row)
  claim has_step(replay.moves(new_ids, plan, done), :old_list, plan.source(row))
  decreases done

  if row + 1 < done { moved_have_steps(new_ids, plan, done - 1, row) }
}

spec fn is_staying_source(plan: Plan, source: Int) -> Bool {
  any row in 0..plan.sources.size { plan.is_staying(row) and plan.sources[row] == source }
}

proof fn new_row_has_step(old_ids: [u64], new_ids: [u64], plan: Plan, row: Int) {
  require is_plan(old_ids, new_ids, plan), 0 <= row < new_ids.size
  claim has_step(replay.full_steps(old_ids, new_ids, plan), :new_list, row) != plan.is_staying(row)

  cover.steps_are_in_plan(old_ids, new_ids, plan)
  if plan.is_moving(row) { moved_have_steps(new_ids, plan, new_ids.size, row) }
}

proof fn old_row_has_step(old_ids: [u64], new_ids: [u64], plan: Plan, source: Int) {
  require is_plan(old_ids, new_ids, plan), 0 <= source < old_ids.size
  claim has_step(replay.full_steps(old_ids, new_ids, plan), :old_list, source)
    != is_staying_source(plan, source)

  cover.steps_are_in_plan(old_ids, new_ids, plan)
  if plan.sources.find(u32(source)) is some(row) {
    if plan.is_moving(row) { moved_have_steps(new_ids, plan, new_ids.size, row) }
  } else {
    removed_have_steps(old_ids, plan.kept, 0, source)
  }
}

// Whether the rows in no block are just those that stay.
spec fn leave_staying(blocks: [Block], plan: Plan, old_rows: Int) -> Bool {
  (every row in 0..plan.sources.size {
    is_in_block(blocks, :new_list, row) != plan.is_staying(row)
  })
    and every source in 0..old_rows {
      is_in_block(blocks, :old_list, source) != is_staying_source(plan, source)
    }
}

proof fn none_are_left(ids: [u64], blocks: [Block], side: Side, start: Int, end: Int) {
  require 0 <= start <= end <= ids.size, every row in start..end { is_in_block(blocks, side, row) }
  claim other_rows(ids, blocks, side, end) == other_rows(ids, blocks, side, start)
  decreases end

  if start < end { none_are_left(ids, blocks, side, start, end - 1) }
}

proof fn staying_are_left(
  old_ids: [u64],
  new_ids: [u64],
  plan: Plan,
  blocks: [Block],
  split: Int,
  limit: Int,
) {
  require is_plan(old_ids, new_ids, plan), leave_staying(blocks, plan, old_ids.size)
  require 0 <= limit <= old_ids.size, plan.splits(split, limit)
  claim other_rows(old_ids, blocks, :old_list, limit)
    == other_rows(new_ids, blocks, :new_list, split)
  decreases split

  if split == 0 {
    none_are_left(old_ids, blocks, :old_list, 0, limit)
  } else if plan.stays[split - 1] {
    source = Int(plan.sources[split - 1])
    staying_are_left(old_ids, new_ids, plan, blocks, split - 1, source)
    none_are_left(old_ids, blocks, :old_list, source + 1, limit)
  } else {
    staying_are_left(old_ids, new_ids, plan, blocks, split - 1, limit)
  }
}

pub proof fn others_fill_in(old_ids: [u64], new_ids: [u64], plan: Plan, blocks: [Block]) {
  spec steps = replay.full_steps(old_ids, new_ids, plan)

  require is_plan(old_ids, new_ids, plan), are_grouped(steps, steps.size, blocks)

  claim block_meaning.others_fill_in(old_ids, blocks, new_ids)

  prove every row in 0..new_ids.size {
    is_in_block(blocks, :new_list, row) != plan.is_staying(row)
  } by {
    blocks_have_their_steps(steps, steps.size, blocks, :new_list, row)
    new_row_has_step(old_ids, new_ids, plan, row)
  }

  prove every source in 0..old_ids.size {
    is_in_block(blocks, :old_list, source) != is_staying_source(plan, source)
  } by {
    // The same goes for the old list.
    blocks_have_their_steps(steps, steps.size, blocks, :old_list, source)
    old_row_has_step(old_ids, new_ids, plan, source)
  }

  staying_are_left(old_ids, new_ids, plan, blocks, new_ids.size, old_ids.size)
}
