// The proof that the blocks of a plan's steps have just those steps' rows, and that no two of them
// could be joined.
import ../bits
import ../block_log { Block }
import ../block_meaning { are_inside, is_inside, none_join }
import ../matching { last_present }
import ../radix { absent }
import ../step_log { FullStep, shortened }
import ./groups { are_grouped, is_block_of, is_step_of, starts_block }
import ./plan as model { Plan }
import ./replay { is_plan }

// Whether a step is the one that a plan has for its row.
pub spec fn is_in_plan(old_ids: [u64], new_ids: [u64], plan: Plan, step: FullStep) -> Bool {
  match step {
    :remove(id, row) => old_ids.get(row) == id and not bits.holds(plan.kept, row)
    :insert(id, row, _) => new_ids.get(row) == id and plan.source(row) == absent
    :move(id, source, row, from, to, after) => old_ids.get(source) == id
      and new_ids.get(row) == id
      and plan.is_moving(row)
      and plan.source(row) == source
      and from == plan.origin(row)
      and to == plan.target(row)
      and after == new_ids.get(last_present(plan.sources, row))
  }
}

// A number that goes up from each step to the next. Rows are less than 2^32.
pub spec fn turn_of(step: FullStep) -> Int {
  match step {
    :remove(_, row) => -1 - row
    :move(_, _, row, _, _, _) => row
    :insert(_, row, _) => (1 << 32) + row
  }
}

// Whether these are some of a plan's steps, in order, with turns from `start` to `end`.
spec fn are_between(
  old_ids: [u64],
  new_ids: [u64],
  plan: Plan,
  steps: [FullStep],
  start: Int,
  end: Int,
) -> Bool {
  are_in_plan(old_ids, new_ids, plan, steps)
    and every step in steps { start <= turn_of(step) < end }
}

pub spec fn are_in_plan(old_ids: [u64], new_ids: [u64], plan: Plan, steps: [FullStep]) -> Bool {
  (every step in steps { is_in_plan(old_ids, new_ids, plan, step) })
    and every index in 0..steps.size {
      every earlier in 0..index { turn_of(steps[earlier]) < turn_of(steps[index]) }
    }
}

proof fn removals_are_in_plan(old_ids: [u64], new_ids: [u64], plan: Plan, row: Int) {
  require is_plan(old_ids, new_ids, plan), 0 <= row <= old_ids.size
  claim are_between(
    old_ids,
    new_ids,
    plan,
    replay.removals(old_ids, plan.kept, row),
    -old_ids.size,
    -row,
  )
  decreases old_ids.size - row

  if row < old_ids.size { removals_are_in_plan(old_ids, new_ids, plan, row + 1) }
}

proof fn moves_are_in_plan(old_ids: [u64], new_ids: [u64], plan: Plan, done: Int) {
  require is_plan(old_ids, new_ids, plan), 0 <= done <= new_ids.size
  claim are_between(old_ids, new_ids, plan, replay.moves(new_ids, plan, done), 0, done)
  decreases done

  if done > 0 {
    moves_are_in_plan(old_ids, new_ids, plan, done - 1)
    if plan.is_moving(done - 1) { model.landing_follows_move(plan, done - 1) }
  }
}

proof fn insertions_are_in_plan(old_ids: [u64], new_ids: [u64], plan: Plan, done: Int) {
  require is_plan(old_ids, new_ids, plan), 0 <= done <= new_ids.size
  claim are_between(
    old_ids,
    new_ids,
    plan,
    replay.insertions(new_ids, plan.sources, done),
    1 << 32,
    (1 << 32) + done,
  )
  decreases done

  if done > 0 { insertions_are_in_plan(old_ids, new_ids, plan, done - 1) }
}

pub proof fn steps_are_in_plan(old_ids: [u64], new_ids: [u64], plan: Plan) {
  require is_plan(old_ids, new_ids, plan)
  claim are_in_plan(old_ids, new_ids, plan, replay.full_steps(old_ids, new_ids, plan))

  removals_are_in_plan(old_ids, new_ids, plan, 0)
  moves_are_in_plan(old_ids, new_ids, plan, new_ids.size)
  insertions_are_in_plan(old_ids, new_ids, plan, new_ids.size)
}

pub proof fn block_is_inside(
  old_ids: [u64],
  new_ids: [u64],
  plan: Plan,
  steps: [FullStep],
  end: Int,
  block: Block,
) {
  require are_in_plan(old_ids, new_ids, plan, steps), is_block_of(block, steps, end)
  claim is_inside(old_ids, block, new_ids)

  start = end - block.count()
  prove is_step_of(block, 0, steps[start]), is_step_of(block, block.count() - 1, steps[end - 1])
  if block is :move(count, old_row, new_row, _, _, _) {
    prove every offset in 0..count { old_ids[old_row + offset] == new_ids[new_row + offset] } by {
      prove is_step_of(block, offset, steps[start + offset])
    }
  }
}

pub proof fn blocks_cover(
  old_ids: [u64],
  new_ids: [u64],
  plan: Plan,
  steps: [FullStep],
  done: Int,
  blocks: [Block],
) {
  require are_in_plan(old_ids, new_ids, plan, steps), are_grouped(steps, done, blocks)
  claim are_inside(old_ids, blocks, new_ids)
  claim block_meaning.cover(old_ids, blocks, shortened(steps)[..done], new_ids)
  decreases blocks.size

  if blocks.last() is some(block) {
    start = done - block.count()
    blocks_cover(old_ids, new_ids, plan, steps, start, blocks[..blocks.size - 1])
    block_is_inside(old_ids, new_ids, plan, steps, done, block)
  }
}

// Whether a block's steps all come before this one, which doesn't join it.
spec fn is_apart(block: Block, step: FullStep) -> Bool {
  match block {
    :remove(_, old_row) => step is not :remove(..) or turn_of(step) > -old_row
    :move(count, old_row, new_row, _, _, _) => turn_of(step) >= new_row + count
      and not (step is :move(_, source, row, _, _, _)
        and source == old_row + count
        and row == new_row + count)
    :insert(count, new_row, _) => turn_of(step) > (1 << 32) + new_row + count
  }
}

pub proof fn blocks_are_apart(
  old_ids: [u64],
  new_ids: [u64],
  plan: Plan,
  steps: [FullStep],
  done: Int,
  blocks: [Block],
) {
  require are_in_plan(old_ids, new_ids, plan, steps), are_grouped(steps, done, blocks)
  require new_ids.size <= absent
  claim none_join(blocks), every block in blocks { block.count() > 0 }
  claim every block in blocks {
    every later in done..steps.size {
      not starts_block(steps, done) or is_apart(block, steps[later])
    }
  }

  decreases blocks.size

  if blocks.last() is some(block) {
    start = done - block.count()
    blocks_are_apart(old_ids, new_ids, plan, steps, start, blocks[..blocks.size - 1])
  }
}
