// The proof that a block, applied by position or by identifier, does just what its steps do.
import ../block_log { Block }
import ../block_meaning {
  at_identifier, at_position, by_identifier, by_position, dropped, put_behind, put_in, rows_of,
  taken_out,
}
import ../meaning { all_different, id_of }
import ../step_log { FullStep, short_step, shortened }
import ./cover { are_in_plan }
import ./groups { are_grouped, is_block_of, is_step_of }
import ./order
import ./plan as model { Plan }
import ./replay { applied, is_plan, replays }

// The list after the first `done` steps.
spec fn after_steps(ids: [u64], steps: [FullStep], done: Int) -> [u64] {
  opaque

  decreases max(done, 0)

  step = steps.get(done - 1) else return ids
  applied(after_steps(ids, steps, done - 1), short_step(step))
}

// Whether a step fits the list that the earlier ones leave, which has no duplicate.
spec fn fits(old_ids: [u64], steps: [FullStep], index: Int) -> Bool {
  ids = after_steps(old_ids, steps, index)
  0 <= index < steps.size
    and replay.can_replay(ids, steps[index])
    and after_steps(old_ids, steps, index + 1) == applied(ids, short_step(steps[index]))
    and all_different(ids)
}

proof fn step_adds_no_duplicate(ids: [u64], step: meaning.Step) {
  require all_different(ids),
    replay.can_apply(ids, step),
    step is not :insert(..) or not ids.has(id_of(step))
  claim all_different(applied(ids, step))
  claim every id in applied(ids, step) { ids.has(id) or id == id_of(step) }
}

proof fn step_fits(old_ids: [u64], new_ids: [u64], steps: [FullStep], done: Int) {
  require replays(old_ids, steps, new_ids), all_different(old_ids), 0 <= done <= steps.size
  require meaning.touch_once(shortened(steps))
  require meaning.are_at_their_rows(old_ids, shortened(steps), new_ids)

  spec ids = after_steps(old_ids, steps, done)
  claim replays(ids, steps[done..], new_ids), all_different(ids)
  claim every id in ids {
    old_ids.has(id) or any earlier in 0..done { id_of(shortened(steps)[earlier]) == id }
  }

  claim done == 0 or fits(old_ids, steps, done - 1)

  decreases done

  if done > 0 {
    step_fits(old_ids, new_ids, steps, done - 1)
    step_adds_no_duplicate(after_steps(old_ids, steps, done - 1), short_step(steps[done - 1]))
  }
}

// Whether these are a plan's steps, and each fits.
spec fn are_ready(old_ids: [u64], new_ids: [u64], plan: Plan, steps: [FullStep]) -> Bool {
  opaque

  is_plan(old_ids, new_ids, plan)
    and are_in_plan(old_ids, new_ids, plan, steps)
    and every index in 0..steps.size { fits(old_ids, steps, index) }
}

proof fn no_arrivals_between(plan: Plan, done: Int, row: Int) {
  require plan.is_sound(), plan.front == 0, plan.is_moving(row)

  spec source = Int(plan.source(row))
  claim plan.anchor(done) != source + 1,
    plan.arrived(done, source + 1) == plan.arrived(done, source)

  decreases max(done, 0)

  if done > 0 { no_arrivals_between(plan, done - 1, row) }
}

// Neighbors that go forward leave from the same position and land at the same one. Those that go
// backward are each one further on.
proof fn neighbors_move_alike(plan: Plan, row: Int) {
  require plan.is_sound(), plan.front == 0, plan.is_moving(row), plan.is_moving(row + 1)
  require plan.source(row + 1) == plan.source(row) + 1

  spec is_backward = plan.origin(row) >= plan.landing(row)
  claim is_backward == (plan.origin(row + 1) >= plan.landing(row + 1))
  claim plan.origin(row + 1) == plan.origin(row) + Int(is_backward)
  claim plan.target(row + 1) == plan.target(row) + Int(is_backward)

  source = Int(plan.source(row))
  no_arrivals_between(plan, row + 1, row)
  model.one_more_ahead(plan, row, source)
  model.landing_follows_move(plan, row)
}

// Each of the next three is about a block's first `done` steps, which start at `start`.

proof fn removals_add_up(
  old_ids: [u64],
  new_ids: [u64],
  plan: Plan,
  steps: [FullStep],
  start: Int,
  block: Block,
  done: Int,
) {
  require are_ready(old_ids, new_ids, plan, steps), is_block_of(block, steps, start + block.count())
  require 0 < done <= block.count()
  claim if block is :remove(count, old_row) {
    (first, end) = (old_row + count - done, old_row + count)
    0 <= first
      and end <= old_ids.size
      and taken_out(after_steps(old_ids, steps, start), first, old_ids[first..end])
        == after_steps(old_ids, steps, start + done)
  }

  decreases done

  if done > 1 {
    removals_add_up(old_ids, new_ids, plan, steps, start, block, done - 1)
  }

  index = start + done - 1
  prove fits(old_ids, steps, index), cover.is_in_plan(old_ids, new_ids, plan, steps[index])
}

proof fn insertions_add_up(
  old_ids: [u64],
  new_ids: [u64],
  plan: Plan,
  steps: [FullStep],
  start: Int,
  block: Block,
  done: Int,
) {
  require are_ready(old_ids, new_ids, plan, steps), is_block_of(block, steps, start + block.count())
  require 0 < done <= block.count()
  claim if block is :insert(_, new_row, after) {
    0 <= new_row
      and new_row + done <= new_ids.size
      and put_in(
        after_steps(old_ids, steps, start),
        new_row,
        new_ids[new_row..new_row + done],
        after,
      ) == after_steps(old_ids, steps, start + done)
  }

  decreases done

  if done > 1 {
    insertions_add_up(old_ids, new_ids, plan, steps, start, block, done - 1)
  }
}

spec fn moved(ids: [u64], from: Int, to: Int, rows: [u64], after: u64?) -> [u64]? {
  put_in(try taken_out(ids, from, rows), to, rows, after)
}

// One more row joins some that have moved, from just behind where they were.
proof fn row_follows(
  ids: [u64],
  between: [u64],
  from: Int,
  to: Int,
  rows: [u64],
  after: u64?,
  id: u64,
  is_backward: Bool,
) {
  spec source = if is_backward { from + rows.size } else { from }
  spec target = to + rows.size - Int(not is_backward)

  require moved(ids, from, to, rows, after) == between, rows.size > 0
  require between.get(source) == id, not rows.has(id), after != id
  require if is_backward { to <= from } else { from <= to }

  claim is_backward or from < to
  claim target < between.size
    and moved(ids, from, target - rows.size, rows + [id], after)
      == meaning.inserted(meaning.without(between, source), target, id)
}

proof fn moves_add_up(
  old_ids: [u64],
  new_ids: [u64],
  plan: Plan,
  steps: [FullStep],
  start: Int,
  block: Block,
  done: Int,
) {
  require are_ready(old_ids, new_ids, plan, steps), is_block_of(block, steps, start + block.count())
  require 0 < done <= block.count()
  claim if block is :move(_, _, new_row, from, _, after) {
    row = new_row + done - 1
    to = plan.target(row) - (done - 1)
    0 <= new_row
      and row < new_ids.size
      and (if plan.origin(row) >= plan.landing(row) {
        to <= from and plan.origin(row) == from + done - 1
      } else {
        from <= to and plan.origin(row) == from
      })
      and moved(after_steps(old_ids, steps, start), from, to, new_ids[new_row..row + 1], after)
        == after_steps(old_ids, steps, start + done)
  }

  decreases done

  :move(_, _, new_row, from, _, after) = block else return
  (index, row) = (start + done - 1, new_row + done - 1)
  prove fits(old_ids, steps, index), cover.is_in_plan(old_ids, new_ids, plan, steps[index])
  prove is_step_of(block, done - 1, steps[index]), is_plan(old_ids, new_ids, plan)
  if done == 1 { return }

  moves_add_up(old_ids, new_ids, plan, steps, start, block, done - 1)
  prove is_step_of(block, 0, steps[start]), cover.is_in_plan(old_ids, new_ids, plan, steps[start])
  prove is_step_of(block, done - 2, steps[index - 1]),
    cover.is_in_plan(old_ids, new_ids, plan, steps[index - 1])
  neighbors_move_alike(plan, row - 1)
  row_follows(
    after_steps(old_ids, steps, start),
    after_steps(old_ids, steps, index),
    from,
    plan.target(row - 1) - (done - 2),
    new_ids[new_row..row],
    after,
    new_ids[row],
    plan.origin(row) >= plan.landing(row),
  )
}

proof fn block_does_its_steps(
  old_ids: [u64],
  new_ids: [u64],
  plan: Plan,
  steps: [FullStep],
  end: Int,
  block: Block,
) {
  require are_ready(old_ids, new_ids, plan, steps), is_block_of(block, steps, end)

  spec ids = after_steps(old_ids, steps, end - block.count())
  claim at_position(ids, block, rows_of(old_ids, block, new_ids))
    == after_steps(old_ids, steps, end)
  claim all_different(ids)

  count = block.count()
  cover.block_is_inside(old_ids, new_ids, plan, steps, end, block)
  removals_add_up(old_ids, new_ids, plan, steps, end - count, block, count)
  moves_add_up(old_ids, new_ids, plan, steps, end - count, block, count)
  insertions_add_up(old_ids, new_ids, plan, steps, end - count, block, count)
}

proof fn rows_are_dropped(ids: [u64], at: Int, rows: [u64]) {
  require all_different(ids)
  claim if taken_out(ids, at, rows) is some(rest) {
    dropped(ids, rows) == rest and all_different(rest)
  }
}

proof fn after_is_found(ids: [u64], at: Int, rows: [u64], after: u64?) {
  require all_different(ids)
  claim if put_in(ids, at, rows, after) is some(next) { put_behind(ids, rows, after) == next }
}

// In a list with no duplicate, a block that fits by position goes to the same place by identifier.
proof fn identifiers_agree(ids: [u64], block: Block, rows: [u64]) {
  require all_different(ids)
  claim if at_position(ids, block, rows) is some(next) { at_identifier(ids, block, rows) == next }

  match block {
    :remove(_, at) => rows_are_dropped(ids, at, rows)
    :insert(_, at, after) => after_is_found(ids, at, rows, after)
    :move(_, _, _, from, to, after) => if taken_out(ids, from, rows) is some(rest) {
      rows_are_dropped(ids, from, rows)
      after_is_found(rest, to, rows, after)
    }
  }
}

proof fn blocks_do_their_steps(
  old_ids: [u64],
  new_ids: [u64],
  plan: Plan,
  steps: [FullStep],
  done: Int,
  blocks: [Block],
) {
  require are_ready(old_ids, new_ids, plan, steps), are_grouped(steps, done, blocks)
  claim by_position(old_ids, blocks, new_ids) == after_steps(old_ids, steps, done)
  claim by_identifier(old_ids, blocks, new_ids) == after_steps(old_ids, steps, done)
  decreases blocks.size

  if blocks.last() is some(block) {
    start = done - block.count()
    blocks_do_their_steps(old_ids, new_ids, plan, steps, start, blocks[..blocks.size - 1])
    block_does_its_steps(old_ids, new_ids, plan, steps, done, block)
    identifiers_agree(after_steps(old_ids, steps, start), block, rows_of(old_ids, block, new_ids))
  }
}

pub proof fn blocks_lead_to_new(old_ids: [u64], new_ids: [u64], plan: Plan, blocks: [Block]) {
  spec steps = replay.full_steps(old_ids, new_ids, plan)

  require is_plan(old_ids, new_ids, plan), are_grouped(steps, steps.size, blocks)

  claim by_position(old_ids, blocks, new_ids) == new_ids
  claim by_identifier(old_ids, blocks, new_ids) == new_ids

  replay.steps_lead_to_new(old_ids, new_ids, plan)
  order.steps_are_orderly(old_ids, new_ids, plan)
  cover.steps_are_in_plan(old_ids, new_ids, plan)
  prove every index in 0..steps.size { fits(old_ids, steps, index) } by {
    step_fits(old_ids, new_ids, steps, index + 1)
  }

  step_fits(old_ids, new_ids, steps, steps.size)
  blocks_do_their_steps(old_ids, new_ids, plan, steps, steps.size, blocks)
}
