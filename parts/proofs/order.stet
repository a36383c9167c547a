// The proof that a plan's steps are in order, each at its own row, with no row in two of them.
import ../bits
import ../meaning { Step, are_at_their_rows, are_in_order, id_of, touch_once }
import ../radix { absent }
import ../step_log { shortened }
import ./plan { Plan }
import ./replay { insertions, is_plan, moves, removals }

// Whether no step is for a row that stays.
pub spec fn spare_staying(new_ids: [u64], plan: Plan, steps: [Step]) -> Bool {
  every step in steps {
    every row in 0..new_ids.size { not plan.is_staying(row) or new_ids[row] != id_of(step) }
  }
}

pub proof fn steps_are_orderly(old_ids: [u64], new_ids: [u64], plan: Plan) {
  require is_plan(old_ids, new_ids, plan)

  spec steps = replay.steps(old_ids, new_ids, plan)
  claim are_orderly(old_ids, new_ids, plan, steps)

  removals_are_orderly(old_ids, new_ids, plan, 0)
  moves_are_orderly(old_ids, new_ids, plan, new_ids.size)
  insertions_are_orderly(old_ids, new_ids, plan, new_ids.size)
}

pub spec fn are_orderly(old_ids: [u64], new_ids: [u64], plan: Plan, steps: [Step]) -> Bool {
  are_at_their_rows(old_ids, steps, new_ids)
    and are_in_order(steps)
    and touch_once(steps)
    and spare_staying(new_ids, plan, steps)
}

proof fn removals_are_orderly(old_ids: [u64], new_ids: [u64], plan: Plan, row: Int) {
  require is_plan(old_ids, new_ids, plan), 0 <= row <= old_ids.size

  spec steps = shortened(removals(old_ids, plan.kept, row))
  claim every step in steps { step is :remove(_, at) and at >= row }
  claim are_orderly(old_ids, new_ids, plan, steps)

  decreases old_ids.size - row

  if row < old_ids.size { removals_are_orderly(old_ids, new_ids, plan, row + 1) }
}

proof fn moves_are_orderly(old_ids: [u64], new_ids: [u64], plan: Plan, done: Int) {
  require is_plan(old_ids, new_ids, plan), 0 <= done <= new_ids.size

  spec steps = shortened(moves(new_ids, plan, done))
  claim every step in steps {
    step is :move(id, _, _) and every later in done..new_ids.size { new_ids[later] != id }
  }

  claim are_orderly(old_ids, new_ids, plan, steps)

  decreases done

  if done > 0 { moves_are_orderly(old_ids, new_ids, plan, done - 1) }
}

proof fn insertions_are_orderly(old_ids: [u64], new_ids: [u64], plan: Plan, done: Int) {
  require is_plan(old_ids, new_ids, plan), 0 <= done <= new_ids.size

  spec steps = shortened(insertions(new_ids, plan.sources, done))
  claim every step in steps { step is :insert(_, at) and at < done }
  claim are_orderly(old_ids, new_ids, plan, steps)

  decreases done

  if done > 0 { insertions_are_orderly(old_ids, new_ids, plan, done - 1) }
}
