// The proof that no list of steps is shorter than a plan's.
//
// Steps never change the order of the rows that they don't touch. So other steps that reach the new
// list leave at most one row of each pile alone, and the plan leaves exactly one.
import ../meaning { Step, id_of, leads_to }
import ../radix { absent }
import ./order
import ./piles { staying_before }
import ./plan { Plan }
import ./replay { applied, is_plan }

// Each row with a source has a rival that stays, which may be itself. Rows that are in the same
// order in both lists have different rivals.
pub spec fn are_rivals(plan: Plan, rivals: [Int]) -> Bool {
  rivals.size == plan.sources.size and every row in 0..rivals.size {
    if plan.sources[row] != absent {
      plan.is_staying(rivals[row])
        and (rivals[row] == row or not plan.is_staying(row))
        and every earlier in 0..row {
          plan.sources[earlier] >= plan.sources[row] or rivals[earlier] != rivals[row]
        }
    }
  }
}

pub proof fn steps_are_fewest(old_ids: [u64], new_ids: [u64], plan: Plan, rivals: [Int]) {
  require is_plan(old_ids, new_ids, plan), are_rivals(plan, rivals)

  spec steps = replay.steps(old_ids, new_ids, plan)
  claim meaning.are_fewest(old_ids, steps, new_ids)

  order.steps_are_orderly(old_ids, new_ids, plan)
  prove every others: List<Step> {
    if leads_to(old_ids, others, new_ids) { steps.size <= others.size }
  } by {
    others_are_no_fewer(old_ids, new_ids, plan, rivals, steps, others)
  }
}

// Of two plans for the same lists, the one in which more rows stay has that many fewer steps.
pub proof fn staying_rows_save_steps(old_ids: [u64], new_ids: [u64], plan: Plan, other: Plan) {
  require is_plan(old_ids, new_ids, plan), is_plan(old_ids, new_ids, other)
  require other.sources == plan.sources, other.kept == plan.kept
  claim replay.steps(old_ids, new_ids, plan).size + staying_before(plan.stays, new_ids.size)
    == replay.steps(old_ids, new_ids, other).size + staying_before(other.stays, new_ids.size)

  // In each plan, a new row either stays, moves or is inserted.
  moves_are_counted(new_ids, plan, new_ids.size)
  moves_are_counted(new_ids, other, new_ids.size)
  replay.rows_add_up(plan, new_ids.size)
  replay.rows_add_up(other, new_ids.size)
}

pub proof fn moves_are_counted(new_ids: [u64], plan: Plan, done: Int) {
  require 0 <= done <= new_ids.size
  claim replay.moves(new_ids, plan, done).size == plan.moved(done)
  decreases done

  if done > 0 { moves_are_counted(new_ids, plan, done - 1) }
}

spec fn touches(steps: [Step], id: u64) -> Bool {
  claim result == any index in 0..steps.size { id_of(steps[index]) == id }

  steps.size > 0 and (id_of(steps[0]) == id or touches(steps[1..], id))
}

// Where a step leaves a row that it doesn't touch.
spec fn shifted(step: Step, position: Int) -> Int {
  match step {
    :remove(_, at) => position - Int(position > at)
    :insert(_, at) => position + Int(position >= at)
    :move(_, at, to) => {
      closed_up = position - Int(position > at)
      closed_up + Int(closed_up >= to)
    }
  }
}

spec fn final_row(steps: [Step], position: Int) -> Int {
  if steps.size == 0 { position } else { final_row(steps[1..], shifted(steps[0], position)) }
}

proof fn untouched_keep_order(ids: [u64], steps: [Step], goal: [u64], row: Int, later: Int) {
  require leads_to(ids, steps, goal), 0 <= row <= later < ids.size
  require not touches(steps, ids[row]), not touches(steps, ids[later])
  claim goal.get(final_row(steps, row)) == ids[row], goal.get(final_row(steps, later)) == ids[later]
  claim if row < later { final_row(steps, row) < final_row(steps, later) }
  decreases steps.size

  if steps.size > 0 {
    step = steps[0]
    untouched_keep_order(
      applied(ids, step),
      steps[1..],
      goal,
      shifted(step, row),
      shifted(step, later),
    )
  }
}

proof fn untouched_was_there(ids: [u64], steps: [Step], goal: [u64], id: u64) {
  require leads_to(ids, steps, goal), not touches(steps, id), not ids.has(id)
  claim not goal.has(id)
  decreases steps.size

  if steps.size > 0 {
    untouched_was_there(applied(ids, steps[0]), steps[1..], goal, id)
  }
}

// The plan in which just the rows that other steps leave alone stay. It takes no more steps.
pub spec fn left_alone(old_ids: [u64], new_ids: [u64], plan: Plan, others: [Step]) -> Plan {
  opaque

  require is_plan(old_ids, new_ids, plan), leads_to(old_ids, others, new_ids)
  claim is_plan(old_ids, new_ids, result), result.sources == plan.sources, result.kept == plan.kept
  claim every row in 0..new_ids.size {
    not (result.stays[row] and meaning.is_moved(others, new_ids[row]))
  }

  claim replay.steps(old_ids, new_ids, result).size <= others.size

  stays = range_list(0, new_ids.size)
    .map(row => plan.source(row) != absent and not touches(others, new_ids.get(row) else 0))
  theirs = Plan { ..plan, stays }

  proof {
    prove every row in 0..stays.size {
      every earlier in 0..row {
        if stays[row] and stays[earlier] { plan.sources[earlier] < plan.sources[row] }
      }
    } by {
      (source, other) = (plan.sources[row], plan.sources[earlier])
      untouched_keep_order(old_ids, others, new_ids, min(source, other), max(source, other))
    }

    steps = replay.steps(old_ids, new_ids, theirs)
    order.steps_are_orderly(old_ids, new_ids, theirs)
    prove every step in steps { touches(others, id_of(step)) } by {
      id = id_of(step)
      if not touches(others, id) {
        if not old_ids.has(id) { untouched_was_there(old_ids, others, new_ids, id) }
        untouched_keep_order(old_ids, others, new_ids, row_of(old_ids, id), row_of(old_ids, id))
        prove stays[row_of(new_ids, id)]
      }
    }

    pigeonhole(steps, step => id_of(step), others.map(step => id_of(step)))
  }

  theirs
}

proof fn untouched_have_own_rivals(
  old_ids: [u64],
  new_ids: [u64],
  plan: Plan,
  rivals: [Int],
  others: [Step],
  row: Int,
  other: Int,
) {
  require is_plan(old_ids, new_ids, plan),
    are_rivals(plan, rivals),
    leads_to(old_ids, others, new_ids)
  require plan.source(row) != absent, plan.source(other) != absent
  claim row == other
    or touches(others, new_ids[row])
    or touches(others, new_ids[other])
    or rivals[row] != rivals[other]

  if not touches(others, new_ids[row]) and not touches(others, new_ids[other]) {
    (source, other_source) = (plan.sources[row], plan.sources[other])
    untouched_keep_order(
      old_ids,
      others,
      new_ids,
      min(source, other_source),
      max(source, other_source),
    )
  }
}

spec fn row_of(ids: [u64], id: u64) -> Int {
  opaque

  claim if ids.has(id) { ids.get(result) == id }

  ids.find(id) else 0
}

// A row that the other steps touch, in place of this one: itself if they do, or else its rival.
spec fn stand_in(new_ids: [u64], rivals: [Int], others: [Step], id: u64) -> u64 {
  if touches(others, id) { id } else { new_ids.get(rivals.get(row_of(new_ids, id)) else 0) else 0 }
}

proof fn others_are_no_fewer(
  old_ids: [u64],
  new_ids: [u64],
  plan: Plan,
  rivals: [Int],
  steps: [Step],
  others: [Step],
) {
  require is_plan(old_ids, new_ids, plan),
    are_rivals(plan, rivals),
    leads_to(old_ids, others, new_ids)
  require order.are_orderly(old_ids, new_ids, plan, steps)
  claim steps.size <= others.size

  // A row that the others leave alone is one that the plan moves, and they touch its rival.
  prove every step in steps {
    row = row_of(new_ids, id_of(step))
    if not touches(others, id_of(step)) {
      plan.is_moving(row) and new_ids[row] == id_of(step) and touches(others, new_ids[rivals[row]])
    }
  } by {
    id = id_of(step)
    if not old_ids.has(id) { untouched_was_there(old_ids, others, new_ids, id) }
    untouched_keep_order(old_ids, others, new_ids, row_of(old_ids, id), row_of(old_ids, id))
    own = row_of(new_ids, id)
    untouched_have_own_rivals(old_ids, new_ids, plan, rivals, others, own, rivals[own])
  }

  prove every index in 0..steps.size {
    every earlier in 0..index {
      stand_in(new_ids, rivals, others, id_of(steps[index]))
        != stand_in(new_ids, rivals, others, id_of(steps[earlier]))
    }
  } by {
    (id, other) = (id_of(steps[index]), id_of(steps[earlier]))
    if not touches(others, id) and not touches(others, other) {
      untouched_have_own_rivals(
        old_ids,
        new_ids,
        plan,
        rivals,
        others,
        row_of(new_ids, id),
        row_of(new_ids, other),
      )
    }
  }

  pigeonhole(
    steps,
    step => stand_in(new_ids, rivals, others, id_of(step)),
    others.map(step => id_of(step)),
  )
}
