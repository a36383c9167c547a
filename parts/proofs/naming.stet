// The proof that the dragged row moves whenever some shortest way would move it, and that its name
// changes nothing otherwise.
import ../matching { SharedEnds }
import ../meaning { Step, is_moved, leads_to }
import ../radix { absent }
import ../step_log { FullStep, shortened }
import ./choice { plan_between }
import ./fewest
import ./order
import ./piles { staying_before }
import ./plan as model { Plan }
import ./replay { is_plan }
import ./ways

pub proof fn name_is_honored(old_ids: [u64], given: [FullStep], new_ids: [u64], id: u64) {
  require ways.are_planned(old_ids, given, new_ids, id)

  spec steps = shortened(given)
  claim is_moved(steps, id) or not meaning.could_move(old_ids, steps.size, new_ids, id)
  claim is_moved(steps, id) or given == ways.steps_between(old_ids, new_ids, none)
  claim if is_moved(steps, id) { meaning.has_passed(old_ids, new_ids, id) }

  plan = plan_between(old_ids, new_ids, id)
  prove is_plan(old_ids, new_ids, plan), steps == replay.steps(old_ids, new_ids, plan)

  front = matching.shared_front(old_ids, new_ids, 0)
  ends = SharedEnds { front, back: matching.shared_back(old_ids, new_ids, front, 0) }
  if new_ids.find(id) is some(row) {
    moving_row_has_move(old_ids, new_ids, plan, row)
    if plan.is_moving(row) {
      moving_row_has_passed(old_ids, new_ids, plan, row)
    } else {
      no_row_is_left_out(old_ids, new_ids, plan, ends, row)
      prove every others: List<Step> {
        if plan.is_staying(row) and leads_to(old_ids, others, new_ids) and is_moved(others, id) {
          steps.size < others.size
        }
      } by {
        moving_costs_a_step(old_ids, new_ids, plan, ends, row, others)
      }
    }
  }
}

proof fn moving_row_has_move(old_ids: [u64], new_ids: [u64], plan: Plan, row: Int) {
  require is_plan(old_ids, new_ids, plan), 0 <= row < new_ids.size
  claim is_moved(replay.steps(old_ids, new_ids, plan), new_ids[row]) == plan.is_moving(row)

  order.steps_are_orderly(old_ids, new_ids, plan)
  if plan.is_moving(row) { move_is_among(new_ids, plan, row, new_ids.size) }
}

proof fn move_is_among(new_ids: [u64], plan: Plan, row: Int, done: Int) {
  require 0 <= row < done <= new_ids.size, plan.is_moving(row)
  claim replay.moves(new_ids, plan, done).get(plan.moved(row)) is some(:move(id, _, _, _, _, _))
    and id == new_ids[row]
  decreases done

  if row + 1 < done {
    move_is_among(new_ids, plan, row, done - 1)
  } else {
    fewest.moves_are_counted(new_ids, plan, row)
  }
}

// A row that passed no other could stay too, which would save a step.
proof fn moving_row_has_passed(old_ids: [u64], new_ids: [u64], plan: Plan, row: Int) {
  require is_plan(old_ids, new_ids, plan), plan.is_moving(row)
  require meaning.are_fewest(old_ids, replay.steps(old_ids, new_ids, plan), new_ids)
  claim meaning.has_passed(old_ids, new_ids, new_ids[row])

  if meaning.has_passed(old_ids, new_ids, new_ids[row]) { return }

  better = Plan { ..plan, stays: plan.stays.with_item_at(row, true) }
  piles.one_more_stays(plan.stays, row, new_ids.size)
  fewest.staying_rows_save_steps(old_ids, new_ids, plan, better)
  replay.steps_lead_to_new(old_ids, new_ids, better)
}

// Whether this is the plan that the lists get when this row of the new one is named.
spec fn is_chosen(old_ids: [u64], new_ids: [u64], plan: Plan, ends: SharedEnds, row: Int) -> Bool {
  is_plan(old_ids, new_ids, plan)
    and ends.are_in(old_ids, new_ids)
    and 0 <= row < new_ids.size
    and plan == model.whole_plan(
      plan.sources,
      plan.kept,
      ends.front,
      piles.choice(choice.candidates(new_ids, plan.sources, ends.front, ends.back, new_ids[row])),
    )
}

// A row that was left out would move. So one that stays is at a shared end, or makes a pile more.
proof fn no_row_is_left_out(
  old_ids: [u64],
  new_ids: [u64],
  plan: Plan,
  ends: SharedEnds,
  row: Int,
) {
  require is_chosen(old_ids, new_ids, plan, ends, row), not plan.is_moving(row)

  spec middle = plan.sources[ends.front..new_ids.size - ends.back]
  spec index = row - ends.front
  claim choice.candidates(new_ids, plan.sources, ends.front, ends.back, new_ids[row]) == middle
  claim if plan.is_staying(row) and 0 <= index < middle.size {
    piles.pile_count(middle.with_item_at(index, absent), middle.size)
      < piles.pile_count(middle, middle.size)
  }

  if 0 <= index < middle.size {
    others = middle.with_item_at(index, absent)
    piles.choice_is_best(others)
    piles.no_more_are_in_order(middle, piles.choice(others))
  }
}

// Other steps that touch such a row leave fewer rows alone than stay.
proof fn moving_costs_a_step(
  old_ids: [u64],
  new_ids: [u64],
  plan: Plan,
  ends: SharedEnds,
  row: Int,
  others: [Step],
) {
  require is_chosen(old_ids, new_ids, plan, ends, row), plan.is_staying(row)
  require leads_to(old_ids, others, new_ids), is_moved(others, new_ids[row])
  claim replay.steps(old_ids, new_ids, plan).size < others.size

  end = new_ids.size - ends.back
  middle = plan.sources[ends.front..end]
  theirs = fewest.left_alone(old_ids, new_ids, plan, others)
  between = theirs.stays[ends.front..end]
  no_row_is_left_out(old_ids, new_ids, plan, ends, row)
  piles.choice_is_best(middle)
  if ends.front <= row < end {
    piles.no_more_are_in_order(middle.with_item_at(row - ends.front, absent), between)
  } else {
    piles.no_more_are_in_order(middle, between)
  }

  ends_stay_at_most(theirs.stays, ends.front, end, row, new_ids.size)
  model.ends_are_counted(plan.sources, plan.kept, ends.front, piles.choice(middle), new_ids.size)
  fewest.staying_rows_save_steps(old_ids, new_ids, plan, theirs)
}

proof fn ends_stay_at_most(stays: [Bool], front: Int, end: Int, row: Int, done: Int) {
  require 0 <= front <= end <= stays.size, 0 <= done <= stays.size
  require stays.get(row) == false

  spec between = min(max(done, front), end) - front
  claim staying_before(stays, done) + Int(row < done and not (front <= row < end))
    <= done - between + staying_before(stays[front..end], between)

  decreases done

  if done > 0 { ends_stay_at_most(stays, front, end, row, done - 1) }
}
