// Ties each of the three ways of planning to a plan of the whole list, and so to the rules.
import ../bits
import ../matching { SharedEnds, is_matching, last_present }
import ../meaning { Step, keep_rules }
import ../moves
import ../radix { absent }
import ../runs { is_run }
import ../step_log { FullStep, shortened }
import ./choice { plan_between }
import ./fewest
import ./order
import ./piles
import ./plan as model { Plan, row_after }
import ./replay { is_plan }

// The steps that two lists get, if they're accepted.
pub spec fn steps_between(old_ids: [u64], new_ids: [u64], dragged: u64?) -> [FullStep] {
  opaque

  replay.full_steps(old_ids, new_ids, plan_between(old_ids, new_ids, dragged))
}

// What the planner promises of its log.
pub spec fn are_planned(old_ids: [u64], steps: [FullStep], new_ids: [u64], dragged: u64?) -> Bool {
  opaque

  claim if result {
    steps == steps_between(old_ids, new_ids, dragged)
      and keep_rules(old_ids, shortened(steps), new_ids)
  }

  is_plan(old_ids, new_ids, plan_between(old_ids, new_ids, dragged))
    and steps == steps_between(old_ids, new_ids, dragged)
    and keep_rules(old_ids, shortened(steps), new_ids)
}

pub proof fn same_plan_has_same_steps(
  old_ids: [u64],
  steps: [FullStep],
  new_ids: [u64],
  dragged: u64?,
  other: u64?,
) {
  require plan_between(old_ids, new_ids, dragged) == plan_between(old_ids, new_ids, other)
  claim steps_between(old_ids, new_ids, dragged) == steps_between(old_ids, new_ids, other)
  claim are_planned(old_ids, steps, new_ids, dragged) == are_planned(old_ids, steps, new_ids, other)
}

proof fn plan_keeps_rules(old_ids: [u64], new_ids: [u64], plan: Plan, rivals: [Int]) {
  require is_plan(old_ids, new_ids, plan), fewest.are_rivals(plan, rivals)
  claim keep_rules(old_ids, replay.steps(old_ids, new_ids, plan), new_ids)

  replay.steps_lead_to_new(old_ids, new_ids, plan)
  order.steps_are_orderly(old_ids, new_ids, plan)
  fewest.steps_are_fewest(old_ids, new_ids, plan, rivals)
}

// The shared ends.

pub spec fn have_ends(sources: [u32], old_rows: Int, ends: SharedEnds) -> Bool {
  is_run(sources, 0, ends.front, 0)
    and is_run(sources, sources.size - ends.back, sources.size, old_rows - ends.back)
    and every row in ends.front..sources.size - ends.back {
      sources[row] == absent or ends.front <= sources[row] < old_rows - ends.back
    }
}

pub proof fn ends_are_matched(
  old_ids: [u64],
  new_ids: [u64],
  sources: [u32],
  kept: [u32],
  ends: SharedEnds,
) {
  require is_matching(old_ids, new_ids, sources, kept), ends.are_in(old_ids, new_ids)
  claim have_ends(sources, old_ids.size, ends)
}

// Choosing the best rows between the ends, and leaving the ends alone, is best for the whole list.
pub proof fn middle_decides(
  old_ids: [u64],
  new_ids: [u64],
  sources: [u32],
  kept: [u32],
  ends: SharedEnds,
  stays: [Bool],
) {
  require is_matching(old_ids, new_ids, sources, kept), ends.are_in(old_ids, new_ids)

  spec middle = sources[ends.front..sources.size - ends.back]

  require piles.is_best(middle, stays)

  spec whole = model.whole_plan(sources, kept, ends.front, stays)
  claim is_plan(old_ids, new_ids, whole),
    are_planned(old_ids, replay.full_steps(old_ids, new_ids, whole), new_ids, none)

  rivals =
    range_list(0, sources.size).map(row => ends.front + rival(middle, stays, row - ends.front))
  ends_stay_too(sources, kept, old_ids.size, ends, stays, rivals)
  plan_keeps_rules(old_ids, new_ids, whole, rivals)
  choice.plan_is_chosen(old_ids, new_ids, sources, kept, ends, none)
}

// With a dragged row left out, as many rows stay, so the steps are as few.
pub proof fn candidates_decide(
  old_ids: [u64],
  new_ids: [u64],
  sources: [u32],
  kept: [u32],
  ends: SharedEnds,
  dragged: u64?,
  stays: [Bool],
) {
  require is_matching(old_ids, new_ids, sources, kept), ends.are_in(old_ids, new_ids)

  spec middle = sources[ends.front..sources.size - ends.back]
  spec candidates = choice.candidates(new_ids, sources, ends.front, ends.back, dragged)

  require stays == piles.choice(candidates)

  spec whole = model.whole_plan(sources, kept, ends.front, stays)
  claim piles.are_in_order(middle, stays), is_plan(old_ids, new_ids, whole)
  claim are_planned(old_ids, replay.full_steps(old_ids, new_ids, whole), new_ids, dragged)

  usual = model.whole_plan(sources, kept, ends.front, piles.choice(middle))
  piles.choice_is_best(middle)
  piles.choice_is_best(candidates)
  middle_decides(old_ids, new_ids, sources, kept, ends, piles.choice(middle))
  ends_stay_in_order(old_ids, new_ids, sources, kept, ends, stays)
  model.ends_are_counted(sources, kept, ends.front, stays, sources.size)
  model.ends_are_counted(sources, kept, ends.front, piles.choice(middle), sources.size)
  fewest.staying_rows_save_steps(old_ids, new_ids, whole, usual)
  replay.steps_lead_to_new(old_ids, new_ids, whole)
  order.steps_are_orderly(old_ids, new_ids, whole)
  prove keep_rules(old_ids, replay.steps(old_ids, new_ids, whole), new_ids)
  choice.plan_is_chosen(old_ids, new_ids, sources, kept, ends, dragged)
}

pub proof fn ends_stay_in_order(
  old_ids: [u64],
  new_ids: [u64],
  sources: [u32],
  kept: [u32],
  ends: SharedEnds,
  stays: [Bool],
) {
  require is_matching(old_ids, new_ids, sources, kept), ends.are_in(old_ids, new_ids)
  require piles.are_in_order(sources[ends.front..sources.size - ends.back], stays)
  claim is_plan(old_ids, new_ids, model.whole_plan(sources, kept, ends.front, stays))

  ends_are_matched(old_ids, new_ids, sources, kept, ends)
}

spec fn rival(middle: [u32], stays: [Bool], row: Int) -> Int {
  opaque

  require piles.is_best(middle, stays)

  spec has_source = (middle.get(row) else absent) != absent
  claim if has_source {
    stays.get(result) == true and piles.pile_of(middle, result) == piles.pile_of(middle, row)
  }

  claim result == row or has_source and not stays[row]

  if (middle.get(row) else absent) == absent or stays[row] {
    row
  } else {
    piles.rival_of(middle, stays, row)
  }
}

proof fn ends_stay_too(
  sources: [u32],
  kept: [u32],
  old_rows: Int,
  ends: SharedEnds,
  stays: [Bool],
  rivals: [Int],
) {
  require have_ends(sources, old_rows, ends), ends.front + ends.back <= min(old_rows, sources.size)

  spec middle = sources[ends.front..sources.size - ends.back]

  require piles.is_best(middle, stays), rivals.size == sources.size
  require every row in 0..rivals.size {
    rivals[row] == ends.front + rival(middle, stays, row - ends.front)
  }

  spec whole = model.whole_plan(sources, kept, ends.front, stays)
  claim piles.are_in_order(sources, whole.stays), fewest.are_rivals(whole, rivals)

  prove every row in 0..rivals.size {
    every earlier in 0..row {
      if sources[earlier] < sources[row] < absent { rivals[earlier] != rivals[row] }
    }
  } by {
    if ends.front <= earlier and row < sources.size - ends.back {
      piles.piles_rise(middle, earlier - ends.front, row - ends.front)
    }
  }
}

// A summary gives the same moves as the whole plan.

pub proof fn summary_is_sound(whole: Plan, rows: [u32], front: Int) {
  require whole.is_sound(),
    whole.is_listing(rows, front, whole.sources.size),
    is_run(whole.sources, 0, front, 0)
  claim whole.summary(rows, front).is_sound()

  prove every row in 0..front { bits.holds(whole.kept, row) } by { prove whole.sources[row] == row }

  prove every row in front..whole.sources.size { whole.sources[row] >= front } by {
    prove whole.sources[whole.sources[row]] == whole.sources[row]
  }
}

proof fn summary_agrees(whole: Plan, rows: [u32], front: Int, index: Int, limit: Int) {
  require whole.is_listing(rows, front, whole.sources.size), 0 <= index <= rows.size

  spec plan = whole.summary(rows, front)
  spec done = row_after(rows, index)
  claim plan.moved(index) == whole.moved(done), plan.gone(index, limit) == whole.gone(done, limit)
  claim plan.arrived(index, limit) == whole.arrived(done, limit)
  claim plan.anchor(index) == whole.anchor_after(rows, front, index)

  decreases index

  if index > 0 {
    summary_agrees(whole, rows, front, index - 1, limit)
    model.nothing_changes(whole, row_after(rows, index - 1), rows[index - 1], limit)
  }
}

// A listed row that doesn't stay has only inserted rows between it and the one listed before.
proof fn same_row_ahead(rows: moves.Rows, whole: Plan, listed: [u32], index: Int) {
  require rows.are_listed(whole, listed), 0 <= index < listed.size
  require not whole.is_staying(listed[index])
  claim rows.row_ahead(index) == last_present(whole.sources, listed[index])
  decreases index

  row = Int(listed[index])
  start = if index == 0 { rows.front } else { row_after(listed, index) }
  model.anchor_divides(whole, row)
  model.anchor_divides(whole, start)
  prove every other in start..row { whole.sources[other] == absent }

  if index > 0 and whole.source(listed[index - 1]) == absent {
    same_row_ahead(rows, whole, listed, index - 1)
  }
}

pub proof fn summary_has_same_moves(rows: moves.Rows, whole: Plan, listed: [u32], done: Int) {
  spec plan = whole.summary(listed, rows.front)

  require rows.are_listed(whole, listed), 0 <= done <= listed.size

  claim rows.moves(plan, done) == replay.moves(rows.new_ids, whole, row_after(listed, done))

  decreases done

  if done == 0 { return }

  index = done - 1
  summary_has_same_moves(rows, whole, listed, index)
  replay.no_moves(rows.new_ids, whole, row_after(listed, index), listed[index])
  if plan.is_moving(index) {
    same_row_ahead(rows, whole, listed, index)
    summary_agrees(whole, listed, rows.front, index, plan.source(index))
    model.nothing_changes(whole, row_after(listed, index), listed[index], plan.source(index))
    summary_agrees(whole, listed, rows.front, done, plan.anchor(done))
  }
}

pub proof fn all_stay(plan: Plan, staying: [u32]) {
  require plan.is_sound(), piles.is_staying(plan.sources, plan.stays, staying)
  require bits.rank(staying, 32 * staying.size) == plan.sources.size
  claim plan.none_move(0, plan.sources.size)

  size = plan.sources.size
  model.staying_are_counted(plan, staying, size, 32 * staying.size)
  replay.rows_add_up(plan, size)
  prove every row in 0..size { not plan.is_moving(row) } by { model.progress(plan, row, size) }
}

// A reversal.

spec fn full_set(rows: Int) -> [u32] {
  opaque

  require 0 <= rows
  claim result.size == bits.words_for(rows)
  claim every row in 0..32 * result.size { bits.holds(result, row) == (row < rows) }

  set = range_list(0, bits.words_for(rows)).map(word => low_bits(min(max(rows - 32 * word, 0), 32)))
  prove every row in 0..32 * set.size { bits.holds(set, row) == (row < rows) } by {
    unfold bits.holds(set, row)
  }

  set
}

spec fn low_bits(count: Int) -> u32 {
  opaque

  require 0 <= count <= 32
  claim every bit in 0..32 { has_bit32(result, bit) == (bit < count) }

  if count == 32 { u32.max_value() } else { ~(u32.max_value() <<% count) }
}

spec fn mirrored_row(size: Int, ends: SharedEnds, row: Int) -> Int {
  if ends.front <= row < size - ends.back { ends.front + size - ends.back - 1 - row } else { row }
}

// Whether a plan reverses the rows between the ends, of which only the last stays.
pub spec fn is_reversal(plan: Plan, ends: SharedEnds) -> Bool {
  size = plan.sources.size
  plan.front == 0 and ends.front + ends.back <= size and every row in 0..size {
    plan.sources[row] == mirrored_row(size, ends, row)
      and bits.holds(plan.kept, row)
      and plan.is_staying(row) != (ends.front <= row < size - ends.back - 1)
  }
}

pub spec fn reversal(old_ids: [u64], new_ids: [u64], ends: SharedEnds) -> Plan {
  opaque

  require old_ids.size <= absent,
    meaning.all_different(old_ids),
    is_reversed(old_ids, new_ids, ends)
  claim is_plan(old_ids, new_ids, result), is_reversal(result, ends)
  claim are_planned(old_ids, replay.moves(new_ids, result, new_ids.size), new_ids, none)

  size = new_ids.size
  sources = range_list(0, size).map(row => u32(mirrored_row(size, ends, row)))
  middle = sources[ends.front..size - ends.back]
  plan = model.whole_plan(sources, full_set(size), ends.front, piles.choice(middle))

  proof {
    prove every row in 0..size { new_ids[row] == old_ids[sources[row]] }
    prove every row in 0..size { matching.is_taken(sources, size, row) } by {
      prove sources[mirrored_row(size, ends, row)] == row
    }

    piles.last_is_chosen(middle)
    middle_decides(old_ids, new_ids, sources, plan.kept, ends, piles.choice(middle))
    replay.no_removals(old_ids, plan.kept, 0, size)
    replay.no_insertions(new_ids, sources, 0, size)
    prove replay.full_steps(old_ids, new_ids, plan) == replay.moves(new_ids, plan, size)
  }

  plan
}

pub spec fn is_reversed(old_ids: [u64], new_ids: [u64], ends: SharedEnds) -> Bool {
  size = new_ids.size
  old_ids.size == size
    and ends.are_in(old_ids, new_ids)
    and every row in 0..size { new_ids[row] == old_ids[mirrored_row(size, ends, row)] }
}

proof fn reversal_progresses(plan: Plan, ends: SharedEnds, done: Int, limit: Int) {
  spec moved = max(done - ends.front, 0)

  require is_reversal(plan, ends),
    plan.sources.size <= absent,
    0 <= done < plan.sources.size - ends.back
  require ends.front <= limit < plan.sources.size - ends.back - moved

  claim plan.moved(done) == moved, plan.anchor(done) == min(done, ends.front)
  claim plan.gone(done, limit) == 0, plan.arrived(done, limit) == moved

  decreases done

  if done > 0 { reversal_progresses(plan, ends, done - 1, limit) }
}

pub proof fn reversal_moves_last(plan: Plan, ends: SharedEnds, row: Int) {
  spec last = plan.sources.size - ends.back - 1

  require is_reversal(plan, ends), plan.sources.size <= absent, ends.front <= row < last

  claim plan.is_moving(row), plan.origin(row) == last, plan.target(row) == row

  reversal_progresses(plan, ends, row, plan.source(row))
  reversal_progresses(plan, ends, row + 1, ends.front)
}
