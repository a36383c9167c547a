// The steps of a plan, and the proof that they turn the old list into the new one.
import ../bits
import ../matching { absent_before, last_present }
import ../meaning { Step, inserted, leads_to, without }
import ../radix { absent }
import ../step_log { FullStep, short_step, shortened }
import ./piles { staying_before }
import ./plan as model { Plan }

// Whether a plan has every row of the new list, with its source in the old one.
pub spec fn is_plan(old_ids: [u64], new_ids: [u64], plan: Plan) -> Bool {
  plan.is_sound()
    and plan.front == 0
    and matching.is_matching(old_ids, new_ids, plan.sources, plan.kept)
}

pub spec fn steps(old_ids: [u64], new_ids: [u64], plan: Plan) -> [Step] {
  shortened(full_steps(old_ids, new_ids, plan))
}

pub spec fn full_steps(old_ids: [u64], new_ids: [u64], plan: Plan) -> [FullStep] {
  removals(old_ids, plan.kept, 0)
    + moves(new_ids, plan, new_ids.size)
    + insertions(new_ids, plan.sources, new_ids.size)
}

// A step's positions have to be sizes, and the proofs below show that they are.
spec fn as_size(number: Int) -> Size {
  if 0 <= number <= 1 << 56 { number } else { 0 }
}

// The removals of the rows from this one on.
pub spec fn removals(old_ids: [u64], kept: [u32], row: Int) -> [FullStep] {
  claim result.size <= max(old_ids.size - row, 0)
  decreases max(old_ids.size - row, 0)

  id = old_ids.get(row) else return []
  earlier = removals(old_ids, kept, row + 1)
  if bits.holds(kept, row) { earlier } else { earlier + [:remove(id, as_size(row))] }
}

// The moves of the first `done` rows.
pub spec fn moves(new_ids: [u64], plan: Plan, done: Int) -> [FullStep] {
  claim result.size <= max(done, 0)
  decreases max(done, 0)

  row = done - 1
  if not (0 <= row < new_ids.size) { return [] }
  if not plan.is_moving(row) { return moves(new_ids, plan, row) }
  moves(new_ids, plan, row) + [move(new_ids, plan, row, row, last_present(plan.sources, row))]
}

// The move of the row that a plan has at this index.
pub spec fn move(new_ids: [u64], plan: Plan, index: Int, row: Int, row_ahead: Int) -> FullStep {
  :move(
    new_ids.get(row) else 0,
    plan.source(index),
    as_size(row),
    as_size(plan.origin(index)),
    as_size(plan.target(index)),
    new_ids.get(row_ahead),
  )
}

pub spec fn insertions(new_ids: [u64], sources: [u32], done: Int) -> [FullStep] {
  claim result.size <= max(done, 0)
  decreases max(done, 0)

  row = done - 1
  id = new_ids.get(row) else return []
  earlier = insertions(new_ids, sources, row)
  if sources.get(row) != absent { return earlier }
  earlier + [:insert(id, as_size(row), new_ids.get(row - 1))]
}

// The code skips the rows that have no step.

pub proof fn no_removals(old_ids: [u64], kept: [u32], start: Int, end: Int) {
  require 0 <= start <= end <= old_ids.size, every row in start..end { bits.holds(kept, row) }
  claim removals(old_ids, kept, start) == removals(old_ids, kept, end)
  decreases end - start

  if start < end { no_removals(old_ids, kept, start + 1, end) }
}

pub proof fn no_moves(new_ids: [u64], plan: Plan, start: Int, end: Int) {
  require plan.none_move(start, end), end <= new_ids.size
  claim moves(new_ids, plan, end) == moves(new_ids, plan, start)
  decreases end

  if start < end { no_moves(new_ids, plan, start, end - 1) }
}

pub proof fn no_insertions(new_ids: [u64], sources: [u32], start: Int, end: Int) {
  require matching.are_present(sources, start, end), end <= new_ids.size
  claim insertions(new_ids, sources, end) == insertions(new_ids, sources, start)
  decreases end

  if start < end { no_insertions(new_ids, sources, start, end - 1) }
}

pub proof fn steps_lead_to_new(old_ids: [u64], new_ids: [u64], plan: Plan) {
  require is_plan(old_ids, new_ids, plan)
  claim replays(old_ids, full_steps(old_ids, new_ids, plan), new_ids)
  claim leads_to(old_ids, steps(old_ids, new_ids, plan), new_ids)

  kept_ids = after_removals(old_ids, plan.kept, 0)
  moved_ids = after_moves(old_ids, new_ids, plan, kept_ids, new_ids.size)
  moves_end_in_order(old_ids, new_ids, plan, moved_ids)
  prove after_insertions(new_ids, plan.sources, moved_ids, new_ids.size) == new_ids

  first = removals(old_ids, plan.kept, 0)
  second = moves(new_ids, plan, new_ids.size)
  steps_join(old_ids, first, kept_ids, second, moved_ids)

  // The insertions take it the rest of the way.
  steps_join(
    old_ids,
    first + second,
    moved_ids,
    insertions(new_ids, plan.sources, new_ids.size),
    new_ids,
  )

  short_steps_lead(old_ids, full_steps(old_ids, new_ids, plan), new_ids)
}

// The list after a step that can be applied to it.
pub spec fn applied(ids: [u64], step: Step) -> [u64] {
  match step {
    :remove(_, at) => if at < ids.size { without(ids, at) } else { ids }
    :insert(id, at) => if at <= ids.size { inserted(ids, at, id) } else { ids }
    :move(id, at, to) => if max(at, to) < ids.size {
      inserted(without(ids, at), to, id)
    } else {
      ids
    }
  }
}

pub spec fn can_apply(ids: [u64], step: Step) -> Bool {
  match step {
    :remove(id, at) => ids.get(at) == id
    :insert(_, at) => at <= ids.size
    :move(id, at, to) => ids.get(at) == id and to < ids.size
  }
}

// Whether a step can be applied, and leaves its row just behind the one that it says.
pub spec fn can_replay(ids: [u64], step: FullStep) -> Bool {
  next = applied(ids, short_step(step))
  can_apply(ids, short_step(step)) and match step {
    :remove(..) => true
    :move(_, _, _, _, at, after) | :insert(_, at, after) => next.get(at - 1) == after
  }
}

// Whether each step can be replayed in turn, and they turn `ids` into `goal`.
pub spec fn replays(ids: [u64], pending: [FullStep], goal: [u64]) -> Bool {
  step = pending.first() else return ids == goal
  can_replay(ids, step) and replays(applied(ids, short_step(step)), pending[1..], goal)
}

proof fn short_steps_lead(ids: [u64], pending: [FullStep], goal: [u64]) {
  require replays(ids, pending, goal)
  claim leads_to(ids, shortened(pending), goal)
  decreases pending.size

  if pending.size > 0 {
    short_steps_lead(applied(ids, short_step(pending[0])), pending[1..], goal)
  }
}

proof fn steps_join(
  ids: [u64],
  first: [FullStep],
  between: [u64],
  second: [FullStep],
  goal: [u64],
) {
  require replays(ids, first, between), replays(between, second, goal)
  claim replays(ids, first + second, goal)
  decreases first.size

  if first.size > 0 {
    steps_join(applied(ids, short_step(first[0])), first[1..], between, second, goal)
  }
}

proof fn one_more_step(start: [u64], done: [FullStep], ids: [u64], step: FullStep) {
  require replays(start, done, ids), can_replay(ids, step)
  claim replays(start, done + [step], applied(ids, short_step(step)))
}

spec fn after_removals(old_ids: [u64], kept: [u32], row: Int) -> [u64] {
  opaque

  require 0 <= row <= old_ids.size <= absent

  spec ahead = bits.rank(kept, row)
  claim replays(old_ids, removals(old_ids, kept, row), result)
  claim row <= result.size == row + bits.rank(kept, old_ids.size) - ahead
  claim every earlier in 0..row { result[earlier] == old_ids[earlier] }
  claim every later in row..old_ids.size {
    between = bits.rank(kept, later) - ahead
    if bits.holds(kept, later) { between >= 0 and result.get(row + between) == old_ids[later] }
  }

  decreases old_ids.size - row

  if row == old_ids.size { return old_ids }

  ids = after_removals(old_ids, kept, row + 1)
  if bits.holds(kept, row) { return ids }

  proof one_more_step(old_ids, removals(old_ids, kept, row + 1), ids, :remove(old_ids[row], row))
  without(ids, row)
}

// Where a row is that has moved.
spec fn moved_position(plan: Plan, done: Int, row: Int) -> Int {
  plan.ahead(done, plan.anchor(row)) + plan.moved(row)
}

// Whether each row is where the plan has it, once the first `done` are in their places.
spec fn is_laid_out(old_ids: [u64], new_ids: [u64], plan: Plan, ids: [u64], done: Int) -> Bool {
  ids.size == bits.rank(plan.kept, old_ids.size)
    and done <= new_ids.size
    and (every source in 0..old_ids.size {
      if plan.is_unmoved(done, source) { ids.get(plan.position(done, source)) == old_ids[source] }
    })
    and every row in 0..done {
      if plan.is_moving(row) { ids.get(moved_position(plan, done, row)) == new_ids[row] }
    }
}

spec fn after_moves(old_ids: [u64], new_ids: [u64], plan: Plan, start: [u64], done: Int) -> [u64] {
  opaque

  require is_plan(old_ids, new_ids, plan), is_laid_out(old_ids, new_ids, plan, start, 0)
  require 0 <= done <= new_ids.size
  claim replays(start, moves(new_ids, plan, done), result)
  claim is_laid_out(old_ids, new_ids, plan, result, done)
  decreases done

  if done == 0 { return start }

  row = done - 1
  ids = after_moves(old_ids, new_ids, plan, start, row)
  if not plan.is_moving(row) { return ids }

  step = move(new_ids, plan, row, row, last_present(plan.sources, row))
  next = applied(ids, short_step(step))
  proof move_keeps_layout(old_ids, new_ids, plan, ids, row, short_step(step))
  proof move_lands_behind(old_ids, new_ids, plan, next, row)
  proof one_more_step(start, moves(new_ids, plan, row), ids, step)
  next
}

proof fn inserted_are_skipped(plan: Plan, start: Int, end: Int) {
  require plan.is_sound(), 0 <= start <= end, every row in start..end { plan.source(row) == absent }
  claim plan.anchor(end) == plan.anchor(start), plan.moved(end) == plan.moved(start)
  decreases end

  if start < end { inserted_are_skipped(plan, start, end - 1) }
}

// A row that has just moved is behind the last one before it that isn't inserted.
proof fn move_lands_behind(old_ids: [u64], new_ids: [u64], plan: Plan, ids: [u64], row: Int) {
  require is_plan(old_ids, new_ids, plan), plan.is_moving(row)
  require is_laid_out(old_ids, new_ids, plan, ids, row + 1)
  claim 0 <= plan.target(row) <= 2 * absent
  claim ids.get(plan.target(row) - 1) == new_ids.get(last_present(plan.sources, row))

  earlier = last_present(plan.sources, row)
  inserted_are_skipped(plan, earlier + 1, row)
  if plan.is_staying(earlier) {
    source = Int(plan.source(earlier))
    model.arrivals_end(plan, row + 1, earlier, source)
    model.one_more_ahead(plan, row + 1, source)
  }
}

// Where a move leaves the row that was at another position.
spec fn shifted(plan: Plan, row: Int, position: Int) -> Int {
  position - Int(position > plan.origin(row)) + Int(position >= plan.landing(row))
}

proof fn move_keeps_layout(
  old_ids: [u64],
  new_ids: [u64],
  plan: Plan,
  ids: [u64],
  row: Int,
  step: Step,
) {
  require is_plan(old_ids, new_ids, plan),
    is_laid_out(old_ids, new_ids, plan, ids, row),
    plan.is_moving(row)
  require step == :move(new_ids[row], as_size(plan.origin(row)), as_size(plan.target(row)))
  claim can_apply(ids, step), is_laid_out(old_ids, new_ids, plan, applied(ids, step), row + 1)

  next = applied(ids, step)
  model.landing_follows_move(plan, row)
  landing_is_inside(old_ids, new_ids, plan, row + 1)
  prove plan.is_unmoved(row, plan.source(row)), can_apply(ids, step)

  prove every source in 0..old_ids.size {
    if plan.is_unmoved(row + 1, source) {
      next.get(plan.position(row + 1, source)) == old_ids[source]
    }
  } by {
    unmoved_row_shifts(plan, row, source)
  }

  prove every earlier in 0..row {
    if plan.is_moving(earlier) {
      next.get(moved_position(plan, row + 1, earlier)) == new_ids[earlier]
    }
  } by {
    moved_row_shifts(plan, row, earlier)
  }
}

proof fn arrived_grows(plan: Plan, done: Int, low: Int, high: Int) {
  claim if low <= high { plan.arrived(done, low) <= plan.arrived(done, high) }
  decreases max(done, 0)

  if done > 0 { arrived_grows(plan, done - 1, low, high) }
}

proof fn unmoved_row_shifts(plan: Plan, row: Int, source: Int) {
  require plan.is_sound(), plan.is_moving(row), plan.is_unmoved(row + 1, source)
  claim plan.is_unmoved(row, source), plan.position(row, source) != plan.origin(row)
  claim plan.position(row + 1, source) == shifted(plan, row, plan.position(row, source))

  (low, high) = (min(source, Int(plan.source(row))), max(source, Int(plan.source(row))))
  model.ahead_grows(plan, row, low, high)
  arrived_grows(plan, row, low, high)
  model.ahead_grows(plan, row, source, plan.anchor(row))
  model.ahead_grows(plan, row, plan.anchor(row), source)
  model.all_have_arrived(plan, row, source)
}

proof fn arrives_ahead(plan: Plan, row: Int, done: Int, limit: Int) {
  require plan.is_sound(), plan.is_moving(row), row < done
  claim (plan.anchor(row) <= limit) == (plan.moved(row) < plan.arrived(done, limit))
  decreases done

  model.all_have_arrived(plan, row, limit)
  if row + 1 < done { arrives_ahead(plan, row, done - 1, limit) }
}

proof fn moved_row_shifts(plan: Plan, row: Int, earlier: Int) {
  require plan.is_sound(), plan.is_moving(row), plan.is_moving(earlier), earlier < row
  claim moved_position(plan, row, earlier) != plan.origin(row)
  claim moved_position(plan, row + 1, earlier)
    == shifted(plan, row, moved_position(plan, row, earlier))

  source = Int(plan.source(row))
  arrives_ahead(plan, earlier, row, source)
  model.progress(plan, earlier, row)
  model.anchor_divides(plan, earlier)
  model.ahead_grows(plan, row, plan.anchor(earlier), plan.anchor(row))
  model.ahead_grows(plan, row, plan.anchor(earlier), source)
  model.ahead_grows(plan, row, source, plan.anchor(earlier))
}

proof fn landing_is_inside(old_ids: [u64], new_ids: [u64], plan: Plan, done: Int) {
  require is_plan(old_ids, new_ids, plan), 0 <= done
  claim plan.gone(done, old_ids.size) == plan.moved(done), 0 <= plan.anchor(done) <= old_ids.size
  claim plan.landing(done) <= bits.rank(plan.kept, old_ids.size)
  decreases done

  if done > 0 { landing_is_inside(old_ids, new_ids, plan, done - 1) }
  model.ahead_grows(plan, done, plan.anchor(done), old_ids.size)
}

proof fn all_have_left(plan: Plan, done: Int, low: Int, high: Int) {
  require plan.is_sound(),
    0 <= low <= high,
    every source in low..high { not plan.is_unmoved(done, source) }
  claim plan.ahead(done, high) == plan.ahead(done, low)
  decreases high

  if low < high {
    all_have_left(plan, done, low, high - 1)
    model.one_more_ahead(plan, done, high - 1)
  }
}

// In the end, the unmoved rows are those that stay.
proof fn only_staying_are_left(plan: Plan, split: Int, limit: Int) {
  spec size = plan.sources.size

  require plan.is_sound(),
    matching.is_kept(plan.sources, size, plan.kept),
    0 <= limit,
    plan.splits(split, limit)

  claim plan.ahead(size, limit) == staying_before(plan.stays, split)

  decreases split

  if split == 0 {
    all_have_left(plan, size, 0, limit)
    return
  }

  if plan.stays[split - 1] {
    source = Int(plan.sources[split - 1])
    only_staying_are_left(plan, split - 1, source)
    model.one_more_ahead(plan, size, source)
    all_have_left(plan, size, source + 1, limit)
  } else {
    only_staying_are_left(plan, split - 1, limit)
  }
}

pub proof fn rows_add_up(plan: Plan, done: Int) {
  require plan.is_sound(), 0 <= done <= plan.sources.size
  claim staying_before(plan.stays, done) + plan.moved(done) + absent_before(plan.sources, done)
    == done
  decreases done

  if done > 0 { rows_add_up(plan, done - 1) }
}

// Whether a list is the new one, without the rows from `done` on that have no source.
spec fn lacks_insertions(new_ids: [u64], sources: [u32], ids: [u64], done: Int) -> Bool {
  made = absent_before(sources, done)
  sources.size == new_ids.size
    and 0 <= done <= new_ids.size
    and ids.size == new_ids.size - absent_before(sources, sources.size) + made
    and (every row in 0..done { ids.get(row) == new_ids[row] })
    and every row in done..new_ids.size {
      sources[row] == absent or ids.get(row - absent_before(sources, row) + made) == new_ids[row]
    }
}

proof fn moves_end_in_order(old_ids: [u64], new_ids: [u64], plan: Plan, ids: [u64]) {
  spec size = new_ids.size

  require is_plan(old_ids, new_ids, plan), is_laid_out(old_ids, new_ids, plan, ids, size)

  claim lacks_insertions(new_ids, plan.sources, ids, 0)

  landing_is_inside(old_ids, new_ids, plan, size)
  only_staying_are_left(plan, size, old_ids.size)
  rows_add_up(plan, size)
  prove every row in 0..size {
    if plan.sources[row] != absent {
      ids.get(row - absent_before(plan.sources, row)) == new_ids[row]
    }
  } by {
    if plan.stays[row] {
      only_staying_are_left(plan, row, plan.sources[row])
      model.arrivals_end(plan, size, row, plan.sources[row])
    } else {
      model.anchor_divides(plan, row)
      only_staying_are_left(plan, row, plan.anchor(row))
    }
  }
}

proof fn few_are_absent(sources: [u32], start: Int, end: Int) {
  require start <= end
  claim absent_before(sources, end) - absent_before(sources, start) <= end - start
  decreases end - start

  if start < end { few_are_absent(sources, start, end - 1) }
}

spec fn after_insertions(new_ids: [u64], sources: [u32], start: [u64], done: Int) -> [u64] {
  opaque

  require lacks_insertions(new_ids, sources, start, 0), 0 <= done <= new_ids.size <= absent
  claim replays(start, insertions(new_ids, sources, done), result)
  claim lacks_insertions(new_ids, sources, result, done)
  decreases done

  if done == 0 { return start }

  row = done - 1
  ids = after_insertions(new_ids, sources, start, row)
  if sources[row] != absent { return ids }

  prove every later in row..sources.size + 1 {
    absent_before(sources, later) - absent_before(sources, row) <= later - row
  } by {
    few_are_absent(sources, row, later)
  }

  proof one_more_step(
    start,
    insertions(new_ids, sources, row),
    ids,
    :insert(new_ids[row], row, new_ids.get(row - 1)),
  )
  inserted(ids, row, new_ids[row])
}
