// How a batch's masks and counts stand for the positions in plan.stet.
part of moves

pub spec fn scratch_words(rows: Int) -> Int {
  counting.tree_words(bits.words_for(rows), 0) + bits.words_for(rows) + rows + 1
}

pub proof fn scratch_grows(fewer: Int, more: Int) {
  require 0 <= fewer <= more
  claim scratch_words(fewer) - fewer <= scratch_words(more) - more

  counting.tree_grows(bits.words_for(fewer), bits.words_for(more), 0)
}

pub spec fn Rows.row(self, index: Int) -> Int {
  if @listed is some(listed) { Int(listed.get(index) else absent) } else { @front + index }
}

// The nearest row before this index's that isn't inserted, or -1.
pub spec fn Rows.row_ahead(self, index: Int) -> Int {
  earlier = last_present(@sources, index)
  if earlier >= 0 { @row(earlier) } else { @front - 1 }
}

// The moves of the first `done` of these rows.
pub spec fn Rows.moves(self, plan: Plan, done: Int) -> [FullStep] {
  claim result.size <= max(done, 0)
  decreases max(done, 0)

  if done <= 0 { return [] }

  index = done - 1
  if not plan.is_moving(index) { return @moves(plan, index) }
  @moves(plan, index) + [replay.move(@new_ids, plan, index, @row(index), @row_ahead(index))]
}

pub proof fn no_moves(rows: Rows, plan: Plan, start: Int, end: Int) {
  require plan.none_move(start, end)
  claim rows.moves(plan, end) == rows.moves(plan, start)
  decreases end

  if start < end { no_moves(rows, plan, start, end - 1) }
}

spec fn Rows.is_move(self, index: Int, before: Int, after: Int, step: FullStep) -> Bool {
  opaque

  step is :move(id, old_row, new_row, from, to, ahead)
    and @new_ids.get(new_row) == id
    and (@sources.get(index) is some(source) and source == old_row)
    and new_row == @row(index)
    and from == before
    and to == after
    and ahead == @new_ids.get(@row_ahead(index))
}

proof fn move_is_next(
  earlier: [FullStep],
  rows: Rows,
  plan: Plan,
  start: Int,
  index: Int,
  step: FullStep,
) {
  require plan.none_move(start, index), plan.is_moving(index), plan.sources == rows.sources
  require rows.is_move(index, plan.origin(index), plan.target(index), step)
  claim earlier + rows.moves(plan, start) + [step] == earlier + rows.moves(plan, index + 1)

  no_moves(rows, plan, start, index)
}

pub spec fn Rows.have_plan(self, plan: Plan) -> Bool {
  plan.is_sound() and plan.sources == @sources and plan.front == @front and @are_inside()
}

pub spec fn Rows.are_inside(self) -> Bool {
  every index in 0..@sources.size { @row(index) < min(@new_ids.size, Int(absent)) }
}

// Whether these are the listed rows of a plan of the whole new list.
pub spec fn Rows.are_listed(self, whole: Plan, listed: [u32]) -> Bool {
  whole.is_sound()
    and whole.sources.size == @new_ids.size
    and runs.is_run(whole.sources, 0, @front, 0)
    and whole.is_listing(listed, @front, @new_ids.size)
    and whole.summary(listed, @front).sources == @sources
    and every index in 0..listed.size { @row(index) == listed[index] }
}

spec fn Gaps.are_counted(self) -> Bool {
  @before_word.size == @staying.size and every number in 0..@staying.size {
    @before_word[number] == bits.rank(@staying, 32 * number)
  }
}

spec fn Gaps.are_for(self, plan: Plan) -> Bool {
  @are_counted()
    and @staying.size == plan.kept.size
    and piles.is_staying(plan.sources, plan.stays, @staying)
}

spec fn is_unmoved(plan: Plan, done: Int, unmoved: [u32]) -> Bool {
  unmoved.size == plan.kept.size
    and (every limit in 0..1 << 32 { bits.rank(unmoved, limit) == plan.ahead(done, limit) })
    and every row in done..plan.sources.size {
      not plan.is_moving(row) or bits.holds(unmoved, plan.source(row))
    }
}

// The batch's first `done` lanes have their bits and their counts of unmoved rows.
spec fn Batch.has_masks(self, plan: Plan, first: Int, done: Int) -> Bool {
  every row in first..first + batch_size {
    lane = row - first
    has_bit(@moving, lane) == (lane < done and plan.is_moving(row))
      and has_bit(@staying, lane) == (lane < done and plan.is_staying(row))
      and (lane >= done
        or plan.source(row) == absent
        or @unmoved_ahead[lane] == plan.ahead(row, plan.source(row)))
  }
}

spec fn Batch.has_gaps(self, plan: Plan, first: Int, done: Int, staying: [u32]) -> Bool {
  every lane in 0..min(done, batch_size) {
    plan.source(first + lane) == absent
      or @gap[lane] == bits.rank(staying, plan.source(first + lane))
  }
}

spec fn are_given(plan: Plan, start: Int, given: Group) -> Bool {
  every lane in 0..lanes { given[lane] == plan.source(start + lane) }
}

spec fn are_leaving(plan: Plan, start: Int, leaving: Group) -> Bool {
  every lane in 0..lanes {
    leaving[lane] == if plan.is_moving(start + lane) { plan.source(start + lane) } else { absent }
  }
}

proof fn leavers_move(plan: Plan, start: Int, given: Group, leaving: Group, staying: [u32]) {
  require plan.is_sound(),
    piles.is_staying(plan.sources, plan.stays, staying),
    are_given(plan, start, given)
  require every lane in 0..lanes {
    leaving[lane] == if bits.holds(staying, given[lane]) { absent } else { given[lane] }
  }

  claim are_leaving(plan, start, leaving)
}

proof fn leavers_are_gone(plan: Plan, start: Int, leaving: Group, done: Int, limit: Int) {
  require 0 <= start, 0 <= done <= lanes, are_leaving(plan, start, leaving)
  claim plan.gone(start + done, limit)
    == plan.gone(start, limit) + counting.left_below(leaving, done, limit)
  decreases done

  if done > 0 { leavers_are_gone(plan, start, leaving, done - 1, limit) }
}

proof fn group_has_left(plan: Plan, start: Int, leaving: Group, unmoved: [u32], next: [u32]) {
  require plan.is_sound(),
    0 <= start,
    are_leaving(plan, start, leaving),
    is_unmoved(plan, start, unmoved)
  require counting.have_left(unmoved, next, leaving, lanes)
  claim is_unmoved(plan, start + lanes, next)
  claim every lane in 0..lanes {
    source = plan.source(start + lane)
    plan.ahead(start + lane, source)
      == bits.rank(unmoved, source) - counting.left_below(leaving, lane, source)
  } by {
    leavers_are_gone(plan, start, leaving, lane, plan.source(start + lane))
  }
}

proof fn group_is_inserted(
  plan: Plan,
  first: Int,
  offset: Int,
  given: Group,
  batch: Batch,
  staying: [u32],
  unmoved: [u32],
) {
  spec start = first + offset

  require plan.is_sound(),
    0 <= start,
    are_given(plan, start, given),
    is_unmoved(plan, start, unmoved)
  require every lane in 0..lanes { given[lane] == absent }
  require batch.has_masks(plan, first, offset), batch.has_gaps(plan, first, offset, staying)

  claim is_unmoved(plan, start + lanes, unmoved)
  claim batch.has_masks(plan, first, offset + lanes),
    batch.has_gaps(plan, first, offset + lanes, staying)

  prove every row in start..start + lanes { plan.source(row) == absent }

  prove every limit in 0..1 << 32 { plan.gone(start + lanes, limit) == plan.gone(start, limit) }
}

// Each staying row before `done` has the number of moves before it.
spec fn are_arrivals(plan: Plan, done: Int, arrivals: [u32]) -> Bool {
  arrivals.size > plan.stays.size and every row in 0..done {
    if plan.is_staying(row) {
      staying_before(plan.stays, row) < staying_before(plan.stays, done)
        and arrivals[staying_before(plan.stays, row)] == plan.moved(row)
    }
  }
}

// The last row before this one that stays or moves, or -1.
spec fn last_placed(plan: Plan, done: Int) -> Int {
  opaque

  require 0 <= done
  claim -1 <= result < done
    and plan.landing(done) == plan.landing(result + 1)
    and (result == -1 or plan.is_staying(result) or plan.is_moving(result))
    and every row in result + 1..done { not plan.is_staying(row) and not plan.is_moving(row) }
  decreases done

  if done == 0 or plan.is_staying(done - 1) or plan.is_moving(done - 1) { return done - 1 }
  last_placed(plan, done - 1)
}

// No landing is too large, and one that follows a staying row before `done` is exact. The last is
// for the next batch.
spec fn are_landings(plan: Plan, first: Int, done: Int, landings: Landings) -> Bool {
  0 <= first and every lane in 0..batch_size + 1 {
    latest = last_placed(plan, first + lane)
    is_read = lane == batch_size or plan.is_moving(first + lane)
    landings[lane] <= plan.landing(first + lane)
      and if is_read and first <= latest < done and plan.is_staying(latest) {
        landings[lane] == plan.landing(first + lane)
      }
  }
}

proof fn none_stay(plan: Plan, start: Int, end: Int) {
  require 0 <= start <= end, every row in start..end { not plan.is_staying(row) }
  claim staying_before(plan.stays, end) == staying_before(plan.stays, start)
  decreases end

  if start < end { none_stay(plan, start, end - 1) }
}

proof fn moves_are_counted(plan: Plan, first: Int, lane: Int, batch: Batch) {
  require 0 <= first, 0 <= lane <= batch_size, batch.has_masks(plan, first, batch_size)
  claim plan.moved(first + lane) == plan.moved(first) + bits.ones(batch.moving, lane)
  decreases lane

  if lane > 0 { moves_are_counted(plan, first, lane - 1, batch) }
}

proof fn next_bit_is_found(mask: u64, lane: Int) {
  require 0 <= lane < 64

  spec next = (mask & ~((u64(1) << lane) - 1)).trailing_zeros()
  claim lane <= next <= 64, next == 64 or has_bit(mask, next)
  claim every bit in 0..64 {
    if lane <= bit < next { not has_bit(mask, bit) }
  }
}

proof fn staying_row_is_passed(
  plan: Plan,
  first: Int,
  lane: Int,
  batch: Batch,
  landings: Landings,
) {
  spec row = first + lane

  require plan.is_sound(), 0 <= lane < batch_size, batch.has_masks(plan, first, batch_size)
  require has_bit(batch.staying, lane), are_landings(plan, first, row, landings)

  spec earlier = (u64(1) << lane) - 1
  spec next_moving = (batch.moving & ~earlier).trailing_zeros()
  spec landing = batch.unmoved_ahead[lane] + plan.moved(row) + 1
  claim plan.is_staying(row),
    plan.moved(row) == plan.moved(first) + (batch.moving & earlier).count_ones()
  claim lane < next_moving <= batch_size, landing == plan.landing(row + 1)
  claim landing <= plan.landing(first + next_moving), last_placed(plan, first + next_moving) >= row
  claim every other in 0..batch_size + 1 {
    if (other == batch_size or plan.is_moving(first + other))
        and last_placed(plan, first + other) == row {
      other == next_moving
    }
  }

  next_bit_is_found(batch.moving, lane)
  prove next_moving == batch_size or plan.is_moving(first + next_moving)
  bits.earlier_lanes_count(batch.moving, lane)
  moves_are_counted(plan, first, lane, batch)
  model.one_more_ahead(plan, row, plan.source(row))
  model.progress(plan, row + 1, first + next_moving)
}

// `since` is the row after the latest move, or the batch's first.
proof fn landing_catches_up(plan: Plan, first: Int, since: Int, lane: Int, landings: Landings) {
  spec row = first + lane

  require plan.is_sound(), are_landings(plan, first, first + batch_size, landings), first <= since
  require plan.none_move(since, row),
    lane == batch_size or lane < batch_size and plan.is_moving(row)

  claim plan.landing(row) == max(plan.landing(since), landings[lane]),
    plan.moved(row) == plan.moved(since)

  model.nothing_changes(plan, since, row, 0)
  model.progress(plan, since, row)
}

// The moves that have gone ahead of a row are those before the end of its gap, as far as they've
// been made.
spec fn Batch.has_origins(self, plan: Plan, first: Int, arrivals: [u32], passed: Int) -> Bool {
  0 <= passed < arrivals.size and every lane in 0..batch_size {
    row = first + lane
    if plan.is_moving(row) {
      plan.arrived(row, plan.source(row))
        == min(plan.moved(row), Int(arrivals[min(Int(@gap[lane]), passed)]))
    }
  }
}

proof fn origins_are_known(plan: Plan, first: Int, batch: Batch, staying: [u32], arrivals: [u32]) {
  spec end = first + batch_size
  spec passed = staying_before(plan.stays, end)

  require plan.is_sound(), piles.is_staying(plan.sources, plan.stays, staying)
  require 0 <= first, batch.has_gaps(plan, first, batch_size, staying)
  require are_arrivals(plan, end, arrivals), arrivals[passed] == absent

  claim batch.has_origins(plan, first, arrivals, passed)

  prove every row in first..end {
    if plan.is_moving(row) {
      plan.arrived(row, plan.source(row))
        == min(plan.moved(row), Int(arrivals[min(bits.rank(staying, plan.source(row)), passed)]))
    }
  } by {
    split = plan.first_staying(0, plan.source(row))
    model.staying_are_counted(plan, staying, split, plan.source(row))
    model.arrivals_end(plan, row, split, plan.source(row))
    model.progress(plan, min(row, split), max(row, split))
  }
}

// The loop that gives the moves is proved again for each `visit`. To keep that quick, its facts are
// wrapped in these opaque functions, and each step of its proof is a lemma.

spec fn Batch.is_ready(
  self,
  plan: Plan,
  first: Int,
  arrivals: [u32],
  passed: Int,
  landings: Landings,
) -> Bool {
  opaque

  plan.is_sound()
    and @has_masks(plan, first, batch_size)
    and @has_origins(plan, first, arrivals, passed)
    and are_landings(plan, first, first + batch_size, landings)
}

// The rows that aren't inserted are those in either mask.
spec fn Batch.has_present(self, plan: Plan, first: Int) -> Bool {
  opaque

  every lane in 0..batch_size {
    has_bit(@moving | @staying, lane) == (plan.source(first + lane) != absent)
  }
}

proof fn last_lane_is_found(plan: Plan, first: Int, end: Int, batch: Batch) {
  require batch.has_present(plan, first), 0 <= first, 0 <= end <= batch_size

  spec earlier = if end < batch_size { (u64(1) << end) - 1 } else { u64.max_value() }
  spec present = (batch.moving | batch.staying) & earlier
  claim last_present(plan.sources, first + end)
    == if present == 0 {
      last_present(plan.sources, first)
    } else {
      first + present.bit_width() - 1
    }

  prove every row in first..first + batch_size {
    has_bit(present, row - first) == (row < first + end and plan.source(row) != absent)
  }

  if present != 0 { bits.highest_bit(present) }
}

spec fn is_between_batches(
  plan: Plan,
  done: Int,
  next: Int,
  moved: Int,
  landing: Int,
  landings: Landings,
) -> Bool {
  opaque

  claim if result { plan.none_move(next, done) and next <= plan.sources.size }

  plan.none_move(next, done)
    and next <= plan.sources.size
    and moved == plan.moved(done)
    and landing == plan.landing(done)
    and every lane in 0..batch_size + 1 { landings[lane] <= landing }
}

// The rows before `next` have made their moves, and `left` has the batch's others.
spec fn is_underway(
  plan: Plan,
  first: Int,
  next: Int,
  moved: Int,
  landing: Int,
  left: u64,
) -> Bool {
  opaque

  plan.none_move(min(next, first), first)
    and next <= min(plan.sources.size, first + batch_size)
    and moved == plan.moved(max(next, first))
    and landing == plan.landing(max(next, first))
    and every row in first..first + batch_size {
      has_bit(left, row - first) == (next <= row and plan.is_moving(row))
    }
}

proof fn batch_starts(
  plan: Plan,
  first: Int,
  next: Int,
  moved: Int,
  landing: Int,
  landings: Landings,
  batch: Batch,
) {
  require is_between_batches(plan, first, next, moved, landing, landings),
    batch.has_masks(plan, first, batch_size)
  claim is_underway(plan, first, next, moved, landing, batch.moving), moved == plan.moved(first)
  claim every lane in 0..batch_size + 1 { landings[lane] <= plan.landing(first) }
}

proof fn batch_is_ready(
  plan: Plan,
  first: Int,
  batch: Batch,
  staying: [u32],
  arrivals: [u32],
  landings: Landings,
) {
  spec end = first + batch_size
  spec passed = staying_before(plan.stays, end)

  require plan.is_sound(),
    piles.is_staying(plan.sources, plan.stays, staying),
    are_landings(plan, first, end, landings)
  require batch.has_masks(plan, first, batch_size), batch.has_gaps(plan, first, batch_size, staying)
  require are_arrivals(plan, end, arrivals), arrivals.get(passed) == absent

  claim batch.is_ready(plan, first, arrivals, passed, landings), batch.has_present(plan, first)

  origins_are_known(plan, first, batch, staying, arrivals)
}

proof fn batch_ends(
  plan: Plan,
  first: Int,
  next: Int,
  moved: Int,
  landing: Int,
  landings: Landings,
) {
  spec end = first + batch_size

  require plan.is_sound(),
    are_landings(plan, first, end, landings),
    is_underway(plan, first, next, moved, landing, 0)

  claim is_between_batches(plan, end, next, moved, max(landing, landings[batch_size]), landings)

  landing_catches_up(plan, first, max(next, first), batch_size, landings)
  prove every lane in 0..batch_size + 1 { landings[lane] <= plan.landing(end) } by {
    model.progress(plan, first + lane, end)
  }
}
