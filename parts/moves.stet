// Works out where each row that moves is, before and after its move.
//
// The moves go through the new list, and put each row that doesn't stay just after the one before
// it. The staying rows divide the list into gaps, and a row that arrives in a gap is ahead of all
// those that are still waiting to leave it. So a row's position is the number of unmoved rows that
// are ahead of it, plus the moves so far that have arrived in its gap or an earlier one.
part proofs/moves

import masks
import cpu/simd
import cpu/simd512

import ./bits
import ./counting { Group, Tree, lanes }
import ./matching { last_present }
import ./proofs/piles { staying_before }
import ./proofs/plan as model { Plan }
import ./proofs/replay
import ./radix { absent }
import ./runs
import ./step_log { FullStep, StepLog, give }

// A batch has as many rows as a mask has bits.
const batch_size = 64

// Returns how many words of scratch space are enough, if the old list has no more rows than this.
internal fn scratch_size(rows: Size) -> Size {
  proved require rows <= absent
  claim never panics
  claim result == scratch_words(rows)

  Tree(bits.size(rows)).size() + bits.size(rows) + rows + 1
}

// The sources of the rows that stay, and how many of those come before each word of the set.
data Gaps { staying: [u32], before_word: [u32] }

// What's been looked up for a batch of rows. Those that are inserted are in neither mask.
type Batch {
  moving: u64 = 0,
  staying: u64 = 0,
  unmoved_ahead: [u32; batch_size] = [0; batch_size],
  gap: [u32; batch_size] = [0; batch_size],
}

// There's a landing for each lane, and one for the next batch.
type Landings = [Int; batch_size + 1]

// Some rows of the new list, and their sources. They're the `listed` ones, or else those from
// `front` on. Either way, both lists start with the same `front` rows.
pub data Rows { new_ids: [u64], front: Size, listed: [u32]?, sources: [u32] }

inline fn Rows.new_row(self, index: Int) -> Int {
  if @listed is some(listed) { Int(listed[index]) } else { @front + index }
}

// A row lands just behind `earlier`, which is the last index before its own that isn't inserted, or
// -1. This has no loop, so that it costs nothing if the log only wants a short step.
inline fn Rows.move(self, index: Size, earlier: Int, from: Size, to: Size) -> FullStep {
  proved require @are_inside(), index < @sources.size, earlier == last_present(@sources, index)
  claim never panics
  claim @is_move(index, from, to, result)

  row = @new_row(index)
  row_ahead = if earlier >= 0 { @new_row(earlier) } else { @front - 1 }
  :move(@new_ids[row], @sources[index], row, from, to, @new_ids.get(row_ahead))
}

// Gives the move of each of these rows that doesn't stay. `unmoved` starts as the set of old rows
// that weren't removed.
internal simd fn each<L: StepLog, E>(
  rows: Rows,
  staying: [u32],
  edit unmoved: [u32],
  edit scratch: [u32],
  plan: ProofOnly<Plan>,
  edit log: L,
  visit: fn(L.Item) fails E,
) fails E {
  proved require rows.have_plan(plan), plan.kept == unmoved, counting.is_countable(unmoved)
  proved require piles.is_staying(plan.sources, plan.stays, staying), staying.size == unmoved.size
  proved require scratch.size
    > counting.tree_words(unmoved.size, 0) + unmoved.size + rows.sources.size
  proved require log.steps().size < step_log.most_steps
  claim if succeeds {
    log.steps() == (old log).steps() + rows.moves(plan, rows.sources.size)
  }

  // The scratch space has the tree's nodes, then a count for each word of a set, and the rest.
  tree = Tree(unmoved.size)
  counts_at = tree.size()
  rest_at = counts_at + staying.size
  tree.fill(edit scratch[..counts_at], unmoved, edit scratch[counts_at..rest_at])
  count_before_words(staying, edit scratch[counts_at..rest_at])
  each_by_batches(
    rows,
    staying,
    scratch[counts_at..rest_at],
    tree,
    edit scratch[..counts_at],
    edit unmoved,
    edit scratch[rest_at..],
    plan,
    edit log,
    visit,
  )
}

// `arrivals` has the number of moves into each gap that has been passed, and those before it.
inline fn each_by_batches<L: StepLog, E>(
  rows: Rows,
  staying: [u32],
  before_word: [u32],
  tree: Tree,
  edit nodes: [u32],
  edit unmoved: [u32],
  edit arrivals: [u32],
  plan: ProofOnly<Plan>,
  edit log: L,
  visit: fn(L.Item) fails E,
) fails E {
  proved require rows.have_plan(plan), Gaps { staying, before_word }.are_for(plan)
  proved require arrivals.size > rows.sources.size
  proved require tree.counts(nodes, unmoved), plan.kept == unmoved
  proved require log.steps().size < step_log.most_steps
  claim if succeeds {
    log.steps() == (old log).steps() + rows.moves(plan, rows.sources.size)
  }

  (sources, front) = (rows.sources, rows.front)
  gaps = Gaps { staying, before_word }
  spec var next = 0  // This is the index after the latest move's.
  var latest = -1    // This is the last index of an earlier batch that isn't inserted.

  // A lane's landing is the position after the staying row just ahead of it. Those never get
  // smaller, so one that's left from an earlier batch does no harm.
  var batch = Batch {}, landings = [0; batch_size + 1], landing = Int(front), passed = 0, moved = 0
  for number in 0..sources.size.ceil_div(batch_size) {
    spec done = batch_size * number

    invariant tree.counts(nodes, unmoved), is_unmoved(plan, done, unmoved)
    invariant are_arrivals(plan, done, arrivals), passed == staying_before(plan.stays, done)
    invariant is_between_batches(plan, done, next, moved, landing, landings)
    invariant latest == last_present(plan.sources, done)
    invariant log.steps() == (old log).steps() + rows.moves(plan, next)

    first = batch_size * number
    batch.look_up(sources, first, gaps, tree, edit nodes, edit unmoved, plan)
    proof batch_starts(plan, first, next, moved, landing, landings, batch)
    batch.pass_staying(first, moved, edit passed, edit arrivals, edit landings, plan)
    proof batch_is_ready(plan, first, batch, gaps.staying, arrivals, landings)

    var left = batch.moving
    while left != 0 {
      invariant is_underway(plan, first, next, moved, landing, left)
      invariant log.steps() == (old log).steps() + rows.moves(plan, next)
      decreases left

      (index, before, after) = batch.next_move(
        first,
        arrivals,
        passed,
        landings,
        edit left,
        edit moved,
        edit landing,
        plan,
        proof_only(next),
      )
      step = rows.move(index, batch.last_present(first, index - first, latest, plan), before, after)
      proof move_is_next((old log).steps(), rows, plan, next, index, step)
      give(step, edit log, visit)
      spec next = index + 1
    }

    proof batch_ends(plan, first, next, moved, landing, landings)
    landing = max(landing, landings[batch_size])
    latest = batch.last_present(first, batch_size, latest, plan)
  }

  proof no_moves(rows, plan, next, sources.size)
}

// Returns the index of the last lane before `end` that isn't inserted, or `latest` if there's none.
inline fn Batch.last_present(
  self,
  first: Size,
  end: Int,
  latest: Int,
  plan: ProofOnly<Plan>,
) -> Int {
  proved require @has_present(plan, first), 0 <= end <= batch_size
  proved require latest == last_present(plan.sources, first)
  claim never panics
  claim result == last_present(plan.sources, first + end)

  proof last_lane_is_found(plan, first, end, self)
  earlier = if end < batch_size { (u64(1) << end) - 1 } else { u64.max_value() }
  present = (@moving | @staying) & earlier
  if present == 0 { latest } else { first + present.bit_width() - 1 }
}

// Takes the first lane out of `left`, and returns its index and its positions before and after.
inline fn Batch.next_move(
  self,
  first: Size,
  arrivals: [u32],
  passed: Int,
  landings: Landings,
  edit left: u64,
  edit moved: Int,
  edit landing: Int,
  plan: ProofOnly<Plan>,
  next: ProofOnly<Int>,
) -> (Size, Size, Size) {
  proved require @is_ready(plan, first, arrivals, passed, landings)
  proved require left != 0, is_underway(plan, first, next, moved, landing, left)
  claim never panics
  claim plan.none_move(next, result.0), plan.is_moving(result.0)
  claim first <= result.0 < first + batch_size
  claim result.1 == plan.origin(result.0), result.2 == plan.target(result.0)
  claim left < old left, is_underway(plan, first, result.0 + 1, moved, landing, left)

  proof unfold is_underway(plan, first, next, moved, landing, left)
  lane = masks.first_set_bit(left)
  proof landing_catches_up(plan, first, max(next, first), lane, landings)
  proof model.landing_follows_move(plan, first + lane)
  arrived = min(moved, Int(arrivals[min(Int(@gap[lane]), passed)]))
  position = Int(@unmoved_ahead[lane]) + arrived

  // A row that comes from ahead of its landing takes its own place with it.
  landing = max(landing, landings[lane])
  landing += Int(position >= landing)
  moved += 1
  left = masks.clear_first_set_bit(left)
  (first + lane, position, landing - 1)
}

// Notes how many moves come before each row that stays, and the landing that follows it.
inline fn Batch.pass_staying(
  self,
  _first: Size,
  moved: Int,
  edit passed: Int,
  edit arrivals: [u32],
  edit landings: Landings,
  plan: ProofOnly<Plan>,
) {
  spec end = _first + batch_size
  proved require plan.is_sound(), @has_masks(plan, _first, batch_size), moved == plan.moved(_first)
  proved require are_arrivals(plan, _first, arrivals), passed == staying_before(plan.stays, _first)
  proved require every lane in 0..batch_size + 1 { landings[lane] <= plan.landing(_first) }
  claim never panics
  claim are_arrivals(plan, end, arrivals), passed == staying_before(plan.stays, end)
  claim are_landings(plan, _first, end, landings), arrivals.get(passed) == absent

  prove every lane in 0..batch_size + 1 { landings[lane] <= plan.landing(_first + lane) } by {
    model.progress(plan, _first, _first + lane)
  }

  spec var seen = Int(_first)
  bits.each_in_block(@staying, lane => {
    invariant _first <= seen <= _first + lane,
      every row in seen.._first + lane { not plan.is_staying(row) }
    invariant are_arrivals(plan, seen, arrivals), passed == staying_before(plan.stays, seen)
    invariant are_landings(plan, _first, _first + lane, landings)

    proof none_stay(plan, seen, _first + lane)
    proof staying_row_is_passed(plan, _first, lane, self, landings)
    earlier = (u64(1) << lane) - 1
    arrived = moved + (@moving & earlier).count_ones()
    arrivals[passed] = u32(arrived)
    passed += 1
    next_moving = (@moving & ~earlier).trailing_zeros()
    landings[next_moving] = Int(@unmoved_ahead[lane]) + arrived + 1
    spec seen = _first + lane + 1
  })

  proof none_stay(plan, seen, end)
  arrivals[passed] = u32.max_value()
}

simd fn count_before_words(set: [u32], edit counts: [u32]) {
  proved require counts.size == set.size, counting.is_countable(set)
  claim never panics
  claim every number in 0..set.size { counts[number] == bits.rank(set, 32 * number) }

  var total = u32(0)
  for number, word in set {
    invariant total == bits.rank(set, 32 * number)

    proof bits.rank_after_word(set, number)
    counts[number] = total
    total += u32(word.count_ones())
  }
}

// Looks up the batch of sources from `first` on, and takes those that move out of the tree.
simd fn Batch.look_up(
  edit self,
  sources: [u32],
  first: Size,
  gaps: Gaps,
  tree: Tree,
  edit nodes: [u32],
  edit unmoved: [u32],
  plan: ProofOnly<Plan>,
) {
  proved require plan.is_sound(), plan.sources == sources, gaps.are_for(plan)
  proved require tree.counts(nodes, unmoved), is_unmoved(plan, first, unmoved), first < sources.size
  claim never panics
  claim tree.counts(nodes, unmoved), is_unmoved(plan, first + batch_size, unmoved)
  claim @has_masks(plan, first, batch_size), @has_gaps(plan, first, batch_size, gaps.staying)

  simd512.enable()
  simd.enable_gathers()
  @moving = 0
  @staying = 0
  for half in 0..batch_size / lanes {
    invariant tree.counts(nodes, unmoved), is_unmoved(plan, first + lanes * half, unmoved)
    invariant @has_masks(plan, first, lanes * half),
      @has_gaps(plan, first, lanes * half, gaps.staying)

    offset = lanes * half
    rest = sources[min(first + offset, sources.size)..]
    given: Group = matching.first_sources(rest)
    prove are_given(plan, first + offset, given)
    present = masks.bitmask_x32(lane => given[lane] != absent)
    if present == 0 {
      proof group_is_inserted(plan, first, offset, given, self, gaps.staying, unmoved)
      continue
    }

    // An inserted row's lane looks up a neighbor's source, and its answers aren't used.
    prove has_bit(present, present.trailing_zeros()) by bits
    neighbor = rest[present.trailing_zeros()]
    var rows = [u32(0); lanes]
    for lane in 0..lanes {
      rows[lane] = if given[lane] == absent { neighbor } else { given[lane] }
    }

    prove counting.is_group(rows, given, unmoved.size)
    (gap, leaving) = gaps.look_up(rows, given)
    prove are_leaving(plan, first + offset, leaving) by {
      leavers_move(plan, first + offset, given, leaving, gaps.staying)
    }

    spec (earlier, members) = (self, unmoved)
    moving = masks.bitmask_x32(lane => leaving[lane] != absent)
    @moving |= u64(moving) << offset
    @staying |= u64(present ^ moving) << offset
    ahead = tree.count_and_remove(edit nodes, edit unmoved, rows, leaving)
    @unmoved_ahead[offset..offset + lanes].copy_from(ahead)
    @gap[offset..offset + lanes].copy_from(gap)

    proof group_has_left(plan, first + offset, leaving, members, unmoved)
    prove every lane in offset..offset + lanes {
      if plan.source(first + lane) != absent {
        @unmoved_ahead[lane] == plan.ahead(first + lane, plan.source(first + lane))
      }
    } by {
      prove rows[lane - offset] == plan.source(first + lane)
    }
  }
}

// Returns each row's gap, and the `given` sources with `absent` in place of those that stay.
inline fn Gaps.look_up(self, rows: Group, given: Group) -> (Group, Group) {
  proved require @are_counted(), every lane in 0..lanes { rows[lane] < 32 * @staying.size }
  claim never panics
  claim every lane in 0..lanes { result.0[lane] == bits.rank(@staying, rows[lane]) }
  claim every lane in 0..lanes {
    result.1[lane] == if bits.holds(@staying, rows[lane]) { absent } else { given[lane] }
  }

  var words = [u32(0); lanes], before = [u32(0); lanes], gap = [u32(0); lanes]
  for lane in 0..lanes { words[lane] = @staying[rows[lane] / 32] }
  for lane in 0..lanes { before[lane] = @before_word[rows[lane] / 32] }
  for lane in 0..lanes {
    invariant every k in 0..lane { gap[k] == bits.rank(@staying, rows[k]) }

    proof bits.rank_of_row(@staying, rows[lane])
    gap[lane] = before[lane] + bits.count_below(words[lane], rows[lane])
  }

  var leaving = [absent; lanes]
  for lane in 0..lanes {
    invariant every k in 0..lane {
      leaving[k] == if bits.holds(@staying, rows[k]) { absent } else { given[k] }
    }

    leaving[lane] = if words[lane] & (u32(1) << (rows[lane] % 32)) == 0 {
      given[lane]
    } else {
      absent
    }
  }

  (gap, leaving)
}
