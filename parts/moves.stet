// Works out where each row that moves is, before and after its move.
//
// The moves go through the new list, and put each row that doesn't stay just after the one before
// it. The staying rows divide the list into gaps, and a row that arrives in a gap is ahead of all
// those that are still waiting to leave it. So a row's position is the number of unmoved rows that
// are ahead of it, plus the moves so far that have arrived in its gap or an earlier one.
part proofs/moves

import masks
import cpu/simd
import cpu/simd512

import ./bits
import ./counting { Group, Tree, lanes }
import ./proofs/piles { staying_before }
import ./proofs/plan as model { Plan }
import ./radix { absent }

// A batch has as many rows as a mask has bits.
const batch_size = 64

// Returns how many words of scratch space are enough, if the old list has no more rows than this.
pub fn scratch_size(rows: Size) -> Size {
  proved require rows <= absent
  claim never panics
  claim result == scratch_words(rows)

  Tree(bits.size(rows)).size() + bits.size(rows) + rows + 1
}

// The sources of the rows that stay, and how many of those come before each word of the set.
data Gaps { staying: [u32], before_word: [u32] }

// What's been looked up for a batch of rows. Those that are inserted are in neither mask.
type Batch {
  moving: u64 = 0,
  staying: u64 = 0,
  unmoved_ahead: [u32; batch_size] = [0; batch_size],
  gap: [u32; batch_size] = [0; batch_size],
}

// Calls `visit` with the index of each source that moves, and its positions before and after.
// `unmoved` starts as the set of old rows that weren't removed, and the first `front` of them stay.
// `next` is the index after the latest call's, for `visit`'s invariants to name.
pub simd fn each<E>(
  sources: [u32],
  front: Size,
  staying: [u32],
  edit unmoved: [u32],
  edit scratch: [u32],
  plan: ProofOnly<Plan>,
  edit next: ProofOnly<Int>,
  visit: fn(Size, Size, Size) fails E,
) fails E {
  proved require plan.is_sound(), plan.sources == sources, plan.front == front, plan.kept == unmoved
  proved require piles.is_staying(sources, plan.stays, staying), staying.size == unmoved.size
  proved require counting.is_countable(unmoved), next == 0
  proved require scratch.size > counting.tree_words(unmoved.size, 0) + unmoved.size + sources.size
  claim if succeeds { plan.none_move(next, sources.size) }

  tree = Tree(unmoved.size)
  scratch.edit_split(tree.size(), (nodes, rest) => {
    // `arrivals` has the number of moves into each gap that has been passed, and those before it.
    rest.edit_split(staying.size, (per_word, arrivals) => {
      tree.fill(edit nodes, unmoved, edit per_word)
      count_before_words(staying, edit per_word)
      gaps = Gaps { staying, before_word: per_word }
      each_by_batches(
        sources,
        front,
        gaps,
        tree,
        edit nodes,
        edit unmoved,
        edit arrivals,
        plan,
        edit next,
        visit,
      )
    })
  })
}

inline fn each_by_batches<E>(
  sources: [u32],
  front: Size,
  gaps: Gaps,
  tree: Tree,
  edit nodes: [u32],
  edit unmoved: [u32],
  edit arrivals: [u32],
  plan: ProofOnly<Plan>,
  edit next: ProofOnly<Int>,
  visit: fn(Size, Size, Size) fails E,
) fails E {
  proved require plan.is_sound(), plan.sources == sources, plan.front == front, gaps.are_for(plan)
  proved require tree.counts(nodes, unmoved),
    plan.kept == unmoved,
    arrivals.size > sources.size,
    next == 0
  claim if succeeds { plan.none_move(next, sources.size) }

  // A lane's landing is the position after the staying row just ahead of it. Those never get
  // smaller, so one that's left from an earlier batch does no harm.
  var batch = Batch {}, landings = [0; batch_size + 1], landing = Int(front), passed = 0, moved = 0
  for number in 0..sources.size.ceil_div(batch_size) {
    spec done = batch_size * number

    invariant tree.counts(nodes, unmoved), is_unmoved(plan, done, unmoved)
    invariant are_arrivals(plan, done, arrivals), passed == staying_before(plan.stays, done)
    invariant moved == plan.moved(done), landing == plan.landing(done)
    invariant every lane in 0..batch_size + 1 { landings[lane] <= landing }
    invariant plan.none_move(next, done), next <= sources.size

    first = batch_size * number
    batch.look_up(sources, first, gaps, tree, edit nodes, edit unmoved, plan)
    batch.pass_staying(first, moved, edit passed, edit arrivals, edit landings, plan)
    arrivals[passed] = u32.max_value()
    proof origins_are_known(plan, first, batch, gaps.staying, arrivals)
    batch.each_move(
      first,
      arrivals,
      passed,
      landings,
      edit moved,
      edit landing,
      plan,
      edit next,
      visit,
    )
    prove every lane in 0..batch_size + 1 { landings[lane] <= landing } by {
      model.progress(plan, first + lane, first + batch_size)
    }
  }
}

inline fn Batch.each_move<E>(
  self,
  first: Size,
  arrivals: [u32],
  passed: Int,
  landings: [Int; batch_size + 1],
  edit moved: Int,
  edit landing: Int,
  plan: ProofOnly<Plan>,
  edit next: ProofOnly<Int>,
  visit: fn(Size, Size, Size) fails E,
) fails E {
  spec end = first + batch_size
  proved require plan.is_sound(), @has_masks(plan, first, batch_size)
  proved require @has_origins(plan, first, arrivals, passed),
    are_landings(plan, first, end, landings)
  proved require moved == plan.moved(first), landing == plan.landing(first)
  proved require plan.none_move(next, first), next <= plan.sources.size
  claim if succeeds { moved == plan.moved(end) and landing == plan.landing(end) }
  claim if succeeds { plan.none_move(next, end) and next <= plan.sources.size }

  bits.each_in_block(@moving, lane => {
    invariant plan.none_move(next, first + lane), next <= plan.sources.size
    invariant moved == plan.moved(max(next, first)), landing == plan.landing(max(next, first))

    prove plan.is_moving(first + lane)
    proof landing_catches_up(plan, first, max(next, first), lane, landings)
    proof model.landing_follows_move(plan, first + lane)
    arrived = min(moved, Int(arrivals[min(Int(@gap[lane]), passed)]))
    position = Int(@unmoved_ahead[lane]) + arrived

    // A row that comes from ahead of its landing takes its own place with it.
    landing = max(landing, landings[lane])
    landing += Int(position >= landing)
    prove position == plan.origin(first + lane), landing - 1 == plan.target(first + lane)
    visit_next(first + lane, position, landing - 1, edit next, visit)
    moved += 1
  })

  proof landing_catches_up(plan, first, max(next, first), batch_size, landings)
  landing = max(landing, landings[batch_size])
}

inline fn visit_next<E>(
  index: Size,
  before: Size,
  after: Size,
  edit next: ProofOnly<Int>,
  visit: fn(Size, Size, Size) fails E,
) fails E {
  visit(index, before, after)
  next = proof_only(index + 1)
}

// Notes how many moves come before each row that stays, and the landing that follows it.
inline fn Batch.pass_staying(
  self,
  _first: Size,
  moved: Int,
  edit passed: Int,
  edit arrivals: [u32],
  edit landings: [Int; batch_size + 1],
  plan: ProofOnly<Plan>,
) {
  spec end = _first + batch_size
  proved require plan.is_sound(), @has_masks(plan, _first, batch_size), moved == plan.moved(_first)
  proved require are_arrivals(plan, _first, arrivals), passed == staying_before(plan.stays, _first)
  proved require every lane in 0..batch_size + 1 { landings[lane] <= plan.landing(_first) }
  claim never panics
  claim are_arrivals(plan, end, arrivals), passed == staying_before(plan.stays, end)
  claim are_landings(plan, _first, end, landings)

  prove every lane in 0..batch_size + 1 { landings[lane] <= plan.landing(_first + lane) } by {
    model.progress(plan, _first, _first + lane)
  }

  spec var seen = Int(_first)
  bits.each_in_block(@staying, lane => {
    invariant _first <= seen <= _first + lane,
      every row in seen.._first + lane { not plan.is_staying(row) }
    invariant are_arrivals(plan, seen, arrivals), passed == staying_before(plan.stays, seen)
    invariant are_landings(plan, _first, _first + lane, landings)

    proof none_stay(plan, seen, _first + lane)
    proof staying_row_is_passed(plan, _first, lane, self, landings)
    earlier = (u64(1) << lane) - 1
    arrived = moved + (@moving & earlier).count_ones()
    arrivals[passed] = u32(arrived)
    passed += 1
    next_moving = (@moving & ~earlier).trailing_zeros()
    landings[next_moving] = Int(@unmoved_ahead[lane]) + arrived + 1
    spec seen = _first + lane + 1
  })

  proof none_stay(plan, seen, end)
}

simd fn count_before_words(set: [u32], edit counts: [u32]) {
  proved require counts.size == set.size, counting.is_countable(set)
  claim never panics
  claim every number in 0..set.size { counts[number] == bits.rank(set, 32 * number) }

  var total = u32(0)
  for number, word in set {
    invariant total == bits.rank(set, 32 * number)
    invariant every earlier in 0..number { counts[earlier] == bits.rank(set, 32 * earlier) }

    proof bits.rank_after_word(set, number)
    counts[number] = total
    total += u32(word.count_ones())
  }
}

// Looks up the batch of sources from `first` on, and takes those that move out of the tree.
simd fn Batch.look_up(
  edit self,
  sources: [u32],
  first: Size,
  gaps: Gaps,
  tree: Tree,
  edit nodes: [u32],
  edit unmoved: [u32],
  plan: ProofOnly<Plan>,
) {
  proved require plan.is_sound(), plan.sources == sources, gaps.are_for(plan)
  proved require tree.counts(nodes, unmoved), is_unmoved(plan, first, unmoved), first < sources.size
  claim never panics
  claim tree.counts(nodes, unmoved), is_unmoved(plan, first + batch_size, unmoved)
  claim @has_masks(plan, first, batch_size), @has_gaps(plan, first, batch_size, gaps.staying)

  simd512.enable()
  simd.enable_gathers()
  @moving = 0
  @staying = 0
  for half in 0..batch_size / lanes {
    invariant tree.counts(nodes, unmoved), is_unmoved(plan, first + lanes * half, unmoved)
    invariant @has_masks(plan, first, lanes * half),
      @has_gaps(plan, first, lanes * half, gaps.staying)

    offset = lanes * half
    rest = sources[min(first + offset, sources.size)..]
    given = first_group(rest)
    prove are_given(plan, first + offset, given)
    present = masks.bitmask_x32(lane => given[lane] != absent)
    if present == 0 {
      prove every lane in 0..lanes { given[lane] == absent } by { prove not has_bit(present, lane) }
      proof group_is_inserted(plan, first, offset, given, self, gaps.staying, unmoved)
      continue
    }

    // An inserted row's lane looks up a neighbor's source, and its answers aren't used.
    prove has_bit(present, present.trailing_zeros()) by bits
    neighbor = rest[present.trailing_zeros()]
    var rows = [u32(0); lanes]
    for lane in 0..lanes {
      rows[lane] = if given[lane] == absent { neighbor } else { given[lane] }
    }

    prove counting.is_group(rows, given, unmoved.size)
    (gap, leaving) = gaps.look_up(rows, given)
    prove are_leaving(plan, first + offset, leaving) by {
      leavers_move(plan, first + offset, given, leaving, gaps.staying)
    }

    spec (earlier, members) = (self, unmoved)
    moving = masks.bitmask_x32(lane => leaving[lane] != absent)
    @moving |= u64(moving) << offset
    @staying |= u64(present ^ moving) << offset
    ahead = tree.count_and_remove(edit nodes, edit unmoved, rows, leaving)
    @unmoved_ahead[offset..offset + lanes].copy_from(ahead)
    @gap[offset..offset + lanes].copy_from(gap)

    proof group_has_left(plan, first + offset, leaving, members, unmoved)
    proof masks_are_joined(earlier.moving, moving, 0, offset)
    proof masks_are_joined(earlier.staying, present, moving, offset)
    prove every lane in offset..offset + lanes {
      if plan.source(first + lane) != absent {
        @unmoved_ahead[lane] == plan.ahead(first + lane, plan.source(first + lane))
      }
    } by {
      prove rows[lane - offset] == plan.source(first + lane)
    }
  }
}

// Returns each row's gap, and the `given` sources with `absent` in place of those that stay.
inline fn Gaps.look_up(self, rows: Group, given: Group) -> (Group, Group) {
  proved require @are_counted(), every lane in 0..lanes { rows[lane] < 32 * @staying.size }
  claim never panics
  claim every lane in 0..lanes { result.0[lane] == bits.rank(@staying, rows[lane]) }
  claim every lane in 0..lanes {
    result.1[lane] == if bits.holds(@staying, rows[lane]) { absent } else { given[lane] }
  }

  var words = [u32(0); lanes], before = [u32(0); lanes], gap = [u32(0); lanes]
  for lane in 0..lanes { words[lane] = @staying[rows[lane] / 32] }
  for lane in 0..lanes { before[lane] = @before_word[rows[lane] / 32] }
  for lane in 0..lanes {
    invariant every k in 0..lane { gap[k] == bits.rank(@staying, rows[k]) }

    proof bits.rank_of_row(@staying, rows[lane])
    gap[lane] = before[lane] + bits.count_below(words[lane], rows[lane])
  }

  var leaving = [absent; lanes]
  for lane in 0..lanes {
    invariant every k in 0..lane {
      leaving[k] == if bits.holds(@staying, rows[k]) { absent } else { given[k] }
    }

    proof bit_is_tested(@staying, rows[lane])
    leaving[lane] = if words[lane] & (u32(1) << (rows[lane] % 32)) == 0 {
      given[lane]
    } else {
      absent
    }
  }

  (gap, leaving)
}

// Returns the first sources, with `absent` in any lanes that are left over.
inline fn first_group(sources: [u32]) -> Group {
  claim never panics
  claim every lane in 0..lanes { result[lane] == (sources.get(lane) else absent) }

  var group = [absent; lanes]
  if sources.size >= lanes {
    for lane in 0..lanes { group[lane] = sources[lane] }
  } else {
    var padded = [absent; lanes]
    for lane, source in sources { padded[lane] = source }
    group = padded
  }

  group
}
