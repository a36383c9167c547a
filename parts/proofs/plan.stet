// Where each row is as the moves are made, as mathematics. moves.stet is proved to give these
// positions, and replay.stet proves that they put the rows in order.
import ../bits
import ../matching { sources_differ }
import ../radix { absent }
import ./piles { staying_before }

// Some rows of the new list, with their sources and whether they stay. `kept` has the old rows that
// weren't removed. The first `front` of those stay, and so does any that's not a source here.
pub spec data Plan { sources: List<u32>, stays: List<Bool>, front: Int, kept: List<u32> }

pub spec fn Plan.is_sound(self) -> Bool {
  @sources.size <= absent
    and piles.are_in_order(@sources, @stays)
    and sources_differ(@sources, @sources.size)
    and 0 <= @front == bits.rank(@kept, @front)
    and @front <= absent
    and every row in 0..@sources.size {
      @sources[row] == absent or @front <= @sources[row] and bits.holds(@kept, @sources[row])
    }
}

pub spec fn Plan.source(self, row: Int) -> u32 { @sources.get(row) else absent }
pub spec fn Plan.is_staying(self, row: Int) -> Bool { @stays.get(row) == true }

pub spec fn Plan.is_moving(self, row: Int) -> Bool {
  @source(row) != absent and not @is_staying(row)
}

pub spec fn Plan.none_move(self, start: Int, end: Int) -> Bool {
  0 <= start <= end and every row in start..end { not @is_moving(row) }
}

// Each of the following is about the moment when the first `done` rows are in their places.

pub spec fn Plan.moved(self, done: Int) -> Int {
  claim 0 <= result <= max(min(done, @sources.size), 0)

  if done <= 0 { 0 } else { @moved(done - 1) + Int(@is_moving(done - 1)) }
}

// How many of the rows that have moved came from before the old row `limit`.
pub spec fn Plan.gone(self, done: Int, limit: Int) -> Int {
  claim 0 <= result, limit > 0 or result == 0

  if done <= 0 { return 0 }
  @gone(done - 1, limit) + Int(@is_moving(done - 1) and @source(done - 1) < limit)
}

// How many unmoved rows are ahead of it.
pub spec fn Plan.ahead(self, done: Int, limit: Int) -> Int {
  bits.rank(@kept, limit) - @gone(done, limit)
}

// The old row after the latest one that stayed. The next row to move goes just ahead of it.
pub spec fn Plan.anchor(self, done: Int) -> Int {
  if done <= 0 { return @front }
  if @is_staying(done - 1) { Int(@source(done - 1)) + 1 } else { @anchor(done - 1) }
}

// How many of the rows that have moved went ahead of the old row `limit`.
pub spec fn Plan.arrived(self, done: Int, limit: Int) -> Int {
  claim 0 <= result <= @moved(done)

  if done <= 0 { return 0 }
  @arrived(done - 1, limit) + Int(@is_moving(done - 1) and @anchor(done - 1) <= limit)
}

// Where an old row is, if it hasn't moved.
pub spec fn Plan.position(self, done: Int, source: Int) -> Int {
  @ahead(done, source) + @arrived(done, source)
}

// The position after the last row that's in its place.
pub spec fn Plan.landing(self, done: Int) -> Int { @ahead(done, @anchor(done)) + @moved(done) }

// A move's two positions.
pub spec fn Plan.origin(self, row: Int) -> Int { @position(row, @source(row)) }
pub spec fn Plan.target(self, row: Int) -> Int { @landing(row + 1) - 1 }

pub spec fn Plan.is_unmoved(self, done: Int, source: Int) -> Bool {
  bits.holds(@kept, source)
    and every row in 0..done { not @is_moving(row) or @source(row) != source }
}

pub proof fn one_more_ahead(plan: Plan, done: Int, source: Int) {
  require plan.is_sound(), 0 <= source
  claim plan.ahead(done, source + 1)
    == plan.ahead(done, source) + Int(plan.is_unmoved(done, source))
  decreases max(done, 0)

  if done > 0 { one_more_ahead(plan, done - 1, source) }
}

pub proof fn ahead_grows(plan: Plan, done: Int, low: Int, high: Int) {
  require plan.is_sound(), 0 <= low
  claim if low <= high { plan.ahead(done, low) <= plan.ahead(done, high) }
  claim if low < high and plan.is_unmoved(done, low) {
    plan.ahead(done, low) < plan.ahead(done, high)
  }

  decreases max(high - low, 0)

  if low < high {
    ahead_grows(plan, done, low, high - 1)
    one_more_ahead(plan, done, high - 1)
  }
}

// The anchor is after each row that has stayed, and not after any that will.
pub proof fn anchor_divides(plan: Plan, done: Int) {
  require plan.is_sound()
  claim plan.front <= plan.anchor(done) <= absent
  claim every row in 0..plan.stays.size {
    if plan.stays[row] { (row < done) == (plan.sources[row] < plan.anchor(done)) }
  }

  decreases max(done, 0)

  if done > 0 { anchor_divides(plan, done - 1) }
}

pub proof fn progress(plan: Plan, done: Int, later: Int) {
  require plan.is_sound(), 0 <= done <= later
  claim plan.anchor(done) <= plan.anchor(later), plan.landing(done) <= plan.landing(later)
  claim plan.moved(done) + Int(done < later and plan.is_moving(done)) <= plan.moved(later)
  claim staying_before(plan.stays, done) + Int(done < later and plan.is_staying(done))
    <= staying_before(plan.stays, later)
  decreases later

  if done < later {
    progress(plan, done, later - 1)
    anchor_divides(plan, later - 1)
    ahead_grows(plan, later - 1, plan.anchor(later - 1), plan.anchor(later))
  }
}

pub proof fn nothing_changes(plan: Plan, start: Int, end: Int, limit: Int) {
  require plan.none_move(start, end)
  claim plan.moved(end) == plan.moved(start), plan.gone(end, limit) == plan.gone(start, limit)
  claim plan.arrived(end, limit) == plan.arrived(start, limit)
  decreases end

  if start < end { nothing_changes(plan, start, end - 1, limit) }
}

// The staying rows before `split` come from before the old row `limit`, and the others don't.
pub spec fn Plan.splits(self, split: Int, limit: Int) -> Bool {
  0 <= split <= @stays.size and every row in 0..@stays.size {
    if @stays[row] { (row < split) == (@source(row) < limit) }
  }
}

// The first staying row from `start` on whose source is at least `limit`, or else the end.
pub spec fn Plan.first_staying(self, start: Int, limit: Int) -> Int {
  opaque

  require @is_sound(), 0 <= start <= @stays.size
  require every row in 0..start { not @stays[row] or @sources[row] < limit }
  claim @splits(result, limit), result == @stays.size or @is_staying(result)
  decreases @stays.size - start

  if start == @stays.size or @stays[start] and @sources[start] >= limit { return start }
  @first_staying(start + 1, limit)
}

pub proof fn staying_are_counted(plan: Plan, staying: [u32], split: Int, limit: Int) {
  require plan.is_sound(), piles.is_staying(plan.sources, plan.stays, staying)
  require 0 <= limit, plan.splits(split, limit)
  claim bits.rank(staying, limit) == staying_before(plan.stays, split)
  decreases split

  if split == 0 { return }

  if plan.stays[split - 1] {
    staying_are_counted(plan, staying, split - 1, plan.sources[split - 1])
    bits.rank_over_gap(staying, plan.sources[split - 1] + 1, limit)
  } else {
    staying_are_counted(plan, staying, split - 1, limit)
  }
}

// The moves that go ahead of an old row are those before the next staying row after it.
pub proof fn arrivals_end(plan: Plan, done: Int, split: Int, limit: Int) {
  require plan.is_sound(), plan.splits(split, limit), plan.front <= limit
  require 0 <= done <= plan.stays.size, split == plan.stays.size or plan.is_staying(split)
  claim plan.arrived(done, limit) == plan.moved(min(done, split))
  claim (plan.anchor(done) <= limit) == (done <= split)
  decreases done

  if done > 0 { arrivals_end(plan, done - 1, split, limit) }
}

// A row is ahead of the landing just when it comes from before the anchor.
pub proof fn landing_follows_move(plan: Plan, row: Int) {
  require plan.is_sound(), plan.is_moving(row)
  claim plan.landing(row + 1) == plan.landing(row) + Int(plan.origin(row) >= plan.landing(row))
  claim 0 <= plan.origin(row) <= 2 * absent, 0 <= plan.target(row) <= 2 * absent

  source = Int(plan.source(row))
  anchor_divides(plan, row)
  all_have_arrived(plan, row, source)
  ahead_grows(plan, row, source, plan.anchor(row))
  ahead_grows(plan, row, plan.anchor(row), source)
  ahead_grows(plan, row, 0, source)
}

pub proof fn all_have_arrived(plan: Plan, done: Int, limit: Int) {
  require plan.is_sound(), 0 <= done
  claim if plan.anchor(done) <= limit { plan.arrived(done, limit) == plan.moved(done) }
  decreases done

  if done > 0 { all_have_arrived(plan, done - 1, limit) }
}

// A plan of the whole new list, in which the rows outside `stays` are at the shared ends.
pub spec fn whole_plan(sources: [u32], kept: [u32], front: Int, stays: [Bool]) -> Plan {
  opaque

  claim result.sources == sources,
    result.kept == kept,
    result.front == 0,
    result.stays.size == sources.size
  claim every row in 0..sources.size { result.stays[row] == (stays.get(row - front) else true) }

  all_stays = range_list(0, sources.size).map(row => stays.get(row - front) else true)
  Plan { sources, stays: all_stays, front: 0, kept }
}

pub proof fn ends_are_counted(sources: [u32], kept: [u32], front: Int, stays: [Bool], done: Int) {
  require 0 <= front, front + stays.size <= sources.size, 0 <= done <= sources.size

  spec between = min(max(done - front, 0), stays.size)
  claim staying_before(whole_plan(sources, kept, front, stays).stays, done)
    == done - between + staying_before(stays, between)

  decreases done

  if done > 0 { ends_are_counted(sources, kept, front, stays, done - 1) }
}

// The row after the one that's listed before this index.
pub spec fn row_after(rows: [u32], index: Int) -> Int {
  if rows.get(index - 1) is some(row) { Int(row) + 1 } else { 0 }
}

pub spec fn Plan.anchor_after(self, rows: [u32], front: Int, index: Int) -> Int {
  if index == 0 { front } else { @anchor(row_after(rows, index)) }
}

// These rows before `done` are enough to work out the moves. They have each row that moves, and
// the latest staying row before it, unless that's one of the first `front`.
pub spec fn Plan.is_listing(self, rows: [u32], front: Int, done: Int) -> Bool {
  done <= @sources.size
    and rows.size <= done
    and @none_move(row_after(rows, rows.size), done)
    and (every index in 0..rows.size {
      every earlier in 0..index { rows[earlier] < rows[index] }
    })
    and every index in 0..rows.size {
      front <= rows[index] < done
        and @none_move(row_after(rows, index), rows[index])
        and if not @is_staying(rows[index]) {
          @anchor(rows[index]) == @anchor_after(rows, front, index)
        }
    }
}

// The plan of just those rows.
pub spec fn Plan.summary(self, rows: [u32], front: Int) -> Plan {
  opaque

  claim result.kept == @kept, result.front == front
  claim result.sources.size == rows.size, result.stays.size == rows.size
  claim every index in 0..rows.size {
    result.sources[index] == @source(rows[index])
      and result.stays[index] == @is_staying(rows[index])
  }

  Plan {
    sources: rows.map(row => @source(row)),
    stays: rows.map(row => @is_staying(row)),
    front,
    kept: @kept,
  }
}
