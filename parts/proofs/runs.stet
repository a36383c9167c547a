// How runs stand for the sources of their rows, which are called `all`.
part of runs

pub spec fn run_limit(rows: Int) -> Int { 12 + rows / 1024 + rows / 16 }

// The rows from `start` to `end` have consecutive sources, from this one on.
pub spec fn is_run(all: [u32], start: Int, end: Int, source: Int) -> Bool {
  0 <= start <= end <= all.size
    and source + end - start <= absent
    and every row in start..end { all[row] == source + row - start }
}

spec fn is_run_or_loose(starts: [u32], sources: [u32], run: Int, all: [u32]) -> Bool {
  require 0 <= run < sources.size and run + 1 < starts.size

  if sources[run] == absent {
    starts[run + 1] == starts[run] + 1 and all.get(starts[run]) == absent
  } else {
    starts[run] < starts[run + 1] and is_run(all, starts[run], starts[run + 1], sources[run])
  }
}

pub spec fn are_runs(starts: [u32], sources: [u32], count: Int, all: [u32]) -> Bool {
  0 <= count <= sources.size
    and count < starts.size
    and starts[count] <= all.size
    and (every run in 0..count { is_run_or_loose(starts, sources, run, all) })
    and every run in 0..count + 1 {
      every earlier in 0..run { starts[earlier] < starts[run] }
    }
}

// The runs that have several rows are in the same order in both lists.
pub spec fn long_runs_rise(starts: [u32], sources: [u32], count: Int) -> Bool {
  count <= sources.size and count < starts.size and every run in 0..count {
    every earlier in 0..run {
      if starts[earlier + 1] - starts[earlier] > 1 and starts[run + 1] - starts[run] > 1 {
        sources[earlier] + starts[earlier + 1] - starts[earlier] <= sources[run]
      }
    }
  }
}

// The sources so far are right, rise, and are less than `limit`.
spec fn are_followed(old_ids: [u64], new_ids: [u64], all: [u32], limit: Int) -> Bool {
  all.size <= new_ids.size and limit <= old_ids.size and every row in 0..all.size {
    if all[row] != absent {
      all[row] < limit
        and old_ids[all[row]] == new_ids[row]
        and every earlier in 0..row { all[earlier] == absent or all[earlier] < all[row] }
    }
  }
}

pub spec fn with_run(all: [u32], source: Int, length: Int) -> [u32] {
  opaque

  require 0 <= source, 0 <= length, source + length <= absent + 1
  claim result.size == all.size + length
  claim every row in 0..result.size {
    if row < all.size { result[row] == all[row] } else { result[row] == source + row - all.size }
  }

  decreases length

  if length == 0 {
    all
  } else {
    with_run(all, source, length - 1) + [u32(source + length - 1)]
  }
}

// Whether these are the rows of the loose runs before `done`, in order.
spec fn lists_loose(starts: [u32], sources: [u32], done: Int, all: [u32], loose: [u32]) -> Bool {
  0 <= done <= sources.size
    and done < starts.size
    and starts[done] <= all.size
    and loose.size == absent_before(sources, done)
    and rises(loose)
    and (every index in 0..loose.size {
      loose[index] < starts[done] and all[loose[index]] == absent
    })
    and (every row in Int(starts[0])..Int(starts[done]) {
      all[row] != absent or any index in 0..loose.size { loose[index] == row }
    })
    and every run in 0..done {
      sources[run] != absent or loose.get(absent_before(sources, run)) == starts[run]
    }
}

spec fn rises(rows: [u32]) -> Bool {
  every index in 0..rows.size {
    every earlier in 0..index { rows[earlier] < rows[index] }
  }
}

proof fn run_is_listed(
  starts: [u32],
  sources: [u32],
  run: Int,
  all: [u32],
  loose: [u32],
  next: [u32],
) {
  require lists_loose(starts, sources, run, all, loose), run < sources.size, run + 1 < starts.size
  require is_run_or_loose(starts, sources, run, all)
  require next == if sources[run] == absent { loose + [starts[run]] } else { loose }
  claim lists_loose(starts, sources, run + 1, all, next)
}

// Gives the first `done` loose rows the sources that were found for them.
spec fn placed(all: [u32], loose: [u32], found: [u32], done: Int) -> [u32] {
  opaque

  require 0 <= done <= loose.size, found.size == loose.size, rises(loose)
  require every index in 0..loose.size { all.get(loose[index]) == absent }
  claim result.size == all.size
  claim every index in 0..done { result[loose[index]] == found[index] }
  claim every row in 0..all.size { all[row] == absent or result[row] == all[row] }
  decreases done

  if done == 0 { return all }
  placed(all, loose, found, done - 1).with_item_at(loose[done - 1], found[done - 1])
}

proof fn loose_runs_are_filled(
  starts: [u32],
  sources: [u32],
  next: [u32],
  count: Int,
  all: [u32],
  loose: [u32],
  found: [u32],
) {
  require are_runs(starts, sources, count, all), long_runs_rise(starts, sources, count)
  require lists_loose(starts, sources, count, all, loose), found.size == loose.size
  require next.size == sources.size
  require every run in 0..count { next[run] == matching.filled(sources, found, run) }
  claim are_runs(starts, next, count, placed(all, loose, found, loose.size))
  claim long_runs_rise(starts, next, count)
}

proof fn followed_runs_rise(
  old_ids: [u64],
  new_ids: [u64],
  starts: [u32],
  sources: [u32],
  count: Int,
  all: [u32],
) {
  require are_runs(starts, sources, count, all), are_followed(old_ids, new_ids, all, old_ids.size)
  claim long_runs_rise(starts, sources, count)
}

// Where a run starts, counting from the first one's start.
pub spec fn Runs.offset(self, run: Int) -> Int {
  opaque

  Int(@starts.get(run) else 0) - Int(@starts.get(0) else 0)
}

pub spec fn Runs.rows_in(self, run: Int) -> Int { @offset(run + 1) - @offset(run) }

// Whether these are the sources of the runs' rows.
pub spec fn Runs.stand_for(self, middle: [u32]) -> Bool {
  @starts.size == @sources.size + 1
    and @offset(@sources.size) == middle.size
    and (every run in 0..@starts.size {
      0 <= @offset(run) <= middle.size and @offset(run) == @starts[run] - @starts[0]
    })
    and (every run in 0..@starts.size {
      every earlier in 0..run { @offset(earlier) < @offset(run) }
    })
    and every run in 0..@sources.size {
      if @sources[run] == absent {
        @rows_in(run) == 1 and middle[@offset(run)] == absent
      } else {
        is_run(middle, @offset(run), @offset(run + 1), @sources[run])
      }
    }
}

pub spec fn Runs.long_ones_rise(self) -> Bool { long_runs_rise(@starts, @sources, @sources.size) }

// How many rows the first `done` runs have, leaving out runs of one row.
pub spec fn Runs.long_rows(self, done: Int) -> Int {
  claim 0 <= result

  if done <= 0 {
    0
  } else {
    @long_rows(done - 1) + if @rows_in(done - 1) > 1 { @rows_in(done - 1) } else { 0 }
  }
}

// Whether these are the runs of a list with these sources, after the rows at its shared front.
pub spec fn Runs.are_of(self, all: [u32]) -> Bool {
  @starts.size == @sources.size + 1
    and are_runs(@starts, @sources, @sources.size, all)
    and @long_ones_rise()
    and is_run(all, 0, @starts[0], 0)
}

// How many rows a summary lists for the first `done` runs.
spec fn Runs.listed(self, marks: [u32], done: Int) -> Int {
  require done <= min(marks.size, @sources.size), done < @starts.size

  if done <= 0 { return 0 }

  earlier = @listed(marks, done - 1)
  if @sources[done - 1] == absent { return earlier }
  if marks[done - 1] == patience.staying_mark {
    earlier + 1
  } else {
    earlier + max(Int(@starts[done]) - @starts[done - 1], 0)
  }
}

proof fn more_are_listed(found: Runs, marks: [u32], done: Int, later: Int) {
  require 0 <= done <= later <= min(marks.size, found.sources.size), later < found.starts.size
  claim found.listed(marks, done) <= found.listed(marks, later)
  decreases later

  if done < later { more_are_listed(found, marks, done, later - 1) }
}

// As many rows stay as the long runs have, so this leaves two listed rows for each run.
proof fn few_are_listed(found: Runs, middle: [u32], marks: [u32], stays: [Bool], done: Int) {
  require found.stand_for(middle), marks.size == found.sources.size, 0 <= done <= marks.size
  require patience.are_chosen(found, marks, stays, 0)
  claim found.listed(marks, done) + piles.staying_before(stays, found.offset(done))
    <= 2 * done + found.long_rows(done)
  decreases done

  if done > 0 {
    few_are_listed(found, middle, marks, stays, done - 1)
    run_stays_whole(
      stays,
      found.offset(done - 1),
      found.offset(done),
      marks[done - 1] == patience.staying_mark,
    )
  }
}

proof fn run_stays_whole(stays: [Bool], start: Int, end: Int, is_staying: Bool) {
  require 0 <= start <= end, every row in start..end { stays.get(row) == is_staying }
  claim piles.staying_before(stays, end)
    == piles.staying_before(stays, start) + if is_staying { end - start } else { 0 }
  decreases end

  if start < end { run_stays_whole(stays, start, end - 1, is_staying) }
}

// The first `count` rows and sources are enough to work out the moves before the row `done`.
pub spec fn is_summary(
  whole: Plan,
  front: Int,
  done: Int,
  rows: [u32],
  sources: [u32],
  count: Int,
) -> Bool {
  0 <= count <= rows.size
    and sources.size == rows.size
    and whole.is_listing(rows[..count], front, done)
    and whole.anchor(done) == whole.anchor_after(rows[..count], front, count)
    and every index in 0..count { sources[index] == whole.source(rows[index]) }
}

// Whether a set has just the sources of those among them that stay.
pub spec fn has_staying(whole: Plan, rows: [u32], count: Int, staying: [u32]) -> Bool {
  count <= rows.size
    and (every index in 0..count {
      not whole.is_staying(rows[index]) or bits.holds(staying, whole.source(rows[index]))
    })
    and every source in 0..32 * staying.size {
      if bits.holds(staying, source) {
        any index in 0..count {
          whole.is_staying(rows[index]) and whole.source(rows[index]) == source
        }
      }
    }
}
