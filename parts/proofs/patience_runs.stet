// Why a run of consecutive sources can be dealt and chosen as a whole.
part of patience

spec fn is_run(sources: [u32], start: Int, end: Int) -> Bool {
  0 <= start < end <= sources.size and runs.is_run(sources, start, end, sources[start])
}

spec fn are_run_marks(found: Runs, sources: [u32], marks: [u32], done: Int) -> Bool {
  done <= min(marks.size, found.sources.size) and every run in 0..done {
    marks[run]
      == if found.sources[run] == absent {
        0
      } else {
        pile_of(sources, found.offset(run)) + found.rows_in(run)
      }
  }
}

// From this run on, a run has the staying mark just when its rows stay.
pub spec fn are_chosen(found: Runs, marks: [u32], stays: [Bool], first: Int) -> Bool {
  0 <= first and every run in first..marks.size {
    every row in found.offset(run)..found.offset(run + 1) {
      stays.get(row) == (marks[run] == staying_mark)
    }
  }
}

proof fn run_takes_next_piles(sources: [u32], start: Int, end: Int) {
  require is_run(sources, start, end)
  claim pile_of(sources, end - 1) == pile_of(sources, start) + end - 1 - start
  decreases end

  if start + 1 < end {
    pile = pile_of(sources, end - 2)
    run_takes_next_piles(sources, start, end - 1)
    model.piles_rise(sources, end - 2, end - 1)
    model.tops_rise(sources, end - 1, pile, pile + 1)
    model.row_is_dealt(sources, end - 1, pile + 1)
  }
}

proof fn run_is_dealt(sources: [u32], start: Int, end: Int, pile: Int) {
  require is_run(sources, start, end)

  spec offset = pile - pile_of(sources, start)
  claim model.top(sources, end, pile)
    == if 0 <= offset < end - start {
      sources[start] + offset
    } else {
      model.top(sources, start, pile)
    }

  decreases end

  run_takes_next_piles(sources, start, end)
  model.row_is_dealt(sources, end - 1, pile)
  if start + 1 < end { run_is_dealt(sources, start, end - 1, pile) }
}

proof fn run_adds_piles(sources: [u32], start: Int, end: Int) {
  require is_run(sources, start, end)
  claim pile_count(sources, end)
    == max(pile_count(sources, start), pile_of(sources, start) + end - start)
  claim pile_of(sources, start) <= pile_count(sources, start)
  decreases end

  run_takes_next_piles(sources, start, end)
  model.piles_grow(sources, end - 1)
  if start + 1 < end { run_adds_piles(sources, start, end - 1) }
}

proof fn absent_is_dealt(sources: [u32], row: Int, tops: [u32]) {
  require sources.get(row) == absent, are_tops(sources, row, tops)
  claim are_tops(sources, row + 1, tops), pile_count(sources, row + 1) == pile_count(sources, row)

  model.piles_grow(sources, row)
}

proof fn run_tops_are_set(sources: [u32], start: Int, end: Int, tops: [u32], next: [u32]) {
  require is_run(sources, start, end),
    are_tops(sources, start, tops),
    tops.size == pile_count(sources, start)

  spec first = pile_of(sources, start)

  require next.size == max(tops.size, first + end - start), first <= tops.size
  require every pile in 0..next.size {
    next[pile]
      == if first <= pile < first + end - start {
        sources[start] + pile - first
      } else {
        Int(tops[pile])
      }
  }

  claim are_tops(sources, end, next), next.size == pile_count(sources, end)

  run_adds_piles(sources, start, end)
  prove every pile in 0..next.size { next[pile] == model.top(sources, end, pile) } by {
    run_is_dealt(sources, start, end, pile)
  }
}

// The next row to choose isn't in the middle of a run, since the pile after its own doesn't have
// the next source on top.
spec fn is_traced_by_runs(sources: [u32], stays: [Bool], row: Int, pile: Int) -> Bool {
  next_top = model.top(sources, row, pile)
  is_traced(sources, stays, row, pile)
    and (next_top == absent or next_top > model.top(sources, row, pile - 1) + 1)
    and every earlier in 0..row { not stays[earlier] }
}

spec fn with_chosen(stays: [Bool], start: Int, end: Int) -> [Bool] {
  require 0 <= start <= end <= stays.size
  claim result.size == stays.size
  claim every row in 0..stays.size { result[row] == (stays[row] or start <= row < end) }
  decreases end

  if start == end {
    stays
  } else {
    with_chosen(stays.with_item_at(end - 1, true), start, end - 1)
  }
}

proof fn run_is_chosen(sources: [u32], stays: [Bool], start: Int, end: Int, pile: Int) {
  require is_run(sources, start, end), sources_differ(sources, sources.size)
  require is_traced(sources, stays, end, pile), pile == pile_of(sources, start) + end - start
  require every earlier in 0..end { not stays[earlier] }
  claim is_traced_by_runs(sources, with_chosen(stays, start, end), start, pile_of(sources, start))
  decreases end

  run_takes_next_piles(sources, start, end)
  model.top_is_chosen(sources, stays, end, pile)
  model.source_is_new(sources, start, pile_of(sources, start))
  if start + 1 < end {
    run_is_chosen(sources, stays.with_item_at(end - 1, true), start, end - 1, pile - 1)
  }
}

proof fn run_is_passed(sources: [u32], stays: [Bool], start: Int, end: Int, pile: Int) {
  require 0 <= start < end, is_traced_by_runs(sources, stays, end, pile)
  require sources_differ(sources, sources.size)

  spec mark = pile_of(sources, start) + end - start

  require if sources[start] == absent {
    end == start + 1
  } else {
    is_run(sources, start, end) and pile != mark
  }

  claim is_traced_by_runs(sources, stays, start, pile)
  claim sources[start] == absent or mark <= pile_count(sources, end)

  if sources[start] == absent {} else {
    run_is_dealt(sources, start, end, pile)
    run_adds_piles(sources, start, end)
  }
}

// The runs that have several rows are in order, so each of those rows has a pile of its own.
proof fn long_runs_fill_piles(found: Runs, sources: [u32], done: Int, limit: Int) {
  require found.stand_for(sources),
    found.long_ones_rise(),
    0 <= done <= found.sources.size,
    0 <= limit
  require every run in 0..done {
    found.rows_in(run) == 1 or found.sources[run] + found.rows_in(run) <= limit
  }

  claim model.top(sources, found.offset(done), found.long_rows(done) - 1) < limit
  decreases done

  if done == 0 { return }

  (start, end) = (found.offset(done - 1), found.offset(done))
  if end - start == 1 {
    long_runs_fill_piles(found, sources, done - 1, limit)
  } else {
    last_pile = pile_of(sources, start) + end - start - 1
    long_runs_fill_piles(found, sources, done - 1, found.sources[done - 1])
    model.row_is_dealt(sources, start, found.long_rows(done - 1) - 1)
    run_is_dealt(sources, start, end, last_pile)
    model.tops_rise(sources, end, found.long_rows(done) - 1, last_pile)
  }
}

pub proof fn long_runs_could_stay(found: Runs, sources: [u32]) {
  require found.stand_for(sources), found.long_ones_rise()
  claim found.long_rows(found.sources.size) <= pile_count(sources, sources.size)

  long_runs_fill_piles(found, sources, found.sources.size, absent)
  model.top_is_below(sources, sources.size, absent, found.long_rows(found.sources.size) - 1)
}
