// Finds the runs of a list in which little has changed, and lists the rows that its moves depend
// on.
//
// A run is a stretch of the new list that's also a stretch of the old one. Most are found by
// reading the two lists side by side. The rows between them are loose, and each is a run of its
// own, whose source is found by radix sorting.
part proofs/runs

import ./bits
import ./matching { SharedEnds, absent_before, is_kept }
import ./patience
import ./proofs/piles
import ./proofs/plan as model { Plan }
import ./radix { absent }

// How many old rows are searched, for the row that follows a run.
const short_reach = 8

// With more runs than this, it's quicker to take the list row by row.
pub fn most_runs(rows: Size) -> Size { allowance(rows, rows) }

// A list with too many runs usually shows it early, so each one has to be earned by matched rows.
fn allowance(rows: Size, matched: Size) -> Size { 12 + rows / 1024 + matched / 16 }

// Returns how many words of scratch space are enough, if neither list has more rows than this.
internal fn scratch_size(rows: Size) -> Size {
  proved require rows <= absent
  claim never panics
  claim result == run_limit(rows) + matching.sieving_words(rows)

  most_runs(rows) + matching.sieving_size(rows)
}

// The runs between the shared ends. Run r is the new list's rows from `starts[r]` to
// `starts[r + 1]`, and its first row's source is `sources[r]`, which is `absent` if it's inserted.
pub data Runs { starts: [u32], sources: [u32] }

pub inline fn Runs.length(self, run: Size) -> u32 { @starts[run + 1] - @starts[run] }

// Fills in the runs, and makes `kept` the set of old rows that are in the new list. Returns how
// many runs there are, or none if there are too many or a list may have a duplicate.
// For the proofs, `all` is set to every new row's source.
internal fn find(
  old_ids: [u64],
  new_ids: [u64],
  ends: SharedEnds,
  edit starts: [u32],
  edit sources: [u32],
  edit kept: [u32],
  edit scratch: [u32],
  edit all: ProofOnly<List<u32>>,
) -> Size? {
  spec rows = max(old_ids.size, new_ids.size)
  proved require matching.are_sizes(old_ids, new_ids, kept.size), ends.are_in(old_ids, new_ids)
  proved require starts.size > sources.size >= run_limit(rows)
  proved require scratch.size >= run_limit(rows) + matching.sieving_words(rows)
  claim never panics except ["deep recursion"]
  claim if result is not none { matching.is_matching(old_ids, new_ids, all, kept) }
  claim if result is some(count) {
    count <= run_limit(rows)
      and are_runs(starts, sources, count, all)
      and long_runs_rise(starts, sources, count)
      and starts[0] == ends.front
      and starts[count] == new_ids.size - ends.back
  }

  count = try follow(old_ids, new_ids, ends, edit starts, edit sources, edit all)
  proof followed_runs_rise(old_ids, new_ids, starts, sources, count, all)
  bits.clear(edit kept)
  keep_run(edit kept, 0, ends.front, all, proof_only(0))
  loose_count = keep_or_list(starts, sources, edit scratch[..count], edit kept, all)
  keep_run(
    edit kept,
    old_ids.size - ends.back,
    ends.back,
    all,
    proof_only(new_ids.size - ends.back),
  )

  spec (followed, run_sources, kept_runs, loose) = (all, sources, kept, scratch[..loose_count])
  proof matching.scratch_grows(old_ids.size, rows)
  if not matching.match_loose(
    old_ids,
    new_ids,
    edit scratch[..loose_count],
    edit kept,
    edit scratch[loose_count..],
  ) {
    return none
  }

  found = scratch[..loose_count]
  matching.fill_absent(edit sources[..count], found)
  all = proof_only(placed(followed, loose, found, loose_count))

  proof matching.loose_rows_complete(old_ids, new_ids, followed, all, loose, found, kept_runs, kept)
  proof loose_runs_are_filled(starts, run_sources, sources, count, followed, loose, found)
  count
}

// Adds each run's sources to `kept`, or lists its row if it's loose. Returns how many were loose.
inline fn keep_or_list(
  starts: [u32],
  sources: [u32],
  edit loose: [u32],
  edit kept: [u32],
  all: ProofOnly<List<u32>>,
) -> Size {
  proved require are_runs(starts, sources, loose.size, all), is_kept(all, starts[0], kept)
  proved require every row in 0..all.size { all[row] == absent or all[row] < 32 * kept.size }
  claim never panics
  claim is_kept(all, starts[loose.size], kept)
  claim result <= loose.size and lists_loose(starts, sources, loose.size, all, loose[..result])

  var count = 0
  for run in 0..loose.size {
    invariant is_kept(all, starts[run], kept)
    invariant 0 <= count <= run, lists_loose(starts, sources, run, all, loose[..count])

    spec earlier = loose[..count]
    loose[count] = starts[run]
    count += Int(sources[run] == absent)
    proof run_is_listed(starts, sources, run, all, earlier, loose[..count])
    if sources[run] != absent {
      keep_run(edit kept, sources[run], starts[run + 1] - starts[run], all, proof_only(starts[run]))
    }
  }

  count
}

// Adds the sources of the run that starts at the new row `start`.
inline fn keep_run(
  edit kept: [u32],
  source: Size,
  length: Size,
  all: ProofOnly<List<u32>>,
  start: ProofOnly<Int>,
) {
  proved require is_kept(all, start, kept), is_run(all, start, start + length, source)
  proved require source + length <= 32 * kept.size
  claim never panics
  claim is_kept(all, start + length, kept)

  bits.add_range(edit kept, source, source + length)
  prove every row in source..source + length { matching.is_taken(all, start + length, row) } by {
    prove all[start + row - source] == row
  }
}

// Finds the runs that are in the same order in both lists, and gives the loose rows no source.
simd fn follow(
  old_ids: [u64],
  new_ids: [u64],
  ends: SharedEnds,
  edit starts: [u32],
  edit sources: [u32],
  edit all: ProofOnly<List<u32>>,
) -> Size? {
  spec limit = run_limit(max(old_ids.size, new_ids.size))
  proved require max(old_ids.size, new_ids.size) <= absent, ends.are_in(old_ids, new_ids)
  proved require starts.size > sources.size >= limit
  claim never panics
  claim if result is some(count) {
    count <= limit
      and are_runs(starts, sources, count, all)
      and starts[0] == ends.front
      and starts[count] == new_ids.size - ends.back
  }

  claim if result is not none {
    all.size == new_ids.size
      and are_followed(old_ids, new_ids, all, old_ids.size)
      and is_run(all, 0, ends.front, 0)
      and is_run(all, new_ids.size - ends.back, new_ids.size, old_ids.size - ends.back)
  }

  all = proof_only(with_run([], 0, ends.front))
  rows = max(old_ids.size, new_ids.size)
  olds = old_ids[..old_ids.size - ends.back]
  news = new_ids[..new_ids.size - ends.back]
  var old_row = ends.front, row = ends.front, count = 0, misses = 0
  starts[0] = u32(row)
  while row < news.size {
    invariant ends.front <= row <= news.size, 0 <= old_row <= olds.size, all.size == row
    invariant 0 <= misses <= count <= limit, starts[0] == ends.front, starts[count] == row
    invariant are_followed(old_ids, new_ids, all, old_row)
    decreases news.size - row

    if count >= allowance(rows, row + ends.back) { return none }

    // A string of misses may mean that many rows were removed, so now and then it looks further.
    reach = if u64(misses).is_power_of_two() { 2 * short_reach * misses } else { short_reach }
    if olds[old_row..].first_items(reach).find(news[row]) is some(skipped) {
      source = old_row + skipped
      length = 1 + olds[source + 1..].common_prefix(news[row + 1..]).size
      sources[count] = u32(source)
      all = proof_only(with_run(all, source, length))
      (old_row, row, misses) = (source + length, row + length, 0)
    } else {
      sources[count] = absent
      all = proof_only(with_run(all, absent, 1))
      (row, misses) = (row + 1, misses + 1)
    }

    count += 1
    starts[count] = u32(row)
  }

  all = proof_only(with_run(all, olds.size, ends.back))
  count
}

// Lists the rows that matter for working out the moves: each row that moves, and the last of each
// run that stays. Sets `rows` and `sources` for those, and `staying` to the second kind's sources.
// Returns how many there are. No more rows move than were loose, so it's at most twice the runs.
// For the proofs, `whole` has every row's source, and it and `stays` are given the choice.
internal simd fn Runs.summarize(
  self,
  edit rows: [u32],
  edit sources: [u32],
  edit staying: [u32],
  edit scratch: [u32],
  edit whole: ProofOnly<Plan>,
  edit stays: patience.Stays,
) -> Size {
  spec all = (old whole).sources
  proved require @are_of(all),
    matching.sources_differ(all, all.size),
    patience.fit_in(all, 32 * staying.size)
  proved require rows.size == sources.size >= 2 * @sources.size,
    scratch.size >= @sources.size + all.size
  claim never panics
  claim piles.is_best(all[@starts[0]..@starts[@sources.size]], stays)
  claim whole == model.whole_plan(all, (old whole).kept, @starts[0], stays)
  claim is_summary(whole, @starts[0], @starts[@sources.size], rows, sources, result)
  claim has_staying(whole, rows, result, staying)

  middle: ProofOnly<List<u32>> = proof_only(all[@starts[0]..@starts[@sources.size]])
  count = @sources.size
  patience.choose_staying_runs(
    self,
    edit scratch[..count],
    edit scratch[count..],
    middle,
    edit stays,
  )
  whole = proof_only(model.whole_plan(all, whole.kept, @starts[0], stays))

  marks = scratch[..count]
  proof patience.long_runs_could_stay(self, middle)
  proof few_are_listed(self, middle, marks, stays, count)

  @list_rows(marks, edit rows, edit sources, edit staying, whole)
}

inline fn Runs.list_rows(
  self,
  marks: [u32],
  edit rows: [u32],
  edit sources: [u32],
  edit staying: [u32],
  whole: ProofOnly<Plan>,
) -> Size {
  proved require @are_of(whole.sources), patience.fit_in(whole.sources, 32 * staying.size)
  proved require marks.size == @sources.size,
    rows.size == sources.size >= @listed(marks, marks.size)
  proved require whole.anchor(@starts[0]) == @starts[0], whole.none_move(0, @starts[0])
  proved require every run in 0..marks.size {
    is_staying = marks[run] == patience.staying_mark
    not (is_staying and @sources[run] == absent)
      and every row in Int(@starts[run])..Int(@starts[run + 1]) {
        whole.is_staying(row) == is_staying
      }
  }

  claim never panics
  claim is_summary(whole, @starts[0], @starts[@sources.size], rows, sources, result)
  claim has_staying(whole, rows, result, staying)

  spec front = Int(@starts[0])
  bits.clear(edit staying)
  var count = 0
  for run, source in @sources {
    invariant count == @listed(marks, run),
      is_summary(whole, front, @starts[run], rows, sources, count)
    invariant has_staying(whole, rows, count, staying)

    if source == absent { continue }

    proof more_are_listed(self, marks, run + 1, marks.size)
    length = @length(run)
    if marks[run] == patience.staying_mark {
      bits.add(edit staying, source + length - 1)
      covered: ProofOnly<(Int, Int)> = proof_only((front, Int(@starts[run])))
      list_row(
        @starts[run] + length - 1,
        source + length - 1,
        edit count,
        edit rows,
        edit sources,
        whole,
        covered,
      )
      continue
    }

    for offset in 0..length {
      invariant count == @listed(marks, run) + offset, has_staying(whole, rows, count, staying)

      covered: ProofOnly<(Int, Int)> = proof_only((front, Int(@starts[run] + offset)))
      list_row(
        @starts[run] + offset,
        source + offset,
        edit count,
        edit rows,
        edit sources,
        whole,
        covered,
      )
    }
  }

  count
}

// For the proofs, `covered` is the range of rows that the list already accounts for.
inline fn list_row(
  row: u32,
  source: u32,
  edit count: Int,
  edit rows: [u32],
  edit sources: [u32],
  whole: ProofOnly<Plan>,
  covered: ProofOnly<(Int, Int)>,
) {
  proved require is_summary(whole, covered.0, covered.1, rows, sources, count), count < rows.size
  proved require covered.0 <= row, whole.sources.get(row) == source, whole.none_move(covered.1, row)
  proved require row == covered.1 or whole.is_staying(row)
  claim never panics
  claim count == old count + 1, rows == (old rows).with_item_at(old count, row)
  claim is_summary(whole, covered.0, row + 1, rows, sources, count)

  rows[count] = row
  sources[count] = source
  count += 1
}
