// The workspace's size in exact arithmetic, and lemmas that hand one stage's result to the next.
part of steps

spec fn moving_words_by_runs(rows: Int) -> Int {
  most = runs.run_limit(rows)
  bits.words_for(rows) + 4 * most + max(most + rows, moves.scratch_words(rows))
}

pub spec fn words_by_runs(rows: Int) -> Int {
  most = runs.run_limit(rows)
  bits.words_for(rows)
    + 2 * most
    + 1
    + max(most + matching.sieving_words(rows), moving_words_by_runs(rows))
}

spec fn moving_words_by_rows(rows: Int) -> Int {
  bits.words_for(rows) + max(patience.scratch_words(rows), moves.scratch_words(rows))
}

pub spec fn words_by_rows(rows: Int) -> Int {
  matching_words = max(matching.scratch_words(rows), nearby.scratch_words(rows))
  bits.words_for(rows) + rows + max(matching_words, moving_words_by_rows(rows))
}

pub spec fn workspace_words(rows: Int) -> Int { max(words_by_runs(rows), words_by_rows(rows)) }

pub proof fn scratch_grows(fewer: Int, more: Int) {
  require 0 <= fewer <= more <= absent
  claim matching.scratch_words(fewer) <= matching.scratch_words(more)
  claim patience.scratch_words(fewer) <= patience.scratch_words(more)
  claim moves.scratch_words(fewer) - fewer <= moves.scratch_words(more) - more
  claim workspace_words(fewer) <= workspace_words(more)

  matching.scratch_grows(fewer, more)
  patience.parts_fit(fewer, more)
  moves.scratch_grows(fewer, more)
}

// The name that a way plans with.
pub spec fn Way.named(self) -> u64? {
  if self is :sorting(named) { named } else { none }
}

// Whether the steps so far will keep the rules, once the insertions have followed them.
spec fn only_lack_insertions(
  old_ids: [u64],
  given: [FullStep],
  new_ids: [u64],
  sources: [u32],
) -> Bool {
  are_planned(old_ids, given + replay.insertions(new_ids, sources, new_ids.size), new_ids, none)
}

proof fn same_moves(rows: moves.Rows, whole: Plan, listed: [u32]) {
  require rows.are_listed(whole, listed)
  claim rows.moves(whole.summary(listed, rows.front), listed.size)
    == replay.moves(rows.new_ids, whole, rows.new_ids.size)

  ways.summary_has_same_moves(rows, whole, listed, listed.size)
}

// Whether these rows and their sources are all that the whole plan's moves depend on.
spec fn is_summary(whole: Plan, front: Int, rows: [u32], sources: [u32], staying: [u32]) -> Bool {
  plan = whole.summary(rows, front)
  whole.is_sound()
    and runs.is_run(whole.sources, 0, front, 0)
    and whole.is_listing(rows, front, whole.sources.size)
    and plan.is_sound()
    and plan.sources == sources
    and piles.is_staying(sources, plan.stays, staying)
}

// Whether these are the runs between the shared ends, and `all` has every new row's source.
spec fn are_found(
  old_ids: [u64],
  new_ids: [u64],
  ends: SharedEnds,
  found: Runs,
  all: [u32],
  kept: [u32],
) -> Bool {
  is_matching(old_ids, new_ids, all, kept)
    and ends.are_in(old_ids, new_ids)
    and found.are_of(all)
    and found.starts[0] == ends.front
    and found.starts[found.sources.size] == new_ids.size - ends.back
    and found.sources.size <= runs.run_limit(max(old_ids.size, new_ids.size))
}

proof fn runs_are_summarized(
  old_ids: [u64],
  new_ids: [u64],
  ends: SharedEnds,
  whole: Plan,
  stays: [Bool],
  rows: [u32],
  sources: [u32],
  count: Int,
  staying: [u32],
) {
  spec end = new_ids.size - ends.back

  require is_matching(old_ids, new_ids, whole.sources, whole.kept), ends.are_in(old_ids, new_ids)
  require piles.is_best(whole.sources[ends.front..end], stays)
  require whole == model.whole_plan(whole.sources, whole.kept, ends.front, stays)
  require runs.is_summary(whole, ends.front, end, rows, sources, count),
    runs.has_staying(whole, rows, count, staying)

  claim is_summary(whole, ends.front, rows[..count], sources[..count], staying)

  ways.summary_is_sound(whole, rows[..count], ends.front)
}

proof fn middle_is_summary(
  old_ids: [u64],
  new_ids: [u64],
  sources: [u32],
  kept: [u32],
  ends: SharedEnds,
  stays: [Bool],
  staying: [u32],
) {
  require is_matching(old_ids, new_ids, sources, kept), ends.are_in(old_ids, new_ids)

  spec middle = sources[ends.front..sources.size - ends.back]

  require piles.are_in_order(middle, stays), piles.is_staying(middle, stays, staying)

  spec whole = model.whole_plan(sources, kept, ends.front, stays)
  spec rows = runs.with_run([], ends.front, middle.size)
  claim is_summary(whole, ends.front, rows, middle, staying)

  ways.ends_are_matched(old_ids, new_ids, sources, kept, ends)
  ways.summary_is_sound(whole, rows, ends.front)
}
