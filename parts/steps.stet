// Turns two lists into steps, in one of three ways. Where more than one applies, they give the same
// steps. Only the way by rows takes a dragged row.
//
// Removals go backward, which leaves each row at its position in the old list until it's removed.
// Insertions go forward, which puts each row straight into its position in the new list.
part proofs/steps

import ./bits
import ./counting
import ./matching { Duplicate, SharedEnds, is_matching }
import ./meaning { all_different }
import ./moves
import ./nearby
import ./patience
import ./proofs/choice
import ./proofs/piles
import ./proofs/plan as model { Plan }
import ./proofs/replay
import ./proofs/ways { are_planned }
import ./radix { absent }
import ./runs { Runs }
import ./step_log { FullStep, StepLog, give }

// Returns how many words of workspace are enough, if neither list has more rows than this.
pub fn workspace_size(rows: Size) -> Size {
  require rows <= absent
  claim never panics except ["deep recursion"]
  claim result == workspace_words(rows)

  max(size_by_runs(rows), size_by_rows(rows))
}

// Gives the steps in whichever way suits the lists, or refuses them.
pub fn each_between<L: StepLog, E>(
  old_ids: [u64],
  new_ids: [u64],
  dragged: u64?,
  edit workspace: [u32],
  edit log: L,
  visit: fn(L.Item) fails E,
) fails Duplicate | E {
  require max(old_ids.size, new_ids.size) <= absent
  require workspace.size >= workspace_size(max(old_ids.size, new_ids.size))
  claim if succeeds { are_planned(old_ids, log.steps(), new_ids, dragged) }
  claim (fails Duplicate) != (all_different(old_ids) and all_different(new_ids))
  claim if fails Duplicate(duplicate) {
    duplicate.is_first_in(old_ids, new_ids) and log.steps() == []
  }

  log.clear()

  // Rows that both lists start or end with never need a step.
  ends = matching.shared_ends(old_ids, new_ids)
  named = name_in_middle(old_ids, new_ids, ends, dragged)
  if named is none and matching.is_mirrored(ends.middle(old_ids), ends.middle(new_ids)) {
    // That includes identical lists, whose middles are empty.
    prove ways.is_reversed(old_ids, new_ids, ends)
    matching.check_old(old_ids, edit workspace)
    each_in_reversal(old_ids, new_ids, ends, edit log, visit)
  } else {
    each_by_sorting(old_ids, new_ids, ends, named, edit workspace, edit log, visit)
  }

  proof ways.same_plan_has_same_steps(old_ids, log.steps(), new_ids, named, dragged)
}

// A name only matters if its row is between the shared ends. Dropping any other lets the lists be
// planned in the quicker ways.
internal fn name_in_middle(
  _old_ids: [u64],
  new_ids: [u64],
  ends: SharedEnds,
  dragged: u64?,
) -> u64? {
  proved require ends.are_in(_old_ids, new_ids)
  claim never panics
  claim result is none or ends.front + ends.back < new_ids.size
  claim choice.plan_between(_old_ids, new_ids, result)
    == choice.plan_between(_old_ids, new_ids, dragged)

  if dragged is some(id) and ends.middle(new_ids).has(id) { id } else { none }
}

// Gives the steps in either of the ways that use patience sorting, or refuses the lists.
internal fn each_by_sorting<L: StepLog, E>(
  old_ids: [u64],
  new_ids: [u64],
  ends: SharedEnds,
  dragged: u64?,
  edit workspace: [u32],
  edit log: L,
  visit: fn(L.Item) fails E,
) fails Duplicate | E {
  spec rows = max(old_ids.size, new_ids.size)
  proved require rows <= absent, workspace.size >= workspace_words(rows)
  proved require ends.are_in(old_ids, new_ids), log.steps() == []
  claim if succeeds { are_planned(old_ids, log.steps(), new_ids, dragged) }
  claim (fails Duplicate) != (all_different(old_ids) and all_different(new_ids))
  claim if fails Duplicate(duplicate) {
    duplicate.is_first_in(old_ids, new_ids) and log.steps() == []
  }

  if dragged is none and each_by_runs(old_ids, new_ids, ends, edit workspace, edit log, visit) {
    return
  }

  each_by_rows(old_ids, new_ids, ends, dragged, edit workspace, edit log, visit)
}

// Gives the steps that reverse the rows between the shared ends. The last of those rows in the new
// list stays, and each of the others comes from the far end.
internal fn each_in_reversal<L: StepLog, E>(
  _old_ids: [u64],
  new_ids: [u64],
  ends: SharedEnds,
  edit log: L,
  visit: fn(L.Item) fails E,
) fails E {
  proved require ways.is_reversed(_old_ids, new_ids, ends), all_different(_old_ids)
  proved require new_ids.size <= absent, log.steps() == []
  claim if succeeds { are_planned(_old_ids, log.steps(), new_ids, none) }

  spec plan = ways.reversal(_old_ids, new_ids, ends)
  proof replay.no_moves(new_ids, plan, 0, ends.front)
  last = new_ids.size - ends.back - 1
  for row in ends.front..last {
    invariant log.steps() == replay.moves(new_ids, plan, row)

    proof ways.reversal_moves_last(plan, ends, row)
    source = ends.front + last - row
    give(:move(new_ids[row], source, row, last, row, new_ids.get(row - 1)), edit log, visit)
  }

  proof replay.no_moves(new_ids, plan, max(ends.front, last), new_ids.size)
}

fn size_by_runs(rows: Size) -> Size {
  proved require rows <= absent
  claim never panics
  claim result == words_by_runs(rows)

  most = runs.most_runs(rows)
  moving = bits.size(rows) + 4 * most + max(most + rows, moves.scratch_size(rows))
  bits.size(rows) + 2 * most + 1 + max(runs.scratch_size(rows), moving)
}

// Gives the steps if the lists are made of a few long runs, and otherwise gives none and returns
// false. It also does that if a list has a duplicate.
internal fn each_by_runs<L: StepLog, E>(
  old_ids: [u64],
  new_ids: [u64],
  ends: SharedEnds,
  edit workspace: [u32],
  edit log: L,
  visit: fn(L.Item) fails E,
) -> Bool fails E {
  spec rows = max(old_ids.size, new_ids.size)
  proved require rows <= absent, workspace.size >= words_by_runs(rows)
  proved require ends.are_in(old_ids, new_ids), log.steps() == []
  claim if succeeds {
    if result { are_planned(old_ids, log.steps(), new_ids, none) } else { log.steps() == [] }
  }

  claim if fails or result { all_different(old_ids) and all_different(new_ids) }

  // The workspace has the kept set, then the runs' sources, their starts and the rest.
  most = runs.most_runs(max(old_ids.size, new_ids.size))
  sources = bits.size(old_ids.size)
  starts = sources + most
  rest = starts + most + 1
  var all: ProofOnly<List<u32>> = proof_only([])
  count = runs.find(
    old_ids,
    new_ids,
    ends,
    edit workspace[starts..rest],
    edit workspace[sources..starts],
    edit workspace[..sources],
    edit workspace[rest..],
    edit all,
  ) else return false

  each_in_runs(
    old_ids,
    new_ids,
    ends,
    workspace[starts..rest][..count + 1],
    workspace[sources..starts][..count],
    edit workspace[..sources],
    edit workspace[rest..],
    all,
    edit log,
    visit,
  )
  true
}

inline fn each_in_runs<L: StepLog, E>(
  old_ids: [u64],
  new_ids: [u64],
  ends: SharedEnds,
  starts: [u32],
  sources: [u32],
  edit kept: [u32],
  edit scratch: [u32],
  all: ProofOnly<List<u32>>,
  edit log: L,
  visit: fn(L.Item) fails E,
) fails E {
  proved require are_found(old_ids, new_ids, ends, Runs { starts, sources }, all, kept),
    log.steps() == []
  proved require scratch.size >= moving_words_by_runs(max(old_ids.size, new_ids.size))
  claim if succeeds { are_planned(old_ids, log.steps(), new_ids, none) }

  found = Runs { starts, sources }
  each_removal(old_ids, kept, edit log, visit)
  each_move_in_runs(old_ids, new_ids, ends, found, edit kept, edit scratch, all, edit log, visit)
  each_insertion_in_runs(new_ids, found, all, edit log, visit)
}

fn each_move_in_runs<L: StepLog, E>(
  _old_ids: [u64],
  new_ids: [u64],
  ends: SharedEnds,
  found: Runs,
  edit kept: [u32],
  edit scratch: [u32],
  all: ProofOnly<List<u32>>,
  edit log: L,
  visit: fn(L.Item) fails E,
) fails E {
  spec longer = max(_old_ids.size, new_ids.size)
  proved require are_found(_old_ids, new_ids, ends, found, all, kept)
  proved require scratch.size >= moving_words_by_runs(longer)
  proved require log.steps() == replay.removals(_old_ids, kept, 0)
  claim if succeeds { only_lack_insertions(_old_ids, log.steps(), new_ids, all) }
  claim if succeeds { log.steps().size < step_log.most_steps }

  var stays: patience.Stays = proof_only([])
  var whole: ProofOnly<Plan> = proof_only(Plan { sources: all, stays: [], front: 0, kept })

  // The scratch space has the staying set, then the listed rows, their sources and the rest.
  listed = kept.size
  sources = listed + 2 * found.sources.size
  rest = sources + 2 * found.sources.size
  count = found.summarize(
    edit scratch[listed..sources],
    edit scratch[sources..rest],
    edit scratch[..listed],
    edit scratch[rest..],
    edit whole,
    edit stays,
  )
  proof ways.middle_decides(_old_ids, new_ids, all, kept, ends, stays)
  proof runs_are_summarized(
    _old_ids,
    new_ids,
    ends,
    whole,
    stays,
    scratch[listed..sources],
    scratch[sources..rest],
    count,
    scratch[..listed],
  )
  each_listed_move(
    new_ids,
    ends.front,
    scratch[listed..sources][..count],
    scratch[sources..rest][..count],
    scratch[..listed],
    edit kept,
    edit scratch[rest..],
    whole,
    edit log,
    visit,
  )
}

inline fn each_listed_move<L: StepLog, E>(
  new_ids: [u64],
  front: Size,
  listed: [u32],
  sources: [u32],
  staying: [u32],
  edit kept: [u32],
  edit scratch: [u32],
  whole: ProofOnly<Plan>,
  edit log: L,
  visit: fn(L.Item) fails E,
) fails E {
  proved require is_summary(whole, front, listed, sources, staying),
    whole.sources.size == new_ids.size <= absent
  proved require whole.kept == kept, staying.size == kept.size, counting.is_countable(kept)
  proved require scratch.size > counting.tree_words(kept.size, 0) + kept.size + sources.size
  proved require log.steps().size < step_log.most_steps
  claim if succeeds {
    log.steps() == (old log).steps() + replay.moves(new_ids, whole, new_ids.size)
  }

  rows = moves.Rows { new_ids, front, listed, sources }
  plan: ProofOnly<Plan> = proof_only(whole.summary(listed, front))
  proof same_moves(rows, whole, listed)
  if sources.size == bits.count(staying) {  // Nothing moves.
    proof ways.all_stay(plan, staying)
    proof moves.no_moves(rows, plan, 0, sources.size)
    return
  }

  moves.each(rows, staying, edit kept, edit scratch, plan, edit log, visit)
}

inline fn each_insertion_in_runs<L: StepLog, E>(
  new_ids: [u64],
  found: Runs,
  all: ProofOnly<List<u32>>,
  edit log: L,
  visit: fn(L.Item) fails E,
) fails E {
  proved require found.are_of(all), all.size == new_ids.size
  proved require matching.are_present(all, found.starts[found.sources.size], all.size)
  proved require log.steps().size < step_log.most_steps
  claim if succeeds {
    log.steps() == (old log).steps() + replay.insertions(new_ids, all, new_ids.size)
  }

  for run, source in found.sources {
    invariant log.steps() == (old log).steps() + replay.insertions(new_ids, all, found.starts[run])

    row = found.starts[run]
    proof if source != absent {
      replay.no_insertions(new_ids, all, row, found.starts[run + 1])
    }

    if source == absent { give(insertion(new_ids, row), edit log, visit) }
  }

  proof replay.no_insertions(new_ids, all, found.starts[found.sources.size], all.size)
}

fn size_by_rows(rows: Size) -> Size {
  proved require rows <= absent
  claim never panics except ["deep recursion"]
  claim result == words_by_rows(rows)

  moving = bits.size(rows) + max(patience.scratch_size(rows), moves.scratch_size(rows))
  bits.size(rows) + rows + max(max(matching.scratch_size(rows), nearby.scratch_size(rows)), moving)
}

// Gives the steps between any two lists, or refuses them.
internal simd fn each_by_rows<L: StepLog, E>(
  old_ids: [u64],
  new_ids: [u64],
  ends: SharedEnds,
  dragged: u64?,
  edit workspace: [u32],
  edit log: L,
  visit: fn(L.Item) fails E,
) fails Duplicate | E {
  spec rows = max(old_ids.size, new_ids.size)
  proved require rows <= absent, workspace.size >= words_by_rows(rows)
  proved require ends.are_in(old_ids, new_ids), log.steps() == []
  claim if succeeds { are_planned(old_ids, log.steps(), new_ids, dragged) }
  claim (fails Duplicate) or all_different(old_ids) and all_different(new_ids)
  claim if fails Duplicate(duplicate) {
    duplicate.is_first_in(old_ids, new_ids) and log.steps() == []
  }

  proof scratch_grows(old_ids.size, max(old_ids.size, new_ids.size))
  proof scratch_grows(new_ids.size, max(old_ids.size, new_ids.size))

  // The workspace has the kept set, then the sources and the rest.
  sources = bits.size(old_ids.size)
  rest = sources + new_ids.size
  if not nearby.find_sources(
    old_ids,
    new_ids,
    edit workspace[sources..rest],
    edit workspace[..sources],
    edit workspace[rest..],
  ) {
    matching.find_sources(
      old_ids,
      new_ids,
      edit workspace[sources..rest],
      edit workspace[..sources],
      edit workspace[rest..],
    )
  }

  each_in_rows(
    old_ids,
    new_ids,
    ends,
    dragged,
    edit workspace[sources..rest],
    edit workspace[..sources],
    edit workspace[rest..],
    edit log,
    visit,
  )
}

inline fn each_in_rows<L: StepLog, E>(
  old_ids: [u64],
  new_ids: [u64],
  ends: SharedEnds,
  dragged: u64?,
  edit sources: [u32],
  edit kept: [u32],
  edit scratch: [u32],
  edit log: L,
  visit: fn(L.Item) fails E,
) fails E {
  proved require is_matching(old_ids, new_ids, sources, kept), ends.are_in(old_ids, new_ids)
  proved require scratch.size >= moving_words_by_rows(max(old_ids.size, new_ids.size))
  proved require log.steps() == []
  claim if succeeds { are_planned(old_ids, log.steps(), new_ids, dragged) }

  each_removal(old_ids, kept, edit log, visit)

  end = sources.size - ends.back
  proof scratch_grows(old_ids.size, max(old_ids.size, new_ids.size))
  proof scratch_grows(max(old_ids.size, end - ends.front), max(old_ids.size, new_ids.size))
  words = kept.size
  var stays: patience.Stays = proof_only([])
  patience.choose_around(
    edit sources[ends.front..end],
    if dragged is some(id) { ends.middle(new_ids).find(id) } else { none },
    old_ids.size,
    edit scratch[..words],
    edit scratch[words..],
    edit stays,
  )

  middle = sources[ends.front..end]
  spec whole = model.whole_plan(sources, kept, ends.front, stays)
  proof ways.candidates_decide(old_ids, new_ids, sources, kept, ends, dragged, stays)
  proof middle_is_summary(old_ids, new_ids, sources, kept, ends, stays, scratch[..words])
  spec listed = runs.with_run([], ends.front, middle.size)
  rows = moves.Rows { new_ids, front: ends.front, listed: none, sources: middle }
  proof same_moves(rows, whole, listed)
  plan: ProofOnly<Plan> = proof_only(whole.summary(listed, ends.front))
  moves.each(rows, scratch[..words], edit kept, edit scratch[words..], plan, edit log, visit)

  each_insertion(new_ids, sources, edit log, visit)
}

inline fn each_removal<L: StepLog, E>(
  old_ids: [u64],
  kept: [u32],
  edit log: L,
  visit: fn(L.Item) fails E,
) fails E {
  proved require log.steps() == [],
    kept.size == bits.words_for(old_ids.size),
    old_ids.size <= absent
  claim if succeeds { log.steps() == replay.removals(old_ids, kept, 0) }

  var latest: ProofOnly<Int> = proof_only(old_ids.size)
  bits.each_missing(kept, old_ids.size, edit latest, row => {
    invariant log.steps() == replay.removals(old_ids, kept, latest)

    proof replay.no_removals(old_ids, kept, row + 1, latest)
    give(:remove(old_ids[row], row), edit log, visit)
  })

  proof replay.no_removals(old_ids, kept, 0, latest)
}

inline fn each_insertion<L: StepLog, E>(
  new_ids: [u64],
  sources: [u32],
  edit log: L,
  visit: fn(L.Item) fails E,
) fails E {
  proved require sources.size == new_ids.size
  proved require log.steps().size < step_log.most_steps
  claim if succeeds {
    log.steps() == (old log).steps() + replay.insertions(new_ids, sources, new_ids.size)
  }

  spec earlier = log.steps()
  var next: ProofOnly<Int> = proof_only(0)
  matching.each_inserted(sources, edit next, row => {
    invariant log.steps() == earlier + replay.insertions(new_ids, sources, next)

    proof replay.no_insertions(new_ids, sources, next, row)
    give(insertion(new_ids, row), edit log, visit)
  })

  proof replay.no_insertions(new_ids, sources, next, sources.size)
}

inline fn insertion(new_ids: [u64], row: Size) -> FullStep {
  :insert(new_ids[row], row, new_ids.get(row - 1))
}
