// Plans lists in which little has changed, a run of rows at a time.
part of steps

fn size_by_runs(rows: Size) -> Size {
  proved require rows <= absent
  claim never panics
  claim result == words_by_runs(rows)

  most = runs.most_runs(rows)
  moving = bits.size(rows) + 4 * most + max(most + rows, moves.scratch_size(rows))
  bits.size(rows) + 2 * most + 1 + max(runs.scratch_size(rows), moving)
}

// Gives the steps if the lists are made of a few long runs, and otherwise gives none and returns
// false. It also does that if a list has a duplicate.
internal fn each_by_runs<L: StepLog, E>(
  old_ids: [u64],
  new_ids: [u64],
  ends: SharedEnds,
  edit workspace: [u32],
  edit log: L,
  visit: fn(L.Item) fails E,
) -> Bool fails E {
  spec rows = max(old_ids.size, new_ids.size)
  proved require rows <= absent, workspace.size >= words_by_runs(rows)
  proved require ends.are_in(old_ids, new_ids), log.steps() == []
  claim if succeeds {
    if result { are_planned(old_ids, log.steps(), new_ids, none) } else { log.steps() == [] }
  }

  claim if fails or result { all_different(old_ids) and all_different(new_ids) }

  // The workspace has the kept set, then the runs' sources, their starts and the rest.
  most = runs.most_runs(max(old_ids.size, new_ids.size))
  sources_at = bits.size(old_ids.size)
  starts_at = sources_at + most
  rest_at = starts_at + most + 1
  var all: ProofOnly<List<u32>> = proof_only([])
  count = runs.find(
    old_ids,
    new_ids,
    ends,
    edit workspace[starts_at..rest_at],
    edit workspace[sources_at..starts_at],
    edit workspace[..sources_at],
    edit workspace[rest_at..],
    edit all,
  ) else return false

  each_in_runs(
    old_ids,
    new_ids,
    ends,
    workspace[starts_at..rest_at][..count + 1],
    workspace[sources_at..starts_at][..count],
    edit workspace[..sources_at],
    edit workspace[rest_at..],
    all,
    edit log,
    visit,
  )
  true
}

inline fn each_in_runs<L: StepLog, E>(
  old_ids: [u64],
  new_ids: [u64],
  ends: SharedEnds,
  starts: [u32],
  sources: [u32],
  edit kept: [u32],
  edit scratch: [u32],
  all: ProofOnly<List<u32>>,
  edit log: L,
  visit: fn(L.Item) fails E,
) fails E {
  proved require are_found(old_ids, new_ids, ends, Runs { starts, sources }, all, kept),
    log.steps() == []
  proved require scratch.size >= moving_words_by_runs(max(old_ids.size, new_ids.size))
  claim if succeeds { are_planned(old_ids, log.steps(), new_ids, none) }

  found = Runs { starts, sources }
  each_removal(old_ids, kept, edit log, visit)
  each_move_in_runs(old_ids, new_ids, ends, found, edit kept, edit scratch, all, edit log, visit)
  each_insertion_in_runs(new_ids, found, all, edit log, visit)
}

fn each_move_in_runs<L: StepLog, E>(
  _old_ids: [u64],
  new_ids: [u64],
  ends: SharedEnds,
  found: Runs,
  edit kept: [u32],
  edit scratch: [u32],
  all: ProofOnly<List<u32>>,
  edit log: L,
  visit: fn(L.Item) fails E,
) fails E {
  spec longer = max(_old_ids.size, new_ids.size)
  proved require are_found(_old_ids, new_ids, ends, found, all, kept)
  proved require scratch.size >= moving_words_by_runs(longer)
  proved require log.steps() == replay.removals(_old_ids, kept, 0)
  claim if succeeds { only_lack_insertions(_old_ids, log.steps(), new_ids, all) }
  claim if succeeds { log.steps().size < step_log.most_steps }

  var stays: patience.Stays = proof_only([])
  var whole: ProofOnly<Plan> = proof_only(Plan { sources: all, stays: [], front: 0, kept })

  // The scratch space has the staying set, then the listed rows, their sources and the rest.
  listed_at = kept.size
  sources_at = listed_at + 2 * found.sources.size
  rest_at = sources_at + 2 * found.sources.size
  count = found.summarize(
    edit scratch[listed_at..sources_at],
    edit scratch[sources_at..rest_at],
    edit scratch[..listed_at],
    edit scratch[rest_at..],
    edit whole,
    edit stays,
  )
  proof ways.middle_decides(_old_ids, new_ids, all, kept, ends, stays)
  proof runs_are_summarized(
    _old_ids,
    new_ids,
    ends,
    whole,
    stays,
    scratch[listed_at..sources_at],
    scratch[sources_at..rest_at],
    count,
    scratch[..listed_at],
  )
  each_listed_move(
    new_ids,
    ends.front,
    scratch[listed_at..sources_at][..count],
    scratch[sources_at..rest_at][..count],
    scratch[..listed_at],
    edit kept,
    edit scratch[rest_at..],
    whole,
    edit log,
    visit,
  )
}

inline fn each_listed_move<L: StepLog, E>(
  new_ids: [u64],
  front: Size,
  listed: [u32],
  sources: [u32],
  staying: [u32],
  edit kept: [u32],
  edit scratch: [u32],
  whole: ProofOnly<Plan>,
  edit log: L,
  visit: fn(L.Item) fails E,
) fails E {
  proved require is_summary(whole, front, listed, sources, staying),
    whole.sources.size == new_ids.size <= absent
  proved require whole.kept == kept, staying.size == kept.size, counting.is_countable(kept)
  proved require scratch.size > counting.tree_words(kept.size, 0) + kept.size + sources.size
  proved require log.steps().size < step_log.most_steps
  claim if succeeds {
    log.steps() == (old log).steps() + replay.moves(new_ids, whole, new_ids.size)
  }

  rows = moves.Rows { new_ids, front, listed, sources }
  plan: ProofOnly<Plan> = proof_only(whole.summary(listed, front))
  proof same_moves(rows, whole, listed)
  if sources.size == bits.count(staying) {  // Nothing moves.
    proof ways.all_stay(plan, staying)
    proof moves.no_moves(rows, plan, 0, sources.size)
    return
  }

  moves.each(rows, staying, edit kept, edit scratch, plan, edit log, visit)
}

inline fn each_insertion_in_runs<L: StepLog, E>(
  new_ids: [u64],
  found: Runs,
  all: ProofOnly<List<u32>>,
  edit log: L,
  visit: fn(L.Item) fails E,
) fails E {
  proved require found.are_of(all), all.size == new_ids.size
  proved require matching.are_present(all, found.starts[found.sources.size], all.size)
  proved require log.steps().size < step_log.most_steps
  claim if succeeds {
    log.steps() == (old log).steps() + replay.insertions(new_ids, all, new_ids.size)
  }

  for run, source in found.sources {
    invariant log.steps() == (old log).steps() + replay.insertions(new_ids, all, found.starts[run])

    row = found.starts[run]
    proof if source != absent {
      replay.no_insertions(new_ids, all, row, found.starts[run + 1])
    }

    if source == absent { give(insertion(new_ids, row), edit log, visit) }
  }

  proof replay.no_insertions(new_ids, all, found.starts[found.sources.size], all.size)
}
