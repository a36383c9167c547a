// Plans any two lists, a row at a time.
part of steps

fn size_by_rows(rows: Size) -> Size {
  proved require rows <= absent
  claim never panics except ["deep recursion"]
  claim result == words_by_rows(rows)

  moving = bits.size(rows) + max(patience.scratch_size(rows), moves.scratch_size(rows))
  bits.size(rows) + rows + max(max(matching.scratch_size(rows), nearby.scratch_size(rows)), moving)
}

// Gives the steps between any two lists, or refuses them.
internal simd fn each_by_rows<L: StepLog, E>(
  old_ids: [u64],
  new_ids: [u64],
  ends: SharedEnds,
  dragged: u64?,
  edit workspace: [u32],
  edit log: L,
  visit: fn(L.Item) fails E,
) fails Duplicate | E {
  spec rows = max(old_ids.size, new_ids.size)
  proved require rows <= absent, workspace.size >= words_by_rows(rows)
  proved require ends.are_in(old_ids, new_ids), log.steps() == []
  claim if succeeds { are_planned(old_ids, log.steps(), new_ids, dragged) }
  claim (fails Duplicate) or all_different(old_ids) and all_different(new_ids)
  claim if fails Duplicate(duplicate) {
    duplicate.is_first_in(old_ids, new_ids) and log.steps() == []
  }

  proof scratch_grows(old_ids.size, max(old_ids.size, new_ids.size))
  proof scratch_grows(new_ids.size, max(old_ids.size, new_ids.size))

  // The workspace has the kept set, then the sources and the rest.
  sources_at = bits.size(old_ids.size)
  rest_at = sources_at + new_ids.size
  if not nearby.find_sources(
    old_ids,
    new_ids,
    edit workspace[sources_at..rest_at],
    edit workspace[..sources_at],
    edit workspace[rest_at..],
  ) {
    matching.find_sources(
      old_ids,
      new_ids,
      edit workspace[sources_at..rest_at],
      edit workspace[..sources_at],
      edit workspace[rest_at..],
    )
  }

  each_in_rows(
    old_ids,
    new_ids,
    ends,
    dragged,
    edit workspace[sources_at..rest_at],
    edit workspace[..sources_at],
    edit workspace[rest_at..],
    edit log,
    visit,
  )
}

inline fn each_in_rows<L: StepLog, E>(
  old_ids: [u64],
  new_ids: [u64],
  ends: SharedEnds,
  dragged: u64?,
  edit sources: [u32],
  edit kept: [u32],
  edit scratch: [u32],
  edit log: L,
  visit: fn(L.Item) fails E,
) fails E {
  proved require is_matching(old_ids, new_ids, sources, kept), ends.are_in(old_ids, new_ids)
  proved require scratch.size >= moving_words_by_rows(max(old_ids.size, new_ids.size))
  proved require log.steps() == []
  claim if succeeds { are_planned(old_ids, log.steps(), new_ids, dragged) }

  each_removal(old_ids, kept, edit log, visit)

  end = sources.size - ends.back
  proof scratch_grows(old_ids.size, max(old_ids.size, new_ids.size))
  proof scratch_grows(max(old_ids.size, end - ends.front), max(old_ids.size, new_ids.size))

  // The scratch space has the staying set, and then the rest.
  rest_at = kept.size
  var stays: patience.Stays = proof_only([])
  patience.choose_around(
    edit sources[ends.front..end],
    if dragged is some(id) { ends.middle(new_ids).find(id) } else { none },
    old_ids.size,
    edit scratch[..rest_at],
    edit scratch[rest_at..],
    edit stays,
  )

  middle = sources[ends.front..end]
  spec whole = model.whole_plan(sources, kept, ends.front, stays)
  proof ways.candidates_decide(old_ids, new_ids, sources, kept, ends, dragged, stays)
  proof middle_is_summary(old_ids, new_ids, sources, kept, ends, stays, scratch[..rest_at])
  spec listed = runs.with_run([], ends.front, middle.size)
  rows = moves.Rows { new_ids, front: ends.front, listed: none, sources: middle }
  proof same_moves(rows, whole, listed)
  plan: ProofOnly<Plan> = proof_only(whole.summary(listed, ends.front))
  moves.each(rows, scratch[..rest_at], edit kept, edit scratch[rest_at..], plan, edit log, visit)

  each_insertion(new_ids, sources, edit log, visit)
}

inline fn each_insertion<L: StepLog, E>(
  new_ids: [u64],
  sources: [u32],
  edit log: L,
  visit: fn(L.Item) fails E,
) fails E {
  proved require sources.size == new_ids.size
  proved require log.steps().size < step_log.most_steps
  claim if succeeds {
    log.steps() == (old log).steps() + replay.insertions(new_ids, sources, new_ids.size)
  }

  spec earlier = log.steps()
  var next: ProofOnly<Int> = proof_only(0)
  matching.each_inserted(sources, edit next, row => {
    invariant log.steps() == earlier + replay.insertions(new_ids, sources, next)

    proof replay.no_insertions(new_ids, sources, next, row)
    give(insertion(new_ids, row), edit log, visit)
  })

  proof replay.no_insertions(new_ids, sources, next, sources.size)
}
