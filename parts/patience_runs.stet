// Deals a whole run of consecutive sources at a time, for lists that are planned by runs.
part of patience

// What `choose_staying_runs` leaves for a run that stays. No pile has this number.
pub const staying_mark = u32.max_value()

// Makes the same choice as `choose_staying`, for runs of consecutive sources.
// Sets each run's mark to `staying_mark` if it's chosen. `tops` needs a word for each row.
//
// A run's rows go on consecutive piles, and if any of them is chosen then they all are.
internal inline fn choose_staying_runs(
  found: Runs,
  edit marks: [u32],
  edit tops: [u32],
  sources: ProofOnly<List<u32>>,
  edit stays: Stays,
) {
  proved require found.stand_for(sources), sources_differ(sources, sources.size)
  proved require marks.size == found.sources.size, tops.size >= sources.size
  claim never panics
  claim is_best(sources, stays), are_chosen(found, marks, stays, 0)
  claim model.staying_before(stays, stays.size) == pile_count(sources, sources.size)

  var piles = deal_runs(found, edit marks, edit tops, sources)
  stays = proof_only(model.none_chosen(sources))
  for run in reverse 0..marks.size {
    invariant is_traced_by_runs(sources, stays, found.offset(run), piles)
    invariant are_run_marks(found, sources, marks, run), are_chosen(found, marks, stays, run)

    spec (start, end) = (found.offset(run), found.offset(run + 1))
    if piles > 0 and marks[run] == piles {
      proof run_is_chosen(sources, stays, start, end, piles)
      stays = proof_only(with_chosen(stays, start, end))
      marks[run] = staying_mark
      piles -= found.length(run)
    } else {
      proof run_is_passed(sources, stays, start, end, piles)
    }
  }
}

// Deals each run, and sets its mark to the pile after its last. Returns the number of piles.
inline fn deal_runs(
  found: Runs,
  edit marks: [u32],
  edit tops: [u32],
  sources: ProofOnly<List<u32>>,
) -> Int {
  proved require found.stand_for(sources), sources_differ(sources, sources.size)
  proved require marks.size == found.sources.size, tops.size >= sources.size
  claim never panics
  claim result == pile_count(sources, sources.size),
    are_run_marks(found, sources, marks, marks.size)

  var piles = 0, next = 0
  for run, source in found.sources {
    invariant piles <= tops.size, are_tops(sources, found.offset(run), tops[..piles])

    spec (start, finish) = (found.offset(run), found.offset(run + 1))
    marks[run] = 0
    if source == absent {
      proof absent_is_dealt(sources, start, tops[..piles])
      continue
    }

    // A run usually follows the one before it, or the one before a row that has moved.
    prove sources[start] == source
    proof tops_are_sorted(sources, start, tops[..piles], 0)
    proof model.source_is_new(sources, start, next - 1)
    pile = search_near(tops[..piles], next, source)
    proof boundary_is_found(sources, start, tops[..piles], source, pile)

    spec before = tops
    end = pile + Int(found.length(run))
    for offset, edit top in tops[pile..end] { top = source + u32(offset) }
    proof run_tops_are_set(sources, start, finish, before[..piles], tops[..max(piles, end)])
    marks[run] = u32(end)
    piles = max(piles, end)
    if found.length(run) > 1 { next = end }
  }

  piles
}

// Counts the tops that are less than a source, starting with a guess.
inline fn search_near(tops: [u32], guess: Size, source: u32) -> Size {
  proved require never_falls(tops), guess <= tops.size, guess == 0 or tops[guess - 1] != source
  claim never panics
  claim is_boundary(tops, source, result)

  if guess > 0 and tops[guess - 1] > source {
    return tops[..guess].partition_point(top => top < source)
  }

  if guess == tops.size or tops[guess] > source { return guess }
  guess + tops[guess..].partition_point(top => top < source)
}
