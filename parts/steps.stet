// Turns two lists into steps, in one of three ways. Where more than one applies, they give the same
// steps.
//
// Removals go backward, which leaves each row at its position in the old list until it's removed.
// Insertions go forward, which puts each row straight into its position in the new list.
import ./bits
import ./matching { Duplicate, SharedEnds }
import ./meaning { Step }
import ./moves
import ./nearby
import ./patience
import ./proofs/plan as model { Plan }
import ./radix { absent }
import ./runs { Runs }

// Returns how many words of workspace are enough, if neither list has more rows than this.
pub fn workspace_size(rows: Size) -> Size { max(size_by_runs(rows), size_by_rows(rows)) }

// Gives the steps that reverse the rows between the shared ends. The last of those rows in the new
// list stays, and each of the others comes from the far end.
pub fn each_in_reversal<E>(new_ids: [u64], ends: SharedEnds, visit: fn(Step) fails E) fails E {
  last = new_ids.size - ends.back - 1
  for row in ends.front..last { visit(:move(new_ids[row], last, row)) }
}

fn size_by_runs(rows: Size) -> Size {
  most = runs.most_runs(rows)
  moving = bits.size(rows) + 4 * most + max(most + rows, moves.scratch_size(rows))
  bits.size(rows) + 2 * most + 1 + max(runs.scratch_size(rows), moving)
}

// Gives the steps if the lists are made of a few long runs, and otherwise gives none and returns
// false. It also does that if a list has a duplicate.
pub fn each_by_runs<E>(
  old_ids: [u64],
  new_ids: [u64],
  ends: SharedEnds,
  edit workspace: [u32],
  visit: fn(Step) fails E,
) -> Bool fails E {
  most = runs.most_runs(max(old_ids.size, new_ids.size))
  var all: ProofOnly<List<u32>> = proof_only([])
  split_in_three(edit workspace, bits.size(old_ids.size), 2 * most + 1, (kept, pairs, scratch) => {
    count = runs.find(
      old_ids,
      new_ids,
      ends,
      edit pairs[most..],
      edit pairs[..most],
      edit kept,
      edit scratch,
      edit all,
    ) else return false

    found = Runs { starts: pairs[most..][..count + 1], sources: pairs[..count] }
    each_removal(old_ids, kept, visit)
    each_move_in_runs(new_ids, found, edit kept, edit scratch, visit)
    for run, source in found.sources {
      row = found.starts[run]
      if source == absent { visit(:insert(new_ids[row], row)) }
    }

    true
  })
}

fn each_move_in_runs<E>(
  new_ids: [u64],
  found: Runs,
  edit kept: [u32],
  edit scratch: [u32],
  visit: fn(Step) fails E,
) fails E {
  most = 2 * found.sources.size
  var stays: patience.Stays = proof_only([])
  var whole: ProofOnly<Plan> = proof_only(Plan { sources: [], stays: [], front: 0, kept })
  plan: ProofOnly<Plan> = proof_only(Plan { sources: [], stays: [], front: found.starts[0], kept })
  var next: ProofOnly<Int> = proof_only(0)
  split_in_three(edit scratch, kept.size, 2 * most, (staying, pairs, memory) => {
    count = found.summarize(
      edit pairs[..most],
      edit pairs[most..],
      edit staying,
      edit memory,
      edit whole,
      edit stays,
    )
    if count == bits.count(staying) { return }  // Nothing moves.

    sources = pairs[most..][..count]
    moves.each(
      sources,
      found.starts[0],
      staying,
      edit kept,
      edit memory,
      plan,
      edit next,
      (index, before, after) => { visit(:move(new_ids[pairs[index]], before, after)) },
    )
  })
}

fn size_by_rows(rows: Size) -> Size {
  moving = bits.size(rows) + max(patience.scratch_size(rows), moves.scratch_size(rows))
  bits.size(rows) + rows + max(max(matching.scratch_size(rows), nearby.scratch_size(rows)), moving)
}

// Gives the steps between any two lists, or refuses them.
pub simd fn each_by_rows<E>(
  old_ids: [u64],
  new_ids: [u64],
  ends: SharedEnds,
  edit workspace: [u32],
  visit: fn(Step) fails E,
) fails Duplicate | E {
  var stays: patience.Stays = proof_only([])
  split_in_three(
    edit workspace,
    bits.size(old_ids.size),
    new_ids.size,
    (kept, sources, scratch) => {
      if not nearby.find_sources(old_ids, new_ids, edit sources, edit kept, edit scratch) {
        matching.find_sources(old_ids, new_ids, edit sources, edit kept, edit scratch)
      }

      each_removal(old_ids, kept, visit)

      middle = sources[ends.front..sources.size - ends.back]
      scratch.edit_split(kept.size, (staying, memory) => {
        patience.choose_staying(middle, old_ids.size, edit staying, edit memory, edit stays)
        each_move_in_rows(
          new_ids,
          middle,
          ends.front,
          staying,
          edit kept,
          edit memory,
          stays,
          visit,
        )
      })

      each_insertion(new_ids, sources, visit)
    },
  )
}

inline fn each_move_in_rows<E>(
  new_ids: [u64],
  sources: [u32],
  front: Size,
  staying: [u32],
  edit kept: [u32],
  edit scratch: [u32],
  stays: patience.Stays,
  visit: fn(Step) fails E,
) fails E {
  plan: ProofOnly<Plan> = proof_only(Plan { sources, stays, front, kept })
  var next: ProofOnly<Int> = proof_only(0)
  moves.each(
    sources,
    front,
    staying,
    edit kept,
    edit scratch,
    plan,
    edit next,
    (index, before, after) => { visit(:move(new_ids[front + index], before, after)) },
  )
}

inline fn each_removal<E>(old_ids: [u64], kept: [u32], visit: fn(Step) fails E) fails E {
  var latest: ProofOnly<Int> = proof_only(old_ids.size)
  bits.each_missing(kept, old_ids.size, edit latest, row => visit(:remove(old_ids[row], row)))
}

inline fn each_insertion<E>(new_ids: [u64], sources: [u32], visit: fn(Step) fails E) fails E {
  var next: ProofOnly<Int> = proof_only(0)
  matching.each_inserted(sources, edit next, row => visit(:insert(new_ids[row], row)))
}

// Calls `f` with two parts of these sizes from the start of `memory`, and with the rest.
inline fn split_in_three<R, E>(
  edit memory: [u32],
  first_size: Size,
  second_size: Size,
  f: fn(edit [u32], edit [u32], edit [u32]) -> R fails E,
) -> R fails E {
  memory.edit_split(first_size, (first, rest) => {
    rest.edit_split(second_size, (second, third) => f(edit first, edit second, edit third))
  })
}
