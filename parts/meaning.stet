// What a step is, and the words that the package's claims are written in. Those are never compiled,
// and use none of the code that they describe.

// One change to a list. Positions count from 0, in the list as the earlier steps have left it.
pub type Step =
  | remove(id: u64, at: Size)
  | move(id: u64, from: Size, to: Size)  // `to` is where the row is once it has moved.
  | insert(id: u64, at: Size)

pub spec fn all_different(ids: [u64]) -> Bool {
  every row in 0..ids.size {
    every earlier in 0..row { ids[earlier] != ids[row] }
  }
}

pub spec fn is_repeated(ids: [u64], id: u64) -> Bool {
  any row in 0..ids.size {
    any earlier in 0..row { ids[earlier] == id and ids[row] == id }
  }
}

// Whether a list has this identifier twice, and no smaller one twice.
pub spec fn is_smallest_repeat(ids: [u64], id: u64) -> Bool {
  is_repeated(ids, id) and every row in 0..ids.size {
    every earlier in 0..row { ids[earlier] != ids[row] or id <= ids[row] }
  }
}

// What's promised of the steps whichever row is named. What a name does is claimed separately, in
// reorder.stet, as is that the same lists and name always get the same steps.
pub spec fn keep_rules(old_ids: [u64], steps: [Step], new_ids: [u64]) -> Bool {
  opaque

  leads_to(old_ids, steps, new_ids)
    and are_fewest(old_ids, steps, new_ids)
    and touch_once(steps)
    and are_at_their_rows(old_ids, steps, new_ids)
    and are_in_order(steps)
}

pub spec fn id_of(step: Step) -> u64 {
  match step {
    :remove(id, _) | :move(id, _, _) | :insert(id, _) => id
  }
}

// Whether each step can be applied in turn, and they turn `ids` into `goal`.
pub spec fn leads_to(ids: [u64], pending: [Step], goal: [u64]) -> Bool {
  step = pending.first() else return ids == goal
  match step {
    :remove(id, at) => ids.get(at) == id and leads_to(without(ids, at), pending[1..], goal)
    :insert(id, at) => at <= ids.size and leads_to(inserted(ids, at, id), pending[1..], goal)
    :move(id, at, to) => ids.get(at) == id
      and to < ids.size
      and leads_to(inserted(without(ids, at), to, id), pending[1..], goal)
  }
}

// Whether no list of fewer steps, of any kinds and in any order, would do.
pub spec fn are_fewest(old_ids: [u64], steps: [Step], new_ids: [u64]) -> Bool {
  every others: List<Step> {
    if leads_to(old_ids, others, new_ids) { steps.size <= others.size }
  }
}

// Whether no row is in two steps.
pub spec fn touch_once(steps: [Step]) -> Bool {
  every index in 0..steps.size {
    every earlier in 0..index { id_of(steps[earlier]) != id_of(steps[index]) }
  }
}

// Whether only rows that are in both lists move, and only the others are removed or inserted, each
// at its row in the list that has it.
pub spec fn are_at_their_rows(old_ids: [u64], steps: [Step], new_ids: [u64]) -> Bool {
  every step in steps {
    match step {
      :remove(id, at) => old_ids.get(at) == id and not new_ids.has(id)
      :move(id, _, _) => old_ids.has(id) and new_ids.has(id)
      :insert(id, at) => new_ids.get(at) == id and not old_ids.has(id)
    }
  }
}

// Whether the removals come first and go backward, and the insertions come last and go forward.
pub spec fn are_in_order(steps: [Step]) -> Bool {
  every index in 0..steps.size {
    every earlier in 0..index { may_follow(steps[earlier], steps[index]) }
  }
}

pub spec fn may_follow(earlier: Step, later: Step) -> Bool {
  if later is :remove(_, at) { return earlier is :remove(_, before) and before > at }
  if earlier is :insert(_, before) { return later is :insert(_, at) and before < at }
  true
}

pub spec fn is_moved(steps: [Step], id: u64) -> Bool {
  any step in steps { step is :move(moved, _, _) and moved == id }
}

// Whether a row is in both lists, and some way from one to the other moves it, in no more steps
// than `most`.
pub spec fn could_move(old_ids: [u64], most: Int, new_ids: [u64], id: u64) -> Bool {
  old_ids.has(id) and new_ids.has(id) and any others: List<Step> {
    leads_to(old_ids, others, new_ids) and others.size <= most and is_moved(others, id)
  }
}

// Whether this row and some other are in both lists, in opposite orders.
pub spec fn has_passed(old_ids: [u64], new_ids: [u64], id: u64) -> Bool {
  any other in new_ids {
    are_swapped(old_ids, new_ids, id, other) or are_swapped(old_ids, new_ids, other, id)
  }
}

pub spec fn are_swapped(old_ids: [u64], new_ids: [u64], first: u64, second: u64) -> Bool {
  is_ahead(old_ids, first, second) and is_ahead(new_ids, second, first)
}

pub spec fn is_ahead(ids: [u64], first: u64, second: u64) -> Bool {
  any row in 0..ids.size {
    any earlier in 0..row { ids[earlier] == first and ids[row] == second }
  }
}

pub spec fn without(ids: [u64], at: Int) -> [u64] {
  require 0 <= at < ids.size

  ids[..at] + ids[at + 1..]
}

pub spec fn inserted(ids: [u64], at: Int, id: u64) -> [u64] {
  require 0 <= at <= ids.size

  ids[..at] + [id] + ids[at..]
}
