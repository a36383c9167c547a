// What a step is, and the words that the package's claims are written in. Those are never compiled,
// and use none of the code that they describe.

// One change to a list. Positions count from 0, in the list as the earlier steps have left it.
pub type Step =
  | remove(id: u64, at: Size)
  | move(id: u64, from: Size, to: Size)  // `to` is where the row is once it has moved.
  | insert(id: u64, at: Size)

pub spec fn all_different(ids: [u64]) -> Bool {
  every row in 0..ids.size {
    every earlier in 0..row { ids[earlier] != ids[row] }
  }
}

pub spec fn is_repeated(ids: [u64], id: u64) -> Bool {
  any row in 0..ids.size {
    any earlier in 0..row { ids[earlier] == id and ids[row] == id }
  }
}

// Whether a list has this identifier twice, and no smaller one twice.
pub spec fn is_smallest_repeat(ids: [u64], id: u64) -> Bool {
  is_repeated(ids, id) and every row in 0..ids.size {
    every earlier in 0..row { ids[earlier] != ids[row] or id <= ids[row] }
  }
}

pub spec fn id_of(step: Step) -> u64 {
  match step {
    :remove(id, _) | :move(id, _, _) | :insert(id, _) => id
  }
}

// Whether each step can be applied in turn, and they turn `ids` into `goal`.
pub spec fn leads_to(ids: [u64], pending: [Step], goal: [u64]) -> Bool {
  step = pending.first() else return ids == goal
  match step {
    :remove(id, at) => ids.get(at) == id and leads_to(without(ids, at), pending[1..], goal)
    :insert(id, at) => at <= ids.size and leads_to(inserted(ids, at, id), pending[1..], goal)
    :move(id, at, to) => ids.get(at) == id
      and to < ids.size
      and leads_to(inserted(without(ids, at), to, id), pending[1..], goal)
  }
}

pub spec fn without(ids: [u64], at: Int) -> [u64] {
  require 0 <= at < ids.size

  ids[..at] + ids[at + 1..]
}

pub spec fn inserted(ids: [u64], at: Int, id: u64) -> [u64] {
  require 0 <= at <= ids.size

  ids[..at] + [id] + ids[at..]
}
