// The words that the package's claims are written in. None of this is compiled, and none of it uses
// the code that it describes.

pub spec fn all_different(ids: [u64]) -> Bool {
  every row in 0..ids.size {
    every earlier in 0..row { ids[earlier] != ids[row] }
  }
}

pub spec fn is_repeated(ids: [u64], id: u64) -> Bool {
  any row in 0..ids.size {
    any earlier in 0..row { ids[earlier] == id and ids[row] == id }
  }
}

// Whether a list has this identifier twice, and no smaller one twice.
pub spec fn is_smallest_repeat(ids: [u64], id: u64) -> Bool {
  is_repeated(ids, id) and every row in 0..ids.size {
    every earlier in 0..row { ids[earlier] != ids[row] or id <= ids[row] }
  }
}
