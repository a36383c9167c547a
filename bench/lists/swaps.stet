// A million rows, shuffled as much or as little as is wanted.

pub const rows = 1_000_000

// Returns 0, 1, 2… after this many swaps of two rows, which are always drawn the same way.
pub fn swapped(swaps: Size) -> List<u64> {
  var ids = List.filled_by(rows, row => u64(row)), x = 1
  for _ in 0..swaps {
    x = 48_271 * x % 2_147_483_647
    first = x % rows
    x = 48_271 * x % 2_147_483_647
    ids.swap(first, x % rows)
  }

  ids
}
