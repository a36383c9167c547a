// Measures a million rows' steps in re-sorts, which is how README.md gives its limits.
import reorder

import ./lists/swaps { rows, swapped }

const rounds = 9

// The old list is always 0, 1, 2…
pub type Timer {
  old_ids: List<u64>,
  resorted: List<u64>,
  workspace: List<u32>,
  pub readonly checksum: u64 = 0,
}

pub fn Timer.new() -> Timer {
  workspace = List.filled(reorder.workspace_size(rows), u32(0))
  Timer { old_ids: swapped(0), resorted: swapped(10_000_000), workspace }
}

// Returns how many times as long as a full re-sort's these steps take. A shared machine's speed
// wanders, so the two calls take turns, and the median counts.
pub fn Timer.resorts(edit self, new_ids: [u64], dragged: u64?) -> F64 {
  var ratios = List<F64>()
  for _ in 0..rounds {
    resort = seconds(@old_ids, @resorted, none, edit @workspace, edit @checksum)
    ratios.push(seconds(@old_ids, new_ids, dragged, edit @workspace, edit @checksum) / resort)
  }

  ratios.sort_by(ratio => ratio)
  ratios[rounds / 2]
}

// Every part of each step is used, so that none of the work is dropped.
fn seconds(
  old_ids: [u64],
  new_ids: [u64],
  dragged: u64?,
  edit workspace: [u32],
  edit checksum: u64,
) -> F64 {
  start = Clock.monotonic()
  var sum = u64(0)
  reorder.each_step(old_ids, new_ids, edit workspace, step => {
    sum = sum +% match step {
      :remove(id, at) | :insert(id, at) => id ^ u64(at)
      :move(id, from, to) => (id +% u64(from)) ^ u64(to)
    }
  }, dragged)

  checksum = checksum +% sum
  (Clock.monotonic() - start).float_seconds()
}
