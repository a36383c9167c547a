// Measures a million rows' steps in re-sorts, which is how README.md gives its limits. A re-sort is
// `each_step` from 0, 1, 2… to a full shuffle of those, with no name.
import ../lists/swaps { rows, swapped }
import ./planner { Planner }
import ./timing

pub type Timer { sorted: List<u64>, shuffled: List<u64>, pub planner: Planner }

pub fn Timer.new() -> Timer {
  Timer { sorted: swapped(0), shuffled: swapped(10_000_000), planner: Planner(rows) }
}

// Returns how many times as long as a re-sort these steps take.
pub fn Timer.resorts(edit self, old_ids: [u64], new_ids: [u64], dragged: u64?) -> F64 {
  times = timing.take_turns(2, job => if job == 0 {
    @planner.each_step(@sorted, @shuffled)
  } else {
    @planner.each_step(old_ids, new_ids, dragged)
  })

  times.ratio(1, 0)
}
