// Times shuffles that leave some of a million rows in place, against the limits in README.md.
import ../../bench/lists/swaps { swapped }
import ../../bench/tools/resorts { Timer }

fn is_quick(edit timer: Timer, swaps: Size, dragged: u64?, limit: F64) -> Bool {
  time = timer.resorts(swapped(0), swapped(swaps), dragged)
  name = if dragged is some(id) { "naming {id}" } else { "no name" }
  Console.print("{swaps} swaps, {name}: {time.to_fixed(2)} re-sorts, and the limit is {limit}")
  time <= limit
}

fn main() -> u8 {
  var timer = Timer()
  verdicts = [
    is_quick(edit timer, 400_000, 500_000, 3.0),
    is_quick(edit timer, 800_000, 500_000, 3.0),
    is_quick(edit timer, 1_000_000, 500_000, 3.0),
    is_quick(edit timer, 2_500_000, none, 2.0),
  ]

  u8(verdicts.has(false))
}
