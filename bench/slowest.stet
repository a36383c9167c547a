// Times the slowest orders that are known for a million rows, and some partial shuffles.
import random

import ./lists/orders { Order }
import ./lists/swaps { rows, swapped }
import ./tools/report
import ./tools/resorts { Timer }

fn print_times(edit timer: Timer, name: Str, new_ids: [u64]) {
  old_ids = swapped(0)
  report.print_row(name, [
    timer.resorts(old_ids, new_ids, none),
    timer.resorts(old_ids, new_ids, 500_000),
  ])
}

fn main() {
  var timer = Timer(), rng = random.new(1)
  Console.print("How many times as long as a re-sort each order takes")
  report.print_titles(["no name", "named"])

  // The first two start well as bits, which wastes the most work before they're given up on.
  slowest: List<(Str, Order)> = [
    ("drift, then 80%", [(rows / 4, :drifted(1.0, 2)), (3 * rows / 4, :shuffled(0.8))]),
    ("4%, then 80%", [(rows / 4, :shuffled(0.04)), (3 * rows / 4, :shuffled(0.8))]),
    ("25% shuffled", [(rows, :shuffled(0.25))]),
  ]

  for (name, order) in slowest {
    print_times(edit timer, name, orders.ids_in(order, edit rng))
  }

  for swaps in [400_000, 800_000, 1_000_000, 2_500_000] {
    print_times(edit timer, "{swaps} swaps", swapped(swaps))
  }

  Console.print("checksum {timer.planner.checksum}")
}
