// Times the slowest orders that are known for a million rows, and some partial shuffles.
import random

import ./lists/orders { Order }
import ./lists/swaps { rows, swapped }
import ./resorts { Timer }

fn print_times(edit timer: Timer, name: Str, new_ids: [u64]) {
  times = [timer.resorts(new_ids, none), timer.resorts(new_ids, 500_000)]
  Console.print(times.map(time => time.to_fixed(2).pad_start(8)).join("") + "  {name}")
}

fn main() {
  var timer = Timer(), rng = random.new(1)
  Console.print("Re-sorts with no name, and with one")

  // The first two start well as bits, which wastes the most work before they're given up on.
  slowest: List<Order> = [
    [(rows / 4, :drifted(1.0, 2)), (3 * rows / 4, :shuffled(0.8))],
    [(rows / 4, :shuffled(0.04)), (3 * rows / 4, :shuffled(0.8))],
    [(rows, :shuffled(0.25))],
  ]

  for order in slowest {
    print_times(edit timer, "{order}", orders.ids_in(order, edit rng))
  }

  for swaps in [400_000, 800_000, 1_000_000, 2_500_000] {
    print_times(edit timer, "{swaps} swaps", swapped(swaps))
  }

  Console.print("checksum {timer.checksum}")
}
