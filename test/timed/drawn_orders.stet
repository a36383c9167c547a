// Whatever order a million rows are put in, their steps take at most two re-sorts, or three with a
// name. The argument is how many orders to draw, and a few hundred make a search for the slowest.
import random

import ../../bench/lists/orders
import ../../bench/lists/swaps { rows, swapped }
import ../../bench/tools/resorts { Timer }

fn main() -> u8 {
  count = if Env.args() is [text] and text.to_int() is some(number) { number } else { 10 }
  old_ids = swapped(0)
  var timer = Timer(), too_slow = 0
  Console.print("Re-sorts with no name, and with one")
  for seed in 0..count {
    var rng = random.new(seed)
    order = orders.draw(rows, edit rng)
    new_ids = orders.ids_in(order, edit rng)
    unnamed = timer.resorts(old_ids, new_ids, none)
    named = timer.resorts(old_ids, new_ids, u64(rng.below(rows)))
    Console.print("{unnamed.to_fixed(2)} {named.to_fixed(2)} {order}")
    too_slow += Int(unnamed > 2.0 or named > 3.0)
  }

  Console.print("{too_slow} of {count} orders took too long")
  u8(too_slow > 0)
}
