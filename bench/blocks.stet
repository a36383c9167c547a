// Times blocks against the same lists' steps. The argument is the number of rows.
import reorder

import ./lists/app_history
import ./lists/patterns
import ./tools/planner { Planner }
import ./tools/report
import ./tools/timing

type Call = each_step | each_block | each_limited | list_steps | list_blocks | list_limited

// A short list is planned many times over, to make up a million rows.
type Bench { planner: Planner, repeats: Size }

fn Bench.compare(edit self, name: Str, old_ids: [u64], new_ids: [u64]) {
  limit = @planner.list_blocks(old_ids, new_ids, none).size
  times = timing.take_turns(
    Call.all.size,
    job => for _ in 0..@repeats {
      match Call.all[job] {
        :each_step => @planner.each_step(old_ids, new_ids)
        :each_block => @planner.each_block(old_ids, new_ids, none)
        :each_limited => @planner.each_block(old_ids, new_ids, limit)
        :list_steps => _ = @planner.list_steps(old_ids, new_ids)
        :list_blocks => _ = @planner.list_blocks(old_ids, new_ids, none)
        :list_limited => _ = @planner.list_blocks(old_ids, new_ids, limit)
      }
    },
  )

  report.print_row(name, Call.all.map(call => match call {
    :each_step | :list_steps => times.best_milliseconds(Int(call))
    :each_block | :each_limited => times.ratio(Int(call), Int(Call.each_step))
    :list_blocks | :list_limited => times.ratio(Int(call), Int(Call.list_steps))
  }))
}

fn main() -> u8 {
  rows = if Env.args() is [text] { text.to_int() else 0 } else { 1_000_000 }
  if not (1 <= rows <= reorder.max_rows) {
    Log.line("the argument should be a number of rows")
    return 2
  }

  var bench = Bench { planner: Planner(rows), repeats: 1_000_000.ceil_div(rows) }
  Console.print("Milliseconds for a million rows' steps, and how many times as long blocks take")
  report.print_titles(Call.all.map(call => call.name))

  ids = patterns.old_list(:random, rows)
  for change in patterns.Pattern.all {
    bench.compare(change.name, ids, patterns.new_list(ids, change))
  }

  bench.compare("emptied", ids, [])
  bench.compare("filled", [], ids)

  lists = app_history.history(:keys, rows, 1)
  for turn, change in app_history.AppChange.all {
    bench.compare(change.name, lists[turn], lists[turn + 1])
  }

  Console.print("checksum {bench.planner.checksum}")
  0
}
