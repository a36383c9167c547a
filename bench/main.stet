// Times each pattern of change, for each spread of identifiers. The argument is the number of rows.
import reorder

import ./lists/patterns { IdSpread, Pattern }
import ./tools/planner { Planner }
import ./tools/report
import ./tools/timing

fn main() -> u8 {
  argument = if Env.args() is [text] { text.to_int() } else { 1_000_000 }
  rows = reorder.RowCount.of(argument else -1) else {
    Log.line("the argument should be a number of rows")
    return 2
  }

  var planner = Planner(rows)
  Console.print("{rows} rows, in {planner.bytes()} bytes, in milliseconds")
  report.print_titles(IdSpread.all.map(kind => kind.name))

  for pattern in Pattern.all {
    report.print_row(pattern.name, IdSpread.all.map(kind => {
      old_ids = patterns.old_list(kind, rows)
      new_ids = patterns.new_list(old_ids, pattern)
      timing.take_turns(1, _ => planner.each_step(old_ids, new_ids)).best_milliseconds(0)
    }))
  }

  Console.print("checksum {planner.checksum}")
  0
}
