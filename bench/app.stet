// Times an app's changes. The argument is the number of rounds, and the best one counts.
import ./lists/app_history { AppChange, IdScheme }
import ./tools/planner { Planner }
import ./tools/report
import ./tools/timing

const total_rows = 1_000_000

// Returns the milliseconds that each kind of change takes, for all of the lists together. Each list
// goes through all of its changes before the next one starts, as it would in an app.
fn time_changes(histories: [List<List<u64>>], rounds: Size, edit planner: Planner) -> List<F64> {
  changes = AppChange.all.size
  times = timing.take_turns(histories.size * changes, job => {
    lists = histories[job / changes]
    planner.each_step(lists[job % changes], lists[job % changes + 1])
  }, rounds)

  var totals = List.filled(changes, 0.0)
  for job in 0..histories.size * changes { totals[job % changes] += times.best_milliseconds(job) }
  totals
}

fn main() -> u8 {
  rounds = if Env.args() is [text] { text.to_int() else 0 } else { timing.usual_rounds }
  if rounds < 1 {
    Log.line("the argument should be a number of rounds")
    return 2
  }

  var planner = Planner(total_rows), total = 0.0
  Console.print("Milliseconds for {total_rows} rows in all, in {planner.bytes()} bytes")
  report.print_titles(AppChange.all.map(change => change.name))

  for rows in [total_rows, 50_000, 1000] {
    for kind in IdScheme.all {
      histories = List.filled_by(total_rows / rows, seed => app_history.history(kind, rows, seed))
      times = time_changes(histories, rounds, edit planner)
      for time in times { total += time }
      report.print_row("{rows} {kind.name}", times)
    }
  }

  Console.print("total {total.to_fixed(2)}, checksum {planner.checksum}")
  0
}
