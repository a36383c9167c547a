// Times an app's changes. The argument is the number of rounds, and the best one counts.
import reorder

import ./lists/app_history { AppChange, IdScheme }

const total_rows = 1_000_000

// Plans every change to every list, and returns the time that each kind of change took.
fn plan_all(
  histories: [List<List<u64>>],
  edit workspace: [u32],
  edit checksum: u64,
) -> List<Duration> {
  var times = List.filled(AppChange.all.size, 0s)
  for lists in histories {
    for turn in 0..times.size {
      start = Clock.monotonic()
      var sum = u64(0)
      reorder.each_step(lists[turn], lists[turn + 1], edit workspace, step => {
        sum = sum.rotate_left(1) +% match step {
          :remove(id, at) => id ^ u64(at)
          :move(id, source, target) => (id +% u64(source)) ^ u64(target)
          :insert(id, at) => id -% u64(at)
        }
      })

      times[turn] += Clock.monotonic() - start
      checksum = checksum.rotate_left(1) +% sum
    }
  }

  times
}

fn cell(time: Duration) -> Text { (time.float_seconds() * 1000.0).to_fixed(2).pad_start(10) }

fn main() {
  rounds = if Env.args() is [text] and text.to_int() is some(count) { count } else { 10 }
  var workspace = List.filled(reorder.workspace_size(total_rows), u32(0))
  var checksum = u64(0), total = 0s
  Console.print("Milliseconds for {total_rows} rows in all, in {4 * workspace.size} bytes")
  Console.print(" ".repeat(15) + AppChange.all.map(change => change.name.pad_start(10)).join(""))

  for rows in [total_rows, 50_000, 1000] {
    for kind in IdScheme.all {
      histories = List.filled_by(total_rows / rows, seed => app_history.history(kind, rows, seed))
      var best = plan_all(histories, edit workspace, edit checksum)
      for _ in 1..rounds {
        for turn, time in plan_all(histories, edit workspace, edit checksum) {
          best[turn] = min(best[turn], time)
        }
      }

      for time in best { total += time }
      Console.print("{rows} {kind.name}".pad_end(15) + best.map(time => cell(time)).join(""))
    }
  }

  Console.print("total {cell(total).trim()}, checksum {checksum}")
}
