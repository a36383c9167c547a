// Times each pattern of change, for each spread of identifiers. The argument is the number of rows.
import reorder

import ./lists/patterns { Pattern, IdSpread }

const rounds = 7

// Returns the best time. Every part of each step is used, so that none of the work is dropped.
fn best_time(old_ids: [u64], new_ids: [u64], edit workspace: [u32]) -> (Duration, u64) {
  var best = 1h, checksum = u64(0)
  for _ in 0..rounds {
    start = Clock.monotonic()
    reorder.each_step(old_ids, new_ids, edit workspace, step => {
      checksum = checksum +% match step {
        :remove(id, at) | :insert(id, at) => id ^ u64(at)
        :move(id, source, target) => (id +% u64(source)) ^ u64(target)
      }
    })

    best = min(best, Clock.monotonic() - start)
  }

  (best, checksum)
}

fn main() -> u8 {
  argument = if Env.args() is [text] { text.to_int() } else { 1_000_000 }
  rows = reorder.RowCount.of(argument else -1) else {
    Log.line("the argument should be a number of rows")
    return 2
  }

  var workspace = List.filled(reorder.workspace_size(rows), u32(0)), checksum = u64(0)
  Console.print("{rows} rows, in {4 * workspace.size} bytes, in milliseconds")
  Console.print(" ".repeat(10) + IdSpread.all.map(kind => kind.name.pad_start(10)).join(""))

  for pattern in Pattern.all {
    var line = pattern.name.pad_end(10)
    for kind in IdSpread.all {
      old_ids = patterns.old_list(kind, rows)
      (time, sum) = best_time(old_ids, patterns.new_list(old_ids, pattern), edit workspace)
      checksum = checksum +% sum
      line.add((time.float_seconds() * 1000.0).to_fixed(2).pad_start(10))
    }

    Console.print(line)
  }

  Console.print("checksum {checksum}")
  0
}
