// Times blocks against the same lists' steps. The argument is the number of rows.
import reorder { Block, BlockLimit, Step }

import ./lists/app_history
import ./lists/patterns

const rounds = 7

// Every part of a step or a block is used, so that none of the work is dropped.
inline fn step_sum(step: Step) -> u64 {
  match step {
    :remove(id, at) | :insert(id, at) => id ^ u64(at)
    :move(id, from, to) => (id +% u64(from)) ^ u64(to)
  }
}

inline fn block_sum(block: Block) -> u64 {
  match block {
    :remove(count, row) => u64.wrap(count ^ row)
    :insert(count, row, after) => u64.wrap(count ^ row) +% (after else 1)
    :move(count, old_row, new_row, from, to, after) =>
      u64.wrap(count ^ old_row ^ new_row ^ from ^ to) +% (after else 1)
  }
}

type Bench { workspace: List<u32>, repeats: Size, checksum: u64 = 0 }

// Returns the best time in milliseconds.
fn best_time<E>(repeats: Size, run: fn() fails E) -> F64 fails E {
  var best = 1h
  for _ in 0..rounds {
    start = Clock.monotonic()
    for _ in 0..repeats { run() }
    best = min(best, Clock.monotonic() - start)
  }

  best.float_seconds() * 1000.0
}

fn Bench.compare(edit self, name: Str, old_ids: [u64], new_ids: [u64]) {
  var sum = u64(0)
  limits: List<BlockLimit?> = [none, reorder.list_blocks(old_ids, new_ids, edit @workspace).size]

  each = best_time(@repeats, () => {
    reorder.each_step(old_ids, new_ids, edit @workspace, step => sum = sum +% step_sum(step))
  })

  var line = name.pad_end(12) + cell(each)
  for limit in limits {
    time = best_time(@repeats, () => {
      reorder.each_block(
        old_ids,
        new_ids,
        edit @workspace,
        block => sum = sum +% block_sum(block),
        limit,
      )
    })

    line.add(cell(time / each))
  }

  listed = best_time(@repeats, () => {
    sum = sum +% (reorder.list_steps(old_ids, new_ids, edit @workspace).last().map(step_sum) else 0)
  })

  line.add(cell(listed))
  for limit in limits {
    time = best_time(@repeats, () => {
      blocks = reorder.list_blocks(old_ids, new_ids, edit @workspace, limit)
      sum = sum +% (blocks.last().map(block_sum) else 0)
    })

    line.add(cell(time / listed))
  }

  @checksum = @checksum +% sum
  Console.print(line)
}

fn cell(number: F64) -> Text { number.to_fixed(2).pad_start(12) }

fn main() -> u8 {
  rows = if Env.args() is [text] { text.to_int() else 0 } else { 1_000_000 }
  if not (1 <= rows <= reorder.max_rows) {
    Log.line("the argument should be a number of rows")
    return 2
  }

  workspace = List.filled(reorder.workspace_size(rows), u32(0))
  var bench = Bench { workspace, repeats: 1_000_000.ceil_div(rows) }
  Console.print("Milliseconds for a million rows' steps, and how many times as long blocks take")
  titles = ["", "each_step", "each_block", "limited", "list_steps", "list_blocks", "limited"]
  Console.print(titles.map(title => title.pad_start(12)).join(""))

  ids = patterns.old_list(:random, rows)
  for change in patterns.Pattern.all {
    bench.compare(change.name, ids, patterns.new_list(ids, change))
  }

  bench.compare("emptied", ids, [])
  bench.compare("filled", [], ids)

  lists = app_history.history(:keys, rows, 1)
  for turn, change in app_history.AppChange.all {
    bench.compare(change.name, lists[turn], lists[turn + 1])
  }

  Console.print("checksum {bench.checksum}")
  0
}
