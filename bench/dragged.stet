// Times a million rows' steps with a dragged row, against a full re-sort's with none.
import random
import reorder

import ./lists/app_history
import ./lists/drift
import ./lists/patterns

const rows = 1_000_000
const rounds = 7

type Bench { workspace: List<u32>, sorted: List<u64>, resorted: List<u64>, checksum: u64 = 0 }

// Returns the best time in milliseconds.
fn Bench.time(edit self, old_ids: [u64], new_ids: [u64], dragged: u64?) -> F64 {
  var best = 1h, sum = u64(0)
  for _ in 0..rounds {
    start = Clock.monotonic()
    reorder.each_step(old_ids, new_ids, edit @workspace, step => {
      sum = sum +% match step {
        :remove(id, at) | :insert(id, at) => id ^ u64(at)
        :move(id, from, to) => (id +% u64(from)) ^ u64(to)
      }
    }, dragged)

    best = min(best, Clock.monotonic() - start)
  }

  @checksum = @checksum +% sum
  best.float_seconds() * 1000.0
}

// It names a few of the rows that would have stayed, and the slowest counts.
fn Bench.compare(edit self, name: Str, old_ids: [u64], new_ids: [u64]) {
  moved = Set.of(reorder.list_steps(old_ids, new_ids, edit @workspace).filter_map(step => {
    if step is :move(id, _, _) | :insert(id, _) { id } else { none }
  }))

  staying = new_ids.filter(id => not moved.has(id))
  var slowest = 0.0
  for turn in 1..=3 {
    slowest = max(slowest, @time(old_ids, new_ids, staying.get(staying.size * turn / 4) else 0))
  }

  // A shared machine's speed wanders, so the re-sort is timed again for each line.
  resort = @time(copy @sorted, copy @resorted, none)
  unnamed = @time(old_ids, new_ids, none)
  Console.print(name.pad_end(16) + cell(unnamed) + cell(slowest) + cell(slowest / resort))
}

fn cell(number: F64) -> Text { number.to_fixed(2).pad_start(12) }

// The same identifiers and reach always give the same list.
fn fixed_drift(ids: [u64], reach: Int) -> List<u64> {
  var rng = random.new(3)
  drift.drifted(ids, reach, edit rng)
}

fn main() {
  lists = app_history.history(:keys, rows, 1)
  workspace = List.filled(reorder.workspace_size(rows), u32(0))
  var bench = Bench { workspace, sorted: lists[0], resorted: lists[1] }
  Console.print("Milliseconds, and how many times as long as a re-sort a name takes")
  Console.print(
    " ".repeat(16) + ["no name", "named", "re-sorts"].map(t => t.pad_start(12)).join("")
  )
  for turn, change in app_history.AppChange.all {
    bench.compare(change.name, lists[turn], lists[turn + 1])
  }

  ids = patterns.old_list(:random, rows)
  for change in patterns.Pattern.all {
    bench.compare(change.name, ids, patterns.new_list(ids, change))
  }

  for reach in [300, 1000, 3000, 10_000, 30_000, 100_000, 300_000] {
    bench.compare("drift of {reach}", ids, fixed_drift(ids, reach))
  }

  // These have too many piles for an array, and tops that are too far apart for bits.
  for reach in [10_000, 1_000_000] {
    mixed = fixed_drift(ids[..rows / 5], 1) + fixed_drift(ids[rows / 5..], reach)
    bench.compare("mixed, {reach}", ids, mixed)
  }

  for hands in [2, 10, 1000] {
    dealt = List.filled_by(rows, row => ids[row % hands * (rows / hands) + row / hands])
    bench.compare("{hands} interleaved", ids, dealt)
    bench.compare("{hands} parted", dealt, ids)
  }

  Console.print("checksum {bench.checksum}")
}
