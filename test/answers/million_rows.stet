// Plans a million rows in one workspace, replays the steps and the blocks, and checks that the
// steps are the fewest.
import reorder { TooManyBlocks }

import ../../bench/lists/app_history
import ../../bench/lists/patterns { Pattern, IdSpread }
import ../../bench/lists/swaps { swapped }
import ../../parts/radix { multipliers }
import ../../tests/helpers { check_that, id_of }

const rows = 1_000_000
const piece_size = 4096

// A list that's kept in pieces, since a million insertions into a plain one would take minutes.
type Pieces { pieces: List<List<u64>> }

fn Pieces.new(ids: [u64]) -> Pieces {
  Pieces { pieces: ids.chunks(piece_size).map(piece => copy piece) }
}

fn Pieces.remove(edit self, position: Int) -> u64 {
  var at = position, number = 0
  while at >= @pieces[number].size {
    at -= @pieces[number].size
    number += 1
  }

  @pieces[number].remove(at)
}

fn Pieces.insert(edit self, position: Int, id: u64) {
  var at = position, number = 0
  while at > @pieces[number].size {
    at -= @pieces[number].size
    number += 1
  }

  @pieces[number].insert(at, id)
  if @pieces[number].size > 2 * piece_size {
    back = @pieces[number].split_off(piece_size)
    @pieces.insert(number + 1, back)
  }
}

// The textbook way, with a hash table and a binary search.
fn fewest_steps(old_ids: [u64], new_ids: [u64]) -> Int {
  var old_rows = Map<u64, Int>(), tops = List<Int>(), inserted = 0
  for row, id in old_ids { old_rows[id] = row }
  for id in new_ids {
    if old_rows.get(id) is some(row) {
      pile = tops.partition_point(top => top < row)
      if pile == tops.size { tops.push(row) } else { tops[pile] = row }
    } else {
      inserted += 1
    }
  }

  old_ids.size + inserted - tops.size
}

// Returns the rows that have a step.
fn check_steps(old_ids: [u64], new_ids: [u64], dragged: u64?, edit workspace: [u32]) -> Set<u64> {
  var list = Pieces(old_ids), touched = Set<u64>()
  reorder.each_step(old_ids, new_ids, edit workspace, step => {
    id = id_of(step)
    check_that(not touched.has(id), "no row is in two steps")
    touched.add(id)

    if step is :remove(_, at) | :move(_, at, _) {
      check_that(list.remove(at) == id, "a step names the row at its position")
    }

    if step is :insert(_, at) | :move(_, _, at) { list.insert(at, id) }
  }, dragged)

  check_that(list.pieces.flatten() == new_ids, "the steps give the new list")
  check_that(touched.size == fewest_steps(old_ids, new_ids), "the steps are the fewest")
  touched
}

// Applies the blocks by position, and returns how many there are.
fn check_blocks(
  old_ids: [u64],
  new_ids: [u64],
  dragged: u64?,
  edit workspace: [u32],
  step_count: Int,
) -> Int {
  in_old = Set.of(old_ids)
  var list = Pieces(old_ids), count = 0, covered = 0
  reorder.each_block(old_ids, new_ids, edit workspace, block => {
    ids = match block {
      :remove(size, row) | :move(size, row, _, _, _, _) => old_ids[row..row + size]
      :insert(size, row, _) => new_ids[row..row + size]
    }

    if block is :remove(_, at) | :move(_, _, _, at, _, _) {
      for id in ids {
        check_that(list.remove(at) == id, "a block's rows are at its position")
      }
    }

    if block is :insert(_, at, _) | :move(_, _, _, _, at, _) {
      for offset, id in ids { list.insert(at + offset, id) }
    }

    if block is :insert(_, row, after) | :move(_, _, row, _, _, after) {
      ahead = new_ids[..row].find_last_where(id => block is :insert(..) or in_old.has(id))
      check_that(after == new_ids.get(ahead else -1), "a block is after the row ahead of it")
      check_that(new_ids[row..row + ids.size] == ids, "a block's rows are at its new row")
    }

    count += 1
    covered += ids.size
  }, dragged: dragged)

  check_that(list.pieces.flatten() == new_ids, "the blocks give the new list")
  check_that(covered == step_count, "the blocks have as many rows as there are steps")
  count
}

// Returns how many blocks there are by the refusal of a limit of 0.
fn count_blocks(old_ids: [u64], new_ids: [u64], dragged: u64?, edit workspace: [u32]) -> Int {
  blocks = reorder.list_blocks(
    old_ids,
    new_ids,
    edit workspace,
    0,
    dragged,
  ) catch TooManyBlocks(e) {
    return e.count
  }

  check_that(blocks.is_empty(), "a limit of 0 gives no block")
  0
}

fn check_change(
  name: Str,
  old_ids: [u64],
  new_ids: [u64],
  edit workspace: [u32],
  dragged: u64? = none,
) {
  touched = check_steps(old_ids, new_ids, dragged, edit workspace)
  steps = touched.size
  blocks = check_blocks(old_ids, new_ids, dragged, edit workspace, steps)
  check_that(
    count_blocks(old_ids, new_ids, dragged, edit workspace) == blocks,
    "a refusal counts the blocks",
  )
  if dragged is some(id) { check_moved(old_ids, new_ids, id, touched, edit workspace) }
  Console.print("{name}: {steps} steps in {blocks} blocks")
}

// The dragged row has passed another, and moving it takes no extra step.
fn check_moved(
  old_ids: [u64],
  new_ids: [u64],
  dragged: u64,
  touched: Set<u64>,
  edit workspace: [u32],
) {
  others = reorder.list_steps(
    old_ids.filter(id => id != dragged),
    new_ids.filter(id => id != dragged),
    edit workspace,
  )

  check_that(touched.has(dragged), "the dragged row moves")
  check_that(
    others.size == touched.size - 1 and others.all(step => touched.has(id_of(step))),
    "the other rows move as if it were in neither list",
  )
}

// Adds a row to both lists, just ahead of one that stays in the old list and just behind it in the
// new.
fn check_drag(name: Str, old_ids: [u64], new_ids: [u64], edit workspace: [u32]) {
  touched = Set.of(reorder.list_steps(old_ids, new_ids, edit workspace).map(id_of))
  staying = new_ids.filter(id => not touched.has(id))
  passed = staying[staying.size / 2]
  dragged = u64.max_value()
  var olds = copy old_ids, news = copy new_ids
  olds.insert(old_ids.find(passed) else panic("it stays"), dragged)
  news.insert(1 + (new_ids.find(passed) else panic("it stays")), dragged)
  check_change("{name}, with a drag", olds, news, edit workspace, dragged)
}

// The longer part of a rotated list has to stay, though each of its rows has passed others.
fn check_needed_row(old_ids: [u64], edit workspace: [u32]) {
  new_ids = patterns.new_list(old_ids, :rotated)
  usual = reorder.list_steps(old_ids, new_ids, edit workspace)
  named = reorder.list_steps(old_ids, new_ids, edit workspace, dragged: old_ids[rows / 2])
  check_that(named == usual, "a name never adds a step")
}

fn duplicate_in(old_ids: [u64], new_ids: [u64], edit workspace: [u32]) -> reorder.Duplicate? {
  _ = reorder.list_steps(old_ids, new_ids, edit workspace) catch reorder.Duplicate(e) { return e }
  none
}

fn check_duplicates(ids: [u64], edit workspace: [u32]) {
  var repeated = copy ids
  repeated[rows / 2] = ids[0]
  check_that(duplicate_in(repeated, ids, edit workspace) == :in_old(ids[0]), "an old duplicate")
  check_that(duplicate_in(ids, repeated, edit workspace) == :in_new(ids[0]), "a new duplicate")
}

// Newton's method, which doubles the correct bits each time.
fn inverse_of(odd: u64) -> u64 {
  var inverse = odd
  for _ in 0..5 { inverse = inverse *% (2 -% odd *% inverse) }
  inverse
}

// Identifiers that crowd the first bucket under each multiplier, and nearly all share it under the
// last, which is the one that the sort is left with.
fn crowded_ids() -> List<u64> {
  inverses = multipliers.map(multiplier => inverse_of(multiplier))
  List.filled_by(rows, row => u64(row + 1) *% inverses[min(row % 1000, inverses.size - 1)])
}

// This takes seconds. If a crowded bucket took quadratic time, it would take many minutes.
fn check_crowded(edit workspace: [u32]) {
  old_ids = crowded_ids()
  new_ids = patterns.new_list(old_ids, :shuffled)
  start = Clock.monotonic()
  reorder.each_step(old_ids, new_ids, edit workspace, _ => {})
  Console.print("crowded identifiers took {(Clock.monotonic() - start).ms()} ms")
  all_same = List.filled(rows, u64(7))
  check_that(duplicate_in(old_ids, all_same, edit workspace) == :in_new(7), "one id throughout")
  check_that(Clock.monotonic() - start < 60s, "crowded identifiers don't take quadratic time")

  check_change("crowded identifiers, shuffled", old_ids, new_ids, edit workspace)
}

fn main() {
  var workspace = List.filled(reorder.workspace_size(rows), u32(0))

  // Each change is tried once, and the kinds of identifier take turns.
  for turn, change in Pattern.all {
    kind = IdSpread.all[turn % IdSpread.all.size]
    old_ids = patterns.old_list(kind, rows)
    new_ids = patterns.new_list(old_ids, change)
    check_change("{kind.name} identifiers, {change.name}", old_ids, new_ids, edit workspace)
  }

  lists = app_history.history(:stamps, rows, 1)
  for turn, change in app_history.AppChange.all {
    check_change("an app's list, {change.name}", lists[turn], lists[turn + 1], edit workspace)
  }

  check_change("a fifth in place", swapped(0), swapped(800_000), edit workspace)

  shorter = app_history.history(:keys, rows - 1, 1)
  for change in [app_history.AppChange.reshuffled, :drifted, :refreshed] {
    turn = Int(change)
    check_drag("an app's list, {change.name}", shorter[turn], shorter[turn + 1], edit workspace)
  }

  check_needed_row(patterns.old_list(:random, rows), edit workspace)

  check_duplicates(patterns.old_list(:random, rows), edit workspace)
  check_crowded(edit workspace)
}
