// Checks the answers for shuffles that leave some of a million rows in place.
import reorder { Step, TooManyBlocks }

import ../../bench/lists/swaps { rows, swapped }
import ../../tests/helpers { Broken, check_that, moved_by }

fn steps_to(new_ids: [u64], dragged: u64? = none) -> List<Step> {
  var workspace = List.filled(reorder.workspace_size(rows), u32(0))
  reorder.list_steps(swapped(0), new_ids, edit workspace, dragged)
}

fn check_moves() {
  check_that(steps_to(swapped(10_000_000)).size == 998_029, "a re-sort's moves")
  for (swaps, moves) in [(400_000, 550_753), (800_000, 798_187), (1_000_000, 864_566)] {
    steps = steps_to(swapped(swaps))
    check_that(steps.size == moves, "the moves after {swaps} swaps")
    check_that(steps_to(swapped(swaps), 500_000) == steps, "a name after {swaps} swaps")
  }

  check_that(not moved_by(steps_to(swapped(800_000))).has(500_000), "500,000 stays")

  nearly_full = swapped(2_500_000)
  usual = steps_to(nearly_full)
  check_that(usual.size == 992_891, "a nearly full shuffle's moves")
  check_that(moved_by(usual).has(500_000), "500,000 moves anyway")
  check_that(not moved_by(usual).has(500_009), "no shortest way moves 500,009")
  for dragged in [u64(500_000), 500_009] {
    check_that(steps_to(nearly_full, dragged) == usual, "naming {dragged} changes nothing")
  }
}

fn check_swapped_neighbors() {
  var new_ids = swapped(800_000)
  new_ids.swap(500_014, 500_015)
  (usual, named) = (steps_to(new_ids), steps_to(new_ids, 500_014))
  check_that(usual.size == 798_188 and named.size == 798_188, "one more move")
  check_that(usual.has(:move(500_015, 699_950, 699_948)), "the later neighbor moves")
  check_that(named.has(:move(500_014, 699_949, 699_950)), "the dragged neighbor moves")
  check_that(
    moved_by(usual).difference(moved_by(named)).keys() == [500_015]
      and moved_by(named).difference(moved_by(usual)).keys() == [500_014],
    "the other rows that move are the same",
  )
}

fn check_replaced_rows() {
  new_ids = swapped(800_000).map(id => if id % 1000 == 999 { id + 1_000_000 } else { id })
  steps = steps_to(new_ids)
  check_that(steps.count(step => step is :remove(..)) == 1000, "the replaced rows are removed")
  check_that(steps.count(step => step is :move(..)) == 797_395, "the moves among replaced rows")
  check_that(steps.count(step => step is :insert(..)) == 1000, "their replacements are inserted")
  check_that(steps_to(new_ids, 500_000) == steps, "a name among replaced rows")
  check_refusal(new_ids, limit: 0, blocks: 799_385)
}

fn check_refusal(new_ids: [u64], limit: Size, blocks: Size) {
  var workspace = List.filled(reorder.workspace_size(rows), u32(0)), given = 0
  reorder.each_block(
    swapped(0),
    new_ids,
    edit workspace,
    _ => given += 1,
    limit,
    dragged: 500_000,
  ) catch TooManyBlocks(refusal) {
    check_that(given == 0 and refusal.count == blocks, "the refusal counts the blocks")
    return
  }

  fail Broken { rule: "too many blocks are refused" }
}

fn main() {
  check_moves()
  check_swapped_neighbors()
  check_replaced_rows()
  check_refusal(swapped(800_000), limit: 1000, blocks: 798_179)
}
