# reorder
Turns one order of a list into another with the fewest single-item steps, so that an app can animate a re-sorted list and sync only what moved. It works in memory that you supply, and plans a million shuffled rows in about 35 ms.

Add it to a program with `stet add PATH_TO_THIS_FOLDER local/reorder`.

```stet
import local/reorder

fn main() {
  old_ids: List<u64> = [1, 2, 3, 4]
  new_ids: List<u64> = [4, 1, 5, 3]

  // Make this once, for your longest list, and use it for every call.
  var workspace = List.filled(reorder.workspace_size(1000), u32(0))

  reorder.each_step(old_ids, new_ids, edit workspace, step => match step {
    :remove(id, at) => Console.print("remove {id} at {at}")
    :move(id, from, to) => Console.print("move {id} from {from} to {to}")
    :insert(id, at) => Console.print("insert {id} at {at}")
  })
}
```
```text
remove 2 at 1
move 4 from 2 to 0
insert 5 at 2
```

Apply the steps in order. Positions count from 0, in the list as the earlier steps have left it, and a move takes its row out at `from` and then puts it in at `to`. Removals come first, so that each one's position is its row in the old list. Insertions come last, and each one's position is its row in the new list.

| Call | What it does |
|-|-|
| `workspace_size(rows)` | Returns how many `u32` words are enough, if neither list has more rows than this. That's at most 2.5 for each row and 2,048 more, and 8.7 MB for a million rows. `rows` has to be from 0 to `max_rows`, which is 2^32 - 1, or your call panics. |
| `each_step(old_ids, new_ids, edit workspace, visit, dragged)` | Calls `visit` with each step, and stops if `visit` fails. `dragged` may be left out, here and below. |
| `list_steps(old_ids, new_ids, edit workspace, dragged)` | Returns the same steps in a new List. |
| `each_block(old_ids, new_ids, edit workspace, visit, limit, dragged)` | Calls `visit` with each block of those steps, and stops if `visit` fails. `limit` may be left out. |
| `list_blocks(old_ids, new_ids, edit workspace, limit, dragged)` | Returns the same blocks in a new List. |

The last four refuse bad input before they give any step or block. They fail with `Duplicate` (`:in_old(id)` or `:in_new(id)`) if a list has an identifier twice, and with `NoRoom` if the workspace is too small or a list has 2^32 rows or more.

A failure of `visit` is passed on as it is. So if `visit` plans another list, such as a section's rows, catch that call's refusal inside `visit`. Otherwise it looks like a refusal of the outer lists, though some of their steps or blocks have been given.

demo/main.stet is a program that applies the steps to a playlist. Build it with `stet build demo/main.stet -o tmp/demo`.

## Blocks
For a batch animation or a sync, ask for blocks. They're the same steps in the same order, with neighboring rows joined, so dragging 500 rows is one block.

```stet
import local/reorder

fn main() {
  old_ids: List<u64> = [1, 2, 3, 4, 5, 6, 7]
  new_ids: List<u64> = [5, 6, 1, 2, 3, 4, 8, 9]
  var workspace = List.filled(reorder.workspace_size(1000), u32(0))

  reorder.each_block(
    old_ids,
    new_ids,
    edit workspace,
    block => match block {
      :remove(count, old_row) => Console.print("remove {old_ids[old_row..old_row + count]}")
      :move(count, old_row, new_row, _from, _to, after) => {
        ids = old_ids[old_row..old_row + count]
        Console.print("move {ids} from row {old_row} to row {new_row}, {place(after)}")
      }
      :insert(count, new_row, after) =>
        Console.print("insert {new_ids[new_row..new_row + count]}, {place(after)}")
    },
    limit: 100,
  ) catch reorder.TooManyBlocks(refusal) {
    Console.print("reload, since that's cheaper than {refusal.count} blocks")
  }
}

fn place(after: u64?) -> Text {
  if after is some(id) { "after {id}" } else { "at the front" }
}
```
```text
remove [7]
move [5, 6] from row 4 to row 0, at the front
insert [8, 9], after 4
```

| Block | Its rows are neighbors in |
|-|-|
| `:remove(count, old_row)` | The old list |
| `:move(count, old_row, new_row, from, to, after)` | Both lists, in the same order |
| `:insert(count, new_row, after)` | The new list |

Each block is as long as that allows, though a different choice of rows to move might have made fewer. Rows count from 0, and a block's row is its first row's. A move starts at `from` in the list as the earlier blocks have left it, and at `to` once all of it has moved. `after` is the identifier just ahead of the block once it's applied, or none at the front. Insertions come last, so a move's `after` is never an inserted row.

There are three ways to apply them.
- **By position, in order.** A removal is at its old row, and an insertion at its new row.
- **By identifier, in order.** Drop a removal's rows, and put any other block's rows just behind its `after`.
- **All at once.** Moved and inserted blocks go to their new rows, and the old rows that are in no block fill the other places, in their old order.

`limit` is the most blocks that you'll take, and has to be 0 or more, or your call panics. If there would be more, you get none, and the call fails with `TooManyBlocks`, whose `count` is how many there would be. `NoRoom` is reported first, then `Duplicate`, and then that.

## A dragged row
When two neighbors swap, either could be the one that moves. Name the row that the user dragged, in any of the four calls, and it gets the move.

```stet
import local/reorder

fn main() {
  var workspace = List.filled(reorder.workspace_size(1000), u32(0))
  Console.print("{reorder.list_steps([1, 2, 3, 4], [1, 3, 2, 4], edit workspace)}")
  Console.print("{reorder.list_steps([1, 2, 3, 4], [1, 3, 2, 4], edit workspace, dragged: 2)}")
}
```
```text
[move(3, 2, 1)]
[move(2, 1, 2)]
```

The new list may have other changes too. The other rows that move are those that would if the dragged row were in neither list. The name changes nothing if its row passed no other, or is missing from either list.

**A name never adds a step.** So a row that passed another still stays if every shortest way leaves it alone, and then too the name changes nothing. That can only happen if other rows have changed order as well. [1, 2, 3] to [2, 3, 1] is one move, of 1, even if you name 2.

## Speed
These are milliseconds for a million rows in all, on one core of a shared Intel Xeon with AVX-512. It makes little difference whether the identifiers are counters, timestamps or hashes. With only AVX2, re-sorts and drifts take about a fifth longer. bench/app.stet prints these, and bench/main.stet times other changes.

| The change | One list | Lists of 50,000 | Lists of 1,000 |
|-|-:|-:|-:|
| Re-sorted, with 2% replaced | 32 | 20 | 17 |
| Reversed | 6 | 3 | 3 |
| Every row drifts by tens of places | 21 | 16 | 14 |
| One row in a hundred moved, removed or inserted | 6 | 4 | 4 |
| One row dragged | 4 | 2 | 3 |
| None | 4 | 3 | 2 |

Blocks take 1 to 1.5 times as long as the same lists' steps, and up to about twice as long in a List. With a limit, most lists are planned twice, first to count the blocks, and take 2 to 3 times as long. bench/blocks.stet prints those.

With a name, most changes take up to about 1.5 times as long as a re-sort does with none, and one row dragged takes less. bench/dragged.stet prints those.

Some orders take longer than a re-sort. These are how many times as long, for a million rows, as medians of calls that took turns. The first three are the slowest that are known, from orders that were built to be slow and over a hundred drawn at random. bench/slowest.stet prints them.

| The new order | No name | With a name |
|-|-:|-:|
| In the first quarter one row in 25 is shuffled, and in the rest four in five are | 1.8 | 2.1 |
| The first quarter drifts by a place or two, and in the rest four rows in five are shuffled | 1.7 | 2.0 |
| One row in four is shuffled, and the others stay in place | 1.4 | 2.1 |
| Shuffled, with a fifth of the rows left in place | 1.3 | 1.7 |
| Shuffled, with one row in 150 left in place | 1.2 | 1.3 |

From run to run, the slowest have reached 2.1 with no name and 2.5 with one.

No input takes more than O(n log n) time. Identifiers that were chosen on purpose to crowd the radix sort take about a second for a million.

## How it works
parts/steps.stet has three ways to plan, which give the same steps.

| When | What it does | In parts/ |
|-|-|-|
| The lists are identical, or one stretch is reversed | Only looks for duplicates. A sieve picks the few rows that could be one, and those are radix sorted. | sieve, radix |
| Little has changed | Reads runs of rows off the two lists, radix sorts the rows that the sieve picks to match the rest, and goes on a run at a time. | runs |
| Otherwise | Radix sorts the old list and finds each new row in it by its digit. A long list whose rows stay near is done in pieces. | matching, nearby |

In the last two, patience sorting chooses the rows that stay (patience), and a counting tree gives the positions of the moves (moves, counting). Row by row, the piles' tops are kept in a short array if they're few, or as bits if they're close together. Any other list is dealt in place, with 32 binary searches side by side (in_place).

Lists with a dragged row are planned in the last way, unless it's outside the stretch that changed. The piles are first counted with that row and without it, in one pass, and it's left out of the choice if they're as many (dragging).

Blocks are made as the steps go by, keeping only the one that may still grow (grouping). A reversal's steps never join, so its blocks are counted and given directly (blocks).

## What's proved
These are proved of the code that runs, for any two lists, whether or not you name a dragged row, and whatever the workspace held. The claims are in reorder.stet and proved.stet, and parts/meaning.stet and parts/block_meaning.stet define their words.

**Steps**
- The steps give exactly the new list, and each removal or move names the row that's at its position.
- No shorter list of removals, moves and insertions would do, in any order.
- No row is in two steps. A row that's in both lists is never removed or inserted.
- Removals come first, from last to first, each at its row in the old list. Insertions come last, from first to last, each at its row in the new list.
- Identical lists give no steps, unless they're refused for a reason below.
- The same two lists and name always get the same steps, even where several ways are equally short.
- A dragged row that's in both lists moves exactly when that can be done in the fewest steps. So it never moves if it passed no other row, and it may stay even if it did pass one. If it doesn't move, naming it changes nothing.

**Blocks**
- Each of the three ways to apply the blocks gives exactly the new list. By position, each block's rows are where it says, and its `after` is what's just ahead of it.
- The blocks have just the rows of the steps, each once and in the steps' order. None is empty, and no two could be joined.

**Refusals**
- Lists are refused for lack of room exactly when one is too long, or the workspace is smaller than `workspace_size` says. The refusal says which, and gives the right sizes.
- Lists that fit are refused as `Duplicate` exactly when one has an identifier twice. You're told the smallest such identifier in the old list, or if that has none, in the new list.
- Any other lists are refused exactly when they have more blocks than your limit, and you're told the exact number.
- A refusal comes before any step or block.

**Memory and panics**
- `workspace_size` is never smaller for more rows, and is at most 2.5 words for each row and 2,048 more.
- `each_step` and `each_block` don't allocate, and always come to an end.
- No call panics, unless you give a negative limit, or give `workspace_size` a number that isn't from 0 to `max_rows`.

**Where the proofs stop**
- The rules for steps and blocks are proved of what `list_steps` and `list_blocks` return. For `each_step` and `each_block`, they're proved of a record of what the call is about to give `visit`. That `visit` gets just that is only tested. The hand-over is a few lines, in parts/step_log.stet and parts/grouping.stet.
- Those two calls are proved with simple stand-ins for `visit`, so nothing is proved about what yours does. If it fails, what's proved is that the call still doesn't panic, allocate or run forever. That it stops there is only tested.
- Running out of stack isn't covered, though only a few functions recurse, at most 65 calls deep. Nor is running out of memory for the List that `list_steps` or `list_blocks` returns.
- A program that says `must not panic` can't use these proofs, and its release is refused if it calls this package.

The lemmas are in parts/proofs/. Most of those files go with the module of the same name, and these hold the mathematics.

| File | What it shows |
|-|-|
| piles | Rows that are in order never share a pile, and a row from each pile can stay |
| plan | Where each row is as the moves are made |
| replay, order, fewest | A plan's steps reach the new list, are in order, and are the fewest |
| ways, choice | Each way of planning gives the steps of such a plan, and it's the same plan |
| dragging, naming | One count follows the piles with a row and without it, and a dragged row moves whenever it could |
| groups, cover | Blocks that group a plan's steps have just their rows, and can't be joined |
| applying, at_once | Those blocks reach the new list in each of the three ways |

`stet prove` takes about six minutes from scratch. A program that imports the package doesn't repeat that, unless its own proofs need these.

## What's only tested
- `each_step` gives `visit` the steps that `list_steps` returns, and stops at the one that `visit` fails on. The same goes for `each_block` and `list_blocks`.
- Where several ways are equally short, the one that's chosen is the one that the plain version in tests/plain.stet chooses.
- When the dragged row moves, the other rows that move are those that would if it were in neither list. Only their number is proved.
- A drag with no other change is one move, of the dragged row.
- A million rows' steps take at most two re-sorts, or three with a name. test/timed.sh times that for a few partial shuffles, and for ten drawn orders.
- A million identifiers that were chosen to crowd the radix sort don't take quadratic time.

The tests also check the proved rules by other means. They replay the steps, and compare their number with a search through every possible step for up to six identifiers, with a plain diff for hundreds of rows, and with a textbook version for a million. They apply the blocks in all three ways and compare them with a plain version's, and replay a million rows' blocks by position.

Beyond that, the other times above and the O(n log n) limit are neither proved nor tested. Some indexes and sums are still checked at run time, though the proofs show that those checks never fail.
