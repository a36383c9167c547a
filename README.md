# reorder
This package turns one order of a list into another with the fewest removals, moves and insertions, so that an app can animate a re-sorted list and sync only what moved. It works in memory that you supply, and plans a million shuffled rows in about 35 ms.

## Getting started
In your program's folder, run `stet add PATH_TO_THIS_FOLDER local/reorder`. Then put this in src/main.stet, and run it with `stet run`.

```stet
import local/reorder

fn main() {
  old_ids: List<u64> = [1, 2, 3, 4]
  new_ids: List<u64> = [4, 1, 5, 3]

  // Make this once, for your longest list, and use it for every call.
  var workspace = List.filled(reorder.workspace_size(1000), u32(0))

  reorder.each_step(old_ids, new_ids, edit workspace, step => match step {
    :remove(id, at) => Console.print("remove {id} at {at}")
    :move(id, from, to) => Console.print("move {id} from {from} to {to}")
    :insert(id, at) => Console.print("insert {id} at {at}")
  })
}
```
```text
remove 2 at 1
move 4 from 2 to 0
insert 5 at 2
```

Each row has an identifier, which can be any `u64`. If your keys are texts or UUIDs, number them first.

Apply the steps in order. Positions count from 0, in the list as the earlier steps have left it, and a move takes its row out at `from` and then puts it in at `to`. Removals come first, and each one's position is its row in the old list. Insertions come last, and each one's position is its row in the new list. demo/main.stet is a longer example, which applies the steps to a playlist.

| Call | What it does |
|-|-|
| `workspace_size(rows)` | It returns how many `u32` words are enough, if neither list has more rows than this. A million rows need 8.7 MB. |
| `each_step(old_ids, new_ids, edit workspace, visit, dragged)` | It calls `visit` with each step, and stops if `visit` fails. |
| `list_steps(old_ids, new_ids, edit workspace, dragged)` | It returns the same steps in a new List. |
| `each_block(old_ids, new_ids, edit workspace, visit, limit, dragged)` | It calls `visit` with each block of those steps, and stops if `visit` fails. |
| `list_blocks(old_ids, new_ids, edit workspace, limit, dragged)` | It returns the same blocks in a new List. |

You can leave out `limit` and `dragged`.

## Blocks
For a batch animation or a sync, ask for blocks. They're the same steps in the same order, with neighboring rows joined, so dragging 500 rows is one block.

```stet
import local/reorder

fn main() {
  old_ids: List<u64> = [1, 2, 3, 4, 5, 6, 7]
  new_ids: List<u64> = [5, 6, 1, 2, 3, 4, 8, 9]
  var workspace = List.filled(reorder.workspace_size(1000), u32(0))

  reorder.each_block(
    old_ids,
    new_ids,
    edit workspace,
    block => match block {
      :remove(count, old_row) => Console.print("remove {old_ids[old_row..old_row + count]}")
      :move(count, old_row, new_row, _from, _to, after) => {
        ids = old_ids[old_row..old_row + count]
        Console.print("move {ids} from row {old_row} to row {new_row}, {place(after)}")
      }
      :insert(count, new_row, after) =>
        Console.print("insert {new_ids[new_row..new_row + count]}, {place(after)}")
    },
    limit: 100,
  ) catch reorder.TooManyBlocks(refusal) {
    Console.print("reload, since that's cheaper than {refusal.count} blocks")
  }
}

fn place(after: u64?) -> Text {
  if after is some(id) { "after {id}" } else { "at the front" }
}
```
```text
remove [7]
move [5, 6] from row 4 to row 0, at the front
insert [8, 9], after 4
```

| Block | Its rows are neighbors in |
|-|-|
| `:remove(count, old_row)` | The old list |
| `:move(count, old_row, new_row, from, to, after)` | Both lists, in the same order |
| `:insert(count, new_row, after)` | The new list |

Each block is as long as that allows, though a different choice of rows to move might have made fewer. A block's row is that of its first row. A move starts at `from` in the list as the earlier blocks have left it, and at `to` once all of it has moved. `after` is the identifier just ahead of the block once it's applied, or none at the front. Insertions come last, so a move's `after` is never an inserted row.

There are three ways to apply blocks.
- You can apply them in order **by position**. A removal is at its old row, and an insertion is at its new row.
- You can apply them in order **by identifier**. Drop a removal's rows, and put any other block's rows just behind its `after`.
- You can apply them **all at once**. Moved and inserted blocks go to their new rows, and the old rows that are in no block fill the other places, in their old order.

## A dragged row
When two neighbors swap, either could be the one that moves. Name the row that the user dragged, and it gets the move. From [1, 2, 3, 4] to [1, 3, 2, 4], the usual step is `move(3, 2, 1)`, and with `dragged: 2` it's `move(2, 1, 2)`.

The new list may have other changes too. The other rows that move are then those that would if the dragged row were in neither list. The name changes nothing if its row is missing from either list, or passed no other row. Two rows passed each other if both lists have them, in opposite orders.

**A name never adds a step.** A row that passed another still stays if every shortest way leaves it alone, and then too the name changes nothing. That can only happen if other rows have changed order as well. For example, [1, 2, 3] to [2, 3, 1] is one move, of 1, even if you name 2.

## Refusals
A call refuses its lists before it gives any step or block. It fails with the first of these that applies.
1. `NoRoom` means that the workspace is smaller than `workspace_size` says for the longer list, however little has changed, or that a list has more than `max_rows` rows, which is 2^32 - 1.
2. `Duplicate` means that a list has an identifier twice. It's `:in_old(id)` or `:in_new(id)`.
3. `TooManyBlocks` means that there would be more blocks than your `limit`, and its `count` is how many.

Your call panics if you give a negative `limit`, or give `workspace_size` a number that isn't from 0 to `max_rows`.

A failure of `visit` is passed on as it is. So if `visit` plans another list, such as a section's rows, catch that call's refusal inside `visit`. Otherwise it looks like a refusal of the outer lists, though some of their steps or blocks have been given.

## Speed
bench/app.stet prints these times, which are milliseconds for a million rows in all. They're for a native build, on one core of a shared Intel Xeon with AVX-512, and can be two or three times as long when that machine is busy. With only AVX2, shuffles and drifts take about a fifth longer. It makes little difference whether the identifiers are counters, timestamps or hashes.

| The change | One list | Lists of 50,000 | Lists of 1,000 |
|-|-:|-:|-:|
| Shuffled, with 2% replaced | 32 | 20 | 17 |
| Reversed | 6 | 3 | 3 |
| Every row drifts by tens of places | 21 | 16 | 14 |
| One row in a hundred moved, removed or inserted | 6 | 4 | 4 |
| One row dragged | 4 | 2 | 3 |
| None | 4 | 3 | 2 |

Other times are given in re-sorts. A *re-sort* is the time that `each_step` takes from a million rows in order to a full shuffle of them, with no name.
- Whatever their order, a million rows' steps take at most about two re-sorts, or three with any name. The slowest known orders are partly shuffled, and take about 1.8 and 2.2, which bench/slowest.stet prints.
- With a name, most changes take up to about 1.5 re-sorts, and one dragged row takes less than one. bench/dragged.stet prints those.
- Blocks take at most about three times as long as the same lists' steps, and `each_block` usually takes 1 to 1.5 times as long. A limit doubles that for most lists, since they're planned once just to count the blocks. bench/blocks.stet prints those.
- No input takes more than O(n log n) time. A million identifiers that were chosen to be slow take a second or two, which test/answers.sh prints.

## What's proved
These are proved of the code that runs, for any two lists, whether or not you name a dragged row, and whatever the workspace held. The claims are in reorder.stet and proved.stet.

**Steps**
- The steps give exactly the new list, and each removal or move names the row that's at its position.
- No shorter list of removals, moves and insertions would do, in any order.
- No row is in two steps. A row that's in both lists is never removed or inserted.
- Removals come first, from last to first, each at its row in the old list. Insertions come last, from first to last, each at its row in the new list.
- Identical lists give no steps, unless they're refused for a reason below.
- The same two lists and name always get the same steps, even where several ways are equally short.
- A dragged row that's in both lists moves exactly when that can be done in the fewest steps. So it never moves if it passed no other row, and it may stay even if it did pass one. If it doesn't move, naming it changes nothing.

**Blocks**
- Each of the three ways to apply the blocks gives exactly the new list. By position, each block's rows are where it says, and its `after` is what's just ahead of it.
- The blocks have just the rows of the steps, each once and in the steps' order. None is empty, and no two could be joined.

**Refusals**
- Lists are refused for lack of room exactly when one is too long, or the workspace is smaller than `workspace_size` says. The refusal says which, and gives the right sizes.
- Lists that fit are refused as `Duplicate` exactly when one has an identifier twice. You're told the smallest such identifier in the old list, or if that has none, in the new list.
- Any other lists are refused exactly when they have more blocks than your limit, and you're told the exact number.
- A refusal comes before any step or block.

**Memory and panics**
- `workspace_size` is never smaller for more rows, and is at most 2.5 words for each row and 2,048 more.
- `each_step` and `each_block` don't allocate, and always come to an end.
- No call panics, except for the two mistakes that are named under Refusals.

**Where the proofs stop**
- The rules for steps and blocks are proved of what `list_steps` and `list_blocks` return. For `each_step` and `each_block`, they're proved of a record of what the call is about to give `visit`. That `visit` gets just that is only tested.
- Those two calls are proved with simple stand-ins for `visit`, so nothing is proved about what yours does. If it fails, what's proved is that the call still doesn't panic, allocate or run forever.
- Running out of stack isn't covered, though only a few functions recurse, at most 65 calls deep. Nor is running out of memory for the List that `list_steps` or `list_blocks` returns.
- A program that says `must not panic` can't use these proofs, and its release is refused if it calls this package.

## What's only tested
- `each_step` gives `visit` the steps that `list_steps` returns, and stops at the one that `visit` fails on. The same goes for `each_block` and `list_blocks`.
- Where several ways are equally short, the one that's chosen is the one that the plain version in tests/plain.stet chooses.
- When the dragged row moves, the other rows that move are those that would if it were in neither list. Only their number is proved.
- A drag with no other change is one move, of the dragged row.
- A million rows' steps take at most two re-sorts, or three with a name. That's timed for a few partial shuffles, and for ten orders that were drawn at random.
- A million identifiers that were chosen to be slow don't take quadratic time.

The other times above and the O(n log n) limit are neither proved nor tested.

If you want to change the package, start with AGENTS.md, which says how it works and where its proofs, tests and benchmarks are.
