# reorder
Turns one order of a list into another with the fewest single-item steps, so that an app can animate a re-sorted list and sync only what moved. It works in memory that you supply, and plans a million shuffled rows in about 35 ms.

Add it to a program with `stet add PATH_TO_THIS_FOLDER local/reorder`.

```stet
import local/reorder

fn main() {
  old_ids: List<u64> = [1, 2, 3, 4]
  new_ids: List<u64> = [4, 1, 5, 3]

  // Make this once, for your longest list, and use it for every call.
  var workspace = List.filled(reorder.workspace_size(1000), u32(0))

  reorder.each_step(old_ids, new_ids, edit workspace, step => match step {
    :remove(id, at) => Console.print("remove {id} at {at}")
    :move(id, from, to) => Console.print("move {id} from {from} to {to}")
    :insert(id, at) => Console.print("insert {id} at {at}")
  })
}
```
```text
remove 2 at 1
move 4 from 2 to 0
insert 5 at 2
```

Apply the steps in order. Positions count from 0, in the list as the earlier steps have left it, and a move takes its row out at `from` and then puts it in at `to`. Removals come first, so that each one's position is its row in the old list. Insertions come last, and each one's position is its row in the new list.

| Call | What it does |
|-|-|
| `workspace_size(rows)` | Returns how many `u32` words are enough, if neither list has more rows than this. That's at most 2.5 for each row and 2,048 more, and 8.7 MB for a million rows. `rows` has to be from 0 to `max_rows`, which is 2^32 - 1, or your call panics. |
| `each_step(old_ids, new_ids, edit workspace, visit)` | Calls `visit` with each step, and stops if `visit` fails. |
| `list_steps(old_ids, new_ids, edit workspace)` | Returns the same steps in a new List. |

The last two refuse bad input before they give any step. They fail with `Duplicate` (`:in_old(id)` or `:in_new(id)`) if a list has an identifier twice, and with `NoRoom` if the workspace is too small or a list has 2^32 rows or more.

A failure of `visit` is passed on as it is. So if `visit` plans another list, such as a section's rows, catch that call's refusal inside `visit`. Otherwise it looks like a refusal of the outer lists, though some of their steps have been given.

demo/main.stet is a program that applies the steps to a playlist. Build it with `stet build demo/main.stet -o tmp/demo`.

## Speed
These are milliseconds for a million rows in all, on one core of a shared Intel Xeon with AVX-512. It makes little difference whether the identifiers are counters, timestamps or hashes. With only AVX2, re-sorts and drifts take about a fifth longer. bench/app.stet prints these, and bench/main.stet times other changes.

| The change | One list | Lists of 50,000 | Lists of 1,000 |
|-|-:|-:|-:|
| Re-sorted, with 2% replaced | 32 | 20 | 17 |
| Reversed | 6 | 3 | 3 |
| Every row drifts by tens of places | 21 | 16 | 14 |
| One row in a hundred moved, removed or inserted | 6 | 4 | 4 |
| One row dragged | 4 | 2 | 3 |
| None | 4 | 3 | 2 |

No input takes more than O(n log n) time. Some orders, such as a million rows that each drift by thousands of places, take twice as long as a re-sort. Identifiers that were chosen on purpose to crowd the radix sort take about a second for a million.

## How it works
parts/steps.stet has three ways to plan, which give the same steps.

| When | What it does | In parts/ |
|-|-|-|
| The lists are identical, or one stretch is reversed | Only looks for duplicates. A sieve picks the few rows that could be one, and those are radix sorted. | sieve, radix |
| Little has changed | Reads runs of rows off the two lists, radix sorts the rows that the sieve picks to match the rest, and goes on a run at a time. | runs |
| Otherwise | Radix sorts the old list and finds each new row in it by its digit. A long list whose rows stay near is done in pieces. | matching, nearby |

In the last two, patience sorting chooses the rows that stay (patience), and a counting tree gives the positions of the moves (moves, counting).

## What's proved
These are proved of the tuned code itself, for any two lists, in all three ways of planning, and whatever the workspace held. The claims are in reorder.stet, and parts/meaning.stet defines their words.
- The steps give exactly the new list, and each removal or move names the row that's at its position.
- No shorter list of removals, moves and insertions would do, in any order.
- No row is in two steps. A row that's in both lists is never removed or inserted.
- Removals come first, from last to first, each at its row in the old list. Insertions come last, from first to last, each at its row in the new list.
- Lists are refused for lack of room exactly when one is too long, or the workspace is smaller than `workspace_size` says. The refusal says which, and gives the right sizes.
- Lists that fit are refused exactly when one has a duplicate. The one that's named is the smallest in the old list, or if that has none, in the new list.
- No call panics, so `workspace_size` is enough. This leaves out running out of stack: a few functions recurse, at most 65 calls deep. It isn't yet enough for a program that says `must not panic`, whose release is refused if it calls this package.

proved.stet has the rest.
- Identical lists that are accepted give no steps.
- A refusal comes before any step.
- `each_step` doesn't allocate, and always comes to an end.
- `workspace_size` is never smaller for more rows, and is at most 2.5 words for each row and 2,048 more.

**Where the proofs stop.** The rules about steps are proved of the List that `list_steps` returns. For `each_step` they're proved of a log that only the proofs keep, in calls where `visit` doesn't fail. One short function, `give` in parts/step_log.stet, logs a step and passes it to `visit`, and it's only tested that `visit` gets just what's logged. Nothing is proved about what your own `visit` does. That identical lists give no steps, that a refusal comes before any step, and that `each_step` doesn't panic, allocate or run forever are proved with simple stand-ins for it, in proved.stet. The last three also cover one that fails.

The lemmas are in parts/proofs/. Most of those files go with the module of the same name, and these hold the mathematics.

| File | What it shows |
|-|-|
| piles | Rows that are in order never share a pile, and a row from each pile can stay |
| plan | Where each row is as the moves are made |
| replay, order, fewest | A plan's steps reach the new list, are in order, and are the fewest |
| ways | Each way of planning gives the steps of such a plan |

`stet prove` takes about three minutes from scratch. A program that imports the package doesn't repeat that, unless its own proofs need these.

## What's only tested
- `each_step` gives `visit` the steps that `list_steps` returns, and stops at the one that `visit` fails on.
- Where several ways are equally short, the same one is always chosen. It doesn't depend on the workspace or on the way of planning, and it's the one that the plain version in tests/plain.stet chooses.
- A million identifiers that were chosen to crowd the radix sort don't take quadratic time.

The tests also check the proved rules by other means. They replay the steps, and compare their number with a search through every possible step for up to six identifiers, with a plain diff for hundreds of rows, and with a textbook version for a million.

Beyond that, the times above and the O(n log n) limit are neither proved nor tested. Some indexes and sums are still checked at run time, though the proofs show that those checks never fail.
