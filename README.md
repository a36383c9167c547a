# reorder
Turns one order of a list into another with the fewest single-item steps, so that an app can animate a re-sorted list and sync only what moved. It works in memory that you supply, and plans a million shuffled rows in about 60 ms.

Add it to a program with `stet add PATH_TO_THIS_FOLDER local/reorder`.

```stet
import local/reorder

fn main() {
  old_ids: List<u64> = [1, 2, 3, 4]
  new_ids: List<u64> = [4, 1, 5, 3]

  // Make this once, for your longest list, and use it for every call.
  var workspace = List.filled(reorder.workspace_size(1000), u32(0))

  reorder.each_step(old_ids, new_ids, edit workspace, step => match step {
    :remove(id, at) => Console.print("remove {id} at {at}")
    :move(id, from, to) => Console.print("move {id} from {from} to {to}")
    :insert(id, at) => Console.print("insert {id} at {at}")
  })
}
```
```text
remove 2 at 1
move 4 from 2 to 0
insert 5 at 2
```

Apply the steps in order. Positions count from 0, in the list as the earlier steps have left it, and a move takes its row out at `from` and then puts it in at `to`. Removals come first, so that each one's position is its row in the old list. Insertions come last, and each one's position is its row in the new list.

| Call | What it does |
|-|-|
| `workspace_size(rows)` | Returns how many `u32` words are enough, if neither list has more rows than this. That's 9 for each row and at most 2,048 more, or 36 MB for a million rows. |
| `each_step(old_ids, new_ids, edit workspace, visit)` | Calls `visit` with each step, and stops if `visit` fails. |
| `list_steps(old_ids, new_ids, edit workspace)` | Returns the same steps in a new List. |

The last two refuse bad input before they give any step. They fail with `Duplicate` (`:in_old(id)` or `:in_new(id)`) if a list has an identifier twice, and with `NoRoom` if the workspace is too small or a list has 2^32 rows or more.

demo/main.stet is a program that applies the steps to a playlist. Build it with `stet build demo/main.stet -o tmp/demo`.

## Speed
These are milliseconds for a million rows, on one core of an AMD EPYC server. bench/main.stet prints them, and more.

| The change | Identifiers 0, 1, 2… | Random 64-bit identifiers |
|-|-:|-:|
| None | 2 | 11 |
| One row moved | 4 | 16 |
| One row in a hundred moved | 22 | 33 |
| Reversed | 31 | 44 |
| Shuffled | 49 | 64 |

No input takes more than O(n log n) time. parts/ has a module for each stage: the radix sort, matching, patience sorting, the counting tree and the steps.

## What's proved
These are proved in proved.stet, for a `visit` that only notes that it was called.
- `each_step` doesn't allocate, and always comes to an end. That each level of the radix sort gets nearer the end is checked on every call.
- Identical lists that are accepted give no steps.
- Lists are refused for lack of room exactly when one is too long, or the workspace is smaller than `workspace_size` says. That this size is enough is only tested.

## What's only tested
- The steps give exactly the new list, there's no shorter way, and no row is in two steps. The tests replay the steps, and compare their number with a search through every possible step for up to six identifiers, with a plain diff for hundreds of rows, and with a textbook version for a million.
- Lists are refused as duplicates exactly when they have one.
- What the workspace held before a call doesn't matter.

Indexes and arithmetic that the compiler couldn't prove safe are checked at run time.
