# Reviews

## 2027-01-08, at fd2f61a
No wrong answer or panic was found. There's one small bug, in speed.

### What was tried
- About 1.2 million pairs of lists, against a model written for this review. Most had up to 40 rows, 17,000 had up to 5,000, and 650 were longer, up to about a million. They mixed shuffles, reversals, rotations, drifts, interleavings, removals and insertions, with 12 kinds of identifier, in a dirty workspace of just the size asked for.
- For each pair: all four calls, with no name and with two names, a limit of exactly the blocks and of one fewer, a `visit` that fails partway, and a planted duplicate. Everything agreed, including which other rows move with a dragged one, and what `visit` gets.
- 35 million shuffled rows with a name, which agreed too. Empty lists, a million copies of one identifier, a workspace one word short, and a million identifiers that crowd the radix sort (1.7 s).
- README.md's three examples, in a program that adds the package.
- Times for about 200 pairs of up to a million rows, with a name and without, as steps and as blocks with a limit. Blocks stayed within about three times their steps.
- Not tried: lists near 2^32 rows, or a processor without AVX-512.

### Bug: a partly shuffled million rows take about four re-sorts with a name
**Input.** Time `each_step` on these lists, with `dragged: 500_000` and the `visit` of bench/dragged.stet. They stand for a re-sort that leaves a fifth of the rows where they were, scattered through the list.

```stet
old_ids = List.filled_by(1_000_000, row => u64(row))
var rng = random.new(1), new_ids = copy old_ids
for _ in 0..800_000 { new_ids.swap(rng.below(1_000_000), rng.below(1_000_000)) }
```

**The right answer.** At most about three times as long as a full re-sort with no name. The ticket asks for that, NOTES.md keeps it as a rule, and README.md gives 2.5 to 3 as the slowest that was found.

**What it did.** It took about four times as long as bench/dragged.stet's re-sort. The machine is noisy, so the calls took turns, and these are the medians of 21 rounds, in milliseconds.

| Run | Re-sort | These lists, no name | With the name | Re-sorts |
|-|-:|-:|-:|-:|
| 1 | 55 | 148 | 221 | 4.0 |
| 2 | 51 | 146 | 217 | 4.2 |
| 3 | 70 | 199 | 270 | 3.9 |

The best times gave 4.1 to 4.5. From 400,000 to 1,000,000 swaps, the medians gave 3.5 to 4.3, while bench/dragged.stet's own slowest line gave 2.4. With no name these lists take nearly three re-sorts, where README.md says that some orders take two.

### For the owner to decide
README.md or NOTES.md names each of these gaps, and each is as it says.
- **A dragged row that passed another may get no move.** [1, 2, 3] to [2, 3, 1], naming 2, gives only "move 1 from 0 to 2", so the app animates and syncs a row that the user didn't drag. The ticket says that 2 moves, and SPEC.md says that the steps are the fewest. This is the open question in NOTES.md.
- **A refusal from inside `visit` looks like the outer call's.** If `visit` plans another list that has a duplicate, the outer call fails with it after giving some steps. An app that takes a refusal to mean that nothing was applied would be left with a half-changed list. The compiler does refuse a plain `catch e` around such a call, but `catch _` gets through.
- **A program that says `must not panic` can't be released with this package.** One call of `list_steps` is enough for `stet prove` to say so.

## 2027-01-08, at 04256fd
No new bug was found. The code hasn't changed since the review above, so its bug in speed and its three points for the owner still stand. This review looked where that one didn't.

### What was tried
- **Other builds.** About 100,000 pairs of lists in each of six builds: plain, `--no-avx512`, `--dev`, `--min`, Wasm, and the release of a program that imports the package. JavaScript got 20,000. Most had up to 200 rows, and some had up to about 400,000. All four calls agreed with a new model, with a name and without. So did the refusals, for a limit that's one too low and for a planted duplicate. The lists and the workspace were slices at odd offsets, and the words on either side of the workspace were left alone.
- **A billion rows.** 1,074,790,400 rows, which is enough for the counting tree's sixth level, with the first and last 512 swapped. The steps were right, in 62 s, and in 106 s with a name. A list of 2^32 rows is refused as too long, and one of 2^32 - 1 only for its small workspace.
- **Callers at once.** 300 tasks whose `visit` waits and plans another list. Also four C threads that planned the same million rows, which took under 1 MB beyond their workspaces. Stacks of 80 KB were enough, and 72 KB stopped the program.
- **"Calls that name no row keep their answers and their speed."** bench/app.stet gives the same checksum as it did before the ticket, at 1bdaf79, and is at most 2% slower.
- **Other times.** A million identifiers at each of 292 even spacings, such as powers of two and units of time, took at most 15 ms unchanged and 76 ms shuffled. The usual times here were 5 and 47. Blocks with a limit took at most 3.3 times as long as their steps, by the medians for 220 pairs. In 165 random changes to a million rows, a name took at most 2.5 re-sorts.
- **Using the package.** `stet release` passes for the package, and for an importer that says `must only panic explicitly`. An importer can prove claims of its own from the package's. The compiler refuses a `visit` that edits the list that's being planned.
- Not tried: planning 2^31 rows or more, which needs more memory than there was, or an ARM processor.

### For the owner to decide
- **How often a dragged row gets no move.** This bears on the open question in NOTES.md. A row was dragged down one place, and a sync moved other rows at random. These are the shares, of 50,000 tries each, in which the dragged row had passed another and still got no move. So a user of a short list that others edit would see it.

  | Rows | The sync moves one row | It moves five |
  |-:|-:|-:|
  | 10 | 5% | 30% |
  | 100 | 0.6% | 4% |
  | 1,000 | 0.05% | 0.4% |

- **A negative limit panics,** as README.md says. An app that passes what's left of a budget, as in `limit: budget - used`, stops once it has overspent, even if the lists are identical.
- **JavaScript is about 50 times slower.** A million shuffled rows took 2.6 s there, 0.16 s in Wasm and 0.05 s natively. README.md only gives native times, and promises no others.
