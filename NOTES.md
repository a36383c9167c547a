# Notes

## Open questions
- **What is an identifier?** SPEC.md doesn't say. It's any `u64` here, 0 and the largest included. An app whose keys are texts or UUIDs has to number them first.
- **What about two identical lists that hold a duplicate?** SPEC.md says both that duplicates are refused and that identical lists give no steps. They're refused, so that a bad list is found the first time it's seen.
- **How much sorting does "matches them by radix sorting" ask for?** It's taken to mean the method, and not that both lists end up in order. The old rows are radix sorted by a scrambled identifier, only until a bucket has a few rows, and each new row is found by its digit. Rows that plainly follow one another in both lists are matched without sorting.
- **Can the identifiers come from someone hostile?** It's assumed that they don't. The scrambling is fixed, so someone who chooses them can make a million rows take about 20 times as long, though the steps are still right. A seed from the caller would stop that, at the cost of another parameter.
- **Does a program that says `must not panic` have to be able to use it?** It's assumed not, and such a program's release is refused. Allowing it would take proofs of about 30 more run-time checks for any `visit`, and a depth for each recursion that's small enough for the stack.

## Rules that must always hold
1. If I apply the steps to my old list, in order, I get exactly my new list.
2. No shorter list of single-item steps would do it.
3. No item is in more than one step, so it moves at most once, and an item that's in both lists is never removed and inserted again.
4. A list that has an identifier twice is refused, and good lists are never refused if the workspace is as large as I was told.
5. Identical lists give no steps.
6. A million rows need no memory but the workspace that I supply, and what was in it before doesn't matter.

## Other rules
- A removal, a move and an insertion each count as one step.
- Where several sets of moves are equally short, the same two lists always get the same one.
- If there are several duplicates, the old list's is reported ahead of the new list's, and the smallest identifier ahead of the others.
- The workspace that's needed depends only on the longer list's length, however little has changed. Lack of room is reported ahead of a duplicate.
