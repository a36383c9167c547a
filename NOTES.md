# Notes

## Open questions
None.

## Rules that must always hold
1. If I apply the steps to my old list, in order, I get exactly my new list.
2. No shorter list of single-item steps would do it.
3. No item is in more than one step, so it moves at most once, and an item that's in both lists is never removed and inserted again.
4. A list that has an identifier twice is refused, and good lists are never refused if the workspace is as large as I was told, unless they have more blocks than a limit that I gave.
5. Identical lists give no steps.
6. A million rows need no memory but the workspace that I supply, and what was in it before doesn't matter. That goes for blocks too, if I take them one at a time.
7. The blocks turn my old list into exactly my new list, whether I apply them by position, by identifier or all at once.
8. The blocks cover just the rows of the steps, each once and in the steps' order. No block is empty, and no two could be joined.
9. If there would be more blocks than my limit, I'm told exactly how many. Every refusal comes before the first step or block.
10. All of these hold whichever row I name as dragged, and the same lists and the same name always get the same answer.

## Other rules
- An identifier is any `u64`, 0 and the largest included. An app whose keys are texts or UUIDs has to number them first.
- Identifiers don't come from someone hostile, so their scrambling is fixed. Chosen ones can be slower, but get the right answer.
- Two identical lists that hold a duplicate are refused.
- The radix sorting only goes as far as matching needs. Neither list ends up in order, and rows that plainly follow one another in both are matched without it.
- A program that says `must not panic` needn't be able to use the package.
- A removal, a move and an insertion each count as one step.
- Where several sets of moves are equally short, the same two lists and name always get the same one, as steps or as blocks.
- The dragged row gets a move if it passed another row, unless that would break rule 2. The fewest steps win, so a name never adds one, even if its row then gets no move. Two rows passed each other if both are in both lists, in opposite orders. The other rows that move are then those that would with no name, if the dragged row were in neither list.
- Otherwise the name changes nothing. Any identifier may be named, and one that's missing from either list is no error.
- Moves go in the new list's order. Each lands just behind the nearest row ahead of it in the new list that isn't inserted, or at the front.
- If there are several duplicates, the old list's is reported ahead of the new list's, and the smallest identifier ahead of the others.
- The workspace that's needed depends only on the longer list's length, however little has changed. Lack of room is reported ahead of a duplicate, and a duplicate ahead of too many blocks.
- Blocks take at most about three times as long as the same lists' steps, with a limit or without.
- With a name, a million rows' steps take at most about three times as long as a full re-sort's do with none, in the same workspace, whatever share of the rows stays in place and whichever row is named.
- With no name, they take at most about twice as long as that re-sort's.
