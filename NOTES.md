# Notes

## Open questions
None.

## Rules that must always hold
These hold whichever row I name as dragged, and if I name none.

1. If I apply the steps to my old list, in order, I get exactly my new list.
2. No shorter list of single-item steps would do it, where a removal, a move and an insertion each count as one. So identical lists give no steps.
3. No item is in more than one step, so it moves at most once, and an item that's in both lists is never removed and inserted again.
4. The blocks turn my old list into exactly my new list, whether I apply them by position, by identifier or all at once.
5. The blocks cover just the rows of the steps, each once and in the steps' order. No block is empty, and no two could be joined.
6. A list that has an identifier twice is refused, even if the two lists are identical. Good lists are never refused if the workspace is as large as I was told, unless they have more blocks than a limit that I gave, and then I'm told exactly how many. Every refusal comes before the first step or block.
7. A million rows need no memory but the workspace that I supply. That goes for blocks too, if I take them one at a time.
8. The same lists and the same name always get the same answer, as steps or as blocks, whatever was in the workspace and however many answers are equally short.

## Other rules
- Identifiers don't come from someone hostile, so their scrambling is fixed. Chosen ones can be slower, but get the right answer.
- The radix sorting only goes as far as matching needs. Neither list ends up in order, and rows that plainly follow one another in both are matched without it.
- Moves go in the new list's order. Each lands just behind the nearest row ahead of it in the new list that isn't inserted, or at the front.
