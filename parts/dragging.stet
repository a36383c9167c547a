// Chooses the rows that stay, so that the one that the user dragged moves if it can.
//
// It can if there would be as many piles without it. Otherwise moving it would take a step more
// than the fewest, as it would for any row that passed no other. Choosing with it and without would
// be too slow, so the piles are first just counted, both ways at once.
part of patience

// Does the same as `choose_staying`, but leaves the `dragged` row out if it can. To do that it
// makes the row's source `absent`, and puts it back afterward.
internal fn choose_around(
  edit sources: [u32],
  dragged: Size?,
  old_rows: Size,
  edit staying: [u32],
  edit scratch: [u32],
  edit stays: Stays,
) {
  proved require are_below(sources, old_rows, staying.size), sources_differ(sources, sources.size)
  proved require scratch.size >= scratch_words(max(old_rows, sources.size))
  proved require if dragged is some(row) { row < sources.size }
  claim never panics except ["deep recursion"]
  claim sources == old sources, is_staying(sources, stays, staying)
  claim stays == model.choice(
    if dragged is some(row) { model.without_if_spare(sources, row) } else { sources }
  )

  row = dragged else {
    choose_staying(edit sources, old_rows, none, edit staying, edit scratch, edit stays)
    return
  }

  (piles, can_move) = count_piles(sources, row, edit scratch[..sources.size])
  source = sources[row]
  if can_move { sources[row] = absent }
  choose_staying(edit sources, old_rows, piles, edit staying, edit scratch, edit stays)
  sources[row] = source
}

// How the tops would differ without the dragged row. Each pile from `first` up to `end` would have
// the next one's top, except that the last of them would have `spare`.
data Shifted { first: Int = 0, end: Int = 0, spare: u32 = absent }

// Follows another row's source onto a pile that had this top.
inline fn Shifted.follow(edit self, source: u32, pile: Int, top: u32) {
  if @first >= @end { return }

  if pile == @first {
    @first += 1
  } else if pile == @end and source <= @spare {
    @end += 1
    @spare = top
  }
}

// Returns the number of piles, and whether there would be as many without the `dragged` row.
simd fn count_piles(sources: [u32], dragged: Size, edit cards: [u32]) -> (Size, Bool) {
  spec others = sources.with_item_at(dragged, absent)
  proved require dragged < sources.size <= absent, cards.size == sources.size
  claim never panics
  claim result.1 == (pile_count(others, sources.size) == pile_count(sources, sources.size))

  simd512.enable()
  simd.enable_gathers()
  cards.copy_from(sources)
  var shifted = Shifted {}, done: ProofOnly<Int> = proof_only(0)
  piles = deal_in_place(edit cards, edit done, (row, source, pile, top) => {
    invariant shifted.is_after(sources, dragged, done)

    if source == absent { return }

    if row == dragged {
      shifted = Shifted { first: pile, end: pile + 1, spare: top }
    } else {
      shifted.follow(source, pile, top)
    }
  })

  proof shift_ends(sources, dragged)
  (piles, shifted.first >= shifted.end or shifted.spare != absent)
}
