// Turns matched rows into steps, and works out where each row is at the time of its step.
import ./bits
import ./matching
import ./moves
import ./patience

// One change to a list. Positions count from 0, in the list as the earlier steps have left it.
pub type Step =
  | remove(id: u64, at: Size)
  | move(id: u64, from: Size, to: Size)  // `to` is where the row is once it has moved.
  | insert(id: u64, at: Size)

// Returns how many words of scratch space `each` needs, if neither list has more rows than this.
pub fn scratch_size(rows: u32) -> Size {
  bits.size(rows) + max(patience.scratch_size(rows), moves.scratch_size(rows))
}

// Calls `visit` with the steps that reverse the rows between the shared ends. The last of those
// rows in the new list stays, and each of the others comes from the far end.
pub fn each_in_reversal<E>(new_ids: [u64], ends: matching.SharedEnds, visit: fn(Step) fails E)
    fails E {
  last = new_ids.size - ends.back - 1
  for row in ends.front..last { visit(:move(new_ids[row], last, row)) }
}

// Calls `visit` with each step, given each new row's source, and the set of those, which it uses
// up.
pub fn each<E>(
  old_ids: [u64],
  new_ids: [u64],
  ends: matching.SharedEnds,
  sources: [u32],
  edit kept: [u32],
  edit scratch: [u32],
  visit: fn(Step) fails E,
) fails E {
  require sources.size == new_ids.size

  // Going backward leaves each row at its position in the old list until it's removed.
  bits.each_missing(kept, old_ids.size, row => visit(:remove(old_ids[row], row)))

  middle = sources[ends.front..sources.size - ends.back]
  scratch.edit_split(kept.size, (staying, rest) => {
    patience.choose_staying(middle, old_ids.size, edit staying, edit rest)
    moves.each(middle, ends.front, staying, edit kept, edit rest, (row, source, target) => {
      visit(:move(new_ids[ends.front + row], source, target))
    })
  })

  // Going forward puts each row straight into its position in the new list.
  matching.each_inserted(sources, row => visit(:insert(new_ids[row], row)))
}
