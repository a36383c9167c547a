// Chooses the rows that stay, so that the one that the user dragged moves if it can.
//
// It can if as many rows are in order without it as with it. Otherwise moving it would take a step
// more than the fewest. That's always so of a row that passed no other.
import ./bits
import ./matching { sources_differ }
import ./patience
import ./proofs/piles
import ./radix { absent }

// Does the same as `patience.choose_staying`, but leaves the `dragged` row out if it can.
internal fn choose_staying(
  edit sources: [u32],
  dragged: Size?,
  old_rows: Size,
  edit staying: [u32],
  edit scratch: [u32],
  edit stays: patience.Stays,
) {
  proved require patience.are_below(sources, old_rows, staying.size)
  proved require sources_differ(sources, sources.size)
  proved require scratch.size >= patience.scratch_words(max(old_rows, sources.size))
  proved require if dragged is some(row) { row < sources.size }
  claim never panics except ["deep recursion"]
  claim sources == old sources

  patience.choose_staying(sources, old_rows, edit staying, edit scratch, edit stays)
  row = dragged else return
  source = sources[row]

  // Leaving out a row that wasn't chosen would give the same choice.
  if source == absent or not bits.has(staying, source) { return }

  most = bits.count(staying)
  sources[row] = absent
  patience.choose_staying(sources, old_rows, edit staying, edit scratch, edit stays)
  sources[row] = source
  if bits.count(staying) < most {
    patience.choose_staying(sources, old_rows, edit staying, edit scratch, edit stays)
  }
}
