// Matches two long lists a piece at a time, if most rows are near where they were.
//
// Each piece of the new list is matched against just the old rows around it, whose sort stays in
// the processor's fastest cache. The rows that aren't found there are loose, and are matched last.
import ./bits
import ./matching
import ./radix { Sorted, absent }

const piece_size = 2048

// How many old rows are sorted on each side of where a piece is expected.
const margin = 192

// A shorter list is matched as quickly all at once.
const shortest_list = 100_000

// The loose rows have to be earned by matched ones, so that a shuffled list is given up on early.
fn most_loose(rows: Size) -> Size { piece_size / 4 + rows / 16 }

// Returns how many words of scratch space are enough, if neither list has more rows than this.
pub fn scratch_size(rows: Size) -> Size {
  if rows < shortest_list { 0 } else { most_loose(rows) + matching.sieving_size(rows) }
}

// Does the same as `matching.find_sources`. Returns false if the lists are short, too many rows
// have gone far, or a list may have a duplicate.
pub fn find_sources(
  old_ids: [u64],
  new_ids: [u64],
  edit sources: [u32],
  edit kept: [u32],
  edit scratch: [u32],
) -> Bool {
  require sources.size == new_ids.size

  if old_ids.size < shortest_list { return false }
  loose_count =
    match_pieces(old_ids, new_ids, edit sources, edit kept, edit scratch) else return false
  if bits.count(kept) != new_ids.size - loose_count { return false }

  scratch.edit_split(loose_count, (loose, memory) => {
    matching.list_inserted(sources, edit loose)
    if not matching.match_loose(old_ids, new_ids, edit loose, edit kept, edit memory) {
      return false
    }

    matching.fill_absent(edit sources, loose)
    true
  })
}

// Returns how many rows are loose, or none if that's too many.
simd fn match_pieces(
  old_ids: [u64],
  new_ids: [u64],
  edit sources: [u32],
  edit kept: [u32],
  edit scratch: [u32],
) -> Size? {
  kept.fill(0)
  var expected = 0, loose_count = 0
  for first in 0..new_ids.size by piece_size {
    start = max(expected - margin, 0)
    around = old_ids[start..].first_items(piece_size + 2 * margin)
    radix.sort(around, edit scratch)

    piece = new_ids[first..].first_items(piece_size)
    edit found = sources[first..first + piece.size]
    Sorted(around, around.size, scratch).find_each(piece, (index, row) => {
      if row == absent {
        found[index] = absent
        loose_count += 1
      } else {
        found[index] = u32(start + row)
        bits.add(edit kept, found[index])
      }
    })

    if loose_count > most_loose(first + piece.size) { return none }

    // The next piece should start about where this one ended.
    if found.last_where(source => source != absent) is some(last) { expected = Int(last) + 1 }
  }

  loose_count
}
