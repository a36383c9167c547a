// Matches two long lists a piece at a time, if most rows are near where they were.
//
// Each piece of the new list is matched against just the old rows around it, whose sort stays in
// the processor's fastest cache. The rows that aren't found there are loose, and are matched last.
import ./bits
import ./matching { absent_before, are_sizes, is_source, is_tally }
import ./radix { Sorted, absent }

const piece_size = 2048

// How many old rows are sorted on each side of where a piece is expected.
const margin = 192

// A shorter list is matched as quickly all at once.
const shortest_list = 100_000

// The loose rows have to be earned by matched ones, so that a shuffled list is given up on early.
fn most_loose(rows: Size) -> Size { piece_size / 4 + rows / 16 }

// Returns how many words of scratch space are enough, if neither list has more rows than this.
internal fn scratch_size(rows: Size) -> Size {
  proved require rows <= absent
  claim never panics
  claim result == scratch_words(rows)

  if rows < shortest_list { 0 } else { most_loose(rows) + matching.sieving_size(rows) }
}

pub spec fn scratch_words(rows: Int) -> Int {
  if rows < shortest_list { 0 } else { piece_size / 4 + rows / 16 + matching.sieving_words(rows) }
}

// Does the same as `matching.find_sources`. Returns false if the lists are short, too many rows
// have gone far, or a list may have a duplicate.
internal fn find_sources(
  old_ids: [u64],
  new_ids: [u64],
  edit sources: [u32],
  edit kept: [u32],
  edit scratch: [u32],
) -> Bool {
  spec rows = max(old_ids.size, new_ids.size)
  require sources.size == new_ids.size
  proved require are_sizes(old_ids, new_ids, kept.size), scratch.size >= scratch_words(rows)
  claim never panics except ["deep recursion"]
  claim if result { matching.is_matching(old_ids, new_ids, sources, kept) }

  if old_ids.size < shortest_list { return false }
  loose_count =
    match_pieces(old_ids, new_ids, edit sources, edit kept, edit scratch) else return false
  if bits.count(kept) != new_ids.size - loose_count { return false }

  spec (near, kept_near) = (sources, kept)
  proof matching.scratch_grows(old_ids.size, rows)
  scratch.edit_split(loose_count, (loose, memory) => {
    matching.list_inserted(sources, edit loose)
    spec loose_rows = loose
    if not matching.match_loose(old_ids, new_ids, edit loose, edit kept, edit memory) {
      return false
    }

    matching.fill_absent(edit sources, loose)
    proof matching.loose_rows_complete(
      old_ids, new_ids, near, sources, loose_rows, loose, kept_near, kept,
    )
    true
  })
}

// Returns how many rows are loose, or none if that's too many.
simd fn match_pieces(
  old_ids: [u64],
  new_ids: [u64],
  edit sources: [u32],
  edit kept: [u32],
  edit scratch: [u32],
) -> Size? {
  proved require are_sizes(old_ids, new_ids, kept.size), sources.size == new_ids.size
  proved require scratch.size >= 2 * (piece_size + 2 * margin)
  claim never panics except ["deep recursion"]
  claim if result is some(loose) {
    loose <= most_loose(new_ids.size)
      and is_tally(sources, sources.size, kept, loose)
      and are_right(old_ids, new_ids, sources, sources.size)
  }

  bits.clear(edit kept)
  proof bits.rank_over_gap(kept, 0, 32 * kept.size)
  var expected = 0, loose_count = 0
  for number in 0..new_ids.size.ceil_div(piece_size) {
    spec done = min(piece_size * number, new_ids.size)

    invariant 0 <= expected <= old_ids.size, loose_count <= most_loose(done)
    invariant is_tally(sources, done, kept, loose_count), are_right(old_ids, new_ids, sources, done)

    start = max(expected - margin, 0)
    around = old_ids[start..].first_items(piece_size + 2 * margin)
    radix.sort(around, edit scratch)

    first = piece_size * number
    piece = new_ids[first..].first_items(piece_size)
    Sorted(around, around.size, scratch).find_each(piece, (index, row) => {
      invariant is_tally(sources, first + index, kept, loose_count)
      invariant are_right(old_ids, new_ids, sources, first + index)

      source = if row == absent { absent } else { u32(start + row) }
      matching.note_source(edit sources, first + index, source, edit kept, edit loose_count)
    })

    if loose_count > most_loose(first + piece.size) { return none }

    // The next piece should start about where this one ended.
    found = sources[first..first + piece.size]
    if found.last_where(source => source != absent) is some(last) { expected = Int(last) + 1 }
  }

  loose_count
}

// Whether each of the first `done` rows has its source, or is loose.
spec fn are_right(old_ids: [u64], new_ids: [u64], sources: [u32], done: Int) -> Bool {
  done <= min(sources.size, new_ids.size) and every row in 0..done {
    sources[row] == absent or is_source(old_ids, new_ids[row], sources[row])
  }
}
