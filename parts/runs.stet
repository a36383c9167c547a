// Plans a list in which little has changed, a run of rows at a time.
//
// A run is a stretch of the new list that's also a stretch of the old one. Most are found by
// reading the two lists side by side. The rows between them are loose, and each is a run of its
// own, whose source is found by radix sorting.
import ./bits
import ./matching { SharedEnds }
import ./patience
import ./radix { absent }

// How many old rows are searched, for the row that follows a run.
const short_reach = 8

// With more runs than this, it's quicker to take the list row by row.
pub fn most_runs(rows: Size) -> Size { allowance(rows, rows) }

// A list with too many runs usually shows it early, so each one has to be earned by matched rows.
fn allowance(rows: Size, matched: Size) -> Size { 12 + rows / 1024 + matched / 16 }

// Returns how many words of scratch space are enough, if neither list has more rows than this.
pub fn scratch_size(rows: Size) -> Size { most_runs(rows) + matching.sieving_size(rows) }

// The runs between the shared ends. Run r is the new list's rows from `starts[r]` to
// `starts[r + 1]`, and its first row's source is `sources[r]`, which is `absent` if it's inserted.
pub data Runs { starts: [u32], sources: [u32] }

pub inline fn Runs.length(self, run: Size) -> u32 { @starts[run + 1] - @starts[run] }

// Fills in the runs, and makes `kept` the set of old rows that are in the new list. Returns how
// many runs there are, or none if there are too many or a list may have a duplicate.
pub fn find(
  old_ids: [u64],
  new_ids: [u64],
  ends: SharedEnds,
  edit starts: [u32],
  edit sources: [u32],
  edit kept: [u32],
  edit scratch: [u32],
) -> Size? {
  count = try follow(old_ids, new_ids, ends, edit starts, edit sources)
  kept.fill(0)
  bits.add_range(edit kept, 0, ends.front)
  bits.add_range(edit kept, old_ids.size - ends.back, old_ids.size)

  scratch.edit_split(count, (loose, memory) => {
    var loose_count = 0
    for run in 0..count {
      loose[loose_count] = starts[run]
      loose_count += Int(sources[run] == absent)
      if sources[run] != absent {
        bits.add_range(edit kept, sources[run], sources[run] + (starts[run + 1] - starts[run]))
      }
    }

    if not matching.match_loose(
      old_ids,
      new_ids,
      edit loose[..loose_count],
      edit kept,
      edit memory,
    ) {
      return none
    }

    matching.fill_absent(edit sources[..count], loose[..loose_count])
    count
  })
}

// Finds the runs that are in the same order in both lists, and gives the loose rows no source.
simd fn follow(
  old_ids: [u64],
  new_ids: [u64],
  ends: SharedEnds,
  edit starts: [u32],
  edit sources: [u32],
) -> Size? {
  rows = max(old_ids.size, new_ids.size)
  olds = old_ids[..old_ids.size - ends.back]
  news = new_ids[..new_ids.size - ends.back]
  var old_row = ends.front, row = ends.front, count = 0, misses = 0
  while row < news.size {
    decreases news.size - row

    if count >= allowance(rows, row + ends.back) { return none }

    // A string of misses may mean that many rows were removed, so now and then it looks further.
    reach = if u64(misses).is_power_of_two() { 2 * short_reach * misses } else { short_reach }
    starts[count] = u32(row)
    if olds[old_row..].first_items(reach).find(news[row]) is some(skipped) {
      source = old_row + skipped
      length = 1 + olds[source + 1..].common_prefix(news[row + 1..]).size
      sources[count] = u32(source)
      (old_row, row, misses) = (source + length, row + length, 0)
    } else {
      sources[count] = absent
      (row, misses) = (row + 1, misses + 1)
    }

    count += 1
  }

  starts[count] = u32(row)
  count
}

// Lists the rows that matter for working out the moves: each row that moves, and the last of each
// run that stays. Sets `rows` and `sources` for those, and `staying` to the second kind's sources.
// Returns how many there are. No more rows move than were loose, so it's at most twice the runs.
pub simd fn Runs.summarize(
  self,
  edit rows: [u32],
  edit sources: [u32],
  edit staying: [u32],
  edit scratch: [u32],
) -> Size {
  scratch.edit_split(@sources.size, (marks, tops) => {
    patience.choose_staying_runs(@sources, run => @length(run), edit marks, edit tops)
    staying.fill(0)

    var count = 0
    for run, source in @sources {
      if source == absent { continue }

      length = @length(run)
      stays = marks[run] == patience.stays
      if stays { bits.add(edit staying, source + length - 1) }
      for offset in (if stays { length - 1 } else { 0 })..length {
        rows[count] = @starts[run] + offset
        sources[count] = source + offset
        count += 1
      }
    }

    count
  })
}
