// Finds each new row's identifier in the old list, by sorting both lists and merging them.
import ./radix { entry_words, id_at, row_at }

// The source of a row that isn't in the old list.
pub const absent = u32.max_value()

pub type Duplicate = in_old(u64) | in_new(u64)

Duplicate is Shown {
  fn text(self) -> Text {
    match self {
      :in_old(id) => "identifier {id} is in the old list more than once"
      :in_new(id) => "identifier {id} is in the new list more than once"
    }
  }
}

// Returns how many words `find_sources` needs, if neither list has more rows than this.
pub fn workspace_size(rows: u32) -> Size { radix.scratch_size(rows) + 2 * entry_words * Int(rows) }

// How many rows two lists have in common at their starts, and then at the ends of what's left.
pub data SharedEnds { front: Size, back: Size }

pub fn shared_ends(old_ids: [u64], new_ids: [u64]) -> SharedEnds {
  front = old_ids.common_prefix(new_ids).size
  SharedEnds { front, back: old_ids[front..].common_suffix(new_ids[front..]).size }
}

pub fn SharedEnds.middle(self, ids: [u64]) -> [u64] { ids[@front..ids.size - @back] }

// Leaves a source for each row of the new list's middle at the start of the workspace. That's its
// row in the old list's middle, or `absent`.
pub fn find_sources(old_ids: [u64], new_ids: [u64], ends: SharedEnds, edit workspace: [u32])
    fails Duplicate {
  rows = u32(max(old_ids.size, new_ids.size))
  new_middle = ends.middle(new_ids)
  workspace.edit_split(radix.scratch_size(rows), (scratch, rest) => {
    edit entries = rest[..entry_words * (old_ids.size + new_middle.size)]
    entries.edit_split(entry_words * old_ids.size, (old_entries, new_entries) => {
      // The shared ends can hold a duplicate too, so they're sorted once, with the old list.
      radix.sort(old_ids, edit old_entries, edit scratch)
      if first_repeat(old_entries) is some(id) { fail Duplicate.in_old(id) }

      radix.sort(new_middle, edit new_entries, edit scratch)
      merge(old_entries, new_entries, ends, edit scratch[..new_middle.size])
    })
  })
}

fn first_repeat(entries: [u32]) -> u64? {
  for index in 1..entries.size / entry_words {
    if id_at(entries, index) == id_at(entries, index - 1) { return id_at(entries, index) }
  }

  none
}

fn merge(old_entries: [u32], new_entries: [u32], ends: SharedEnds, edit sources: [u32])
    fails Duplicate {
  old_size = old_entries.size / entry_words
  var at = 0
  for index in 0..sources.size {
    id = id_at(new_entries, index)
    if index > 0 and id_at(new_entries, index - 1) == id { fail Duplicate.in_new(id) }
    while at < old_size and id_at(old_entries, at) < id { at += 1 }

    var source = absent
    if at < old_size and id_at(old_entries, at) == id {
      // A row in one of the shared ends is in the new list's end as well as its middle.
      old_row = Int(row_at(old_entries, at))
      if not (ends.front <= old_row < old_size - ends.back) { fail Duplicate.in_new(id) }

      source = u32(old_row - ends.front)
      at += 1
    }

    sources[row_at(new_entries, index)] = source
  }
}
