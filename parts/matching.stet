// Finds each new row's identifier in the old list, by sorting both lists and merging them.
import ./radix { entry_words, id_at, row_at }

// The source of a row that isn't in the old list.
pub const absent = u32.max_value()

pub type Duplicate = in_old(u64) | in_new(u64)

Duplicate is Shown {
  fn text(self) -> Text {
    match self {
      :in_old(id) => "identifier {id} is in the old list more than once"
      :in_new(id) => "identifier {id} is in the new list more than once"
    }
  }
}

// Returns how many words `find_sources` needs, if neither list has more rows than this.
pub fn workspace_size(rows: u32) -> Size { radix.scratch_size(rows) + 2 * entry_words * Int(rows) }

// Leaves each new row's source, which is its row in the old list or `absent`, at the start of the
// workspace.
pub fn find_sources(old_ids: [u64], new_ids: [u64], edit workspace: [u32]) fails Duplicate {
  rows = u32(max(old_ids.size, new_ids.size))
  workspace.edit_split(radix.scratch_size(rows), (scratch, rest) => {
    edit entries = rest[..entry_words * (old_ids.size + new_ids.size)]
    entries.edit_split(entry_words * old_ids.size, (old_entries, new_entries) => {
      radix.sort(old_ids, edit old_entries, edit scratch)
      if first_repeat(old_entries) is some(id) { fail Duplicate.in_old(id) }

      radix.sort(new_ids, edit new_entries, edit scratch)
      if first_repeat(new_entries) is some(id) { fail Duplicate.in_new(id) }

      merge(old_entries, new_entries, edit scratch[..new_ids.size])
    })
  })
}

fn first_repeat(entries: [u32]) -> u64? {
  for index in 1..entries.size / entry_words {
    if id_at(entries, index) == id_at(entries, index - 1) { return id_at(entries, index) }
  }

  none
}

fn merge(old_entries: [u32], new_entries: [u32], edit sources: [u32]) {
  old_size = old_entries.size / entry_words
  var at = 0
  for index in 0..sources.size {
    id = id_at(new_entries, index)
    while at < old_size and id_at(old_entries, at) < id { at += 1 }

    var source = absent
    if at < old_size and id_at(old_entries, at) == id {
      source = row_at(old_entries, at)
      at += 1
    }

    sources[row_at(new_entries, index)] = source
  }
}
