// Turns matched rows into steps, and works out where each row is at the time of its step.
import ./bits
import ./counting { Tree }
import ./patience
import ./radix { absent }

// One change to a list. Positions count from 0, in the list as the earlier steps have left it.
pub type Step =
  | remove(id: u64, at: Size)
  | move(id: u64, from: Size, to: Size)  // `to` is where the row is once it has moved.
  | insert(id: u64, at: Size)

// Returns how many words of scratch space `each` needs, if neither list has more rows than this.
pub fn scratch_size(rows: u32) -> Size {
  bits.size(rows) + max(patience.scratch_size(rows), Int(rows) + Tree(rows).size())
}

// Calls `visit` with each step, given each new row's source. The two lists are the middles of
// longer ones, and start at `offset` in those.
pub fn each<E>(
  old_ids: [u64],
  new_ids: [u64],
  sources: [u32],
  offset: Size,
  edit scratch: [u32],
  visit: fn(Step) fails E,
) fails E {
  require sources.size == new_ids.size

  scratch.edit_split(bits.size(old_ids.size), (staying, rest) => {
    patience.choose_staying(sources, old_ids.size, edit staying, edit rest)
    rest.edit_split(old_ids.size, (per_old_row, memory) => {
      count_arrivals(sources, staying, edit per_old_row)

      unmoved = Tree(u32(old_ids.size))
      unmoved.fill(edit memory, sources, except: absent)

      // Going backward leaves each row at its position in the old list until it's removed.
      for row, id in reverse old_ids {
        if not unmoved.has(memory, u32(row)) { visit(:remove(id, offset + row)) }
      }

      each_move(sources, staying, per_old_row, unmoved, edit memory, (row, position, target) => {
        visit(:move(new_ids[row], offset + position, offset + target))
      })

      // Going forward puts each row straight into its position in the new list.
      for row, id in new_ids {
        if sources[row] == absent { visit(:insert(id, offset + row)) }
      }
    })
  })
}

// For each old row that has to move, counts the moves that would land ahead of it if it didn't.
// Those are the moves that come before the next staying row, since each_move puts a row ahead of
// the ones that are still waiting between the same two staying rows.
fn count_arrivals(sources: [u32], staying: [u32], edit arrivals: [u32]) {
  var moves = u32(0), start = 0
  for source in sources {
    if source != absent and bits.has(staying, source) {
      arrivals[start..source].fill(moves)
      start = Int(source) + 1
    } else {
      moves += u32(source != absent)
    }
  }

  arrivals[start..].fill(moves)
}

// Goes through the new list, and moves each row that doesn't stay to just after the one before it.
// `visit` gets the row's place in the new list, and its positions before and after the move.
//
// `unmoved` holds the old rows that have been neither removed nor moved, so a row's position is the
// number of those that are ahead of it, plus the moves so far that have landed ahead of it.
fn each_move<E>(
  sources: [u32],
  staying: [u32],
  arrivals: [u32],
  unmoved: Tree,
  edit memory: [u32],
  visit: fn(Int, Int, Int) fails E,
) fails E {
  var moves = 0

  // The source of the latest staying row, and how many unmoved rows there are up to and including
  // it. That count is only looked up once a move needs it.
  var anchor = u32(0), through_anchor = 0, is_counted = true
  for row, source in sources {
    if source != absent and bits.has(staying, source) {
      anchor = source
      is_counted = false
    } else if source != absent {
      if not is_counted { through_anchor = unmoved.count_before(memory, anchor) + 1 }
      is_counted = true

      position = unmoved.count_before(memory, source) + min(moves, Int(arrivals[source]))
      unmoved.remove(edit memory, source)
      through_anchor -= Int(source < anchor)
      visit(row, position, through_anchor + moves)
      moves += 1
    }
  }
}
