// Works out where each row that moves is, before and after its move.
//
// The moves go through the new list, and put each row that doesn't stay just after the one before
// it. The staying rows divide the list into gaps, and a row that arrives in a gap is ahead of all
// those that are still waiting to leave it. So a row's position is the number of unmoved rows that
// are ahead of it, plus the moves so far that have arrived in its gap or an earlier one.
import masks
import cpu/simd
import cpu/simd512

import ./bits
import ./counting { Group, Tree, lanes }
import ./radix { absent }

// A batch has as many rows as a mask has bits.
const batch_size = 64

// Returns how many words of scratch space are enough, if the old list has no more rows than this.
pub fn scratch_size(rows: Size) -> Size {
  Tree(bits.size(rows)).size() + bits.size(rows) + rows + 1
}

// The sources of the rows that stay, and how many of those come before each word of the set.
data Gaps { staying: [u32], before_word: [u32] }

// What's been looked up for a batch of rows. Those that are inserted are in neither mask.
type Batch {
  moving: u64 = 0,
  staying: u64 = 0,
  unmoved_ahead: [u32; batch_size] = [0; batch_size],
  gap: [u32; batch_size] = [0; batch_size],
}

// Calls `visit` with the index of each source that moves, and its positions before and after.
// `unmoved` starts as the set of old rows that weren't removed, and the first `front` of them stay.
pub simd fn each<E>(
  sources: [u32],
  front: Size,
  staying: [u32],
  edit unmoved: [u32],
  edit scratch: [u32],
  visit: fn(Size, Size, Size) fails E,
) fails E {
  tree = Tree(unmoved.size)
  scratch.edit_split(tree.size(), (nodes, rest) => {
    // `arrivals` has the number of moves into each gap that has been passed, and those before it.
    rest.edit_split(staying.size, (per_word, arrivals) => {
      tree.fill(edit nodes, unmoved, edit per_word)
      count_before_words(staying, edit per_word)
      gaps = Gaps { staying, before_word: per_word }

      // A lane's landing is the position after the staying row just ahead of it. Those never get
      // smaller, so one that's left from an earlier batch does no harm.
      var batch = Batch {}, landings = [0; batch_size + 1], landing = front, passed = 0, moved = 0
      for first in 0..sources.size by batch_size {
        batch.look_up(
          sources[first..].first_items(batch_size),
          gaps,
          tree,
          edit nodes,
          edit unmoved,
        )
        bits.each_in_block(batch.staying, lane => {
          earlier = (u64(1) << lane) - 1
          arrived = moved + (batch.moving & earlier).count_ones()
          arrivals[passed] = u32(arrived)
          passed += 1
          next_moving = (batch.moving & ~earlier).trailing_zeros()
          landings[next_moving] = Int(batch.unmoved_ahead[lane]) + arrived + 1
        })

        arrivals[passed] = u32.max_value()
        bits.each_in_block(batch.moving, lane => {
          arrived = min(moved, Int(arrivals[min(Int(batch.gap[lane]), passed)]))
          position = Int(batch.unmoved_ahead[lane]) + arrived

          // A row that comes from ahead of its landing takes its own place with it.
          landing = max(landing, landings[lane])
          landing += Int(position >= landing)
          visit(first + lane, position, landing - 1)
          moved += 1
        })

        landing = max(landing, landings[batch_size])
      }
    })
  })
}

simd fn count_before_words(set: [u32], edit counts: [u32]) {
  var total = u32(0)
  for number, word in set {
    counts[number] = total
    total += u32(word.count_ones())
  }
}

// Looks up a batch of sources, and takes those that move out of the tree.
simd fn Batch.look_up(
  edit self,
  sources: [u32],
  gaps: Gaps,
  tree: Tree,
  edit nodes: [u32],
  edit unmoved: [u32],
) {
  simd512.enable()
  simd.enable_gathers()
  @moving = 0
  @staying = 0
  for first in 0..min(sources.size, batch_size) by lanes {
    given = first_group(sources[first..])
    present = masks.bitmask_x32(lane => given[lane] != absent)
    if present == 0 { continue }

    // An inserted row's lane looks up a neighbor's source, and its answers aren't used.
    neighbor = sources[first + present.trailing_zeros()]
    var rows = [u32(0); lanes], words = [u32(0); lanes], gap = [u32(0); lanes]
    for lane in 0..lanes {
      rows[lane] = if given[lane] == absent { neighbor } else { given[lane] }
    }

    for lane in 0..lanes { words[lane] = gaps.staying[rows[lane] / 32] }
    for lane in 0..lanes { gap[lane] = gaps.before_word[rows[lane] / 32] }
    for lane in 0..lanes { gap[lane] += bits.count_below(words[lane], rows[lane]) }

    var leaving = [absent; lanes]
    for lane in 0..lanes {
      leaving[lane] = if words[lane] & (u32(1) << (rows[lane] % 32)) == 0 {
        given[lane]
      } else {
        absent
      }
    }

    moving = masks.bitmask_x32(lane => leaving[lane] != absent)
    @moving |= u64(moving) << first
    @staying |= u64(present ^ moving) << first
    ahead = tree.count_and_remove(edit nodes, edit unmoved, rows, leaving)
    @unmoved_ahead[first..first + lanes].copy_from(ahead)
    @gap[first..first + lanes].copy_from(gap)
  }
}

// Returns the first sources, with `absent` in any lanes that are left over.
inline fn first_group(sources: [u32]) -> Group {
  var group = [absent; lanes]
  if sources.size >= lanes {
    for lane in 0..lanes { group[lane] = sources[lane] }
  } else {
    var padded = [absent; lanes]
    for lane, source in sources { padded[lane] = source }
    group = padded
  }

  group
}
