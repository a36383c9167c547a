// A counting tree, which tells how many members of a shrinking set of rows are ahead of any row.
//
// The leaves are the set's own words of bits. A node has a count for each of its 32 children, of
// the members under the children before it. So a query reads one count at each level, and a removal
// subtracts from one node at each level with a few vector instructions. A million rows take three
// levels. Rows are handled in groups, one in each lane of a vector.
//
// The counts in the two lowest levels are below 2^15, so those keep two in each word.
import masks
import cpu/simd

import ./bits
import ./radix { absent }

pub const lanes = 32
pub type Group = [u32; lanes]

const word_shift = 5
const node_bits = 5
const node_size = 1 << node_bits
const narrow_levels = 2

// This many are enough for 2^32 rows.
const max_levels = 6

type Shift = Int where 0 <= it < 32
type Child = u32 where it < node_size

// For each child, these have a 1 in each count that includes that child's members.
const later_in_narrow: [[u32; node_size / 2]; node_size] = later_children()
const later_in_wide: [[u32; node_size]; node_size] = later_children()

// In a node of n words, a child's count is in word `child % n`, and its high half if `child >= n`.
fn later_children<n>() -> [[u32; n]; node_size] {
  var table = [[u32(0); n]; node_size]
  for child in 0..node_size {
    for later in child + 1..node_size { table[child][later % n] |= u32(1) << (later / n * 16) }
  }

  table
}

fn node_words(level: Int) -> Size {
  if level < narrow_levels { node_size / 2 } else { node_size }
}

// The layout of a tree: where each level's nodes start, from the lowest, and where the last one's
// end. The nodes and the set are the caller's, and are passed to each method.
pub type Tree { levels: Int where 1 <= it <= max_levels, starts: [u32; max_levels + 1] }

// Lays out a tree for a set of this many words.
pub fn Tree.new(words: Size) -> Tree {
  var starts = [u32(0); max_levels + 1], children = words
  for level in 0..max_levels {
    children = max(children.ceil_div(node_size), 1)
    starts[level + 1] = starts[level] + u32(node_words(level) * children)
    if children == 1 { return Tree { levels: level + 1, starts } }
  }

  panic("the top level has one node")
}

// Returns how many words the nodes need.
pub fn Tree.size(self) -> Size { @starts[@levels] }

// Makes the nodes count the members of a set, and uses `totals`, which is as long, as scratch
// space.
pub simd fn Tree.fill(self, edit nodes: [u32], set: [u32], edit totals: [u32]) {
  require totals.size == set.size

  for number, word in set { totals[number] = u32(word.count_ones()) }
  var children = set.size
  for level in 0..@levels {
    size = node_words(level)
    edit layer = nodes[@starts[level]..@starts[level + 1]]
    for number in 0..children.ceil_div(node_size) {
      var counts = [u32(0); node_size], total = u32(0)
      own = totals[..children].chunk_up_to(number, node_size)
      for child, members in own {
        counts[child] = total
        total += members
      }

      counts[own.size..].fill(total)
      totals[number] = total
      edit node = layer.chunk(number, size)
      if size == node_size {
        node.copy_from(counts)
      } else {
        for word in 0..node_size / 2 {
          node[word] = counts[word] | (counts[word + node_size / 2] << 16)
        }
      }
    }

    children = children.ceil_div(node_size)
  }
}

// For each lane in turn, counts the members that are less than its row, and then removes the row if
// it's in `leaving`. The other lanes of `leaving` are `absent`.
pub inline fn Tree.count_and_remove(
  self,
  edit nodes: [u32],
  edit set: [u32],
  rows: Group,
  leaving: Group,
) -> Group {
  simd.enable_gathers()
  var counts = [u32(0); lanes], gone = [u32(0); lanes]
  for lane in 0..lanes { counts[lane] = set[rows[lane] >> word_shift] }
  for lane in 0..lanes { counts[lane] = bits.count_below(counts[lane], rows[lane]) }
  for lane in 0..lanes {
    gone[lane] = u32(leaving[lane] != absent) << (rows[lane] % 32)
  }

  for lane in 0..lanes { set[rows[lane] >> word_shift] ^= gone[lane] }

  for level in 0..@levels {
    edit layer = nodes[@starts[level]..]
    shift = word_shift + node_bits * level
    found = if level < narrow_levels {
      pass_through(edit layer, later_in_narrow, shift, rows, leaving)
    } else {
      pass_through(edit layer, later_in_wide, shift, rows, leaving)
    }

    for lane in 0..lanes { counts[lane] += found[lane] }
  }

  // Those counts were from before any of the group had left.
  var smaller = [u32(0); lanes]
  for half in 0..2 {
    for other in 0..16 * half + 15 {
      for lane in 16 * half..16 * half + 16 {
        smaller[lane] = if leaving[other] < rows[lane] {
          smaller[lane] | (u32(1) << other)
        } else {
          smaller[lane]
        }
      }
    }
  }

  for lane in 0..lanes { counts[lane] -= bits.count_below(smaller[lane], u32(lane)) }
  counts
}

// Reads each row's count at one level, and then takes the rows that are leaving out of its nodes.
inline fn pass_through<n>(
  edit layer: [u32],
  later: [[u32; n]; node_size],
  shift: Shift,
  rows: Group,
  leaving: Group,
) -> Group {
  var found = [u32(0); lanes], starts = [u32(0); lanes], children = [Child(0); lanes]
  for lane in 0..lanes { starts[lane] = (rows[lane] >> shift) / node_size * u32(n) }
  for lane in 0..lanes { children[lane] = (rows[lane] >> shift) % node_size }
  for lane in 0..lanes {
    found[lane] = layer[starts[lane] | (children[lane] % u32(n))]
  }

  if n < node_size {
    for lane in 0..lanes {
      found[lane] = (found[lane] >> (children[lane] & 16)) & 0xffff
    }
  }

  // In a list that's roughly in order, a group is often all under one child, or in one node.
  if masks.bitmask_x32(lane => rows[lane] >> shift != rows[0] >> shift) == 0 {
    count = u32(masks.bitmask_x32(lane => leaving[lane] != absent).count_ones())
    edit node = layer[starts[0]..Int(starts[0]) + n]
    for word in 0..n { node[word] -= count * later[children[0]][word] }
    return found
  }

  // No count includes a node's last child, so a row that isn't leaving is treated as being there.
  for lane in 0..lanes {
    children[lane] = if leaving[lane] == absent { node_size - 1 } else { children[lane] }
  }

  if masks.bitmask_x32(lane => starts[lane] != starts[0]) == 0 {
    edit node = layer[starts[0]..Int(starts[0]) + n]

    // Each child gets a bit for each lane that leaves from an earlier child.
    var before = [u32(0); node_size]
    for lane in 0..lanes {
      for child in 0..node_size {
        before[child] = if children[lane] < u32(child) {
          before[child] | (u32(1) << lane)
        } else {
          before[child]
        }
      }
    }

    for word in 0..n {
      high = if n < node_size { before[word + node_size - n].count_ones() << 16 } else { 0 }
      node[word] -= u32(before[word].count_ones() | high)
    }
  } else {
    for lane in 0..lanes {
      edit node = layer[starts[lane]..Int(starts[lane]) + n]
      for word in 0..n { node[word] -= later[children[lane]][word] }
    }
  }

  found
}
