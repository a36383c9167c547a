// A counting tree, which tells how many members of a shrinking set of rows are ahead of any row.
//
// The leaves are the set's own words of bits. A node has a count for each of its 32 children, of
// the members under the children before it. So a query reads one count at each level, and a removal
// subtracts from one node at each level with a few vector instructions. A million rows take three
// levels. Rows are handled in groups, one in each lane of a vector.
//
// The counts in the two lowest levels are below 2^15, so those keep two in each word.
part proofs/counting

import masks
import cpu/simd

import ./bits
import ./radix { absent }

pub const lanes = 32
pub type Group = [u32; lanes]

const word_shift = 5
const node_bits = 5
const node_size = 1 << node_bits
const narrow_levels = 2

// This many are enough for 2^32 rows.
const max_levels = 6

// For each child, these have a 1 in each count that includes that child's members.
const later_in_narrow: [[u32; node_size / 2]; node_size] = later_children()
const later_in_wide: [[u32; node_size]; node_size] = later_children()

// In a node of n words, a child's count is in word `child % n`, and its high half if `child >= n`.
fn later_children<n>() -> [[u32; n]; node_size] {
  var table = [[u32(0); n]; node_size]
  for child in 0..node_size {
    for later in child + 1..node_size { table[child][later % n] |= u32(1) << (later / n * 16) }
  }

  table
}

fn node_words(level: Int) -> Size {
  if level < narrow_levels { node_size / 2 } else { node_size }
}

// The layout of a tree: where each level's nodes start, from the lowest, and where the last one's
// end. The nodes and the set are the caller's, and are passed to each method.
pub type Tree { levels: Int where 1 <= it <= max_levels, starts: [u32; max_levels + 1] }

// Lays out a tree for a set of this many words.
internal fn Tree.new(words: Size) -> Tree {
  proved require words <= most_words
  claim never panics
  claim result.is_for(words), result.size() == tree_words(words, 0)

  var starts = [u32(0); max_levels + 1], children = words
  for level in 0..max_levels {
    invariant level < max_levels, children <= most_words >> (node_bits * level)
    invariant children == width(words, level), are_starts(starts, words, level)

    children = max(children.ceil_div(node_size), 1)
    starts[level + 1] = starts[level] + u32(node_words(level) * children)
    if children == 1 { return Tree { levels: level + 1, starts } }
  }

  panic("the top level has one node")
}

// Returns how many words the nodes need.
pub fn Tree.size(self) -> Size { @starts[@levels] }

// Makes the nodes count the members of a set, and uses `totals`, which is as long, as scratch
// space.
internal simd fn Tree.fill(self, edit nodes: [u32], set: [u32], edit totals: [u32]) {
  require totals.size == set.size
  proved require @is_for(set.size), nodes.size == @size(), not bits.holds(set, absent)
  claim never panics
  claim @counts(nodes, set)

  for number, word in set {
    invariant every child in 0..number { totals[child] == total_under(set, 0, child) }

    proof bits.rank_after_word(set, number)
    totals[number] = u32(word.count_ones())
  }

  var children = set.size
  for level in 0..@levels {
    invariant children == width(set.size, level), @are_layers(nodes, set, 0, level)

    fill_layer(
      edit nodes[@starts[level]..@starts[level + 1]],
      level,
      edit totals[..children],
      proof_only(set),
    )
    children = children.ceil_div(node_size)
  }
}

// Fills one level from its children's totals, and leaves its own nodes' at the start of those.
inline fn fill_layer(edit layer: [u32], level: Int, edit totals: [u32], set: ProofOnly<List<u32>>) {
  spec nodes = width(set.size, level + 1)
  proved require 0 <= level, is_countable(set), totals.size == width(set.size, level)
  proved require layer.size >= node_start(level, nodes)
  proved require every child in 0..totals.size { totals[child] == total_under(set, level, child) }
  claim never panics
  claim is_layer(layer, level, set, nodes)
  claim every number in 0..nodes { totals[number] == total_under(set, level + 1, number) }

  for number in 0..totals.size.ceil_div(node_size) {
    invariant is_layer(layer, level, set, number)

    spec first = node_size * number
    var counts = [u32(0); node_size], total = u32(0)
    own = totals.chunk_up_to(number, node_size)
    for child, members in own {
      invariant total == under(set, level, first + child) - under(set, level, first)
      invariant every done in 0..child { counts[done] == count_for(set, level, first + done) }

      counts[child] = total
      total += members
    }

    counts[own.size..].fill(total)
    prove every child in own.size..node_size + 1 {
      under(set, level, first + child) == under(set, level, first + own.size)
    } by {
      none_are_past_end(set, level, first + own.size, first + child)
    }

    totals[number] = total
    prove every child in 0..node_size { level >= narrow_levels or counts[child] < 1 << 16 } by {
      narrow_count_fits(set, level, first + child)
    }

    write_node(edit layer, level, number, counts)
  }
}

inline fn write_node(edit layer: [u32], level: Int, number: Size, counts: [u32; node_size]) {
  proved require layer.size >= node_start(level, number + 1)
  proved require every child in 0..node_size { level >= narrow_levels or counts[child] < 1 << 16 }
  claim never panics
  claim every child in 0..node_size * number {
    count_at(layer, level, child) == count_at(old layer, level, child)
  }

  claim every child in node_size * number..node_size * (number + 1) {
    count_at(layer, level, child) == counts[child - node_size * number]
  }

  if level >= narrow_levels {
    layer.chunk(number, node_size).copy_from(counts)
    return
  }

  edit node = layer.chunk(number, node_size / 2)
  for word in 0..node_size / 2 {
    node[word] = counts[word] | (counts[word + node_size / 2] << 16)
  }
}

// For each lane in turn, counts the members that are less than its row, and then removes the row if
// it's in `leaving`. The other lanes of `leaving` are `absent`.
internal inline fn Tree.count_and_remove(
  self,
  edit nodes: [u32],
  edit set: [u32],
  rows: Group,
  leaving: Group,
) -> Group {
  proved require @counts(nodes, set), is_group(rows, leaving, set.size), can_leave(leaving, set)
  claim never panics
  claim @counts(nodes, set), have_left(old set, set, leaving, lanes)
  claim every lane in 0..lanes {
    result[lane] == bits.rank(old set, rows[lane]) - left_below(leaving, lane, rows[lane])
  }

  spec members = set
  simd.enable_gathers()
  var counts = count_in_words(set, rows)
  remove_from_words(edit set, rows, leaving)

  for level in 0..@levels {
    invariant @are_layers(nodes, set, 0, level), @are_layers(nodes, members, level, @levels)
    invariant are_counted(counts, rows, members, level)

    spec before = nodes
    edit layer = nodes[@starts[level]..@starts[level + 1]]
    spec earlier = layer
    prove earlier == @layer(before, level)
    proof layer_can_lose(earlier, level, members, set, leaving)
    prove every lane in 0..lanes { child_of(rows[lane], level + 1) < width(set.size, level + 1) }

    proof tables_are_right()
    found = if level < narrow_levels {
      pass_through(edit layer, later_in_narrow, level, rows, leaving)
    } else {
      pass_through(edit layer, later_in_wide, level, rows, leaving)
    }

    proof layer_has_lost(earlier, @layer(nodes, level), level, members, set, leaving)
    proof other_layers_stay(self, before, nodes, set.size, level)
    prove every lane in 0..lanes {
      counts[lane] + found[lane] == counted(members, level + 1, rows[lane])
    } by {
      count_is_added(earlier, level, members, rows[lane])
    }

    spec lower = counts
    for lane in 0..lanes {
      invariant every k in 0..lanes {
        counts[k] == lower[k] + if k < lane { found[k] } else { 0 }
      }

      counts[lane] += found[lane]
    }
  }

  // Those counts were from before any of the group had left.
  prove every lane in 0..lanes { counts[lane] == bits.rank(members, rows[lane]) } by {
    child_is_inside(rows[lane], set.size, @levels)
  }

  smaller = smaller_leaving(rows, leaving)
  for lane in 0..lanes {
    invariant every k in 0..lanes {
      counts[k]
        == bits.rank(members, rows[k]) - if k < lane { left_below(leaving, k, rows[k]) } else { 0 }
    }

    proof smaller_are_counted(smaller[lane], leaving, lane, rows[lane])
    proof bits.count_below_counts(smaller[lane], u32(lane))
    proof more_leave(leaving, lane, lanes, rows[lane])
    counts[lane] -= bits.count_below(smaller[lane], u32(lane))
  }

  counts
}

// Counts the smaller members in each row's own word.
inline fn count_in_words(set: [u32], rows: Group) -> Group {
  proved require every lane in 0..lanes { rows[lane] < 32 * set.size }
  claim never panics
  claim are_counted(result, rows, set, 0)

  var words = [u32(0); lanes], counts = [u32(0); lanes]
  for lane in 0..lanes { words[lane] = set[rows[lane] >> word_shift] }
  for lane in 0..lanes {
    proof bits.rank_of_row(set, rows[lane])
    counts[lane] = bits.count_below(words[lane], rows[lane])
  }

  counts
}

inline fn remove_from_words(edit set: [u32], rows: Group, leaving: Group) {
  proved require is_group(rows, leaving, set.size), can_leave(leaving, set)
  claim never panics
  claim have_left(old set, set, leaving, lanes)

  var gone = [u32(0); lanes]
  for lane in 0..lanes {
    gone[lane] = u32(leaving[lane] != absent) << (rows[lane] % 32)
  }

  for lane in 0..lanes {
    spec before = set
    set[rows[lane] >> word_shift] ^= gone[lane]
    proof lane_leaves(old set, before, set, leaving, lane, rows[lane])
  }
}

// Gives each row a bit for each earlier lane whose row is smaller and is leaving.
inline fn smaller_leaving(rows: Group, leaving: Group) -> Group {
  claim never panics
  claim every lane in 0..lanes {
    marks_smaller(result[lane], leaving, lane / 16 * 16 + 15, rows[lane])
  }

  var smaller = [u32(0); lanes]
  for half in 0..2 {
    invariant every k in 16 * half..lanes { marks_smaller(smaller[k], leaving, 0, rows[k]) }

    spec start = smaller
    for other in 0..16 * half + 15 {
      invariant every k in 0..lanes {
        if k / 16 == half {
          marks_smaller(smaller[k], leaving, other, rows[k])
        } else {
          smaller[k] == start[k]
        }
      }

      for lane in 16 * half..16 * half + 16 {
        smaller[lane] = mark_smaller(smaller[lane], leaving, other, rows[lane])
      }
    }
  }

  smaller
}

// Adds a lane's bit to a mask, if its number is less than `limit`.
inline fn mark_smaller(mask: u32, numbers: Group, lane: Int, limit: u32) -> u32 {
  proved require 0 <= lane < lanes, marks_smaller(mask, numbers, lane, limit)
  claim never panics
  claim marks_smaller(result, numbers, lane + 1, limit)

  if numbers[lane] < limit { mask | (u32(1) << lane) } else { mask }
}

// Reads each row's count at one level, and then takes the rows that are leaving out of its nodes.
inline fn pass_through<n>(
  edit layer: [u32],
  later: [[u32; n]; node_size],
  level: Int,
  rows: Group,
  leaving: Group,
) -> Group {
  proved require 0 <= level < max_levels, n == node_start(level, 1), is_later_table(later)
  proved require are_inside(rows, leaving, level, layer.size), can_lose(layer, level, leaving)
  claim never panics
  claim has_lost(old layer, layer, level, leaving, lanes)
  claim every lane in 0..lanes {
    result[lane] == count_at(old layer, level, child_of(rows[lane], level))
  }

  shift = word_shift + node_bits * level
  prove every lane in 0..lanes { rows[lane] >> shift == child_of(rows[lane], level) } by {
    shift_finds_child(rows[lane], level)
  }

  var starts = [u32(0); lanes], children = [u32(0); lanes]
  for lane in 0..lanes { starts[lane] = (rows[lane] >> shift) / node_size * u32(n) }
  for lane in 0..lanes { children[lane] = (rows[lane] >> shift) % node_size }
  found = read_counts<n>(layer, starts, children, proof_only((rows, level)))

  // In a list that's roughly in order, a group is often all under one child, or in one node.
  other_children = masks.bitmask_x32(lane => rows[lane] >> shift != rows[0] >> shift)
  if other_children == 0 {
    prove every lane in 0..lanes { child_of(rows[lane], level) == child_of(rows[0], level) }

    take_from_child(
      edit layer,
      later[children[0]],
      starts[0],
      leaving,
      proof_only((rows[0], level)),
    )
    return found
  }

  // No count includes a node's last child, so a row that isn't leaving is treated as being there.
  var left = [u32(0); lanes]
  for lane in 0..lanes {
    left[lane] = if leaving[lane] == absent { node_size - 1 } else { children[lane] }
  }

  other_nodes = masks.bitmask_x32(lane => starts[lane] != starts[0])
  if other_nodes == 0 {
    take_from_node<n>(edit layer, starts, left, proof_only((leaving, level)))
  } else {
    take_each(edit layer, later, starts, left, proof_only((leaving, level)))
  }

  found
}

// For the proofs, a group's rows and the level that they're passing through.
type Passing = ProofOnly<(Group, Int)>

inline fn read_counts<n>(layer: [u32], starts: Group, children: Group, passing: Passing) -> Group {
  spec rows = passing.0
  spec level = passing.1
  proved require n == node_start(level, 1), are_places(starts, children, rows, level)
  proved require every lane in 0..lanes { starts[lane] + n <= layer.size }
  claim never panics
  claim every lane in 0..lanes {
    result[lane] == count_at(layer, level, child_of(rows[lane], level))
  }

  var words = [u32(0); lanes], halves = [u32(0); lanes]
  for lane in 0..lanes {
    invariant every k in 0..lane { words[k] == word_at(layer, level, child_of(rows[k], level)) }

    proof start_is_aligned(starts[lane], children[lane])
    words[lane] = layer[starts[lane] | (children[lane] % u32(n))]
  }

  if n == node_size { return words }

  for lane in 0..lanes {
    invariant every k in 0..lane {
      halves[k] == count_at(layer, level, child_of(rows[k], level))
    }

    halves[lane] = (words[lane] >> (children[lane] & 16)) & 0xffff
  }

  halves
}

// Takes out rows that are all under one child, whose row of the table is `later`.
inline fn take_from_child<n>(
  edit layer: [u32],
  later: [u32; n],
  start: Size,
  leaving: Group,
  passing: ProofOnly<(u32, Int)>,
) {
  spec level = passing.1
  spec child = child_of(passing.0, level)
  proved require n == node_start(level, 1),
    start == node_start(level, child / 32),
    start + n <= layer.size
  proved require every word in 0..n { later[word] == later_word(n, child % 32, word) }
  proved require every lane in 0..lanes {
    leaving[lane] == absent or child_of(leaving[lane], level) == child
  }

  proved require can_lose(layer, level, leaving)
  claim never panics
  claim has_lost(old layer, layer, level, leaving, lanes)

  mask = masks.bitmask_x32(lane => leaving[lane] != absent)
  count = u32(mask.count_ones())
  prove every word in 0..layer.size {
    loss(leaving, level, lanes, word) == count * share(level, child, word)
  } by {
    loss_under_child(leaving, level, lanes, word, child, mask)
  }

  edit node = layer[start..start + n]
  for word in 0..n { node[word] -= count * later[word] }
}

// Takes out rows that are all in one node, from these children of it.
inline fn take_from_node<n>(edit layer: [u32], starts: Group, children: Group, passing: Passing) {
  spec leaving = passing.0
  spec level = passing.1
  proved require n == node_start(level, 1), are_exits(starts, children, leaving, level, layer.size)
  proved require can_lose(layer, level, leaving),
    every lane in 0..lanes { starts[lane] == starts[0] }
  claim never panics
  claim has_lost(old layer, layer, level, leaving, lanes)

  // Each child gets a bit for each lane that leaves from an earlier child.
  var before = [u32(0); node_size]
  for lane in 0..lanes {
    invariant every k in 0..node_size { marks_smaller(before[k], children, lane, k) }

    for child in 0..node_size {
      before[child] = mark_smaller(before[child], children, lane, u32(child))
    }
  }

  start = Int(starts[0])
  prove every word in 0..layer.size {
    loss(leaving, level, lanes, word) == marked_loss(before, n, lanes, word - start)
  } by {
    loss_in_node(starts, children, leaving, level, layer.size, before, lanes, word)
  }

  edit node = layer[start..start + n]
  for word in 0..n {
    proof bits.count_ones_counts(before[word])
    proof bits.count_ones_counts(before[word + node_size - n])
    high = if n < node_size { before[word + node_size - n].count_ones() << 16 } else { 0 }
    prove before[word].count_ones() | high == loss(leaving, level, lanes, start + word)
    node[word] -= u32(before[word].count_ones() | high)
  }
}

// Takes out each row in turn.
inline fn take_each<n>(
  edit layer: [u32],
  later: [[u32; n]; node_size],
  starts: Group,
  children: Group,
  passing: Passing,
) {
  spec leaving = passing.0
  spec level = passing.1
  proved require n == node_start(level, 1), are_exits(starts, children, leaving, level, layer.size)
  proved require can_lose(layer, level, leaving), is_later_table(later)
  claim never panics
  claim has_lost(old layer, layer, level, leaving, lanes)

  for lane in 0..lanes {
    invariant has_lost(old layer, layer, level, leaving, lane)

    start = Int(starts[lane])
    child = children[lane] % node_size

    edit node = layer[start..start + n]
    for word in 0..n { node[word] -= later[child][word] }
  }
}
