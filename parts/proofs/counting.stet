// What a counting tree's nodes hold, and lemmas about filling them and taking rows out.
part of counting

const most_rows = 1 << 32
const most_words = most_rows / 32

// The layout. A level's children are numbered across all of its nodes.

// How many children a level has, in a tree for a set of this many words.
spec fn width(words: Int, level: Int) -> Int {
  claim if words >= 0 { min(words, 1) <= result <= words }
  decreases max(level, 0)

  if level <= 0 { words } else { (width(words, level - 1) + 31) / 32 }
}

spec fn node_start(level: Int, number: Int) -> Int {
  if level < narrow_levels { 16 * number } else { 32 * number }
}

// How many words this level and the higher ones take, if it has this many children.
pub spec fn tree_words(children: Int, level: Int) -> Int {
  claim 0 <= result <= 32 + 2 * max(children, 0)
  decreases max(children, 0)

  nodes = max((children + 31) / 32, 1)
  node_start(level, nodes) + if nodes == 1 { 0 } else { tree_words(nodes, level + 1) }
}

pub proof fn tree_grows(fewer: Int, more: Int, level: Int) {
  require 0 <= fewer <= more
  claim tree_words(fewer, level) <= tree_words(more, level)
  decreases more

  if fewer > 32 { tree_grows((fewer + 31) / 32, (more + 31) / 32, level + 1) }
}

spec fn are_starts(starts: [u32], words: Int, levels: Int) -> Bool {
  levels < starts.size
    and (every level in 0..levels {
      starts[level + 1] == starts[level] + node_start(level, max(width(words, level + 1), 1))
    })
    and every level in 0..levels + 1 {
      every lower in 0..level { starts[lower] <= starts[level] }
    }
}

pub spec fn Tree.is_for(self, words: Int) -> Bool {
  0 <= words <= most_words and are_starts(@starts, words, @levels) and width(words, @levels) <= 1
}

// The child that a row is under.
spec fn child_of(row: u32, level: Int) -> Int {
  claim 0 <= result < most_words
  decreases max(level, 0)

  if level <= 0 { Int(row) / 32 } else { child_of(row, level - 1) / 32 }
}

spec fn first_row(child: Int, level: Int) -> Int {
  claim 0 <= result <= most_rows, child > 0 or result == 0
  decreases max(level, 0)

  if level <= 0 { min(max(32 * child, 0), most_rows) } else { first_row(32 * child, level - 1) }
}

proof fn child_has_row(row: u32, level: Int, child: Int) {
  claim (child_of(row, level) < child) == (row < first_row(child, level))
  decreases max(level, 0)

  if level > 0 { child_has_row(row, level - 1, 32 * child) }
}

proof fn child_is_inside(row: u32, words: Int, level: Int) {
  require row < 32 * words
  claim child_of(row, level) < width(words, level)
  decreases max(level, 0)

  if level > 0 { child_is_inside(row, words, level - 1) }
}

proof fn shift_finds_child(row: u32, level: Int) {
  require 0 <= level < max_levels
  claim row >> (word_shift + node_bits * level) == child_of(row, level)
  decreases level

  if level > 0 { shift_finds_child(row, level - 1) }
}

// What the nodes hold.

pub spec fn is_countable(set: [u32]) -> Bool {
  set.size <= most_words and not bits.holds(set, absent)
}

// How many members are under the children before this one.
spec fn under(set: [u32], level: Int, child: Int) -> Int {
  claim 0 <= result, if not bits.holds(set, absent) { result <= absent }

  bits.rank(set, first_row(child, level))
}

spec fn total_under(set: [u32], level: Int, child: Int) -> Int {
  under(set, level, child + 1) - under(set, level, child)
}

// A child's count is of the members under its node's earlier children.
spec fn count_for(set: [u32], level: Int, child: Int) -> Int {
  under(set, level, child) - under(set, level, 32 * (child / 32))
}

spec fn word_at(layer: [u32], level: Int, child: Int) -> u32 {
  layer.get(if level < narrow_levels { 16 * (child / 32) + child % 16 } else { child }) else 0
}

spec fn count_at(layer: [u32], level: Int, child: Int) -> Int {
  word = Int(word_at(layer, level, child))
  if level >= narrow_levels {
    word
  } else if child % 32 < 16 {
    word % 65_536
  } else {
    word / 65_536
  }
}

// Whether a level's first nodes count the set.
spec fn is_layer(layer: [u32], level: Int, set: [u32], nodes: Int) -> Bool {
  every child in 0..32 * nodes {
    count_at(layer, level, child) == count_for(set, level, child)
  }
}

spec fn Tree.layer(self, nodes: [u32], level: Int) -> [u32] {
  if 0 <= level < @levels and @starts[level] <= @starts[level + 1] <= nodes.size {
    nodes[@starts[level]..@starts[level + 1]]
  } else {
    []
  }
}

spec fn Tree.are_layers(self, nodes: [u32], set: [u32], lowest: Int, end: Int) -> Bool {
  every level in lowest..end {
    is_layer(@layer(nodes, level), level, set, width(set.size, level + 1))
  }
}

// Whether the nodes count the members of this set.
pub spec fn Tree.counts(self, nodes: [u32], set: [u32]) -> Bool {
  opaque

  @is_for(set.size) and nodes.size == @starts[@levels] and @are_layers(nodes, set, 0, @levels)
}

proof fn other_layers_stay(tree: Tree, nodes: [u32], next: [u32], words: Int, level: Int) {
  require tree.is_for(words), 0 <= level < tree.levels, next.size == nodes.size
  require every word in 0..nodes.size {
    tree.starts[level] <= word < tree.starts[level + 1] or next[word] == nodes[word]
  }

  claim every other in 0..tree.levels {
    other == level or tree.layer(next, other) == tree.layer(nodes, other)
  }
}

proof fn none_are_past_end(set: [u32], level: Int, child: Int, later: Int) {
  require set.size <= most_words, width(set.size, level) <= child <= later
  claim under(set, level, later) == under(set, level, child)
}

proof fn narrow_count_fits(set: [u32], level: Int, child: Int) {
  require 0 <= level < narrow_levels, 0 <= child
  claim 0 <= count_for(set, level, child) < 1 << 16

  (start, end) = (first_row(32 * (child / 32), level), first_row(child, level))
  bits.rank_grows(set, start, end)
}

// Reading counts.

// How many smaller members are under a row's own child.
spec fn counted(set: [u32], level: Int, row: u32) -> Int {
  bits.rank(set, row) - under(set, level, child_of(row, level))
}

spec fn are_counted(counts: Group, rows: Group, set: [u32], level: Int) -> Bool {
  every lane in 0..lanes { counts[lane] == counted(set, level, rows[lane]) }
}

proof fn count_is_added(layer: [u32], level: Int, set: [u32], row: u32) {
  require 0 <= level, row < 32 * set.size, is_layer(layer, level, set, width(set.size, level + 1))
  claim counted(set, level + 1, row)
    == counted(set, level, row) + count_at(layer, level, child_of(row, level))

  child_is_inside(row, set.size, level + 1)
}

spec fn are_places(starts: Group, children: Group, rows: Group, level: Int) -> Bool {
  every lane in 0..lanes {
    child = child_of(rows[lane], level)
    starts[lane] == node_start(level, child / 32) and children[lane] == child % 32
  }
}

proof fn start_is_aligned(start: u32, child: u32) {
  claim if start % 16 == 0 { start | (child % 16) == start + child % 16 }
  claim if start % 32 == 0 { start | (child % 32) == start + child % 32 }
}

// Rows that leave.

pub spec fn is_group(rows: Group, leaving: Group, words: Int) -> Bool {
  every lane in 0..lanes {
    rows[lane] < 32 * words and (leaving[lane] == absent or leaving[lane] == rows[lane])
  }
}

// The rows that are leaving are different members of the set.
pub spec fn can_leave(leaving: Group, set: [u32]) -> Bool {
  every lane in 0..lanes {
    if leaving[lane] != absent {
      bits.holds(set, leaving[lane])
        and every earlier in 0..lane { leaving[earlier] != leaving[lane] }
    }
  }
}

// How many rows that are less than `limit` leave in the first `done` lanes.
pub spec fn left_below(leaving: [u32], done: Int, limit: Int) -> Int {
  claim 0 <= result <= max(done, 0)

  if done <= 0 { return 0 }
  row = leaving.get(done - 1) else absent
  left_below(leaving, done - 1, limit) + Int(row != absent and row < limit)
}

// Whether `next` is the set without the rows that leave in those lanes.
pub spec fn have_left(set: [u32], next: [u32], leaving: [u32], done: Int) -> Bool {
  next.size == set.size
    and done <= leaving.size
    and (every limit in 0..most_rows + 1 {
      bits.rank(next, limit) == bits.rank(set, limit) - left_below(leaving, done, limit)
    })
    and every row in 0..32 * set.size {
      if bits.holds(set, row) {
        bits.holds(next, row) or any lane in 0..done { leaving[lane] == row }
      }
    }
}

proof fn more_leave(leaving: [u32], done: Int, later: Int, limit: Int) {
  require done <= later
  claim left_below(leaving, done, limit) <= left_below(leaving, later, limit)
  decreases later - done

  if done < later { more_leave(leaving, done, later - 1, limit) }
}

proof fn bit_is_flipped(word: u32, bit: Int, other: Int) {
  require 0 <= bit < 32, 0 <= other < 32
  claim has_bit32(word ^ (u32(1) <<% bit), other) == (has_bit32(word, other) != (other == bit))
}

proof fn lane_leaves(first: [u32], set: [u32], next: [u32], leaving: Group, lane: Int, row: u32) {
  require 0 <= lane < lanes, can_leave(leaving, first), have_left(first, set, leaving, lane)
  require row < 32 * set.size, leaving[lane] == absent or leaving[lane] == row
  require next
    == set.with_item_at(row / 32, set[row / 32] ^ (u32(leaving[lane] != absent) <<% (row % 32)))
  claim have_left(first, next, leaving, lane + 1)

  if leaving[lane] == absent {
    prove next == set
  } else {
    prove every other in 0..32 * set.size {
      bits.holds(next, other) == (bits.holds(set, other) != (other == row))
    } by {
      bit_is_flipped(set[row / 32], row % 32, other % 32)
    }
  }
}

// Whether a mask has just the lanes before `done` whose numbers are less than `limit`.
spec fn marks_smaller(mask: u32, numbers: Group, done: Int, limit: Int) -> Bool {
  opaque

  claim if mask == 0 and done == 0 { result }

  every lane in 0..lanes {
    has_bit(mask, lane) == (lane < done and numbers[lane] < limit)
  }
}

proof fn smaller_are_counted(mask: u32, leaving: Group, lane: Int, row: u32) {
  require 0 <= lane < lanes, marks_smaller(mask, leaving, lane / 16 * 16 + 15, row)
  claim bits.ones(mask, lane) == left_below(leaving, lane, row)
}

// What each word of a level loses.

// A word of a node has a 1 in each count that includes this child.
spec fn later_word(size: Int, child: Int, word: Int) -> Int {
  if 0 <= word < size {
    Int(child < word) + if size == 16 and child < word + 16 { 65_536 } else { 0 }
  } else {
    0
  }
}

spec fn is_later_table<n>(later: [[u32; n]; node_size]) -> Bool {
  every child in 0..node_size {
    every word in 0..n { later[child][word] == later_word(n, child, word) }
  }
}

proof fn tables_are_right() {
  claim is_later_table(later_in_narrow), is_later_table(later_in_wide)
}

spec fn share(level: Int, child: Int, word: Int) -> Int {
  later_word(node_start(level, 1), child % 32, word - node_start(level, child / 32))
}

spec fn loss(leaving: [u32], level: Int, done: Int, word: Int) -> Int {
  claim 0 <= result

  if done <= 0 { return 0 }
  row = leaving.get(done - 1) else absent
  loss(leaving, level, done - 1, word)
    + if row == absent { 0 } else { share(level, child_of(row, level), word) }
}

spec fn can_lose(layer: [u32], level: Int, leaving: Group) -> Bool {
  every word in 0..layer.size { loss(leaving, level, lanes, word) <= layer[word] }
}

spec fn has_lost(layer: [u32], next: [u32], level: Int, leaving: Group, done: Int) -> Bool {
  next.size == layer.size
    and every word in 0..layer.size { next[word] == layer[word] - loss(leaving, level, done, word) }
}

spec fn are_inside(rows: Group, leaving: Group, level: Int, size: Int) -> Bool {
  every lane in 0..lanes {
    node_start(level, child_of(rows[lane], level) / 32 + 1) <= size
      and (leaving[lane] == absent or leaving[lane] == rows[lane])
  }
}

// Each lane has the node and the child that its row leaves, or else some node's last child.
spec fn are_exits(starts: Group, children: Group, leaving: Group, level: Int, size: Int) -> Bool {
  every lane in 0..lanes {
    child = child_of(leaving[lane], level)
    starts[lane] + node_start(level, 1) <= size
      and if leaving[lane] == absent {
        children[lane] == 31
      } else {
        starts[lane] == node_start(level, child / 32) and children[lane] == child % 32
      }
  }
}

proof fn loss_under_child(leaving: Group, level: Int, done: Int, word: Int, child: Int, mask: u32) {
  require 0 <= done <= lanes,
    every lane in 0..lanes { has_bit(mask, lane) == (leaving[lane] != absent) }
  require every lane in 0..lanes {
    leaving[lane] == absent or child_of(leaving[lane], level) == child
  }

  claim loss(leaving, level, done, word) == bits.ones(mask, done) * share(level, child, word)
  decreases done

  if done > 0 {
    loss_under_child(leaving, level, done - 1, word, child, mask)
  }
}

spec fn marked_loss(before: Group, size: Int, done: Int, word: Int) -> Int {
  if word < 0 or word >= min(size, 32) { return 0 }
  bits.ones(before[word], done)
    + if size == 16 { 65_536 * bits.ones(before[word + 16], done) } else { 0 }
}

proof fn loss_in_node(
  starts: Group,
  children: Group,
  leaving: Group,
  level: Int,
  size: Int,
  before: Group,
  done: Int,
  word: Int,
) {
  require 0 <= done <= lanes, are_exits(starts, children, leaving, level, size)
  require every lane in 0..lanes { starts[lane] == starts[0] }
  require every child in 0..node_size { marks_smaller(before[child], children, lanes, child) }

  spec own = word - starts[0]
  claim loss(leaving, level, done, word) == marked_loss(before, node_start(level, 1), done, own)

  decreases done

  if done > 0 {
    loss_in_node(starts, children, leaving, level, size, before, done - 1, word)
  }
}

// How many of the rows that a child's count includes have left.
spec fn count_loss(leaving: [u32], level: Int, done: Int, child: Int) -> Int {
  left_below(leaving, done, first_row(child, level))
    - left_below(leaving, done, first_row(32 * (child / 32), level))
}

// The child whose count is in a word's low half, or in all of it.
spec fn child_in(level: Int, word: Int) -> Int {
  if level < narrow_levels { 32 * (word / 16) + word % 16 } else { word }
}

proof fn loss_is_of_counts(leaving: [u32], level: Int, done: Int, word: Int) {
  require 0 <= done <= leaving.size, 0 <= word

  spec child = child_in(level, word)
  claim loss(leaving, level, done, word)
    == count_loss(leaving, level, done, child)
      + if level < narrow_levels {
        65_536 * count_loss(leaving, level, done, child + 16)
      } else {
        0
      }

  decreases done

  if done > 0 {
    loss_is_of_counts(leaving, level, done - 1, word)
    child_has_row(leaving[done - 1], level, 32 * (child / 32))
    child_has_row(leaving[done - 1], level, child)
    child_has_row(leaving[done - 1], level, child + 16)
  }
}

// The word that holds a set's counts.
spec fn word_for(set: [u32], level: Int, word: Int) -> Int {
  child = child_in(level, word)
  count_for(set, level, child)
    + if level < narrow_levels { 65_536 * count_for(set, level, child + 16) } else { 0 }
}

proof fn word_loses(layer: [u32], level: Int, set: [u32], next: [u32], leaving: Group, word: Int) {
  spec nodes = width(set.size, level + 1)

  require 0 <= level, is_layer(layer, level, set, nodes), layer.size == node_start(level, nodes)
  require have_left(set, next, leaving, lanes), 0 <= word < layer.size

  claim layer[word] - loss(leaving, level, lanes, word) == word_for(next, level, word)
  claim word_for(next, level, word) >= 0

  child = child_in(level, word)
  loss_is_of_counts(leaving, level, lanes, word)
  first_rows_rise(32 * (child / 32), child, level)
  if level < narrow_levels { narrow_count_fits(next, level, child + 16) }
}

proof fn first_rows_rise(child: Int, later: Int, level: Int) {
  require child <= later
  claim first_row(child, level) <= first_row(later, level)
  decreases max(level, 0)

  if level > 0 { first_rows_rise(32 * child, 32 * later, level - 1) }
}

proof fn layer_can_lose(layer: [u32], level: Int, set: [u32], next: [u32], leaving: Group) {
  spec nodes = width(set.size, level + 1)

  require 0 <= level, is_layer(layer, level, set, nodes), layer.size == node_start(level, nodes)
  require have_left(set, next, leaving, lanes)

  claim can_lose(layer, level, leaving)

  prove every word in 0..layer.size { loss(leaving, level, lanes, word) <= layer[word] } by {
    word_loses(layer, level, set, next, leaving, word)
  }
}

proof fn layer_has_lost(
  layer: [u32],
  next_layer: [u32],
  level: Int,
  set: [u32],
  next: [u32],
  leaving: Group,
) {
  spec nodes = width(set.size, level + 1)

  require 0 <= level, is_layer(layer, level, set, nodes), layer.size == node_start(level, nodes)
  require have_left(set, next, leaving, lanes), has_lost(layer, next_layer, level, leaving, lanes)

  claim is_layer(next_layer, level, next, nodes)

  prove every word in 0..layer.size { next_layer[word] == word_for(next, level, word) } by {
    word_loses(layer, level, set, next, leaving, word)
  }
}
