// A set of rows that only shrinks, and can count its members ahead of any row.
//
// Each row is a bit, and each word of bits knows how many members were ahead of it at the start.
// Above the words is a counting tree of the removals since then. A node has a count for each of its
// 16 children, of the removals under the children before it. So a query reads one count at each
// level, and a removal adds to one node at each level with a few vector instructions. A million
// rows take four levels and 400 KB, and unlike in a binary Fenwick tree, no branch depends on the
// row.

const word_bits = 32
const node_bits = 4
const node_size = 1 << node_bits

// The layout of a tree. Its memory is the caller's, and is passed to each method. That holds the
// bits, then the starting counts, and then each level of nodes, from the lowest.
pub type Tree { words: Size }

pub fn Tree.new(rows: u32) -> Tree { Tree { words: Int(rows).ceil_div(word_bits) } }

// Returns how many words of memory the tree needs.
pub fn Tree.size(self) -> Size {
  var size = 2 * @words
  @each_level((start, _, nodes) => size = start + node_size * nodes)
  size
}

// Makes the set hold the given rows. Any that's `except` is left out.
pub fn Tree.fill(self, edit memory: [u32], rows: [u32], except: u32) {
  memory[..@size()].fill(0)
  edit bits = memory[..@words]
  for row in rows {
    if row != except { bits[row / word_bits] |= u32(1) << (row % word_bits) }
  }

  var members = u32(0)
  for word in 0..@words {
    memory[@words + word] = members
    members += u32(memory[word].count_ones())
  }
}

pub inline fn Tree.has(self, memory: [u32], row: u32) -> Bool {
  (memory[..@words][row / word_bits] >> (row % word_bits)) & 1 == 1
}

// Returns how many members are less than `row`.
pub inline fn Tree.count_before(self, memory: [u32], row: u32) -> Int {
  word = Int(row / word_bits)
  lower_bits = memory[word] & ((u32(1) << (row % word_bits)) - 1)
  var count = Int(memory[@words + word]) + lower_bits.count_ones()
  @each_level((start, shift, _) => count -= memory[start + (word >> shift)])
  count
}

pub inline fn Tree.remove(self, edit memory: [u32], row: u32) {
  require @has(memory, row)

  word = Int(row / word_bits)
  memory[word] ^= u32(1) << (row % word_bits)
  @each_level((start, shift, _) => {
    child = (word >> shift) % node_size
    edit node = memory[start..].chunk((word >> shift) / node_size, node_size)

    // No count can wrap, since there are fewer than 2^32 rows, and a guard would stop vectorizing.
    for lane in 0..node_size { node[lane] = node[lane] +% u32(u32(lane) > u32(child)) }
  })
}

// Calls `visit` with where each level starts, the shift that turns a word's number into its
// ancestor's among that level's children, and the number of nodes.
inline fn Tree.each_level(self, visit: fn(Int, Int, Int)) {
  var start = 2 * @words, shift = 0, children = @words
  while children > 1 {
    nodes = children.ceil_div(node_size)
    visit(start, shift, nodes)
    start += node_size * nodes
    shift += node_bits
    children = nodes
  }
}
