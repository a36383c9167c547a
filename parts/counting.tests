import random

const skipped = u32.max_value()

// These sizes are on both sides of each point where the tree gains a level.
test "it agrees with a list of flags as rows are removed" {
  size = each(1, 31, 32, 33, 512, 513, 8192, 8193, 131_072, 131_073)
  var rng = random.new(size)
  var is_member = List.filled_by(size, row => row == size - 1 or rng.chance(0.8))
  var rows = List.filled_by(size, row => if is_member[row] { u32(row) } else { skipped })
  rng.shuffle(edit rows)

  tree = Tree(u32(size))
  var memory = List.filled(tree.size(), u32.max_value())
  tree.fill(edit memory, rows, skipped)

  for batch in rows.chunks(size.ceil_div(3)) {
    var count = 0
    for row, flag in is_member {
      expect tree.has(memory, u32(row)) == flag and tree.count_before(memory, u32(row)) == count
      count += Int(flag)
    }

    for row in batch.filter(row => row != skipped) {
      tree.remove(edit memory, row)
      is_member[row] = false
    }
  }

  expect tree.count_before(memory, u32(size - 1)) == 0
}

expect Tree(0).size() == 0
expect 4 * Tree(1_000_000).size() < 400_000
