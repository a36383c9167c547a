import random

// These sizes are on both sides of each point where the tree gains a level. Sorting more or fewer
// rows at a time decides whether a group's rows share a node.
test "it agrees with a count of the set as rows are removed" {
  size = each(1, 31, 32, 33, 1024, 1025, 32_768, 32_769, 1_048_576, 1_048_577)
  sorted_together = each(1, 200, 4000)
  var rng = random.new(size), set = List.filled(bits.size(size), u32(0))
  members = List
    .filled_by(size, row => u32(row))
    .filter(row => row + 1 == size or size > 2000 or rng.chance(0.8))
  for row in members { bits.add(edit set, row) }

  tree = Tree(set.size)
  var nodes = List.filled(tree.size(), u32.max_value()), totals = List.filled(set.size, u32(9))
  tree.fill(edit nodes, set, edit totals)

  var order = Set.of(
    members.last_items(500) + List.filled_by(2000, _ => members[rng.below(members.size)])
  ).keys()
  rng.shuffle(edit order)
  for first in 0..order.size by sorted_together {
    order[first..].first_items(sorted_together).sort()
  }

  var removed = List<u32>()
  for group in order.chunks(lanes) {
    var rows = [group[0]; lanes], leaving = [absent; lanes]
    for lane, row in group {
      rows[lane] = row
      if rng.chance(0.8) { leaving[lane] = row }
    }

    counts = tree.count_and_remove(edit nodes, edit set, rows, leaving)
    for lane, row in group {
      gone = removed.partition_point(other => other < row)
      expect counts[lane] == members.partition_point(other => other < row) - gone
      expect bits.has(set, row) == (leaving[lane] == absent)
      if leaving[lane] != absent { removed.insert(gone, row) }
    }
  }
}

expect 4 * Tree(bits.size(1_000_000)).size() < 70_000
