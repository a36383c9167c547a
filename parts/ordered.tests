import random

// These sizes are on both sides of each point where the summary gains a level.
test "it agrees with a plain list, as members come and go" (seed: u16) {
  var rng = random.new(seed)
  for blocks in [1, 2, 64, 65, 4096, 4097] {
    var set = List.filled(size(blocks), u32(0)), members = List<Int>()
    for _ in 0..60 {
      number = rng.below(block_bits * blocks) >> rng.below(12)
      if rng.chance(0.45) and members.size > 0 {
        remove(edit set, blocks, members.remove(rng.below(members.size)))
      } else {
        add(edit set, blocks, number)
        members.push_unique(number)
      }

      for limit in [0, number, rng.below(block_bits * blocks), block_bits * blocks - 1] {
        expect above(edit set, blocks, limit) == members.filter(member => member > limit).min()
        expect below(edit set, blocks, limit) == members.filter(member => member < limit).max()
      }
    }
  }
}
