// How the open block stands for the latest steps.
part of grouping

spec fn Open.steps(self) -> Int {
  if @kind == :nothing { 0 } else { @count }
}

// Whether these blocks, and then the open one, are made of these steps.
spec fn Open.follows(self, blocks: [Block], steps: [FullStep]) -> Bool {
  are_grouped(steps, steps.size - @steps(), blocks)
    and if @block() is some(block) { is_block_of(block, steps, steps.size) } else { steps == [] }
}

spec fn Open.is_small(self) -> Bool {
  limit = 1 << 57
  @kind == :nothing
    or 0 <= @count <= limit
      and (@kind == :insert or 0 <= @old_row <= limit)
      and (@kind == :remove or 0 <= @new_row <= limit)
}

proof fn open_is_small(open: Open, blocks: [Block], steps: [FullStep]) {
  require open.follows(blocks, steps)
  claim open.is_small()
}
