// What it means for blocks to group some steps. grouping.stet is proved to make such blocks.
import ../block_log { Block }
import ../step_log { FullStep }

// Whether a step's row is next to that of the step before it, in each list that has them.
pub spec fn joins(earlier: FullStep, step: FullStep) -> Bool {
  match earlier {
    :remove(_, old_row) => step is :remove(_, row) and row == old_row - 1
    :move(_, old_row, new_row, _, _, _) =>
      step is :move(_, source, row, _, _, _) and source == old_row + 1 and row == new_row + 1
    :insert(_, new_row, _) => step is :insert(_, row, _) and row == new_row + 1
  }
}

pub spec fn starts_block(steps: [FullStep], index: Int) -> Bool {
  not (0 < index < steps.size and joins(steps[index - 1], steps[index]))
}

// Whether no step joins the one before it.
pub spec fn are_apart(steps: [FullStep]) -> Bool {
  every index in 0..steps.size { starts_block(steps, index) }
}

// How many blocks the first `done` steps make.
pub spec fn count_blocks(steps: [FullStep], done: Int) -> Int {
  claim 0 <= result <= max(done, 0)

  if done <= 0 {
    0
  } else {
    count_blocks(steps, done - 1) + Int(starts_block(steps, done - 1))
  }
}

// Whether this is what a block has as its step at this offset.
pub spec fn is_step_of(block: Block, offset: Int, step: FullStep) -> Bool {
  match block {
    :remove(count, old_row) => step is :remove(_, row) and row == old_row + count - 1 - offset
    :move(count, old_row, new_row, from, to, after) => step
        is :move(_, source, row, start, end, ahead)
      and source == old_row + offset
      and row == new_row + offset
      and (offset > 0 or start == from and ahead == after)
      and (offset < count - 1 or end == to + offset)
    :insert(_, new_row, after) =>
      step is :insert(_, row, ahead) and row == new_row + offset and (offset > 0 or ahead == after)
  }
}

// Whether a block is made of the steps just before `end`, and the one before those doesn't join it.
pub spec fn is_block_of(block: Block, steps: [FullStep], end: Int) -> Bool {
  start = end - block.count()
  0 <= start < end <= steps.size
    and starts_block(steps, start)
    and every index in start..end { is_step_of(block, index - start, steps[index]) }
}

// Whether these blocks are made of the first `done` steps.
pub spec fn are_grouped(steps: [FullStep], done: Int, blocks: [Block]) -> Bool {
  opaque

  claim if result { 0 <= blocks.size <= done <= steps.size }
  decreases blocks.size

  block = blocks.last() else return done == 0
  is_block_of(block, steps, done)
    and are_grouped(steps, done - block.count(), blocks[..blocks.size - 1])
}

pub proof fn later_steps_are_ignored(
  steps: [FullStep],
  done: Int,
  blocks: [Block],
  step: FullStep,
) {
  require are_grouped(steps, done, blocks)
  claim are_grouped(steps + [step], done, blocks)
  decreases blocks.size

  if blocks.last() is some(block) {
    later_steps_are_ignored(steps, done - block.count(), blocks[..blocks.size - 1], step)
  }
}

pub proof fn one_more_block(steps: [FullStep], done: Int, blocks: [Block], block: Block) {
  require are_grouped(steps, done - block.count(), blocks), is_block_of(block, steps, done)
  claim are_grouped(steps, done, blocks + [block])
}

pub proof fn one_more_single(steps: [FullStep], blocks: [Block], step: FullStep, block: Block) {
  require if are_apart(steps) { are_grouped(steps, steps.size, blocks) }
  require block.count() == 1, is_step_of(block, 0, step)

  spec more = steps + [step]
  claim if are_apart(more) { are_grouped(more, more.size, blocks + [block]) }

  if are_apart(more) { later_steps_are_ignored(steps, steps.size, blocks, step) }
}

pub proof fn blocks_are_counted(steps: [FullStep], done: Int, blocks: [Block]) {
  require are_grouped(steps, done, blocks)
  claim blocks.size == count_blocks(steps, done)
  decreases blocks.size

  if blocks.last() is some(block) {
    start = done - block.count()
    blocks_are_counted(steps, start, blocks[..blocks.size - 1])
  }
}
