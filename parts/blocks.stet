// Groups the planner's steps into blocks as they go by.
//
// Each kind of step comes in the order of its rows, so a step can only join the block before it.
import ./step_log { FullStep, StepLog }

// Some neighboring rows that change together. A row or a position is that of the first of them.
pub type Block =
  | remove(count: Int, old_row: Int)
  | move(count: Int, old_row: Int, new_row: Int, from: Int, to: Int, after: u64?)
  | insert(count: Int, new_row: Int, after: u64?)

// A log that hands each block on once a step has come that doesn't join it. The last one is left
// `open`.
pub type Grouper {
  pub readonly open: Block?,
  pub readonly count: Int,  // This includes the open one.
  pub readonly given: ProofOnly<List<FullStep>>,
}

pub fn Grouper.new() -> Grouper { Grouper { open: none, count: 0, given: proof_only([]) } }

pub Grouper is StepLog {
  Item = Block

  fn steps(self) -> ProofOnly<List<FullStep>> { @given }
  fn clear(edit self) { self = Grouper() }
  inline fn add(edit self, step: FullStep) -> Block? { @group(step) }
}

inline fn Grouper.group(edit self, step: FullStep) -> Block? {
  @given = proof_only(@given + [step])
  if @open is some(block) and joined(block, step) is some(longer) {
    @open = longer
    return none
  }

  @count += 1
  replace(edit @open, block_of(step))
}

inline fn block_of(step: FullStep) -> Block {
  match step {
    :remove(_, old_row) => :remove(1, old_row)
    :move(_, old_row, new_row, from, to, after) => :move(1, old_row, new_row, from, to, after)
    :insert(_, new_row, after) => :insert(1, new_row, after)
  }
}

// Returns the block with the step's row added, if they're neighbors.
inline fn joined(block: Block, step: FullStep) -> Block? {
  match (block, step) {
    // Removals go backward.
    (:remove(count, old_row), :remove(_, row)) if row + 1 == old_row => :remove(count + 1, row)

    // The step leaves its row at the block's end, wherever the others were until then.
    (:move(count, old_row, new_row, from, _, after), :move(_, source, row, _, to, _))
      if source == old_row + count and row == new_row + count =>
        :move(count + 1, old_row, new_row, from, to - count, after)

    (:insert(count, new_row, after), :insert(_, row, _)) if row == new_row + count =>
      :insert(count + 1, new_row, after)

    else => none
  }
}
