// Groups the planner's steps into blocks as they go by.
//
// Each kind of step comes in the order of its rows, so a step can only join the block before it.
part proofs/grouping

import ./block_log { Block, BlockLog, logged }
import ./proofs/groups { are_grouped, is_block_of }
import ./step_log { FullStep, StepLog }

type Kind = nothing | remove | move | insert

// A block that may still grow. It's a flat record, since that's about twice as quick to update as a
// Block.
data Open {
  kind: Kind,
  count: Int = 1,
  old_row: Int = 0,
  new_row: Int = 0,
  from: Int = 0,
  to: Int = 0,
  after: u64? = none,
}

inline fn Open.new(step: FullStep) -> Open {
  match step {
    :remove(_, old_row) => Open { kind: :remove, old_row }
    :move(_, old_row, new_row, from, to, after) => Open {
      kind: :move,
      old_row,
      new_row,
      from,
      to,
      after,
    }
    :insert(_, new_row, after) => Open { kind: :insert, new_row, after }
  }
}

inline fn Open.block(self) -> Block? {
  match @kind {
    :nothing => none
    :remove => :remove(@count, @old_row)
    :move => :move(@count, @old_row, @new_row, @from, @to, @after)
    :insert => :insert(@count, @new_row, @after)
  }
}

// Adds the step's row, or returns false if it isn't a neighbor.
inline fn Open.join(edit self, step: FullStep) -> Bool {
  proved require @is_small()
  claim never panics

  match step {
    :remove(_, old_row) => {
      if @kind != :remove or old_row + 1 != @old_row { return false }
      @old_row = old_row  // Removals go backward.
    }
    :move(_, old_row, new_row, _, to, _) => {
      if @kind != :move or old_row != @old_row + @count or new_row != @new_row + @count {
        return false
      }

      @to = to - @count  // The step leaves its row at the block's end.
    }
    :insert(_, new_row, _) => if @kind != :insert or new_row != @new_row + @count { return false }
  }

  @count += 1
  true
}

// Adds each block to `log`, and returns it for `visit`, once a step has come that doesn't join it.
pub type Grouper<B: BlockLog> { open: Open, log: B, given: ProofOnly<List<FullStep>> }
  claim @open.follows(@log.blocks(), @given)

pub fn Grouper.new(take log: B) -> Grouper<B> {
  claim result.steps() == []

  log.clear()
  Grouper { open: Open { kind: :nothing }, log, given: proof_only([]) }
}

// Hands on the last block, and returns the log.
pub fn Grouper.finish<B: BlockLog, E>(take self, visit: fn(Block) fails E) -> B fails E {
  spec all = (old self).steps()
  claim if succeeds { are_grouped(all, all.size, result.blocks()) }

  var log = take @log
  if @open.block() is some(block) { step_log.hand_on(logged(block, edit log), visit) }
  log
}

pub Grouper<B: BlockLog> is StepLog {
  Item = Block

  fn steps(self) -> ProofOnly<List<FullStep>> { @given }

  fn clear(edit self) {
    @open = Open { kind: :nothing }
    @log.clear()
    @given = proof_only([])
  }

  inline fn add(edit self, step: FullStep) -> Block? {
    // What's handed on is just what's logged.
    spec earlier = (old @log).blocks()
    claim @log.blocks() == if result is some(block) { earlier + [block] } else { earlier }

    proof open_is_small(@open, @log.blocks(), @given)
    proof groups.later_steps_are_ignored(@given, @given.size - @open.steps(), @log.blocks(), step)
    @given = proof_only(@given + [step])
    if @open.join(step) { return none }

    block = try replace(edit @open, Open(step)).block()
    proof groups.one_more_block(@given, @given.size - 1, @log.blocks(), block)
    logged(block, edit @log)
  }
}

// Makes each step a block of its own, which is only right for steps that never join.
pub type Singles<B: BlockLog> { log: B, given: ProofOnly<List<FullStep>> }
  claim if groups.are_apart(@given) { are_grouped(@given, @given.size, @log.blocks()) }

pub fn Singles.new(take log: B) -> Singles<B> {
  claim result.steps() == []

  log.clear()
  Singles { log, given: proof_only([]) }
}

// Returns the log.
pub fn Singles.finish<B: BlockLog>(take self) -> B {
  spec all = (old self).steps()
  claim if groups.are_apart(all) { are_grouped(all, all.size, result.blocks()) }

  take @log
}

pub Singles<B: BlockLog> is StepLog {
  Item = Block

  fn steps(self) -> ProofOnly<List<FullStep>> { @given }

  fn clear(edit self) {
    @log.clear()
    @given = proof_only([])
  }

  inline fn add(edit self, step: FullStep) -> Block? {
    // What's handed on is just what's logged.
    spec earlier = (old @log).blocks()
    claim @log.blocks() == if result is some(block) { earlier + [block] } else { earlier }

    block = try Open(step).block()
    proof groups.one_more_single(@given, @log.blocks(), step, block)
    @given = proof_only(@given + [step])
    logged(block, edit @log)
  }
}
