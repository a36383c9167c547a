// As with steps, the claims about blocks are about a log of them.

// Some neighboring rows that change together. A row or a position is that of the first of them.
pub type Block =
  | remove(count: Int, old_row: Int)
  | move(count: Int, old_row: Int, new_row: Int, from: Int, to: Int, after: u64?)
  | insert(count: Int, new_row: Int, after: u64?)

pub spec fn Block.count(self) -> Int {
  match self {
    :remove(count, _) | :move(count, _, _, _, _, _) | :insert(count, _, _) => count
  }
}

pub trait BlockLog: Owned {
  blocks(self) -> ProofOnly<List<Block>>

  clear(edit self)
    claim @blocks() == []

  add(edit self, block: Block)
    claim @blocks() == (old self).blocks() + [block]
}

// Logs a block, and returns it for `visit`. No block is logged anywhere else.
pub inline fn logged<B: BlockLog>(block: Block, edit log: B) -> Block {
  claim result == block, log.blocks() == (old log).blocks() + [result]

  log.add(block)
  block
}

// A log that only the proofs keep, so it takes no time or memory.
pub data Unkept { given: ProofOnly<List<Block>> = proof_only([]) }

pub Unkept is BlockLog {
  fn blocks(self) -> ProofOnly<List<Block>> { @given }
  fn clear(edit self) { @given = proof_only([]) }
  fn add(edit self, block: Block) { @given = proof_only(@given + [block]) }
}

pub data Kept { given: List<Block> = [] }

pub Kept is BlockLog {
  fn blocks(self) -> ProofOnly<List<Block>> { proof_only(@given) }
  fn clear(edit self) { @given.clear() }
  inline fn add(edit self, block: Block) { @given.push(block) }
}

pub type Counted { pub readonly count: Int, given: ProofOnly<List<Block>> }
  claim @count == @given.size

pub fn Counted.new() -> Counted { Counted { count: 0, given: proof_only([]) } }

pub Counted is BlockLog {
  fn blocks(self) -> ProofOnly<List<Block>> { @given }
  fn clear(edit self) { self = Counted() }

  inline fn add(edit self, block: Block) {
    @count += 1
    @given = proof_only(@given + [block])
  }
}
