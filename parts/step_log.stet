// A claim can't name a closure's calls, so the planner's claims are about a log of its steps. The
// log also decides what `visit` gets for each one.
import ./meaning { Step }

// A step, with all that a block has to say about its row. `after` is the identifier just ahead of
// the row once the step is applied.
pub type FullStep =
  | remove(id: u64, old_row: Size)
  | move(id: u64, old_row: Size, new_row: Size, from: Size, to: Size, after: u64?)
  | insert(id: u64, new_row: Size, after: u64?)

inline fn FullStep.short(self) -> Step {
  claim result == short_step(self)

  match self {
    :remove(id, old_row) => :remove(id, old_row)
    :move(id, _, _, from, to, _) => :move(id, from, to)
    :insert(id, new_row, _) => :insert(id, new_row)
  }
}

pub spec fn short_step(step: FullStep) -> Step {
  match step {
    :remove(id, old_row) => :remove(id, old_row)
    :move(id, _, _, from, to, _) => :move(id, from, to)
    :insert(id, new_row, _) => :insert(id, new_row)
  }
}

pub spec fn shortened(steps: [FullStep]) -> [Step] { steps.map(step => short_step(step)) }

// No log is this long when a stage starts, so counting its steps can't overflow.
pub const most_steps = 1 << 34

pub trait StepLog {
  type Item

  steps(self) -> ProofOnly<List<FullStep>>

  clear(edit self)
    claim @steps() == []

  // Returns what `visit` should get now, if anything.
  add(edit self, step: FullStep) -> Self.Item?
    claim @steps() == (old self).steps() + [step]
}

// Every step has to go through here, or the claims won't cover it.
pub inline fn give<L: StepLog, E>(step: FullStep, edit log: L, visit: fn(L.Item) fails E) fails E {
  hand_on(log.add(step), visit)
}

// This is the only call of the user's `visit`, for steps and blocks alike. The proofs stop here.
pub inline fn hand_on<T, E>(next: T?, visit: fn(T) fails E) fails E {
  if next is some(item) { visit(item) }
}

// A log that only the proofs keep, so it takes no time or memory.
pub data Unkept { given: ProofOnly<List<FullStep>> = proof_only([]) }

pub Unkept is StepLog {
  Item = Step

  fn steps(self) -> ProofOnly<List<FullStep>> { @given }
  fn clear(edit self) { @given = proof_only([]) }

  inline fn add(edit self, step: FullStep) -> Step? {
    claim result == short_step(step)

    @given = proof_only(@given + [step])
    step.short()
  }
}

pub type Kept { pub readonly given: List<Step>, full: ProofOnly<List<FullStep>> }
  claim @given == shortened(@full)

pub fn Kept.new() -> Kept { Kept { given: [], full: proof_only([]) } }

pub Kept is StepLog {
  Item = Step

  fn steps(self) -> ProofOnly<List<FullStep>> { @full }
  fn clear(edit self) { self = Kept() }

  inline fn add(edit self, step: FullStep) -> Step? {
    @given.push(step.short())
    @full = proof_only(@full + [step])
    none
  }
}
