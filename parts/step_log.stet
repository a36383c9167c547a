// A claim can't name a closure's calls, so the planner's claims are about a log of them.
import ./meaning { Step }

pub trait StepLog {
  steps(self) -> ProofOnly<List<Step>>

  clear(edit self)
    claim @steps() == []

  add(edit self, step: Step)
    claim @steps() == (old self).steps() + [step]
}

// Every step has to reach `visit` through here, or the claims won't cover it.
pub inline fn give<L: StepLog, E>(step: Step, edit log: L, visit: fn(Step) fails E) fails E {
  log.add(step)
  visit(step)
}

// A log that only the proofs keep, so it takes no time or memory.
pub data Unkept { given: ProofOnly<List<Step>> = proof_only([]) }

pub Unkept is StepLog {
  fn steps(self) -> ProofOnly<List<Step>> { @given }
  fn clear(edit self) { @given = proof_only([]) }
  fn add(edit self, step: Step) { @given = proof_only(@given + [step]) }
}

pub data Kept { given: List<Step> = [] }

pub Kept is StepLog {
  fn steps(self) -> ProofOnly<List<Step>> { proof_only(@given) }
  fn clear(edit self) { @given.clear() }
  fn add(edit self, step: Step) { @given.push(step) }
}
