// The timing loop that every benchmark and timed test uses.

pub const usual_rounds = 9

// How many seconds each job took in each round.
pub type Times { jobs: List<List<F64>> }

// Calls `run` with each job's number, round after round. A shared machine's speed wanders, so jobs
// that are to be compared have to take turns.
pub fn take_turns<E>(count: Size, run: fn(Size) fails E, rounds: Size = usual_rounds) -> Times
    fails E {
  require rounds > 0

  var jobs = List.filled(count, List<F64>())
  for _ in 0..rounds {
    for job in 0..count {
      start = Clock.monotonic()
      run(job)
      jobs[job].push((Clock.monotonic() - start).float_seconds())
    }
  }

  Times { jobs }
}

pub fn Times.best_milliseconds(self, job: Size) -> F64 { 1000.0 * in_order(@jobs[job])[0] }

// Returns how many times as long one job took as another, as the median of the rounds.
pub fn Times.ratio(self, job: Size, other: Size) -> F64 {
  rounds = @jobs[job].size
  in_order(List.filled_by(rounds, round => @jobs[job][round] / @jobs[other][round]))[rounds / 2]
}

fn in_order(numbers: [F64]) -> List<F64> { numbers.sorted_by(number => number) }
