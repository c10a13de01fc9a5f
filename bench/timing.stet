// Timing for the benchmarks and the timed checks. Each keeps the best of several runs, since a busy
// machine changes that the least.

// Returns the most digits that a benchmark is to go up to, which is its argument or else ten
// million. If that's too few, it says how to run the benchmark, and returns none.
pub fn most_digits(benchmark: LogLine) -> Int? {
  most = if Env.args().first() is some(arg) { arg.to_int() else 0 } else { 10_000_000 }
  if most >= 10_000 { return most }
  Log.line("usage: {benchmark} [DIGITS], with at least 10000 digits")
  none
}

// Returns how many times to run a job of this size, which is more if it's short.
pub fn runs_for(size: Size) -> Size { (5_000_000 / size).clamp(1, 200) }

// Returns the best time of a job on this many words, in milliseconds.
pub fn best_time<E>(words: Size, work: fn() fails E) -> F64 fails E {
  milliseconds(best_of(runs_for(words), work))
}

pub fn milliseconds(time: Duration) -> F64 { time.float_seconds() * 1000.0 }

fn best_of<E>(runs: Size, work: fn() fails E) -> Duration fails E {
  var best = forever
  for _ in 0..runs {
    start = Clock.monotonic()
    work()
    best = min(best, Clock.monotonic() - start)
  }

  best
}

// Two ways to do one job: the one that's on trial, and the one that it's judged by.
pub type Side = baseline | trial

// Each side's best time so far.
pub data Race { baseline: Duration = forever, trial: Duration = forever }

// The sides take turns, of `runs` each, so that a change in the host's load falls on both.
pub fn Race.run<E>(edit self, turns: Size, runs: Size, work: fn(Side) fails E) fails E {
  for _ in 0..turns {
    @baseline = min(@baseline, best_of(runs, () => work(:baseline)))
    @trial = min(@trial, best_of(runs, () => work(:trial)))
  }
}

// Says whether the side on trial takes more than `times` as long as the other, plus `slack`.
pub fn Race.is_lost(self, times: F64, slack: Duration = 0s) -> Bool {
  milliseconds(@trial - slack) > times * milliseconds(@baseline)
}
