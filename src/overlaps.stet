// Finds the runs that are going at the same real time.
import ./clock { Instant }
import ./runs { Run }

spec fn is_going(run: Run, instant: Instant) -> Bool { run.start <= instant < run.end }

// Two runs that are both going at the instant when the later one starts.
pub type Overlap { pub readonly earlier: Run, pub readonly later: Run }
  claim is_going(@earlier, @later.start) and is_going(@later, @later.start)

// How many seconds both runs are going.
pub fn Overlap.length(self) -> Int {
  claim result > 0
  claim every instant: Instant {
    (is_going(@earlier, instant) and is_going(@later, instant))
      == (@later.start <= instant < @later.start + result)
  }

  min(@earlier.end, @later.end) - @later.start
}

// Whether the same two crontab times wouldn't have overlapped on a clock that never changed.
pub spec fn needs_clock_change(pair: (Run, Run)) -> Bool {
  (a, b) = pair
  steady_end = min(a.end + a.offset, b.end + b.offset)
  steady_end <= max(a.start + a.offset, b.start + b.offset)
    or (a.job == b.job and a.start + a.offset == b.start + b.offset)
}

pub fn Overlap.is_due_to_clock(self) -> Bool {
  claim result == needs_clock_change((@earlier, @later))

  // Two different runs that start under the same offset are never blamed on the clock.
  claim if @earlier.offset == @later.offset
      and (@earlier.job != @later.job or @earlier.start != @later.start) {
    not result
  }

  gap = @later.reading() - @earlier.reading()
  is_own_repeat = @earlier.job == @later.job and gap == 0
  is_own_repeat or gap >= @earlier.end - @earlier.start or -gap >= @later.end - @later.start
}

// How many seconds both runs are going. It's 0 or less if they never are.
pub spec fn shared_seconds(pair: (Run, Run)) -> Int {
  min(pair.0.end, pair.1.end) - max(pair.0.start, pair.1.start)
}

// Every two of the runs that share some real time, each once.
pub spec fn overlapping(all_runs: [Run]) -> [(Run, Run)] {
  last = all_runs.last() else return []
  before = all_runs[..all_runs.size - 1]
  overlapping(before)
    + before
      .filter(other => max(other.start, last.start) < min(other.end, last.end))
      .map(other => (other, last))
}

// Takes runs in order of their starts, and keeps only those that are still going.
pub type Sweep {
  pub readonly now: Instant,
  going: List<Run>,
  pub readonly seen: ProofOnly<List<Run>>,
}
  claim every run in @seen { run.start <= @now }
  claim @going == @seen.filter(run => run.end > @now)

pub fn Sweep.new() -> Sweep {
  claim result.seen == [] and result.now == Int.min_value()

  Sweep { now: Int.min_value(), going: [], seen: proof_only([]) }
}

// A run that has ended by one instant has ended by any later one.
proof fn narrowing(seen: [Run], now: Instant, later: Instant) {
  require now <= later
  claim seen.filter(run => run.end > now).filter(run => run.end > later)
    == seen.filter(run => run.end > later)

  if seen.size > 0 { narrowing(seen[..seen.size - 1], now, later) }
}

// Returns the overlaps of `run` with the runs that were added before it.
pub fn Sweep.add(edit self, run: Run) -> List<Overlap> {
  require @now <= run.start
  proved require @now <= run.start
  claim @seen == old @seen + [run] and @now == run.start

  // There's one overlap for each earlier run that shares some time with this one, and no others.
  claim result.map(overlap => overlap.earlier)
    == (old @seen).filter(other => max(other.start, run.start) < min(other.end, run.end))
  claim every overlap in result { overlap.later == run }
  claim overlapping(@seen)
    == overlapping(old @seen) + result.map(overlap => (overlap.earlier, overlap.later))

  proof narrowing(@seen, @now, run.start)
  @going.retain(other => other.end > run.start)
  found = @going.map(earlier => Overlap { earlier, later: run })
  prove found.map(overlap => overlap.earlier) == @going
  prove @going == @seen.filter(other => other.end > run.start)
  prove @going == @seen.filter(other => max(other.start, run.start) < min(other.end, run.end))
  @now = run.start
  @going.push(run)
  @seen = proof_only(@seen + [run])
  found
}
