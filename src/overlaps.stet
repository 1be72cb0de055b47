// Finds the runs that are going at the same real time.
import ./clock { Instant }
import ./crowd { Crowd }
import ./runs { Run }

spec fn is_going_at(run: Run, instant: Instant) -> Bool { run.start <= instant < run.end }

// Two runs that are both going at the instant when the later one starts.
pub type Overlap { pub readonly earlier: Run, pub readonly later: Run }
  claim is_going_at(@earlier, @later.start) and is_going_at(@later, @later.start)

// How many seconds both runs are going.
pub fn Overlap.length(self) -> Int {
  claim result > 0
  claim every instant: Instant {
    (is_going_at(@earlier, instant) and is_going_at(@later, instant))
      == (@later.start <= instant < @later.start + result)
  }

  min(@earlier.end, @later.end) - @later.start
}

// Whether the same two crontab times wouldn't have overlapped on a clock that never changed.
pub spec fn needs_clock_change(pair: (Run, Run)) -> Bool {
  (a, b) = pair
  steady_end = min(a.end + a.offset, b.end + b.offset)
  steady_end <= max(a.start + a.offset, b.start + b.offset)
    or (a.job == b.job and a.start + a.offset == b.start + b.offset)
}

pub fn Overlap.is_due_to_clock(self) -> Bool {
  claim result == needs_clock_change((@earlier, @later))

  // Two different runs that start under the same offset are never blamed on the clock.
  claim if @earlier.offset == @later.offset
      and (@earlier.job != @later.job or @earlier.start != @later.start) {
    not result
  }

  gap = @later.reading() - @earlier.reading()
  is_own_repeat = @earlier.job == @later.job and gap == 0
  is_own_repeat or gap >= @earlier.end - @earlier.start or -gap >= @later.end - @later.start
}

// How many seconds both runs are going. It's 0 or less if they never are.
pub spec fn shared_seconds(pair: (Run, Run)) -> Int {
  min(pair.0.end, pair.1.end) - max(pair.0.start, pair.1.start)
}

// Every two of the runs that share some real time, each once.
pub spec fn overlapping(all_runs: [Run]) -> [(Run, Run)] {
  last = all_runs.last() else return []
  before = all_runs[..all_runs.size - 1]
  overlapping(before)
    + before
      .filter(other => max(other.start, last.start) < min(other.end, last.end))
      .map(other => (other, last))
}

// `ignores` says, for each job, whether it's ignored.
pub spec fn is_ignored(ignores: [Bool], index: Size) -> Bool {
  index < ignores.size and ignores[index]
}

pub spec fn has_ignored_job(ignores: [Bool], pair: (Run, Run)) -> Bool {
  is_ignored(ignores, pair.0.job) or is_ignored(ignores, pair.1.job)
}

pub spec fn without_ignored(ignores: [Bool], pairs: [(Run, Run)]) -> [(Run, Run)] {
  pairs.filter(pair => not has_ignored_job(ignores, pair))
}

// Takes runs in order of their starts, and keeps only those that are still going. Overlaps with
// ignored jobs are counted without being paired up, since a year can have billions.
pub type Sweep {
  pub readonly ignores: List<Bool>,  // For each job.
  pub readonly now: Instant,
  going: List<Run>,
  ignored_runs: Crowd,
  pub readonly ignored_count: Int,
  pub readonly seen: ProofOnly<List<Run>>,
}
  claim every run in @seen { run.start <= @now }
  claim @going == @seen.filter(run => run.end > @now and not is_ignored(@ignores, run.job))
  claim @ignored_runs.now == @now
    and @ignored_runs.added == @seen.filter(run => is_ignored(@ignores, run.job))
  claim @ignored_count == overlapping(@seen).count(pair => has_ignored_job(@ignores, pair))

pub fn Sweep.new(take ignores: List<Bool>) -> Sweep {
  claim result.seen == [] and result.now == Int.min_value() and identical(result.ignores, ignores)

  Sweep {
    ignores,
    now: Int.min_value(),
    going: [],
    ignored_runs: Crowd(),
    ignored_count: 0,
    seen: proof_only([]),
  }
}

// A run that has ended by one instant has ended by any later one.
proof fn narrowing(ignores: [Bool], seen: [Run], now: Instant, later: Instant) {
  require now <= later
  claim seen
      .filter(run => run.end > now and not is_ignored(ignores, run.job))
      .filter(run => run.end > later)
    == seen.filter(run => run.end > later and not is_ignored(ignores, run.job))

  if seen.size > 0 { narrowing(ignores, seen[..seen.size - 1], now, later) }
}

// Drops the runs that have ended by `now`. Runs that start together share that work.
fn Sweep.advance(edit self, now: Instant) {
  proved require @now <= now
  claim @now == now and @seen == old @seen and identical(@ignores, old @ignores)

  if now == @now { return }
  proof narrowing(@ignores, @seen, @now, now)
  @going.retain(run => run.end > now)
  @ignored_runs.advance(now)
  @now = now
}

// The pairs that `run` adds to those of the runs before it.
spec fn new_pairs(seen: [Run], run: Run) -> [(Run, Run)] {
  seen
    .filter(other => max(other.start, run.start) < min(other.end, run.end))
    .map(other => (other, run))
}

// The latest run meets just those that haven't ended, whether they're ignored or not.
proof fn splitting(ignores: [Bool], seen: [Run], run: Run) {
  require every other in seen { other.start <= run.start }

  spec going = seen.filter(other => other.end > run.start and not is_ignored(ignores, other.job))
  spec ignored = seen.filter(other => is_ignored(ignores, other.job))
  claim new_pairs(seen, run).count(pair => has_ignored_job(ignores, pair))
    == ignored.count(other => other.end > run.start)
      + if is_ignored(ignores, run.job) { going.size } else { 0 }
  claim without_ignored(ignores, new_pairs(seen, run))
    == if is_ignored(ignores, run.job) { [] } else { going.map(other => (other, run)) }

  if seen.size > 0 { splitting(ignores, seen[..seen.size - 1], run) }
}

// Of the overlaps of `run` with the runs that were added before it, counts those with an ignored
// job, and returns the rest.
pub fn Sweep.add(edit self, run: Run) -> List<Overlap> {
  proved require @now <= run.start
  claim @seen == old @seen + [run] and @now == run.start and identical(@ignores, old @ignores)

  // Ignored jobs aside, there's one overlap for each earlier run that shares some time with this
  // one, and no others.
  claim every overlap in result { overlap.later == run }
  claim without_ignored(@ignores, overlapping(@seen))
    == without_ignored(@ignores, overlapping(old @seen))
      + result.map(overlap => (overlap.earlier, overlap.later))

  @advance(run.start)
  proof splitting(@ignores, @seen, run)
  prove overlapping(@seen + [run]) == overlapping(@seen) + new_pairs(@seen, run)
  @seen = proof_only(@seen + [run])
  @ignored_count += @ignored_runs.size()
  if @ignores[run.job] {
    @ignored_count += @going.size
    @ignored_runs.add(run)
    return []
  }

  found = @going.map(earlier => Overlap { earlier, later: run })
  prove found.map(overlap => (overlap.earlier, overlap.later)) == @going.map(other => (other, run))
  @going.push(run)
  found
}
