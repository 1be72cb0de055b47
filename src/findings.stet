// Goes through an inquiry's runs, and keeps what the report needs.
import ./clock { Change, Instant, Reading, Span }
import ./inquiry { Inquiry }
import ./jobs { Job }
import ./moves { Advice, Move }
import ./overlaps {
  Overlap, Sweep, has_ignored_job, is_ignored, needs_clock_change, overlapping, shared_seconds,
  without_ignored,
}
import ./runs { Expansion, Run, is_in_order, is_wanted, names_reading, starts_at }

// The times in the range at which one job was due, and which one change skipped or repeated.
pub data Disturbed { job: Size, readings: List<Reading> }
pub data ChangeEffects { change: Change, disturbed: List<Disturbed> }

// A summary of all the overlaps between two jobs, or between a job and itself. `listed` has the
// earliest few, in order.
pub data Collision {
  first_job: Size,
  second_job: Size,
  ordinary_count: Int = 0,
  due_to_clock_count: Int = 0,
  longest: Int = 0,
  last_start: Instant,
  listed: List<Overlap> = [],
}

pub fn Collision.count(self) -> Int { @ordinary_count + @due_to_clock_count }

// Overlaps that are due to the clock have their own `limit`, so that a daily collision can't crowd
// out the one that happens once a year.
fn Collision.record(edit self, overlap: Overlap, limit: Size) {
  edit count = if overlap.is_due_to_clock() { @due_to_clock_count } else { @ordinary_count }
  count += 1
  if count <= limit { @listed.push(overlap) }
  @longest = max(@longest, overlap.length())
  @last_start = overlap.later.start
}

spec fn is_between(collision: Collision, pair: (Run, Run)) -> Bool {
  collision.first_job == min(pair.0.job, pair.1.job)
    and collision.second_job == max(pair.0.job, pair.1.job)
}

// Whether it has the number of overlaps between its jobs, how many of those the clock caused, and
// the length of the longest.
spec fn summarizes(collision: Collision, pairs: [(Run, Run)]) -> Bool {
  collision.ordinary_count + collision.due_to_clock_count
      == pairs.count(pair => is_between(collision, pair))
    and collision.due_to_clock_count
      == pairs.count(pair => is_between(collision, pair) and needs_clock_change(pair))
    and (every pair in pairs {
      not is_between(collision, pair) or shared_seconds(pair) <= collision.longest
    })
    and (any pair in pairs {
      is_between(collision, pair) and shared_seconds(pair) == collision.longest
    })
}

spec fn total(collision: Collision) -> Int {
  collision.ordinary_count + collision.due_to_clock_count
}

// Whether there's one summary for each two jobs that have a pair, and none for any others.
spec fn summarizes_all(collisions: [Collision], pairs: [(Run, Run)]) -> Bool {
  (every collision in collisions { summarizes(collision, pairs) })
    and (every pair in pairs {
      any collision in collisions { is_between(collision, pair) }
    })
    and collisions.all_distinct(collision => (collision.first_job, collision.second_job))
}

// Whether there's one summary for each two jobs that overlap and aren't ignored, and none for any
// others.
spec fn summarizes_unignored(
  collisions: [Collision],
  pairs: [(Run, Run)],
  ignores: [Bool],
) -> Bool {
  (every collision in collisions {
    summarizes(collision, pairs)
      and not is_ignored(ignores, collision.first_job)
      and not is_ignored(ignores, collision.second_job)
  })
    and (every pair in pairs {
      has_ignored_job(ignores, pair) or any collision in collisions { is_between(collision, pair) }
    })
    and collisions.all_distinct(collision => (collision.first_job, collision.second_job))
}

// The pairs with ignored jobs make no difference to the other jobs' summaries.
proof fn ignoring_keeps_summaries(collisions: [Collision], pairs: [(Run, Run)], ignores: [Bool]) {
  require summarizes_all(collisions, without_ignored(ignores, pairs))
  claim summarizes_unignored(collisions, pairs, ignores)
}

// The summaries of the overlaps that have been found so far.
type Tally { by_jobs: Map<(Size, Size), Collision>, recorded: ProofOnly<List<(Run, Run)>> }
  claim every key, collision in @by_jobs {
    key == (collision.first_job, collision.second_job) and summarizes(collision, @recorded)
  }
  claim every pair in @recorded {
    @by_jobs.has((min(pair.0.job, pair.1.job), max(pair.0.job, pair.1.job)))
  }
  claim @by_jobs.values().sum(collision => total(collision)) == @recorded.size

fn Tally.new() -> Tally { Tally { by_jobs: Map(), recorded: proof_only([]) } }

fn Tally.record(edit self, overlap: Overlap, limit: Size) {
  claim @recorded == old @recorded + [(overlap.earlier, overlap.later)]

  first_job = min(overlap.earlier.job, overlap.later.job)
  second_job = max(overlap.earlier.job, overlap.later.job)
  edit collision = @by_jobs.get_or_insert_by((first_job, second_job), () => {
    Collision { first_job, second_job, last_start: overlap.later.start }
  })

  collision.record(overlap, limit)
  @recorded = proof_only(@recorded + [(overlap.earlier, overlap.later)])
}

fn Tally.record_all(edit self, found: [Overlap], limit: Size) {
  claim @recorded == old @recorded + found.map(overlap => (overlap.earlier, overlap.later))

  for overlap in found { @record(overlap, limit) }
}

fn Tally.longest_first(self) -> List<Collision> {
  claim summarizes_all(result, @recorded)
  claim result.sum(collision => total(collision)) == @recorded.size
  claim result.sorted((a, b) => a.longest > b.longest)

  var collisions = @by_jobs.values()
  collisions.sort_by(collision => (-collision.longest, collision.first_job, collision.second_job))
  collisions
}

// All that OVERLAPS shows.
pub data OverlapSummary {
  collisions: List<Collision>,  // Those with the longest overlaps come first.
  ignored_count: Int,           // How many overlaps have an ignored job, and so aren't in those.
  gets_warning: List<Bool>,     // For each job, whether it outlasts the range and isn't ignored.
  all_runs: ProofOnly<List<Run>>,
}

spec fn counts_starts(run_counts: [Int], all_runs: [Run], range: Span) -> Bool {
  every job, count in run_counts {
    count == all_runs.count(run => run.job == job and run.start >= range.start)
  }
}

spec fn lists(disturbed: [Disturbed], job: Size, reading: Reading) -> Bool {
  any item in disturbed { item.job == job and item.readings.has(reading) }
}

// Whether it has exactly the due times from `first` up to `until` that its change skips or repeats.
spec fn is_exact(effects: ChangeEffects, inquiry: Inquiry, first: Reading, until: Reading) -> Bool {
  every index, job in inquiry.jobs {
    every reading: Reading {
      lists(effects.disturbed, index, reading)
        == (first <= reading < until
          and effects.change.disturbs(reading)
          and names_reading(job.entry.schedule, reading))
    }
  }
}

fn effects_of(inquiry: Inquiry, change: Change) -> ChangeEffects {
  claim result.change == change
  claim is_exact(result, inquiry, inquiry.first_reading(), inquiry.end_reading())

  first = max(change.low(), inquiry.first_reading())
  until = min(change.high(), inquiry.end_reading())
  var disturbed = List<Disturbed>()
  for index, job in inquiry.jobs {
    invariant every item in disturbed { item.job < index }
    invariant every done in 0..index {
      every reading: Reading {
        lists(disturbed, done, reading)
          == (first <= reading < until
            and names_reading(inquiry.jobs[done].entry.schedule, reading))
      }
    }

    due = runs.due_readings(job.entry.schedule, first, until)
    if not due.is_empty() { disturbed.push(Disturbed { job: index, readings: due }) }
  }

  ChangeEffects { change, disturbed }
}

// Whether each change that skips or repeats some of the dates is there, with the times that were
// due.
spec fn has_every_change(changes: [ChangeEffects], inquiry: Inquiry) -> Bool {
  (every change in inquiry.clock.changes {
    every reading in inquiry.first_reading()..inquiry.end_reading() {
      if change.disturbs(reading) {
        any effects in changes { effects.change == change }
      }
    }
  })
    and every effects in changes {
      inquiry.clock.changes.has(effects.change)
        and is_exact(effects, inquiry, inquiry.first_reading(), inquiry.end_reading())
    }
}

fn change_effects(inquiry: Inquiry) -> List<ChangeEffects> {
  claim has_every_change(result, inquiry)

  inquiry.changes().map(change => effects_of(inquiry, change))
}

// The same counts as `sweep_runs` gives, without the cost of pairing up the runs.
fn count_runs(inquiry: Inquiry) -> List<Int> {
  range = inquiry.span()
  inquiry.jobs.map(job => runs.starts_in(inquiry.clock, job.entry.schedule, range).size)
}

// Whether one of the job's runs starts before `end`, and ends after it.
spec fn runs_past(inquiry: Inquiry, job: Job, end: Instant) -> Bool {
  any start: Instant {
    starts_at(inquiry.clock, job.entry.schedule, start) and start < end < start + job.duration
  }
}

// It doesn't go by the range's own runs, since there are none if the clock jumps over all of it.
fn is_going_at_end(inquiry: Inquiry, job: Job) -> Bool {
  claim result == runs_past(inquiry, job, inquiry.span().end)

  end = inquiry.span().end
  too_late = Span { start: end - job.duration + 1, end }
  starts = runs.starts_in(inquiry.clock, job.entry.schedule, too_late)
  prove if starts.first() is some(start) {
    starts.has(start) and starts_at(inquiry.clock, job.entry.schedule, start)
  }

  not starts.is_empty()
}

data Swept { run_counts: List<Int>, summary: OverlapSummary }

// Returns each job's count of runs, and their overlaps, from one pass over the runs.
fn sweep_runs(inquiry: Inquiry, limit: Size) -> Swept {
  spec range = inquiry.span()
  spec ignores = inquiry.jobs.map(job => job.is_ignored)

  // The findings are about every run that's going in the range, each once, and no others.
  claim is_in_order(result.summary.all_runs)
  claim every run: Run {
    result.summary.all_runs.has(run) == is_wanted(inquiry, range, run)
  }

  claim counts_starts(result.run_counts, result.summary.all_runs, range)
  claim result.run_counts.size == inquiry.jobs.size
  claim summarizes_unignored(
    result.summary.collisions,
    overlapping(result.summary.all_runs),
    ignores,
  )
  claim result.summary.collisions.sorted((a, b) => a.longest > b.longest)
  claim result.summary.ignored_count
    == overlapping(result.summary.all_runs).count(pair => has_ignored_job(ignores, pair))

  // Whichever jobs are ignored, no overlap is lost or counted twice.
  claim result.summary.collisions.sum(collision => total(collision)) + result.summary.ignored_count
    == overlapping(result.summary.all_runs).size

  claim result.summary.gets_warning.size == inquiry.jobs.size
  claim every index, job in inquiry.jobs {
    result.summary.gets_warning[index]
      == (not job.is_ignored and runs_past(inquiry, job, range.end))
  }

  var expansion = Expansion(inquiry), tally = Tally()
  var sweep = Sweep(inquiry.jobs.map(job => job.is_ignored))
  range_start = expansion.range.start
  var run_counts = List.filled(inquiry.jobs.size, 0)
  while expansion.next_batch() is some(batch) {
    invariant sweep.seen == expansion.given
      and tally.recorded == without_ignored(ignores, overlapping(sweep.seen))
    invariant sweep.now
      == if sweep.seen.last() is some(last) { last.start } else { Int.min_value() }

    spec before = sweep.seen
    for index, run in batch {
      invariant sweep.seen == before + batch[..index]
        and tally.recorded == without_ignored(ignores, overlapping(sweep.seen))
      invariant sweep.now
        == if sweep.seen.last() is some(last) { last.start } else { Int.min_value() }
      invariant counts_starts(run_counts, sweep.seen, range)
        and run_counts.size == inquiry.jobs.size

      if run.start >= range_start { run_counts[run.job] += 1 }
      tally.record_all(sweep.add(run), limit)
    }
  }

  collisions = tally.longest_first()
  proof ignoring_keeps_summaries(collisions, overlapping(sweep.seen), ignores)
  summary = OverlapSummary {
    collisions,
    ignored_count: sweep.ignored_count,
    gets_warning: inquiry.jobs.map(job => not job.is_ignored and is_going_at_end(inquiry, job)),
    all_runs: proof_only(sweep.seen),
  }

  Swept { run_counts, summary }
}

pub type Answer = overlaps(OverlapSummary) | move(Advice)

// With a move, the counts and the changes are still for the crontabs as they are.
pub data Findings {
  run_counts: List<Int>,  // How many runs of each job start in the range.
  answer: Answer,
  changes: List<ChangeEffects>,
}

pub fn gather(inquiry: Inquiry, limit: Size, move: Move? = none) -> Findings {
  claim has_every_change(result.changes, inquiry)

  // So the claims of `advise` or of `sweep_runs` hold of the findings.
  claim if move is some(chosen) {
    identical(result.answer, :move(moves.advise(inquiry, chosen)))
  }

  claim if move is none {
    identical(result.answer, :overlaps(sweep_runs(inquiry, limit).summary))
      and result.run_counts == sweep_runs(inquiry, limit).run_counts
  }

  changes = change_effects(inquiry)
  if move is some(chosen) {
    advice = moves.advise(inquiry, chosen)
    return Findings { run_counts: count_runs(inquiry), answer: :move(advice), changes }
  }

  Swept { run_counts, summary } = sweep_runs(inquiry, limit)
  Findings { run_counts, answer: :overlaps(summary), changes }
}
