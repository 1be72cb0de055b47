// Goes through an inquiry's runs, and keeps what the report needs.
import ./clock { Change, Instant, Reading }
import ./inquiry { Inquiry }
import ./overlaps { Overlap, Sweep }
import ./runs { Expansion }

// The times in the range at which one job was due, and which one change skipped or repeated.
pub data Disturbed { job: Size, readings: List<Reading> }
pub data ChangeEffects { change: Change, disturbed: List<Disturbed> }

// A summary of all the overlaps between two jobs, or between a job and itself. `listed` has the
// earliest few, in order.
pub data Collision {
  first_job: Size,
  second_job: Size,
  ordinary_count: Int = 0,
  due_to_clock_count: Int = 0,
  longest: Int = 0,
  last_start: Instant,
  listed: List<Overlap> = [],
}

pub fn Collision.count(self) -> Int { @ordinary_count + @due_to_clock_count }

// Overlaps that are due to the clock have their own `limit`, so that a daily collision can't crowd
// out the one that happens once a year.
fn Collision.record(edit self, overlap: Overlap, limit: Size) {
  edit count = if overlap.is_due_to_clock() { @due_to_clock_count } else { @ordinary_count }
  count += 1
  if count <= limit { @listed.push(overlap) }
  @longest = max(@longest, overlap.length())
  @last_start = overlap.later.start
}

pub data Findings {
  run_counts: List<Int>,        // How many runs of each job start in the range.
  collisions: List<Collision>,  // Those with the longest overlaps come first.
  changes: List<ChangeEffects>,
}

fn effects_of(inquiry: Inquiry, change: Change) -> ChangeEffects {
  first = max(change.low(), inquiry.first_reading())
  until = min(change.high(), inquiry.end_reading())
  var disturbed = List<Disturbed>()
  for index, job in inquiry.jobs {
    due = runs.due_readings(job.entry.schedule, first, until)
    if not due.is_empty() { disturbed.push(Disturbed { job: index, readings: due }) }
  }

  ChangeEffects { change, disturbed }
}

pub fn gather(inquiry: Inquiry, limit: Size) -> Findings {
  range_start = inquiry.span().start
  var run_counts = List.filled(inquiry.jobs.size, 0)
  var sweep = Sweep(), by_pair = Map<(Size, Size), Collision>()
  var expansion = Expansion(inquiry)
  while expansion.next_batch() is some(batch) {
    for run in batch {
      if run.start >= range_start { run_counts[run.job] += 1 }
      for overlap in sweep.add(run) {
        first_job = min(overlap.earlier.job, run.job)
        second_job = max(overlap.earlier.job, run.job)
        edit collision = by_pair.get_or_insert_by((first_job, second_job), () => {
          Collision { first_job, second_job, last_start: run.start }
        })

        collision.record(overlap, limit)
      }
    }
  }

  var collisions = by_pair.values()
  collisions.sort_by(collision => (-collision.longest, collision.first_job, collision.second_job))
  changes = inquiry.changes().map(change => effects_of(inquiry, change))
  Findings { run_counts, collisions, changes }
}
