// Goes through an inquiry's runs, and keeps what the report needs.
import ./clock { Change, Reading }
import ./inquiry { Inquiry }
import ./runs

// The times in the range at which one job was due, and which one change skipped or repeated.
pub data Disturbed { job: Size, readings: List<Reading> }
pub data ChangeEffects { change: Change, disturbed: List<Disturbed> }

// `run_counts` says how many runs of each job start in the range.
pub data Findings { run_counts: List<Int>, changes: List<ChangeEffects> }

fn effects_of(inquiry: Inquiry, change: Change) -> ChangeEffects {
  first = max(change.low(), inquiry.first_reading())
  until = min(change.high(), inquiry.end_reading())
  var disturbed = List<Disturbed>()
  for index, job in inquiry.jobs {
    due = runs.due_readings(job.entry.schedule, first, until)
    if not due.is_empty() { disturbed.push(Disturbed { job: index, readings: due }) }
  }

  ChangeEffects { change, disturbed }
}

pub fn gather(inquiry: Inquiry) -> Findings {
  range_start = inquiry.span().start
  var run_counts = List.filled(inquiry.jobs.size, 0)
  runs.each_run(inquiry, run => {
    if run.start >= range_start { run_counts[run.job] += 1 }
  })

  Findings { run_counts, changes: inquiry.changes().map(change => effects_of(inquiry, change)) }
}
