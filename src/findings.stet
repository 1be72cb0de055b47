// Goes through an inquiry's runs, and keeps what the report needs.
import ./inquiry { Inquiry }
import ./runs

// `run_counts` says how many runs of each job start in the range.
pub data Findings { run_counts: List<Int> }

pub fn gather(inquiry: Inquiry) -> Findings {
  range_start = inquiry.span().start
  var run_counts = List.filled(inquiry.jobs.size, 0)
  runs.each_run(inquiry, run => {
    if run.start >= range_start { run_counts[run.job] += 1 }
  })

  Findings { run_counts }
}
