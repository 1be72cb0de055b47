// Reads which jobs are to be left out of JOBS and OVERLAPS.
import ./crontab { Crontab }
import ./jobs { Job }
import ./refusal { Refusal }
import ./selectors

// Marks each job that any of the texts picks.
pub fn mark(edit timed: List<Job>, crontabs: [Crontab], ignore_texts: [Text]) {
  if ignore_texts.is_empty() { return }
  for text in ignore_texts {
    selector = selectors.parse("--ignore", text, crontabs)
    var has_picked = false
    for edit job in timed {
      if not selector.picks(job.entry) { continue }
      job.is_ignored = true
      has_picked = true
    }

    if not has_picked { fail Refusal("--ignore {text}: {selector.why_no_job()}") }
  }

  if timed.all(job => job.is_ignored) {
    fail Refusal("--ignore: every job is picked, so no job would be left")
  }
}
