// Reads which jobs are to be left out of JOBS and OVERLAPS.
import ./crontab { Crontab }
import ./jobs { Job }
import ./refusal { Refusal }
import ./selectors

// Marks each job that any of the texts picks.
pub fn mark(edit timed: List<Job>, crontabs: [Crontab], ignore_texts: [Text]) {
  if ignore_texts.is_empty() { return }
  ignores = selectors.parse_each("--ignore", ignore_texts, crontabs)
  for edit job in timed {
    job.is_ignored = ignores.any(selector => selector.picks(job.entry))
  }

  if timed.all(job => job.is_ignored) {
    fail Refusal("--ignore: every job is picked, so no job would be left")
  }
}
