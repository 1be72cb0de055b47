// Reads which jobs are to be left out of JOBS and OVERLAPS.
import ./crontab { Crontab }
import ./jobs { Job }
import ./refusal { Refusal }

// Marks each job that any of the texts picks. `timed` is the crontabs' jobs, in order.
pub fn mark(edit timed: List<Job>, crontabs: [Crontab], ignore_texts: [Text], has_move: Bool) {
  if ignore_texts.is_empty() { return }
  if has_move {
    fail Refusal("--ignore can't be combined with --move: use --allow instead")
  }

  for text in ignore_texts {
    for index in jobs.pick("--ignore", text, crontabs) { timed[index].is_ignored = true }
  }

  if timed.all(job => job.is_ignored) {
    fail Refusal("--ignore: every job is picked, so no job would be left")
  }
}
