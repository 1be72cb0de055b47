// Reads which job is to be moved, and which jobs it may overlap.
import time { Date }
import ./crontab { Crontab }
import ./jobs { Job }
import ./moves { Move }
import ./readings
import ./refusal { Refusal }
import ./runs
import ./selectors

// The positions in `timed` of the jobs that `option`'s JOB picks. There's at least one.
fn positions(timed: [Job], crontabs: [Crontab], option: Str, text: Str) -> List<Size> {
  selector = selectors.parse(option, text, crontabs)
  var picked = List<Size>()
  for index, job in timed {
    if selector.picks(job.entry) { picked.push(index) }
  }

  if picked.is_empty() { fail Refusal("{option} {text}: {selector.why_no_job()}") }
  picked
}

fn moved_job(
  timed: [Job],
  crontabs: [Crontab],
  text: Str,
  first_date: Date,
  last_date: Date,
) -> Size {
  picked = positions(timed, crontabs, "--move", text)
  if picked.size > 1 {
    places = picked.map(index => timed[index].entry.place()).join(", ")
    fail Refusal("--move {text}: this picks several jobs ({places}): give one job's FILE:LINE")
  }

  entry = timed[picked[0]].entry
  if entry.schedule.minutes.values.size > 1 {
    fail Refusal("--move {text}: {entry.place()} names several minutes, so it can't be moved")
  }

  until = readings.end_of(last_date)
  if runs.due_readings(entry.schedule, readings.midnight(first_date), until).is_empty() {
    fail Refusal("--move {text}: {entry.place()} isn't due on any of these dates")
  }

  picked[0]
}

// It's none if no move was asked for.
pub fn choose(
  timed: [Job],
  crontabs: [Crontab],
  move_texts: [Text],
  allow_texts: [Text],
  first_date: Date,
  last_date: Date,
) -> Move? {
  if move_texts.size > 1 {
    fail Refusal("--move was given twice: move one job at a time")
  }

  if move_texts.is_empty() {
    if not allow_texts.is_empty() { fail Refusal("--allow can only be used with --move") }
    return none
  }

  job = moved_job(timed, crontabs, move_texts[0], first_date, last_date)
  var allowed = allow_texts.flat_map(text => positions(timed, crontabs, "--allow", text)).sorted()
  allowed.dedup()
  Move { job, allowed }
}
