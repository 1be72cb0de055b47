// Reads which job is to be moved, and which jobs it may overlap.
import time { Date }
import ./crontab { Crontab }
import ./jobs { Job }
import ./moves { Move }
import ./readings
import ./refusal { Refusal }
import ./runs
import ./selectors { Selector }

// The positions in `timed` of the jobs that any of them picks, in order.
fn positions(timed: [Job], chosen: [Selector]) -> List<Size> {
  var picked = List<Size>()
  for index, job in timed {
    if chosen.any(selector => selector.picks(job.entry)) { picked.push(index) }
  }

  picked
}

fn moved_job(
  timed: [Job],
  crontabs: [Crontab],
  text: Text,
  first_date: Date,
  last_date: Date,
) -> Size {
  picked = positions(timed, selectors.parse_each("--move", [text], crontabs))
  if picked.size > 1 {
    places = picked.map(index => timed[index].entry.place()).join(", ")
    fail Refusal("--move {text}: this picks several jobs ({places}): give one job's FILE:LINE")
  }

  entry = timed[picked[0]].entry
  if entry.schedule.minutes.values.size > 1 {
    fail Refusal("--move {text}: {entry.place()} names several minutes, so it can't be moved")
  }

  until = readings.end_of(last_date)
  if runs.due_readings(entry.schedule, readings.midnight(first_date), until).is_empty() {
    fail Refusal("--move {text}: {entry.place()} isn't due on any of these dates")
  }

  picked[0]
}

// It's none if no move was asked for.
pub fn choose(
  timed: [Job],
  crontabs: [Crontab],
  move_texts: [Text],
  allow_texts: [Text],
  first_date: Date,
  last_date: Date,
) -> Move? {
  if move_texts.size > 1 {
    fail Refusal("--move was given twice: move one job at a time")
  }

  if move_texts.is_empty() {
    if not allow_texts.is_empty() { fail Refusal("--allow can only be used with --move") }
    return none
  }

  job = moved_job(timed, crontabs, move_texts[0], first_date, last_date)
  Move { job, allowed: positions(timed, selectors.parse_each("--allow", allow_texts, crontabs)) }
}
