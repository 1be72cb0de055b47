// Reads which job is to be moved, and which jobs it may overlap.
import time { Date }
import ./crontab { Crontab }
import ./jobs
import ./moves { Move }
import ./readings
import ./refusal { Refusal }
import ./runs

fn moved_job(crontabs: [Crontab], text: Str, first_date: Date, last_date: Date) -> Size {
  entries = crontabs.flat_map(tab => tab.entries)
  picked = jobs.pick("--move", text, crontabs)
  if picked.size > 1 {
    places = picked.map(index => entries[index].place()).join(", ")
    fail Refusal("--move {text}: this picks several jobs ({places}): give one job's FILE:LINE")
  }

  entry = entries[picked[0]]
  if entry.schedule.minutes.values.size > 1 {
    fail Refusal("--move {text}: {entry.place()} names several minutes, so it can't be moved")
  }

  until = readings.end_of(last_date)
  if runs.due_readings(entry.schedule, readings.midnight(first_date), until).is_empty() {
    fail Refusal("--move {text}: {entry.place()} isn't due on any of these dates")
  }

  picked[0]
}

// It's none if no move was asked for.
pub fn choose(
  crontabs: [Crontab],
  move_texts: [Text],
  allow_texts: [Text],
  first_date: Date,
  last_date: Date,
) -> Move? {
  if move_texts.size > 1 {
    fail Refusal("--move was given twice: move one job at a time")
  }

  if move_texts.is_empty() {
    if not allow_texts.is_empty() { fail Refusal("--allow can only be used with --move") }
    return none
  }

  job = moved_job(crontabs, move_texts[0], first_date, last_date)
  var allowed = allow_texts.flat_map(text => jobs.pick("--allow", text, crontabs)).sorted()
  allowed.dedup()
  Move { job, allowed }
}
