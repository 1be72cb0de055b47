import time { Date }
import ./clock_options
import ./crontab
import ./duration_options
import ./inquiry { Inquiry }

// One date on Berlin's clock for 2026. Jobs take a minute unless a comment says otherwise.
pub fn day_in_berlin(date_text: Str, crontab_text: Str) -> Inquiry {
  date = Date.parse(date_text) else panic("not a date")
  changes: List<Text> = ["2026-03-29T02:00=+02:00", "2026-10-25T03:00=+01:00"]
  Inquiry {
    jobs: duration_options.timed_jobs([crontab.parse("tab", crontab_text)], [], "1m"),
    clock: clock_options.from_changes("+01:00", changes),
    first_date: date,
    last_date: date,
  }
}
