// Explains why a job ran on a date.
import time { Date }
import ./readings
import ./schedule { Schedule }

// Unlike "restricted", these count a field such as `*/2`, which starts with a star but leaves days
// out.
fn narrows_days(schedule: Schedule) -> Bool {
  not schedule.days.starts_with_star or schedule.days.values.size < 31
}

fn narrows_weekdays(schedule: Schedule) -> Bool {
  not schedule.weekdays.starts_with_star or schedule.weekdays.values.size < 8
}

// Whether a reader might expect either day field to be enough, when both have to match.
pub fn needs_both_fields(schedule: Schedule) -> Bool {
  narrows_days(schedule) and narrows_weekdays(schedule) and not schedule.restricts_both_day_fields()
}

pub fn explain(schedule: Schedule, date: Date) -> Text {
  found = schedule.match_day(date) else panic("only a day with a run is explained")
  day = "day of month ({date.day})"
  weekday = "weekday ({readings.weekday_name(date)})"
  match (narrows_days(schedule), narrows_weekdays(schedule)) {
    (false, false) => "any day matches"
    (true, false) => "{day} matched"
    (false, true) => "{weekday} matched"
    (true, true) if not found.by_day => "{weekday} matched, not day of month"
    (true, true) if not found.by_weekday => "{day} matched, not weekday"
    (true, true) => "{day} and {weekday} both matched"
  }
}
