import tzdata
import ./clock_options
import ./crontab
import ./duration_options
import ./findings
import ./moves { Move }
import ./report

// The report on one date, with only those of the zone's changes that are in `needed`.
fn report_on(date: Date, timed: List<Job>, zone_name: Text, needed: Span) -> Text {
  clock = clock_options.choose(zone_name, none, [], needed)
  asked = Inquiry { jobs: timed, clock, first_date: date, last_date: date }
  report.write(asked, [], findings.gather(asked, 100), 100)
}

test "near a zone's changes, the report is the same as with years more of its history" {
  (zone_name, year) = each(
    ("America/Santiago", 2024),     // It changes at midnight, which is the next day in UTC.
    ("Asia/Beirut", 2024),          // It changes at midnight, which is the day before in UTC.
    ("Australia/Lord_Howe", 2024),  // It moves by half an hour.
    ("America/St_Johns", 2006),     // It goes back from 00:01 into the day before.
    ("Pacific/Apia", 2011),         // It skips a day.
    ("Pacific/Kwajalein", 1969),    // It repeats 23 hours.
    ("America/Sitka", 1867),        // It repeats a day, and its offsets have seconds.
  )
  crontab_text = "0 0 * * * long\n# duration: 1h\n30 0,2,23 * * * short"
  timed = duration_options.timed_jobs(
    [crontab.parse("tab", crontab_text)],
    ["long={each("1h", "100h")}"],
    none,
  )
  new_year = readings.midnight(Date { year, month: 1, day: 1 })
  history = Span { start: new_year - 1000 * day_seconds, end: new_year + 1000 * day_seconds }
  rules = tzdata.load(zone_name) else panic("no such zone")

  var now = Moment.from_seconds(new_year), change_count = 0
  while rules.next_change(now) is some(at) and time.date(at).year == year {
    now = at
    change_count += 1
    for days in -5..=5 {
      date = readings.date_of(at.seconds() + days * day_seconds)
      needed = reach(timed, date, date) else panic("the date is far from the calendar's ends")
      expect report_on(date, timed, zone_name, needed) == report_on(date, timed, zone_name, history)
    }
  }

  expect change_count > 0
}

test "a move allows for a change during an early run that only the moved job's early run meets" {
  // The second job begins before Berlin's clock jumps forward, so it ends at 13:00 on April 7th.
  crontab_text = "0 0 7,16 4 * moved\n0 12 28 3 * early"
  timed = duration_options.timed_jobs([crontab.parse("tab", crontab_text)], [], "240h")
  date = Date { year: 2026, month: 4, day: 16 }
  needed = reach(timed, date, date, timed[0].duration) else panic("it's far from the year 0")
  clock = clock_options.choose("Europe/Berlin", none, [], needed)
  asked = Inquiry { jobs: timed, clock, first_date: date, last_date: date }
  expect moves.survey(asked, Move { job: 0, allowed: [0] }).is_clear.find(true) == 13 * 60
}
