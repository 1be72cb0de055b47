fn schedule_with(day_fields: Str) -> Schedule {
  line = "0 0 {day_fields}"
  schedule.parse(line.words().list())
}

fn on_sunday_the_first(day_fields: Str) -> Text {
  explain(schedule_with(day_fields), Date { year: 2026, month: 3, day: 1 })
}

test "the reason names the fields that matched" {
  expect on_sunday_the_first("* * *") == "any day matches"
  expect on_sunday_the_first(each("1 * *", "*/2 * *")) == "day of month (1) matched"
  expect on_sunday_the_first(each("* * 7", "* * */2")) == "weekday (Sun) matched"
  expect on_sunday_the_first("1 * 3") == "day of month (1) matched, not weekday"
  expect on_sunday_the_first("15 * 0") == "weekday (Sun) matched, not day of month"
  expect on_sunday_the_first("1 * 0") == "day of month (1) and weekday (Sun) both matched"
}

test "a star with a step is pointed out only beside another narrow day field" {
  expect needs_both_fields(schedule_with(each("*/2 * 1", "1 * */2", "*/2 * */2")))
  expect not needs_both_fields(schedule_with(each("*/2 * *", "1 * 1", "* * 1", "* * *")))
}
