// Converts the clock's readings and offsets to and from dates and text.
import time { Date, TimeOfDay }
import ./clock { Offset, Reading, day_seconds }

pub fn midnight(date: Date) -> Reading { date.day_number() * day_seconds }

// The first reading after the date.
pub fn end_of(date: Date) -> Reading { midnight(date) + day_seconds }

pub fn date_of(reading: Reading) -> Date { Date.from_day_number(reading.floor_div(day_seconds)) }

// Reads 2026-03-29T02:00.
pub fn parse(text: Str) -> Reading? {
  (date, rest) = text.cut('T')
  milliseconds = (try TimeOfDay.parse(try rest)).ms_since_midnight()
  if milliseconds % 1000 != 0 { return none }
  midnight(try Date.parse(date)) + milliseconds / 1000
}

// Reads +01:00 or -03:30.
pub fn parse_offset(text: Str) -> Offset? {
  if text.size != 6 or text[0] is not '+' | '-' { return none }
  seconds = (try TimeOfDay.parse(text[1..])).ms_since_midnight() / 1000
  if text[0] == '-' { -seconds } else { seconds }
}

const weekday_names: [Str; 7] = ["Mon", "Tue", "Wed", "Thu", "Fri", "Sat", "Sun"]

pub fn weekday_name(date: Date) -> Str { weekday_names[date.weekday() - 1] }

pub fn format_date(date: Date) -> Text { "{weekday_name(date)} {date}" }

// Shows the seconds only if there are any.
pub fn format_time(reading: Reading) -> Text {
  seconds = reading.floor_mod(day_seconds)
  text = "{(seconds / 3600).zero_pad(2)}:{(seconds / 60 % 60).zero_pad(2)}"
  if seconds % 60 == 0 { text } else { "{text}:{(seconds % 60).zero_pad(2)}" }
}

pub fn format(reading: Reading) -> Text { "{format_date(date_of(reading))} {format_time(reading)}" }

// Leaves out the date if it's that of a reading that was just shown.
pub fn format_beside(reading: Reading, shown: Reading) -> Text {
  if date_of(reading) == date_of(shown) { format_time(reading) } else { format(reading) }
}

pub fn format_offset(offset: Offset) -> Text {
  "{if offset < 0 { "-" } else { "+" }}{format_time(offset.abs())}"
}

test "readings and offsets are printed as they're written" {
  expect parse("2026-03-29T02:00").map(reading => format(reading)) == "Sun 2026-03-29 02:00"
  expect parse("1969-12-31T23:59:30") == -30 and format(-30) == "Wed 1969-12-31 23:59:30"
  expect parse_offset("-03:30") == -12_600 and format_offset(-12_600) == "-03:30"
  expect parse_offset("+00:00") == 0 and format_offset(0) == "+00:00"
}

test "other forms are refused" {
  expect parse(each("2026-03-29", "2026-02-30T02:00", "2026-03-29T02:00:00.500")) is none
  expect parse_offset(each("", "01:00", "001:00", "+1", "+24:00", "+01:60", "+01:00:00")) is none
}
