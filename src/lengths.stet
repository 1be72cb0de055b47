// Lengths of real time, as people write them.
import time

// A number of seconds.
pub type Length = Int where it > 0

pub const advice: Str = "expected whole seconds above 0, as in 90s, 45m or 1h30m"

pub fn parse(text: Str) -> Length? {
  duration = try time.parse_duration(text)
  if duration.micros() % 1_000_000 != 0 { return none }
  Length.of(duration.seconds())
}

// The largest unit is the hour, since a day on the clock isn't always 24 hours long.
pub fn format(seconds: Length) -> Text {
  var text = ""
  if seconds >= 3600 { text.add("{seconds / 3600}h") }
  if seconds / 60 % 60 > 0 { text.add("{seconds / 60 % 60}m") }
  if seconds % 60 > 0 { text.add("{seconds % 60}s") }
  text
}

expect parse("1h30m") == 5400 and parse("2d") == 172_800
expect format(5400) == "1h30m" and format(90_001) == "25h1s"

test "a length needs a unit, and whole seconds above 0" {
  expect parse(each("", "45", "0s", "-5m", "1500ms", "soon")) is none
}

test "a length reads back as it's printed" (seconds: u32) {
  expect parse(format(Int(seconds) + 1)) == Int(seconds) + 1
}
