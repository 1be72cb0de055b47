// Jumps from 1000 to 1100, and goes back from 2100 to 2000.
fn sample() -> Clock {
  var clock = Clock(0)
  expect clock.add_change(1000, 100) and clock.add_change(2000, 0)
  clock
}

test "a change takes effect at its own instant" {
  expect [999, 1000, 1999, 2000].map(instant => sample().offset_at(instant)) == [0, 100, 100, 0]
}

test "readings at the edges of a jump forward" {
  expect sample().find(999) == :once(999)
  expect sample().find(each(1000, 1099)) == :skipped(1000)
  expect sample().find(1100) == :once(1000)
}

test "readings at the edges of a jump back" {
  expect sample().find(1999) == :once(1899)
  expect sample().find(2000) == :twice(1900, 2000)
  expect sample().find(2099) == :twice(1999, 2099)
  expect sample().find(2100) == :once(2100)
}

test "a span has both passes of repeated time, and nothing of skipped time" {
  expect sample().span_of(2000, 2100) == Span { start: 1900, end: 2100 }
  expect sample().span_of(1100, 2000) == Span { start: 1000, end: 1900 }
  expect sample().span_of(1020, 1080) == Span { start: 1000, end: 1000 }
}

test "a change can't be out of order, or disturb the same readings as the last" {
  var clock = sample()
  expect not clock.add_change(each(500, 2000, 2099), 100)
  expect not clock.add_change(2150, -100)
  expect clock.add_change(2100, 100)
}
