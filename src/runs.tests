import ./helpers { day_in_berlin }

fn starts(date: Str, crontab_text: Str) -> List<Text> {
  var found = List<Text>()
  asked = day_in_berlin(date, crontab_text)
  var expansion = Expansion(asked)
  while expansion.next_batch() is some(batch) {
    for run in batch {
      found.push("{readings.format(run.reading())} {readings.format_offset(run.offset)}")
    }
  }

  found
}

test "runs come in order, from the range's first minute to its last" {
  expect starts("2026-01-05", "59 23 * * * late\n0 0,12 * * * early")
    == ["Mon 2026-01-05 00:00 +01:00", "Mon 2026-01-05 12:00 +01:00", "Mon 2026-01-05 23:59 +01:00"]
}

test "a run in skipped time doesn't happen" {
  expect starts("2026-03-29", "0 1-3 * * * a")
    == ["Sun 2026-03-29 01:00 +01:00", "Sun 2026-03-29 03:00 +02:00"]
  expect starts("2026-03-29", "* * * * * a").size == 23 * 60
}

test "a run in repeated time happens twice" {
  expect starts("2026-10-25", "0 2,3 * * * a")
    == ["Sun 2026-10-25 02:00 +02:00", "Sun 2026-10-25 02:00 +01:00", "Sun 2026-10-25 03:00 +01:00"]
  expect starts("2026-10-25", "* * * * * a").size == 25 * 60
}

test "a run from before the range counts only if it's still going" {
  expect starts("2026-01-05", "# duration: 49h\n0 23 2 * * a") == []
  expect starts("2026-01-05", "# duration: 49h1s\n0 23 2 * * a") == ["Fri 2026-01-02 23:00 +01:00"]
}

test "one job's starts are those of its runs, even when the clock changes" {
  asked = day_in_berlin(each("2026-01-05", "2026-03-29", "2026-10-25"), "0,59 0-3,23 * * * a")
  var expected = List<Instant>(), expansion = Expansion(asked)
  while expansion.next_batch() is some(batch) { expected.append(batch.map(run => run.start)) }
  expect starts_in(asked.clock, asked.jobs[0].entry.schedule, asked.span()) == expected
}
