import ./helpers { day_in_berlin }

const sunday = "2026-01-04"

// These move the first job.
fn surveyed(date: Str, crontab_text: Str, allowed: List<Size> = []) -> Survey {
  survey(day_in_berlin(date, crontab_text), Move { job: 0, allowed })
}

fn ruled_out(date: Str, crontab_text: Str, allowed: List<Size> = []) -> List<Int> {
  is_clear = surveyed(date, crontab_text, allowed).is_clear
  through(0, is_clear.size - 1).filter(slot => not is_clear[slot])
}

fn through(first: Int, last: Int) -> List<Int> {
  List.filled_by(last - first + 1, index => first + index)
}

test "a run may end just as another starts, or start just as it ends, but not a second over" {
  expect ruled_out(sunday, "# duration: 2m\n0 9 * * * a\n# duration: 3m\n0 1 * * * b")
    == through(59, 62)
  expect ruled_out(sunday, "# duration: 2m1s\n0 9 * * * a\n# duration: 3m1s\n0 1 * * * b")
    == through(58, 63)
}

test "a job with one hour is tried all day, and any other in each minute of its hours" {
  expect surveyed(sunday, "0 {each("9", "9,9", "*/24")} * * * a").is_clear.size == 1440
  expect surveyed(sunday, "0 8,9 * * * a").is_clear.size == 60
  expect ruled_out(sunday, "0 8,9 * * * a\n10 9 * * * b\n20 10 * * * c") == [10]
}

test "a run is judged over its whole length, before and after the range" {
  expect ruled_out(sunday, "# duration: 1h\n0 9 * * 0 a\n0 0 * * 1 monday") == through(1381, 1439)

  // Saturday's run only counts if it's still going on Sunday.
  expect ruled_out(sunday, "# duration: 1h\n0 9 * * * a\n30 23 * * 6 saturday")
    == through(1381, 1410)
}

test "a job can be in its own way, even on a day outside the range" {
  text = "# duration: 25h\n0 9 * * {each("0,1", "6,0")} a"
  expect surveyed(sunday, text).obstacles == [Obstacle { job: 0, count: 1440 }]
  expect ruled_out(sunday, text, [0]) == []
  expect ruled_out(sunday, "# duration: 24h\n0 9 * * * a") == []
}

test "a skipped or repeated time is only ruled out if the hour can move" {
  date = each("2026-03-29", "2026-10-25")
  expect ruled_out(date, "0 9 * * * a") == through(120, 179)
  expect ruled_out(date, "0 2,9 * * * a") == []
}

test "a time isn't clear just because the job would never start" {
  expect ruled_out("2026-01-05", "# duration: 48h\n0 9 * * 0 a") == through(0, 1439)
}

test "allowed jobs aren't in the way, and the rest are counted, most first" {
  text = "0 9 * * * a\n0 1 * * * b\n0 * * * * c\n5 1 * * * d\n0 0 1 6 * never"
  expect surveyed(sunday, text).obstacles.map(obstacle => (obstacle.job, obstacle.count))
    == [(2, 24), (1, 1), (3, 1)]
  expect ruled_out(sunday, text, [1, 2]) == [65]
}
