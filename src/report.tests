import ./crontab
import ./findings
import ./helpers { day_in_berlin }

// A job is ignored if its command starts with "ignored".
fn section(title: Str, date: Str, crontab_text: Str, limit: Size = 3) -> Text {
  var asked = day_in_berlin(date, crontab_text)
  for edit job in asked.jobs { job.is_ignored = job.entry.command.starts_with("ignored") }
  text = write(asked, [], findings.gather(asked, limit), limit)
  from_title = text[text.find_bytes(title) else panic("no such section")..]

  // The next title is the first line that isn't indented.
  lines = from_title.lines()
  body = lines[1..]
  end = body.find_where(line => not line.is_empty() and not line.starts_with(" ")) else body.size
  "{title}\n{body[..end].join("\n").trim_end()}"
}

test "runs in time that's jumped over are reported as skipped" {
  expect section("CLOCK CHANGES", "2026-03-29", "0 1-3 1 * 0 sync\n*/10 * * * * poll", 2) == """
    CLOCK CHANGES
      At Sun 2026-03-29 02:00 the clock jumps forward to 03:00 (+01:00 to +02:00).
        tab:1  0 1-3 1 * 0  sync
          skipped  Sun 2026-03-29 02:00  weekday (Sun) matched, not day of month
        tab:2  */10 * * * *  poll
          skipped  Sun 2026-03-29 02:00  any day matches
          skipped  Sun 2026-03-29 02:10  any day matches
          ... and 4 more (--all lists them)
    """
}

test "a run in time that occurs twice is shown twice" {
  expect section("CLOCK CHANGES", "2026-10-25", "59 1-3 * * * sync\n30 2 * * 1 monday") == """
    CLOCK CHANGES
      At Sun 2026-10-25 03:00 the clock goes back to 02:00 (+02:00 to +01:00).
        tab:1  59 1-3 * * *  sync
          repeated, 1st run  Sun 2026-10-25 02:59 +02:00  any day matches
          repeated, 2nd run  Sun 2026-10-25 02:59 +01:00  any day matches
    """
}

test "a change on another date is left out" {
  expect section("CLOCK CHANGES", each("2026-03-28", "2026-03-30"), "30 2 * * * a")
    == "CLOCK CHANGES\n  None in this range."
}

test "a line whose day fields must both match is pointed out" {
  expect section("ASSUMPTIONS", "2026-03-01", "0 0 */2 * 1 odd\n0 0 1 * 1 either")
    .ends_with("so both must match in:\n    tab:1  0 0 */2 * 1  odd")
}

test "a run from the day before can overlap one in the range" {
  text = "# duration: 2h\n0 23 * * 6 backup\n30 0,23 * * * billing"
  expect section("OVERLAPS", "2026-01-04", text) == """
    OVERLAPS
      tab:2 and tab:3 overlap once, for 1m.
        tab:2  0 23 * * 6     backup
        tab:3  30 0,23 * * *  billing
        Sun 2026-01-04 00:30 +01:00 for 1m
          tab:2  Sat 2026-01-03 23:00 +01:00 to Sun 2026-01-04 01:00  weekday (Sat) matched
          tab:3  Sun 2026-01-04 00:30 +01:00 to 00:31                 any day matches
    """
}

test "a repeated run can meet itself" {
  expect section("OVERLAPS", "2026-10-25", "# duration: 70m\n30 2 * * * backup") == """
    OVERLAPS
      tab:2 runs into its own later start once, for 10m.
        tab:2  30 2 * * *  backup
        Sun 2026-10-25 02:30 +01:00 for 10m, only because the clock changed
          tab:2  Sun 2026-10-25 02:30 +02:00 to 02:40 +01:00  any day matches; repeated, 1st run
          tab:2  Sun 2026-10-25 02:30 +01:00 to 03:40         any day matches; repeated, 2nd run
    """
}

test "runs that only seem to overlap on the clock aren't reported" {
  expect section("OVERLAPS", "2026-10-25", "# duration: 2h\n30 1 * * * a\n0 3 * * * b")
    == "OVERLAPS\n  None in this range."
  expect section("OVERLAPS", "2026-03-29", "# duration: 2h\n30 2 * * * skipped\n0 4 * * * b")
    == "OVERLAPS\n  None in this range."
}

test "a recurring collision is summarized, and doesn't hide one that the clock caused" {
  expect section("OVERLAPS", "2026-03-29", "# duration: 65m\n0 * * * * sync", 1) == """
    OVERLAPS
      tab:2 runs into its own later start 23 times, for up to 5m (1 only because the clock changed).
        tab:2  0 * * * *  sync
        Sun 2026-03-29 00:00 +01:00 for 5m
          tab:2  Sat 2026-03-28 23:00 +01:00 to Sun 2026-03-29 00:05  any day matches
          tab:2  Sun 2026-03-29 00:00 +01:00 to 01:05                 any day matches
        Sun 2026-03-29 03:00 +02:00 for 5m, only because the clock changed
          tab:2  Sun 2026-03-29 01:00 +01:00 to 03:05 +02:00  any day matches
          tab:2  Sun 2026-03-29 03:00 +02:00 to 04:05         any day matches
        ... and 21 more (--all lists them). The last of all is at Sun 2026-03-29 23:00 +02:00.

      tab:2 is still going when the range ends. A later --to would show any overlaps after that.
    """
}

test "an ignored job has no row, and doesn't widen the columns" {
  text = "0,10,20,30 * * * * ignored\n# duration: 1h\n0 2 * * * backup\n* * * * * ignored too"
  expect section("JOBS", "2026-03-10", text) == """
    JOBS
      line   runs  takes  schedule   command
      tab:3  1     1h     0 2 * * *  backup
      Ignored jobs: 2 (tab:1, tab:4)
    """
}

test "overlaps with ignored jobs are counted last, and are never an all-clear" {
  poller = "# duration: 90s\n* * * * * ignored\n"
  expect section("OVERLAPS", "2026-03-10", "{poller}0 0 1 1 * yearly")
    == "OVERLAPS\n  Overlaps with ignored jobs: 1,440"
  expect section("OVERLAPS", "2026-03-10", "{poller}0 2 * * * a\n0 2 * * * b")
    .ends_with("any day matches\n\n  Overlaps with ignored jobs: 1,444")
}

test "an ignored job that overlaps nothing adds nothing to OVERLAPS" {
  others = each("0 2 * * * a", "0 2 * * * a\n0 2 * * * b")
  expect section("OVERLAPS", "2026-03-10", "{others}\n0 9 * * * ignored")
    == section("OVERLAPS", "2026-03-10", others)
}

test "a crontab whose jobs are all ignored still shows up, even if another has its name" {
  crontabs = [
    crontab.parse("stdin", "* * * * * poll\n0 2 * * * backup"),
    crontab.parse("blank", ""),
    crontab.parse("stdin", "* * * * * poll\n\n*/5 * * * * poll"),
    crontab.parse("billing", "0 3 * * * invoices"),
    crontab.parse("last", ""),
  ]
  timed = crontabs.flat_map(tab => tab.entries).map(entry => {
    Job { entry, duration: 60, is_ignored: entry.command == "poll" }
  })

  expect jobs_section(timed, crontabs, timed.map(_ => 0)).ends_with(
    "  Ignored jobs: 3 (stdin:1, stdin:1, stdin:3)\n  blank has no jobs.\n  last has no jobs.\n"
  )
}
