import ./findings
import ./helpers { day_in_berlin }

fn section(title: Str, date: Str, crontab_text: Str, limit: Size = 3) -> Text {
  asked = day_in_berlin(date, crontab_text)
  text = write(asked, findings.gather(asked), limit)
  from_title = text[text.find_bytes(title) else panic("no such section")..]

  // The next title is the first line that isn't indented.
  lines = from_title.lines()
  body = lines[1..]
  end = body.find_where(line => not line.is_empty() and not line.starts_with(" ")) else body.size
  "{title}\n{body[..end].join("\n").trim_end()}"
}

test "runs in time that's jumped over are reported as skipped" {
  expect section("CLOCK CHANGES", "2026-03-29", "0 1-3 1 * 0 sync\n*/10 * * * * poll", 2) == """
    CLOCK CHANGES
      At Sun 2026-03-29 02:00 the clock jumps forward to 03:00 (+01:00 to +02:00).
        tab:1  0 1-3 1 * 0  sync
          skipped  Sun 2026-03-29 02:00  weekday (Sun) matched, not day of month
        tab:2  */10 * * * *  poll
          skipped  Sun 2026-03-29 02:00  any day matches
          skipped  Sun 2026-03-29 02:10  any day matches
          ... and 4 more (--all lists them)
    """
}

test "a run in time that occurs twice is shown twice" {
  expect section("CLOCK CHANGES", "2026-10-25", "59 1-3 * * * sync\n30 2 * * 1 monday") == """
    CLOCK CHANGES
      At Sun 2026-10-25 03:00 the clock goes back to 02:00 (+02:00 to +01:00).
        tab:1  59 1-3 * * *  sync
          repeated, 1st run  Sun 2026-10-25 02:59 +02:00  any day matches
          repeated, 2nd run  Sun 2026-10-25 02:59 +01:00  any day matches
    """
}

test "a change on another date is left out" {
  expect section("CLOCK CHANGES", each("2026-03-28", "2026-03-30"), "30 2 * * * a")
    == "CLOCK CHANGES\n  None in this range."
}

test "a line whose day fields must both match is pointed out" {
  expect section("ASSUMPTIONS", "2026-03-01", "0 0 */2 * 1 odd\n0 0 1 * 1 either")
    .ends_with("so both must match in:\n    tab:1  0 0 */2 * 1  odd")
}
