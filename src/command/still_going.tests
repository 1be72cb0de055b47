// The warnings on jobs that are still going when the range ends.
import server/scenarios { run_command, write_file }
import ../main { reported, still_going, with_machine }

test "Sunday's report warns of a run that goes on into Monday" with scenarios {
  expected = """
    Cron runs on Sun 2026-01-04, local time (starting at UTC+00:00)

    JOBS
      line   runs  takes  schedule     command
      ops:2  1     2h     30 23 * * 0  backup
      ops:4  0     10m    0 0 * * 1    billing

    OVERLAPS
      None in this range.

      ops:2 {still_going}

    CLOCK CHANGES
      None in this range.

    """
  with_machine(() => {
    write_file("ops", "# duration: 2h\n30 23 * * 0 backup\n# duration: 10m\n0 0 * * 1 billing\n")
    expect run_command("ops --from 2026-01-04 --zone UTC") == reported(expected)
  })
}

test "the warnings come last whatever the limit, and not for a job that's ignored or just ending"
    with scenarios {
  crontab_text = """
    # duration: 23h
    1 0 * * 0 scrub
    # duration: 1h
    0 23 * * * export
    # duration: 48h
    0 12 * * 6 archive
    # duration: 90s
    59 23 * * * poll

    """
  expected = """
    Cron runs on Sun 2026-03-29, local time (starting at UTC+01:00)

    JOBS
      line   runs  takes  schedule    command
      ops:2  1     23h    1 0 * * 0   scrub
      ops:4  1     1h     0 23 * * *  export
      ops:6  0     48h    0 12 * * 6  archive
      Ignored jobs: 1 (ops:8)

    OVERLAPS
      ops:2 and ops:6 overlap once, for 23h.
        ops:2  1 0 * * 0   scrub
        ops:6  0 12 * * 6  archive
        ... and 1 more (--all lists them). The last of all is at Sun 2026-03-29 00:01 +01:00.

      ops:2 and ops:4 overlap once, for 1h.
        ops:2  1 0 * * 0   scrub
        ops:4  0 23 * * *  export
        ... and 1 more (--all lists them). The last of all is at Sun 2026-03-29 23:00 +02:00.

      ops:4 and ops:6 overlap once, for 1h.
        ops:4  0 23 * * *  export
        ops:6  0 12 * * 6  archive
        ... and 1 more (--all lists them). The last of all is at Sun 2026-03-29 23:00 +02:00.

      Overlaps with ignored jobs: 4

      ops:2 {still_going}
      ops:6 {still_going}

    CLOCK CHANGES
      At Sun 2026-03-29 02:00 the clock jumps forward to 03:00 (+01:00 to +02:00).
        No run in this range is due in that time.

    """
  with_machine(() => {
    write_file("ops", crontab_text)
    expect run_command("ops --from 2026-03-29 --zone Europe/Berlin --limit 0 --ignore poll")
      == reported(expected)
  })
}

test "a run that crosses a date that the clock jumped over gets its warning" with scenarios {
  expected = """
    Cron runs on Fri 2011-12-30, local time (starting at UTC+14:00)

    JOBS
      line   runs  takes  schedule     command
      ops:2  0     1h     30 23 * * *  backup

    OVERLAPS
      None in this range.

      ops:2 is still going when the range ends. A later --to would show any overlaps after that.

    CLOCK CHANGES
      At Fri 2011-12-30 00:00 the clock jumps forward to Sat 2011-12-31 00:00 (-10:00 to +14:00).
        ops:2  30 23 * * *  backup
          skipped  Fri 2011-12-30 23:30  any day matches

    """
  with_machine(() => {
    write_file("ops", "# duration: 1h\n30 23 * * * backup\n")
    expect run_command("ops --from 2011-12-30 --zone Pacific/Apia") == reported(expected)
  })
}
