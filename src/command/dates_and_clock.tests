// The range of dates, and the clock that --zone or --change gives.
import server/scenarios { run_command, write_file }
import ../main { berlin, full_backup, plain_day, refused, reported, sunday_billing, with_machine }

test "the dates have to be in order, and the clock has to be given" with scenarios {
  with_machine(() => {
    write_file("ops", full_backup)
    expect run_command("ops {plain_day} --to 2026-02-28") == refused(["--to is before --from"])
    expect run_command("ops --from 2026-03-01")
      == refused(["the clock is needed: give --zone, or --offset and any --change"])
    expect run_command("ops {plain_day} --zone UTC")
      == refused(["--zone can't be combined with --offset or --change"])
    expect run_command("ops --from 2026-03-01 --zone Berlin")
      == refused(["--zone Berlin: no such time zone: expected a name such as Europe/Berlin"])
  })
}

test "runs can't reach past the calendar" with scenarios {
  arguments =
    each("--from 0000-01-01", "--from 9999-12-31", "--from 2026-01-01 --duration ops:2=3000y")
  with_machine(() => {
    write_file("ops", full_backup)
    expect run_command("ops --offset +00:00 {arguments}")
      == refused(["the dates, with the longest duration, reach the ends of the years 0 to 9999"])
  })
}

test "a date that the clock jumped over has only skipped runs" with scenarios {
  with_machine(() => {
    write_file("ops", full_backup)
    ran = run_command("ops --from 2011-12-30 --zone Pacific/Apia --duration backup=50h")
    expect ran.stdout.contains("ops:2  0     50h")
    expect ran.stdout.contains("OVERLAPS\n  None in this range.")
    expect ran.stdout.contains("jumps forward to Sat 2011-12-31 00:00 (-10:00 to +14:00)")
    expect ran.stdout.contains("skipped  Fri 2011-12-30 01:30")
  })
}

test "a zone's change counts even if it's on the next date in UTC" with scenarios {
  with_machine(() => {
    ran = run_command(
      "- --from 2024-04-06 --zone America/Santiago --duration backup=1m",
      input: "30 23 * * * backup",
    )
    expect ran.stdout.contains("stdin:1  2     1m")
    expect ran.stdout.contains(
      "At Sun 2024-04-07 00:00 the clock goes back to Sat 2024-04-06 23:00"
    )
    expect ran.stdout.contains("repeated, 1st run  Sat 2024-04-06 23:30 -03:00")
    expect ran.stdout.contains("repeated, 2nd run  Sat 2024-04-06 23:30 -04:00")
  })
}

test "a zone gives the same report for a whole year as its changes written out" with scenarios {
  arguments = "ops billing --from 2026-01-01 --to 2026-12-31 --default-duration 20m"
  with_machine(() => {
    write_file("ops", full_backup)
    write_file("billing", sunday_billing)
    named = run_command("{arguments} --zone Europe/Berlin")
    expect named == run_command("{arguments} {berlin}")
    expect named.stdout.count(" the clock jumps forward ") == 1
    expect named.stdout.count(" the clock goes back ") == 1
  })
}

test "the earliest run that's still going is known to be a repeat" with scenarios {
  with_machine(() => {
    ran = run_command(
      "- --from 1994-01-01 --zone Pacific/Kwajalein --duration a=212570h",
      input: "0 23 30 9 * a",
    )
    expect ran.stdout.lines().first_where(line => line.contains("1969-09-30 23:00 -12:00"))
        is some(row)
      and row.ends_with("; repeated, 2nd run")
  })
}

test "changes may be given in any order, and a repeated run can meet itself" with scenarios {
  expected = """
    Cron runs on Sun 2026-11-01, local time (starting at UTC-04:00)

    JOBS
      line   runs  takes  schedule    command
      ops:2  2     1h10m  30 1 * * 7  backup

    OVERLAPS
      ops:2 runs into its own later start once, for 10m.
        ops:2  30 1 * * 7  backup
        Sun 2026-11-01 01:30 -05:00 for 10m, only because the clock changed
          ops:2  Sun 2026-11-01 01:30 -04:00 to 01:40 -05:00  weekday (Sun) matched; repeated, 1st run
          ops:2  Sun 2026-11-01 01:30 -05:00 to 02:40         weekday (Sun) matched; repeated, 2nd run

    CLOCK CHANGES
      At Sun 2026-11-01 02:00 the clock goes back to 01:00 (-04:00 to -05:00).
        ops:2  30 1 * * 7  backup
          repeated, 1st run  Sun 2026-11-01 01:30 -04:00  weekday (Sun) matched
          repeated, 2nd run  Sun 2026-11-01 01:30 -05:00  weekday (Sun) matched

    """
  options = "--change 2026-11-01T02:00=-05:00 --change 2026-03-08T02:00=-04:00"
  with_machine(() => {
    write_file("ops", "# duration: 70m\n30 1 * * 7 backup\n")
    expect run_command("ops --from 2026-11-01 --offset -05:00 {options}") == reported(expected)
  })
}
