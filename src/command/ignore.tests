// Leaving jobs out of JOBS and OVERLAPS, with --ignore.
import server/scenarios { run_command, write_file }
import ../main {
  colliding, invoicing, march_tenth, nightly, nightly_table, poller_and, quiet_day, refused,
  reported, still_going, with_machine,
}

test "an ignored poller leaves the other jobs' pair, and a count of its overlaps" with scenarios {
  expected = """
    Cron runs on Sun 2027-01-03, local time (starting at UTC+00:00)

    JOBS
      line       runs  takes  schedule    command
      ops:4      1     2h     30 1 * * *  backup
      billing:2  1     45m    0 2 1 * 0   send-invoices
      Ignored jobs: 1 (ops:2)

    OVERLAPS
      ops:4 and billing:2 overlap once, for 45m.
        ops:4      30 1 * * *  backup
        billing:2  0 2 1 * 0   send-invoices
        Sun 2027-01-03 02:00 +00:00 for 45m
          ops:4      Sun 2027-01-03 01:30 +00:00 to 03:30  any day matches
          billing:2  Sun 2027-01-03 02:00 +00:00 to 02:45  weekday (Sun) matched, not day of month

      Overlaps with ignored jobs: 33

    CLOCK CHANGES
      None in this range.

    """
  with_machine(() => {
    write_file("ops", poller_and("backup", takes: "2h"))
    write_file("billing", invoicing)
    expect run_command("ops billing --from 2027-01-03 --zone UTC --ignore poll")
      == reported(expected)
  })
}

test "if only ignored jobs overlap, that's not an all-clear, whatever the limit" with scenarios {
  expected = """
    Cron runs on Mon 2027-01-04, local time (starting at UTC+00:00)

    JOBS
      line       runs  takes  schedule    command
      ops:4      1     2h     30 1 * * *  backup
      billing:2  0     45m    0 2 1 * 0   send-invoices
      Ignored jobs: 1 (ops:2)

    OVERLAPS
      Overlaps with ignored jobs: 24

    CLOCK CHANGES
      None in this range.

    """
  with_machine(() => {
    write_file("ops", poller_and("backup", takes: "2h"))
    write_file("billing", invoicing)
    expect run_command("ops billing --from 2027-01-04 --zone UTC --limit 0 --ignore ops:2")
      == reported(expected)
  })
}

test "a job that's picked twice is ignored once, and --all doesn't list its overlaps"
    with scenarios {
  crontab_text = """
    # duration: 90s
    * * * * * poll-mail
    # duration: 30s
    */5 * * * * poll-queue
    # duration: 2h
    30 1 * * * backup
    # duration: 10m
    30 2 * * * logrotate
    # duration: 25h
    0 12 * * * reindex

    """
  expected = """
    Cron runs on Mon 2027-01-04, local time (starting at UTC+00:00)

    JOBS
      line    runs  takes  schedule    command
      ops:6   1     2h     30 1 * * *  backup
      ops:8   1     10m    30 2 * * *  logrotate
      ops:10  1     25h    0 12 * * *  reindex
      Ignored jobs: 2 (ops:2, ops:4)

    OVERLAPS
      ops:6 and ops:10 overlap once, for 2h.
        ops:6   30 1 * * *  backup
        ops:10  0 12 * * *  reindex
        Mon 2027-01-04 01:30 +00:00 for 2h
          ops:10  Sun 2027-01-03 12:00 +00:00 to Mon 2027-01-04 13:00  any day matches
          ops:6   Mon 2027-01-04 01:30 +00:00 to 03:30                 any day matches

      ops:10 runs into its own later start once, for 1h.
        ops:10  0 12 * * *  reindex
        Mon 2027-01-04 12:00 +00:00 for 1h
          ops:10  Sun 2027-01-03 12:00 +00:00 to Mon 2027-01-04 13:00  any day matches
          ops:10  Mon 2027-01-04 12:00 +00:00 to Tue 2027-01-05 13:00  any day matches

      ops:6 and ops:8 overlap once, for 10m.
        ops:6  30 1 * * *  backup
        ops:8  30 2 * * *  logrotate
        Mon 2027-01-04 02:30 +00:00 for 10m
          ops:6  Mon 2027-01-04 01:30 +00:00 to 03:30  any day matches
          ops:8  Mon 2027-01-04 02:30 +00:00 to 02:40  any day matches

      ops:8 and ops:10 overlap once, for 10m.
        ops:8   30 2 * * *  logrotate
        ops:10  0 12 * * *  reindex
        Mon 2027-01-04 02:30 +00:00 for 10m
          ops:10  Sun 2027-01-03 12:00 +00:00 to Mon 2027-01-04 13:00  any day matches
          ops:8   Mon 2027-01-04 02:30 +00:00 to 02:40                 any day matches

      Overlaps with ignored jobs: 3,976

      ops:10 {still_going}

    CLOCK CHANGES
      None in this range.

    """
  with_machine(() => {
    write_file("ops", crontab_text)
    expect run_command("ops --from 2027-01-04 --zone UTC --all --ignore poll --ignore ops:4")
      == reported(expected)
  })
}

test "a range with no overlaps at all still says so when a job is ignored" with scenarios {
  expected = """
    Cron runs on Mon 2027-01-04, local time (starting at UTC+00:00)

    JOBS
      line   runs  takes  schedule    command
      ops:4  1     2h     30 1 * * *  backup
      Ignored jobs: 1 (ops:2)

    OVERLAPS
      None in this range.

    CLOCK CHANGES
      None in this range.

    """
  with_machine(() => {
    write_file("ops", "# duration: 1m\n0 12 * * * ping\n# duration: 2h\n30 1 * * * backup\n")
    expect run_command("ops --from 2027-01-04 --zone UTC --ignore ping") == reported(expected)
  })
}

test "an ignored job's skipped runs are still reported" with scenarios {
  crontab_text = """
    # duration: 30s
    */30 * * * * poll-queue
    # duration: 1h
    30 1 * * * backup
    # duration: 20m
    0 3 * * * send-invoices

    """
  expected = """
    Cron runs on Sun 2027-03-28, local time (starting at UTC+01:00)

    JOBS
      line   runs  takes  schedule    command
      ops:4  1     1h     30 1 * * *  backup
      ops:6  1     20m    0 3 * * *   send-invoices
      Ignored jobs: 1 (ops:2)

    OVERLAPS
      ops:4 and ops:6 overlap once, for 20m.
        ops:4  30 1 * * *  backup
        ops:6  0 3 * * *   send-invoices
        Sun 2027-03-28 03:00 +02:00 for 20m, only because the clock changed
          ops:4  Sun 2027-03-28 01:30 +01:00 to 03:30 +02:00  any day matches
          ops:6  Sun 2027-03-28 03:00 +02:00 to 03:20         any day matches

      Overlaps with ignored jobs: 3

    CLOCK CHANGES
      At Sun 2027-03-28 02:00 the clock jumps forward to 03:00 (+01:00 to +02:00).
        ops:2  */30 * * * *  poll-queue
          skipped  Sun 2027-03-28 02:00  any day matches
          skipped  Sun 2027-03-28 02:30  any day matches

    """
  with_machine(() => {
    write_file("ops", crontab_text)
    expect run_command("ops --from 2027-03-28 --zone Europe/Berlin --ignore poll")
      == reported(expected)
  })
}

test "a job that --ignore picks by accident is named, in the order of the inputs" with scenarios {
  expected = """
    Cron runs on Sun 2026-01-04, local time (starting at UTC+00:00)

    JOBS
      line   runs  takes  schedule   command
      ops:4  1     10m    0 2 * * *  billing
      Ignored jobs: 2 (ops:2, cron.d/pollers:2)
      blank has no jobs.

    OVERLAPS
      Overlaps with ignored jobs: 27

    CLOCK CHANGES
      None in this range.

    """
  options = "--from 2026-01-04 --zone UTC --limit 1 --ignore pollers:2 --ignore poll"
  with_machine(() => {
    write_file("ops", colliding.replace("backup", "apollo-backup"))
    write_file("blank", "")
    write_file("cron.d/pollers", "# duration: 5s\n*/5 * * * * poll-queue\n")
    expect run_command("ops blank cron.d/pollers {options}") == reported(expected)
  })
}

test "an ignored job is named even if CLOCK CHANGES shows it too" with scenarios {
  night = "--from {each("2026-03-29", "2026-10-25")} --zone Europe/Berlin --limit {each(0, 3)}"
  with_machine(() => {
    write_file("ops", nightly)
    write_file("pollers", "0 9 * * * poll-mail\n30 2 * * * poll-queue\n")
    write_file("daytime", "0 10 * * * poll-news\n")
    printed = run_command("ops pollers daytime {night} --default-duration 1m --ignore poll").stdout
    expect printed.contains("  Ignored jobs: 3 (pollers:1, pollers:2, daytime:1)\n\n")
    expect printed.contains("    pollers:2  30 2 * * *  poll-queue\n")
  })
}

test "the lines on crontabs with no jobs come after the ignored jobs" with scenarios {
  notes = "  Ignored jobs: 2 (pollers:1, pollers:2)\n"
  with_machine(() => {
    write_file("ops", nightly)
    write_file("pollers", "0 9 * * * poll-mail\n0 10 * * * poll-queue\n")
    expect run_command("pollers ops - {march_tenth} --default-duration 1m --ignore poll --limit 0")
      == reported(quiet_day("{nightly_table}{notes}  stdin has no jobs.\n"))
  })
}

test "an --ignore that can't be followed is refused, with no report" with scenarios {
  day = "ops --from 2027-01-04 --zone UTC"
  with_machine(() => {
    write_file("ops", poller_and("backup", takes: "2h"))
    expect run_command("{day} --ignore poll --ignore heartbeat")
      == refused(["--ignore heartbeat: no job has that FILE:LINE, or that text in its command"])
    expect run_command("{day} --ignore ''")
      == refused(["--ignore: JOB is empty: expected FILE:LINE or part of a command"])
    expect run_command("{day} --ignore poll --ignore ops:4")
      == refused(["--ignore: every job is picked, so no job would be left"])
    for moved in ["backup", "nope"] {
      expect run_command("{day} --move {moved} --ignore poll")
        == refused(["--ignore can't be combined with --move: use --allow instead"])
    }
  })
}

test "an ignored job still needs a duration" with scenarios {
  with_machine(() => {
    write_file("ops", "*/5 * * * * poll-queue\n# duration: 2h\n30 1 * * * backup\n")
    expect run_command("ops --from 2027-01-04 --zone UTC --ignore poll") == refused([
      "ops:1: no duration: give --duration ops:1=LENGTH or --default-duration, or put \"# duration: LENGTH\" on the line above",
    ])
  })
}

test "the help has --ignore" with scenarios {
  with_machine(() => { expect run_command("--help").stdout.contains("--ignore JOB") })
}
