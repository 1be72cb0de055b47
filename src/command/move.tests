// Finding a clear time, with --move and --allow.
import server/scenarios { run_command, write_file }
import ../main { invoicing, march_tenth, poller_and, refused, reported, with_machine }

test "the clear times for a job that may overlap a poller, nearest first" with scenarios {
  expected = """
    Cron runs from Sun 2026-03-01 through Sun 2026-03-08, local time (starting at UTC+01:00)

    JOBS
      line       runs   takes  schedule     command
      ops:2      2,304  30s    */5 * * * *  poll-queue
      ops:4      8      1h30m  30 1 * * *   backup --full
      billing:2  2      45m    0 2 1 * 0    send-invoices

    MOVE
      billing:2  0 2 1 * 0  send-invoices
      It may overlap ops:2.
        03:00 to 23:59  0 3 1 * 0   1h later
        00:00 to 00:45  45 0 1 * 0  1h15m earlier

    CLOCK CHANGES
      None in this range.

    """
  with_machine(() => {
    write_file("ops", poller_and("backup --full", takes: "1h30m"))
    write_file("billing", invoicing)
    expect run_command(
      "ops billing --from 2026-03-01 --to 2026-03-08 --zone Europe/Berlin --move invoices --allow poll"
    ) == reported(expected)
  })
}

test "if no time is clear, the jobs in the way are counted" with scenarios {
  expected = """
    Cron runs from Sun 2026-03-01 through Sun 2026-03-08, local time (starting at UTC+01:00)

    JOBS
      line       runs   takes  schedule     command
      ops:2      2,304  30s    */5 * * * *  poll-queue
      ops:4      8      1h30m  30 1 * * *   backup --full
      billing:2  2      45m    0 2 1 * 0    send-invoices

    MOVE
      billing:2  0 2 1 * 0  send-invoices
        No time is clear.
        ops:2 is in the way at 1,440 of 1,440 times.
        ops:4 is in the way at 134 of 1,440 times.

    CLOCK CHANGES
      None in this range.

    """
  with_machine(() => {
    write_file("ops", poller_and("backup --full", takes: "1h30m"))
    write_file("billing", invoicing)
    expect run_command(
      "ops billing --from 2026-03-01 --to 2026-03-08 --zone Europe/Berlin --move billing:2"
    ) == reported(expected)
  })
}

test "over a year, --limit shortens the clear times, and the other sections are as without a move"
    with scenarios {
  expected = """
    Cron runs from Thu 2026-01-01 through Thu 2026-12-31, local time (starting at UTC+01:00)

    JOBS
      line       runs     takes  schedule     command
      ops:2      105,120  30s    */5 * * * *  poll-queue
      ops:4      365      1h30m  30 1 * * *   backup --full
      billing:2  61       45m    0 2 1 * 0    send-invoices

    MOVE
      billing:2  0 2 1 * 0  send-invoices
      It may overlap ops:2.
        00:00 to 00:45  45 0 1 * 0  1h15m earlier
        ... and 1 more (--all lists them)

    CLOCK CHANGES
      At Sun 2026-03-29 02:00 the clock jumps forward to 03:00 (+01:00 to +02:00).
        ops:2  */5 * * * *  poll-queue
          skipped  Sun 2026-03-29 02:00  any day matches
          ... and 11 more (--all lists them)
        billing:2  0 2 1 * 0  send-invoices
          skipped  Sun 2026-03-29 02:00  weekday (Sun) matched, not day of month

      At Sun 2026-10-25 03:00 the clock goes back to 02:00 (+02:00 to +01:00).
        ops:2  */5 * * * *  poll-queue
          repeated, 1st run  Sun 2026-10-25 02:00 +02:00  any day matches
          repeated, 2nd run  Sun 2026-10-25 02:00 +01:00  any day matches
          ... and 11 more (--all lists them)
        billing:2  0 2 1 * 0  send-invoices
          repeated, 1st run  Sun 2026-10-25 02:00 +02:00  weekday (Sun) matched, not day of month
          repeated, 2nd run  Sun 2026-10-25 02:00 +01:00  weekday (Sun) matched, not day of month

    """
  with_machine(() => {
    write_file("ops", poller_and("backup --full", takes: "1h30m"))
    write_file("billing", invoicing)
    expect run_command(
      "ops billing --from 2026-01-01 --to 2026-12-31 --zone Europe/Berlin --limit 1 --move invoices --allow ops:2"
    ) == reported(expected)
  })
}

test "--limit 0 leaves only the count of either list, and --all overrides it" with scenarios {
  arguments = "- {march_tenth} --move sync --limit 0 --default-duration"
  crontab_text = "0 * * * * sync\n*/10 * * * * poll"
  with_machine(() => {
    expect run_command("{arguments} 1m", input: crontab_text).stdout
      .contains("sync\n    ... and 6 more (--all lists them)\n\n")
    expect run_command("{arguments} 2h", input: crontab_text).stdout
      .contains("sync\n    No time is clear.\n    ... and 2 more (--all lists them)\n\n")
    expect run_command("{arguments} 1m --all", input: crontab_text).stdout.count(" later\n") == 6
  })
}

test "a repeated hour isn't clear" with scenarios {
  expected = """
    Cron runs on Sun 2026-10-25, local time (starting at UTC+02:00)

    JOBS
      line   runs  takes  schedule     command
      ops:2  2     10m    30 02 * * *  logrotate

    MOVE
      ops:2  30 02 * * *  logrotate
        03:00 to 23:59  0 3 * * *   30m later
        00:00 to 01:59  59 1 * * *  31m earlier

    CLOCK CHANGES
      At Sun 2026-10-25 03:00 the clock goes back to 02:00 (+02:00 to +01:00).
        ops:2  30 02 * * *  logrotate
          repeated, 1st run  Sun 2026-10-25 02:30 +02:00  any day matches
          repeated, 2nd run  Sun 2026-10-25 02:30 +01:00  any day matches

    """
  with_machine(() => {
    write_file("ops", "# duration: 10m\n30 02 * * * logrotate\n")
    expect run_command("ops --from 2026-10-25 --zone Europe/Berlin --move logrotate")
      == reported(expected)
  })
}

test "runs on the days before and after the range are in the way too" with scenarios {
  expected = """
    Cron runs on Sun 2026-03-08, local time (starting at UTC+00:00)

    JOBS
      line   runs  takes  schedule    command
      ops:2  1     1h     0 12 * * 0  vacuum
      ops:4  0     2h     0 0 * * 1   reindex
      ops:6  0     3h     0 22 * * 6  archive
      ops:8  1     1h     0 12 * * *  export

    MOVE
      ops:2  0 12 * * 0  vacuum
        01:00 to 11:00  0 11 * * 0  1h earlier
        13:00 to 23:00  0 13 * * 0  1h later

    CLOCK CHANGES
      None in this range.

    """
  with_machine(() => {
    write_file(
      "ops",
      """
        # duration: 1h
        0 12 * * 0 vacuum
        # duration: 2h
        0 0 * * 1 reindex
        # duration: 3h
        0 22 * * 6 archive
        # duration: 1h
        0 12 * * * export

        """,
    )
    expect run_command("ops --from 2026-03-08 --zone UTC --move vacuum") == reported(expected)
  })
}

test "a job with several hours only moves its minute, and may be skipped" with scenarios {
  expected = """
    Cron runs on Sun 2026-03-29, local time (starting at UTC+01:00)

    JOBS
      line   runs  takes  schedule      command
      ops:2  23    10m    20 * * * *    sync
      ops:4  46    10m    0,30 * * * *  poll

    MOVE
      ops:2  20 * * * *  sync
        :10 to :20  20 * * * *  as now
        :40 to :50  40 * * * *  20m later

    CLOCK CHANGES
      At Sun 2026-03-29 02:00 the clock jumps forward to 03:00 (+01:00 to +02:00).
        ops:2  20 * * * *  sync
          skipped  Sun 2026-03-29 02:20  any day matches
        ops:4  0,30 * * * *  poll
          skipped  Sun 2026-03-29 02:00  any day matches
          skipped  Sun 2026-03-29 02:30  any day matches

    """
  with_machine(() => {
    write_file("ops", "# duration: 10m\n20 * * * * sync\n# duration: 10m\n0,30 * * * * poll\n")
    expect run_command("ops --from 2026-03-29 --zone Europe/Berlin --move sync")
      == reported(expected)
  })
}

test "a zone's clock is built far enough back for a long job's move" with scenarios {
  with_machine(() => {
    ran = run_command(
      "- --from 2026-04-16 --zone Europe/Berlin --default-duration 240h --move late --allow late",
      input: "0 0 7,16 4 * late\n0 12 28 3 * early",
    )
    expect ran.stdout.contains("    13:00 to 23:59  0 13 7,16 4 *  13h later\n")
  })
}

test "a move that can't be made is refused, with no report" with scenarios {
  with_machine(() => {
    write_file(
      "ops",
      "# duration: 10m\n0 1 * * * backup --quick\n# duration: 2h\n0 3 * * * backup --full\n",
    )
    expect run_command("ops {march_tenth} --move backup") == refused([
      "--move backup: this picks several jobs (ops:2, ops:4): give one job's FILE:LINE",
    ])
    expect run_command("ops {march_tenth} --move quick --move full")
      == refused(["--move was given twice: move one job at a time"])
    expect run_command("ops {march_tenth} --allow quick")
      == refused(["--allow can only be used with --move"])
    expect run_command("ops {march_tenth} --move ''")
      == refused(["--move: JOB is empty: expected FILE:LINE or part of a command"])

    write_file("ops", poller_and("backup --full", takes: "1h30m"))
    write_file("billing", invoicing)
    expect run_command("ops billing {march_tenth} --move invoices")
      == refused(["--move invoices: billing:2 isn't due on any of these dates"])
  })
}
