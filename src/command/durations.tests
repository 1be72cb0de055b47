// Which duration a job gets, and the comments and options that are refused for setting none.
import server/scenarios { run_command, write_file }
import ../main { march_tenth, new_year, plain_day, refused, reported, with_machine }

test "a duration that's parted from its job stops the report, even with a default" with scenarios {
  crontab_text = "# duration: 2h\n# nightly backup\n0 0 * * * backup\n0 1 * * * billing\n"
  with_machine(() => {
    expect run_command("- {plain_day} --default-duration 5m", input: crontab_text)
      == refused(["stdin:1: this duration sets nothing: put it just above its job, or remove it"])
  })
}

test "a duration comment with more around it doesn't leave its job with the default"
    with scenarios {
  backup = each(
    "0 0 * * * backup # duration: 2h # ticket 12",
    "0 0 * * * backup # duration: 120",
    "### duration: 2h ###\n0 0 * * * backup",
    "# duration 2h (usually)\n0 0 * * * backup",
  )
  with_machine(() => {
    expect run_command("- {plain_day} --default-duration 5m", input: "{backup}\n0 1 * * * billing")
      == refused(["stdin:1: write \"# duration: LENGTH\" on a line of its own, above the job"])
  })
}

test "a miswritten duration that starts with no digit stops the report" with scenarios {
  comment = each("# duration .5 hours", "# duration PT30M, usually", "# duration – 2h")
  with_machine(() => {
    write_file("ops", "{comment}\n0 1 * * * backup\n15 1 * * * billing\n")
    expect run_command("ops {new_year} --default-duration 1m")
      == refused(["ops:1: write \"# duration: LENGTH\" on a line of its own, above the job"])
  })
}

test "a job takes its last --duration, or else its comment, or else the default" with scenarios {
  crontab_text = """
    # duration: 2h
    0 1 * * * backup
    0 2 * * * backup --verify
    # duration: 20m
    0 3 * * * billing
    0 4 * * * dump db:5432
    0 5 * * * mail

    """
  expected = """
    Cron runs on Tue 2026-03-10, local time (starting at UTC+00:00)

    JOBS
      line       runs  takes         schedule   command
      etc/ops:2  1     30m           0 1 * * *  backup
      etc/ops:3  1     5m            0 2 * * *  backup --verify
      etc/ops:5  1     20m           0 3 * * *  billing
      etc/ops:6  1     45s           0 4 * * *  dump db:5432
      etc/ops:7  1     1m (default)  0 5 * * *  mail

    OVERLAPS
      None in this range.

    CLOCK CHANGES
      None in this range.

    """
  options = "--duration backup=30m --duration ops:3=5m --duration db:5432=45s --default-duration 1m"
  with_machine(() => {
    write_file("etc/ops", crontab_text)
    expect run_command("etc/ops --from 2026-03-10 --zone UTC {options}") == reported(expected)
  })
}

test "a --duration that later ones override is refused" with scenarios {
  with_machine(() => {
    write_file("ops", "0 1 * * * backup\n0 3 * * * backup --verify\n")
    expect run_command("ops --from 2026-03-10 --zone UTC --duration verify=5m --duration backup=1h")
      == refused([
        "--duration verify=5m: later --duration options override it for every job that it matches",
      ])
  })
}

test "a comment that only mentions a duration leaves its job with the default" with scenarios {
  crontab_text = """
    # DURATION_LIMIT=30
    0 1 * * * backup
    # duration about 2h
    0 2 * * * billing
    0 3 * * * (mail)# duration: 2h

    """
  expected = """
    Cron runs on Tue 2026-03-10, local time (starting at UTC+00:00)

    JOBS
      line   runs  takes         schedule   command
      ops:2  1     1m (default)  0 1 * * *  backup
      ops:4  1     1m (default)  0 2 * * *  billing
      ops:5  1     1m (default)  0 3 * * *  (mail)# duration: 2h

    OVERLAPS
      None in this range.

    CLOCK CHANGES
      None in this range.

    """
  with_machine(() => {
    write_file("ops", crontab_text)
    expect run_command("ops --from 2026-03-10 --zone UTC --default-duration 1m")
      == reported(expected)
  })
}

test "a duration comment after a command is refused, even with no length" with scenarios {
  with_machine(() => {
    write_file("ops", "0 1 * * * backup # duration: long\n")
    expect run_command("ops --from 2026-03-10 --zone UTC --default-duration 1m")
      == refused(["ops:1: write \"# duration: LENGTH\" on a line of its own, above the job"])
  })
}
