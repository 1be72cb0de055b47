// The inputs: those that are refused, those with no jobs, and those that set TZ.
import server/scenarios { run_command, write_file }
import ../main {
  Limit, full_backup, march_tenth, nightly, nightly_table, plain_day, quiet_day, refused, reported,
  sunday_billing, with_machine,
}

test "a system crontab in Debian's style" with scenarios {
  system_crontab = """
    # /etc/crontab: system-wide crontab
    SHELL=/bin/sh
    PATH=/usr/local/sbin:/usr/local/bin:/sbin:/bin:/usr/sbin:/usr/bin

    # |  |  |  |  .---- day of week (0 - 6) (Sunday=0 or 7) OR sun,mon,tue,wed,thu,fri,sat
    # *  *  *  *  * user-name command to be executed
    17 *\t* * *\troot\tcd / && run-parts --report /etc/cron.hourly
    # duration: 30m
    25 6\t* * *\troot\ttest -x /usr/sbin/anacron || ( cd / && run-parts --report /etc/cron.daily )
    47 6\t* * 7\troot\ttest -x /usr/sbin/anacron || ( cd / && run-parts --report /etc/cron.weekly )
    52 6\t1 * *\troot\ttest -x /usr/sbin/anacron || ( cd / && run-parts --report /etc/cron.monthly )
    09,39 0-5/2 * * * root sessionclean >/dev/null 2>&1  # see #12
    """
  durations = "--duration weekly=10m --duration crontab:11=1h --default-duration 1m"
  with_machine(() => {
    write_file("etc/crontab", system_crontab)
    ran = run_command("etc/crontab {plain_day} {durations}")
    expect ran.stdout.lines().filter(line => line.contains(" overlap ")) == [
      "  etc/crontab:9 and etc/crontab:10 overlap once, for 8m.",
      "  etc/crontab:10 and etc/crontab:11 overlap once, for 5m.",
      "  etc/crontab:9 and etc/crontab:11 overlap once, for 3m.",
      "  etc/crontab:7 and etc/crontab:11 overlap once, for 1m.",
    ]
  })
}

test "problems in all the files are reported together, with no report" with scenarios {
  with_machine(() => {
    write_file("ops", full_backup)
    write_file("bad", "0 2 * *\n")
    expect run_command("missing ops bad ./ops {plain_day}") == refused([
      "missing: no such file or folder",
      "bad:1: expected five time fields and a command",
      "./ops was given twice",
    ])
  })
}

test "a line that starts with seconds isn't taken for a monthly job" with scenarios {
  crontab_text = "0 0 2 * * * backup\n0 2 * * * billing\n"
  with_machine(() => {
    expect run_command("- {plain_day} --default-duration 5m", input: crontab_text)
      == refused(["stdin:1: a sixth time field isn't supported: leave out seconds and years"])
  })
}

test "a crontab with no jobs says so, and a command line with no crontab is refused"
    with scenarios {
  with_machine(() => {
    ran = run_command("- {plain_day}", input: "# 0 2 * * * off\n")
    expect ran.exit_code == 0 and ran.stdout.contains("JOBS\n  None.\n")
    ran_without = run_command(plain_day)
    expect ran_without.exit_code == 2 and ran_without.stdout == ""
    expect run_command("- - {plain_day}") == refused(["stdin was given twice"])
  })
}

test "a failed crontab -l isn't taken for an all-clear" with scenarios {
  with_machine(() => {
    write_file("ops", nightly)
    expect run_command("ops - {march_tenth}", input: "")
      == reported(quiet_day("{nightly_table}  stdin has no jobs.\n"))
  })
}

test "files with no jobs are named in the order given, whatever the limit" with scenarios {
  with_machine(() => {
    write_file("ops", nightly)
    write_file("cron.d/retired", "MAILTO=root\n# 30 2 * * * old-billing\n")
    write_file("cron.d/blank", "")
    expect run_command("cron.d/retired ops cron.d/blank {march_tenth} --limit 0") == reported(
      quiet_day("{nightly_table}  cron.d/retired has no jobs.\n  cron.d/blank has no jobs.\n")
    )
  })
}

test "if no input has a job, each is still named" with scenarios {
  with_machine(() => {
    write_file("blank", "\n")
    expect run_command("blank - {march_tenth}", input: "# nothing yet\n")
      == reported(quiet_day("  None.\n  blank has no jobs.\n  stdin has no jobs.\n"))
  })
}

const sets_tz = "sets TZ, which is taken to change what the commands see, and not when they start."

test "TZ doesn't move a job, and the report says so" with scenarios {
  jobs_table = """
      line       runs  takes  schedule    command
      ops:2      1     1h     0 2 * * *   backup
      billing:3  1     30m    0 21 * * *  bill

    """
  with_machine(() => {
    write_file("ops", nightly)
    write_file("billing", "TZ=America/New_York\n# duration: 30m\n0 21 * * * bill\n")
    expect run_command("ops billing {march_tenth}")
      == reported(quiet_day(jobs_table), "  billing:1 {sets_tz}\n")
  })
}

test "each line that sets TZ is given last, whatever the limit" with scenarios {
  expected = """
    Cron runs on Tue 2026-03-10, local time (starting at UTC+00:00)

    JOBS
      line   runs  takes  schedule      command
      ops:3  1     1h     0 2 * * *     backup
      ops:5  1     10m    30 2 */3 * 2  bill
      env has no jobs.

    OVERLAPS
      ops:3 and ops:5 overlap once, for 10m.
        ops:3  0 2 * * *     backup
        ops:5  30 2 */3 * 2  bill
        Tue 2026-03-10 02:30 +00:00 for 10m
          ops:3  Tue 2026-03-10 02:00 +00:00 to 03:00  any day matches
          ops:5  Tue 2026-03-10 02:30 +00:00 to 02:40  day of month (10) and weekday (Tue) both matched

    CLOCK CHANGES
      None in this range.

    """
  notes = """
      As in crontab(5), a day field that starts with * isn't restricted, so both must match in:
        ops:5  30 2 */3 * 2  bill
      env:1 {sets_tz}
      ops:1 {sets_tz}
      ops:6 {sets_tz}

    """
  with_machine(() => {
    write_file("env", "  TZ = \"Asia/Tokyo\"\n")
    write_file("ops", "TZ=UTC\n{nightly}# duration: 10m\n30 2 */3 * 2 bill\nTZ=\n")
    expect run_command("env ops {march_tenth} --limit 1") == reported(expected, notes)
  })
}

test "the notes on TZ and on a crontab with no jobs are given with --move too" with scenarios {
  expected = """
    Cron runs on Tue 2026-03-10, local time (starting at UTC+00:00)

    JOBS
      line   runs  takes  schedule    command
      ops:3  1     25h    0 12 * * *  reindex
      stdin has no jobs.

    MOVE
      ops:3  0 12 * * *  reindex
      It may overlap ops:3.
        00:00 to 23:59  0 12 * * *  as now

    CLOCK CHANGES
      None in this range.

    """
  with_machine(() => {
    write_file("ops", "TZ=UTC\n# duration: 25h\n0 12 * * * reindex\n")
    expect run_command("ops - --from 2026-03-10 --zone UTC --move reindex --allow reindex")
      == reported(expected, "  ops:1 {sets_tz}\n")
  })
}

test "what only looks like TZ gets no note, and nor does a job that isn't due" with scenarios {
  jobs_table = """
      line      runs  takes         schedule   command
      ops:2     1     1h            0 2 * * *  backup
      yearly:4  0     5m (default)  0 0 1 1 *  TZ=UTC date

    """
  with_machine(() => {
    write_file("ops", nightly)
    write_file("yearly", "# TZ=UTC\nMYTZ=UTC\ntz=UTC\n0 0 1 1 * TZ=UTC date\n")
    expect run_command("ops yearly {march_tenth} --default-duration 5m")
      == reported(quiet_day(jobs_table))
  })
}

test "CRON_TZ is refused, even beside TZ" with scenarios {
  with_machine(() => {
    write_file("ops", nightly)
    write_file("billing", "TZ=UTC\nCRON_TZ=America/New_York\n")
    expect run_command("ops billing {march_tenth}")
      == refused(["billing:2: CRON_TZ changes when jobs start, and isn't supported"])
  })
}

// `shown` is the name that the report gives it.
table InputFile | argument: Str           | shown: Str {
  piped         | "-"                     | "stdin"
  plain         | "tab"                   | "tab"
  in_folder     | "cron.d/tab"            | "cron.d/tab"
  spaced        | "./old  tab"            | "./old  tab"
  hostile       | "a\u{1b}[2J\n\u{202e}b" | "a\u{fffd}[2J\u{fffd}\u{fffd}b"
}

table InputLine  | text: Str               | is_job: Bool | is_tz: Bool {
  hourly         | "0 * * * * sync"        | true         | false
  never_due      | "0 0 31 2 * never"      | true         | false
  commented_out  | "# 0 2 * * * off"       | false        | false
  blank          | " "                     | false        | false
  variable       | "MAILTO=root"           | false        | false
  tz             | "TZ=Asia/Tokyo"         | false        | true
  tz_spaced      | "\tTZ = \"UTC\" \r"     | false        | true
  tz_empty       | "TZ="                   | false        | true
  tz_in_command  | "0 2 * * * TZ=UTC date" | true         | false
  tz_in_comment  | "#TZ=UTC"               | false        | false
  tz_in_value    | "OPTIONS=TZ=UTC"        | false        | false
  ends_in_tz     | "MYTZ=UTC"              | false        | false
  starts_with_tz | "TZDIR=/usr/share"      | false        | false
  lower_tz       | "tz=UTC"                | false        | false
}

type Inputs = Map<InputFile, List<InputLine>> where it.size > 0

// The report on those inputs, as its lines.
fn report_on(inputs: Inputs, limit: Limit, more_arguments: Str = "") -> List<Text> {
  var piped = ""
  for file, contents in inputs {
    text = contents.map(line => line.text).join("\n")
    if file is :piped { piped = text } else { write_file(file.argument, text) }
  }

  names = inputs.keys().map(file => "'{file.argument}'").join(" ")
  options = "{march_tenth} --default-duration 1m --limit {limit}"
  ran = run_command("{names} {more_arguments} {options}", input: piped)
  expect ran.exit_code == 0 and ran.stderr == ""
  ran.stdout.lines().map(line => "{line}")
}

test "under JOBS, each job has a row or is named as ignored, and each crontab with none says so" (
  inputs: Inputs,
  limit: Limit,
) with scenarios {
  is_ignoring = each(false, true)
  var places = List<Text>(), ignored = List<Text>(), notes = List<Text>()
  for file, contents in inputs {
    for index, line in contents {
      if not line.is_job { continue }
      place = "{file.shown}:{index + 1}"
      if is_ignoring and line is :hourly { ignored.push(place) } else { places.push(place) }
    }

    if not contents.any(line => line.is_job) { notes.push("  {file.shown} has no jobs.") }
  }

  with_machine(() => {
    var arguments = ""
    if is_ignoring {
      // With ops and billing, there's always a job to ignore and one that's left.
      write_file("ops", full_backup)
      write_file("billing", sunday_billing)
      arguments = "ops billing --ignore billing"
      if not ignored.is_empty() { arguments.add(" --ignore sync") }
      places.push("ops:2")
      ignored.push("billing:1")
      notes.insert(0, "  Ignored jobs: {ignored.size.with_commas()} ({ignored.join(", ")})")
    }

    // Below the title is the table's heading, or else "None.".
    sections = report_on(inputs, limit, arguments).split_where(line => line.is_empty()).list()
    rows = sections[1][2..]
    for index, place in places { expect rows[index].starts_with("  {place} ") }
    expect rows[places.size..] == notes
  })
}

test "each line that sets TZ adds its note to the end, and changes nothing else" (
  inputs: Inputs,
  limit: Limit,
) with scenarios {
  var without_tz = Map<InputFile, List<InputLine>>(), notes = List<Text>()
  for file, contents in inputs {
    without_tz[file] = contents.map(line => if line.is_tz { InputLine.blank } else { line })
    for index, line in contents {
      if line.is_tz { notes.push("  {file.shown}:{index + 1} {sets_tz}") }
    }
  }

  with_machine(() => {
    plain_report = report_on(without_tz, limit)
    expect not plain_report.any(line => line.contains(sets_tz))
    expect report_on(inputs, limit) == plain_report + notes
  })
}
