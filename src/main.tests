// These tests run the real main on a simulated machine.
import server/scenarios { CommandResult, run_command, write_file }

pub const full_backup = "# duration: 1h\n30 1 * * * backup --full\n"
pub const sunday_billing = "0 3 1 * 0 billing\n"

pub const berlin =
  "--offset +01:00 --change 2026-03-29T02:00=+02:00 --change 2026-10-25T03:00=+01:00"

pub const plain_day = "--from 2026-03-01 --offset +00:00"

// The machine starts with no files.
pub fn with_machine(scene: fn()) { scenarios.run(main, autostart: false, scene) }

pub fn refused(messages: [Str]) -> CommandResult {
  CommandResult { exit_code: 2, stderr: messages.map(line => "cronclash: {line}\n").join("") }
}

// A whole report, given all that comes before the usual assumptions, and any lines after them.
pub fn reported(sections: Str, last_lines: Str = "") -> CommandResult {
  stdout = """
    {sections}
    ASSUMPTIONS
      Real schedulers vary around clock changes. This report assumes one that follows the clock:
      a run in time that's jumped over is skipped, and a run in time that occurs twice runs twice.
      Yours may instead run a skipped job just after the jump, or run a repeated job only once.
      Each run starts on time, even if the last is still going, and takes its duration in real time.
    {last_lines}
    """
  CommandResult { stdout }
}

test "why the backup and the billing job ran together, from a file and standard input"
    with scenarios {
  expected = """
    Cron runs from Sat 2026-03-28 through Sun 2026-03-29, local time (starting at UTC+01:00)

    JOBS
      line     runs  takes          schedule    command
      ops:2    2     1h             30 1 * * *  backup --full
      stdin:1  1     20m (default)  0 3 1 * 0   billing

    OVERLAPS
      ops:2 and stdin:1 overlap once, for 20m.
        ops:2    30 1 * * *  backup --full
        stdin:1  0 3 1 * 0   billing
        Sun 2026-03-29 03:00 +02:00 for 20m, only because the clock changed
          ops:2    Sun 2026-03-29 01:30 +01:00 to 03:30 +02:00  any day matches
          stdin:1  Sun 2026-03-29 03:00 +02:00 to 03:20         weekday (Sun) matched, not day of month

    CLOCK CHANGES
      At Sun 2026-03-29 02:00 the clock jumps forward to 03:00 (+01:00 to +02:00).
        No run in this range is due in that time.

    """
  clock_arguments = each(berlin, "--zone Europe/Berlin")
  with_machine(() => {
    write_file("ops", full_backup)
    expect run_command(
      "ops - --from 2026-03-28 --to 2026-03-29 {clock_arguments} --default-duration 20m",
      input: sunday_billing,
    ) == reported(expected)
  })
}

test "a system crontab in Debian's style" with scenarios {
  system_crontab = """
    # /etc/crontab: system-wide crontab
    SHELL=/bin/sh
    PATH=/usr/local/sbin:/usr/local/bin:/sbin:/bin:/usr/sbin:/usr/bin

    # |  |  |  |  .---- day of week (0 - 6) (Sunday=0 or 7) OR sun,mon,tue,wed,thu,fri,sat
    # *  *  *  *  * user-name command to be executed
    17 *\t* * *\troot\tcd / && run-parts --report /etc/cron.hourly
    # duration: 30m
    25 6\t* * *\troot\ttest -x /usr/sbin/anacron || ( cd / && run-parts --report /etc/cron.daily )
    47 6\t* * 7\troot\ttest -x /usr/sbin/anacron || ( cd / && run-parts --report /etc/cron.weekly )
    52 6\t1 * *\troot\ttest -x /usr/sbin/anacron || ( cd / && run-parts --report /etc/cron.monthly )
    09,39 0-5/2 * * * root sessionclean >/dev/null 2>&1  # see #12
    """
  durations = "--duration weekly=10m --duration crontab:11=1h --default-duration 1m"
  with_machine(() => {
    write_file("etc/crontab", system_crontab)
    ran = run_command("etc/crontab {plain_day} {durations}")
    expect ran.stdout.lines().filter(line => line.contains(" overlap ")) == [
      "  etc/crontab:9 and etc/crontab:10 overlap once, for 8m.",
      "  etc/crontab:10 and etc/crontab:11 overlap once, for 5m.",
      "  etc/crontab:9 and etc/crontab:11 overlap once, for 3m.",
      "  etc/crontab:7 and etc/crontab:11 overlap once, for 1m.",
    ]
  })
}

test "problems in all the files are reported together, with no report" with scenarios {
  with_machine(() => {
    write_file("ops", full_backup)
    write_file("bad", "0 2 * *\n")
    expect run_command("missing ops bad ./ops {plain_day}") == refused([
      "missing: no such file or folder",
      "bad:1: expected five time fields and a command",
      "./ops was given twice",
    ])
  })
}

test "a crontab with no jobs says so, and a command line with no crontab is refused"
    with scenarios {
  with_machine(() => {
    ran = run_command("- {plain_day}", input: "# 0 2 * * * off\n")
    expect ran.exit_code == 0 and ran.stdout.contains("JOBS\n  None.\n")
    ran_without = run_command(plain_day)
    expect ran_without.exit_code == 2 and ran_without.stdout == ""
    expect run_command("- - {plain_day}") == refused(["stdin was given twice"])
  })
}

test "a crontab can't send controls to the terminal" with scenarios {
  with_machine(() => {
    listed = run_command("- --duration a=1m {plain_day}", input: concat([
      "0 0 * * * a\u{1b}[2J\tb",
      [0xff],
    ]))
    expect listed.stdout.contains("a\u{fffd}[2J b\u{fffd}\n")
    expect run_command("- {plain_day}", input: "\u{1b}c 0 * * * a").stderr.contains("\\x1bc")
  })
}

test "the dates have to be in order, and the clock has to be given" with scenarios {
  with_machine(() => {
    write_file("ops", full_backup)
    expect run_command("ops {plain_day} --to 2026-02-28") == refused(["--to is before --from"])
    expect run_command("ops --from 2026-03-01")
      == refused(["the clock is needed: give --zone, or --offset and any --change"])
    expect run_command("ops {plain_day} --zone UTC")
      == refused(["--zone can't be combined with --offset or --change"])
    expect run_command("ops --from 2026-03-01 --zone Berlin")
      == refused(["--zone Berlin: no such time zone: expected a name such as Europe/Berlin"])
  })
}

test "runs can't reach past the calendar" with scenarios {
  arguments =
    each("--from 0000-01-01", "--from 9999-12-31", "--from 2026-01-01 --duration ops:2=3000y")
  with_machine(() => {
    write_file("ops", full_backup)
    expect run_command("ops --offset +00:00 {arguments}")
      == refused(["the dates, with the longest duration, reach the ends of the years 0 to 9999"])
  })
}

test "--limit and --all choose how many overlaps are listed" with scenarios {
  (option, expected) = each(("", 3), ("--limit 0", 0), ("--limit 5", 5), ("--all", 24))
  with_machine(() => {
    ran = run_command("- {plain_day} --duration sync=61m {option}", input: "0 * * * * sync")
    expect ran.stdout.contains("its own later start 24 times, for up to 1m.")
    expect ran.stdout.count("+00:00 for 1m\n") == expected
  })
}

test "a date that the clock jumped over has only skipped runs" with scenarios {
  with_machine(() => {
    write_file("ops", full_backup)
    ran = run_command("ops --from 2011-12-30 --zone Pacific/Apia --duration backup=50h")
    expect ran.stdout.contains("ops:2  0     50h")
    expect ran.stdout.contains("OVERLAPS\n  None in this range.")
    expect ran.stdout.contains("jumps forward to Sat 2011-12-31 00:00 (-10:00 to +14:00)")
    expect ran.stdout.contains("skipped  Fri 2011-12-30 01:30")
  })
}

test "a duration that's parted from its job stops the report, even with a default" with scenarios {
  crontab_text = "# duration: 2h\n# nightly backup\n0 0 * * * backup\n0 1 * * * billing\n"
  with_machine(() => {
    expect run_command("- {plain_day} --default-duration 5m", input: crontab_text)
      == refused(["stdin:1: this duration sets nothing: put it just above its job, or remove it"])
  })
}

test "a duration comment with more around it doesn't leave its job with the default"
    with scenarios {
  backup = each(
    "0 0 * * * backup # duration: 2h # ticket 12",
    "0 0 * * * backup # duration: 120",
    "### duration: 2h ###\n0 0 * * * backup",
    "# duration 2h (usually)\n0 0 * * * backup",
  )
  with_machine(() => {
    expect run_command("- {plain_day} --default-duration 5m", input: "{backup}\n0 1 * * * billing")
      == refused(["stdin:1: write \"# duration: LENGTH\" on a line of its own, above the job"])
  })
}

test "a duration for one line doesn't shorten another job and hide its overlap" with scenarios {
  (other_file, command) = each(("old/db", "dump"), ("web", "dump --host db:2345"))
  with_machine(() => {
    write_file("db", "# weekly\n0 9 * * * vacuum\n")
    write_file(other_file, "# duration: 2h\n0 0 * * * {command}\n0 1 * * * billing\n")
    ran = run_command("db {other_file} {plain_day} --duration billing=5m --duration db:2=1m")
    expect ran.stdout.contains("{other_file}:2 and {other_file}:3 overlap once, for 5m.")
  })
}

test "a line that starts with seconds isn't taken for a monthly job" with scenarios {
  crontab_text = "0 0 2 * * * backup\n0 2 * * * billing\n"
  with_machine(() => {
    expect run_command("- {plain_day} --default-duration 5m", input: crontab_text)
      == refused(["stdin:1: a sixth time field isn't supported: leave out seconds and years"])
  })
}

test "a zone's change counts even if it's on the next date in UTC" with scenarios {
  with_machine(() => {
    ran = run_command(
      "- --from 2024-04-06 --zone America/Santiago --duration backup=1m",
      input: "30 23 * * * backup",
    )
    expect ran.stdout.contains("stdin:1  2     1m")
    expect ran.stdout.contains(
      "At Sun 2024-04-07 00:00 the clock goes back to Sat 2024-04-06 23:00"
    )
    expect ran.stdout.contains("repeated, 1st run  Sat 2024-04-06 23:30 -03:00")
    expect ran.stdout.contains("repeated, 2nd run  Sat 2024-04-06 23:30 -04:00")
  })
}

test "a zone gives the same report for a whole year as its changes written out" with scenarios {
  arguments = "ops billing --from 2026-01-01 --to 2026-12-31 --default-duration 20m"
  with_machine(() => {
    write_file("ops", full_backup)
    write_file("billing", sunday_billing)
    named = run_command("{arguments} --zone Europe/Berlin")
    expect named == run_command("{arguments} {berlin}")
    expect named.stdout.count(" the clock jumps forward ") == 1
    expect named.stdout.count(" the clock goes back ") == 1
  })
}

test "the earliest run that's still going is known to be a repeat" with scenarios {
  with_machine(() => {
    ran = run_command(
      "- --from 1994-01-01 --zone Pacific/Kwajalein --duration a=212570h",
      input: "0 23 30 9 * a",
    )
    expect ran.stdout.lines().first_where(line => line.contains("1969-09-30 23:00 -12:00"))
        is some(row)
      and row.ends_with("; repeated, 2nd run")
  })
}

pub const march_tenth = "--from 2026-03-10 --zone UTC"
pub const nightly = "# duration: 1h\n0 2 * * * backup\n"
pub const nightly_table = """
    line   runs  takes  schedule   command
    ops:2  1     1h     0 2 * * *  backup

  """

// The sections of a report on that date with no overlaps, and these lines under JOBS.
pub fn quiet_day(jobs_lines: Str) -> Text {
  """
    Cron runs on Tue 2026-03-10, local time (starting at UTC+00:00)

    JOBS
    {jobs_lines}
    OVERLAPS
      None in this range.

    CLOCK CHANGES
      None in this range.

    """
}

test "a failed crontab -l isn't taken for an all-clear" with scenarios {
  with_machine(() => {
    write_file("ops", nightly)
    expect run_command("ops - {march_tenth}", input: "")
      == reported(quiet_day("{nightly_table}  stdin has no jobs.\n"))
  })
}

test "files with no jobs are named in the order given, whatever the limit" with scenarios {
  with_machine(() => {
    write_file("ops", nightly)
    write_file("cron.d/retired", "MAILTO=root\n# 30 2 * * * old-billing\n")
    write_file("cron.d/blank", "")
    expect run_command("cron.d/retired ops cron.d/blank {march_tenth} --limit 0") == reported(
      quiet_day("{nightly_table}  cron.d/retired has no jobs.\n  cron.d/blank has no jobs.\n")
    )
  })
}

test "if no input has a job, each is still named" with scenarios {
  with_machine(() => {
    write_file("blank", "\n")
    expect run_command("blank - {march_tenth}", input: "# nothing yet\n")
      == reported(quiet_day("  None.\n  blank has no jobs.\n  stdin has no jobs.\n"))
  })
}

const sets_tz = "sets TZ, which is taken to change what the commands see, and not when they start."

test "TZ doesn't move a job, and the report says so" with scenarios {
  jobs_table = """
      line       runs  takes  schedule    command
      ops:2      1     1h     0 2 * * *   backup
      billing:3  1     30m    0 21 * * *  bill

    """
  with_machine(() => {
    write_file("ops", nightly)
    write_file("billing", "TZ=America/New_York\n# duration: 30m\n0 21 * * * bill\n")
    expect run_command("ops billing {march_tenth}")
      == reported(quiet_day(jobs_table), "  billing:1 {sets_tz}\n")
  })
}

test "each line that sets TZ is given last, whatever the limit" with scenarios {
  expected = """
    Cron runs on Tue 2026-03-10, local time (starting at UTC+00:00)

    JOBS
      line   runs  takes  schedule      command
      ops:3  1     1h     0 2 * * *     backup
      ops:5  1     10m    30 2 */3 * 2  bill
      env has no jobs.

    OVERLAPS
      ops:3 and ops:5 overlap once, for 10m.
        ops:3  0 2 * * *     backup
        ops:5  30 2 */3 * 2  bill
        Tue 2026-03-10 02:30 +00:00 for 10m
          ops:3  Tue 2026-03-10 02:00 +00:00 to 03:00  any day matches
          ops:5  Tue 2026-03-10 02:30 +00:00 to 02:40  day of month (10) and weekday (Tue) both matched

    CLOCK CHANGES
      None in this range.

    """
  notes = """
      As in crontab(5), a day field that starts with * isn't restricted, so both must match in:
        ops:5  30 2 */3 * 2  bill
      env:1 {sets_tz}
      ops:1 {sets_tz}
      ops:6 {sets_tz}

    """
  with_machine(() => {
    write_file("env", "  TZ = \"Asia/Tokyo\"\n")
    write_file("ops", "TZ=UTC\n{nightly}# duration: 10m\n30 2 */3 * 2 bill\nTZ=\n")
    expect run_command("env ops {march_tenth} --limit 1") == reported(expected, notes)
  })
}

test "what only looks like TZ gets no note, and nor does a job that isn't due" with scenarios {
  jobs_table = """
      line      runs  takes         schedule   command
      ops:2     1     1h            0 2 * * *  backup
      yearly:4  0     5m (default)  0 0 1 1 *  TZ=UTC date

    """
  with_machine(() => {
    write_file("ops", nightly)
    write_file("yearly", "# TZ=UTC\nMYTZ=UTC\ntz=UTC\n0 0 1 1 * TZ=UTC date\n")
    expect run_command("ops yearly {march_tenth} --default-duration 5m")
      == reported(quiet_day(jobs_table))
  })
}

test "CRON_TZ is refused, even beside TZ" with scenarios {
  with_machine(() => {
    write_file("ops", nightly)
    write_file("billing", "TZ=UTC\nCRON_TZ=America/New_York\n")
    expect run_command("ops billing {march_tenth}")
      == refused(["billing:2: CRON_TZ changes when jobs start, and isn't supported"])
  })
}

// `shown` is the name that the report gives it.
table InputFile | argument: Str           | shown: Str {
  piped         | "-"                     | "stdin"
  plain         | "tab"                   | "tab"
  in_folder     | "cron.d/tab"            | "cron.d/tab"
  spaced        | "./old  tab"            | "./old  tab"
  hostile       | "a\u{1b}[2J\n\u{202e}b" | "a\u{fffd}[2J\u{fffd}\u{fffd}b"
}

table InputLine  | text: Str               | is_job: Bool | is_tz: Bool {
  hourly         | "0 * * * * sync"        | true         | false
  never_due      | "0 0 31 2 * never"      | true         | false
  commented_out  | "# 0 2 * * * off"       | false        | false
  blank          | " "                     | false        | false
  variable       | "MAILTO=root"           | false        | false
  tz             | "TZ=Asia/Tokyo"         | false        | true
  tz_spaced      | "\tTZ = \"UTC\" \r"     | false        | true
  tz_empty       | "TZ="                   | false        | true
  tz_in_command  | "0 2 * * * TZ=UTC date" | true         | false
  tz_in_comment  | "#TZ=UTC"               | false        | false
  tz_in_value    | "OPTIONS=TZ=UTC"        | false        | false
  ends_in_tz     | "MYTZ=UTC"              | false        | false
  starts_with_tz | "TZDIR=/usr/share"      | false        | false
  lower_tz       | "tz=UTC"                | false        | false
}

type Inputs = Map<InputFile, List<InputLine>> where it.size > 0

pub type Limit = Int where 0 <= it <= 6

// The report on those inputs, as its lines.
fn report_on(inputs: Inputs, limit: Limit, more_arguments: Str = "") -> List<Text> {
  var piped = ""
  for file, contents in inputs {
    text = contents.map(line => line.text).join("\n")
    if file is :piped { piped = text } else { write_file(file.argument, text) }
  }

  names = inputs.keys().map(file => "'{file.argument}'").join(" ")
  options = "{march_tenth} --default-duration 1m --limit {limit}"
  ran = run_command("{names} {more_arguments} {options}", input: piped)
  expect ran.exit_code == 0 and ran.stderr == ""
  ran.stdout.lines().map(line => "{line}")
}

test "under JOBS, each job has a row or is named as ignored, and each crontab with none says so" (
  inputs: Inputs,
  limit: Limit,
) with scenarios {
  is_ignoring = each(false, true)
  var places = List<Text>(), ignored = List<Text>(), notes = List<Text>()
  for file, contents in inputs {
    for index, line in contents {
      if not line.is_job { continue }
      place = "{file.shown}:{index + 1}"
      if is_ignoring and line is :hourly { ignored.push(place) } else { places.push(place) }
    }

    if not contents.any(line => line.is_job) { notes.push("  {file.shown} has no jobs.") }
  }

  with_machine(() => {
    var arguments = ""
    if is_ignoring {
      // With ops and billing, there's always a job to ignore and one that's left.
      write_file("ops", full_backup)
      write_file("billing", sunday_billing)
      arguments = "ops billing --ignore billing"
      if not ignored.is_empty() { arguments.add(" --ignore sync") }
      places.push("ops:2")
      ignored.push("billing:1")
      notes.insert(0, "  Ignored jobs: {ignored.size.with_commas()} ({ignored.join(", ")})")
    }

    // Below the title is the table's heading, or else "None.".
    sections = report_on(inputs, limit, arguments).split_where(line => line.is_empty()).list()
    rows = sections[1][2..]
    for index, place in places { expect rows[index].starts_with("  {place} ") }
    expect rows[places.size..] == notes
  })
}

test "each line that sets TZ adds its note to the end, and changes nothing else" (
  inputs: Inputs,
  limit: Limit,
) with scenarios {
  var without_tz = Map<InputFile, List<InputLine>>(), notes = List<Text>()
  for file, contents in inputs {
    without_tz[file] = contents.map(line => if line.is_tz { InputLine.blank } else { line })
    for index, line in contents {
      if line.is_tz { notes.push("  {file.shown}:{index + 1} {sets_tz}") }
    }
  }

  with_machine(() => {
    plain_report = report_on(without_tz, limit)
    expect not plain_report.any(line => line.contains(sets_tz))
    expect report_on(inputs, limit) == plain_report + notes
  })
}

// A poller on line 2, and a nightly job on line 4.
pub fn poller_and(command: Str, takes: Str) -> Text {
  "# duration: 30s\n*/5 * * * * poll-queue\n# duration: {takes}\n30 1 * * * {command}\n"
}

pub const invoicing = "# duration: 45m\n0 2 1 * 0 send-invoices\n"

test "nothing in MOVE can send controls to the terminal" with scenarios {
  with_machine(() => {
    write_file("a\u{1b}b", "0 * * * * sync\u{1b}[2J\tnow\n* * * * * poll\n")
    ran = run_command("'a\u{1b}b' {march_tenth} --default-duration 2h --move sync --allow sync")
    expect ran.stdout.contains("""
      MOVE
        a\u{fffd}b:1  0 * * * *  sync\u{fffd}[2J now
        It may overlap a\u{fffd}b:1.
          No time is clear.
          a\u{fffd}b:2 is in the way at 60 of 60 times.
      """)
  })
}

pub const still_going =
  "is still going when the range ends. A later --to would show any overlaps after that."

test "Sunday's report warns of a run that goes on into Monday" with scenarios {
  expected = """
    Cron runs on Sun 2026-01-04, local time (starting at UTC+00:00)

    JOBS
      line   runs  takes  schedule     command
      ops:2  1     2h     30 23 * * 0  backup
      ops:4  0     10m    0 0 * * 1    billing

    OVERLAPS
      None in this range.

      ops:2 {still_going}

    CLOCK CHANGES
      None in this range.

    """
  with_machine(() => {
    write_file("ops", "# duration: 2h\n30 23 * * 0 backup\n# duration: 10m\n0 0 * * 1 billing\n")
    expect run_command("ops --from 2026-01-04 --zone UTC") == reported(expected)
  })
}

test "the warnings come last whatever the limit, and not for a job that's ignored or just ending"
    with scenarios {
  crontab_text = """
    # duration: 23h
    1 0 * * 0 scrub
    # duration: 1h
    0 23 * * * export
    # duration: 48h
    0 12 * * 6 archive
    # duration: 90s
    59 23 * * * poll

    """
  expected = """
    Cron runs on Sun 2026-03-29, local time (starting at UTC+01:00)

    JOBS
      line   runs  takes  schedule    command
      ops:2  1     23h    1 0 * * 0   scrub
      ops:4  1     1h     0 23 * * *  export
      ops:6  0     48h    0 12 * * 6  archive
      Ignored jobs: 1 (ops:8)

    OVERLAPS
      ops:2 and ops:6 overlap once, for 23h.
        ops:2  1 0 * * 0   scrub
        ops:6  0 12 * * 6  archive
        ... and 1 more (--all lists them). The last of all is at Sun 2026-03-29 00:01 +01:00.

      ops:2 and ops:4 overlap once, for 1h.
        ops:2  1 0 * * 0   scrub
        ops:4  0 23 * * *  export
        ... and 1 more (--all lists them). The last of all is at Sun 2026-03-29 23:00 +02:00.

      ops:4 and ops:6 overlap once, for 1h.
        ops:4  0 23 * * *  export
        ops:6  0 12 * * 6  archive
        ... and 1 more (--all lists them). The last of all is at Sun 2026-03-29 23:00 +02:00.

      Overlaps with ignored jobs: 4

      ops:2 {still_going}
      ops:6 {still_going}

    CLOCK CHANGES
      At Sun 2026-03-29 02:00 the clock jumps forward to 03:00 (+01:00 to +02:00).
        No run in this range is due in that time.

    """
  with_machine(() => {
    write_file("ops", crontab_text)
    expect run_command("ops --from 2026-03-29 --zone Europe/Berlin --limit 0 --ignore poll")
      == reported(expected)
  })
}

test "a warning can't send controls to the terminal" with scenarios {
  with_machine(() => {
    write_file("a\u{1b}b", "0 23 * * * backup\n")
    expect run_command("'a\u{1b}b' {march_tenth} --default-duration 2h").stdout
      .contains("\n\n  a\u{fffd}b:1 {still_going}\n\n")
  })
}

pub const colliding = "# duration: 2h\n0 1 * * * backup\n# duration: 10m\n0 2 * * * billing\n"

const retired = "# retired\n# 0 1 * * * ping\n"

pub const new_year = "--from 2026-01-01 --zone UTC"

test "a line of a crontab with no jobs isn't looked for in another folder" with scenarios {
  with_machine(() => {
    write_file("ops", retired)
    write_file("old/ops", colliding)
    expect run_command("ops old/ops {new_year} --duration ops:2=1m")
      == refused(["--duration ops:2=1m: there's no job on that line"])
  })
}

test "a FILE that could be two crontabs is refused, though only one has a job on that line"
    with scenarios {
  arguments = "./root web1/root {new_year}"
  reason = "this could be ./root:2 or web1/root:2: give the file's folders too"
  with_machine(() => {
    write_file("root", "{retired}# duration: 1m\n0 9 * * * mail\n")
    write_file("web1/root", colliding)
    expect run_command("{arguments} --duration root:2=1m")
      == refused(["--duration root:2: {reason}"])
    expect run_command("{arguments} --move billing --allow root:2")
      == refused(["--allow root:2: {reason}"])
  })
}

test "a line of an empty crontab isn't looked for in the commands" with scenarios {
  with_machine(() => {
    write_file("db", "")
    write_file("ops", colliding.replace("backup", "dump db:5432"))
    expect run_command("db ops {new_year} --duration db:5=1m")
      == refused(["--duration db:5=1m: there's no job on that line"])
    expect run_command("db ops {new_year} --ignore db:5")
      == refused(["--ignore db:5: there's no job on that line"])
  })
}

// Each of these names ends like some other, and two are shown alike.
table Namesake | argument: Str | shown: Str {
  top          | "tab"         | "tab"
  web          | "web/tab"     | "web/tab"
  db           | "./db/tab"    | "./db/tab"
  old_web      | "old/web/tab" | "old/web/tab"
  longer       | "crontab"     | "crontab"
  piped        | "-"           | "stdin"
  like_piped   | "stdin"       | "stdin"
}

table PickingOption | prefix: Str             | suffix: Str {
  duration          | "--duration"            | "=5m"
  ignore            | "--ignore"              | ""
  allow             | "--move anchor --allow" | ""
  move              | "--move"                | ""
}

// Which of the jobs at `places` the report shows the option to have picked.
fn PickingOption.picked(self, report_text: Str, places: [Text]) -> List<Text> {
  rows = report_text.split_text("\n\n").list()[1].lines()
  places.filter(place => match self {
    :duration => rows.any(row => row.starts_with("  {place} ") and row.contains(" 5m "))
    :ignore => not rows.any(row => row.starts_with("  {place} "))
    :allow => report_text.contains("\n  It may overlap {place}.\n")
    :move => report_text.contains("\nMOVE\n  {place} ")
  })
}

type LineNumber = Int where 1 <= it <= 2

// `given` says which of each crontab's two lines have jobs.
test "in any option, a FILE:LINE picks the job on that line of the crontab named, or is refused" (
  given: Map<Namesake, [Bool; 2]>,
  named: Namesake,
  line: LineNumber,
  option: PickingOption,
) with scenarios {
  // The name means the crontabs that have it, or failing that, those that add folders to it.
  var meant = given.keys().filter(file => file.shown == named.shown)
  if meant.is_empty() {
    meant =
      given.keys().filter(file => (named, file) is (:top, :web | :db | :old_web) | (:web, :old_web))
  }

  expected: List<Text> = match meant {
    [] => ["decoy:1"]
    [file] if given.get(file) is some(has_job) and has_job[line - 1] => ["{file.shown}:{line}"]
    else => []
  }

  with_machine(() => {
    every_place = Namesake.all.map(file => "{file.shown}:1 {file.shown}:2").join(" ")
    write_file("decoy", "0 * * * * echo {every_place}\n0 * * * * anchor\n")
    var piped = "", places: List<Text> = ["decoy:1", "decoy:2"]
    for file, has_job in given {
      text = has_job.map(is_job => if is_job { "0 * * * * run" } else { "# off" }).join("\n")
      if file is :piped { piped = text } else { write_file(file.argument, text) }
      for index, is_job in has_job {
        if is_job { places.push("{file.shown}:{index + 1}") }
      }
    }

    names = given.keys().map(file => file.argument).join(" ")
    picking = "{option.prefix} {named.shown}:{line}{option.suffix}"
    ran = run_command("{names} decoy {new_year} --default-duration 1m {picking}", input: piped)
    if expected.is_empty() {
      expect ran.exit_code == 2 and ran.stdout == ""
      expect meant.size == 1
        or ran.stderr.contains(meant.map(file => "{file.shown}:{line}").join(" or "))
    } else {
      expect ran.exit_code == 0 and option.picked(ran.stdout, places) == expected
    }
  })
}

test "a miswritten duration that starts with no digit stops the report" with scenarios {
  comment = each("# duration .5 hours", "# duration PT30M, usually", "# duration – 2h")
  with_machine(() => {
    write_file("ops", "{comment}\n0 1 * * * backup\n15 1 * * * billing\n")
    expect run_command("ops {new_year} --default-duration 1m")
      == refused(["ops:1: write \"# duration: LENGTH\" on a line of its own, above the job"])
  })
}
