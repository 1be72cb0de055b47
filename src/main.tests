// These tests run the real main on a simulated machine.
import server/scenarios { CommandResult, run_command, write_file }

pub const full_backup = "# duration: 1h\n30 1 * * * backup --full\n"
pub const sunday_billing = "0 3 1 * 0 billing\n"

pub const berlin =
  "--offset +01:00 --change 2026-03-29T02:00=+02:00 --change 2026-10-25T03:00=+01:00"

pub const plain_day = "--from 2026-03-01 --offset +00:00"

// The machine starts with no files.
pub fn with_machine(scene: fn()) { scenarios.run(main, autostart: false, scene) }

pub fn refused(messages: [Str]) -> CommandResult {
  CommandResult { exit_code: 2, stderr: messages.map(line => "cronclash: {line}\n").join("") }
}

// A whole report, given all that comes before the usual assumptions, and any lines after them.
pub fn reported(sections: Str, last_lines: Str = "") -> CommandResult {
  stdout = """
    {sections}
    ASSUMPTIONS
      Real schedulers vary around clock changes. This report assumes one that follows the clock:
      a run in time that's jumped over is skipped, and a run in time that occurs twice runs twice.
      Yours may instead run a skipped job just after the jump, or run a repeated job only once.
      Each run starts on time, even if the last is still going, and takes its duration in real time.
    {last_lines}
    """
  CommandResult { stdout }
}

test "why the backup and the billing job ran together, from a file and standard input"
    with scenarios {
  expected = """
    Cron runs from Sat 2026-03-28 through Sun 2026-03-29, local time (starting at UTC+01:00)

    JOBS
      line     runs  takes          schedule    command
      ops:2    2     1h             30 1 * * *  backup --full
      stdin:1  1     20m (default)  0 3 1 * 0   billing

    OVERLAPS
      ops:2 and stdin:1 overlap once, for 20m.
        ops:2    30 1 * * *  backup --full
        stdin:1  0 3 1 * 0   billing
        Sun 2026-03-29 03:00 +02:00 for 20m, only because the clock changed
          ops:2    Sun 2026-03-29 01:30 +01:00 to 03:30 +02:00  any day matches
          stdin:1  Sun 2026-03-29 03:00 +02:00 to 03:20         weekday (Sun) matched, not day of month

    CLOCK CHANGES
      At Sun 2026-03-29 02:00 the clock jumps forward to 03:00 (+01:00 to +02:00).
        No run in this range is due in that time.

    """
  clock_arguments = each(berlin, "--zone Europe/Berlin")
  with_machine(() => {
    write_file("ops", full_backup)
    expect run_command(
      "ops - --from 2026-03-28 --to 2026-03-29 {clock_arguments} --default-duration 20m",
      input: sunday_billing,
    ) == reported(expected)
  })
}

test "a crontab can't send controls to the terminal" with scenarios {
  with_machine(() => {
    listed = run_command("- --duration a=1m {plain_day}", input: concat([
      "0 0 * * * a\u{1b}[2J\tb",
      [0xff],
    ]))
    expect listed.stdout.contains("a\u{fffd}[2J b\u{fffd}\n")
    expect run_command("- {plain_day}", input: "\u{1b}c 0 * * * a").stderr.contains("\\x1bc")
  })
}

test "the dates have to be in order, and the clock has to be given" with scenarios {
  with_machine(() => {
    write_file("ops", full_backup)
    expect run_command("ops {plain_day} --to 2026-02-28") == refused(["--to is before --from"])
    expect run_command("ops --from 2026-03-01")
      == refused(["the clock is needed: give --zone, or --offset and any --change"])
    expect run_command("ops {plain_day} --zone UTC")
      == refused(["--zone can't be combined with --offset or --change"])
    expect run_command("ops --from 2026-03-01 --zone Berlin")
      == refused(["--zone Berlin: no such time zone: expected a name such as Europe/Berlin"])
  })
}

test "runs can't reach past the calendar" with scenarios {
  arguments =
    each("--from 0000-01-01", "--from 9999-12-31", "--from 2026-01-01 --duration ops:2=3000y")
  with_machine(() => {
    write_file("ops", full_backup)
    expect run_command("ops --offset +00:00 {arguments}")
      == refused(["the dates, with the longest duration, reach the ends of the years 0 to 9999"])
  })
}

test "--limit and --all choose how many overlaps are listed" with scenarios {
  (option, expected) = each(("", 3), ("--limit 0", 0), ("--limit 5", 5), ("--all", 24))
  with_machine(() => {
    ran = run_command("- {plain_day} --duration sync=61m {option}", input: "0 * * * * sync")
    expect ran.stdout.contains("its own later start 24 times, for up to 1m.")
    expect ran.stdout.count("+00:00 for 1m\n") == expected
  })
}

test "a date that the clock jumped over has only skipped runs" with scenarios {
  with_machine(() => {
    write_file("ops", full_backup)
    ran = run_command("ops --from 2011-12-30 --zone Pacific/Apia --duration backup=50h")
    expect ran.stdout.contains("ops:2  0     50h")
    expect ran.stdout.contains("OVERLAPS\n  None in this range.")
    expect ran.stdout.contains("jumps forward to Sat 2011-12-31 00:00 (-10:00 to +14:00)")
    expect ran.stdout.contains("skipped  Fri 2011-12-30 01:30")
  })
}

test "a duration for one line doesn't shorten another job and hide its overlap" with scenarios {
  (other_file, command) = each(("old/db", "dump"), ("web", "dump --host db:2345"))
  with_machine(() => {
    write_file("db", "# weekly\n0 9 * * * vacuum\n")
    write_file(other_file, "# duration: 2h\n0 0 * * * {command}\n0 1 * * * billing\n")
    ran = run_command("db {other_file} {plain_day} --duration billing=5m --duration db:2=1m")
    expect ran.stdout.contains("{other_file}:2 and {other_file}:3 overlap once, for 5m.")
  })
}

test "a zone's change counts even if it's on the next date in UTC" with scenarios {
  with_machine(() => {
    ran = run_command(
      "- --from 2024-04-06 --zone America/Santiago --duration backup=1m",
      input: "30 23 * * * backup",
    )
    expect ran.stdout.contains("stdin:1  2     1m")
    expect ran.stdout.contains(
      "At Sun 2024-04-07 00:00 the clock goes back to Sat 2024-04-06 23:00"
    )
    expect ran.stdout.contains("repeated, 1st run  Sat 2024-04-06 23:30 -03:00")
    expect ran.stdout.contains("repeated, 2nd run  Sat 2024-04-06 23:30 -04:00")
  })
}

test "a zone gives the same report for a whole year as its changes written out" with scenarios {
  arguments = "ops billing --from 2026-01-01 --to 2026-12-31 --default-duration 20m"
  with_machine(() => {
    write_file("ops", full_backup)
    write_file("billing", sunday_billing)
    named = run_command("{arguments} --zone Europe/Berlin")
    expect named == run_command("{arguments} {berlin}")
    expect named.stdout.count(" the clock jumps forward ") == 1
    expect named.stdout.count(" the clock goes back ") == 1
  })
}

test "the earliest run that's still going is known to be a repeat" with scenarios {
  with_machine(() => {
    ran = run_command(
      "- --from 1994-01-01 --zone Pacific/Kwajalein --duration a=212570h",
      input: "0 23 30 9 * a",
    )
    expect ran.stdout.lines().first_where(line => line.contains("1969-09-30 23:00 -12:00"))
        is some(row)
      and row.ends_with("; repeated, 2nd run")
  })
}

pub const march_tenth = "--from 2026-03-10 --zone UTC"
pub const nightly = "# duration: 1h\n0 2 * * * backup\n"
pub const nightly_table = """
    line   runs  takes  schedule   command
    ops:2  1     1h     0 2 * * *  backup

  """

// The sections of a report on that date with no overlaps, and these lines under JOBS.
pub fn quiet_day(jobs_lines: Str) -> Text {
  """
    Cron runs on Tue 2026-03-10, local time (starting at UTC+00:00)

    JOBS
    {jobs_lines}
    OVERLAPS
      None in this range.

    CLOCK CHANGES
      None in this range.

    """
}

pub type Limit = Int where 0 <= it <= 6

// A poller on line 2, and a nightly job on line 4.
pub fn poller_and(command: Str, takes: Str) -> Text {
  "# duration: 30s\n*/5 * * * * poll-queue\n# duration: {takes}\n30 1 * * * {command}\n"
}

pub const invoicing = "# duration: 45m\n0 2 1 * 0 send-invoices\n"

test "nothing in MOVE can send controls to the terminal" with scenarios {
  with_machine(() => {
    write_file("a\u{1b}b", "0 * * * * sync\u{1b}[2J\tnow\n* * * * * poll\n")
    ran = run_command("'a\u{1b}b' {march_tenth} --default-duration 2h --move sync --allow sync")
    expect ran.stdout.contains("""
      MOVE
        a\u{fffd}b:1  0 * * * *  sync\u{fffd}[2J now
        It may overlap a\u{fffd}b:1.
          No time is clear.
          a\u{fffd}b:2 is in the way at 60 of 60 times.
      """)
  })
}

pub const still_going =
  "is still going when the range ends. A later --to would show any overlaps after that."

test "Sunday's report warns of a run that goes on into Monday" with scenarios {
  expected = """
    Cron runs on Sun 2026-01-04, local time (starting at UTC+00:00)

    JOBS
      line   runs  takes  schedule     command
      ops:2  1     2h     30 23 * * 0  backup
      ops:4  0     10m    0 0 * * 1    billing

    OVERLAPS
      None in this range.

      ops:2 {still_going}

    CLOCK CHANGES
      None in this range.

    """
  with_machine(() => {
    write_file("ops", "# duration: 2h\n30 23 * * 0 backup\n# duration: 10m\n0 0 * * 1 billing\n")
    expect run_command("ops --from 2026-01-04 --zone UTC") == reported(expected)
  })
}

test "the warnings come last whatever the limit, and not for a job that's ignored or just ending"
    with scenarios {
  crontab_text = """
    # duration: 23h
    1 0 * * 0 scrub
    # duration: 1h
    0 23 * * * export
    # duration: 48h
    0 12 * * 6 archive
    # duration: 90s
    59 23 * * * poll

    """
  expected = """
    Cron runs on Sun 2026-03-29, local time (starting at UTC+01:00)

    JOBS
      line   runs  takes  schedule    command
      ops:2  1     23h    1 0 * * 0   scrub
      ops:4  1     1h     0 23 * * *  export
      ops:6  0     48h    0 12 * * 6  archive
      Ignored jobs: 1 (ops:8)

    OVERLAPS
      ops:2 and ops:6 overlap once, for 23h.
        ops:2  1 0 * * 0   scrub
        ops:6  0 12 * * 6  archive
        ... and 1 more (--all lists them). The last of all is at Sun 2026-03-29 00:01 +01:00.

      ops:2 and ops:4 overlap once, for 1h.
        ops:2  1 0 * * 0   scrub
        ops:4  0 23 * * *  export
        ... and 1 more (--all lists them). The last of all is at Sun 2026-03-29 23:00 +02:00.

      ops:4 and ops:6 overlap once, for 1h.
        ops:4  0 23 * * *  export
        ops:6  0 12 * * 6  archive
        ... and 1 more (--all lists them). The last of all is at Sun 2026-03-29 23:00 +02:00.

      Overlaps with ignored jobs: 4

      ops:2 {still_going}
      ops:6 {still_going}

    CLOCK CHANGES
      At Sun 2026-03-29 02:00 the clock jumps forward to 03:00 (+01:00 to +02:00).
        No run in this range is due in that time.

    """
  with_machine(() => {
    write_file("ops", crontab_text)
    expect run_command("ops --from 2026-03-29 --zone Europe/Berlin --limit 0 --ignore poll")
      == reported(expected)
  })
}

test "a warning can't send controls to the terminal" with scenarios {
  with_machine(() => {
    write_file("a\u{1b}b", "0 23 * * * backup\n")
    expect run_command("'a\u{1b}b' {march_tenth} --default-duration 2h").stdout
      .contains("\n\n  a\u{fffd}b:1 {still_going}\n\n")
  })
}

pub const colliding = "# duration: 2h\n0 1 * * * backup\n# duration: 10m\n0 2 * * * billing\n"

const retired = "# retired\n# 0 1 * * * ping\n"

pub const new_year = "--from 2026-01-01 --zone UTC"

test "a line of a crontab with no jobs isn't looked for in another folder" with scenarios {
  with_machine(() => {
    write_file("ops", retired)
    write_file("old/ops", colliding)
    expect run_command("ops old/ops {new_year} --duration ops:2=1m")
      == refused(["--duration ops:2=1m: there's no job on that line"])
  })
}

test "a FILE that could be two crontabs is refused, though only one has a job on that line"
    with scenarios {
  arguments = "./root web1/root {new_year}"
  reason = "this could be ./root:2 or web1/root:2: give the file's folders too"
  with_machine(() => {
    write_file("root", "{retired}# duration: 1m\n0 9 * * * mail\n")
    write_file("web1/root", colliding)
    expect run_command("{arguments} --duration root:2=1m")
      == refused(["--duration root:2: {reason}"])
    expect run_command("{arguments} --move billing --allow root:2")
      == refused(["--allow root:2: {reason}"])
  })
}

test "a line of an empty crontab isn't looked for in the commands" with scenarios {
  with_machine(() => {
    write_file("db", "")
    write_file("ops", colliding.replace("backup", "dump db:5432"))
    expect run_command("db ops {new_year} --duration db:5=1m")
      == refused(["--duration db:5=1m: there's no job on that line"])
    expect run_command("db ops {new_year} --ignore db:5")
      == refused(["--ignore db:5: there's no job on that line"])
  })
}

// Each of these names ends like some other, and two are shown alike.
table Namesake | argument: Str | shown: Str {
  top          | "tab"         | "tab"
  web          | "web/tab"     | "web/tab"
  db           | "./db/tab"    | "./db/tab"
  old_web      | "old/web/tab" | "old/web/tab"
  longer       | "crontab"     | "crontab"
  piped        | "-"           | "stdin"
  like_piped   | "stdin"       | "stdin"
}

table PickingOption | prefix: Str             | suffix: Str {
  duration          | "--duration"            | "=5m"
  ignore            | "--ignore"              | ""
  allow             | "--move anchor --allow" | ""
  move              | "--move"                | ""
}

// Which of the jobs at `places` the report shows the option to have picked.
fn PickingOption.picked(self, report_text: Str, places: [Text]) -> List<Text> {
  rows = report_text.split_text("\n\n").list()[1].lines()
  places.filter(place => match self {
    :duration => rows.any(row => row.starts_with("  {place} ") and row.contains(" 5m "))
    :ignore => not rows.any(row => row.starts_with("  {place} "))
    :allow => report_text.contains("\n  It may overlap {place}.\n")
    :move => report_text.contains("\nMOVE\n  {place} ")
  })
}

type LineNumber = Int where 1 <= it <= 2

// `given` says which of each crontab's two lines have jobs.
test "in any option, a FILE:LINE picks the job on that line of the crontab named, or is refused" (
  given: Map<Namesake, [Bool; 2]>,
  named: Namesake,
  line: LineNumber,
  option: PickingOption,
) with scenarios {
  // The name means the crontabs that have it, or failing that, those that add folders to it.
  var meant = given.keys().filter(file => file.shown == named.shown)
  if meant.is_empty() {
    meant =
      given.keys().filter(file => (named, file) is (:top, :web | :db | :old_web) | (:web, :old_web))
  }

  expected: List<Text> = match meant {
    [] => ["decoy:1"]
    [file] if given.get(file) is some(has_job) and has_job[line - 1] => ["{file.shown}:{line}"]
    else => []
  }

  with_machine(() => {
    every_place = Namesake.all.map(file => "{file.shown}:1 {file.shown}:2").join(" ")
    write_file("decoy", "0 * * * * echo {every_place}\n0 * * * * anchor\n")
    var piped = "", places: List<Text> = ["decoy:1", "decoy:2"]
    for file, has_job in given {
      text = has_job.map(is_job => if is_job { "0 * * * * run" } else { "# off" }).join("\n")
      if file is :piped { piped = text } else { write_file(file.argument, text) }
      for index, is_job in has_job {
        if is_job { places.push("{file.shown}:{index + 1}") }
      }
    }

    names = given.keys().map(file => file.argument).join(" ")
    picking = "{option.prefix} {named.shown}:{line}{option.suffix}"
    ran = run_command("{names} decoy {new_year} --default-duration 1m {picking}", input: piped)
    if expected.is_empty() {
      expect ran.exit_code == 2 and ran.stdout == ""
      expect meant.size == 1
        or ran.stderr.contains(meant.map(file => "{file.shown}:{line}").join(" or "))
    } else {
      expect ran.exit_code == 0 and option.picked(ran.stdout, places) == expected
    }
  })
}
