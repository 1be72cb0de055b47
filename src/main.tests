// These tests, and those in command/, run the real main on a simulated machine. That folder has a
// file for each subject. This one has the helpers that they share, and the tests that span them.
import server/scenarios { CommandResult, run_command, write_file }

pub const full_backup = "# duration: 1h\n30 1 * * * backup --full\n"
pub const sunday_billing = "0 3 1 * 0 billing\n"

pub const nightly = "# duration: 1h\n0 2 * * * backup\n"
pub const nightly_table = """
    line   runs  takes  schedule   command
    ops:2  1     1h     0 2 * * *  backup

  """

// A poller on line 2, and a nightly job on line 4.
pub fn poller_and(command: Str, takes: Str) -> Text {
  "# duration: 30s\n*/5 * * * * poll-queue\n# duration: {takes}\n30 1 * * * {command}\n"
}

pub const invoicing = "# duration: 45m\n0 2 1 * 0 send-invoices\n"

pub const colliding = "# duration: 2h\n0 1 * * * backup\n# duration: 10m\n0 2 * * * billing\n"

pub const berlin =
  "--offset +01:00 --change 2026-03-29T02:00=+02:00 --change 2026-10-25T03:00=+01:00"

pub const plain_day = "--from 2026-03-01 --offset +00:00"
pub const march_tenth = "--from 2026-03-10 --zone UTC"
pub const new_year = "--from 2026-01-01 --zone UTC"

pub const still_going =
  "is still going when the range ends. A later --to would show any overlaps after that."

// The machine starts with no files.
pub fn with_machine(scene: fn()) { scenarios.run(main, autostart: false, scene) }

pub fn refused(messages: [Str]) -> CommandResult {
  CommandResult { exit_code: 2, stderr: messages.map(line => "cronclash: {line}\n").join("") }
}

// A whole report, given all that comes before the usual assumptions, and any lines after them.
pub fn reported(sections: Str, last_lines: Str = "") -> CommandResult {
  stdout = """
    {sections}
    ASSUMPTIONS
      Real schedulers vary around clock changes. This report assumes one that follows the clock:
      a run in time that's jumped over is skipped, and a run in time that occurs twice runs twice.
      Yours may instead run a skipped job just after the jump, or run a repeated job only once.
      Each run starts on time, even if the last is still going, and takes its duration in real time.
    {last_lines}
    """
  CommandResult { stdout }
}

// The sections of a report on `march_tenth` with no overlaps, and these lines under JOBS.
pub fn quiet_day(jobs_lines: Str) -> Text {
  """
    Cron runs on Tue 2026-03-10, local time (starting at UTC+00:00)

    JOBS
    {jobs_lines}
    OVERLAPS
      None in this range.

    CLOCK CHANGES
      None in this range.

    """
}

pub type Limit = Int where 0 <= it <= 6

test "why the backup and the billing job ran together, from a file and standard input"
    with scenarios {
  expected = """
    Cron runs from Sat 2026-03-28 through Sun 2026-03-29, local time (starting at UTC+01:00)

    JOBS
      line     runs  takes          schedule    command
      ops:2    2     1h             30 1 * * *  backup --full
      stdin:1  1     20m (default)  0 3 1 * 0   billing

    OVERLAPS
      ops:2 and stdin:1 overlap once, for 20m.
        ops:2    30 1 * * *  backup --full
        stdin:1  0 3 1 * 0   billing
        Sun 2026-03-29 03:00 +02:00 for 20m, only because the clock changed
          ops:2    Sun 2026-03-29 01:30 +01:00 to 03:30 +02:00  any day matches
          stdin:1  Sun 2026-03-29 03:00 +02:00 to 03:20         weekday (Sun) matched, not day of month

    CLOCK CHANGES
      At Sun 2026-03-29 02:00 the clock jumps forward to 03:00 (+01:00 to +02:00).
        No run in this range is due in that time.

    """
  clock_arguments = each(berlin, "--zone Europe/Berlin")
  with_machine(() => {
    write_file("ops", full_backup)
    expect run_command(
      "ops - --from 2026-03-28 --to 2026-03-29 {clock_arguments} --default-duration 20m",
      input: sunday_billing,
    ) == reported(expected)
  })
}

test "--limit and --all choose how many overlaps are listed" with scenarios {
  (option, expected) = each(("", 3), ("--limit 0", 0), ("--limit 5", 5), ("--all", 24))
  with_machine(() => {
    ran = run_command("- {plain_day} --duration sync=61m {option}", input: "0 * * * * sync")
    expect ran.stdout.contains("its own later start 24 times, for up to 1m.")
    expect ran.stdout.count("+00:00 for 1m\n") == expected
  })
}

test "of several mistakes in the options, the first in this order is refused" with scenarios {
  mistakes = [
    ("--to 2026-03-09", "--to is before --from"),
    ("missing", "missing: no such file"),
    ("--duration tab:2=soon", "--duration tab:2=soon: expected whole seconds"),
    ("--duration tab:2=1m", "--duration tab:2: this could be"),
    ("--default-duration soon", "--default-duration soon: expected whole seconds"),
    ("--duration nope=1m", "--duration nope=1m: no job has"),
    ("--ignore nope", "--ignore can't be combined with --move"),
    ("--move ops:2", "--move was given twice"),
    ("--allow nope", "--allow nope: no job has"),
    ("--allow tab:2", "--allow tab:2: this could be"),
    ("--duration ops:2=9000y", "the dates, with the longest duration,"),
    ("--offset +00:00", "--zone can't be combined"),
  ]
  made = mistakes[each(0..mistakes.size)..]
  with_machine(() => {
    for name in ["ops", "a/tab", "b/tab"] { write_file(name, nightly) }
    options = made.map(mistake => mistake.0).join(" ")
    ran = run_command("ops a/tab b/tab {march_tenth} --move ops:2 {options}")
    expect ran.exit_code == 2 and ran.stdout == "" and ran.stderr.lines().size == 1
    expect ran.stderr.starts_with("cronclash: {made[0].1}")
  })
}
