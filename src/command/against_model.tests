// The whole report on drawn jobs and clocks, against the slow model and against itself.
import server/scenarios { CommandResult, run_command, write_file }
import ../main { Limit, refused, still_going, with_machine }
import ../model { Hours, ModelClock, ModelJob, World }
import ../model_move { ModelMove }
import ../model_report

fn run_in_world(world: World, options: Str, crontab_text: Str) -> CommandResult {
  dates =
    "--from {model.date_text(world.first_minute())} --to {model.date_text(world.last_minute())}"
  changes = world.change_texts().map(text => "--change {text}").join(" ")
  clock_arguments = "--offset {model.offset_text(world.clock.offset)} {changes}"
  write_file("placeholder", "")
  files = if world.has_placeholder { "placeholder -" } else { "-" }
  run_command("{files} {dates} {clock_arguments} {options}", input: crontab_text)
}

fn ignoring(ignored: [Int]) -> Text { ignored.map(job => "--ignore job{job}").join(" ") }

fn expect_model_report(world: World, limit: Int, move: ModelMove? = none, ignored: List<Int> = []) {
  with_machine(() => {
    options = "--limit {limit} {move?.options() else ""} {ignoring(ignored)}"
    ran = run_in_world(world, options, world.crontab())
    if move is some(asked) and not model_move.is_due(world, asked) {
      expect ran == refused([
        "--move job{asked.job}: {model.place(asked.job)} isn't due on any of these dates",
      ])
      return
    }

    expect ran.exit_code == 0 and ran.stderr == ""
    printed = ran.stdout.lines()
      .filter(line => not line.is_empty())
      .map(line => line.words().list().join(" "))
    expect printed == model_report.expected_lines(world, limit, move, ignored)
  })
}

// Generated jobs are often not due. These run all night, and their day fields match in a different
// way on each day, so that a reason for the wrong date shows.
fn busy_jobs() -> [ModelJob; 3] {
  either = ModelJob {
    minutes: :ends,
    hours: :night,
    days: :several,
    months: :star,
    weekdays: :weekend,
    takes: :just_over,
  }

  [
    either,
    ModelJob { ..either, minutes: :halves, days: :star, weekdays: :star, takes: :half_hour },
    ModelJob { ..either, minutes: :zero, days: :odd, weekdays: :stepped, takes: :long },
  ]
}

test "every line of the report is the model's" (world: World, limit: Limit) with scenarios {
  expect_model_report(world, limit)
}

test "the report on a busy night is the model's, for each clock and date" with scenarios {
  expect_model_report(
    World {
      jobs: busy_jobs(),
      clock: each(ModelClock.all),
      first_day: each(1, 2, 3),
      more_days: 0,
    },
    6,
  )
}

// At midnight, one of these has just ended, one has a second left, and one is from the day before.
// One of the clocks jumps over a whole date, so that its range ends as it starts.
test "the warnings are the model's for runs around the end of the range, on each clock and date"
    with scenarios {
  late = ModelJob {
    minutes: :zero,
    hours: :night,
    days: :star,
    months: :star,
    weekdays: :star,
    takes: :hour,
  }

  jobs = [
    late,
    ModelJob { ..late, takes: :just_over },
    ModelJob { ..late, hours: :two, weekdays: :stepped, takes: :two_days },
  ]
  world = World { jobs, clock: each(ModelClock.all), first_day: each(1, 2, 3), more_days: 0 }
  expect_model_report(world, 0)
}

type JobIndex = Int where 0 <= it < 3

// Two picks, which may be the same, always leave one of the model's three jobs.
test "every line of the report with ignored jobs is the model's" (
  world: World,
  first: JobIndex,
  second: JobIndex,
  limit: Limit,
) with scenarios {
  expect_model_report(world, limit, ignored: [first, second])
}

// The number of overlaps in one paragraph of OVERLAPS.
fn overlaps_in(paragraph: Str) -> Int {
  count = match paragraph.lines()[0].replace(",", "").words().list() {
    ["None", ..] => 0
    ["Overlaps", "with", "ignored", "jobs:", digits] => digits.to_int()
    [_, "and", _, "overlap", word, ..] | [_, "runs", "into", _, _, _, _, word, ..] => if word
        == "once" {
      1
    } else {
      word.to_int()
    }
    else => none
  }

  count else panic("the paragraph has no count")
}

// The report's heading, the paragraphs of OVERLAPS that count overlaps, and the later sections.
fn taken_apart(report_text: Str) -> (Text, List<Text>, Text) {
  (top, some(rest)) = report_text.cut_text("\nOVERLAPS\n") else panic("no OVERLAPS")
  (middle, some(end)) = rest.cut_text("\n\nCLOCK CHANGES\n") else panic("no CLOCK CHANGES")
  paragraphs = middle.split_text("\n\n").map(paragraph => "{paragraph}")
  (top.lines()[0], paragraphs.filter(paragraph => not paragraph.ends_with(still_going)), end)
}

// Compares the program's reports with and without --ignore. This doesn't use the model's rules.
fn expect_only_ignored_pairs_go(world: World, ignored: JobIndex, limit: Limit) {
  with_machine(() => {
    (heading, paragraphs, end) =
      taken_apart(run_in_world(world, "--limit {limit}", world.crontab()).stdout)
    (new_heading, new_paragraphs, new_end) = taken_apart(
      run_in_world(world, "--limit {limit} --ignore job{ignored}", world.crontab()).stdout
    )
    expect new_heading == heading and new_end == end
    expect new_paragraphs.filter(text => not text.starts_with("  Overlaps with ignored jobs"))
      == paragraphs.filter(text => not text.contains("job{ignored}"))
    expect new_paragraphs.sum(text => overlaps_in(text))
      == paragraphs.sum(text => overlaps_in(text))
  })
}

test "--ignore leaves the other pairs as they were, and loses no overlap from the counts" (
  world: World,
  ignored: JobIndex,
  limit: Limit,
) with scenarios {
  expect_only_ignored_pairs_go(world, ignored, limit)
}

test "on a busy night, --ignore keeps the other pairs and the total, on each clock" with scenarios {
  world = World { jobs: busy_jobs(), clock: each(ModelClock.all), first_day: 2, more_days: 0 }
  expect_only_ignored_pairs_go(world, each(0, 1, 2), 3)
}

test "every line of the report on a move is the model's" (
  world: World,
  move: ModelMove,
  limit: Limit,
) with scenarios {
  expect_model_report(model_move.with_movable_job(world, move), limit, move)
}

// Generated jobs are often not due, or leave no time clear. These leave several stretches.
fn gappy_world(clock: ModelClock, first_day: u8, hours: Hours) -> World {
  moved = ModelJob {
    minutes: :single,
    hours,
    days: :star,
    months: :star,
    weekdays: :star,
    takes: if hours is :two { :just_over } else { :brief },
  }

  jobs = [
    moved,
    ModelJob { ..moved, minutes: :ends, hours: :stepped, days: :odd, takes: :second },
    ModelJob { ..moved, minutes: :zero, hours: :night, weekdays: :weekend, takes: :half_hour },
  ]
  World { jobs, clock, first_day, more_days: 0 }
}

const move_first = ModelMove { job: 0, allows: [false, false, false] }

test "the report on a move among gaps is the model's, for each clock and date" with scenarios {
  world = gappy_world(each(ModelClock.all), each(1, 2, 3), each(Hours.two, :night))
  expect_model_report(world, 60, move_first)
}

// Edits the crontab as each row says, and reads the usual report. This doesn't use the model's
// rules.
fn expect_advice_works(world: World, move: ModelMove) {
  moved = model.place(move.job)
  allowed = [0, 1, 2].filter(job => move.allows[job]).map(job => model.place(job))
  with_machine(() => {
    advice = run_in_world(world, "{move.options()} --all", world.crontab()).stdout
    for row in advice.lines() {
      words = row.words().list()
      if words is not [_, "to", ..] { continue }
      edited = world.crontab().replace(
        "{world.jobs[move.job].fields()} job{move.job}",
        "{words[3..8].join(" ")} job{move.job}",
      )
      ran = run_in_world(world, "", edited)
      expect ran.exit_code == 0
      for line in ran.stdout.lines() {
        match line.words().list() {
          [a, "and", b, "overlap", ..] if a == moved => expect allowed.has(b)
          [a, "and", b, "overlap", ..] if b == moved => expect allowed.has(a)
          [a, "runs", "into", ..] if a == moved => expect allowed.has(a)
          [a, count, ..] if a == moved and line.starts_with("  stdin") => expect count != "0"
          else => {}
        }
      }
    }
  })
}

test "once a job is moved as advised, it runs, and only overlaps allowed jobs" (
  world: World,
  move: ModelMove,
) with scenarios {
  expect_advice_works(model_move.with_movable_job(world, move), move)
}

test "a job that's moved into a gap as advised runs, and overlaps nothing, on each clock"
    with scenarios {
  expect_advice_works(gappy_world(each(ModelClock.all), 2, each(Hours.two, :night)), move_first)
}
