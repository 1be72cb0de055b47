// The report that the model in model.tests expects, from README.md and NOTES.md. It calls none of
// the program's code, and puts just one space between columns.
import ./model { ModelJob, ModelOverlap, ModelRun, World, offset_text, place, ticks, time_text }
import ./model_move { ModelMove }

const weekdays: List<Text> = ["Sun", "Mon", "Tue", "Wed", "Thu", "Fri", "Sat"]

fn day_text(minute: Int) -> Text {
  "{weekdays[model.weekday_of(minute)]} {model.date_text(minute)}"
}

fn minute_text(minute: Int) -> Text { "{day_text(minute)} {time_text(minute)}" }

fn beside(minute: Int, shown: Int) -> Text {
  if day_text(minute) == day_text(shown) { time_text(minute) } else { minute_text(minute) }
}

fn length_text(seconds: Int) -> Text {
  parts = [(seconds / 3600, "h"), (seconds % 3600 / 60, "m"), (seconds % 60, "s")]
  parts.filter(part => part.0 > 0).map(part => "{part.0}{part.1}").join("")
}

fn offset_at(world: World, tick: Int) -> Text {
  offset_text(world.clock.offset + world.shift_at(tick))
}

fn tick_text(world: World, tick: Int) -> Text {
  "{minute_text(world.reading(tick))} {offset_at(world, tick)}"
}

// The ticks at which the clock shows a minute. No clock in the model is moved by more than a day.
fn showings(world: World, minute: Int) -> List<Int> {
  List.filled_by(2881, index => minute - 1440 + index).filter(tick => world.reading(tick) == minute)
}

fn job_line(world: World, job: Int) -> Text { "{place(job)} {world.jobs[job].fields()} job{job}" }

fn reason(world: World, job: Int, minute: Int) -> Text {
  day = "day of month ({model.month_and_day(minute).1})"
  weekday = "weekday ({weekdays[model.weekday_of(minute)]})"
  match (world.jobs[job].is_on_day(minute), world.jobs[job].is_on_weekday(minute)) {
    (none, none) => "any day matches"
    (some(true), none) => "{day} matched"
    (none, some(true)) => "{weekday} matched"
    (some(true), some(true)) => "{day} and {weekday} both matched"
    (some(true), some(false)) => "{day} matched, not weekday"
    (some(false), some(true)) => "{weekday} matched, not day of month"
    else => panic("the job isn't due on that day")
  }
}

fn run_line(world: World, run: ModelRun) -> Text {
  end_tick = run.end.floor_div(60)
  var line = "{place(run.job)} {tick_text(world, run.tick)} to "
  line.add(beside(world.reading(end_tick), run.minute))
  if run.end.floor_mod(60) > 0 { line.add(":{run.end.floor_mod(60).zero_pad(2)}") }
  if world.shift_at(end_tick) != world.shift_at(run.tick) {
    line.add(" {offset_at(world, end_tick)}")
  }

  line.add(" {reason(world, run.job, run.minute)}")
  if showings(world, run.minute) is [first, _] {
    line.add("; repeated, {if run.tick == first { "1st" } else { "2nd" }} run")
  }

  line
}

fn jobs_of(overlap: ModelOverlap) -> (Int, Int) {
  (min(overlap.earlier.job, overlap.later.job), max(overlap.earlier.job, overlap.later.job))
}

fn longest(group: [ModelOverlap]) -> Int { group.map(overlap => overlap.seconds).max() else 0 }

fn group_lines(world: World, group: [ModelOverlap], limit: Int) -> List<Text> {
  (a, b) = jobs_of(group[0])
  subject = if a == b {
    "{place(a)} runs into its own later start"
  } else {
    "{place(a)} and {place(b)} overlap"
  }

  how_often = if group.size == 1 {
    "once, for"
  } else {
    "{group.size.with_commas()} times, for up to"
  }

  blamed = group.count(overlap => overlap.is_due_to_clock)
  note = if blamed > 0 and group.size > 1 {
    " ({blamed} only because the clock changed)"
  } else {
    ""
  }

  var lines: List<Text> = [
    "{subject} {how_often} {length_text(longest(group))}{note}.",
    job_line(world, a),
  ]
  if a != b { lines.push(job_line(world, b)) }

  var hidden = 0
  for index, overlap in group {
    if group[..index].count(other => other.is_due_to_clock == overlap.is_due_to_clock) >= limit {
      hidden += 1
      continue
    }

    cause = if overlap.is_due_to_clock { ", only because the clock changed" } else { "" }
    lines.push("{tick_text(world, overlap.later.tick)} for {length_text(overlap.seconds)}{cause}")
    lines.append([run_line(world, overlap.earlier), run_line(world, overlap.later)])
  }

  if hidden > 0 {
    last = tick_text(world, group[group.size - 1].later.tick)
    lines.push(
      "... and {hidden.with_commas()} more (--all lists them). The last of all is at {last}."
    )
  }

  lines
}

fn overlap_lines(world: World, overlaps: [ModelOverlap], limit: Int, ignored: [Int]) -> List<Text> {
  if overlaps.is_empty() { return ["None in this range."] }
  groups = overlaps.group_by(overlap => jobs_of(overlap)).values()
  var lines = List<Text>(), dropped = 0
  for group in groups.sorted_by(group => (-longest(group), jobs_of(group[0]))) {
    (a, b) = jobs_of(group[0])
    if ignored.has(a) or ignored.has(b) {
      dropped += group.size
    } else {
      lines.append(group_lines(world, group, limit))
    }
  }

  if dropped > 0 {
    lines.push("Overlaps with ignored jobs: {dropped.with_commas()}")
  }

  lines
}

fn still_going_lines(world: World, ignored: [Int]) -> List<Text> {
  warning = "is still going when the range ends. A later --to would show any overlaps after that."
  going = [0, 1, 2].filter(job => not ignored.has(job) and world.is_still_going(job))
  going.map(job => "{place(job)} {warning}")
}

fn shortened(lines: [Text], limit: Int) -> List<Text> {
  var listed = copy lines.first_items(limit)
  if lines.size > limit {
    listed.push("... and {lines.size - limit} more (--all lists them)")
  }

  listed
}

// It goes out from the present time, earlier before later, and gives each stretch as it's met.
fn clear_lines(job: ModelJob, is_clear: [Bool]) -> List<Text> {
  var lines = List<Text>(), given = Set<Int>()
  for distance in 0..is_clear.size {
    for (sign, direction) in [(-1, "earlier"), (1, "later")] {
      time = model_move.present_time(job) + sign * distance
      if is_clear.get(time) != true or given.has(time) { continue }
      var first = time, last = time
      while is_clear.get(first - 1) == true { first -= 1 }
      while is_clear.get(last + 1) == true { last += 1 }
      for inside in first..=last { given.add(inside) }

      how_far = if distance == 0 { "as now" } else { "{length_text(distance * 60)} {direction}" }
      days = "{job.days.text} {job.months.text} {job.weekdays.text}"
      lines.push(
        if is_clear.size == 1440 {
          "{time_text(first)} to {time_text(last)} {time % 60} {time / 60} {days} {how_far}"
        } else {
          ":{first.zero_pad(2)} to :{last.zero_pad(2)} {time} {job.hours.text} {days} {how_far}"
        }
      )
    }
  }

  lines
}

fn move_lines(world: World, move: ModelMove, limit: Int) -> List<Text> {
  var lines: List<Text> = [job_line(world, move.job)]
  allowed = [0, 1, 2].filter(job => move.allows[job]).map(job => place(job))
  if not allowed.is_empty() { lines.push("It may overlap {allowed.join(", ")}.") }

  tried = model_move.try_every_time(world, move)
  rows = clear_lines(world.jobs[move.job], tried.map(verdict => verdict.is_clear))
  if not rows.is_empty() { return lines + shortened(rows, limit) }

  var in_the_way = List<Text>()
  counts = [0, 1, 2].map(job => tried.count(verdict => verdict.in_the_way.has(job)))
  for count in reverse 1..=tried.size {
    for job in [0, 1, 2].filter(job => counts[job] == count) {
      in_the_way.push(
        "{place(job)} is in the way at {count.with_commas()} of {tried.size.with_commas()} times."
      )
    }
  }

  lines.push("No time is clear.")
  lines + shortened(in_the_way, limit)
}

fn disturbed_lines(world: World, job: Int, due: [Int], limit: Int) -> List<Text> {
  var lines: List<Text> = [job_line(world, job)]
  for minute in due.first_items(limit) {
    why = reason(world, job, minute)
    if showings(world, minute) is [first, second] {
      lines.push("repeated, 1st run {tick_text(world, first)} {why}")
      lines.push("repeated, 2nd run {tick_text(world, second)} {why}")
    } else {
      lines.push("skipped {minute_text(minute)} {why}")
    }
  }

  if due.size > limit {
    lines.push("... and {due.size - limit} more (--all lists them)")
  }

  lines
}

fn change_lines(world: World, limit: Int) -> List<Text> {
  var lines = List<Text>()
  for tick in ticks[1..] {
    (from, to) = (world.reading(tick - 1) + 1, world.reading(tick))
    minutes = List
      .filled_by((to - from).abs(), index => min(from, to) + index)
      .filter(minute => world.is_in_range(minute))
    if minutes.is_empty() { continue }

    verb = if to > from { "jumps forward" } else { "goes back" }
    offsets = "{offset_at(world, tick - 1)} to {offset_at(world, tick)}"
    lines.push("At {minute_text(from)} the clock {verb} to {beside(to, from)} ({offsets}).")
    size_before = lines.size
    for index, job in world.jobs {
      due = minutes.filter(minute => job.is_due(minute))
      if not due.is_empty() { lines.append(disturbed_lines(world, index, due, limit)) }
    }

    if lines.size == size_before { lines.push("No run in this range is due in that time.") }
  }

  if lines.is_empty() { ["None in this range."] } else { lines }
}

fn heading(world: World) -> Text {
  (first, last) = (day_text(world.first_minute()), day_text(world.last_minute()))
  dates = if first == last { "on {first}" } else { "from {first} through {last}" }
  start = ticks.first_where(tick => world.reading(tick) >= world.first_minute())
    else panic("the model's clock gets to every date in the range")
  "Cron runs {dates}, local time (starting at UTC{offset_at(world, start)})"
}

fn assumption_lines(world: World) -> List<Text> {
  var lines: List<Text> = [
    "Real schedulers vary around clock changes. This report assumes one that follows the clock:",
    "a run in time that's jumped over is skipped, and a run in time that occurs twice runs twice.",
    "Yours may instead run a skipped job just after the jump, or run a repeated job only once.",
    "Each run starts on time, even if the last is still going, and takes its duration in real time.",
  ]
  needing_both = [0, 1, 2].filter(index => {
    job = world.jobs[index]
    job.has_stepped_star() and job.days is not :star and job.weekdays is not :star
  })

  if needing_both.is_empty() { return lines }
  lines.push(
    "As in crontab(5), a day field that starts with * isn't restricted, so both must match in:"
  )
  lines + needing_both.map(index => job_line(world, index))
}

// The report's lines, without the blank ones.
pub fn expected_lines(world: World, limit: Int, move: ModelMove?, ignored: [Int]) -> List<Text> {
  watched = world.watch()
  var lines: List<Text> = [heading(world), "JOBS", "line runs takes schedule command"]
  for index, job in world.jobs {
    if ignored.has(index) { continue }
    takes = length_text(job.seconds())
    lines.push("{place(index)} {watched.run_counts[index]} {takes} {job.fields()} job{index}")
  }

  named = [0, 1, 2].filter(job => ignored.has(job)).map(job => place(job))
  if not named.is_empty() {
    lines.push("Ignored jobs: {named.size} ({named.join(", ")})")
  }

  if world.has_placeholder { lines.push("placeholder has no jobs.") }
  if move is some(asked) {
    lines.push("MOVE")
    lines.append(move_lines(world, asked, limit))
  } else {
    lines.push("OVERLAPS")
    lines.append(overlap_lines(world, watched.overlaps, limit, ignored))
    lines.append(still_going_lines(world, ignored))
  }

  lines.push("CLOCK CHANGES")
  lines.append(change_lines(world, limit))
  lines.push("ASSUMPTIONS")
  lines.append(assumption_lines(world))
  if world.sets_tz {
    lines.push(
      "stdin:1 sets TZ, which is taken to change what the commands see, and not when they start."
    )
  }

  lines
}
