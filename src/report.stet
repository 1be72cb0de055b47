// Words the report. The sections are here in the order in which they're printed.
import unicode
import ./clock { Change, Clock, Instant, Offset, Reading }
import ./crontab { Crontab, Entry }
import ./day_reasons
import ./findings { ChangeEffects, Collision, Disturbed, Findings, OverlapSummary }
import ./inquiry { Inquiry }
import ./jobs { Job }
import ./lengths
import ./moves { Advice }
import ./overlaps { Overlap }
import ./readings
import ./runs { Run }
import ./stretches { Stretch }

// `limit` is the most entries that any list of recurring events shows.
pub fn write(inquiry: Inquiry, crontabs: [Crontab], findings: Findings, limit: Size) -> Text {
  sections: List<Text> = [
    heading(inquiry),
    jobs_section(inquiry.jobs, crontabs, findings.run_counts),
    match findings.answer {
      :overlaps(summary) => overlaps_section(inquiry, summary)
      :move(advice) => move_section(inquiry.jobs, advice, limit)
    },
    changes_section(inquiry, findings.changes, limit),
    assumptions_section(inquiry.jobs, crontabs),
  ]
  sections.join("\n")
}

// ---- What the sections share ----

// Lines up the rows, and indents them. Text from a crontab can't send controls to the terminal.
fn columns(rows: [List<Text>], indent: Int) -> Text {
  var text = ""
  for line in unicode.format_table(rows, []).lines() { text.add("{" ".repeat(indent)}{line}\n") }
  text
}

// An indented line that may name a crontab. format_table is only used to make it safe for the
// terminal, so that a name is spelled just as it is in the columns.
fn safe_line(text: Str, indent: Int) -> Text {
  " ".repeat(indent) + unicode.format_table([["{text}"]], [])
}

fn left_out(count: Int) -> Text { "... and {count.with_commas()} more (--all lists them)" }

// Ends a list of `size` entries. It's empty if they were all shown.
fn left_out_line(size: Size, limit: Size, indent: Int) -> Text {
  if size > limit { "{" ".repeat(indent)}{left_out(size - limit)}\n" } else { "" }
}

// A tab is common in a command, and would otherwise be shown as a damaged character.
fn command_text(entry: Entry) -> Text { entry.command.replace("\t", " ") }

fn job_lines(jobs: [Job], indent: Int) -> Text {
  columns(jobs.map(job => [job.entry.place(), job.entry.fields, command_text(job.entry)]), indent)
}

fn day_reason(job: Job, reading: Reading) -> Text {
  day_reasons.explain(job.entry.schedule, readings.date_of(reading))
}

fn reading_with_offset(reading: Reading, offset: Offset) -> Text {
  "{readings.format(reading)} {readings.format_offset(offset)}"
}

// ---- The first line ----

fn heading(inquiry: Inquiry) -> Text {
  first = readings.format_date(inquiry.first_date)
  last = readings.format_date(inquiry.last_date)
  dates = if first == last { "on {first}" } else { "from {first} through {last}" }
  offset = readings.format_offset(inquiry.clock.offset_at(inquiry.span().start))
  "Cron runs {dates}, local time (starting at UTC{offset})\n"
}

// ---- JOBS ----

fn duration_text(job: Job) -> Text {
  lengths.format(job.duration) + if job.has_default_duration { " (default)" } else { "" }
}

fn jobs_table(jobs: [Job], run_counts: [Int]) -> Text {
  if jobs.is_empty() { return "  None.\n" }
  var rows: List<List<Text>> = [["line", "runs", "takes", "schedule", "command"]]
  for index, job in jobs {
    if job.is_ignored { continue }
    count = run_counts[index].with_commas()
    rows.push([
      job.entry.place(),
      count,
      duration_text(job),
      job.entry.fields,
      command_text(job.entry),
    ])
  }

  columns(rows, 2)
}

fn jobs_section(jobs: [Job], crontabs: [Crontab], run_counts: [Int]) -> Text {
  var text = "JOBS\n" + jobs_table(jobs, run_counts)
  ignored = jobs.filter(job => job.is_ignored).map(job => job.entry.place())
  if not ignored.is_empty() {
    text.add(safe_line("Ignored jobs: {ignored.size.with_commas()} ({ignored.join(", ")})", 2))
  }

  // An input with no jobs may be a command that failed, so the report mustn't seem to cover it.
  for tab in crontabs {
    if tab.entries.is_empty() { text.add(safe_line("{tab.name} has no jobs.", 2)) }
  }

  text
}

// ---- OVERLAPS ----

fn instant_text(clock: Clock, instant: Instant) -> Text {
  offset = clock.offset_at(instant)
  reading_with_offset(instant + offset, offset)
}

// The end has its own offset only if the clock changed during the run.
fn run_times(clock: Clock, run: Run) -> Text {
  end_offset = clock.offset_at(run.end)
  var end = readings.format_beside(run.end + end_offset, run.reading())
  if end_offset != run.offset { end.add(" {readings.format_offset(end_offset)}") }
  "{reading_with_offset(run.reading(), run.offset)} to {end}"
}

fn run_row(inquiry: Inquiry, run: Run) -> List<Text> {
  job = inquiry.jobs[run.job]
  var reason = day_reason(job, run.reading())
  if inquiry.clock.find(run.reading()) is :twice(first, _) {
    reason.add(if run.start == first { "; repeated, 1st run" } else { "; repeated, 2nd run" })
  }

  [job.entry.place(), run_times(inquiry.clock, run), reason]
}

fn overlap_part(inquiry: Inquiry, overlap: Overlap) -> Text {
  start = instant_text(inquiry.clock, overlap.later.start)
  cause = if overlap.is_due_to_clock() { ", only because the clock changed" } else { "" }
  rows = columns([run_row(inquiry, overlap.earlier), run_row(inquiry, overlap.later)], 6)
  "    {start} for {lengths.format(overlap.length())}{cause}\n{rows}"
}

fn collision_heading(inquiry: Inquiry, collision: Collision) -> Text {
  first = inquiry.jobs[collision.first_job]
  second = inquiry.jobs[collision.second_job]
  is_own = collision.first_job == collision.second_job
  var summary = if is_own {
    "{first.entry.place()} runs into its own later start"
  } else {
    "{first.entry.place()} and {second.entry.place()} overlap"
  }

  longest = lengths.format(collision.longest)
  if collision.count() == 1 {
    summary.add(" once, for {longest}")
  } else {
    summary.add(" {collision.count().with_commas()} times, for up to {longest}")
    if collision.due_to_clock_count > 0 {
      summary.add(" ({collision.due_to_clock_count.with_commas()} only because the clock changed)")
    }
  }

  safe_line("{summary}.", 2)
    + if is_own { job_lines([first], 4) } else { job_lines([first, second], 4) }
}

fn collision_part(inquiry: Inquiry, collision: Collision) -> Text {
  var text = collision_heading(inquiry, collision)
  for overlap in collision.listed { text.add(overlap_part(inquiry, overlap)) }
  hidden = collision.count() - collision.listed.size
  if hidden > 0 {
    last = instant_text(inquiry.clock, collision.last_start)
    text.add("    {left_out(hidden)}. The last of all is at {last}.\n")
  }

  text
}

fn still_going_warnings(jobs: [Job], gets_warning: [Bool]) -> Text {
  note = "is still going when the range ends. A later --to would show any overlaps after that."
  var text = ""
  for index, job in jobs {
    if gets_warning[index] { text.add(safe_line("{job.entry.place()} {note}", 2)) }
  }

  text
}

fn overlaps_section(inquiry: Inquiry, summary: OverlapSummary) -> Text {
  var parts = summary.collisions.map(collision => collision_part(inquiry, collision))
  if summary.ignored_count > 0 {
    parts.push("  Overlaps with ignored jobs: {summary.ignored_count.with_commas()}\n")
  }

  if parts.is_empty() { parts.push("  None in this range.\n") }
  if summary.gets_warning.has(true) {
    parts.push(still_going_warnings(inquiry.jobs, summary.gets_warning))
  }

  "OVERLAPS\n" + parts.join("\n")
}

// ---- MOVE, in place of OVERLAPS ----

fn slot_text(entry: Entry, slot: Int) -> Text {
  if entry.schedule.can_move_hour() {
    readings.format_time(slot * 60)
  } else {
    ":{slot.zero_pad(2)}"
  }
}

// The fields that can't move stay as they were written.
fn moved_fields(entry: Entry, slot: Int) -> Text {
  var fields: List<Text> = entry.fields.split(' ').map(field => "{field}")
  fields[0] = "{slot % 60}"
  if entry.schedule.can_move_hour() { fields[1] = "{slot / 60}" }
  fields.join(" ")
}

fn distance_text(minutes: Int) -> Text {
  if minutes == 0 { return "as now" }
  "{lengths.format(minutes.abs() * 60)} {if minutes > 0 { "later" } else { "earlier" }}"
}

fn stretch_row(entry: Entry, stretch: Stretch) -> List<Text> {
  [
    "{slot_text(entry, stretch.first)} to {slot_text(entry, stretch.last)}",
    moved_fields(entry, stretch.nearest),
    distance_text(stretch.nearest - entry.schedule.present_slot()),
  ]
}

fn clear_times_part(entry: Entry, clear: [Stretch], limit: Size) -> Text {
  rows = clear.first_items(limit).map(stretch => stretch_row(entry, stretch))
  columns(rows, 4) + left_out_line(clear.size, limit, 4)
}

fn obstacles_part(jobs: [Job], advice: Advice, limit: Size) -> Text {
  tried = jobs[advice.move.job].entry.schedule.slot_count().with_commas()
  var text = "    No time is clear.\n"
  for obstacle in advice.obstacles.first_items(limit) {
    place = jobs[obstacle.job].entry.place()
    count = obstacle.count.with_commas()
    text.add(safe_line("{place} is in the way at {count} of {tried} times.", 4))
  }

  text + left_out_line(advice.obstacles.size, limit, 4)
}

fn move_section(jobs: [Job], advice: Advice, limit: Size) -> Text {
  job = jobs[advice.move.job]
  var text = "MOVE\n" + job_lines([job], 2)
  if not advice.move.allowed.is_empty() {
    places = advice.move.allowed.map(index => jobs[index].entry.place()).join(", ")
    text.add(safe_line("It may overlap {places}.", 2))
  }

  if advice.stretches.is_empty() { return text + obstacles_part(jobs, advice, limit) }
  text + clear_times_part(job.entry, advice.stretches, limit)
}

// ---- CLOCK CHANGES ----

fn change_heading(change: Change) -> Text {
  old_reading = change.at + change.before
  new_reading = change.at + change.after
  verb = if new_reading > old_reading { "jumps forward" } else { "goes back" }
  offsets = "{readings.format_offset(change.before)} to {readings.format_offset(change.after)}"
  target = readings.format_beside(new_reading, old_reading)
  "  At {readings.format(old_reading)} the clock {verb} to {target} ({offsets}).\n"
}

fn disturbed_runs(inquiry: Inquiry, disturbed: Disturbed, limit: Size) -> Text {
  job = inquiry.jobs[disturbed.job]
  var rows = List<List<Text>>()
  for reading in disturbed.readings.first_items(limit) {
    reason = day_reason(job, reading)
    match inquiry.clock.find(reading) {
      :skipped(_) => rows.push(["skipped", readings.format(reading), reason])
      :twice(first, second) => {
        rows.push(["repeated, 1st run", reading_with_offset(reading, reading - first), reason])
        rows.push(["repeated, 2nd run", reading_with_offset(reading, reading - second), reason])
      }
      :once(_) => panic("a change skips or repeats each reading from its low to its high")
    }
  }

  job_lines([job], 4) + columns(rows, 6) + left_out_line(disturbed.readings.size, limit, 6)
}

fn change_part(inquiry: Inquiry, effects: ChangeEffects, limit: Size) -> Text {
  var text = change_heading(effects.change)
  if effects.disturbed.is_empty() { text.add("    No run in this range is due in that time.\n") }
  for disturbed in effects.disturbed { text.add(disturbed_runs(inquiry, disturbed, limit)) }
  text
}

fn changes_section(inquiry: Inquiry, changes: [ChangeEffects], limit: Size) -> Text {
  parts = changes.map(effects => change_part(inquiry, effects, limit))
  "CLOCK CHANGES\n" + if parts.is_empty() { "  None in this range.\n" } else { parts.join("\n") }
}

// ---- ASSUMPTIONS ----

const assumptions = """
  ASSUMPTIONS
    Real schedulers vary around clock changes. This report assumes one that follows the clock:
    a run in time that's jumped over is skipped, and a run in time that occurs twice runs twice.
    Yours may instead run a skipped job just after the jump, or run a repeated job only once.
    Each run starts on time, even if the last is still going, and takes its duration in real time.

  """

const star_note =
  "As in crontab(5), a day field that starts with * isn't restricted, so both must match in:"

// The usual Linux crons only hand TZ to the commands, but some others schedule by it.
const tz_note = "sets TZ, which is taken to change what the commands see, and not when they start."

fn assumptions_section(jobs: [Job], crontabs: [Crontab]) -> Text {
  var text = "{assumptions}"
  surprising = jobs.filter(job => day_reasons.needs_both_fields(job.entry.schedule))
  if not surprising.is_empty() { text.add("  {star_note}\n{job_lines(surprising, 4)}") }
  for tab in crontabs {
    for place in tab.tz_places { text.add(safe_line("{place} {tz_note}", 2)) }
  }

  text
}
