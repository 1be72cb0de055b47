// Words the report.
import unicode
import ./clock { Change }
import ./crontab { Entry }
import ./findings { Findings }
import ./inquiry { Inquiry }
import ./jobs { Job }
import ./lengths
import ./readings

// Lines up the rows, and indents them. Text from a crontab can't send controls to the terminal.
fn columns(rows: [List<Text>], indent: Int) -> Text {
  var text = ""
  for line in unicode.format_table(rows, []).lines() { text.add("{" ".repeat(indent)}{line}\n") }
  text
}

// A tab is common in a command, and would otherwise be shown as a damaged character.
fn command_text(entry: Entry) -> Text { entry.command.replace("\t", " ") }

fn duration_text(job: Job) -> Text {
  lengths.format(job.duration) + if job.has_default_duration { " (default)" } else { "" }
}

fn jobs_section(jobs: [Job], run_counts: [Int]) -> Text {
  if jobs.is_empty() { return "JOBS\n  None.\n" }
  var rows: List<List<Text>> = [["line", "runs", "takes", "schedule", "command"]]
  for index, job in jobs {
    count = run_counts[index].with_commas()
    rows.push([
      job.entry.place,
      count,
      duration_text(job),
      job.entry.fields,
      command_text(job.entry),
    ])
  }

  "JOBS\n" + columns(rows, 2)
}

fn heading(inquiry: Inquiry) -> Text {
  first = readings.format_date(inquiry.first_date)
  last = readings.format_date(inquiry.last_date)
  dates = if first == last { "on {first}" } else { "from {first} through {last}" }
  offset = readings.format_offset(inquiry.clock.offset_at(inquiry.span().start))
  "Cron runs {dates}, local time (starting at UTC{offset})\n"
}

fn change_heading(change: Change) -> Text {
  old_reading = change.at + change.before
  new_reading = change.at + change.after
  verb = if new_reading > old_reading { "jumps forward" } else { "goes back" }
  offsets = "{readings.format_offset(change.before)} to {readings.format_offset(change.after)}"
  target = readings.format_beside(new_reading, old_reading)
  "  At {readings.format(old_reading)} the clock {verb} to {target} ({offsets}).\n"
}

fn changes_section(inquiry: Inquiry) -> Text {
  parts = inquiry.changes().map(change => change_heading(change))
  "CLOCK CHANGES\n" + if parts.is_empty() { "  None in this range.\n" } else { parts.join("\n") }
}

pub fn write(inquiry: Inquiry, findings: Findings) -> Text {
  sections: List<Text> = [
    heading(inquiry),
    jobs_section(inquiry.jobs, findings.run_counts),
    changes_section(inquiry),
  ]
  sections.join("\n")
}
