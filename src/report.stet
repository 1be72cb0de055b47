// Words the report.
import unicode
import ./crontab { Entry }
import ./jobs { Job }
import ./lengths

// Lines up the rows, and indents them. Text from a crontab can't send controls to the terminal.
fn columns(rows: [List<Text>], indent: Int) -> Text {
  var text = ""
  for line in unicode.format_table(rows, []).lines() { text.add("{" ".repeat(indent)}{line}\n") }
  text
}

// A tab is common in a command, and would otherwise be shown as a damaged character.
fn command_text(entry: Entry) -> Text { entry.command.replace("\t", " ") }

fn duration_text(job: Job) -> Text {
  lengths.format(job.duration) + if job.has_default_duration { " (default)" } else { "" }
}

fn jobs_section(jobs: [Job]) -> Text {
  if jobs.is_empty() { return "JOBS\n  None.\n" }
  var rows: List<List<Text>> = [["line", "takes", "schedule", "command"]]
  for job in jobs {
    rows.push([job.entry.place, duration_text(job), job.entry.fields, command_text(job.entry)])
  }

  "JOBS\n" + columns(rows, 2)
}

pub fn write(jobs: [Job]) -> Text { jobs_section(jobs) }
