// Words the report.
import unicode
import ./crontab { Entry }

// Lines up the rows, and indents them. Text from a crontab can't send controls to the terminal.
fn columns(rows: [List<Text>], indent: Int) -> Text {
  var text = ""
  for line in unicode.format_table(rows, []).lines() { text.add("{" ".repeat(indent)}{line}\n") }
  text
}

// A tab is common in a command, and would otherwise be shown as a damaged character.
fn command_text(entry: Entry) -> Text { entry.command.replace("\t", " ") }

fn jobs_section(entries: [Entry]) -> Text {
  if entries.is_empty() { return "JOBS\n  None.\n" }
  var rows: List<List<Text>> = [["line", "schedule", "command"]]
  for entry in entries { rows.push([entry.place, entry.fields, command_text(entry)]) }
  "JOBS\n" + columns(rows, 2)
}

pub fn write(entries: [Entry]) -> Text { jobs_section(entries) }
