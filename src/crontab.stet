// Reads the jobs out of a crontab file.
import ./refusal { Refusal }
import ./schedule { Schedule }

// A line that schedules a job. `place` is its FILE:LINE, and `fields` is its schedule as written.
pub data Entry { place: Text, fields: Text, schedule: Schedule, command: Text }

// These variables move a job's start, so a report that passed over them would be wrong.
const timing_variables: List<Text> = ["CRON_TZ", "RANDOM_DELAY"]

const blanks = ascii_set(" \t")
const name_characters = ascii_set_where(c => c is 'a'..='z' | 'A'..='Z' | '0'..='9' | '_')

type BadLine { message: Text }

// Returns NAME for a line such as `NAME = value`.
fn variable_name(line: Str) -> Str? {
  (before, value) = line.cut('=')
  name = before.trim()
  is_name = not name.is_empty() and name.bytes.all(byte => name_characters.has(byte))
  if value is not none and is_name { name } else { none }
}

fn parse_entry(place: Str, line: Str) -> Entry {
  if line.starts_with("@") {
    fail BadLine { message: "nicknames such as @daily aren't supported: use five time fields" }
  }

  var fields = List<Str>(), rest = line
  while fields.size < 5 {
    end = rest.find_in(blanks)
      else fail BadLine { message: "expected five time fields and a command" }
    fields.push(rest[..end])
    rest = rest[end..].trim_start()
  }

  parsed = schedule.parse(fields) catch bad { fail BadLine { message: bad.message() } }
  Entry { place, fields: fields.join(" "), schedule: parsed, command: rest }
}

pub fn parse(file_name: Str, text: Str) -> List<Entry> {
  var entries = List<Entry>(), messages = List<Text>()
  for index, untrimmed in text.lines() {
    line = untrimmed.trim()
    place = "{file_name}:{index + 1}"
    if line.is_empty() or line.starts_with("#") { continue }

    if variable_name(line) is some(name) {
      if timing_variables.has(name) {
        messages.push("{place}: {name} changes when jobs start, and isn't supported")
      }

      continue
    }

    entries.push(parse_entry(place, line)) catch bad { messages.push("{place}: {bad.message}") }
  }

  if not messages.is_empty() { fail Refusal { messages } }
  entries
}
