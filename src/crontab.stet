// Reads the jobs out of a crontab file.
import ./duration_comments
import ./lengths { Length }
import ./refusal { Refusal }
import ./schedule { Schedule }

// A line that schedules a job. `fields` is its schedule as written.
pub data Entry {
  file_name: Text,
  line_number: Int,
  fields: Text,
  schedule: Schedule,
  command: Text,
  noted_duration: Length?,
}

// A line's FILE:LINE, by which the report and the refusals name it.
fn place_of(file_name: Str, line_number: Int) -> Text { "{file_name}:{line_number}" }

pub fn Entry.place(self) -> Text { place_of(@file_name, @line_number) }

// One input. `name` is what comes before the colon in its entries' places.
pub data Crontab {
  name: Text,
  entries: List<Entry>,
  tz_places: List<Text>,  // The lines that set TZ.
}

// These variables move a job's start, so a report that passed over them would be wrong.
const timing_variables: List<Text> = ["CRON_TZ", "RANDOM_DELAY"]

const blanks = ascii_set(" \t")
const field_characters = ascii_set("0123456789*?,-/")
const name_characters = ascii_set_where(c => c is 'a'..='z' | 'A'..='Z' | '0'..='9' | '_')

type BadLine { message: Text }

// Returns NAME for a line such as `NAME = value`.
fn variable_name(line: Str) -> Str? {
  (before, value) = line.cut('=')
  name = before.trim()
  is_name = not name.is_empty() and name.bytes.all(byte => name_characters.has(byte))
  if value is not none and is_name { name } else { none }
}

// Whether a line has to be read as a job, since it can't be anything else.
fn is_job_line(untrimmed: Str) -> Bool {
  line = untrimmed.trim()
  not line.is_empty() and not line.starts_with("#") and variable_name(line) is none
}

fn parse_duration_comment(line: Str) -> Length? {
  lengths.parse(try duration_comments.length_text(line))
    else fail BadLine { message: "bad duration on the line above: {lengths.advice}" }
}

// Some schedulers put seconds first or a year last. Read as five fields, such a line would be given
// the wrong times.
fn starts_with_time_field(command: Str) -> Bool {
  word = command[..command.find_in(blanks) else command.size]
  word.get(0) is some('0'..='9' | '*' | '?') and word.bytes.all(byte => field_characters.has(byte))
}

// Only the line just above can give the duration, so that a job that's commented out doesn't leave
// its duration to the next one.
fn parse_entry(file_name: Str, line_number: Int, line: Str, line_above: Str) -> Entry {
  if line.starts_with("@") {
    fail BadLine { message: "nicknames such as @daily aren't supported: use five time fields" }
  }

  var fields = List<Str>(), rest = line
  while fields.size < 5 {
    end = rest.find_in(blanks)
      else fail BadLine { message: "expected five time fields and a command" }
    fields.push(rest[..end])
    rest = rest[end..].trim_start()
  }

  parsed = schedule.parse(fields) catch bad { fail BadLine { message: bad.message() } }
  if starts_with_time_field(rest) {
    fail BadLine { message: "a sixth time field isn't supported: leave out seconds and years" }
  }

  noted_duration = parse_duration_comment(line_above)
  Entry {
    file_name,
    line_number,
    fields: fields.join(" "),
    schedule: parsed,
    command: rest,
    noted_duration,
  }
}

pub fn parse(file_name: Str, text: Str) -> Crontab {
  var entries = List<Entry>(), tz_places = List<Text>(), messages = List<Text>()
  lines = text.lines()
  for index, untrimmed in lines {
    line = untrimmed.trim()
    place = place_of(file_name, index + 1)
    if duration_comments.has_miswritten(line) {
      messages.push("{place}: write \"# duration: LENGTH\" on a line of its own, above the job")
    } else if is_job_line(line) {
      line_above = if index > 0 { lines[index - 1] } else { "" }
      entries.push(parse_entry(file_name, index + 1, line, line_above)) catch bad {
        messages.push("{place}: {bad.message}")
      }
    } else if variable_name(line) is some(name) and timing_variables.has(name) {
      messages.push("{place}: {name} changes when jobs start, and isn't supported")
    } else if variable_name(line) is some("TZ") {
      tz_places.push(place)
    } else if duration_comments.length_text(line) is not none
        and not is_job_line(lines.get(index + 1) else "") {
      // The job that it was meant for would get the default, which could hide its overlaps.
      messages.push("{place}: this duration sets nothing: put it just above its job, or remove it")
    }
  }

  if not messages.is_empty() { fail Refusal { messages } }
  Crontab { name: file_name, entries, tz_places }
}
