// Picks jobs as the options name them, and gives each crontab entry its usual duration.
import ./crontab { Crontab, Entry }
import ./lengths { Length }
import ./refusal { Refusal }

pub data Job {
  entry: Entry,
  duration: Length,
  has_default_duration: Bool = false,
  is_ignored: Bool = false,  // It still runs, but has no row under JOBS and no pair under OVERLAPS.
}

pub fn longest_duration(jobs: [Job]) -> Int {
  claim result >= 0 and every job in jobs { job.duration <= result }

  jobs.map(job => job.duration).max() else 0
}

// What the JOB in an option such as `--duration JOB=LENGTH` stands for. A line's number is none if
// it's too large for any file.
type Selector = line(file_name: Text, line_number: Int?) | command_part(Text)

fn Selector.selects(self, entry: Entry) -> Bool {
  match self {
    :line(file_name, line_number) =>
      entry.file_name == file_name and entry.line_number == line_number
    :command_part(text) => entry.command.contains(text)
  }
}

fn Selector.why_no_job(self) -> Str {
  match self {
    :line(_, _) => "there's no job on that line"
    :command_part(_) => "no job has that FILE:LINE, or that text in its command"
  }
}

// The given names that are `name` itself, or failing that, those that add folders to it.
fn names_meant(name: Str, given: [Text]) -> List<Text> {
  exact = given.filter(other => other == name)
  if exact.is_empty() { given.filter(other => other.ends_with("/{name}")) } else { exact }
}

// Only the crontabs' names decide what a FILE:LINE means, so that editing one can't send an option
// to another. If FILE names any, it's never looked for in the commands, where db:5 would find the
// address db:5432.
fn parse_selector(option: Str, text: Str, crontabs: [Crontab]) -> Selector {
  (name, some(digits)) = text.cut_last(':') else return :command_part(text)
  if digits.is_empty() or not digits.bytes.all(byte => byte.is_digit()) {
    return :command_part(text)
  }

  match names_meant(name, crontabs.map(tab => tab.name)) {
    [] => :command_part(text)
    [file_name] => :line(file_name, digits.parse_digits(10))
    several => {
      places = several.map(file_name => "{file_name}:{digits}").join(" or ")
      fail Refusal("{option} {text}: this could be {places}: give the file's folders too")
    }
  }
}

// The jobs that `text`, which is `option`'s JOB, picks, as positions among all the crontabs'
// entries. There's at least one.
pub fn pick(option: Str, text: Str, crontabs: [Crontab]) -> List<Size> {
  // It would be found in every command.
  if text.is_empty() {
    fail Refusal("{option}: JOB is empty: expected FILE:LINE or part of a command")
  }

  selector = parse_selector(option, text, crontabs)
  var picked = List<Size>(), position = 0
  for tab in crontabs {
    for entry in tab.entries {
      if selector.selects(entry) { picked.push(position) }
      position += 1
    }
  }

  if picked.is_empty() { fail Refusal("{option} {text}: {selector.why_no_job()}") }
  picked
}

// One use of `--duration JOB=LENGTH`.
data Setting { selector: Selector, duration: Length }

fn parse_setting(text: Str, crontabs: [Crontab]) -> Setting {
  // A command may have an = of its own, but a length can't.
  (job, length) = text.cut_last('=')
  if length is some(written) and not job.is_empty() {
    duration = lengths.parse(written) else fail Refusal("--duration {text}: {lengths.advice}")
    return Setting { selector: parse_selector("--duration", job, crontabs), duration }
  }

  fail Refusal("--duration {text}: expected JOB=LENGTH, as in backup=45m or crontab:12=45m")
}

// A job takes the last setting that selects it, or else its comment, or else the default.
pub fn with_durations(
  crontabs: [Crontab],
  setting_texts: [Text],
  default_text: Text?,
) -> List<Job> {
  entries = crontabs.flat_map(tab => tab.entries)
  settings = setting_texts.map(text => parse_setting(text, crontabs))
  default = default_text.map(text => {
    lengths.parse(text) else fail Refusal("--default-duration {text}: {lengths.advice}")
  })

  var jobs = List<Job>(), messages = List<Text>(), used = Set<Int>()
  for entry in entries {
    if settings.find_last_where(setting => setting.selector.selects(entry)) is some(index) {
      used.add(index)
      jobs.push(Job { entry, duration: settings[index].duration })
    } else if entry.noted_duration is some(duration) {
      jobs.push(Job { entry, duration })
    } else if default is some(duration) {
      jobs.push(Job { entry, duration, has_default_duration: true })
    } else {
      messages.push(
        "{entry.place()}: no duration: give --duration {entry.place()}=LENGTH or --default-duration"
          + ", or put \"# duration: LENGTH\" on the line above"
      )
    }
  }

  // A mistyped setting would otherwise leave its job with the default, and hide its overlaps.
  for index, setting in settings {
    if used.has(index) { continue }
    reason = if entries.any(entry => setting.selector.selects(entry)) {
      "later --duration options override it for every job that it matches"
    } else {
      setting.selector.why_no_job()
    }

    messages.push("--duration {setting_texts[index]}: {reason}")
  }

  if not messages.is_empty() { fail Refusal { messages } }
  jobs
}
