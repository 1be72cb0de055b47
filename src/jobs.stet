// Gives each crontab entry its usual duration.
import ./crontab { Entry }
import ./lengths { Length }
import ./refusal { Refusal }

pub data Job { entry: Entry, duration: Length, has_default_duration: Bool = false }

pub fn longest_duration(jobs: [Job]) -> Int {
  claim result >= 0 and every job in jobs { job.duration <= result }

  jobs.map(job => job.duration).max() else 0
}

// One use of `--duration JOB=LENGTH`.
data Setting { selector: Text, duration: Length }

fn parse_setting(text: Str) -> Setting {
  // A command may have an = of its own, but a length can't.
  (selector, length) = text.cut_last('=')
  if length is some(written) and not selector.is_empty() {
    duration = lengths.parse(written) else fail Refusal("--duration {text}: {lengths.advice}")
    return Setting { selector, duration }
  }

  fail Refusal("--duration {text}: expected JOB=LENGTH, as in backup=45m or crontab:12=45m")
}

fn Setting.selects(self, entry: Entry) -> Bool {
  entry.place == @selector
    or entry.place.ends_with("/{@selector}")
    or entry.command.contains(@selector)
}

// A job takes the last setting that selects it, or else its comment, or else the default.
pub fn with_durations(entries: [Entry], setting_texts: [Text], default_text: Text?) -> List<Job> {
  settings = setting_texts.map(text => parse_setting(text))
  default = default_text.map(text => {
    lengths.parse(text) else fail Refusal("--default-duration {text}: {lengths.advice}")
  })

  var jobs = List<Job>(), messages = List<Text>(), used = Set<Int>()
  for entry in entries {
    if settings.find_last_where(setting => setting.selects(entry)) is some(index) {
      used.add(index)
      jobs.push(Job { entry, duration: settings[index].duration })
    } else if entry.noted_duration is some(duration) {
      jobs.push(Job { entry, duration })
    } else if default is some(duration) {
      jobs.push(Job { entry, duration, has_default_duration: true })
    } else {
      messages.push(
        "{entry.place}: no duration: give --duration {entry.place}=LENGTH or --default-duration"
          + ", or put \"# duration: LENGTH\" on the line above"
      )
    }
  }

  // A mistyped setting would otherwise leave its job with the default, and hide its overlaps.
  for index, setting in settings {
    if used.has(index) { continue }
    reason = if entries.any(entry => setting.selects(entry)) {
      "later --duration options override it for every job that it matches"
    } else {
      "no job has that FILE:LINE, or that text in its command"
    }

    messages.push("--duration {setting_texts[index]}: {reason}")
  }

  if not messages.is_empty() { fail Refusal { messages } }
  jobs
}
