// Gives each crontab entry its usual duration.
import ./crontab { Crontab }
import ./jobs { Job }
import ./lengths { Length }
import ./refusal { Refusal }
import ./selectors { Selector }

// One use of `--duration JOB=LENGTH`.
data Setting { selector: Selector, duration: Length }

fn parse_setting(text: Str, crontabs: [Crontab]) -> Setting {
  // A command may have an = of its own, but a length can't.
  (job, length) = text.cut_last('=')
  if length is some(written) and not job.is_empty() {
    duration = lengths.parse(written) else fail Refusal("--duration {text}: {lengths.advice}")
    return Setting { selector: selectors.parse("--duration", job, crontabs), duration }
  }

  fail Refusal("--duration {text}: expected JOB=LENGTH, as in backup=45m or crontab:12=45m")
}

// A job takes the last setting that picks it, or else its comment, or else the default.
pub fn timed_jobs(crontabs: [Crontab], setting_texts: [Text], default_text: Text?) -> List<Job> {
  entries = crontabs.flat_map(tab => tab.entries)
  settings = setting_texts.map(text => parse_setting(text, crontabs))
  default = default_text.map(text => {
    lengths.parse(text) else fail Refusal("--default-duration {text}: {lengths.advice}")
  })

  var jobs = List<Job>(), messages = List<Text>(), used = Set<Int>()
  for entry in entries {
    if settings.find_last_where(setting => setting.selector.picks(entry)) is some(index) {
      used.add(index)
      jobs.push(Job { entry, duration: settings[index].duration })
    } else if entry.noted_duration is some(duration) {
      jobs.push(Job { entry, duration })
    } else if default is some(duration) {
      jobs.push(Job { entry, duration, has_default_duration: true })
    } else {
      messages.push(
        "{entry.place()}: no duration: give --duration {entry.place()}=LENGTH or --default-duration"
          + ", or put \"# duration: LENGTH\" on the line above"
      )
    }
  }

  // A mistyped setting would otherwise leave its job with the default, and hide its overlaps.
  for index, setting in settings {
    if used.has(index) { continue }
    reason = if entries.any(entry => setting.selector.picks(entry)) {
      "later --duration options override it for every job that it matches"
    } else {
      setting.selector.why_no_job()
    }

    messages.push("--duration {setting_texts[index]}: {reason}")
  }

  if not messages.is_empty() { fail Refusal { messages } }
  jobs
}
