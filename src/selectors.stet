// Reads the JOB in an option. Each option then asks its Selector about the jobs that it holds.
import ./crontab { Crontab, Entry }
import ./refusal { Refusal }

// What the JOB in an option such as `--duration JOB=LENGTH` stands for. A line's number is none if
// it's too large for any file.
pub type Selector = line(file_name: Text, line_number: Int?) | command_part(Text)

pub fn Selector.picks(self, entry: Entry) -> Bool {
  match self {
    :line(file_name, line_number) =>
      entry.line_number == line_number and entry.file_name == file_name
    :command_part(text) => entry.command.contains(text)
  }
}

pub fn Selector.why_no_job(self) -> Str {
  match self {
    :line(_, _) => "there's no job on that line"
    :command_part(_) => "no job has that FILE:LINE, or that text in its command"
  }
}

// The given names that are `name` itself, or failing that, those that add folders to it.
fn names_meant(name: Str, given: [Text]) -> List<Text> {
  exact = given.filter(other => other == name)
  if exact.is_empty() { given.filter(other => other.ends_with("/{name}")) } else { exact }
}

// Only the crontabs' names decide what a FILE:LINE means, so that editing one can't send an option
// to another. If FILE names any, it's never looked for in the commands, where db:5 would find the
// address db:5432.
pub fn parse(option: Str, text: Str, crontabs: [Crontab]) -> Selector {
  // It would be found in every command.
  if text.is_empty() {
    fail Refusal("{option}: JOB is empty: expected FILE:LINE or part of a command")
  }

  (name, some(digits)) = text.cut_last(':') else return :command_part(text)
  if digits.is_empty() or not digits.bytes.all(byte => byte.is_digit()) {
    return :command_part(text)
  }

  match names_meant(name, crontabs.map(tab => tab.name)) {
    [] => :command_part(text)
    [file_name] => :line(file_name, digits.parse_digits(10))
    several => {
      places = several.map(file_name => "{file_name}:{digits}").join(" or ")
      fail Refusal("{option} {text}: this could be {places}: give the file's folders too")
    }
  }
}
