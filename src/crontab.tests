fn summary(text: Str) -> List<Text> {
  parse("tab", text).entries.map(entry => "{entry.place()}|{entry.fields}|{entry.command}")
}

pub fn problems(text: Str) -> List<Text> {
  _ = parse("tab", text) catch refusal { return refusal.messages }
  []
}

test "comments, blank lines and variables are passed over, but keep their line numbers" {
  expect summary("# nightly\n\nMAILTO=ops\n PATH = /bin\n0 2 * * * backup")
    == ["tab:5|0 2 * * *|backup"]
  expect summary("") == []
}

test "fields are split at any blanks, and the command is kept as written" {
  expect summary("\t0\t2  * * *\t root  A=1 run # now \r\n")
    == ["tab:1|0 2 * * *|root  A=1 run # now"]
}

test "every line that can't be read is reported" {
  text = "@daily a\n0 2 * * *\n0 2 * * * fine\n0 24 * * * b\n0 2 * * mon c\nCRON_TZ=UTC\n"
  expect problems(text) == [
    "tab:1: nicknames such as @daily aren't supported: use five time fields",
    "tab:2: expected five time fields and a command",
    "tab:4: bad hour \"24\" (0-23): a number is out of range",
    "tab:5: bad weekday \"mon\" (0-7): expected numbers, as in 5, 1-5, 1,3 or */2 (names aren't supported)",
    "tab:6: CRON_TZ changes when jobs start, and isn't supported",
  ]
}

test "a time field is never taken for the start of a command" {
  sixth = each("*", "?", "0", "2027", "1-5", "1,3", "*/2", "2027-2031/2")
  rest = each("", " run", "\t* run", " root run")
  expect problems("0 0 2 * * {sixth}{rest}").size == 1
}

test "a command may start like a time field" {
  command = each("7z a all", "2>/dev/null run", "/1/2", "*/run.sh", "-n run", "4store run")
  expect summary("0 0 2 * * {command}") == ["tab:1|0 0 2 * *|{command}"]
}

test "a variable that moves a job's start is refused, wherever and however it's set" {
  name = each("CRON_TZ", "RANDOM_DELAY")
  line = each("{name}=30", "\t{name} = \"30\"", "{name}=")
  problem = "{name} changes when jobs start, and isn't supported"
  expect problems("{line}\n0 2 * * * a") == ["tab:1: {problem}"]
  expect problems("0 2 * * * a\n{line}") == ["tab:2: {problem}"]
  expect summary("# {line}\nMY_{name}=30\n0 2 * * * {name}=30 a") == ["tab:3|0 2 * * *|{name}=30 a"]
}

table Line | text: Str {
  job      | "0 2 * * * A=1 run"
  bad_job  | "0 2 * * mon run"
  duration | " # duration: 2h"
  comment  | "# 0 3 * * * off"
  blank    | ""
  variable | "MAILTO=ops"
  delay    | "RANDOM_DELAY=30"
}

test "in every order of four lines, no job or duration is dropped without a word" {
  lines: List<Line> = [each(Line.all), each(Line.all), each(Line.all), each(Line.all)]
  var kept = List<(Text, Length?)>(), refused = List<Text>()
  for index, line in lines {
    place = "tab:{index + 1}"
    match line {
      :job => kept.push((place, if lines.get(index - 1) == :duration { 7200 } else { none }))
      :bad_job | :delay => refused.push(place)
      :duration => if lines.get(index + 1) is not some(:job | :bad_job) { refused.push(place) }
      :comment | :blank | :variable => {}
    }
  }

  text = lines.map(line => line.text).join("\n")
  expect problems(text).map(message => "{message.cut_text(": ").0}") == refused
  if refused.is_empty() {
    expect parse("tab", text).entries.map(entry => (entry.place(), entry.noted_duration)) == kept
  }
}
