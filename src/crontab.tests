fn summary(text: Str) -> List<Text> {
  parse("tab", text).map(entry => "{entry.place}|{entry.fields}|{entry.command}")
}

fn problems(text: Str) -> List<Text> {
  _ = parse("tab", text) catch refusal { return refusal.messages }
  []
}

test "comments, blank lines and variables are passed over, but keep their line numbers" {
  expect summary("# nightly\n\nMAILTO=ops\n PATH = /bin\n0 2 * * * backup")
    == ["tab:5|0 2 * * *|backup"]
  expect summary("") == []
}

test "fields are split at any blanks, and the command is kept as written" {
  expect summary("\t0\t2  * * *\t root  A=1 run # now \r\n")
    == ["tab:1|0 2 * * *|root  A=1 run # now"]
}

test "every line that can't be read is reported" {
  text = "@daily a\n0 2 * * *\n0 2 * * * fine\n0 24 * * * b\n0 2 * * mon c\nCRON_TZ=UTC\n"
  expect problems(text) == [
    "tab:1: nicknames such as @daily aren't supported: use five time fields",
    "tab:2: expected five time fields and a command",
    "tab:4: bad hour \"24\" (0-23): a number is out of range",
    "tab:5: bad weekday \"mon\" (0-7): expected numbers, as in 5, 1-5, 1,3 or */2 (names aren't supported)",
    "tab:6: CRON_TZ changes when jobs start, and isn't supported",
  ]
}

test "a duration comment applies only to the line just below it" {
  text = "#Duration: 45m\n0 1 * * * a\n0 2 * * * b\n# duration: 1h\n# 0 3 * * * off\n0 4 * * * c"
  expect parse("tab", text).map(entry => entry.noted_duration) == [some(2700), none, none]
  expect problems("# duration: long\n0 1 * * * a")
    == ["tab:2: bad duration on the line above: {lengths.advice}"]
}
