// Which comments a crontab is refused for, which it reads, and which it passes over.
import ./crontab { parse, problems }

test "a duration comment applies only to the line just below it" {
  text = "#Duration: 45m\n0 1 * * * a\n0 2 * * * b\n# 0 3 * * * off\n0 4 * * * c"
  expect parse("tab", text).entries.map(entry => entry.noted_duration) == [some(2700), none, none]
  expect problems("# duration: long\n0 1 * * * a")
    == ["tab:2: bad duration on the line above: {lengths.advice}"]
}

const sets_nothing = "this duration sets nothing: put it just above its job, or remove it"

test "a duration comment that isn't just above a job is refused" {
  between = each("", " \t", "# nightly", "# 0 3 * * * off", "MAILTO=ops", "# duration: 1h")
  expect problems("# duration: {each("2h", "long")}\n{between}\n0 4 * * * a")
    == ["tab:1: {sets_nothing}"]
  expect problems("0 4 * * * a\n# duration: 2h{each("", "\n")}") == ["tab:2: {sets_nothing}"]
}

test "a duration comment in another form is refused, but prose and commands aren't" {
  line = each("# duration 2h", "#Duration=2h", "## duration: 2h", "0 1 * * * a\t# duration: 2h")
  expect problems("{line}\n0 4 * * * b")
    == ["tab:1: write \"# duration: LENGTH\" on a line of its own, above the job"]
  expect problems(
    each(
      "# duration varies",
      "# duration",
      "# durations of 2h are normal",
      "# DURATION_LIMIT=30",
      "# 0 1 * * * record --duration 30",
      "0 1 * * * curl a/#duration=2h",
      "0 1 * * * a duration=2h",
    )
  ) == []
}

// A no-break space is easily typed after a #, and looks like any other.
test "however a comment gives a duration, its job gets it or the line is refused" {
  before = each("", "# nightly ", "0 1 * * * a ", "0 1 * * * a;")
  opening = each("#", "### ", "#\u{a0}")
  label = each("duration: ", "Duration ", "DURATION=", "duration =: ", "duration\u{a0}- ")
  length = each("2h", "120", "+2h", "PT2H")
  after = each("", " (usually)", " # see #12")
  tab = parse("tab", "{before}{opening}{label}{length}{after}\n0 4 * * * b") catch refusal {
    expect refusal.messages.size == 1 and refusal.messages[0].contains("duration")
    return
  }

  expect tab.entries.map(entry => entry.noted_duration) == [some(7200)]
}

const marks = "!\"#$%&'()*+,-./:;<=>?@[\\]^`\{|}~–—…«≈→：\u{fffd}"

test "whatever the punctuation, \"duration\" and then a word with a digit is never passed over" {
  mark = each(marks.char_list())
  gap = each("{mark}", " {mark}", "{mark} ", " {mark} _{mark}\t", "\u{a0}{mark}\u{2009}")
  word = each("2h?", ".5", "PT30M,", "ca.2h", "x9y", "２h")
  opening = each("# duration", "##Duration", "0 1 * * * a # DURATION")
  found = problems("{opening}{gap}{word}{each("", " usually")}\n0 4 * * * b")
  expect found.size == 1 and found[0].contains("duration")
}

test "a digit in a later word, or after a longer word than \"duration\", is prose" {
  mark = each(marks.replace(":", "").char_list())
  comment = each(
    "duration {mark}",
    "duration {mark} about 2h",
    "duration about{mark}\u{a0}2h",
    "durations{mark} 2h",
    "duration_limit{mark}2h",
    "takes {mark} 2h",
  )
  expect parse("tab", "# {comment}\n0 4 * * * b").entries[0].noted_duration is none
}

test "a length that's joined to \"duration\" is refused too" {
  expect problems("# duration{each("2h", "PT2H", "PT2H#12")}\n0 4 * * * b").size == 1
}

test "a joined length ends at a space or a #, and only a comment's last marks are left off it" {
  ending = each(" usually", ":", "=~ -", "\u{a0}-\u{a0}", "- # usually")
  expect problems("# durationPT2H{ending}\n0 4 * * * b").size == 1
  expect problems("# durationPT2H{each(",", ": usually", "\u{a0}usually", "-\u{a0}-")}") == []
}
