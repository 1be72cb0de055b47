const sample =
  "# duration: 2h\n0 1 * * * backup\n0 2 * * * backup --verify=all\n0 3 * * * billing\n"

fn minutes(settings: List<Text>, default: Text? = "1m") -> List<Int> {
  timed_jobs([crontab.parse("etc/tab", sample)], settings, default).map(job => job.duration / 60)
}

fn problems(settings: List<Text>, default: Text? = "1m") -> List<Text> {
  _ = minutes(settings, default) catch refusal { return refusal.messages }
  []
}

test "an option overrides a comment, which overrides the default" {
  expect minutes([]) == [120, 1, 1]
  expect minutes(["backup=30m"]) == [30, 30, 1]
  expect minutes(["backup=30m", "verify=all=5m"]) == [30, 5, 1]
}

test "a line is selected with or without its folder" {
  expect minutes(["etc/tab:3=5m", "tab:4=7m"], none) == [120, 5, 7]
}

test "a line with no job is refused, and so is one that could be in either of two files" {
  expect problems(["tab:1=5m"]) == ["--duration tab:1=5m: there's no job on that line"]
  crontabs = [crontab.parse("a/tab", sample), crontab.parse("b/tab", sample)]
  expect timed_jobs(crontabs, ["tab:2=5m"], "1m") fails Refusal {
    messages: ["--duration tab:2: this could be a/tab:2 or b/tab:2: give the file's folders too"],
  }
}

test "an address is part of a command, unless its host is the name of a crontab" {
  crontabs = [crontab.parse("tab", "0 0 * * * dump db:5432\n0 0 * * * other")]
  expect timed_jobs(crontabs, ["db:5432=1h"], "1m").map(job => job.duration / 60) == [60, 1]
}

test "no duration is guessed" {
  expect problems(["backup=1h"], none) == [
    "etc/tab:4: no duration: give --duration etc/tab:4=LENGTH or --default-duration, or put \"# duration: LENGTH\" on the line above",
  ]
}

test "an option that sets nothing is refused" {
  expect problems(["ab:4=1h", "verify=5m", "backup=1h"]) == [
    "--duration ab:4=1h: no job has that FILE:LINE, or that text in its command",
    "--duration verify=5m: later --duration options override it for every job that it matches",
  ]
}

test "an option that can't be read is refused" {
  expect problems([each("backup", "=5m")])[0].contains("expected JOB=LENGTH")
  expect problems(["backup=0s"]) == ["--duration backup=0s: {lengths.advice}"]
  expect problems([], "5") == ["--default-duration 5: {lengths.advice}"]
}
