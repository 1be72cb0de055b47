import ./crontab
import ./duration_options

const sample = """
  0 1 * * * backup --quick
  0 3 * * * backup --full
  */5 * * * * poll db:5432
  0 2 * * 1 monday
  """

// The range is a Saturday and a Sunday.
fn chosen(move_texts: List<Text>, allow_texts: List<Text> = [], text: Str = sample) -> Move? {
  crontabs = [crontab.parse("a/tab", text), crontab.parse("b/tab", "0 0 * * * sync")]
  saturday = Date { year: 2026, month: 1, day: 3 }
  timed = duration_options.timed_jobs(crontabs, [], "1m")
  choose(timed, crontabs, move_texts, allow_texts, saturday, Date { ..saturday, day: 4 })
}

fn problem(move_texts: List<Text>, allow_texts: List<Text> = []) -> Text {
  _ = chosen(move_texts, allow_texts) catch refusal { return refusal.messages.join("\n") }
  ""
}

test "a job is picked by its line or its command" {
  expect chosen([each("a/tab:2", "--full")]) == Move { job: 1, allowed: [] }
  expect chosen([]) is none
}

test "each allowed job is there once, in order, and may be the moved one" {
  expect chosen(["quick"], ["sync", "db:5432", "backup", "a/tab:2"])
    == Move { job: 0, allowed: [0, 1, 2, 4] }
}

test "one minute may be written in any way, and be due at either end of the range" {
  fields = each("05 1 * * *", "5,5 1 * * *", "*/60 * * * *", "0 0 * * 6", "59-59 23 * * 0")
  expect chosen(["only"], [], "{fields} only") == Move { job: 0, allowed: [] }
}

test "--move has to pick one job that can be moved" {
  expect problem(["quick", "quick"]) == "--move was given twice: move one job at a time"
  expect problem([""]) == "--move: JOB is empty: expected FILE:LINE or part of a command"
  expect problem(["nope"]) == "--move nope: no job has that FILE:LINE, or that text in its command"
  expect problem(["a/tab:5"]) == "--move a/tab:5: there's no job on that line"
  line = each(1, 2, 5)
  expect problem(["tab:{line}"])
    == "--move tab:{line}: this could be a/tab:{line} or b/tab:{line}: give the file's folders too"
  expect problem(["backup"])
    == "--move backup: this picks several jobs (a/tab:1, a/tab:2): give one job's FILE:LINE"
  expect problem(["poll"]) == "--move poll: a/tab:3 names several minutes, so it can't be moved"
  expect problem(["monday"]) == "--move monday: a/tab:4 isn't due on any of these dates"
}

test "each --allow has to pick a job, and needs --move" {
  expect problem([], ["poll"]) == "--allow can only be used with --move"
  expect problem(["quick"], ["poll", ""])
    == "--allow: JOB is empty: expected FILE:LINE or part of a command"
  expect problem(["quick"], ["poll", "nope"])
    == "--allow nope: no job has that FILE:LINE, or that text in its command"
  expect problem(["quick"], ["tab:1"])
    == "--allow tab:1: this could be a/tab:1 or b/tab:1: give the file's folders too"
}
