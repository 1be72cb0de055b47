import ./crontab
import ./duration_options

const sample = """
  * * * * * poll-mail
  */5 * * * * poll-queue
  0 1 * * * backup
  """

// The places of the jobs that end up ignored.
fn ignored(ignore_texts: List<Text>) -> List<Text> {
  crontabs = [crontab.parse("a/tab", sample), crontab.parse("b/tab", "0 0 31 2 * never")]
  var timed = duration_options.timed_jobs(crontabs, [], "1m")
  mark(edit timed, crontabs, ignore_texts)
  timed.filter(job => job.is_ignored).map(job => job.entry.place())
}

fn problem(ignore_texts: List<Text>) -> Text {
  _ = ignored(ignore_texts) catch refusal { return refusal.messages.join("\n") }
  ""
}

test "jobs are picked by their lines or their commands, any number of times" {
  expect ignored([each("a/tab:2", "queue")]) == ["a/tab:2"]
  expect ignored(["never", "poll", "a/tab:2", "poll"]) == ["a/tab:1", "a/tab:2", "b/tab:1"]
}

test "without --ignore nothing is ignored or refused, even with no jobs" {
  expect ignored([]).is_empty()
  var no_jobs = List<Job>()
  mark(edit no_jobs, [], [])
  expect no_jobs.is_empty()
}

test "each --ignore has to pick a job" {
  expect problem(["poll", ""]) == "--ignore: JOB is empty: expected FILE:LINE or part of a command"
  expect problem(["poll", "nope"])
    == "--ignore nope: no job has that FILE:LINE, or that text in its command"
  expect problem(["a/tab:4"]) == "--ignore a/tab:4: there's no job on that line"
  huge = "a/tab:99999999999999999999"
  expect problem([huge]) == "--ignore {huge}: there's no job on that line"
  line = each(1, 2, 4)
  expect problem(["tab:{line}"])
    == "--ignore tab:{line}: this could be a/tab:{line} or b/tab:{line}: give the file's folders too"
}

test "a job has to be left, though it needn't ever be due" {
  expect problem(["poll", "backup", "never"])
    == "--ignore: every job is picked, so no job would be left"
  expect ignored(["poll", "backup", "poll"]).size == 3
}
