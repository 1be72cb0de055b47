// cronclash: reads the command line and the crontab files, and prints the report.
import cli
import io
import system
import time { Date }
import ./clock_options
import ./crontab { Crontab }
import ./duration_options
import ./findings
import ./ignore_options
import ./inquiry { Inquiry }
import ./move_options
import ./moves { Move }
import ./refusal { Refusal }
import ./report

// Explains which cron jobs overlap, and which runs are skipped or repeated when the clocks change.
data Options {
  files: Files,  // crontab files, or - for standard input
  from: Date,  // the first local date, as in 2026-03-29
  to: Date?,  // the last local date, which is included (by default, the same as --from)
  zone: Text?,  // the clock's time zone, as in Europe/Berlin. Or give --offset and --change
  offset: Text?,  // the clock's offset from UTC before any --change, as in +01:00
  changes: List<Text>,  // on reaching WHEN, the clock moves to OFFSET: 2026-03-29T02:00=+02:00
  durations: List<Text>,  // how long a job takes. JOB is FILE:LINE or part of a command: backup=45m
  default_duration: Text?,  // how long a job takes if no --duration or "# duration:" comment says
  ignores: List<Text>,  // a job to leave out of JOBS and OVERLAPS, picked as by --duration
  moves: List<Text>,  // find clear times to move a job to. Give it just once, unlike --allow
  allows: List<Text>,  // a job that the moved one may overlap. Both pick jobs as --duration does
  limit: Size = 3,  // how many to list of each recurring overlap, skip or repeat, or of MOVE's rows
  all: Bool,  // list them all
}

type Files = List<cli.FileOrDash> where it.size > 0

// `moves` is a list only so that a second --move can be refused. Its help is worded to come before
// the "(can be repeated)" that every list gets.
Options is cli.Cli {
  files as "FILE",
  from as "--from DATE",
  to as "--to DATE",
  zone as "--zone NAME",
  offset as "--offset OFFSET",
  changes as "--change WHEN=OFFSET",
  durations as "--duration JOB=LENGTH",
  default_duration as "--default-duration LENGTH",
  ignores as "--ignore JOB",
  moves as "--move JOB",
  allows as "--allow JOB"
}

// `stat` says which file it is, whatever its name. It's none if standard input isn't a file.
data Input { bytes: List<u8>, stat: io.Stat? }

fn read_input(file: cli.FileOrDash) -> Input {
  if file.path() is some(path) {
    return Input { bytes: io.reader(path).read_all(), stat: io.stat(path) }
  }

  redirected = io.open_stdin() else return Input { bytes: io.read_stdin(), stat: none }
  Input { bytes: redirected.read_all(), stat: redirected.stat() }
}

type Source = standard_input | file(device: Int, inode: Int)

fn read_crontab(file: cli.FileOrDash, edit seen: Set<Source>) -> Crontab {
  name = if file.path() is none { "stdin" } else { file.text() }
  input = read_input(file)
  var sources = List<Source>()
  if file.path() is none { sources.push(:standard_input) }
  if input.stat is some(stat) { sources.push(:file(stat.device, stat.inode)) }

  // Each of its jobs would seem to collide with its own copy.
  if sources.any(source => seen.has(source)) { fail Refusal("{name} was given twice") }
  seen.extend(sources)

  // Old crontabs have comments and commands in other encodings, which don't affect the schedule.
  crontab.parse(name, input.bytes.utf8_lossy())
}

fn read_crontabs(files: [cli.FileOrDash]) -> List<Crontab> {
  var crontabs = List<Crontab>(), messages = List<Text>(), seen = Set<Source>()
  for file in files {
    crontabs.push(read_crontab(file, edit seen)) catch failure {
      match failure {
        Refusal(refusal) => messages.extend(refusal.messages)
        io.Error(error) => messages.push(error.unquoted())
      }
    }
  }

  if not messages.is_empty() { fail Refusal { messages } }
  crontabs
}

fn read_inquiry(options: Options) -> (Inquiry, List<Crontab>, Move?) {
  last_date = options.to else options.from
  if last_date.is_before(options.from) { fail Refusal("--to is before --from") }
  crontabs = read_crontabs(options.files)
  var timed = duration_options.timed_jobs(crontabs, options.durations, options.default_duration)
  if not options.ignores.is_empty() and not options.moves.is_empty() {
    fail Refusal("--ignore can't be combined with --move: use --allow instead")
  }

  ignore_options.mark(edit timed, crontabs, options.ignores)
  move =
    move_options.choose(timed, crontabs, options.moves, options.allows, options.from, last_date)
  moved_duration = if move is some(chosen) { timed[chosen.job].duration } else { 0 }
  reach = inquiry.reach(timed, options.from, last_date, moved_duration)
    else fail Refusal("the dates, with the longest duration, reach the ends of the years 0 to 9999")

  clock = clock_options.choose(options.zone, options.offset, options.changes, reach)
  (Inquiry { jobs: timed, clock, first_date: options.from, last_date }, crontabs, move)
}

fn explain(options: Options) -> Text {
  (asked, crontabs, move) = read_inquiry(options)
  limit = if options.all { Size.largest() } else { options.limit }
  report.write(asked, crontabs, findings.gather(asked, limit, move), limit)
}

fn main() -> u8 {
  options = cli.read<Options>("cronclash") catch e { return cli.report(e) }
  text = explain(options) catch refusal {
    for message in refusal.messages { Log.line("cronclash: {system.unquoted_line(message)}") }
    return 2
  }

  io.write_stdout(text) catch e {
    return io.report(3, "cronclash: the report is incomplete: {e}")
  }

  0
}
