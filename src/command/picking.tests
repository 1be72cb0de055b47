// Which job a FILE:LINE picks, in any option.
import server/scenarios { run_command, write_file }
import ../main { colliding, march_tenth, new_year, plain_day, refused, with_machine }

const retired = "# retired\n# 0 1 * * * ping\n"

test "a duration for one line doesn't shorten another job and hide its overlap" with scenarios {
  (other_file, command) = each(("old/db", "dump"), ("web", "dump --host db:2345"))
  with_machine(() => {
    write_file("db", "# weekly\n0 9 * * * vacuum\n")
    write_file(other_file, "# duration: 2h\n0 0 * * * {command}\n0 1 * * * billing\n")
    ran = run_command("db {other_file} {plain_day} --duration billing=5m --duration db:2=1m")
    expect ran.stdout.contains("{other_file}:2 and {other_file}:3 overlap once, for 5m.")
  })
}

test "a line of a crontab with no jobs isn't looked for in another folder" with scenarios {
  with_machine(() => {
    write_file("ops", retired)
    write_file("old/ops", colliding)
    expect run_command("ops old/ops {new_year} --duration ops:2=1m")
      == refused(["--duration ops:2=1m: there's no job on that line"])
  })
}

test "a FILE that could be two crontabs is refused, though only one has a job on that line"
    with scenarios {
  arguments = "./root web1/root {new_year}"
  reason = "this could be ./root:2 or web1/root:2: give the file's folders too"
  with_machine(() => {
    write_file("root", "{retired}# duration: 1m\n0 9 * * * mail\n")
    write_file("web1/root", colliding)
    expect run_command("{arguments} --duration root:2=1m")
      == refused(["--duration root:2: {reason}"])
    expect run_command("{arguments} --move billing --allow root:2")
      == refused(["--allow root:2: {reason}"])
  })
}

test "a line of an empty crontab isn't looked for in the commands" with scenarios {
  with_machine(() => {
    write_file("db", "")
    write_file("ops", colliding.replace("backup", "dump db:5432"))
    expect run_command("db ops {new_year} --duration db:5=1m")
      == refused(["--duration db:5=1m: there's no job on that line"])
    expect run_command("db ops {new_year} --ignore db:5")
      == refused(["--ignore db:5: there's no job on that line"])
  })
}

test "with both - and a file named stdin, stdin:LINE could be either" with scenarios {
  with_machine(() => {
    write_file("stdin", "0 1 * * * backup\n")
    expect run_command(
      "stdin - --from 2026-03-10 --zone UTC --default-duration 1m --ignore stdin:1",
      input: "0 2 * * * billing\n",
    )
      == refused([
        "--ignore stdin:1: this could be stdin:1 or stdin:1: give the file's folders too",
      ])
  })
}

// Each of these names ends like some other, and two are shown alike.
table Namesake | argument: Str | shown: Str {
  top          | "tab"         | "tab"
  web          | "web/tab"     | "web/tab"
  db           | "./db/tab"    | "./db/tab"
  old_web      | "old/web/tab" | "old/web/tab"
  longer       | "crontab"     | "crontab"
  piped        | "-"           | "stdin"
  like_piped   | "stdin"       | "stdin"
}

table PickingOption | prefix: Str             | suffix: Str {
  duration          | "--duration"            | "=5m"
  ignore            | "--ignore"              | ""
  allow             | "--move anchor --allow" | ""
  move              | "--move"                | ""
}

// Which of the jobs at `places` the report shows the option to have picked.
fn PickingOption.picked(self, report_text: Str, places: [Text]) -> List<Text> {
  rows = report_text.split_text("\n\n").list()[1].lines()
  places.filter(place => match self {
    :duration => rows.any(row => row.starts_with("  {place} ") and row.contains(" 5m "))
    :ignore => not rows.any(row => row.starts_with("  {place} "))
    :allow => report_text.contains("\n  It may overlap {place}.\n")
    :move => report_text.contains("\nMOVE\n  {place} ")
  })
}

type LineNumber = Int where 1 <= it <= 2

// `given` says which of each crontab's two lines have jobs.
test "in any option, a FILE:LINE picks the job on that line of the crontab named, or is refused" (
  given: Map<Namesake, [Bool; 2]>,
  named: Namesake,
  line: LineNumber,
  option: PickingOption,
) with scenarios {
  // The name means the crontabs that have it, or failing that, those that add folders to it.
  var meant = given.keys().filter(file => file.shown == named.shown)
  if meant.is_empty() {
    meant =
      given.keys().filter(file => (named, file) is (:top, :web | :db | :old_web) | (:web, :old_web))
  }

  expected: List<Text> = match meant {
    [] => ["decoy:1"]
    [file] if given.get(file) is some(has_job) and has_job[line - 1] => ["{file.shown}:{line}"]
    else => []
  }

  with_machine(() => {
    every_place = Namesake.all.map(file => "{file.shown}:1 {file.shown}:2").join(" ")
    write_file("decoy", "0 * * * * echo {every_place}\n0 * * * * anchor\n")
    var piped = "", places: List<Text> = ["decoy:1", "decoy:2"]
    for file, has_job in given {
      text = has_job.map(is_job => if is_job { "0 * * * * run" } else { "# off" }).join("\n")
      if file is :piped { piped = text } else { write_file(file.argument, text) }
      for index, is_job in has_job {
        if is_job { places.push("{file.shown}:{index + 1}") }
      }
    }

    names = given.keys().map(file => file.argument).join(" ")
    picking = "{option.prefix} {named.shown}:{line}{option.suffix}"
    ran = run_command("{names} decoy {new_year} --default-duration 1m {picking}", input: piped)
    if expected.is_empty() {
      expect ran.exit_code == 2 and ran.stdout == ""
      expect meant.size == 1
        or ran.stderr.contains(meant.map(file => "{file.shown}:{line}").join(" or "))
    } else {
      expect ran.exit_code == 0 and option.picked(ran.stdout, places) == expected
    }
  })
}
