// These tests run the real main on a simulated machine.
import server/scenarios { CommandResult, run_command, write_file }

const ops = "# duration: 1h\n30 1 * * * backup --full\n"
const billing = "0 3 1 * 0 billing\n"

fn with_crontabs(scene: fn()) {
  scenarios.run(main, autostart: false, files: [("ops", ops), ("billing", billing)], scene)
}

fn refused(messages: [Str]) -> CommandResult {
  CommandResult { exit_code: 2, stderr: messages.map(line => "cronclash: {line}\n").join("") }
}

test "jobs are listed from files and standard input" with scenarios {
  expected = """
    JOBS
      line     takes          schedule    command
      ops:2    1h             30 1 * * *  backup --full
      stdin:1  20m (default)  0 3 1 * 0   billing

    """
  with_crontabs(() => {
    expect run_command("ops - --default-duration 20m", input: billing)
      == CommandResult { stdout: expected }
  })
}

test "problems in all the files are reported together, with no report" with scenarios {
  with_crontabs(() => {
    write_file("bad", "0 2 * *\n")
    expect run_command("missing ops bad ./ops") == refused([
      "missing: no such file or folder",
      "bad:1: expected five time fields and a command",
      "./ops was given twice",
    ])
  })
}

test "a crontab can't send controls to the terminal" with scenarios {
  with_crontabs(() => {
    listed = run_command("- --duration a=1m", input: concat(["0 0 * * * a\u{1b}[2J\tb", [0xff]]))
    expect listed.stdout.contains("a\u{fffd}[2J b\u{fffd}\n")
    expect run_command("-", input: "\u{1b}c 0 * * * a").stderr.contains("\\x1bc")
  })
}
