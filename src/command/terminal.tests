// Names and commands are other people's text, and mustn't control the terminal.
import server/scenarios { run_command, write_file }
import ../main { march_tenth, plain_day, still_going, with_machine }

test "a crontab can't send controls to the terminal" with scenarios {
  with_machine(() => {
    listed = run_command("- --duration a=1m {plain_day}", input: concat([
      "0 0 * * * a\u{1b}[2J\tb",
      [0xff],
    ]))
    expect listed.stdout.contains("a\u{fffd}[2J b\u{fffd}\n")
    expect run_command("- {plain_day}", input: "\u{1b}c 0 * * * a").stderr.contains("\\x1bc")
  })
}

test "a warning can't send controls to the terminal" with scenarios {
  with_machine(() => {
    write_file("a\u{1b}b", "0 23 * * * backup\n")
    expect run_command("'a\u{1b}b' {march_tenth} --default-duration 2h").stdout
      .contains("\n\n  a\u{fffd}b:1 {still_going}\n\n")
  })
}

test "nothing in MOVE can send controls to the terminal" with scenarios {
  with_machine(() => {
    write_file("a\u{1b}b", "0 * * * * sync\u{1b}[2J\tnow\n* * * * * poll\n")
    ran = run_command("'a\u{1b}b' {march_tenth} --default-duration 2h --move sync --allow sync")
    expect ran.stdout.contains("""
      MOVE
        a\u{fffd}b:1  0 * * * *  sync\u{fffd}[2J now
        It may overlap a\u{fffd}b:1.
          No time is clear.
          a\u{fffd}b:2 is in the way at 60 of 60 times.
      """)
  })
}
