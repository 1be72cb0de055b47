// Duration comments that would otherwise leave a job with the default.
import server/scenarios { run_command, write_file }
import ../main { new_year, plain_day, refused, with_machine }

test "a duration that's parted from its job stops the report, even with a default" with scenarios {
  crontab_text = "# duration: 2h\n# nightly backup\n0 0 * * * backup\n0 1 * * * billing\n"
  with_machine(() => {
    expect run_command("- {plain_day} --default-duration 5m", input: crontab_text)
      == refused(["stdin:1: this duration sets nothing: put it just above its job, or remove it"])
  })
}

test "a duration comment with more around it doesn't leave its job with the default"
    with scenarios {
  backup = each(
    "0 0 * * * backup # duration: 2h # ticket 12",
    "0 0 * * * backup # duration: 120",
    "### duration: 2h ###\n0 0 * * * backup",
    "# duration 2h (usually)\n0 0 * * * backup",
  )
  with_machine(() => {
    expect run_command("- {plain_day} --default-duration 5m", input: "{backup}\n0 1 * * * billing")
      == refused(["stdin:1: write \"# duration: LENGTH\" on a line of its own, above the job"])
  })
}

test "a miswritten duration that starts with no digit stops the report" with scenarios {
  comment = each("# duration .5 hours", "# duration PT30M, usually", "# duration – 2h")
  with_machine(() => {
    write_file("ops", "{comment}\n0 1 * * * backup\n15 1 * * * billing\n")
    expect run_command("ops {new_year} --default-duration 1m")
      == refused(["ops:1: write \"# duration: LENGTH\" on a line of its own, above the job"])
  })
}
