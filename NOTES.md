# Notes

## Open questions
None.

## Rules that must always hold
1. A job runs at the times that its line names, and at no others. If both day fields are
   restricted, either one is enough, and I'm told which matched.
2. A run in time that the clock jumps over is reported as skipped, and collides with nothing. A run
   in time that occurs twice happens twice.
3. Under OVERLAPS, every overlap in my date range is counted once, even if a job overlaps itself or
   a run began before the range.
4. Two runs are only said to overlap if they're both going at the same real instant. One that ends
   just as the other starts doesn't count.
5. I never get an all-clear because something was left out or guessed. A line that can't be read, a
   job with no duration, a duration that sets nothing or an unknown clock stops the report.
6. The report states what it assumes about clock changes, and how many entries a summary leaves out.
7. Every crontab that I name shows up in the report, either by its jobs or as having none.
8. If a crontab sets TZ, the report tells me where, and what it assumed.
9. Neither the note on a crontab with no jobs nor the note on TZ changes any run, overlap, skip or
   repeat.
10. If I move a job to a time that's called clear, the report on the same dates shows it overlapping
    only allowed jobs.
11. With `--all`, every clear time is in exactly one row of MOVE, and no other time is in any.
12. Without `--move`, nothing about moving a job affects the report. With it, every section but MOVE
    still describes the crontabs as they are.
13. A pair with no ignored job is shown exactly as it is without `--ignore`, and those pairs keep
    their order.
14. The counts of the listed pairs and the number of overlaps with ignored jobs add up to all the
    overlaps in the range.
15. Without `--ignore`, nothing about ignoring jobs affects the report.
16. Without `--move`, I'm told of every job that's still going when my range ends, unless I ignored
    it.
17. If FILE names one of my crontabs, FILE:LINE picks the job on that line of it, or is refused.
18. Every ignored job is named in the report, and the count of their overlaps is exact.

## Other rules
- Variables such as `MAILTO=` are passed over, and only one that's named exactly `TZ` gets a note,
  whatever its value. `CRON_TZ` and `RANDOM_DELAY` are refused, since they move a job's start.
- As in crontab(5), a day field that starts with `*` isn't restricted. So `0 0 */2 * 1` runs only on
  Mondays with an odd date, and `0 0 1-31/2 * 1` runs on odd dates and on Mondays. The report says
  so wherever it matters.
- A weekday of 7 is Sunday, as 0 is.
- A step has to follow `*` or a range, so `5/15` is refused, and so is a range that wraps, as
  `22-2`.
- A command whose first word is written like a time field, such as `*`, `?`, `1-5` or `2027`, is
  refused as a sixth field.
- A file that's given twice is refused.
- A `--duration` that ends up setting no job's duration is refused.
- In FILE:LINE, standard input's name is `stdin`. If a file was given by that name too, it could be
  either, and is refused. LINE is any run of digits, and with anything else JOB is just text.
- A comment that starts with "duration" and then a colon, a length or a number is either read or
  refused, whatever follows. So `# duration 2h`, `# duration=120`, `## duration: 2h` and one after a
  command are refused. The same goes if it starts with the word "duration", and the next word,
  punctuation aside, has a digit in it. Any other wording is just a comment.
- There, "duration" is a word unless a letter or `_` is joined to it. Punctuation is anything but
  letters and digits, in any script, and the next word goes on to the next space. So
  `# duration ≈2h` and `# duration max=2h` are refused, and `# DURATION_LIMIT=30` isn't.
- A duration comment above a job that's commented out is refused, like any other that sets nothing.
- A duration is a whole number of seconds above 0, and `1d` is 24 real hours.
- A `--change` is refused if it leaves the offset as it was, or touches local time that another
  change skips or repeats.
- The dates, widened by the longest duration and a few days, have to be in the years 0 to 9999. With
  `--move`, they reach further back by the moved job's duration.
- In real time, the range goes from when the clock first shows its first date until it last shows
  its last date. An overlap counts if any of it is in the range, and its whole length is shown.
- A job is still going when the range ends if one of its runs starts before that instant and ends
  after it. That holds even if the clock jumps over all of the dates, so that the range is empty.
- A job's count of runs is those that start in the range. A skipped run isn't counted, and a
  repeated one counts twice.
- An overlap is "only because the clock changed" if the same two crontab times wouldn't have
  overlapped on a steady clock, or if a repeated run meets itself.
- `--move` is refused if it's given twice, picks no job or several, or picks one that names several
  minutes or isn't due on any of the dates. `--allow` is refused if it picks no job, or comes
  without `--move`. An empty JOB is refused. Each refusal names the option and the reason.
- A job names one minute, or one hour, however that's written, so `5,5` and `*/60` count. A job
  whose only time on the dates is skipped is still due, and can be moved.
- For a clear time, "starts in the range" is as in a job's count of runs, and "skipped or repeated"
  is as under CLOCK CHANGES.
- Stretches of clear times, and distances, are on the clock face, and don't wrap around the day or
  the hour. The nearest row comes first, and the earlier wins a tie.
- A job is counted as in the way at each time tried at which the moved job overlaps it, even if that
  time is ruled out for another reason too. The moved job can be in its own way. The highest count
  comes first, and then the order of JOBS.
- `--limit` doesn't shorten "It may overlap", which names each allowed job once, in the order of
  JOBS.
- `--ignore` is refused if its JOB is empty or picks no job, if no job at all would be left, or if
  it comes with `--move`. Each refusal names the option and the reason. A job that isn't due on any
  of the dates still counts as one that's left.
- "Ignored jobs" comes right under the table, on one line, and counts each job once, however often
  it's picked. The lines on crontabs with no jobs follow it in the order given, whatever `--limit`
  says. A note on TZ doesn't stand in for such a line.
- An overlap between two ignored jobs counts once. "Overlaps with ignored jobs" is left out if it's
  0, and "None in this range." is only for a range with no overlaps at all, ignored or not.
