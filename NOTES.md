# Notes

## Rules that must always hold
1. A job runs at the times that its line names, and at no others. If both day fields are
   restricted, either one is enough, and I'm told which matched.
2. A run in time that the clock jumps over is reported as skipped, and collides with nothing. A run
   in time that occurs twice happens twice.
3. Under OVERLAPS, every overlap in my date range is counted exactly once: among those with ignored
   jobs if either job is ignored, and otherwise under its pair. That holds even if a job overlaps
   itself, or a run began before the range.
4. Two runs are only said to overlap if they're both going at the same real instant. One that ends
   just as the other starts doesn't count.
5. I never get an all-clear because something was left out or guessed. A line that can't be read, a
   job with no duration, a duration that sets nothing or an unknown clock stops the report.
6. The report states what it assumes about clock changes, and how many entries a summary leaves out.
   If a crontab sets TZ, it tells me where, and what it assumed.
7. Every crontab that I name shows up in the report, either by its jobs or as having none. Every
   job that I ignore is named.
8. Without `--move`, I'm told of every job that's still going when my range ends, unless I ignored
   it.
9. If FILE names one of my crontabs, FILE:LINE picks the job on that line of it, or is refused.
10. A pair with no ignored job is shown exactly as it is without `--ignore`, and those pairs keep
    their order.
11. If I move a job to a time that's called clear, the report on the same dates shows it overlapping
    only allowed jobs.
12. With `--all`, every clear time is in exactly one row of MOVE, and no other time is in any.
13. With `--move`, every section but MOVE describes the crontabs as they are.

## Other rules
These are the ones that neither SPEC.md nor README.md gives.

### Crontabs
- A file that's given twice is refused.
- Variables such as `MAILTO=` are passed over, and only one that's named exactly `TZ` gets a note,
  whatever its value. `CRON_TZ` and `RANDOM_DELAY` are refused, since they move a job's start.
- As in crontab(5), a day field that starts with `*` isn't restricted. So `0 0 */2 * 1` runs only on
  Mondays with an odd date, and `0 0 1-31/2 * 1` runs on odd dates and on Mondays. The report says
  so wherever it matters.
- A weekday of 7 is Sunday, as 0 is.
- A step has to follow `*` or a range, so `5/15` is refused, and so is a range that wraps, as
  `22-2`.
- A command whose first word is written like a time field, such as `*`, `?`, `1-5` or `2027`, is
  refused as a sixth field.

### Durations
- A duration is a whole number of seconds above 0, and `1d` is 24 real hours.
- A `--duration` that later ones override for all its jobs sets nothing, and so does a duration
  comment above a job that's commented out. Both are refused.
- A comment that starts with "duration" is either read or refused if what comes next is a colon, or
  a word with a digit in it. That word starts at the next letter or digit, in any script, and goes
  on to the next space. But if a letter or `_` is joined to "duration", what's joined has to be a
  length. So `# duration=120`, `# duration ≈2h`, `# duration max=2h`, `# durationPT2H`,
  `## duration: 2h` and one after a command are refused, and `# DURATION_LIMIT=30` is prose.

### Picking jobs
- In FILE:LINE, standard input's name is `stdin`. If a file was given by that name too, it could be
  either, and is refused. LINE is any run of digits, and with anything else JOB is just text.
- A JOB that's empty or picks no job is refused. Each refusal of `--ignore`, `--move` or `--allow`
  names the option and the reason.

### Dates and the clock
- A `--change` is refused if it leaves the offset as it was, or touches local time that another
  change skips or repeats.
- The dates, widened by the longest duration and a few days, have to be in the years 0 to 9999. With
  `--move`, they reach further back by the moved job's duration.

### The report
- An overlap counts if any of it is in the range, and its whole length is shown.
- A job can be still going when the range ends even if the clock jumps over all of the dates, so
  that the range is empty.
- "Ignored jobs" comes right under the table, on one line, and counts each job once, however often
  it's picked. The lines on crontabs with no jobs follow it in the order given. A note on TZ doesn't
  stand in for such a line.
- A job that isn't due on any of the dates still counts as one that `--ignore` leaves.

### Moving a job
- `--move` is refused if it's given twice, picks several jobs, or picks one that isn't due on any of
  the dates. `--allow` is refused without `--move`.
- A job names one minute, or one hour, however that's written, so `5,5` and `*/60` count. A job
  whose only time on the dates is skipped is still due, and can be moved.
- For a clear time, "starts in the range" is as in a job's count of runs, and "skipped or repeated"
  is as under CLOCK CHANGES.
- Stretches of clear times, and distances, are on the clock face, and don't wrap around the day or
  the hour.
- A job is counted as in the way at each time tried at which the moved job overlaps it, even if that
  time is ruled out for another reason too. The moved job can be in its own way. The highest count
  comes first, and then the order of JOBS.
- `--limit` doesn't shorten "It may overlap", which names each allowed job once, in the order of
  JOBS.
