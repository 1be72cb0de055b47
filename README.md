# cronclash

Expands crontab files over a date range, and explains which runs overlap, and which are skipped or
repeated when the clocks change. It can also find a clear time to move a job to. It only reads the
files that you name, and runs nothing.

Build it with `stet build`, and put tmp/main on your PATH as `cronclash`. Then, to see why the
backup and the billing job ran together on a Sunday in March:

    cd examples
    cronclash ops billing --from 2026-03-29 --zone Europe/Berlin --duration invoices=20m

```text
Cron runs on Sun 2026-03-29, local time (starting at UTC+01:00)

JOBS
  line       runs  takes  schedule    command
  ops:4      1     1h     30 1 * * *  /usr/local/bin/backup --full
  ops:7      0     10m    30 2 * * *  /usr/sbin/logrotate /etc/logrotate.conf
  billing:2  1     20m    0 3 1 * 0   /opt/billing/send-invoices

OVERLAPS
  ops:4 and billing:2 overlap once, for 20m.
    ops:4      30 1 * * *  /usr/local/bin/backup --full
    billing:2  0 3 1 * 0   /opt/billing/send-invoices
    Sun 2026-03-29 03:00 +02:00 for 20m, only because the clock changed
      ops:4      Sun 2026-03-29 01:30 +01:00 to 03:30 +02:00  any day matches
      billing:2  Sun 2026-03-29 03:00 +02:00 to 03:20         weekday (Sun) matched, not day of month

CLOCK CHANGES
  At Sun 2026-03-29 02:00 the clock jumps forward to 03:00 (+01:00 to +02:00).
    ops:7  30 2 * * *  /usr/sbin/logrotate /etc/logrotate.conf
      skipped  Sun 2026-03-29 02:30  any day matches

ASSUMPTIONS
  Real schedulers vary around clock changes. This report assumes one that follows the clock:
  a run in time that's jumped over is skipped, and a run in time that occurs twice runs twice.
  Yours may instead run a skipped job just after the jump, or run a repeated job only once.
  Each run starts on time, even if the last is still going, and takes its duration in real time.
```

## What to give it
**Crontabs.** Name any number of files, or `-` for standard input, as after `crontab -l |`. The five
fields take numbers, `*`, lists, ranges and steps. Names (`mon`), nicknames (`@daily`), a sixth
field for seconds or years, and other extensions are refused, with their line numbers. Any other
word after the fifth field starts the command, including the user's name in /etc/crontab.

**Dates.** `--from` and `--to` are local dates, and both are included. Leave out `--to` for one day.
A run that began earlier counts if it's still going.

**Durations,** such as `90s`, `45m` or `1h30m`. Each job takes the first of these that it has:
1. `--duration JOB=LENGTH`, where JOB is one job's FILE:LINE, or text that picks every job with it in
   its command. If several options match a job, the last one wins.
2. A comment such as `# duration: 45m` on the line just above it. One anywhere else is refused.
3. `--default-duration LENGTH`.

**The clock.** Give `--zone`, which uses a built-in copy of the tz database, or describe the clock
yourself. `--offset` is its offset before the earliest change, and each `--change` says what the
clock reads just as it's changed, and its new offset:

    cronclash ops billing --from 2026-01-01 --to 2026-12-31 --default-duration 20m \
      --offset +01:00 --change 2026-03-29T02:00=+02:00 --change 2026-10-25T03:00=+01:00

## Reading the report
Overlaps are grouped by pair of jobs, with the longest first. Each group has its count and its first
three overlaps, and also the first three that happened only because the clock changed. Skipped and
repeated runs are listed three to a job for each change. `--limit N` changes the three, and `--all`
lists everything, which is held in memory until it's printed. To look at one day, narrow the dates.

An input with no jobs, such as a placeholder or a `crontab -l` that failed, is named at the end of
JOBS, as in "stdin has no jobs." A job that doesn't run in the range still counts as a job.

A `TZ=` setting doesn't move any job, as in the usual Linux crons. Some others do schedule by it, so
each line that sets TZ is named at the end of ASSUMPTIONS. `--limit` shortens neither list.

It exits with 0 after any report, with 2 if it refuses its input, and with 3 if output was lost.

## Ignoring jobs
A heartbeat or a poller overlaps everything. `--ignore JOB`, which can be repeated, picks jobs as
`--duration` does, and drops their rows from JOBS and every pair that has one from OVERLAPS:

    crontab -l | cronclash - --from 2026-03-01 --to 2026-03-31 --zone Europe/Berlin \
      --default-duration 1m --ignore heartbeat --ignore poll-queue

What's dropped is still counted, as in "Ignored jobs: 2" under the table, and "Overlaps with ignored
jobs: 25,893" at the end of OVERLAPS if there are any. So "None in this range." still means no
overlaps at all. The other pairs are shown as usual, and neither `--all` nor `--limit` changes
what's ignored.

An ignored job still needs a duration, and its skipped and repeated runs are still under CLOCK
CHANGES. If the report would show none of a crontab's jobs, it's named at the end of JOBS, as in
"pollers has only ignored jobs: pollers:2, pollers:4."

`--ignore` is refused if its JOB is empty or picks no job, if no job at all would be left, or if it
comes with `--move`, which has `--allow` for this.

## Finding a clear time
`--move JOB` picks one job as `--duration` does, and lists the times that it could move to. A MOVE
section then replaces OVERLAPS. The other sections still describe the crontabs as they are, and no
file is changed. `--allow JOB`, which can be repeated, picks jobs that it may overlap, such as a
poller that nothing could dodge. If that picks the moved job, it may overlap itself.

    cronclash ops billing --from 2026-01-01 --to 2026-12-31 --zone Europe/Berlin \
      --duration invoices=20m --move invoices --allow logrotate

```text
MOVE
  billing:2  0 3 1 * 0  /opt/billing/send-invoices
  It may overlap ops:7.
    03:30 to 23:59  30 3 1 * 0  30m later
    00:00 to 01:10  10 1 1 * 0  1h50m earlier
```

**A time is only clear for the dates that you give, so a year is the safer range.** A week can miss
a monthly job, or the night when the clocks change.

The job has to name just one minute. If it also names just one hour, all 1,440 times of day are
tried. Otherwise it keeps its hours, and all 60 minutes are tried. A time is clear if, with the job
moved there:
- It starts at least once in the range.
- None of its runs that are going in the range overlaps a job that isn't allowed, itself included.
  Each run is judged over its whole length, even outside the dates.
- None of its times in the range is skipped or repeated. This applies only if the hour can move.

Each row is a whole stretch of clear start times, with both ends included, or `:10 to :20` if only
the minute moves. Then come the schedule for its time that's nearest the present one, and how far
that is. The nearest row is first. If no time is clear, the jobs that are in the way are listed
instead, as in "ops:2 is in the way at 134 of 1,440 times." `--limit` and `--all` govern both lists.

## Limits
- A comment such as `# takes 2h` is prose, and sets no duration. Its job can then get
  `--default-duration`, which the report marks as "(default)".
- `0 0 2 * * MON run` has five fields and the command `MON run`, as cron itself would read it,
  though it has six fields to some other schedulers.
- `--zone` doesn't know of rules that changed after the program was built, and the report doesn't
  give the tz database's version. To get round that, give the clock by `--offset` and `--change`.
- `--move` takes a few seconds for a year of 200 jobs, and up to about 8 MB for each year.

## How it's checked
These parts are proved, for every input on which they return:
- A list of numbers, ranges and steps is expanded into exactly the values that it names. Reading
  that list from the line is only tested.
- A job is due on exactly the days that the day rule gives, and the record of which day fields
  matched is right. On those days it's due at exactly its hours and minutes.
- A local time is found at all the real instants when the clock shows it, and no others. So it's
  called skipped or repeated only if it is. The range in real time starts just as the clock first
  gets to its first midnight, and ends just as the clock leaves its last date for good.
- Given the parsed jobs and the clock, the runs are exactly those that are going in the range,
  including any that began before it, and each is there once. A skipped time has no run, and a
  repeated one has two. Without `--move`, each job's count is of its runs that start in the range.
- Every two of those runs that share real time are counted once, and no others are. Given the jobs
  to ignore, they count as an overlap with ignored jobs if either job is ignored, and otherwise
  under their pair of jobs. Those counts add up to all the overlaps. Each overlap's length is right,
  as is each pair's longest, and the pairs are in order with the longest first.
- An overlap is judged to be "only because the clock changed" exactly when the same two crontab
  times wouldn't have overlapped on a steady clock, or a repeated run meets itself. Each pair's
  count of those is right.
- Each change that skips or repeats some of the dates is found, with exactly the times in the range
  at which each job was due in it.
- A zone's clock has the tz database's offset at every second of the period that it's built for. The
  period that's worked out for a report holds all of its runs, and each change that skips or repeats
  its dates or the start of one of its runs. For a move, it also holds the start of each run that
  the moved job could meet. That the command builds the clock for that very period is only tested.
- Given the job to move and the allowed jobs, every clear time is in exactly one stretch, and no
  other time is in any. Each stretch is whole, and gives its own nearest time. The nearest stretch
  is first, and the earlier wins a tie.
- If the job is moved to any time in a stretch, then on the same clock and dates, its runs only
  overlap those of allowed jobs.
- The jobs that are found to be in the way are exactly those that aren't allowed and that it
  overlaps at some time tried, and each one's count of times is right.

The proofs start after the input is read, and stop before anything is worded. The rest is only
tested: reading crontabs, dates and options, refusing what can't be read, choosing durations,
building a clock from `--offset` and `--change`, choosing which entries a summary lists, counting
those that it leaves out, listing a skipped or repeated time just once, and all that's printed,
including the day field that matched, the times, "1st run" or "2nd run", and the notes on TZ and on
inputs with no jobs. Generated sets of crontabs check that each shows up in the report, and that a
line that sets TZ adds its note and changes nothing else.

For a move, these are only tested too: picking the jobs, whether 1,440 times or 60 are tried, the
order of the jobs in the way, the counts of runs under JOBS, and the schedule that each row prints.
One test writes each printed schedule into a generated crontab, and reads the usual report on it.

For `--ignore`, picking the jobs and counting them are only tested. So is that the other pairs list
the same overlaps and keep their order in a tie, by comparing generated reports with and without it.

Every line of the printed report, with `--move`, `--ignore` or neither, and apart from its spacing,
is compared on generated crontabs with a model that watches the clock tick minute by minute. It has
three jobs, one or two days, up to four clock changes, durations from a second to over two days, and
day fields such as `*/2`. Around the changes of seven real zones, the report without `--move` is
compared with one that has years more of the zone's history. The tz database itself is taken on
trust.
