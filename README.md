# cronclash

cronclash tells a system administrator why cron jobs ran together. You give it crontab files, a
range of dates, each job's usual duration and the time zone. It lists the runs that overlap, with
the lines that caused them, and the runs that are skipped or repeated when the clocks change. It can
also find a clear time to move a job to. It only reads the files that you name, and runs nothing.

## A first report
Why did the backup and the billing job run together on a Sunday in March? From the top of this
project, these commands build the program, and ask it about the two crontabs in examples/:

    stet build
    cp tmp/main tmp/cronclash
    PATH="$PWD/tmp:$PATH"
    cd examples
    cronclash ops billing --from 2026-03-29 --zone Europe/Berlin --duration invoices=20m

```text
Cron runs on Sun 2026-03-29, local time (starting at UTC+01:00)

JOBS
  line       runs  takes  schedule    command
  ops:4      1     1h     30 1 * * *  /usr/local/bin/backup --full
  ops:7      0     10m    30 2 * * *  /usr/sbin/logrotate /etc/logrotate.conf
  billing:2  1     20m    0 3 1 * 0   /opt/billing/send-invoices

OVERLAPS
  ops:4 and billing:2 overlap once, for 20m.
    ops:4      30 1 * * *  /usr/local/bin/backup --full
    billing:2  0 3 1 * 0   /opt/billing/send-invoices
    Sun 2026-03-29 03:00 +02:00 for 20m, only because the clock changed
      ops:4      Sun 2026-03-29 01:30 +01:00 to 03:30 +02:00  any day matches
      billing:2  Sun 2026-03-29 03:00 +02:00 to 03:20         weekday (Sun) matched, not day of month

CLOCK CHANGES
  At Sun 2026-03-29 02:00 the clock jumps forward to 03:00 (+01:00 to +02:00).
    ops:7  30 2 * * *  /usr/sbin/logrotate /etc/logrotate.conf
      skipped  Sun 2026-03-29 02:30  any day matches

ASSUMPTIONS
  Real schedulers vary around clock changes. This report assumes one that follows the clock:
  a run in time that's jumped over is skipped, and a run in time that occurs twice runs twice.
  Yours may instead run a skipped job just after the jump, or run a repeated job only once.
  Each run starts on time, even if the last is still going, and takes its duration in real time.
```

The backup started at 01:30 and took its usual hour. But the clock jumped from 02:00 to 03:00, so it
was still going when the invoices started. The same jump skipped logrotate.

## Everyday use
### What to give it
**Crontabs.** Name any number of files, or `-` for standard input, as after `crontab -l |`. The five
time fields take numbers, `*`, lists, ranges and steps.

**Dates.** `--from` and `--to` are local dates, and both are included. Leave out `--to` for one day.
A run that began earlier counts if it's still going.

**The clock.** Give `--zone` a name from the tz database, such as `America/New_York`.

**Durations.** Every job needs one, such as `90s`, `45m` or `1h30m`. It takes the first of these
that it has:
1. `--duration JOB=LENGTH`. If several of these match a job, the last one wins.
2. A comment such as `# duration: 45m` on the line just above it. One anywhere else is refused.
3. `--default-duration LENGTH`, which the report marks as "(default)".

In any option, JOB is either one job's FILE:LINE, such as `ops:4`, or text such as `backup`, which
picks every job that has it in its command.

### Reading the report
JOBS shows how many runs of each job start in the range. A skipped run isn't counted, and a repeated
one counts twice.

OVERLAPS groups the overlaps by pair of jobs, with the longest first. Each group has its count and
its first three overlaps, and also the first three that happened only because the clock changed.
CLOCK CHANGES lists the skipped and repeated runs, three to a job for each change. `--limit N`
changes the three, and `--all` lists everything. To look at one day, narrow the dates.

An overlap that begins after the last date isn't counted. So OVERLAPS ends with a warning for each
job with a run that starts before the range ends, and ends after it:

    ops:2 is still going when the range ends. A later --to would show any overlaps after that.

The program exits with 0 after any report, with 2 if it refuses its input, and with 3 if output was
lost.

### Ignoring jobs
A heartbeat or a poller overlaps everything. `--ignore JOB`, which can be repeated, drops a job's
row from JOBS and its pairs from OVERLAPS:

    cronclash ops billing --from 2026-03-29 --zone Europe/Berlin \
      --duration invoices=20m --ignore invoices

Text can pick more than you meant, as `poll` picks `apollo-backup`. So the ignored jobs are named
under the table, as in "Ignored jobs: 1 (billing:2)". If they have any overlaps, those are counted
after the pairs, as in "Overlaps with ignored jobs: 1". So "None in this range." still means that
there are no overlaps at all.

### Finding a clear time
`--move JOB` picks one job, and lists the times that it could move to. A MOVE section then replaces
OVERLAPS. The other sections still describe the crontabs as they are, and no file is changed.
`--allow JOB`, which can be repeated, picks jobs that it may overlap, such as a poller that nothing
could dodge. If that picks the moved job, it may overlap itself.

    cronclash ops billing --from 2026-01-01 --to 2026-12-31 --zone Europe/Berlin \
      --duration invoices=20m --move invoices --allow logrotate

```text
MOVE
  billing:2  0 3 1 * 0  /opt/billing/send-invoices
  It may overlap ops:7.
    03:30 to 23:59  30 3 1 * 0  30m later
    00:00 to 01:10  10 1 1 * 0  1h50m earlier
```

**A time is only clear for the dates that you give, so a year is the safer range.** A week can miss
a monthly job, or the night when the clocks change.

Each row is a whole stretch of clear start times, with both ends included, or `:10 to :20` if only
the minute moves. Then come the schedule for its time that's nearest the present one, and how far
that is. The nearest row is first. If no time is clear, the jobs that are in the way are listed
instead, as in "ops:2 is in the way at 134 of 1,440 times." `--limit` and `--all` govern both lists.

## What's proved, and what's only tested
### Proved
The proofs take the jobs, their durations, the dates and the clock as given, along with the jobs to
ignore, move or allow. They say that an answer is right, and not that there always is one, or how
soon.

**When jobs run**
- A field's numbers, ranges and steps give exactly the values that they name.
- A job is due on exactly the days that its month and day fields give, at exactly its hours and
  minutes. The day fields that are found to match are those that do.
- The range starts when the clock first gets to your first date, and ends when it leaves your last
  date for good.
- Every run that's going in the range is found once, even if it began earlier, and no other run is.
  A skipped time has no run, and a repeated one has two.
- Without `--move`, each job's count is the number of its runs that start in the range.
- Without `--move`, the jobs that are found to be still going are exactly those that aren't ignored,
  and have a run that starts before the range ends and ends after it.

**Overlaps**
- Every two of those runs that are going at the same real time are counted once, and no others are.
- An overlap counts as one with ignored jobs if either job is ignored, and otherwise under its pair
  of jobs. Those counts add up to all the overlaps.
- Each overlap's length is right, and so is each pair's longest. The pair with the longest is first.
- An overlap is "only because the clock changed" exactly when the same two crontab times wouldn't
  have overlapped on a steady clock, or a repeated run meets itself. Each pair's count of those is
  right.

**Clock changes**
- A local time is found to be skipped if the clock never shows it, and repeated if it shows it
  twice, and in no other case.
- Every change that skips or repeats time on your dates is found, with exactly the times on those
  dates at which each job was due in it.
- With `--zone`, the clock agrees with the tz database at every second of your dates and of a margin
  around them. The margin is wide enough for every run and change that the report needs, with or
  without `--move`. That the command really uses that margin is only tested.

**Moving a job**
- Of the times that are tried, every clear one is in exactly one stretch, and no other is in any.
- No stretch could be longer, and each gives its time that's nearest the present one. The nearest
  stretch is first, and the earlier wins a tie.
- If you move the job to any time in a stretch, it only overlaps allowed jobs on those dates.
- The jobs in the way are exactly those that aren't allowed and that it overlaps at some time tried.
  Each one's count of times is right.

### Only tested
- **Reading your input** is only tested, and so is refusing what can't be read. That covers the
  crontabs, the dates, the durations, which jobs a JOB picks, and the clock from `--offset` and
  `--change`.
- **Printing the answers** is only tested. That covers passing them to the report, and all of its
  text, including the times, the day field that matched, "1st run" or "2nd run", the count and names
  of ignored jobs, the warnings on jobs that are still going, and the notes on TZ and on crontabs
  with no jobs.
- **In a summary,** tests check which entries are listed, how many are left out, when a pair's last
  overlap is, and that a skipped or repeated time is listed just once.
- **With `--move`,** tests check whether 1,440 times or 60 are tried, the order of the jobs in the
  way, the counts of runs under JOBS, and the schedule that each row prints.
- **With `--ignore`,** tests check that the other pairs list the same overlaps as without it, and
  keep their order in a tie.

The main test compares every line of the report, apart from its spacing, with a model that watches
the clock tick minute by minute. It does so with `--move`, with `--ignore` and with neither. Its
generated crontabs have three jobs, durations from a second to over two days, and day fields such as
`*/2`. They run for one or two days, with up to four clock changes.

Other tests on generated crontabs check that each shows up in the report, that a line that sets TZ
only adds its note, that `--ignore` names its jobs and leaves the other pairs alone, and that a job
that's given a schedule from MOVE only overlaps allowed jobs. Around the changes of seven real
zones, the report without `--move` is compared with one that has years more of the zone's history.
The tz database itself is taken on trust.

FILE:LINE is tested in all four options on generated crontabs with similar names, and miswritten
durations with every ASCII punctuation mark and some others. A script runs the built program on
billions of overlaps with ignored jobs, and checks each count and that it takes under a minute.

## The fine print
### Crontabs
Names (`mon`), nicknames (`@daily`), a sixth field for seconds or years, and other extensions are
refused, with their line numbers. Any other word after the fifth field starts the command, including
the user's name in /etc/crontab.

An input with no jobs, such as a placeholder or a `crontab -l` that failed, is named at the end of
JOBS, as in "stdin has no jobs." A job that doesn't run in the range still counts as a job.

A `TZ=` setting doesn't move any job, as in the usual Linux crons. Some others do schedule by it, so
each line that sets TZ is named at the end of ASSUMPTIONS. `--limit` shortens neither list.

### FILE:LINE
FILE is the crontab that you gave by that very name, or failing that, the one that adds folders to
it, whatever they hold. FILE:LINE is refused if that could be several crontabs, or if there's no job
on that line. It's only looked for in the commands if FILE names no crontab.

### Describing the clock yourself
In place of `--zone`, you can give `--offset`, which is the clock's offset before the earliest
change. Each `--change` then says what the clock reads just as it's changed, and its new offset:

    cronclash ops billing --from 2026-01-01 --to 2026-12-31 --default-duration 20m \
      --offset +01:00 --change 2026-03-29T02:00=+02:00 --change 2026-10-25T03:00=+01:00

### Warnings
The warnings on jobs that are still going are in the order of JOBS, and `--limit` doesn't shorten
them. An ignored job gets none, and MOVE has none.

### Ignored jobs
An ignored job still needs a duration, and its skipped and repeated runs are still under CLOCK
CHANGES. Ignored jobs are named in the order of the inputs, and then of their lines. The other pairs
are shown as usual, and neither `--all` nor `--limit` changes what's ignored or named.

`--ignore` is refused if its JOB is empty or picks no job, if no job at all would be left, or if it
comes with `--move`, which has `--allow` for this.

### Which times are clear
A moved job has to name just one minute. If it also names just one hour, all 1,440 times of day are
tried. Otherwise it keeps its hours, and all 60 minutes are tried. A time is clear if, with the job
moved there:
- It starts at least once in the range.
- None of its runs that are going in the range overlaps a job that isn't allowed, itself included.
  Each run is judged over its whole length, even outside the dates.
- None of its times in the range is skipped or repeated. This applies only if the hour can move.

## Limits
### Reading crontabs
- A miswritten duration is refused if its comment starts with the word "duration", and then has a
  colon, or a next word with a digit in it, punctuation aside. Other wordings, such as `# takes 2h`,
  `# duration about 2h` and `# duration two hours`, are prose, so their job can get the default.
- `(cmd)# duration: 2h` is prose too. A quoted ` # duration:` in a command is refused, though it
  isn't a comment.
- `0 0 2 * * MON run` has five fields and the command `MON run`, as cron itself would read it,
  though it has six fields to some other schedulers.
- Files that are replaced while the program waits on a pipe can be refused as "given twice". A pipe
  that's given as both `-` and `/dev/stdin` isn't refused.

### Picking and moving jobs
- Text also picks a job by the comment after its command. A space doesn't match a tab, though the
  report shows a tab as a space.
- A clear minute can still be skipped, if the job has several hours. Only CLOCK CHANGES shows that.

### The clock
- `--zone EST` has no daylight saving time. For New York's clock, give `America/New_York`.
- `--zone` uses a built-in copy of the tz database, so it doesn't know of rules that changed after
  the program was built, and the report doesn't give that copy's version. To get round that, give
  the clock by `--offset` and `--change`.
- An overlap can be blamed on a change from before the range, which CLOCK CHANGES doesn't show.

### Size and speed
- `--limit` doesn't shorten the list of pairs, so a report can be huge. It's held in memory until
  it's printed, which can take gigabytes with `--all`.
- Overlaps between jobs that aren't ignored are gone through one by one, so billions take minutes.
  Those with ignored jobs are only counted: a year of 800 that run every five minutes takes seconds.
- `--move` takes a few seconds for a year of 200 jobs, and up to about 8 MB for each year.
