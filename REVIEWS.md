# Reviews

## 2027-01-06, at cbe71de
Two bugs, both in uncommon cases. No wrong run, overlap, skip, repeat or clear time was found.

### Bugs, worst first
**1. A FILE:LINE in a crontab with no jobs picks another crontab's job, and can give an all-clear.**

    mkdir old
    printf '# retired\n# 0 1 * * * ping\n' > ops
    printf '# duration: 2h\n0 1 * * * backup\n# duration: 10m\n0 2 * * * billing\n' > old/ops
    cronclash ops old/ops --from 2026-01-01 --zone UTC --duration ops:2=1m

- Right answer: exit 2, since there's no job at ops:2. NOTES.md says that "a file that was given by
  that very name comes first", and rule 5 that a duration that sets nothing stops the report. It is
  refused, with "there's no job on that line", if ops has a job on any other line.
- What it did: it gave the backup at old/ops:2 one minute in place of its 2h, printed "None in this
  range." and exited with 0. Without the option, the backup overlaps billing for 10m.
- `--ignore ops:2`, `--allow ops:2` and `--move ops:2` pick old/ops:2 too. With `--ignore`, the
  overlap is only counted, and nothing says which job was picked. A user gets here by commenting
  out a file's last job and running the same command again.

**2. A year of many frequent jobs takes minutes, even if they're all ignored.**

    for n in $(seq 800); do echo "*/5 * * * * wp-cron site$n"; done > sites
    printf '2 2 * * * backup\n2 2 * * 0 billing\n' >> sites
    cronclash sites --from 2026-01-01 --to 2026-12-31 --zone Europe/Berlin \
      --default-duration 1m --ignore wp-cron

- Right answer: the same report, in seconds. A shared web host has such a crontab, and it's what
  `--ignore` is for. The report lists one pair, and only a total for the rest. `--move backup` in
  place of `--ignore wp-cron` goes through the same year's runs in 9 s.
- What it did: it printed nothing for 2m42s, and then the right report. With 300 sites it took 25 s,
  or 2 minutes without `--ignore`. With 200 jobs that run every minute it took 1 minute, or nearly 4
  without `--ignore`. README.md's limits don't mention this.

### For the owner to decide
Each of these was tried, and does what README.md or NOTES.md says, or falls outside them.
- **Text can pick more jobs than was meant, and `--ignore` doesn't name them.** `--ignore poll` also
  hides `apollo-backup` and its collision with billing. Only the two counts show it. Should the
  report name the ignored jobs, as "It may overlap" names the allowed ones?
- **A FILE:LINE is looked for in the commands if that crontab has no jobs.** With an empty db,
  `--duration db:5=1m` overrides the 2h of `dump db:5432` in another file, and its overlap vanishes.
  NOTES.md allows this, but the harm is that of bug 1.
- **Some duration comments are taken for prose,** so the job gets `--default-duration`, and may seem
  clear: `# takes 2h`, `# nightly backup, duration: 2h`, `# duration – 2h` with an en dash, and
  `(cmd)# duration: 2h`. The only sign is "(default)" under JOBS.
- **Some six-field lines are read as five.** `0 0 2 * * MON run` becomes a job on the 2nd of each
  month, as cron would have it. So do the lines with `MON-FRI`, `5L` or `1#2` there.
- **A time that's called clear can still be skipped,** if the job has several hours. For
  `30 2,14 * * *` in Berlin on 2026-03-29, MOVE offers ":00 to :59", though the 02:xx run is skipped
  at all of them. Only CLOCK CHANGES shows that.
- **A time that's clear for a week can meet a monthly job.** README.md warns of this, but the report
  doesn't, apart from that job's 0 runs under JOBS.
- **The report names neither the zone nor the tz database's version.** From 2020 to 2045, the
  built-in copy (2026f) and a system's copy (2025b) disagree on 15 names, including Vancouver and
  Havana in November 2026. The server's cron follows the system's copy.
- **A pipe that's given twice isn't always refused.** `cat ops | cronclash - /dev/stdin …` reports
  the jobs once, and adds "/dev/stdin has no jobs." NOTES.md refuses a file that's given twice.

### What was tried
- 6,200 random crontabs around the clock changes of 16 zones, against a separate model in Python.
  They included changes at midnight, of half an hour and of a whole day. The counts of runs, the
  pairs' counts and order, and the reports with `--ignore` all matched. In the 4,100 with a job to
  move, so did the clear times, the jobs in the way and the counts of skips and repeats.
- Every zone's changes from 2020 to 2045, against Python's. Only those 15 names differ, which was
  put down to the versions. No zone is refused from 1800 to 2100.
- Odd fields, lengths, offsets, changes and dates, and options given twice. A byte order mark, CRLF,
  bare CR, Latin-1, terminal controls, and comments and commands that look like durations.
- A folder, a named pipe, input and output that stall for over a minute, and the report fed back in.
- A year of 5,000 daily jobs, 5,000 `--duration` options, and 1.6 million lines from `--all`.
- One run was stopped unfinished after 10 minutes: a daily job that takes 700000d. No user has one.

## 2027-01-06, second review, at 5038eda
Two more bugs, both small and rare. The code is as it was for the review above, so that review's two
are still open. No wrong time, day reason or summary was found in a report.

### Bugs, worst first
**3. A miswritten duration that starts with no digit can be taken for prose, and give an all-clear.**

    printf '# duration .5 hours\n0 1 * * * backup\n15 1 * * * billing\n' > ops
    cronclash ops --from 2026-01-01 --zone UTC --default-duration 1m

- Right answer: exit 2, as for `# duration 0.5 hours` and `# duration .5h`. NOTES.md says that a
  comment that starts with "duration" and then a length or a number "is either read or refused,
  whatever follows". This is a length: `# duration: .5 hours` gives 30m, and the two jobs overlap.
- What it did: it gave the backup "1m (default)", printed "None in this range." and exited with 0.
- `# duration .5h, usually` and `# duration PT30M, usually` are passed over too, though
  `# duration 30m, usually` is refused.

**4. Two different crontabs are refused as one, if they're edited while the command waits.**

    echo '0 1 * * * backup' > ops
    echo '0 2 * * * invoices' > billing
    (sleep 1; sed -i 's/^0/5/' ops billing; echo '0 3 * * * sync') |
      cronclash ops - billing --from 2026-01-01 --zone UTC --default-duration 1m

- Right answer: a report on three jobs. Each file was given once, and they were never the same file.
  The pipe stands for a slow `crontab -l` from another machine, and the edit for a deployment.
- What it did: it printed "billing was given twice" and exited with 2, five times out of five on
  ext4. Running it again with no edit gives the report.

### For the owner to decide
Each of these was tried, and does what README.md or NOTES.md says, or falls outside them.
- **A run that starts on the last date can collide after midnight, unreported.** With
  `30 23 * * 0 backup` for 2h and `0 0 * * 1 billing`, the report on Sunday 2026-01-04 says "None in
  this range." That's SPEC.md's own question about last Sunday. `--move` judges the whole run.
- **Text picks a job by the comment after its command.** `--duration poller=5s` overrides the
  `# duration: 2h` of `backup # pause the poller first`, and its overlap with billing vanishes.
  `--ignore poller` hides it too.
- **Text that's copied from the report can miss a job.** A tab is shown as a space, but doesn't match
  one. If only one of two `root backup …` lines has a tab there, `--duration 'root backup=2h'` leaves
  that one at the default, and it can seem clear.
- **A FILE:LINE without folders can pick the wrong file, even if both have jobs.** Given `./root` and
  `web1/root`, with line 2 of the first commented out, `--duration root:2=1m` shortens web1/root:2
  and hides its overlap. It's refused if the first is given as `root`. The harm is that of bug 1.
- **An overlap can be blamed on a change that the report doesn't show.** In Berlin on 2026-03-30,
  `0 1 * * 0` for 24h meets `30 1 * * 1` "only because the clock changed", and CLOCK CHANGES says
  "None in this range." Only the offsets show the change of the day before.
- **A command that only resembles a duration comment is refused,** as is
  `echo "run # duration: $SECONDS" >> log`. The crontab has to be edited to get a report.
- **`--zone EST` has no daylight saving time,** so `30 2 * * *` isn't skipped on 2026-03-08. It's
  what `date` prints in New York in winter, and there's no warning.
- **Nothing bounds a report's size.** `--limit` doesn't shorten the list of pairs, so one day of
  1,000 midnight jobs prints 143 MB. With `--all`, a year of five jobs that run every minute takes
  2 GB of memory at 30s each, and over 7 GB at 90s.

Three points in the first review's list were already settled by the ticket in e42aa83: `# takes 2h`,
`0 0 2 * * MON run`, and the tz database's version.

### What was tried
- The printed text, where the first review compared counts. For 3,000 random crontabs, every line
  above ASSUMPTIONS matched a separate model in Python, apart from spacing. That covers times, day
  reasons, 1st and 2nd runs, what's listed or left out, and the last overlap, with `--limit`,
  `--all` and `--ignore`.
- Those used `--offset` with up to four `--change` options in any order, from a minute to a day in
  size. Their dates were around leap days and new years, from 1900 to 2100.
- The same crontabs without `--ignore`, against the program from before that option (322688d). The
  output was identical, with and without `--move`.
- 893 schedules that MOVE printed, each written back into its crontab. None overlapped anything, and
  JOBS was the same with `--move` as without.
- Standard input as a terminal, a socket, a non-blocking pipe, half read and closed. Links that
  dangle, loop or are followed by `..`. Files that are cut short, padded with zeros or in UTF-16,
  and files named `stdin`, `-x` or with invalid bytes. Values that start with a dash, and the first
  and last dates that are allowed.
- `--move` for a year of 200 jobs (2 s), a year of 5,000 (41 s) and 50 years of two (11 s). A year
  of a job that runs every minute and takes a day (12 s), and 4,990 `--ignore` options (7 s).
