# Notes

## Open questions
- **Is `*/2` a "restricted" day field?** SPEC.md doesn't say. We follow crontab(5), where a field
  that starts with `*` isn't restricted, because that's what the administrator's cron most likely
  did. So `0 0 */2 * 1` runs only on Mondays with an odd date, and `0 0 1-31/2 * 1` runs on odd
  dates and on Mondays. The report says so wherever it matters.
- **Are `mon` and `jan` among the extensions to leave out?** We take them to be, and refuse them
  with a message that asks for numbers. We do accept 7 for Sunday.

## Rules that must always hold
1. A job runs at the times that its line names, and at no others. If both day fields are
   restricted, either one is enough, and I'm told which matched.
2. A run in time that the clock jumps over is reported as skipped, and collides with nothing. A run
   in time that occurs twice happens twice.
3. Every overlap in my date range is counted once, even if a job overlaps itself or a run began
   before the range.
4. Two runs are only said to overlap if they're both going at the same real instant. One that ends
   just as the other starts doesn't count.
5. I never get an all-clear because something was left out or guessed. A line that can't be read, a
   job with no duration or an unknown clock stops the report.
6. The report states what it assumes about clock changes, and how many entries a summary leaves out.
