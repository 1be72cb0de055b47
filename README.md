# cronclash

Expands crontab files over a date range, and explains which runs overlap, and which are skipped or
repeated when the clocks change.
