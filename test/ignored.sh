#!/bin/sh
# Runs the built program, $PROGRAM, on far more overlaps with ignored jobs than it could go through
# one by one. Each report takes seconds if they're only counted, and minutes or hours otherwise.
set -eu

report() {
  timeout 60 "$PROGRAM" "$@" > out || { echo "failed, or took over a minute: $*"; exit 1; }
}

expect_line() {
  grep -qxF -- "$1" out || { echo "expected '$1', but got: $(head -40 out)"; exit 1; }
}

# A month and a year of a shared web host.
for n in $(seq 800); do echo "*/5 * * * * wp-cron site$n"; done > sites
printf '2 2 * * * backup\n2 2 * * 0 billing\n' >> sites
options='--from 2026-01-01 --zone Europe/Berlin --default-duration 1m --ignore wp-cron'

report sites --to 2026-01-31 $options
expect_line "  Ignored jobs: 800 ($(seq -s ', ' -f 'sites:%g' 800))"
expect_line '  sites:801 and sites:802 overlap 4 times, for up to 1m.'
expect_line '  Overlaps with ignored jobs: 2,853,388,800'

report sites --to 2026-12-31 $options
expect_line '  sites:801 and sites:802 overlap 52 times, for up to 1m.'
expect_line '  Overlaps with ignored jobs: 33,596,352,000'

# Overlaps pile up if many runs start together, if each lasts a long time, or both. So try a number
# of pollers that start every minute and take some minutes, beside one job that isn't ignored.
expect_pile() {
  pollers=$1 takes=$2 days=$3 last_date=$4
  for n in $(seq "$pollers"); do echo "* * * * * poll$n"; done > pile
  echo '* * * * * sync' >> pile
  report pile --from 2026-01-01 --to "$last_date" --zone UTC \
    --duration "poll=${takes}m" --duration sync=30s --ignore poll

  # As each minute begins, this many of the pollers' runs are going. At first they all meet each
  # other. Then each minute's new runs meet those, and each other.
  going=$((pollers * (takes - 1)))
  new=$((pollers + 1))
  count=$((going * (going - 1) / 2 + days * 1440 * (new * going + new * (new - 1) / 2)))
  sed -i 's/,//g' out
  expect_line "  Overlaps with ignored jobs: $count"
}

expect_pile 2000 1 7 2026-01-07
expect_pile 500 60 14 2026-01-14
expect_pile 50 10080 90 2026-03-31
expect_pile 1 500000 365 2026-12-31
