#!/bin/sh
# Runs the built program, $PROGRAM: its exit codes, a pipe, and a year of a busy server.
set -eu

expect_text() {
  grep -qF -- "$2" "$1" || { echo "expected '$2' in $1, but got: $(head -40 "$1")"; exit 1; }
}

printf '# duration: 1h\n30 1 * * * backup\n' > ops
echo '0 3 1 * 0 billing' |
  "$PROGRAM" ops - --from 2026-03-08 --offset -05:00 --change 2026-03-08T02:00=-04:00 \
    --duration billing=20m > out
expect_text out 'Sun 2026-03-08 03:00 -04:00 for 20m, only because the clock changed'

code=0
echo '@daily backup' | "$PROGRAM" - --from 2026-03-08 --zone UTC > out 2> err || code=$?
[ "$code" = 2 ]
[ ! -s out ]
expect_text err 'stdin:1: nicknames'

# A crontab that's given twice, by any two routes, would seem to collide with itself. A copy is
# another crontab.
ln -s ops soft
ln ops hard
cp ops copy
for first in ops ./ops soft hard -; do
  for second in ops ./ops soft hard -; do
    code=0
    "$PROGRAM" "$first" "$second" --from 2026-03-08 --zone UTC < ops > out 2> err || code=$?
    [ "$code" = 2 ] || { echo "'$first $second' exited with $code"; exit 1; }
    expect_text err 'was given twice'
  done

  "$PROGRAM" "$first" copy --from 2026-03-08 --zone UTC < ops > out
  expect_text out 'and copy:2 overlap once, for 1h.'
done

# However many inputs have no jobs or set TZ, each is named, and so is a pipe that gave nothing.
mkdir cron.d
for n in $(seq 2000); do echo 'TZ=UTC' > "cron.d/$n"; done
false | "$PROGRAM" ops cron.d/* - --from 2026-03-08 --zone UTC > out
expect_text out '  stdin has no jobs.'
[ "$(grep -c '^  cron.d/[0-9]* has no jobs.$' out)" = 2000 ]
[ "$(grep -c '^  cron.d/[0-9]*:1 sets TZ, ' out)" = 2000 ]

# A report that can't be written isn't taken for a success.
if [ -w /dev/full ]; then
  code=0
  "$PROGRAM" ops --from 2026-03-08 --zone UTC > /dev/full 2> err || code=$?
  [ "$code" = 3 ]
  expect_text err 'the report is incomplete'
fi

# Five jobs that run every minute, and 240 that run daily: 2.7 million runs.
for n in $(seq 5); do echo "* * * * * poll$n"; done > busy
for n in $(seq 0 239); do echo "$((n % 10 * 6)) $((n / 10)) * * * daily$n"; done >> busy
"$PROGRAM" busy --from 2026-01-01 --to 2026-12-31 --zone Europe/Berlin \
  --duration poll=30s --duration daily=10m > out
expect_text out 'busy:1 and busy:2 overlap 525,600 times, for up to 30s'
expect_text out 'busy:1 and busy:6 overlap 3,650 times, for up to 30s.'
expect_text out 'busy:6 and busy:7 overlap 365 times, for up to 4m.'

# The same year without its pollers. They meet each other in 10 pairs at each of 525,600 minutes,
# and each of the 5 meets each of 87,600 daily runs 10 times.
"$PROGRAM" busy --from 2026-01-01 --to 2026-12-31 --zone Europe/Berlin \
  --duration poll=30s --duration daily=10m --ignore poll --all > out
expect_text out '  Ignored jobs: 5 (busy:1, busy:2, busy:3, busy:4, busy:5)'
expect_text out 'busy:6 and busy:7 overlap 365 times, for up to 4m.'
expect_text out '  Overlaps with ignored jobs: 9,636,000'

# A move among 200 jobs for a year. There are 52 million runs, and far too many overlaps to pair up.
for n in $(seq 199); do echo "* 0-11 * * * poll$n"; done > mornings
echo '30 2 * * * backup' >> mornings
"$PROGRAM" mornings --from 2026-01-01 --to 2026-12-31 --zone Europe/Berlin \
  --default-duration 30s --duration backup=1h --move backup > out
expect_text out '  mornings:199  262,800  30s (default)'
expect_text out '    12:00 to 23:00  0 12 * * *  9h30m later'
