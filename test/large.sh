#!/bin/sh
# Runs a week of half-hour intervals for many connections through the built program, $PROGRAM.
# Every hundredth connection is over its cap for two hours a day.
set -eu
count=${CONNECTIONS:-10000}

awk -v count="$count" 'BEGIN {
  print "connection,cap_kw,owner,email"
  for (id = 0; id < count; id++) printf "N%d,5,Owner %d,owner%d@home.test\n", id, id, id
}' > connections.csv

awk -v count="$count" '
function at(slot) {
  return sprintf("2026-01-%02dT%02d:%02d:00+10:00", 1 + slot / 48, slot % 48 / 2, slot % 2 * 30)
}
BEGIN {
  print "connection,start,end,export_kw"
  for (slot = 0; slot < 7 * 48; slot++) {
    times = at(slot) "," at(slot + 1)
    is_noon = slot % 48 >= 22 && slot % 48 < 26
    for (id = 0; id < count; id++) print "N" id "," times "," (is_noon && id % 100 == 0 ? 5.125 : 5)
  }
}' > week.csv

run() {
  python3 "$(dirname "$0")/relay.py" "$PROGRAM" run --history history.jsonl --no-tls \
    --connections connections.csv --from compliance@grid.test week.csv > out
  tail -n 1 out | tr -d ,
}

emails=$((count / 100))
events=$((emails * 7))
"$PROGRAM" init --history history.jsonl
test "$(run)" = "$((count * 336)) intervals read $emails emails sent for $events events 0 events still owed"
test "$(run)" = "$((count * 336)) intervals read 0 emails sent for 0 events 0 events still owed"
test "$(grep -c '^Subject: Export cap warning' inbox)" = "$emails"
test "$(grep -c '^  Start: ' inbox)" = "$events"
test "$("$PROGRAM" history --history history.jsonl | grep -c ', sent ')" = "$events"

# However many connections have bad or missing data, each is named once. N0 has no rows.
sed -e '/^N0,/d' -e 's/,5$/,/' week.csv > blank.csv
code=0
"$PROGRAM" run --history history.jsonl --connections connections.csv --from compliance@grid.test \
  --dry-run blank.csv > out 2> errors || code=$?
test "$code" = 1
test "$(tr -d , < out)" = "$(((count - 1) * 336)) intervals read 0 emails to send for 0 events"
test "$(grep -c 'is held back' errors)" = "$((count - 1))"
test "$(grep -v 'is held back' errors | cut -d , -f 1)" = 'connection N0 has no intervals in these files'

# A correction is noticed after all of the week's rows, which can come through a pipe.
awk -F , -v OFS=, 'NR == 1 { print } NR > 1 && $2 ~ /-07T02:00/ { $4 = 40; print }' week.csv > late.csv
code=0
cat week.csv | "$PROGRAM" run --history history.jsonl --connections connections.csv \
  --from compliance@grid.test --dry-run /dev/stdin late.csv > out 2> errors || code=$?
test "$code" = 1
test "$(tr -d , < out)" = "$((count * 337)) intervals read 0 emails to send for 0 events"
test "$(grep -c 'is held back: .* disagree .* 2026-01-06T16:00:00Z' errors)" = "$count"
