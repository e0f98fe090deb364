#!/bin/sh
# Runs one connection with very many events through the built program, $PROGRAM. It's over its cap
# for every other five minutes.
set -eu
count=${EVENTS:-5000}

printf 'connection,cap_kw,owner,email\nA,5,Ann,ann@home.test\n' > connections.csv
python3 - "$count" > weeks.csv <<'END'
import sys
from datetime import datetime, timedelta, timezone

def at(slot):
    return (datetime(2020, 1, 1, tzinfo=timezone.utc) + timedelta(minutes=5 * slot)).isoformat()

print("connection,start,end,export_kw")
for slot in range(2 * int(sys.argv[1])):
    print(f"A,{at(slot)},{at(slot + 1)},{5 + slot % 2}")
END

run() {
  code=0
  python3 "$(dirname "$0")/relay.py" "$PROGRAM" run --history history.jsonl --no-tls \
    --connections connections.csv --from compliance@grid.test weeks.csv > out || code=$?
  echo "exit $code: $(tail -n 1 out | tr -d , | cut -d ' ' -f 4-)"
}

"$PROGRAM" init --history history.jsonl
test "$(run)" = "exit 0: 1 email sent for $count events 0 events still owed"
test "$(grep -c '^Subject: ' inbox)" = 1
test "$(grep -c '^  Start: ' inbox)" = "$count"

# This is the history that a kill leaves, just before the relay's reply is saved.
sed '$d' history.jsonl > killed.jsonl
mv killed.jsonl history.jsonl
test "$(run)" = "exit 1: 0 emails sent for 0 events 0 events still owed"
test "$("$PROGRAM" history --history history.jsonl | grep -c ', unconfirmed ')" = "$count"

"$PROGRAM" settle --history history.jsonl A 2020-01-01T10:15:00+10:00 --as sent
test "$("$PROGRAM" history --history history.jsonl | grep -c ', sent ')" = "$count"
test "$(grep -c '^Subject: ' inbox)" = 1

# Withdrawing one event leaves the rest of its email, and a rerun doesn't bring it back.
test "$("$PROGRAM" withdraw --history history.jsonl A 2020-01-01T10:15:00+10:00)" \
  = "withdrew A: 2020-01-01T00:15:00Z to 2020-01-01T00:20:00Z, peak 6 kW"
test "$("$PROGRAM" history --history history.jsonl | grep -c ', sent ')" = "$((count - 1))"
test "$(run 2> errors)" = "exit 0: 0 emails sent for 0 events 0 events still owed"
test "$(grep -c 'passed over the event for A 2020-01-01T00:15:00Z: .* withdrawn' errors)" = 1
