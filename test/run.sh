#!/bin/sh
# Runs the built program, $PROGRAM, against a relay on a real socket. It starts in an empty folder.
set -eu

run() {
  TZ=AEST-10 python3 "$(dirname "$0")/relay.py" "$PROGRAM" run --history history.jsonl \
    --connections connections.csv --from compliance@grid.test "$@" week.csv
}

printf 'connection,cap_kw,owner,email\nA,5,Ann,ann@home.test\n' > connections.csv
cat > week.csv <<END
connection,start,end,export_kw
A,2026-01-01T10:00:00+10:00,2026-01-01T10:30:00+10:00,6
A,2026-01-01T10:30:00+10:00,2026-01-01T11:00:00+10:00,6.5
A,2026-01-01T11:00:00+10:00,2026-01-01T11:30:00+10:00,5
END
"$PROGRAM" init --history history.jsonl

# This relay has no TLS, so nothing goes to it unless the officer allows that.
code=0
run || code=$?
test "$code" = 1
test ! -e inbox

run --no-tls
run --no-tls
test "$(grep -c '^Subject: Export cap warning for connection A$' inbox)" = 1
grep -qF 'Start: 1 January 2026, 10:00:00 (UTC+10:00)' inbox
grep -qF 'End:   1 January 2026, 11:00:00 (UTC+10:00)' inbox
grep -qF 'Peak:  6.5 kW' inbox
"$PROGRAM" history --history history.jsonl | grep -q '^A .* warning to ann@home.test, sent'
