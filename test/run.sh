#!/bin/sh
# Runs the built program, $PROGRAM, in an empty folder.
set -eu

printf 'connection,cap_kw,owner,email\nA,5,Ann,ann@home.test\n' > connections.csv
printf 'connection,start,end,export_kw\nA,2026-01-01T10:00:00Z,2026-01-01T10:30:00Z,6\n' > week.csv
"$PROGRAM" init --history history.jsonl
"$PROGRAM" run --history history.jsonl --connections connections.csv week.csv
"$PROGRAM" history --history history.jsonl | grep -q '^A '
