#!/bin/sh
# Runs README.md's examples in order, with the built program, $PROGRAM, and a relay on $PORT. Each
# has to succeed, and print what README.md shows.
set -eu
top=$(cd "$(dirname "$0")/.." && pwd)

mkdir examples tmp
cp "$top"/examples/* examples/
ln -s "$PROGRAM" tmp/main

touch commands expected
awk '
  /^    \$ stet build$/ { next }
  /^    \$ / || continues { sub(/^    \$ /, ""); print > "commands"; continues = /\\$/; next }
  /^    / { print substr($0, 5) > "expected" }
' "$top/README.md"

sed "s/127.0.0.1:25 /127.0.0.1:$PORT /" commands > examples.sh
python3 "$top/test/relay.py" sh -e examples.sh > printed
diff expected printed
test "$(grep -c '^Subject: Export cap warning for connection N1001$' inbox)" = 1
