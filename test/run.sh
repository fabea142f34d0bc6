#!/bin/sh
# Tests the output and exit codes of the built program, $PROGRAM. It runs in an empty folder.
set -eu

examples=$(dirname "$0")/../examples
cp "$examples/district.json" .

"$PROGRAM" district.json > out
diff "$examples/district.out" out

# README.md shows that district and its report.
shown_as() { sed -n "/^\`\`\`$1\$/,/^\`\`\`\$/p" "$examples/../README.md" | sed '1d;$d'; }
shown_as json | diff district.json -
shown_as text | diff out -

code=0
sed 's/"Gym":/"Pool":/' district.json | "$PROGRAM" > out 2> err || code=$?
test "$code" = 1
test ! -s out
grep -qF 'no room named "Gym"' err

# Bills that were lost on a full disk mustn't look like a success.
if [ -c /dev/full ]; then
  code=0
  "$PROGRAM" district.json > /dev/full 2> err || code=$?
  test "$code" = 3
  grep -qF 'the output is incomplete' err
fi
