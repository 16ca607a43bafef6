#!/bin/sh
# Checks the exit codes for a mistake in the roster, and for output that is lost.
. "$(dirname "$0")/helpers.sh"

# A mistake exits with 1, and prints no answer.
code=0
echo "role cook: many" | "$PROGRAM" - > out 2> err || code=$?
[ "$code" = 1 ]
[ ! -s out ]
grep -q '^covered: line 1: ' err

# Output that can't be written exits with 3.
if [ -w /dev/full ]; then
  coin_tossers > majority.txt
  code=0
  "$PROGRAM" majority.txt > /dev/full 2> err || code=$?
  [ "$code" = 3 ]
  grep -q '^covered: the output is incomplete: ' err
fi
