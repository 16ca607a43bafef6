#!/bin/sh
# Checks that the built program gives up on a team that doesn't fit in its memory limit.
set -eu

fail() { echo "$1"; head -c 2000 err; exit 1; }

# Runs the program. The limit on processor time stops one that would go on to fill the machine.
run() {
  code=0
  (ulimit -t 90; exec "$PROGRAM" "$@") > out 2> err || code=$?
}

expect_refusal() {
  [ "$code" = 4 ] || fail "$2: exited with $code, and not 4"
  [ ! -s out ] || fail "$2: printed part of a report"
  echo "covered: the team is too large to work out exactly in $1 MB (--memory allows more)" |
    cmp -s - err || fail "$2: gave another message"
}

# This team needs more than 6 GB.
cat > big.txt <<'END'
role driver: 2
role first aider: 2
role cook: 6
role server: 5
role key holder: 1
role washer: 3
volunteer P0: 70%, driver, cook, washer
volunteer P1: 95%, server, washer
volunteer P2: 65%, driver, server
volunteer P3: 60%, server, cook, first aider
volunteer P4: 65%, driver, washer, rides with P0
volunteer P5: 90%, first aider, server, driver
volunteer P6: 95%, key holder, first aider
volunteer P7: 75%, cook, driver
volunteer P8: 65%, washer
volunteer P9: 80%, washer
volunteer P10: 90%, washer, first aider, cook
volunteer P11: 95%, server, key holder, driver
volunteer P12: 90%, washer, first aider
volunteer P13: 85%, server
volunteer P14: 65%, key holder
volunteer P15: 85%, washer, driver
volunteer P16: 80%, key holder, washer, server
volunteer P17: 70%, first aider, driver, washer
volunteer P18: 75%, key holder, cook
volunteer P19: 85%, cook, key holder
volunteer P20: 60%, washer, key holder
volunteer P21: 75%, driver, server
volunteer P22: 75%, server, washer, cook
volunteer P23: 60%, key holder, washer, cook
volunteer P24: 60%, washer, rides with P18
volunteer P25: 70%, key holder
volunteer P26: 80%, washer, rides with P0
volunteer P27: 95%, cook, rides with P3
volunteer P28: 70%, cook, driver, rides with P8
volunteer P29: 70%, cook, washer, server
reserve P30: 95%, driver, washer
reserve P31: 85%, first aider, cook, rides with P28
reserve P32: 75%, server, driver, first aider, rides with P4
reserve P33: 60%, first aider, server, key holder
reserve P34: 75%, washer, key holder, server, rides with P20
reserve P35: 60%, washer, key holder
reserve P36: 90%, washer
reserve P37: 75%, cook, rides with P2
END
run --memory 50 big.txt
expect_refusal 50 big.txt
run big.txt
expect_refusal 2048 "big.txt, with no --memory"
