#!/bin/sh
# Checks that the built program gives up on a team that doesn't fit in its memory limit.
. "$(dirname "$0")/helpers.sh"

fail_with_stderr() { head -c 2000 err >&2; fail "$1"; }

# Runs the program, and sets `code` and `printed`. That's a checksum, since a report can be huge.
# The limit on processor time stops a program that would go on to fill the machine.
run_for_checksum() {
  printed=$(ulimit -t 90; set +e; { "$PROGRAM" "$@" 2> err; echo $? > code; } | cksum)
  code=$(cat code)
}

nothing=$(cksum < /dev/null)

expect_refusal() {
  [ "$code" = 4 ] || fail_with_stderr "$2: exited with $code, and not 4"
  [ "$printed" = "$nothing" ] || fail_with_stderr "$2: printed part of a report"
  echo "covered: the team is too large to work out exactly in $1 MB (--memory allows more)" |
    cmp -s - err || fail_with_stderr "$2: gave another message"
}

# This team needs more than 6 GB.
cat > big.txt <<'END'
role driver: 2
role first aider: 2
role cook: 6
role server: 5
role key holder: 1
role washer: 3
volunteer P0: 70%, driver, cook, washer
volunteer P1: 95%, server, washer
volunteer P2: 65%, driver, server
volunteer P3: 60%, server, cook, first aider
volunteer P4: 65%, driver, washer, rides with P0
volunteer P5: 90%, first aider, server, driver
volunteer P6: 95%, key holder, first aider
volunteer P7: 75%, cook, driver
volunteer P8: 65%, washer
volunteer P9: 80%, washer
volunteer P10: 90%, washer, first aider, cook
volunteer P11: 95%, server, key holder, driver
volunteer P12: 90%, washer, first aider
volunteer P13: 85%, server
volunteer P14: 65%, key holder
volunteer P15: 85%, washer, driver
volunteer P16: 80%, key holder, washer, server
volunteer P17: 70%, first aider, driver, washer
volunteer P18: 75%, key holder, cook
volunteer P19: 85%, cook, key holder
volunteer P20: 60%, washer, key holder
volunteer P21: 75%, driver, server
volunteer P22: 75%, server, washer, cook
volunteer P23: 60%, key holder, washer, cook
volunteer P24: 60%, washer, rides with P18
volunteer P25: 70%, key holder
volunteer P26: 80%, washer, rides with P0
volunteer P27: 95%, cook, rides with P3
volunteer P28: 70%, cook, driver, rides with P8
volunteer P29: 70%, cook, washer, server
reserve P30: 95%, driver, washer
reserve P31: 85%, first aider, cook, rides with P28
reserve P32: 75%, server, driver, first aider, rides with P4
reserve P33: 60%, first aider, server, key holder
reserve P34: 75%, washer, key holder, server, rides with P20
reserve P35: 60%, washer, key holder
reserve P36: 90%, washer
reserve P37: 75%, cook, rides with P2
END
run_for_checksum --memory 50 big.txt
expect_refusal 50 big.txt
run_for_checksum big.txt
expect_refusal 2048 "big.txt, with no --memory"

# A mistake comes first, even in a roster that takes more than the limit to read.
{ cat big.txt; echo "volunteer Zed: 50%, cok"; } > mistake.txt
{ seq 300000 | sed 's/.*/volunteer v&: 50%, cook/'; cat mistake.txt; } > long.txt
for roster in mistake.txt long.txt; do
  run_for_checksum --memory 50 "$roster"
  [ "$code" = 1 ] && [ "$printed" = "$nothing" ] ||
    fail_with_stderr "$roster: exited with $code, and not 1"
  grep -q "'cok' isn't a role" err || fail_with_stderr "$roster: named another mistake"
done

# So does a mistyped name after --confirmed.
grep -v cok long.txt > valid.txt
run_for_checksum --memory 50 --confirmed Zed valid.txt
[ "$code" = 2 ] && [ "$printed" = "$nothing" ] ||
  fail_with_stderr "Zed: exited with $code, and not 2"

# Each team below needs between 100 and 500 MB. At every limit, it has to get the whole report that
# it gets with all the memory that it wants, or else be refused.
check_team() {
  run_for_checksum --memory 1000000 "$1"
  [ "$code" = 0 ] || fail_with_stderr "$1: exited with $code, with no real limit"
  whole=$printed

  run_for_checksum --memory 50 "$1"
  expect_refusal 50 "$1"
  for limit in 75 110 160 240 360 800; do
    run_for_checksum --memory "$limit" "$1"
    if [ "$code" != 0 ] && [ "$limit" != 800 ]; then
      expect_refusal "$limit" "$1"
    else
      [ "$code" = 0 ] && [ "$printed" = "$whole" ] && [ ! -s err ] ||
        fail_with_stderr "$1: $limit MB changed the answer"
    fi
  done
}

# The memory goes on the forecast.
neighbors 17 50% > forecast.txt
check_team forecast.txt

# It goes on one reserve, after the chance without them is known. The last ten people have no
# skills, but keep turnouts from being dropped for having too few people left.
{
  neighbors 17 50% ", rides with Zed"
  seq 10 | sed 's/.*/volunteer q&: 100%, rides with p17/'
  echo "reserve Zed: 50%, r0"
} > reserve.txt
check_team reserve.txt

# It goes on the report itself, since one long name widens every row of a table.
{
  echo "role $(head -c 2500 /dev/zero | tr '\0' x): 1"
  seq 40000 | sed 's/.*/role r&: 1/'
} > report.txt
check_team report.txt
