#!/bin/sh
# Runs the built program, $PROGRAM, on teams that are too large to check one turnout at a time.
set -eu

expect_line() {
  grep -qE -- "$1" out || { echo "expected '$1', but got: $(cat out)"; exit 1; }
}

# Most of 101 people who each toss a coin turn up exactly half of the time.
{
  echo "role cook: 51"
  for i in $(seq 101); do echo "volunteer p$i: 50%, cook"; done
} > majority.txt
"$PROGRAM" majority.txt > out
expect_line '^Chance of opening +50\.00%  exactly 1/2$'

# The only cook is at the end of a chain of 40 rides, which is listed backward.
{
  echo "role cook: 1"
  echo "volunteer p40: 50%, cook, rides with p39"
  for i in $(seq 39 -1 2); do echo "volunteer p$i: 50%, rides with p$((i - 1))"; done
  echo "volunteer p1: 50%"
  echo "reserve Zed: 50%, cook, rides with p1"
} | "$PROGRAM" - > out
expect_line '^Chance of opening +<0\.01%  exactly 1/1099511627776$'
expect_line '^Best reserve to invite: Zed$'
expect_line ' exactly 549755813889/2199023255552$'

# The slowest kind of team, where no two people have the same skills. Each of 18 people can do two
# neighboring roles out of 19, and Ann does the first, so all 18 have to come.
{
  for i in $(seq 0 18); do echo "role r$i: 1"; done
  for i in $(seq 18); do echo "volunteer p$i: 50%, r$((i - 1)), r$i"; done
  echo "volunteer Ann: 100%, r0"
} > varied.txt
"$PROGRAM" varied.txt > out
expect_line '^Chance of opening +<0\.01%  exactly 1/262144$'

# A mistake exits with 1, and prints no answer.
code=0
echo "role cook: many" | "$PROGRAM" - > out 2> err || code=$?
[ "$code" = 1 ]
[ ! -s out ]
grep -q '^covered: line 1: ' err
