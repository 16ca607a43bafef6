#!/bin/sh
# Checks the answers for teams that are too large to check one turnout at a time.
. "$(dirname "$0")/helpers.sh"

# Most of 101 people who each toss a coin turn up exactly half of the time.
coin_tossers > majority.txt
"$PROGRAM" majority.txt > out
expect_match out '^Chance of opening +50\.00%  exactly 1/2$'

# The only cook is at the end of a chain of 40 rides, which is listed backward.
{
  echo "role cook: 1"
  echo "volunteer p40: 50%, cook, rides with p39"
  for i in $(seq 39 -1 2); do echo "volunteer p$i: 50%, rides with p$((i - 1))"; done
  echo "volunteer p1: 50%"
  echo "reserve Zed: 50%, cook, rides with p1"
} | "$PROGRAM" - > out
expect_match out '^Chance of opening +<0\.01%  exactly 1/1099511627776$'
expect_match out '^Best reserve to invite: Zed$'
expect_match out ' exactly 549755813889/2199023255552$'

# The slowest kind of team, where no two people have the same skills. Each of 18 people can do two
# neighboring roles out of 19, and Ann does the first, so all 18 have to come.
{
  neighbors 18 50%
  echo "volunteer Ann: 100%, r0"
} > varied.txt
"$PROGRAM" varied.txt > out
expect_match out '^Chance of opening +<0\.01%  exactly 1/262144$'

# Two such majorities are each short half of the time, and in two thirds of the closures.
{
  echo "role cook: 21"
  echo "role driver: 21"
  for i in $(seq 41); do echo "volunteer c$i: 50%, cook"; echo "volunteer d$i: 50%, driver"; done
} | "$PROGRAM" - > out
expect_match out '^Chance of opening +25\.00%  exactly 1/4$'
expect_match out '^cook +50\.00% +66\.67%$'
expect_match out '^driver +50\.00% +66\.67%$'

# When Ann comes, 200 people each have to move along by one role. Without her, every role is short.
{
  neighbors 200 100%
  echo "volunteer Ann: 70%, r0, rides with p200"
} | "$PROGRAM" - > out
expect_match out '^Chance of opening +70\.00%  exactly 7/10$'
[ "$(grep -cE '^r[0-9]+ +30\.00% +100\.00%$' out)" = 201 ]

# Everyone in a chain of 2,000 rides, which is listed backward, depends on the reserve at its head.
{
  echo "role cook: 1"
  for i in $(seq 2000 -1 1); do echo "volunteer p$i: 100%, cook, rides with p$((i - 1))"; done
  echo "reserve p0: 50%"
} | "$PROGRAM" - > out
expect_match out '^Team as read: 2000 volunteers and 1 reserve, including 2000 passengers$'
grep ' can only come ' out > dependents
seq 2000 -1 1 | sed 's/.*/p& can only come if p0 is invited./' | cmp - dependents

# All of 5,000 reserves confirm, from last to first, and one mistyped name after them is noticed.
{ echo "role cook: 3"; seq 5000 | sed 's|.*|reserve p&: 0/1, cook|'; } > rung.txt
everyone=$(seq 5000 -1 1 | sed 's/.*/--confirmed P&/')
"$PROGRAM" $everyone rung.txt > out
[ "$(sed -n 2p out)" = "Confirmed: $(seq -s ', ' -f 'p%g' 5000)" ]
expect_match out '^Chance of opening +100\.00%  exactly 1$'
expect_match out '^No reserve is left to invite\.$'
code=0
"$PROGRAM" $everyone --confirmed p5001 rung.txt > out 2> err || code=$?
[ "$code" = 2 ]
[ ! -s out ]
grep -q "'p5001'" err
