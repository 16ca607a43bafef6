#!/bin/sh
# Checks that ten reserves don't multiply the work of a team with few to spare.
. "$(dirname "$0")/helpers.sh"

# Repeating the whole forecast for each reserve would take at least eleven times as long.
check_team() {
  seed=$1 volunteers=$2 roles=$3 need=$4 one_in=$5
  draw_team "$seed" "$volunteers" 10 "$roles" "$need" 85 "$one_in" volunteers > all.txt
  grep -v '^reserve' all.txt > volunteers.txt
  without=$(work_for unlimited volunteers.txt)
  with=$(work_for unlimited all.txt)
  expect_match out '^Best reserve to invite: '
  [ "$with" -le $((10 * without)) ] ||
    fail "team $*: $without ms without the reserves, but $with ms with them"
}

check_team 1 17 7 2 0
check_team 2 17 8 2 0
check_team 3 17 7 2 5
check_team 4 19 5 3 5
check_team 5 24 4 5 5
