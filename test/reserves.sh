#!/bin/sh
# Checks that reserves don't multiply the work of a team with few to spare. It compares processor
# time with and without them, so the machine's speed and load don't matter.
set -eu

# Writes a team with ten reserves, in which everyone has up to three skills.
draw_team() {
  awk -v seed="$1" -v volunteers="$2" -v roles="$3" -v need="$4" -v rides="$5" '
    function below(n) { seed = (seed * 16807) % 2147483647; return seed % n }
    BEGIN {
      for (r = 0; r < roles; r++) print "role r" r ": " need
      for (p = 0; p < volunteers + 10; p++) {
        printf "%s p%d: 85%%", (p < volunteers ? "volunteer" : "reserve"), p
        for (s = 0; s < 3; s++) printf ", r%d", below(roles)
        if (rides && p > 0 && below(5) == 0)
          printf ", rides with p%d", below(p < volunteers ? p : volunteers)
        print ""
      }
    }'
}

# Prints the milliseconds of processor time that a roster takes.
work_for() {
  ("$PROGRAM" "$1" > out && times > spent)
  awk -F '[ms ]' 'NR == 2 { print int(($1 * 60 + $2) * 1000) }' spent
}

# Repeating the whole forecast for each reserve would take at least eleven times as long.
check_team() {
  draw_team "$@" > all.txt
  grep -v '^reserve' all.txt > volunteers.txt
  without=$(work_for volunteers.txt)
  with=$(work_for all.txt)
  grep -q '^Best reserve to invite: ' out
  [ "$with" -le $((10 * without)) ] || {
    echo "team $*: $without ms without the reserves, but $with ms with them"
    exit 1
  }
}

# The seed, the volunteers, the roles, the places in each role, and whether people share rides.
check_team 1 17 7 2 0
check_team 2 17 8 2 0
check_team 3 17 7 2 1
check_team 4 19 5 3 1
check_team 5 24 4 5 1
