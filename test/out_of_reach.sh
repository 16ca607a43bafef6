#!/bin/sh
# Checks how long it takes to say that a target is out of reach.
. "$(dirname "$0")/helpers.sh"

# Takes a name for the team in team.txt, and targets. Beyond the usual report, each may take five
# times as long as a team in which every reserve is a volunteer, plus a second.
check_team() {
  echo "checking $1"
  shift
  all_as_volunteers team.txt > everyone.txt
  usual=$(work_for 60 team.txt)
  everyone=$(work_for 60 everyone.txt)
  allowed=$((usual + 5 * everyone + 1000))
  highest=$(awk '/^Chance of opening/ { print $4 ", exactly " $6 }' out)
  for target in "$@"; do
    work=$(work_for $((allowed / 1000 + 1)) --target "$target" team.txt)
    expect_line out "Out of reach. With every reserve invited: $highest"
    [ "$work" -le "$allowed" ] || fail "$target: $work ms, not $allowed"
  done
}

# Takes the number of people and their chance. The first ten are volunteers.
varied_team() {
  seq 0 5 | sed 's/.*/role r&: 2/'
  for p in $(seq 0 $(($1 - 1))); do
    [ "$p" -lt 10 ] && kind=volunteer || kind=reserve
    echo "$kind p$p: $2, r$((p % 6)), r$((p / 6)), r$(((p + 1) % 6))"
  done
}

{ echo "role nurse: 1"; varied_team 22 50%; } > team.txt
check_team "no nurse" 90%
sed -n '/^Target: /,$p' out > added
diff - added <<'END'
Target: 90.00%, exactly 9/10
Out of reach. With every reserve invited: 0.00%, exactly 0

Still in short supply   Chance  Share of closures
nurse                  100.00%            100.00%
r5                      59.37%             59.37%
r4                      57.86%             57.86%
r3                      55.08%             55.08%
r0                      55.06%             55.06%
r1                      54.97%             54.97%
r2                      54.97%             54.97%
END

# Tries a target that's only just too high, and then others with a role that nobody can fill. It
# takes draw_team's arguments as far as the chance.
check_drawn() {
  draw_team "$@" 8 anyone > team.txt
  all_as_volunteers team.txt | "$PROGRAM" - > out
  near=$(awk -F '[ /]+' '/^Chance of opening/ { printf "%.10f%%", 100 * $6 / $7 + 1e-10 }' out)
  check_team "team $*" "$near"
  echo "role nurse: 1" >> team.txt
  check_team "team $*, with no nurse" 0.0001% 50%
}

check_drawn 1 8 14 6 2 50
check_drawn 2 0 24 5 2 '5 + below(90)'
check_drawn 3 12 12 5 2 75
check_drawn 4 4 26 4 3 20
check_drawn 5 16 10 6 2 'p < 16 ? 60 : 100 * below(2)'
check_drawn 6 0 100 3 2 '1 + below(9)'
