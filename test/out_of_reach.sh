#!/bin/sh
# Checks how long it takes to say that a target is out of reach. It compares processor times, so the
# machine's speed and load don't matter.
set -eu

# Prints the milliseconds of processor time that a run takes. It takes a limit in seconds first.
work_for() {
  (ulimit -t "$1"; shift; "$PROGRAM" "$@" > out && times > spent) ||
    { echo "$name: failed, or took more than $1 s" >&2; exit 1; }
  awk -F '[ms ]' 'NR == 2 { print int(($1 * 60 + $2 + $4 * 60 + $5) * 1000) }' spent
}

# Takes a name for the team in team.txt, and targets. Beyond the usual report, each may take five
# times as long as a team in which every reserve is a volunteer, plus a second.
check_team() {
  name=$1
  shift
  sed 's/^reserve/volunteer/' team.txt > everyone.txt
  usual=$(work_for 60 team.txt)
  everyone=$(work_for 60 everyone.txt)
  allowed=$((usual + 5 * everyone + 1000))
  highest=$(awk '/^Chance of opening/ { print $4 ", exactly " $6 }' out)
  for target in "$@"; do
    work=$(work_for $((allowed / 1000 + 1)) --target "$target" team.txt)
    grep -qxF "Out of reach. With every reserve invited: $highest" out
    [ "$work" -le "$allowed" ] || { echo "$name, $target: $work ms, not $allowed"; exit 1; }
  done
}

# Takes the number of people and their chance. The first ten are volunteers.
varied_team() {
  seq 0 5 | sed 's/.*/role r&: 2/'
  for p in $(seq 0 $(($1 - 1))); do
    [ "$p" -lt 10 ] && kind=volunteer || kind=reserve
    echo "$kind p$p: $2, r$((p % 6)), r$((p / 6)), r$(((p + 1) % 6))"
  done
}

{ echo "role nurse: 1"; varied_team 22 50%; } > team.txt
check_team "no nurse" 90%
sed -n '/^Target: /,$p' out > added
diff - added <<'END'
Target: 90.00%, exactly 9/10
Out of reach. With every reserve invited: 0.00%, exactly 0

Still in short supply   Chance  Share of closures
nurse                  100.00%            100.00%
r5                      59.37%             59.37%
r4                      57.86%             57.86%
r3                      55.08%             55.08%
r0                      55.06%             55.06%
r1                      54.97%             54.97%
r2                      54.97%             54.97%
END
