# What the scripts in this folder share. They run the built program, $PROGRAM, in an empty folder.
set -eu

fail() { echo "$1" >&2; exit 1; }

# Takes a file, and a whole line that it has to have.
expect_line() {
  grep -qxF -- "$2" "$1" || fail "expected the line '$2', but got: $(cat "$1")"
}

# Takes a file, and a pattern that one of its lines has to match.
expect_match() {
  grep -qE -- "$2" "$1" || fail "expected a match for '$2', but got: $(cat "$1")"
}

# Takes a limit in seconds of processor time, or `unlimited`, and then the program's arguments. It
# leaves the report in the file `out`.
run_within() {
  (ulimit -t "$1"; shift; "$PROGRAM" "$@" > out && times > spent) ||
    fail "$(shift; echo "$*"): failed, or took more than $1 s"
}

# Does the same, and prints the milliseconds of processor time that it took, both user and system.
# Comparing those doesn't depend on the machine's speed or load.
work_for() {
  run_within "$@"
  awk -F '[ms ]' 'NR == 2 { print int(($1 * 60 + $2 + $4 * 60 + $5) * 1000) }' spent
}

# Writes the roster in this file, with every reserve as a volunteer.
all_as_volunteers() { sed 's/^reserve/volunteer/' "$1"; }

# Writes a team in which everyone has up to three skills. It takes, in order:
# - a seed, the volunteers, the reserves, the roles, and the places in each role
# - a formula for the chance of the person numbered p, as a percentage
# - N, for one person in N to be a passenger, or 0 for none
# - who gives the rides, which is `volunteers` or `anyone`
draw_team() {
  awk -v seed="$1" -v volunteers="$2" -v reserves="$3" -v roles="$4" -v need="$5" \
      -v one_in="$7" -v drivers="$8" '
    function below(n) { seed = (seed * 16807) % 2147483647; return seed % n }
    BEGIN {
      for (r = 0; r < roles; r++) print "role r" r ": " need
      for (p = 0; p < volunteers + reserves; p++) {
        printf "%s p%d: %d%%", (p < volunteers ? "volunteer" : "reserve"), p, ('"$6"')
        for (s = 0; s < 3; s++) printf ", r%d", below(roles)
        if (one_in && p > 0 && below(one_in) == 0)
          printf ", rides with p%d", below(drivers == "anyone" || p < volunteers ? p : volunteers)
        print ""
      }
    }'
}

# Writes people who can each do two neighboring roles, so that few turnouts are alike. It takes how
# many there are, their chance, and anything to add to each one's line.
neighbors() {
  for i in $(seq 0 "$1"); do echo "role r$i: 1"; done
  for i in $(seq "$1"); do echo "volunteer p$i: $2, r$((i - 1)), r$i${3:-}"; done
}

# Writes a team of 101 who each toss a coin, for a shift that needs most of them.
coin_tossers() {
  echo "role cook: 51"
  seq 101 | sed 's/.*/volunteer p&: 50%, cook/'
}
