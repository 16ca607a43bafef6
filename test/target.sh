#!/bin/sh
# Runs the built program with --target on lists of reserves that are too long for the plain model.
. "$(dirname "$0")/helpers.sh"

# Takes a limit in seconds of processor time, a roster and options. It checks that the usual report
# comes first, and leaves what follows its blank line in the file `added`.
run_target() {
  seconds=$1 roster=$2
  shift 2
  run_within "$seconds" "$@" "$roster"
  sed -n '/^Target: /,$p' out > added
  { "$PROGRAM" "$roster"; echo; cat added; } | diff - out
}

cat > volunteers.txt <<'END'
role driver: 1
role first aider: 1
role cook: 4
role server: 3
role key holder: 1
volunteer Ann: 90%, driver, first aider, server
volunteer Bo: 85%, cook, server, rides with Ann
volunteer Cy: 80%, cook, first aider, server
volunteer Dev: 75%, driver, cook, server
volunteer Eve: 90%, cook, key holder, server
volunteer Femi: 70%, cook, server, rides with Dev
volunteer Gus: 60%, first aider, server
volunteer Hal: 85%, server
volunteer Ida: 80%, server, rides with Dev
volunteer Jon: 95%, key holder, server
volunteer Kim: 85%, cook, server
volunteer Lu: 65%, cook, server
END

cat volunteers.txt - > meal.txt <<'END'
reserve Mo: 80%, cook, driver, server
reserve Ned: 95%, cook, rides with Ann
reserve Ola: 90%, first aider, server
reserve Pat: 70%, server
reserve Quin: 85%, cook, server, rides with Mo
reserve Raj: 75%, cook, key holder
reserve Sue: 90%, server, rides with Dev
reserve Tom: 60%, driver, server
reserve Uma: 85%, cook, first aider
reserve Val: 80%, cook, server, rides with Ola
END

cat volunteers.txt - > long-list.txt <<'END'
reserve R1: 65%, driver, server
reserve R2: 85%, driver
reserve R3: 55%, server
reserve R4: 90%, driver, first aider
reserve R5: 75%, first aider, driver
reserve R6: 50%, cook, key holder, driver, rides with R3
reserve R7: 75%, key holder
reserve R8: 80%, first aider, key holder, driver
reserve R9: 55%, cook, driver, first aider
reserve R10: 70%, first aider, server, key holder
reserve R11: 80%, first aider, key holder
reserve R12: 50%, driver
reserve R13: 70%, key holder, server, cook
reserve R14: 65%, server
reserve R15: 85%, first aider, cook
reserve R16: 95%, key holder, first aider
reserve R17: 55%, first aider
reserve R18: 95%, first aider, driver, key holder
reserve R19: 70%, driver, key holder
reserve R20: 55%, cook, driver
reserve R21: 75%, server
reserve R22: 95%, driver, cook, server, rides with R15
reserve R23: 70%, cook
reserve R24: 60%, key holder, driver
reserve R25: 85%, cook
reserve R26: 75%, key holder, driver
reserve R27: 65%, first aider, driver, rides with R2
reserve R28: 60%, first aider, driver, cook
reserve R29: 65%, driver, key holder
reserve R30: 70%, first aider, server
END

run_target 10 meal.txt --target 90%
diff - added <<'END'
Target: 90.00%, exactly 9/10
Invite 4 reserves: Mo, Ola, Raj, Uma

Best group           Gain  Chance of opening
Ola                18.15%             63.80%  exactly 10207914803901/16000000000000
Ola, Uma           32.36%             78.01%  exactly 249629232602241/320000000000000
Mo, Ola, Uma       41.83%             87.48%  exactly 1399720618301073/1600000000000000
Mo, Ola, Raj, Uma  47.58%             93.23%  exactly 1193310381017541/1280000000000000
END

# The slowest target takes every reserve, so every size is searched.
run_target 10 meal.txt --target 99.333%
expect_line added 'Invite 10 reserves: Mo, Ned, Ola, Pat, Quin, Raj, Sue, Tom, Uma, Val'

# A forecast with all 30 invited takes 650 MB, so this also shows that none is made.
run_target 5 long-list.txt --target 75% --memory 50
diff - added <<'END'
Target: 75.00%, exactly 3/4
Invite 2 reserves: R16, R18

Best group    Gain  Chance of opening
R16         19.29%             64.93%  exactly 20778845624397/32000000000000
R16, R18    34.73%             80.38%  exactly 257222703617601/320000000000000
END

run_target 60 long-list.txt --target 93% --memory 50
expect_line added 'Invite 4 reserves: R15, R16, R18, R25'

# Trying each of these 2^30 groups would never end. The chance is that of all 42 as volunteers.
run_target 60 long-list.txt --target 100%
exactly=104851412031669972741472810982779216261741/104857600000000000000000000000000000000000
expect_line added "Out of reach. With every reserve invited: 99.99%, exactly $exactly"
expect_line added 'cook                    0.01%             99.99%'

# That forecast is under the memory limit, and so the usual report isn't printed either.
code=0
(ulimit -t 60; exec "$PROGRAM" --target 100% --memory 50 long-list.txt > out 2> err) || code=$?
[ "$code" = 4 ]
[ ! -s out ]
grep -q '^covered: the team is too large to work out exactly in 50 MB' err

# The target is missed by one part in 2^40, and no smaller group comes that close.
{
  echo "role cook: 1"
  seq 40 | sed 's/.*/reserve r&: 50%, cook/'
} > coins.txt
run_target 5 coins.txt --target 100%
expect_line added \
  'Out of reach. With every reserve invited: >99.99%, exactly 1099511627775/1099511627776'

# The only helpful group is three who show no gain alone or in pairs, at the end of a long list.
cat long-list.txt - > hidden.txt <<'END'
role nurse: 1
reserve Xi: 90%, nurse, rides with Yo
reserve Yo: 90%, rides with Zu
reserve Zu: 90%
END
run_target 60 hidden.txt --target 30% --memory 50
expect_line added 'Invite 3 reserves: Xi, Yo, Zu'

# Two people meet the target with nothing to spare, even if everyone else is invited too.
{
  sed 's/^\(volunteer [A-Za-z]*\): [0-9]*%/\1: 100%/' long-list.txt
  echo "role nurse: 2"
  echo "reserve Xi: 50%, nurse"
  echo "reserve Yo: 50%, nurse"
} > exact.txt
run_target 10 exact.txt --target 25% --memory 50
expect_line added 'Invite 2 reserves: Xi, Yo'

# The same goes for four, whose search is long enough to fill the memory with bounds.
{
  grep '^role' volunteers.txt
  seq 14 | sed 's/.*/volunteer V&: 100%, driver, first aider, cook, server, key holder/'
  grep '^reserve' long-list.txt | sed 's/[0-9]*%/50%/'
  echo "role nurse: 4"
  seq 4 | sed 's/.*/reserve N&: 50%, nurse/'
} > four-nurses.txt
run_target 30 four-nurses.txt --target 1/16 --memory 50
expect_line added 'Invite 4 reserves: N1, N2, N3, N4'

# Writes a pool of reserves. It takes their skills, and then each one's chance as a percentage.
pool() {
  skills=$1
  shift
  printf '%s\n' "$@" | awk -v skills="$skills" '{ print "reserve R" NR ": " $0 "%, " skills }'
}

{ echo "role helper: 10"; seq 5 | sed 's/.*/volunteer V&: 80%, helper/'; } > regulars.txt
pool helper $(seq 22 | sed 's/.*/80/') | cat regulars.txt - > helpers.txt
run_target 10 helpers.txt --target 90%
diff - added <<'END'
Target: 90.00%, exactly 9/10
Invite 10 reserves: R1, R2, R3, R4, R5, R6, R7, R8, R9, R10

Best group                                 Gain  Chance of opening
R1, R2, R3, R4, R5                       10.74%             10.74%  exactly 1048576/9765625
R1, R2, R3, R4, R5, R6                   32.21%             32.21%  exactly 3145728/9765625
R1, R2, R3, R4, R5, R6, R7               55.83%             55.83%  exactly 27262976/48828125
R1, R2, R3, R4, R5, R6, R7, R8           74.73%             74.73%  exactly 182452224/244140625
R1, R2, R3, R4, R5, R6, R7, R8, R9       87.02%             87.02%  exactly 1062207488/1220703125
R1, R2, R3, R4, R5, R6, R7, R8, R9, R10  93.89%             93.89%  exactly 28654436352/30517578125
END

chances='70 85 60 75 90 65 80 55'
pool helper $chances $chances $chances 70 85 60 75 90 65 | cat regulars.txt - > varied.txt
run_target 10 varied.txt --target 90%
diff - added <<'END'
Target: 90.00%, exactly 9/10
Invite 9 reserves: R2, R5, R7, R10, R13, R18, R21, R26, R29

Best group                                  Gain  Chance of opening
R2, R5, R13, R21, R29                     18.27%             18.27%  exactly 1784592/9765625
R2, R5, R10, R13, R21, R29                47.34%             47.34%  exactly 4622589/9765625
R2, R5, R10, R13, R18, R21, R29           72.21%             72.21%  exactly 282060549/390625000
R2, R5, R10, R13, R18, R21, R26, R29      87.47%             87.47%  exactly 27334904877/31250000000
R2, R5, R7, R10, R13, R18, R21, R26, R29  94.57%             94.57%  exactly 295528814243/312500000000
END

chances='65 80 60 75 55 70 50'
pool 'cook, server' $chances $chances $chances $chances 65 80 | cat volunteers.txt - > pool.txt
run_target 10 pool.txt --target 94.6%
diff - added <<'END'
Target: 94.60%, exactly 473/500
Invite 10 reserves: R2, R4, R6, R9, R11, R16, R18, R23, R25, R30

Best group                                      Gain  Chance of opening
R2                                            16.13%             61.78%  exactly 4942612938681/8000000000000
R2, R9                                        29.73%             75.38%  exactly 30150743863017/40000000000000
R2, R9, R16                                   39.16%             84.81%  exactly 169612255788921/200000000000000
R2, R9, R16, R23                              44.53%             90.17%  exactly 901748051858793/1000000000000000
R2, R9, R16, R23, R30                         47.14%             92.79%  exactly 185584487743137/200000000000000
R2, R4, R9, R16, R23, R30                     48.21%             93.86%  exactly 18771063872557629/20000000000000000
R2, R4, R9, R11, R16, R23, R30                48.67%             94.32%  exactly 75452710178890983/80000000000000000
R2, R4, R9, R11, R16, R18, R23, R30           48.86%             94.51%  exactly 302416841953466391/320000000000000000
R2, R4, R9, R11, R16, R18, R23, R25, R30      48.93%             94.58%  exactly 605311228223760867/640000000000000000
R2, R4, R6, R9, R11, R16, R18, R23, R25, R30  48.96%             94.61%  exactly 6054807162440767113/6400000000000000000
END

# Any pool of 30 is quick, even for a target that takes most of them, and the likeliest are invited.
# It takes the volunteers, the pool's skills, and a formula for the chance of the reserve numbered n.
check_pool() {
  chances=$(seq 30 | awk "{ n = \$0; print $3 }")
  pool "$2" $chances | cat "$1" - > drawn.txt
  all_as_volunteers drawn.txt | "$PROGRAM" - > out
  target=$(tr -d '>' < out | awk '/^Chance of opening/ { print $4 - 0.01 "%" }')
  run_target 10 drawn.txt --target "$target"
  size=$(awk '/^Invite/ { print $2 }' added)
  likeliest=$(echo "$chances" | cat -n | sort -k2,2nr -k1,1n | head -n "$size" | sort -n |
    awk '{ printf "%sR%d", (NR > 1 ? ", " : ""), $1 }')
  expect_line added "Invite $size reserves: $likeliest"
}

# The chances are equal, rising, falling, rising twice over, scattered, or often tied at nothing.
for formula in 20 n '31 - n' '2 * n % 31' '11 * n % 31 + 0.0001' 'n * n % 5 * 10'; do
  check_pool regulars.txt helper "$formula"
  check_pool volunteers.txt 'cook, server' "$formula"
  check_pool volunteers.txt 'driver, first aider, cook, server, key holder' "$formula"
done
