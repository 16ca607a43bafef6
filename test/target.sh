#!/bin/sh
# Runs the built program with --target on lists of reserves that are too long for the plain model.
set -eu

# Takes a limit in seconds of processor time, a roster and options. It checks that the usual report
# comes first, and leaves what follows its blank line in the file `added`.
run() {
  seconds=$1 roster=$2
  shift 2
  (ulimit -t "$seconds"; exec "$PROGRAM" "$@" "$roster" > out) ||
    { echo "$roster $*: failed, or took more than $seconds s"; exit 1; }
  sed -n '/^Target: /,$p' out > added
  { "$PROGRAM" "$roster"; echo; cat added; } | diff - out
}

expect_line() {
  grep -qxF -- "$1" added || { echo "expected '$1', but got: $(cat added)"; exit 1; }
}

cat > volunteers.txt <<'END'
role driver: 1
role first aider: 1
role cook: 4
role server: 3
role key holder: 1
volunteer Ann: 90%, driver, first aider, server
volunteer Bo: 85%, cook, server, rides with Ann
volunteer Cy: 80%, cook, first aider, server
volunteer Dev: 75%, driver, cook, server
volunteer Eve: 90%, cook, key holder, server
volunteer Femi: 70%, cook, server, rides with Dev
volunteer Gus: 60%, first aider, server
volunteer Hal: 85%, server
volunteer Ida: 80%, server, rides with Dev
volunteer Jon: 95%, key holder, server
volunteer Kim: 85%, cook, server
volunteer Lu: 65%, cook, server
END

cat volunteers.txt - > meal.txt <<'END'
reserve Mo: 80%, cook, driver, server
reserve Ned: 95%, cook, rides with Ann
reserve Ola: 90%, first aider, server
reserve Pat: 70%, server
reserve Quin: 85%, cook, server, rides with Mo
reserve Raj: 75%, cook, key holder
reserve Sue: 90%, server, rides with Dev
reserve Tom: 60%, driver, server
reserve Uma: 85%, cook, first aider
reserve Val: 80%, cook, server, rides with Ola
END

cat volunteers.txt - > long-list.txt <<'END'
reserve R1: 65%, driver, server
reserve R2: 85%, driver
reserve R3: 55%, server
reserve R4: 90%, driver, first aider
reserve R5: 75%, first aider, driver
reserve R6: 50%, cook, key holder, driver, rides with R3
reserve R7: 75%, key holder
reserve R8: 80%, first aider, key holder, driver
reserve R9: 55%, cook, driver, first aider
reserve R10: 70%, first aider, server, key holder
reserve R11: 80%, first aider, key holder
reserve R12: 50%, driver
reserve R13: 70%, key holder, server, cook
reserve R14: 65%, server
reserve R15: 85%, first aider, cook
reserve R16: 95%, key holder, first aider
reserve R17: 55%, first aider
reserve R18: 95%, first aider, driver, key holder
reserve R19: 70%, driver, key holder
reserve R20: 55%, cook, driver
reserve R21: 75%, server
reserve R22: 95%, driver, cook, server, rides with R15
reserve R23: 70%, cook
reserve R24: 60%, key holder, driver
reserve R25: 85%, cook
reserve R26: 75%, key holder, driver
reserve R27: 65%, first aider, driver, rides with R2
reserve R28: 60%, first aider, driver, cook
reserve R29: 65%, driver, key holder
reserve R30: 70%, first aider, server
END

run 10 meal.txt --target 90%
diff - added <<'END'
Target: 90.00%, exactly 9/10
Invite 4 reserves: Mo, Ola, Raj, Uma

Best group           Gain  Chance of opening
Ola                18.15%             63.80%  exactly 10207914803901/16000000000000
Ola, Uma           32.36%             78.01%  exactly 249629232602241/320000000000000
Mo, Ola, Uma       41.83%             87.48%  exactly 1399720618301073/1600000000000000
Mo, Ola, Raj, Uma  47.58%             93.23%  exactly 1193310381017541/1280000000000000
END

# The slowest target takes every reserve, so every size is searched.
run 10 meal.txt --target 99.333%
expect_line 'Invite 10 reserves: Mo, Ned, Ola, Pat, Quin, Raj, Sue, Tom, Uma, Val'

# A forecast with all 30 invited takes 650 MB, so this also shows that none is made.
run 5 long-list.txt --target 75% --memory 50
diff - added <<'END'
Target: 75.00%, exactly 3/4
Invite 2 reserves: R16, R18

Best group    Gain  Chance of opening
R16         19.29%             64.93%  exactly 20778845624397/32000000000000
R16, R18    34.73%             80.38%  exactly 257222703617601/320000000000000
END
