// What --confirmed changes in the report, and the names that it refuses.
import server/scenarios { CommandResult, run_command }
import /src/main { expect_report, saturday, with_tool }

with scenarios

const three_cars = """
  role cook: 5
  volunteer Cy: 70%, cook, rides with Bo
  volunteer Ann (van): 80%, cook
  volunteer Bo: 85%, cook, rides with Ann (van)
  volunteer Dev: 100%, cook
  volunteer Eve: 60%, cook, rides with Dev
  volunteer Femi: 50%, cook, rides with Ann (van)
  volunteer Gus: 60%, cook, rides with Femi
  reserve Mo: 100%, cook
  reserve Quin: 90%, cook, rides with Mo
  """

// Volunteers and reserves

test "a volunteer who has confirmed is counted as coming" {
  stdout = """
    Team as read: 7 volunteers and 3 reserves, including 3 passengers
    Confirmed: Cy

    Skill        Places  Volunteers  Reserves
    driver            1           2         1
    first aider       1           3         1
    cook              3           5         2

    Chance of opening      78.29%  exactly 313173/400000
    Chance of not opening  21.71%  exactly 86827/400000

    Skill in short supply  Chance  Share of closures
    cook                   21.71%            100.00%
    driver                 18.35%             84.55%
    first aider            15.19%             69.96%
    (Short means that one more person with the skill would fill another place.
    Several skills can be short at once.)

    Best reserve to invite: Hana

    If you invite    Gain  Chance of opening
    Hana           12.42%             90.71%  exactly 1814229/2000000
    Ian            11.50%             89.79%  exactly 7183269/8000000
    Jo              9.76%             88.05%  exactly 880497/1000000

    """
  expect_report("--confirmed Cy", saturday, stdout)
}

test "a reserve who has confirmed is a volunteer, as README.md shows" {
  stdout = """
    Team as read: 8 volunteers and 2 reserves, including 3 passengers
    Confirmed: Ann, Hana

    Skill        Places  Volunteers  Reserves
    driver            1           3         0
    first aider       1           3         1
    cook              3           6         1

    Chance of opening      94.60%  exactly 189201/200000
    Chance of not opening   5.40%  exactly 10799/200000

    Skill in short supply  Chance  Share of closures
    cook                    5.40%            100.00%
    driver                  4.47%             82.86%
    first aider             4.47%             82.86%
    (Short means that one more person with the skill would fill another place.
    Several skills can be short at once.)

    Best reserve to invite: Ian

    If you invite   Gain  Chance of opening
    Ian            4.50%             99.10%  exactly 792809/800000
    Jo             3.47%             98.07%  exactly 490359/500000

    """
  expect_report("--confirmed hana --confirmed ANN --confirmed Hana", saturday, stdout)
}

test "a target is worked out with the confirmations" {
  input = """
    role driver: 1
    role first aider: 1
    role cook: 4
    role server: 3
    role key holder: 1
    volunteer Ann: 90%, driver, first aider, server
    volunteer Bo: 85%, cook, server, rides with Ann
    volunteer Cy: 80%, cook, first aider, server
    volunteer Dev: 75%, driver, cook, server
    volunteer Eve: 90%, cook, key holder, server
    volunteer Femi: 70%, cook, server, rides with Dev
    volunteer Gus: 60%, first aider, server
    volunteer Hal: 85%, server
    volunteer Ida: 80%, server, rides with Dev
    volunteer Jon: 95%, key holder, server
    volunteer Kim: 85%, cook, server
    volunteer Lu: 65%, cook, server
    reserve Mo: 80%, cook, driver, server
    reserve Ned: 95%, cook, rides with Ann
    reserve Ola: 90%, first aider, server
    reserve Pat: 70%, server
    reserve Quin: 85%, cook, server, rides with Mo
    """
  stdout = """
    Team as read: 13 volunteers and 4 reserves, including 5 passengers
    Confirmed: Eve, Mo

    Skill        Places  Volunteers  Reserves
    driver            1           3         0
    first aider       1           3         1
    cook              4           8         2
    server            3          13         3
    key holder        1           2         0

    Chance of opening      67.95%  exactly 108723472923/160000000000
    Chance of not opening  32.05%  exactly 51276527077/160000000000

    Skill in short supply  Chance  Share of closures
    first aider            32.05%            100.00%
    driver                 31.90%             99.53%
    cook                   31.90%             99.53%
    server                 31.90%             99.53%
    key holder             31.90%             99.53%
    (Short means that one more person with the skill would fill another place.
    Several skills can be short at once.)

    Best reserve to invite: Ola

    If you invite    Gain  Chance of opening
    Ola            14.44%             82.40%  exactly 1318325349153/1600000000000
    Quin           13.51%             81.47%  exactly 2606896565799/3200000000000
    Ned            12.96%             80.92%  exactly 2589325688193/3200000000000
    Pat            11.13%             79.08%  exactly 1265292949899/1600000000000

    Target: 90.00%, exactly 9/10
    Invite 2 reserves: Ola, Quin

    Best group    Gain  Chance of opening
    Ola         14.44%             82.40%  exactly 1318325349153/1600000000000
    Ola, Quin   23.34%             91.30%  exactly 29214665813283/32000000000000

    """
  expect_report("--confirmed Mo --target 90% --confirmed Eve", input, stdout)
}

test "no reserve is left once they have all confirmed" {
  input = """
    role driver: 1
    role cook: 1
    reserve Mary Jo: 0%, driver, cook
    volunteer Ann: 2/3, cook
    """
  stdout = """
    Team as read: 2 volunteers and 0 reserves, including 0 passengers
    Confirmed: Mary Jo

    Skill   Places  Volunteers  Reserves
    driver       1           1         0
    cook         1           2         0

    Chance of opening      66.67%  exactly 2/3
    Chance of not opening  33.33%  exactly 1/3

    Skill in short supply  Chance  Share of closures
    driver                 33.33%            100.00%
    cook                   33.33%            100.00%
    (Short means that one more person with the skill would fill another place.
    Several skills can be short at once.)

    No reserve is left to invite.

    Target: 90.00%, exactly 9/10
    Out of reach. With every reserve invited: 66.67%, exactly 2/3

    Still in short supply  Chance  Share of closures
    driver                 33.33%            100.00%
    cook                   33.33%            100.00%

    """
  expect_report("--confirmed 'mary  jo' --target 90%", input, stdout)
}

test "a roster with no reserves still says so when someone has confirmed" {
  input = """
    role cook: 2
    volunteer Ann: 10%, cook
    volunteer Bo: 50%, cook
    """
  stdout = """
    Team as read: 2 volunteers and 0 reserves, including 0 passengers
    Confirmed: Ann

    Skill  Places  Volunteers  Reserves
    cook        2           2         0

    Chance of opening      50.00%  exactly 1/2
    Chance of not opening  50.00%  exactly 1/2

    Skill in short supply  Chance  Share of closures
    cook                   50.00%            100.00%
    (Short means that one more person with the skill would fill another place.
    Several skills can be short at once.)

    The roster lists no reserves.

    Target: 50.00%, exactly 1/2
    Already met, with no reserve.

    """
  expect_report("--confirmed Ann --target 1/2", input, stdout)
}

// Passengers

test "a passenger who has confirmed still waits for their ride to be invited" {
  input = """
    role cook: 1
    reserve Quin: 10%, cook, rides with Mo
    reserve Mo: 80%
    """
  stdout = """
    Team as read: 1 volunteer and 1 reserve, including 1 passenger
    Confirmed: Quin
    Quin has confirmed, but can only come if Mo does.

    Skill  Places  Volunteers  Reserves
    cook        1           1         0

    Quin can only come if Mo is invited.

    Chance of opening        0.00%  exactly 0
    Chance of not opening  100.00%  exactly 1

    Skill in short supply   Chance  Share of closures
    cook                   100.00%            100.00%
    (Short means that one more person with the skill would fill another place.
    Several skills can be short at once.)

    Best reserve to invite: Mo

    If you invite    Gain  Chance of opening
    Mo             80.00%             80.00%  exactly 4/5

    """
  expect_report("--confirmed Quin", input, stdout)
}

test "a confirmed passenger who may still be absent is shown with whom to ring" {
  stdout = """
    Team as read: 8 volunteers and 1 reserve, including 6 passengers
    Confirmed: Cy, Bo, Eve, Gus, Quin
    Cy has confirmed, but can only come if Ann (van) does.
    Bo has confirmed, but can only come if Ann (van) does.
    Gus has confirmed, but can only come if Femi does.
    Quin has confirmed, but can only come if Mo does.

    Skill  Places  Volunteers  Reserves
    cook        5           8         1

    Quin can only come if Mo is invited.

    Chance of opening      80.00%  exactly 4/5
    Chance of not opening  20.00%  exactly 1/5

    Skill in short supply  Chance  Share of closures
    cook                   20.00%            100.00%
    (Short means that one more person with the skill would fill another place.
    Several skills can be short at once.)

    No single reserve would raise the chance of opening.

    """
  options = "--confirmed quin --confirmed Bo --confirmed Gus --confirmed Eve --confirmed Cy"
  expect_report(options, three_cars, stdout)
}

test "there's nobody to ring once the whole car has confirmed" {
  stdout = """
    Team as read: 7 volunteers and 2 reserves, including 6 passengers
    Confirmed: Cy, Ann (van), Bo

    Skill  Places  Volunteers  Reserves
    cook        5           7         2

    Quin can only come if Mo is invited.

    Chance of opening      80.00%  exactly 4/5
    Chance of not opening  20.00%  exactly 1/5

    Skill in short supply  Chance  Share of closures
    cook                   20.00%            100.00%
    (Short means that one more person with the skill would fill another place.
    Several skills can be short at once.)

    Best reserve to invite: Mo

    If you invite    Gain  Chance of opening
    Mo             20.00%            100.00%  exactly 1
    Quin            0.00%             80.00%  exactly 4/5

    """
  expect_report("--confirmed Bo --confirmed Cy --confirmed 'ann (van)'", three_cars, stdout)
}

test "a passenger at 100% is certain to come once their ride has confirmed" {
  input = """
    role driver: 1
    role cook: 1
    volunteer Ann: 60%, driver
    volunteer Bo: 100%, cook, rides with Ann
    reserve Cy: 90%, cook
    """
  stdout = """
    Team as read: 2 volunteers and 1 reserve, including 1 passenger
    Confirmed: Ann

    Skill   Places  Volunteers  Reserves
    driver       1           1         0
    cook         1           1         1

    Chance of opening      100.00%  exactly 1
    Chance of not opening    0.00%  exactly 0

    No skill can run short.

    No single reserve would raise the chance of opening.

    Target: 100.00%, exactly 1
    Already met, with no reserve.

    """
  expect_report("--confirmed Ann --target 100%", input, stdout)
}

// Names

test "a mistyped name exits with 2, and prints no report" {
  name: Str = each("Hannah", "cook", "Cy, Hana", "")
  stderr = "covered: --confirmed: no volunteer or reserve is called '{name}'\n"
  with_tool(() => {
    expect run_command("--confirmed Cy --confirmed '{name}' -", input: saturday)
      == CommandResult { exit_code: 2, stderr }
  })
}

test "a mistake in the roster comes before a mistyped name" {
  with_tool(() => {
    run = run_command("--confirmed Zed -", input: "role cook: 1\nvolunteer Ann: 50%, cok\n")
    expect run.exit_code == 1 and run.stdout == "" and run.stderr.contains("line 2")
  })
}

test "a name that's confirmed or refused can't send commands to the terminal" {
  input = "role cook: 1\nvolunteer \u{1b}c: 50%, cook"
  with_tool(() => {
    expect run_command("--confirmed c -", input: input).stdout.contains("\nConfirmed: c\n")
    refused = run_command("--confirmed '\u{1b}[2J' -", input: input)
    expect refused.exit_code == 2 and not refused.stderr.contains("\u{1b}")
  })
}
