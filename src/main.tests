// These tests run the real main on a simulated machine.
import random
import server/scenarios { CommandResult, run_command }
import ./drawn_roster { Roster }

const shared_car = """
  role driver: 1
  role cook: 1
  volunteer Ann: 90%, driver, cook
  volunteer Bo: 80%, cook, rides with Ann
  volunteer Cy: 50%, driver
  reserve Di: 100%, driver, rides with Ann
  reserve Ed: 80%, cook
  """

fn with_tool(scene: fn()) {
  scenarios.run(main, autostart: false, files: [("shift.txt", shared_car)], scene)
}

// It opens if Ann comes with either of the others: 0.9 * (1 - 0.2 * 0.5). Without Ann there's
// no cook (10%), and half of those times no driver. When she's alone (9%), both are short.
// Di helps whenever Ann is alone, and Ed then and when Cy is alone: 0.8 * (9% + 5%).
test "a roster is read from a file or from standard input" with scenarios {
  stdout = """
    Team as read: 3 volunteers and 2 reserves, including 2 passengers

    Skill   Places  Volunteers  Reserves
    driver       1           2         1
    cook         1           2         1

    Chance of opening      81.00%  exactly 81/100
    Chance of not opening  19.00%  exactly 19/100

    Skill in short supply  Chance  Share of closures
    cook                   19.00%            100.00%
    driver                 14.00%             73.68%
    (Short means that one more person with the skill would fill another place.
    Several skills can be short at once.)

    Best reserve to invite: Ed

    If you invite    Gain  Chance of opening
    Ed             11.20%             92.20%  exactly 461/500
    Di              9.00%             90.00%  exactly 9/10

    """
  with_tool(() => {
    expect run_command("shift.txt") == CommandResult { stdout }
    expect run_command("-", input: shared_car) == CommandResult { stdout }
  })
}

test "a drawn roster prints the model's answer, to the last figure" (seed: u64) with scenarios {
  set_time_limit(120s)
  var rng = random.new(seed)
  drawn = Roster.draw(edit rng)
  expect_model_answer(drawn, [], edit rng)
}

test "a drawn target prints the model's answer too" (seed: u64) with scenarios {
  set_time_limit(120s)
  var rng = random.new(seed)
  drawn = Roster.draw(edit rng, reserve_thirds: 2)
  expect_model_answer(drawn, [:target], edit rng)
}

test "a pool of like reserves gets the answer that trying every group gives" (seed: u64)
    with scenarios {
  set_time_limit(120s)
  var rng = random.new(seed)
  var drawn = Roster.draw(edit rng, reserve_thirds: 2 + rng.below(2))
  drawn.draw_pool(edit rng)
  expect_model_answer(drawn, [:target], edit rng)
}

test "drawn confirmations change the report and the target as they do the model's" (seed: u64)
    with scenarios {
  set_time_limit(120s)
  var rng = random.new(seed)
  drawn = Roster.draw(edit rng, reserve_thirds: 1 + rng.below(2))
  expect_model_answer(drawn, [:confirmed, :target], edit rng)
}

type Option = confirmed | target

// Runs the command on the roster, with drawn values for these options.
fn expect_model_answer(take drawn: Roster, options: [Option], edit rng: random.Rng) {
  input = drawn.text(edit rng)
  var command_line = "", target_lines = List<Text>()
  if options.has(:confirmed) { command_line.add(drawn.draw_confirmations(edit rng)) }
  if options.has(:target) {
    (part, total) = drawn.draw_target(edit rng)
    command_line.add("--target {part}/{total}")
    target_lines = drawn.target_answer(part, total)
  }

  expect_lines("{command_line} -", input, drawn.answer() + target_lines)
}

// Compares what's printed, apart from blank lines and the widths of columns.
fn expect_lines(command_line: Str, input: Str, lines: [Text]) {
  with_tool(() => {
    run = run_command(command_line, input: input)
    expect run.exit_code == 0 and run.stderr == ""
    printed = run.stdout.lines().map(line => line.words().list().join(" "))
    expect printed.filter(line => not line.is_empty()) == lines
  })
}

test "a mistake in the roster exits with 1, and prints no answer" with scenarios {
  with_tool(() => {
    stderr = "covered: line 2: no volunteer or reserve is called 'Al'\n"
    expect run_command("-", input: "role cook: 1\nvolunteer Bo: 5%, rides with Al")
      == CommandResult { exit_code: 1, stderr }
  })
}

test "a ride that's written before the colon is refused" with scenarios {
  (line, people) = each(
    (3, "volunteer Ann: 50%\nvolunteer Bo (rides with Ann): 90%, cook\n"),
    (2, "reserve Bo RIDES  With Ann: 90%, cook\nvolunteer Ann: 50%\n"),
  )
  stderr = "covered: line {line}: a ride goes after the chance, as in 'Bo: 90%, rides with Ann'\n"
  with_tool(() => {
    expect run_command("-", input: "role cook: 1\n{people}")
      == CommandResult { exit_code: 1, stderr }
  })
}

test "a missing file or a wrong command line exits with 2" with scenarios {
  with_tool(() => {
    expect run_command("x")
      == CommandResult { exit_code: 2, stderr: "covered: \"x\": no such file or folder\n" }
    expect run_command("").exit_code == 2
    expect run_command("--help").stdout.contains("volunteer Bo: 2/3, cook, rides with Ann")
  })
}

test "--memory takes a whole number from 50 to 1000000" with scenarios {
  with_tool(() => {
    answer = run_command("shift.txt")
    for limit in ["50", "1000000"] { expect run_command("--memory {limit} shift.txt") == answer }
    for limit in ["49", "1000001", "0", "-50", "50.5", "1e3", "2G", "9223372036854775808", ""] {
      run = run_command("shift.txt --memory {limit}")
      expect run.exit_code == 2 and run.stdout == "" and run.stderr.contains("--memory")
    }
  })
}

const saturday = """
  # Saturday's meal service
  role driver: 1
  role first aider: 1
  role cook: 3

  volunteer Ann: 90%, driver, first aider
  volunteer Bo: 85%, cook, rides with Ann
  volunteer Cy: 80%, cook, first aider
  volunteer Dev: 75%, driver, cook
  volunteer Eve: 9/10, cook
  volunteer Femi: 70%, cook, rides with Dev
  volunteer Gus: 60%, first aider

  reserve Hana: 80%, cook, driver
  reserve Ian: 95%, cook, rides with Ann
  reserve Jo: 90%, first aider
  """

test "the example prints what README.md shows" with scenarios {
  stdout = """
    Team as read: 7 volunteers and 3 reserves, including 3 passengers

    Skill        Places  Volunteers  Reserves
    driver            1           2         1
    first aider       1           3         1
    cook              3           5         2

    Chance of opening      72.97%  exactly 364851/500000
    Chance of not opening  27.03%  exactly 135149/500000

    Skill in short supply  Chance  Share of closures
    cook                   27.03%            100.00%
    driver                 20.99%             77.65%
    first aider            17.26%             63.85%
    (Short means that one more person with the skill would fill another place.
    Several skills can be short at once.)

    Best reserve to invite: Hana

    If you invite    Gain  Chance of opening
    Hana           14.19%             87.16%  exactly 54477/62500
    Ian            13.72%             86.69%  exactly 6934923/8000000
    Jo              9.67%             82.64%  exactly 8263917/10000000

    """
  expect_report("--memory 50", saturday, stdout)
}

test "a roster that's cut short shows how few people were read" with scenarios {
  input = saturday.lines()[..10].join("\n")
  stdout = """
    Team as read: 5 volunteers and 0 reserves, including 1 passenger

    Skill        Places  Volunteers  Reserves
    driver            1           2         0
    first aider       1           2         0
    cook              3           4         0

    Chance of opening      41.31%  exactly 4131/10000
    Chance of not opening  58.69%  exactly 5869/10000

    Skill in short supply  Chance  Share of closures
    driver                 58.69%            100.00%
    first aider            58.69%            100.00%
    cook                   58.69%            100.00%
    (Short means that one more person with the skill would fill another place.
    Several skills can be short at once.)

    The roster lists no reserves.

    """
  expect_report("", input, stdout)
}

test "every role is shown, and a skill counts once whatever the chance or ride" with scenarios {
  input = """
    role washer: 0
    role cook: 1
    role driver: 1
    volunteer Ann: 0%, cook, Cook, washer
    reserve Bo: 3/4, cook, rides with Ann
    """
  stdout = """
    Team as read: 1 volunteer and 1 reserve, including 1 passenger

    Skill   Places  Volunteers  Reserves
    washer       0           1         0
    cook         1           1         1
    driver       1           0         0

    Chance of opening        0.00%  exactly 0
    Chance of not opening  100.00%  exactly 1

    Skill in short supply   Chance  Share of closures
    cook                   100.00%            100.00%
    driver                 100.00%            100.00%
    (Short means that one more person with the skill would fill another place.
    Several skills can be short at once.)

    No single reserve would raise the chance of opening.

    """
  expect_report("", input, stdout)
}

test "each person whose ride depends on a reserve is told which" with scenarios {
  input = """
    role cook: 1
    reserve Zed: 100%, cook, rides with quin
    reserve Quin: 90%, cook, rides with Vi
    volunteer Vi: 50%, rides with MO
    reserve Mo: 80%
    volunteer Ann: 50%, cook
    """
  stdout = """
    Team as read: 2 volunteers and 3 reserves, including 3 passengers

    Skill  Places  Volunteers  Reserves
    cook        1           1         2

    Zed can only come if Quin is invited.
    Quin can only come if Mo is invited.
    Vi can only come if Mo is invited.

    Chance of opening      50.00%  exactly 1/2
    Chance of not opening  50.00%  exactly 1/2

    Skill in short supply  Chance  Share of closures
    cook                   50.00%            100.00%
    (Short means that one more person with the skill would fill another place.
    Several skills can be short at once.)

    No single reserve would raise the chance of opening.

    """
  expect_report("", input, stdout)
}

test "joined files are read as one roster" with scenarios {
  input = "\u{feff}role cook: 1\r\n\u{feff}# The people\r\n"
    + "\u{feff}volunteer Ann: 50%, cook\r\nvolunteer Bo: 50%, cook\r\n"
  stdout = """
    Team as read: 2 volunteers and 0 reserves, including 0 passengers

    Skill  Places  Volunteers  Reserves
    cook        1           2         0

    Chance of opening      75.00%  exactly 3/4
    Chance of not opening  25.00%  exactly 1/4

    Skill in short supply  Chance  Share of closures
    cook                   25.00%            100.00%
    (Short means that one more person with the skill would fill another place.
    Several skills can be short at once.)

    The roster lists no reserves.

    """
  expect_report("", input, stdout)
}

// Checks that a target adds a blank line and this text to the report that's printed without one.
fn expect_added(options: Str, input: Str, added: Str) {
  with_tool(() => {
    stdout = "{run_command("-", input: input).stdout}\n{added}"
    expect run_command("{options} -", input: input) == CommandResult { stdout }
  })
}

test "a target shows what each favor buys, as README.md does" with scenarios {
  added = """
    Target: 93.00%, exactly 93/100
    Invite 2 reserves: Hana, Ian

    Best group    Gain  Chance of opening
    Hana        14.19%             87.16%  exactly 54477/62500
    Hana, Ian   20.18%             93.15%  exactly 37258767/40000000

    """
  expect_added("--target 93%", saturday, added)
}

test "a reserve who rides with a reserve is invited with them, and both count" with scenarios {
  input = """
    role cook: 1
    volunteer Ann: 50%, cook
    reserve Quin: 90%, cook, rides with Mo
    reserve Ola: 40%, cook
    reserve Mo: 100%
    reserve Pat: 30%, cook
    """
  added = """
    Target: 90.00%, exactly 9/10
    Invite 2 reserves: Quin, Mo

    Best group    Gain  Chance of opening
    Ola         20.00%             70.00%  exactly 7/10
    Quin, Mo    45.00%             95.00%  exactly 19/20

    """
  expect_added("--target 90%", input, added)
}

test "a size that's no better than nobody is left out, and a tie goes by the roster"
    with scenarios {
  input = """
    role driver: 1
    role cook: 2
    volunteer Ann: 100%, driver
    reserve Zed: 50%, cook, rides with Ann
    reserve Bo: 100%, driver
    reserve Yan: 50%, cook
    reserve Cy: 50%, cook
    reserve Di: 50%, cook
    """
  added = """
    Target: 50.00%, exactly 1/2
    Invite 3 reserves: Zed, Yan, Cy

    Best group      Gain  Chance of opening
    Zed, Yan      25.00%             25.00%  exactly 1/4
    Zed, Yan, Cy  50.00%             50.00%  exactly 1/2

    """
  expect_added("--memory 50 --target 1/2", input, added)
}

test "a target that equals the chance with no reserve is already met" with scenarios {
  input = """
    role cook: 1
    volunteer Ann: 2/3, cook
    reserve Bo: 50%, cook
    """
  added = """
    Target: 66.67%, exactly 2/3
    Already met, with no reserve.

    """
  expect_added("--target 2/3", input, added)
}

test "a target that's only reached by rounding is out of reach" with scenarios {
  input = """
    role first aider: 1
    role cook: 1
    volunteer Ann: 2/3, first aider
    volunteer Vi: 100%, cook, rides with Mo
    reserve Mo: 100%
    """
  added = """
    Target: 66.67%, exactly 6667/10000
    Out of reach. With every reserve invited: 66.67%, exactly 2/3

    Still in short supply  Chance  Share of closures
    first aider            33.33%            100.00%

    """
  expect_added("--target 66.67%", input, added)
}

test "with no reserves, a target is already met or out of reach" with scenarios {
  expect_added(
    "--target 0%",
    "role cook: 1",
    "Target: 0.00%, exactly 0\nAlready met, with no reserve.\n",
  )
  added = """
    Target: 100.00%, exactly 1
    Out of reach. With every reserve invited: 0.00%, exactly 0

    Still in short supply   Chance  Share of closures
    cook                   100.00%            100.00%

    """
  expect_added("--target 100%", "role cook: 1", added)
}

test "--target takes a chance from 0% to 100%" with scenarios {
  with_tool(() => {
    for chance in [
      "90", "0.9", "1", "100.01%", "-5%", "3/2", "0/0", "%", "0.00000000000000001%", "",
    ] {
      run = run_command("shift.txt --target {chance}")
      expect run.exit_code == 2 and run.stdout == "" and run.stderr.contains("--target")
    }
  })
}

fn expect_report(options: Str, input: Str, stdout: Str) {
  with_tool(() => {
    expect run_command("{options} -", input: input) == CommandResult { stdout }
  })
}

test "a volunteer who has confirmed is counted as coming" with scenarios {
  stdout = """
    Team as read: 7 volunteers and 3 reserves, including 3 passengers
    Confirmed: Cy

    Skill        Places  Volunteers  Reserves
    driver            1           2         1
    first aider       1           3         1
    cook              3           5         2

    Chance of opening      78.29%  exactly 313173/400000
    Chance of not opening  21.71%  exactly 86827/400000

    Skill in short supply  Chance  Share of closures
    cook                   21.71%            100.00%
    driver                 18.35%             84.55%
    first aider            15.19%             69.96%
    (Short means that one more person with the skill would fill another place.
    Several skills can be short at once.)

    Best reserve to invite: Hana

    If you invite    Gain  Chance of opening
    Hana           12.42%             90.71%  exactly 1814229/2000000
    Ian            11.50%             89.79%  exactly 7183269/8000000
    Jo              9.76%             88.05%  exactly 880497/1000000

    """
  expect_report("--confirmed Cy", saturday, stdout)
}

test "a reserve who has confirmed is a volunteer, as README.md shows" with scenarios {
  stdout = """
    Team as read: 8 volunteers and 2 reserves, including 3 passengers
    Confirmed: Ann, Hana

    Skill        Places  Volunteers  Reserves
    driver            1           3         0
    first aider       1           3         1
    cook              3           6         1

    Chance of opening      94.60%  exactly 189201/200000
    Chance of not opening   5.40%  exactly 10799/200000

    Skill in short supply  Chance  Share of closures
    cook                    5.40%            100.00%
    driver                  4.47%             82.86%
    first aider             4.47%             82.86%
    (Short means that one more person with the skill would fill another place.
    Several skills can be short at once.)

    Best reserve to invite: Ian

    If you invite   Gain  Chance of opening
    Ian            4.50%             99.10%  exactly 792809/800000
    Jo             3.47%             98.07%  exactly 490359/500000

    """
  expect_report("--confirmed hana --confirmed ANN --confirmed Hana", saturday, stdout)
}

test "a target is worked out with the confirmations" with scenarios {
  input = """
    role driver: 1
    role first aider: 1
    role cook: 4
    role server: 3
    role key holder: 1
    volunteer Ann: 90%, driver, first aider, server
    volunteer Bo: 85%, cook, server, rides with Ann
    volunteer Cy: 80%, cook, first aider, server
    volunteer Dev: 75%, driver, cook, server
    volunteer Eve: 90%, cook, key holder, server
    volunteer Femi: 70%, cook, server, rides with Dev
    volunteer Gus: 60%, first aider, server
    volunteer Hal: 85%, server
    volunteer Ida: 80%, server, rides with Dev
    volunteer Jon: 95%, key holder, server
    volunteer Kim: 85%, cook, server
    volunteer Lu: 65%, cook, server
    reserve Mo: 80%, cook, driver, server
    reserve Ned: 95%, cook, rides with Ann
    reserve Ola: 90%, first aider, server
    reserve Pat: 70%, server
    reserve Quin: 85%, cook, server, rides with Mo
    """
  stdout = """
    Team as read: 13 volunteers and 4 reserves, including 5 passengers
    Confirmed: Eve, Mo

    Skill        Places  Volunteers  Reserves
    driver            1           3         0
    first aider       1           3         1
    cook              4           8         2
    server            3          13         3
    key holder        1           2         0

    Chance of opening      67.95%  exactly 108723472923/160000000000
    Chance of not opening  32.05%  exactly 51276527077/160000000000

    Skill in short supply  Chance  Share of closures
    first aider            32.05%            100.00%
    driver                 31.90%             99.53%
    cook                   31.90%             99.53%
    server                 31.90%             99.53%
    key holder             31.90%             99.53%
    (Short means that one more person with the skill would fill another place.
    Several skills can be short at once.)

    Best reserve to invite: Ola

    If you invite    Gain  Chance of opening
    Ola            14.44%             82.40%  exactly 1318325349153/1600000000000
    Quin           13.51%             81.47%  exactly 2606896565799/3200000000000
    Ned            12.96%             80.92%  exactly 2589325688193/3200000000000
    Pat            11.13%             79.08%  exactly 1265292949899/1600000000000

    Target: 90.00%, exactly 9/10
    Invite 2 reserves: Ola, Quin

    Best group    Gain  Chance of opening
    Ola         14.44%             82.40%  exactly 1318325349153/1600000000000
    Ola, Quin   23.34%             91.30%  exactly 29214665813283/32000000000000

    """
  expect_report("--confirmed Mo --target 90% --confirmed Eve", input, stdout)
}

test "no reserve is left once they have all confirmed" with scenarios {
  input = """
    role driver: 1
    role cook: 1
    reserve Mary Jo: 0%, driver, cook
    volunteer Ann: 2/3, cook
    """
  stdout = """
    Team as read: 2 volunteers and 0 reserves, including 0 passengers
    Confirmed: Mary Jo

    Skill   Places  Volunteers  Reserves
    driver       1           1         0
    cook         1           2         0

    Chance of opening      66.67%  exactly 2/3
    Chance of not opening  33.33%  exactly 1/3

    Skill in short supply  Chance  Share of closures
    driver                 33.33%            100.00%
    cook                   33.33%            100.00%
    (Short means that one more person with the skill would fill another place.
    Several skills can be short at once.)

    No reserve is left to invite.

    Target: 90.00%, exactly 9/10
    Out of reach. With every reserve invited: 66.67%, exactly 2/3

    Still in short supply  Chance  Share of closures
    driver                 33.33%            100.00%
    cook                   33.33%            100.00%

    """
  expect_report("--confirmed 'mary  jo' --target 90%", input, stdout)
}

test "a roster with no reserves still says so when someone has confirmed" with scenarios {
  input = """
    role cook: 2
    volunteer Ann: 10%, cook
    volunteer Bo: 50%, cook
    """
  stdout = """
    Team as read: 2 volunteers and 0 reserves, including 0 passengers
    Confirmed: Ann

    Skill  Places  Volunteers  Reserves
    cook        2           2         0

    Chance of opening      50.00%  exactly 1/2
    Chance of not opening  50.00%  exactly 1/2

    Skill in short supply  Chance  Share of closures
    cook                   50.00%            100.00%
    (Short means that one more person with the skill would fill another place.
    Several skills can be short at once.)

    The roster lists no reserves.

    Target: 50.00%, exactly 1/2
    Already met, with no reserve.

    """
  expect_report("--confirmed Ann --target 1/2", input, stdout)
}

test "a passenger who has confirmed still waits for their ride to be invited" with scenarios {
  input = """
    role cook: 1
    reserve Quin: 10%, cook, rides with Mo
    reserve Mo: 80%
    """
  stdout = """
    Team as read: 1 volunteer and 1 reserve, including 1 passenger
    Confirmed: Quin
    Quin has confirmed, but can only come if Mo does.

    Skill  Places  Volunteers  Reserves
    cook        1           1         0

    Quin can only come if Mo is invited.

    Chance of opening        0.00%  exactly 0
    Chance of not opening  100.00%  exactly 1

    Skill in short supply   Chance  Share of closures
    cook                   100.00%            100.00%
    (Short means that one more person with the skill would fill another place.
    Several skills can be short at once.)

    Best reserve to invite: Mo

    If you invite    Gain  Chance of opening
    Mo             80.00%             80.00%  exactly 4/5

    """
  expect_report("--confirmed Quin", input, stdout)
}

const three_cars = """
  role cook: 5
  volunteer Cy: 70%, cook, rides with Bo
  volunteer Ann (van): 80%, cook
  volunteer Bo: 85%, cook, rides with Ann (van)
  volunteer Dev: 100%, cook
  volunteer Eve: 60%, cook, rides with Dev
  volunteer Femi: 50%, cook, rides with Ann (van)
  volunteer Gus: 60%, cook, rides with Femi
  reserve Mo: 100%, cook
  reserve Quin: 90%, cook, rides with Mo
  """

test "a confirmed passenger who may still be absent is shown with whom to ring" with scenarios {
  stdout = """
    Team as read: 8 volunteers and 1 reserve, including 6 passengers
    Confirmed: Cy, Bo, Eve, Gus, Quin
    Cy has confirmed, but can only come if Ann (van) does.
    Bo has confirmed, but can only come if Ann (van) does.
    Gus has confirmed, but can only come if Femi does.
    Quin has confirmed, but can only come if Mo does.

    Skill  Places  Volunteers  Reserves
    cook        5           8         1

    Quin can only come if Mo is invited.

    Chance of opening      80.00%  exactly 4/5
    Chance of not opening  20.00%  exactly 1/5

    Skill in short supply  Chance  Share of closures
    cook                   20.00%            100.00%
    (Short means that one more person with the skill would fill another place.
    Several skills can be short at once.)

    No single reserve would raise the chance of opening.

    """
  options = "--confirmed quin --confirmed Bo --confirmed Gus --confirmed Eve --confirmed Cy"
  expect_report(options, three_cars, stdout)
}

test "there's nobody to ring once the whole car has confirmed" with scenarios {
  stdout = """
    Team as read: 7 volunteers and 2 reserves, including 6 passengers
    Confirmed: Cy, Ann (van), Bo

    Skill  Places  Volunteers  Reserves
    cook        5           7         2

    Quin can only come if Mo is invited.

    Chance of opening      80.00%  exactly 4/5
    Chance of not opening  20.00%  exactly 1/5

    Skill in short supply  Chance  Share of closures
    cook                   20.00%            100.00%
    (Short means that one more person with the skill would fill another place.
    Several skills can be short at once.)

    Best reserve to invite: Mo

    If you invite    Gain  Chance of opening
    Mo             20.00%            100.00%  exactly 1
    Quin            0.00%             80.00%  exactly 4/5

    """
  expect_report("--confirmed Bo --confirmed Cy --confirmed 'ann (van)'", three_cars, stdout)
}

test "a mistyped name exits with 2, and prints no report" with scenarios {
  name: Str = each("Hannah", "cook", "Cy, Hana", "")
  stderr = "covered: --confirmed: no volunteer or reserve is called '{name}'\n"
  with_tool(() => {
    expect run_command("--confirmed Cy --confirmed '{name}' -", input: saturday)
      == CommandResult { exit_code: 2, stderr }
  })
}

test "--confirmed takes exactly one name" with scenarios {
  with_tool(() => {
    for options in [
      "shift.txt --confirmed",
      "--confirmed shift.txt",
      "--confirmed Di Ed shift.txt",
    ] {
      run = run_command(options)
      expect run.exit_code == 2 and run.stdout == ""
    }
  })
}

test "a mistake in the roster comes before a mistyped name" with scenarios {
  with_tool(() => {
    run = run_command("--confirmed Zed -", input: "role cook: 1\nvolunteer Ann: 50%, cok\n")
    expect run.exit_code == 1 and run.stdout == "" and run.stderr.contains("line 2")
  })
}

test "a name that's confirmed or refused can't send commands to the terminal" with scenarios {
  input = "role cook: 1\nvolunteer \u{1b}c: 50%, cook"
  with_tool(() => {
    expect run_command("--confirmed c -", input: input).stdout.contains("\nConfirmed: c\n")
    refused = run_command("--confirmed '\u{1b}[2J' -", input: input)
    expect refused.exit_code == 2 and not refused.stderr.contains("\u{1b}")
  })
}
