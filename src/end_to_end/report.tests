// The report with no options, and the mistakes in a roster that stop it.
import server/scenarios { CommandResult, run_command }
import /src/main { expect_report, saturday, with_tool }

with scenarios

test "the example prints what README.md shows" {
  stdout = """
    Team as read: 7 volunteers and 3 reserves, including 3 passengers

    Skill        Places  Volunteers  Reserves
    driver            1           2         1
    first aider       1           3         1
    cook              3           5         2

    Chance of opening      72.97%  exactly 364851/500000
    Chance of not opening  27.03%  exactly 135149/500000

    Skill in short supply  Chance  Share of closures
    cook                   27.03%            100.00%
    driver                 20.99%             77.65%
    first aider            17.26%             63.85%
    (Short means that one more person with the skill would fill another place.
    Several skills can be short at once.)

    Best reserve to invite: Hana

    If you invite    Gain  Chance of opening
    Hana           14.19%             87.16%  exactly 54477/62500
    Ian            13.72%             86.69%  exactly 6934923/8000000
    Jo              9.67%             82.64%  exactly 8263917/10000000

    """
  expect_report("--memory 50", saturday, stdout)
}

// The team as read

test "a roster that's cut short shows how few people were read" {
  input = saturday.lines()[..10].join("\n")
  stdout = """
    Team as read: 5 volunteers and 0 reserves, including 1 passenger

    Skill        Places  Volunteers  Reserves
    driver            1           2         0
    first aider       1           2         0
    cook              3           4         0

    Chance of opening      41.31%  exactly 4131/10000
    Chance of not opening  58.69%  exactly 5869/10000

    Skill in short supply  Chance  Share of closures
    driver                 58.69%            100.00%
    first aider            58.69%            100.00%
    cook                   58.69%            100.00%
    (Short means that one more person with the skill would fill another place.
    Several skills can be short at once.)

    The roster lists no reserves.

    """
  expect_report("", input, stdout)
}

test "every role is shown, and a skill counts once whatever the chance or ride" {
  input = """
    role washer: 0
    role cook: 1
    role driver: 1
    volunteer Ann: 0%, cook, Cook, washer
    reserve Bo: 3/4, cook, rides with Ann
    """
  stdout = """
    Team as read: 1 volunteer and 1 reserve, including 1 passenger

    Skill   Places  Volunteers  Reserves
    washer       0           1         0
    cook         1           1         1
    driver       1           0         0

    Chance of opening        0.00%  exactly 0
    Chance of not opening  100.00%  exactly 1

    Skill in short supply   Chance  Share of closures
    cook                   100.00%            100.00%
    driver                 100.00%            100.00%
    (Short means that one more person with the skill would fill another place.
    Several skills can be short at once.)

    No single reserve would raise the chance of opening.

    """
  expect_report("", input, stdout)
}

test "each person whose ride depends on a reserve is told which" {
  input = """
    role cook: 1
    reserve Zed: 100%, cook, rides with quin
    reserve Quin: 90%, cook, rides with Vi
    volunteer Vi: 50%, rides with MO
    reserve Mo: 80%
    volunteer Ann: 50%, cook
    """
  stdout = """
    Team as read: 2 volunteers and 3 reserves, including 3 passengers

    Skill  Places  Volunteers  Reserves
    cook        1           1         2

    Zed can only come if Quin is invited.
    Quin can only come if Mo is invited.
    Vi can only come if Mo is invited.

    Chance of opening      50.00%  exactly 1/2
    Chance of not opening  50.00%  exactly 1/2

    Skill in short supply  Chance  Share of closures
    cook                   50.00%            100.00%
    (Short means that one more person with the skill would fill another place.
    Several skills can be short at once.)

    No single reserve would raise the chance of opening.

    """
  expect_report("", input, stdout)
}

test "joined files are read as one roster" {
  input = "\u{feff}role cook: 1\r\n\u{feff}# The people\r\n"
    + "\u{feff}volunteer Ann: 50%, cook\r\nvolunteer Bo: 50%, cook\r\n"
  stdout = """
    Team as read: 2 volunteers and 0 reserves, including 0 passengers

    Skill  Places  Volunteers  Reserves
    cook        1           2         0

    Chance of opening      75.00%  exactly 3/4
    Chance of not opening  25.00%  exactly 1/4

    Skill in short supply  Chance  Share of closures
    cook                   25.00%            100.00%
    (Short means that one more person with the skill would fill another place.
    Several skills can be short at once.)

    The roster lists no reserves.

    """
  expect_report("", input, stdout)
}

// Rounding

test "only a sure thing is shown as 0.00% or 100.00%" {
  input = """
    role cook: 1
    volunteer Ann: 99.9%, cook
    volunteer Bo: 99%, cook
    reserve Cy: 50%, cook
    """
  stdout = """
    Team as read: 2 volunteers and 1 reserve, including 0 passengers

    Skill  Places  Volunteers  Reserves
    cook        1           2         1

    Chance of opening      >99.99%  exactly 99999/100000
    Chance of not opening   <0.01%  exactly 1/100000

    Skill in short supply  Chance  Share of closures
    cook                   <0.01%            100.00%
    (Short means that one more person with the skill would fill another place.
    Several skills can be short at once.)

    Best reserve to invite: Cy

    If you invite    Gain  Chance of opening
    Cy             <0.01%            >99.99%  exactly 199999/200000

    """
  expect_report("", input, stdout)
}

test "halves round to even, so the two chances still total 100%" {
  input = """
    role cook: 1
    volunteer Ann: 1/32, cook
    """
  stdout = """
    Team as read: 1 volunteer and 0 reserves, including 0 passengers

    Skill  Places  Volunteers  Reserves
    cook        1           1         0

    Chance of opening       3.12%  exactly 1/32
    Chance of not opening  96.88%  exactly 31/32

    Skill in short supply  Chance  Share of closures
    cook                   96.88%            100.00%
    (Short means that one more person with the skill would fill another place.
    Several skills can be short at once.)

    The roster lists no reserves.

    """
  expect_report("", input, stdout)
}

// Mistakes in the roster

// Checks that the command exits with 1 and this message, and prints no report.
fn expect_mistake(input: Str, message: Str) {
  with_tool(() => {
    expect run_command("-", input: input)
      == CommandResult { exit_code: 1, stderr: "covered: {message}\n" }
  })
}

test "a mistake in the roster exits with 1, and prints no answer" {
  input = "role cook: 1\nvolunteer Bo: 5%, rides with Al"
  expect_mistake(input, "line 2: no volunteer or reserve is called 'Al'")
}

test "a ride that's written before the colon is refused" {
  (line, people) = each(
    (3, "volunteer Ann: 50%\nvolunteer Bo (rides with Ann): 90%, cook\n"),
    (2, "reserve Bo RIDES  With Ann: 90%, cook\nvolunteer Ann: 50%\n"),
  )
  message = "line {line}: a ride goes after the chance, as in 'Bo: 90%, rides with Ann'"
  expect_mistake("role cook: 1\n{people}", message)
}

test "rides that go round in a circle are refused" {
  input = """
    role cook: 1
    volunteer Ann: 90%, cook, rides with Bo
    volunteer Bo: 80%, rides with Ann
    """
  expect_mistake(input, "line 2: the rides that this person depends on go round in a circle")
}

test "someone who is listed again in other capitals, spaces and punctuation is refused" {
  input = """
    role cook: 2
    volunteer Pat O'Neil: 90%, cook
    reserve PAT  O’NEIL: 80%, cook
    """
  expect_mistake(input, "line 3: 'PAT O’NEIL' is listed twice")
}
