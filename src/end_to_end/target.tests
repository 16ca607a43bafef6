// What --target adds to the report.
import server/scenarios { CommandResult, run_command }
import /src/main { expect_report, saturday, with_tool }

with scenarios

// Checks that a target adds a blank line and this text to the report that's printed without one.
fn expect_added(options: Str, input: Str, added: Str) {
  with_tool(() => {
    stdout = "{run_command("-", input: input).stdout}\n{added}"
    expect run_command("{options} -", input: input) == CommandResult { stdout }
  })
}

// A group to invite

test "a target shows what each favor buys, as README.md does" {
  added = """
    Target: 93.00%, exactly 93/100
    Invite 2 reserves: Hana, Ian

    Best group    Gain  Chance of opening
    Hana        14.19%             87.16%  exactly 54477/62500
    Hana, Ian   20.18%             93.15%  exactly 37258767/40000000

    """
  expect_added("--target 93%", saturday, added)
}

test "a reserve who rides with a reserve is invited with them, and both count" {
  input = """
    role cook: 1
    volunteer Ann: 50%, cook
    reserve Quin: 90%, cook, rides with Mo
    reserve Ola: 40%, cook
    reserve Mo: 100%
    reserve Pat: 30%, cook
    """
  added = """
    Target: 90.00%, exactly 9/10
    Invite 2 reserves: Quin, Mo

    Best group    Gain  Chance of opening
    Ola         20.00%             70.00%  exactly 7/10
    Quin, Mo    45.00%             95.00%  exactly 19/20

    """
  expect_added("--target 90%", input, added)
}

test "a size that's no better than nobody is left out, and a tie goes by the roster" {
  input = """
    role driver: 1
    role cook: 2
    volunteer Ann: 100%, driver
    reserve Zed: 50%, cook, rides with Ann
    reserve Bo: 100%, driver
    reserve Yan: 50%, cook
    reserve Cy: 50%, cook
    reserve Di: 50%, cook
    """
  added = """
    Target: 50.00%, exactly 1/2
    Invite 3 reserves: Zed, Yan, Cy

    Best group      Gain  Chance of opening
    Zed, Yan      25.00%             25.00%  exactly 1/4
    Zed, Yan, Cy  50.00%             50.00%  exactly 1/2

    """
  expect_added("--memory 50 --target 1/2", input, added)
}

test "equal chances tie by the roster, however they're written and whoever has a ride" {
  input = """
    role cook: 1
    reserve Di: 1/2, cook, rides with Ann
    reserve Bo: 50%, cook
    reserve Cy: 2/4, cook
    volunteer Ann: 100%
    """
  stdout = """
    Team as read: 1 volunteer and 3 reserves, including 1 passenger

    Skill  Places  Volunteers  Reserves
    cook        1           0         3

    Chance of opening        0.00%  exactly 0
    Chance of not opening  100.00%  exactly 1

    Skill in short supply   Chance  Share of closures
    cook                   100.00%            100.00%
    (Short means that one more person with the skill would fill another place.
    Several skills can be short at once.)

    Best reserve to invite: Di

    If you invite    Gain  Chance of opening
    Di             50.00%             50.00%  exactly 1/2
    Bo             50.00%             50.00%  exactly 1/2
    Cy             50.00%             50.00%  exactly 1/2

    Target: 75.00%, exactly 3/4
    Invite 2 reserves: Di, Bo

    Best group    Gain  Chance of opening
    Di          50.00%             50.00%  exactly 1/2
    Di, Bo      75.00%             75.00%  exactly 3/4

    """
  expect_report("--target 75%", input, stdout)
}

test "each size has its own best group, where rides count for more than a chance" {
  input = """
    role cook: 2
    volunteer Ann: 50%, cook
    volunteer Bo: 100%, cook, rides with Ed
    reserve Cy: 90%, cook
    reserve Di: 60%, cook
    reserve Ed: 50%, cook
    reserve Flo: 3/5, cook
    reserve Gil: 95%, cook, rides with Ann
    """
  stdout = """
    Team as read: 2 volunteers and 5 reserves, including 2 passengers

    Skill  Places  Volunteers  Reserves
    cook        2           2         5

    Bo can only come if Ed is invited.

    Chance of opening        0.00%  exactly 0
    Chance of not opening  100.00%  exactly 1

    Skill in short supply   Chance  Share of closures
    cook                   100.00%            100.00%
    (Short means that one more person with the skill would fill another place.
    Several skills can be short at once.)

    Best reserve to invite: Ed

    If you invite    Gain  Chance of opening
    Ed             50.00%             50.00%  exactly 1/2
    Gil            47.50%             47.50%  exactly 19/40
    Cy             45.00%             45.00%  exactly 9/20
    Di             30.00%             30.00%  exactly 3/10
    Flo            30.00%             30.00%  exactly 3/10

    Target: 90.00%, exactly 9/10
    Invite 4 reserves: Cy, Di, Ed, Flo

    Best group         Gain  Chance of opening
    Ed               50.00%             50.00%  exactly 1/2
    Cy, Di           75.00%             75.00%  exactly 3/4
    Cy, Di, Flo      88.80%             88.80%  exactly 111/125
    Cy, Di, Ed, Flo  94.40%             94.40%  exactly 118/125

    """
  expect_report("--target 90%", input, stdout)
}

test "a reserve with no skills is invited to bring one who is needed" {
  input = """
    role cook: 1
    role nurse: 2
    volunteer Ann: 100%, cook
    reserve Bo: 90%, cook
    reserve Cy: 50%, nurse, rides with Di
    reserve Di: 80%
    reserve Ed: 70%, cook
    reserve Flo: 50%, nurse
    """
  stdout = """
    Team as read: 1 volunteer and 5 reserves, including 1 passenger

    Skill  Places  Volunteers  Reserves
    cook        1           1         2
    nurse       2           0         2

    Cy can only come if Di is invited.

    Chance of opening        0.00%  exactly 0
    Chance of not opening  100.00%  exactly 1

    Skill in short supply   Chance  Share of closures
    nurse                  100.00%            100.00%
    (Short means that one more person with the skill would fill another place.
    Several skills can be short at once.)

    No single reserve would raise the chance of opening.

    Target: 20.00%, exactly 1/5
    Invite 3 reserves: Cy, Di, Flo

    Best group     Gain  Chance of opening
    Cy, Di, Flo  20.00%             20.00%  exactly 1/5

    """
  expect_report("--target 1/5", input, stdout)
}

// Already met, or out of reach

test "a target that equals the chance with no reserve is already met" {
  input = """
    role cook: 1
    volunteer Ann: 2/3, cook
    reserve Bo: 50%, cook
    """
  added = """
    Target: 66.67%, exactly 2/3
    Already met, with no reserve.

    """
  expect_added("--target 2/3", input, added)
}

test "a target that's only reached by rounding is out of reach" {
  input = """
    role first aider: 1
    role cook: 1
    volunteer Ann: 2/3, first aider
    volunteer Vi: 100%, cook, rides with Mo
    reserve Mo: 100%
    """
  added = """
    Target: 66.67%, exactly 6667/10000
    Out of reach. With every reserve invited: 66.67%, exactly 2/3

    Still in short supply  Chance  Share of closures
    first aider            33.33%            100.00%

    """
  expect_added("--target 66.67%", input, added)
}

test "with no reserves, a target is already met or out of reach" {
  expect_added(
    "--target 0%",
    "role cook: 1",
    "Target: 0.00%, exactly 0\nAlready met, with no reserve.\n",
  )
  added = """
    Target: 100.00%, exactly 1
    Out of reach. With every reserve invited: 0.00%, exactly 0

    Still in short supply   Chance  Share of closures
    cook                   100.00%            100.00%

    """
  expect_added("--target 100%", "role cook: 1", added)
}
