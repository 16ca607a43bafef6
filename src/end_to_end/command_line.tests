// Where the roster is read from, and which command lines are refused.
import server/scenarios { CommandResult, run_command }
import /src/main { shared_car, with_tool }

with scenarios

// It opens if Ann comes with either of the others: 0.9 * (1 - 0.2 * 0.5). Without Ann there's
// no cook (10%), and half of those times no driver. When she's alone (9%), both are short.
// Di helps whenever Ann is alone, and Ed then and when Cy is alone: 0.8 * (9% + 5%).
test "a roster is read from a file or from standard input" {
  stdout = """
    Team as read: 3 volunteers and 2 reserves, including 2 passengers

    Skill   Places  Volunteers  Reserves
    driver       1           2         1
    cook         1           2         1

    Chance of opening      81.00%  exactly 81/100
    Chance of not opening  19.00%  exactly 19/100

    Skill in short supply  Chance  Share of closures
    cook                   19.00%            100.00%
    driver                 14.00%             73.68%
    (Short means that one more person with the skill would fill another place.
    Several skills can be short at once.)

    Best reserve to invite: Ed

    If you invite    Gain  Chance of opening
    Ed             11.20%             92.20%  exactly 461/500
    Di              9.00%             90.00%  exactly 9/10

    """
  with_tool(() => {
    expect run_command("shift.txt") == CommandResult { stdout }
    expect run_command("-", input: shared_car) == CommandResult { stdout }
  })
}

test "a missing file or a wrong command line exits with 2" {
  with_tool(() => {
    expect run_command("x")
      == CommandResult { exit_code: 2, stderr: "covered: \"x\": no such file or folder\n" }
    expect run_command("").exit_code == 2
    expect run_command("--help").stdout.contains("volunteer Bo: 2/3, cook, rides with Ann")
  })
}

test "--memory takes a whole number from 50 to 1000000" {
  with_tool(() => {
    answer = run_command("shift.txt")
    for limit in ["50", "1000000"] { expect run_command("--memory {limit} shift.txt") == answer }
    for limit in ["49", "1000001", "0", "-50", "50.5", "1e3", "2G", "9223372036854775808", ""] {
      run = run_command("shift.txt --memory {limit}")
      expect run.exit_code == 2 and run.stdout == "" and run.stderr.contains("--memory")
    }
  })
}

test "--target takes a chance from 0% to 100%" {
  with_tool(() => {
    for chance in [
      "90", "0.9", "1", "100.01%", "-5%", "3/2", "0/0", "%", "0.00000000000000001%", "",
    ] {
      run = run_command("shift.txt --target {chance}")
      expect run.exit_code == 2 and run.stdout == "" and run.stderr.contains("--target")
    }
  })
}

test "--confirmed takes exactly one name" {
  with_tool(() => {
    for options in [
      "shift.txt --confirmed",
      "--confirmed shift.txt",
      "--confirmed Di Ed shift.txt",
    ] {
      run = run_command(options)
      expect run.exit_code == 2 and run.stdout == ""
    }
  })
}
