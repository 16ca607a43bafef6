// These tests run the real main on a simulated machine.
import random
import server/scenarios { CommandResult, run_command }
import ./drawn_roster { Roster }

const shared_car = """
  role driver: 1
  role cook: 1
  volunteer Ann: 90%, driver, cook
  volunteer Bo: 80%, cook, rides with Ann
  volunteer Cy: 50%, driver
  reserve Di: 100%, driver, rides with Ann
  reserve Ed: 80%, cook
  """

fn with_tool(scene: fn()) {
  scenarios.run(main, autostart: false, files: [("shift.txt", shared_car)], scene)
}

// It opens if Ann comes with either of the others: 0.9 * (1 - 0.2 * 0.5). Without Ann there's
// no cook (10%), and half of those times no driver. When she's alone (9%), both are short.
// Di helps whenever Ann is alone, and Ed then and when Cy is alone: 0.8 * (9% + 5%).
test "a roster is read from a file or from standard input" with scenarios {
  stdout = """
    Chance of opening      81.00%  exactly 81/100
    Chance of not opening  19.00%  exactly 19/100

    Skill in short supply  Chance  Share of closures
    cook                   19.00%            100.00%
    driver                 14.00%             73.68%
    (Short means that one more person with the skill would fill another place.
    Several skills can be short at once.)

    Best reserve to invite: Ed

    If you invite    Gain  Chance of opening
    Ed             11.20%             92.20%  exactly 461/500
    Di              9.00%             90.00%  exactly 9/10

    """
  with_tool(() => {
    expect run_command("shift.txt") == CommandResult { stdout }
    expect run_command("-", input: shared_car) == CommandResult { stdout }
  })
}

test "a drawn roster prints the model's answer, to the last figure" (seed: u64) with scenarios {
  set_time_limit(120s)
  var rng = random.new(seed)
  drawn = Roster.draw(edit rng)
  input = drawn.text(edit rng)
  with_tool(() => {
    run = run_command("-", input: input)
    expect run.exit_code == 0 and run.stderr == ""
    printed = run.stdout.lines().map(line => line.words().list().join(" "))
    expect printed.filter(line => not line.is_empty()) == drawn.answer()
  })
}

test "a mistake in the roster exits with 1, and prints no answer" with scenarios {
  with_tool(() => {
    stderr = "covered: line 2: no volunteer or reserve is called 'Al'\n"
    expect run_command("-", input: "role cook: 1\nvolunteer Bo: 5%, rides with Al")
      == CommandResult { exit_code: 1, stderr }
  })
}

test "a missing file or a wrong command line exits with 2" with scenarios {
  with_tool(() => {
    expect run_command("x")
      == CommandResult { exit_code: 2, stderr: "covered: \"x\": no such file or folder\n" }
    expect run_command("").exit_code == 2
    expect run_command("--help").stdout.contains("volunteer Bo: 2/3, cook, rides with Ann")
  })
}

test "--memory takes a whole number from 50 to 1000000" with scenarios {
  with_tool(() => {
    answer = run_command("shift.txt")
    for limit in ["50", "1000000"] { expect run_command("--memory {limit} shift.txt") == answer }
    for limit in ["49", "1000001", "0", "-50", "50.5", "1e3", "2G", "9223372036854775808", ""] {
      run = run_command("shift.txt --memory {limit}")
      expect run.exit_code == 2 and run.stdout == "" and run.stderr.contains("--memory")
    }
  })
}
