// Runs the real main on a simulated machine, for the tests in end_to_end/.
import server/scenarios { CommandResult, run_command }

// It's on the machine as shift.txt.
pub const shared_car = """
  role driver: 1
  role cook: 1
  volunteer Ann: 90%, driver, cook
  volunteer Bo: 80%, cook, rides with Ann
  volunteer Cy: 50%, driver
  reserve Di: 100%, driver, rides with Ann
  reserve Ed: 80%, cook
  """

// The example in README.md.
pub const saturday = """
  # Saturday's meal service
  role driver: 1
  role first aider: 1
  role cook: 3

  volunteer Ann: 90%, driver, first aider
  volunteer Bo: 85%, cook, rides with Ann
  volunteer Cy: 80%, cook, first aider
  volunteer Dev: 75%, driver, cook
  volunteer Eve: 9/10, cook
  volunteer Femi: 70%, cook, rides with Dev
  volunteer Gus: 60%, first aider

  reserve Hana: 80%, cook, driver
  reserve Ian: 95%, cook, rides with Ann
  reserve Jo: 90%, first aider
  """

pub fn with_tool(scene: fn()) {
  scenarios.run(main, autostart: false, files: [("shift.txt", shared_car)], scene)
}

// Checks that the command prints just this, and exits with 0.
pub fn expect_report(options: Str, input: Str, stdout: Str) {
  with_tool(() => {
    expect run_command("{options} -", input: input) == CommandResult { stdout }
  })
}
