// Compares what the command prints for drawn rosters with a plain model's answer.
import random
import server/scenarios { run_command }
import /src/drawn_roster { Roster }
import /src/main { with_tool }

with scenarios

type Option = confirmed | target

// Runs the command on the roster, with drawn values for these options.
fn expect_model_answer(take drawn: Roster, options: [Option], edit rng: random.Rng) {
  input = drawn.text(edit rng)
  var command_line = "", target_lines = List<Text>()
  if options.has(:confirmed) { command_line.add(drawn.draw_confirmations(edit rng)) }
  if options.has(:target) {
    (part, total) = drawn.draw_target(edit rng)
    command_line.add("--target {part}/{total}")
    target_lines = drawn.target_answer(part, total)
  }

  expect_lines("{command_line} -", input, drawn.answer() + target_lines)
}

// Compares what's printed, apart from blank lines and the widths of columns.
fn expect_lines(command_line: Str, input: Str, lines: [Text]) {
  with_tool(() => {
    run = run_command(command_line, input: input)
    expect run.exit_code == 0 and run.stderr == ""
    printed = run.stdout.lines().map(line => line.words().list().join(" "))
    expect printed.filter(line => not line.is_empty()) == lines
  })
}

test "a drawn roster prints the model's answer, to the last figure" (seed: u64) {
  set_time_limit(120s)
  var rng = random.new(seed)
  drawn = Roster.draw(edit rng)
  expect_model_answer(drawn, [], edit rng)
}

test "a drawn target prints the model's answer too" (seed: u64) {
  set_time_limit(120s)
  var rng = random.new(seed)
  drawn = Roster.draw(edit rng, reserve_thirds: 2)
  expect_model_answer(drawn, [:target], edit rng)
}

test "a pool of like reserves gets the answer that trying every group gives" (seed: u64) {
  set_time_limit(120s)
  var rng = random.new(seed)
  var drawn = Roster.draw(edit rng, reserve_thirds: 2 + rng.below(2))
  drawn.draw_pool(edit rng)
  expect_model_answer(drawn, [:target], edit rng)
}

test "drawn confirmations change the report and the target as they do the model's" (seed: u64) {
  set_time_limit(120s)
  var rng = random.new(seed)
  drawn = Roster.draw(edit rng, reserve_thirds: 1 + rng.below(2))
  expect_model_answer(drawn, [:confirmed, :target], edit rng)
}
