import cli
import io
import system
import ./report
import ./roster

// Works out the exact chance that the volunteers who turn up can fill every role.
//
// FILE is a roster, or - for standard input. It has lines like these:
//
//   role driver: 1
//   role cook: 2
//   volunteer Ann: 90%, driver, cook
//   volunteer Bo: 2/3, cook, rides with Ann
//   reserve Cy: 87.5%, cook
data Options { roster: cli.FileOrDash }

Options is cli.Cli { roster as "FILE" }

fn report_error(exit_code: u8, message: Str) -> u8 {
  io.report(exit_code, "covered: {system.unquoted_line(message)}")
}

fn main() -> u8 {
  options = cli.read<Options>("covered") catch e { return cli.report(e) }
  input = io.reader_or_stdin(options.roster.path()).read_all() catch e {
    return report_error(2, "{e}")
  }

  team = roster.parse(input) catch e { return report_error(1, e.message()) }
  io.with_stdout(add => add(report.write(team))) catch e {
    return report_error(3, "the output is incomplete: {e}")
  }

  0
}
