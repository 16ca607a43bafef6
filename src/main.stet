import cli
import io
import runtime
import serving
import system
import tasks
import ./chance { Chance }
import ./confirmations
import ./report
import ./roster

// Works out the exact chance that the volunteers who turn up can fill every role.
//
// FILE is a roster, or - for standard input. It has lines like these:
//
//   role driver: 1
//   role cook: 2
//   volunteer Ann: 90%, driver, cook
//   volunteer Bo: 2/3, cook, rides with Ann
//   reserve Cy: 87.5%, cook
data Options {
  roster: cli.FileOrDash,
  // count this person as certain to come, as long as any ride of theirs does
  confirmed: List<Text>,
  target: Chance?,  // find the fewest reserves to invite for this chance of opening, such as 90%
  memory: Megabytes = 2048,  // give up on a team that needs more memory than this
}

type Megabytes = Int where 50 <= it <= 1_000_000

Options is cli.Cli {
  roster as "FILE",
  confirmed as "--confirmed NAME",
  target as "--target CHANCE",
  memory as "--memory MB"
}

fn report_error(exit_code: u8, message: Str) -> u8 {
  io.report(exit_code, "covered: {system.unquoted_line(message)}")
}

// Watches the process's memory until it's canceled. The runtime's own limits won't do, since they
// log a stack trace when they stop the work.
fn quit_if_memory_passes(limit: Megabytes) {
  while tasks.sleep(1ms) is :woke {
    used = runtime.read(:resident) else panic("the runtime can't measure its memory")
    if used > limit << 20 {
      message = "the team is too large to work out exactly in {limit} MB (--memory allows more)"
      tasks.quit(report_error(4, message))
    }
  }
}

fn main() -> u8 {
  // Whatever the memory limit, an answer is a whole report, and it's on the team that was read,
  // with the confirmations that were given.
  claim if result == 0 {
    cli.read failed or any report.write(_, _) returned whole { io.printed() == whole.bytes }
  }

  claim before report.write(shown, _) { confirmations.apply(_, _) returned shown }
  claim before confirmations.apply(parsed, names) {
    roster.parse returned parsed
      and any cli.read<Options> returned given { given.confirmed == names }
  }

  claim before report.write(_, wanted) {
    any cli.read<Options> returned given { given.target == wanted }
  }

  // A mistake in the roster exits with 1, and is never taken for a team that's too large.
  claim cli.read failed or (result == 1) == (roster.parse failed)
  claim before quit_if_memory_passes(_) { roster.parse returned _ }

  // A mistyped name exits with 2 at any memory limit, and no report is printed.
  claim if confirmations.apply failed { result == 2 and not io.with_stdout called }
  claim before quit_if_memory_passes(_) { confirmations.apply returned _ }

  // Once it has begun to print, the only error is that the output was lost.
  claim before report_error(code, _) { code == 3 or not io.with_stdout called }

  options = cli.read<Options>("covered") catch e { return cli.report(e) }
  input = io.reader_or_stdin(options.roster.path()).read_all() catch e {
    return report_error(2, "{e}")
  }

  listed = roster.parse(input) catch e { return report_error(1, e.message()) }
  team = confirmations.apply(listed, options.confirmed) catch e {
    return report_error(2, "--confirmed: no volunteer or reserve is called '{e.name}'")
  }

  // The work pauses now and then to let its memory be checked, and prints nothing until it's done.
  text = tasks.cancel_when(
    () => serving.yielding(() => report.write(team, options.target)),
    () => quit_if_memory_passes(options.memory),
  )

  io.with_stdout(add => add(text)) catch e {
    return report_error(3, "the output is incomplete: {e}")
  }

  0
}
