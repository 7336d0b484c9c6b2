// cues WORKOUT LOG
import cli
import io
import system
import ./log_file
import ./mistake { Mistake }
import ./parser
import ./script
import ./text_file

// Runs a workout against a pace log, and prints when each prompt would be spoken, shortened or
// dropped, and why.
data Options {
  workout: cli.File,    // the workout, in the language that README.md describes
  log: cli.FileOrDash,  // lines of time,distance such as 1:30,400, or - for standard input
}

Options is cli.Cli { workout as "WORKOUT", log as "LOG" }

table Problem | exit_code: u8 {
  mistake     | 1
  unreadable  | 2
  output_lost | 3
}

type Failure { problem: Problem, message: Text }

fn load<T: Owned>(path: Path?, name: Str, parse: fn(Str) -> T fails Mistake) -> T {
  bytes = io.reader_or_stdin(path).read_all() catch e {
    fail Failure { problem: :unreadable, message: "{e}" }
  }

  parse(text_file.decode(bytes)) catch e {
    fail Failure { problem: :mistake, message: "{name}:{e.line}: {e.message}" }
  }
}

fn run(options: Options) {
  plan = load(options.workout.path(), "{options.workout}", text => parser.parse(text))
  log = load(options.log.path(), options.log.text(), text => log_file.parse(text))
  io.with_stdout(add => add(script.write(plan, log))) catch e {
    fail Failure { problem: :output_lost, message: "the script is incomplete: {e}" }
  }
}

fn main() -> u8 {
  options = cli.read<Options>("cues") catch e { return cli.report(e) }
  run(options) catch failure {
    return io.report(failure.problem.exit_code, "cues: {system.unquoted_line(failure.message)}")
  }

  0
}
