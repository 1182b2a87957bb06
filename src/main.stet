// difficulty RULES [ROUTINE]
//
// Prints a routine's difficulty score, and why each element counted or didn't.
import cli
import io
import system
import ./report
import ./routine { Element }
import ./routine_file
import ./rulebook { Rulebook }
import ./rulebook_file
import ./scoring

// Scores a gymnastics routine's difficulty, and says why each element counted or didn't.
data Options {
  rules: cli.File,     // the skills, caps and connections, in JSON
  routine: cli.File?,  // the elements as performed, in CSV (standard input if it's left out)
}

Options is cli.Cli { rules as "RULES", routine as "ROUTINE" }

// The ways that a run can fail. Each one holds the message for the user.
type Failure = invalid(Text) | read_failed(Text) | write_failed(Text)

fn read_rulebook(file: cli.File) -> Rulebook {
  source = io.read(file.path()) catch e { fail Failure.read_failed("{e}") }
  rulebook_file.parse(source) catch e { fail Failure.invalid("in the rules: {e}") }
}

fn read_routine(file: cli.File?) -> List<Element> {
  source = io.reader_or_stdin(file?.path()).read_all() catch e { fail Failure.read_failed("{e}") }
  text = source.utf8() else fail Failure.invalid("in the routine: the text isn't UTF-8")
  routine_file.parse(text) catch e { fail Failure.invalid("in the routine: {e}") }
}

fn run(options: Options) {
  rules = read_rulebook(options.rules)
  rows = read_routine(options.routine)
  score = scoring.score(rules, rows) catch e { fail Failure.invalid("{e}") }
  io.with_stdout(printer => printer(report.render(rules, rows, score))) catch e {
    fail Failure.write_failed("the output is incomplete: {e.text()}")
  }
}

// Prints the message on standard error, with any control characters escaped, and returns the code.
fn report_error(exit_code: u8, message: Str) -> u8 {
  io.report(exit_code, "difficulty: {system.unquoted_line(message)}")
}

fn main() -> u8 {
  options = cli.read<Options>("difficulty") catch e { return cli.report(e) }
  run(options) catch failure {
    return match failure {
      :invalid(message) => report_error(1, message)
      :read_failed(message) => report_error(2, message)
      :write_failed(message) => report_error(3, message)
    }
  }

  0
}
