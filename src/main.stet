// The command line, and all of the program's input and output.
import cli
import io
import system
import ./rings

// Checks a well casing's caliper log.
data Options {
  log: cli.FileOrDash,  // lines of a depth and then each feeler's radius, or - for standard input
}

Options is cli.Cli { log as "LOG" }

type BadLog = bad_line(number: Int, rings.Problem) | no_rings

BadLog is Shown {
  fn text(self) -> Text {
    match self {
      :bad_line(number, problem) => "line {number}: {problem}"
      :no_rings => "the log has no rings"
    }
  }
}

fn run(options: Options) {
  input = io.reader_or_stdin(options.log.path())
  var parser = rings.Parser(), line_number = 0
  input.each_line(line => {
    line_number += 1
    _ = parser.parse_line(line) catch problem { fail BadLog.bad_line(line_number, problem) }
  })

  if parser.ring_count == 0 { fail BadLog.no_rings }
  Console.print(parser.ring_count.with_noun("ring", "rings"))
}

fn report(exit_code: u8, message: Str) -> u8 {
  io.report(exit_code, "ridge-plot: {system.unquoted_line(message)}")
}

fn main() -> u8 {
  options = cli.read<Options>("ridge-plot") catch e { return cli.report(e) }
  run(options) catch failure {
    return match failure {
      BadLog(reason) => report(1, "{reason}")
      io.Error(reason) => report(2, "{reason}")
    }
  }

  0
}
