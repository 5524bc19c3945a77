// The command line: its options, and the message and exit code for each kind of failure.
import cli
import io
import system
import ./folder { FolderInUse }
import ./ignore { FeelerList }
import ./length { Bounded, Positive }
import ./missing { Missing }
import ./output { Output }
import ./pipeline { NoRings }
import ./problems { BadLine }
import ./profile { Relief }
import ./settings { Settings }

// Draws a well pipe's inner wall as stacked profiles, and marks its damage in the margin.
data Options {
  log: cli.FileOrDash,  // lines of a depth and then each feeler's radius, or - for standard input
  out: cli.File,  // the folder for the pages, which mustn't have any yet
  normal: Positive,  // the inner radius of sound pipe
  warn: Positive,  // mark any radius that's further than this from normal
  step: Positive = 0.1,  // the depth that one profile covers. A page has 100
  relief: Relief = 20,  // how many pixels high the warning limit is drawn
  title: Text?,  // the heading of each page, in place of the log's file name
  las: Text?,  // read the log as LAS 2.0, whose feelers are named PREFIX and then a number
  missing: List<Bounded>,  // a radius that stands for a missing reading, as empty ones then do
  ignore: List<FeelerList>,  // feelers whose readings are all taken as missing, such as 7,12
  damage_only: Bool,  // save only the pages with a pit, dent or NO DATA mark, and the last
}

Options is cli.Cli {
  log as "LOG",
  out as "-o --out FOLDER",
  normal as "--normal RADIUS",
  warn as "--warn LIMIT",
  step as "--step DEPTH",
  relief as "--relief PIXELS",
  las as "--las PREFIX",
  missing as "--missing VALUE",
  ignore as "--ignore FEELERS"
}

fn Options.settings(self) -> Settings {
  Settings {
    title: @title else default_title(@log),
    normal: @normal,
    limit: @warn,
    step: @step,
    relief: @relief,
    missing: Missing {
      stand_ins: @missing,
      allows_empty: not @missing.is_empty(),
      ignored: ignore.union(@ignore),
    },
    las_prefix: @las,
  }
}

fn default_title(log: cli.FileOrDash) -> Text {
  if log.file() is none { return "Standard input" }
  log.text().cut_last('/').1 else log.text()
}

fn Options.output(self) -> Output { Output { folder: @out.path(), damage_only: @damage_only } }

fn report(exit_code: u8, message: Str) -> u8 {
  io.report(exit_code, "ridge-plot: {system.unquoted_line(message)}")
}

fn main() -> u8 {
  options = cli.read<Options>("ridge-plot") catch e { return cli.report(e) }
  pipeline.run(options.log.path(), options.settings(), options.output()) catch failure {
    return match failure {
      BadLine(reason) => report(1, "{reason}")
      NoRings(_) => report(1, "the log has no rings")
      FolderInUse(used) => report(2, "the output folder already has {used.page}")
      ignore.Misfit(reason) => report(2, "{reason}")
      io.Error(reason) => report(2, "{reason}")
    }
  }

  0
}
