// The command line, and all of the program's input and output.
import cli
import io
import system
import ./length { Positive }
import ./lines
import ./page { Page }
import ./plotter { Extent, Plotter, Settings }
import ./png
import ./profile { Relief }
import ./rings

// Draws a well pipe's inner wall as stacked profiles, and marks its damage in the margin.
data Options {
  log: cli.FileOrDash,   // lines of a depth and then each feeler's radius, or - for standard input
  out: cli.File,         // the folder for the pages, which mustn't have any yet
  normal: Positive,      // the inner radius of sound pipe
  warn: Positive,        // mark any radius that's further than this from normal
  step: Positive = 0.1,  // the depth that one profile covers. A page has 100
  relief: Relief = 20,   // how many pixels high the warning limit is drawn
  title: Text?,          // the heading of each page, in place of the log's file name
}

Options is cli.Cli {
  log as "LOG",
  out as "-o --out FOLDER",
  normal as "--normal RADIUS",
  warn as "--warn LIMIT",
  step as "--step DEPTH",
  relief as "--relief PIXELS"
}

type BadLog = bad_line(number: Int, rings.Problem) | long_line(number: Int) | no_rings

BadLog is Shown {
  fn text(self) -> Text {
    match self {
      :bad_line(number, problem) => "line {number}: {problem}"
      :long_line(number) => "line {number}: it's over {lines.max_line_bytes.with_commas()} bytes"
      :no_rings => "the log has no rings"
    }
  }
}

fn run(options: Options) {
  folder = options.out.path()
  settings = Settings {
    title: options.title else default_title(options.log),
    normal: options.normal,
    limit: options.warn,
    step: options.step,
    relief: options.relief,
  }

  input = io.reader_or_stdin(options.log.path())
  prepare_folder(folder)

  var parser = rings.Parser(), splitter = lines.Splitter()
  var plot: Plotter? = none
  each_line(input, edit splitter, line => {
    if not parser.parse_line(line) { return }
    if edit plot is some(started) {
      started.add(parser.depth, parser.radii, (page, extent) => save_page(folder, page, extent))
    } else {
      plot = Plotter(settings, parser.depth, parser.radii)
    }
  }) catch failure {
    match failure {
      rings.Problem(problem) => fail BadLog.bad_line(splitter.line_number, problem)
      lines.TooLong(_) => fail BadLog.long_line(splitter.line_number)
      io.Error(reason) => fail reason
    }
  }

  last = plot else fail BadLog.no_rings
  last.finish((page, extent) => save_page(folder, page, extent))
}

fn each_line<E>(
  take input: io.Reader,
  edit splitter: lines.Splitter,
  handle: fn([u8]) fails E | io.Error,
) {
  while input.fill(1) > 0 {
    splitter.add(input.buffered(), handle)
    input.skip(input.buffered().size)
  }

  splitter.finish(handle)
}

fn default_title(log: cli.FileOrDash) -> Text {
  if log.file() is none { return "Standard input" }
  log.text().cut_last('/').1 else log.text()
}

type FolderInUse { page: Text }

// Pages that were left by a longer log would pass for this one's.
fn prepare_folder(folder: Path) {
  io.make_folders(folder)
  for name in io.list_names(folder) {
    if name.starts_with("page-") and name.ends_with(".png") { fail FolderInUse { page: name } }
  }
}

fn save_page(folder: Path, page: Page, extent: Extent) {
  name = "page-{extent.page_number.zero_pad(4)}.png"
  io.save_new("{folder}/{name}", png.encode(page.canvas))
  depths = "{length.format(extent.first_depth)} to {length.format(extent.last_depth)}"
  marks = page.mark_count.with_noun("mark", "marks")
  Console.print("{name}: depth {depths}, {marks}, {page.hidden_count} hidden")
}

fn report(exit_code: u8, message: Str) -> u8 {
  io.report(exit_code, "ridge-plot: {system.unquoted_line(message)}")
}

fn main() -> u8 {
  options = cli.read<Options>("ridge-plot") catch e { return cli.report(e) }
  run(options) catch failure {
    return match failure {
      BadLog(reason) => report(1, "{reason}")
      FolderInUse(used) => report(2, "the output folder already has {used.page}")
      io.Error(reason) => report(2, "{reason}")
    }
  }

  0
}
