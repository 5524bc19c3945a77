// The command line, and all of the program's input and output.
import cli
import io
import system
import ./extent { Ring }
import ./folder { FolderInUse }
import ./ignore { FeelerList }
import ./length { Bounded, Positive }
import ./lines { Line }
import ./missing { Missing }
import ./output { Output, save_or_skip }
import ./plotter { Plotter }
import ./problems { BadLine }
import ./profile { Relief }
import ./rings
import ./settings { Settings }

// Draws a well pipe's inner wall as stacked profiles, and marks its damage in the margin.
data Options {
  log: cli.FileOrDash,  // lines of a depth and then each feeler's radius, or - for standard input
  out: cli.File,  // the folder for the pages, which mustn't have any yet
  normal: Positive,  // the inner radius of sound pipe
  warn: Positive,  // mark any radius that's further than this from normal
  step: Positive = 0.1,  // the depth that one profile covers. A page has 100
  relief: Relief = 20,  // how many pixels high the warning limit is drawn
  title: Text?,  // the heading of each page, in place of the log's file name
  las: Text?,  // read the log as LAS 2.0, whose feelers are named PREFIX and then a number
  missing: List<Bounded>,  // a radius that stands for a missing reading, as empty ones then do
  ignore: List<FeelerList>,  // feelers whose readings are all taken as missing, such as 7,12
  damage_only: Bool,  // save only the pages with a pit, dent or NO DATA mark, and the last
}

Options is cli.Cli {
  log as "LOG",
  out as "-o --out FOLDER",
  normal as "--normal RADIUS",
  warn as "--warn LIMIT",
  step as "--step DEPTH",
  relief as "--relief PIXELS",
  las as "--las PREFIX",
  missing as "--missing VALUE",
  ignore as "--ignore FEELERS"
}

fn Options.settings(self) -> Settings {
  Settings {
    title: @title else default_title(@log),
    normal: @normal,
    limit: @warn,
    step: @step,
    relief: @relief,
    missing: Missing {
      stand_ins: @missing,
      allows_empty: not @missing.is_empty(),
      ignored: ignore.union(@ignore),
    },
    las_prefix: @las,
  }
}

fn default_title(log: cli.FileOrDash) -> Text {
  if log.file() is none { return "Standard input" }
  log.text().cut_last('/').1 else log.text()
}

fn Options.output(self) -> Output { Output { folder: @out.path(), damage_only: @damage_only } }

type NoRings {}

fn run(options: Options) {
  // A run only succeeds if no line was refused, and the last page was saved.
  claim if succeeds { plot_line never failed }
  claim if succeeds { Plotter.finish returned _ }
  claim if succeeds {
    any output.save_page(_, _, extent) returned _ { extent.is_last }
  }

  claim never uses output.save_page except [save_or_skip]

  // A read that fails isn't taken for the end of the log.
  claim if succeeds { io.Reader.fill never failed }

  // No page is headed "last" until what came after the last line end has been accepted.
  claim before Plotter.finish(_, _) { lines.Splitter.finish returned _ and plot_line never failed }

  (settings, output) = (options.settings(), options.output())
  input = io.reader_or_stdin(options.log.path())
  _lock = output.prepare()

  var parser = rings.Parser(settings.missing, settings.las_prefix), plot: Plotter? = none
  each_line(input, line => {
    invariant is_in_step(parser, plot)

    plot_line(line, edit parser, edit plot, settings, output)
  })

  last = plot else fail NoRings {}
  last.finish((page, extent) => save_or_skip(output, page, extent))
}

// Whether the plotter has got as far as the parser, and agrees about the way that the log runs.
spec fn is_in_step(parser: rings.Parser, plot: Plotter?) -> Bool {
  started = plot else return parser.ring_count == 0 and parser.direction is none
  extent = started.extent
  started.is_open()
    and parser.ring_count > 0
    and extent.last_depth == parser.depth
    and extent.direction == (parser.direction else :down)
    and (parser.direction is not none or extent.first_depth == extent.last_depth)
}

fn plot_line(
  line: Line,
  edit parser: rings.Parser,
  edit plot: Plotter?,
  settings: Settings,
  output: Output,
) {
  proved require is_in_step(parser, plot)
  claim if succeeds { is_in_step(parser, plot) }

  // A line that isn't skipped or refused gives the plotter its ring, and the plotter is never
  // replaced.
  claim if succeeds and not (old parser).skips(line.text.trim()) {
    (Plotter.add returned _ or Plotter.new returned _)
      and plot is some(started)
      and started.rings.last() == Ring { depth: parser.depth, radii: parser.radii }
  }

  claim if (old plot) is not none { Plotter.new never called }

  // A line that may have been cut off changes no plot, and saves or lists no page.
  claim if not line.has_end {
    Plotter.new never called and Plotter.add never called and save_or_skip never called
  }

  // There's no page before a first ring that fits the column names.
  claim if succeeds {
    parser.name_count == (old parser).name_count_after(line.text.trim())
  }

  claim if (old plot) is none { save_or_skip never called }
  claim before Plotter.new(_, _, ring) { (old parser).names_fit(ring) }

  // Nor is there one unless the ignored feelers fit that ring.
  claim before Plotter.new(given, _, ring) {
    ignore.check(given.missing.ignored, ring.size) returned _
  }

  // A page that the plotter is done with gets saved, or listed as skipped.
  claim if succeeds { save_or_skip never failed }
  claim fails or Plotter.emit_page never called or save_or_skip returned _

  if not parser.parse_line(line) { return }
  if edit plot is some(started) {
    started.add(parser.depth, parser.radii, (page, extent) => save_or_skip(output, page, extent))
  } else {
    ignore.check(settings.missing.ignored, parser.radii.size)
    plot = Plotter(settings, parser.depth, parser.radii)
  }
}

fn each_line<E>(take input: io.Reader, handle: fn(Line) fails E | io.Error) {
  var splitter = lines.Splitter()
  while input.fill(1) > 0 {
    splitter.add(input.buffered(), handle)
    input.skip(input.buffered().size)
  }

  splitter.finish(handle)
}

fn report(exit_code: u8, message: Str) -> u8 {
  io.report(exit_code, "ridge-plot: {system.unquoted_line(message)}")
}

fn main() -> u8 {
  options = cli.read<Options>("ridge-plot") catch e { return cli.report(e) }
  run(options) catch failure {
    return match failure {
      BadLine(reason) => report(1, "{reason}")
      NoRings(_) => report(1, "the log has no rings")
      FolderInUse(used) => report(2, "the output folder already has {used.page}")
      ignore.Misfit(reason) => report(2, "{reason}")
      io.Error(reason) => report(2, "{reason}")
    }
  }

  0
}
