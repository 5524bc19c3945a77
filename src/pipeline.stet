// Takes a log through the whole program. Its lines go to the parser, their rings to the plotter,
// and each finished page to the output.
import io
import ./extent { Ring }
import ./ignore
import ./lines { Line }
import ./output { Output, save_or_skip, save_page }
import ./plotter { Plotter }
import ./rings
import ./settings { Settings }

pub type NoRings {}

// Reads standard input if there's no path for the log.
pub fn run(log: Path?, settings: Settings, output: Output) {
  // A run only succeeds if no line was refused, and the last page was saved.
  claim if succeeds { plot_line never failed }
  claim if succeeds { Plotter.finish returned _ }
  claim if succeeds {
    any save_page(_, _, extent) returned _ { extent.is_last }
  }

  claim never uses save_page except [save_or_skip]

  // A read that fails isn't taken for the end of the log.
  claim if succeeds { io.Reader.fill never failed }

  // No page is headed "last" until what came after the last line end has been accepted.
  claim before Plotter.finish(_, _) { lines.Splitter.finish returned _ and plot_line never failed }

  input = io.reader_or_stdin(log)
  _lock = output.prepare()

  var parser = rings.Parser(settings.missing, settings.las_prefix), plot: Plotter? = none
  each_line(input, line => {
    invariant is_in_step(parser, plot)

    plot_line(line, edit parser, edit plot, settings, output)
  })

  last = plot else fail NoRings {}
  last.finish((page, extent) => save_or_skip(output, page, extent))
}

// Whether the plotter has got as far as the parser, and agrees about the way that the log runs.
spec fn is_in_step(parser: rings.Parser, plot: Plotter?) -> Bool {
  started = plot else return parser.ring_count == 0 and parser.direction is none
  extent = started.extent
  started.is_open()
    and parser.ring_count > 0
    and extent.last_depth == parser.depth
    and extent.direction == (parser.direction else :down)
    and (parser.direction is not none or extent.first_depth == extent.last_depth)
}

fn plot_line(
  line: Line,
  edit parser: rings.Parser,
  edit plot: Plotter?,
  settings: Settings,
  output: Output,
) {
  proved require is_in_step(parser, plot)
  claim if succeeds { is_in_step(parser, plot) }

  // A line that isn't skipped or refused gives the plotter its ring, and the plotter is never
  // replaced.
  claim if succeeds and not (old parser).skips(line.text.trim()) {
    (Plotter.add returned _ or Plotter.new returned _)
      and plot is some(started)
      and started.rings.last() == Ring { depth: parser.depth, radii: parser.radii }
  }

  claim if (old plot) is not none { Plotter.new never called }

  // A line that may have been cut off changes no plot, and saves or lists no page.
  claim if not line.has_end {
    Plotter.new never called and Plotter.add never called and save_or_skip never called
  }

  // There's no page before a first ring that fits the column names.
  claim if succeeds {
    parser.name_count == (old parser).name_count_after(line.text.trim())
  }

  claim if (old plot) is none { save_or_skip never called }
  claim before Plotter.new(_, _, ring) { (old parser).names_fit(ring) }

  // Nor is there one unless the ignored feelers fit that ring.
  claim before Plotter.new(given, _, ring) {
    ignore.check(given.missing.ignored, ring.size) returned _
  }

  // A page that the plotter is done with gets saved, or listed as skipped.
  claim if succeeds { save_or_skip never failed }
  claim fails or Plotter.emit_page never called or save_or_skip returned _

  if not parser.parse_line(line) { return }
  if edit plot is some(started) {
    started.add(parser.depth, parser.radii, (page, extent) => save_or_skip(output, page, extent))
  } else {
    ignore.check(settings.missing.ignored, parser.radii.size)
    plot = Plotter(settings, parser.depth, parser.radii)
  }
}

fn each_line<E>(take input: io.Reader, handle: fn(Line) fails E | io.Error) {
  var splitter = lines.Splitter()
  while input.fill(1) > 0 {
    splitter.add(input.buffered(), handle)
    input.skip(input.buffered().size)
  }

  splitter.finish(handle)
}
