import ./length { Bounded, Positive, Radius, Reading }
import ./missing { Missing }
import ./pictures { has_text }
import ./plotter { Plotter }
import ./rings { Direction }

const plain_settings = Settings { title: "", normal: 50, limit: 2, step: 1, relief: 20 }
const field_settings = Settings { ..plain_settings, missing: Missing { allows_empty: true } }

// Plots the same ring at each depth.
fn pages_for(
  depths: [Bounded],
  ring: [Reading] = [50],
  settings: Settings = plain_settings,
) -> List<Canvas> {
  var pages = List<Canvas>(), plot = Plotter(settings, depths[0], ring)
  for depth in depths[1..] { plot.add(depth, ring, (page, _) => pages.push(page.canvas)) }

  plot.finish((page, _) => pages.push(page.canvas))
  pages
}

fn with_step(step: Positive) -> Settings { Settings { ..plain_settings, step } }

fn ignoring(ignored: Set<Size>) -> Settings {
  Settings { ..field_settings, missing: Missing { ..field_settings.missing, ignored } }
}

// A ring that's sound but for a pit at this feeler, counting from 1.
fn ring_with_pit(feelers: Int, pitted: Int) -> List<Reading> {
  List.filled_by(feelers, index => some(Radius(if index + 1 == pitted { 56 } else { 50 })))
}

fn has_depth(canvas: Canvas, row: Int, label: Str, scale: Int = large) -> Bool {
  left = frame.left - 14 - font.width(label, scale)
  has_text(canvas, left, layout.text_top(row, scale), label, scale)
}

// The columns that have ink in this row, from the plot's left edge up to the margin.
fn inked_columns(canvas: Canvas, y: Int, width: Int) -> List<Int> {
  List.filled_by(width, column => frame.left + column).filter(x => canvas.get(x, y) != 0)
}

fn has_centered(canvas: Canvas, middle: Int, top: Int, text: Str, scale: Int) -> Bool {
  has_text(canvas, middle + scale - font.width(text, scale) / 2, top, text, scale)
}

test "round depths are labeled on their own rows, whichever way the log runs" {
  down = pages_for([100.85, 101], settings: with_step(0.1))[0]
  expect has_depth(down, 2, "101.0") and has_depth(down, 92, "110.0")
  up = pages_for([100.85, -0.25], settings: with_step(0.1))
  expect has_depth(up[0], 8, "100.0") and has_depth(up[1], 7, "-1.0")
}

test "a long depth is written small, and not cut" {
  page = pages_for([-123_456_789.00001], settings: with_step(0.000001))[0]
  expect has_depth(page, 0, "-123456789.000010", 1)
}

test "only the last page says that it's the last" {
  pages = pages_for([0, 10], settings: with_step(0.1))
  for index, number in ["Page 1 (more follow)", "Page 2 (last)"] {
    left = pages[index].width - padding - font.width(number, large)
    expect has_text(pages[index], left, 30, number, large)
  }
}

test "the heading gives the title, the page's depths and each of the settings" {
  settings = Settings { title: "Well 7", normal: 78.5, limit: 2.25, step: 0.05, relief: 30 }
  page = pages_for([1500.01, 1502.37], [78.5], settings)[0]

  // The blanks show that nothing follows a line's last number.
  expect has_text(page, frame.left, 30, "Well 7  ", large)
  expect has_text(page, frame.left, 54, "Depth 1500.01 to 1502.37  ", large)
  sizes = "Normal radius 78.5, warning limit 2.25, one profile for each 0.05 of depth"
  expect has_text(page, frame.left, 78, sizes, 1)

  margin_left = Layout(Projection { feelers: 1, limit: 2.25, relief: 30 }).margin_left
  scale = "The warning limit is drawn 30 pixels high, and rows are 10 apart."
  expect has_text(page, margin_left, layout.baseline(0) + 48, scale, 1)
}

test "the key explains the marks, and fits in the narrowest margin" {
  page = pages_for([0], [56])[0]
  margin_left = Layout(Projection { feelers: 1, limit: 2, relief: 20 }).margin_left
  for (below, line) in [
    (24, "A mark gives the profile's worst departure, and its feeler."),
    (36, "Hidden F9 +2: this view doesn't show the damage at F9 and 2 more feelers."),
  ] {
    expect has_text(page, margin_left, layout.baseline(0) + below, line, 1)
  }
}

test "the feeler axis starts at F1, and a pit stands over its own feeler's number" {
  (feelers, spacing, stride) = each((3, 320, 1), (56, 17, 2), (1001, 1, 34))
  pitted = 1 + 2 * stride
  page = pages_for([0], ring_with_pit(feelers, pitted))[0]
  width = feelers * spacing + 1
  ticks = inked_columns(page, frame.bottom + 4, width)
  expect ticks == List.filled_by(feelers.ceil_div(stride), n => frame.left + n * stride * spacing)
  for index, x in ticks {
    expect has_centered(page, x, frame.bottom + 10, "F{1 + index * stride}", 1)
  }

  // A gentle slope has a tip that's several pixels wide.
  tip = inked_columns(page, layout.baseline(0) - 60, width)
  expect tip.size % 2 == 1 and tip[tip.size / 2] == ticks[2]
}

test "the angles go once around the pipe, from feeler 1 back to it" {
  (feelers, width) = each((4, 960), (56, 952))
  page = pages_for([0], ring_with_pit(feelers, 1))[0]
  ticks = inked_columns(page, frame.bottom + 24, width + 1)
  expect ticks == [0, 1, 2, 3, 4].map(quarter => frame.left + quarter * width / 4)
  for index, label in [" 0°", " 90°", " 180°", " 270°", " 360°"] {
    expect has_centered(page, ticks[index], frame.bottom + 33, label, large)
  }
}

test "every row has a depth tick, and every tenth a long one with its depth" {
  (last, sign) = each((Bounded(203), 1), (Bounded(201), -1))
  page = pages_for([202, last], settings: with_step(0.25))[0]
  var ticks = List<Int>(), long_ticks = List<Int>()
  for y in frame.top..=frame.bottom {
    if page.get(frame.left - 5, y) != 0 { ticks.push(y) }
    if page.get(frame.left - 12, y) != 0 { long_ticks.push(y) }
  }

  expect ticks.reversed() == List.filled_by(100, row => layout.baseline(row))
  rows = List.filled_by(10, n => 10 * n + if sign == 1 { 2 } else { 8 })
  expect long_ticks.reversed() == rows.map(row => layout.baseline(row))
  for row in rows {
    expect has_depth(page, row, (202.0 + F64(sign * row) / 4.0).to_fixed(2))
  }
}

test "each column of marks is under its own heading, in its own ink" {
  page = pages_for([0], [56])[0]
  places = Layout(Projection { feelers: 1, limit: 2, relief: 20 })
  top = layout.baseline(99) - 32
  expect has_text(page, places.margin_left, top, "Depth", large)
  expect has_text(page, places.mark_left(:pit), top, "▲ Pits", large, :red)
  expect has_text(page, places.mark_left(:dent), top, "▼ Dents", large, :blue)
  expect has_text(page, places.mark_left(:pit), layout.text_top(0), "▲ 6 F1", 1, :red)
  dented = pages_for([0], [44])[0]
  expect has_text(dented, places.mark_left(:dent), layout.text_top(0), "▼ 6 F1", 1, :blue)
}

test "NO DATA marks are black, and have a heading and a key only if there may be some" {
  places = Layout(Projection { feelers: 1, limit: 2, relief: 20 })
  page = pages_for([0], [none], field_settings)[0]
  expect has_text(page, places.missing_mark_left(), layout.baseline(99) - 32, "No data", large)
  expect has_text(page, places.missing_mark_left(), layout.text_top(0), "NO DATA F1  ", 1)
  line = "No data F7 +2: this row lacks a reading from F7 and 2 more feelers."
  expect has_text(page, places.margin_left, layout.baseline(0) + 60, line, 1)

  plain = pages_for([0], [56])[0]
  expect plain.width == places.missing_mark_left()
  expect has_text(plain, places.margin_left, layout.baseline(0) + 60, " ".repeat(line.size), 1)
}

test "every page's heading names the ignored feelers in order" {
  settings = ignoring(Set.of([2, 0]))
  pages = pages_for([0, 100], [none, 50, none], settings)
  expect pages.size == 2
  for page in pages {
    expect has_text(page, frame.left, 90, "Ignored feelers: F1 F3  ", 1)
  }

  expect has_text(pages_for([0], [50], field_settings)[0], frame.left, 90, "       ", 1)
}

test "the heading counts the ignored feelers that don't fit" {
  ignored: Set<Size> = Set.of([999, 6, 11, 1000])
  expect list_ignored(ignored, 35) == "Ignored feelers: F7 F12 F1000 F1001"
  expect list_ignored(ignored, each(31, 34)) == "Ignored feelers: F7 F12 +2 more"
  expect list_ignored(ignored, 30) == "Ignored feelers: F7 +3 more"

  settings = ignoring(Set.of(List.filled_by(199, f => Size(f))))
  var ring: List<Reading> = List.filled(200, none)
  ring[199] = 50
  page = pages_for([0], ring, settings)[0]
  line = "Ignored feelers: {List.filled_by(63, f => "F{f + 1}").join(" ")} +136 more"
  expect has_text(page, frame.left, 90, line, 1)
  expect 0 <= page.width - padding - (frame.left + font.width(line)) < font.width(" F64")
}

test "the longest labels stay on the page and out of the frame" {
  size = each(Positive(0.000001), Positive(999_999_999.999999))
  projection = Projection { feelers: each(1, 56, 1001), limit: size, relief: 1000 }
  settings = Settings {
    title: "é".repeat(500),
    normal: size,
    limit: size,
    step: size,
    relief: 1000,
    missing: Missing { allows_empty: each(false, true) },
  }

  depth: Bounded = -999_999_999.999999
  direction = each(Direction.all)
  extent = Extent { page_number: Int.max_value(), first_depth: depth, last_depth: depth, direction }
  var canvas =
    Canvas(Layout(projection).page_width(settings.allows_missing_marks()), layout.page_height)
  draw(edit canvas, projection, settings, extent)
  expect every y in frame.top..frame.bottom + 1 {
    every column in 0..projection.columns() { canvas.get(frame.left + column, y) == 0 }
  }
}
