import ./length { Bounded, Positive }
import ./pictures { has_text }
import ./plotter { Plotter }
import ./rings { Direction }

fn pages_for(depths: [Bounded], step: Positive) -> List<Canvas> {
  var pages = List<Canvas>()
  var plot =
    Plotter(Settings { title: "", normal: 50, limit: 2, step, relief: 20 }, depths[0], [50])
  for depth in depths[1..] { plot.add(depth, [50], (page, _) => pages.push(page.canvas)) }
  plot.finish((page, _) => pages.push(page.canvas))
  pages
}

fn has_depth(canvas: Canvas, row: Int, label: Str, scale: Int = large) -> Bool {
  left = frame.left - 14 - font.width(label, scale)
  has_text(canvas, left, layout.text_top(row, scale), label, scale)
}

test "round depths are labeled on their own rows, whichever way the log runs" {
  down = pages_for([100.85, 101], 0.1)[0]
  expect has_depth(down, 2, "101.0") and has_depth(down, 92, "110.0")
  up = pages_for([100.85, -0.25], 0.1)
  expect has_depth(up[0], 8, "100.0") and has_depth(up[1], 7, "-1.0")
}

test "a long depth is written small, and not cut" {
  expect has_depth(pages_for([-123_456_789.00001], 0.000001)[0], 0, "-123456789.000010", 1)
}

test "only the last page says that it's the last" {
  pages = pages_for([0, 10], 0.1)
  for index, number in ["Page 1 (more follow)", "Page 2 (last)"] {
    left = pages[index].width - gap - font.width(number, large)
    expect has_text(pages[index], left, 30, number, large)
  }
}

test "the longest labels stay on the page and out of the frame" {
  size = each(Positive(0.000001), Positive(999_999_999.999999))
  projection = Projection { feelers: each(1, 56, 1001), limit: size, relief: 1000 }
  settings = Settings {
    title: "é".repeat(500),
    normal: size,
    limit: size,
    step: size,
    relief: 1000,
  }

  depth: Bounded = -999_999_999.999999
  direction = each(Direction.all)
  extent = Extent { page_number: Int.max_value(), first_depth: depth, last_depth: depth, direction }
  var canvas = Canvas(Layout(projection).page_width(), layout.page_height)
  draw(edit canvas, projection, settings, extent)
  expect every y in frame.top..frame.bottom + 1 {
    every column in 0..projection.columns() { canvas.get(frame.left + column, y) == 0 }
  }
}
