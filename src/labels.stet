// Letters what's around the plot: the heading, the two axes, the key and the margin's marks. None
// of it is in the frame, where it would seem to show through the ground.
import ./band { Damage }
import ./canvas { Canvas, Ink }
import ./extent { Extent }
import ./font
import ./layout { Layout, Row, frame, padding }
import ./length
import ./marks { Mark, MissingMark }
import ./profile { Projection }
import ./settings { Settings }

const large = 2
const line_height = 12
const rows_per_depth_label = 10
const short_tick = 3
const long_tick = 8

pub spec fn keeps_plot_and_marks(canvas: Canvas, before: Canvas, projection: Projection) -> Bool {
  layout.has_same_plot(canvas, before, projection)
    and layout.has_same_marks(canvas, before, 0, layout.rows_per_page - 1)
}

// Draws all but the marks, which are drawn with their rows.
pub fn draw(edit canvas: Canvas, projection: Projection, settings: Settings, extent: Extent) {
  claim keeps_plot_and_marks(canvas, old canvas, projection)

  draw_heading(edit canvas, settings, extent)
  draw_depth_axis(edit canvas, settings, extent)
  draw_feeler_axis(edit canvas, projection)
  draw_key(edit canvas, projection, settings.allows_missing_marks())
}

fn draw_heading(edit canvas: Canvas, settings: Settings, extent: Extent) {
  claim canvas.is_same_outside(old canvas, 0, 0, canvas.width, frame.top)

  // A run that stops early leaves no page that says "last", so its pages can't pass for a whole
  // log.
  number = "Page {extent.page_number} {if extent.is_last { "(last)" } else { "(more follow)" }}"
  number_left = canvas.width - padding - font.width(number, large)
  font.draw(edit canvas, number_left, 30, number, scale: large)

  title_room = (number_left - padding - frame.left) / (font.advance * large)
  font.draw(edit canvas, frame.left, 30, shorten(settings.title, title_room), scale: large)

  depths = "Depth {length.format(extent.first_depth)} to {length.format(extent.last_depth)}"
  font.draw(edit canvas, frame.left, 54, depths, scale: large)

  sizes = "Normal radius {length.format(settings.normal)}, "
    + "warning limit {length.format(settings.limit)}, "
    + "one profile for each {length.format(settings.step)} of depth"
  font.draw(edit canvas, frame.left, 78, sizes)

  if not settings.missing.ignored.is_empty() {
    room = (canvas.width - padding - frame.left) / font.advance
    font.draw(
      edit canvas,
      frame.left,
      78 + line_height,
      list_ignored(settings.missing.ignored, room),
    )
  }
}

// Names as many of the feelers as fit, in order, and counts the rest.
fn list_ignored(ignored: Set<Size>, room: Int) -> Text {
  var names = "Ignored feelers:", shortened = ""
  for named, feeler in ignored.keys().sorted() {
    counted = "{names} +{ignored.size - named} more"
    if counted.size <= room { shortened = counted }
    names.add(" F{feeler + 1}")
    if names.size > room { return shortened }
  }

  names
}

fn shorten(text: Str, room: Int) -> Text {
  if text.char_count() <= room { return text }
  var start = ""
  for character in text.char_list()[..room - 3] { start.push_char(character) }
  start + "..."
}

// Every row has a tick, and those at round depths have labels.
fn draw_depth_axis(edit canvas: Canvas, settings: Settings, extent: Extent) {
  claim canvas.is_same_outside(old canvas, 0, 0, frame.left, canvas.height())

  axis = frame.left - 4
  for row in 0..layout.rows_per_page {
    band = extent.band_on(row, settings)
    has_label = band % rows_per_depth_label == 0
    tick = if has_label { long_tick } else { short_tick }
    canvas.fill(axis - tick, layout.baseline(row), tick, 1, :black)
    if not has_label { continue }

    label = settings.depth_label(band)
    right = axis - long_tick - 2
    scale = if font.width(label, large) <= right { large } else { 1 }
    font.draw(
      edit canvas,
      right - font.width(label, scale),
      layout.text_top(row, scale),
      label,
      scale: scale,
    )
  }
}

// Feelers are numbered along the bottom, above their angles from the first.
fn draw_feeler_axis(edit canvas: Canvas, projection: Projection) {
  claim keeps_plot_and_marks(canvas, old canvas, projection)

  axis = frame.bottom + 2
  canvas.fill(frame.left, axis, projection.columns(), 1, :black)
  stride = (font.width("F{projection.feelers}") + 4).ceil_div(projection.column_of(1))
  for feeler in 0..projection.feelers by stride {
    invariant keeps_plot_and_marks(canvas, old canvas, projection)

    x = frame.left + projection.column_of(feeler)
    canvas.fill(x, axis + 1, 1, short_tick, :black)
    draw_centered(edit canvas, x, axis + 8, "F{feeler + 1}", 1)
  }

  for degrees in 0..=360 by 90 {
    invariant keeps_plot_and_marks(canvas, old canvas, projection)

    x = frame.left + (projection.columns() - 1) * degrees / 360
    canvas.fill(x, axis + 19, 1, long_tick, :black)
    draw_centered(edit canvas, x, axis + 31, " {degrees}°", large)
  }
}

fn draw_centered(edit canvas: Canvas, middle: Int, top: Int, text: Str, scale: Int) {
  font.draw(edit canvas, middle + scale - font.width(text, scale) / 2, top, text, scale: scale)
}

table heading_for(damage: Damage) -> Str {
  :pit  => "▲ Pits"
  :dent => "▼ Dents"
}

const key: List<Text> = [
  "A mark gives the profile's worst departure, and its feeler.",
  "Hidden F9 +2: this view doesn't show the damage at F9 and 2 more feelers.",
]

const missing_mark_key = "No data F7 +2: this row lacks a reading from F7 and 2 more feelers."

fn draw_key(edit canvas: Canvas, projection: Projection, allows_missing_marks: Bool) {
  claim keeps_plot_and_marks(canvas, old canvas, projection)

  places = Layout(projection)
  top = layout.baseline(layout.rows_per_page - 1) - 32
  font.draw(edit canvas, places.margin_left, top, "Depth", scale: large)
  for damage in Damage.all {
    left = places.mark_left(damage)
    font.draw(edit canvas, left, top, heading_for(damage), profile.ink_for(damage), large)
  }

  rule_width = canvas.width - padding - places.margin_left
  canvas.fill(places.margin_left, top + 19, rule_width, 1, :black)
  key_top = layout.baseline(0) + 2 * line_height
  canvas.fill(places.margin_left, key_top - 10, rule_width, 1, :black)
  scale = "The warning limit is drawn {projection.relief} pixels high, and rows are {layout.row_pitch} apart."
  for index, line in key + [scale] {
    invariant keeps_plot_and_marks(canvas, old canvas, projection)

    font.draw(edit canvas, places.margin_left, key_top + index * line_height, line)
  }

  if allows_missing_marks {
    font.draw(edit canvas, places.missing_mark_left(), top, "No data", scale: large)
    font.draw(
      edit canvas,
      places.margin_left,
      key_top + (key.size + 1) * line_height,
      missing_mark_key,
    )
  }
}

table symbol_for(damage: Damage) -> Str {
  :pit  => "▲"
  :dent => "▼"
}

spec fn keeps_plot_and_other_marks(
  canvas: Canvas,
  before: Canvas,
  projection: Projection,
  row: Row,
) -> Bool {
  layout.has_same_plot(canvas, before, projection) and every other: Row {
    other == row or layout.has_same_marks(canvas, before, other, other)
  }
}

pub fn draw_mark(
  edit canvas: Canvas,
  projection: Projection,
  row: Row,
  damage: Damage,
  mark: Mark,
  depth: Str,
) {
  claim keeps_plot_and_other_marks(canvas, old canvas, projection, row)

  places = Layout(projection)
  (left, top, ink) = (places.mark_left(damage), layout.text_top(row), profile.ink_for(damage))
  amount = length.format(mark.amount)
  label = "{symbol_for(damage)} {amount.first_bytes(layout.max_amount_size)} F{mark.feeler + 1}"
  draw_beside_depth(edit canvas, places, row, depth, left, label, ink)

  // This is white on a solid tag, so that it stands out on a black and white print too.
  if mark.hidden is some(feeler) {
    tag = "HIDDEN {name_and_count(feeler, mark.hidden_feelers)}"
    tag_left = left + places.tag_offset
    canvas.fill(tag_left - 2, top - 1, font.width(tag) + 3, font.glyph_height + 2, ink)
    font.draw(edit canvas, tag_left, top, tag, :paper)
  }
}

pub fn draw_missing_mark(
  edit canvas: Canvas,
  projection: Projection,
  row: Row,
  mark: MissingMark,
  depth: Str,
) {
  claim keeps_plot_and_other_marks(canvas, old canvas, projection, row)

  places = Layout(projection)
  label = "NO DATA {name_and_count(mark.feeler, mark.feelers)}"
  draw_beside_depth(edit canvas, places, row, depth, places.missing_mark_left(), label, :black)
}

// Every kind of mark has its row's depth at the start of the margin.
fn draw_beside_depth(
  edit canvas: Canvas,
  places: Layout,
  row: Row,
  depth: Str,
  left: Int,
  label: Str,
  ink: Ink,
) {
  top = layout.text_top(row)
  font.draw(edit canvas, places.margin_left, top, depth)
  font.draw(edit canvas, left, top, label, ink)
}

// Names one of `total` feelers, and counts any others.
fn name_and_count(feeler: Size, total: Size) -> Text {
  if total > 1 { "F{feeler + 1} +{total - 1}" } else { "F{feeler + 1}" }
}
