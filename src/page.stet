// A page of profiles, with their marks in the margin.
import ./band { Band, Damage }
import ./canvas { Canvas }
import ./font
import ./horizon { Horizon }
import ./labels
import ./layout { Layout, Row }
import ./length
import ./marks { Mark }
import ./plotter { Extent, Settings }
import ./profile { Projection }

pub type Page {
  pub readonly projection: Projection,
  pub readonly canvas: Canvas,
  horizon: Horizon,
  pub readonly mark_count: Int = 0,
  pub readonly hidden_count: Int = 0,  // how many of the marks say that damage is hidden
}

pub fn Page.new(projection: Projection) -> Page {
  Page {
    projection,
    canvas: Canvas(Layout(projection).page_width(), layout.page_height),
    horizon: Horizon(layout.frame, projection.columns()),
  }
}

// Starts again with the same canvas, so that two are never held at once.
pub fn Page.clear(edit self) {
  @canvas.clear()
  @horizon = Horizon(layout.frame, @projection.columns())
  @mark_count = 0
  @hidden_count = 0
}

// Draws a band's profile and its marks. Rows have to be added from front to back.
pub fn Page.add(edit self, band: Band, row: Row, depth: Str) {
  // A reading past the limit has a mark of its kind drawn on this row.
  claim every kind: Damage {
    every f in 0..band.feelers() {
      if marks.is_damaged(band, kind, f, old @projection.limit) {
        Page.draw_mark(row: row, damage: kind) called
      }
    }
  }

  // This has to be asked before the profile is drawn and becomes part of the ground.
  baseline = layout.baseline(row)
  in_view = List.filled_by(band.feelers(), feeler => {
    y = baseline - @projection.rise(band.departure(feeler))
    @horizon.shows(@projection.column_of(feeler), y)
  })

  @horizon.draw(@projection.trace(band, baseline), edit @canvas)
  for damage in Damage.all {
    if marks.mark_for(band, damage, @projection.limit, in_view) is some(mark) {
      @draw_mark(row, damage, mark, depth)
    }
  }
}

pub fn Page.label(edit self, settings: Settings, extent: Extent) {
  claim layout.has_same_plot(@canvas, old @canvas, @projection)

  labels.draw(edit @canvas, @projection, settings, extent)
}

table symbol_for(damage: Damage) -> Str {
  :pit  => "▲"
  :dent => "▼"
}

fn Page.draw_mark(edit self, row: Row, damage: Damage, mark: Mark, depth: Str) {
  claim layout.has_same_plot(@canvas, old @canvas, @projection)

  places = Layout(@projection)
  (left, top, ink) = (places.mark_left(damage), layout.text_top(row), profile.ink_for(damage))
  amount = length.format(mark.amount)
  label = "{symbol_for(damage)} {amount.first_bytes(layout.max_amount_size)} F{mark.feeler + 1}"
  font.draw(edit @canvas, places.margin_left, top, depth)
  font.draw(edit @canvas, left, top, label, ink)
  @mark_count += 1

  // This is white on a solid tag, so that it stands out on a black and white print too.
  if mark.hidden is some(feeler) {
    tag = "HIDDEN F{feeler + 1}"
    tag_left = left + places.mark_width - font.width(tag)
    @canvas.fill(tag_left - 2, top - 1, font.width(tag) + 3, font.glyph_height + 2, ink)
    font.draw(edit @canvas, tag_left, top, tag, :paper)
    @hidden_count += 1
  }
}
