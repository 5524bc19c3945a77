// A page of profiles, with their marks in the margin.
import ./band { Band, Damage }
import ./canvas { Canvas, Ink }
import ./extent { Extent }
import ./horizon { Horizon, Stroke }
import ./labels
import ./layout { Layout, Row, frame, rows_per_page }
import ./length { Reading }
import ./marks
import ./profile { Projection }
import ./settings { Settings }
import ./tally { Tally }

pub type Page {
  pub readonly projection: Projection,
  pub readonly canvas: Canvas,
  horizon: Horizon,
  pub readonly tally: Tally = Tally(),

  // For each row, the rings that share its profile.
  pub readonly rows: ProofOnly<List<List<List<Reading>>>> = proof_only(fresh_rows()),
}
  claim @rows.size == rows_per_page
  claim @horizon.frame == frame and @horizon.columns() == @projection.columns()
  claim @canvas.width >= frame.left + @projection.columns() and @canvas.height() > frame.bottom
  claim is_tally_of(@rows, @tally.next_row, @tally.empty_row_count)

  // Nothing has been drawn beyond the ground.
  claim every column in 0..@projection.columns() {
    every y in frame.top..=frame.bottom {
      @horizon.is_behind_ground(column, y) or @canvas.get(frame.left + column, y) == Ink.paper.code
    }
  }

// The rows of a page that has no profiles yet.
spec fn fresh_rows() -> [List<List<Reading>>] { range_list(0, rows_per_page).map(_ => []) }

// Whether the last profile is just in front of `next_row`, and has this many empty rows before it.
spec fn is_tally_of(rows: [List<List<Reading>>], next_row: Int, empty: Int) -> Bool {
  opaque

  0 <= next_row <= rows.size
    and (next_row == 0 or not rows[next_row - 1].is_empty())
    and (every row in next_row..rows.size { rows[row].is_empty() })
    and empty == rows[..next_row].count(rings => rings.is_empty())
}

proof fn one_more_row(
  rows: [List<List<Reading>>],
  next_row: Int,
  empty: Int,
  row: Int,
  added: [List<Reading>],
) {
  require is_tally_of(rows, next_row, empty) and 0 <= row < rows.size and not added.is_empty()
  require every later in row..rows.size { rows[later].is_empty() }
  claim is_tally_of(rows.with_item_at(row, added), row + 1, empty + row - next_row)
}

pub fn Page.new(projection: Projection, allows_missing_marks: Bool) -> Page {
  claim result.projection == projection and result.is_empty()

  Page {
    projection,
    canvas: Canvas(Layout(projection).page_width(allows_missing_marks), layout.page_height),
    horizon: Horizon(frame, projection.columns()),
  }
}

pub spec fn Page.is_empty(self) -> Bool {
  @canvas.is_blank() and @horizon.drawn.is_empty() and @is_free_from(0) and @tally.is_unmarked()
}

pub spec fn Page.is_free_from(self, first: Int) -> Bool {
  every row, rings in @rows { row < first or rings.is_empty() }
}

// Starts again with the same canvas, so that two are never held at once.
pub fn Page.clear(edit self) {
  claim @projection == old @projection and @is_empty()

  @canvas.clear()
  @horizon = Horizon(frame, @projection.columns())
  @tally = Tally()
  @rows = proof_only(fresh_rows())
}

// Whether the plot has gained a profile wherever that shows, and nothing that was inked has
// changed.
pub spec fn Page.has_gained(self, before: Page, strokes: [Stroke?]) -> Bool {
  @projection == before.projection
    and strokes.size == @horizon.columns()
    and @horizon.drawn == before.horizon.drawn + [strokes]
    and every column in 0..strokes.size {
      every y in frame.top..=frame.bottom {
        was = before.canvas.get(frame.left + column, y)
        now = @canvas.get(frame.left + column, y)
        now == before.horizon.painted(strokes, column, y, was)
          and (was == Ink.paper.code or now == was)
      }
    }
}

// Whether the pixel at a feeler's point is in the plot, and has gone from paper on this page to the
// damage's ink on `after`.
pub spec fn Page.has_inked(
  self,
  after: Canvas,
  band: Band,
  row: Row,
  feeler: Int,
  damage: Damage,
) -> Bool {
  require 0 <= feeler < band.feelers()

  x = frame.left + @projection.column_of(feeler)
  y = @projection.tip(band, layout.baseline(row), feeler) else return false
  frame.top <= y <= frame.bottom
    and @canvas.has(x, y)
    and after.has(x, y)
    and @canvas.get(x, y) == Ink.paper.code
    and after.get(x, y) == profile.ink_for(damage).code
}

// Whether a person can see a feeler's damage. Between two gaps it's one pixel, with no line to it.
spec fn Page.shows_damage(
  self,
  after: Canvas,
  band: Band,
  row: Row,
  feeler: Int,
  damage: Damage,
) -> Bool {
  require 0 <= feeler < band.feelers()

  last = band.feelers() - 1
  left = if feeler == 0 { last } else { feeler - 1 }
  right = if feeler == last { 0 } else { feeler + 1 }
  @has_inked(after, band, row, feeler, damage)
    and not (profile.is_gap(band, left) and profile.is_gap(band, right))
}

// Draws a band's profile and its marks. Rows have to be added from front to back.
pub fn Page.add(edit self, band: Band, row: Row, depth: Str, ignored: Set<Size>) {
  spec projection = old @projection
  require band.feelers() == @projection.feelers
  proved require @is_free_from(row) and not band.rings.is_empty()
  claim @has_gained(old self, projection.trace(band, layout.baseline(row)))
  claim @rows == (old @rows).with_item_at(row, band.rings)

  // Each mark that's drawn is counted.
  claim @tally.mark_count == old @tally.mark_count + labels.draw_mark.calls.size
  claim @tally.missing_mark_count
    == old @tally.missing_mark_count + labels.draw_missing_mark.calls.size

  // A reading past the limit has a mark of its kind drawn on this row.
  claim every kind: Damage {
    every f in 0..band.feelers() {
      if marks.is_damaged(band, kind, f, old @projection.limit) {
        labels.draw_mark(row: row, damage: kind) called
      }
    }
  }

  // The page stays unmarked exactly when all of the band's rings are sound.
  claim @tally.is_unmarked()
      == ((old @tally).is_unmarked() and every ring in band.rings {
        marks.is_sound(ring, band.normal, projection.limit, ignored)
      }) by {
    marks.sound_means_unmarked(band, projection.limit, ignored)
  }

  // Each mark that's drawn is the one that the readings call for, beside this row's depth.
  claim before labels.draw_mark(_, _, mark_row, kind, mark, mark_depth) {
    mark_row == row
      and mark_depth == depth
      and marks.mark_for(band, kind, projection.limit, (old self).in_view(band, row)) == mark
  }

  // A mark says HIDDEN exactly when the plot doesn't show some feeler's damage.
  claim before labels.draw_mark(canvas, _, _, kind, mark, _) {
    match mark.hidden {
      some(f) => f < band.feelers()
        and marks.is_damaged(band, kind, f, projection.limit)
        and not (old self).shows_damage(canvas, band, row, f, kind)
      none => every f in 0..band.feelers() {
        if marks.is_damaged(band, kind, f, projection.limit) {
          (old self).shows_damage(canvas, band, row, f, kind)
        }
      }
    }
  }

  // A row with a missing reading gets the NO DATA mark that its readings call for.
  claim every f in 0..band.feelers() {
    if marks.needs_missing_mark(band, f, ignored) { labels.draw_missing_mark(row: row) called }
  }

  claim before labels.draw_missing_mark(_, _, mark_row, mark, mark_depth) {
    mark_row == row and mark_depth == depth and marks.missing_mark_for(band, ignored) == mark
  }

  // This has to be asked before the profile is drawn and becomes part of the ground.
  in_view = @in_view(band, row)
  @draw_profile(band, row)
  spec plotted = @canvas
  for damage in Damage.all {
    invariant layout.has_same_plot(@canvas, plotted, @projection)

    if marks.mark_for(band, damage, @projection.limit, in_view) is some(mark) {
      labels.draw_mark(edit @canvas, @projection, row, damage, mark, depth)
      @tally.add_mark(mark)
    }
  }

  if marks.missing_mark_for(band, ignored) is some(mark) {
    labels.draw_missing_mark(edit @canvas, @projection, row, mark, depth)
    @tally.add_missing_mark()
  }

  prove layout.has_same_plot(@canvas, plotted, @projection)
  proof one_more_row(@rows, @tally.next_row, @tally.empty_row_count, row, band.rings)
  @tally.add_profile(row)
  @rows = proof_only(@rows.with_item_at(row, band.rings))
}

// Whether each feeler's point would be in view, if the band's profile were drawn next. A point
// between two gaps counts as out of view even if it's exposed, since it's just one pixel.
fn Page.in_view(self, band: Band, row: Row) -> List<Bool> {
  require band.feelers() == @projection.feelers
  claim result.size == band.feelers() and every f in 0..band.feelers() {
    tip = @projection.tip(band, layout.baseline(row), f)
    result[f]
      == (tip is some(y)
        and @horizon.is_exposed(@projection.column_of(f), y)
        and not profile.is_between_gaps(band, f))
  }

  List.filled_by(band.feelers(), feeler => {
    departure = band.departure(feeler) else return false
    y = layout.baseline(row) - @projection.rise(departure)
    @horizon.is_exposed(@projection.column_of(feeler), y)
      and not profile.is_between_gaps(band, feeler)
  })
}

fn Page.draw_profile(edit self, band: Band, row: Row) {
  spec projection = old @projection
  require band.feelers() == @projection.feelers
  claim @has_gained(old self, projection.trace(band, layout.baseline(row)))

  // The plot shows a feeler's damage exactly when it isn't hidden.
  claim every kind: Damage {
    every f in 0..band.feelers() {
      if marks.is_damaged(band, kind, f, projection.limit) {
        (old self).shows_damage(@canvas, band, row, f, kind)
          != marks.is_hidden(band, kind, f, projection.limit, (old self).in_view(band, row))
      }
    }
  }

  @horizon.draw(@projection.trace(band, layout.baseline(row)), edit @canvas)
}

pub fn Page.label(edit self, settings: Settings, extent: Extent) {
  claim layout.has_same_plot(@canvas, old @canvas, @projection) and @rows == old @rows
  claim layout.has_same_marks(@canvas, old @canvas, 0, rows_per_page - 1)
  claim @tally == old @tally

  labels.draw(edit @canvas, @projection, settings, extent)
}
