// Where things go on a page, in pixels. From the left, a page has the depth axis, the plot, and a
// margin with three columns: a marked profile's depth, its pit mark and its dent mark. If the log
// may have missing readings, there's a fourth for NO DATA marks.
import ./band { Damage }
import ./canvas { Canvas }
import ./font
import ./horizon { Frame }
import ./profile { Projection }

pub const rows_per_page = 100

// A profile's place on its page. Row 0 is the nearest, at the bottom.
pub type Row = Int where 0 <= it < rows_per_page

// This is more than a line of text, so one profile's marks can't cover another's.
pub const row_pitch = 10

// Past the last row and the first, there's room for tall pits and deep dents.
const headroom = 80

const plot_top = 110

pub const frame = Frame {
  left: 140,
  top: plot_top,
  bottom: plot_top + (rows_per_page - 1) * row_pitch + 2 * headroom,
}

pub const page_height = frame.bottom + 70

// A mark's amount is cut to this many characters, which always includes its whole part.
pub const max_amount_size = 9
const max_depth_size = "-1999999999.999999".size

// The space beside each column of the margin, and at the page's right edge.
pub const padding = 12

pub fn baseline(row: Row) -> Int { frame.bottom - headroom - row * row_pitch }

// The top of a line of text that's centered on a row's baseline.
pub fn text_top(row: Row, scale: Int = 1) -> Int { baseline(row) - font.glyph_height * scale / 2 }

// Whether the plot is the same on two canvases, whatever has been drawn around it.
pub spec fn has_same_plot(canvas: Canvas, before: Canvas, projection: Projection) -> Bool {
  canvas.width == before.width
    and canvas.height() == before.height()
    and every x in 0..canvas.width {
      every y in 0..canvas.height() {
        if frame.left <= x < frame.left + projection.columns() and frame.top <= y <= frame.bottom {
          canvas.get(x, y) == before.get(x, y)
        }
      }
    }
}

// Whether the marks from row `first` to row `last` are the same on two canvases. This compares
// those lines of text all the way across the plot, so it needn't know where the margin starts.
pub spec fn has_same_marks(canvas: Canvas, before: Canvas, first: Row, last: Row) -> Bool {
  canvas.width == before.width
    and canvas.height() == before.height()
    and every x in 0..canvas.width {
      every y in 0..canvas.height() {
        if x >= frame.left and text_top(last) <= y < text_top(first) + font.glyph_height {
          canvas.get(x, y) == before.get(x, y)
        }
      }
    }
}

pub type Layout {
  pub readonly margin_left: Int,
  pub readonly tag_offset: Int,  // from the left of a mark to its HIDDEN tag
  pub readonly mark_width: Int,
  missing_mark_width: Int,
}

pub fn Layout.new(projection: Projection) -> Layout {
  feeler = "F{projection.feelers}"
  tag_offset = font.width("▲ {"9".repeat(max_amount_size)} {feeler} ")
  Layout {
    margin_left: frame.left + max(projection.columns(), profile.usual_width + 1) + padding,
    tag_offset,
    mark_width: tag_offset + font.width("HIDDEN {feeler} +{projection.feelers - 1}"),
    missing_mark_width: font.width("NO DATA {feeler} +{projection.feelers - 1} "),
  }
}

pub fn Layout.mark_left(self, damage: Damage) -> Int {
  pits_left = @margin_left + (max_depth_size + 1) * font.advance
  match damage {
    :pit => pits_left
    :dent => pits_left + @mark_width + padding
  }
}

pub fn Layout.missing_mark_left(self) -> Int { @mark_left(:dent) + @mark_width + padding }

pub fn Layout.page_width(self, allows_missing_marks: Bool) -> Size {
  @missing_mark_left() + if allows_missing_marks { @missing_mark_width + padding } else { 0 }
}
