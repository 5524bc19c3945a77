// Lets a test see what is on a canvas.
import ./canvas { Canvas, Ink }
import ./font

// Paper is ".", black is "#", and red and blue are "r" and "b".
pub fn picture(canvas: Canvas) -> Text {
  var text = ""
  for y in 0..canvas.height() {
    if y > 0 { text.push('\n') }
    for x in 0..canvas.width { text.push(".#rb"[canvas.get(x, y)]) }
  }

  text
}

// Reads the small text whose top is at `top`, from `left` to `right`, whether it's ink on paper or
// paper on ink. Any room between characters is read as one space.
pub fn read_text(canvas: Canvas, left: Int, right: Int, top: Int) -> Text {
  var text = "", x = left, last_end = left
  while x + font.advance <= right {
    if shapes.get(shape_at(canvas, x, top)) is some(character) {
      if x > last_end and not text.is_empty() { text.push(' ') }
      text.push_char(character)
      x += font.advance
      last_end = x
    } else {
      x += 1
    }
  }

  text
}

// Whether the text is at this place, in this ink, with nothing else drawn over it.
pub fn has_text(
  canvas: Canvas,
  left: Int,
  top: Int,
  text: Str,
  scale: Int,
  ink: Ink = :black,
) -> Bool {
  var sample = Canvas(font.width(text, scale), font.glyph_height * scale)
  font.draw(edit sample, 0, 0, text, ink, scale)
  every y in 0..sample.height() {
    every x in 0..sample.width { canvas.get(left + x, top + y) == sample.get(x, y) }
  }
}

const shapes = Map.of("0123456789.-+▲▼FHIDENOAT".char_list(), c => (shape_of(c), c))

fn shape_of(character: Char) -> u64 {
  var canvas = Canvas(font.advance, font.glyph_height)
  font.draw(edit canvas, 0, 0, "{character}")
  shape_at(canvas, 0, 0)
}

// A character's last column is always background.
fn shape_at(canvas: Canvas, left: Int, top: Int) -> u64 {
  background = canvas.get(left + font.advance - 1, top)
  var shape = u64(0)
  for y in top..top + font.glyph_height {
    for x in left..left + font.advance { shape = shape * 2 + u64(canvas.get(x, y) != background) }
  }

  shape
}
