// Lets a test compare a canvas with a picture made of letters.
import ./canvas { Canvas }

// Paper is ".", black is "#", and red and blue are "r" and "b".
pub fn picture(canvas: Canvas) -> Text {
  var text = ""
  for y in 0..canvas.height() {
    if y > 0 { text.push('\n') }
    for x in 0..canvas.width { text.push(".#rb"[canvas.get(x, y)]) }
  }

  text
}
