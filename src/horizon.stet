// Hides lines by the floating horizon method. Profiles are drawn from front to back, and the ground
// is unbroken between them. So in each pixel column, nearer ground covers everything from the
// highest point drawn so far to the lowest, and those two are all that has to be remembered.
import ./canvas { Canvas, Ink }

// The part of a profile that's in one pixel column, from `top` down to `bottom` inclusive.
pub data Stroke { top: Int, bottom: Int, ink: Ink } where top <= bottom

// The place on the canvas for the profiles, which has the rows from `top` to `bottom` inclusive.
pub data Frame { left: Size, top: Size, bottom: Size }

pub type Horizon {
  pub readonly frame: Frame,
  highest: List<Int>,  // Rows count down from the top, so this is the smaller number.
  lowest: List<Int>,
  pub readonly drawn: ProofOnly<List<List<Stroke?>>> = proof_only([]),
}
  claim @lowest.size == @highest.size
  claim every profile in @drawn {
    profile.size == @highest.size and every column in 0..profile.size {
      if profile[column] is some(stroke) {
        @highest[column] <= stroke.top and stroke.bottom <= @lowest[column]
      }
    }
  }
  claim every column in 0..@highest.size {
    @highest[column] == Int.max_value() or any profile in @drawn {
      profile[column] is some(stroke) and stroke.top == @highest[column]
    }
  }
  claim every column in 0..@lowest.size {
    @lowest[column] == Int.min_value() or any profile in @drawn {
      profile[column] is some(stroke) and stroke.bottom == @lowest[column]
    }
  }

pub fn Horizon.new(frame: Frame, columns: Size) -> Horizon {
  claim result.drawn.is_empty() and result.columns() == columns and result.frame == frame

  Horizon {
    frame,
    highest: List.filled(columns, Int.max_value()),
    lowest: List.filled(columns, Int.min_value()),
  }
}

pub fn Horizon.columns(self) -> Size { @highest.size }

// A point is behind ground if one nearer profile reached at least as high, and one at least as low.
pub spec fn Horizon.is_behind_ground(self, column: Int, y: Int) -> Bool {
  require 0 <= column < @columns()

  (any profile in @drawn { profile[column] is some(stroke) and stroke.top <= y })
    and (any profile in @drawn { profile[column] is some(stroke) and stroke.bottom >= y })
}

// Whether this pixel is in the frame and not behind ground, so that the next profile could ink it.
pub fn Horizon.is_exposed(self, column: Int, y: Int) -> Bool {
  require 0 <= column < @columns()
  claim result == (@frame.top <= y <= @frame.bottom and not @is_behind_ground(column, y))

  @frame.top <= y <= @frame.bottom and (y < @highest[column] or y > @lowest[column])
}

// Draws a profile behind all those that came before it. It has a stroke for each column, or none
// where it has a gap, which leaves the ground as it was.
pub fn Horizon.draw(edit self, profile: [Stroke?], edit canvas: Canvas) {
  require profile.size == @columns()
  claim @drawn == old @drawn + [profile] and @frame == old @frame
  claim canvas.width == old canvas.width and canvas.height() == (old canvas).height()

  // The profile is inked wherever it's exposed, and no other pixel changes.
  claim every x in 0..canvas.width {
    every y in 0..canvas.height() {
      canvas.get(x, y) == (old self).painted(profile, x - @frame.left, y, (old canvas).get(x, y))
    }
  }

  claim never allocates

  @paint(profile, edit canvas)
  for column, part in profile {
    stroke = part else continue
    @highest[column] = min(@highest[column], stroke.top)
    @lowest[column] = max(@lowest[column], stroke.bottom)
  }

  @drawn = proof_only(@drawn + [copy profile])
}

// The code that a pixel has once the profile is drawn.
pub spec fn Horizon.painted(self, profile: [Stroke?], column: Int, y: Int, before: u8) -> u8 {
  require profile.size <= @columns()

  some(some(stroke)) = profile.get(column) else return before
  if stroke.top <= y <= stroke.bottom and @is_exposed(column, y) { stroke.ink.code } else { before }
}

fn Horizon.paint(self, profile: [Stroke?], edit canvas: Canvas) {
  require profile.size == @columns()
  claim canvas.width == old canvas.width and canvas.height() == (old canvas).height()
  claim every x in 0..canvas.width {
    every y in 0..canvas.height() {
      canvas.get(x, y) == @painted(profile, x - @frame.left, y, (old canvas).get(x, y))
    }
  }

  for column, part in profile {
    // The columns so far are painted, and the rest are as they were.
    invariant every x in 0..canvas.width {
      every y in 0..canvas.height() {
        canvas.get(x, y) == @painted(profile[..column], x - @frame.left, y, (old canvas).get(x, y))
      }
    }

    if part is some(stroke) { @paint_stroke(column, stroke, edit canvas) }
  }
}

fn Horizon.paint_stroke(self, column: Size, stroke: Stroke, edit canvas: Canvas) {
  require column < @columns()
  claim canvas.width == old canvas.width and canvas.height() == (old canvas).height()
  claim every x in 0..canvas.width {
    every y in 0..canvas.height() {
      canvas.get(x, y)
        == if x == @frame.left + column
            and stroke.top <= y <= stroke.bottom
            and @is_exposed(column, y) {
              stroke.ink.code
            } else {
              (old canvas).get(x, y)
            }
    }
  }

  for row in max(stroke.top, @frame.top)..min(stroke.bottom, @frame.bottom) + 1 {
    invariant every x in 0..canvas.width {
      every y in 0..canvas.height() {
        canvas.get(x, y)
          == if x == @frame.left + column and stroke.top <= y < row and @is_exposed(column, y) {
            stroke.ink.code
          } else {
            (old canvas).get(x, y)
          }
      }
    }

    if @is_exposed(column, row) { canvas.set(@frame.left + column, row, stroke.ink) }
  }
}
