// Unrolls a band into a profile, which is a line with a stroke in each pixel column. The feelers
// are evenly spaced, and the first comes again at the right edge, to close the ring.
import ./band { Band, Damage }
import ./canvas { Ink }
import ./horizon { Stroke }
import ./length { Bounded, Positive }
import ./marks

// Tools with 24, 30, 40, 60 or 80 feelers fill this exactly.
pub const usual_width = 960

// The height in pixels of a departure that's right on the warning limit.
pub type Relief = Int where 1 <= it <= 1000

pub data Projection { feelers: Size, limit: Positive, relief: Relief } where feelers > 0

// The plot widens for a tool with very many feelers, so that no two have to share a column.
fn Projection.spacing(self) -> Int { max(usual_width / @feelers, 1) }

pub fn Projection.column_of(self, feeler: Size) -> Size { feeler * @spacing() }

pub fn Projection.columns(self) -> Size { @column_of(@feelers) + 1 }

// How far a departure is drawn above its baseline, to the nearest pixel. A dent's is negative.
pub fn Projection.rise(self, departure: Bounded) -> Int {
  half = @limit.units / 2 * departure.units.sign()
  (departure.units * @relief + half) / @limit.units
}

pub table ink_for(damage: Damage) -> Ink {
  :pit  => :red
  :dent => :blue
}

// `baseline` is the pixel row where a profile of sound pipe would lie.
pub fn Projection.trace(self, band: Band, baseline: Int) -> List<Stroke> {
  require band.feelers() == @feelers

  spacing = @spacing()
  var strokes = List<Stroke>()
  strokes.reserve(@columns())
  var from = @point(band.departure(0), baseline)
  strokes.push(Stroke { top: from.y, bottom: from.y, ink: from.ink })
  for feeler in 1..=@feelers {
    to = @point(band.departure(feeler % @feelers), baseline)
    var last_y = from.y
    for step in 1..=spacing {
      y = from.y + interpolate(to.y - from.y, step, spacing)
      join(edit strokes, last_y, Point {
        y,
        ink: if 2 * step <= spacing { from.ink } else { to.ink },
      })

      last_y = y
    }

    from = to
  }

  strokes
}

data Point { y: Int, ink: Ink }

fn Projection.point(self, departure: Bounded, baseline: Int) -> Point {
  ink = marks.damage_of(departure, @limit).map(ink_for) else :black
  Point { y: baseline - @rise(departure), ink }
}

// Returns `change * step / steps` to the nearest whole number. It divides first, since a wild
// reading can be far enough off the page for that product to overflow.
fn interpolate(change: Int, step: Int, steps: Int) -> Int {
  change / steps * step + (change % steps * step + steps / 2 * change.sign()) / steps
}

// Adds the next column. It and the last one each go half way, so a steep line has no gaps.
fn join(edit strokes: List<Stroke>, last_y: Int, next: Point) {
  half = (next.y - last_y) / 2
  edit last = strokes[strokes.size - 1]
  last = Stroke {
    ..last,
    top: min(last.top, last_y + half),
    bottom: max(last.bottom, last_y + half),
  }

  start = last_y + half + (next.y - last_y).sign()
  strokes.push(Stroke { top: min(start, next.y), bottom: max(start, next.y), ink: next.ink })
}
