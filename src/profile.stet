// Unrolls a band into a profile, which is a line with a stroke in each pixel column. The feelers
// are evenly spaced, and the first comes again at the right edge, to close the ring.
import ./band { Band, Damage }
import ./canvas { Ink }
import ./horizon { Stroke }
import ./length { Bounded, Positive }
import ./marks

// Tools with 24, 30, 40, 60 or 80 feelers fill this exactly.
pub const usual_width = 960

// The height in pixels of a departure that's right on the warning limit.
pub type Relief = Int where 1 <= it <= 1000

pub data Projection { feelers: Size, limit: Positive, relief: Relief } where feelers > 0

// The plot widens for a tool with very many feelers, so that no two have to share a column.
fn Projection.spacing(self) -> Int { max(usual_width / @feelers, 1) }

pub fn Projection.column_of(self, feeler: Size) -> Size { feeler * @spacing() }

pub fn Projection.columns(self) -> Size { @column_of(@feelers) + 1 }

// The whole number that's nearest to a fraction. A half goes away from zero.
pub spec fn nearest(numerator: Int, denominator: Int) -> Int {
  require denominator > 0
  claim 2 * (result * denominator - numerator).abs() <= denominator

  size = (numerator.abs() + denominator / 2) / denominator
  if numerator < 0 { -size } else { size }
}

// How far a departure is drawn above its baseline, to the nearest pixel. A dent's is negative.
pub fn Projection.rise(self, departure: Bounded) -> Int {
  claim result == nearest(departure.units * @relief, @limit.units)

  half = @limit.units / 2 * departure.units.sign()
  (departure.units * @relief + half) / @limit.units
}

pub table ink_for(damage: Damage) -> Ink {
  :pit  => :red
  :dent => :blue
}

// The pixel row of a feeler's point. `baseline` is where a profile of sound pipe would lie.
pub spec fn Projection.tip(self, band: Band, baseline: Int, feeler: Int) -> Int {
  require 0 <= feeler < band.feelers()

  baseline - nearest(band.departure(feeler).units * @relief, @limit.units)
}

pub spec fn Projection.ink_at(self, band: Band, feeler: Int) -> Ink {
  require 0 <= feeler < band.feelers()

  departure = band.departure(feeler)
  if departure > @limit { :red } else if departure < -@limit { :blue } else { :black }
}

// The pixel row where the straight line from one feeler's point to the next crosses a column.
pub spec fn Projection.line(self, band: Band, baseline: Int, column: Int) -> Int {
  opaque

  require band.feelers() == @feelers and column >= 0

  (feeler, step) = (column / @spacing(), column % @spacing())
  from = @tip(band, baseline, feeler % @feelers)
  to = @tip(band, baseline, (feeler + 1) % @feelers)
  from + nearest((to - from) * step, @spacing())
}

// A stroke has the line's point in its column, and goes no further than those on either side.
pub spec fn follows(stroke: Stroke, before: Int, y: Int, after: Int) -> Bool {
  min(before, min(y, after)) <= stroke.top <= y <= stroke.bottom <= max(before, max(y, after))
}

pub spec fn touches(a: Stroke, b: Stroke) -> Bool {
  a.top <= b.bottom + 1 and b.top <= a.bottom + 1
}

// Whether the strokes are the first columns of the band's profile, with no gaps between them.
pub spec fn Projection.is_traced(self, band: Band, baseline: Int, strokes: [Stroke]) -> Bool {
  require band.feelers() == @feelers

  (every x in 1..strokes.size { touches(strokes[x - 1], strokes[x]) })
    and every x, stroke in strokes {
      before = @line(band, baseline, max(x - 1, 0))
      after = @line(band, baseline, min(x + 1, strokes.size - 1))
      follows(stroke, before, @line(band, baseline, x), after)
    }
}

pub fn Projection.trace(self, band: Band, baseline: Int) -> List<Stroke> {
  require band.feelers() == @feelers
  claim result.size == @columns() and @is_traced(band, baseline, result)

  // Each feeler's column has its point, in the ink for its departure.
  claim every f in 0..@feelers {
    stroke = result[@column_of(f)]
    stroke.top <= @tip(band, baseline, f) <= stroke.bottom and stroke.ink == @ink_at(band, f)
  } by {
    line_meets_tips(self, band, baseline)
  }

  spacing = @spacing()
  var strokes = List<Stroke>()
  strokes.reserve(@columns())
  var from = @point(band.departure(0), baseline)
  strokes.push(Stroke { top: from.y, bottom: from.y, ink: from.ink })
  proof line_at(self, band, baseline, 0, 0)
  for feeler in 1..@feelers + 1 {
    // The line is traced as far as the previous feeler's column, and `from` is its point.
    invariant strokes.size == (feeler - 1) * spacing + 1 and @is_traced(band, baseline, strokes)
    invariant from.y == @tip(band, baseline, (feeler - 1) % @feelers)
    invariant from.y == @line(band, baseline, strokes.size - 1)
    invariant every f in 0..min(feeler, @feelers) {
      f * spacing < strokes.size and strokes[f * spacing].ink == @ink_at(band, f)
    }

    to = @point(band.departure(feeler % @feelers), baseline)
    prove to.y == @tip(band, baseline, feeler % @feelers)
    var last_y = from.y
    for step in 1..spacing + 1 {
      invariant strokes.size == (feeler - 1) * spacing + step
        and @is_traced(band, baseline, strokes)
      invariant last_y == @line(band, baseline, strokes.size - 1)
      invariant if step > spacing { last_y == to.y and strokes[strokes.size - 1].ink == to.ink }
      invariant every f in 0..feeler {
        f * spacing < strokes.size and strokes[f * spacing].ink == @ink_at(band, f)
      }

      y = from.y + interpolate(to.y - from.y, step, spacing)
      prove y == @line(band, baseline, strokes.size) by {
        line_at(self, band, baseline, feeler - 1, step)
      }

      join(edit strokes, last_y, Point {
        y,
        ink: if 2 * step <= spacing { from.ink } else { to.ink },
      })

      last_y = y
    }

    from = to
  }

  strokes
}

proof fn line_at(projection: Projection, band: Band, baseline: Int, feeler: Int, step: Int) {
  spec spacing = projection.spacing()

  require band.feelers() == projection.feelers
  require 0 <= feeler < band.feelers() and 0 <= step <= spacing

  claim {
    from = projection.tip(band, baseline, feeler)
    to = projection.tip(band, baseline, (feeler + 1) % band.feelers())
    projection.line(band, baseline, feeler * spacing + step)
      == from + nearest((to - from) * step, spacing)
  }

  prove if step < spacing {
    (feeler * spacing + step) / spacing == feeler and (feeler * spacing + step) % spacing == step
  }

  prove if step == spacing {
    (feeler * spacing + step) / spacing == feeler + 1 and (feeler * spacing + step) % spacing == 0
  }
}

proof fn line_meets_tips(projection: Projection, band: Band, baseline: Int) {
  require band.feelers() == projection.feelers
  claim every f in 0..band.feelers() {
    projection.line(band, baseline, f * projection.spacing()) == projection.tip(band, baseline, f)
  } by {
    line_at(projection, band, baseline, f, 0)
  }
}

data Point { y: Int, ink: Ink }

fn Projection.point(self, departure: Bounded, baseline: Int) -> Point {
  ink = marks.damage_of(departure, @limit).map(ink_for) else :black
  Point { y: baseline - @rise(departure), ink }
}

// Returns `change * step / steps` to the nearest whole number. It divides first, since a wild
// reading can be far enough off the page for that product to overflow.
fn interpolate(change: Int, step: Int, steps: Int) -> Int {
  proved require 0 <= step <= steps and steps > 0
  claim result == nearest(change * step, steps)
  claim if step == steps { result == change }

  change / steps * step + (change % steps * step + steps / 2 * change.sign()) / steps
}

// Adds the next column. It and the last one each go half way, so a steep line has no gaps.
fn join(edit strokes: List<Stroke>, last_y: Int, next: Point) {
  spec size = (old strokes).size
  proved require strokes.last() is some(last) and last.top <= last_y <= last.bottom
  claim strokes.size == size + 1 and every x in 0..size - 1 { strokes[x] == (old strokes)[x] }
  claim {
    (was, last) = ((old strokes)[size - 1], strokes[size - 1])
    last.ink == was.ink
      and min(was.top, next.y) <= last.top <= was.top
      and was.bottom <= last.bottom <= max(was.bottom, next.y)
  }

  claim strokes[size].ink == next.ink and follows(strokes[size], last_y, next.y, next.y)
  claim touches(strokes[size - 1], strokes[size])

  half = (next.y - last_y) / 2
  edit last = strokes[strokes.size - 1]
  last = Stroke {
    ..last,
    top: min(last.top, last_y + half),
    bottom: max(last.bottom, last_y + half),
  }

  start = last_y + half + (next.y - last_y).sign()
  strokes.push(Stroke { top: min(start, next.y), bottom: max(start, next.y), ink: next.ink })
}
