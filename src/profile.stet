// Unrolls a band into a profile, which is a line with a stroke in each pixel column. The feelers
// are evenly spaced, and the first comes again at the right edge, to close the ring. A feeler with
// no reading is a gap, which has no strokes from one neighbor's point to the other's.
import ./band { Band, Damage }
import ./canvas { Ink }
import ./horizon { Stroke }
import ./length { Bounded, Positive }
import ./marks

// Tools with 24, 30, 40, 60 or 80 feelers fill this exactly.
pub const usual_width = 960

// The height in pixels of a departure that's right on the warning limit.
pub type Relief = Int where 1 <= it <= 1000

pub data Projection { feelers: Size, limit: Positive, relief: Relief } where feelers > 0

// The plot widens for a tool with very many feelers, so that no two have to share a column.
fn Projection.spacing(self) -> Int { max(usual_width / @feelers, 1) }

pub fn Projection.column_of(self, feeler: Size) -> Size { feeler * @spacing() }

pub fn Projection.columns(self) -> Size { @column_of(@feelers) + 1 }

// The whole number that's nearest to a fraction. A half goes away from zero.
pub spec fn nearest(numerator: Int, denominator: Int) -> Int {
  require denominator > 0
  claim 2 * (result * denominator - numerator).abs() <= denominator

  size = (numerator.abs() + denominator / 2) / denominator
  if numerator < 0 { -size } else { size }
}

// How far a departure is drawn above its baseline, to the nearest pixel. A dent's is negative.
pub fn Projection.rise(self, departure: Bounded) -> Int {
  claim result == nearest(departure.units * @relief, @limit.units)

  half = @limit.units / 2 * departure.units.sign()
  (departure.units * @relief + half) / @limit.units
}

pub table ink_for(damage: Damage) -> Ink {
  :pit  => :red
  :dent => :blue
}

// The pixel row of a feeler's point. `baseline` is where a profile of sound pipe would lie.
pub spec fn Projection.tip(self, band: Band, baseline: Int, feeler: Int) -> Int? {
  require 0 <= feeler < band.feelers()

  departure = try band.departure(feeler)
  baseline - nearest(departure.units * @relief, @limit.units)
}

pub spec fn Projection.ink_at(self, band: Band, feeler: Int) -> Ink? {
  require 0 <= feeler < band.feelers()

  departure = try band.departure(feeler)
  if departure > @limit { :red } else if departure < -@limit { :blue } else { :black }
}

// The pixel row that's part of the way from one point to the next. Each end stands by itself, but
// there's only a line between them if both are there.
pub spec fn between(from: Int?, to: Int?, step: Int, steps: Int) -> Int? {
  require steps > 0

  if step == 0 { return from }
  if step == steps { return to }
  (start, end) = (try from, try to)
  start + nearest((end - start) * step, steps)
}

// The pixel row where the straight line from one feeler's point to the next crosses a column, or
// none in a gap.
pub spec fn Projection.line(self, band: Band, baseline: Int, column: Int) -> Int? {
  opaque

  require band.feelers() == @feelers and column >= 0

  (feeler, step) = (column / @spacing(), column % @spacing())
  from = @tip(band, baseline, feeler % @feelers)
  to = @tip(band, baseline, (feeler + 1) % @feelers)
  between(from, to, step, @spacing())
}

// A column has a stroke unless it's in a gap. That has the line's point in its column, and goes no
// further than any on either side.
pub spec fn follows(part: Stroke?, before: Int?, here: Int?, after: Int?) -> Bool {
  y = here else return part is none
  stroke = part else return false
  (left, right) = (before else y, after else y)
  min(left, min(y, right)) <= stroke.top <= y <= stroke.bottom <= max(left, max(y, right))
}

pub spec fn touches(left: Stroke?, right: Stroke?) -> Bool {
  (some(a), some(b)) = (left, right) else return true
  a.top <= b.bottom + 1 and b.top <= a.bottom + 1
}

// Whether the strokes are the first columns of the band's profile, broken only by its gaps.
pub spec fn Projection.is_traced(self, band: Band, baseline: Int, strokes: [Stroke?]) -> Bool {
  require band.feelers() == @feelers

  (every x in 1..strokes.size { touches(strokes[x - 1], strokes[x]) })
    and every x, stroke in strokes {
      before = @line(band, baseline, max(x - 1, 0))
      after = @line(band, baseline, min(x + 1, strokes.size - 1))
      follows(stroke, before, @line(band, baseline, x), after)
    }
}

pub spec fn is_gap(band: Band, feeler: Int) -> Bool {
  require 0 <= feeler < band.feelers()

  every ring in band.rings { ring[feeler] is none }
}

// The first and last feelers are neighbors.
pub fn is_between_gaps(band: Band, feeler: Size) -> Bool {
  require feeler < band.feelers()

  last = band.feelers() - 1
  band.departure(if feeler > 0 { feeler - 1 } else { last }) is none
    and band.departure(if feeler < last { feeler + 1 } else { 0 }) is none
}

pub fn Projection.trace(self, band: Band, baseline: Int) -> List<Stroke?> {
  require band.feelers() == @feelers
  claim result.size == @columns() and @is_traced(band, baseline, result)

  // Each feeler's column has its point, in the ink for its departure, or else is empty.
  claim every f in 0..@feelers {
    tip = @tip(band, baseline, f)
    match result[@column_of(f)] {
      some(stroke) =>
        tip is some(y) and stroke.top <= y <= stroke.bottom and stroke.ink == @ink_at(band, f)
      none => tip is none
    }
  } by {
    line_meets_tips(self, band, baseline)
  }

  // Nothing is drawn for a feeler with no reading, all the way to the points on either side of it.
  claim every x in 0..result.size {
    (left, right) = (x / @spacing(), x / @spacing() + if x % @spacing() == 0 { 0 } else { 1 })
    (result[x] is none) == (is_gap(band, left % @feelers) or is_gap(band, right % @feelers))
  } by {
    line_in_column(self, band, baseline, x)
  }

  spec spacing = @spacing()
  var strokes = List<Stroke?>()
  strokes.reserve(@columns())
  strokes.push(@point(band, baseline, 0).map(dot))
  proof line_at(self, band, baseline, 0, 0)
  for feeler in 0..@feelers {
    // The line is traced as far as this feeler's column.
    invariant strokes.size == feeler * spacing + 1 and @is_traced(band, baseline, strokes)
    invariant every f in 0..min(feeler + 1, @feelers) {
      f * spacing < strokes.size and strokes[f * spacing]?.ink == @ink_at(band, f)
    }

    @trace_to_next(edit strokes, band, baseline, feeler)
  }

  strokes
}

// Carries the profile on from a feeler's column to the next one's.
fn Projection.trace_to_next(
  self,
  edit strokes: List<Stroke?>,
  band: Band,
  baseline: Int,
  feeler: Size,
) {
  spec size = (old strokes).size
  proved require band.feelers() == @feelers and feeler < @feelers
  proved require strokes.size == feeler * @spacing() + 1 and @is_traced(band, baseline, strokes)
  claim strokes.size == size + @spacing() and @is_traced(band, baseline, strokes)
  claim every x in 0..size { strokes[x]?.ink == (old strokes)[x]?.ink }
  claim strokes[strokes.size - 1]?.ink == @ink_at(band, (feeler + 1) % @feelers)

  spacing = @spacing()
  next = @point(band, baseline, (feeler + 1) % @feelers)
  (some(from), some(to)) = (@point(band, baseline, feeler), next) else {
    for step in 1..spacing + 1 {
      invariant strokes.size == size + step - 1 and @is_traced(band, baseline, strokes)

      proof line_at(self, band, baseline, feeler, step - 1)
      proof line_at(self, band, baseline, feeler, step)
      strokes.push(if step == spacing { next.map(dot) } else { none })
    }

    return
  }

  proof line_at(self, band, baseline, feeler, 0)
  var last_y = from.y
  for step in 1..spacing + 1 {
    invariant strokes.size == size + step - 1 and @is_traced(band, baseline, strokes)
    invariant last_y == @line(band, baseline, strokes.size - 1)

    y = from.y + interpolate(to.y - from.y, step, spacing)
    prove y == @line(band, baseline, strokes.size) by {
      line_at(self, band, baseline, feeler, step)
    }

    join(edit strokes, last_y, Point {
      y,
      ink: if 2 * step <= spacing { from.ink } else { to.ink },
    })

    last_y = y
  }
}

proof fn line_at(projection: Projection, band: Band, baseline: Int, feeler: Int, step: Int) {
  spec spacing = projection.spacing()

  require band.feelers() == projection.feelers
  require 0 <= feeler < band.feelers() and 0 <= step <= spacing

  claim {
    from = projection.tip(band, baseline, feeler)
    to = projection.tip(band, baseline, (feeler + 1) % band.feelers())
    projection.line(band, baseline, feeler * spacing + step) == between(from, to, step, spacing)
  }

  prove if step < spacing {
    (feeler * spacing + step) / spacing == feeler and (feeler * spacing + step) % spacing == step
  }

  prove if step == spacing {
    (feeler * spacing + step) / spacing == feeler + 1 and (feeler * spacing + step) % spacing == 0
  }
}

proof fn line_in_column(projection: Projection, band: Band, baseline: Int, x: Int) {
  spec spacing = projection.spacing()

  require band.feelers() == projection.feelers and x >= 0

  claim (projection.line(band, baseline, x) is none)
    == (is_gap(band, x / spacing % band.feelers())
      or (x % spacing != 0 and is_gap(band, (x / spacing + 1) % band.feelers())))
}

proof fn line_meets_tips(projection: Projection, band: Band, baseline: Int) {
  require band.feelers() == projection.feelers
  claim every f in 0..band.feelers() {
    projection.line(band, baseline, f * projection.spacing()) == projection.tip(band, baseline, f)
  }
}

data Point { y: Int, ink: Ink }

fn Projection.point(self, band: Band, baseline: Int, feeler: Size) -> Point? {
  require feeler < band.feelers()
  claim result?.y == @tip(band, baseline, feeler) and result?.ink == @ink_at(band, feeler)

  departure = try band.departure(feeler)
  ink = marks.damage_of(departure, @limit).map(ink_for) else :black
  Point { y: baseline - @rise(departure), ink }
}

fn dot(point: Point) -> Stroke { Stroke { top: point.y, bottom: point.y, ink: point.ink } }

// Returns `change * step / steps` to the nearest whole number. It divides first, since a wild
// reading can be far enough off the page for that product to overflow.
fn interpolate(change: Int, step: Int, steps: Int) -> Int {
  proved require 0 <= step <= steps and steps > 0
  claim result == nearest(change * step, steps)
  claim if step == steps { result == change }

  change / steps * step + (change % steps * step + steps / 2 * change.sign()) / steps
}

// Adds the next column. It and the last one each go half way, so a steep line is unbroken.
fn join(edit strokes: List<Stroke?>, last_y: Int, next: Point) {
  spec size = (old strokes).size
  proved require strokes.last() is some(some(last)) and last.top <= last_y <= last.bottom
  claim strokes.size == size + 1 and every x in 0..size - 1 { strokes[x] == (old strokes)[x] }
  claim (old strokes)[size - 1] is some(was)
    and strokes[size - 1] is some(last)
    and last.ink == was.ink
    and min(was.top, next.y) <= last.top <= was.top
    and was.bottom <= last.bottom <= max(was.bottom, next.y)

  claim strokes[size]?.ink == next.ink and follows(strokes[size], last_y, next.y, next.y)
  claim touches(strokes[size - 1], strokes[size])

  half = (next.y - last_y) / 2
  edit last = strokes[strokes.size - 1] else panic("a slope starts at a point")
  last = Stroke {
    ..last,
    top: min(last.top, last_y + half),
    bottom: max(last.bottom, last_y + half),
  }

  start = last_y + half + (next.y - last_y).sign()
  strokes.push(Stroke { top: min(start, next.y), bottom: max(start, next.y), ink: next.ink })
}
