import tasks
import ./layout { Layout }
import ./length { Length, Radius }
import ./missing { Missing }
import ./pictures { read_text }

const half_steps = Settings {
  title: "",
  normal: 50,
  limit: 2,
  step: 0.5,
  relief: 20,
  missing: Missing { allows_empty: true },
}

fn plot(log: [Ring], emit: fn(Page, Extent)) {
  var plotter = Plotter(half_steps, log[0].depth, log[0].radii)
  for ring in log[1..] { plotter.add(ring.depth, ring.radii, emit) }
  plotter.finish(emit)
}

fn pages_for(depths: [Bounded]) -> List<Text> {
  var pages = List<Text>()
  plot(depths.map(depth => Ring { depth, radii: [53] }), (page, extent) => {
    (first, last) = (length.format(extent.first_depth), length.format(extent.last_depth))
    pages.push("{extent.page_number}: {first} to {last}, {page.tally.mark_count} marked")
  })

  pages
}

test "a page holds a hundred steps" {
  expect pages_for([0.4, 49.999999]) == ["1: 0.4 to 49.999999, 2 marked"]
  expect pages_for([0.4, 50]) == ["1: 0.4 to 0.4, 1 marked", "2: 50 to 50, 1 marked"]
  expect pages_for([0, -49.5, -49.6]) == ["1: 0 to -49.5, 2 marked", "2: -49.6 to -49.6, 1 marked"]
}

test "a long stretch with no rings makes no empty pages" {
  expect pages_for([-999_999_999, 999_999_999]).size == 2
}

// Reads every line of the margins back from the pixels.
fn margins(log: [Ring]) -> List<Text> {
  var lines = List<Text>()
  plot(log, (page, extent) => {
    left = Layout(page.projection).margin_left
    for row in 0..layout.rows_per_page {
      top = layout.text_top(row)
      if page.canvas.rows[top + 1][left / 4..].all(byte => byte == 0) { continue }
      lines.push(
        "{extent.page_number}/{row} {read_text(page.canvas, left, page.canvas.width, top)}"
      )
    }
  })

  lines
}

// The model has whole numbers: a depth in tenths, and departures from the normal radius.
data Sample { tenths: Int, feeler: Int, departure: Int, is_missing: Bool }

// Works out the margins from the whole log at once, with no horizon. Heights are in rows above the
// page's first, since with these settings a departure of 1 is as high as a row.
fn model_margins(readings: [Sample]) -> List<Text> {
  var lines = List<Text>(), page = 1, start = readings[0].tenths.floor_div(5)
  var nearer = List<(Int, Int)>()  // A feeler and a height, for each point in front.
  for index, on_row in readings.group_by(reading => reading.tenths.floor_div(5)) {
    if (index - start).abs() >= 100 {
      (page, start) = (page + 1, index)
      nearer.clear()
    }

    row = (index - start).abs()
    shared = on_row.filter(each => not each.is_missing)
    kept = List.filled_by(3, feeler => {
      departures = shared.filter(each => each.feeler == feeler).map(each => each.departure)
      departures.sorted_by(departure => (-departure.abs(), -departure)).first()
    })

    var line = ""
    for (sign, symbol) in [(1, '▲'), (-1, '▼')] {
      damaged = shared
        .filter(each => each.departure * sign > 2)
        .sorted_by(each => (-each.departure.abs(), each.feeler))
      worst = damaged.first() else continue
      line.add(" {symbol} {worst.departure.abs()} F{worst.feeler + 1}")
      hidden = damaged.filter(each => {
        departure = kept[each.feeler] else panic("a damaged feeler has a reading")
        height = row + departure
        is_behind = nearer.any(((f, h)) => f == each.feeler and h >= height)
          and nearer.any(((f, h)) => f == each.feeler and h <= height)
        is_alone = kept.count(point => point is none) == 2
        is_behind or is_alone or height < -8 or height > 107 or departure.sign() != sign
      })

      if hidden.first() is some(each) { line.add(" HIDDEN F{each.feeler + 1}") }
      others = Set.of(hidden.map(each => each.feeler)).size - 1
      if others > 0 { line.add(" +{others}") }
    }

    missing_feelers = Set.of(on_row.filter(each => each.is_missing).map(each => each.feeler)).keys()
    if missing_feelers.min() is some(feeler) { line.add(" NO DATA F{feeler + 1}") }
    if missing_feelers.size > 1 { line.add(" +{missing_feelers.size - 1}") }

    if not line.is_empty() {
      lines.push("{page}/{row} {(F64(index) / 2.0).to_fixed(1)}{line}")
    }

    for feeler, point in kept {
      if point is some(departure) { nearer.push((feeler, row + departure)) }
    }
  }

  lines
}

table Move | tenths: Int {
  stall    | 0
  creep    | 2
  step     | 5
  skip     | 13
  jump     | 480
}

type Departure = Int where -10 <= it <= 10

test "the margins agree with a model" (
  start: i8,
  is_upward: Bool,
  first: [Departure; 3],
  rest: List<(Move, [Departure; 3])>,
  stand_ins: List<Departure>,
) {
  var log = List<Ring>(), readings = List<Sample>(), tenths = Int(start)
  for (move, departures) in [(Move.stall, first)] + rest {
    tenths += if is_upward { -move.tenths } else { move.tenths }
    radii = departures.map(departure => if stand_ins.has(departure) {
      none
    } else {
      some(Radius(50 + departure))
    })

    log.push(Ring { depth: Length.units(tenths * 100_000), radii })
    for feeler, departure in departures {
      readings.push(Sample { tenths, feeler, departure, is_missing: radii[feeler] is none })
    }
  }

  expect margins(log) == model_margins(readings)
}

test "a long log needs less memory than two pages would" {
  pages = tasks.isolated(limits: tasks.Limits { memory: 1_000_000 }, () => {
    ring = List.filled(60, some(Radius(53)))
    var plotter = Plotter(half_steps, 0, ring), count = 0
    for index in 1..10_000 {
      plotter.add(Length.units(index * 20_000), ring, (_, _) => { count += 1 })
    }

    plotter.finish((_, _) => { count += 1 })
    count
  })

  expect pages == 4
}
