import ./length { Radius, Reading }

fn band_of(ring: [Reading], normal: Radius) -> Band {
  var band = Band(ring.size, normal)
  band.add(ring)
  band
}

fn show(part: Stroke?) -> Text {
  stroke = part else return "gap"
  "{stroke.top}-{stroke.bottom} {stroke.ink}"
}

test "pits rise and dents fall alike, to the nearest pixel" {
  projection = Projection { feelers: 1, limit: 2, relief: 20 }
  sign = each(1, -1)
  expect projection.rise(Bounded(2) * sign) == 20 * sign
  expect projection.rise(length.Length.units(50_000 * sign)) == sign
  expect projection.rise(length.Length.units(49_999 * sign)) == 0
}

test "every feeler has its own column" {
  expect Projection { feelers: 40, limit: 2, relief: 20 }.columns() == 961
  expect Projection { feelers: 56, limit: 2, relief: 20 }.columns() == 953
  expect Projection { feelers: 2000, limit: 2, relief: 20 }.columns() == 2001
}

test "a pit's slopes, worked by hand" {
  var ring = List.filled(480, some(Radius(50)))
  ring[1] = 58
  strokes = Projection { feelers: 480, limit: 2, relief: 2 }.trace(band_of(ring, 50), 10)
  expect strokes[..6].map(show)
    == ["8-10 black", "4-7 black", "2-4 red", "5-8 red", "9-10 black", "10-10 black"]
}

test "a line stops at the points beside a gap, and a point between two gaps stands alone" {
  var ring = List.filled(480, some(Radius(50)))
  (ring[0], ring[1], ring[2], ring[479]) = (58, none, 44, none)
  strokes = Projection { feelers: 480, limit: 2, relief: 2 }.trace(band_of(ring, 50), 10)
  expect strokes[..6].map(show) == ["2-2 red", "gap", "gap", "gap", "15-16 blue", "12-14 blue"]
  expect strokes[956..].map(show) == ["10-10 black", "gap", "gap", "gap", "2-2 red"]
}

fn check_line(ring: [Reading], normal: Radius, limit: Positive, relief: Relief) {
  projection = Projection { feelers: ring.size, limit, relief }
  strokes = projection.trace(band_of(ring, normal), 500)
  expect strokes.size == projection.columns()
  spacing = projection.column_of(1)
  for x, part in strokes {
    (left, right) = (ring[x / spacing % ring.size], ring[x.ceil_div(spacing) % ring.size])
    expect (part is none) == (left is none or right is none)
  }

  var rows = List<Int>()
  for feeler in 0..=ring.size {
    radius = ring[feeler % ring.size] else continue
    stroke = strokes[projection.column_of(feeler)] else panic("a reading has its point")
    row = 500 - projection.rise(radius - normal)
    expect stroke.top <= row <= stroke.bottom
    expect (stroke.ink == :red) == (radius > normal + limit)
    expect (stroke.ink == :blue) == (radius < normal - limit)
    rows.push(row)
  }

  for x in 1..strokes.size {
    if strokes[x - 1] is some(left) and strokes[x] is some(right) {
      expect right.top <= left.bottom + 1 and left.top <= right.bottom + 1
    }
  }

  expect strokes.filter_map(stroke => stroke?.top).min() == rows.min()
  expect strokes.filter_map(stroke => stroke?.bottom).max() == rows.max()
}

test "the line is broken only by gaps, meets every reading in its ink, and goes no further" (
  first: Reading,
  rest: List<Reading>,
  normal: Radius,
  limit: Positive,
  relief: Relief,
) {
  check_line([first] + rest, normal, limit, relief)
}

test "the wildest readings don't overflow" {
  check_line([0, 999_999_999.999999], each(0, 500_000_000, 999_999_999), 0.000001, 1000)
}
