import ./length { Radius }

fn band_of(ring: [Radius], normal: Radius) -> Band {
  var band = Band(ring.size, normal)
  band.add(ring)
  band
}

test "pits rise and dents fall alike, to the nearest pixel" {
  projection = Projection { feelers: 1, limit: 2, relief: 20 }
  sign = each(1, -1)
  expect projection.rise(Bounded(2) * sign) == 20 * sign
  expect projection.rise(length.Length.units(50_000 * sign)) == sign
  expect projection.rise(length.Length.units(49_999 * sign)) == 0
}

test "every feeler has its own column" {
  expect Projection { feelers: 40, limit: 2, relief: 20 }.columns() == 961
  expect Projection { feelers: 56, limit: 2, relief: 20 }.columns() == 953
  expect Projection { feelers: 2000, limit: 2, relief: 20 }.columns() == 2001
}

test "a pit's slopes, worked by hand" {
  var ring = List.filled(480, Radius(50))
  ring[1] = 58
  strokes = Projection { feelers: 480, limit: 2, relief: 2 }.trace(band_of(ring, 50), 10)
  expect strokes[..6].map(stroke => "{stroke.top}-{stroke.bottom} {stroke.ink}")
    == ["8-10 black", "4-7 black", "2-4 red", "5-8 red", "9-10 black", "10-10 black"]
}

fn check_line(ring: [Radius], normal: Radius, limit: Positive, relief: Relief) {
  projection = Projection { feelers: ring.size, limit, relief }
  strokes = projection.trace(band_of(ring, normal), 500)
  expect strokes.size == projection.columns()
  rows = ring.map(radius => 500 - projection.rise(radius - normal))
  for feeler in 0..=ring.size {
    stroke = strokes[projection.column_of(feeler)]
    expect stroke.top <= rows[feeler % ring.size] <= stroke.bottom
    expect (stroke.ink == :red) == (ring[feeler % ring.size] > normal + limit)
    expect (stroke.ink == :blue) == (ring[feeler % ring.size] < normal - limit)
  }

  for x in 1..strokes.size {
    expect strokes[x].top <= strokes[x - 1].bottom + 1
      and strokes[x - 1].top <= strokes[x].bottom + 1
  }

  expect strokes.map(stroke => stroke.top).min() == rows.min()
  expect strokes.map(stroke => stroke.bottom).max() == rows.max()
}

test "the line is unbroken, meets every reading in its ink, and goes no further" (
  first: Radius,
  rest: List<Radius>,
  normal: Radius,
  limit: Positive,
  relief: Relief,
) {
  check_line([first] + rest, normal, limit, relief)
}

test "the wildest readings don't overflow" {
  check_line([0, 999_999_999.999999], each(0, 500_000_000, 999_999_999), 0.000001, 1000)
}
