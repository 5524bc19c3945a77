fn profile(rings: [List<Reading>]) -> List<Bounded?> {
  var band = Band(rings[0].size, 50)
  for ring in rings { band.add(ring) }
  List.filled_by(band.feelers(), feeler => band.departure(feeler))
}

test "each feeler keeps its own greatest departure" {
  expect profile([[51, 50, 53, 50], [54, 49, 46, 50], [52, 49.5, 50, 50]]) == [4, -1, -4, 0]
}

test "a pit is kept over an equal dent, whichever came first" {
  expect profile([[52, 48], [48, 52]]) == [2, 2]
}

test "a pit is still known behind a larger dent" {
  var band = Band(1, 50)
  band.add([53])
  band.add([46])
  expect band.amount(:pit, 0) == 3 and band.amount(:dent, 0) == 4
}

test "the order of the rings doesn't matter" (first: Reading, rest: List<Reading>) {
  var rings: List<List<Reading>> = [[first]]
  for radius in rest { rings.push([radius]) }
  expect profile(rings) == profile(rings.reversed())
}

test "only real readings are kept, and a feeler with none is a gap" {
  expect profile([[none, 47, none, none], [53, none, none, 50]]) == [3, -3, none, 0]
}
