import ./length { Reading }

// The normal radius is 50, and the limit is 2.
fn mark(rings: [List<Reading>], damage: Damage, in_view: [Bool]) -> Mark? {
  var band = Band(in_view.size, 50)
  for ring in rings { band.add(ring) }
  mark_for(band, damage, 2, in_view)
}

test "a reading on the limit isn't damage, and one just past it is" {
  expect mark([[52, 48]], each(Damage.all), [false, false]) is none
  expect mark([[52.000001]], :pit, [true])
    == Mark { feeler: 0, amount: 2.000001, hidden: none, hidden_feelers: 0 }
  expect mark([[47.999999]], :dent, [true])
    == Mark { feeler: 0, amount: 2.000001, hidden: none, hidden_feelers: 0 }
}

test "a mark gives the worst damage, and the worst that's hidden" {
  expect mark([[53, 56, 54, 56, 51]], :pit, [false, true, false, true, false])
    == Mark { feeler: 1, amount: 6, hidden: 2, hidden_feelers: 2 }
}

test "damage that loses its place in the profile is marked as hidden" {
  expect mark([[53], [46]], :pit, [true])
    == Mark { feeler: 0, amount: 3, hidden: 0, hidden_feelers: 1 }
  expect mark([[53], [46]], :dent, [true])
    == Mark { feeler: 0, amount: 4, hidden: none, hidden_feelers: 0 }
  expect mark([[53], [47]], :dent, [true])
    == Mark { feeler: 0, amount: 3, hidden: 0, hidden_feelers: 1 }
}

test "a missing reading isn't damage, and doesn't hide a real one's" {
  expect mark([[none, 50]], each(Damage.all), [false, true]) is none
  expect mark([[none, 47], [none, none]], :dent, [false, true])
    == Mark { feeler: 1, amount: 3, hidden: none, hidden_feelers: 0 }
}
