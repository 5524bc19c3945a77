import ./pictures { picture }

fn dots(rows: [Int], ink: Ink) -> List<Stroke?> {
  rows.map(y => some(Stroke { top: y, bottom: y, ink }))
}

test "a far profile shows above and below the ground, and not within it" {
  var canvas = Canvas(6, 5), horizon = Horizon(Frame { left: 1, top: 0, bottom: 4 }, 5)
  horizon.draw(dots([3, 3, 3, 3, 3], :black), edit canvas)
  horizon.draw(dots([1, 1, 1, 1, 1], :black), edit canvas)
  horizon.draw(dots([0, 1, 2, 3, 4], :red), edit canvas)
  expect picture(canvas) == """
    .r....
    .#####
    ......
    .#####
    .....r
    """
}

test "a stroke is cut by the ground and by the frame, and then hides what's behind it" {
  var canvas = Canvas(1, 7), horizon = Horizon(Frame { left: 0, top: 1, bottom: 5 }, 1)
  horizon.draw(dots([3], :black), edit canvas)
  horizon.draw([Stroke { top: Int.min_value(), bottom: Int.max_value(), ink: :red }], edit canvas)
  horizon.draw(dots([each(0..7)], :blue), edit canvas)
  expect picture(canvas).replace("\n", "") == ".rr#rr."
}

test "ground whose profiles are both outside the frame still hides" {
  var canvas = Canvas(1, 1), horizon = Horizon(Frame { left: 0, top: 0, bottom: 0 }, 1)
  for y in [9, -9, 0] { horizon.draw(dots([y], :black), edit canvas) }
  expect picture(canvas) == "."
}

test "a gap adds no ground, and takes none away" {
  var canvas = Canvas(3, 4), horizon = Horizon(Frame { left: 0, top: 0, bottom: 3 }, 3)
  horizon.draw(dots([3, 3, 3], :black), edit canvas)
  horizon.draw(dots([0, 0], :black) + [none], edit canvas)
  horizon.draw(dots([2], :black) + [none, none], edit canvas)
  horizon.draw(dots([1, 1, 1], :red), edit canvas)
  expect picture(canvas) == """
    ##.
    ..r
    ...
    ###
    """
}
