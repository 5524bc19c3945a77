import ./pictures { picture }

test "small letters are drawn as capitals, and unknown ones as a question mark" {
  var canvas = Canvas(width("f7é"), glyph_height)
  draw(edit canvas, 0, 0, "f7é")
  expect picture(canvas) == """
    #####.#####..###..
    #.........#.#...#.
    #........#......#.
    ####....#......#..
    #......#......#...
    #......#..........
    #......#......#...
    """
}

test "scaling enlarges every pixel" {
  var small = Canvas(12, 7), large = Canvas(24, 14)
  draw(edit small, 0, 0, "R2", :red)
  draw(edit large, 0, 0, "R2", :red, scale: 2)
  for y in 0..14 {
    for x in 0..24 { expect large.get(x, y) == small.get(x / 2, y / 2) }
  }
}

test "no two characters look alike, and a space is blank" {
  expect Set.of(glyphs.values()).size == glyphs.size and glyph_for(' ') == 0
}
